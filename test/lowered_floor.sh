#!/bin/sh
# Lowers a trainer's floor and saves it in one process, and goes on with it in another.
set -e

mkdir -p tmp
work=$(mktemp -d "$PWD/tmp/floor_XXXXXX")
trap 'rm -rf "$work"' EXIT

cat > "$work/main.stet" <<'END'
import grants
import loss_scaling { Batch, Layer, Network, Optimizer, Scaling, Shape, Trainer }

fn main() {
  big = Batch { inputs: [20_000.0], targets: :values([5.0]) }
  if Env.args().is_empty() {
    var line = Network(Shape { channels: 1 }, [Layer.dense(1)])
    line.set_weights([0.0, 0.0])
    var trainer = Trainer(line, Optimizer.sgd(0.125, 0.5), Scaling(4.0, growth_interval: 3))
    for _ in 0..2 { _ = trainer.step(big) }
    trainer.lower_floor(0.25)
    loss_scaling.save(trainer, grants.writable("."), "run")
  } else {
    var trainer = loss_scaling.open_trainer(grants.readable("."), "run")
    Console.print("floor {trainer.floor()}")
    for _ in 0..3 { _ = trainer.step(big) }
    Console.print("scale {trainer.scaler.scale}, weights {trainer.network.weights}")
  }
}
END
stet build "$work/main.stet" --dev -o "$work/program"
cd "$work"

./program
./program again > report
printf 'floor 2^-2\nscale 2^-2, weights [24992, 1.25]\n' | diff - report
