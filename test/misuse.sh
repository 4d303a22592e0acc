#!/bin/sh
# Checks that the compiler refuses a caller that drops a pending step, finishes one twice, or
# edits a step or a trainer directly.
set -e

mkdir -p tmp
work=$(mktemp -d tmp/misuse_XXXXXX)
trap 'rm -rf "$work"' EXIT

# Checks a program that ends with the given lines.
check() {
  cat > "$work/main.stet" <<END
import loss_scaling { Batch, Layer, Network, Optimizer, Scaling, Shape, Trainer }

fn main() {
  network = Network(Shape { channels: 1 }, [Layer.dense(1)])
  var trainer = Trainer(network, Optimizer.adam(), Scaling(64.0))
  pending = trainer.begin_step(Batch { inputs: [1.0], targets: :values([1.0]) })
  $1
}
END
  stet check "$work/main.stet" > "$work/report" 2>&1
}

expect_error() {
  if check "$2" || ! grep -q "error: $1:" "$work/report"; then
    echo "expected the error $1 for: $2"
    cat "$work/report"
    exit 1
  fi
}

finish='_ = trainer.finish_step(pending)'
check "$finish" || { cat "$work/report"; exit 1; }
expect_error not-finished "if pending.loss > 1.0 { $finish }"
expect_error use-after-move "$finish; $finish"
expect_error private-field "pending.gradients.reverse(); $finish"
expect_error private-field "$finish; trainer.applied_steps = 0"
expect_error private-field "$finish; trainer.network.edit_value(n => n.set_weights([1.0, 1.0]))"
