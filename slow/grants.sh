#!/bin/sh
# Adds the package to a new program, which takes a minute or two. Checks that training needs no
# access to files, that opening only needs to read them, and that saving needs no more than that
# and writing. Run it from the project's top.
set -e

package=$PWD
work=$(mktemp -d)
trap 'rm -rf "$work"' EXIT
stet new "$work/app" tool empty
cd "$work/app"

stet add "$package" local/loss_scaling
cp package.stet ungranted

# Runs a program that ends with the given line.
run() {
  cat > src/main.stet <<END
import grants
import local/loss_scaling { Batch, Layer, Network, Optimizer, Scaling, Shape }

fn main() {
  network = Network(Shape { channels: 1 }, [Layer.dense(1)])
  batches = [Batch { inputs: [1.0], targets: :values([1.0]) }]
  (adam, scaling) = (Optimizer.adam(), Scaling(64.0))
  _ = loss_scaling.train(network, n => batches.get(n), adam, scaling)
  $1
}
END
  stet run src/main.stet
}

# Gives the package a grant, and the program a limit.
allow() {
  sed "s/^  may run nothing/  $2/; s/^package local.*/&\n  $1/" ungranted > package.stet
}

run ''

mkdir runs
allow 'may use files' 'may edit runs'
run '_ = loss_scaling.train_with_checkpoints(network, n => batches.get(n), adam, scaling, grants.writable("runs"), "line", 1)'

allow 'may use files.read' 'may read runs'
run '_ = loss_scaling.open_network(grants.readable("runs"), "line")'
