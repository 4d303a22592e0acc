// Trains one of the benchmark's networks with checkpoints, or opens one. test/checkpoints.sh and
// slow/checkpoint_memory.sh run it.
//
//     checkpoints train MODEL adam|sgd BATCHES [FOLDER NAME INTERVAL]
//     checkpoints open FOLDER NAME
import grants
import loss_scaling { Network, Optimizer, Run, Scaling }
import ../bench/models

data BadArguments {}

// Its scale starts too high and grows quickly, so that some steps overflow.
fn train(args: [Setting]) -> Run {
  [model_name, method, count, ..] = args else fail BadArguments {}
  all = models.all()
  model = all.first_where(known => model_name == known.name) else fail BadArguments {}
  batch_count = count.to_int() else fail BadArguments {}
  optimizer = if method == "adam" { Optimizer.adam() } else { Optimizer.sgd(0.01) }
  scaling = Scaling(1_048_576.0, growth_interval: 3)
  network = Network(model.input, model.layers)
  source = model.source(network, batch_count)

  [_, _, _, folder, name, interval] =
    args else return loss_scaling.train(network, n => source.batch(n), optimizer, scaling)

  loss_scaling.train_with_checkpoints(
    network,
    n => source.batch(n),
    optimizer,
    scaling,
    grants.writable("{folder}"),
    "{name}",
    interval.to_int() else 0,
  )
}

fn main() {
  args = Env.args()
  match args {
    [command, folder, name] if command == "open" => {
      network = loss_scaling.open_network(grants.readable("{folder}"), "{name}")
      Console.print("checksum {models.checksum(network)}")
    }
    [command, ..] if command == "train" => {
      run = train(args[1..])
      for event in run.log.events { Console.print("{event}") }
      Console.print("checksum {models.checksum(run.network)}")
    }
    else => fail BadArguments {}
  }
}
