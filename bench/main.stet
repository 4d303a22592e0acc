// Times training steps, on networks of the sizes that small speech and gesture models have. Name
// some of the networks as arguments to time only those.
import loss_scaling { Network, Optimizer, Scaling, Trainer }
import ./models { Model }

fn time(model: Model) {
  network = Network(model.input, model.layers)
  steps = 100
  source = model.source(network, steps)
  var trainer = Trainer(network, Optimizer.adam(), Scaling(1024.0))
  start = Clock.monotonic()
  trainer.train(n => source.batch(n))
  each_step = (Clock.monotonic() - start) / steps

  checksum = models.checksum(trainer.network)
  Console.print(
    "{model.name}: {trainer.network.weights.size.with_commas()} weights, {each_step} a step, "
      + "{trainer.applied_steps} of {steps} applied, checksum {checksum}"
  )
}

fn main() {
  names = Env.args()
  for model in models.all() {
    if names.is_empty() or names.any(name => name == model.name) { time(model) }
  }
}
