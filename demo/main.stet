// Teaches a small network to tell four gestures apart, from made-up accelerometer recordings. It
// then replays the run from its saved log, and compares it with a run that has other settings.
import json
import loss_scaling { Batch, Layer, Network, Optimizer, Run, RunLog, Scaling, Shape }
import math { tau }
import random

const frames = 32

type Gesture = circle | shake | figure_eight | tap

// The acceleration along x and y, at an angle of the gesture's cycle.
fn Gesture.acceleration(self, angle: F64) -> [F64; 2] {
  match self {
    :circle => [angle.cos(), angle.sin()]
    :shake => [(3.0 * angle).sin(), 0.0]
    :figure_eight => [angle.sin(), (2.0 * angle).sin()]
    :tap => [0.0, 2.0 * angle.sin().powi(15)]
  }
}

// Returns the inputs and the classes of some noisy recordings. The same seed gives the same ones,
// which is what lets a run be replayed.
fn recordings(count: Size, seed: Int) -> (List<F32>, List<Int>) {
  var rng = random.new(seed), inputs = List<F32>(), classes = List<Int>()
  for _ in 0..count {
    class = rng.below(Gesture.all.size)
    start = tau * rng.float()
    for frame in 0..frames {
      for value in Gesture.all[class].acceleration(start + tau * F64(frame) / F64(frames)) {
        inputs.push(F32(value + 0.8 * rng.normal()))
      }
    }

    classes.push(class)
  }

  (inputs, classes)
}

fn train_gestures(batch_count: Int, scaling: Scaling) -> Run {
  network = Network(Shape { width: frames, channels: 2 }, [
    Layer.conv1d(16, 5, :relu, stride: 2, padding: 2),
    Layer.conv1d(16, 5, :relu, stride: 2, padding: 2),
    Layer.dense(Gesture.all.size),
  ])

  loss_scaling.train(network, number => {
    if number == batch_count { return none }
    (inputs, classes) = recordings(16, number)
    Batch { inputs, targets: :classes(classes) }
  }, Optimizer.adam(0.005), scaling)
}

fn print_accuracy(network: Network) {
  (inputs, classes) = recordings(500, -1)
  var right = 0
  for example, scores in network.predict(inputs).chunks(network.output_size()).list() {
    if scores.find_max_by(score => score) == classes[example] { right += 1 }
  }

  Console.print("It gets {right} of {classes.size} new recordings right.")
}

fn main() {
  run = train_gestures(200, Scaling(1_048_576.0, growth_interval: 40))
  for event in run.log.events { Console.print("{event}") }
  print_accuracy(run.network)

  saved = json.decode<RunLog>(json.encode(run.log))
  replay = train_gestures(saved.batch_count, saved.scaling)
  is_same = replay.log == saved and replay.network.weights == run.network.weights
  Console.print(
    "A replay gives {if is_same { "the same" } else { "a different" }} log and weights."
  )

  patient = train_gestures(200, Scaling(1_048_576.0, growth_interval: 80))
  if patient.log.first_difference(saved) is some(batch) {
    Console.print("With a growth interval of 80, the run first differs at batch {batch}.")
  }
}
