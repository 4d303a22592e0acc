// Measures how far a batch's outputs are from its targets.
import ./batch { Targets }

// Returns the loss, and calls `slope(at, value)` with its derivative for each of the outputs. It
// works in F64s, so that finite outputs always give finite answers, and small derivatives are still
// there to be scaled up.
pub fn measure(outputs: [F32], targets: Targets, slope: fn(Int, F64)) -> F64 {
  proved require are_for(targets, outputs.size)

  match targets {
    :classes(classes) => cross_entropy(outputs, classes, slope)
    :values(values) => squared_error(outputs, values, slope)
  }
}

// Whether the targets are for this many outputs in all.
pub spec fn are_for(targets: Targets, outputs: Int) -> Bool {
  match targets {
    :classes(classes) => are_classes_for(classes, outputs)
    :values(values) => values.size == outputs
  }
}

spec fn are_classes_for(classes: [Int], outputs: Int) -> Bool {
  classes.size >= 1 and every class in classes { 0 <= class < outputs / classes.size }
}

fn cross_entropy(outputs: [F32], classes: [Int], slope: fn(Int, F64)) -> F64 {
  proved require are_classes_for(classes, outputs.size)

  (class_count, examples) = (outputs.size / classes.size, F64(classes.size))
  var loss = 0.0, odds = List.filled(class_count, 0.0)
  for example, class in classes {
    scores = outputs.chunk(example, class_count)

    // Taking off the best score changes no probability, and keeps `exp` from overflowing.
    var best = F64(scores[0]), total = 0.0
    for score in scores { best = max(best, F64(score)) }
    for i, score in scores {
      odds[i] = (F64(score) - best).exp()
      total += odds[i]
    }

    loss += total.ln() - (F64(scores[class]) - best)
    for i in 0..class_count {
      slope(example * class_count + i, (odds[i] / total - F64(Int(i == class))) / examples)
    }
  }

  loss / examples
}

fn squared_error(outputs: [F32], values: [F32], slope: fn(Int, F64)) -> F64 {
  proved require values.size == outputs.size

  count = F64(outputs.size)
  var loss = 0.0
  for at, output in outputs {
    error = F64(output) - F64(values[at])
    loss += error * error
    slope(at, 2.0 * error / count)
  }

  loss / count
}
