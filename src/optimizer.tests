// Returns a weight that started at 1, and its moments, after a step for each of the gradients.
fn after_steps(optimizer: Optimizer, steps: [F32], exponent: scale.Exponent) -> (F32, Moments) {
  scale = Scale { exponent }
  var weights: List<F32> = [1.0], moments = optimizer.starting_moments(1)
  for index, gradient in steps {
    stored = [F16.from_f32(gradient * scale.value())]
    optimizer.update(edit weights, edit moments, stored, scale, index + 1)
  }

  (weights[0], moments)
}

test "plain SGD follows the unscaled gradient, and keeps no moments" {
  (weight, moments) = after_steps(Optimizer.sgd(0.5), [0.25, -1.0], each(-3, 0, 15))
  expect weight == 1.375 and moments == Moments { first: [], second: [] }
}

test "momentum carries earlier gradients along" {
  (weight, moments) = after_steps(Optimizer.sgd(0.5, momentum: 0.5), [1.0, 0.0, 0.25], 8)
  expect weight == 0.0 and moments == Moments { first: [0.5], second: [] }
}

test "each of Adam's moves agrees with the paper's algorithm" (eighths: List<i8>) {
  adam = Optimizer.adam(0.125, beta1: 0.75, beta2: 0.875, epsilon: 0.5)
  var moments = adam.starting_moments(1), m = 0.0, v = 0.0
  for index, eighth in eighths {
    g = F64(eighth) / 8.0
    m = 0.75 * m + 0.25 * g
    v = 0.875 * v + 0.125 * g * g
    (m_hat, v_hat) = (m / (1.0 - 0.75.powi(index + 1)), v / (1.0 - 0.875.powi(index + 1)))

    // The weight starts again at 0, so that the rounding of a long sum isn't counted.
    var weights = [F32(0)]
    stored = [F16.from_f64(g * 1024.0)]
    adam.update(edit weights, edit moments, stored, Scale { exponent: 10 }, index + 1)
    expect F64(weights[0]).is_near(-0.125 * m_hat / (v_hat.sqrt() + 0.5), 1e-7)
  }
}

// From the least beta that's accepted to the greatest.
table Beta | value: F32 {
  zero     | 0.0
  tiny     | 1e-7
  small    | 1e-3
  half     | 0.5
  usual    | 0.9
  slow     | 0.999
  greatest | 0.99999994
}

// A stored gradient of any size that a half float has: `digits * 2^-shift`.
data Gradient { digits: i8, shift: Shift }

type Shift = Int where -8 <= it <= 24
type Gradients = List<Gradient> where it.size <= 16

test "Adam agrees with the paper for any betas and scale, however much gradients differ in size" (
  steps: Gradients,
  exponent: scale.Exponent,
) {
  (beta1, beta2) = (each(Beta.all).value, each(Beta.all).value)
  adam = Optimizer.adam(1.0, beta1, beta2, epsilon: 1e-8)
  (b1, b2) = (F64(beta1), F64(beta2))
  var moments = adam.starting_moments(1), m = 0.0, v = 0.0, mean_size = 0.0
  for index, gradient in steps {
    stored = F16.from_f64(F64(gradient.digits) / 2.0.powi(gradient.shift))
    g = F64(stored.to_f32()) / 2.0.powi(exponent)
    m = b1 * m + (1.0 - b1) * g
    v = b2 * v + (1.0 - b2) * g * g
    divisor = (1.0 - b1.powi(index + 1)) * ((v / (1.0 - b2.powi(index + 1))).sqrt() + 1e-8)

    // Gradients of opposite signs cancel in `m`, so its rounding is measured against their sizes.
    // The 1e-20 is for a moment that's too small for an F32.
    mean_size = b1 * mean_size + (1.0 - b1) * g.abs()
    tolerance = 1e-5 * mean_size / divisor + 1e-20

    var weights = [F32(0)]
    adam.update(edit weights, edit moments, [stored], Scale { exponent }, index + 1)
    expect F64(weights[0]).is_near(-m / divisor, tolerance)
  }
}

test "with betas of 0, Adam moves by the learning rate, even after a far larger gradient" {
  (weight, _) = after_steps(Optimizer.adam(0.125, beta1: 0.0, beta2: 0.0), [2.0, 0.0002], 10)
  expect weight.is_near(0.75, 1e-4)
}

// In the paper, a steady gradient `g` moves its weight by `g / (g + epsilon)` of the learning rate.
test "with any settings that Adam accepts, a steady gradient moves by at most the learning rate" (
  gradient: Gradient,
  beta1: Beta,
  beta2: Beta,
) {
  epsilon = F32(10.0.powi(-each(0..=45)))
  adam = Optimizer.adam(1.0, beta1.value, beta2.value, epsilon) catch :bad_epsilon { return }
  stored = F16.from_f64(F64(gradient.digits) / 2.0.powi(gradient.shift))
  for exponent in scale.min_exponent..=scale.max_exponent {
    var moments = adam.starting_moments(1)
    for step in 1..=3 {
      var weights = [F32(0)]
      adam.update(edit weights, edit moments, [stored], Scale { exponent }, step)
      expect weights[0].abs() <= 1.00001
    }
  }
}

test "Adam's epsilon has to be at least 1e-15" {
  expect Optimizer.adam(epsilon: each(1e-30, 9e-16, 0.0)) fails :bad_epsilon
  expect Optimizer.adam(epsilon: each(1e-15, 1e-8)) succeeds
}

test "Adam stays finite on the largest gradients that can survive" {
  largest = 65504.0 * Scale { exponent: scale.min_exponent }.reciprocal()
  adam = Optimizer.adam(beta1: each(0.0, 0.9), beta2: each(0.0, 0.3, 0.999, 0.99999994))
  steps = List.filled_by(500, i => if i % 7 == 0 { -largest } else { largest })
  (weight, moments) = after_steps(adam, steps, scale.min_exponent)
  expect weight.is_finite() and weight < 1.0 and moments.second[0].is_finite()
}

test "the moments of an idle weight decay all the way to zero" {
  optimizer = each(Optimizer.sgd(0.1, momentum: 0.9), Optimizer.adam(beta2: 0.9))
  (_, moments) = after_steps(optimizer, List.filled_by(1000, i => F32(Int(i == 0))), 0)
  expect (moments.first + moments.second).all(moment => moment == 0.0)
}

test "each weight of a large network is updated as it would be alone" {
  optimizer = each(Optimizer.sgd(0.5), Optimizer.sgd(0.5, momentum: 0.5), Optimizer.adam())
  count = 2 * part_size + 5
  stored = List.filled_by(count, i => F16.from_f32(F32(i % 7 - 3)))
  var weights = List.filled(count, F32(1)), moments = optimizer.starting_moments(count)
  for step in 1..=2 {
    optimizer.update(edit weights, edit moments, stored, Scale { exponent: 0 }, step)
  }

  alone = List.filled_by(7, i => after_steps(optimizer, [F32(i - 3), F32(i - 3)], 0).0)
  for i, weight in weights { expect weight == alone[i % 7] }
}

test "bad optimizer settings are refused" {
  expect Optimizer.sgd(each(-0.1, F32.nan(), F32.infinity())) fails :bad_learning_rate
  expect Optimizer.adam(-0.1) fails :bad_learning_rate

  decay: F32 = each(-0.1, 1.0, F32.nan())
  expect Optimizer.sgd(0.1, momentum: decay) fails :bad_momentum
  expect Optimizer.adam(beta1: decay) fails :bad_beta
  expect Optimizer.adam(beta2: decay) fails :bad_beta
  expect Optimizer.adam(epsilon: each(0.0, F32.nan(), F32.infinity())) fails :bad_epsilon
}
