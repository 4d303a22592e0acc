// Applies a step's gradients to the full-precision master weights. Each gradient is unscaled as
// it's used, so there's never a full-precision copy of them all.
part update_rules

import bytes { Bytes }
import half { F16 }
import parallel
import ./gradients { unscale }
import ./scale { Scale }

// How many weights one core updates at a time.
const part_size = 1 << 16

// A gradient much below this is lost from Adam's mean square, which is too small for an F32. Only
// epsilon then limits the weight's move.
const min_epsilon: F32 = 1e-15

// Stochastic gradient descent. Each step sets a weight's velocity to `momentum * velocity +
// gradient`, and takes `learning_rate * velocity` from the weight.
data Sgd { learning_rate: F32, momentum: F32 }

// Adam, as Kingma and Ba give it, with its correction for bias.
data Adam { learning_rate: F32, beta1: F32, beta2: F32, epsilon: F32 }

type Method = sgd(Sgd) | adam(Adam)

pub type Optimizer { method: Method }
  // One that's read from a checkpoint is tested against this.
  claim match @method {
    :sgd(sgd) => is_learning_rate(sgd.learning_rate) and is_decay(sgd.momentum)
    :adam(adam) => is_learning_rate(adam.learning_rate)
      and is_decay(adam.beta1)
      and is_decay(adam.beta2)
      and is_epsilon(adam.epsilon)
  }

pub Optimizer is Bytes

pub type BadOptimizer = bad_learning_rate | bad_momentum | bad_beta | bad_epsilon

BadOptimizer is Shown {
  fn text(self) -> Text {
    match self {
      :bad_learning_rate => "the learning rate has to be finite, and can't be negative"
      :bad_momentum => "the momentum has to be at least 0 and less than 1"
      :bad_beta => "each beta has to be at least 0 and less than 1"
      :bad_epsilon => "epsilon has to be finite and at least {min_epsilon}"
    }
  }
}

pub fn Optimizer.sgd(learning_rate: F32, momentum: F32 = 0.0) -> Optimizer fails BadOptimizer {
  if not is_learning_rate(learning_rate) { fail :bad_learning_rate }
  if not is_decay(momentum) { fail :bad_momentum }
  Optimizer { method: :sgd(Sgd { learning_rate, momentum }) }
}

pub fn Optimizer.adam(
  learning_rate: F32 = 0.001,
  beta1: F32 = 0.9,
  beta2: F32 = 0.999,
  epsilon: F32 = 1e-8,
) -> Optimizer fails BadOptimizer {
  if not is_learning_rate(learning_rate) { fail :bad_learning_rate }
  if not (is_decay(beta1) and is_decay(beta2)) { fail :bad_beta }
  if not is_epsilon(epsilon) { fail :bad_epsilon }
  Optimizer { method: :adam(Adam { learning_rate, beta1, beta2, epsilon }) }
}

fn is_learning_rate(rate: F32) -> Bool { rate.is_finite() and rate >= 0.0 }

fn is_decay(rate: F32) -> Bool { 0.0 <= rate < 1.0 }

fn is_epsilon(epsilon: F32) -> Bool { epsilon.is_finite() and epsilon >= min_epsilon }

// Whether both have the same method and settings, to the last bit.
internal fn Optimizer.is_identical_to(self, other: Optimizer) -> Bool {
  claim result == identical(self, other)

  match (@method, other.method) {
    (:sgd(a), :sgd(b)) =>
      a.learning_rate.bits() == b.learning_rate.bits() and a.momentum.bits() == b.momentum.bits()
    (:adam(a), :adam(b)) => a.learning_rate.bits() == b.learning_rate.bits()
      and a.beta1.bits() == b.beta1.bits()
      and a.beta2.bits() == b.beta2.bits()
      and a.epsilon.bits() == b.epsilon.bits()
    else => false
  }
}

// What an optimizer remembers of each weight. `first` is SGD's velocity or Adam's mean gradient,
// and `second` is Adam's mean squared gradient. A list that the optimizer doesn't use is empty.
pub data Moments { first: List<F32>, second: List<F32> }

internal fn Optimizer.starting_moments(self, weight_count: Size) -> Moments {
  claim @fits(result, weight_count)
  claim every moment in result.first + result.second { moment == 0.0 }

  (first_count, second_count) = @moment_counts(weight_count)
  Moments { first: List.filled(first_count, F32(0)), second: List.filled(second_count, F32(0)) }
}

// How many first moments it keeps for so many weights, and how many second ones.
internal fn Optimizer.moment_counts(self, weight_count: Size) -> (Size, Size) {
  match @method {
    :sgd(sgd) => (if sgd.momentum == 0.0 { 0 } else { weight_count }, 0)
    :adam(_) => (weight_count, weight_count)
  }
}

// Whether these are the moments that this optimizer keeps for so many weights.
pub spec fn Optimizer.fits(self, moments: Moments, weight_count: Int) -> Bool {
  (moments.first.size, moments.second.size) == match @method {
    :sgd(sgd) => (if sgd.momentum == 0.0 { 0 } else { weight_count }, 0)
    :adam(_) => (weight_count, weight_count)
  }
}

// `step` counts the updates from 1, including this one.
internal fn Optimizer.update(
  self,
  edit weights: [F32],
  edit moments: Moments,
  stored: [F16],
  scale: Scale,
  step: Int,
) {
  spec before = Values {
    weights: old weights,
    first: old moments.first,
    second: old moments.second,
  }

  // This is the only way that training changes the weights, so no overflow can reach them.
  proved require gradients.are_finite(stored)
  proved require stored.size == weights.size, @fits(moments, weights.size)

  claim never panics
  claim @fits(moments, weights.size)
  claim @has_updated(before, Values.of(weights, moments), stored, scale, step)

  edit first = moments.first
  edit second = moments.second
  parts = weights.size.ceil_div(part_size)
  match @method {
    :sgd(sgd) if sgd.momentum == 0.0 => parallel.each_index(parts, part => {
      invariant @is_partway(
        before,
        Values { weights, first, second },
        stored,
        scale,
        step,
        part * part_size,
      )

      sgd.descend(
        edit weights.chunk_up_to(part, part_size),
        stored.chunk_up_to(part, part_size),
        scale,
      )
    })
    :sgd(sgd) => parallel.each_index(parts, part => {
      invariant @is_partway(
        before,
        Values { weights, first, second },
        stored,
        scale,
        step,
        part * part_size,
      )

      sgd.descend_with_momentum(
        edit weights.chunk_up_to(part, part_size),
        edit first.chunk_up_to(part, part_size),
        stored.chunk_up_to(part, part_size),
        scale,
      )
    })
    :adam(adam) => parallel.each_index(parts, part => {
      invariant @is_partway(
        before,
        Values { weights, first, second },
        stored,
        scale,
        step,
        part * part_size,
      )

      adam.descend(
        edit weights.chunk_up_to(part, part_size),
        edit first.chunk_up_to(part, part_size),
        edit second.chunk_up_to(part, part_size),
        stored.chunk_up_to(part, part_size),
        scale,
        step,
      )
    })
  }
}

simd fn Sgd.descend(self, edit weights: [F32], stored: [F16], scale: Scale) {
  require stored.size == weights.size

  claim every i in 0..weights.size {
    identical(weights[i], @plain_rule((old weights)[i], unscale(stored[i], scale)))
  }

  for i in 0..weights.size { weights[i] -= @learning_rate * unscale(stored[i], scale) }
}

simd fn Sgd.descend_with_momentum(
  self,
  edit weights: [F32],
  edit velocities: [F32],
  stored: [F16],
  scale: Scale,
) {
  require stored.size == weights.size, velocities.size == weights.size

  claim every i in 0..weights.size {
    identical(
      (weights[i], velocities[i]),
      @momentum_rule((old weights)[i], (old velocities)[i], unscale(stored[i], scale)),
    )
  }

  for i in 0..weights.size {
    velocity = @momentum * velocities[i] + unscale(stored[i], scale)
    weights[i] -= @learning_rate * velocity
    velocities[i] = normal_or_zero(velocity)
  }
}

simd fn Adam.descend(
  self,
  edit weights: [F32],
  edit means: [F32],
  edit mean_squares: [F32],
  stored: [F16],
  scale: Scale,
  step: Int,
) {
  require stored.size == weights.size, means.size == weights.size, mean_squares.size == weights.size

  claim every i in 0..weights.size {
    identical(
      (weights[i], means[i], mean_squares[i]),
      @rule(
        (old weights)[i],
        (old means)[i],
        (old mean_squares)[i],
        unscale(stored[i], scale),
        step,
      ),
    )
  }

  mean_correction = F32(1.0 / (1.0 - F64(@beta1).powi(step)))
  spread_correction = F32(1.0 / (1.0 - F64(@beta2).powi(step)).sqrt())
  for i in 0..weights.size {
    gradient = unscale(stored[i], scale)
    mean = moving_average(means[i], gradient, @beta1)
    mean_square = moving_average(mean_squares[i], gradient * gradient, @beta2)
    spread = mean_square.sqrt() * spread_correction + @epsilon
    weights[i] -= @learning_rate * (mean * mean_correction / spread)
    means[i] = normal_or_zero(mean)
    mean_squares[i] = normal_or_zero(mean_square)
  }
}

// Returns `beta * average + (1 - beta) * latest`. The first form rounds less where beta is near 1.
// Near 0 it would take nearly all of `average` from itself, and lose a much smaller `latest`.
inline fn moving_average(average: F32, latest: F32, beta: F32) -> F32 {
  if beta >= 0.5 {
    average + (1.0 - beta) * (latest - average)
  } else {
    beta * average + (1.0 - beta) * latest
  }
}

// The moments of a weight that gets no gradient decay into subnormal numbers and stay there, and
// many processors are dozens of times slower on those.
inline fn normal_or_zero(moment: F32) -> F32 {
  if moment.abs() < F32.smallest_normal() { 0.0 } else { moment }
}
