// What an update has to do, said of one weight at a time. Only claims use this.
part of optimizer

// All the weights, and their moments.
internal spec data Values { weights: List<F32>, first: List<F32>, second: List<F32> }

internal spec fn Values.of(weights: [F32], moments: Moments) -> Values {
  Values { weights, first: moments.first, second: moments.second }
}

// A weight and its two moments. A moment that isn't kept counts as 0.
spec fn Values.at(self, i: Int) -> (F32, F32, F32) {
  (@weights.get(i) else 0.0, @first.get(i) else 0.0, @second.get(i) else 0.0)
}

// Every weight has been moved once, by its own gradient divided by the scale.
internal spec fn Optimizer.has_updated(
  self,
  before: Values,
  after: Values,
  stored: [F16],
  scale: Scale,
  step: Int,
) -> Bool {
  stored.size == before.weights.size
    and @is_partway(before, after, stored, scale, step, stored.size)
}

// The first `count` weights have been moved, and no others.
spec fn Optimizer.is_partway(
  self,
  before: Values,
  after: Values,
  stored: [F16],
  scale: Scale,
  step: Int,
  count: Int,
) -> Bool {
  after.weights.size == before.weights.size
    and after.first.size == before.first.size
    and after.second.size == before.second.size
    and every i in 0..stored.size {
      identical(
        after.at(i),
        if i < count { @rule(before.at(i), unscale(stored[i], scale), step) } else { before.at(i) },
      )
    }
}

spec fn Optimizer.rule(self, state: (F32, F32, F32), gradient: F32, step: Int) -> (F32, F32, F32) {
  (weight, first, second) = state
  match @method {
    :sgd(sgd) if sgd.momentum == 0.0 => (sgd.plain_rule(weight, gradient), first, second)
    :sgd(sgd) => {
      (moved, velocity) = sgd.momentum_rule(weight, first, gradient)
      (moved, velocity, second)
    }
    :adam(adam) => adam.rule(weight, first, second, gradient, step)
  }
}

spec fn Sgd.plain_rule(self, weight: F32, gradient: F32) -> F32 {
  weight - @learning_rate * gradient
}

spec fn Sgd.momentum_rule(self, weight: F32, velocity: F32, gradient: F32) -> (F32, F32) {
  next = @momentum * velocity + gradient
  (weight - @learning_rate * next, kept(next))
}

// The names are those of the paper. `m_hat` and `root_v_hat` are corrected for bias.
spec fn Adam.rule(self, weight: F32, old_m: F32, old_v: F32, g: F32, t: Int) -> (F32, F32, F32) {
  opaque

  m = decayed(old_m, @beta1, g)
  v = decayed(old_v, @beta2, g * g)
  m_hat = m * F32(1.0 / (1.0 - F64(@beta1).powi(t)))
  root_v_hat = v.sqrt() * F32(1.0 / (1.0 - F64(@beta2).powi(t)).sqrt())
  (weight - @learning_rate * (m_hat / (root_v_hat + @epsilon)), kept(m), kept(v))
}

// The two forms only differ in how they round.
spec fn decayed(moment: F32, beta: F32, x: F32) -> F32 {
  if beta >= 0.5 { moment + (1.0 - beta) * (x - moment) } else { beta * moment + (1.0 - beta) * x }
}

spec fn kept(moment: F32) -> F32 {
  if moment.abs() < F32.smallest_normal() { 0.0 } else { moment }
}
