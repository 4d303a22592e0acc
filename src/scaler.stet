// Decides the scale of each step, from whether the steps before it overflowed.
import bytes { Bytes }
import json { Json }
import ./scale { Scale }

// The settings of dynamic loss scaling.
pub type Scaling {
  pub readonly start: Scale,
  pub readonly floor: Scale,
  pub readonly ceiling: Scale,
  // How many clean steps in a row double the scale.
  pub readonly growth_interval: Int,
}
  claim @floor.exponent <= @start.exponent <= @ceiling.exponent
  claim @growth_interval >= 1

Scaling is Equal
pub Scaling is Json, Bytes

pub type BadScaling =
  | bad_start
  | bad_floor
  | bad_ceiling
  | start_out_of_range
  | growth_interval_too_small

BadScaling is Shown {
  fn text(self) -> Text {
    any_scale = "a power of two from 2^{scale.min_exponent} to 2^{scale.max_exponent}"
    match self {
      :bad_start => "the starting scale has to be {any_scale}"
      :bad_floor => "the floor has to be {any_scale}"
      :bad_ceiling => "the ceiling has to be {any_scale}"
      :start_out_of_range => "the starting scale isn't between the floor and the ceiling"
      :growth_interval_too_small => "the growth interval has to be at least 1"
    }
  }
}

pub fn Scaling.new(
  start: F64,
  floor: F64 = 1.0,
  ceiling: F64 = 16_777_216.0,
  growth_interval: Int = 2000,
) -> Scaling fails BadScaling {
  claim if succeeds {
    Scale.of(start) == result.start
      and Scale.of(floor) == result.floor
      and Scale.of(ceiling) == result.ceiling
      and result.growth_interval == growth_interval
  }

  claim if (Scale.of(floor), Scale.of(start), Scale.of(ceiling)) is (some(a), some(b), some(c)) {
    succeeds == (a.exponent <= b.exponent <= c.exponent and growth_interval >= 1)
  }

  first = Scale.of(start) else fail :bad_start
  lowest = Scale.of(floor) else fail :bad_floor
  highest = Scale.of(ceiling) else fail :bad_ceiling
  if not (lowest.exponent <= first.exponent <= highest.exponent) { fail :start_out_of_range }
  if growth_interval < 1 { fail :growth_interval_too_small }
  Scaling { start: first, floor: lowest, ceiling: highest, growth_interval }
}

// Whether these are the other's settings, apart from perhaps the floor.
internal fn Scaling.matches_but_for_floor(self, other: Scaling) -> Bool {
  @start == other.start and @ceiling == other.ceiling and @growth_interval == other.growth_interval
}

pub type Scaler {
  // Its floor is the one that holds now, which may have been lowered.
  pub readonly scaling: Scaling,
  pub readonly scale: Scale,
  // The clean steps since the last overflow or change of scale.
  pub readonly clean_steps: Int,
}
  claim @scaling.floor.exponent <= @scale.exponent <= @scaling.ceiling.exponent

  // Only the ceiling can hold back a doubling that's due.
  claim @clean_steps >= 0
  claim @clean_steps < @scaling.growth_interval or @scale == @scaling.ceiling

pub Scaler is Bytes

pub fn Scaler.new(scaling: Scaling) -> Scaler {
  claim result.scaling == scaling and result.scale == scaling.start and result.clean_steps == 0

  Scaler { scaling, scale: scaling.start, clean_steps: 0 }
}

pub fn Scaler.record_overflow(edit self) {
  claim @follows_overflow(old self)

  if @scale != @scaling.floor { @scale = Scale { exponent: @scale.exponent - 1 } }
  @clean_steps = 0
}

pub fn Scaler.record_clean_step(edit self) {
  claim @follows_clean_step(old self)

  @clean_steps += 1
  if @clean_steps >= @scaling.growth_interval and @scale != @scaling.ceiling {
    @scale = Scale { exponent: @scale.exponent + 1 }
    @clean_steps = 0
  }
}

internal fn Scaler.lower_floor(edit self, floor: Scale) {
  proved require floor.exponent <= @scaling.floor.exponent

  claim @follows_lowering(old self, floor)

  @scaling = Scaling { ..@scaling, floor }
}

// An overflow halves the scale, as far as the floor allows, and restarts the count.
pub spec fn Scaler.follows_overflow(self, before: Scaler) -> Bool {
  @scaling == before.scaling
    and @scale.exponent == max(before.scale.exponent - 1, @scaling.floor.exponent)
    and @clean_steps == 0
}

// A clean step doubles the scale only if it's exactly the last of the interval.
pub spec fn Scaler.follows_clean_step(self, before: Scaler) -> Bool {
  doubles = before.clean_steps + 1 == @scaling.growth_interval
    and before.scale.exponent < @scaling.ceiling.exponent

  @scaling == before.scaling
    and if doubles {
      @scale.exponent == before.scale.exponent + 1 and @clean_steps == 0
    } else {
      @scale == before.scale and @clean_steps == before.clean_steps + 1
    }
}

// Lowering the floor changes nothing else.
pub spec fn Scaler.follows_lowering(self, before: Scaler, floor: Scale) -> Bool {
  @scaling.floor == floor
    and @scaling.matches_but_for_floor(before.scaling)
    and @scale == before.scale
    and @clean_steps == before.clean_steps
}
