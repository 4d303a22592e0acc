import ./layer { Layer, Shape, Window }
import ./stage { Stage }

fn families(axis: Axis) -> List<Family> {
  var found = List<Family>(), start: Size = 0
  while start < axis.inputs {
    family = family_from(axis, start)
    start = family.next_start
    found.push(family)
  }

  found
}

type Length = Int where 1 <= it <= 300

test "every input is in exactly one phase" (
  taps: Length,
  stride: Length,
  padding: u8,
  width: Length,
) {
  layer = Layer.conv1d(1, taps, stride: each(1, stride), padding: each(0, padding))
  stage = Stage(layer, Shape { width, channels: 1 }, 0) catch :kernel_exceeds_input { return }
  var times_seen = List.filled(width, 0)
  for family in families(stage.patches.horizontal) {
    for phase in 0..family.phase_count() {
      for position in 0..family.backward.outputs { times_seen[family.input(phase, position)] += 1 }
    }
  }

  expect times_seen == List.filled(width, 1)
}

// How many multiply-adds the backward pass makes along an axis, for each of the forward pass's.
fn backward_work(axis: Axis) -> F64 {
  work = families(axis).sum(family => {
    family.phase_count() * family.backward.outputs * family.backward.taps
  })

  F64(work) / F64(axis.outputs * axis.taps)
}

test "no window takes more than twice the work going back" (
  taps: Length,
  stride: Length,
  padding: u8,
  width: Length,
) {
  layer = Layer.conv1d(1, taps, stride: each(1, stride), padding: each(0, padding))
  stage = Stage(layer, Shape { width, channels: 1 }, 0) catch :kernel_exceeds_input { return }
  expect backward_work(stage.patches.horizontal) <= 2.0
}

test "a kernel that covers its whole input takes no more work going back than going forward" {
  layer = Layer.conv(12, Window { size: 49 }, Window { size: 40 })
  patches = Stage(layer, Shape { height: 49, width: 40, channels: 32 }, 0).patches
  expect backward_work(patches.vertical) * backward_work(patches.horizontal) == 1.0
}
