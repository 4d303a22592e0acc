// A stack of layers, with their weights in full precision.
import half { F16 }
import random
import ./batch { BadInputs, Form }
import ./forward
import ./gradients
import ./indexes
import ./layer { Layer, Shape }
import ./numbers
import ./optimizer { Moments, Optimizer, Values }
import ./scale { Scale }
import ./stage { BadLayer, Stage, are_chained, count_of, have_room, is_shape, size_of }

// A network's input and layers as the caller gave them. Stages say less, since a dense layer is the
// same whatever its input's shape.
internal data Architecture { input: Shape, layers: List<Layer> }

pub type Network {
  internal readonly architecture: Architecture,
  internal readonly stages: List<Stage>,
  // Each layer's weights in turn, ordered by kernel row, kernel column, input channel and then
  // output channel, and followed by that layer's biases.
  pub readonly weights: List<F32>,
}
  claim are_chained(@stages, @weights.size)

// A TrainingError can hold one, and callers compare those.
Network is Equal {
  fn equals(self, other: Network) -> Bool { @stages == other.stages and @weights == other.weights }
}

// A layer's position counts from 0.
pub type BadNetwork = bad_input_shape | no_layers | bad_layer(position: Int, reason: BadLayer)

BadNetwork is Shown {
  fn text(self) -> Text {
    match self {
      :bad_input_shape => "the input needs at least one number, and no more than a list can hold"
      :no_layers => "a network needs at least one layer"
      :bad_layer(position, reason) => "layer {position} can't be built: {reason}"
    }
  }
}

pub type BadWeights = wrong_count(expected: Int, given: Int) | not_finite(at: Int)

BadWeights is Shown {
  fn text(self) -> Text {
    match self {
      :wrong_count(expected, given) => "the network has {expected} weights, and not {given}"
      :not_finite(at) => "weight {at} isn't finite"
    }
  }
}

// The same seed always gives the same starting weights.
pub fn Network.new(input: Shape, layers: [Layer], seed: Int = 0) -> Network fails BadNetwork {
  claim never panics

  architecture = Architecture { input, layers: copy layers }
  (stages, weight_count) = architecture.fit()
  var weights = List.filled(weight_count, F32(0)), rng = random.new(seed)
  for stage in stages {
    randomize(stage, edit weights[stage.first_weight..], edit rng)
  }

  Network { architecture, stages, weights }
}

// Returns none unless the layers can be built, and these could be their weights.
internal fn Network.restore(take architecture: Architecture, take weights: List<F32>) -> Network? {
  claim if result is some(network) {
    network.architecture == old architecture
      and identical(network.weights, old weights)
      and every weight in network.weights { weight.is_finite() }
  }

  (stages, weight_count) = architecture.fit() catch _ { return none }
  if weights.size != weight_count or numbers.find_not_finite(weights) is not none { return none }
  Network { architecture, stages, weights }
}

// Fits each layer to the one before it. Returns the stages, and how many weights they have.
internal fn Architecture.fit(self) -> (List<Stage>, Size) fails BadNetwork {
  claim never panics
  claim if succeeds { are_chained(result.0, result.1) }

  Shape { height, width, channels } = @input
  if height < 1 or width < 1 or channels < 1 { fail :bad_input_shape }
  if count_of(height, width, channels) is none { fail :bad_input_shape }
  if @layers.is_empty() { fail :no_layers }

  var stages = List<Stage>(), shape = @input, weight_count: Size = 0
  for position, layer in @layers {
    invariant if position == 0 {
      weight_count == 0
    } else {
      are_chained(stages, weight_count) and size_of(shape) == stages[position - 1].output_size()
    }

    stage = Stage(layer, shape, weight_count) catch reason { fail :bad_layer(position, reason) }
    shape = stage.output_shape()
    weight_count = stage.end_weight()
    stages.push(stage)
  }

  (stages, weight_count)
}

// Draws uniform weights that keep a signal's variance steady from layer to layer (He's rule for a
// ReLU, and otherwise LeCun's). The biases are left at zero.
fn randomize(stage: Stage, edit weights: [F32], edit rng: random.Rng) {
  proved require weights.size >= stage.weight_count()

  fan_in = stage.patches.patch_size()
  limit = ((if stage.activation is :relu { 6.0 } else { 3.0 }) / F64(fan_in)).sqrt()
  for edit weight in weights[..fan_in * stage.filters] {
    weight = F32((2.0 * rng.float() - 1.0) * limit)
  }
}

// How many numbers it takes for one example.
pub fn Network.input_size(self) -> Size { @stages[0].patches.input_size() }

// How many numbers it puts out for one example.
pub fn Network.output_size(self) -> Size { @stages[@stages.size - 1].output_size() }

// A batch is limited to the examples whose outputs fit in a list, at every stage.
internal fn Network.form(self) -> Form {
  claim result.input_size == @input_size() and result.output_size == @output_size()
  claim have_room(@stages, result.max_examples) and not have_room(@stages, result.max_examples + 1)

  var widest: Size = 1
  for done, stage in @stages {
    invariant 1 <= widest <= Size.max_items()
      and every earlier in @stages[..done] { earlier.output_size() <= widest }

    widest = max(widest, stage.output_size())
  }

  max_examples = Size.max_items() / widest
  Form { input_size: @input_size(), output_size: @output_size(), max_examples }
}

// Replaces all the weights, for example with those of an earlier run.
pub fn Network.set_weights(edit self, weights: [F32]) fails BadWeights {
  if weights.size != @weights.size { fail :wrong_count(@weights.size, weights.size) }
  if numbers.find_not_finite(weights) is some(at) { fail :not_finite(at) }
  @weights.copy_from(weights)
}

// Returns the last layer's outputs for each example in turn.
pub fn Network.predict(self, inputs: [F32]) -> List<F32> fails BadInputs {
  claim never panics
  claim succeeds == batch.are_examples(inputs, @form())
  claim if succeeds { result.size == inputs.size / @input_size() * @output_size() }

  examples = batch.count_examples(inputs, @form())
  prove have_room(@stages, examples)
  var outputs = forward.outputs(@stages[0], @weights, inputs)
  for depth in 1..@stages.size {
    invariant outputs.size == examples * @stages[depth - 1].output_size()

    proof indexes.whole_rows(examples, @stages[depth].patches.input_size())
    outputs = forward.outputs(@stages[depth], @weights, outputs)
  }

  outputs
}

// Whether both have the same stages and the same weights, to the last bit.
internal fn Network.is_identical_to(self, other: Network) -> Bool {
  claim result == (@stages == other.stages and identical(@weights, other.weights))

  @stages == other.stages and have_same_bits(@weights, other.weights)
}

// Unlike `==`, this finds a NaN equal to itself, so a network that has diverged is still itself.
simd fn have_same_bits(ours: [F32], theirs: [F32]) -> Bool {
  claim result == identical(ours, theirs)

  if ours.size != theirs.size { return false }

  var differences: u32 = 0
  for i in 0..ours.size { differences |= ours[i].bits() ^ theirs[i].bits() }

  differences == 0
}

internal fn Network.update(
  edit self,
  optimizer: Optimizer,
  edit moments: Moments,
  stored: [F16],
  scale: Scale,
  step: Int,
) {
  proved require gradients.are_finite(stored)
  proved require stored.size == @weights.size, optimizer.fits(moments, @weights.size)

  claim @architecture == old @architecture and @stages == old @stages
  claim optimizer.fits(moments, @weights.size)
  claim optimizer.has_updated(
    Values.of(old @weights, old moments),
    Values.of(@weights, moments),
    stored,
    scale,
    step,
  )

  optimizer.update(edit @weights, edit moments, stored, scale, step)
}
