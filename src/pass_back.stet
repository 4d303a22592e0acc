// Passes gradients back through one stage, from its deltas to those of the stage before it.
//
// That takes a product for each region of the stage's inputs. A region is the inputs that are in
// one family of the vertical axis and in one of the horizontal axis, as phases.stet describes them.
//
// The product has a row for each example and each position in a pair of their phases. It has a
// column for each such pair and each channel. Each sum has a term for each backward tap and each
// filter, which is one of the stage's deltas times one of its weights.
import half { F16 }
import ./deltas { are_for, store_deltas }
import ./gradients
import ./indexes
import ./layer { Activation }
import ./patches { Patches }
import ./phases { Family }
import ./product { Sizes }
import ./stage { Stage }

// Returns the deltas of the stage before this one, whose `activation` gave these `inputs`.
pub fn earlier_deltas(
  stage: Stage,
  all_weights: [F32],
  deltas: [F16],
  inputs: [F32],
  activation: Activation,
) -> List<F16> {
  proved require are_for(stage, inputs, deltas), stage.end_weight() <= all_weights.size

  claim never panics
  claim result.size == inputs.size

  (vertical, horizontal) = (stage.patches.vertical, stage.patches.horizontal)
  weights = all_weights[stage.first_weight..stage.end_weight()]
  examples = inputs.size / stage.patches.input_size()
  var earlier = gradients.zeros(inputs.size), y: Size = 0
  while y < vertical.inputs {
    decreases vertical.inputs - y

    down = phases.family_from(vertical, y)
    var x: Size = 0
    while x < horizontal.inputs {
      decreases horizontal.inputs - x

      across = phases.family_from(horizontal, x)
      region = Region { stage, weights, inputs, examples, activation, down, across }
      region.pass_back(deltas, edit earlier)
      x = across.next_start
    }

    y = down.next_start
  }

  earlier
}

type Region {
  stage: Stage,
  weights: [F32],
  // All of the batch's inputs to the stage, and the activation that gave them.
  inputs: [F32],
  examples: Size,
  activation: Activation,
  down: read Family,
  across: read Family,
}
  claim @weights.size == @stage.weight_count()
  claim @examples * @stage.patches.input_size() <= @inputs.size
  claim @down.forward == @stage.patches.vertical and @across.forward == @stage.patches.horizontal

// Stores the deltas of the region's inputs.
fn Region.pass_back(self, deltas: [F16], edit earlier: [F16]) {
  proved require deltas.size == @examples * @stage.output_size(), earlier.size == @inputs.size

  claim never panics

  patches = @delta_patches()
  proof indexes.whole_rows(@examples, patches.input_size())
  product.multiply(
    @sizes(),
    :by_rows,
    (row, from, edit piece) => patches.read_piece(deltas, gradients.widen, row, from, edit piece),
    :transposed,
    (column, from, edit piece) => @read_weights(column, from, edit piece),
    (row, from, sums) => @store_sums(row, from, sums, edit earlier),
  )
}

// The product's shape.

data Row { example: Int, position_down: Int, position_across: Int }
data Column { phase_down: Int, phase_across: Int, channel: Int }

spec fn Region.rows(self) -> Int {
  @examples * (@down.backward.outputs * @across.backward.outputs)
}

spec fn Region.columns(self) -> Int {
  @down.phase_count() * @across.phase_count() * @stage.patches.channels
}

spec fn Region.depth(self) -> Int { @down.backward.taps * @across.backward.taps * @stage.filters }

spec fn Region.has_row(self, row: Row) -> Bool {
  0 <= row.example < @examples
    and 0 <= row.position_down < @down.backward.outputs
    and 0 <= row.position_across < @across.backward.outputs
}

spec fn Region.has_column(self, column: Column) -> Bool {
  0 <= column.phase_down < @down.phase_count()
    and 0 <= column.phase_across < @across.phase_count()
    and 0 <= column.channel < @stage.patches.channels
}

fn Region.sizes(self) -> Sizes {
  claim never panics
  claim result.rows == @rows() and result.depth == @depth() and result.columns == @columns()
  claim result.columns >= 1 and result.rows * result.columns <= Size.max_items()

  spec pairs = @down.phase_count() * @across.phase_count()
  spec channels = @stage.patches.channels
  patches = @delta_patches()
  proof product_grows(
    @down.phase_count() * @down.backward.outputs,
    @across.phase_count() * @across.backward.outputs,
    @down.forward.inputs,
    @across.forward.inputs,
  )
  prove patches.positions() * pairs <= @down.forward.inputs * @across.forward.inputs
  prove patches.positions() * (pairs * channels) <= @stage.patches.input_size()
  prove pairs <= pairs * channels <= @stage.patches.input_size()
  prove @examples * patches.positions() * (pairs * channels) <= @inputs.size
  prove @examples * patches.positions() <= @inputs.size
  Sizes {
    rows: @examples * patches.positions(),
    depth: patches.patch_size(),
    columns: @down.phase_count() * @across.phase_count() * @stage.patches.channels,
    max_terms: @down.max_reach() * @across.max_reach() * @stage.filters,
  }
}

inline fn Region.row(self, at: Int) -> Row {
  proved require 0 <= at < @rows()

  claim @has_row(result)

  (height, width) = (@down.backward.outputs, @across.backward.outputs)
  proof product_grows(height, width, @down.forward.inputs, @across.forward.inputs)
  (example, position) = indexes.divide(at, height * width)
  (position_down, position_across) = indexes.divide(position, width)
  Row { example, position_down, position_across }
}

inline fn Region.column(self, at: Int) -> Column {
  proved require 0 <= at < @columns()

  claim @has_column(result) and result.channel == at % @stage.patches.channels

  (pair, channel) = indexes.divide(at, @stage.patches.channels)
  (phase_down, phase_across) = indexes.divide(pair, @across.phase_count())
  Column { phase_down, phase_across, channel }
}

// The left matrix, which is the patches of the stage's deltas.

fn Region.delta_patches(self) -> Patches {
  claim result.vertical == @down.backward and result.horizontal == @across.backward
  claim result.channels == @stage.filters

  spec vertical = @stage.patches.vertical
  spec horizontal = @stage.patches.horizontal
  spec filters = @stage.filters
  (down, across) = (@down.backward, @across.backward)
  proof product_grows(down.outputs, across.outputs, vertical.inputs, horizontal.inputs)
  proof product_grows(down.taps, across.taps, vertical.taps, horizontal.taps)
  prove vertical.inputs * horizontal.inputs <= Size.max_items()
  prove vertical.taps * horizontal.taps * filters <= Size.max_items()
  prove horizontal.taps * filters <= Size.max_items(),
    horizontal.outputs * filters <= Size.max_items()
  prove vertical.taps <= Size.max_items(), vertical.outputs <= Size.max_items()
  spec reach = horizontal.outputs + horizontal.taps
  proof product_grows(across.outputs - 1, filters, reach, filters)
  proof product_grows(across.padding.abs(), filters, reach, filters)
  Patches(down, across, @stage.filters)
}

// The right matrix, which is the stage's weights.

// Fills `piece` with the weights of a column that start at `from`.
inline fn Region.read_weights(self, at: Int, from: Int, edit piece: [F32]) {
  proved require 0 <= at < @columns(), 0 <= from, from + piece.size <= @depth()

  claim never panics

  // A shortcut for dense layers, which have one tap and many short columns.
  column = @column(at)
  if @down.backward.taps == 1 and @across.backward.taps == 1 {
    piece.copy_from(@tap_weights(column, 0)[from..from + piece.size])
  } else {
    @read_by_taps(column, from, edit piece)
  }
}

// In general, each tap has its weights in a place of its own.
fn Region.read_by_taps(self, column: Column, from: Int, edit piece: [F32]) {
  proved require @has_column(column), 0 <= from, from + piece.size <= @depth()

  claim never panics

  filters = @stage.filters
  var tap = from / filters, skipped = from % filters, done = 0
  while done < piece.size {
    invariant 0 <= done <= piece.size and 0 <= skipped < filters and tap >= 0
    invariant done == piece.size or from + done == tap * filters + skipped

    prove tap < @down.backward.taps * @across.backward.taps <= Size.max_items()
    count = min(filters - skipped, piece.size - done)
    piece[done..done + count].copy_from(@tap_weights(column, tap)[skipped..skipped + count])
    done += count
    tap += 1
    skipped = 0
  }
}

// Returns a column's weight for each filter, at one backward tap.
inline fn Region.tap_weights(self, column: Column, tap: Int) -> [F32] {
  proved require @has_column(column)
  proved require 0 <= tap < @down.backward.taps * @across.backward.taps

  claim never panics
  claim result.size == @stage.filters

  proof indexes.split(tap, @down.backward.taps, @across.backward.taps)
  (tap_down, tap_across) = indexes.divide(tap, @across.backward.taps)
  y = @down.tap(column.phase_down, tap_down)
  x = @across.tap(column.phase_across, tap_across)
  (width, channels) = (@across.forward.taps, @stage.patches.channels)
  proof indexes.joined(y, @down.forward.taps, x, width)
  proof indexes.joined(y * width + x, @down.forward.taps * width, column.channel, channels)
  line = (y * width + x) * channels + column.channel
  proof indexes.joined(line, @stage.patches.patch_size(), 0, @stage.filters)
  @weights.chunk(line, @stage.filters)
}

// The product's items, which are the gradients of the inputs.

// Stores the deltas for the sums of a row that start at `from`.
inline fn Region.store_sums(self, at: Int, from: Size, sums: [F32], edit earlier: [F16]) {
  proved require 0 <= at < @rows(), sums.size >= 1, from + sums.size <= @columns()
  proved require earlier.size == @inputs.size

  claim never panics

  // A shortcut for most layers, where these inputs all lie side by side. A later column has a later
  // input, so the last one shows whether there's a gap.
  (row, end) = (@row(at), from + sums.size)
  first = @input_index(row, @column(from))
  if end <= @stage.patches.channels
      or @input_index(row, @column(end - 1)) + 1 == first + sums.size {
    store_deltas(@activation, @inputs, sums, edit earlier, first)
  } else {
    @store_by_positions(row, from, sums, edit earlier)
  }
}

// In general, only the channels of one position lie side by side.
fn Region.store_by_positions(self, row: Row, from: Size, sums: [F32], edit earlier: [F16]) {
  proved require @has_row(row), from + sums.size <= @columns(), earlier.size == @inputs.size

  claim never panics

  var done = 0
  while done < sums.size {
    decreases sums.size - done

    column = @column(from + done)
    count = min(@stage.patches.channels - column.channel, sums.size - done)
    at = @input_index(row, column)
    store_deltas(@activation, @inputs, sums[done..done + count], edit earlier, at)
    done += count
  }
}

// Returns where the input of an item of the product is, among those of the whole batch.
inline fn Region.input_index(self, row: Row, column: Column) -> Int {
  proved require @has_row(row), @has_column(column)

  claim never panics
  claim 0 <= result and result - column.channel + @stage.patches.channels <= @inputs.size

  (height, width) = (@stage.patches.vertical.inputs, @stage.patches.horizontal.inputs)
  channels = @stage.patches.channels
  y = @down.input(column.phase_down, row.position_down)
  x = @across.input(column.phase_across, row.position_across)
  proof indexes.joined(row.example, @examples, y, height)
  proof indexes.joined(
    (row.example * height + y) * width + x,
    @examples * height * width,
    column.channel,
    channels,
  )
  prove @examples * height <= @examples * height * width <= Size.max_items()
  ((row.example * height + y) * width + x) * channels + column.channel
}
