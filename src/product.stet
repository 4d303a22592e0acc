// Multiplies matrices, which is nearly all of the work of training.
//
// No matrix is ever held whole. The caller's functions produce a piece of a row when it's needed
// and take each finished piece away, so a convolution's patches are never laid out in memory, and a
// gradient is only in full precision while its block is being summed.
//
// Each item of a product is one chain of fused multiply-adds, from zero and in order, or one for
// each part of a long sum. So the result doesn't depend on the processor or on the number of cores.

import ./long_sums { part_size }

// A workspace's three blocks take 108 KB, which fits in the cache of a small board.
const block_size = 96

// A part of a long sum ends where a block does.
expect part_size % block_size == 0

// How many blocks may be summed at once, on several cores. Each needs a workspace.
const max_wave_size = 8

// A block with fewer multiply-adds than this is summed sooner than it can be handed to another
// core.
const min_shared_work = 200_000

// A tile's sums fill 12 of the 16 vector registers of AVX2.
const tile_rows = 6
const tile_columns = 16

type Block = [[F32; block_size]; block_size]
type Extent = Int where 0 <= it <= block_size

const empty_block: Block = [[0.0; block_size]; block_size]

data Workspace { left: Block = empty_block, right: Block = empty_block, sums: Block = empty_block }

// The left matrix is `rows` by `depth`, and the right one is `depth` by `columns`. If the left
// one's rows are filled out with zeros, `max_terms` is the most other items that a row has.
pub data Sizes { rows: Size, depth: Size, columns: Size, max_terms: Int? = none }

// How a matrix is read. A transposed one is asked for pieces of its columns.
pub type Layout = by_rows | transposed

// `read_left(line, from, edit piece)` fills `piece` with the items of a row (or a column) that
// start at `from`, and so does `read_right`. `write(row, from, piece)` gets each item of the
// product once.
pub fn multiply(
  sizes: Sizes,
  left_layout: Layout,
  read_left: pure fn(Int, Int, edit [F32]),
  right_layout: Layout,
  read_right: pure fn(Int, Int, edit [F32]),
  write: fn(Int, Int, [F32]),
) {
  require sizes.columns >= 1, sizes.rows * sizes.columns <= Size.max_items()

  blocks = block_count(sizes)
  is_worth_sharing = sizes.depth >= min_shared_work / (block_size * extent(0, sizes.columns))
  wave_size = if is_worth_sharing { max_wave_size } else { 1 }
  is_long = (sizes.max_terms else sizes.depth) > part_size

  // The blocks of a wave are summed side by side, and then written one after another.
  var workspaces = List.filled_by(min(blocks, wave_size), _ => Workspace {})
  for first in 0..blocks by wave_size {
    count = min(blocks - first, wave_size)
    workspaces[..count].parallel_each((i, edit space) => {
      Place { row, rows, column, columns } = place_of(first + i, sizes)
      for r in 0..rows { space.sums[r][..columns].fill(0.0) }
      var totals = List.filled(if is_long { rows } else { 0 }, [0.0; block_size])
      for inner in 0..sizes.depth by block_size {
        if inner % part_size == 0 {
          for r, edit total in totals {
            long_sums.end_part(edit space.sums[r][..columns], edit total[..columns])
          }
        }

        depth = extent(inner, sizes.depth)
        load(edit space.left, left_layout, read_left, row, rows, inner, depth)
        load(edit space.right, right_layout, read_right, inner, depth, column, columns)
        add_product(space.left, space.right, edit space.sums, rows, depth, columns)
      }

      for r, total in totals {
        long_sums.finish(edit space.sums[r][..columns], total[..columns])
      }
    })

    for i, space in workspaces[..count] {
      Place { row, rows, column, columns } = place_of(first + i, sizes)
      for r in 0..rows { write(row + r, column, space.sums[r][..columns]) }
    }
  }
}

// If `multiply` had this proof step itself, the prover would ask it to meet each `proved require`
// in its callers' closures, for any values that they could have captured.
fn block_count(sizes: Sizes) -> Size {
  proved require sizes.columns >= 1, sizes.rows * sizes.columns <= Size.max_items()

  proof product_grows(
    sizes.rows.ceil_div(block_size),
    sizes.columns.ceil_div(block_size),
    sizes.rows,
    sizes.columns,
  )
  sizes.rows.ceil_div(block_size) * sizes.columns.ceil_div(block_size)
}

// Where a block is in the product.
data Place { row: Size, rows: Extent, column: Size, columns: Extent }

fn place_of(block: Int, sizes: Sizes) -> Place {
  proved require 0 <= block < sizes.rows.ceil_div(block_size) * sizes.columns.ceil_div(block_size)

  claim 0 <= result.row and result.row + result.rows <= sizes.rows
  claim 0 <= result.column and result.column + result.columns <= sizes.columns
  claim result.rows >= 1 and result.columns >= 1

  across = sizes.columns.ceil_div(block_size)
  (row, column) = (block / across * block_size, block % across * block_size)
  Place { row, rows: extent(row, sizes.rows), column, columns: extent(column, sizes.columns) }
}

fn extent(start: Int, end: Size) -> Extent {
  proved require 0 <= start <= end

  min(end - start, block_size)
}

fn load(
  edit block: Block,
  layout: Layout,
  read_piece: pure fn(Int, Int, edit [F32]),
  row: Size,
  rows: Extent,
  column: Size,
  columns: Extent,
) {
  match layout {
    :by_rows => for r in 0..rows { read_piece(row + r, column, edit block[r][..columns]) }
    :transposed => {
      var piece = [F32(0); block_size]
      for c in 0..columns {
        read_piece(column + c, row, edit piece[..rows])
        for r in 0..rows { block[r][c] = piece[r] }
      }
    }
  }
}

// Works on whole tiles. Those at the edges also compute on whatever an earlier block left beyond
// `rows` and `columns`, but no sum inside them depends on that.
simd fn add_product(
  left: Block,
  right: Block,
  edit sums: Block,
  rows: Extent,
  depth: Extent,
  columns: Extent,
) {
  for tile_column in 0..columns.ceil_div(tile_columns) {
    column = tile_column * tile_columns
    for tile_row in 0..rows.ceil_div(tile_rows) {
      row = tile_row * tile_rows
      var tile = [[F32(0); tile_columns]; tile_rows]
      for r in 0..tile_rows {
        for c in 0..tile_columns { tile[r][c] = sums[row + r][column + c] }
      }

      for k in 0..depth {
        var factors = [F32(0); tile_columns]
        for c in 0..tile_columns { factors[c] = right[k][column + c] }
        for r in 0..tile_rows {
          item = left[row + r][k]
          for c in 0..tile_columns { tile[r][c] = item.mul_add(factors[c], tile[r][c]) }
        }
      }

      for r in 0..tile_rows {
        for c in 0..tile_columns { sums[row + r][column + c] = tile[r][c] }
      }
    }
  }
}
