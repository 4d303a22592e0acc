// Multiplies matrices, which is nearly all of the work of training.
//
// No matrix is ever held whole. The caller's functions produce a piece of a row when it's needed
// and take each finished piece away, so a convolution's patches are never laid out in memory, and a
// gradient is only in full precision while its block is being summed.
//
// Each item of a product is one chain of fused multiply-adds, from zero and in order. So the result
// doesn't depend on the size of the blocks or on the processor.

// Three blocks take 108 KB, which fits in the cache of a small board.
const block_size = 96

// A tile's sums fill 12 of the 16 vector registers of AVX2.
const tile_rows = 6
const tile_columns = 16

type Block = [[F32; block_size]; block_size]
type Extent = Int where 0 <= it <= block_size

// The left matrix is `rows` by `depth`, and the right one is `depth` by `columns`.
pub data Sizes { rows: Size, depth: Size, columns: Size }

// How a matrix is read. A transposed one is asked for pieces of its columns.
pub type Layout = by_rows | transposed

// `read_left(line, from, edit piece)` fills `piece` with the items of a row (or a column) that
// start at `from`, and so does `read_right`. `write(row, from, piece)` gets each item of the
// product once.
pub fn multiply(
  sizes: Sizes,
  left_layout: Layout,
  read_left: fn(Int, Int, edit [F32]),
  right_layout: Layout,
  read_right: fn(Int, Int, edit [F32]),
  write: fn(Int, Int, [F32]),
) {
  var left = empty_block(), right = empty_block(), sums = empty_block()
  for column in 0..sizes.columns by block_size {
    columns = extent(column, sizes.columns)
    for row in 0..sizes.rows by block_size {
      rows = extent(row, sizes.rows)
      for r in 0..rows { sums[r][..columns].fill(0.0) }
      for inner in 0..sizes.depth by block_size {
        depth = extent(inner, sizes.depth)
        load(edit left, left_layout, read_left, row, rows, inner, depth)
        load(edit right, right_layout, read_right, inner, depth, column, columns)
        add_product(left, right, edit sums, rows, depth, columns)
      }

      for r in 0..rows { write(row + r, column, sums[r][..columns]) }
    }
  }
}

inline fn empty_block() -> Block { [[0.0; block_size]; block_size] }

fn extent(start: Int, end: Int) -> Extent { min(end - start, block_size) }

fn load(
  edit block: Block,
  layout: Layout,
  read_piece: fn(Int, Int, edit [F32]),
  row: Int,
  rows: Extent,
  column: Int,
  columns: Extent,
) {
  match layout {
    :by_rows => for r in 0..rows { read_piece(row + r, column, edit block[r][..columns]) }
    :transposed => {
      var piece = [F32(0); block_size]
      for c in 0..columns {
        read_piece(column + c, row, edit piece[..rows])
        for r in 0..rows { block[r][c] = piece[r] }
      }
    }
  }
}

// Works on whole tiles. Those at the edges also compute on whatever an earlier block left beyond
// `rows` and `columns`, but no sum inside them depends on that.
simd fn add_product(
  left: Block,
  right: Block,
  edit sums: Block,
  rows: Extent,
  depth: Extent,
  columns: Extent,
) {
  for tile_column in 0..columns.ceil_div(tile_columns) {
    column = tile_column * tile_columns
    for tile_row in 0..rows.ceil_div(tile_rows) {
      row = tile_row * tile_rows
      var tile = [[F32(0); tile_columns]; tile_rows]
      for r in 0..tile_rows {
        for c in 0..tile_columns { tile[r][c] = sums[row + r][column + c] }
      }

      for k in 0..depth {
        var factors = [F32(0); tile_columns]
        for c in 0..tile_columns { factors[c] = right[k][column + c] }
        for r in 0..tile_rows {
          item = left[row + r][k]
          for c in 0..tile_columns { tile[r][c] = item.mul_add(factors[c], tile[r][c]) }
        }
      }

      for r in 0..tile_rows {
        for c in 0..tile_columns { sums[row + r][column + c] = tile[r][c] }
      }
    }
  }
}
