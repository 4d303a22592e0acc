// Indexes into a matrix that's stored row by row, and lemmas about them.

// An item's index is inside the matrix.
pub proof fn joined(row: Int, rows: Int, column: Int, columns: Int) {
  require 0 <= row < rows, 0 <= column < columns

  claim 0 <= row * columns and row * columns + column < rows * columns
  claim row * columns + columns <= rows * columns
}

// An index that's inside the matrix is an item's.
pub proof fn split(index: Int, rows: Int, columns: Int) {
  require 0 <= index < rows * columns, columns >= 0

  claim columns >= 1 and 0 <= index / columns < rows and 0 <= index % columns < columns
}

// A list of whole rows divides back into them.
pub proof fn whole_rows(rows: Int, columns: Int) {
  require rows >= 0, columns >= 1

  claim rows * columns / columns == rows
}

// Returns the row and the column of an index.
pub inline fn divide(index: Int, columns: Int) -> (Int, Int) {
  proved require index >= 0, columns >= 1

  claim result == (index / columns, index % columns)

  // Most layers only ask about the first row, and they'd notice a division.
  if index < columns { (0, index) } else { (index / columns, index % columns) }
}
