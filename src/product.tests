import random

type Matrix = List<List<F32>>

fn random_matrix(edit rng: random.Rng, rows: Size, columns: Size) -> Matrix {
  List.filled_by(rows, _ => List.filled_by(columns, _ => F32(rng.float() - 0.5)))
}

fn read_from(matrix: Matrix, layout: Layout, line: Int, from: Int, edit piece: [F32]) {
  for i, edit item in piece {
    item = if layout is :by_rows { matrix[line][from + i] } else { matrix[from + i][line] }
  }
}

// Returns every value that was written for each item of the product.
fn written(sizes: Sizes, left: Matrix, right: Matrix, layouts: [Layout]) -> List<List<F32>> {
  var items = List.filled(sizes.rows * sizes.columns, List<F32>())
  multiply(
    sizes,
    layouts[0],
    (line, from, edit piece) => read_from(left, layouts[0], line, from, edit piece),
    layouts[1],
    (line, from, edit piece) => read_from(right, layouts[1], line, from, edit piece),
    (row, from, piece) => {
      for i, item in piece { items[row * sizes.columns + from + i].push(item) }
    },
  )

  items
}

fn expect_plain_product(sizes: Sizes) {
  var rng = random.new(1)
  left = random_matrix(edit rng, sizes.rows, sizes.depth)
  right = random_matrix(edit rng, sizes.depth, sizes.columns)

  var expected = List<List<F32>>()
  for row in left {
    for column in 0..sizes.columns {
      var sum = F32(0)
      for k, item in row { sum = item.mul_add(right[k][column], sum) }
      expected.push([sum])
    }
  }

  expect written(sizes, left, right, [each(Layout.all), each(Layout.all)]) == expected
}

test "each item is written once, and is exactly the plain sum, at the edges of tiles and blocks" {
  (rows, depth, columns) = (each(0, 1, 7, 96, 97), each(0, 1, 96, 193), each(1, 17, 97))
  expect_plain_product(Sizes { rows, depth, columns })
}

test "each item is exactly the plain sum in a product that takes more than one wave" {
  expect_plain_product(Sizes { rows: 300, depth: 30, columns: 200 })
}

test "each item of a long product is its own sum, in every block" {
  set_time_limit(120s)

  // Every sum is of whole numbers and less than 2^24, so nothing is rounded.
  (rows, columns) = each((98, 1), (2, 98))
  depth = each(part_size + 1, 2 * part_size, 2 * part_size + 100)
  left = List.filled_by(rows, row => List.filled(depth, F32(row % 5 + 1)))
  right = List.filled(depth, List.filled_by(columns, column => F32(column + 1)))
  for at, item in written(Sizes { rows, depth, columns }, left, right, [:by_rows, :by_rows]) {
    expect item == [F32(depth * (at / columns % 5 + 1) * (at % columns + 1))]
  }
}

test "an infinity in one block doesn't leak into the next" {
  var left = List.filled(97, List.filled(97, F32(1))), right = copy left
  left[1][1] = F32.infinity()
  right[1][1] = F32.infinity()
  items = written(Sizes { rows: 97, depth: 97, columns: 97 }, left, right, [:by_rows, :by_rows])
  for at, item in items {
    expect item == [if at / 97 == 1 or at % 97 == 1 { F32.infinity() } else { 97.0 }]
  }
}
