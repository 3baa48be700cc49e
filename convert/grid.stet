// Bytes that are laid out in rows of one size, as frames are, and the words for claims about them.

// Writes n bytes of `data` to a row. If the row is too short, they spill into the next.
pub inline fn put<n, size>(
  edit bytes: [u8],
  stride: Size,
  row: Size,
  column: Size,
  data: [u8; size],
  from: Size,
) {
  claim keeps_other_cells(old bytes, bytes, stride, row, 1, column, n)
  claim every c in column..column + n {
    cell(bytes, stride, row, c) == byte_at(data, from + c - column)
  }

  for k in 0..n { bytes[row * stride + column + k] = data[from + k] }
}

// It's 0 outside the list, so that a claim can speak of sizes separately.
pub spec fn byte_at(bytes: [u8], at: Int) -> u8 {
  if 0 <= at < bytes.size { bytes[at] } else { 0 }
}

pub spec fn cell(bytes: [u8], stride: Int, row: Int, column: Int) -> u8 {
  opaque

  byte_at(bytes, row * stride + column)
}

// Passes an equality from one function to the next, without the prover comparing it byte by byte.
pub spec fn is_same(a: [u8], b: [u8]) -> Bool {
  opaque

  a == b
}

pub spec fn differs_only_in(before: [u8], after: [u8], at: Int, size: Int) -> Bool {
  after.size == before.size
    and every i in 0..after.size { at <= i < at + size or after[i] == before[i] }
}

// Whether only a rectangle has changed. One that's too wide may also spill into the rows after it.
pub spec fn keeps_other_cells(
  before: [u8],
  after: [u8],
  stride: Int,
  row: Int,
  rows: Int,
  column: Int,
  width: Int,
) -> Bool {
  after.size == before.size and every r: Size {
    every c in 0..stride {
      is_inside = r < row + rows and column <= c < column + width
      if r < row or (column + width <= stride and not is_inside) {
        cell(after, stride, r, c) == cell(before, stride, r, c)
      }
    }
  }
}

pub proof fn write_in_row(
  before: [u8],
  after: [u8],
  stride: Int,
  row: Int,
  column: Int,
  size: Int,
) {
  require 0 <= column, differs_only_in(before, after, row * stride + column, size)

  claim keeps_other_cells(before, after, stride, row, 1, column, size)
}

// The bytes from a rectangle's first cell to its last.
pub spec fn span(bytes: [u8], stride: Int, row: Int, rows: Int, column: Int, width: Int) -> [u8] {
  require has_span(bytes, stride, row, rows, column, width)

  bytes[row * stride + column..(row + rows - 1) * stride + column + width]
}

pub spec fn has_span(
  bytes: [u8],
  stride: Int,
  row: Int,
  rows: Int,
  column: Int,
  width: Int,
) -> Bool {
  stride >= 0
    and row >= 0
    and rows > 0
    and column >= 0
    and width >= 0
    and 0 <= row * stride + column <= (row + rows - 1) * stride + column + width <= bytes.size
}

pub proof fn read_in_span(bytes: [u8], stride: Int, row: Int, rows: Int, column: Int, width: Int) {
  require has_span(bytes, stride, row, rows, column, width)

  spec window = span(bytes, stride, row, rows, column, width)

  claim every r in row..row + rows {
    every c in column..column + width {
      cell(bytes, stride, r, c) == cell(window, stride, r - row, c - column)
    }
  }
}

pub proof fn write_in_span(
  before: [u8],
  after: [u8],
  stride: Int,
  row: Int,
  rows: Int,
  column: Int,
  width: Int,
) {
  require has_span(before, stride, row, rows, column, width)
  require differs_only_in(before, after, row * stride + column, (rows - 1) * stride + width)
  require keeps_other_cells(
    span(before, stride, row, rows, column, width),
    span(after, stride, row, rows, column, width),
    stride,
    0,
    rows,
    0,
    width,
  )

  claim keeps_other_cells(before, after, stride, row, rows, column, width)

  was = span(before, stride, row, rows, column, width)
  now = span(after, stride, row, rows, column, width)
  prove every r: Size {
    every c in 0..stride {
      if r < row
          or (column + width <= stride and (r >= row + rows or c < column or c >= column + width)) {
        cell(after, stride, r, c) == cell(before, stride, r, c)
      }
    }
  } by {
    if row <= r < row + rows and c >= column {
      prove cell(now, stride, r - row, c - column) == cell(was, stride, r - row, c - column)
    } else if row < r < row + rows {
      prove cell(now, stride, r - row - 1, c - column + stride)
        == cell(was, stride, r - row - 1, c - column + stride)
    }
  }
}

pub proof fn locate(stride: Int, row: Int, column: Int) {
  require row >= 0, 0 <= column < stride

  claim (row * stride + column) / stride == row and (row * stride + column) % stride == column
}

pub proof fn cell_is_inside(stride: Int, rows: Int, row: Int, column: Int) {
  require 0 <= row < rows, 0 <= column < stride

  claim 0 <= row * stride + column < rows * stride
}
