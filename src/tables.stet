// Rows of numbers, each in just the bits that the largest could need.

import ./bits { field }
import ./bytes_per
import ./footprint
import ./limits { Count, ReasonCount }
import ./plan { Column }

// A row has spare bytes after its numbers.
pub type Shape {
  pub readonly columns: Size,
  pub readonly width: bits.Width,
  pub readonly row_size: Int where 1 <= it <= 1 << 36,
}
  claim @columns * @width <= 8 * (@row_size - bits.spare_bytes)

// `cells` is what has been packed.
pub type Table {
  pub readonly shape: Shape,
  rows: List<u8>,
  pub readonly cells: ProofOnly<List<List<Int>>>,
}
  claim @rows.size == @cells.size * @shape.row_size
  claim every row, numbers in @cells { @shape.has_row(@rows, row * @shape.row_size, numbers) }

pub fn Shape.new(columns: ReasonCount, largest: Count) -> Shape {
  claim result.columns == columns and largest < 1 << result.width

  width = bits.Width(largest.bit_width())
  Shape { columns, width, row_size: (columns * width).ceil_div(8) + bits.spare_bytes }
}

// Whether a row with these numbers starts at the byte `at`.
pub spec fn Shape.has_row(self, bytes: [u8], at: Int, numbers: [Int]) -> Bool {
  opaque

  0 <= at <= bytes.size - @row_size
    and numbers.size <= @columns
    and every column, number in numbers { field(bytes, 8 * at + column * @width, @width) == number }
}

// Writes the row that starts at the byte `at`, and leaves all before it alone.
pub inline fn Shape.write_row(self, edit bytes: [u8], at: Size, numbers: [Int]) {
  require at + @row_size <= bytes.size
  proved require numbers.size <= @columns and every number in numbers { 0 <= number < 1 << @width }
  claim @has_row(bytes, at, numbers) and bytes[..at] == (old bytes)[..at]

  bits.pack_each(edit bytes[at..at + @row_size], numbers, @width)
  proof copy_keeps_row(self, bytes[at..at + @row_size], bytes, at, 0, numbers)
}

// Returns a number from the row that starts at the byte `at`.
pub inline fn Shape.number_in(self, bytes: [u8], at: Size, column: Column) -> Size {
  proved require column < @columns and at + @row_size <= bytes.size
  claim result == field(bytes, 8 * at + column * @width, @width)

  bits.number_at(bytes, 8 * at + Int(column) * @width, @width)
}

pub inline fn Shape.prefetch(self, bytes: [u8], at: Int, column: Column) {
  bytes.prefetch(at +% Int(column) * @width / 8)
}

pub fn Table.new(shape: Shape) -> Table {
  claim result.shape == shape and result.cells.is_empty()

  Table { shape, rows: [], cells: proof_only([]) }
}

pub fn Table.push(edit self, numbers: [Int]) {
  proved require numbers.size <= @shape.columns
    and every number in numbers { 0 <= number < 1 << @shape.width }
  claim @shape == old @shape and @cells == old @cells + [numbers]

  at = @rows.size
  @rows.grow_by(@shape.row_size, 0)
  @shape.write_row(edit @rows, at, numbers)
  prove every row, earlier in @cells { @shape.has_row(@rows, row * @shape.row_size, earlier) } by {
    copy_keeps_row(@shape, old @rows, @rows, 0, row * @shape.row_size, earlier)
  }

  @cells = proof_only(@cells + [numbers])
}

// The number in a cell, or 0 if there's no such cell.
pub spec fn Table.cell(self, row: Int, column: Int) -> Int {
  if 0 <= row < @cells.size and 0 <= column < @cells[row].size { @cells[row][column] } else { 0 }
}

pub inline fn Table.at(self, row: Size, column: Column) -> Size {
  proved require row < @cells.size and column < @cells[row].size
  claim result == @cell(row, column)

  @shape.number_in(@rows, row * @shape.row_size, column)
}

pub inline fn Table.prefetch(self, row: Size, column: Column) {
  @shape.prefetch(@rows, row *% @shape.row_size, column)
}

pub fn Table.shrink_to_fit(edit self) {
  claim @shape == old @shape and @cells == old @cells

  @rows.shrink_to_fit()
}

pub fn Table.size_in_bytes(self) -> Int { footprint.of_list(@rows.size, bytes_per.byte) }

// A row reads the same wherever its bytes are copied to.
pub proof fn copy_keeps_row(
  shape: Shape,
  part: [u8],
  bytes: [u8],
  start: Int,
  at: Int,
  numbers: [Int],
) {
  require shape.has_row(part, at, numbers), appears_at(bytes, part, start)
  claim shape.has_row(bytes, start + at, numbers)

  prove every column, number in numbers {
    field(bytes, 8 * (start + at) + column * shape.width, shape.width) == number
  } by {
    bits.copy_keeps_field(part, bytes, start, 8 * at + column * shape.width, shape.width)
  }
}
