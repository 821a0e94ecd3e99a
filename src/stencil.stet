// Sets of cells in a square of 8 by 8, as the bits of a word. The rows go from the top, and each
// is a byte whose low bit is at the left.
import arrays
import masks
import ./formulas { Point, roundoff }
import ./seams { Seam }

pub const side = 8
pub const all_cells: u64 = 0xffff_ffff_ffff_ffff
pub const top_cells: u64 = 0xff
pub const left_cells: u64 = 0x0101_0101_0101_0101
const right_cells: u64 = left_cells << 7

// A seam that's measured in cells, and widened to hold the center of every cell that it touches.
pub type Mark { center: Point, direction: Point, half_length: F32, half_width: F32 }

pub fn Mark.of(seam: Seam, center: Point, cells_per_mm: F32) -> Mark {
  length = seam.half_length()
  direction = seam.along.scaled(1.0 / length)
  (half_length, half_width) = (length * cells_per_mm, seam.area / length * cells_per_mm)

  // Rounding can put a point in the next cell, and blurs the mark's own position.
  slop = 0.01 + 16.0 * roundoff * (center.rough_length() + half_length + half_width)
  margin = 0.5 * (direction.x.abs() + direction.y.abs()) + slop
  Mark { center, direction, half_length: half_length + margin, half_width: half_width + margin }
}

// These return the range of squares that the mark may touch, out of the first `count`.
pub inline fn Mark.columns(self, count: Size) -> (Int, Int) {
  reach = @direction.x.abs().mul_add(@half_length, @direction.y.abs() * @half_width)
  squares_within(@center.x, reach, count)
}

pub inline fn Mark.rows(self, count: Size) -> (Int, Int) {
  reach = @direction.y.abs().mul_add(@half_length, @direction.x.abs() * @half_width)
  squares_within(@center.y, reach, count)
}

inline fn squares_within(middle: F32, reach: F32, count: Size) -> (Int, Int) {
  first = ((middle - reach) / F32(side)).to_int_clamped(0, 1 << 20)
  end = ((middle + reach) / F32(side) + 1.0).to_int_clamped(0, 1 << 20)
  (first, min(end, count))
}

const cell_xs: [F32; 64] = arrays.filled_by(i => F32(i % side) + 0.5)
const cell_ys: [F32; 64] = arrays.filled_by(i => F32(i / side) + 0.5)

// Passes `visit` the column, the row and the cells of each square that the mark touches.
pub inline fn Mark.each_square(
  self,
  columns: Size,
  top: Size,
  bottom: Size,
  visit: fn(Int, Int, u64),
) {
  (first_row, end_row) = @rows(bottom)
  (first_column, end_column) = @columns(columns)
  for row in max(first_row, top)..end_row {
    for column in first_column..end_column {
      corner = Point { x: F32(column * side), y: F32(row * side) }.minus(@center)
      (along, across) = (@direction, @direction.turned())
      (corner_along, corner_across) = (corner.dot(along), corner.dot(across))
      cells = masks.bitmask_x64(k => {
        (x, y) = (cell_xs[k], cell_ys[k])
        (x.mul_add(along.x, y.mul_add(along.y, corner_along)).abs() <= @half_length)
          & (x.mul_add(across.x, y.mul_add(across.y, corner_across)).abs() <= @half_width)
      })

      if cells != 0 { visit(column, row, cells) }
    }
  }
}

// Divides the cells into groups that are joined by their sides, and passes each to `visit`.
pub inline fn each_region(cells: u64, visit: fn(u64)) {
  var left = cells
  while left != 0 {
    var region = left ^ masks.clear_first_set_bit(left)
    loop {
      grown = with_neighbors(with_neighbors(region, left), left)
      if grown == region { break }
      region = grown
    }

    visit(region)
    left ^= region
  }
}

inline fn with_neighbors(region: u64, cells: u64) -> u64 {
  beside = ((region & ~right_cells) << 1) | ((region & ~left_cells) >> 1)
  (region | beside | (region <<% side) | (region >> side)) & cells
}

// Flips these bits in the code of each cell. A code has four bits, and each word holds a row.
pub inline fn toggle_codes(edit rows: [u32; side], cells: u64, bits: u32) {
  bytes = cells.le_bytes()
  for k in 0..side {
    byte = u32(bytes[k])
    halves = (byte | (byte << 12)) & 0x000f_000f
    pairs = (halves | (halves << 6)) & 0x0303_0303
    rows[k] ^= ((pairs | (pairs << 3)) & 0x1111_1111) * (bits & 15)
  }
}
