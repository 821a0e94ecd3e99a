// Sets of cells in a square of 8 by 8, as the bits of a word. The rows go from the top, and each
// is a byte whose low bit is at the left.
import masks
import ./formulas { Point, roundoff }
import ./seams { Seam }

pub const side = 8
pub const all_cells: u64 = 0xffff_ffff_ffff_ffff
pub const top_cells: u64 = 0xff
pub const left_cells: u64 = 0x0101_0101_0101_0101
const right_cells: u64 = left_cells << 7

// A seam that's measured in cells, and widened to hold the center of every cell that it touches.
pub type Mark { center: Point, direction: Point, half_length: F32, half_width: F32 }

pub fn Mark.of(seam: Seam, center: Point, cells_per_mm: F32) -> Mark {
  length = seam.half_length()
  direction = seam.along.scaled(1.0 / length)
  (half_length, half_width) = (length * cells_per_mm, seam.area / length * cells_per_mm)

  // Rounding can put a point in the next cell, and blurs the mark's own position. A point's cell is
  // found without its carry.
  carry = roundoff * seam.center.rough_length() * cells_per_mm
  slop = 0.01 + carry + 16.0 * roundoff * (center.rough_length() + half_length + half_width)
  margin = 0.5 * (direction.x.abs() + direction.y.abs()) + slop
  Mark { center, direction, half_length: half_length + margin, half_width: half_width + margin }
}

// These return the range of squares that the mark may touch, out of the first `count`.
pub inline fn Mark.columns(self, count: Size) -> (Int, Int) {
  reach = @direction.x.abs().mul_add(@half_length, @direction.y.abs() * @half_width)
  squares_within(@center.x, reach, count)
}

pub inline fn Mark.rows(self, count: Size) -> (Int, Int) {
  reach = @direction.y.abs().mul_add(@half_length, @direction.x.abs() * @half_width)
  squares_within(@center.y, reach, count)
}

inline fn squares_within(middle: F32, reach: F32, count: Size) -> (Int, Int) {
  first = ((middle - reach) / F32(side)).to_int_clamped(0, 1 << 20)
  end = ((middle + reach) / F32(side) + 1.0).to_int_clamped(0, 1 << 20)
  (first, min(end, count))
}

const row_middles: [F32; side] = [0.5, 1.5, 2.5, 3.5, 4.5, 5.5, 6.5, 7.5]

// Passes `visit` the column, the row and the cells of each square that the mark touches.
//
// A mark is where two strips cross. Each row of cells meets each strip in a span, whose middle
// moves steadily to one side from row to row.
pub inline fn Mark.each_square(
  self,
  columns: Size,
  top: Size,
  bottom: Size,
  visit: fn(Int, Int, u64),
) {
  (per_x, per_y) = (1.0 / nonzero(@direction.x), 1.0 / nonzero(@direction.y))
  (length_drift, length_span) = (-@direction.y * per_x, @half_length * per_x.abs())
  (width_drift, width_span) = (@direction.x * per_y, @half_width * per_y.abs())
  (first_row, end_row) = @rows(bottom)
  for row in max(first_row, top)..end_row {
    // Each row's cells are those from its start up to its end.
    var starts = [i32(0); side], ends = [i32(0); side], first: i32 = 0xffff, end: i32 = 0
    (above, left) = (F32(i32(row * side)) - @center.y, @center.x - 0.5)
    for k in 0..side {
      y = above + row_middles[k]
      low = y.mul_add(length_drift, -length_span)
        .max_ignoring_nan(y.mul_add(width_drift, -width_span))
      high =
        y.mul_add(length_drift, length_span).min_ignoring_nan(y.mul_add(width_drift, width_span))
      starts[k] = i32((left + low).ceil().to_int_clamped(0, 0xffff))
      ends[k] = i32((left + high + 1.0).to_int_clamped(0, 0xffff))
    }

    for k in 0..side {
      first = min(first, if starts[k] < ends[k] { starts[k] } else { 0xffff })
    }

    for k in 0..side {
      end = max(end, if starts[k] < ends[k] { ends[k] } else { 0 })
    }

    for column in Int(first) >> 3..min((Int(end) + 7) >> 3, columns) {
      var bytes = [u8(0); side]
      edge = i32.wrap(column * side)
      for k in 0..side {
        (from, to) = ((starts[k] -% edge).clamp(0, side), (ends[k] -% edge).clamp(0, side))
        bytes[k] = u8.wrap((u32(0xff) << Int(from)) & ~(u32(0xff) << Int(to)))
      }

      visit(column, row, bytes.load_le64(0))
    }
  }
}

// Turning a mark this little moves it by less than its slop.
inline fn nonzero(part: F32) -> F32 {
  if part.abs() < roundoff { roundoff } else { part }
}

// Divides the cells into groups that are joined by their sides, and passes each to `visit`.
pub inline fn each_region(cells: u64, visit: fn(u64)) {
  var left = cells
  while left != 0 {
    var region = left ^ masks.clear_first_set_bit(left)
    loop {
      grown = with_neighbors(with_neighbors(region, left), left)
      if grown == region { break }
      region = grown
    }

    visit(region)
    left ^= region
  }
}

inline fn with_neighbors(region: u64, cells: u64) -> u64 {
  beside = ((region & ~right_cells) << 1) | ((region & ~left_cells) >> 1)
  (region | beside | (region <<% side) | (region >> side)) & cells
}

// Flips these bits in the code of each cell. A code has four bits, and each word holds a row.
pub inline fn toggle_codes(edit rows: [u32; side], cells: u64, bits: u32) {
  bytes = cells.le_bytes()
  for k in 0..side {
    byte = u32(bytes[k])
    halves = (byte | (byte << 12)) & 0x000f_000f
    pairs = (halves | (halves << 6)) & 0x0303_0303
    rows[k] ^= ((pairs | (pairs << 3)) & 0x1111_1111) * (bits & 15)
  }
}
