// Remembers where the drops that open a recipe lead, so that most points needn't be traced through
// them. The bath is divided into squares of 8 by 8 cells. Cells that no seam touches, and that
// touch one another, have one color, so one point is traced back for all of them. A point in any
// other cell is in doubt, and has to be traced itself.
import parallel
import cpu/simd
import cpu/simd512
import ./block { afloat, colors_at, row_lanes }
import ./formulas { Point, Speck, Spread, Step, roundoff }
import ./model { is_ink_or_paper, traced }
import ./patches { Points }
import ./recipe { Color }
import ./seams { Seam, Search }
import ./stencil { Mark, all_cells, left_cells, side, top_cells }

// A cell holds a code of four bits, which is an index into the chart's inks. The last code is for
// doubt, and for any colors that the others didn't have room for.
const code_count = 16
const doubt = code_count - 1

// The codes of a square's cells, with a word for each row.
type Detail = [u32; side]

// A cell's number fits in 16 bits, so that an F32 gives its position to 1/256 of a cell.
type Squares = Int where 3 <= it <= 8192

// Says where the cells are: a position times `cells_per_mm`, plus `shift`, counts cells.
pub data Grid { cells_per_mm: F32, shift: Point, columns: Squares, rows: Squares }

pub type Chart {
  pub readonly grid: Grid,
  inks: [u32; code_count],
  details: List<u32>,  // The first ones are for squares of a single code, in order.
  squares: List<u32>,  // Each has its clearance in the top byte, and its detail's number below.
}

pub spec fn Chart.has_ink(self, ink: u32) -> Bool { @inks.has(ink) }

// The chart holds no color that these steps couldn't give.
pub spec fn Chart.has_only_inks_of(self, steps: [Step], paper: Color) -> Bool {
  every ink in @inks { ink == afloat or is_ink_or_paper(steps, paper, ink) }
}

// Returns the color of a point's cell, or `afloat` if it's in doubt.
pub spec fn Chart.ink_at(self, point: Point) -> u32 {
  cell = @grid.in_cells(point)
  (x, y) = (whole_part(cell.x, @grid.columns * side), whole_part(cell.y, @grid.rows * side))
  square = @squares.get(Int(y >> 3) * @grid.columns + Int(x >> 3)) else return afloat
  codes = @details.get(Int(square & detail_mask) * side + Int(y & 7)) else return afloat
  @inks[(codes >> (Int(x & 7) * 4)) & 15]
}

// Wherever the chart gives a color, it's the one that tracing would give. This rests on the bounds
// in seams.stet, so it's only tested.
pub spec fn Chart.is_true_to(self, steps: [Step], paper: Color) -> Bool {
  every speck: Speck {
    ink = @ink_at(speck.point)
    ink == afloat or ink == traced(steps, :adrift(speck)).color(paper)
  }
}

// A square's clearance is the least number of king's moves to one that has a seam or is border.
const clearance_shift = 24
const detail_mask: u32 = (1 << clearance_shift) - 1
const max_clearance: u32 = 254

// Returns a grid of about `size` squares that covers the box, inside a border of one square.
pub fn Grid.over(low: Point, high: Point, size: Int) -> Grid {
  (width, height) = (high.x - low.x, high.y - low.y)

  // Every cell has to hold several floats across, so that there's a point in it to trace.
  finest = 256.0 * roundoff * max(low.rough_length(), high.rough_length())
  longest = max(width, height) / min(F32(size), 8000.0)
  square = max(max((width * height / F32(size)).sqrt(), longest), max(finest, 0.001))
  Grid {
    cells_per_mm: F32(side) / square,
    shift: Point { x: F32(side), y: F32(side) }.moved(low, -F32(side) / square),
    columns: (width / square).to_int_clamped(0, 8000) + 3,
    rows: (height / square).to_int_clamped(0, 8000) + 3,
  }
}

inline fn Grid.in_cells(self, point: Point) -> Point { @shift.moved(point, @cells_per_mm) }

fn Grid.cell_center(self, column: Int, row: Int) -> Point {
  Point { x: F32(column) + 0.5, y: F32(row) + 0.5 }.minus(@shift).scaled(1.0 / @cells_per_mm)
}

// A core charts one belt at a time, which is this many rows of squares.
const belt_rows = 32

// How far a seam may stray from its curve, in cells. Finer seams take longer to find.
const tolerance_in_cells: F32 = 0.08

// Returns a chart of the steps before each of these ends, as far as their seams can be found within
// the budget. There are no charts unless every step is a drop, and most of their inks have codes.
pub fn charts_of(
  steps: [Step],
  ends: [Size],
  paper: Color,
  grid: Grid,
  budget: Int,
) -> List<Chart> {
  require every end in ends { end <= steps.size }
  claim result.size <= ends.size
  claim every i, chart in result { chart.has_only_inks_of(steps[..ends[i]], paper) }

  drops = drops_in(steps)
  inks = first_inks(drops, paper)
  if 2 * drops.count(drop => inks.has(drop.ink)) < drops.size or drops.size < steps.size {
    return []
  }

  var search = Search(drops, tolerance_in_cells / grid.cells_per_mm, budget), charts = List<Chart>()
  for end in ends {
    marks = search.go_to(end, group => marks_by_belt(group, grid)) else break
    charts.push(Chart.of(steps[..end], paper, grid, marks))
  }

  charts
}

fn drops_in(steps: [Step]) -> List<Spread> {
  steps.filter_map(step => if step is :spread(drop) { drop } else { none })
}

// Takes the marks of the steps' seams, by group and then by belt.
fn Chart.of(steps: [Step], paper: Color, grid: Grid, marks: [List<List<Mark>>]) -> Chart {
  claim result.has_only_inks_of(steps, paper)

  inks = first_inks(drops_in(steps), paper)
  var squares = List.filled(grid.columns * grid.rows, u32(0))
  bounds = List.filled_by(grid.belt_count() + 1, i => min(i * belt_rows, grid.rows) * grid.columns)
  belt_details = parallel.map_parts(edit squares, bounds, (number, edit belt) => {
    var survey = Survey { grid, top: number * belt_rows }
    for group in marks { survey.stamp(group[number], edit belt) }
    survey.find_regions(edit belt)
    codes = colors_at(steps, paper, survey.probes).map(color => u32(inks.find(color) else doubt))
    survey.fill(codes, edit belt)
  })

  var details = List.filled_by(code_count * side, i => repeated(u32(i / side)))
  var offsets = List<u32>()
  details.reserve(belt_details.sum(more => more.size))
  for more in take belt_details {
    offsets.push(u32(details.size / side - code_count))
    details.extend(more)
  }

  parallel.parts(edit squares, bounds, (number, edit belt) => {
    renumber(edit belt, offsets[number])
    for row in 0..belt.size / grid.columns { measure_row(edit belt.chunk(row, grid.columns)) }
  })

  measure_columns(edit squares, grid.columns)
  Chart { grid, inks, details, squares }
}

// The codes go to the paper, and then to the first inks that a point could land in.
fn first_inks(drops: [Spread], paper: Color) -> [u32; code_count] {
  claim every ink in result {
    ink == afloat or ink == paper or any drop in drops { drop.ink == ink }
  }

  var inks = [afloat; code_count], used = 1
  inks[0] = paper
  for drop in reverse drops {
    if used < doubt and not inks.has(drop.ink) {
      inks[used] = drop.ink
      used += 1
    }
  }

  inks
}

// Returns the chart of a bath with no drops.
pub fn Chart.bare(paper: Color, low: Point, high: Point) -> Chart {
  claim result.has_only_inks_of([], paper)

  Chart.of([], paper, Grid.over(low, high, 1), marks: [])
}

fn Grid.belt_count(self) -> Int { @rows.ceil_div(belt_rows) }

fn repeated(code: u32) -> u32 { code * 0x1111_1111 }

// Each belt numbers its own details as if it came first.
simd fn renumber(edit squares: [u32], offset: u32) {
  for edit square in squares {
    square += if square < code_count { 0 } else { offset }
  }
}

// Gives each square of one color its clearance along the row.
simd fn measure_row(edit row: [u32]) {
  var start: Size = 0
  while start < row.size {
    length = row[start..].find_where(square => square >= doubt) else panic("a border ends the row")
    for k, edit square in row[start..start + length] {
      square |= min(min(u32.wrap(k + 1), u32.wrap(length - k)), max_clearance) << clearance_shift
    }

    start += length + 1
  }
}

// Lets the rows above and below each square limit its clearance.
simd fn measure_columns(edit squares: [u32], columns: Squares) {
  for at in columns..squares.size by columns {
    limit_clearance(edit squares[at..at + columns], squares[at - columns..at])
  }

  for row in reverse 1..squares.size / columns {
    at = row * columns
    limit_clearance(edit squares[at - columns..at], squares[at..at + columns])
  }
}

inline fn limit_clearance(edit row: [u32], beside: [u32]) {
  require row.size == beside.size

  for x in 1..row.size - 1 {
    least = min(beside[x], min(beside[x - 1], beside[x + 1])) & ~detail_mask
    row[x] = min(row[x], (least +% (detail_mask + 1)) | (row[x] & detail_mask))
  }
}

fn marks_by_belt(group: [Seam], grid: Grid) -> List<List<Mark>> {
  var belts = List.filled(grid.belt_count(), List<Mark>())
  for seam in group {
    mark = Mark.of(seam, grid.in_cells(seam.center), grid.cells_per_mm)
    (top, bottom) = mark.rows(grid.rows)
    (left, right) = mark.columns(grid.columns)
    if top < bottom and left < right {
      for belt in top / belt_rows..bottom.ceil_div(belt_rows) { belts[belt].push(mark) }
    }
  }

  belts
}

// Cells of one square that touch one another, and the number of the probe that has their color.
type Region { cells: u64, probe: u32 }

// A square that has seams in it. Its regions are a range of the survey's.
type Crossed { in_doubt: u64, first: u32 = 0, end: u32 = 0 }

// The work on one belt. Until it's filled, a square of the belt holds its probe's number, or this
// bit and its place in `crossed`.
const crossed_bit: u32 = 1 << 31

type Survey {
  grid: Grid,
  top: Size,
  crossed: List<Crossed> = [Crossed { in_doubt: all_cells }],  // The border shares the first.
  regions: List<Region> = [],
  probes: List<Speck> = [],
}

simd fn Survey.stamp(edit self, marks: [Mark], edit belt: [u32]) {
  (columns, bottom) = (@grid.columns, @top + belt.size / @grid.columns)
  for mark in marks {
    mark.each_square(columns, @top, bottom, (column, row, cells) => {
      edit square = belt[(row - @top) * columns + column]
      if square == 0 {
        square = crossed_bit | u32(@crossed.size)
        @crossed.push(Crossed { in_doubt: 0 })
      }

      @crossed[square & ~crossed_bit].in_doubt |= cells
    })
  }
}

// A region shares the probe of one that it touches to its left or above, if there is one.
fn Survey.find_regions(edit self, edit belt: [u32]) {
  columns = @grid.columns
  for row in 0..belt.size / columns {
    (start, end) = (row * columns, (row + 1) * columns)
    if @top + row == 0 or @top + row == @grid.rows - 1 { belt[start..end].fill(crossed_bit) }
    belt[start] = crossed_bit
    belt[end - 1] = crossed_bit

    var at = start + 1
    while at < end - 1 {
      (left, above) = (belt[at - 1], if row == 0 { crossed_bit } else { belt[at - columns] })
      if belt[at] == 0 {
        probe = @probe_for(all_cells, left, above, at - start, row)
        while belt[at] == 0 {
          belt[at] = probe
          at += 1
        }
      } else {
        place = belt[at] & ~crossed_bit
        @crossed[place].first = u32(@regions.size)
        stencil.each_region(~@crossed[place].in_doubt, cells => {
          probe = @probe_for(cells, left, above, at - start, row)
          @regions.push(Region { cells, probe })
        })

        @crossed[place].end = u32(@regions.size)
        at += 1
      }
    }
  }
}

inline fn Survey.probe_for(
  edit self,
  cells: u64,
  left: u32,
  above: u32,
  column: Int,
  row: Int,
) -> u32 {
  if @probe_in(above, (cells & top_cells) << (side * (side - 1))) is some(probe) { return probe }
  if @probe_in(left, (cells & left_cells) << (side - 1)) is some(probe) { return probe }
  cell = cells.trailing_zeros()
  center = @grid.cell_center(column * side + cell % side, (@top + row) * side + cell / side)
  @probes.push(Speck.at(center))
  u32(@probes.size - 1)
}

// Returns the probe of any of these cells, in a square that's been surveyed.
inline fn Survey.probe_in(self, square: u32, cells: u64) -> u32? {
  if cells == 0 { return none }
  if square < crossed_bit { return square }
  crossed = @crossed[square & ~crossed_bit]
  for region in @regions[crossed.first..crossed.end] {
    if region.cells & cells != 0 { return region.probe }
  }

  none
}

// Gives each square the number of its detail, and returns the new details.
simd fn Survey.fill(self, codes: [u32], edit belt: [u32]) -> List<u32> {
  var details = List<u32>()
  details.reserve(@crossed.size * side)
  for edit square in belt {
    if square < crossed_bit {
      square = codes[square]
      continue
    }

    crossed = @crossed[square & ~crossed_bit]
    if crossed.in_doubt == all_cells {
      square = doubt
      continue
    }

    var detail: Detail = [repeated(doubt); side]
    for region in @regions[crossed.first..crossed.end] {
      stencil.toggle_codes(edit detail, region.cells, codes[region.probe] ^ doubt)
    }

    square = u32(code_count + details.size / side)
    details.extend(detail)
  }

  details
}

// Returns the color of each of a row of points' cells, or `afloat` for a point that's in doubt.
pub inline fn Chart.inks_at(self, point_in: fn(Size) -> Point) -> [u32; row_lanes] {
  claim every k in 0..row_lanes { result[k] == @ink_at(point_in(k)) }

  simd.enable_gathers()
  grid = @grid
  var xs = [u32(0); row_lanes], ys = [u32(0); row_lanes], words = [u32(0); row_lanes]
  for k in 0..row_lanes {
    cell = grid.in_cells(point_in(k))
    xs[k] = whole_part(cell.x, grid.columns * side)
    ys[k] = whole_part(cell.y, grid.rows * side)
  }

  for k in 0..row_lanes {
    words[k] = @squares[(ys[k] >> 3) * u32(grid.columns) + (xs[k] >> 3)]
  }

  for k in 0..row_lanes {
    words[k] = @details[(words[k] & detail_mask) * side + (ys[k] & 7)]
  }

  for k in 0..row_lanes { words[k] = @inks[(words[k] >> Int((xs[k] & 7) * 4)) & 15] }
  words
}

// A box counts as this much larger, because its extent is rounded as it's turned into squares.
const extent_growth: F32 = 1.001

// From the middle of a square whose clearance is n, it's n - 1/2 squares to the edge of one with a
// seam. The other 0.002 allows for rounding where a box's center and each of its points are on the
// grid. That has at most 8192 squares along it, so each is rounded by up to 1/4096 of a square.
const half_square_and_slop: F32 = 0.502

// Gives each box that's still afloat its color, if it's clear of every seam. An extent is how far
// its box goes to each side of its center.
pub simd fn Chart.land_boxes(self, centers: Points, extents: Points, edit inks: [u32; row_lanes]) {
  claim every k, ink in inks { ink == (old inks)[k] or @has_ink(ink) }

  simd.enable_gathers()
  simd512.enable()
  grid = @grid
  (squares_per_mm, shift) = (grid.cells_per_mm / F32(side), grid.shift.scaled(1.0 / F32(side)))
  var xs = centers.xs, ys = centers.ys, words = [u32(0); row_lanes]
  for k in 0..row_lanes {
    xs[k] = xs[k].mul_add(squares_per_mm, shift.x)
    ys[k] = ys[k].mul_add(squares_per_mm, shift.y)
    words[k] = whole_part(ys[k], grid.rows) * u32(grid.columns) + whole_part(xs[k], grid.columns)
  }

  for k in 0..row_lanes { words[k] = @squares[words[k]] }

  // These now say how far the box goes from the middle of its square.
  for k in 0..row_lanes {
    xs[k] =
      extents.xs[k].mul_add(extent_growth * squares_per_mm, (xs[k] - xs[k].floor() - 0.5).abs())
    ys[k] =
      extents.ys[k].mul_add(extent_growth * squares_per_mm, (ys[k] - ys[k].floor() - 0.5).abs())
  }

  for k in 0..row_lanes {
    room = F32(i32(words[k] >> clearance_shift)) - half_square_and_slop
    ink = @inks[words[k] & 15]
    inks[k] = if (inks[k] == afloat) & (xs[k] < room) & (ys[k] < room) { ink } else { inks[k] }
  }
}

// A position that's off the chart goes to its border.
inline fn whole_part(position: F32, count: Int) -> u32 {
  last = F32(count - 1)
  u32((if position < last { position } else { last }).to_int_clamped(0, 0xffff))
}
