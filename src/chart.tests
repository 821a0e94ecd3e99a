import ./blobs { Blob, Blobs, Radius, steps_of }
import ./plain { color_at }

fn chart_on(steps: [Step], grid: Grid) -> Chart {
  charts_of(steps, [steps.size], 0, grid, 1 << 30).first() else panic("the budget is ample")
}

// Checks lines of points that run on past the chart, and returns the share that were in doubt.
fn check_chart(steps: [Step], origin: F32, size: Int) -> F64 {
  low = Point { x: origin, y: origin }
  grid = Grid.over(low, Point { x: origin + 8.0, y: origin + 14.0 }, size)
  chart = chart_on(steps, grid)
  var doubts = 0
  for line in 0..16 {
    points = List.filled_by(row_lanes, k => {
      low.plus(Point { x: F32(line) - 2.0 + F32(k) / 61.0, y: F32(k) / 4.1 })
    })

    for k, ink in chart.inks_at(k => points[k]) {
      if ink == afloat { doubts += 1 } else { expect ink == color_at(steps, 0, points[k]) }
    }
  }

  F64(doubts) / F64(16 * row_lanes)
}

test "a chart gives a point its traced color, or none" (blobs: Blobs, size: u8, is_far: Bool) {
  origin: F32 = if is_far { -9000.0 } else { 0.0 }
  _ = check_chart(steps_of(blobs, origin), origin, size + 1)
}

test "a chart of several belts has few doubts, apart from the half of the points that are off it" {
  blobs = [Blob { x: 4, y: 4, radius: 3 }, Blob { x: 5, y: 9, radius: 3 }]
  expect check_chart(steps_of(blobs, 0.0), 0.0, 3000) < 0.58
}

test "a recipe may have more inks than a chart has codes" {
  blobs = List.filled_by(24, i => Blob { x: i % 4 * 2, y: i / 4 * 2, radius: 1 })
  expect check_chart(steps_of(blobs, 0.0), 0.0, 200) < 0.9
}

test "a box gets a color only if all of it has that color" (
  blobs: Blobs,
  wide: Radius,
  high: Radius,
) {
  steps = steps_of(blobs, 0.0)
  grid = Grid.over(Point { x: 0.0, y: 0.0 }, Point { x: 8.0, y: 8.0 }, 300)
  chart = chart_on(steps, grid)
  extent = Point { x: F32(wide) / 4.0, y: F32(high) / 4.0 }
  var centers = Points {}, extents = Points {}, inks = [afloat; row_lanes]
  for k in 0..row_lanes {
    centers.put(k, Point { x: F32(k % 8) * 1.13, y: F32(k / 8) * 1.13 })
    extents.put(k, extent)
  }

  chart.land_boxes(centers, extents, edit inks)
  if blobs.is_empty() { expect inks[27] == 0 }
  for k, ink in inks {
    if ink == afloat { continue }
    for corner in 0..9 {
      offset = Point { x: extent.x * F32(corner % 3 - 1), y: extent.y * F32(corner / 3 - 1) }
      expect color_at(steps, 0, centers.get(k).plus(offset)) == ink
    }
  }
}

fn chart_over(steps: [Step], low: Point, span: Point, size: Int) -> Chart {
  chart_on(steps, Grid.over(low, low.plus(span), size))
}

// Tries each corner of every cell, from just inside it, which is where a seam would be missed.
fn check_every_cell(chart: Chart, steps: [Step]) {
  grid = chart.grid
  (columns, inset) = (grid.columns * side, 0.497 / grid.cells_per_mm)
  corners = List.filled_by(4 * columns * grid.rows * side, i => {
    toward = Point { x: F32(i % 2 * 2 - 1), y: F32(i / 2 % 2 * 2 - 1) }
    grid.cell_center(i / 4 % columns, i / 4 / columns).moved(toward, inset)
  })

  for points in corners.chunks(row_lanes) {
    for k, ink in chart.inks_at(k => points[k]) {
      if ink != afloat { expect ink == color_at(steps, 0, points[k]) }
    }
  }
}

// The cells are as fine as they get, so a carry is a good part of one. The larger carries are like
// those that a stroke brings from further out.
type Carry = Int where -8 <= it <= 8

test "a chart gives a point its traced color, whatever it carries" (x: Carry, y: Carry) {
  steps = steps_of([Blob { x: 0, y: 0, radius: 3 }, Blob { x: 4, y: 0, radius: 1 }], -9000.0)
  low = Point { x: -8997.6, y: -8999.0 }
  chart = chart_over(steps, low, Point { x: 0.4, y: 0.4 }, 100)
  carry = Point { x: F32(x * x * x), y: F32(y * y * y) }.scaled(1.0 / 16_384.0)
  for row in 0..8 {
    specks = List.filled_by(row_lanes, k => Speck {
      point: low.plus(Point { x: F32(k) / 160.0, y: F32(row) / 20.0 }),
      carry,
    })

    traced_colors = colors_at(steps, 0, specks)
    for k, ink in chart.inks_at(k => specks[k].point) {
      expect ink == afloat or ink == traced_colors[k]
    }
  }
}

test "every cell of a chart has its traced color, right into its corners" (
  blobs: Blobs,
  is_far: Bool,
) {
  origin: F32 = if is_far { -9000.0 } else { 0.0 }
  steps = steps_of(blobs, origin)
  check_every_cell(
    chart_over(steps, Point { x: origin, y: origin }, Point { x: 9.0, y: 9.0 }, 12),
    steps,
  )
}

test "regions keep their own colors from one belt to the next" {
  blobs = List.filled_by(7, i => Blob { x: i % 2, y: 2 * i, radius: 1 + i % 2 })
  steps = steps_of(blobs, 0.0)
  chart = chart_over(steps, Point { x: 0.0, y: 0.0 }, Point { x: 0.4, y: 14.0 }, 150)
  expect chart.grid.belt_count() == 3
  check_every_cell(chart, steps)
}

test "a square's clearance is its distance from the nearest one with a seam" (blobs: Blobs) {
  chart = chart_over(steps_of(blobs, 0.0), Point { x: 0.0, y: 0.0 }, Point { x: 14.0, y: 9.0 }, 150)
  columns = chart.grid.columns
  crossed = List
    .filled_by(chart.squares.size, at => at)
    .filter(at => chart.squares[at] & detail_mask >= doubt)
  for at, square in chart.squares {
    moves = crossed.map(
      other => max((at % columns - other % columns).abs(), (at / columns - other / columns).abs())
    )
    expect moves.min() == Int(square >> clearance_shift)
  }
}

test "a point that's off the chart, or isn't a number, is in doubt" {
  chart = Chart.bare(0, Point { x: 0.0, y: 0.0 }, Point { x: 8.0, y: 8.0 })
  odd: F32 = each(-0.1, 17.0, -1e30, 1e30, F32.infinity(), -F32.infinity(), F32.infinity() * 0.0)
  point = each(Point { x: odd, y: 4.0 }, Point { x: 4.0, y: odd })
  expect chart.inks_at(k => if k == 0 { point } else { Point { x: 4.0, y: 4.0 } })[..2]
    == [afloat, 0]

  var centers = Points {}, inks = [afloat; row_lanes]
  centers.put(0, point)
  centers.put(1, Point { x: 4.0, y: 4.0 })
  chart.land_boxes(centers, Points {}, edit inks)
  expect inks[..2] == [afloat, 0]
}
