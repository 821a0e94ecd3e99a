// The vector version. It carries blocks of points back through the strokes, as far as the drops
// that open the recipe. A chart of those has most points' colors, and the rest are traced on.
// Before that, it carries whole tiles back as patches, to skip those that are all one color.
part proofs/fast

import masks
import cpu/simd512
import ./block { Block, afloat, lanes, row_lanes }
import ./chart { Chart, Grid }
import ./formulas { Point, Speck, Step }
import ./lines { Lines, color_in }
import ./model { Trace, blend, colors_in, is_ink_or_paper, is_right, point_in, shows, traced }
import ./panels {
  Panel, Spot, column_of, divide_all, holds, list_unsettled, lists_unsettled, max_panel_columns,
  quarter_of, quarter_with, row_of, tile_size,
}
import ./patches { Patch, Patches, Points, torn }
import ./plain
import ./recipe { Color }
import ./scene { Scene, cell_center }
import ./smoothing { Sums, weight, weight_gives_blend, weight_of }
import ./stages { Stage }

// The scene's steps are cut in two. The chart stands for the drops that come first, and every point
// is traced back through the later steps, which may be thousands more drops as well as strokes.
// The stages chart fewer of the first drops, for the points that the chart leaves in doubt.
pub type Painter {
  pub readonly scene: Scene,
  charted_drops: List<Step>,
  later_steps: List<Step>,
  chart: Chart,
  stages: List<Stage> = [],
}
  claim identical(@scene.steps, @charted_drops + @later_steps)
  claim @chart.has_only_inks_of(@charted_drops, @scene.paper)
  claim stages.have_only_inks_of(@stages, @charted_drops, @scene.paper)

// Returns the pixels of `count` rows, starting at row `top`. They're the same however many points
// the painter is prepared for. This reads back the bands that main would write, for the tests to
// compare with the plain version's.
pub fn rows(scene: Scene, top: Size, count: Size, planned_points: u32) -> List<Color> {
  require top + count <= scene.height
  tested claim same as plain.rows
  claim result.size == count * scene.width
  claim if scene.smoothing == 1 {
    every color in result { is_ink_or_paper(scene.steps, scene.paper, color) }
  }

  claim if Painter.prepared_for(scene, planned_points).is_exact() {
    if plain.rows(scene, top, count) returns pixels { result == pixels }
  }

  Painter.prepared_for(scene, planned_points).rows(top, count)
}

// Neither shortcut ever gives a wrong color. That rests on bounds for rounding that were worked out
// by hand, and it's the one thing about a painter that's only tested.
pub spec fn Painter.is_exact(self) -> Bool {
  opaque

  @chart.is_true_to(@charted_drops, @scene.paper)
    and stages.are_true_to(@stages, @charted_drops, @scene.paper)
    and every ask: Ask { @patch_is_true(ask) }
}

// If the patches give a quarter of a tile a color, then each of its points that's on the sheet
// would be traced to that color.
spec fn Painter.patch_is_true(self, ask: Ask) -> Bool {
  if @quarter_inks(ask.left, ask.top, ask.tiles, ask.size) returns inks {
    (ink, tile) = (inks[ask.quarter][ask.lane], ask.tiles[ask.lane])
    column = ask.left + column_of(tile) + ask.quarter % 2 * ask.size + ask.across
    row = ask.top + row_of(tile) + ask.quarter / 2 * ask.size + ask.down
    if ink < torn and column < @scene.width and row < @scene.height {
      every color in colors_in(@scene, column, row) { color == ink }
    }
  }
}

// Picks out one pixel of one quarter, in a batch of tiles.
data Ask {
  left: Size,
  top: Size,
  tiles: [Spot; row_lanes],
  size: Size,
  lane: Size,
  quarter: Size,
  across: Size,
  down: Size,
} where size <= tile_size / 2 and lane < row_lanes and quarter < 4 and across < size and down < size

pub fn Painter.of(scene: Scene) -> Painter {
  claim identical(result.scene, scene)

  Painter.prepared_for(scene, scene.width * scene.height * scene.smoothing * scene.smoothing)
}

// A finer chart than this saves no more time, and would only take more memory.
const max_chart_squares = 1 << 20

// The time to make a chart goes with its squares, and the time for its doubts with the points times
// the size of a cell. Drops add to the doubts, but past about a hundred, their seams cost as much.
fn chart_size(points: Int, drop_count: Int) -> Int {
  squares = F64(min(drop_count, 96)) / 32.0 * F64(points).cbrt().powi(2)
  squares.to_int_clamped(1, max_chart_squares)
}

fn Painter.prepared_for(scene: Scene, points: Int) -> Painter {
  claim identical(result.scene, scene)

  (low, high) = reach_of(scene)
  drop_count = scene.steps.find_where(step => step is not :spread(_)) else scene.steps.size
  drops = scene.steps[..drop_count]
  size = chart_size(points, drop_count)

  // If the seams would take a good part of the time that they could save, nothing is charted.
  budget = points / 20 * drop_count
  ends = stages.ends_for(drop_count)
  var found = stages.of(drops, ends, scene.paper, Grid.over(low, high, size), budget)
  if found.pop() is some(Stage { end, chart }) {
    return Painter {
      scene,
      charted_drops: drops[..end],
      later_steps: scene.steps[end..],
      chart,
      stages: found,
    }
  }

  Painter {
    scene,
    charted_drops: [],
    later_steps: scene.steps,
    chart: Chart.bare(scene.paper, low, high),
  }
}

// Returns the corners of a box that holds nearly every point, once its strokes have been undone.
// It's only a guess from a few of them, since the chart leaves any others in doubt.
simd fn reach_of(scene: Scene) -> (Point, Point) {
  strokes = scene.steps.filter(step => step is not :spread(_))
  pitch = scene.pitch() * F32(scene.smoothing)
  (width, height) = (F32(scene.width) * pitch, F32(scene.height) * pitch)
  var low = Point { x: 0.0, y: 0.0 }, high = Point { x: width, y: height }
  for edge in [0.0, 1.0] {
    for is_upright in [false, true] {
      var block = Block {}
      for k in 0..lanes {
        share = F32(k) / F32(lanes - 1)
        (x, y) = if is_upright { (F32(edge), share) } else { (share, F32(edge)) }
        block.put(k, Point { x: x * width, y: y * height })
      }

      block.undo(strokes)
      for k in 0..lanes {
        point = block.point(k)
        if point.rough_length() < 1e6 {
          low = Point { x: min(low.x, point.x), y: min(low.y, point.y) }
          high = Point { x: max(high.x, point.x), y: max(high.y, point.y) }
        }
      }
    }
  }

  span = high.minus(low)
  (low.moved(span, -0.02), high.moved(span, 0.02))
}

fn Painter.rows(self, top: Size, count: Size) -> List<Color> {
  require top + count <= @scene.height
  claim result.size == count * @scene.width
  claim every i, color in result {
    is_right(@scene, @is_exact(), i % @scene.width, top + i / @scene.width, color)
  }

  bands = List.filled_by(count.ceil_div(band_rows), number => {
    @paint(top + number * band_rows, min(band_rows, count - number * band_rows))
  })

  List.filled_by(count * @scene.width, i => {
    row = i / @scene.width
    bands[row / band_rows].color(i % @scene.width, row % band_rows)
  })
}

// A band is this many rows of pixels, right across the sheet.
pub const band_rows = tile_size

// Paints up to `band_rows` rows, starting at row `top`.
pub fn Painter.paint(self, top: Size, count: Size) -> Lines {
  require count <= band_rows, top + count <= @scene.height
  claim result.count == count and shows(result, @scene, @is_exact(), top)

  var lines = Lines.black(@scene.width, count), left: Size = 0
  columns = @scene.width.ceil_div(@scene.width.ceil_div(max_panel_columns))
  while left < @scene.width {
    width = min(columns, @scene.width - left)
    panel = @paint_panel(left, top, width.round_up(tile_size))
    for row in 0..count {
      invariant every y in 0..count {
        every x in 0..if y < row { left + width } else { left } {
          is_right(@scene, @is_exact(), x, top + y, color_in(lines.bytes, lines.width, x, y))
        }
      }

      colors = panel.pixels.chunk(row, panel.width)[..width]
      prove every x, color in colors {
        is_right(@scene, @is_exact(), left + x, top + row, color)
      } by {
        prove @has_right_color(panel, Spot.at(x, row))
      }

      lines.put(row, left, colors)
    }

    left += width
  }

  lines
}

// A tile that's all one color is filled, and any other is quartered, down to single pixels.
// Tiles at the sheet's edges are painted whole, and then cropped.
fn Painter.paint_panel(self, left: Size, top: Size, width: Size) -> Panel {
  proved require width % tile_size == 0 and width <= max_panel_columns
  claim result.left == left and result.top == top and result.width == width
  claim @has_painted(result, [], 1)

  var panel = Panel.black(left, top, width)
  var tiles = List.filled_by(width / tile_size, number => Spot.at(number * tile_size, 0))
  prove every spot: Spot {
    if panel.has_tile(spot, 1) { holds(tiles[column_of(spot) / tile_size], tile_size, spot) }
  }

  tiles = @quarter<4>(tiles, edit panel)
  tiles = @quarter<2>(tiles, edit panel)
  tiles = @quarter<1>(tiles, edit panel)
  @trace_pixels(tiles, edit panel)
  prove every spot in tiles {
    @is_right_at(left + column_of(spot), top + row_of(spot), blend(@colors_in(left, top, spot)))
  } by {
    traced_pixel_is_right(self, left, top, spot)
  }

  panel
}

// A batch of patches takes about as long as this many points. Where patches settle fewer points
// than that, most batches are divided without trying them.
const batch_cost = 3 * row_lanes

// Divides tiles into quarters of this size. It fills those that are sure to be one color, and
// returns the others.
simd fn Painter.quarter<size>(self, tiles: [Spot], edit panel: Panel) -> List<Spot> {
  proved require panel.width <= max_panel_columns and @has_painted(panel, tiles, 2 * size)
  claim panel.has_place_of(old panel) and @has_painted(panel, result, size)

  simd512.enable()
  var unsettled = List.filled(4 * tiles.size, Spot.at(0, 0)), kept: Size = 0
  var spots = [Spot.at(0, 0); row_lanes], credit = 0
  quarter_points = (size * @scene.smoothing).pow(2)
  for number in 0..tiles.size.ceil_div(row_lanes) {
    // Each pixel is right, or is in a quarter that's been kept, or in a tile that's still to come.
    invariant @is_dividing(
      panel,
      unsettled[..kept],
      tiles[min(number * row_lanes, tiles.size)..],
      size,
    )

    batch = tiles.chunk_up_to(number, row_lanes)
    spec (done, rest) = (unsettled[..kept], tiles[number * row_lanes..])
    if credit < 0 or quarter_points == 1 {
      divide_all(batch, size, edit unsettled[kept..kept + 4 * batch.size])
      kept += 4 * batch.size
      credit += batch_cost / 8
      proof dividing_loses_nothing(self, panel, done, unsettled[..kept], rest, batch.size, size)
      continue
    }

    spots[..batch.size].copy_from(batch)
    inks = @quarter_inks(panel.left, panel.top, spots, size)
    kept_before = kept
    for k, tile in batch {
      invariant panel.has_place_of(old panel) and kept <= unsettled.size

      tile_inks = [inks[0][k], inks[1][k], inks[2][k], inks[3][k]]
      spec (unfilled, listed) = (panel, unsettled[..kept])
      prove every spot: Spot {
        if holds(tile, 2 * size, spot) and tile_inks[quarter_with(tile, size, spot)] < torn {
          @is_right_at(
            panel.left + column_of(spot),
            panel.top + row_of(spot),
            tile_inks[quarter_with(tile, size, spot)],
          )
        }
      } by {
        filled_pixel_is_right(self, panel.left, panel.top, spots, size, inks, k, spot)
      }

      panel.fill_quarters<size>(tile, tile_inks)
      kept += list_unsettled<size>(tile, tile_inks, edit unsettled[kept..kept + 4])
      proof filling_loses_nothing(
        self,
        unfilled,
        panel,
        listed,
        unsettled[..kept],
        rest[k..],
        tile_inks,
        size,
      )
    }

    settled = 4 * batch.size - (kept - kept_before)
    credit = min(credit + settled * quarter_points - batch_cost, 4 * batch_cost)
  }

  unsettled.truncate(kept)
  unsettled
}

// Carries each tile back as a patch, and returns the colors of the tiles' first quarters, then of
// their second ones, and so on. A quarter that may have several colors gets `torn` or `afloat`.
simd fn Painter.quarter_inks(
  self,
  left: Size,
  top: Size,
  tiles: [Spot; row_lanes],
  size: Size,
) -> [[u32; row_lanes]; 4] {
  claim every quarter in 0..4 {
    every ink in result[quarter] {
      ink >= torn or is_ink_or_paper(@scene.steps, @scene.paper, ink)
    }
  }

  simd512.enable()
  (side, pitch) = (i32(@scene.smoothing), @scene.pitch())
  (x, y, count) = (i32(left) * side, i32(top) * side, F32(2 * size * side))
  var patches = Patches.new(), centers = Points {}, extents = Points {}
  var columns = [i32(0); row_lanes], rows = [i32(0); row_lanes]
  for k in 0..row_lanes {
    columns[k] = x + i32(tiles[k].column()) * side
    rows[k] = y + i32(tiles[k].row()) * side
  }

  patches.start(columns, rows, count, pitch)

  patches.undo(@later_steps)
  patches.quarter_extents(count, edit extents)
  var inks = [patches.inks; 4]
  for quarter in 0..4 {
    patches.quarter_centers(quarter, count, edit centers)
    @chart.land_boxes(centers, extents, edit inks[quarter])
  }

  inks
}

// The points that the chart left in doubt, with their later steps undone, and each one's pixel.
type Doubts { specks: List<Speck> = [], pixels: List<u32> = [] }
  claim @specks.size == @pixels.size

inline fn Doubts.add(edit self, speck: Speck, pixel: u32) {
  @specks.push(speck)
  @pixels.push(pixel)
}

// Traces every point of these pixels, with a pixel in each lane.
simd fn Painter.trace_pixels(self, spots: [Spot], edit panel: Panel) {
  proved require every spot in spots { panel.has_tile(spot, 1) }
  claim panel.has_place_of(old panel)
  claim every spot: Spot {
    if panel.has_tile(spot, 1) {
      panel.color(spot)
        == if spots.has(spot) {
          blend(@colors_in(panel.left, panel.top, spot))
        } else {
          (old panel).color(spot)
        }
    }
  }

  simd512.enable()
  (left, top) = (panel.left, panel.top)
  var all_sums = List<Sums>(), doubts = Doubts {}, batch = [Spot.at(0, 0); lanes]
  all_sums.reserve(spots.size.ceil_div(lanes))
  for number in 0..spots.size.ceil_div(lanes) {
    // Each of a pixel's points has been counted once, either in its sums or among the doubts.
    invariant all_sums.size == number
    invariant every i in 0..min(number * lanes, spots.size) {
      all_sums[i / lanes].total(i % lanes) + @owed(doubts, i)
        == weight_of(@colors_in(left, top, spots[i]))
    }

    invariant every i in number * lanes..spots.size { @owed(doubts, i) == 0 }

    some_spots = spots.chunk_up_to(number, lanes)
    batch[..some_spots.size].copy_from(some_spots)
    all_sums.push(@sum_pixels(left, top, batch, number * lanes, edit doubts))
  }

  @settle_doubts(doubts, edit all_sums)
  for number, sums in all_sums {
    invariant every spot: Spot {
      if panel.has_tile(spot, 1) {
        panel.color(spot)
          == if spots[..min(number * lanes, spots.size)].has(spot) {
            blend(@colors_in(left, top, spot))
          } else {
            (old panel).color(spot)
          }
      }
    }

    colors = sums.means(u32(@scene.smoothing * @scene.smoothing))
    for k, spot in spots.chunk_up_to(number, lanes) {
      invariant every other: Spot {
        if panel.has_tile(other, 1) {
          panel.color(other)
            == if spots[..number * lanes + k].has(other) {
              blend(@colors_in(left, top, other))
            } else {
              (old panel).color(other)
            }
        }
      }

      prove colors[k] == blend(@colors_in(left, top, spot)) by {
        weight_gives_blend(@colors_in(left, top, spot))
      }

      panel.put(spot, colors[k])
    }
  }
}

// Sums the points of the pixels that are numbered from `first`, apart from those left in doubt.
inline fn Painter.sum_pixels(
  self,
  left: Size,
  top: Size,
  batch: [Spot; lanes],
  first: Size,
  edit doubts: Doubts,
) -> Sums {
  claim every k in 0..lanes {
    result.total(k) + @owed(doubts, first + k)
      == @owed(old doubts, first + k) + weight_of(@colors_in(left, top, batch[k]))
  }

  claim @owes_alike_outside(doubts, old doubts, first, first + lanes)

  (side, pitch) = (@scene.smoothing, @scene.pitch())
  var sums = Sums.new()
  for number in 0..side * side {
    invariant every k in 0..lanes {
      sums.total(k) + @owed(doubts, first + k)
        == @owed(old doubts, first + k) + weight_of(@colors_in(left, top, batch[k])[..number])
    }

    invariant @owes_alike_outside(doubts, old doubts, first, first + lanes)

    (x, y) = (i32(left * side + number % side), i32(top * side + number / side))
    var block = Block {}
    for k in 0..lanes {
      invariant every lane in 0..lanes { block.inks[lane] == afloat }
      invariant every lane in 0..k {
        identical(block.speck(lane), @speck_of(left, top, batch[lane], number))
      }

      (column, row) = (i32(batch[k].column()), i32(batch[k].row()))
      block.put_speck(k, Speck.at(cell_center(x + column * i32(side), y + row * i32(side), pitch)))
    }

    block.undo(@later_steps)
    prove every k in 0..lanes {
      @color_after(block.trace(k)) == @colors_in(left, top, batch[k])[number]
    }

    for half in 0..lanes / row_lanes {
      invariant @owes_alike_outside(doubts, old doubts, first, first + lanes)
      invariant every k in 0..lanes {
        count = if k < half * row_lanes { number + 1 } else { number }
        sums.total(k) + @owed(doubts, first + k)
          == @owed(old doubts, first + k) + weight_of(@colors_in(left, top, batch[k])[..count])
      }

      @sum_row(block, half * row_lanes, first, edit sums, edit doubts)
    }
  }

  sums
}

// Looks up a row of lanes in the chart, and adds each to the sums or to the doubts.
inline fn Painter.sum_row(
  self,
  block: Block,
  start: Size,
  first: Size,
  edit sums: Sums,
  edit doubts: Doubts,
) {
  proved require start + row_lanes <= lanes
  claim every k in 0..lanes {
    sums.total(k) + @owed(doubts, first + k)
      == (old sums).total(k)
        + @owed(old doubts, first + k)
        + if start <= k < start + row_lanes { weight(@color_after(block.trace(k))) } else { 0 }
  }

  claim @owes_alike_outside(doubts, old doubts, first, first + lanes)

  var inks = @chart.inks_at(k => block.point(start + k))
  for k in 0..row_lanes {
    invariant every lane in 0..lanes {
      sums.total(lane)
        == (old sums).total(lane)
          + if start <= lane < start + k and inks[lane - start] != afloat {
            weight(inks[lane - start])
          } else {
            0
          }
    }

    inks[k] = if block.inks[start + k] == afloat { inks[k] } else { block.inks[start + k] }
    sums.add(start + k, if inks[k] == afloat { 0 } else { inks[k] })
  }

  var in_doubt = masks.bitmask_x64(k => inks[k] == afloat)
  spec var from = 0
  while in_doubt != 0 {
    invariant 0 <= from <= row_lanes
    invariant every k in 0..row_lanes { has_bit(in_doubt, k) == (k >= from and inks[k] == afloat) }
    invariant every k in 0..lanes {
      @owed(doubts, first + k)
        == @owed(old doubts, first + k)
          + if start <= k < start + from and inks[k - start] == afloat {
            weight(@color_after(block.trace(k)))
          } else {
            0
          }
    }

    invariant @owes_alike_outside(doubts, old doubts, first, first + lanes)

    k = start + masks.first_set_bit(in_doubt)
    in_doubt = masks.clear_first_set_bit(in_doubt)
    spec from = k - start + 1
    doubts.add(block.speck(k), u32(first + k))
  }
}

// Traces the doubts through the drops, and adds them to their pixels' sums.
inline fn Painter.settle_doubts(self, doubts: Doubts, edit all_sums: [Sums]) {
  claim every pixel in 0..all_sums.size * lanes {
    all_sums[pixel / lanes].total(pixel % lanes)
      == (old all_sums)[pixel / lanes].total(pixel % lanes) + @owed(doubts, pixel)
  }

  for i, color in stages.colors_at(@stages, @charted_drops, @scene.paper, doubts.specks) {
    invariant every pixel in 0..all_sums.size * lanes {
      all_sums[pixel / lanes].total(pixel % lanes)
        == (old all_sums)[pixel / lanes].total(pixel % lanes)
          + @owed_by(doubts.specks[..i], doubts.pixels[..i], pixel)
    }

    all_sums[doubts.pixels[i] / lanes].add(doubts.pixels[i] % lanes, color)
  }
}
