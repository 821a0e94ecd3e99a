// The vector version, which paints a band of rows at a time. Each of its parts has one job:
// - planning charts the drops that open the recipe, once for the whole sheet.
// - tiles traces whole tiles back as patches, to fill those that are all one color.
// - pixels traces each point of the pixels that are left, and finds most colors in the chart.
part fast/planning, fast/tiles, fast/pixels, proofs/fast

import masks
import cpu/simd512
import ./block { Block, afloat, lanes, row_lanes }
import ./chart { Chart, Grid }
import ./formulas { Point, Speck, Step }
import ./lines { Lines, color_in }
import ./model { Trace, blend, colors_in, is_ink_or_paper, is_right, point_in, shows, traced }
import ./panels {
  Panel, Spot, column_of, divide_all, holds, list_unsettled, lists_unsettled, max_panel_columns,
  quarter_of, quarter_with, row_of, tile_size,
}
import ./patches { Patch, Patches, Points, torn }
import ./plain
import ./recipe { Color }
import ./scene { Scene, cell_center }
import ./smoothing { Sums, weight, weight_gives_blend, weight_of }
import ./stages { Stage }

// The scene's steps are cut in two. The chart stands for the drops that come first, and every point
// is traced back through the later steps, which may be thousands more drops as well as strokes.
// The stages chart fewer of the first drops, for the points that the chart leaves in doubt.
pub type Painter {
  pub readonly scene: Scene,
  charted_drops: List<Step>,
  later_steps: List<Step>,
  chart: Chart,
  stages: List<Stage> = [],
}
  claim identical(@scene.steps, @charted_drops + @later_steps)
  claim @chart.has_only_inks_of(@charted_drops, @scene.paper)
  claim stages.have_only_inks_of(@stages, @charted_drops, @scene.paper)

// Neither shortcut ever gives a wrong color. That rests on bounds for rounding that were worked out
// by hand, and it's the one thing about a painter that's only tested.
pub spec fn Painter.is_exact(self) -> Bool {
  opaque

  @chart.is_true_to(@charted_drops, @scene.paper)
    and stages.are_true_to(@stages, @charted_drops, @scene.paper)
    and every ask: Ask { @patch_is_true(ask) }
}

// If the patches give a quarter of a tile a color, then each of its points that's on the sheet
// would be traced to that color.
spec fn Painter.patch_is_true(self, ask: Ask) -> Bool {
  if @quarter_inks(ask.left, ask.top, ask.tiles, ask.size) returns inks {
    (ink, tile) = (inks[ask.quarter][ask.lane], ask.tiles[ask.lane])
    column = ask.left + column_of(tile) + ask.quarter % 2 * ask.size + ask.across
    row = ask.top + row_of(tile) + ask.quarter / 2 * ask.size + ask.down
    if ink < torn and column < @scene.width and row < @scene.height {
      every color in colors_in(@scene, column, row) { color == ink }
    }
  }
}

// Picks out one pixel of one quarter, in a batch of tiles.
data Ask {
  left: Size,
  top: Size,
  tiles: [Spot; row_lanes],
  size: Size,
  lane: Size,
  quarter: Size,
  across: Size,
  down: Size,
} where size <= tile_size / 2 and lane < row_lanes and quarter < 4 and across < size and down < size

// A band is this many rows of pixels, right across the sheet.
pub const band_rows = tile_size

// Paints up to `band_rows` rows, starting at row `top`.
pub fn Painter.paint(self, top: Size, count: Size) -> Lines {
  require count <= band_rows, top + count <= @scene.height
  claim result.count == count and shows(result, @scene, @is_exact(), top)

  var lines = Lines.black(@scene.width, count), left: Size = 0
  columns = @scene.width.ceil_div(@scene.width.ceil_div(max_panel_columns))
  while left < @scene.width {
    width = min(columns, @scene.width - left)
    panel = @paint_panel(left, top, width.round_up(tile_size))
    for row in 0..count {
      invariant every y in 0..count {
        every x in 0..if y < row { left + width } else { left } {
          is_right(@scene, @is_exact(), x, top + y, color_in(lines.bytes, lines.width, x, y))
        }
      }

      colors = panel.pixels.chunk(row, panel.width)[..width]
      prove every x, color in colors {
        is_right(@scene, @is_exact(), left + x, top + row, color)
      } by {
        prove @has_right_color(panel, Spot.at(x, row))
      }

      lines.put(row, left, colors)
    }

    left += width
  }

  lines
}

// A tile that's all one color is filled, and any other is quartered, down to single pixels.
// Tiles at the sheet's edges are painted whole, and then cropped.
fn Painter.paint_panel(self, left: Size, top: Size, width: Size) -> Panel {
  proved require width % tile_size == 0 and width <= max_panel_columns
  claim result.left == left and result.top == top and result.width == width
  claim @has_painted(result, [], 1)

  var panel = Panel.black(left, top, width)
  var tiles = List.filled_by(width / tile_size, number => Spot.at(number * tile_size, 0))
  prove every spot: Spot {
    if panel.has_tile(spot, 1) { holds(tiles[column_of(spot) / tile_size], tile_size, spot) }
  }

  tiles = @quarter<4>(tiles, edit panel)
  tiles = @quarter<2>(tiles, edit panel)
  tiles = @quarter<1>(tiles, edit panel)
  @trace_pixels(tiles, edit panel)
  prove every spot in tiles {
    @is_right_at(left + column_of(spot), top + row_of(spot), blend(@colors_in(left, top, spot)))
  } by {
    traced_pixel_is_right(self, left, top, spot)
  }

  panel
}

// Returns the pixels of `count` rows, starting at row `top`. They're the same however many points
// the painter is prepared for. This reads back the bands that main would write, for the tests to
// compare with the plain version's.
pub fn rows(scene: Scene, top: Size, count: Size, planned_points: u32) -> List<Color> {
  require top + count <= scene.height
  tested claim same as plain.rows
  claim result.size == count * scene.width
  claim if scene.smoothing == 1 {
    every color in result { is_ink_or_paper(scene.steps, scene.paper, color) }
  }

  claim if Painter.prepared_for(scene, planned_points).is_exact() {
    if plain.rows(scene, top, count) returns pixels { result == pixels }
  }

  Painter.prepared_for(scene, planned_points).rows(top, count)
}

fn Painter.rows(self, top: Size, count: Size) -> List<Color> {
  require top + count <= @scene.height
  claim result.size == count * @scene.width
  claim every i, color in result {
    is_right(@scene, @is_exact(), i % @scene.width, top + i / @scene.width, color)
  }

  bands = List.filled_by(count.ceil_div(band_rows), number => {
    @paint(top + number * band_rows, min(band_rows, count - number * band_rows))
  })

  List.filled_by(count * @scene.width, i => {
    row = i / @scene.width
    bands[row / band_rows].color(i % @scene.width, row % band_rows)
  })
}
