// The terms and lemmas that fast.stet's proofs use.
part of fast

// Returns a point's ink if it has landed or the chart has it, and otherwise `afloat`.
spec fn Painter.known_ink(self, trace: Trace) -> u32 {
  match trace {
    :landed(ink) => ink
    :adrift(speck) => @chart.ink_at(speck.point)
  }
}

// Returns the color that the painter finds for a point whose later steps have been undone, whether
// or not its chart is true.
spec fn Painter.color_after(self, trace: Trace) -> u32 {
  ink = @known_ink(trace)
  if ink == afloat { @doubts_color(trace) } else { ink }
}

spec fn Painter.doubts_color(self, trace: Trace) -> u32 {
  stages.color_of(@stages, @charted_drops, @scene.paper, trace)
}

spec fn Painter.speck_of(self, left: Int, top: Int, spot: Spot, number: Int) -> Speck {
  Speck.at(point_in(@scene, left + column_of(spot), top + row_of(spot), number))
}

spec fn Painter.colors_in(self, left: Int, top: Int, spot: Spot) -> [u32] {
  claim result.size == @scene.smoothing * @scene.smoothing

  range_list(0, @scene.smoothing * @scene.smoothing)
    .map(number => @color_after(traced(@later_steps, :adrift(@speck_of(left, top, spot, number)))))
}

// Returns what the doubts have yet to add to a pixel's sums.
spec fn Painter.owed(self, doubts: Doubts, pixel: Int) -> Int {
  @owed_by(doubts.specks, doubts.pixels, pixel)
}

spec fn Painter.owed_by(self, specks: [Speck], pixels: [u32], pixel: Int) -> Int {
  speck = specks.last() else return 0
  owner = pixels.last() else return 0
  @owed_by(specks[..specks.size - 1], pixels[..pixels.size - 1], pixel)
    + if owner == pixel { weight(@doubts_color(:adrift(speck))) } else { 0 }
}

spec fn Painter.owes_alike_outside(
  self,
  doubts: Doubts,
  others: Doubts,
  first: Int,
  end: Int,
) -> Bool {
  every pixel: Int {
    first <= pixel < end or @owed(doubts, pixel) == @owed(others, pixel)
  }
}

// Pixels that are off the sheet get cropped.
spec fn Painter.is_right_at(self, column: Int, row: Int, color: Int) -> Bool {
  column >= @scene.width
    or row >= @scene.height
    or is_right(@scene, @is_exact(), column, row, color)
}

spec fn Painter.has_right_color(self, panel: Panel, spot: Spot) -> Bool {
  @is_right_at(panel.left + column_of(spot), panel.top + row_of(spot), panel.color(spot))
}

proof fn point_is_right(painter: Painter, start: Speck) {
  spec (scene, color) =
    (painter.scene, painter.color_after(traced(painter.later_steps, :adrift(start))))
  claim is_ink_or_paper(scene.steps, scene.paper, color)
  claim if painter.is_exact() {
    color == traced(scene.steps, :adrift(start)).color(scene.paper)
  }

  model.tracing_goes_on(painter.charted_drops, painter.later_steps, :adrift(start))
  model.tracing_finds_an_ink(scene.steps, start)
  stages.color_is_right(
    painter.stages,
    painter.charted_drops,
    scene.paper,
    traced(painter.later_steps, :adrift(start)),
  )
}

proof fn traced_pixel_is_right(painter: Painter, left: Size, top: Size, spot: Spot) {
  spec (column, row) = (left + column_of(spot), top + row_of(spot))
  spec (scene, colors) = (painter.scene, painter.colors_in(left, top, spot))
  claim is_right(scene, painter.is_exact(), column, row, blend(colors))

  prove every number, color in colors {
    is_ink_or_paper(scene.steps, scene.paper, color)
      and (not painter.is_exact() or color == colors_in(scene, column, row)[number])
  } by {
    point_is_right(painter, painter.speck_of(left, top, spot, number))
  }

  prove if painter.is_exact() { colors == colors_in(scene, column, row) }
  model.blend_is_a_color(colors)
  if scene.smoothing == 1 { model.one_color_blends_to_itself(colors, colors[0]) }
}

proof fn filled_pixel_is_right(
  painter: Painter,
  left: Size,
  top: Size,
  tiles: [Spot; row_lanes],
  size: Size,
  inks: [[u32; row_lanes]; 4],
  lane: Size,
  spot: Spot,
) {
  require lane < row_lanes, 1 <= size <= tile_size / 2, holds(tiles[lane], 2 * size, spot)
  require painter.quarter_inks(left, top, tiles, size) returns _
  require painter.quarter_inks(left, top, tiles, size) == inks

  spec quarter = quarter_with(tiles[lane], size, spot)
  spec (column, row, ink) = (left + column_of(spot), top + row_of(spot), inks[quarter][lane])
  claim ink >= torn or painter.is_right_at(column, row, ink)

  across = column_of(spot) - column_of(tiles[lane]) - quarter % 2 * size
  down = row_of(spot) - row_of(tiles[lane]) - quarter / 2 * size
  if painter.is_exact()
      and ink < torn
      and column < painter.scene.width
      and row < painter.scene.height {
    prove painter.patch_is_true(Ask { left, top, tiles, size, lane, quarter, across, down })
    model.one_color_blends_to_itself(colors_in(painter.scene, column, row), ink)
  }
}

spec fn covers(tiles: [Spot], size: Int, spot: Spot) -> Bool {
  any tile in tiles { holds(tile, size, spot) }
}

// Every pixel of the panel is right, apart from those in these tiles.
spec fn Painter.has_painted(self, panel: Panel, tiles: [Spot], size: Int) -> Bool {
  (every tile in tiles { panel.has_tile(tile, size) }) and every spot: Spot {
    if panel.has_tile(spot, 1) { @has_right_color(panel, spot) or covers(tiles, size, spot) }
  }
}

// The same, while the tiles that are left are being divided into quarters.
spec fn Painter.is_dividing(
  self,
  panel: Panel,
  quarters: [Spot],
  tiles: [Spot],
  size: Int,
) -> Bool {
  (every quarter in quarters { panel.has_tile(quarter, size) })
    and (every tile in tiles { panel.has_tile(tile, 2 * size) })
    and every spot: Spot {
      if panel.has_tile(spot, 1) {
        @has_right_color(panel, spot)
          or covers(quarters, size, spot)
          or covers(tiles, 2 * size, spot)
      }
    }
}

proof fn dividing_loses_nothing(
  painter: Painter,
  panel: Panel,
  before: [Spot],
  after: [Spot],
  tiles: [Spot],
  count: Int,
  size: Int,
) {
  require size is 1 | 2 | 4,
    0 <= count <= tiles.size,
    painter.is_dividing(panel, before, tiles, size)
  require after.size == before.size + 4 * count, after[..before.size] == before
  require every i in 0..4 * count {
    after[before.size + i] == quarter_of(tiles[i / 4], size, i % 4)
  }

  claim painter.is_dividing(panel, after, tiles[count..], size)

  prove every i in before.size..after.size { panel.has_tile(after[i], size) } by {
    panels.quarters_fit(panel, tiles[(i - before.size) / 4], size, (i - before.size) % 4)
  }

  prove every k in 0..count {
    every spot: Spot {
      if holds(tiles[k], 2 * size, spot) { covers(after, size, spot) }
    }
  } by {
    panels.quarters_fit(panel, tiles[k], size, quarter_with(tiles[k], size, spot))
    prove holds(after[before.size + 4 * k + quarter_with(tiles[k], size, spot)], size, spot)
  }
}

proof fn filling_loses_nothing(
  painter: Painter,
  unfilled: Panel,
  panel: Panel,
  before: [Spot],
  after: [Spot],
  tiles: [Spot],
  inks: [u32; 4],
  size: Int,
) {
  require size is 1 | 2 | 4, tiles.size > 0, painter.is_dividing(unfilled, before, tiles, size)
  require panel.is_filled_from(unfilled, tiles[0], inks, size, 2 * size)
  require before.size <= after.size, after[..before.size] == before
  require lists_unsettled(after[before.size..], tiles[0], inks, size, 4)
  require every spot: Spot {
    if holds(tiles[0], 2 * size, spot) and inks[quarter_with(tiles[0], size, spot)] < torn {
      painter.is_right_at(
        panel.left + column_of(spot),
        panel.top + row_of(spot),
        inks[quarter_with(tiles[0], size, spot)],
      )
    }
  }

  claim painter.is_dividing(panel, after, tiles[1..], size)

  prove every quarter in 0..4 { panel.has_tile(quarter_of(tiles[0], size, quarter), size) }

  prove every spot: Spot {
    if holds(tiles[0], 2 * size, spot) and inks[quarter_with(tiles[0], size, spot)] >= torn {
      covers(after, size, spot)
    }
  } by {
    panels.quarters_fit(panel, tiles[0], size, quarter_with(tiles[0], size, spot))
  }
}
