// Divides a panel's tiles into quarters, and fills each one whose patch lands in a single color.
part of fast

// A batch of patches takes about as long as this many points. Where patches settle fewer points
// than that, most batches are divided without trying them.
const batch_cost = 3 * row_lanes

// Divides tiles into quarters of this size. It fills those that are sure to be one color, and
// returns the others.
simd fn Painter.quarter<size>(self, tiles: [Spot], edit panel: Panel) -> List<Spot> {
  proved require panel.width <= max_panel_columns and @has_painted(panel, tiles, 2 * size)
  claim panel.has_place_of(old panel) and @has_painted(panel, result, size)

  simd512.enable()
  var unsettled = List.filled(4 * tiles.size, Spot.at(0, 0)), kept: Size = 0
  var spots = [Spot.at(0, 0); row_lanes], credit = 0
  quarter_points = (size * @scene.smoothing).pow(2)
  for number in 0..tiles.size.ceil_div(row_lanes) {
    // Each pixel is right, or is in a quarter that's been kept, or in a tile that's still to come.
    invariant @is_dividing(
      panel,
      unsettled[..kept],
      tiles[min(number * row_lanes, tiles.size)..],
      size,
    )

    batch = tiles.chunk_up_to(number, row_lanes)
    spec (done, rest) = (unsettled[..kept], tiles[number * row_lanes..])
    if credit < 0 or quarter_points == 1 {
      divide_all(batch, size, edit unsettled[kept..kept + 4 * batch.size])
      kept += 4 * batch.size
      credit += batch_cost / 8
      proof dividing_loses_nothing(self, panel, done, unsettled[..kept], rest, batch.size, size)
      continue
    }

    spots[..batch.size].copy_from(batch)
    inks = @quarter_inks(panel.left, panel.top, spots, size)
    kept_before = kept
    for k, tile in batch {
      invariant panel.has_place_of(old panel) and kept <= unsettled.size

      tile_inks = [inks[0][k], inks[1][k], inks[2][k], inks[3][k]]
      spec (unfilled, listed) = (panel, unsettled[..kept])
      prove every spot: Spot {
        if holds(tile, 2 * size, spot) and tile_inks[quarter_with(tile, size, spot)] < torn {
          @is_right_at(
            panel.left + column_of(spot),
            panel.top + row_of(spot),
            tile_inks[quarter_with(tile, size, spot)],
          )
        }
      } by {
        filled_pixel_is_right(self, panel.left, panel.top, spots, size, inks, k, spot)
      }

      panel.fill_quarters<size>(tile, tile_inks)
      kept += list_unsettled<size>(tile, tile_inks, edit unsettled[kept..kept + 4])
      proof filling_loses_nothing(
        self,
        unfilled,
        panel,
        listed,
        unsettled[..kept],
        rest[k..],
        tile_inks,
        size,
      )
    }

    settled = 4 * batch.size - (kept - kept_before)
    credit = min(credit + settled * quarter_points - batch_cost, 4 * batch_cost)
  }

  unsettled.truncate(kept)
  unsettled
}

// Traces each tile back as a patch, and returns the colors of the tiles' first quarters, then of
// their second ones, and so on. A quarter that may have several colors gets `torn` or `afloat`.
simd fn Painter.quarter_inks(
  self,
  left: Size,
  top: Size,
  tiles: [Spot; row_lanes],
  size: Size,
) -> [[u32; row_lanes]; 4] {
  claim every quarter in 0..4 {
    every ink in result[quarter] {
      ink >= torn or is_ink_or_paper(@scene.steps, @scene.paper, ink)
    }
  }

  simd512.enable()
  (side, pitch) = (i32(@scene.smoothing), @scene.pitch())
  (x, y, count) = (i32(left) * side, i32(top) * side, F32(2 * size * side))
  var patches = Patches.new(), centers = Points {}, extents = Points {}
  var columns = [i32(0); row_lanes], rows = [i32(0); row_lanes]
  for k in 0..row_lanes {
    columns[k] = x + i32(tiles[k].column()) * side
    rows[k] = y + i32(tiles[k].row()) * side
  }

  patches.start(columns, rows, count, pitch)

  patches.undo(@later_steps)
  patches.quarter_extents(count, edit extents)
  var inks = [patches.inks; 4]
  for quarter in 0..4 {
    patches.quarter_centers(quarter, count, edit centers)
    @chart.land_boxes(centers, extents, edit inks[quarter])
  }

  inks
}
