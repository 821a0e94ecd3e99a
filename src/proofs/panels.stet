// The terms and lemmas that the claims about panels use.
part of panels

pub spec fn column_of(spot: Spot) -> Int { Int(spot.word) % 0x1_0000 }
pub spec fn row_of(spot: Spot) -> Int { Int(spot.word) / 0x1_0000 }

// The spot is the top left corner of one of the panel's tiles of this size.
pub spec fn Panel.has_tile(self, spot: Spot, size: Int) -> Bool {
  size >= 1
    and column_of(spot) % size == 0
    and column_of(spot) + size <= @width
    and row_of(spot) % size == 0
    and row_of(spot) + size <= tile_size
}

pub spec fn Panel.has_place_of(self, other: Panel) -> Bool {
  @left == other.left and @top == other.top and @width == other.width
}

pub spec fn Panel.color(self, spot: Spot) -> u32 {
  @pixels.get(row_of(spot) * @width + column_of(spot)) else 0
}

pub spec fn holds(tile: Spot, size: Int, spot: Spot) -> Bool {
  column_of(tile) <= column_of(spot) < column_of(tile) + size
    and row_of(tile) <= row_of(spot) < row_of(tile) + size
}

// Returns the corner of one of a tile's quarters, which have this size.
pub spec fn quarter_of(tile: Spot, size: Int, quarter: Int) -> Spot {
  Spot {
    word: tile.word
      | (if quarter >= 2 { u32.wrap(size * 0x1_0000) } else { 0 })
      | (if quarter % 2 == 1 { u32.wrap(size) } else { 0 }),
  }
}

pub spec fn quarter_with(tile: Spot, size: Int, spot: Spot) -> Int {
  (if row_of(spot) < row_of(tile) + size { 0 } else { 2 })
    + (if column_of(spot) < column_of(tile) + size { 0 } else { 1 })
}

pub proof fn quarters_fit(panel: Panel, tile: Spot, size: Int, quarter: Int) {
  require size is 1 | 2 | 4, 0 <= quarter < 4, panel.has_tile(tile, 2 * size)
  claim panel.has_tile(quarter_of(tile, size, quarter), size)
  claim every spot: Spot {
    if holds(tile, 2 * size, spot) and quarter_with(tile, size, spot) == quarter {
      holds(quarter_of(tile, size, quarter), size, spot)
    }
  }

  prove column_of(quarter_of(tile, size, quarter))
    == column_of(tile) + if quarter % 2 == 1 { size } else { 0 }

  prove row_of(quarter_of(tile, size, quarter))
    == row_of(tile) + if quarter >= 2 { size } else { 0 }
}

// The first `rows` of the tile have their quarters' inks, and the rest of the panel is as it was.
pub spec fn Panel.is_filled_from(
  self,
  before: Panel,
  tile: Spot,
  inks: [u32; 4],
  size: Int,
  rows: Int,
) -> Bool {
  @has_place_of(before) and every spot: Spot {
    if @has_tile(spot, 1) {
      is_filled = holds(tile, 2 * size, spot) and row_of(spot) < row_of(tile) + rows
      @color(spot)
        == if is_filled { inks[quarter_with(tile, size, spot)] } else { before.color(spot) }
    }
  }
}

// The list has only quarters of the tile, and has each of the first `count` that has no color.
pub spec fn lists_unsettled(
  list: [Spot],
  tile: Spot,
  inks: [u32; 4],
  size: Int,
  count: Int,
) -> Bool {
  (every spot in list {
    any quarter in 0..4 { spot == quarter_of(tile, size, quarter) }
  })
    and every quarter in 0..4 {
      if quarter < count and inks[quarter] >= torn { list.has(quarter_of(tile, size, quarter)) }
    }
}
