// A panel holds the pixels of a row of square tiles, while the vector version paints them. A tile,
// or any quarter that it's divided into, is known by the spot at its top left corner.
part proofs/panels

import ./patches { torn }

pub const tile_size = 8

// A panel of at most this many columns fits in a core's cache.
pub const max_panel_columns = 3072

// A pixel of a panel. It's a single word, so that a list of them can be loaded into vector lanes.
pub type Spot { word: u32 }

pub inline fn Spot.at(column: Size, row: Size) -> Spot { Spot { word: u32((row << 16) | column) } }
pub inline fn Spot.column(self) -> u32 { @word & 0xffff }
pub inline fn Spot.row(self) -> u32 { @word >> 16 }

// Returns one of this tile's quarters, which have this size and are numbered in reading order. A
// tile's corner is a multiple of its size, so setting a bit moves it across or down.
inline fn Spot.quarter(self, size: Size, number: Size) -> Spot {
  Spot { word: @word | Spot.at(number % 2 * size, number / 2 * size).word }
}

// `left` and `top` are its place on the sheet.
pub type Panel {
  pub readonly left: Size,
  pub readonly top: Size,
  pub readonly width: Size,
  pub readonly pixels: List<u32>,
}
  claim @pixels.size == @width * tile_size

pub inline fn Panel.black(left: Size, top: Size, width: Size) -> Panel {
  Panel { left, top, width, pixels: List.filled(width * tile_size, 0) }
}

inline fn Panel.index_of(self, spot: Spot) -> Int { Int(spot.row()) * @width + Int(spot.column()) }

pub inline fn Panel.put(edit self, spot: Spot, color: u32) {
  proved require @has_tile(spot, 1)
  claim @has_place_of(old self)
  claim every other: Spot {
    if @has_tile(other, 1) {
      @color(other) == if other == spot { color } else { (old self).color(other) }
    }
  }

  @pixels[@index_of(spot)] = color
}

// It's quicker to fill every quarter than to branch. The unsettled ones get painted over.
pub inline fn Panel.fill_quarters<size>(edit self, tile: Spot, inks: [u32; 4]) {
  proved require @has_tile(tile, 2 * size) and @width <= max_panel_columns
  claim @is_filled_from(old self, tile, inks, size, 2 * size)

  at = @index_of(tile)
  for row in 0..2 * size {
    edit line = @pixels[at + row * @width..][..2 * size]
    line[..size].copy_from([inks[row / size * 2]; size])
    line[size..].copy_from([inks[row / size * 2 + 1]; size])
  }
}

// Lists all four quarters of each tile.
pub simd fn divide_all(tiles: [Spot], size: Size, edit quarters: [Spot]) {
  require quarters.size == 4 * tiles.size
  claim every i, quarter in quarters { quarter == quarter_of(tiles[i / 4], size, i % 4) }

  for k, tile in tiles {
    for number in 0..4 { quarters[4 * k + number] = tile.quarter(size, number) }
  }
}

// Puts the quarters that have no color at the start of `places`, and returns how many there are.
pub inline fn list_unsettled<size>(tile: Spot, inks: [u32; 4], edit places: [Spot]) -> Int {
  claim 0 <= result <= places.size and lists_unsettled(places[..result], tile, inks, size, 4)

  var count = 0
  for quarter in 0..4 {
    invariant 0 <= count <= places.size
      and lists_unsettled(places[..count], tile, inks, size, quarter)

    places[count] = tile.quarter(size, quarter)
    count += Int(inks[quarter] >= torn)
  }

  count
}
