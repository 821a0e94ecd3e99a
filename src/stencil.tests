type Place = Int where -100 <= it <= 300
type Extent = Int where 1 <= it <= 100

test "a mark has every cell that its seam touches" (
  center: (Place, Place),
  along: (Extent, Place),
  width: Extent,
) {
  middle = Point { x: F32(center.0) / 8.0, y: F32(center.1) / 8.0 }
  half = Point { x: F32(along.0) / 16.0, y: F32(along.1) / 16.0 }
  share = F32(width * width) / 8192.0
  seam = Seam { center: middle, along: half, area: half.length_squared() * share }
  var squares = [u64(0); 9]
  Mark.of(seam, middle, 1.0)
    .each_square(3, 0, 3, (column, row, cells) => { squares[row * 3 + column] = cells })

  for lengthwise in -16..=16 {
    for sideways in -1..=1 {
      point = middle.moved(half, F32(lengthwise) / 16.0).moved(half.turned(), share * F32(sideways))
      if point.x.floor().to_int(0, 23) is some(x) and point.y.floor().to_int(0, 23) is some(y) {
        expect (squares[y / 8 * 3 + x / 8] >> (y % 8 * 8 + x % 8)) & 1 == 1
      }
    }
  }
}

fn regions_of(cells: u64) -> List<u64> {
  var regions = List<u64>()
  each_region(cells, region => regions.push(region))
  regions
}

// A wall divides a square, and cells aren't joined by a corner or around the end of a row.
expect regions_of(~(left_cells << 2)) == [left_cells * 0x03, left_cells * 0xf8]
expect regions_of(0x0201) == [0x0001, 0x0200]
expect regions_of(0x0180) == [0x0080, 0x0100]
expect regions_of(0x07_05_05) == [0x07_05_05]
