// Rows of pixels, laid out as a PNG has them. Each line has a zero, which says that it isn't
// filtered, and then a byte each of red, green and blue for every pixel.
import ./recipe { Color }

pub type Side = Int where 1 <= it < 1 << 31

pub type Lines { pub readonly width: Side, pub readonly count: Size, pub readonly bytes: List<u8> }
  claim are_lines(@bytes, @width, @count)

pub fn line_size(width: Side) -> Int { 1 + 3 * width }

pub spec fn are_lines(bytes: [u8], width: Side, count: Int) -> Bool {
  bytes.size == count * line_size(width)
    and every row in 0..count { filter_in(bytes, width, row) == 0 }
}

spec fn filter_in(bytes: [u8], width: Side, row: Int) -> u8? {
  opaque

  bytes.get(row * line_size(width))
}

// Returns the color that a reader of these lines finds at a pixel.
pub spec fn color_in(bytes: [u8], width: Side, column: Int, row: Int) -> Int {
  color_from(bytes, row * line_size(width) + 1 + 3 * column)
}

spec fn color_from(bytes: [u8], at: Int) -> Int {
  if at < 0 or at + 3 > bytes.size { return -1 }
  Int(bytes[at]) * 0x1_0000 + Int(bytes[at + 1]) * 0x100 + bytes[at + 2]
}

pub fn Lines.black(width: Side, count: Size) -> Lines {
  claim result.width == width and result.count == count

  Lines { width, count, bytes: List.filled(count * line_size(width), u8(0)) }
}

pub fn Lines.color(self, column: Size, row: Size) -> Color {
  require column < @width, row < @count
  claim result == color_in(@bytes, @width, column, row)

  at = row * line_size(@width) + 1 + 3 * column
  u32(@bytes[at]) * 0x1_0000 + u32(@bytes[at + 1]) * 0x100 + @bytes[at + 2]
}

// Sets some pixels of a row, from column `left` on.
pub fn Lines.put(edit self, row: Size, left: Size, colors: [u32]) {
  require row < @count, left + colors.size <= @width
  claim @width == old @width and @count == old @count
  claim every y in 0..@count {
    every x in 0..@width {
      color_in(@bytes, @width, x, y)
        == if y == row and left <= x < left + colors.size {
          colors[x - left] % 0x100_0000
        } else {
          color_in(old @bytes, @width, x, y)
        }
    }
  }

  at = row * line_size(@width) + 1 + 3 * left
  pack(colors, edit @bytes[at..at + 3 * colors.size])
}

simd fn pack(colors: [u32], edit bytes: [u8]) {
  require bytes.size == 3 * colors.size
  claim every k, color in colors { color_from(bytes, 3 * k) == color % 0x100_0000 }

  for k in 0..colors.size {
    bytes[3 * k] = u8.wrap(colors[k] >> 16)
    bytes[3 * k + 1] = u8.wrap(colors[k] >> 8)
    bytes[3 * k + 2] = u8.wrap(colors[k])
  }
}

// Lines that follow others keep their pixels, lower down.
pub proof fn lines_join(bytes: [u8], count: Size, more: Lines) {
  require are_lines(bytes, more.width, count)

  spec (width, both) = (more.width, bytes + more.bytes)
  claim are_lines(both, width, count + more.count)
  claim every row in 0..count + more.count {
    every column in 0..width {
      color_in(both, width, column, row)
        == if row < count {
          color_in(bytes, width, column, row)
        } else {
          color_in(more.bytes, width, column, row - count)
        }
    }
  }

  prove every row in 0..count + more.count {
    filter_in(both, width, row)
      == if row < count {
        filter_in(bytes, width, row)
      } else {
        filter_in(more.bytes, width, row - count)
      }
  }
}
