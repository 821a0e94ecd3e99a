// Writes a PNG a few rows at a time, so that a large sheet needn't fit in memory. The image has 8
// bits each of red, green and blue, and isn't compressed.
import crc
import ./recipe { Color }

pub type Side = Int where 1 <= it < 1 << 31

const signature: [u8] = [0x89, 'P', 'N', 'G', '\r', '\n', 0x1a, '\n']
const eight_bit_rgb: [u8] = [8, 2, 0, 0, 0]
const perceptual_intent: [u8] = [0]
const unit_is_meter: [u8] = [1]
const zlib_header: [u8] = [0x78, 0x01]
const max_block_bytes = 65_535  // This is the most that one of DEFLATE's stored blocks holds.

// Passes the file to `add` in pieces. `rows_from` is given a row's number, and returns the pixels
// of that row and of as many more as it likes.
pub fn write<E>(
  width: Side,
  height: Side,
  dpi: u16,
  rows_from: fn(Size) -> List<Color>,
  add: fn([u8]) fails E,
) {
  per_meter = u32((Int(dpi) * 10_000 + 127) / 254).be_bytes()
  add(signature)
  add(chunk("IHDR", concat([u32(width).be_bytes(), u32(height).be_bytes(), eight_bit_rgb])))
  add(chunk("sRGB", perceptual_intent))
  add(chunk("pHYs", concat([per_meter, per_meter, unit_is_meter])))
  add(chunk("IDAT", zlib_header))

  var checksum = Adler {}, top: Size = 0
  while top < height {
    pixels = rows_from(top)
    row_count = pixels.size / width
    if pixels.size % width != 0 or not 1 <= row_count <= height - top {
      panic("the pixels aren't whole rows of the image")
    }

    for block in scanlines(pixels, width).chunks(max_block_bytes) {
      checksum.add(block)
      add(chunk("IDAT", concat([block_header(u16(block.size), is_last: false), block])))
    }

    top += row_count
  }

  add(chunk("IDAT", concat([block_header(0, is_last: true), checksum.bytes()])))
  add(chunk("IEND", []))
}

// Each line starts with a zero, which says that it isn't filtered.
fn scanlines(pixels: [Color], width: Side) -> List<u8> {
  line_size = 1 + 3 * width
  var lines = List.filled(pixels.size / width * line_size, u8(0))
  lines.parallel_chunks(line_size, (start, edit line) => {
    first = start / line_size * width
    for column, color in pixels[first..first + width] {
      line[1 + 3 * column..4 + 3 * column].copy_from(color.be_bytes()[1..])
    }
  })

  lines
}

fn block_header(size: u16, is_last: Bool) -> List<u8> {
  concat([[u8(Int(is_last))], size.le_bytes(), (~size).le_bytes()])
}

fn chunk(kind: Str, contents: [u8]) -> List<u8> {
  checksum = crc.crc32(crc.crc32(0, kind), contents)
  concat([u32(contents.size).be_bytes(), kind, contents, checksum.be_bytes()])
}

// The Adler-32 checksum that ends a zlib stream (RFC 1950).
type Adler { low: u16 = 1, high: u16 = 0 }

const adler_modulus = 65_521

fn Adler.add(edit self, block: [u8]) {
  require block.size <= max_block_bytes  // So the sums can't overflow before they're reduced.

  var low = Int(@low), high = Int(@high)
  for byte in block {
    low += byte
    high += low
  }

  @low = u16(low % adler_modulus)
  @high = u16(high % adler_modulus)
}

fn Adler.bytes(self) -> List<u8> { concat([@high.be_bytes(), @low.be_bytes()]) }
