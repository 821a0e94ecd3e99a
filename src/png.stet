// Writes a PNG a band of rows at a time, so that a large sheet needn't fit in memory. The image has
// 8 bits each of red, green and blue, and isn't compressed.
import crc
import ./adler { Sums }
import ./lines { Lines, Side, line_size }

const signature: [u8] = [0x89, 'P', 'N', 'G', '\r', '\n', 0x1a, '\n']
const eight_bit_rgb: [u8] = [8, 2, 0, 0, 0]
const perceptual_intent: [u8] = [0]
const unit_is_meter: [u8] = [1]
const zlib_header: [u8] = [0x78, 0x01]
const max_block_bytes = 65_535  // This is the most that one of DEFLATE's stored blocks holds.

// Some rows of an image, with their share of its checksum. Any core can make one.
pub type Band { pub readonly lines: Lines, sums: Sums }

pub fn Band.of(take lines: Lines) -> Band { Band { sums: Sums.of(lines.bytes), lines } }

// Turns bands into a file, which it passes to `add` in pieces. Each stored block is a chunk.
pub type Encoder {
  run_size: Size,  // A new block starts after each run of this many bytes.
  total: Size,     // The bytes in all of the lines.
  written: Size = 0,
  block_end: Size = 0,
  block_crc: u32 = 0,
  sums: Sums = Sums.new(),
}

// Where the blocks end makes no difference to the image. They end where they always have, so that a
// recipe goes on giving the very same file.
fn rows_in_run(width: Side) -> Int { (1 << 21).ceil_div(width).round_up(64) }

pub fn Encoder.start<E>(width: Side, height: Side, dpi: u16, add: fn([u8]) fails E) -> Encoder {
  per_meter = u32((Int(dpi) * 10_000 + 127) / 254).be_bytes()
  add(signature)
  add(chunk("IHDR", concat([u32(width).be_bytes(), u32(height).be_bytes(), eight_bit_rgb])))
  add(chunk("sRGB", perceptual_intent))
  add(chunk("pHYs", concat([per_meter, per_meter, unit_is_meter])))
  add(chunk("IDAT", zlib_header))
  Encoder { run_size: rows_in_run(width) * line_size(width), total: height * line_size(width) }
}

pub fn Encoder.add<E>(edit self, band: Band, add: fn([u8]) fails E) {
  if band.lines.bytes.size > @total - @written { panic("the image has no room for these rows") }
  @sums = @sums.then(band.sums, band.lines.bytes.size)
  var rest = band.lines.bytes[..]
  while not rest.is_empty() {
    if @written == @block_end {
      size = min(max_block_bytes, min(@total - @written, @run_size - @written % @run_size))
      header = block_header(u16(size), is_last: false)
      opening = concat([u32(header.size + size).be_bytes(), "IDAT", header])
      add(opening)
      @block_end += size
      @block_crc = crc.crc32(0, opening[4..])
    }

    piece = rest.first_items(@block_end - @written)
    rest = rest[piece.size..]
    @block_crc = crc.crc32(@block_crc, piece)
    @written += piece.size
    add(piece)
    if @written == @block_end { add(@block_crc.be_bytes()) }
  }
}

pub fn Encoder.finish<E>(self, add: fn([u8]) fails E) {
  if @written < @total { panic("the image lacks some rows") }
  add(chunk("IDAT", concat([block_header(0, is_last: true), @sums.checksum(@total)])))
  add(chunk("IEND", []))
}

fn block_header(size: u16, is_last: Bool) -> List<u8> {
  concat([[u8(Int(is_last))], size.le_bytes(), (~size).le_bytes()])
}

fn chunk(kind: Str, contents: [u8]) -> List<u8> {
  checksum = crc.crc32(crc.crc32(0, kind), contents)
  concat([u32(contents.size).be_bytes(), kind, contents, checksum.be_bytes()])
}
