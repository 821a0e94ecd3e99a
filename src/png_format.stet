// The bytes of the kind of PNG that this program writes, as the standards give them. It's for the
// claims, and isn't built. It shares no constant with png.stet.
import crc
import ./adler
import ./lines { Side }

// Returns the file whose lines are in these stored blocks, with an IDAT chunk for each.
pub spec fn file_of(width: Side, height: Side, dpi: u16, kept: Text?, blocks: [List<u8>]) -> [u8] {
  head_of(width, height, dpi, kept) + body_of(blocks) + tail_of(blocks.flat_map(block => block))
}

// A stored block has its size in 16 bits (RFC 1951, 3.2.4).
pub spec fn are_blocks(blocks: [List<u8>]) -> Bool {
  every block in blocks { block.size <= 0xffff }
}

// The image has 8 bits each of red, green and blue, in sRGB. Its resolution is in pixels per meter,
// to the nearest whole one. A recipe that's kept adds its own chunks, and changes no others.
pub spec fn head_of(width: Side, height: Side, dpi: u16, kept: Text?) -> [u8] {
  per_meter = four_bytes((2 * Int(dpi) * 10_000 + 254) / (2 * 254))
  [137, 80, 78, 71, 13, 10, 26, 10]
    + chunk_of("IHDR", four_bytes(width) + four_bytes(height) + [8, 2, 0, 0, 0])
    + chunk_of("sRGB", [0])
    + chunk_of("pHYs", per_meter + per_meter + [1])
    + (if kept is some(recipe) { pieces_of(seal_of(recipe.bytes)) } else { [] })
    + chunk_of("IDAT", [0x78, 0x01])
}

// The seal and the pieces are this program's own. Images that were saved long ago still have them.
pub spec fn seal_of(recipe: [u8]) -> [u8] {
  u64.wrap(recipe.size).be_bytes() + crc.crc32_of(0, recipe).be_bytes() + recipe
}

pub spec fn pieces_of(sealed: [u8]) -> [u8] {
  if sealed.is_empty() { return [] }
  size = min(sealed.size, 1 << 20)
  chunk_of("reCP", sealed[..size]) + pieces_of(sealed[size..])
}

pub spec fn body_of(blocks: [List<u8>]) -> [u8] {
  blocks.flat_map(block => chunk_of("IDAT", header_of(block.size, is_last: false) + block))
}

// An empty block ends the stream.
pub spec fn tail_of(lines: [u8]) -> [u8] {
  chunk_of("IDAT", header_of(0, is_last: true) + adler.checksum_of(lines)) + chunk_of("IEND", [])
}

pub spec fn header_of(size: Int, is_last: Bool) -> [u8] {
  (low, high) = (u8.wrap(size), u8.wrap(size / 256))
  [if is_last { 1 } else { 0 }, low, high, 255 - low, 255 - high]
}

pub spec fn chunk_of(kind: [u8], contents: [u8]) -> [u8] {
  four_bytes(contents.size) + kind + contents + crc.crc32_of(0, kind + contents).be_bytes()
}

pub spec fn four_bytes(number: Int) -> [u8] { u32.wrap(number).be_bytes() }
