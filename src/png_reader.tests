// Reads back the kind of PNG that this program writes, and checks every size and checksum in it.
import crc

pub data Image { width: Int, height: Int, pixels_per_meter: Int, pixels: List<u32> }

pub fn read_png(file: [u8]) -> Image {
  expect file[..8] == [137, 80, 78, 71, 13, 10, 26, 10]
  chunks = read_chunks(file[8..])
  expect chunks[0].0 == "IHDR" and chunks[chunks.size - 1].0 == "IEND"

  header = contents_of(chunks, "IHDR")
  (width, height) = (Int(header.load_be32(0)), Int(header.load_be32(4)))
  expect header[8..] == [8, 2, 0, 0, 0]
  resolution = contents_of(chunks, "pHYs")
  expect resolution[..4] == resolution[4..8] and resolution[8..] == [1]

  lines = inflate_stored(contents_of(chunks, "IDAT"))
  expect lines.size == height * (1 + 3 * width)
  var pixels = List<u32>()
  for line in lines.chunks(1 + 3 * width) {
    expect line[0] == 0
    for rgb in line[1..].chunks(3) {
      pixels.push(u32(rgb[0]) * 65536 + u32(rgb[1]) * 256 + rgb[2])
    }
  }

  Image { width, height, pixels_per_meter: resolution.load_be32(0), pixels }
}

// Returns what's left of the file if a viewer skips the chunks that it may, and doesn't know.
pub fn without_private_chunks(file: [u8]) -> List<u8> {
  var rest = copy file[..8], at = 8
  for (kind, contents) in read_chunks(file[8..]) {
    end = at + 12 + contents.size
    if kind[..2] != kind[..2].lower_ascii() { rest.extend(file[at..end]) }
    at = end
  }

  rest
}

fn read_chunks(bytes: [u8]) -> List<(Text, List<u8>)> {
  var chunks = List<(Text, List<u8>)>(), at = 0
  while at < bytes.size {
    end = at + 8 + bytes.load_be32(at)
    expect bytes.load_be32(end) == crc.crc32(0, bytes[at + 4..end])
    chunks.push((bytes[at + 4..at + 8].utf8_lossy(), copy bytes[at + 8..end]))
    at = end + 4
  }

  chunks
}

fn contents_of(chunks: [(Text, List<u8>)], kind: Str) -> List<u8> {
  chunks.filter(chunk => chunk.0 == kind).flat_map(chunk => chunk.1)
}

fn inflate_stored(stream: [u8]) -> List<u8> {
  expect stream[0] == 0x78 and stream.load_be16(0) % 31 == 0
  var bytes = List<u8>(), at = 2, is_last = false
  while not is_last {
    expect stream[at] <= 1
    is_last = stream[at] == 1
    size = Int(stream.load_le16(at + 1))
    expect size + stream.load_le16(at + 3) == 0xffff
    bytes.extend(stream[at + 5..at + 5 + size])
    at += 5 + size
  }

  var low = 1, high = 0
  for byte in bytes {
    low = (low + byte) % 65_521
    high = (high + low) % 65_521
  }

  expect stream.size == at + 4 and stream.load_be32(at) == high * 65_536 + low
  bytes
}
