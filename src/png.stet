// Writes a PNG a band of rows at a time, so that a large sheet needn't fit in memory. The image has
// 8 bits each of red, green and blue, and isn't compressed.
import crc
import ./adler { Sums }
import ./keeping
import ./lines { Lines, Side, are_lines, line_size, lines_join }
import ./png_format {
  are_blocks, body_of, chunk_of, file_of, four_bytes, head_of, header_of, pieces_of,
}

pub const signature: [u8] = [0x89, 'P', 'N', 'G', '\r', '\n', 0x1a, '\n']
const eight_bit_rgb: [u8] = [8, 2, 0, 0, 0]
const perceptual_intent: [u8] = [0]
const unit_is_meter: [u8] = [1]
const zlib_header: [u8] = [0x78, 0x01]
const max_block_bytes = 65_535  // This is the most that one of DEFLATE's stored blocks holds.

// Some rows of an image, with their share of its checksum. Any core can make one.
pub type Band { pub readonly lines: Lines, sums: Sums }
  claim @sums.are_of(@lines.bytes)

pub fn Band.of(take lines: Lines) -> Band {
  claim result.lines == old lines

  Band { sums: Sums.of(lines.bytes), lines }
}

// Turns bands into a file, which it passes to `add` in pieces. Each stored block is a chunk.
pub type Encoder {
  pub readonly width: Side,
  pub readonly height: Side,
  pub readonly dpi: u16,
  pub readonly kept: ProofOnly<Text?>,  // The recipe that's in the file, if any.
  pub readonly row_count: Size = 0,
  pub readonly is_open: Bool = true,  // It's not once it has finished, or `add` has failed.
  pub readonly lines: ProofOnly<List<u8>> = proof_only([]),  // Those of all the bands so far.
  sums: Sums,
  stream: Stream,
}
  claim if @is_open {
    are_lines(@lines, @width, @row_count)
      and @sums.are_of(@lines)
      and @stream.total == @height * line_size(@width)
      and @stream.holds(head_of(@width, @height, @dpi, @kept), @lines)
  }

// All that has been passed to `add` is a whole PNG, with nothing before or after it, that has
// `lines`.
pub spec fn Encoder.has_sent_png(self) -> Bool {
  @stream.output.sent == file_of(@width, @height, @dpi, @kept, @stream.blocks)
    and are_blocks(@stream.blocks)
    and @stream.blocks.flat_map(block => block) == @lines
    and are_lines(@lines, @width, @height)
}

pub spec fn Encoder.is_for(self, width: Int, height: Int, dpi: Int, kept: Text?) -> Bool {
  @width == width and @height == height and @dpi == dpi and @kept == kept
}

// Where the blocks end makes no difference to the image. They end where they always have, so that a
// recipe goes on giving the very same file.
fn rows_in_run(width: Side) -> Int { (1 << 21).ceil_div(width).round_up(64) }

pub fn Encoder.start<E>(
  width: Side,
  height: Side,
  dpi: u16,
  kept: Text?,
  add: fn([u8]) fails E,
) -> Encoder {
  claim if succeeds {
    result.is_for(width, height, dpi, kept) and result.row_count == 0
  }

  per_meter = u32((Int(dpi) * 10_000 + 127) / 254).be_bytes()
  var output = Output {}
  output.send(signature, add)
  output.send(
    chunk("IHDR", concat([u32(width).be_bytes(), u32(height).be_bytes(), eight_bit_rgb])),
    add,
  )
  output.send(chunk("sRGB", perceptual_intent), add)
  output.send(chunk("pHYs", concat([per_meter, per_meter, unit_is_meter])), add)
  if kept is some(recipe) { output.send_pieces(keeping.seal(recipe), add) }
  output.send(chunk("IDAT", zlib_header), add)
  (run_size, total) = (rows_in_run(width) * line_size(width), height * line_size(width))
  stream = Stream { run_size, total, output }
  Encoder { width, height, dpi, kept: proof_only(kept), sums: Sums.new(), stream }
}

pub fn Encoder.add<E>(edit self, band: Band, add: fn([u8]) fails E) {
  require @is_open, band.lines.width == @width, @row_count + band.lines.count <= @height
  claim @is_for(old @width, old @height, old @dpi, old @kept)
  claim if succeeds {
    @lines == old @lines + band.lines.bytes and @row_count == old @row_count + band.lines.count
  } else {
    not @is_open
  }

  bytes = band.lines.bytes[..]
  spec head = head_of(@width, @height, @dpi, @kept)
  @is_open = false
  var at: Size = 0
  while at < bytes.size {
    // The stream has the earlier bands, and this much of the new one.
    invariant at <= bytes.size and @stream.holds(head, @lines + bytes[..at])

    at += @stream.add_some(bytes[at..], proof_only(head), proof_only(@lines + bytes[..at]), add)
  }

  proof adler.sums_join(@sums, @lines, band.sums, bytes, bytes.size)
  proof lines_join(@lines, @row_count, band.lines)
  @sums = @sums.then(band.sums, bytes.size)
  @lines = proof_only(@lines + bytes)
  @row_count += band.lines.count
  @is_open = true
}

pub fn Encoder.finish<E>(edit self, add: fn([u8]) fails E) {
  require @is_open, @row_count == @height
  claim @is_for(old @width, old @height, old @dpi, old @kept) and @lines == old @lines
  claim if succeeds { @has_sent_png() }

  @is_open = false
  checksum = @sums.checksum(@stream.total, @lines)
  @stream.output.send(chunk("IDAT", concat([block_header(0, is_last: true), checksum])), add)
  @stream.output.send(chunk("IEND", []), add)
}

// Remembers the bytes that have gone out, for the claims. Only `send` may call an `add`.
type Output { sent: ProofOnly<List<u8>> = proof_only([]) }

fn Output.send<E>(edit self, piece: [u8], add: fn([u8]) fails E) {
  claim if succeeds { @sent == old @sent + piece }

  add(piece)
  @sent = proof_only(@sent + piece)
}

fn Output.send_pieces<E>(edit self, sealed: [u8], add: fn([u8]) fails E) {
  claim if succeeds { @sent == old @sent + pieces_of(sealed) }

  var rest = sealed
  while not rest.is_empty() {
    invariant @sent + pieces_of(rest) == old @sent + pieces_of(sealed)

    piece = rest.first_items(keeping.max_piece_bytes)
    @send(chunk(keeping.chunk_kind, piece), add)
    rest = rest[piece.size..]
  }
}

// Divides the lines into blocks, as they come.
type Stream {
  run_size: Size,  // A new block starts after each run of this many bytes.
  total: Size,     // The bytes in all of the lines.
  written: Size = 0,
  block_end: Size = 0,
  block_crc: u32 = 0,
  output: Output,
  blocks: ProofOnly<List<List<u8>>> = proof_only([]),  // Those that are whole.
  partial: ProofOnly<List<u8>> = proof_only([]),       // What the next one has so far.
}

// The head has been sent, and then these lines in blocks, of which the last may be unfinished.
spec fn Stream.holds(self, head: [u8], lines: [u8]) -> Bool {
  size = @partial.size + @block_end - @written
  so_far = "IDAT".bytes + header_of(size, is_last: false) + @partial
  lines.size == @written <= @block_end <= @total
    and lines == @blocks.flat_map(block => block) + @partial
    and are_blocks(@blocks)
    and if @written == @block_end {
      @partial.is_empty() and @output.sent == head + body_of(@blocks)
    } else {
      size <= 0xffff
        and @output.sent == head + body_of(@blocks) + four_bytes(5 + size) + so_far
        and @block_crc == crc.crc32_of(0, so_far)
    }
}

// Sends as many of the bytes as fit in a block, and returns how many that was.
fn Stream.add_some<E>(
  edit self,
  bytes: [u8],
  head: ProofOnly<List<u8>>,
  lines: ProofOnly<List<u8>>,
  add: fn([u8]) fails E,
) -> Size {
  proved require @holds(head, lines), 1 <= bytes.size <= @total - @written
  claim @total == old @total
  claim if succeeds {
    1 <= result <= bytes.size and @holds(head, lines + bytes[..result])
  }

  if @written == @block_end {
    size = min(max_block_bytes, min(@total - @written, @run_size - @written % @run_size))
    header = block_header(u16(size), is_last: false)
    opening = concat([u32(header.size + size).be_bytes(), "IDAT", header])
    @output.send(opening, add)
    @block_end += size
    @block_crc = crc.crc32(0, opening[4..])
  }

  prove @written < @block_end and @holds(head, lines)
  piece = bytes.first_items(@block_end - @written)
  @block_crc = crc.crc32(@block_crc, piece)
  @written += piece.size
  @partial = proof_only(@partial + piece)
  @output.send(piece, add)
  if @written == @block_end {
    @output.send(@block_crc.be_bytes(), add)
    (@blocks, @partial) = (proof_only(@blocks + [@partial]), proof_only([]))
  }

  piece.size
}

fn block_header(size: u16, is_last: Bool) -> List<u8> {
  claim result == header_of(size, is_last)

  concat([[u8(Int(is_last))], size.le_bytes(), (~size).le_bytes()])
}

fn chunk(kind: Str, contents: [u8]) -> List<u8> {
  claim result == chunk_of(kind, contents)

  checksum = crc.crc32(crc.crc32(0, kind), contents)
  concat([u32(contents.size).be_bytes(), kind, contents, checksum.be_bytes()])
}
