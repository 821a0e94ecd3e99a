// The Adler-32 checksum that ends a zlib stream (RFC 1950), in parts that any core can work out.

const modulus = 65_521

// Returns the checksum of a whole stream.
pub spec fn checksum_of(bytes: [u8]) -> [u8] {
  u16((bytes.size + sum_of_sums(bytes)) % modulus).be_bytes()
    + u16((1 + bytes.sum()) % modulus).be_bytes()
}

// Adds up what the sum of the bytes was after each one.
spec fn sum_of_sums(bytes: [u8]) -> Int {
  claim result >= 0

  if bytes.is_empty() { 0 } else { sum_of_sums(bytes[..bytes.size - 1]) + bytes.sum() }
}

pub type Sums { low: u16 = 0, high: u16 = 0 }

pub spec fn Sums.are_of(self, bytes: [u8]) -> Bool {
  opaque

  @low == bytes.sum() % modulus and @high == sum_of_sums(bytes) % modulus
}

pub fn Sums.new() -> Sums {
  claim result.are_of([])

  Sums {}
}

fn Sums.reduced(low: Int, high: Int) -> Sums {
  Sums { low: u16(low % modulus), high: u16(high % modulus) }
}

// Returns the sums once `size` more bytes, whose own sums are `more`, have followed.
pub fn Sums.then(self, more: Sums, size: Size) -> Sums {
  Sums.reduced(Int(@low) + more.low, Int(@high) + more.high + size % modulus * @low)
}

pub proof fn sums_join(sums: Sums, bytes: [u8], more: Sums, later: [u8], size: Size) {
  require sums.are_of(bytes), more.are_of(later), later.size == size
  claim sums.then(more, size).are_of(bytes + later)

  sums_of_sums_join(bytes, later)
}

// Returns the checksum of a stream of this size that has these sums. Its `low` starts at 1.
pub fn Sums.checksum(self, size: Size, bytes: ProofOnly<List<u8>>) -> List<u8> {
  proved require @are_of(bytes) and bytes.size == size
  claim result == checksum_of(bytes)

  whole = Sums { low: 1 }.then(self, size)
  concat([whole.high.be_bytes(), whole.low.be_bytes()])
}

const lanes = 64

// After this many bytes each, the lanes' sums are under 255 * 4096 * 4097 / 2, and so fit a u32.
const max_rows = 4096

pub simd fn Sums.of(bytes: [u8]) -> Sums {
  claim result.are_of(bytes)

  var sums = Sums.new()
  for number in 0..bytes.size.ceil_div(lanes * max_rows) {
    part = bytes.chunk_up_to(number, lanes * max_rows)
    more = Sums.of_part(part)
    proof sums_join(sums, bytes[..number * lanes * max_rows], more, part, part.size)
    sums = sums.then(more, part.size)
  }

  sums
}

// Each lane sums every 64th byte.
inline fn Sums.of_part(part: [u8]) -> Sums {
  proved require part.size <= lanes * max_rows
  claim result.are_of(part)

  row_count = part.size / lanes
  var lows = [u32(0); lanes], highs = [u32(0); lanes]
  for row in 0..row_count {
    invariant every k in 0..lanes { lows[k] <= 255 * row and highs[k] <= 255 * max_rows * row }
    invariant lows.sum() == part[..row * lanes].sum()
    invariant high_of(lows, highs, lanes) == sum_of_sums(part[..row * lanes])

    spec (old_lows, old_highs, bytes) = (lows, highs, part[row * lanes..(row + 1) * lanes])
    for k in 0..lanes {
      lows[k] = lows[k] +% u32(part[row * lanes + k])
      highs[k] = highs[k] +% lows[k]
    }

    proof lanes_add_a_row(old_lows, old_highs, bytes, lows, highs, lanes)
    proof sums_of_sums_join(part[..row * lanes], bytes)
  }

  var low = 0, high = 0
  for k in 0..lanes {
    invariant low == lows[..k].sum() and high == high_of(lows, highs, k)

    low += lows[k]
    high += lanes * Int(highs[k]) - k * Int(lows[k])
  }

  for at in row_count * lanes..part.size {
    invariant low == part[..at].sum() and high == sum_of_sums(part[..at])

    low += part[at]
    high += low
  }

  Sums.reduced(low, high)
}

// Returns the share of the first `count` lanes in the sum of sums.
spec fn high_of(lows: [u32; lanes], highs: [u32; lanes], count: Int) -> Int {
  require count <= lanes

  if count <= 0 { return 0 }
  high_of(lows, highs, count - 1)
    + lanes * Int(highs[count - 1])
    - (count - 1) * Int(lows[count - 1])
}

proof fn lanes_add_a_row(
  old_lows: [u32; lanes],
  old_highs: [u32; lanes],
  bytes: [u8],
  lows: [u32; lanes],
  highs: [u32; lanes],
  count: Int,
) {
  require 0 <= count <= lanes, bytes.size == lanes
  require every k in 0..lanes {
    lows[k] == old_lows[k] + bytes[k] and highs[k] == old_highs[k] + lows[k]
  }

  claim lows[..count].sum() == old_lows[..count].sum() + bytes[..count].sum()
  claim high_of(lows, highs, count)
    == high_of(old_lows, old_highs, count)
      + lanes * old_lows[..count].sum()
      + sum_of_sums(bytes[..count])
      + (lanes - count) * bytes[..count].sum()

  if count > 0 {
    lanes_add_a_row(old_lows, old_highs, bytes, lows, highs, count - 1)
  }
}

proof fn sums_of_sums_join(bytes: [u8], later: [u8]) {
  claim sum_of_sums(bytes + later)
    == sum_of_sums(bytes) + sum_of_sums(later) + later.size * bytes.sum()

  if later.size > 0 { sums_of_sums_join(bytes, later[..later.size - 1]) }
}
