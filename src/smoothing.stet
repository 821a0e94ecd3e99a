// Averages the colors of each pixel's points, with a pixel in each of a block's lanes.
part proofs/smoothing

import ./block { lanes }
import ./model { blend, blue_of, green_of, red_of }

// Red and blue share a word, 16 bits apart.
pub type Sums { red_blues: [u32; lanes] = [0; lanes], greens: [u32; lanes] = [0; lanes] }

pub inline fn Sums.new() -> Sums { Sums {} }

pub inline fn Sums.add(edit self, k: Size, color: u32) {
  claim every lane in 0..lanes {
    @total(lane) == (old self).total(lane) + if lane == k { weight(color) } else { 0 }
  }

  @red_blues[k] += color & 0xff_00ff
  @greens[k] += (color >> 8) & 0xff
}

// Divides by multiplying, which is exact for the sum of up to 16 bytes.
pub inline fn Sums.means(self, count: u32) -> [u32; lanes] {
  require 1 <= count <= 16
  claim every k in 0..lanes {
    if is_total_of(@total(k), count) { result[k] == mean_of(@total(k), count) }
  }

  (half, inverse) = (count / 2, (0xffff + count) / count)
  var colors = [u32(0); lanes]
  for k in 0..lanes {
    red = (((@red_blues[k] >> 16) + half) * inverse) & 0xff_0000
    green = (((@greens[k] + half) * inverse) >> 8) & 0xff00
    colors[k] = red | green | ((((@red_blues[k] & 0xffff) + half) * inverse) >> 16)
    prove if is_total_of(@total(k), count) { colors[k] == mean_of(@total(k), count) } by {
      multiplying_divides(@red_blues[k] >> 16, count)
      multiplying_divides(@greens[k], count)
      multiplying_divides(@red_blues[k] & 0xffff, count)
      bytes_join(
        (Int(@red_blues[k] >> 16) + half) * inverse,
        (Int(@greens[k]) + half) * inverse,
        (Int(@red_blues[k] & 0xffff) + half) * inverse,
      )
    }
  }

  colors
}
