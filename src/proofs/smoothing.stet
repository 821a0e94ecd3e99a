// The terms and lemmas that the claims about sums use.
part of smoothing

// A lane's three sums count as one number, and this is what a color adds to it.
pub spec fn weight(color: u32) -> Int {
  (green_of(color) << 32) + (red_of(color) << 16) + blue_of(color)
}

pub spec fn weight_of(colors: [u32]) -> Int { colors.sum(color => weight(color)) }

pub spec fn Sums.total(self, k: Int) -> Int {
  require 0 <= k < lanes

  (Int(@greens[k]) << 32) + @red_blues[k]
}

pub spec fn is_total_of(total: Int, count: Int) -> Bool {
  total >= 0
    and total / (1 << 32) <= 255 * count
    and total % (1 << 32) / 0x1_0000 <= 255 * count
    and total % 0x1_0000 <= 255 * count
}

pub spec fn mean_of(total: Int, count: Int) -> Int {
  require count >= 1

  (total % (1 << 32) / 0x1_0000 + count / 2) / count * 0x1_0000
    + (total / (1 << 32) + count / 2) / count * 0x100
    + (total % 0x1_0000 + count / 2) / count
}

pub proof fn weight_gives_blend(colors: [u32]) {
  require 1 <= colors.size <= 16
  claim is_total_of(weight_of(colors), colors.size)
  claim mean_of(weight_of(colors), colors.size) == blend(colors)

  spec (red, green, blue) = (
    colors.sum(color => red_of(color)),
    colors.sum(color => green_of(color)),
    colors.sum(color => blue_of(color)),
  )
  prove weight_of(colors) == (green << 32) + (red << 16) + blue
  prove 0 <= red <= 255 * colors.size
    and 0 <= green <= 255 * colors.size
    and 0 <= blue <= 255 * colors.size
}

proof fn multiplying_divides(sum: Int, count: Int) {
  require 1 <= count <= 16, 0 <= sum <= 255 * count
  claim (sum + count / 2) * ((0xffff + count) / count) / 0x1_0000 == (sum + count / 2) / count by {
    cases count
  }

  claim 0 <= (sum + count / 2) * ((0xffff + count) / count) < 1 << 24
}

proof fn bytes_join(red: Int, green: Int, blue: Int) {
  require 0 <= red < 1 << 24, 0 <= green < 1 << 24, 0 <= blue < 1 << 24
  claim (u32(red) & 0xff_0000) | ((u32(green) >> 8) & 0xff00) | (u32(blue) >> 16)
    == red / 0x1_0000 * 0x1_0000 + green / 0x1_0000 * 0x100 + blue / 0x1_0000 by bits
}
