// The terms and lemmas that fast.stet's proofs use.
part of fast

spec fn column_of(spot: Spot) -> Int { Int(spot) % 0x1_0000 }
spec fn row_of(spot: Spot) -> Int { Int(spot) / 0x1_0000 }

// The spot is the top left corner of one of the panel's tiles of this size.
spec fn Panel.has_tile(self, spot: Spot, size: Int) -> Bool {
  size >= 1
    and column_of(spot) % size == 0
    and column_of(spot) + size <= @width
    and row_of(spot) % size == 0
    and row_of(spot) + size <= tile_size
}

spec fn Panel.has_place_of(self, other: Panel) -> Bool {
  @left == other.left and @top == other.top and @width == other.width
}

spec fn Panel.color(self, spot: Spot) -> u32 {
  @pixels.get(row_of(spot) * @width + column_of(spot)) else 0
}

// Returns a point's ink if it has landed or the chart has it, and otherwise `afloat`.
spec fn Painter.known_ink(self, trace: Trace) -> u32 {
  match trace {
    :landed(ink) => ink
    :adrift(point) => @chart.ink_at(point)
  }
}

// Returns the color that the painter finds for a point whose strokes have been undone, whether or
// not its chart is true.
spec fn Painter.color_after(self, trace: Trace) -> u32 {
  ink = @known_ink(trace)
  if ink == afloat { traced(@drops, trace).color(@scene.paper) } else { ink }
}

spec fn Painter.point_of(self, left: Int, top: Int, spot: Spot, number: Int) -> Point {
  point_in(@scene, left + column_of(spot), top + row_of(spot), number)
}

spec fn Painter.colors_in(self, left: Int, top: Int, spot: Spot) -> [u32] {
  claim result.size == @scene.smoothing * @scene.smoothing

  range_list(0, @scene.smoothing * @scene.smoothing)
    .map(number => @color_after(traced(@strokes, :adrift(@point_of(left, top, spot, number)))))
}

// A lane's three sums count as one number, and this is what a color adds to it.
spec fn weight(color: u32) -> Int {
  (green_of(color) << 32) + (red_of(color) << 16) + blue_of(color)
}

spec fn weight_of(colors: [u32]) -> Int { colors.sum(color => weight(color)) }

spec fn Sums.total(self, k: Int) -> Int {
  require 0 <= k < lanes

  (Int(@greens[k]) << 32) + @red_blues[k]
}

spec fn is_total_of(total: Int, count: Int) -> Bool {
  total >= 0
    and total / (1 << 32) <= 255 * count
    and total % (1 << 32) / 0x1_0000 <= 255 * count
    and total % 0x1_0000 <= 255 * count
}

spec fn mean_of(total: Int, count: Int) -> Int {
  require count >= 1

  (total % (1 << 32) / 0x1_0000 + count / 2) / count * 0x1_0000
    + (total / (1 << 32) + count / 2) / count * 0x100
    + (total % 0x1_0000 + count / 2) / count
}

proof fn weight_gives_blend(colors: [u32]) {
  require 1 <= colors.size <= 16
  claim is_total_of(weight_of(colors), colors.size)
  claim mean_of(weight_of(colors), colors.size) == blend(colors)

  spec (red, green, blue) = (
    colors.sum(color => red_of(color)),
    colors.sum(color => green_of(color)),
    colors.sum(color => blue_of(color)),
  )
  prove weight_of(colors) == (green << 32) + (red << 16) + blue
  prove 0 <= red <= 255 * colors.size
    and 0 <= green <= 255 * colors.size
    and 0 <= blue <= 255 * colors.size
}

// Returns what the doubts have yet to add to a pixel's sums.
spec fn Painter.owed(self, doubts: Doubts, pixel: Int) -> Int {
  @owed_by(doubts.points, doubts.pixels, pixel)
}

spec fn Painter.owed_by(self, points: [Point], pixels: [u32], pixel: Int) -> Int {
  point = points.last() else return 0
  owner = pixels.last() else return 0
  @owed_by(points[..points.size - 1], pixels[..pixels.size - 1], pixel)
    + if owner == pixel { weight(traced(@drops, :adrift(point)).color(@scene.paper)) } else { 0 }
}

spec fn Painter.owes_alike_outside(
  self,
  doubts: Doubts,
  others: Doubts,
  first: Int,
  end: Int,
) -> Bool {
  every pixel: Int {
    first <= pixel < end or @owed(doubts, pixel) == @owed(others, pixel)
  }
}

proof fn multiplying_divides(sum: Int, count: Int) {
  require 1 <= count <= 16, 0 <= sum <= 255 * count
  claim (sum + count / 2) * ((0xffff + count) / count) / 0x1_0000 == (sum + count / 2) / count by {
    cases count
  }

  claim 0 <= (sum + count / 2) * ((0xffff + count) / count) < 1 << 24 by { cases count }
}

proof fn bytes_join(red: Int, green: Int, blue: Int) {
  require 0 <= red < 1 << 24, 0 <= green < 1 << 24, 0 <= blue < 1 << 24
  claim (u32(red) & 0xff_0000) | ((u32(green) >> 8) & 0xff00) | (u32(blue) >> 16)
    == red / 0x1_0000 * 0x1_0000 + green / 0x1_0000 * 0x100 + blue / 0x1_0000 by bits
}
