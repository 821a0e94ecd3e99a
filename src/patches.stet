// Traces a whole square of points back through the steps at once, as a patch that's sure to hold
// each of them wherever the plain version would put it. If all of the patch lands in one color,
// its points needn't be traced one by one.
//
// A step is close to linear over a small patch. Whatever isn't linear, and whatever rounding could
// do to the points or to the patch, goes into the patch's blur.
import math { tau }
import ./block { afloat, row_lanes }
import ./formulas { Comb, Point, Ruler, Spread, Step, Twist, cosine, off_whole, roundoff, sine }

// Each point is at `center`, plus up to one `across` and one `down` either way. It may be off by as
// much as `blur` in x and in y.
pub data Patch { center: Point, across: Point, down: Point, blur: Point }

// Returns the patch for a square of points, which has `count` along each side.
pub inline fn Patch.of(column: i32, row: i32, count: F32, pitch: F32) -> Patch {
  center = Point { x: F32(column) + 0.5 * count, y: F32(row) + 0.5 * count }.scaled(pitch)
  half = 0.5 * (count - 1.0) * pitch
  Patch {
    center,
    across: Point { x: half, y: 0.0 },
    down: Point { x: 0.0, y: half },
    blur: Point { x: 0.0, y: 0.0 },
  }.rounded()
}

// Returns how far from the center a point may be, in x and in y.
pub inline fn Patch.extent(self) -> Point { @across.abs().plus(@down.abs()).plus(@blur) }

// Rounding a point, the center and the sides can set them apart by 2 roundoffs of their size, and
// reading a ruler at each of them by as much as 6 more would. The blur is rounded too.
inline fn Patch.rounded(self) -> Patch {
  size = @center.abs().plus(@across.abs()).plus(@down.abs())
  Patch { ..self, blur: @blur.scaled(1.000_01).moved(size, 9.0 * roundoff) }
}

// The mark of a patch that lies across a drop's rim.
pub const torn: u32 = afloat - 1

type Row = [F32; row_lanes]
pub data Points { xs: Row = [0.0; row_lanes], ys: Row = [0.0; row_lanes] }

pub inline fn Points.get(self, k: Size) -> Point { Point { x: @xs[k], y: @ys[k] } }

pub inline fn Points.put(edit self, k: Size, point: Point) {
  @xs[k] = point.x
  @ys[k] = point.y
}

// A patch in each lane.
pub type Patches {
  centers: Points = Points {},
  acrosses: Points = Points {},
  downs: Points = Points {},
  blurs: Points = Points {},
  pub inks: [u32; row_lanes] = [afloat; row_lanes],
}

pub inline fn Patches.new() -> Patches { Patches {} }

pub inline fn Patches.get(self, k: Size) -> Patch {
  Patch {
    center: @centers.get(k),
    across: @acrosses.get(k),
    down: @downs.get(k),
    blur: @blurs.get(k),
  }
}

pub inline fn Patches.put(edit self, k: Size, patch: Patch) {
  @centers.put(k, patch.center)
  @acrosses.put(k, patch.across)
  @downs.put(k, patch.down)
  @blurs.put(k, patch.blur)
}

// Gives each lane the patch for a square of points, as `Patch.of` does.
pub simd fn Patches.start(
  edit self,
  columns: [i32; row_lanes],
  rows: [i32; row_lanes],
  count: F32,
  pitch: F32,
) {
  for k in 0..row_lanes { @put(k, Patch.of(columns[k], rows[k], count, pitch)) }
}

// Each quarter of a patch's points is in a box. These give the boxes, for patches that have `count`
// points on a side. The quarters are numbered in reading order.
pub inline fn Patches.quarter_centers(self, number: Int, count: F32, edit centers: Points) {
  shift = 0.5 * count / (count - 1.0)
  (right, down) =
    (if number % 2 == 0 { -shift } else { shift }, if number < 2 { -shift } else { shift })
  for k in 0..row_lanes {
    centers.put(k, @centers.get(k).moved(@acrosses.get(k), right).moved(@downs.get(k), down))
  }
}

pub simd fn Patches.quarter_extents(self, count: F32, edit extents: Points) {
  share = (0.5 * count - 1.0) / (count - 1.0) + 8.0 * roundoff
  for k in 0..row_lanes {
    sides = @acrosses.get(k).abs().plus(@downs.get(k).abs())
    extents.put(k, @blurs.get(k).moved(sides, share).moved(@centers.get(k).abs(), 2.0 * roundoff))
  }
}

// A point and its patch each work out what share of `back` to move by, and each is rounded. These
// are how many roundoffs the two may be off by together, with some to spare. Rounding in the
// ruler's reading is allowed for apart from this, in `slide`.
//
// A stylus's share is at most 1. A point rounds it twice, and a patch up to four times.
const stylus_roundoffs: F32 = 8.0

// A comb's share takes about twice as many operations, but is at most 1/4.
const comb_roundoffs: F32 = 4.0

// A sway's share is a sine from a series, which is off by up to 5 roundoffs (see formulas.tests).
const sway_roundoffs: F32 = 24.0

// Undoes the steps, last first, and stops early if no patch is still afloat.
pub inline fn Patches.undo(edit self, steps: [Step]) {
  claim every k, ink in @inks {
    ink == (old @inks)[k]
      or ink >= torn
      or any step in steps { step is :spread(spread) and spread.ink == ink }
  }

  for step in reverse steps {
    match step {
      :spread(spread) => if @lift(spread) { break }
      :stylus(stylus) => @slide(stylus.widths_aside, stylus.back, stylus_roundoffs, stylus_share)
      :comb(comb) => @slide(
        comb.gaps_aside,
        comb.back_times_4,
        comb_roundoffs,
        (reading, by) => comb_share(comb, reading, by),
      )
      :sway(sway) => @slide(sway.waves_along, sway.back, sway_roundoffs, sway_share)
      :twist(twist) => for k in 0..row_lanes { @put(k, @get(k).untwisted(twist)) }
    }
  }
}

// The share of a stroke's distance that points move, over a range of its ruler's readings. It's
// within `bend` of the line that has this slope, and this value in the middle of the range.
type Share { value: F32, slope: F32, bend: F32 }

// `share_near` is given the middle of the range, and how far it goes to each side. Its value and a
// point's own share are together off by at most `share_roundoffs`.
inline fn Patches.slide(
  edit self,
  ruler: Ruler,
  back: Point,
  share_roundoffs: F32,
  share_near: fn(F32, F32) -> Share,
) {
  (gradient, steepness, distance) = (ruler.gradient(), ruler.gradient().abs(), back.abs())
  reading_slop = 8.0 * roundoff * (ruler.at_origin.abs() + 1.0)
  for k in 0..row_lanes {
    patch = @get(k)
    (across, down) = (gradient.dot(patch.across), gradient.dot(patch.down))
    spread = across.abs() + down.abs()
    blurred = steepness.x.mul_add(patch.blur.x, steepness.y.mul_add(patch.blur.y, reading_slop))
    doubt = spread.mul_add(1e-4, blurred)  // This allows for the slope being rounded.
    share = share_near(ruler.measure(patch.center), spread + doubt)
    stray = share.slope.abs().mul_add(doubt, share.bend + share_roundoffs * roundoff)
    @put(
      k,
      Patch {
        center: patch.center.moved(back, share.value),
        across: patch.across.moved(back, share.slope * across),
        down: patch.down.moved(back, share.slope * down),
        blur: patch.blur.moved(distance, stray),
      }.rounded(),
    )
  }
}

// Between tines, a stroke's curve is convex, and strays furthest from its tangent at the end of the
// range that's nearer a tine. That's the `sag`.
inline fn Share.convex(value: F32, slope: F32, sag: F32) -> Share {
  Share { value: sag.mul_add(0.5, value), slope, bend: 0.5 * sag }
}

// At a tine the curve has a corner, so this only says how low and how high it goes.
inline fn Share.or_between(self, has_tine: Bool, low: F32, high: F32) -> Share {
  Share {
    value: if has_tine { 0.5 * (high + low) } else { @value },
    slope: if has_tine { 0.0 } else { @slope },
    bend: if has_tine { 0.5 * (high - low) } else { @bend },
  }
}

inline fn stylus_share(widths: F32, by: F32) -> Share {
  value = 1.0 / (1.0 + widths.abs())
  has_tine = widths.abs() <= by
  at_end = 1.0 / (1.0 + if has_tine { widths.abs() + by } else { widths.abs() - by })
  slope = if widths < 0.0 { value * value } else { -value * value }
  Share.convex(value, slope, sag: (by * value) * (by * value) * at_end)
    .or_between(has_tine, at_end, 1.0)
}

inline fn comb_share(comb: Comb, reading: F32, by: F32) -> Share {
  (sharpness, steepest) = (comb.widths_per_gap, comb.widths_per_gap.mul_add(0.25, 1.0))
  gaps = off_whole(reading)
  (inner, outer) = (gaps.abs() - by, gaps.abs() + by)
  has_tine = outer >= 0.5
  end = if has_tine {
    if inner > 0.0 { inner } else { 0.0 }
  } else {
    outer
  }

  below = (0.25 - gaps * gaps).mul_add(sharpness, 1.0)
  end_below = (0.25 - end * end).mul_add(sharpness, 1.0)
  per_both = 1.0 / (below * end_below)  // One division serves for two.
  per_below = per_both * end_below
  curving = (gaps.abs() * (gaps.abs() + end)).mul_add(2.0 * sharpness, below)
  Share.convex(
    value: gaps * gaps * per_below,
    slope: (2.0 * steepest * gaps) * (per_below * per_below),
    sag: (steepest * by) * (by * curving) * (per_both * per_below),
  ).or_between(has_tine, end * end * per_both * below, 0.25)
}

// The second derivative is at most tau² times the sine.
inline fn sway_share(waves: F32, by: F32) -> Share {
  value = sine(waves)
  bend = 20.0 * by * by * by.mul_add(2.1, value.abs() + 0.01)
  Share { value, slope: F32(tau) * cosine(waves), bend }
}

// Returns the patch after a step that moves its center, and changes small offsets from it as
// `linear` does, give or take `stray`.
inline fn Patch.mapped(self, center: Point, stray: F32, linear: fn(Point) -> Point) -> Patch {
  blur = linear(Point { x: @blur.x, y: 0.0 }).abs().plus(linear(Point { x: 0.0, y: @blur.y }).abs())
  Patch {
    center,
    across: linear(@across),
    down: linear(@down),
    blur: blur.plus(Point { x: stray, y: stray }),
  }.rounded()
}

inline fn Patch.untwisted(self, twist: Twist) -> Patch {
  offset = @center.minus(twist.center)
  (distance, size) = (offset.length_squared().sqrt(), @extent().rough_length())
  per_distance = 1.0 / distance
  outward = offset.scaled(per_distance)
  widths = (distance - twist.radius) * twist.per_width
  share = 1.0 / widths.mul_add(widths, 1.0)
  (cos, sin) = (cosine(twist.turns_back * share), sine(twist.turns_back * share))
  full_angle = F32(tau) * twist.turns_back
  rate = -2.0 * full_angle * twist.per_width * widths * share * share  // In radians per millimeter.

  // A point's distance from the center differs by up to `spread`, and a little more as it's curved.
  spread = outward.dot(@across).abs() + outward.dot(@down).abs() + outward.abs().dot(@blur)
  rounding = spread.mul_add(1e-4, 16.0 * roundoff * (distance + size + twist.radius))
  curve = (0.5 * size * size).mul_add(per_distance, rounding)

  // The second derivative of the share is at most 2, and at most 6 times its square.
  nearest = (widths.abs() - (spread + curve) * twist.per_width).max_ignoring_nan(0.0)
  most = 1.0 / nearest.mul_add(nearest, 1.0)
  curving = (3.0 * most * most).min_ignoring_nan(1.0)
    * (full_angle.abs() * twist.per_width * twist.per_width)
  angle_error = rate.abs().mul_add(curve, curving * (spread + curve) * (spread + curve))
  angle = rate.abs().mul_add(spread, angle_error)
  stray = distance.mul_add(
    (0.5 * angle).mul_add(angle, angle_error),
    angle.mul_add(size, 2.0 * roundoff * twist.center.rough_length()),
  )
  turning_slop = most.mul_add(4e-6 * twist.turns_back.abs(), 2.5e-6)  // For the angle and its sine.

  turned = offset.scaled(cos).moved(offset.turned(), sin)
  shear = turned.turned().scaled(rate)
  @mapped(twist.center.plus(turned), (distance + size).mul_add(turning_slop, stray), side => {
    side.scaled(cos).moved(side.turned(), sin).moved(shear, outward.dot(side))
  })
}

// A distance from a drop's center is rounded by a few roundoffs of its own length, for a point and
// for its patch. So a patch counts as larger by this share of it, which is over 150 roundoffs.
const distance_slop: F32 = 1e-5

// A patch is inside or outside a drop only if its squared distance and the squared radius differ by
// a ten-thousandth. Then no rounding in `Spread.covers` can put one of its points across the rim.
// This also keeps `f_squared`, the difference of those squares, from being rounded too high.
const rim_clearance: F32 = 0.9999

// A curve strays from its tangent by at most half its second derivative, times the square of the
// distance along it. This is that half, and 2% more for rounding in the bound itself.
const half_and_slop: F32 = 0.51

// Takes a drop off the bath, and returns whether no patch is still afloat. Undoing it brings a
// point in to some distance f, and has a second derivative of at most r² / f³.
inline fn Patches.lift(edit self, spread: Spread) -> Bool {
  claim every k, ink in @inks { ink == (old @inks)[k] or ink >= torn or ink == spread.ink }

  var still_afloat: u32 = 0
  for k in 0..row_lanes {
    patch = @get(k)
    offset = patch.center.minus(spread.center)
    distance = offset.length_squared().sqrt()
    size = distance.mul_add(distance_slop, patch.extent().rough_length())
    (near, far) = (distance - size, distance + size)
    f_squared = (rim_clearance * near).mul_add(near.abs(), -spread.radius_squared)
    fate = if far * far < rim_clearance * spread.radius_squared {
      spread.ink
    } else if f_squared > 0.0 {
      afloat
    } else {
      torn
    }

    @inks[k] = if @inks[k] == afloat { fate } else { @inks[k] }
    still_afloat |= if @inks[k] == afloat { 1 } else { 0 }

    ratio = spread.radius_squared / offset.length_squared()
    scale = (1.0 - ratio).sqrt()
    pull = offset.scaled(ratio / (scale * offset.length_squared()))
    bend = half_and_slop * spread.radius_squared * size * size / f_squared

    // A point is also moved by its carry, which the patch doesn't follow. `Speck.kept_carry` keeps
    // that to a roundoff of the point's position.
    largest_carry = roundoff * (patch.center.rough_length() + size)

    // f² is rounded by several roundoffs of far², for a point and for the center. Near the rim that
    // counts for more, since its effect on f is divided by f.
    stray = (16.0 * roundoff * far).mul_add(far, bend) / f_squared.sqrt() + largest_carry
    @put(k, patch.mapped(spread.center.moved(offset, scale), stray, side => {
      side.scaled(scale).moved(pull, offset.dot(side))
    }))
  }

  still_afloat == 0
}
