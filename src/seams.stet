// Finds the seams between colors in a bath that has only had drops, as thin rectangles.
//
// Away from the rectangles, neighboring points trace back to the same color, rounding and all.
// That's so before the first drop, and each drop keeps it so: its rim gets rectangles, and those
// that were there are pushed aside as the ink is. Each then grows by as much as the push could have
// bent it, and by as much as rounding could move a point that's traced back through the drop. A
// point's place here includes its carry.
//
// Over hundreds of drops, seams crowd together and overlap, and then each is divided again and
// again. So from time to time, those that overlap are joined.
import masks
import math { pi }
import parallel
import cpu/simd512
import ./formulas { Point, Spread, roundoff }

// A rectangle. `along` goes from its center to the middle of one end. `area` is a quarter of the
// whole, and is kept in place of a width because a drop leaves areas as they are.
pub data Seam { center: Point, along: Point, area: F32 }

pub fn Seam.half_length(self) -> F32 { @along.length_squared().sqrt() }
pub fn Seam.half_width(self) -> F32 { @area / @half_length() }

// The rims are dealt out into this many groups, which the cores share.
const group_count = 16

// Bounds the memory. A bath with more seams than this is all but covered by them.
const max_group_size = 1 << 19

// The seams of the first `done` drops. A seam strays about `tolerance` from its curve.
pub type Search { drops: List<Spread>, tolerance: F32, groups: List<Seams>, done: Size = 0 }

// The budget is for all of the drops, and counts pushes of one seam by one drop.
pub fn Search.new(take drops: List<Spread>, tolerance: F32, budget: Int) -> Search {
  groups = List.filled(group_count, Seams { budget: budget / group_count })
  Search { drops, tolerance, groups }
}

// Goes on through the drops before `end`, and returns what `keep` makes of each group of seams.
// Returns none if it's over budget, and then the search is of no more use.
pub fn Search.go_to<T: Owned>(edit self, end: Size, keep: pure fn([Seam]) -> T) -> List<T>? {
  require @done <= end <= @drops.size

  (drops, start, tolerance) = (@drops[..], @done, @tolerance)
  bounds = List.filled_by(group_count + 1, group => group)
  groups = parallel.map_parts(edit @groups, bounds, (group, edit own) => {
    own[0].follow_rims(drops, start, end, group, tolerance).map(seams => keep(seams))
  })

  @done = end
  var found = List<T>()
  for group in take groups { found.push(try group) }
  found
}

// A group's seams are joined when they've grown by half, and by this many more.
const min_crowd = 2048

// Trying to join a seam takes about as long as this many pushes.
const pushes_per_join = 128

fn Seams.follow_rims(
  edit self,
  drops: [Spread],
  start: Size,
  end: Size,
  group: Int,
  tolerance: F32,
) -> List<Seam>? {
  for index in start..end {
    splash = Splash.of(drops[index], tolerance)
    @push_aside(splash)
    if index % group_count == group { @add_rim(splash) }

    later = drops.size - 1 - index
    if @count > min_crowd + @last_joined * 3 / 2 and later > pushes_per_join {
      @join_overlaps(tolerance)
    }

    // This gives up early, if the seams so far and as many for each later drop would be too many.
    expected = F64(@count) * F64(later) * (1.0 + 0.5 * F64(later) / F64(index + group_count))
    if @is_spent() or expected > F64(@budget) { return none }
  }

  List.filled_by(@count, i => @get(i))
}

// A drop tears the ink at its center open into a ring. So a seam that's wholly within `core` of the
// center is dropped, and the rim's own seams are made wide enough to cover where it goes.
type Splash { center: Point, radius_squared: F32, radius: F32, core: F32, tolerance: F32 }

// Rounding has to be under 1% of the core, and dividing a seam can't make it finer than rounding.
fn Splash.of(drop: Spread, wanted_tolerance: F32) -> Splash {
  radius = drop.radius_squared.sqrt()
  tolerance = max(wanted_tolerance, 32.0 * roundoff * drop.center.rough_length())
  Splash {
    center: drop.center,
    radius_squared: drop.radius_squared,
    radius,
    core: max((2.0 * radius * tolerance).sqrt(), 8.0 * tolerance),
    tolerance,
  }
}

const lanes = 32
type Row = [F32; lanes]
type Bundle { xs: Row, ys: Row, along_xs: Row, along_ys: Row, areas: Row }

const blank: Row = [1.0; lanes]
const blank_bundle = Bundle { xs: blank, ys: blank, along_xs: blank, along_ys: blank, areas: blank }

inline fn Bundle.get(self, k: Size) -> Seam {
  Seam {
    center: Point { x: @xs[k], y: @ys[k] },
    along: Point { x: @along_xs[k], y: @along_ys[k] },
    area: @areas[k],
  }
}

inline fn Bundle.put(edit self, k: Size, seam: Seam) {
  @xs[k] = seam.center.x
  @ys[k] = seam.center.y
  @along_xs[k] = seam.along.x
  @along_ys[k] = seam.along.y
  @areas[k] = seam.area
}

type Seams {
  bundles: List<Bundle> = [],
  count: Size = 0,
  last_joined: Size = 0,  // This is how many were left when they were last joined.
  budget: Int,
}

fn Seams.is_spent(self) -> Bool { @budget < 0 or @count > max_group_size }
fn Seams.get(self, i: Size) -> Seam { @bundles[i / lanes].get(i % lanes) }
fn Seams.put(edit self, i: Size, seam: Seam) { @bundles[i / lanes].put(i % lanes, seam) }

fn Seams.add(edit self, seam: Seam) {
  if @count == @bundles.size * lanes { @bundles.push(blank_bundle) }
  @put(@count, seam)
  @count += 1
}

// Covers the ring from the rim out to where the core's edge goes, a sector at a time.
fn Seams.add_rim(edit self, splash: Splash) {
  radius = F64(splash.radius)
  slop = F64(roundoff) * (20.0 * radius + 4.0 * F64(splash.center.rough_length() + splash.core))
  sectors = (pi * (radius / F64(2.0 * splash.tolerance)).sqrt()).to_int_clamped(8, max_group_size)
  (half_cos, half_sin) = ((pi / F64(sectors)).cos(), (pi / F64(sectors)).sin())
  (turn_cos, turn_sin) = (1.0 - 2.0 * half_sin * half_sin, 2.0 * half_sin * half_cos)
  (inner, outer) = (radius * half_cos - slop, radius.hypot(F64(splash.core)) + slop)
  (middle, half_length) = ((inner + outer) / 2.0, outer * half_sin + slop)

  var cos = 1.0, sin = 0.0
  for _ in 0..sectors {
    @add(Seam {
      center: Point {
        x: F32(F64(splash.center.x) + middle * cos),
        y: F32(F64(splash.center.y) + middle * sin),
      },
      along: Point { x: F32(-half_length * sin), y: F32(half_length * cos) },
      area: F32(half_length * (outer - middle)),
    })

    (cos, sin) = (cos * turn_cos - sin * turn_sin, sin * turn_cos + cos * turn_sin)
  }

  @budget -= sectors
}

// Pushes every seam, first dividing those that the drop would bend too far.
simd fn Seams.push_aside(edit self, splash: Splash) {
  simd512.enable()
  var first: Size = 0
  while first < @count and not @is_spent() {
    before = @bundles[first / lanes]
    var after = blank_bundle, misfits = [u32(0); lanes]
    for k in 0..lanes {
      (seam, fits) = before.get(k).pushed(splash)
      after.put(k, seam)
      misfits[k] = if fits { 0 } else { 1 }
    }

    in_use = (u64(1) << min(@count - first, lanes)) - 1
    to_divide = u64(masks.bitmask_x32(k => misfits[k] != 0)) & in_use
    @budget -= lanes
    if to_divide == 0 {
      @bundles[first / lanes] = after
      first += lanes
    } else {
      @divide(first, to_divide, splash)
    }
  }
}

// The new seams go at the end, where they're still to be pushed.
fn Seams.divide(edit self, first: Size, mask: u64, splash: Splash) {
  var left = mask
  while left != 0 {
    lane = left.bit_width() - 1  // Going downward, a removal can't move one that's still to do.
    left ^= u64(1) << lane
    seam = @get(first + lane)
    (length, width) = (seam.half_length(), seam.half_width())
    slop = roundoff * (seam.center.rough_length() + 16.0 * (length + width))
    if seam.center.distance_squared(splash.center).sqrt() + length + width <= 0.9 * splash.core {
      @count -= 1
      @put(first + lane, @get(@count))
    } else if width > 1.5 * length {
      along = seam.along.turned().scaled((width + slop) / length)
      @put(first + lane, Seam { ..seam, along, area: (width + slop) * (length + slop) })
    } else {
      along = seam.along.scaled(0.5 + slop / length)
      area = (0.5 * length + slop) * (width + slop)
      @put(first + lane, Seam { center: seam.center.moved(seam.along, -0.5), along, area })
      @add(Seam { center: seam.center.moved(seam.along, 0.5), along, area })
    }
  }
}

// Sorts the seams into squares, and joins each to one of the last few in its square if that covers
// little more than they did apart.
fn Seams.join_overlaps(edit self, tolerance: F32) {
  per_square = 1.0 / (64.0 * tolerance)
  var placed = List.filled_by(@count, i => (square_of(@get(i).center.scaled(per_square)), @get(i)))
  placed.sort_by_int(((square, _)) => square)
  @budget -= pushes_per_join * @count
  @count = 0

  var first = 0
  for i, (square, seam) in placed {
    if i > 0 and square != placed[i - 1].0 { first = @count }
    @join_or_add(seam, max(first, @count - 16))
  }

  @last_joined = @count
}

fn square_of(point: Point) -> Int {
  (point.y.floor().to_int_clamped(-(1 << 24), 1 << 24) << 26)
    + point.x.floor().to_int_clamped(-(1 << 24), 1 << 24)
}

fn Seams.join_or_add(edit self, seam: Seam, first: Size) {
  for i in first..@count {
    kept = @get(i)
    (larger, smaller) = if kept.area > seam.area { (kept, seam) } else { (seam, kept) }
    both = larger.joined(smaller)
    if both.area <= smaller.area.mul_add(0.5, larger.area) {
      @put(i, both)
      return
    }
  }

  @add(seam)
}

// Returns a seam that covers both, and runs the same way as this one.
fn Seam.joined(self, other: Seam) -> Seam {
  (length, width) = (@half_length(), @half_width())
  direction = @along.scaled(1.0 / length)
  offset = other.center.minus(@center)
  across = other.along.turned().scaled(other.area / other.along.length_squared())
  (back, front) = span_on(direction, length, offset, other.along, across)
  (left, right) = span_on(direction.turned(), width, offset, other.along, across)

  slop = roundoff * (2.0 * @center.rough_length() + 16.0 * (front - back + right - left))
  (half_length, half_width) = (0.5 * (front - back) + slop, 0.5 * (right - left) + slop)
  shift = direction.scaled(0.5 * (back + front)).moved(direction.turned(), 0.5 * (left + right))
  Seam {
    center: @center.plus(shift),
    along: direction.scaled(half_length),
    area: half_length * half_width,
  }
}

// Returns the part of an axis that a rectangle spans, widened to go `half` to each side of zero.
fn span_on(axis: Point, half: F32, center: Point, along: Point, across: Point) -> (F32, F32) {
  (middle, reach) = (center.dot(axis), along.dot(axis).abs() + across.dot(axis).abs())
  (min(middle - reach, -half), max(middle + reach, half))
}

// Returns a seam that covers where the drop pushes this one, and whether it's fit to use.
//
// The drop moves a point from distance d out to f = sqrt(d² + r²). That stretches the ink by f / d
// around the center, and squeezes it by as much toward the center.
inline fn Seam.pushed(self, splash: Splash) -> (Seam, Bool) {
  offset = @center.minus(splash.center)
  d_squared = offset.length_squared()
  f_squared = d_squared + splash.radius_squared
  per_d_f = 1.0 / (d_squared * f_squared).sqrt()
  (stretch, squeeze) = (f_squared * per_d_f, d_squared * per_d_f)
  (per_d_squared, per_d) = (stretch * per_d_f, rough_inverse_root(d_squared))
  difference = splash.radius_squared * per_d_f  // This is stretch - squeeze.

  // A step of Newton's method restores the digits that stretch - 1 loses far from the drop.
  guess = stretch - 1.0
  excess = guess.mul_add(guess + 2.0, -splash.radius_squared * per_d_squared)
  center = @center.moved(offset, excess.mul_add(-0.5 * squeeze, guess))

  // To first order, the rectangle becomes a parallelogram whose ends lean by `lean` of its length.
  outward = offset.dot(@along) * per_d_squared * difference
  along = @along.scaled(stretch).moved(offset, -outward)
  (old_squared, new_squared) = (@along.length_squared(), along.length_squared())
  (per_old, per_new) = (rough_inverse_root(old_squared), rough_inverse_root(new_squared))
  (old_width, new_width) = (@area * per_old, @area * per_new)
  skew = (outward * offset.dot(@along.turned())).abs() * (stretch + squeeze)
  lean = skew * old_width * per_old * per_new * per_new

  // The push's second derivative is at most 1.155 r² / (f d²). `nearer` allows for that and the
  // stretch being greater at the seam's near end, which is at least d / 2 from the center.
  reach_squared = old_width.mul_add(old_width, old_squared)
  nearness = reach_squared * per_d_squared
  nearer = nearness.mul_add(40.0, 1.1)
  bend = 0.58 * difference * per_d * reach_squared * nearer

  // This function rounds the center that it gives. That adds up over thousands of drops, so it's
  // reckoned in x and in y, and only the part that's across a side moves that side.
  (size, shift) = (old_squared.mul_add(per_old, old_width), difference * d_squared * per_d)
  furthest = @center.abs().plus(Point { x: size + shift, y: size + shift }).scaled(1.000_01)
  error = Point { x: power_of_two_in(furthest.x), y: power_of_two_in(furthest.y) }.scaled(1.001)

  // The rest may go in any direction. Undoing the drop finds a point's shift without its carry, and
  // that shift, the seam's shift and the seam's own sides are rounded.
  own_size = (stretch * new_width).mul_add(32.0, 20.0 * size + 40.0 * shift)
  carry = furthest.x + furthest.y
  slop = own_size.mul_add(stretch, difference * carry).mul_add(nearer, 20.0 * shift)

  margin = slop.mul_add(roundoff, bend)
  (endways, sideways) = (error.dot(along.abs()), error.dot(along.turned().abs()))
  longer = (endways * per_new).mul_add(roundoff, margin).mul_add(per_new, lean + 1.000_001)
  area = (margin * new_squared).mul_add(per_new, sideways.mul_add(roundoff, @area)) * longer
  fits = (bend <= (0.02 * new_width).max_ignoring_nan(splash.tolerance))
    & (nearness <= 0.25)
    & (d_squared >= 0.25 * splash.core * splash.core)
    & (@area <= 2.0 * old_squared)
  (Seam { center, along: along.scaled(longer), area }, fits)
}

// Rounding any number up to this one changes it by at most a roundoff of the result.
inline fn power_of_two_in(number: F32) -> F32 { F32.from_bits(number.bits() & 0x7f80_0000) }

// Returns at least 1 / sqrt(number), and at most 8% more.
inline fn rough_inverse_root(number: F32) -> F32 {
  F32.from_bits(0x5f37_59df -% (number.bits() >> 1)) * 1.036
}
