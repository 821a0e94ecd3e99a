import ./blobs { Blob, Blobs, Radius, drops_of, steps_of }
import ./formulas { Speck, Step }
import ./plain { color_at }

fn find(drops: [Spread], tolerance: F32, budget: Int) -> List<Seam>? {
  var search = Search(drops, tolerance, budget)
  search.go_to(drops.size, group => group.list())?.flatten()
}

fn all_seams(drops: [Spread], tolerance: F32) -> List<Seam> {
  find(drops, tolerance, 1 << 30) else panic("the budget is ample")
}

fn Seam.covers(self, point: Point) -> Bool { @covers_speck(Speck.at(point)) }

fn Seam.covers_speck(self, speck: Speck) -> Bool {
  (point, carry) = (speck.point, speck.kept_carry())
  dx = F64(point.x) + F64(carry.x) - F64(@center.x)
  dy = F64(point.y) + F64(carry.y) - F64(@center.y)
  (x, y) = (F64(@along.x), F64(@along.y))
  (dx * x + dy * y).abs() <= x * x + y * y and (dy * x - dx * y).abs() <= F64(@area)
}

// Returns two neighboring floats of different colors, between two points of a row that differ.
fn change_between(steps: [Step], y: F32, from: F32, to: F32) -> (F32, F32) {
  first = color_at(steps, 0, Point { x: from, y })
  var left = from, right = to
  for _ in 0..40 {
    x = (left + right) / 2.0
    if color_at(steps, 0, Point { x, y }) == first { left = x } else { right = x }
  }

  (left, right)
}

test "wherever the traced color changes, there's a seam" (blobs: Blobs, row: u8, is_far: Bool) {
  origin: F32 = if is_far { 9000.0 } else { 0.0 }
  steps = steps_of(blobs, origin)
  seams = all_seams(drops_of(blobs, origin), 0.02)
  y = origin + F32(row) / 16.0 - 2.0
  for column in -16..28 {
    (from, to) = (origin + F32(column), origin + F32(column + 1))
    if color_at(steps, 0, Point { x: from, y }) != color_at(steps, 0, Point { x: to, y }) {
      (left, right) = change_between(steps, y, from, to)
      expect seams.any(seam => seam.covers(Point { x: left, y }))
      expect seams.any(seam => seam.covers(Point { x: right, y }))
    }
  }
}

type Eighths = Int where -8 <= it <= 8
type Near = Int where -200 <= it <= 200

test "a pushed seam covers where each of its points goes" (
  x: Near,
  y: Near,
  along: (Eighths, Eighths),
  width: Radius,
  radius: Radius,
) {
  drop = Spread { ink: 0, center: Point { x: 0.0, y: 0.0 }, radius_squared: F32(radius * radius) }
  center = Point { x: F32(x) / 32.0, y: F32(y) / 32.0 }
  half = Point { x: F32(along.0) / 16.0 + 0.01, y: F32(along.1) / 16.0 }
  share = F32(width * width) / 32.0
  seam = Seam { center, along: half, area: half.length_squared() * share }

  // With so great a tolerance, even a sharp bend has to be covered.
  (pushed, fits) = seam.pushed(Splash { ..Splash.of(drop, 0.0001), tolerance: 100.0 })
  if not fits { return }
  for lengthwise in -4..=4 {
    for sideways in -2..=2 {
      point =
        center.moved(half, F32(lengthwise) / 4.0).moved(half.turned(), share * F32(sideways) / 2.0)
      distance = F64(point.x).hypot(F64(point.y))
      expect pushed.covers(point.scaled(F32(distance.hypot(F64(radius)) / distance)))
    }
  }
}

// Returns the floats around a point, out to several steps each way.
fn floats_around(point: Point) -> List<Point> {
  List.filled_by(81, i => Point {
    x: F32.from_bits(u32(Int(point.x.bits()) + i % 9 - 4)),
    y: F32.from_bits(u32(Int(point.y.bits()) + i / 9 - 4)),
  })
}

// These are spread over several powers of two, and come close to each.
type Octave = Int where 3 <= it <= 12

fn coordinate(octave: Octave, beyond: Near) -> F32 {
  F32(1 << octave) * (1.0 + F32(beyond) / 401.0)
}

// The seam is a few floats across and the drop is far from it, so rounding is all that widens it.
test "a pushed seam covers each float that's traced back into it" (
  x: (Octave, Near),
  y: (Octave, Near),
  from: (Near, Near),
  along: (Eighths, Eighths),
  radius: Radius,
  carry: (Eighths, Eighths),
) {
  center = Point { x: coordinate(x.0, x.1), y: coordinate(y.0, y.1) }
  unit = roundoff * center.rough_length()
  half = Point { x: F32(along.0) + 0.1, y: F32(along.1) }.scaled(0.4 * unit)
  seam = Seam { center, along: half, area: half.length_squared() * 0.6 }
  drop_center = Point { x: F32(from.0), y: F32(from.1) }.scaled(center.rough_length() / 97.0)
  drop = Spread { ink: 0, center: drop_center, radius_squared: F32(radius * radius) }
  (pushed, fits) = seam.pushed(Splash.of(drop, 0.0001))
  if not fits { return }
  for point in floats_around(pushed.center) {
    speck = Speck { point, carry: Point { x: F32(carry.0), y: F32(carry.1) }.scaled(unit / 8.0) }
    if seam.covers_speck(drop.undo(speck)) { expect pushed.covers_speck(speck) }
  }
}

data Strip { x: Near, y: Near, along: (Eighths, Eighths), width: Radius }

fn Strip.seam(self, origin: F32, size: F32) -> Seam {
  along = Point { x: F32(@along.0) + 0.1, y: F32(@along.1) }.scaled(size)
  Seam {
    center: Point { x: origin, y: origin }.moved(Point { x: F32(@x), y: F32(@y) }, size / 32.0),
    along,
    area: along.length_squared() * F32(@width * @width) / 32.0,
  }
}

// The corners aren't rounded, since a seam may be only a few floats across.
fn Seam.holds(self, inner: Seam) -> Bool {
  (x, y) = (F64(inner.along.x), F64(inner.along.y))
  share = F64(inner.area) / (x * x + y * y)
  [(-1.0, -share), (-1.0, share), (1.0, -share), (1.0, share)].all(((ahead, aside)) => {
    dx = F64(inner.center.x) - F64(@center.x) + ahead * x - aside * y
    dy = F64(inner.center.y) - F64(@center.y) + ahead * y + aside * x
    (along_x, along_y) = (F64(@along.x), F64(@along.y))
    (dx * along_x + dy * along_y).abs() <= along_x * along_x + along_y * along_y
      and (dy * along_x - dx * along_y).abs() <= F64(@area)
  })
}

test "a joined seam covers both of its parts" (one: Strip, other: Strip) {
  for (origin, size) in [(0.0, 1.0), (0.0, 0.001), (9000.0, 1.0), (-9000.0, 0.001)] {
    (first, second) = (one.seam(F32(origin), F32(size)), other.seam(F32(origin), F32(size)))
    expect first.joined(second).holds(first) and first.joined(second).holds(second)
  }
}

test "joining loses no part of any seam, and leaves no copies" (strips: List<Strip>) {
  before = strips.first_items(12).map(strip => strip.seam(50.0, 0.1))
  var seams = Seams { budget: 1 << 30 }
  for seam in before + before { seams.add(seam) }
  seams.join_overlaps(0.02)

  after = List.filled_by(seams.count, i => seams.get(i))
  expect after.size <= before.size
  for seam in before { expect after.any(kept => kept.holds(seam)) }
}

const crowd = [Blob { x: 0, y: 0, radius: 5 }, Blob { x: 5, y: 0, radius: 4 }]

test "seams are thin" {
  seams = all_seams(drops_of(crowd, 0.0), 0.005)
  expect seams.sum(seam => 4.0 * F64(seam.area)) < 1.2  // The rims are about 80 mm long.
}

expect find(drops_of(crowd, 0.0), 0.005, 100) is none

test "the rough inverse root is never too low" {
  for i in 0..3000 {
    number = 1.0 + F32(i) / 1000.0  // Its error repeats with each factor of 4.
    expect 1.0 < rough_inverse_root(number) * number.sqrt() < 1.08
  }
}
