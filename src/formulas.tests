// These tests run each action forward, in 64-bit floats and with none of the code's helpers, and
// check that the formulas bring the point back.
import ./notation
import ./recipe { Offset }

fn dropped(drop: Drop, x: F64, y: F64) -> (F64, F64) {
  (dx, dy) = (x - drop.center.x, y - drop.center.y)
  growth = dx.hypot(dy).hypot(drop.radius) / dx.hypot(dy)
  (drop.center.x + dx * growth, drop.center.y + dy * growth)
}

// Returns the share of a stroke's distance that ink moves, this far to the side of a tine.
fn share_moved(stroke: Stroke, aside: F64) -> F64 {
  gap = stroke.gap else return stroke.width / (stroke.width + aside.abs())
  (left, right) = (aside.floor_mod(gap), gap - aside.floor_mod(gap))
  ((left - right) / gap).powi(2) * stroke.width / (stroke.width + left * right / gap)
}

// Returns how far a tine has swung to the side, this far along its stroke.
fn track(stroke: Stroke, along: F64) -> F64 {
  wave = stroke.wave else return 0.0
  wave.swing * (360.0 * along / wave.length).to_radians().sin()
}

fn stroked(stroke: Stroke, x: F64, y: F64) -> (F64, F64) {
  (cos, sin) = (stroke.angle.to_radians().cos(), stroke.angle.to_radians().sin())
  (dx, dy) = (x - stroke.through.x, y - stroke.through.y)
  start = dx * cos + dy * sin
  off_track = dy * cos - dx * sin - track(stroke, start)
  along = start + stroke.distance * share_moved(stroke, off_track)
  aside = track(stroke, along) + off_track
  (stroke.through.x + along * cos - aside * sin, stroke.through.y + along * sin + aside * cos)
}

fn swirled(swirl: Swirl, x: F64, y: F64) -> (F64, F64) {
  (dx, dy) = (x - swirl.center.x, y - swirl.center.y)
  radius = dx.hypot(dy)
  share = 1.0 / (1.0 + ((radius - swirl.radius) / swirl.width).powi(2))
  angle = dy.atan2(dx) + (360.0 * swirl.turns * share).to_radians()
  (swirl.center.x + radius * angle.cos(), swirl.center.y + radius * angle.sin())
}

fn done(action: Action, x: F64, y: F64) -> (F64, F64) {
  match action {
    :drop(drop) => dropped(drop, x, y)
    :stroke(stroke) => stroked(stroke, x, y)
    :swirl(swirl) => swirled(swirl, x, y)
  }
}

// Returns where the program's formulas say that a point began, even if a drop covers it on the way.
pub fn undone(steps: [Step], end: Point) -> Point {
  var speck = Speck.at(end)
  for step in reverse steps {
    match step {
      :spread(spread) => speck = spread.undo(speck)
      :stylus(stylus) => speck.point = stylus.undo(speck.point)
      :comb(comb) => speck.point = comb.undo(speck.point)
      :sway(sway) => speck.point = sway.undo(speck.point)
      :twist(twist) => speck.point = twist.undo(speck.point)
    }
  }

  speck.point
}

// Rounding grows with lengths and with how steeply a stroke shears. So these tests keep to sizes
// that a marbler would use, and allow a quarter of a pixel at 300 dpi.
type Place = Int where -200 <= it <= 200
type Span = Int where 2 <= it <= 50
type Pull = Int where -60 <= it <= 60
type Heading = Int where -360 <= it <= 360

fn position(x: Place, y: Place) -> Position { Position { x: F64(x), y: F64(y) } }

fn expect_undone(action: Action, start: (Place, Place), tolerance: F64 = 0.02) {
  (x, y) = (F64(start.0) + 0.37, F64(start.1) + 0.61)
  (end_x, end_y) = done(action, x, y)
  back = undone(steps_of([action]), Point { x: F32(end_x), y: F32(end_y) })
  expect (F64(back.x) - x).hypot(F64(back.y) - y) < tolerance
}

test "a drop is undone" (x: Place, y: Place, radius: Span, start: (Place, Place)) {
  expect_undone(:drop(Drop { ink: 0, center: position(x, y), radius: F64(radius) }), start)
}

test "a far drop's series is right to a millionth" {
  for i in 1..=1000 {
    ratio = F32(i * i) / 16e6
    expect (F64(far_change(ratio)) / ((1.0 - F64(ratio)).sqrt() - 1.0) - 1.0).abs() < 1e-6
  }
}

data Drag { x: Place, y: Place, angle: Heading, distance: Pull, width: Span, gap: Span? }

fn Drag.stroke(self) -> Stroke {
  Stroke {
    through: position(@x, @y),
    angle: F64(@angle),
    distance: F64(@distance),
    width: F64(@width),
    gap: if @gap is some(gap) { Length(F64(gap)) } else { none },
  }
}

test "a stroke is undone" (drag: Drag, start: (Place, Place)) {
  expect_undone(:stroke(drag.stroke()), start)
}

type Swing = Int where -15 <= it <= 15
type Wavelength = Int where 30 <= it <= 200

// The steepest waves and combs together stretch the ink a thousandfold, and with it the rounding of
// a position, which is 0.000015 mm here. Only a stretch of over 500 gets more than the usual 0.02.
fn expect_wavy_undone(drag: Drag, swing: Swing, length: Wavelength, start: (Place, Place)) {
  tine_slope = 1.0 / F64(drag.width) + if drag.gap is some(gap) { 4.0 / F64(gap) } else { 0.0 }
  wave_slope = tau * F64(swing) / F64(length)
  stretch = F64(drag.distance.abs()) * tine_slope * (1.0 + wave_slope * wave_slope)
  wave = Wave { swing: F64(swing), length: F64(length) }
  expect_undone(:stroke(Stroke { ..drag.stroke(), wave }), start, max(0.02, 4e-5 * stretch))
}

test "the steepest wavy comb is undone, as nearly as a 32-bit position allows" {
  drag = Drag { x: -200, y: -4, angle: -258, distance: -59, width: 34, gap: 2 }
  expect_wavy_undone(drag, -13, 30, (184, -199))
}

test "a wavy stroke is undone" (
  drag: Drag,
  swing: Swing,
  length: Wavelength,
  start: (Place, Place),
) {
  expect_wavy_undone(drag, swing, length, start)
}

// The ranges above leave out most of the waves that a recipe can ask for. This tries them all, and
// allows a pixel at 300 dpi.
test "any wave that's accepted leaves the ink in place, on a stroke that barely moves" (
  x: Place,
  y: Place,
  angle: Heading,
  wave: Wave,
  start: (Place, Place),
) {
  for swing in [wave.swing, wave.length, 4.0 * wave.length, 100.0 * wave.length] {
    stylus = "stylus at {x} {y} angle {angle} distance 0.000001 width 3"
    recipe = notation.parse("sheet 9 9\n{stylus} wave {swing} every {wave.length}") catch _ {
      continue
    }

    expect_undone(recipe.actions[0], start, tolerance: 25.4 / 300.0)
  }
}

type QuarterTurns = Int where -12 <= it <= 12

test "a swirl is undone" (
  x: Place,
  y: Place,
  radius: Span,
  quarters: QuarterTurns,
  width: Span,
  start: (Place, Place),
) {
  swirl = Swirl {
    center: position(x, y),
    radius: F64(radius),
    turns: F64(quarters) / 4.0,
    width: F64(width),
  }

  expect_undone(:swirl(swirl), start)
}

test "the sine and cosine agree with the library's" {
  for i in -3000..=3000 {
    turns = F32(i) / 1024.0
    expect (F64(cosine(turns)) - (F64(turns) * tau).cos()).abs() < 3e-7
    expect (F64(sine(turns)) - (F64(turns) * tau).sin()).abs() < 3e-7
  }
}

test "a comb moves the ink at each tine all the way, and midway between tines not at all" {
  comb = Drag { x: 0, y: 3, angle: 0, distance: 20, width: 2, gap: 8 }.stroke()
  tine = F32(each(-13, -5, 3, 11, 83))
  steps = steps_of([:stroke(comb)])
  expect undone(steps, Point { x: 50.0, y: tine }) == Point { x: 30.0, y: tine }
  expect undone(steps, Point { x: 50.0, y: tine + 4.0 }) == Point { x: 50.0, y: tine + 4.0 }
}

test "a stroke of no distance makes no step" (stroke: Stroke) {
  expect steps_of([:stroke(Stroke { ..stroke, distance: Offset(each(0.0, -0.0)) })]).is_empty()
}

test "a swirl of no turns makes no step" (swirl: Swirl) {
  expect steps_of([:swirl(Swirl { ..swirl, turns: 0.0 })]).is_empty()
}
