// The formulas that undo each displacement: given where some color is after a step, they say where
// it was before. They don't branch or call the math library, so that they also run in vector lanes.
import math { tau }
import ./recipe { Action, Color, Drop, Length, Position, Stroke, Swirl, Wave }

pub data Point { x: F32, y: F32 }

// Rounding to an F32 changes a number by at most this share of it.
pub const roundoff: F32 = 1.0 / 16_777_216.0

// A length of a recipe, its square or inverse, or the ratio of two, with room to spare. The bounds
// on rounding in seams and patches rely on this range.
type Positive = F32 where 1e-7 <= it <= 1e9

// One displacement, with all that's the same for every pixel worked out ahead.
pub type Step = spread(Spread) | stylus(Stylus) | comb(Comb) | sway(Sway) | twist(Twist)

// Returns the steps that these actions make, in the same order.
pub fn steps_of(actions: [Action]) -> List<Step> {
  claim never panics

  // The steps bring no ink of their own.
  claim every step in result {
    if step is :spread(spread) { has_ink(actions, spread.ink) }
  }

  // Nor do they lose any.
  claim every action in actions {
    if action is :drop(drop) {
      any step in result { step is :spread(spread) and spread.ink == drop.ink }
    }
  }

  actions.flat_map(action => steps_for(action))
}

pub spec fn has_ink(actions: [Action], color: Color) -> Bool {
  any action in actions { action is :drop(drop) and drop.ink == color }
}

spec fn moves_no_distance(action: Action) -> Bool {
  (action is :stroke(stroke) and stroke.distance == 0.0)
    or (action is :swirl(swirl) and swirl.turns == 0.0)
}

// Wherever it comes in a recipe, a stroke that moves no distance leaves the same steps to trace.
pub proof fn still_stroke_changes_nothing(without: [Action], with_stroke: [Action], at: Size) {
  require at < with_stroke.size, moves_no_distance(with_stroke[at])
  require identical(without, with_stroke[..at] + with_stroke[at + 1..])
  claim identical(steps_of(with_stroke), steps_of(without))
}

// Wherever a recipe is cut in two, the first part's steps all come before the second's.
pub proof fn steps_keep_their_order(actions: [Action], cut: Size) {
  require cut <= actions.size
  claim identical(steps_of(actions), steps_of(actions[..cut]) + steps_of(actions[cut..]))
}

// A stroke of no distance makes no step, so not even rounding can change the sheet.
fn steps_for(action: Action) -> List<Step> {
  match action {
    :drop(drop) => [:spread(Spread.of(drop))]
    :stroke(stroke) => if stroke.distance == 0.0 { [] } else { stroke_steps(stroke) }
    :swirl(swirl) => if swirl.turns == 0.0 { [] } else { [:twist(Twist.of(swirl))] }
  }
}

// A wavy stroke is a straight one in a bath that's first bent to straighten the tracks.
fn stroke_steps(stroke: Stroke) -> List<Step> {
  drag: Step = if stroke.gap is some(gap) {
    :comb(Comb.of(stroke, gap))
  } else {
    :stylus(Stylus.of(stroke))
  }

  wave = stroke.wave else return [drag]
  [:sway(Sway.of(stroke, wave, -1.0)), drag, :sway(Sway.of(stroke, wave, 1.0))]
}

fn point_at(position: Position) -> Point { Point { x: F32(position.x), y: F32(position.y) } }

pub inline fn Point.plus(self, other: Point) -> Point { Point { x: @x + other.x, y: @y + other.y } }

pub inline fn Point.minus(self, other: Point) -> Point {
  Point { x: @x - other.x, y: @y - other.y }
}

pub inline fn Point.abs(self) -> Point { Point { x: @x.abs(), y: @y.abs() } }
pub inline fn Point.scaled(self, times: F32) -> Point { Point { x: @x * times, y: @y * times } }
pub inline fn Point.dot(self, other: Point) -> F32 { @x.mul_add(other.x, @y * other.y) }
pub inline fn Point.length_squared(self) -> F32 { @dot(self) }
pub inline fn Point.distance_squared(self, other: Point) -> F32 { @minus(other).length_squared() }

// Returns this vector after a quarter turn clockwise.
pub inline fn Point.turned(self) -> Point { Point { x: -@y, y: @x } }

// Returns at least the length, and at most 9% more.
pub inline fn Point.rough_length(self) -> F32 {
  (x, y) = (@x.abs(), @y.abs())
  if x > y { y.mul_add(0.4143, x) } else { x.mul_add(0.4143, y) }
}

pub inline fn Point.moved(self, by: Point, times: F32) -> Point {
  Point { x: by.x.mul_add(times, @x), y: by.y.mul_add(times, @y) }
}

// A point on its way back. A distant drop moves it by less than the gap between floats, and the
// rounding of thousands of those moves would add up to millimeters. So what rounding leaves over
// from each one is kept as the `carry`, and added to the next drop's move. A stroke moves only the
// point.
pub data Speck { point: Point, carry: Point }

pub inline fn Speck.at(point: Point) -> Speck { Speck { point, carry: Point { x: 0.0, y: 0.0 } } }

// Returns the carry, which is at most a roundoff of the point. A larger one is from before a stroke
// that came from further out, and is like that stroke's own rounding, so it's let go.
pub inline fn Speck.kept_carry(self) -> Point {
  whole = @point.plus(@carry)
  Point {
    x: if whole.x == @point.x { @carry.x } else { 0.0 },
    y: if whole.y == @point.y { @carry.y } else { 0.0 },
  }
}

inline fn Speck.moved(self, by: Point, times: F32) -> Speck {
  shift = @kept_carry().moved(by, times)
  point = @point.plus(shift)
  Speck { point, carry: shift.minus(point.minus(@point)) }
}

// Returns the vector that points at this angle and is this long.
fn vector(angle: F64, length: F64) -> Point {
  radians = angle.to_radians()
  Point { x: F32(radians.cos() * length), y: F32(radians.sin() * length) }
}

// Measures how far a point lies in some direction.
pub data Ruler { per_x: F32, per_y: F32, at_origin: F32 }

// Returns a ruler that reads `reading` at `mark`, and one more for each `unit` along the angle.
fn Ruler.of(mark: Position, angle: F64, unit: Length, reading: F64 = 0.0) -> Ruler {
  (per_x, per_y) = (angle.to_radians().cos() / unit, angle.to_radians().sin() / unit)
  at_origin = reading - per_x * mark.x - per_y * mark.y
  Ruler { per_x: F32(per_x), per_y: F32(per_y), at_origin: F32(at_origin) }
}

pub inline fn Ruler.measure(self, point: Point) -> F32 {
  point.x.mul_add(@per_x, point.y.mul_add(@per_y, @at_origin))
}

pub inline fn Ruler.gradient(self) -> Point { Point { x: @per_x, y: @per_y } }

// Returns how far a number is above the nearest whole one, from -0.5 to 0.5.
pub inline fn off_whole(number: F32) -> F32 { number - number.round_half_even() }

// The factors of t, t³, t⁵ and so on, in the Taylor series of sin(tau * t).
const sine_terms: [F32; 6] = [
  F32(tau),
  F32(-tau.powi(3) / 6.0),
  F32(tau.powi(5) / 120.0),
  F32(-tau.powi(7) / 5040.0),
  F32(tau.powi(9) / 362_880.0),
  F32(-tau.powi(11) / 39_916_800.0),
]

// Returns the cosine of an angle that's given in whole turns.
pub inline fn cosine(turns: F32) -> F32 {
  t = 0.25 - off_whole(turns).abs()  // Its sine is the same, and the series is exact enough there.
  var sum = sine_terms[5]
  for power in reverse 0..5 { sum = sum.mul_add(t * t, sine_terms[power]) }
  sum * t
}

pub inline fn sine(turns: F32) -> F32 { cosine(turns - 0.25) }

// A drop spreading out. Each ring around it keeps its area, so a point at distance d from the
// center moves out to sqrt(d² + r²).
pub data Spread { ink: Color, center: Point, radius_squared: Positive }

fn Spread.of(drop: Drop) -> Spread {
  claim never panics

  Spread {
    ink: drop.ink,
    center: point_at(drop.center),
    radius_squared: F32(drop.radius * drop.radius),
  }
}

pub inline fn Spread.covers(self, point: Point) -> Bool {
  point.distance_squared(@center) <= @radius_squared
}

pub inline fn Spread.is_near(self, point: Point) -> Bool {
  point.distance_squared(@center) <= 16.0 * @radius_squared
}

// The result means nothing for a point that the drop covers, which wasn't on the bath before.
pub inline fn Spread.undo(self, speck: Speck) -> Speck {
  ratio = @radius_squared / speck.point.distance_squared(@center)
  change = if @is_near(speck.point) { (1.0 - ratio).sqrt() - 1.0 } else { far_change(ratio) }
  speck.moved(speck.point.minus(@center), change)
}

// The same, for a point that isn't near.
pub inline fn Spread.undo_far(self, speck: Speck) -> Speck {
  claim @is_near(speck.point) or (not @covers(speck.point) and identical(result, @undo(speck)))

  ratio = @radius_squared / speck.point.distance_squared(@center)
  speck.moved(speck.point.minus(@center), far_change(ratio))
}

// Returns sqrt(1 - ratio) - 1 by its series, since that subtraction would lose a small ratio's
// digits. Up to 1/16, it's right to a millionth of the result.
inline fn far_change(ratio: F32) -> F32 {
  rest = ratio.mul_add(-5.0 / 128.0, -1.0 / 16.0).mul_add(ratio, -1.0 / 8.0)
  rest.mul_add(ratio * ratio, -0.5 * ratio)
}

// A stroke slides each line that's parallel to it, by an amount that depends only on which line it
// is. A point stays on its line, so sliding it back by that amount undoes the stroke.
//
// A lone tine moves a point that's s widths to its side by distance / (1 + s).
pub data Stylus { widths_aside: Ruler, back: Point }

fn Stylus.of(stroke: Stroke) -> Stylus {
  Stylus {
    widths_aside: Ruler.of(stroke.through, stroke.angle + 90.0, stroke.width),
    back: vector(stroke.angle, -stroke.distance),
  }
}

pub inline fn Stylus.undo(self, point: Point) -> Point {
  point.moved(@back, 1.0 / (1.0 + @widths_aside.measure(point).abs()))
}

// A comb pulls a sharp point at each tine, and leaves a round arch between them. If a point is g
// gaps from the nearest midline between tines, it's moved by distance * 4g² / (1 + s), where
// s = (1/4 - g²) * gap / width. Close to a tine, that s is the stylus's.
pub data Comb { gaps_aside: Ruler, widths_per_gap: Positive, back_times_4: Point }

fn Comb.of(stroke: Stroke, gap: Length) -> Comb {
  claim never panics

  Comb {
    gaps_aside: Ruler.of(stroke.through, stroke.angle + 90.0, gap, reading: 0.5),
    widths_per_gap: F32(gap / stroke.width),
    back_times_4: vector(stroke.angle, -4.0 * stroke.distance),
  }
}

pub inline fn Comb.undo(self, point: Point) -> Point {
  gaps = off_whole(@gaps_aside.measure(point))
  squared = gaps * gaps
  point.moved(@back_times_4, squared / (0.25 - squared).mul_add(@widths_per_gap, 1.0))
}

// Slides each line that crosses a stroke at right angles, by the wave's swing at that line.
pub data Sway { waves_along: Ruler, back: Point }

fn Sway.of(stroke: Stroke, wave: Wave, sign: F64) -> Sway {
  Sway {
    waves_along: Ruler.of(stroke.through, stroke.angle, wave.length),
    back: vector(stroke.angle + 90.0, -sign * wave.swing),
  }
}

pub inline fn Sway.undo(self, point: Point) -> Point {
  point.moved(@back, sine(@waves_along.measure(point)))
}

// Turns each circle around the center, which keeps a point on its circle. One that's s widths from
// the stylus's circle turns by turns / (1 + s²), so that ink far away hardly moves.
pub data Twist { center: Point, radius: Positive, per_width: Positive, turns_back: F32 }

fn Twist.of(swirl: Swirl) -> Twist {
  claim never panics

  Twist {
    center: point_at(swirl.center),
    radius: F32(swirl.radius),
    per_width: F32(1.0 / swirl.width),
    turns_back: F32(-swirl.turns),
  }
}

pub inline fn Twist.undo(self, point: Point) -> Point { @turn(point, @turns_at(point)) }

pub inline fn Twist.turns_at(self, point: Point) -> F32 {
  widths = (point.distance_squared(@center).sqrt() - @radius) * @per_width
  @turns_back / widths.mul_add(widths, 1.0)
}

pub inline fn Twist.turn(self, point: Point, turns: F32) -> Point {
  offset = point.minus(@center)
  @center.moved(offset, cosine(turns)).moved(offset.turned(), sine(turns))
}
