import ./formulas { steps_of, undone }
import ./plain { color_at }
import ./recipe { Action, Drop, Length, Offset, Position, Stroke, Swirl, Wave }
import ./scene { cell_center }

const side = 5
const paper: u32 = 0x12_3456

// Traces a square of points back, both as a patch and one by one, and returns the patch.
fn check_patch(actions: [Action], column: i32, row: i32, pitch: F32) -> Patch {
  steps = steps_of(actions)
  var patches = Patches.new()
  for k in 0..row_lanes { patches.put(k, Patch.of(column, row, F32(side), pitch)) }
  patches.undo(steps)
  (patch, ink) = (patches.get(0), patches.inks[0])
  if ink == torn or (ink == afloat and not patch.extent().rough_length().is_finite()) {
    return patch
  }

  for down in 0..side {
    for across in 0..side {
      start = cell_center(column + i32(across), row + i32(down), pitch)
      expect color_at(steps, paper, start) == if ink == afloat { paper } else { ink }
      if ink != afloat { continue }
      (end, u, v) = (undone(steps, start), F64(across) / 2.0 - 1.0, F64(down) / 2.0 - 1.0)
      x = F64(patch.center.x) + u * F64(patch.across.x) + v * F64(patch.down.x)
      y = F64(patch.center.y) + u * F64(patch.across.y) + v * F64(patch.down.y)
      expect (F64(end.x) - x).abs() <= F64(patch.blur.x)
        and (F64(end.y) - y).abs() <= F64(patch.blur.y)
    }
  }

  patch
}

// The pitches go from the finest that a sheet can have up to several millimeters.
type Coarseness = Int where 0 <= it <= 10

fn pitch_of(coarseness: Coarseness) -> F32 { 0.0026 * F32(1 << coarseness) }

test "a patch holds its points, whatever the recipe" (
  actions: List<Action>,
  column: u16,
  row: u16,
  coarseness: Coarseness,
) {
  _ = check_patch(actions, i32(column), i32(row), pitch_of(coarseness))
}

// These are close to the patch and to its size, so they bend it sharply.
type Place = Int where -40 <= it <= 40
type Span = Int where 1 <= it <= 40
type Heading = Int where -360 <= it <= 360

type Nearby =
  | drop(Place, Place, Span)
  | stroke(Place, Heading, Place, Span, Span?, (Place, Span)?)
  | swirl(Place, Place, Span, Place, Span)

fn Nearby.action(self) -> Action {
  match self {
    :drop(x, y, radius) => :drop(Drop { ink: 7, center: position(x, y), radius: length(radius) })
    :stroke(x, angle, distance, width, gap, wave) => :stroke(Stroke {
      through: position(x, 0),
      angle: F64(angle),
      distance: offset(distance),
      width: length(width),
      gap: gap.map(span => length(span)),
      wave: wave.map(((swing, span)) => Wave { swing: offset(swing), length: length(span) }),
    })
    :swirl(x, y, radius, turns, width) => :swirl(Swirl {
      center: position(x, y),
      radius: length(radius),
      turns: F64(turns) / 16.0,
      width: length(width),
    })
  }
}

fn offset(place: Place) -> Offset { F64(place) / 4.0 }
fn length(span: Span) -> Length { F64(span * span) / 50.0 }
fn position(x: Place, y: Place) -> Position { Position { x: offset(x), y: offset(y) } }

test "a patch holds its points, through a step that bends it" (
  first: Nearby,
  second: Nearby?,
  column: Span,
  row: Span,
  coarseness: Coarseness,
) {
  var actions: List<Action> = [first.action()]
  if second is some(next) { actions.push(next.action()) }
  _ = check_patch(actions, i32(column), i32(row), pitch_of(coarseness))
}

// From meters away, a point's distance is rounded by a good part of the gap between two points.
type Meters = Int where 1 <= it <= 9

test "a patch holds its points, on the ring of a distant drop or swirl" (
  meters: Meters,
  angle: Heading,
  beyond: Place,
  swirl: (Place, Span)?,
  coarseness: Coarseness,
) {
  (distance, radians) = (1000.0 * F64(meters), F64(angle).to_radians())
  center = Position { x: distance * radians.cos(), y: distance * radians.sin() }
  radius = distance + offset(beyond) / 4.0
  action: Action = if swirl is some((turns, width)) {
    :swirl(Swirl { center, radius, turns: F64(turns) / 1000.0, width: length(width) })
  } else {
    :drop(Drop { ink: 7, center, radius })
  }

  _ = check_patch([action], 0, 0, pitch_of(coarseness))
}

// Out here, each of these drops moves a point by less than the gap between floats, so it's the
// carry that moves it.
test "a patch holds its points, through drops that hardly move it" (
  column: u16,
  row: u16,
  radius: Span,
  count: Span,
) {
  drop = Action.drop(Drop { ink: 7, center: position(0, 0), radius: length(radius) / 2.0 })
  _ = check_patch(List.filled(count, drop), i32(column) + 9000, i32(row), 0.1)
}

test "a gentle step hardly blurs a patch" {
  step: Nearby = each(
    :drop(-20, -20, 10),
    :stroke(-9, 60, 20, 10, none, none),
    :stroke(-9, 60, 20, 10, 30, (8, 40)),
    :swirl(-20, -20, 10, 8, 20),
  )

  patch = check_patch([step.action()], 10, 10, 0.02)
  expect patch.blur.rough_length() < 0.05 * patch.extent().rough_length()
}

test "each point of a patch is in its quarter's box" (
  step: Nearby,
  coarseness: Coarseness,
  is_large: Bool,
) {
  (steps, pitch, half) =
    (steps_of([step.action()]), pitch_of(coarseness), if is_large { 3 } else { 1 })
  var patches = Patches.new(), centers = Points {}, extents = Points {}
  for k in 0..row_lanes { patches.put(k, Patch.of(7, 9, F32(2 * half), pitch)) }
  patches.undo(steps)
  patches.quarter_extents(F32(2 * half), edit extents)
  if patches.inks[0] != afloat or not extents.get(0).rough_length().is_finite() { return }
  for down in 0..2 * half {
    for across in 0..2 * half {
      patches.quarter_centers(down / half * 2 + across / half, F32(2 * half), edit centers)
      end = undone(steps, cell_center(i32(7 + across), i32(9 + down), pitch))
      offset = end.minus(centers.get(0)).abs()
      expect offset.x <= extents.xs[0] and offset.y <= extents.ys[0]
    }
  }
}
