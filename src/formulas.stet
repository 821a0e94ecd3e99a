// The formulas that undo each displacement: given where some color is after a step, they say where
// it was before. They don't branch or call the math library, so that they also run in vector lanes.
import ./recipe { Action, Color, Position }

pub data Point { x: F32, y: F32 }

// One displacement, with all that's the same for every pixel worked out ahead.
pub type Step = spread(Spread)

// Returns the steps that these actions make, in the same order.
pub fn steps_of(actions: [Action]) -> List<Step> {
  actions.map(action => match action {
    :drop(drop) => Step.spread(Spread {
      ink: drop.ink,
      center: point_at(drop.center),
      radius_squared: F32(drop.radius * drop.radius),
    })
  })
}

fn point_at(position: Position) -> Point { Point { x: F32(position.x), y: F32(position.y) } }

inline fn Point.distance_squared(self, other: Point) -> F32 {
  (dx, dy) = (@x - other.x, @y - other.y)
  dx.mul_add(dx, dy * dy)
}

// A drop spreading out. Each ring around it keeps its area, so a point at distance d from the
// center moves out to sqrt(d² + r²).
pub data Spread { ink: Color, center: Point, radius_squared: F32 }

pub inline fn Spread.covers(self, point: Point) -> Bool {
  point.distance_squared(@center) <= @radius_squared
}

// The result means nothing for a point that the drop covers, which wasn't on the bath before.
pub inline fn Spread.undo(self, point: Point) -> Point {
  scale = (1.0 - @radius_squared / point.distance_squared(@center)).sqrt()
  Point {
    x: (point.x - @center.x).mul_add(scale, @center.x),
    y: (point.y - @center.y).mul_add(scale, @center.y),
  }
}
