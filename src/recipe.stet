// A marbling recipe, in the bookbinder's terms. Lengths are in millimeters, and positions are
// measured rightward and downward from the sheet's top left corner.

// Tracing uses 32-bit floats, which resolve a thousandth of a millimeter out to this distance. The
// ranges below keep lengths where those floats can tell them apart, and every product finite.
const reach = 10_000.0

pub type Offset = F64 where -reach <= it <= reach
pub type Length = F64 where 0.01 <= it <= reach

// A direction, clockwise from rightward.
pub type Degrees = F64 where -360.0 <= it <= 360.0

// Full circles, clockwise.
pub type Turns = F64 where -100.0 <= it <= 100.0

// A color in sRGB, as 0xRRGGBB.
pub type Color = u32 where it <= 0xff_ffff

pub data Position { x: Offset, y: Offset }

// A disk of ink that pushes aside all that's already on the bath.
pub data Drop { ink: Color, center: Position, radius: Length }

// A track that winds like a sine wave. A positive swing goes first to the stroke's right.
pub data Wave { swing: Offset, length: Length }

// A stylus, or a comb that spans the bath, dragged through the ink.
pub data Stroke {
  through: Position,  // One tine's track passes through here.
  angle: Degrees,
  distance: Offset,  // This is how far the ink on a tine's track is moved.
  width: Length,     // Ink this far to the side of a lone tine is moved half as far.
  gap: Length?,      // This is the distance between a comb's tines. A stylus has only one.
  wave: Wave? = none,
}

// A stylus drawn round and round a circle. Its width is like a stroke's.
pub data Swirl { center: Position, radius: Length, turns: Turns, width: Length }

pub type Action = drop(Drop) | stroke(Stroke) | swirl(Swirl)

// The actions are in the order that the marbler does them.
pub data Recipe { width: Length, height: Length, paper: Color, actions: List<Action> }
