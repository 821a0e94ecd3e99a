// A marbling recipe, in the bookbinder's terms. Lengths are in millimeters, and positions are
// measured rightward and downward from the sheet's top left corner.

// Tracing uses 32-bit floats, which resolve a thousandth of a millimeter out to this distance. The
// ranges below keep lengths where those floats can tell them apart, and every product finite.
const reach = 10_000.0

pub type Offset = F64 where -reach <= it <= reach
pub type Length = F64 where 0.01 <= it <= reach

// A color in sRGB, as 0xRRGGBB.
pub type Color = u32 where it <= 0xff_ffff

pub data Position { x: Offset, y: Offset }

// A disk of ink that pushes aside all that's already on the bath.
pub data Drop { ink: Color, center: Position, radius: Length }

pub type Action = drop(Drop)

// The actions are in the order that the marbler does them.
pub data Recipe { width: Length, height: Length, paper: Color, actions: List<Action> }
