// Small drops for the tests of seams, charts and stages to generate. They crowd one another, and
// often share a center or have one on another's rim.
import ./formulas { Point, Spread, Step }

type Place = Int where 0 <= it <= 12
pub type Radius = Int where 1 <= it <= 6
pub data Blob { x: Place, y: Place, radius: Radius }

pub const max_blobs = 6
pub type Blobs = List<Blob> where it.size <= max_blobs

// Each drop has an ink of its own. An origin that's far out makes rounding matter.
pub fn drops_of(blobs: [Blob], origin: F32) -> List<Spread> {
  List.filled_by(blobs.size, i => Spread {
    ink: u32(i + 1),
    center: Point { x: origin + F32(blobs[i].x), y: origin + F32(blobs[i].y) },
    radius_squared: F32(blobs[i].radius * blobs[i].radius),
  })
}

pub fn steps_of(blobs: [Blob], origin: F32) -> List<Step> {
  drops_of(blobs, origin).map(drop => Step.spread(drop))
}
