// A recipe that's ready to trace, laid over a grid of pixels.
import ./formulas { Point, Step }
import ./recipe { Color, Length, Recipe }

// At the finest resolution, neighboring points are still apart as 32-bit floats.
pub type Dpi = Int where 1 <= it <= 2400, "has to be from 1 to 2400"

// The longest sheet at the finest resolution has 944,882 pixels along it.
pub type Pixels = Int where 1 <= it <= 1_000_000

// A pixel is the average of a square of points, with this many on each side.
pub type Smoothing = Int where 1 <= it <= max_smoothing, "has to be from 1 to 4"
pub const max_smoothing = 4

const mm_per_inch = 25.4

pub data Scene {
  steps: List<Step>,
  paper: Color,
  width: Pixels,
  height: Pixels,
  dpi: Dpi,
  smoothing: Smoothing,
}

// Returns none if the sheet has no pixels at this resolution.
pub fn Scene.of(recipe: Recipe, dpi: Dpi, smoothing: Smoothing) -> Scene? {
  claim if result is some(scene) {
    identical(scene.steps, formulas.steps_of(recipe.actions))
      and scene.paper == recipe.paper
      and scene.dpi == dpi
      and scene.smoothing == smoothing
  }

  // It prints at the sheet's size, to the nearest pixel.
  claim if result is some(scene) {
    spans(scene.width, dpi, recipe.width) and spans(scene.height, dpi, recipe.height)
  }

  claim if result is none { spans(0, dpi, recipe.width) or spans(0, dpi, recipe.height) }

  Scene {
    steps: formulas.steps_of(recipe.actions),
    paper: recipe.paper,
    width: try pixels_along(recipe.width, dpi),
    height: try pixels_along(recipe.height, dpi),
    dpi,
    smoothing,
  }
}

spec fn spans(pixels: Int, dpi: Dpi, length: Length) -> Bool {
  (F64(pixels) - length / 25.4 * F64(dpi)).abs() <= 0.500_001
}

fn pixels_along(length: Length, dpi: Dpi) -> Pixels? {
  claim spans(result else 0, dpi, length)

  count = (length * F64(dpi) / mm_per_inch).round().to_int() else panic("a length is finite")
  if count == 0 { none } else { Pixels(count) }
}

// The distance between neighboring points that are traced, in millimeters.
pub fn Scene.pitch(self) -> F32 { F32(mm_per_inch / F64(@dpi * @smoothing)) }

// Returns the middle of a cell, in a grid whose cells are `pitch` across.
pub inline fn cell_center(column: i32, row: i32, pitch: F32) -> Point {
  Point { x: (F32(column) + 0.5) * pitch, y: (F32(row) + 0.5) * pitch }
}
