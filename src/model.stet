// What a sheet looks like, in the terms that the claims use. None of this is built. The plain
// version and the vector one are each tied to it.
import ./formulas { Point, Speck, Step, has_ink, steps_of }
import ./lines { Lines, color_in }
import ./recipe { Color, Recipe }
import ./scene { Scene, cell_center }

pub spec fn is_ink_or_paper(steps: [Step], paper: Color, color: Int) -> Bool {
  color == paper or any step in steps { step is :spread(spread) and spread.ink == color }
}

// The steps' inks are those of the recipe's drops.
pub proof fn inks_are_the_recipes(recipe: Recipe, color: Color) {
  claim is_ink_or_paper(steps_of(recipe.actions), recipe.paper, color)
    == (color == recipe.paper or has_ink(recipe.actions, color))
}

// How far a point has got on its way back.
pub spec type Trace = adrift(Speck) | landed(u32)

pub spec fn Trace.color(self, paper: Color) -> u32 {
  if self is :landed(ink) { ink } else { paper }
}

pub spec fn Trace.before(self, step: Step) -> Trace {
  :adrift(speck) = self else return self
  match step {
    :spread(spread) => if spread.covers(speck.point) {
      :landed(spread.ink)
    } else {
      :adrift(spread.undo(speck))
    }
    :stylus(stylus) => :adrift(Speck { ..speck, point: stylus.undo(speck.point) })
    :comb(comb) => :adrift(Speck { ..speck, point: comb.undo(speck.point) })
    :sway(sway) => :adrift(Speck { ..speck, point: sway.undo(speck.point) })
    :twist(twist) => :adrift(Speck { ..speck, point: twist.undo(speck.point) })
  }
}

pub spec fn traced(steps: [Step], start: Trace) -> Trace {
  claim if start is :landed(_) { identical(result, start) }

  last = steps.last() else return start
  traced(steps[..steps.size - 1], start.before(last))
}

// Returns one of a pixel's points, which are numbered in reading order.
pub spec fn point_in(scene: Scene, column: Int, row: Int, number: Int) -> Point {
  side = scene.smoothing
  (x, y) = (column * side + number % side, row * side + number / side)
  cell_center(i32.wrap(x), i32.wrap(y), scene.pitch())
}

pub spec fn colors_in(scene: Scene, column: Int, row: Int) -> [u32] {
  claim result.size == scene.smoothing * scene.smoothing

  range_list(0, scene.smoothing * scene.smoothing).map(number => {
    traced(scene.steps, :adrift(Speck.at(point_in(scene, column, row, number)))).color(scene.paper)
  })
}

pub spec fn red_of(color: u32) -> Int { Int(color) / 0x1_0000 % 0x100 }
pub spec fn green_of(color: u32) -> Int { Int(color) / 0x100 % 0x100 }
pub spec fn blue_of(color: u32) -> Int { Int(color) % 0x100 }

// Averages the reds, the greens and the blues, each to the nearest whole number.
pub spec fn blend(colors: [u32]) -> Int {
  count = max(colors.size, 1)
  (colors.sum(color => red_of(color)) + count / 2) / count * 0x1_0000
    + (colors.sum(color => green_of(color)) + count / 2) / count * 0x100
    + (colors.sum(color => blue_of(color)) + count / 2) / count
}

pub spec fn pixel_at(scene: Scene, column: Int, row: Int) -> Int {
  blend(colors_in(scene, column, row))
}

// What's proved of every pixel that's painted. `is_exact` says that no shortcut has been wrong.
pub spec fn is_right(scene: Scene, is_exact: Bool, column: Int, row: Int, color: Int) -> Bool {
  opaque

  0 <= color <= 0xff_ffff
    and (scene.smoothing > 1 or is_ink_or_paper(scene.steps, scene.paper, color))
    and (not is_exact or color == pixel_at(scene, column, row))
}

// The lines are as wide as the sheet, and have the right pixels for its rows from `top` on.
pub spec fn shows(lines: Lines, scene: Scene, is_exact: Bool, top: Int) -> Bool {
  lines.width == scene.width and every row in 0..lines.count {
    every column in 0..scene.width {
      is_right(scene, is_exact, column, top + row, color_in(lines.bytes, lines.width, column, row))
    }
  }
}

pub proof fn tracing_finds_an_ink(steps: [Step], start: Speck) {
  claim if traced(steps, :adrift(start)) is :landed(ink) {
    any step in steps { step is :spread(spread) and spread.ink == ink }
  }

  if steps.last() is some(last) and Trace.adrift(start).before(last) is :adrift(speck) {
    tracing_finds_an_ink(steps[..steps.size - 1], speck)
  }
}

pub proof fn tracing_goes_on(earlier: [Step], later: [Step], start: Trace) {
  claim identical(traced(earlier + later, start), traced(earlier, traced(later, start)))

  if later.last() is some(last) {
    tracing_goes_on(earlier, later[..later.size - 1], start.before(last))
  }
}

pub proof fn one_color_blends_to_itself(colors: [u32], color: Color) {
  require 1 <= colors.size <= 16, every each in colors { each == color }
  claim blend(colors) == color
}

pub proof fn blend_is_a_color(colors: [u32]) {
  require 1 <= colors.size <= 16
  claim 0 <= blend(colors) <= 0xff_ffff
}
