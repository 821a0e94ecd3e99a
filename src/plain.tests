import ./formulas { steps_of }
import ./recipe { Action, Drop, Length, Offset, Position, Recipe, Stroke }
import ./scene { Smoothing }

const white: Color = 0xffffff
const red: Color = 0xff0000
const blue: Color = 0x0000ff

fn drop(ink: Color, x: Offset, y: Offset, radius: Length) -> Action {
  :drop(Drop { ink, center: Position { x, y }, radius })
}

fn color_after(actions: [Action], x: F32, y: F32) -> Color {
  color_at(steps_of(actions), white, Point { x, y })
}

expect color_after([], 1.0, 2.0) == white

test "a drop is a disk, from its very center to its rim" {
  actions = [drop(red, 10.0, 20.0, 5.0)]
  expect color_after(actions, 10.0, 20.0) == red
  expect color_after(actions, 13.0, 24.0) == red
  expect color_after(actions, 13.0, 24.01) == white
}

test "a drop inside another makes a ring" {
  actions = [drop(red, 0.0, 0.0, 4.0), drop(blue, 0.0, 0.0, 3.0)]
  expect color_after(actions, 2.99, 0.0) == blue
  expect color_after(actions, 3.01, 0.0) == red
  expect color_after(actions, 0.0, -4.99) == red
  expect color_after(actions, 0.0, -5.01) == white
}

test "a drop pushes earlier ink aside, and hides none of it" {
  steps = steps_of([drop(red, 20.0, 20.0, 8.0), drop(blue, 24.0, 23.0, 9.0)])
  var red_area = 0.0
  for row in 0..200 {
    for column in 0..200 {
      point = Point { x: F32(column) / 4.0, y: F32(row) / 4.0 }
      if color_at(steps, white, point) == red { red_area += 1.0 / 16.0 }
    }
  }

  expect (red_area - 201.06).abs() < 1.0  // That's pi times 8 squared.
}

test "a stylus draws a drop out into a point" {
  downward = Stroke {
    through: Position { x: 0.0, y: 0.0 },
    angle: 90.0,
    distance: 20.0,
    width: 1.0,
    gap: none,
  }

  actions = [drop(red, 0.0, 0.0, 5.0), :stroke(downward)]
  expect color_after(actions, 0.0, 24.9) == red
  expect color_after(actions, 0.0, 14.9) == white
  expect color_after(actions, 1.0, 14.8) == red
  expect color_after(actions, 1.0, 15.0) == white
}

// Three pixels in a row, each 0.1 mm across, with a huge drop's rim 40% into the second.
fn edge(smoothing: Smoothing) -> List<Color> {
  recipe = Recipe {
    width: 0.3,
    height: 0.1,
    paper: 0x0010ff,
    actions: [drop(0xff2000, -99.86, 0.05, 100.0)],
  }

  rows(Scene.of(recipe, 254, smoothing) else panic("the sheet has pixels"), 0, 1)
}

test "smoothing blends only the pixels that an edge crosses" {
  expect edge(1) == [0xff2000, 0x0010ff, 0x0010ff]
  expect edge(2) == [0xff2000, 0x801880, 0x0010ff]
  expect edge(3) == [0xff2000, 0x5515aa, 0x0010ff]
  expect edge(4) == [0xff2000, 0x801880, 0x0010ff]
}
