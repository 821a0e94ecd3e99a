import ./formulas { steps_of }
import ./plain { color_at }
import ./recipe { Action }

test "any number of points get the plain version's colors" (
  actions: List<Action>,
  paper: Color,
  count: u8,
) {
  steps = steps_of(actions)
  points = List.filled_by(count, i => Point { x: F32(i * i) / 8.0, y: F32(i % 7) })
  expect colors_at(steps, paper, points.map(point => Speck.at(point)))
    == points.map(point => u32(color_at(steps, paper, point)))
}
