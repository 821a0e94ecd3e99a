// The plain version, which traces each point alone. It defines what a sheet looks like.
import ./formulas { Point, Step }
import ./recipe { Color }
import ./scene { Scene, cell_center }

// Returns the pixels of `count` rows, starting at row `top`.
pub fn rows(scene: Scene, top: Size, count: Size) -> List<Color> {
  require top + count <= scene.height

  List.filled_by(count * scene.width, i => pixel(scene, i % scene.width, top + i / scene.width))
}

fn pixel(scene: Scene, column: Size, row: Size) -> Color {
  color_at(scene.steps, scene.paper, cell_center(i32(column), i32(row), scene.pitch()))
}

// Runs a point backward through the steps, until it lands in a drop or reaches bare paper.
pub fn color_at(steps: [Step], paper: Color, start: Point) -> Color {
  var point = start
  for step in reverse steps {
    match step {
      :spread(spread) => {
        if spread.covers(point) { return spread.ink }
        point = spread.undo(point)
      }
      :stylus(stylus) => point = stylus.undo(point)
      :comb(comb) => point = comb.undo(point)
      :sway(sway) => point = sway.undo(point)
      :twist(twist) => point = twist.undo(point)
    }
  }

  paper
}
