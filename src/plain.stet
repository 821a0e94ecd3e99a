// The plain version, which traces each point alone. It defines what a sheet looks like.
import ./formulas { Point, Step }
import ./recipe { Color }

// Runs a point backward through the steps, until it lands in a drop or reaches bare paper.
pub fn color_at(steps: [Step], paper: Color, start: Point) -> Color {
  var point = start
  for step in reverse steps {
    match step {
      :spread(spread) => {
        if spread.covers(point) { return spread.ink }
        point = spread.undo(point)
      }
    }
  }

  paper
}
