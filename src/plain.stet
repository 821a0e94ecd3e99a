// The plain version, which traces each point alone. It defines what a sheet looks like.
import ./formulas { Point, Speck, Step }
import ./model { blue_of, colors_in, green_of, is_ink_or_paper, pixel_at, red_of, traced }
import ./recipe { Color }
import ./scene { Scene, cell_center }

// Returns the pixels of `count` rows, starting at row `top`.
pub fn rows(scene: Scene, top: Size, count: Size) -> List<Color> {
  require top + count <= scene.height
  claim result.size == count * scene.width
  claim every i, color in result {
    color == pixel_at(scene, i % scene.width, top + i / scene.width)
  }

  claim if scene.smoothing == 1 {
    every color in result { is_ink_or_paper(scene.steps, scene.paper, color) }
  }

  List.filled_by(count * scene.width, i => pixel(scene, i % scene.width, top + i / scene.width))
}

fn pixel(scene: Scene, column: Size, row: Size) -> Color {
  claim result == pixel_at(scene, column, row)
  claim if scene.smoothing == 1 { is_ink_or_paper(scene.steps, scene.paper, result) }

  side = scene.smoothing
  var red = 0, green = 0, blue = 0
  spec colors = colors_in(scene, column, row)
  for down in 0..side {
    invariant are_totals(colors[..down * side], red, green, blue)

    for across in 0..side {
      invariant are_totals(colors[..down * side + across], red, green, blue)

      point = cell_center(i32(column * side + across), i32(row * side + down), scene.pitch())
      color = Int(color_at(scene.steps, scene.paper, point))
      prove color == colors[down * side + across]
      red += color / 0x1_0000
      green += color / 0x100 % 0x100
      blue += color % 0x100
    }
  }

  count = side * side
  Color(mean(red, count) * 0x1_0000 + mean(green, count) * 0x100 + mean(blue, count))
}

spec fn are_totals(colors: [u32], red: Int, green: Int, blue: Int) -> Bool {
  red == colors.sum(color => red_of(color))
    and green == colors.sum(color => green_of(color))
    and blue == colors.sum(color => blue_of(color))
}

// Rounds to the nearest whole number.
fn mean(total: Int, count: Int) -> Int { (total + count / 2) / count }

// Runs a point backward through the steps, until it lands in a drop or reaches bare paper.
pub fn color_at(steps: [Step], paper: Color, start: Point) -> Color {
  claim is_ink_or_paper(steps, paper, result)
  claim result == traced(steps, :adrift(Speck.at(start))).color(paper)

  var speck = Speck.at(start)
  for step in reverse steps {
    match step {
      :spread(spread) => {
        if spread.covers(speck.point) { return spread.ink }
        speck = spread.undo(speck)
      }
      :stylus(stylus) => speck.point = stylus.undo(speck.point)
      :comb(comb) => speck.point = comb.undo(speck.point)
      :sway(sway) => speck.point = sway.undo(speck.point)
      :twist(twist) => speck.point = twist.undo(speck.point)
    }
  }

  paper
}
