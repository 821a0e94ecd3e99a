// Paints a sheet a strip at a time, in either version, and joins the strips into a PNG. The claims
// on `Png.finish` are the ones about the whole file.
import ./fast { Painter, band_rows }
import ./lines { Lines, color_in, lines_join }
import ./model { is_ink_or_paper, is_right, pixel_at, shows }
import ./plain
import ./png { Band, Encoder }
import ./scene { Scene }

// The plain version has no painter. `kept` is the recipe to store in the image, if any.
pub type Sheet { pub readonly scene: Scene, pub readonly kept: Text?, painter: Painter? }
  claim if @painter is some(painter) { identical(painter.scene, @scene) }

// No shortcut gives a wrong color. The plain version takes none.
pub spec fn Sheet.is_exact(self) -> Bool {
  if @painter is some(painter) { painter.is_exact() } else { true }
}

pub fn Sheet.of(scene: Scene, kept: Text?, is_plain: Bool) -> Sheet {
  claim identical(result.scene, scene) and result.kept == kept
  claim if is_plain { result.is_exact() }

  Sheet { scene, kept, painter: if is_plain { none } else { Painter.of(scene) } }
}

// A band, and where it belongs.
pub type Strip { pub readonly sheet: ProofOnly<Sheet>, top: Size, band: Band }
  claim shows(@band.lines, @sheet.scene, @sheet.is_exact(), @top)

// Returns the first row of each strip.
pub fn Sheet.tops(self) -> List<Size> {
  List.filled_by(@scene.height.ceil_div(band_rows), number => number * band_rows)
}

// Vector lanes trace this many points through one step in a fraction of a second.
const max_quick_work = 100_000_000

// Whether every strip is sure to be painted in about that time, even if no shortcut helps.
pub fn Sheet.has_quick_strips(self) -> Bool {
  points = @scene.width * band_rows * @scene.smoothing * @scene.smoothing
  @painter is not none and @scene.steps.size < max_quick_work / points
}

pub fn Sheet.strip(self, top: Size) -> Strip {
  require top < @scene.height
  claim identical(result.sheet, self)

  count = min(band_rows, @scene.height - top)
  painted = if @painter is some(painter) {
    painter.paint(top, count)
  } else {
    plain_lines(@scene, top, count)
  }

  Strip { sheet: proof_only(self), top, band: Band.of(painted) }
}

fn plain_lines(scene: Scene, top: Size, count: Size) -> Lines {
  claim shows(result, scene, true, top)

  var painted = Lines.black(scene.width, count)
  for row in 0..count {
    colors = plain.rows(scene, top + row, 1).map(color => u32(color))
    prove every x, color in colors { is_right(scene, true, x, top + row, color) }
    painted.put(row, 0, colors)
  }

  painted
}

// A sheet's PNG, as far as it has been passed to `add`.
pub type Png {
  pub readonly sheet: ProofOnly<Sheet>,
  pub readonly is_unmixed: ProofOnly<Bool> = proof_only(true),  // No strip was from another sheet.
  encoder: Encoder,
}
  claim @encoder.is_for(@sheet.scene.width, @sheet.scene.height, @sheet.scene.dpi, @sheet.kept)
  claim if @encoder.is_open and @is_unmixed {
    every row in 0..@encoder.row_count {
      every column in 0..@encoder.width {
        is_right(@sheet.scene, @sheet.is_exact(), column, row, @pixel(column, row))
      }
    }
  }

// Returns the color that a reader of the PNG finds.
pub spec fn Png.pixel(self, column: Int, row: Int) -> Int {
  color_in(@encoder.lines, @encoder.width, column, row)
}

pub fn Png.start<E>(sheet: Sheet, add: fn([u8]) fails E) -> Png {
  claim if succeeds { identical(result.sheet, sheet) and result.is_unmixed }

  scene = sheet.scene
  Png {
    sheet: proof_only(sheet),
    encoder: Encoder.start(scene.width, scene.height, u16(scene.dpi), sheet.kept, add),
  }
}

// That the strips come in order, with none left out, is checked as they come.
pub fn Png.add<E>(edit self, strip: Strip, add: fn([u8]) fails E) {
  require @encoder.is_open,
    strip.top == @encoder.row_count,
    strip.band.lines.width == @encoder.width
  claim identical(@sheet, old @sheet)
  claim @is_unmixed == (old @is_unmixed and identical(strip.sheet, @sheet))

  @is_unmixed = proof_only(@is_unmixed and identical(strip.sheet, @sheet))
  proof lines_join(@encoder.lines, @encoder.row_count, strip.band.lines)
  @encoder.add(strip.band, add)
}

pub fn Png.finish<E>(edit self, add: fn([u8]) fails E) {
  spec scene = (old @sheet).scene

  // What was sent is a whole PNG, of the sheet's size and resolution, with its kept recipe or none.
  claim if succeeds {
    @encoder.has_sent_png()
      and @encoder.is_for(scene.width, scene.height, scene.dpi, (old @sheet).kept)
  }

  // Without smoothing, each of its pixels is an ink or the paper.
  claim if succeeds and @is_unmixed and scene.smoothing == 1 {
    every row in 0..scene.height {
      every column in 0..scene.width {
        is_ink_or_paper(scene.steps, scene.paper, @pixel(column, row))
      }
    }
  }

  // Each pixel is the plain version's, unless the chart or the patches give a wrong color.
  claim if succeeds and @is_unmixed and @sheet.is_exact() {
    every row in 0..scene.height {
      every column in 0..scene.width { @pixel(column, row) == pixel_at(scene, column, row) }
    }
  }

  @encoder.finish(add)
}
