// Makes up recipes in the traditional patterns. They're text, for the binder to keep and edit.
import random { Rng }
import ./palettes { Palette }

pub type Pattern = stone | curl | chevron | nonpareil | bouquet | feather

pub type Millimeters = Int where 10 <= it <= 10_000, "has to be from 10 to 10000"

// The seed chooses the pattern and the palette if they're none.
pub data Request {
  seed: Int,
  pattern: Pattern?,
  palette: Palette?,
  width: Millimeters,
  height: Millimeters,
}

// Writes a recipe. Its methods take sizes in hundredths of the side of a square as large as the
// sheet, so a pattern grows with the sheet.
type Marbler { rng: Rng, width: F64, height: F64, text: Text }

pub fn recipe_text(request: Request) -> Text {
  var rng = random.new(request.seed)

  // Both are drawn even if they were given, so that asking for a palette doesn't move the drops.
  seeds_pattern = Pattern.all[rng.below(Pattern.all.size)]
  seeds_palette = Palette.all[rng.below(Palette.all.size)]
  pattern = request.pattern else seeds_pattern
  palette = request.palette else seeds_palette
  heading = """
    // Seed {request.seed}: the {pattern.name} pattern, in the {palette.name} palette.
    sheet {request.width} {request.height}
    paper {palette.paper}
    ink vein {palette.vein}
    ink first {palette.first}
    ink second {palette.second}
    ink third {palette.third}
    ink highlight {palette.highlight}

    """
  var marbler = Marbler {
    rng,
    width: F64(request.width),
    height: F64(request.height),
    text: heading,
  }

  marbler.throw_inks(fineness: if pattern is :stone { 3 } else { 1 })
  marbler.draw(pattern)
  marbler.text
}

// A greater fineness divides the same amount of ink into that many times as many drops.
fn Marbler.throw_inks(edit self, fineness: Int) {
  scale = 1.0 / F64(fineness).sqrt()
  @note("Throw each ink over the whole bath.")
  @throw("vein", 12 * fineness, radius: 17.0 * scale)
  @throw("first", 20 * fineness, radius: 12.0 * scale)
  @throw("second", 20 * fineness, radius: 9.5 * scale)
  @throw("third", 20 * fineness, radius: 6.5 * scale)
  @throw("highlight", 24 * fineness, radius: 3.6 * scale)
}

fn Marbler.draw(edit self, pattern: Pattern) {
  match pattern {
    :stone => {}
    :curl => {
      @note("Rake the stones into streaks, and curl them with a stylus.")
      @back_and_forth(angle: 0, distance: 24.0, gap: 20.0)
      for (x, y) in @spots(12, scatter: 0.25) { @swirl(x, y) }
    }
    :chevron => {
      @streak(distance: 22.0)
      @note("Comb down and up again, between the first tracks.")
      @back_and_forth(angle: 90, distance: 9.0, gap: 15.0)
    }
    :nonpareil => {
      @streak(distance: 38.0)
      @note("Draw a fine comb down once.")
      @comb(angle: 90, distance: 8.0, width: 0.6, gap: 5.0)
    }
    :bouquet => {
      @streak(distance: 32.0)
      @note("Draw a fine comb down, and then two rows of tines that weave apart and together.")
      @comb(angle: 90, distance: 5.0, width: 0.4, gap: 2.6)
      @comb(angle: 90, distance: 15.0, width: 1.6, gap: 26.0, wave: (5.5, 40.0))
      @comb(angle: 90, distance: 15.0, width: 1.6, gap: 26.0, shift: 0.5, wave: (-5.5, 40.0))
    }
    :feather => {
      @streak(distance: 18.0)
      @note("Draw a fine comb down, and then a wide one across and back.")
      @comb(angle: 90, distance: 5.0, width: 0.8, gap: 4.0)
      @back_and_forth(angle: 0, distance: 17.0, gap: 36.0)
    }
  }
}

fn Marbler.streak(edit self, distance: F64) {
  @note("Rake back and forth, to draw the stones out into streaks.")
  @back_and_forth(angle: 90, distance: 12.0, gap: 30.0)
  @back_and_forth(angle: 0, distance: distance, gap: 17.0)
}

fn Marbler.note(edit self, comment: Str) { @text.add("\n// {comment}\n") }

// Returns a size on this sheet, in millimeters.
fn Marbler.mm(self, size: F64) -> Text { decimal(size * (@width * @height).sqrt() / 100.0) }

fn decimal(number: F64) -> Text { number.to_fixed(2) }

// Returns a number that's within this share of `usual`.
fn Marbler.vary(edit self, usual: F64, by: F64) -> F64 {
  usual * (1.0 + by * (2.0 * @rng.float() - 1.0))
}

// Returns about `count` positions in random order, one in each cell of a grid over the sheet, so
// that no part is left bare. With a scatter of 1, a position may be anywhere in its cell.
fn Marbler.spots(edit self, count: Int, scatter: F64) -> List<(F64, F64)> {
  columns = (F64(count) * @width / @height).sqrt().round().to_int_clamped(1, count)
  rows = (count + columns / 2) / columns
  var spots = List<(F64, F64)>()
  for row in 0..rows {
    for column in 0..columns {
      x = (F64(column) + @vary(0.5, by: scatter)) * @width / F64(columns)
      y = (F64(row) + @vary(0.5, by: scatter)) * @height / F64(rows)
      spots.push((x, y))
    }
  }

  @rng.shuffle(edit spots)
  spots
}

fn Marbler.throw(edit self, ink: Str, count: Int, radius: F64) {
  for (x, y) in @spots(count, scatter: 0.9) {
    size = @vary(radius, by: 0.35)
    @text.add("drop {ink} at {decimal(x)} {decimal(y)} radius {@mm(size)}\n")
  }
}

// A tine passes through the sheet's corner, unless the comb is shifted by a share of its gap.
// A wave is its swing and its length.
fn Marbler.comb(
  edit self,
  angle: Int,
  distance: F64,
  width: F64,
  gap: F64,
  shift: F64 = 0.0,
  wave: (F64, F64)? = none,
) {
  pull = @vary(distance, by: 0.15)
  (x, y) = if angle == 0 { (0.0, shift * gap) } else { (shift * gap, 0.0) }
  @text.add("comb at {@mm(x)} {@mm(y)} angle {angle} distance {@mm(pull)}")
  @text.add(" width {@mm(width)} gap {@mm(gap)}")
  if wave is some((swing, length)) { @text.add(" wave {@mm(swing)} every {@mm(length)}") }
  @text.add("\n")
}

fn Marbler.back_and_forth(edit self, angle: Int, distance: F64, gap: F64) {
  spacing = @vary(gap, by: 0.15)
  @comb(angle, distance, spacing / 5.0, spacing)
  @comb(angle, -distance, spacing / 5.0, spacing, shift: 0.5)
}

fn Marbler.swirl(edit self, x: F64, y: F64) {
  turns = @vary(1.3, by: 0.25)
  @text.add("swirl at {decimal(x)} {decimal(y)} radius {@mm(1.0)}")
  @text.add(" turns {decimal(turns)} width {@mm(6.0)}\n")
}
