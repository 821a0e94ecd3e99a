// Makes up recipes in the traditional patterns. They're text, for the binder to keep and edit.
import random { Rng }
import ./batches { max_drops, max_seed }
import ./palettes { Palette }

pub type Pattern = stone | curl | chevron | nonpareil | bouquet | feather

pub type Millimeters = Int where 10 <= it <= 10_000, "has to be from 10 to 10000"

// The size of a pattern, as a percentage of its size on the usual sheet.
pub type Scale = Int where 25 <= it <= 400, "has to be from 25 to 400"

pub const usual_width = 210
pub const usual_height = 148

// The seed chooses the pattern and the palette if they're none. With no scale, the pattern grows
// with the sheet.
pub data Request {
  seed: Int,
  pattern: Pattern?,
  palette: Palette?,
  width: Millimeters,
  height: Millimeters,
  scale: Scale? = none,
}

pub data TooManyDrops { needed: Int }

// Writes a recipe. Its methods take sizes in hundredths of `side`. A square with that side holds
// as much of the pattern as the usual sheet does.
type Marbler { rng: Rng, width: F64, height: F64, side: F64, text: Text }

fn Marbler.new(rng: Rng, width: Millimeters, height: Millimeters, take text: Text) -> Marbler {
  Marbler { rng, width: F64(width), height: F64(height), side: F64(width * height).sqrt(), text }
}

// The inks, in the order that they're thrown, with their drops on the usual sheet.
table Ink   | count: Int | radius: F64 {
  vein      | 12         | 17.0
  first     | 20         | 12.0
  second    | 20         | 9.5
  third     | 20         | 6.5
  highlight | 24         | 3.6
}

// A drop's radius differs from its ink's by up to this share.
const radius_spread = 0.35

const usual_swirls = 12

pub fn recipe_text(request: Request) -> Text {
  var rng = random.new(request.seed)

  // Both are drawn even if they were given, so that asking for a palette doesn't move the drops.
  seeds_pattern = Pattern.all[rng.below(Pattern.all.size)]
  seeds_palette = Palette.all[rng.below(Palette.all.size)]
  pattern = request.pattern else seeds_pattern
  palette = request.palette else seeds_palette
  heading = """
    // Seed {request.seed}: the {pattern.name} pattern, in the {palette.name} palette.
    sheet {request.width} {request.height}
    paper {palette.paper}
    ink vein {palette.vein}
    ink first {palette.first}
    ink second {palette.second}
    ink third {palette.third}
    ink highlight {palette.highlight}

    """
  fineness = if pattern is :stone { 3 } else { 1 }
  if request.scale is some(scale) {
    // This draws the numbers that the usual sheet's drops would, so that its combs come next.
    var usual = Marbler(rng, usual_width, usual_height, "")
    usual.throw_inks(fineness)

    var marbler = Marbler(usual.rng, request.width, request.height, heading)
    marbler.side = usual.side * (F64(scale) / 100.0)
    marbler.sprinkle_inks(fineness, request.seed)
    marbler.draw(pattern, marbler.swirls_to_fill())
    return marbler.text
  }

  var marbler = Marbler(rng, request.width, request.height, heading)
  marbler.throw_inks(fineness)
  marbler.draw(pattern, usual_swirls)
  marbler.text
}

// A greater fineness divides the same amount of ink into that many times as many drops.
fn Ink.radius_at(self, fineness: Int) -> F64 { @radius * (1.0 / F64(fineness).sqrt()) }

fn Marbler.throw_inks(edit self, fineness: Int) {
  @note("Throw each ink over the whole bath.")
  for ink in Ink.all {
    @throw(ink.name, ink.count * fineness, ink.radius_at(fineness))
  }
}

// Combs pull in whatever lies beyond the sheet, so the bath that's inked is at least this share of
// `side` each way.
const min_bath = 0.65

// Drops at random leave more gaps than those on a grid. The later inks spread the vein outward, so
// it closes the gaps best if it keeps in from the edges, by this share of the sheet's shorter side.
const vein_margin = 0.175

fn Marbler.sprinkle_inks(edit self, fineness: Int, seed: Int) {
  bath = (max(@width, min_bath * @side), max(@height, min_bath * @side))
  counts = Ink.all.map(ink => @count_over(bath, ink.count * fineness))
  if counts.sum() > max_drops { fail TooManyDrops { needed: counts.sum() } }

  inset = 2.0 * vein_margin * min(@width, @height)
  var seeds = random.stream(seed, 1)
  @note("Throw the vein over the middle of the bath, and the other inks over all of it.")
  for i, ink in Ink.all {
    (wide, high) = if ink is :vein { (@width - inset, @height - inset) } else { bath }
    radius = ink.radius_at(fineness)
    (smallest, largest) = (radius * (1.0 - radius_spread), radius * (1.0 + radius_spread))
    @text.add("sprinkle {ink.name} count {counts[i]} radius {@mm(smallest)} to {@mm(largest)}")
    @text.add(" seed {seeds.between(0, max_seed)}")
    @text.add(" over {@corner(-wide, -high)} to {@corner(wide, high)}\n")
  }
}

// Returns the corner of a rectangle of this size, in the middle of the sheet.
fn Marbler.corner(self, wide: F64, high: F64) -> Text {
  "{decimal((@width + wide) / 2.0)} {decimal((@height + high) / 2.0)}"
}

// Returns how many things go on a rectangle of this size, if the usual sheet has `usual` of them.
fn Marbler.count_over(self, size: (F64, F64), usual: Int) -> Int {
  (F64(usual) * size.0 * size.1 / (@side * @side)).round().to_int() else panic("sizes are finite")
}

// Even the narrowest sheet gets a whole row of swirls.
fn Marbler.swirls_to_fill(self) -> Int {
  spacing = @side / F64(usual_swirls).sqrt()
  @count_over((max(@width, spacing), max(@height, spacing)), usual_swirls)
}

fn Marbler.draw(edit self, pattern: Pattern, swirls: Int) {
  match pattern {
    :stone => {}
    :curl => {
      @note("Rake the stones into streaks, and curl them with a stylus.")
      @back_and_forth(angle: 0, distance: 24.0, gap: 20.0)
      for (x, y) in @spots(swirls, scatter: 0.25) { @swirl(x, y) }
    }
    :chevron => {
      @streak(distance: 22.0)
      @note("Comb down and up again, between the first tracks.")
      @back_and_forth(angle: 90, distance: 9.0, gap: 15.0)
    }
    :nonpareil => {
      @streak(distance: 38.0)
      @note("Draw a fine comb down once.")
      @comb(angle: 90, distance: 8.0, width: 0.6, gap: 5.0)
    }
    :bouquet => {
      @streak(distance: 32.0)
      @note("Draw a fine comb down, and then two rows of tines that weave apart and together.")
      @comb(angle: 90, distance: 5.0, width: 0.4, gap: 2.6)
      @comb(angle: 90, distance: 15.0, width: 1.6, gap: 26.0, wave: (5.5, 40.0))
      @comb(angle: 90, distance: 15.0, width: 1.6, gap: 26.0, shift: 0.5, wave: (-5.5, 40.0))
    }
    :feather => {
      @streak(distance: 18.0)
      @note("Draw a fine comb down, and then a wide one across and back.")
      @comb(angle: 90, distance: 5.0, width: 0.8, gap: 4.0)
      @back_and_forth(angle: 0, distance: 17.0, gap: 36.0)
    }
  }
}

fn Marbler.streak(edit self, distance: F64) {
  @note("Rake back and forth, to draw the stones out into streaks.")
  @back_and_forth(angle: 90, distance: 12.0, gap: 30.0)
  @back_and_forth(angle: 0, distance: distance, gap: 17.0)
}

fn Marbler.note(edit self, comment: Str) { @text.add("\n// {comment}\n") }

// Returns a size on this sheet, in millimeters.
fn Marbler.mm(self, size: F64) -> Text { decimal(size * @side / 100.0) }

fn decimal(number: F64) -> Text { number.to_fixed(2) }

// Returns a number that's within this share of `usual`.
fn Marbler.vary(edit self, usual: F64, by: F64) -> F64 {
  usual * (1.0 + by * (2.0 * @rng.float() - 1.0))
}

// Returns about `count` positions in random order, one in each cell of a grid over the sheet, so
// that no part is left bare. With a scatter of 1, a position may be anywhere in its cell.
fn Marbler.spots(edit self, count: Int, scatter: F64) -> List<(F64, F64)> {
  columns = (F64(count) * @width / @height).sqrt().round().to_int_clamped(1, count)
  rows = (count + columns / 2) / columns
  var spots = List<(F64, F64)>()
  for row in 0..rows {
    for column in 0..columns {
      x = (F64(column) + @vary(0.5, by: scatter)) * @width / F64(columns)
      y = (F64(row) + @vary(0.5, by: scatter)) * @height / F64(rows)
      spots.push((x, y))
    }
  }

  @rng.shuffle(edit spots)
  spots
}

fn Marbler.throw(edit self, ink: Str, count: Int, radius: F64) {
  for (x, y) in @spots(count, scatter: 0.9) {
    size = @vary(radius, by: radius_spread)
    @text.add("drop {ink} at {decimal(x)} {decimal(y)} radius {@mm(size)}\n")
  }
}

// A tine passes through the sheet's corner, unless the comb is shifted by a share of its gap.
// A wave is its swing and its length.
fn Marbler.comb(
  edit self,
  angle: Int,
  distance: F64,
  width: F64,
  gap: F64,
  shift: F64 = 0.0,
  wave: (F64, F64)? = none,
) {
  pull = @vary(distance, by: 0.15)
  (x, y) = if angle == 0 { (0.0, shift * gap) } else { (shift * gap, 0.0) }
  @text.add("comb at {@mm(x)} {@mm(y)} angle {angle} distance {@mm(pull)}")
  @text.add(" width {@mm(width)} gap {@mm(gap)}")
  if wave is some((swing, length)) { @text.add(" wave {@mm(swing)} every {@mm(length)}") }
  @text.add("\n")
}

fn Marbler.back_and_forth(edit self, angle: Int, distance: F64, gap: F64) {
  spacing = @vary(gap, by: 0.15)
  @comb(angle, distance, spacing / 5.0, spacing)
  @comb(angle, -distance, spacing / 5.0, spacing, shift: 0.5)
}

fn Marbler.swirl(edit self, x: F64, y: F64) {
  turns = @vary(1.3, by: 0.25)
  @text.add("swirl at {decimal(x)} {decimal(y)} radius {@mm(1.0)}")
  @text.add(" turns {decimal(turns)} width {@mm(6.0)}\n")
}
