import crc
import ./notation

fn typical(seed: Int, pattern: Pattern?, palette: Palette? = none) -> Text {
  recipe_text(Request { seed, pattern, palette, width: 210, height: 148 })
}

test "every sample with no scale is a recipe for the sheet that was asked for" (request: Request) {
  recipe = notation.parse(recipe_text(Request { ..request, scale: none }))
  expect (recipe.width, recipe.height) == (F64(request.width), F64(request.height))
}

test "the smallest, largest and longest sheets have samples in every pattern" {
  (width, height) = (Millimeters(each(10, 10_000)), Millimeters(each(10, 10_000)))
  request = Request { seed: 1, pattern: each(Pattern.all), palette: none, width, height }
  expect notation.parse(recipe_text(request)).actions.size >= 90
}

test "a combed sample has about a hundred drops and strokes" {
  pattern = each(Pattern.all.filter(known => known is not :stone))
  expect 90 <= notation.parse(typical(1, pattern)).actions.size <= 115
}

// People keep seeds, so a change to this number changes their papers.
expect crc.crc32(0, Pattern.all.map(pattern => typical(7, pattern)).join("")) == 2_158_835_427

test "another seed moves the drops, and another palette only recolors them" {
  antique = typical(1, :curl, :antique).cut_text("// Throw").1
  expect typical(1, :curl, :indigo).cut_text("// Throw").1 == antique
  expect typical(2, :curl, :antique).cut_text("// Throw").1 != antique
}

fn scaled(seed: Int, pattern: Pattern?, size: (Millimeters, Millimeters), scale: Scale) -> Text {
  recipe_text(Request { seed, pattern, palette: none, width: size.0, height: size.1, scale })
}

// Returns the number that follows this word, on each of the command's lines that has it.
fn numbers(text: Str, command: Str, label: Str) -> List<F64> {
  text.lines().filter(line => line.starts_with(command)).filter_map(line => {
    words = line.words().list()
    words[try words.find(label) + 1].to_float()
  })
}

fn drop_count(text: Str) -> F64 { numbers(text, "sprinkle", "count").sum() }

// These sheets go from a speck of the pattern to more of it than the limit allows.
type Doublings = Int where 0 <= it <= 10

fn side_of(doublings: Doublings) -> Millimeters { Millimeters(min(10 << doublings, 10_000)) }

test "a scaled sample is a recipe within the limit, or else it's over the limit" (
  seed: Int,
  pattern: Pattern?,
  wide: Doublings,
  high: Doublings,
  scale: Scale,
) {
  size = (side_of(wide), side_of(high))
  text = scaled(seed, pattern, size, scale) catch e {
    expect e.needed > 20_000
    return
  }

  expect 39.0 <= drop_count(text) <= 20_000.0 and not text.contains("\ndrop")

  // The counts are put aside, since it's slow to make so many drops here.
  recipe = notation.parse(text.lines().map(line => with_one_drop(line)).join("\n"))
  expect (recipe.width, recipe.height) == (F64(size.0), F64(size.1))
}

fn with_one_drop(line: Str) -> Text {
  (start, some(rest)) = line.cut_text(" count ") else return line
  "{start} count 1 {rest.cut(' ').1 else ""}"
}

test "a scaled sample has the usual one's pattern, palette and sizes, whatever its sheet" (
  seed: Int,
  scale: Scale,
) {
  usual = typical(seed, none)
  for size in [(Millimeters(10), Millimeters(10)), (400, 90)] {
    text = scaled(seed, none, size, scale)
    expect text.lines()[0] == usual.lines()[0] and text.lines()[2..8] == usual.lines()[2..8]

    // Each length is rounded to two decimals, both before and after it's scaled.
    share = F64(scale) / 100.0
    slack = 0.005_001 * (1.0 + share)
    for label in ["distance", "width", "gap", "wave", "every"] {
      (found, wanted) = (numbers(text, "comb", label), numbers(usual, "comb", label))
      expect found.size == wanted.size
      for i, length in found { expect (length - share * wanted[i]).abs() <= slack }
    }

    for label in ["radius", "width"] {
      for length in numbers(text, "swirl", label) {
        expect (length - share * numbers(usual, "swirl", label)[0]).abs() <= slack
      }
    }

    for ink in Ink.all {
      smallest = numbers(text, "sprinkle {ink.name}", "radius")[0]
      largest = numbers(text, "sprinkle {ink.name}", "to")[0]
      radii = numbers(usual, "drop {ink.name}", "radius").map(radius => share * radius)
      expect radii.all(radius => smallest - slack <= radius <= largest + slack)
      expect largest < 2.1 * smallest
    }
  }
}

test "drops and swirls grow in number with the area" {
  for (size, scale, sheets) in [((210, 148), 100, 1), ((630, 296), 100, 6), ((210, 148), 25, 16)] {
    text = scaled(1, :curl, (Millimeters(size.0), Millimeters(size.1)), Scale(scale))
    expect drop_count(text) == F64(96 * sheets)
    expect (numbers(text, "swirl", "turns").size - 12 * sheets).abs() <= sheets
  }

  expect drop_count(scaled(1, :stone, (700, 500), 100)) == 3244.0
  expect numbers(scaled(1, :curl, (10, 10), 400), "swirl", "turns").size == 1
}

test "a sample is refused just when it passes 20000 drops" {
  expect drop_count(scaled(1, :bouquet, (1000, 6474), 100)) == 19_997.0
  expect scaled(1, :bouquet, (1000, 6475), 100) fails TooManyDrops { needed: 20_001 }
}
