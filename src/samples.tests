import crc
import ./notation

fn typical(seed: Int, pattern: Pattern?, palette: Palette? = none) -> Text {
  recipe_text(Request { seed, pattern, palette, width: 210, height: 148 })
}

test "every sample is a recipe for the sheet that was asked for" (request: Request) {
  recipe = notation.parse(recipe_text(request))
  expect (recipe.width, recipe.height) == (F64(request.width), F64(request.height))
}

test "the smallest, largest and longest sheets have samples in every pattern" {
  (width, height) = (Millimeters(each(10, 10_000)), Millimeters(each(10, 10_000)))
  request = Request { seed: 1, pattern: each(Pattern.all), palette: none, width, height }
  expect notation.parse(recipe_text(request)).actions.size >= 90
}

test "a combed sample has about a hundred drops and strokes" {
  pattern = each(Pattern.all.filter(known => known is not :stone))
  expect 90 <= notation.parse(typical(1, pattern)).actions.size <= 115
}

// People keep seeds, so a change to this number changes their papers.
expect crc.crc32(0, Pattern.all.map(pattern => typical(7, pattern)).join("")) == 2_158_835_427

test "another seed moves the drops, and another palette only recolors them" {
  antique = typical(1, :curl, :antique).cut_text("// Throw").1
  expect typical(1, :curl, :indigo).cut_text("// Throw").1 == antique
  expect typical(2, :curl, :antique).cut_text("// Throw").1 != antique
}
