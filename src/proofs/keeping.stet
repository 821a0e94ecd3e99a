// The proof that keeping.stet reads back the recipe in any file that png_format.stet describes.
part of keeping

pub proof fn recipe_comes_back(file: [u8], width: Side, height: Side, dpi: u16, recipe: Text) {
  require file.starts_with(head_of(width, height, dpi, recipe))
  claim recipe_in(file) == recipe

  spec head = head_of(width, height, dpi, recipe)
  head_is_gathered(width, height, dpi, recipe, file[head.size..])
}

spec fn is_whole(sealed: [u8]) -> Bool {
  sealed.size >= 12 and sealed.size - 12 >= size_in(sealed[..8])
}

spec fn size_in(bytes: [u8]) -> Int {
  require bytes.size == 8

  number_in(bytes[..4]) * 0x1_0000_0000 + number_in(bytes[4..])
}

spec fn number_in(bytes: [u8]) -> Int {
  require bytes.size == 4

  Int(bytes[0]) * 0x100_0000 + Int(bytes[1]) * 0x1_0000 + Int(bytes[2]) * 0x100 + bytes[3]
}

// Returns `sealed` with the pieces that it lacks, if `rest` begins with sound chunks that have
// them.
spec fn gathered(sealed: [u8], rest: [u8]) -> [u8]? {
  if is_whole(sealed) { return sealed }
  if rest.size < 12 { return none }
  (size, kind) = (number_in(rest[..4]), rest[4..8])
  if size > 1 << 20 or rest.size < size + 12 or kind == "IDAT".bytes or kind == "IEND".bytes {
    return none
  }

  if number_in(rest[size + 8..size + 12]) != crc.crc32_of(0, rest[4..size + 8]) { return none }
  gathered(
    if kind == "reCP".bytes { sealed + rest[8..size + 8] } else { sealed },
    rest[size + 12..],
  )
}

proof fn chunk_is_gathered(sealed: [u8], kind: [u8], contents: [u8], rest: [u8]) {
  require not is_whole(sealed), contents.size <= 1 << 20
  require kind.size == 4, kind != "IDAT".bytes, kind != "IEND".bytes
  claim gathered(sealed, chunk_of(kind, contents) + rest)
    == gathered(if kind == "reCP".bytes { sealed + contents } else { sealed }, rest)

  prove number_in((chunk_of(kind, contents) + rest)[..4]) == contents.size
}

proof fn pieces_are_gathered(recipe: Text, done: [u8], left: [u8], rest: [u8]) {
  require recipe.size < 1 << 62, done + left == seal_of(recipe.bytes)
  claim gathered(done, pieces_of(left) + rest) == seal_of(recipe.bytes)
  decreases left.size

  // The seal begins with the size, so it isn't whole until its last piece.
  prove is_whole(done) == left.is_empty()

  if not left.is_empty() {
    spec size = min(left.size, 1 << 20)
    chunk_is_gathered(done, "reCP", left[..size], pieces_of(left[size..]) + rest)
    pieces_are_gathered(recipe, done + left[..size], left[size..], rest)
  }
}

proof fn head_is_gathered(width: Side, height: Side, dpi: u16, recipe: Text, rest: [u8]) {
  require recipe.size < 1 << 62
  claim gathered([], (head_of(width, height, dpi, recipe) + rest)[8..]) == seal_of(recipe.bytes)

  spec per_meter = four_bytes((2 * Int(dpi) * 10_000 + 254) / (2 * 254))
  spec (header, resolution) =
    (four_bytes(width) + four_bytes(height) + [8, 2, 0, 0, 0], per_meter + per_meter + [1])
  spec pixels = chunk_of("IDAT", [0x78, 0x01]) + rest
  spec pieces = pieces_of(seal_of(recipe.bytes)) + pixels
  pieces_are_gathered(recipe, [], seal_of(recipe.bytes), pixels)
  chunk_is_gathered([], "pHYs", resolution, pieces)
  chunk_is_gathered([], "sRGB", [0], chunk_of("pHYs", resolution) + pieces)
  chunk_is_gathered(
    [],
    "IHDR",
    header,
    chunk_of("sRGB", [0]) + (chunk_of("pHYs", resolution) + pieces),
  )
}
