import codec
import ./lines { Lines }
import ./png { Band, Encoder }

// Returns a PNG of one black pixel.
fn image_with(kept: Text?) -> List<u8> {
  var file = List<u8>()
  var encoder = Encoder.start(1, 1, 300, kept, piece => file.extend(piece))
  encoder.add(Band.of(Lines.black(1, 1)), piece => file.extend(piece))
  encoder.finish(piece => file.extend(piece))
  file
}

// The recipe's chunks follow the signature, IHDR, sRGB and pHYs.
const start = 8 + 25 + 13 + 21
const framing = 12
const short = "// 墨\nsheet 1 1\n"
const short_end = start + framing + seal_size + short.size

test "any text comes back" (recipe: Text) { expect recipe_in(image_with(recipe)) == recipe }

test "a recipe may fill its pieces exactly, or run on into another, even within a character" {
  recipe = "x".repeat(each(1, 2) * max_piece_bytes - seal_size - each(0..5)) + "墨"
  expect recipe_in(image_with(recipe)) == recipe
}

// Images that are already saved depend on these bytes, which were worked out apart from this code.
test "the stored form never changes" {
  expect codec.hex(image_with(short)[start..short_end])
    == "0000001d726543500000000000000011e8ae1ac72f2f20e5a2a80a7368656574203120310ad47d7706"
}

test "a file that's cut anywhere gives the whole recipe, or is refused" {
  file = image_with(short)
  for size in 0..=file.size {
    if size < signature.size {
      expect recipe_in(file[..size]) fails :not_png
    } else if size < short_end {
      expect recipe_in(file[..size]) fails :cut_short
    } else {
      expect recipe_in(file[..size]) == short
    }
  }
}

test "a wrong bit anywhere in the recipe's chunk is noticed" {
  file = image_with(short)
  for at in start..short_end {
    for bit in 0..8 {
      var changed = copy file
      changed[at] ^= u8(1 << bit)
      expect recipe_in(changed) fails :damaged | :cut_short
    }
  }
}

test "a size that's plainly wrong is refused without asking for more of the file" {
  var file = image_with(short)
  at = each(8, 8 + 25, 8 + 25 + 13, start)
  for offset in 0..each(1, 8) { file[at + offset] = 0x7f }
  expect recipe_in(file) fails :damaged
}

test "another program's chunk is passed over, however large it is" {
  contents = concat(["iTXt", "x".repeat(2 * max_piece_bytes)])
  other = concat([u32(contents.size - 4).be_bytes(), contents, crc.crc32(0, contents).be_bytes()])
  (kept, unkept) = (image_with(short), image_with(none))
  expect recipe_in(concat([kept[..start], other, kept[start..]])) == short
  expect recipe_in(concat([unkept[..start], other, unkept[start..]])) fails :no_recipe
}

test "damage to the resolution or the pixels doesn't cost the recipe" {
  var file = image_with(short)
  file[each(start - 6, short_end + 8, file.size - 1)] ^= 1
  expect recipe_in(file) == short
}

test "pieces that are missing, repeated or out of order are noticed" {
  file = image_with(["a", "b", "c"].map(letter => letter.repeat(max_piece_bytes)).join(""))
  end = start + 4 * framing + seal_size + 3 * max_piece_bytes
  pieces = file[start..end].chunks(framing + max_piece_bytes).list()
  order: List<Int> = each([1, 2, 3], [0, 2, 3], [0, 1, 2], [0, 2, 1, 3], [0, 1, 1, 3], [3, 0, 1, 2])
  changed = concat([file[..start], order.flat_map(index => copy pieces[index]), file[end..]])
  expect recipe_in(changed) fails :damaged
}

test "an image that keeps nothing has no recipe, even if its pixels are cut off" {
  file = image_with(none)
  expect recipe_in(file[..each(start + 8, file.size)]) fails :no_recipe
}

test "any other bytes after the signature are refused" (rest: List<u8>) {
  expect recipe_in(concat([signature, rest])) fails :no_recipe | :damaged | :cut_short
}
