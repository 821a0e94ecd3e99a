// How a recipe is kept in a PNG. It's sealed with its size and checksum, and cut into pieces, which
// go in chunks of their own ahead of the pixels. A text chunk wouldn't do, since a comment may hold
// a zero byte, and some viewers refuse an image that has a lot of text.
part proofs/keeping

import crc
import io
import ./lines { Side }
import ./png { signature }
import ./png_format { chunk_of, four_bytes, head_of, pieces_of, seal_of }

// The letters' cases say that a viewer can skip this private chunk, and that an editor which
// changes the pixels has to drop it.
pub const chunk_kind = "reCP"

// Some viewers refuse a chunk of a few megabytes.
pub const max_piece_bytes = 1 << 20

const seal_size = 12

// A chunk's own checksum wouldn't show that a piece is missing or out of order.
pub fn seal(recipe: [u8]) -> List<u8> {
  claim result == seal_of(recipe)

  concat([u64(recipe.size).be_bytes(), crc.crc32(0, recipe).be_bytes(), recipe])
}

pub table Problem | message: Str {
  not_png         | "isn't a PNG"
  no_recipe       | "has no recipe, which only `render --keep-recipe` stores"
  damaged         | "is a damaged PNG, so its recipe can't be read"
  cut_short       | "is a PNG that's cut short or damaged, so its recipe can't be read"
}

// An image may not fit in memory, so this reads more of it only while the recipe is cut short.
pub fn read_recipe(take image: io.Reader) -> Text {
  var wanted = 4096
  loop {
    has_ended = image.fill(wanted) < wanted
    text = recipe_in(image.buffered()) catch problem {
      if problem is :cut_short and not has_ended {
        wanted *= 2
        continue
      }

      if problem is not :not_png { drain_pipe(edit image) }
      fail problem
    }

    drain_pipe(edit image)
    return text
  }
}

// Whatever is writing the image would fail if the rest of it were left unread.
fn drain_pipe(edit image: io.Reader) {
  if image.size() is none {
    while image.next() is not none {}
  }
}

// This can be given just the start of a file, from its signature on. It then gives the whole file's
// answer, or fails with `cut_short`.
pub fn recipe_in(file: [u8]) -> Text {
  claim every recipe: Text {
    if file.starts_with(signature) and gathered([], file[8..]) == seal_of(recipe.bytes) {
      succeeds and result == recipe
    }
  }

  var rest = file.strip_prefix(signature) else fail Problem.not_png
  var sealed = List<u8>(), is_damaged = false
  while not has_every_piece(sealed) {
    invariant if gathered([], file[8..]) is some(whole) { gathered(sealed, rest) == whole }

    kind = rest.slice(4, 8) else fail Problem.cut_short
    if kind == "IDAT".bytes or kind == "IEND".bytes {
      fail if is_damaged or not sealed.is_empty() { Problem.damaged } else { Problem.no_recipe }
    }

    // To follow a size that's plainly wrong could take gigabytes of the image into memory.
    size = Int(rest.load_be32(0))
    if size > max_piece_bytes and not may_be_large(kind) { fail Problem.damaged }

    end = 8 + size
    checksum = rest.be32(end) else fail Problem.cut_short
    if checksum != crc.crc32(0, rest[4..end]) {
      is_damaged = true  // The recipe may still be whole.
    } else if kind == chunk_kind.bytes {
      sealed.extend(rest[8..end])
    }

    rest = rest[end + 4..]
  }

  recipe = sealed[seal_size..]
  if seal(recipe) != sealed { fail Problem.damaged }
  recipe.utf8() else fail Problem.damaged
}

// Only another program's chunk may be larger than a piece.
fn may_be_large(kind: [u8]) -> Bool {
  kind.all(byte => byte.is_letter())
    and not ["IHDR", "sRGB", "pHYs", chunk_kind].any(own => own.bytes == kind)
}

fn has_every_piece(sealed: [u8]) -> Bool {
  claim result == is_whole(sealed)

  sealed.size >= seal_size and u64(sealed.size - seal_size) >= sealed.load_be64(0)
}
