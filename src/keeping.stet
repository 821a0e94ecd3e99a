// How a recipe is kept in a PNG. It's sealed with its size and checksum, and cut into pieces, which
// go in chunks of their own ahead of the pixels. A text chunk wouldn't do, since a comment may hold
// a zero byte, and some viewers refuse an image that has a lot of text.
import crc
import ./png_format { seal_of }

// The letters' cases say that a viewer can skip this private chunk, and that an editor which
// changes the pixels has to drop it.
pub const chunk_kind = "reCP"

// Some viewers refuse a chunk of a few megabytes.
pub const max_piece_bytes = 1 << 20

// A chunk's own checksum wouldn't show that a piece is missing or out of order.
pub fn seal(recipe: [u8]) -> List<u8> {
  claim result == seal_of(recipe)

  concat([u64(recipe.size).be_bytes(), crc.crc32(0, recipe).be_bytes(), recipe])
}
