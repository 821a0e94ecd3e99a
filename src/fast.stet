// The vector version, which carries a block of points through each step together, on every core.
import ./block { Block, afloat, lanes }
import ./plain { is_ink_or_paper }
import ./recipe { Color }
import ./scene { Scene, Smoothing, cell_center, max_smoothing }

// A block is a small patch of the sheet, so that its points tend to land in the same few drops.
const block_width = 8
pub const block_height = 8

// A tile has a block's shape, in pixels. With smoothing, it takes a square of blocks to trace it.
const tile_stride = block_width * max_smoothing
type TilePoints = [u32; tile_stride * block_height * max_smoothing]

// Returns the pixels of `count` rows, starting at row `top`.
pub fn rows(scene: Scene, top: Size, count: Size) -> List<Color> {
  require top + count <= scene.height
  tested claim same as plain.rows
  claim result.size == count * scene.width
  claim if scene.smoothing == 1 { has_only_inks(scene, result) }

  var pixels = List.filled(count * scene.width, scene.paper)
  pixels.parallel_chunks(block_height * scene.width, (start, edit band) => {
    paint_band(scene, top + start / scene.width, edit band)
  })

  pixels
}

spec fn has_only_inks(scene: Scene, pixels: [Color]) -> Bool {
  every color in pixels { is_ink_or_paper(scene.steps, scene.paper, color) }
}

spec fn is_all_inks(scene: Scene, points: [u32]) -> Bool {
  every color in points {
    color <= 0xff_ffff and is_ink_or_paper(scene.steps, scene.paper, color)
  }
}

// Paints one row of tiles. Those at the edges are traced whole, and then cropped.
fn paint_band(scene: Scene, top: Size, edit band: [Color]) {
  claim if scene.smoothing == 1 and has_only_inks(scene, old band) { has_only_inks(scene, band) }

  spec is_pure = scene.smoothing == 1 and has_only_inks(scene, band)
  var points: TilePoints = [u32(scene.paper); tile_stride * block_height * max_smoothing]
  for left in 0..scene.width by block_width {
    invariant is_all_inks(scene, points)

    trace_tile(scene, left, top, edit points)
    for row in 0..band.size / scene.width {
      invariant if is_pure { has_only_inks(scene, band) }

      for column in 0..min(block_width, scene.width - left) {
        band[row * scene.width + left + column] = blend(points, column, row, scene.smoothing)
      }
    }
  }
}

fn trace_tile(scene: Scene, left: Size, top: Size, edit points: TilePoints) {
  claim if is_all_inks(scene, old points) { is_all_inks(scene, points) }

  side = scene.smoothing
  for down in 0..side * block_height by block_height {
    for across in 0..side * block_width by block_width {
      colors = trace_block(scene, i32(left * side + across), i32(top * side + down))
      for row in 0..block_height {
        at = (down + row) * tile_stride + across
        points[at..at + block_width].copy_from(colors[row * block_width..(row + 1) * block_width])
      }
    }
  }
}

// Averages one pixel's points. The sums of red and of blue share a word, 16 bits apart.
inline fn blend(points: TilePoints, column: Size, row: Size, side: Smoothing) -> Color {
  claim if side == 1 and points[row * tile_stride + column] <= 0xff_ffff {
    result == points[row * tile_stride + column]
  }

  count = u32(side * side)
  var red_blue = count / 2 * 0x1_0001, green = count / 2
  for down in 0..side {
    for across in 0..side {
      color = points[(row * side + down) * tile_stride + column * side + across]
      red_blue += color & 0xff_00ff
      green += (color >> 8) & 0xff
    }
  }

  Color((red_blue >> 16) / count * 0x1_0000 + green / count * 0x100 + (red_blue & 0xffff) / count)
}

// Returns the colors of a block of points, row by row. `left` and `top` count points, not pixels.
simd fn trace_block(scene: Scene, left: i32, top: i32) -> [u32; lanes] {
  require 0 <= left < 1 << 24, 0 <= top < 1 << 24
  claim is_all_inks(scene, result)

  pitch = scene.pitch()
  var block = Block {}
  for k in 0..lanes {
    block.put(k, cell_center(left + i32(k % block_width), top + i32(k / block_width), pitch))
  }

  block.undo(scene.steps)
  for k in 0..lanes {
    block.inks[k] = if block.inks[k] == afloat { scene.paper } else { block.inks[k] }
  }

  block.inks
}
