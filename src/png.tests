import ./png_reader { Image, read_png }
import ./recipe { Color }

fn encode(width: Side, pixels: [Color], rows_at_a_time: Int, kept: Text? = none) -> List<u8> {
  var file = List<u8>()
  var encoder = Encoder.start(width, pixels.size / width, 300, kept, piece => file.extend(piece))
  for rows in pixels.map(color => u32(color)).chunks(rows_at_a_time * width) {
    var lines = Lines.black(width, rows.size / width)
    for row, colors in rows.chunks(width).list() {
      lines.put(row, 0, colors[..width / 2])
      lines.put(row, width / 2, colors[width / 2..])
    }

    encoder.add(Band.of(lines), piece => file.extend(piece))
  }

  encoder.finish(piece => file.extend(piece))
  file
}

type Few = Int where 1 <= it <= 7

test "an image reads back the same, whatever it keeps" (
  first: Color,
  rest: List<Color>,
  width: Few,
  height: Few,
  rows: Few,
  kept: Text?,
) {
  colors = [first] + rest
  pixels = List.filled_by(width * height, i => colors[i % colors.size])
  expect read_png(encode(width, pixels, rows, kept))
    == Image { width, height, pixels_per_meter: 11_811, pixels: pixels.map(color => u32(color)) }
}

test "rows may fill a block exactly, or run on into the next" {
  // Each of these lines has 85 bytes, and 771 of them fill a block.
  height = each(770, 771, 772, 1600)
  pixels = List.filled_by(28 * height, i => Color(0xff_ffff - i))
  expect read_png(encode(28, pixels, each(100, height))).pixels == pixels.map(color => u32(color))
}
