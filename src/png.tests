import ./png_reader { Image, read_png }

fn encode(width: Side, pixels: [Color], rows_at_a_time: Int) -> List<u8> {
  var file = List<u8>()
  write(
    width,
    pixels.size / width,
    300,
    top => copy pixels[top * width..].first_items(rows_at_a_time * width),
    piece => file.extend(piece),
  )

  file
}

type Few = Int where 1 <= it <= 7

test "an image reads back the same" (
  first: Color,
  rest: List<Color>,
  width: Few,
  height: Few,
  rows: Few,
) {
  colors = [first] + rest
  pixels = List.filled_by(width * height, i => colors[i % colors.size])
  expect read_png(encode(width, pixels, rows))
    == Image { width, height, pixels_per_meter: 11_811, pixels: pixels.map(color => u32(color)) }
}

test "rows may fill a block exactly, or run on into the next" {
  // Each of these lines has 85 bytes, and 771 of them fill a block.
  height = each(770, 771, 772, 1600)
  pixels = List.filled_by(28 * height, i => Color(0xff_ffff - i))
  expect read_png(encode(28, pixels, height)).pixels == pixels.map(color => u32(color))
}

test "the checksum is Adler-32" {
  var checksum = Adler {}
  checksum.add("Wiki")
  checksum.add("pedia")
  expect checksum.bytes() == [0x11, 0xe6, 0x03, 0x98]
}
