test "the checksum is Adler-32" {
  expect Sums.of("Wiki").then(Sums.of("pedia"), 5).checksum(9, proof_only("Wikipedia".bytes))
    == [0x11, 0xe6, 0x03, 0x98]
}

test "the lanes' sums don't overflow" {
  size = lanes * max_rows + 100
  expect Sums.of(List.filled(size, 255)) == Sums.reduced(255 * size, 255 * size * (size + 1) / 2)
}
