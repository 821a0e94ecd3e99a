test "a mean is rounded to the nearest whole number" {
  count = u32(each(1, 4, 9, 16))
  for total in 0..=255 * count {
    sums = Sums { red_blues: [total * 0x1_0001; lanes], greens: [total; lanes] }
    expect sums.means(count)[0] == (total + count / 2) / count * 0x01_0101
  }
}
