fn lines_of(count: Count, layout: Layout) -> List<Text> {
  Batch { ink: "gold", count, layout }.drop_lines()
}

// Reads the drops back from their lines, whose numbers all have three decimals.
fn disks_of(count: Count, layout: Layout) -> List<Disk> {
  lines_of(count, layout).map(line => {
    ["drop", "gold", "at", x, y, "radius", radius] = line.split(' ').list() else panic("{line}")
    Disk { x: number_in(x), y: number_in(y), radius: number_in(radius) }
  })
}

fn number_in(word: Str) -> F64 {
  expect word != "-0.000" and word.cut('.').1?.size == 3
  word.to_float() else panic("{word} isn't a number")
}

fn is_rounded_from(rounded: F64, exact: F64) -> Bool { (rounded - exact).abs() <= 0.000_500_001 }

type Few = Int where 2 <= it <= 12

test "a row is evenly spaced, from its first point to its second" (row: Row, count: Few) {
  disks = disks_of(count, :row(row))
  expect disks.size == count
  for i, disk in disks {
    (done, left) = (F64(i) / F64(count - 1), F64(count - 1 - i) / F64(count - 1))
    expect is_rounded_from(disk.x, row.from.x * left + row.to.x * done)
    expect is_rounded_from(disk.y, row.from.y * left + row.to.y * done)
    expect is_rounded_from(disk.radius, row.radius)
  }
}

test "a row's single drop goes at its first point" {
  row = Row {
    radius: 1.23449,
    from: Position { x: -0.0004, y: 5.0 },
    to: Position { x: 9.0, y: 9.0 },
  }

  expect lines_of(1, :row(row)) == ["drop gold at 0.000 5.000 radius 1.234"]
  expect lines_of(0, :row(row)).is_empty()
}
