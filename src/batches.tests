const sheet = Rectangle { from: Position { x: 0.0, y: 0.0 }, to: Position { x: 80.0, y: 60.0 } }

fn lines_of(count: Count, layout: Layout) -> List<Text> {
  Batch { ink: "gold", count, layout }.drop_lines(sheet)
}

// Reads the drops back from their lines, whose numbers all have three decimals.
fn disks_of(count: Count, layout: Layout) -> List<Disk> {
  lines_of(count, layout).map(line => {
    ["drop", "gold", "at", x, y, "radius", radius] = line.split(' ').list() else panic("{line}")
    Disk { x: number_in(x), y: number_in(y), radius: number_in(radius) }
  })
}

fn number_in(word: Str) -> F64 {
  expect word != "-0.000" and word.cut('.').1?.size == 3
  word.to_float() else panic("{word} isn't a number")
}

fn is_rounded_from(rounded: F64, exact: F64) -> Bool { (rounded - exact).abs() <= 0.000_500_001 }

type Few = Int where 2 <= it <= 12

test "a row is evenly spaced, from its first point to its second" (row: Row, count: Few) {
  disks = disks_of(count, :row(row))
  expect disks.size == count
  for i, disk in disks {
    (done, left) = (F64(i) / F64(count - 1), F64(count - 1 - i) / F64(count - 1))
    expect is_rounded_from(disk.x, row.from.x * left + row.to.x * done)
    expect is_rounded_from(disk.y, row.from.y * left + row.to.y * done)
    expect is_rounded_from(disk.radius, row.radius)
  }
}

test "a row's single drop goes at its first point" {
  row = Row {
    radius: 1.23449,
    from: Position { x: -0.0004, y: 5.0 },
    to: Position { x: 9.0, y: 9.0 },
  }

  expect lines_of(1, :row(row)) == ["drop gold at 0.000 5.000 radius 1.234"]
  expect lines_of(0, :row(row)).is_empty()
}

fn centers_of(count: Count, sprinkle: Sprinkle) -> List<(F64, F64)> {
  disks_of(count, :sprinkle(sprinkle)).map(disk => (disk.x, disk.y))
}

fn radii_of(count: Count, sprinkle: Sprinkle) -> List<F64> {
  disks_of(count, :sprinkle(sprinkle)).map(disk => disk.radius)
}

fn is_within(rounded: F64, one_end: F64, other_end: F64) -> Bool {
  is_rounded_from(rounded, rounded.clamp(min(one_end, other_end), max(one_end, other_end)))
}

test "a sprinkle's drops keep to its rectangle and its radii" (sprinkle: Sprinkle, count: Few) {
  Rectangle { from, to } = (sprinkle.over else sheet)
  for disk in disks_of(count, :sprinkle(sprinkle)) {
    expect is_within(disk.x, from.x, to.x) and is_within(disk.y, from.y, to.y)
    expect is_within(disk.radius, sprinkle.smallest, sprinkle.largest)
  }
}

test "centers don't depend on the radii, nor radii on the rectangle" (a: Sprinkle, b: Sprinkle) {
  expect centers_of(3, Sprinkle { ..b, seed: a.seed, over: a.over }) == centers_of(3, a)
  expect radii_of(3, Sprinkle { ..a, over: b.over }) == radii_of(3, a)
}

test "a rectangle is the same by any two opposite corners" (sprinkle: Sprinkle) {
  Rectangle { from, to } = (sprinkle.over else sheet)
  (one, other) = (Position { x: from.x, y: to.y }, Position { x: to.x, y: from.y })
  for (first, second) in [(from, to), (to, from), (one, other), (other, one)] {
    over = Rectangle { from: first, to: second }
    expect centers_of(3, Sprinkle { ..sprinkle, over }) == centers_of(3, sprinkle)
  }
}

test "raising a sprinkle's count keeps its earlier drops" (sprinkle: Sprinkle, count: Few) {
  expect lines_of(13, :sprinkle(sprinkle))[..count] == lines_of(count, :sprinkle(sprinkle))
}

fn spatter(seed: Seed) -> Sprinkle { Sprinkle { smallest: 1.0, largest: 5.0, seed, over: none } }

test "neighboring seeds share no drop" {
  seed = Seed(each(0, 1, max_seed - 1))
  expect Set.of(lines_of(100, :sprinkle(spatter(seed))))
    .intersection(Set.of(lines_of(100, :sprinkle(spatter(seed + 1)))))
    .is_empty()
}

// Chance gives a chi-squared of 63 on average. A grid gives far less, and a bias gives far more.
test "a sprinkle favors no place or size, and shows no grid" {
  var tallies = List.filled(64, 0)
  for disk in disks_of(1280, :sprinkle(spatter(Seed(each(0, 1, max_seed))))) {
    quarters = [disk.x / 20.0, disk.y / 15.0, disk.radius - 1.0].map(n => n.to_int_clamped(0, 3))
    tallies[16 * quarters[0] + 4 * quarters[1] + quarters[2]] += 1
  }

  expect 35 < tallies.sum(tally => (tally - 20).pow(2)) / 20 < 100
}

// People keep recipes, so a change to these lines changes their papers.
expect lines_of(2, :sprinkle(spatter(7)))
  == ["drop gold at 56.046 16.725 radius 4.359", "drop gold at 58.045 34.391 radius 3.121"]
