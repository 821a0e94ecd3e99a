import ./blobs { Blob, Blobs, max_blobs, steps_of }
import ./formulas { Point }
import ./plain

// Says of each blob whether a stage ends with it.
type Ends = [Bool; max_blobs]

const at_every_blob: Ends = [true; max_blobs]

fn stages_of(blobs: [Blob], ends_stage: Ends, budget: Int) -> List<Stage> {
  ends = List.filled_by(blobs.size, i => Size(i + 1)).filter(end => ends_stage[end - 1])
  grid = Grid.over(Point { x: 0.0, y: 0.0 }, Point { x: 10.0, y: 10.0 }, 20)
  of(steps_of(blobs, 0.0), ends, 0, grid, budget)
}

// Some of these are off the charts.
fn points_of(count: Size) -> List<Point> {
  List.filled_by(count, i => Point { x: F32(i % 16) * 0.93 - 1.0, y: F32(i % 17) * 0.87 - 1.0 })
}

test "points get their traced colors, wherever the stages end" (
  blobs: Blobs,
  ends: Ends,
  count: u8,
) {
  (steps, points) = (steps_of(blobs, 0.0), points_of(count))
  expect colors_at(stages_of(blobs, ends, 1 << 30), steps, 0, points.map(point => Speck.at(point)))
    == points.map(point => u32(plain.color_at(steps, 0, point)))
}

const crowd = [
  Blob { x: 4, y: 4, radius: 1 },
  Blob { x: 6, y: 5, radius: 3 },
  Blob { x: 3, y: 7, radius: 5 },
]

// Stages that settled nothing would give the right colors too.
test "a stage's chart settles most of the points that are on it" {
  (stage, steps) = (stages_of(crowd, at_every_blob, 1 << 30)[0], steps_of(crowd, 0.0))
  specks = List.filled_by(100, i => Speck.at(Point { x: F32(i % 10), y: F32(i / 10) }))
  expect trace_to_chart(stage.chart, steps[stage.end..], specks).0.count(ink => ink == afloat) < 15
}

test "a budget that runs out leaves the stages before it" {
  counts = List.filled_by(12, power => stages_of(crowd, at_every_blob, 16 << power).size)
  expect counts.is_sorted() and counts.first() == 0 and counts.last() == 3
  expect counts.has(1) or counts.has(2)
}

expect ends_for(0) == [0]
expect ends_for(799) == [799]
expect ends_for(1081) == [540, 1081]
expect ends_for(20_000).size == max_stages
