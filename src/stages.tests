import ./formulas { Point, Spread }
import ./plain

type Spot = Int where 0 <= it <= 12
type Radius = Int where 1 <= it <= 5
data Blob { x: Spot, y: Spot, radius: Radius, ends_stage: Bool = true }
type Blobs = List<Blob> where it.size <= 5

fn steps_of(blobs: [Blob]) -> List<Step> {
  List.filled_by(blobs.size, i => Step.spread(Spread {
    ink: u32(i + 1),
    center: Point { x: F32(blobs[i].x), y: F32(blobs[i].y) },
    radius_squared: F32(blobs[i].radius * blobs[i].radius),
  }))
}

fn stages_of(blobs: [Blob], budget: Int) -> List<Stage> {
  ends = List.filled_by(blobs.size, i => Size(i + 1)).filter(end => blobs[end - 1].ends_stage)
  grid = Grid.over(Point { x: 0.0, y: 0.0 }, Point { x: 10.0, y: 10.0 }, 20)
  of(steps_of(blobs), ends, 0, grid, budget)
}

// Some of these are off the charts.
fn points_of(count: Size) -> List<Point> {
  List.filled_by(count, i => Point { x: F32(i % 16) * 0.93 - 1.0, y: F32(i % 17) * 0.87 - 1.0 })
}

test "points get their traced colors, wherever the stages end" (blobs: Blobs, count: u8) {
  (steps, points) = (steps_of(blobs), points_of(count))
  expect colors_at(stages_of(blobs, 1 << 30), steps, 0, points.map(point => Speck.at(point)))
    == points.map(point => u32(plain.color_at(steps, 0, point)))
}

const crowd = [
  Blob { x: 4, y: 4, radius: 1 },
  Blob { x: 6, y: 5, radius: 3 },
  Blob { x: 3, y: 7, radius: 5 },
]

// Stages that settled nothing would give the right colors too.
test "a stage's chart settles most of the points that are on it" {
  (stage, steps) = (stages_of(crowd, 1 << 30)[0], steps_of(crowd))
  specks = List.filled_by(100, i => Speck.at(Point { x: F32(i % 10), y: F32(i / 10) }))
  expect trace_to_chart(stage.chart, steps[stage.end..], specks).0.count(ink => ink == afloat) < 15
}

test "a budget that runs out leaves the stages before it" {
  counts = List.filled_by(12, power => stages_of(crowd, 16 << power).size)
  expect counts.is_sorted() and counts.first() == 0 and counts.last() == 3
  expect counts.has(1) or counts.has(2)
}

expect ends_for(0) == [0]
expect ends_for(799) == [799]
expect ends_for(1081) == [540, 1081]
expect ends_for(20_000).size == max_stages
