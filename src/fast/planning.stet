// Prepares a painter for a scene: how much of the bath to chart, how finely, and for which drops.
part of fast

pub fn Painter.of(scene: Scene) -> Painter {
  claim identical(result.scene, scene)

  Painter.prepared_for(scene, scene.width * scene.height * scene.smoothing * scene.smoothing)
}

// A finer chart than this saves no more time, and would only take more memory.
const max_chart_squares = 1 << 20

// The time to make a chart goes with its squares, and the time for its doubts with the points times
// the size of a cell. Drops add to the doubts, but past about a hundred, their seams cost as much.
fn chart_size(points: Int, drop_count: Int) -> Int {
  squares = F64(min(drop_count, 96)) / 32.0 * F64(points).cbrt().powi(2)
  squares.to_int_clamped(1, max_chart_squares)
}

fn Painter.prepared_for(scene: Scene, points: Int) -> Painter {
  claim identical(result.scene, scene)

  (low, high) = reach_of(scene)
  drop_count = scene.steps.find_where(step => step is not :spread(_)) else scene.steps.size
  drops = scene.steps[..drop_count]
  size = chart_size(points, drop_count)

  // If the seams would take a good part of the time that they could save, nothing is charted.
  budget = points / 20 * drop_count
  ends = stages.ends_for(drop_count)
  var found = stages.of(drops, ends, scene.paper, Grid.over(low, high, size), budget)
  if found.pop() is some(Stage { end, chart }) {
    return Painter {
      scene,
      charted_drops: drops[..end],
      later_steps: scene.steps[end..],
      chart,
      stages: found,
    }
  }

  Painter {
    scene,
    charted_drops: [],
    later_steps: scene.steps,
    chart: Chart.bare(scene.paper, low, high),
  }
}

// Returns the corners of a box that holds nearly every point, once its strokes have been undone.
// It's only a guess from a few of them, since the chart leaves any others in doubt.
simd fn reach_of(scene: Scene) -> (Point, Point) {
  strokes = scene.steps.filter(step => step is not :spread(_))
  pitch = scene.pitch() * F32(scene.smoothing)
  (width, height) = (F32(scene.width) * pitch, F32(scene.height) * pitch)
  var low = Point { x: 0.0, y: 0.0 }, high = Point { x: width, y: height }
  for edge in [0.0, 1.0] {
    for is_upright in [false, true] {
      var block = Block {}
      for k in 0..lanes {
        share = F32(k) / F32(lanes - 1)
        (x, y) = if is_upright { (F32(edge), share) } else { (share, F32(edge)) }
        block.put(k, Point { x: x * width, y: y * height })
      }

      block.undo(strokes)
      for k in 0..lanes {
        point = block.point(k)
        if point.rough_length() < 1e6 {
          low = Point { x: min(low.x, point.x), y: min(low.y, point.y) }
          high = Point { x: max(high.x, point.x), y: max(high.y, point.y) }
        }
      }
    }
  }

  span = high.minus(low)
  (low.moved(span, -0.02), high.moved(span, 0.02))
}
