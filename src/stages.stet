// Charts the bath at several stages, as its drops fall. Every drop widens the seams before it, so
// after thousands a chart leaves a tenth of the points in doubt. Most of those only have to be
// traced back to an earlier stage, where the same seams were thinner or weren't yet there.
import cpu/simd512
import ./block { Block, afloat, lanes, row_lanes }
import ./chart { Chart, Grid, charts_of }
import ./formulas { Speck, Step }
import ./model { Trace, is_ink_or_paper, traced }
import ./recipe { Color }

// The chart stands for the drops before `end`.
pub data Stage { end: Size, chart: Chart }

// With fewer drops to a stage, or more stages, a chart takes longer to make than it saves.
const min_drops_per_stage = 400
const max_stages = 8

// Returns where each stage ends. The last has all of the drops.
pub fn ends_for(drop_count: Size) -> List<Size> {
  count = (drop_count / min_drops_per_stage).clamp(1, max_stages)
  List.filled_by(count, i => drop_count * (i + 1) / count)
}

// Returns the stages in order, as far as they can be charted.
pub fn of(drops: [Step], ends: [Size], paper: Color, grid: Grid, budget: Int) -> List<Stage> {
  var found = List<Stage>()
  for i, chart in take charts_of(drops, ends, paper, grid, budget) {
    found.push(Stage { end: ends[i], chart })
  }

  found
}

// The stages are in order, and none has a color that its drops couldn't give.
pub spec fn have_only_inks_of(stages: [Stage], drops: [Step], paper: Color) -> Bool {
  every i, stage in stages {
    stage.end <= drops.size
      and stage.chart.has_only_inks_of(drops[..stage.end], paper)
      and every earlier in stages[..i] { earlier.end <= stage.end }
  }
}

pub spec fn are_true_to(stages: [Stage], drops: [Step], paper: Color) -> Bool {
  every stage in stages {
    stage.end <= drops.size and stage.chart.is_true_to(drops[..stage.end], paper)
  }
}

// Returns the color that a point gets from these stages, whether or not their charts are true.
pub spec fn color_of(stages: [Stage], drops: [Step], paper: Color, start: Trace) -> u32 {
  stage = stages.last() else return traced(drops, start).color(paper)
  if stage.end > drops.size { return paper }
  match looked_up(stage.chart, traced(drops[stage.end..], start)) {
    :landed(ink) => ink
    :adrift(speck) => color_of(stages[..stages.size - 1], drops[..stage.end], paper, :adrift(speck))
  }
}

spec fn looked_up(chart: Chart, trace: Trace) -> Trace {
  :adrift(speck) = trace else return trace
  if chart.ink_at(speck.point) == afloat { trace } else { :landed(chart.ink_at(speck.point)) }
}

pub proof fn color_is_right(stages: [Stage], drops: [Step], paper: Color, start: Trace) {
  require have_only_inks_of(stages, drops, paper)
  claim start is :landed(_) or is_ink_or_paper(drops, paper, color_of(stages, drops, paper, start))
  claim if are_true_to(stages, drops, paper) {
    color_of(stages, drops, paper, start) == traced(drops, start).color(paper)
  }

  if start is :adrift(speck) { model.tracing_finds_an_ink(drops, speck) }
  if stages.last() is some(stage) {
    spec (earlier, later) = (drops[..stage.end], drops[stage.end..])
    model.tracing_goes_on(earlier, later, start)
    color_is_right(stages[..stages.size - 1], earlier, paper, traced(later, start))
  }
}

// Traces the points back through the drops, until each lands or a stage's chart has its color.
pub fn colors_at(stages: [Stage], drops: [Step], paper: Color, specks: [Speck]) -> List<u32> {
  claim result.size == specks.size
  claim every i in 0..specks.size {
    result[i] == color_of(stages, drops, paper, :adrift(specks[i]))
  }

  stage = stages.last() else return block.colors_at(drops, paper, specks)
  (inks, moved) = trace_to_chart(stage.chart, drops[stage.end..], specks)
  doubts = List.filled_by(specks.size, i => i).filter(i => inks[i] == afloat)
  found = colors_at(stages[..stages.size - 1], drops[..stage.end], paper, doubts.map(i => moved[i]))

  var colors = copy inks
  for k, doubt in doubts {
    invariant colors.size == specks.size and every i in 0..specks.size {
      colors[i] == color_of(stages, drops, paper, :adrift(specks[i])) or doubts[k..].has(i)
    }

    colors[doubt] = found[k]
  }

  colors
}

spec fn are_traced_to_chart(
  chart: Chart,
  steps: [Step],
  specks: [Speck],
  inks: [u32],
  moved: [Speck],
) -> Bool {
  inks.size == specks.size and moved.size == specks.size and every i in 0..specks.size {
    identical(
      looked_up(chart, traced(steps, :adrift(specks[i]))),
      if inks[i] == afloat { :adrift(moved[i]) } else { :landed(inks[i]) },
    )
  }
}

// Undoes the steps and looks in the chart. Returns each point's color or `afloat`, and its place.
simd fn trace_to_chart(chart: Chart, steps: [Step], specks: [Speck]) -> (List<u32>, List<Speck>) {
  claim are_traced_to_chart(chart, steps, specks, result.0, result.1)

  simd512.enable()
  var inks = List<u32>(), moved = List<Speck>()
  for number in 0..specks.size.ceil_div(lanes) {
    batch = specks.chunk_up_to(number, lanes)
    var block = Block.of(batch)
    block.undo(steps)
    prove every k in 0..batch.size { identical(block.trace(k), traced(steps, :adrift(batch[k]))) }

    charted = [chart.inks_at(k => block.point(k)), chart.inks_at(k => block.point(row_lanes + k))]

    for k in 0..batch.size {
      invariant are_traced_to_chart(chart, steps, specks[..number * lanes + k], inks, moved)

      ink = block.inks[k]
      inks.push(if ink == afloat { charted[k / row_lanes][k % row_lanes] } else { ink })
      moved.push(block.speck(k))
    }
  }

  (inks, moved)
}
