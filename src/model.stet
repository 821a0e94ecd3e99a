// What a sheet looks like, in the terms that the claims use. None of this is built. The plain
// version and the vector one are each tied to it.
import ./formulas { Point, Step }
import ./recipe { Color }

pub spec fn is_ink_or_paper(steps: [Step], paper: Color, color: Color) -> Bool {
  color == paper or any step in steps { step is :spread(spread) and spread.ink == color }
}

// How far a point has got on its way back.
pub spec type Trace = adrift(Point) | landed(u32)

pub spec fn Trace.color(self, paper: Color) -> u32 {
  if self is :landed(ink) { ink } else { paper }
}

pub spec fn Trace.before(self, step: Step) -> Trace {
  :adrift(point) = self else return self
  match step {
    :spread(spread) => if spread.covers(point) {
      :landed(spread.ink)
    } else {
      :adrift(spread.undo(point))
    }
    :stylus(stylus) => :adrift(stylus.undo(point))
    :comb(comb) => :adrift(comb.undo(point))
    :sway(sway) => :adrift(sway.undo(point))
    :twist(twist) => :adrift(twist.undo(point))
  }
}

pub spec fn traced(steps: [Step], start: Trace) -> Trace {
  claim if start is :landed(_) { identical(result, start) }

  last = steps.last() else return start
  traced(steps[..steps.size - 1], start.before(last))
}
