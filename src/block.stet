// Traces a block of points backward through each step together, in vector lanes. Each lane does
// the plain version's operations in the same order, so it rounds the same way.
import masks
import cpu/simd512
import ./formulas { Point, Speck, Spread, Step, Twist }
import ./model { Trace, traced }
import ./recipe { Color }

// A block fills several vectors, which keeps the processor busy while each waits for a division.
pub const lanes = 2 * row_lanes

// The compiler keeps this many lanes in registers, and unrolls a loop over them.
pub const row_lanes = 64

// Some steps take this many lanes at a time.
const group = 32

// The mark of a point that hasn't landed in a drop. No color has its top bits set.
pub const afloat: u32 = 0xffff_ffff

pub data Block {
  xs: [F32; lanes] = [0.0; lanes],
  ys: [F32; lanes] = [0.0; lanes],
  carry_xs: [F32; lanes] = [0.0; lanes],
  carry_ys: [F32; lanes] = [0.0; lanes],
  inks: [u32; lanes] = [afloat; lanes],
}

pub inline fn Block.point(self, k: Size) -> Point { Point { x: @xs[k], y: @ys[k] } }

pub inline fn Block.put(edit self, k: Size, point: Point) {
  @xs[k] = point.x
  @ys[k] = point.y
}

pub inline fn Block.speck(self, k: Size) -> Speck {
  Speck { point: @point(k), carry: Point { x: @carry_xs[k], y: @carry_ys[k] } }
}

pub inline fn Block.put_speck(edit self, k: Size, speck: Speck) {
  @put(k, speck.point)
  @carry_xs[k] = speck.carry.x
  @carry_ys[k] = speck.carry.y
}

// Puts a speck in each lane. Spare lanes repeat the last one, so that they land when it does, and
// don't keep the block from stopping early.
pub inline fn Block.of(specks: [Speck]) -> Block {
  require 1 <= specks.size <= lanes

  var block = Block {}
  for k in 0..lanes { block.put_speck(k, specks[min(k, specks.size - 1)]) }
  block
}

// Says where a lane's point is, or which ink it has landed in.
pub spec fn Block.trace(self, k: Int) -> Trace {
  require 0 <= k < lanes

  if @inks[k] == afloat { :adrift(@speck(k)) } else { :landed(@inks[k]) }
}

// Undoes the steps, last first, and stops early if every point has landed.
pub inline fn Block.undo(edit self, steps: [Step]) {
  claim every k in 0..lanes { identical(@trace(k), traced(steps, (old self).trace(k))) }

  var landed = [false; lanes / group]
  for at, step in reverse steps {
    invariant every k in 0..lanes {
      identical(traced(steps[..at], @trace(k)), traced(steps, (old self).trace(k)))
    }

    spec before = self
    match step {
      :spread(spread) => {
        for number in 0..lanes / group {
          invariant every k in 0..lanes {
            if landed[k / group] { @inks[k] != afloat }
          }

          invariant every k in 0..lanes {
            identical(
              @trace(k),
              if k < number * group { before.trace(k).before(step) } else { before.trace(k) },
            )
          }

          if not landed[number] { landed[number] = @lift(spread, number * group) }
        }

        if landed.all(has_landed => has_landed) { break }
      }
      :stylus(stylus) => @slide(point => stylus.undo(point))
      :comb(comb) => @slide(point => comb.undo(point))
      :sway(sway) => @slide(point => sway.undo(point))
      :twist(twist) => @untwist(twist)
    }
  }
}

inline fn Block.slide(edit self, undo: fn(Point) -> Point) {
  claim identical(self, Block { ..old self, xs: @xs, ys: @ys })
  claim every k in 0..lanes { identical(@point(k), undo((old self).point(k))) }

  for start in 0..lanes by row_lanes {
    for k in 0..row_lanes { @put(start + k, undo(@point(start + k))) }
  }
}

// Finding the turns waits on the divider, and turning doesn't. So each group of lanes is turned
// while the next one's turns are being found.
inline fn Block.untwist(edit self, twist: Twist) {
  claim identical(self, Block { ..old self, xs: @xs, ys: @ys })
  claim every k in 0..lanes { identical(@point(k), twist.undo((old self).point(k))) }

  var turns = [F32(0); group], next_turns = [F32(0); group]
  for k in 0..group { turns[k] = twist.turns_at(@point(k)) }
  for start in 0..lanes by group {
    invariant every k in 0..group { identical(turns[k], twist.turns_at(@point(start + k))) }
    invariant every k in 0..lanes {
      was = (old self).point(k)
      identical(@point(k), if k < start { twist.undo(was) } else { was })
    }

    if start + group < lanes {
      for k in 0..group { next_turns[k] = twist.turns_at(@point(start + group + k)) }
    }

    for k in 0..group { @put(start + k, twist.turn(@point(start + k), turns[k])) }
    turns = next_turns
  }
}

// Takes a drop off the bath for one group, and returns whether all of its points have now landed.
// Points that have landed are moved along with the rest, but their positions no longer matter.
inline fn Block.lift(edit self, spread: Spread, start: Size) -> Bool {
  proved require start + group <= lanes
  claim every k in 0..lanes {
    was = (old self).trace(k)
    identical(@trace(k), if start <= k < start + group { was.before(:spread(spread)) } else { was })
  }

  claim if result {
    every k in start..start + group { @inks[k] != afloat }
  }

  // Most drops are far from the whole group, which then needs no square root.
  if masks.bitmask_x32(k => spread.is_near(@point(start + k))) == 0 {
    @lift_far(spread, start)
    return false
  }

  for lane in 0..group {
    k = start + lane
    speck = @speck(k)
    @inks[k] = if spread.covers(speck.point) & (@inks[k] == afloat) { spread.ink } else { @inks[k] }
    @put_speck(k, spread.undo(speck))
  }

  masks.bitmask_x32(k => @inks[start + k] == afloat) == 0
}

inline fn Block.lift_far(edit self, spread: Spread, start: Size) {
  proved require start + group <= lanes
  proved require every k in start..start + group { not spread.is_near(@point(k)) }
  claim every k in 0..lanes {
    was = (old self).trace(k)
    identical(@trace(k), if start <= k < start + group { was.before(:spread(spread)) } else { was })
  }

  for lane in 0..group {
    invariant @inks == old @inks  // No point lands, this far from the drop.

    @put_speck(start + lane, spread.undo_far(@speck(start + lane)))
  }
}

// Returns the color of each point, which is the one that the plain version traces.
pub simd fn colors_at(steps: [Step], paper: Color, specks: [Speck]) -> List<u32> {
  claim result.size == specks.size
  claim every i in 0..specks.size { result[i] == traced(steps, :adrift(specks[i])).color(paper) }

  simd512.enable()
  var colors = List<u32>()
  for number in 0..specks.size.ceil_div(lanes) {
    batch = specks.chunk_up_to(number, lanes)
    var block = Block.of(batch)
    block.undo(steps)
    prove every k in 0..batch.size { identical(block.trace(k), traced(steps, :adrift(batch[k]))) }
    for k in 0..lanes {
      block.inks[k] = if block.inks[k] == afloat { paper } else { block.inks[k] }
    }

    colors.extend(block.inks[..batch.size])
  }

  colors
}
