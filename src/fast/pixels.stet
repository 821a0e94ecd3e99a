// Paints the pixels that no patch has settled. Their points are traced back a block at a time, as
// far as the charted drops. The chart has most of their colors, and the rest are traced on.
part of fast

// The points that the chart left in doubt, with their later steps undone, and each one's pixel.
type Doubts { specks: List<Speck> = [], pixels: List<u32> = [] }
  claim @specks.size == @pixels.size

inline fn Doubts.add(edit self, speck: Speck, pixel: u32) {
  @specks.push(speck)
  @pixels.push(pixel)
}

// Traces every point of these pixels, with a pixel in each lane.
simd fn Painter.trace_pixels(self, spots: [Spot], edit panel: Panel) {
  proved require every spot in spots { panel.has_tile(spot, 1) }
  claim panel.has_place_of(old panel)
  claim every spot: Spot {
    if panel.has_tile(spot, 1) {
      panel.color(spot)
        == if spots.has(spot) {
          blend(@colors_in(panel.left, panel.top, spot))
        } else {
          (old panel).color(spot)
        }
    }
  }

  simd512.enable()
  (left, top) = (panel.left, panel.top)
  var all_sums = List<Sums>(), doubts = Doubts {}, batch = [Spot.at(0, 0); lanes]
  all_sums.reserve(spots.size.ceil_div(lanes))
  for number in 0..spots.size.ceil_div(lanes) {
    // Each of a pixel's points has been counted once, either in its sums or among the doubts.
    invariant all_sums.size == number
    invariant every i in 0..min(number * lanes, spots.size) {
      all_sums[i / lanes].total(i % lanes) + @owed(doubts, i)
        == weight_of(@colors_in(left, top, spots[i]))
    }

    invariant every i in number * lanes..spots.size { @owed(doubts, i) == 0 }

    some_spots = spots.chunk_up_to(number, lanes)
    batch[..some_spots.size].copy_from(some_spots)
    all_sums.push(@sum_pixels(left, top, batch, number * lanes, edit doubts))
  }

  @settle_doubts(doubts, edit all_sums)
  for number, sums in all_sums {
    invariant every spot: Spot {
      if panel.has_tile(spot, 1) {
        panel.color(spot)
          == if spots[..min(number * lanes, spots.size)].has(spot) {
            blend(@colors_in(left, top, spot))
          } else {
            (old panel).color(spot)
          }
      }
    }

    colors = sums.means(u32(@scene.smoothing * @scene.smoothing))
    for k, spot in spots.chunk_up_to(number, lanes) {
      invariant every other: Spot {
        if panel.has_tile(other, 1) {
          panel.color(other)
            == if spots[..number * lanes + k].has(other) {
              blend(@colors_in(left, top, other))
            } else {
              (old panel).color(other)
            }
        }
      }

      prove colors[k] == blend(@colors_in(left, top, spot)) by {
        weight_gives_blend(@colors_in(left, top, spot))
      }

      panel.put(spot, colors[k])
    }
  }
}

// Sums the points of the pixels that are numbered from `first`, apart from those left in doubt.
inline fn Painter.sum_pixels(
  self,
  left: Size,
  top: Size,
  batch: [Spot; lanes],
  first: Size,
  edit doubts: Doubts,
) -> Sums {
  claim every k in 0..lanes {
    result.total(k) + @owed(doubts, first + k)
      == @owed(old doubts, first + k) + weight_of(@colors_in(left, top, batch[k]))
  }

  claim @owes_alike_outside(doubts, old doubts, first, first + lanes)

  (side, pitch) = (@scene.smoothing, @scene.pitch())
  var columns = [i32(0); lanes], rows = [i32(0); lanes]  // These count points, and not pixels.
  for k in 0..lanes {
    columns[k] = i32(batch[k].column()) * i32(side)
    rows[k] = i32(batch[k].row()) * i32(side)
  }

  var sums = Sums.new()
  for number in 0..side * side {
    invariant every k in 0..lanes {
      sums.total(k) + @owed(doubts, first + k)
        == @owed(old doubts, first + k) + weight_of(@colors_in(left, top, batch[k])[..number])
    }

    invariant @owes_alike_outside(doubts, old doubts, first, first + lanes)

    (x, y) = (i32(left * side + number % side), i32(top * side + number / side))
    var block = Block {}
    for k in 0..lanes {
      invariant every lane in 0..lanes { block.inks[lane] == afloat }
      invariant every lane in 0..k {
        identical(block.speck(lane), @speck_of(left, top, batch[lane], number))
      }

      block.put_speck(k, Speck.at(cell_center(x + columns[k], y + rows[k], pitch)))
    }

    block.undo(@later_steps)
    prove every k in 0..lanes {
      @color_after(block.trace(k)) == @colors_in(left, top, batch[k])[number]
    }

    for half in 0..lanes / row_lanes {
      invariant @owes_alike_outside(doubts, old doubts, first, first + lanes)
      invariant every k in 0..lanes {
        count = if k < half * row_lanes { number + 1 } else { number }
        sums.total(k) + @owed(doubts, first + k)
          == @owed(old doubts, first + k) + weight_of(@colors_in(left, top, batch[k])[..count])
      }

      @sum_row(block, half * row_lanes, first, edit sums, edit doubts)
    }
  }

  sums
}

// Looks up a row of lanes in the chart, and adds each to the sums or to the doubts.
inline fn Painter.sum_row(
  self,
  block: Block,
  start: Size,
  first: Size,
  edit sums: Sums,
  edit doubts: Doubts,
) {
  proved require start + row_lanes <= lanes
  claim every k in 0..lanes {
    sums.total(k) + @owed(doubts, first + k)
      == (old sums).total(k)
        + @owed(old doubts, first + k)
        + if start <= k < start + row_lanes { weight(@color_after(block.trace(k))) } else { 0 }
  }

  claim @owes_alike_outside(doubts, old doubts, first, first + lanes)

  var inks = @chart.inks_at(k => block.point(start + k))
  for k in 0..row_lanes {
    invariant every lane in 0..lanes {
      sums.total(lane)
        == (old sums).total(lane)
          + if start <= lane < start + k and inks[lane - start] != afloat {
            weight(inks[lane - start])
          } else {
            0
          }
    }

    inks[k] = if block.inks[start + k] == afloat { inks[k] } else { block.inks[start + k] }
    sums.add(start + k, if inks[k] == afloat { 0 } else { inks[k] })
  }

  var in_doubt = masks.bitmask_x64(k => inks[k] == afloat)
  spec var from = 0
  while in_doubt != 0 {
    invariant 0 <= from <= row_lanes
    invariant every k in 0..row_lanes { has_bit(in_doubt, k) == (k >= from and inks[k] == afloat) }
    invariant every k in 0..lanes {
      @owed(doubts, first + k)
        == @owed(old doubts, first + k)
          + if start <= k < start + from and inks[k - start] == afloat {
            weight(@color_after(block.trace(k)))
          } else {
            0
          }
    }

    invariant @owes_alike_outside(doubts, old doubts, first, first + lanes)

    k = start + masks.first_set_bit(in_doubt)
    in_doubt = masks.clear_first_set_bit(in_doubt)
    spec from = k - start + 1
    doubts.add(block.speck(k), u32(first + k))
  }
}

// Traces the doubts through the drops, and adds them to their pixels' sums.
inline fn Painter.settle_doubts(self, doubts: Doubts, edit all_sums: [Sums]) {
  claim every pixel in 0..all_sums.size * lanes {
    all_sums[pixel / lanes].total(pixel % lanes)
      == (old all_sums)[pixel / lanes].total(pixel % lanes) + @owed(doubts, pixel)
  }

  for i, color in stages.colors_at(@stages, @charted_drops, @scene.paper, doubts.specks) {
    invariant every pixel in 0..all_sums.size * lanes {
      all_sums[pixel / lanes].total(pixel % lanes)
        == (old all_sums)[pixel / lanes].total(pixel % lanes)
          + @owed_by(doubts.specks[..i], doubts.pixels[..i], pixel)
    }

    all_sums[doubts.pixels[i] / lanes].add(doubts.pixels[i] % lanes, color)
  }
}
