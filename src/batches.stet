// The lines that make many drops at once, and where each of those drops goes.
import random
import ./recipe { Length, Position }

// A recipe's batches may make this many drops in all.
pub const max_drops = 20_000

pub type Count = Int where 0 <= it <= max_drops

pub const max_seed = 999_999_999

pub type Seed = Int where 0 <= it <= max_seed

pub data Batch { ink: Text, count: Count, layout: Layout }

pub type Layout = sprinkle(Sprinkle) | row(Row)

// Without a rectangle of its own, a sprinkle covers the sheet.
pub data Sprinkle { smallest: Length, largest: Length, seed: Seed, over: Rectangle? }

// These are opposite corners, in any order.
pub data Rectangle { from: Position, to: Position }

pub data Row { radius: Length, from: Position, to: Position }

// Where a drop goes and how large it is, before those are rounded.
data Disk { x: F64, y: F64, radius: F64 }

// Returns the batch's drops as lines of a recipe.
pub fn Batch.drop_lines(self, sheet: Rectangle) -> List<Text> {
  claim result.size == @count

  List.filled_by(@count, number => {
    Disk { x, y, radius } = @disk(number, sheet)
    "drop {@ink} at {decimal(x)} {decimal(y)} radius {decimal(radius)}"
  })
}

// A sprinkle's drops depend on nothing outside its line, except a sheet that it covers. Raising its
// count keeps the earlier ones.
pub proof fn sprinkle_keeps_its_drops(
  before: Batch,
  sheet_before: Rectangle,
  after: Batch,
  sheet_after: Rectangle,
) {
  require before.layout is :sprinkle(sprinkle)
    and (sprinkle.over is not none or identical(sheet_after, sheet_before))
  require after.ink == before.ink,
    identical(after.layout, before.layout),
    after.count >= before.count
  claim after.drop_lines(sheet_after)[..before.count] == before.drop_lines(sheet_before)
}

fn Batch.disk(self, number: Int, sheet: Rectangle) -> Disk {
  match @layout {
    :sprinkle(sprinkle) => sprinkle.disk(number, sheet)
    :row(row) => row.disk(share: if number == 0 { 0.0 } else { F64(number) / F64(@count - 1) })
  }
}

// Each drop has a stream of random numbers to itself, so it doesn't depend on how many there are.
fn Sprinkle.disk(self, number: Int, sheet: Rectangle) -> Disk {
  Rectangle { from, to } = (@over else sheet)
  var rng = random.stream(@seed, number)
  x = between(min(from.x, to.x), max(from.x, to.x), rng.float())
  y = between(min(from.y, to.y), max(from.y, to.y), rng.float())
  Disk { x, y, radius: between(@smallest, @largest, rng.float()) }
}

fn Row.disk(self, share: F64) -> Disk {
  Disk { x: between(@from.x, @to.x, share), y: between(@from.y, @to.y, share), radius: @radius }
}

fn between(first: F64, last: F64, share: F64) -> F64 { first + (last - first) * share }

fn decimal(millimeters: F64) -> Text {
  text = millimeters.to_fixed(3)
  if text == "-0.000" { "0.000" } else { text }
}
