// The lines that make many drops at once, and where each of those drops goes.
import ./recipe { Length, Position }

// A recipe's batches may make this many drops in all.
pub const max_drops = 20_000

pub type Count = Int where 0 <= it <= max_drops

pub data Batch { ink: Text, count: Count, layout: Layout }

pub type Layout = row(Row)

pub data Row { radius: Length, from: Position, to: Position }

// Where a drop goes and how large it is, before those are rounded.
data Disk { x: F64, y: F64, radius: F64 }

// Returns the batch's drops as lines of a recipe.
pub fn Batch.drop_lines(self) -> List<Text> {
  claim result.size == @count

  List.filled_by(@count, number => {
    Disk { x, y, radius } = @disk(number)
    "drop {@ink} at {decimal(x)} {decimal(y)} radius {decimal(radius)}"
  })
}

fn Batch.disk(self, number: Int) -> Disk {
  match @layout {
    :row(row) => row.disk(share: if number == 0 { 0.0 } else { F64(number) / F64(@count - 1) })
  }
}

fn Row.disk(self, share: F64) -> Disk {
  Disk { x: between(@from.x, @to.x, share), y: between(@from.y, @to.y, share), radius: @radius }
}

fn between(first: F64, last: F64, share: F64) -> F64 { first + (last - first) * share }

fn decimal(millimeters: F64) -> Text {
  text = millimeters.to_fixed(3)
  if text == "-0.000" { "0.000" } else { text }
}
