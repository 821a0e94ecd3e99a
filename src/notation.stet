// Reads a recipe from text, which has one command on each line.
import ./batches { Batch, Count, Rectangle, Row, Seed, Sprinkle, max_drops, max_seed }
import ./recipe {
  Action, Color, Degrees, Drop, Length, Offset, Position, Recipe, Stroke, Swirl, Turns, Wave,
}

// The line is none if the mistake is about the recipe as a whole.
pub data Mistake { line_number: Int?, message: Text }

// What's wrong with the line that's being read.
type BadLine { message: Text }

table Command | form: Str {
  sheet       | "sheet WIDTH HEIGHT"
  paper       | "paper #RRGGBB"
  ink         | "ink NAME #RRGGBB"
  drop        | "drop INK at X Y radius R"
  sprinkle    | "sprinkle INK count N radius R1 to R2 seed S [over X1 Y1 to X2 Y2]"
  row         | "row INK count N radius R from X1 Y1 to X2 Y2"
  stylus      | "stylus at X Y angle A distance D width W [wave S every L]"
  comb        | "comb at X Y angle A distance D width W gap G [wave S every L]"
  swirl       | "swirl at X Y radius R turns T width W"
}

// What the lines so far have said. Each batch is kept under the index of its line.
type Draft {
  size: (Length, Length)? = none,
  paper: Color? = none,
  inks: Map<Text, Color> = Map(),
  actions: List<Action> = [],
  batches: Map<Int, Batch> = Map(),
  batched_drops: Count = 0,
}
  claim has_no_steep_wave(@actions)
  claim @batches.values().sum(batch => batch.count) <= @batched_drops <= 20_000

const white: Color = 0xffffff

spec fn has_no_steep_wave(actions: [Action]) -> Bool {
  every action in actions {
    if action is :stroke(stroke) { keeps_wave_limit(stroke) }
  }
}

spec fn keeps_wave_limit(stroke: Stroke) -> Bool {
  if stroke.distance != 0.0 and stroke.wave is some(wave) { wave.swing.abs() <= 4.0 * wave.length }
}

// A recipe that has batches is read from its expansion, so the two can't have different drops.
pub fn parse(text: Str) -> Recipe {
  claim if succeeds { has_no_steep_wave(result.actions) }
  claim if succeeds and Draft.of(text) returns draft and not draft.batches.is_empty() {
    expand(text) returns expansion and parse(expansion) returns same and identical(result, same)
  }

  draft = Draft.of(text)
  if not draft.batches.is_empty() { return parse(expand(text)) }
  (width, height) = draft.sheet()
  Recipe { width, height, paper: draft.paper else white, actions: draft.actions }
}

// Returns the recipe with each batch's line replaced by its comment and its drops.
pub fn expand(text: Str) -> Text {
  draft = Draft.of(text)
  (width, height) = draft.sheet()
  sheet = Rectangle { from: Position { x: 0.0, y: 0.0 }, to: Position { x: width, y: height } }
  var expansion: Text = if text.starts_with(byte_order_mark) { byte_order_mark } else { "" }
  for index, line in with_line_feeds(text).lines() {
    if draft.batches.get(index) is some(batch) {
      if line.cut_text("//").1 is some(comment) { expansion.add("//{comment}\n") }
      for drop in batch.drop_lines(sheet) { expansion.add("{drop}\n") }
    } else {
      expansion.add("{line}\n")
    }
  }

  expansion
}

const byte_order_mark = "\u{feff}"

fn with_line_feeds(text: Str) -> Text {
  text.trim_prefix(byte_order_mark).replace("\r\n", "\n").replace("\r", "\n")
}

fn Draft.of(text: Str) -> Draft {
  var draft = Draft {}
  for index, line in with_line_feeds(text).lines() {
    (content, _) = line.cut_text("//")
    draft.add(index, content.words().list()) catch e {
      fail Mistake { line_number: index + 1, message: e.message }
    }
  }

  draft
}

fn Draft.sheet(self) -> (Length, Length) {
  @size else fail Mistake { line_number: none, message: "there's no line `{Command.sheet.form}`" }
}

fn Draft.add(edit self, index: Int, words: [Str]) {
  name = words.first() else return
  command = Command.from_name(name) else {
    names = Command.all.map(known => known.name).join(", ")
    fail BadLine { message: "`{name}` isn't one of the commands: {names}" }
  }

  match command {
    :sheet => {
      [_, width, height] = words else fail command.misused()
      if @size is not none { fail BadLine { message: "the sheet already has a size" } }
      @size = (read_length(width), read_length(height))
    }
    :paper => {
      [_, color] = words else fail command.misused()
      if @paper is not none { fail BadLine { message: "the paper already has a color" } }
      @paper = read_color(color)
    }
    :ink => {
      [_, ink, color] = words else fail command.misused()
      if @inks.has(ink) {
        fail BadLine { message: "there's already an ink named `{ink}`" }
      }

      @inks[ink] = read_color(color)
    }
    :drop => @actions.push(:drop(@read_drop(words)))
    :sprinkle => @add_batch(index, @read_sprinkle(words))
    :row => @add_batch(index, @read_row(words))
    :stylus | :comb => @actions.push(:stroke(read_stroke(command, words)))
    :swirl => @actions.push(:swirl(read_swirl(words)))
  }
}

fn Command.misused(self) -> BadLine { BadLine { message: "expected `{@form}`" } }

fn Draft.read_drop(self, words: [Str]) -> Drop {
  [_, name, "at", x, y, "radius", radius] = words else fail Command.drop.misused()
  Drop { ink: @ink_named(name), center: read_position(x, y), radius: read_length(radius) }
}

fn Draft.ink_named(self, name: Str) -> Color {
  @inks.get(name) else fail BadLine { message: "no ink named `{name}` is above this line" }
}

fn Draft.add_batch(edit self, index: Int, take batch: Batch) {
  @batched_drops = Count.of(@batched_drops + batch.count) else fail too_many_drops()
  @batches[index] = batch
}

fn too_many_drops() -> BadLine {
  BadLine { message: "a recipe's sprinkles and rows can make at most {max_drops} drops in all" }
}

fn Draft.read_sprinkle(self, words: [Str]) -> Batch {
  [_, ink, "count", count, "radius", smallest, "to", largest, "seed", seed, ..] =
    words else fail Command.sprinkle.misused()
  over: Rectangle? = match words[10..] {
    [] => none
    ["over", x1, y1, "to", x2, y2] => Rectangle {
      from: read_position(x1, y1),
      to: read_position(x2, y2),
    }
    else => fail Command.sprinkle.misused()
  }

  _ = @ink_named(ink)
  sprinkle = Sprinkle {
    smallest: read_length(smallest),
    largest: read_length(largest),
    seed: read_seed(seed),
    over,
  }

  if sprinkle.smallest > sprinkle.largest {
    fail BadLine { message: "the first radius, `{smallest}`, is above the second, `{largest}`" }
  }

  Batch { ink, count: read_count(count), layout: :sprinkle(sprinkle) }
}

fn Draft.read_row(self, words: [Str]) -> Batch {
  [_, ink, "count", count, "radius", radius, "from", x1, y1, "to", x2, y2] =
    words else fail Command.row.misused()
  _ = @ink_named(ink)
  Batch {
    ink,
    count: read_count(count),
    layout: :row(Row {
      radius: read_length(radius),
      from: read_position(x1, y1),
      to: read_position(x2, y2),
    }),
  }
}

fn read_stroke(command: Command, words: [Str]) -> Stroke {
  claim if succeeds { keeps_wave_limit(result) }

  [_, "at", x, y, "angle", angle, "distance", distance, "width", width, ..] =
    words else fail command.misused()
  var rest = words[10..], gap: Length? = none
  if command is :comb {
    ["gap", size, ..] = rest else fail command.misused()
    gap = read_length(size)
    rest = rest[2..]
  }

  wave: Wave? = match rest {
    [] => none
    ["wave", swing, "every", length] => Wave {
      swing: read_offset(swing),
      length: read_length(length),
    }
    else => fail command.misused()
  }

  stroke = Stroke {
    through: read_position(x, y),
    angle: Degrees.of(read_number(angle)) else fail out_of_range(angle, "-360 to 360 degrees"),
    distance: read_offset(distance),
    width: read_length(width),
    gap,
    wave,
  }

  if stroke.distance != 0.0 and wave is some(track) and not is_traceable(track) {
    fail BadLine { message: "a wave's swing can be at most {max_steepness} times its length" }
  }

  stroke
}

// A wave magnifies the rounding of a position, and a steep one does so enough to scatter the ink.
// This is a power of two, so multiplying by it is exact, and a wave right at the limit is accepted.
const max_steepness = 4.0

fn is_traceable(wave: Wave) -> Bool { wave.swing.abs() <= max_steepness * wave.length }

fn read_swirl(words: [Str]) -> Swirl {
  [_, "at", x, y, "radius", radius, "turns", turns, "width", width] =
    words else fail Command.swirl.misused()
  Swirl {
    center: read_position(x, y),
    radius: read_length(radius),
    turns: Turns.of(read_number(turns)) else fail out_of_range(turns, "-100 to 100 turns"),
    width: read_length(width),
  }
}

fn read_color(word: Str) -> Color {
  if word.strip_prefix("#") is some(hex) and hex.size == 6 and hex.parse_digits(16) is some(rgb) {
    return Color(rgb)
  }

  fail BadLine { message: "`{word}` isn't a color such as #1f3a5f" }
}

fn read_number(word: Str) -> F64 {
  word.to_float() else fail BadLine { message: "`{word}` isn't a number" }
}

// A count that's too long for an Int is still a whole number, and over the limit.
fn read_count(word: Str) -> Count {
  if not word.bytes.all(byte => byte.is_digit()) {
    fail BadLine { message: "`{word}` has to be a whole number from 0" }
  }

  count = word.parse_digits(10) else fail too_many_drops()
  Count.of(count) else fail too_many_drops()
}

fn read_seed(word: Str) -> Seed {
  if word.parse_digits(10) is some(number) and Seed.of(number) is some(seed) { return seed }
  fail BadLine { message: "`{word}` has to be a whole number from 0 to {max_seed}" }
}

fn out_of_range(word: Str, range: Str) -> BadLine {
  BadLine { message: "`{word}` has to be from {range}" }
}

fn read_length(word: Str) -> Length {
  Length.of(read_number(word)) else fail out_of_range(word, "0.01 to 10000 mm")
}

fn read_offset(word: Str) -> Offset {
  Offset.of(read_number(word)) else fail out_of_range(word, "-10000 to 10000 mm")
}

fn read_position(x: Str, y: Str) -> Position { Position { x: read_offset(x), y: read_offset(y) } }
