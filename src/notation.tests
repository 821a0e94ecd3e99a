test "reads a recipe with comments, blank lines and Windows line ends" {
  text = "\u{feff}// Two drops\r\nsheet 210 148.5\r\n\r\npaper #F3ead3\nink red #aa0000 // madder\n"
    + "  drop red at 1 -2.5 radius 3\ndrop\tred at 4 5 radius 6"
  expect parse(text) == Recipe {
    width: 210.0,
    height: 148.5,
    paper: 0xf3ead3,
    actions: [
      :drop(Drop { ink: 0xaa0000, center: Position { x: 1.0, y: -2.5 }, radius: 3.0 }),
      :drop(Drop { ink: 0xaa0000, center: Position { x: 4.0, y: 5.0 }, radius: 6.0 }),
    ],
  }
}

table Line  | content: Str                            | has_drop: Bool {
  empty     | ""                                      | false
  blank     | " \t"                                   | false
  comment   | "// drop red at 1 1 radius 1"           | false
  drop      | "drop red at 1 1 radius 1"              | true
  commented | "drop red at 1 1 radius 1 // a comment" | true
}

table Ending | content: Str {
  lf         | "\n"
  cr         | "\r"
  cr_lf      | "\r\n"
}

test "every line is read and counted, however each one ends" (
  first_ending: Ending,
  lines: List<(Line, Ending)>,
) {
  var text = "sheet 9 9 // small{first_ending.content}ink red #ff0000{first_ending.content}"
  var line_count = 2, drop_count = 0
  for (line, ending) in lines {
    completes_cr_lf = text.ends_with("\r") and line is :empty and ending is :lf
    if not completes_cr_lf { line_count += 1 }
    if line.has_drop { drop_count += 1 }
    text.add("{line.content}{ending.content}")
  }

  for last_ending in ["", "\n", "\r", "\r\n"] {
    expect parse("{text}{Line.drop.content}{last_ending}").actions.size == drop_count + 1
    expect parse("{text}sheet 9 9{last_ending}") fails Mistake {
      line_number: line_count + 1,
      message: "the sheet already has a size",
    }
  }
}

expect parse("sheet 1 1").paper == 0xffffff

expect parse("") fails Mistake {
  line_number: none,
  message: "there's no line `sheet WIDTH HEIGHT`",
}

// Returns the complaint about this line, when it comes after a sheet, its paper and a red ink.
fn complaint(line: Str) -> Text {
  _ = parse("sheet 9 9\npaper #ffffff\nink red #ff0000\n{line}") catch mistake {
    return if mistake.line_number == 4 { mistake.message } else { "the wrong line was named" }
  }

  "accepted"
}

test "says what's wrong, and on which line" {
  expect complaint("splash").starts_with("`splash` isn't one of the commands: sheet, paper, ink")
  expect complaint("sheet 9") == "expected `sheet WIDTH HEIGHT`"
  expect complaint("sheet 9 9") == "the sheet already has a size"
  expect complaint("paper #000000") == "the paper already has a color"
  expect complaint("ink red #ee0000") == "there's already an ink named `red`"
  expect complaint("drop blue at 1 1 radius 1") == "no ink named `blue` is above this line"
  expect complaint("drop red at 1 1 radius 1 more") == "expected `drop INK at X Y radius R`"
  expect complaint("drop red at 1 one radius 1") == "`one` isn't a number"
  expect complaint("drop red at 1 1 radius 0") == "`0` has to be from 0.01 to 10000 mm"
  expect complaint("drop red at 10001 1 radius 1") == "`10001` has to be from -10000 to 10000 mm"
  expect complaint("drop red at -10000 10000 radius 0.01") == "accepted"
}

test "a color has six hex digits" {
  color = each("ff0000", "#f00", "#ff00000", "#ff00zz", "#-f0000", "#")
  expect complaint("ink blue {color}") == "`{color}` isn't a color such as #1f3a5f"
}

test "a number is finite" {
  expect complaint("drop red at {each("nan", "inf", "-inf", "1e999")} 1 radius 1") != "accepted"
}

const every_command = """
  sheet 210 148
  paper #f3ead3
  ink red #aa0000
  drop red at 1 -2.5 radius 3
  stylus at 1 2 angle 3 distance -4 width 5
  comb at 1 2 angle 3 distance -4 width 5 gap 6
  stylus at 1 2 angle 3 distance -4 width 5 wave -7 every 8
  comb at 1 2 angle 3 distance -4 width 5 gap 6 wave -7 every 8
  swirl at 1 2 radius 3 turns -0.5 width 5
  row red count 2 radius 1 from 2 3 to 4 5
  sprinkle red count 2 radius 1 to 2 seed 3 over 4 5 to 6 7
  """

test "reads strokes" {
  stylus = Stroke {
    through: Position { x: 1.0, y: 2.0 },
    angle: 3.0,
    distance: -4.0,
    width: 5.0,
    gap: none,
  }

  comb = Stroke { ..stylus, gap: 6.0 }
  wave = Wave { swing: -7.0, length: 8.0 }
  expect parse(every_command).actions[1..5] == [
    :stroke(stylus),
    :stroke(comb),
    :stroke(Stroke { ..stylus, wave }),
    :stroke(Stroke { ..comb, wave }),
  ]
}

test "a comb has a gap, and a stylus has none" {
  expect complaint("comb at 0 0 angle 0 distance 1 width 1") == "expected `{Command.comb.form}`"
  expect complaint("stylus at 0 0 angle 0 distance 1 width 1 gap 1")
    == "expected `{Command.stylus.form}`"
  expect complaint("comb at 0 0 angle 361 distance 1 width 1 gap 1")
    == "`361` has to be from -360 to 360 degrees"
}

// These are in hundredths of a millimeter, so the test's own arithmetic is exact.
type Wavelength = Int where 1 <= it <= 1_000_000
type Swing = Int where 0 <= it <= 1_000_000

fn millimeters(hundredths: Int) -> Text { "{hundredths / 100}.{(hundredths % 100).zero_pad(2)}" }

test "a wave is refused just when it swings over 4 times its length, on a stroke that moves" (
  length: Wavelength,
  any_swing: Swing,
) {
  for swing in [any_swing, 4 * length - 1, 4 * length, 4 * length + 1].filter(n => n <= 1_000_000) {
    for (name, gap, sign) in [
      ("stylus", "", ""),
      ("stylus", "", "-"),
      ("comb", "gap 2", ""),
      ("comb", "gap 2", "-"),
    ] {
      wave = "wave {sign}{millimeters(swing)} every {millimeters(length)}"
      for (distance, moves) in [("6", true), ("-0.000001", true), ("0", false), ("-0.0", false)] {
        expect complaint("{name} at 1 2 angle 3 distance {distance} width 1 {gap} {wave}")
          == if moves and swing > 4 * length {
            "a wave's swing can be at most 4 times its length"
          } else {
            "accepted"
          }
      }
    }
  }
}

test "a stroke of no distance still keeps its wave's numbers in range" {
  still = "stylus at 0 0 angle 0 distance 0 width 1"
  expect complaint("{still} wave 10001 every 1") == "`10001` has to be from -10000 to 10000 mm"
  expect complaint("{still} wave 1 every 0") == "`0` has to be from 0.01 to 10000 mm"
}

test "reads a swirl" {
  expect parse(every_command).actions[5]
    == :swirl(Swirl { center: Position { x: 1.0, y: 2.0 }, radius: 3.0, turns: -0.5, width: 5.0 })
  expect complaint("swirl at 0 0 radius 1") == "expected `{Command.swirl.form}`"
  expect complaint("swirl at 0 0 radius 1 turns 101 width 1")
    == "`101` has to be from -100 to 100 turns"
}

test "a damaged recipe is read or refused, and never panics" (position: u16, new_byte: u8?) {
  var bytes = copy every_command.bytes
  index = Int(position) % bytes.size
  if new_byte is some(byte) { bytes[index] = byte } else { bytes.truncate(index) }
  _ = parse(bytes.utf8_lossy()) catch mistake { expect not mistake.message.is_empty() }
}

const heading = "sheet 9 9\nink red #ff0000\n"

test "a row's drops come at its place in the recipe" {
  (first, last) = ("drop red at 7 7 radius 1", "stylus at 1 2 angle 3 distance -4 width 5")
  drops = "drop red at 0 1 radius 2\ndrop red at 0.5 0 radius 2\ndrop red at 1 -1 radius 2"
  expect parse("{heading}{first}\nrow red count 3 radius 2.0004 from 0 1 to 1 -1\n{last}")
    == parse("{heading}{first}\n{drops}\n{last}")
}

test "a row follows the rules for a drop" {
  expect complaint("row red count 1 radius 1 from 0 0 to 1") == "expected `{Command.row.form}`"
  expect complaint("row blue count 0 radius 1 from 0 0 to 1 1")
    == "no ink named `blue` is above this line"
  expect complaint("row red count 0 radius 0.0099 from 0 0 to 1 1")
    == "`0.0099` has to be from 0.01 to 10000 mm"
  expect complaint("row red count 1 radius 1 from 0 0 to 1 10000.0001")
    == "`10000.0001` has to be from -10000 to 10000 mm"
  expect complaint("row red count 7 radius {each("0.01", "10000")} from -10000 10000 to 10000 0.1")
    == "accepted"
}

test "a count is a whole number" {
  count = each("2.5", "-1", "3.0", "+3", "1e3", "many")
  expect complaint("row red count {count} radius 1 from 0 0 to 9 9")
    == "`{count}` has to be a whole number from 0"
}

const over_the_limit = "a recipe's sprinkles and rows can make at most 20000 drops in all"

test "a count that's over the limit is told so, however large it is" {
  count = each("20001", "9223372036854775807", "9".repeat(400)[..])
  expect complaint("row red count {count} radius 1 from 0 0 to 9 9") == over_the_limit
}

type Thousands = Int where 0 <= it <= 12

test "the line that passes 20000 drops is a mistake, and typed drops don't count" (
  counts: List<(Thousands, Bool)>,
) {
  var text: Text = heading, total = 0
  for i, (thousands, has_one_more) in counts {
    count = 1000 * thousands + Int(has_one_more)
    total += count
    (name, rest) = if i % 2 == 0 { ("sprinkle", "to 2 seed 3") } else { ("row", "from 0 0 to 9 9") }
    text.add("drop red at 1 1 radius 1\n{name} red count {count} radius 1 {rest}\n")
    if total > 20_000 {
      expect parse("{text}splash") fails Mistake { line_number: 2 * i + 4, message: over_the_limit }
      return
    }
  }

  text.add("row red count {20_000 - total} radius 1 from 0 0 to 9 9")
  expect Draft.of(text).batched_drops == 20_000
}

test "says what's wrong with a sprinkle" {
  start = "sprinkle red count 0 radius"
  for rest in ["1 to 2", "1 seed 3", "1 to 2 seed 3 over", "1 to 2 seed 3 over 0 0 to 1 1 more"] {
    expect complaint("{start} {rest}") == "expected `{Command.sprinkle.form}`"
  }

  for seed in ["-1", "1000000000", "1.5", "99999999999999999999"] {
    expect complaint("{start} 1 to 2 seed {seed}")
      == "`{seed}` has to be a whole number from 0 to 999999999"
  }

  expect complaint("{start} 1.0002 to 1.0001 seed 3")
    == "the first radius, `1.0002`, is above the second, `1.0001`"
  expect complaint("{start} 0 to 2 seed 3") == "`0` has to be from 0.01 to 10000 mm"
  expect complaint("{start} 1 to 10001 seed 3") == "`10001` has to be from 0.01 to 10000 mm"
  expect complaint("{start} 1 to 2 seed 3 over 0 0 to -10001 0")
    == "`-10001` has to be from -10000 to 10000 mm"
  expect complaint("sprinkle blue count 0 radius 1 to 2 seed 3")
    == "no ink named `blue` is above this line"
  expect complaint("sprinkle red count 20001 radius 1 to 2 seed 3") == over_the_limit
}

test "a sprinkle covers the sheet, wherever the sheet's line comes" {
  (ink, sprinkle) = ("ink red #ff0000", "sprinkle red count 5 radius 1 to 2 seed 3")
  wanted = parse("sheet 80 60\n{ink}\n{sprinkle} over 0 0 to 80 60")
  expect parse("sheet 80 60\n{ink}\n{sprinkle}") == wanted
  expect parse("{ink}\n{sprinkle}\nsheet 80 60") == wanted
  expect parse("{ink}\n{sprinkle} over 0 0 to 80 60\nsheet 7 700").actions == wanted.actions
}

table Neighbor | content: Str {
  blank        | ""
  comment      | "// sprinkle red count 1 radius 1 to 2 seed 3"
  drop         | "drop red at 1 1 radius 1"
  stylus       | "stylus at 1 2 angle 3 distance -4 width 5"
  row          | "row red count 2 radius 1 from 0 0 to 9 9"
  same_seed    | "sprinkle red count 2 radius 1 to 2 seed 3"
  other_seed   | "sprinkle red count 1 radius 3 to 4 seed 4 over 1 2 to 3 4 // a comment"
}

type Neighbors = List<Neighbor> where it.size <= 5

test "no other line changes a sprinkle's drops" (above: Neighbors, below: Neighbors) {
  sprinkle = "ink blue #0000ff\nsprinkle blue count 3 radius 1 to 2 seed 3\n"
  (before, after) = (above.map(line => line.content), below.map(line => line.content))
  actions = parse("{heading}{before.join("\n")}\n{sprinkle}{after.join("\n")}").actions
  expect actions.filter(action => action is :drop(drop) and drop.ink == 0x0000ff)
    == parse("{heading}{sprinkle}").actions
}

test "an expansion is the same recipe, and has nothing left to expand" (
  lines: Neighbors,
  ending: Ending,
  has_mark: Bool,
) {
  body = lines.map(line => "{line.content}\n").join("")
  text = "{byte_order_mark.repeat(Int(has_mark))}{heading}{body}".replace("\n", ending.content)
  expansion = expand(text)
  expect parse(expansion) == parse(text) and expand(expansion) == expansion
  if lines.all(line => line is not :row | :same_seed | :other_seed) {
    expect expansion == text.replace(ending.content, "\n")
  }
}

test "a replaced line's comment is kept from its first slashes to its end" {
  expect expand("{heading}\trow red count 0 radius 1 from 0 0 to 9 9/// é // \t\r")
    == "{heading}/// é // \t\n"
  expect expand("{heading}row red count 0 radius 1 from 0 0 to 9 9 //") == "{heading}//\n"
}
