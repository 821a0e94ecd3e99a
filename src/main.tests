// These tests run the real main on a simulated machine. The recipes and helpers that they share
// come first, and then the tests, by subject.
import file_details
import server/scenarios {
  CommandResult, check_all_or_nothing, main_host, read_file, read_file_bytes, run_command,
  write_file,
}
import ./png_reader { Image, read_png, without_private_chunks }

// ---- Recipes ----

// At 254 dpi a pixel is 0.1 mm, so this is 4 by 3 pixels, and the drop covers three of them.
const corner = """
  sheet 0.4 0.3
  paper #eeeeee
  ink red #aa0000
  drop red at 0 0 radius 0.2
  """

const madder_drop = "sheet 40 30\nink madder #9c2b24\ndrop madder at 20 15 radius 9"

const gold_sheet = "sheet 40 30\nink gold #d9a441\n"

const hearts = """
  // Cœurs, for the Brontë set. 墨流し
  sheet 150 60
  paper #F3EAD3
  ink garance #9c2b24
  ink gold    #d9a441   // less next time

  drop garance at 30 30 radius 14
    drop gold at 30.50 30 radius 8

  stylus at 0 30 angle 0 distance 22 width 3

  """

// ---- Helpers ----

const signature: [u8] = [0x89, 0x50, 0x4e, 0x47, 0x0d, 0x0a, 0x1a, 0x0a]

fn with_tool(scene: fn()) {
  scenarios.run(main, autostart: false, files: [("corner", corner), ("old.png", signature)], scene)
}

fn make_link(name: Path, target: Path) {
  main_host().run_function(() => file_details.make_symlink(target, name) catch e { panic("{e}") })
}

fn saved_file(name: Str) -> List<u8> { read_file_bytes(name) else panic("the image wasn't saved") }

fn saved_image(name: Str) -> Image { read_png(saved_file(name)) }

// Returns the small file that a recipe gives with `--keep-recipe`.
fn kept_file(recipe: Str) -> List<u8> {
  expect run_command("render - -o kept.png --keep-recipe --dpi 2", input: recipe)
    == CommandResult {}
  saved_file("kept.png")
}

fn refusal(exit_code: u8, message: Str) -> CommandResult {
  CommandResult { exit_code, stderr: "marble: {message}\n" }
}

fn not_a_png(name: Str) -> CommandResult {
  refusal(2, "\"{name}\" isn't a PNG, so the image won't replace it")
}

fn has_a_recipe(name: Str) -> CommandResult {
  refusal(2, "\"{name}\" holds a recipe, so only a render with --keep-recipe will replace it")
}

const no_recipe = "has no recipe, which only `render --keep-recipe` stores"

// ---- Rendering, and the options ----

test "renders a recipe from a file or from standard input" with scenarios {
  with_tool(() => {
    expect run_command("render corner -o a.png --dpi 254 --smooth 1") == CommandResult {}
    expect run_command("render - -o b.png --dpi 254 --smooth 1", input: corner) == CommandResult {}

    (r, p) = (u32(0xaa0000), u32(0xeeeeee))
    expect saved_image("a.png") == Image {
      width: 4,
      height: 3,
      pixels_per_meter: 10_000,
      pixels: [r, r, p, p, r, p, p, p, p, p, p, p],
    }

    expect saved_image("b.png") == saved_image("a.png")
  })
}

test "edges are smoothed unless that's turned off" with scenarios {
  with_tool(() => {
    expect run_command("render corner -o a.png --dpi 254") == CommandResult {}

    // 8 of 9 points are red.
    expect saved_image("a.png").pixels[..3] == [0xaa0000, 0xb21a1a, 0xeeeeee]
    expect run_command("render corner -o a.png --smooth {each(0, 5)}").exit_code == 2
  })
}

test "a refused request says why, and leaves every file alone" with scenarios {
  with_tool(() => {
    write_file("binary", [u8(0xff)])
    expect run_command("render - -o old.png", input: "sheet 1 1\nsheet 2")
      == refusal(1, "line 2: expected `sheet WIDTH HEIGHT`")
    expect run_command("render - -o old.png", input: "")
      == refusal(1, "there's no line `sheet WIDTH HEIGHT`")
    expect run_command("render binary -o old.png") == refusal(1, "the recipe isn't UTF-8 text")
    expect run_command("render x -o old.png") == refusal(2, "\"x\": no such file or folder")
    expect run_command("render corner -o old.png --dpi 1")
      == refusal(2, "the sheet is narrower than a pixel at 1 dpi")
    expect run_command("render corner -o old.png --dpi {each(0, 2401, 70_000)}")
      == refusal(2, "--dpi: has to be from 1 to 2400 (see --help)")
    expect run_command("render corner -o ./corner")
      == refusal(2, "the image would replace its own recipe")
    expect run_command("render corner -o nowhere/a.png")
      == refusal(3, "couldn't write the image: \"nowhere/a.png\": no such file or folder")
    expect read_file_bytes("old.png") == signature and read_file("corner") == corner
  })
}

test "a sheet that's under half a pixel high makes no image" with scenarios {
  with_tool(() => {
    expect run_command("render - -o thin.png", input: "sheet 210 0.04\n")
      == refusal(2, "the sheet is narrower than a pixel at 300 dpi")
    expect read_file_bytes("thin.png") is none
  })
}

test "--help gives the usage" with scenarios {
  with_tool(() => {
    outcome = run_command("--help")
    expect outcome.exit_code == 0 and outcome.stdout.contains("usage")
  })
}

// ---- Reading a recipe ----

test "a wave that's too steep to trace is a mistake" with scenarios {
  with_tool(() => {
    stroke = each(
      "stylus at 100 70 angle 37 distance 0.000001 width 3 wave 10000 every 0.01",
      "stylus at 100 70 angle 37 distance 0.000001 width 3 wave 1000 every 1",
      "comb at 0 0 angle 90 distance 6 width 1 gap 8 wave -20.01 every 5",
    )

    write_file("steep.txt", "{madder_drop}\n{stroke}\n")
    expect run_command("render steep.txt -o steep.png")
      == refusal(1, "line 4: a wave's swing can be at most 4 times its length")
    expect read_file_bytes("steep.png") is none
  })
}

test "a wave may swing exactly 4 times its length, or more on a still stroke" with scenarios {
  with_tool(() => {
    write_file("empty.png", "")
    write_file(
      "waves.txt",
      """
        {madder_drop}
        comb at 0 0 angle 90 distance 6 width 1 gap 8 wave 20 every 5
        stylus at 20 15 angle 0 distance 2 width 3 wave -0.28 every 0.07
        stylus at 20 15 angle 37 distance 0 width 3 wave 10000 every 0.01
        """,
    )
    expect run_command("render waves.txt -o empty.png --dpi 30") == CommandResult {}
    expect saved_image("empty.png").width == 47
  })
}

test "a comment stops at a lone carriage return" with scenarios {
  with_tool(() => {
    disk = "// A disk\rsheet 20 20 // small\rink black #000000\rdrop black at 10 10 radius 5\r"
    write_file("feeds.txt", disk.replace("\r", "\n"))
    expect run_command("render - -o disk.png --dpi 25", input: disk) == CommandResult {}
    expect run_command("render feeds.txt -o feeds.png --dpi 25") == CommandResult {}

    image = saved_image("disk.png")
    expect (image.pixels[0], image.pixels[10 * image.width + 10]) == (0xffffff, 0x000000)
    expect image == saved_image("feeds.png")
  })
}

test "a line's number counts all three endings" with scenarios {
  with_tool(() => {
    mixed = "sheet 20 20 // small\rink black #000000\r\n\n\rdrop blue at 10 10 radius 5\n"
    expect run_command("render - -o mixed.png", input: mixed)
      == refusal(1, "line 5: no ink named `blue` is above this line")
    expect read_file_bytes("mixed.png") is none
  })
}

// ---- Which files an image may replace ----

test "a recipe that's piped in isn't replaced by its image" with scenarios {
  with_tool(() => {
    expect run_command("render - -o corner", input: corner)
      == refusal(2, "the image would replace its own recipe")
    expect read_file("corner") == corner
  })
}

test "a recipe's file outlasts a render over it, into no folder and to /dev/null" with scenarios {
  with_tool(() => {
    own = "sheet 30 20\nink madder #9c2b24\ndrop madder at 15 10 radius 6\n"
    write_file("own.txt", own)
    expect run_command("render - -o own.txt", input: own)
      == refusal(2, "the image would replace its own recipe")
    expect run_command("render own.txt -o nowhere/a.png")
      == refusal(3, "couldn't write the image: \"nowhere/a.png\": no such file or folder")
    expect run_command("render own.txt -o /dev/null") == CommandResult {}
    expect read_file("own.txt") == own and read_file_bytes("nowhere/a.png") is none
  })
}

test "a file that's only nearly the recipe isn't called the recipe" with scenarios {
  with_tool(() => {
    nearly = each("{corner}\n", corner[1..], corner.replace("0.4", "0.5"))
    write_file("old.png", nearly)
    expect run_command("render corner -o old.png") == not_a_png("old.png")
    expect read_file("old.png") == nearly
  })
}

test "a slip after -o doesn't destroy another recipe" with scenarios {
  with_tool(() => {
    a = "sheet 30 20\npaper #f3ead3\nink madder #9c2b24\ndrop madder at 15 10 radius 6\n"
    b = "sheet 20 30\nink gold #d9a441\ndrop gold at 10 15 radius 5\n"
    write_file("a.txt", a)
    write_file("b.txt", b)
    expect run_command("render a.txt -o b.txt") == not_a_png("b.txt")
    expect run_command("render b.txt -o proof.txt") == CommandResult {}
    expect run_command("render - -o a.txt", input: a.replace("#f3ead3", "#ffffff"))
      == not_a_png("a.txt")
    expect run_command("render a.txt -o proof.txt") == CommandResult {}
    expect read_file("a.txt") == a and read_file("b.txt") == b
    expect saved_image("proof.txt").width == 354
  })
}

// Random bytes would never begin as a PNG does, so these begin with some or all of its signature.
type SignatureBytes = Int where 0 <= it <= 8

test "a file is replaced only if it's empty or a PNG, whatever it's called" (
  matching: SignatureBytes,
  rest: List<u8>,
) with scenarios {
  with_tool(() => {
    contents = concat([signature[..matching], rest])
    write_file("kept.png", contents)
    write_file("kept.txt", contents)
    write_file("target", contents)
    make_link("link", target: "target")

    for (name, file) in [("kept.png", "kept.png"), ("kept.txt", "kept.txt"), ("link", "target")] {
      outcome = run_command("render corner -o {name}")
      if contents.is_empty() or contents.starts_with(signature) {
        expect outcome == CommandResult {} and saved_image(file).width == 5
      } else {
        expect read_file_bytes(file) == contents
        expect outcome == not_a_png(name)
      }
    }
  })
}

test "a mistake in the recipe is reported ahead of a file that isn't a PNG" with scenarios {
  with_tool(() => {
    expect run_command("render - -o corner", input: "sheet 2")
      == refusal(1, "line 1: expected `sheet WIDTH HEIGHT`")
  })
}

test "a file that can't be read is left alone, whatever it holds" with scenarios {
  with_tool(() => {
    contents = concat([signature[..each(0, 8)], "x".repeat(each(0, corner.size))])
    write_file("old.png", contents)
    main_host().run_function(() => file_details.chmod("old.png", 0x80) catch e { panic("{e}") })
    expect run_command("render corner -o old.png")
      == refusal(3, "couldn't write the image: \"old.png\": access is denied")
    expect read_file_bytes("old.png") == contents
  })
}

test "a render doesn't erase the recipe in an image, unless it keeps its own" with scenarios {
  with_tool(() => {
    first = """
      // For the Brontë set.
      {madder_drop}
      stylus at 0 15 angle 0 distance 8 width 3

      """
    second = "sheet 30 20\nink gold #d9a441\ndrop gold at 15 10 radius 5 // second try\n"
    keep = "render - -o a.png --keep-recipe --dpi 20"
    expect run_command(keep, input: first) == CommandResult {}

    file = saved_file("a.png")
    expect run_command("render - -o a.png --dpi 600", input: first) == has_a_recipe("a.png")
    expect run_command("render - -o a.png", input: second.replace("drop gold", "drop blue"))
      == refusal(1, "line 3: no ink named `blue` is above this line")
    expect saved_file("a.png") == file
    expect run_command("recipe a.png") == CommandResult { stdout: first }

    expect run_command(keep, input: second) == CommandResult {}
    expect run_command("recipe a.png") == CommandResult { stdout: second }
  })
}

// A long recipe isn't all in the first piece of the file that's read.
data OldImage { has_recipe: Bool, is_long: Bool, damage: Damage }
type Damage = nothing | cut(u16) | changed(u16)

fn OldImage.bytes(self) -> List<u8> {
  kept = kept_file(hearts + "// More notes.\n".repeat(300 * Int(@is_long)))
  var file = if @has_recipe { kept } else { without_private_chunks(kept) }
  place = if @damage is :cut(at) | :changed(at) { at % (file.size - signature.size) } else { 0 }
  match @damage {
    :nothing => {}
    :cut(_) => file.truncate(file.size - 1 - place)
    :changed(_) => file[file.size - 1 - place] ^= 1
  }

  file
}

test "a PNG is spared just when it has a recipe to lose, and the render keeps none" (
  image: OldImage,
  name_is_link: Bool,
  keeps_recipe: Bool,
) with scenarios {
  with_tool(() => {
    contents = image.bytes()
    write_file("target", contents)
    make_link("link", target: "target")

    name = if name_is_link { "link" } else { "target" }
    option = if keeps_recipe { "--keep-recipe" } else { "" }
    prints_recipe = run_command("recipe {name}").exit_code == 0
    outcome = run_command("render corner -o {name} {option}")
    if prints_recipe and not keeps_recipe {
      expect outcome == has_a_recipe(name) and saved_file("target") == contents
    } else {
      expect outcome == CommandResult {}
      expect read_png(without_private_chunks(saved_file("target"))).width == 5
    }
  })
}

// ---- Files that can't be read or written ----

test "an image in a folder that I may not enter is one that can't be written" with scenarios {
  with_tool(() => {
    write_file("locked/a.png", "old")
    main_host().edit_disk(disk => disk.denied.push("locked"))
    expect run_command("render corner -o locked/a.png")
      == refusal(3, "couldn't write the image: \"locked/a.png\": access is denied")
  })
}

test "whatever is wrong with a file, the exit code says which file it was" with scenarios {
  with_tool(() => {
    write_file("locked/a", corner)
    write_file("folder/a", corner)
    main_host().edit_disk(disk => disk.denied.push("locked"))
    name = each("locked/a", "folder", "nowhere/a", "old.png/a", "a".repeat(300)[..])
    expect run_command("render {name} -o old.png").exit_code == 2
    expect run_command("render corner -o {name}").exit_code == 3
    expect run_command("render - -o {name}", input: corner).exit_code == 3
  })
}

test "a device that's missing doesn't become a file" with scenarios {
  with_tool(() => {
    main_host().edit_disk(disk => { disk.files["/dev/other"] = [] })
    expect run_command("render corner -o /dev/lp0").exit_code == 3
    expect read_file_bytes("/dev/lp0") is none
  })
}

test "whichever call the disk fails, the exit code says which file it was" with scenarios {
  with_tool(() => {
    main_host().edit_disk(disk => { disk.failing_calls = [each(0..20)] })
    outcome = run_command("render corner -o old.png")
    if outcome.stderr.is_empty() {
      expect outcome.exit_code == 0 and saved_image("old.png").width == 5
    } else {
      expect outcome.exit_code == if outcome.stderr.contains("\"corner\"") { 2 } else { 3 }
    }
  })
}

test "whatever fails, the image is the old one or the whole new one" with scenarios {
  with_tool(() => check_all_or_nothing("render corner -o old.png {each("", "--keep-recipe")}"))
}

// ---- Samples ----

test "a seed and its options give exactly this sample" with scenarios {
  with_tool(() => {
    stdout = """
      // Seed 7: the nonpareil pattern, in the indigo palette.
      sheet 105 148
      paper #f1ede2
      ink vein #111c33
      ink first #24467a
      ink second #6f9bc1
      ink third #c4d7e0
      ink highlight #d8a94e

      // Throw the vein over the middle of the bath, and the other inks over all of it.
      sprinkle vein count 24 radius 9.74 to 20.23 seed 725568348 over 18.38 18.38 to 86.63 129.63
      sprinkle first count 40 radius 6.88 to 14.28 seed 573185167 over 0.00 0.00 to 105.00 148.00
      sprinkle second count 40 radius 5.44 to 11.30 seed 530265884 over 0.00 0.00 to 105.00 148.00
      sprinkle third count 40 radius 3.72 to 7.73 seed 207492999 over 0.00 0.00 to 105.00 148.00
      sprinkle highlight count 48 radius 2.06 to 4.28 seed 573455673 over 0.00 0.00 to 105.00 148.00

      // Rake back and forth, to draw the stones out into streaks.
      comb at 0.00 0.00 angle 90 distance 9.83 width 5.77 gap 28.86
      comb at 14.43 0.00 angle 90 distance -11.33 width 5.77 gap 28.86
      comb at 0.00 0.00 angle 0 distance 36.70 width 3.40 gap 16.98
      comb at 0.00 8.49 angle 0 distance -31.98 width 3.40 gap 16.98

      // Draw a fine comb down once.
      comb at 0.00 0.00 angle 90 distance 7.47 width 0.53 gap 4.41

      """
    options = "--pattern nonpareil --palette indigo --width 105 --height 148 --scale 50"
    expect run_command("sample 7 {options}") == CommandResult { stdout }
  })
}

test "a sample renders as it's printed" with scenarios {
  with_tool(() => {
    printed = run_command("sample 7 --pattern curl --palette forest --width 100 --height 50").stdout
    expect printed.starts_with("// Seed 7: the curl pattern, in the forest palette.\n")
    expect run_command("render - -o a.png --dpi 5", input: printed) == CommandResult {}
    image = saved_image("a.png")
    expect (image.width, image.height) == (20, 10)
  })
}

test "a scaled sample renders as it's printed" with scenarios {
  with_tool(() => {
    printed = run_command("sample 7 --width 100 --height 50 --scale 400").stdout
    expect printed.contains("\nsprinkle vein count ")
    expect run_command("render - -o a.png --dpi 5", input: printed) == CommandResult {}
    expect saved_image("a.png").width == 20
  })
}

test "a scale is refused if it's out of range, or needs too many drops" with scenarios {
  with_tool(() => {
    expect run_command("sample 4 --pattern stone --width 700 --height 500 --scale 25")
      == refusal(2, "this sample needs 51892 drops, and the limit is 20000")
    expect run_command("sample 4 --scale {each(24, 401)}")
      == refusal(2, "--scale: has to be from 25 to 400 (see --help)")
    expect run_command("sample 4 --scale 99.5").exit_code == 2
  })
}

// ---- Expanding a recipe ----

test "expands rows, and leaves the other lines as they're written" with scenarios {
  with_tool(() => {
    write_file(
      "rows.txt",
      "// Rows\r\nsheet 40 30\rink gold #d9a441\n\n"
        + "  row gold count 4 radius 2 from 0 10 to 10 -10   // a  slant\n"
        + "drop  gold at 1.23456 2 radius 3 // typed\n"
        + "row gold count 1 radius 1.23449 from -0.0004 5 to 9 9\n"
        + "row gold count 0 radius 1 from 0 0 to 9 9 // none\n"
        + "stylus at 0 15 angle 0 distance 8 width 2",
    )
    stdout = """
      // Rows
      sheet 40 30
      ink gold #d9a441

      // a  slant
      drop gold at 0.000 10.000 radius 2.000
      drop gold at 3.333 3.333 radius 2.000
      drop gold at 6.667 -3.333 radius 2.000
      drop gold at 10.000 -10.000 radius 2.000
      drop  gold at 1.23456 2 radius 3 // typed
      drop gold at 0.000 5.000 radius 1.234
      // none
      stylus at 0 15 angle 0 distance 8 width 2

      """
    expect run_command("expand rows.txt") == CommandResult { stdout }
  })
}

test "expands standard input, with numbers at the ends of their ranges" with scenarios {
  with_tool(() => {
    input = """
      ink gold #d9a441
      sprinkle gold count 0 radius 1 to 2 seed 0
      sprinkle gold count 2 radius 0.01 to 0.01 seed 999999999 over -10000 7.5 to -10000 7.5
      sheet 40 30
      row gold count 3 radius 4 from 10000 0 to -10000 1

      """
    stdout = """
      ink gold #d9a441
      drop gold at -10000.000 7.500 radius 0.010
      drop gold at -10000.000 7.500 radius 0.010
      sheet 40 30
      drop gold at 10000.000 0.000 radius 4.000
      drop gold at 0.000 0.500 radius 4.000
      drop gold at -10000.000 1.000 radius 4.000

      """
    expect run_command("expand -", input: input) == CommandResult { stdout }
  })
}

test "expand refuses a recipe just as render does" with scenarios {
  with_tool(() => {
    row = "row gold count 3 radius 1 from 0 0 to 9 9\n"
    write_file("radii", "{gold_sheet}{row}sprinkle gold count 0 radius 2 to 1.99 seed 3\n")
    write_file("fraction", "{gold_sheet}row gold count 2.5 radius 1 from 0 0 to 9 9\n")
    write_file("sheetless", "ink gold #d9a441\n{row}")
    write_file("binary", [u8(0xff)])
    write_file(
      "over",
      """
        {gold_sheet}sprinkle gold count 15000 radius 0.1 to 0.2 seed 3
        row gold count 5001 radius 0.05 from 0 0 to 40 30
        drop blue at 9 9 radius 1
        """,
    )

    for (name, exit_code, message) in [
      ("radii", 1, "line 4: the first radius, `2`, is above the second, `1.99`"),
      ("fraction", 1, "line 3: `2.5` has to be a whole number from 0"),
      ("sheetless", 1, "there's no line `sheet WIDTH HEIGHT`"),
      ("binary", 1, "the recipe isn't UTF-8 text"),
      ("over", 1, "line 4: a recipe's sprinkles and rows can make at most 20000 drops in all"),
      ("x", 2, "\"x\": no such file or folder"),
    ] {
      expect run_command("expand {name}") == refusal(u8(exit_code), message)
      expect run_command("render {name} -o a.png") == refusal(u8(exit_code), message)
      expect read_file_bytes("a.png") is none
    }
  })
}

test "expand reports only the first mistake" with scenarios {
  with_tool(() => {
    expect run_command(
      "expand -",
      input: "{gold_sheet}ink gold #c09030\ndrop blue at 9 9 radius 1\n",
    ) == refusal(1, "line 3: there's already an ink named `gold`")
  })
}

// ---- Keeping a recipe, and getting it back ----

test "a recipe is stored only on request, and changes nothing else in the file" with scenarios {
  with_tool(() => {
    options = each("--dpi 10", "--dpi 7 --plain", "--dpi 5 --smooth 1")
    write_file("hearts.txt", hearts)
    expect run_command("render hearts.txt -o kept.png --keep-recipe {options}") == CommandResult {}
    expect run_command("render hearts.txt -o shop.png {options}") == CommandResult {}

    (kept, shop) = (saved_file("kept.png"), saved_file("shop.png"))
    expect kept.contains(hearts) and not shop.contains("garance")
    expect without_private_chunks(kept) == shop
  })
}

test "a kept recipe gives the same file as its expansion, however its lines end" with scenarios {
  with_tool(() => {
    recipe = hearts + each(
      "",
      "row gold count 3 radius 4 from 0 0 to 90 9  // three\n",
      "sprinkle gold count 5 radius 1 to 9 seed 1\n",
    )

    file = kept_file(recipe)
    expect kept_file(run_command("expand -", input: recipe).stdout) == file
    expect kept_file(recipe.trim_suffix("\n")) == file
    for ending in ["\r", "\r\n"] { expect kept_file(recipe.replace("\n", ending)) == file }
  })
}

test "a recipe comes back from its image, and only if it was kept" with scenarios {
  with_tool(() => {
    write_file("hearts.txt", hearts)
    expect run_command("render hearts.txt -o hearts.png --keep-recipe --dpi 20") == CommandResult {}
    expect run_command("recipe hearts.png") == CommandResult { stdout: hearts }
    expect run_command("recipe -", input: saved_file("hearts.png"))
      == CommandResult { stdout: hearts }

    input = """
      sheet 40 30
      ink bleu #1f3a5f
      drop bleu at 20 15 radius 9
      comb at 0 0 angle 90 distance 6 width 1 gap 5 wave 2 every 20
      swirl at 20 15 radius 4 turns 0.5 width 3

      """
    options = "--keep-recipe --plain --dpi 50 --smooth 1"
    expect run_command("render - -o hearts.png {options}", input: input) == CommandResult {}
    expect run_command("recipe hearts.png") == CommandResult { stdout: input }

    expect run_command("render hearts.txt -o shop.png --dpi 50") == CommandResult {}
    expect run_command("recipe shop.png") == refusal(2, "\"shop.png\" {no_recipe}")
    expect run_command("recipe hearts.txt") == refusal(2, "\"hearts.txt\" isn't a PNG")
    expect run_command("recipe -") == refusal(2, "standard input isn't a PNG")
  })
}

test "a kept recipe has its byte-order mark, its rows as drops and a still swirl" with scenarios {
  with_tool(() => {
    input = "\u{feff}sheet 40 30\r\nink gold #d9a441\r\n"
      + "row gold count 3 radius 2.5 from 5 10 to 35 21 // three spots\r\n"
      + "swirl at 20 15 radius 4 turns 0 width 3"
    expect run_command("render - -o rows.png --keep-recipe --dpi 30", input: input)
      == CommandResult {}

    image = read_png(without_private_chunks(saved_file("rows.png")))
    expect (image.width, image.height) == (47, 35)

    stdout = """
      \u{feff}sheet 40 30
      ink gold #d9a441
      // three spots
      drop gold at 5.000 10.000 radius 2.500
      drop gold at 20.000 15.500 radius 2.500
      drop gold at 35.000 21.000 radius 2.500
      swirl at 20 15 radius 4 turns 0 width 3

      """
    expect run_command("recipe rows.png") == CommandResult { stdout }
  })
}

test "the recipe that comes back gives the same file, whatever its comments hold" (
  comments: List<Text>,
  has_mark: Bool,
  has_batches: Bool,
) with scenarios {
  with_tool(() => {
    mark = if has_mark { "\u{feff}" } else { "" }
    notes = comments.map(text => "\t//{text.replace("\r", "").replace("\n", "")}\n\n").join("")
    typed = "{mark}{hearts}{notes}"
    batches = "sprinkle gold count 5 radius 1 to 9 seed 1 // spatter\r\n".repeat(Int(has_batches))
    file = kept_file(typed + batches)
    printed = run_command("recipe kept.png").stdout
    expect printed.starts_with(typed + "// spatter\n".repeat(Int(has_batches)))
    expect kept_file(printed) == file
  })
}

test "an image that's missing, damaged or cut short is refused" with scenarios {
  with_tool(() => {
    file = kept_file(hearts)
    write_file("damaged", file.replace("radius 14", "radius 15"))
    write_file("cut", file[..200])
    expect run_command("recipe x") == refusal(2, "\"x\": no such file or folder")
    expect run_command("recipe damaged")
      == refusal(2, "\"damaged\" is a damaged PNG, so its recipe can't be read")
    expect run_command("recipe cut")
      == refusal(2, "\"cut\" is a PNG that's cut short or damaged, so its recipe can't be read")
  })
}

test "whichever call the disk fails, I get the whole recipe or nothing" with scenarios {
  with_tool(() => {
    long = hearts + "// More notes.\n".repeat(1000)
    _ = kept_file(long)
    main_host().edit_disk(disk => { disk.failing_calls = [each(0..8)] })
    outcome = run_command("recipe kept.png")
    expect (outcome.exit_code, outcome.stdout)
      == if outcome.stderr.is_empty() { (0, long) } else { (2, "") }
  })
}
