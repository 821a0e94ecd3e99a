// The command line. This is the only module that reads or writes anything.
import cli
import io
import system
import ./fast
import ./notation
import ./palettes { Palette }
import ./plain
import ./png
import ./recipe { Color, Recipe }
import ./samples { Millimeters, Pattern }
import ./scene { Dpi, Scene, Smoothing }

// Makes marbled endpapers from recipes of ink drops and comb strokes.
type Command =
  | render(recipe: cli.FileOrDash, Render)  // turn a recipe into a PNG (- is standard input)
  | sample(seed: Int, Sample)               // make up a recipe, and print it

data Render {
  out: cli.FileOrDash,    // the PNG to write
  dpi: Dpi = 300,         // pixels per inch
  smooth: Smoothing = 3,  // average N by N points in each pixel, or 1 for hard edges
  plain: Bool,            // trace each pixel alone, which is slow and gives the same image
}

data Sample {
  pattern: Pattern?,          // by default, the seed chooses
  palette: Palette?,          // by default, the seed chooses
  width: Millimeters = 210,   // the sheet's width
  height: Millimeters = 148,  // the sheet's height
}

Command is cli.Cli

Sample is cli.Cli {
  pattern as "--pattern", palette as "--palette", width as "--width MM", height as "--height MM"
}

Render is cli.Cli { out as "-o --out IMAGE" }

// Each case holds the message for the user.
type Failure = bad_recipe(Text) | bad_request(Text) | write_failed(Text)

// The image is traced and written in strips of about this many pixels, which bounds the memory.
const strip_pixels = 1 << 21

// Each core takes one band of a strip at a time, so even the widest strip has several.
const min_strip_rows = 64

// Refuses to read the file that the image will replace, even through standard input.
fn read_source(path: Path?, out: Path?) -> List<u8> {
  redirected = if path is none { io.open_stdin() } else { none }
  source = if path is some(named) { io.stat(named) } else { redirected?.stat() }
  if source is some(recipe)
      and out is some(target)
      and io.stat(target) is some(image)
      and recipe.is_same_file(image) {
    fail Failure.bad_request("the image would replace its own recipe")
  }

  if redirected is some(file) { file.read_all() } else { io.reader_or_stdin(path).read_all() }
}

fn parse_recipe(bytes: [u8]) -> Recipe {
  text = bytes.utf8() else fail Failure.bad_recipe("the recipe isn't UTF-8 text")
  notation.parse(text) catch mistake {
    place = if mistake.line_number is some(number) { "line {number}: " } else { "" }
    fail Failure.bad_recipe("{place}{mistake.message}")
  }
}

fn strip(scene: Scene, top: Size, painter: fast.Painter?) -> List<Color> {
  full_count = strip_pixels.ceil_div(scene.width).round_up(min_strip_rows)
  count = min(full_count, scene.height - top)
  if painter is some(ready) { ready.rows(top, count) } else { plain.rows(scene, top, count) }
}

fn render(recipe_path: Path?, options: Render) {
  source = read_source(recipe_path, options.out.path()) catch io.Error(e) {
    fail Failure.bad_request("{e}")
  }

  recipe = parse_recipe(source)
  scene = Scene.of(recipe, options.dpi, options.smooth)
    else fail Failure.bad_request("the sheet is narrower than a pixel at {options.dpi} dpi")

  painter = if options.plain { none } else { fast.Painter.of(scene) }
  io.save_or_print(
    options.out.path(),
    add => png.write(
      scene.width,
      scene.height,
      u16(scene.dpi),
      top => strip(scene, top, painter),
      add,
    ),
  ) catch e {
    fail Failure.write_failed("couldn't write the image: {e}")
  }
}

fn sample(seed: Int, options: Sample) {
  Sample { pattern, palette, width, height } = options
  text = samples.recipe_text(samples.Request { seed, pattern, palette, width, height })
  io.write_stdout(text) catch e { fail Failure.write_failed("couldn't write the recipe: {e}") }
}

fn run(command: Command) {
  match command {
    :render(recipe, options) => render(recipe.path(), options)
    :sample(seed, options) => sample(seed, options)
  }
}

// Prints the message on standard error, with any control characters escaped, and returns the code.
fn report_error(exit_code: u8, message: Str) -> u8 {
  io.report(exit_code, "marble: {system.unquoted_line(message)}")
}

fn main() -> u8 {
  command = cli.read<Command>("marble") catch e { return cli.report(e) }
  run(command) catch failure {
    return match failure {
      :bad_recipe(message) => report_error(1, message)
      :bad_request(message) => report_error(2, message)
      :write_failed(message) => report_error(3, message)
    }
  }

  0
}
