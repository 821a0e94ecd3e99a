// The command line. Where an image goes is left to destination.stet.
import cli
import cores
import io
import system
import ./batches { max_drops }
import ./destination
import ./image { Png, Sheet }
import ./keeping { Problem }
import ./notation { Mistake }
import ./palettes { Palette }
import ./recipe { Recipe }
import ./replacing { Refusal }
import ./samples { Millimeters, Pattern, Scale, usual_height, usual_width }
import ./scene { Dpi, Scene, Smoothing }

// Makes marbled endpapers from recipes of ink drops and comb strokes.
type Command =
  | render(recipe: cli.FileOrDash, Render)  // turn a recipe into a PNG (- is standard input)
  | recipe(image: cli.FileOrDash)           // print the recipe that --keep-recipe stored in a PNG
  | expand(recipe: cli.FileOrDash)          // print a recipe with its sprinkles and rows as drops
  | sample(seed: Int, Sample)               // make up a recipe, and print it

data Render {
  out: cli.FileOrDash,    // the PNG to write
  dpi: Dpi = 300,         // pixels per inch
  smooth: Smoothing = 3,  // average N by N points in each pixel, or 1 for hard edges
  plain: Bool,            // trace each pixel alone, which is slow and gives the same image
  keep_recipe: Bool,      // store the recipe in the PNG
}

data Sample {
  pattern: Pattern?,  // by default, the seed chooses
  palette: Palette?,  // by default, the seed chooses
  width: Millimeters = usual_width,  // the sheet's width
  height: Millimeters = usual_height,  // the sheet's height
  scale: Scale?,  // the pattern's size on any sheet, in percent of its size on the default one
}

Command is cli.Cli

Sample is cli.Cli {
  pattern as "--pattern",
  palette as "--palette",
  width as "--width MM",
  height as "--height MM",
  scale as "--scale P"
}

Render is cli.Cli { out as "-o --out IMAGE" }

// Each case holds the message for the user.
type Failure = bad_recipe(Text) | bad_request(Text) | write_failed(Text)

fn read_source(path: Path?) -> List<u8> {
  io.reader_or_stdin(path).read_all() catch e { fail Failure.bad_request("{e}") }
}

fn recipe_text(bytes: [u8]) -> Str {
  bytes.utf8() else fail Failure.bad_recipe("the recipe isn't UTF-8 text")
}

fn failure_for(mistake: Mistake) -> Failure {
  place = if mistake.line_number is some(number) { "line {number}: " } else { "" }
  :bad_recipe("{place}{mistake.message}")
}

fn parse_recipe(bytes: [u8]) -> Recipe {
  text = recipe_text(bytes)
  notation.parse(text) catch mistake { fail failure_for(mistake) }
}

fn expand_recipe(bytes: [u8]) -> Text {
  text = recipe_text(bytes)
  notation.expand(text) catch mistake { fail failure_for(mistake) }
}

fn write_image(out: Path?, scene: Scene, kept: Text?, is_plain: Bool) {
  // It only succeeds once this scene's image is finished, so `Png.finish`'s claims are about it.
  claim if succeeds {
    any Png.finish(image, _) returned _ {
      image.is_unmixed
        and identical(image.sheet.scene, scene)
        and image.sheet.kept == kept
        and (not is_plain or image.sheet.is_exact())
    }
  }

  if is_plain { cores.at_most(1) }
  destination.write(out, Sheet.of(scene, kept, is_plain))
}

fn render(recipe_path: Path?, options: Render) {
  // It only succeeds once it has written the recipe that it read, with the options that it was
  // given.
  claim if succeeds { write_image returned _ }
  claim before write_image(_, scene, _, is_plain) {
    is_plain == options.plain and any parse_recipe(_) returned recipe {
      Scene.of(recipe, options.dpi, options.smooth) is some(wanted) and identical(scene, wanted)
    }
  }

  // A recipe is stored only on request, and then it's the expansion of the one that was read.
  claim before write_image(_, _, kept, _) {
    if options.keep_recipe {
      any parse_recipe(source) returned _ {
        source.utf8() is some(text)
          and notation.expand(text) returns expansion
          and kept == expansion
      }
    } else {
      kept is none
    }
  }

  source = read_source(recipe_path)
  recipe = parse_recipe(source)
  scene = Scene.of(recipe, options.dpi, options.smooth)
    else fail Failure.bad_request("the sheet is narrower than a pixel at {options.dpi} dpi")

  // The text itself would make the file differ from its expansion's, and by how its lines end.
  kept: Text? = if options.keep_recipe { expand_recipe(source) } else { none }
  out = options.out.path()
  {
    replacing.check_not_recipe(out else "/dev/stdout", source)
    write_image(out, scene, kept, options.plain)
  } catch e {
    fail match e {
      Refusal(refusal) => Failure.bad_request(refusal.message)
      io.Error(reason) => Failure.write_failed("couldn't write the image: {reason}")
    }
  }
}

fn recover(image_path: Path?) {
  text = keeping.read_recipe(io.reader_or_stdin(image_path)) catch e {
    name = if image_path is some(path) { "\"{path}\"" } else { "standard input" }
    fail Failure.bad_request(match e {
      Problem(problem) => "{name} {problem.message}"
      io.Error(reason) => "{reason}"
    })
  }

  print_recipe(text)
}

fn expand(recipe_path: Path?) { print_recipe(expand_recipe(read_source(recipe_path))) }

fn sample(seed: Int, options: Sample) {
  Sample { pattern, palette, width, height, scale } = options
  request = samples.Request { seed, pattern, palette, width, height, scale }
  text = samples.recipe_text(request) catch e {
    fail Failure.bad_request("this sample needs {e.needed} drops, and the limit is {max_drops}")
  }

  print_recipe(text)
}

fn print_recipe(text: Str) {
  io.write_stdout(text) catch e { fail Failure.write_failed("couldn't write the recipe: {e}") }
}

fn run(command: Command) {
  match command {
    :render(recipe, options) => render(recipe.path(), options)
    :recipe(image) => recover(image.path())
    :expand(recipe) => expand(recipe.path())
    :sample(seed, options) => sample(seed, options)
  }
}

// Prints the message on standard error, with any control characters escaped, and returns the code.
fn report_error(exit_code: u8, message: Str) -> u8 {
  io.report(exit_code, "marble: {system.unquoted_line(message)}")
}

fn main() -> u8 {
  command = cli.read<Command>("marble") catch e { return cli.report(e) }
  run(command) catch failure {
    return match failure {
      :bad_recipe(message) => report_error(1, message)
      :bad_request(message) => report_error(2, message)
      :write_failed(message) => report_error(3, message)
    }
  }

  0
}
