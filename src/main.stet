// The command line. This is the only module that reads or writes anything.
import cli
import cores
import file_changes { PendingFile, SaveOptions }
import file_details
import io
import parallel
import sockets
import system { FileId }
import tasks
import ./batches { max_drops }
import ./image { Png, Sheet, Strip }
import ./keeping { Problem }
import ./notation { Mistake }
import ./palettes { Palette }
import ./png
import ./recipe { Recipe }
import ./samples { Millimeters, Pattern, Scale, usual_height, usual_width }
import ./scene { Dpi, Scene, Smoothing }

// Makes marbled endpapers from recipes of ink drops and comb strokes.
type Command =
  | render(recipe: cli.FileOrDash, Render)  // turn a recipe into a PNG (- is standard input)
  | recipe(image: cli.FileOrDash)           // print the recipe that --keep-recipe stored in a PNG
  | expand(recipe: cli.FileOrDash)          // print a recipe with its sprinkles and rows as drops
  | sample(seed: Int, Sample)               // make up a recipe, and print it

data Render {
  out: cli.FileOrDash,    // the PNG to write
  dpi: Dpi = 300,         // pixels per inch
  smooth: Smoothing = 3,  // average N by N points in each pixel, or 1 for hard edges
  plain: Bool,            // trace each pixel alone, which is slow and gives the same image
  keep_recipe: Bool,      // store the recipe in the PNG
}

data Sample {
  pattern: Pattern?,  // by default, the seed chooses
  palette: Palette?,  // by default, the seed chooses
  width: Millimeters = usual_width,  // the sheet's width
  height: Millimeters = usual_height,  // the sheet's height
  scale: Scale?,  // the pattern's size on any sheet, in percent of its size on the default one
}

Command is cli.Cli

Sample is cli.Cli {
  pattern as "--pattern",
  palette as "--palette",
  width as "--width MM",
  height as "--height MM",
  scale as "--scale P"
}

Render is cli.Cli { out as "-o --out IMAGE" }

// Each case holds the message for the user.
type Failure = bad_recipe(Text) | bad_request(Text) | write_failed(Text)

fn read_source(path: Path?) -> List<u8> {
  io.reader_or_stdin(path).read_all() catch e { fail Failure.bad_request("{e}") }
}

// A pipe doesn't say which file its bytes came from, so this goes by what the file holds. Only its
// end has to match, since a script may have read the first lines of standard input itself.
fn holds_recipe(path: Path, source: [u8]) -> Bool {
  {
    found = io.stat(path) else return false
    found.kind is :file
      and found.size >= source.size
      and io.open(path).read_exact(found.size - source.size, source.size) == source
  } catch io.Error { reason: :denied, .. } {
    false  // The recipe was read, so it isn't in a file that can't be.
  }
}

// Fails unless the sheet's image may take the place of whatever is at this path.
fn check_replaceable(path: Path, sheet: Sheet) {
  found = io.stat(path) else return
  if found.kind is :file and not names_standard_stream(path) {
    check_contents(io.open(path), path, sheet)
  }
}

// The same, for a name in an open folder, wherever the path that led to it leads by now.
fn check_replaceable_in(folder: io.Folder, name: Str, path: Path, sheet: Sheet) {
  found = folder.stat(name) else return
  if found.kind is :link { fail not_png(path) }
  check_contents(folder.open(name), path, sheet)
}

fn check_contents(file: io.File, path: Path, sheet: Sheet) {
  if file.read_exact(0, 1) is none { return }
  if file.read_exact(0, png.signature.size) != png.signature { fail not_png(path) }
  if sheet.kept is none and has_kept_recipe(file) {
    fail Failure.bad_request(
      "\"{path}\" holds a recipe, so only a render with --keep-recipe will replace it"
    )
  }
}

fn has_kept_recipe(file: io.File) -> Bool {
  _ = read_kept_recipe(file.reader()) catch Problem(_) { return false }
  true
}

fn not_png(path: Path) -> Failure {
  :bad_request("\"{path}\" isn't a PNG, so the image won't replace it")
}

const standard_streams: List<Text> = [
  "/dev/stdout", "/dev/fd/1", "/proc/self/fd/1", "/dev/stderr", "/dev/fd/2", "/proc/self/fd/2",
]

// This goes by the name, because a file is no less the user's if a stream is also sent to it.
fn names_standard_stream(path: Path) -> Bool {
  if standard_streams.has(path.display()) { return true }
  target = file_details.link_target(path) catch io.Error { reason: :invalid | :denied, .. } {
    return false  // It's no link, or it's another descriptor.
  }

  standard_streams.has(target.utf8_lossy())
}

fn recipe_text(bytes: [u8]) -> Str {
  bytes.utf8() else fail Failure.bad_recipe("the recipe isn't UTF-8 text")
}

fn failure_for(mistake: Mistake) -> Failure {
  place = if mistake.line_number is some(number) { "line {number}: " } else { "" }
  :bad_recipe("{place}{mistake.message}")
}

fn parse_recipe(bytes: [u8]) -> Recipe {
  text = recipe_text(bytes)
  notation.parse(text) catch mistake { fail failure_for(mistake) }
}

fn expand_recipe(bytes: [u8]) -> Text {
  text = recipe_text(bytes)
  notation.expand(text) catch mistake { fail failure_for(mistake) }
}

// The hidden file that an image is written to, until it's whole.
type Draft { file: FileId, size: Size = 0, synced: Size = 0 }

// A large image goes to the disk while it's being painted, so that the last sync is short.
const max_unsynced_bytes = 16 << 20

fn Draft.add(edit self, piece: [u8]) {
  @file.write_at(@size, piece)
  @size += piece.size
  if @size - @synced > max_unsynced_bytes { @sync() }
}

fn Draft.sync(edit self) {
  @file.sync()
  @synced = @size
}

type Saving { image: Png, draft: Draft }

fn Saving.add(edit self, strip: Strip) { @image.add(strip, piece => @draft.add(piece)) }

// A PNG has been finished that has this sheet's strips, and no others.
spec fn has_finished(sheet: Sheet) -> Bool {
  any Png.finish(image, _) returned _ { image.is_unmixed and identical(image.sheet, sheet) }
}

// Fails soon after a signal has canceled it, however slow the strip is. Another thread can be
// stopped partway, but to use one would add a tenth to the time of a quick strip.
fn paint_until_canceled(sheet: Sheet, top: Size, path: Path) -> Strip {
  claim if succeeds { identical(result.sheet, sheet) }

  if not tasks.yield_now() { fail io.error(path, :canceled) }
  if sheet.has_quick_strips() { return sheet.strip(top) }
  cores.compute(() => sheet.strip(top)) else fail io.error(path, :canceled)
}

// Painting can take minutes, and folders and links may change meanwhile. So this holds the target's
// folder open, and both the last check and the save go by that.
fn save_image(path: Path, target: Path, sheet: Sheet) {
  claim if succeeds { has_finished(sheet) }

  // Nothing is replaced until it has passed a check that was made after the painting.
  claim before PendingFile.commit(_) { check_replaceable_in returned _ }
  claim before check_replaceable_in(_, _, _, _) { has_finished(sheet) }

  file_details.with_parent(target, (folder, name) => {
    file_changes.with_uncommitted_file_in(folder, name, SaveOptions { mode: 0o666 }, pending => {
      paint_draft(pending.file, path, sheet)
      check_replaceable_in(folder, name, path, sheet)
      pending.commit()
    })
  })
}

// The cores take turns to write, while the others go on painting.
fn paint_draft(file: FileId, path: Path, sheet: Sheet) {
  claim if succeeds { has_finished(sheet) }

  var draft = Draft { file }
  image = Png.start(sheet, piece => draft.add(piece))
  var saved = cores.fold(
    sheet.tops(),
    :in_order,
    Saving { image, draft },
    top => paint_until_canceled(sheet, top, path),
    (edit saving, take strip) => saving.add(strip),
  )

  saved.image.finish(piece => saved.draft.add(piece))
  saved.draft.sync()  // This leaves little time between the last check and the save.
}

// Only one core can write to a pipe or a device, so this paints a few strips and then writes them.
fn stream_image(sheet: Sheet, add: fn([u8]) fails io.Error) {
  claim if succeeds { has_finished(sheet) }

  var image = Png.start(sheet, add)
  for tops in sheet.tops().chunks(4 * cores.count()) {
    invariant image.is_unmixed and identical(image.sheet, sheet)

    for strip in parallel.map(tops, top => sheet.strip(top)) {
      invariant image.is_unmixed and identical(image.sheet, sheet)

      image.add(strip, add)
    }
  }

  image.finish(add)
}

fn write_image(out: Path?, scene: Scene, kept: Text?, is_plain: Bool) {
  // It only succeeds once this scene's image is finished, so `Png.finish`'s claims are about it.
  claim if succeeds {
    any Png.finish(image, _) returned _ {
      image.is_unmixed
        and identical(image.sheet.scene, scene)
        and image.sheet.kept == kept
        and (not is_plain or image.sheet.is_exact())
    }
  }

  if is_plain { cores.at_most(1) }
  sheet = Sheet.of(scene, kept, is_plain)
  if out is some(path) and is_file_or_missing(path, follow: true) {
    replace_file(path, sheet)
  } else if out is some(path) and io.stat(path)?.kind is some(:char_device) {
    io.save_or_print(device_name(path), add => stream_image(sheet, add))
  } else {
    io.save_or_print(out, add => stream_image(sheet, add))
  }
}

// A descriptor, such as a standard stream, can't be replaced, so it's written in place.
fn replace_file(path: Path, sheet: Sheet) {
  claim if succeeds { has_finished(sheet) }

  check_replaceable(path, sheet)
  target = file_details.resolve_link(path) catch io.Error { reason: :denied, .. } { path }
  if is_file_or_missing(target, follow: false) and not is_among_devices(target) {
    // A save that fails removes its unfinished file, and one that's killed by a signal can't.
    (_, received) =
      sockets.until_signal([:int, :term, :hup], 5s, () => save_image(path, target, sheet))
    if received is some(signal) { Signals.exit_with_signal(signal) }
  } else {
    io.save_or_print(path, add => {
      stream_image(sheet, add)
      check_replaceable(path, sheet)
    })
  }
}

// `save_or_print` knows a device only by its own name, which is none for standard output.
fn device_name(path: Path) -> Path? {
  file_details.resolve_link(path) catch io.Error { reason: :denied, .. } {
    // A link to a descriptor can't be resolved.
    if io.is_same_file(path, "/dev/stdout") { return none }
    if io.is_same_file(path, "/dev/stderr") { "/dev/stderr" } else { path }
  }
}

// A name there that's missing is a slip or an unplugged device, and no place for a new file.
fn is_among_devices(path: Path) -> Bool {
  path.display().starts_with("/dev/") and not path.display().starts_with("/dev/shm/")
}

fn is_file_or_missing(path: Path, follow: Bool) -> Bool {
  found = file_details.metadata(path, follow) else return true
  found.kind is :file
}

fn render(recipe_path: Path?, options: Render) {
  // It only succeeds once it has written the recipe that it read, with the options that it was
  // given.
  claim if succeeds { write_image returned _ }
  claim before write_image(_, scene, _, is_plain) {
    is_plain == options.plain and any parse_recipe(_) returned recipe {
      Scene.of(recipe, options.dpi, options.smooth) is some(wanted) and identical(scene, wanted)
    }
  }

  // A recipe is stored only on request, and then it's the expansion of the one that was read.
  claim before write_image(_, _, kept, _) {
    if options.keep_recipe {
      any parse_recipe(source) returned _ {
        source.utf8() is some(text)
          and notation.expand(text) returns expansion
          and kept == expansion
      }
    } else {
      kept is none
    }
  }

  source = read_source(recipe_path)
  recipe = parse_recipe(source)
  scene = Scene.of(recipe, options.dpi, options.smooth)
    else fail Failure.bad_request("the sheet is narrower than a pixel at {options.dpi} dpi")

  // The text itself would make the file differ from its expansion's, and by how its lines end.
  kept: Text? = if options.keep_recipe { expand_recipe(source) } else { none }
  out = options.out.path()
  {
    if holds_recipe(out else "/dev/stdout", source) {
      fail Failure.bad_request("the image would replace its own recipe")
    }

    write_image(out, scene, kept, options.plain)
  } catch io.Error(e) {
    fail Failure.write_failed("couldn't write the image: {e}")
  }
}

fn recover(image_path: Path?) {
  text = read_kept_recipe(io.reader_or_stdin(image_path)) catch e {
    name = if image_path is some(path) { "\"{path}\"" } else { "standard input" }
    fail Failure.bad_request(match e {
      Problem(problem) => "{name} {problem.message}"
      io.Error(reason) => "{reason}"
    })
  }

  print_recipe(text)
}

// An image may not fit in memory, so this reads more of it only while the recipe is cut short.
fn read_kept_recipe(take image: io.Reader) -> Text {
  var wanted = 4096
  loop {
    has_ended = image.fill(wanted) < wanted
    text = keeping.recipe_in(image.buffered()) catch problem {
      if problem is :cut_short and not has_ended {
        wanted *= 2
        continue
      }

      if problem is not :not_png { drain_pipe(edit image) }
      fail problem
    }

    drain_pipe(edit image)
    return text
  }
}

// Whatever is writing the image would fail if the rest of it were left unread.
fn drain_pipe(edit image: io.Reader) {
  if image.size() is none {
    while image.next() is not none {}
  }
}

fn expand(recipe_path: Path?) { print_recipe(expand_recipe(read_source(recipe_path))) }

fn sample(seed: Int, options: Sample) {
  Sample { pattern, palette, width, height, scale } = options
  request = samples.Request { seed, pattern, palette, width, height, scale }
  text = samples.recipe_text(request) catch e {
    fail Failure.bad_request("this sample needs {e.needed} drops, and the limit is {max_drops}")
  }

  print_recipe(text)
}

fn print_recipe(text: Str) {
  io.write_stdout(text) catch e { fail Failure.write_failed("couldn't write the recipe: {e}") }
}

fn run(command: Command) {
  match command {
    :render(recipe, options) => render(recipe.path(), options)
    :recipe(image) => recover(image.path())
    :expand(recipe) => expand(recipe.path())
    :sample(seed, options) => sample(seed, options)
  }
}

// Prints the message on standard error, with any control characters escaped, and returns the code.
fn report_error(exit_code: u8, message: Str) -> u8 {
  io.report(exit_code, "marble: {system.unquoted_line(message)}")
}

fn main() -> u8 {
  command = cli.read<Command>("marble") catch e { return cli.report(e) }
  run(command) catch failure {
    return match failure {
      :bad_recipe(message) => report_error(1, message)
      :bad_request(message) => report_error(2, message)
      :write_failed(message) => report_error(3, message)
    }
  }

  0
}
