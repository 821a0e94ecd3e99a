// Says which files an image may replace: empty ones, and PNGs that have no recipe to lose.
import file_details
import io
import ./image { Sheet }
import ./keeping { Problem }
import ./png

// Tells the user why a file was left alone.
pub data Refusal { message: Text }

pub fn check_not_recipe(path: Path, source: [u8]) {
  if holds_recipe(path, source) {
    fail Refusal { message: "the image would replace its own recipe" }
  }
}

// A pipe doesn't say which file its bytes came from, so this goes by what the file holds. Only its
// end has to match, since a script may have read the first lines of standard input itself.
fn holds_recipe(path: Path, source: [u8]) -> Bool {
  {
    found = io.stat(path) else return false
    found.kind is :file
      and found.size >= source.size
      and io.open(path).read_exact(found.size - source.size, source.size) == source
  } catch io.Error { reason: :denied, .. } {
    false  // The recipe was read, so it isn't in a file that can't be.
  }
}

// Checks the regular file that a path leads to, if there is one. It follows links, as the image
// will. A standard stream is let through, since it's the shell that chose and opened its file.
pub fn check_path(path: Path, sheet: Sheet) {
  found = io.stat(path) else return
  if found.kind is :file and not names_standard_stream(path) {
    check_contents(io.open(path), path, sheet)
  }
}

// Checks the very name that a finished draft is about to take, wherever `path` leads by now. Links
// were followed to find that name, so a link that's there now was put there during the painting,
// and would itself be replaced. No stream is let through, since none is written from a draft.
pub fn check_in_folder(folder: io.Folder, name: Str, path: Path, sheet: Sheet) {
  found = folder.stat(name) else return
  if found.kind is :link { fail not_png(path) }
  check_contents(folder.open(name), path, sheet)
}

fn check_contents(file: io.File, path: Path, sheet: Sheet) {
  if file.read_exact(0, 1) is none { return }
  if file.read_exact(0, png.signature.size) != png.signature { fail not_png(path) }
  if sheet.kept is none and has_kept_recipe(file) {
    fail Refusal {
      message: "\"{path}\" holds a recipe, so only a render with --keep-recipe will replace it",
    }
  }
}

fn has_kept_recipe(file: io.File) -> Bool {
  _ = keeping.read_recipe(file.reader()) catch Problem(_) { return false }
  true
}

fn not_png(path: Path) -> Refusal {
  Refusal { message: "\"{path}\" isn't a PNG, so the image won't replace it" }
}

const standard_streams: List<Text> = [
  "/dev/stdout", "/dev/fd/1", "/proc/self/fd/1", "/dev/stderr", "/dev/fd/2", "/proc/self/fd/2",
]

// This goes by the name, because a file is no less the user's if a stream is also sent to it.
fn names_standard_stream(path: Path) -> Bool {
  if standard_streams.has(path.display()) { return true }
  target = file_details.link_target(path) catch io.Error { reason: :invalid | :denied, .. } {
    return false  // It's no link, or it's another descriptor.
  }

  standard_streams.has(target.utf8_lossy())
}
