// The kinds of place that `-o` can lead to, and how an image is written to each.
import cores
import file_changes { PendingFile, SaveOptions }
import file_details
import io
import parallel
import sockets
import system { FileId }
import tasks
import ./image { Png, Sheet, Strip }
import ./replacing

// A `path` is the one that the user gave, so it's the one that messages show.
type Destination =
  // This is `-`.
  | standard_output
  // A regular file or a new name, with the target that any links lead to. It's replaced by the
  // whole image, or left as it was.
  | file(path: Path, target: Path)
  // A regular file that has no name here to replace, as with /dev/fd/3 or a redirected /dev/stdout.
  // A missing name in /dev and a link that may not be followed come here too, and are refused.
  | descriptor(path: Path)
  // A terminal, /dev/null or the like. It can be written only by its own name, and not by a link's.
  // That name is none for the one that standard output is sent to.
  | device(own_name: Path?)
  // A pipe, or else something that will be refused, such as a folder.
  | pipe(path: Path)

fn Destination.of(out: Path?) -> Destination {
  path = out else return :standard_output
  kind = io.stat(path)?.kind else :file
  if kind is not :file | :char_device { return :pipe(path) }

  // A link to a descriptor can't be resolved.
  resolved: Path? = file_details.resolve_link(path) catch io.Error { reason: :denied, .. } { none }
  if kind is :char_device {
    if resolved is some(own_name) { return :device(own_name) }
    if io.is_same_file(path, "/dev/stdout") { return :device(none) }
    return :device(if io.is_same_file(path, "/dev/stderr") { "/dev/stderr" } else { path })
  }

  target = resolved else path
  is_file = (file_details.metadata(target, follow: false)?.kind else :file) is :file

  // A name in /dev that's missing is a slip or an unplugged device, and no place for a new file.
  is_in_dev =
    target.display().starts_with("/dev/") and not target.display().starts_with("/dev/shm/")
  if is_file and not is_in_dev { :file(path, target) } else { :descriptor(path) }
}

// Paints the sheet, and writes its image to `out`, which is none for standard output. Only a file
// has contents to lose, so the two kinds that lead to one are checked again after the painting.
pub fn write(out: Path?, sheet: Sheet) {
  claim if succeeds { has_finished(sheet) }

  if out is some(path) { replacing.check_path(path, sheet) }
  match Destination.of(out) {
    :standard_output => write_in_place(none, sheet, checks_again: false)
    :file(path, target) => replace_file(path, target, sheet)
    :descriptor(path) => write_in_place(path, sheet, checks_again: true)
    :device(own_name) => write_in_place(own_name, sheet, checks_again: false)
    :pipe(path) => write_in_place(path, sheet, checks_again: false)
  }
}

// A PNG has been finished that has this sheet's strips, and no others.
spec fn has_finished(sheet: Sheet) -> Bool {
  any Png.finish(image, _) returned _ { image.is_unmixed and identical(image.sheet, sheet) }
}

// There's no hidden file to remove, so a signal may end this at any point.
fn write_in_place(name: Path?, sheet: Sheet, checks_again: Bool) {
  claim if succeeds { has_finished(sheet) }

  io.save_or_print(name, add => {
    stream_image(sheet, add)
    if checks_again and name is some(path) { replacing.check_path(path, sheet) }
  })
}

// Only one core can write to a pipe or a device, so this paints a few strips and then writes them.
fn stream_image(sheet: Sheet, add: fn([u8]) fails io.Error) {
  claim if succeeds { has_finished(sheet) }

  var image = Png.start(sheet, add)
  for tops in sheet.tops().chunks(4 * cores.count()) {
    invariant image.is_unmixed and identical(image.sheet, sheet)

    for strip in parallel.map(tops, top => sheet.strip(top)) {
      invariant image.is_unmixed and identical(image.sheet, sheet)

      image.add(strip, add)
    }
  }

  image.finish(add)
}

// A save that fails removes its unfinished file, and one that's killed by a signal can't. So a
// signal cancels the save, and then ends the program.
fn replace_file(path: Path, target: Path, sheet: Sheet) {
  claim if succeeds { has_finished(sheet) }

  (_, received) =
    sockets.until_signal([:int, :term, :hup], 5s, () => save_image(path, target, sheet))
  if received is some(signal) { Signals.exit_with_signal(signal) }
}

// Painting can take minutes, and folders and links may change meanwhile. So this holds the target's
// folder open, and both the last check and the save go by that.
fn save_image(path: Path, target: Path, sheet: Sheet) {
  claim if succeeds { has_finished(sheet) }

  // Nothing is replaced until it has passed a check that was made after the painting.
  claim before PendingFile.commit(_) { replacing.check_in_folder returned _ }
  claim before replacing.check_in_folder(_, _, _, _) { has_finished(sheet) }

  file_details.with_parent(target, (folder, name) => {
    file_changes.with_uncommitted_file_in(folder, name, SaveOptions { mode: 0o666 }, pending => {
      paint_draft(pending.file, path, sheet)
      replacing.check_in_folder(folder, name, path, sheet)
      pending.commit()
    })
  })
}

// The cores take turns to write, while the others go on painting.
fn paint_draft(file: FileId, path: Path, sheet: Sheet) {
  claim if succeeds { has_finished(sheet) }

  var draft = Draft { file }
  image = Png.start(sheet, piece => draft.add(piece))
  var saved = cores.fold(
    sheet.tops(),
    :in_order,
    Saving { image, draft },
    top => paint_until_canceled(sheet, top, path),
    (edit saving, take strip) => saving.add(strip),
  )

  saved.image.finish(piece => saved.draft.add(piece))
  saved.draft.sync()  // This leaves little time between the last check and the save.
}

// Fails soon after a signal has canceled it, however slow the strip is. Another thread can be
// stopped partway, but to use one would add a tenth to the time of a quick strip.
fn paint_until_canceled(sheet: Sheet, top: Size, path: Path) -> Strip {
  claim if succeeds { identical(result.sheet, sheet) }

  if not tasks.yield_now() { fail io.error(path, :canceled) }
  if sheet.has_quick_strips() { return sheet.strip(top) }
  cores.compute(() => sheet.strip(top)) else fail io.error(path, :canceled)
}

// The hidden file that an image is written to, until it's whole.
type Draft { file: FileId, size: Size = 0, synced: Size = 0 }

// A large image goes to the disk while it's being painted, so that the last sync is short.
const max_unsynced_bytes = 16 << 20

fn Draft.add(edit self, piece: [u8]) {
  @file.write_at(@size, piece)
  @size += piece.size
  if @size - @synced > max_unsynced_bytes { @sync() }
}

fn Draft.sync(edit self) {
  @file.sync()
  @synced = @size
}

type Saving { image: Png, draft: Draft }

fn Saving.add(edit self, strip: Strip) { @image.add(strip, piece => @draft.add(piece)) }
