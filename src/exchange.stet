// Reads and replaces a file that an editor may save at any moment, without losing a save.
//
// Editors take no locks, and a check before a rename leaves a gap. So the new file is swapped with
// the old one in one step (renameat2), and the old one is checked afterward, when nobody can save
// over it any more.
import file_details
import io
import xxh

// The watcher's own folder, beside the recipes.
pub const own_folder = ".balance"
const draft = ".balance/draft"

// Fails with `busy` if the file is being saved.
pub fn read_finished(folder: io.Folder, name: Str) -> List<u8> {
  contents = folder.read(name)
  if not has(folder, name, contents) { fail folder.error(name, :busy) }
  contents
}

// Where the system can't tell whether a file has a writer, as on NFS, only its contents count.
fn has(folder: io.Folder, name: Str, contents: [u8]) -> Bool {
  folder.is_open_for_writing(name) != true and folder.read(name) == contents
}

// Replaces the file if it still has `seen`. Otherwise it fails with `busy`, or `missing`.
pub fn replace(folder: io.Folder, name: Str, seen: [u8], contents: [u8]) {
  details = file_details.metadata_in(folder, name) else fail folder.error(name, :missing)
  if (details.mode & 0o222) == 0 { fail folder.error(name, :denied) }

  folder.stage(name, contents, at: draft)
  swapped = swap_if_unchanged(folder, name, seen) catch e {
    // After any other failure the swap may have happened, so the draft may be his file.
    if e.reason is :busy | :missing and has(folder, draft, contents) { folder.remove(draft) }
    fail e
  }

  if not swapped { return folder.rename(draft, name) }

  // If a save came out, it goes back in. What comes out then is ours, or else a newer save still.
  var expected = copy seen, put_in = copy contents, was_saved = false
  while not has(folder, draft, expected) {
    (expected, put_in, was_saved) = (put_in, folder.read(draft), true)
    if not folder.swap(draft, name) { fail folder.error(name, :unsupported) }
  }

  folder.remove(draft)
  if was_saved { fail folder.error(name, :busy) }
}

// Returns false if the disk can't swap files.
fn swap_if_unchanged(folder: io.Folder, name: Str, seen: [u8]) -> Bool {
  if not has(folder, name, seen) { fail folder.error(name, :busy) }
  folder.swap(draft, name)
}

// A `replace` that was interrupted leaves its draft, which could be a save that was on its way
// back. This gives it a lasting name, and returns that.
pub fn keep_leftover(folder: io.Folder) -> Text? {
  contents = folder.read(draft) catch io.Error { reason: :missing, .. } { return none }
  name = "{own_folder}/recovered-{xxh.xxh64(contents).hex(16)}.txt"
  folder.rename(draft, name)
  name
}
