// Keeps a memory for each recent version of a recipe, since an editor may not have reloaded the
// file.
//
// Such an editor saves the old numbers over the watcher's new ones, which looks just like typing
// them. So each text in which the watcher changes a number gets a new version line, and a save is
// compared with the last text that had the same version line.
import json { Json }
import xxh
import ./memory { Memory }
import ./recipe
import ./revision

data Version { tag: Text, memory: Memory }

// The version that was saved most recently comes last.
pub type History { versions: List<Version> = [] }
pub History is Json { is_saved = true }
pub History is Equal

// A version that's been forgotten counts as a new recipe, which is safe: none of its numbers
// change.
const versions_kept = 50

pub data Change { name: Text, from: Text, to: Text }
pub data Response { text: Text, changes: List<Change>, notes: List<Text> }

pub fn History.new() -> History { History {} }

// Takes in a save, and returns what the file should have instead.
pub fn History.respond(edit self, text: Str) -> Response {
  saved = recipe.parse(text)
  last = @versions.first_where(version => version.tag == saved.version)?.memory else Memory {}
  revised = revision.revise(saved, last)

  // His editor has shown him a version line by now. If a later save has none, he has deleted it,
  // and the text from before the first version is the wrong thing to compare with.
  if not saved.version.is_empty() and saved.figures.any(figure => last.is_typed(figure)) {
    @versions.retain(version => not version.tag.is_empty())
  }

  var changes = List<Change>(), tag = copy saved.version
  for at, figure in saved.figures {
    to = revised.numbers[at]
    if to != figure.written {
      changes.push(Change { name: figure.name, from: figure.written, to })
    }
  }

  if not changes.is_empty() {
    @remember(tag, last.after_save(saved))
    tag = next_tag(tag, revised.memory)
  }

  @remember(tag, revised.memory)
  Response { text: saved.text(revised.numbers, revised.notes, tag), changes, notes: revised.notes }
}

fn History.remember(edit self, tag: Str, memory: Memory) {
  @versions.retain(version => version.tag != tag)
  @versions.push(Version { tag, memory })
  if @versions.size > versions_kept { _ = @versions.remove(0) }
}

// A hash, so that a tag from a lost history or another recipe can't be taken for one of these. It
// has no digits, so that replacing a number throughout the file leaves it alone.
fn next_tag(previous: Str, memory: Memory) -> Text {
  letters = "bcdfghjkmnpqrstv"
  hash = xxh.xxh64("{previous} {json.encode(memory)}")
  var tag = ""
  for shift in 0..48 by 4 { tag.push_char(Char(letters[Int((hash >> shift) & 15)])) }
  tag
}
