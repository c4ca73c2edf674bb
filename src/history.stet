// Keeps a memory for each recent version of a recipe, since an editor may not have reloaded the
// file.
//
// Such an editor saves the old numbers over the watcher's new ones, which looks just like typing
// them. So each text in which the watcher changes a number gets a new version line, and a save is
// compared with the last text that had the same version line.
part proofs/history

import json { Json }
import xxh
import ./memory { Known, Memory }
import ./own_lines
import ./recipe { Recipe }
import ./revision { Revision }
import ./upgrade

data Version { tag: Text, memory: Memory }

// The version that was saved most recently comes last.
pub type History { versions: List<Version> = [] }
pub History is Json { is_saved = true }
pub History is Equal

// A version that's been forgotten counts as a new recipe, which is safe: none of its numbers
// change.
const versions_kept = 50

pub data Change { name: Text, from: Text, to: Text }
pub data Response { text: Text, changes: List<Change>, notes: List<Text> }

pub fn History.new() -> History { History {} }

// Takes in a save, and returns what the file should have instead.
pub fn History.respond(edit self, text: Str) -> Response {
  spec before = recipe.parse(text)
  spec after = recipe.parse(result.text)
  spec known = (old self).origin_of(before)

  // The new text has the same formulas, and the same figures but for their numbers.
  claim after.is_rewrite_of(before, after.numbers())

  // A figure that he just typed, or marked as locked, has the same number in the new text.
  claim every at, figure in before.figures {
    if figure.is_locked or known.is_just_typed(before, figure) {
      after.figures[at].written == figure.written
    }
  }

  // If there's a note, so has every figure, and those that he just typed are held for the next
  // save.
  claim if not result.notes.is_empty() {
    every at, figure in before.figures {
      after.figures[at].written == figure.written
        and if known.is_just_typed(before, figure) { @recall(after.version).holds(figure) }
    }
  }

  // No number of the new text will count as typed, and nor will one of the old text, which his
  // editor may still be showing.
  claim every figure in after.figures { not @recall(after.version).is_typed(figure) }
  claim every figure in before.figures { not @recall(before.version).is_typed(figure) }

  // If an edit gets no note, the new text's formulas hold, to within the rounding of its numbers.
  claim if result.notes.is_empty() and not known.is_unedited(before) {
    after.mistakes.is_empty() and any values: List<F64> {
      revision.is_rounded_solution(before, after.numbers(), values)
    }
  }

  // And each group's free members have all been multiplied by one factor, before they were rounded.
  claim if result.notes.is_empty() and not known.is_unedited(before) {
    any values: List<F64> {
      revision.keeps_proportions(before, known.after_save(before), @recall(after.version), values)
    }
  }

  // If there's no note, every number in the new text is within its limits, edited or not.
  claim if result.notes.is_empty() { after.is_within_limits() }

  // Any other version may be forgotten, but what's remembered of it never changes.
  claim @differs_only_at(old self, before.version, after.version)

  // What the rules about a second save, in proofs/history.stet, build on.
  spec outcome = revision.revise(before, known)
  claim revision.revise(before, known) returns _
  claim result.notes == outcome.notes and after.numbers() == outcome.numbers
  claim identical(@recall(after.version), outcome.memory) and identical(@latest(), outcome.memory)
  claim result.text == before.text(outcome.numbers, outcome.notes, after.version)
  claim result.text == after.text(outcome.numbers, outcome.notes, after.version)
  claim if outcome.numbers == before.numbers() {
    after.version == before.version
  } else {
    after.version == next_tag(before.version, outcome.memory)
      and identical(@recall(before.version), known.after_replaced(before, outcome.memory))
  }

  saved = recipe.parse(text)
  (revised, tag) = @take_in(saved)
  written = saved.checked_text(revised.numbers, revised.notes, tag)
  spec reread = recipe.parse(written)
  prove identical(@recall(reread.version), revised.memory)
  prove every at, figure in reread.figures {
    revised.memory.figures[at].key == figure.key
      and revised.memory.figures[at].seen == figure.written
  }

  prove every figure in reread.figures { not revised.memory.is_typed(figure) }
  proof recipe.rewrite_meets_limits(reread, saved, revised.numbers)
  Response { text: written, changes: changes_to(saved, revised.numbers), notes: revised.notes }
}

// Revises a save and remembers it. Returns the revision, and the tag for its version line.
fn History.take_in(edit self, saved: Recipe) -> (Revision, Text) {
  spec known = (old self).origin_of(saved)

  claim identical(result.0, revision.revise(saved, known))
  claim identical(@recall(result.1), result.0.memory) and identical(@latest(), result.0.memory)
  claim if result.0.numbers == saved.numbers() {
    result.1 == saved.version
  } else {
    result.1 == next_tag(saved.version, result.0.memory)
      and identical(@recall(saved.version), known.after_replaced(saved, result.0.memory))
  }

  claim @differs_only_at(old self, saved.version, result.1)

  last = @origin_of(saved)
  revised = revision.revise(saved, last)

  // His editor has shown him a version line by now. If a later save has none, he has deleted it,
  // and the text from before the first version is the wrong thing to compare with.
  if not saved.version.is_empty() and not last.is_unedited(saved) { @forget_untagged() }

  prove @differs_only_at(old self, saved.version, saved.version)
  var tag = copy saved.version
  if revised.numbers != saved.numbers() {
    @remember(tag, last.after_replaced(saved, revised.memory))
    tag = next_tag(tag, revised.memory)
  }

  prove @differs_only_at(old self, saved.version, saved.version)
  @remember(tag, revised.memory)
  (revised, tag)
}

// Forgets the text that had no version line, which any other recipe could be taken for an edit of.
pub fn History.forget_untagged(edit self) {
  claim every version in @versions {
    not version.tag.is_empty() and any was in old @versions { identical(was, version) }
  }

  @versions.retain(version => not version.tag.is_empty())
}

fn changes_to(saved: Recipe, numbers: [Text]) -> List<Change> {
  var changes = List<Change>()
  for at, figure in saved.figures {
    if numbers[at] != figure.written {
      changes.push(Change { name: figure.name, from: figure.written, to: numbers[at] })
    }
  }

  changes
}

// Returns the memory of the text that he edited to make this save.
fn History.origin_of(self, saved: Recipe) -> Memory {
  spec tagged = @recall(saved.version)

  // A number that differs from its version's is only let off if its figure was renamed, or the
  // whole recipe has the very numbers that the watcher left in the file.
  claim if not (saved.version.is_empty() and @latest().after_renames(saved).has_figures_of(saved)) {
    every figure in saved.figures {
      if tagged.is_typed(figure) and not result.is_typed(figure) {
        any at, renamed in saved.figures {
          tagged.is_renamed(saved, at)
            and renamed.key == figure.key
            and renamed.written == figure.written
        }
      }
    }
  }

  // Under a version line, a renamed figure is never typed, and has all that was known of it.
  claim every at, figure in saved.figures {
    if not saved.version.is_empty() and tagged.is_renamed(saved, at) {
      not result.is_typed(figure)
        and identical(result.figures[at], Known { ..tagged.figures[at], key: figure.key })
    }
  }

  // What the rules about a second save build on.
  spec own = if saved.version.is_empty() { @latest() } else { tagged }
  claim if own.has_figures_of(saved) and not own.predates_disputes() { identical(result, own) }

  upgrade.with_disputes(saved, @edited_version(saved))
}

fn History.edited_version(self, saved: Recipe) -> Memory {
  tagged = @recall(saved.version).after_renames(saved)
  if not saved.version.is_empty() { return tagged }

  // Either his editor has never shown a version line, or he has deleted it. In that case the text
  // has some of the watcher's numbers, and unless it's unchanged there's no telling which are his.
  latest = @latest().after_renames(saved)
  if latest.has_figures_of(saved) { return latest }
  was_reloaded = saved.figures.any(figure => tagged.is_typed(figure) and latest.has_seen(figure))
  if was_reloaded { Memory {} } else { tagged }
}

// Returns the memory of the text that the watcher last left in the file.
fn History.latest(self) -> Memory { @versions.last()?.memory else Memory {} }

// Returns the memory of the version with this tag, or else that of a new recipe.
fn History.recall(self, tag: Str) -> Memory {
  claim if any version in @versions { version.tag == tag } {
    any version in @versions { version.tag == tag and identical(version.memory, result) }
  } else {
    result.figures.is_empty() and result.status is :unsolved
  }

  @versions.first_where(version => version.tag == tag)?.memory else Memory {}
}

fn History.remember(edit self, tag: Str, memory: Memory) {
  claim @is_latest(tag, memory)

  // The version before it isn't the one that makes room.
  claim if (old @versions).last() is some(previous) and previous.tag != tag {
    any version in @versions { identical(version, previous) }
  }

  claim @differs_only_at(old self, tag, tag)

  @versions.retain(version => version.tag != tag)
  @versions.push(Version { tag, memory })
  if @versions.size > versions_kept { _ = @versions.remove(0) }
}

spec fn History.is_latest(self, tag: Str, memory: Memory) -> Bool {
  @versions.last()?.tag == tag and every version in @versions {
    if version.tag == tag { identical(version.memory, memory) }
  }
}

// Whether each version is as it was in `earlier`, unless it has one of these two tags.
spec fn History.differs_only_at(self, earlier: History, one: Str, other: Str) -> Bool {
  every version in @versions {
    version.tag == one
      or version.tag == other
      or any was in earlier.versions { identical(was, version) }
  }
}

// A hash, so that a tag from a lost history or another recipe can't be taken for one of these. It
// has no digits, so that replacing a number throughout the file leaves it alone.
fn next_tag(previous: Str, memory: Memory) -> Text {
  claim result != previous

  hash = xxh.xxh64("{previous} {json.encode(memory)}")
  var tag = ""
  for shift in 0..48 by 4 {
    tag.push_char(Char(own_lines.tag_letters[Int((hash >> shift) & 15)]))
  }

  if tag == previous { "{tag}b" } else { tag }
}
