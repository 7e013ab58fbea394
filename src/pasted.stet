// Decides when pasted text gets a note, to tell it from a copy that sounds the same. A voice would
// otherwise hide a comma or a capital that only one of them has. It gets one when all of these
// hold:
//
// 1. Both copies are compared. A sentence that's read whole always is, and so is a paste that
//    `may_have_copy`, unless it `is_one_for_one`.
// 2. They're twins: they sound the same, are written differently, and have no kept word between.
// 3. No description already says the difference, which is what `PasteNote.is_needed` asks.

import ./changes { term_cuts }
import ./excerpts {
  Excerpt, Paste, find_pastes, has_touching_copies, is_edit_in, is_kept_word, whole_excerpt,
}
import ./passages { Passages }
import ./pronounce { sound_the_same }
import ./redline { Cell, Span, Version, reading }
import ./sentences { Sentence }
import ./soundalikes { Soundalike }
import ./twins { Difference }
import ./words { is_alphanumeric, is_line_break }

// One difference between twins. It's said with the later copy, which has an edit in the cell `at`.
pub data PasteNote { at: Size, difference: Difference, copies: Copies }

// Where the twins are. They're `apart` if one is in a paste that doesn't have the other.
pub type Copies = whole_sentences | apart | one_paste(paste: Paste, has_several_sentences: Bool)

pub fn PasteNote.text(self) -> Text {
  if @copies == :whole_sentences {
    " Note that the deleted sentence has “{@difference.was}”, and the inserted one has “{@difference.now}”."
  } else {
    " Note that the old text has “{@difference.was}”, and the new text has “{@difference.now}”."
  }
}

pub fn text_of_notes(notes: [PasteNote]) -> Text { notes.map(note => note.text()).join("") }

// Takes the document's next sentence, and returns a note for each difference from a twin, in order.
// `later` has the sentences that came with it.
pub fn find_notes(edit passages: Passages, cells: [Cell], later: [Sentence]) -> List<PasteNote> {
  if whole_excerpt(cells, later) is some(whole) {
    return notes_on(edit passages, whole, has_several_sentences: false)
  }

  first_word = cells.find_where(is_kept_word)
  pastes = find_pastes(cells)
    .filter(paste => may_have_copy(cells, paste, first_word, not passages.is_empty()))
  cuts = if pastes.is_empty() { List<Bool>() } else { term_cuts(cells) }

  var notes = List<PasteNote>(), done = 0
  for paste in pastes {
    if cells[done..paste.span.start].any(is_kept_word) { passages = Passages.new() }
    done = paste.span.end

    was = paste.excerpts(cells, cuts, later, :before)
    now = paste.excerpts(cells, cuts, later, :after)
    if is_one_for_one(cells, paste, was, now) { continue }

    // Edits with no kept word between them may have begun in an earlier sentence of the redline, or
    // go on into the next. Their sentences count too.
    began_earlier = not passages.is_empty()
    goes_on = paste.span.end == cells.size and later.first() is some(next) and next[0].is_edit()
    has_several_sentences = was.size > 1 or now.size > 1 or began_earlier or goes_on

    for excerpt in (was + now).sorted_by(excerpt => excerpt.at) {
      notes.append(notes_on(edit passages, excerpt, has_several_sentences))
    }
  }

  if cells[done..].any(is_kept_word) { passages = Passages.new() }
  notes
}

fn notes_on(
  edit passages: Passages,
  take excerpt: Excerpt,
  has_several_sentences: Bool,
) -> List<PasteNote> {
  at = excerpt.at
  twins = passages.add(excerpt) else return []
  copies: Copies = match (twins.was.paste, twins.now.paste) {
    (none, none) => :whole_sentences
    (some(paste), some(other)) if paste == other => :one_paste(paste, has_several_sentences)
    else => :apart
  }

  // One paste's words are kept apart, so that each can be checked against its description.
  twins.differences(joins_neighbors: copies is not :one_paste(..))
    .map(difference => PasteNote { at, difference, copies })
}

// Says whether a paste's text may have a copy that its own description won't be compared with.
// `first_word` is where the sentence's first kept word is, and `follows_passage` says whether text
// was deleted or inserted just before the sentence.
fn may_have_copy(cells: [Cell], paste: Paste, first_word: Size?, follows_passage: Bool) -> Bool {
  edits = paste.edits(cells)
  if not edits.any(cell => is_alphanumeric(cell.char)) { return false }

  // With no kept word, it's a whole sentence, such as one that several people struck or typed.
  word = first_word else return true

  // It starts the sentence, so its copy may be in the passage before.
  if follows_passage and paste.span.start < word { return true }

  // It ends the sentence, so its copy may be in the next.
  if cells[paste.span.end..].all(cell => not cell.is_edit() and cell.char.is_space()) {
    return true
  }

  // It has several sentences. A description takes them as one phrase, though some may have moved.
  if may_span_sentences(edits) { return true }

  // A kept space or mark parts its old text from its new, so they may be described separately.
  Version.all.all(version => edits.any(cell => is_edit_in(cell, version)))
    and not has_touching_copies(edits)
}

fn may_span_sentences(cells: [Cell]) -> Bool {
  for at in 1..cells.size {
    last = cells[at - 1].char
    if is_line_break(last) or (last is '.' | '!' | '?' and not is_alphanumeric(cells[at].char)) {
      return true
    }
  }

  false
}

// Whole sentences that replace others one for one are only compared with those, by their change.
fn is_one_for_one(cells: [Cell], paste: Paste, was: [Excerpt], now: [Excerpt]) -> Bool {
  was.size == now.size
    and paste.room.size() == cells.size
    and has_touching_copies(cells)
    and cells.all(cell => cell.is_edit() or cell.char.is_space() or cell.char == '.')
}

// What a sentence's descriptions spell out: some words, and all that differ in some pastes.
data SpelledOut { words: Set<Soundalike> = Set(), pastes: Set<Paste> = Set() }

fn PasteNote.is_needed(self, spelled_out: SpelledOut) -> Bool {
  // Unless the twins are in one paste, no description has them both.
  :one_paste(paste, has_several_sentences) = @copies else return true

  // A description names the marks between words. That's enough for one sentence, but one mark
  // would be lost among those of several.
  words = @difference.words else return has_several_sentences

  not spelled_out.words.has(words) and not spelled_out.pastes.has(paste)
}

// Returns the notes to say. `soundalikes_of` gives the words that a change's description spells
// out.
pub fn needed_notes(
  notes: [PasteNote],
  cells: [Cell],
  changes: [Span],
  soundalikes_of: fn(Span) -> List<Soundalike>,
) -> List<PasteNote> {
  var pastes = List<Paste>(), spelled_out = SpelledOut {}
  for note in notes {
    if note.copies is :one_paste(paste, _) and note.difference.words is not none {
      pastes.push(paste)
    }
  }

  // Most sentences have no such note, and their soundalikes needn't be found twice.
  if not pastes.is_empty() {
    pastes.dedup()
    spelled_out = SpelledOut {
      words: Set.of(changes.flat_map(change => soundalikes_of(change))),
      pastes: Set.of(pastes.filter(paste => is_aligned(cells, changes, paste))),
    }
  }

  notes.filter(note => note.is_needed(spelled_out))
}

// A paste that sounds as it did is compared word for word, if its copies touch or are one change.
fn is_aligned(cells: [Cell], changes: [Span], paste: Paste) -> Bool {
  edits = paste.edits(cells)
  change = changes[changes.partition_point(change => change.end <= paste.span.start)]
  sound_the_same(reading(edits, :before), reading(edits, :after))
    and (has_touching_copies(edits) or change.contains(paste.span))
}
