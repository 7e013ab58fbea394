// Tells apart a deleted sentence and an inserted one that sound the same. Unless one change has
// just those two, the voice would hide a comma or a capital that only one of them has.

import ./changes { find_changes }
import ./describe { Comparison, Note }
import ./excerpts {
  Paste, find_pastes, has_touching_copies, is_kept_word, term_cuts, whole_excerpt,
}
import ./passages { Passages }
import ./pronounce { sound_key }
import ./redline { Cell, Span, reading }
import ./sentences { Sentence }
import ./soundalikes { Soundalike }
import ./twins { Difference, Twins }

// Takes the document's next sentence, and returns its notes in order. `later` has those that came
// with it, which is where a shared full stop may be.
pub fn find_notes(edit passages: Passages, sentence: [Cell], later: [Sentence]) -> List<Note> {
  whole = whole_excerpt(sentence, later) else return notes_on_pastes(edit passages, sentence, later)
  at = whole.at
  twins = passages.add(whole) else return []
  twins.differences(joins_neighbors: true).map(found => Note { at, text: note_on(twins, found) })
}

fn notes_on_pastes(edit passages: Passages, cells: [Cell], later: [Sentence]) -> List<Note> {
  pastes = find_pastes(cells, follows_passage: not passages.is_empty())
  cuts = if pastes.is_empty() { List<Bool>() } else { term_cuts(cells) }

  var found = List<Found>(), done = 0
  for paste in pastes {
    if cells[done..paste.span.start].any(is_kept_word) { passages = Passages.new() }
    found.append(notes_on_paste(edit passages, cells, paste, cuts, later))
    done = paste.span.end
  }

  if cells[done..].any(is_kept_word) { passages = Passages.new() }
  without_repeats(cells, found)
}

// A note, and what the description of its own paste may already say of the same words.
data Found { note: Note, paste: Paste, repeats: Soundalike? }

fn notes_on_paste(
  edit passages: Passages,
  cells: [Cell],
  paste: Paste,
  cuts: [Bool],
  later: [Sentence],
) -> List<Found> {
  was = paste.excerpts(cells, cuts, later, :before)
  now = paste.excerpts(cells, cuts, later, :after)
  if was.size == now.size and is_all_replaced(cells, paste) { return [] }

  goes_on = paste.span.end == cells.size and later.first() is some(next) and next[0].is_edit()
  has_several = was.size > 1 or now.size > 1 or goes_on or not passages.is_empty()

  var found = List<Found>()
  for excerpt in (was + now).sorted_by(excerpt => excerpt.at) {
    twins = passages.add(excerpt) else continue
    is_one_paste = twins.was.paste == twins.now.paste
    for difference in twins.differences(joins_neighbors: not is_one_paste) {
      // A description names the marks between words, which is enough in a paste of one sentence.
      if is_one_paste and difference.words is none and not has_several { continue }

      found.push(Found {
        note: Note { at: excerpt.at, text: note_on(twins, difference) },
        paste,
        repeats: if is_one_paste { difference.words } else { none },
      })
    }
  }

  found
}

// Whole sentences that replace others one for one are only compared with those.
fn is_all_replaced(cells: [Cell], paste: Paste) -> Bool {
  paste.room.size() == cells.size
    and has_touching_copies(cells)
    and cells.all(cell => cell.is_edit() or cell.char.is_space() or cell.char == '.')
}

// Drops the notes on words that the sentence's descriptions already spell out.
fn without_repeats(cells: [Cell], found: [Found]) -> List<Note> {
  if found.all(one => one.repeats is none) { return found.map(one => one.note) }

  changes = find_changes(cells)
  comparison = Comparison.new(cells, changes)
  told = Set.of(changes.flat_map(change => comparison.soundalikes(change)))
  found.chunks_by(one => one.paste).flat_map(group => {
    is_all_told = is_aligned(cells, changes, group[0].paste)
    group
      .filter(one => not (one.repeats is some(words) and (is_all_told or told.has(words))))
      .map(one => one.note)
  })
}

// A paste that sounds as it did is compared word for word, if its copies touch or are one change.
fn is_aligned(cells: [Cell], changes: [Span], paste: Paste) -> Bool {
  edits = paste.edits(cells)
  change = changes[changes.partition_point(change => change.end <= paste.span.start)]
  sound_key(reading(edits, :before)) == sound_key(reading(edits, :after))
    and (has_touching_copies(edits) or change.contains(paste.span))
}

fn note_on(twins: Twins, found: Difference) -> Text {
  if twins.was.paste is none and twins.now.paste is none {
    " Note that the deleted sentence has “{found.was}”, and the inserted one has “{found.now}”."
  } else {
    " Note that the old text has “{found.was}”, and the new text has “{found.now}”."
  }
}
