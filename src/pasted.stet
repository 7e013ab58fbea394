// Tells apart a deleted sentence and an inserted one that sound the same. Unless one change has
// just those two, the voice would hide a comma or a capital that only one of them has.

import unicode
import ./changes { find_changes }
import ./describe { Comparison, Note }
import ./excerpts {
  Excerpt, Paste, find_pastes, has_touching_copies, is_kept_word, term_cuts, whole_excerpt,
}
import ./numbers { is_numeral }
import ./pairing { aligned_phrases }
import ./pronounce { named, proofread, sound_key }
import ./redline { Cell, Span, Version, reading, text_of }
import ./sentences { Sentence }
import ./soundalikes { Soundalike }
import ./wording { Wording }

// The sentences that have been deleted or inserted since the last kept word.
pub type Passages { deleted: Passage = Passage {}, inserted: Passage = Passage {} }

type Passage { texts: Set<Text> = Set(), first_by_sound: Map<Text, Excerpt> = Map() }

pub fn Passages.new() -> Passages { Passages {} }

pub fn Passages.is_empty(self) -> Bool { @deleted.texts.is_empty() and @inserted.texts.is_empty() }

// Takes the document's next sentence, and returns its notes in order. `later` has those that came
// with it, which is where a shared full stop may be.
pub fn Passages.add(edit self, sentence: [Cell], later: [Sentence]) -> List<Note> {
  whole = whole_excerpt(sentence, later) else return @add_pastes(sentence, later)
  at = whole.at
  twins = @add_excerpt(whole) else return []
  twins.differences(joins_neighbors: true).map(found => Note { at, text: twins.note(found) })
}

fn Passages.add_pastes(edit self, cells: [Cell], later: [Sentence]) -> List<Note> {
  pastes = find_pastes(cells, follows_passage: not @is_empty())
  cuts = if pastes.is_empty() { List<Bool>() } else { term_cuts(cells) }

  var found = List<Found>(), done = 0
  for paste in pastes {
    if cells[done..paste.span.start].any(is_kept_word) { self = Passages.new() }
    found.append(@add_paste(cells, paste, cuts, later))
    done = paste.span.end
  }

  if cells[done..].any(is_kept_word) { self = Passages.new() }
  without_repeats(cells, found)
}

// A note, and what the description of its own paste may already say of the same words.
data Found { note: Note, paste: Paste, repeats: Soundalike? }

fn Passages.add_paste(
  edit self,
  cells: [Cell],
  paste: Paste,
  cuts: [Bool],
  later: [Sentence],
) -> List<Found> {
  was = paste.excerpts(cells, cuts, later, :before)
  now = paste.excerpts(cells, cuts, later, :after)
  if was.size == now.size and is_all_replaced(cells, paste) { return [] }

  goes_on = paste.span.end == cells.size and later.first() is some(next) and next[0].is_edit()
  has_several = was.size > 1 or now.size > 1 or goes_on or not @is_empty()

  var found = List<Found>()
  for excerpt in (was + now).sorted_by(excerpt => excerpt.at) {
    twins = @add_excerpt(excerpt) else continue
    is_one_paste = twins.was.paste == twins.now.paste
    for difference in twins.differences(joins_neighbors: not is_one_paste) {
      // A description names the marks between words, which is enough in a paste of one sentence.
      if is_one_paste and difference.words is none and not has_several { continue }

      found.push(Found {
        note: Note { at: excerpt.at, text: twins.note(difference) },
        paste,
        repeats: if is_one_paste { difference.words } else { none },
      })
    }
  }

  found
}

// Whole sentences that replace others one for one are only compared with those.
fn is_all_replaced(cells: [Cell], paste: Paste) -> Bool {
  paste.room.size() == cells.size
    and has_touching_copies(cells)
    and cells.all(cell => cell.is_edit() or cell.char.is_space() or cell.char == '.')
}

// Drops the notes on words that the sentence's descriptions already spell out.
fn without_repeats(cells: [Cell], found: [Found]) -> List<Note> {
  if found.all(one => one.repeats is none) { return found.map(one => one.note) }

  changes = find_changes(cells)
  comparison = Comparison.new(cells, changes)
  told = Set.of(changes.flat_map(change => comparison.soundalikes(change)))
  found.chunks_by(one => one.paste).flat_map(group => {
    is_all_told = is_aligned(cells, changes, group[0].paste)
    group
      .filter(one => not (one.repeats is some(words) and (is_all_told or told.has(words))))
      .map(one => one.note)
  })
}

// A paste that sounds as it did is compared word for word, if its copies touch or are one change.
fn is_aligned(cells: [Cell], changes: [Span], paste: Paste) -> Bool {
  edits = paste.edits(cells)
  change = changes[changes.partition_point(change => change.end <= paste.span.start)]
  sound_key(reading(edits, :before)) == sound_key(reading(edits, :after))
    and (has_touching_copies(edits) or change.contains(paste.span))
}

// A deleted sentence and an inserted one that sound the same, and are written differently.
data Twins { was: Excerpt, now: Excerpt }

fn Passages.add_excerpt(edit self, take excerpt: Excerpt) -> Twins? {
  own = Excerpt { ..excerpt, text: unicode.nfc(unicode.trim(excerpt.text)) }
  sound = sound_key(own.text.char_list())
  if own.version == :before {
    @deleted.add(own, sound)
    Twins { now: try @inserted.soundalike(own.text, sound), was: own }
  } else {
    @inserted.add(own, sound)
    Twins { was: try @deleted.soundalike(own.text, sound), now: own }
  }
}

fn Passage.add(edit self, sentence: Excerpt, sound: Str) {
  @texts.add(sentence.text)
  if not @first_by_sound.has(sound) { @first_by_sound[sound] = sentence }
}

fn Passage.soundalike(self, text: Str, sound: Str) -> Excerpt? {
  if @texts.has(text) { none } else { @first_by_sound.get(sound) }
}

// Both forms are as they're said. `words` is none if only the marks between words differ.
data Difference { was: Text, now: Text, words: Soundalike? = none }

fn Twins.differences(self, joins_neighbors: Bool) -> List<Difference> {
  before = wording_of(@was.text)
  after = wording_of(@now.text)

  // Symbols alone have no word to place a difference by.
  if before.terms.is_empty() or after.terms.is_empty() {
    return [Difference { was: named(@was.text.char_list()), now: named(@now.text.char_list()) }]
  }

  pairs = aligned_phrases(before, after, joins_neighbors)
  old_places = places(before, pairs.map(pair => pair.was))
  new_places = places(after, pairs.map(pair => pair.now))

  var found = List<Difference>()
  for at, was in old_places {
    now = new_places[at]
    if was.written == now.written { continue }

    words: Soundalike? = if was.is_phrase { Soundalike.new(was.written, now.written) } else { none }
    found.push(Difference { was: was.said, now: now.said, words })
  }

  found
}

fn Twins.note(self, found: Difference) -> Text {
  if @was.paste is none and @now.paste is none {
    " Note that the deleted sentence has “{found.was}”, and the inserted one has “{found.now}”."
  } else {
    " Note that the old text has “{found.was}”, and the new text has “{found.now}”."
  }
}

fn wording_of(text: Str) -> Wording {
  Wording.new(text.char_list().map(char => Cell { char, mark: :kept }), :after)
}

// A part of a sentence, and what to say if the other sentence differs there.
data Place { written: [Char], said: Text, is_phrase: Bool = false }

// Returns each phrase, and the marks on each side of it, which are said with the words beside them.
fn places(wording: Wording, phrases: [Span]) -> List<Place> {
  proved require not wording.terms.is_empty()

  (leading, trailing) = wording.outer_marks()
  words = wording.terms.map(term => wording.said(term))
  var found: List<Place> = [Place { written: leading, said: spaced([named(leading), words[0]]) }]
  for phrase in phrases {
    at = phrase.start
    if at > 0 {
      said = spaced([words[at - 1], wording.dictate_gap_before(at), words[at]])
      found.push(Place { written: wording.gap_before(at), said })
    }

    written = wording.phrase_at(phrase)
    found.push(Place { written, said: spelled_out(written), is_phrase: true })
  }

  found + [Place { written: trailing, said: spaced([words[words.size - 1], named(trailing)]) }]
}

fn spaced(parts: [Text]) -> Text { parts.filter(part => not part.is_empty()).join(" ") }

// A figure is first said whole, since its marks would cut it into scraps.
fn spelled_out(phrase: [Char]) -> Text {
  spelled = proofread(phrase)
  text = text_of(phrase)
  if phrase.any(is_numeral) and spelled != text { "{text}, written {spelled}" } else { spelled }
}
