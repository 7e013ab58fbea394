// Tells apart a deleted sentence and an inserted one that sound the same. Unless one change has
// just those two, the voice would hide a comma or a capital that only one of them has.

import unicode
import ./changes { find_changes }
import ./describe { Comparison, Note }
import ./excerpts { Excerpt, Paste, find_pastes, has_touching_copies, is_kept_word, term_cuts }
import ./numbers { is_numeral }
import ./pairing { aligned_phrases }
import ./pronounce { named, proofread, sound_key }
import ./redline { Cell, Span, Version, reading, text_of }
import ./script { only_version }
import ./sentences { Sentence }
import ./soundalikes { Soundalike }
import ./wording { Wording }

// The sentences that have been deleted or inserted since the last kept word.
pub type Passages { deleted: Passage = Passage {}, inserted: Passage = Passage {} }

type Passage { texts: Set<Text> = Set(), first_by_sound: Map<Text, Written> = Map() }

// `paste` is the offset of the paste that it's part of, or none if it's read whole.
data Written { text: Text, paste: Int? }

pub fn Passages.new() -> Passages { Passages {} }

pub fn Passages.is_empty(self) -> Bool { @deleted.texts.is_empty() and @inserted.texts.is_empty() }

// Takes the document's next sentence, and returns its notes in order. `later` has those that came
// with it, which is where a shared full stop may be.
pub fn Passages.add(edit self, sentence: [Cell], later: [Sentence]) -> List<Note> {
  version = only_version(sentence) else return @add_pastes(sentence, later)
  stop = if begins_with_kept_stop([], later, version) { "." } else { "" }
  twins = @add_text(version, text_of(reading(sentence, version)) + stop, paste: none) else return []
  twins.differences(joins_neighbors: true).map(found => Note { at: 0, text: twins.note(found) })
}

fn Passages.add_pastes(edit self, cells: [Cell], later: [Sentence]) -> List<Note> {
  pastes = find_pastes(cells, follows_passage: not @is_empty())
  cuts = if pastes.is_empty() { List<Bool>() } else { term_cuts(cells) }

  var found = List<Found>(), done = 0
  for paste in pastes {
    if cells[done..paste.span.start].any(is_kept_word) { self = Passages.new() }
    found.append(@add_paste(cells, paste, cuts, later))
    done = paste.span.end
  }

  if cells[done..].any(is_kept_word) { self = Passages.new() }
  without_repeats(cells, found)
}

// A note, and what the description of its own paste may already say of the same words.
data Found { note: Note, paste: Span, repeats: Soundalike? }

fn Passages.add_paste(
  edit self,
  cells: [Cell],
  paste: Paste,
  cuts: [Bool],
  later: [Sentence],
) -> List<Found> {
  was = excerpts_of(cells, paste, cuts, later, :before)
  now = excerpts_of(cells, paste, cuts, later, :after)
  if was.size == now.size and is_all_replaced(cells, paste) { return [] }

  goes_on = paste.span.end == cells.size and later.first() is some(next) and next[0].is_edit()
  has_several = was.size > 1 or now.size > 1 or goes_on or not @is_empty()

  var found = List<Found>()
  for excerpt in (was + now).sorted_by(excerpt => excerpt.at) {
    twins = @add_text(excerpt.version, excerpt.text, cells[paste.span.start].offset) else continue
    is_one_paste = twins.was.paste == twins.now.paste
    for difference in twins.differences(joins_neighbors: not is_one_paste) {
      // A description names the marks between words, which is enough in a paste of one sentence.
      if is_one_paste and difference.words is none and not has_several { continue }

      found.push(Found {
        note: Note { at: excerpt.at, text: twins.note(difference) },
        paste: paste.span,
        repeats: if is_one_paste { difference.words } else { none },
      })
    }
  }

  found
}

fn excerpts_of(
  cells: [Cell],
  paste: Paste,
  cuts: [Bool],
  later: [Sentence],
  version: Version,
) -> List<Excerpt> {
  var excerpts = paste.excerpts(cells, cuts, version)
  if not has_touching_copies(cells[paste.span.start..paste.span.end])
      and begins_with_kept_stop(cells[paste.span.end..], later, version)
      and edit excerpts.last() is some(last) {
    last.text.add(".")
  }

  excerpts
}

// Whole sentences that replace others one for one are only compared with those.
fn is_all_replaced(cells: [Cell], paste: Paste) -> Bool {
  paste.room.size() == cells.size
    and has_touching_copies(cells)
    and cells.all(cell => cell.is_edit() or cell.char.is_space() or cell.char == '.')
}

// Drops the notes on words that the sentence's descriptions already spell out.
fn without_repeats(cells: [Cell], found: [Found]) -> List<Note> {
  if found.all(one => one.repeats is none) { return found.map(one => one.note) }

  changes = find_changes(cells)
  comparison = Comparison.new(cells, changes)
  told = Set.of(changes.flat_map(change => comparison.soundalikes(change)))
  found.chunks_by(one => one.paste).flat_map(group => {
    is_all_told = is_aligned(cells, changes, group[0].paste)
    group
      .filter(one => not (one.repeats is some(words) and (is_all_told or told.has(words))))
      .map(one => one.note)
  })
}

// A paste that sounds as it did is compared word for word, if its copies touch or are one change.
fn is_aligned(cells: [Cell], changes: [Span], paste: Span) -> Bool {
  edits = cells[paste.start..paste.end]
  change = changes[changes.partition_point(change => change.end <= paste.start)]
  sound_key(reading(edits, :before)) == sound_key(reading(edits, :after))
    and (has_touching_copies(edits) or change.contains(paste))
}

// A deleted sentence and an inserted one that sound the same, and are written differently.
data Twins { was: Written, now: Written }

fn Passages.add_text(edit self, version: Version, written: Str, paste: Int?) -> Twins? {
  own = Written { text: unicode.nfc(unicode.trim(written)), paste }
  sound = sound_key(own.text.char_list())
  if version == :before {
    @deleted.add(own, sound)
    Twins { now: try @inserted.soundalike(own.text, sound), was: own }
  } else {
    @inserted.add(own, sound)
    Twins { was: try @deleted.soundalike(own.text, sound), now: own }
  }
}

fn Passage.add(edit self, sentence: Written, sound: Str) {
  @texts.add(sentence.text)
  if not @first_by_sound.has(sound) { @first_by_sound[sound] = sentence }
}

fn Passage.soundalike(self, text: Str, sound: Str) -> Written? {
  if @texts.has(text) { none } else { @first_by_sound.get(sound) }
}

// Looks at `rest`, and then at the `later` sentences. The point of ".5" isn't a full stop.
fn begins_with_kept_stop(rest: [Cell], later: [Sentence], version: Version) -> Bool {
  cells = if rest.any(cell => cell.is_in(version)) {
    rest
  } else {
    (later.first_where(sentence => sentence.any(cell => cell.is_in(version))) else return false)[..]
  }

  at = cells.find_where(cell => cell.is_in(version)) else return false
  next = cells[at + 1..].first_where(cell => cell.is_in(version))
  cells[at].is_kept('.') and (next?.char.is_space() else true)
}

// Both forms are as they're said. `words` is none if only the marks between words differ.
data Difference { was: Text, now: Text, words: Soundalike? = none }

fn Twins.differences(self, joins_neighbors: Bool) -> List<Difference> {
  before = wording_of(@was.text)
  after = wording_of(@now.text)

  // Symbols alone have no word to place a difference by.
  if before.terms.is_empty() or after.terms.is_empty() {
    return [Difference { was: named(@was.text.char_list()), now: named(@now.text.char_list()) }]
  }

  pairs = aligned_phrases(before, after, joins_neighbors)
  old_places = places(before, pairs.map(pair => pair.was))
  new_places = places(after, pairs.map(pair => pair.now))

  var found = List<Difference>()
  for at, was in old_places {
    now = new_places[at]
    if was.written == now.written { continue }

    words: Soundalike? = if was.is_phrase { Soundalike.new(was.written, now.written) } else { none }
    found.push(Difference { was: was.said, now: now.said, words })
  }

  found
}

fn Twins.note(self, found: Difference) -> Text {
  if @was.paste is none and @now.paste is none {
    " Note that the deleted sentence has “{found.was}”, and the inserted one has “{found.now}”."
  } else {
    " Note that the old text has “{found.was}”, and the new text has “{found.now}”."
  }
}

fn wording_of(text: Str) -> Wording {
  Wording.new(text.char_list().map(char => Cell { char, mark: :kept }), :after)
}

// A part of a sentence, and what to say if the other sentence differs there.
data Place { written: [Char], said: Text, is_phrase: Bool = false }

// Returns each phrase, and the marks on each side of it, which are said with the words beside them.
fn places(wording: Wording, phrases: [Span]) -> List<Place> {
  proved require not wording.terms.is_empty()

  (leading, trailing) = wording.outer_marks()
  words = wording.terms.map(term => wording.said(term))
  var found: List<Place> = [Place { written: leading, said: spaced([named(leading), words[0]]) }]
  for phrase in phrases {
    at = phrase.start
    if at > 0 {
      said = spaced([words[at - 1], wording.dictate_gap_before(at), words[at]])
      found.push(Place { written: wording.gap_before(at), said })
    }

    written = wording.phrase_at(phrase)
    found.push(Place { written, said: spelled_out(written), is_phrase: true })
  }

  found + [Place { written: trailing, said: spaced([words[words.size - 1], named(trailing)]) }]
}

fn spaced(parts: [Text]) -> Text { parts.filter(part => not part.is_empty()).join(" ") }

// A figure is first said whole, since its marks would cut it into scraps.
fn spelled_out(phrase: [Char]) -> Text {
  spelled = proofread(phrase)
  text = text_of(phrase)
  if phrase.any(is_numeral) and spelled != text { "{text}, written {spelled}" } else { spelled }
}
