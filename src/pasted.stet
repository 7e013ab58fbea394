// Tells apart a deleted sentence and an inserted one that sound the same. Each is read whole, so
// the voice would hide a comma or a capital that only one of them has.

import unicode
import ./numbers { is_numeral }
import ./pairing { aligned_phrases }
import ./pronounce { named, proofread, sound_key }
import ./redline { Cell, Span, Version, reading, text_of }
import ./script { only_version }
import ./sentences { Sentence }
import ./wording { Wording }
import ./words { is_alphanumeric }

// The sentences that have been read whole since the last kept word.
pub type Passages { deleted: Passage = Passage {}, inserted: Passage = Passage {} }

type Passage { texts: Set<Text> = Set(), first_by_sound: Map<Text, Text> = Map() }

pub fn Passages.new() -> Passages { Passages {} }

pub fn Passages.is_empty(self) -> Bool { @deleted.texts.is_empty() and @inserted.texts.is_empty() }

// Takes the document's next sentence, and returns the notes that have to end it, if any. `later`
// has those that came with it, which is where a shared full stop is.
pub fn Passages.add(edit self, sentence: [Cell], later: [Sentence]) -> Text {
  if sentence.any(cell => not cell.is_edit() and is_alphanumeric(cell.char)) {
    self = Passages.new()
    return ""
  }

  version = only_version(sentence) else return ""
  stop = if begins_with_kept_stop(later, version) { "." } else { "" }
  text = unicode.nfc(unicode.trim(text_of(reading(sentence, version)) + stop))
  sound = sound_key(text.char_list())
  if version == :before {
    @deleted.add(text, sound)
    difference_notes(text, @inserted.soundalike(text, sound) else return "")
  } else {
    @inserted.add(text, sound)
    difference_notes(@deleted.soundalike(text, sound) else return "", text)
  }
}

fn Passage.add(edit self, text: Str, sound: Str) {
  @texts.add(text)
  if not @first_by_sound.has(sound) { @first_by_sound[sound] = text }
}

fn Passage.soundalike(self, text: Str, sound: Str) -> Text? {
  if @texts.has(text) { none } else { @first_by_sound.get(sound) }
}

// The point of ".5" isn't a full stop.
fn begins_with_kept_stop(sentences: [Sentence], version: Version) -> Bool {
  for sentence in sentences {
    at = sentence.find_where(cell => cell.is_in(version)) else continue
    next = sentence[at + 1..].first_where(cell => cell.is_in(version))
    return sentence[at].is_kept('.') and (next?.char.is_space() else true)
  }

  false
}

fn difference_notes(deleted: Str, inserted: Str) -> Text {
  before = wording_of(deleted)
  after = wording_of(inserted)

  // Symbols alone have no word to place a difference by.
  if before.terms.is_empty() or after.terms.is_empty() {
    return note(named(deleted.char_list()), named(inserted.char_list()))
  }

  pairs = aligned_phrases(before, after)
  old_places = places(before, pairs.map(pair => pair.was))
  new_places = places(after, pairs.map(pair => pair.now))

  var notes = ""
  for at, was in old_places {
    now = new_places[at]
    if was.written != now.written { notes.add(note(was.said, now.said)) }
  }

  notes
}

fn note(was: Str, now: Str) -> Text {
  " Note that the deleted sentence has “{was}”, and the inserted one has “{now}”."
}

fn wording_of(text: Str) -> Wording {
  Wording.new(text.char_list().map(char => Cell { char, mark: :kept }), :after)
}

// A part of a sentence, and what to say if the other sentence differs there.
data Place { written: [Char], said: Text }

// Returns each phrase, and the marks on each side of it, which are said with the words beside them.
fn places(wording: Wording, phrases: [Span]) -> List<Place> {
  proved require not wording.terms.is_empty()

  (leading, trailing) = wording.outer_marks()
  words = wording.terms.map(term => wording.said(term))
  var found: List<Place> = [Place { written: leading, said: spaced([named(leading), words[0]]) }]
  for phrase in phrases {
    at = phrase.start
    if at > 0 {
      said = spaced([words[at - 1], wording.dictate_gap_before(at), words[at]])
      found.push(Place { written: wording.gap_before(at), said })
    }

    written = wording.phrase_at(phrase)
    found.push(Place { written, said: spelled_out(written) })
  }

  found + [Place { written: trailing, said: spaced([words[words.size - 1], named(trailing)]) }]
}

fn spaced(parts: [Text]) -> Text { parts.filter(part => not part.is_empty()).join(" ") }

// A figure is first said whole, since its marks would cut it into scraps.
fn spelled_out(phrase: [Char]) -> Text {
  spelled = proofread(phrase)
  text = text_of(phrase)
  if phrase.any(is_numeral) and spelled != text { "{text}, written {spelled}" } else { spelled }
}
