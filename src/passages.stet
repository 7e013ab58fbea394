// Remembers deleted and inserted sentences, so that a later one can be given its twin.

import unicode
import ./excerpts { Excerpt }
import ./pronounce { sound_key }
import ./twins { Twins }

// The sentences that have been deleted or inserted since the last kept word.
pub type Passages { deleted: Passage = Passage {}, inserted: Passage = Passage {} }

type Passage { texts: Set<Text> = Set(), first_by_sound: Map<Text, Excerpt> = Map() }

pub fn Passages.new() -> Passages { Passages {} }

pub fn Passages.is_empty(self) -> Bool { @deleted.texts.is_empty() and @inserted.texts.is_empty() }

// Returns the sentence with the other version's first that sounds the same, unless that version
// also has one that's written the same.
pub fn Passages.add(edit self, take excerpt: Excerpt) -> Twins? {
  own = Excerpt { ..excerpt, text: unicode.nfc(unicode.trim(excerpt.text)) }
  sound = sound_key(own.text.char_list())
  if own.version == :before {
    @deleted.add(own, sound)
    Twins { now: try @inserted.twin_of(own.text, sound), was: own }
  } else {
    @inserted.add(own, sound)
    Twins { was: try @deleted.twin_of(own.text, sound), now: own }
  }
}

fn Passage.add(edit self, sentence: Excerpt, sound: Str) {
  @texts.add(sentence.text)
  if not @first_by_sound.has(sound) { @first_by_sound[sound] = sentence }
}

fn Passage.twin_of(self, text: Str, sound: Str) -> Excerpt? {
  if @texts.has(text) { none } else { @first_by_sound.get(sound) }
}
