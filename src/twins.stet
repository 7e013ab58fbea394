// Finds how two sentences that sound the same are written differently.

import ./excerpts { Excerpt }
import ./numbers { is_numeral }
import ./pairing { aligned_phrases }
import ./pronounce { named, proofread }
import ./redline { Cell, Span, text_of }
import ./soundalikes { Soundalike }
import ./wording { Wording }

// A deleted sentence and an inserted one that sound the same, and are written differently.
pub data Twins { was: Excerpt, now: Excerpt }

// Both forms are as they're said. `words` is none if only the marks between words differ.
pub data Difference { was: Text, now: Text, words: Soundalike? = none }

pub fn Twins.differences(self, joins_neighbors: Bool) -> List<Difference> {
  before = wording_of(@was.text)
  after = wording_of(@now.text)

  // Symbols alone have no word to place a difference by.
  if before.terms.is_empty() or after.terms.is_empty() {
    return [Difference { was: named(@was.text.char_list()), now: named(@now.text.char_list()) }]
  }

  pairs = aligned_phrases(before, after, joins_neighbors)
  old_places = places(before, pairs.map(pair => pair.was))
  new_places = places(after, pairs.map(pair => pair.now))

  var found = List<Difference>()
  for at, was in old_places {
    now = new_places[at]
    if was.written == now.written { continue }

    words: Soundalike? = if was.is_phrase { Soundalike.new(was.written, now.written) } else { none }
    found.push(Difference { was: was.said, now: now.said, words })
  }

  found
}

fn wording_of(text: Str) -> Wording {
  Wording.new(text.char_list().map(char => Cell { char, mark: :kept }), :after)
}

// A part of a sentence, and what to say if the other sentence differs there.
data Place { written: [Char], said: Text, is_phrase: Bool = false }

// Returns each phrase, and the marks on each side of it, which are said with the words beside them.
fn places(wording: Wording, phrases: [Span]) -> List<Place> {
  proved require not wording.terms.is_empty()

  (leading, trailing) = wording.outer_marks()
  words = wording.terms.map(term => wording.said(term))
  var found: List<Place> = [Place { written: leading, said: spaced([named(leading), words[0]]) }]
  for phrase in phrases {
    at = phrase.start
    if at > 0 {
      said = spaced([words[at - 1], wording.dictate_gap_before(at), words[at]])
      found.push(Place { written: wording.gap_before(at), said })
    }

    written = wording.phrase_at(phrase)
    found.push(Place { written, said: spelled_out(written), is_phrase: true })
  }

  found + [Place { written: trailing, said: spaced([words[words.size - 1], named(trailing)]) }]
}

fn spaced(parts: [Text]) -> Text { parts.filter(part => not part.is_empty()).join(" ") }

// A figure is first said whole, since its marks would cut it into scraps.
fn spelled_out(phrase: [Char]) -> Text {
  spelled = proofread(phrase)
  text = text_of(phrase)
  if phrase.any(is_numeral) and spelled != text { "{text}, written {spelled}" } else { spelled }
}
