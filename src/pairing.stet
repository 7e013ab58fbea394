// Works out which new words and numbers answer which old ones, in text that was typed again.

import ./pronounce { sound_key, sound_the_same }
import ./redline { Span, text_of }
import ./tally { Tally }
import ./wording { Wording }

// An old phrase and a new one, each as a range of its own version's terms.
pub data Pair { was: Span, now: Span }

pub fn Pair.contains(self, other: Pair) -> Bool {
  @was.contains(other.was) and @now.contains(other.now)
}

// Enough for "take it or leave it" to become "take-it-or-leave-it". Without a limit, the work would
// grow with the square of a change's length.
const max_phrase_terms = 5

// Returns the shortest phrases in `span` that sound as they did, and are written differently.
pub fn respelled_phrases(before: Wording, after: Wording, span: Span) -> List<Pair> {
  if before.terms_in(span).is_empty() or after.terms_in(span).is_empty() { return [] }

  was = Sounds.new(before, span)
  now = Sounds.new(after, span)
  if was.key == now.key {
    return differences(was, now, Pair { was: was.terms, now: now.terms })
  }

  if was.terms.size() == 1 and now.terms.size() == 1 { return [] }

  // A word that's used twice is told apart by the longer phrases that it's in.
  new_phrases = now.phrases_by_key()
  var found = Set<Pair>()
  for key, old_phrases in was.phrases_by_key() {
    alike = new_phrases.get(key) else continue
    for pair in pair_up(before, after, old_phrases, alike) {
      found.extend(differences(was, now, pair))
    }
  }

  found.keys()
}

// Returns the words in `span` that gained or lost an "s", and are otherwise written differently
// too, as when "party" becomes "Parties".
pub fn respelled_plurals(before: Wording, after: Wording, span: Span) -> List<Pair> {
  if before.terms_in(span).is_empty() or after.terms_in(span).is_empty() { return [] }

  new_words = words_by_singular(after, span)
  var pairs = List<Pair>()
  for key, old_words in words_by_singular(before, span) {
    if new_words.get(key) is some(alike) { pairs.append(pair_up(before, after, old_words, alike)) }
  }

  pairs.filter(pair => {
    was = before.phrase_at(pair.was)
    now = after.phrase_at(pair.now)
    without_ending(was) != without_ending(now) and not sound_the_same(was, now)
  })
}

fn words_by_singular(wording: Wording, span: Span) -> Map<Text, List<Span>> {
  terms = wording.term_range(span)
  var words = Map<Text, List<Span>>()
  for at in terms.start..terms.end {
    word = Span { start: at, end: at + 1 }
    words.get_or_insert(singular_key(wording.phrase_at(word)), []).push(word)
  }

  words
}

// A word has the same key as its plural and its possessive. "As" and "its" are too short for those.
fn singular_key(word: [Char]) -> Text {
  key = sound_key(word)
  if key.size <= 3 or key.ends_with("ss") { return key }
  if key.strip_suffix("ies") is some(stem) { return "{stem}y" }

  bare = key.trim_suffix("s")
  if bare.last_bytes(2) is "se" | "xe" | "he" { bare.trim_suffix("e") } else { bare }
}

// Drops all that a plural or a possessive may have changed, but never the first letter.
fn without_ending(word: [Char]) -> [Char] {
  last = word.find_last_where(char => char.lower_ascii() is not 's' | 'e' | 'i' | 'y' | '\'' | '’')
  word[..(last else 0) + 1]
}

// Pairs each old number with the new one in its place, if `span` has as many of each.
pub fn numbers_by_order(before: Wording, after: Wording, span: Span) -> List<Pair> {
  was = before.numbers_in(span)
  now = after.numbers_in(span)
  if was.size == now.size { in_order(was, now) } else { [] }
}

// Pairs the numbers that sound the same, and first those that are written the same.
pub fn numbers_by_sound(before: Wording, after: Wording, was: [Span], now: [Span]) -> List<Pair> {
  if was.is_empty() or now.is_empty() { return [] }

  unchanged = with_equal_keys(before, after, was, now, text_of)
  old_rest = left_over(before, was, after, now)
  new_rest = left_over(after, now, before, was)
  unchanged + with_equal_keys(before, after, old_rest, new_rest, sound_key)
}

fn with_equal_keys(
  before: Wording,
  after: Wording,
  was: [Span],
  now: [Span],
  key_of: fn([Char]) -> Text,
) -> List<Pair> {
  var unused = Map<Text, List<Span>>(), pairs = List<Pair>()
  for phrase in now.reversed() {
    unused.get_or_insert(key_of(after.phrase_at(phrase)), []).push(phrase)
  }

  for phrase in was {
    edit alike = unused.get(key_of(before.phrase_at(phrase))) else continue
    pairs.push(Pair { was: phrase, now: alike.pop() else continue })
  }

  pairs
}

// Pairs phrases in order. If some came or went, those that are in both versions are first set
// aside.
fn pair_up(before: Wording, after: Wording, was: [Span], now: [Span]) -> List<Pair> {
  if was.size == now.size { return in_order(was, now) }
  in_order(left_over(before, was, after, now), left_over(after, now, before, was))
}

fn in_order(was: [Span], now: [Span]) -> List<Pair> {
  List.filled_by(min(was.size, now.size), at => Pair { was: was[at], now: now[at] })
}

// Returns the phrases that remain when each of `others` has canceled one that's written the same.
fn left_over(own: Wording, phrases: [Span], other: Wording, others: [Span]) -> List<Span> {
  var unused = Tally.of(others, phrase => text_of(other.phrase_at(phrase)))
  phrases.filter(phrase => not unused.cancel(text_of(own.phrase_at(phrase))))
}

// How a range of terms sounds. `offsets` says where each begins in `key`, and where the last ends.
type Sounds { wording: read Wording, terms: Span, key: Text, offsets: List<Size> }

fn Sounds.new(wording: Wording, span: Span) -> Sounds {
  var key = "", offsets: List<Size> = [0]
  for term in wording.terms_in(span) {
    key.add(sound_key(wording.phrase([term])))
    offsets.push(key.size)
  }

  Sounds { wording, terms: wording.term_range(span), key, offsets }
}

fn Sounds.key_of(self, phrase: Span) -> Str {
  @key[@offsets[phrase.start - @terms.start]..@offsets[phrase.end - @terms.start]]
}

fn Sounds.phrases_by_key(self) -> Map<Text, List<Span>> {
  var phrases = Map<Text, List<Span>>()
  for start in @terms.start..@terms.end {
    for end in start + 1..=min(start + max_phrase_terms, @terms.end) {
      phrase = Span { start, end }
      phrases.get_or_insert(@key_of(phrase), []).push(phrase)
    }
  }

  phrases
}

// Cuts all the terms of two texts that sound the same into phrases that answer each other.
// Neighbors that are both written differently may be joined, as when a sentence turns to capitals.
pub fn aligned_phrases(before: Wording, after: Wording, joins_neighbors: Bool) -> List<Pair> {
  was = Sounds.new(before, before.whole())
  now = Sounds.new(after, after.whole())
  all = Pair { was: was.terms, now: now.terms }

  var phrases = List<Pair>(), follows_respelling = false
  for part in aligned_parts(was, now, all) {
    differs = is_respelled(before, after, part)
    phrases.push(
      if differs and follows_respelling and phrases.pop() is some(last) {
        last.up_to(part)
      } else {
        part
      }
    )
    follows_respelling = differs and joins_neighbors
  }

  // A stray accent has no sound, so it may be left over at the end.
  last = phrases.pop() else all
  phrases + [last.up_to(all)]
}

fn Pair.up_to(self, last: Pair) -> Pair {
  Pair { was: Span { ..@was, end: last.was.end }, now: Span { ..@now, end: last.now.end } }
}

fn is_respelled(before: Wording, after: Wording, pair: Pair) -> Bool {
  before.phrase_at(pair.was) != after.phrase_at(pair.now)
}

// What stands between the parts is left out, since it's named when the change is dictated.
fn differences(was: Sounds, now: Sounds, whole: Pair) -> List<Pair> {
  aligned_parts(was, now, whole).filter(part => is_respelled(was.wording, now.wording, part))
}

// Cuts two phrases that sound the same wherever both have a break between terms.
fn aligned_parts(was: Sounds, now: Sounds, whole: Pair) -> List<Pair> {
  var found = List<Pair>(), part = first_terms(whole.was.start, whole.now.start)
  while part.was.end <= whole.was.end and part.now.end <= whole.now.end {
    lead = was.key_of(part.was).size - now.key_of(part.now).size
    if lead < 0 {
      part.was.end += 1
    } else if lead > 0 {
      part.now.end += 1
    } else if part.was.end < whole.was.end
        and part.now.end < whole.now.end
        and is_silently_respaced(was.wording, now.wording, part) {
      part.was.end += 1
      part.now.end += 1
    } else {
      found.push(part)
      part = first_terms(part.was.end, part.now.end)
    }
  }

  found
}

fn first_terms(was: Size, now: Size) -> Pair {
  Pair { was: Span { start: was, end: was + 1 }, now: Span { start: now, end: now + 1 } }
}

// Says whether the breaks after a pair differ only in spaces that go unsaid, as " / " and "/ " do.
fn is_silently_respaced(before: Wording, after: Wording, pair: Pair) -> Bool {
  before.gap_before(pair.was.end) != after.gap_before(pair.now.end)
    and before.dictate_gap_before(pair.was.end) == after.dictate_gap_before(pair.now.end)
}
