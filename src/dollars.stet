// Keeps "5 U.S. dollars" and "($5 million) United States dollars" whole. The country's name isn't a
// number word, so it takes two steps: its first word counts as one, between a number and "dollars",
// and then the rest of the name links that word to them.

import unicode
import ./redline { Span }
import ./words { is_gap, lowered, plain_words }

// Says whether the first of `words` counts as a number word, as "U.S" and "United" do above.
pub fn begins_american_dollars(chars: [Char], words: [Span], last_numeric: Span?) -> Bool {
  left = last_numeric else return false
  [first, ..] = words else return false
  if not may_begin_country(chars[first.start]) or first.start < left.end { return false }
  if not chars[left.end..first.start].all(char => is_gap(char) or char == ')') { return false }

  words[1..].first_items(2).any(word => {
    first_letters(chars[word.start..word.end]) is "dollar" | "dollars"
      and is_country(chars[first.start..word.start])
  })
}

// Says whether `left` is such a word, and the rest of the name, "." or "States", leads to `right`.
pub fn links_american_dollars(chars: [Char], left: Span, right: Span) -> Bool {
  may_begin_country(chars[left.start]) and is_country(chars[left.start..right.start])
}

fn is_country(name: [Char]) -> Bool { plain_words(name) is "u.s." | "us" | "united states" }

// Most words needn't be compared with those names.
fn may_begin_country(char: Char) -> Bool { char is 'U' | 'u' }

fn first_letters(word: [Char]) -> Text {
  lowered(word[..(word.find_where(char => not unicode.is_letter(char)) else word.size)])
}
