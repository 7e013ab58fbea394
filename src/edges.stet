// Finds the edges of a tracked clause where the text alone leaves room for doubt, as after "2.1",
// "Taxes:" or "Exhibit A.". That the tracking begins or ends there is what settles it.

import unicode
import ./numbers { is_numeral }
import ./redline { Cell }
import ./sentences { ends_sentence }
import ./words { is_line_break, lowered, word_set }

// `cells` are those of one version, and `chars` is their text. A word begins at `at`, after a
// space.
pub fn is_clause_edge(cells: [Cell], chars: [Char], at: Size) -> Bool {
  earlier = without_last_spaces(chars[..at])
  if earlier.is_empty() or unicode.is_lower(chars[at]) { return false }

  // The tracking may end just short of the full stop.
  around = cells[max(earlier.size - 2, 0)..=at]
  if around.all(cell => cell.is_edit() == cells[at].is_edit()) { return false }

  follows_kept_colon = cells[earlier.size - 1].is_kept(':')

  // A parenthesis carries a sentence on, as in "Acme Inc. (Seller)".
  (chars[at] != '(' and ends_like_a_sentence(earlier))
    or (cells[at].is_edit() and (follows_kept_colon or ends_with_label(earlier)))
}

const closing_abbreviations =
  word_set("inc. corp. co. ltd. l.l.c. l.l.p. l.p. n.a. s.a. esq. jr. a.m. p.m.")

const abbreviations_before_figures = word_set(
  "jan. feb. mar. apr. jun. jul. aug. sep. sept. oct. nov. dec. approx. max. min. pp. vol. fig. rs."
)

const part_names =
  word_set("exhibit schedule annex appendix attachment article section clause part §")

fn ends_like_a_sentence(text: [Char]) -> Bool {
  (earlier, word) = cut_last_word(text)
  if word is [_, '.'] and ends_with_part_name(earlier) { return true }

  closing_abbreviations.has(lowered(word))
    or (ends_sentence(word, is_first: earlier.is_empty())
      and not abbreviations_before_figures.has(lowered(word)))
}

// A label comes first in its sentence, apart from a word such as "Section".
fn ends_with_label(text: [Char]) -> Bool {
  (earlier, word) = cut_last_word(text)
  if not is_clause_label(word) { return false }

  ahead = if ends_with_part_name(earlier) {
    cut_last_word(without_last_spaces(earlier)).0
  } else {
    earlier
  }

  previous = without_last_spaces(ahead)
  previous.is_empty() or ahead[previous.size..].any(is_line_break) or ends_like_a_sentence(previous)
}

// Knows a bullet, "2.1", "7.", "(a)" and "IV.". A bare "30" or "A" may be a sentence's first word.
fn is_clause_label(word: [Char]) -> Bool {
  if word is ['•' | '◦' | '▪' | '-' | '–' | '*'] { return true }

  parts = word.split_where(char => char is '.' | '(' | ')')
  parts.size > 1 and parts.all(part => {
    part.size == 1
      or part.all(is_numeral)
      or part.all(char => char.lower_ascii() is 'i' | 'v' | 'x')
  })
}

fn ends_with_part_name(text: [Char]) -> Bool {
  part_names.has(lowered(cut_last_word(without_last_spaces(text)).1))
}

fn cut_last_word(text: [Char]) -> ([Char], [Char]) {
  start = text.find_last_where(char => char.is_space()).map(space => space + 1) else 0
  (text[..start], text[start..])
}

fn without_last_spaces(text: [Char]) -> [Char] {
  text[..(text.find_last_where(char => not char.is_space()).map(last => last + 1) else 0)]
}
