// Why a word that's whole without its square brackets is still whole with them.

part of numbers

import ../words { is_alphanumeric }

proof fn words_stay_whole(text: Unbracketed, terms: [Term], widened: [Term]) {
  require are_words_whole(terms, text.chars) and widened.size == terms.size
  require every at, term in terms { text.is_written_within(term, widened[at]) }

  claim are_words_whole(widened, text.written)

  prove every last in 0..text.written.size {
    every first in 0..=last {
      if are_one_word(text.written, first, last) {
        has_term(widened, first, last + 1, is_numeral(text.written[first]))
      }
    }
  } by {
    word_stays_whole(text, terms, widened, first, last)
  }
}

proof fn word_stays_whole(
  text: Unbracketed,
  terms: [Term],
  widened: [Term],
  first: Int,
  last: Int,
) {
  require are_words_whole(terms, text.chars) and widened.size == terms.size
  require every at, term in terms { text.is_written_within(term, widened[at]) }
  require are_one_word(text.written, first, last)

  claim has_term(widened, first, last + 1, is_numeral(text.written[first]))

  prove not is_alphanumeric('[') and not is_alphanumeric(']')

  if text.places.find_where(place => place == first) is some(from)
      and text.places.find_where(place => place == last) is some(to) {
    prove are_one_word(text.chars, from, to)
    prove has_term(terms, from, to + 1, is_numeral(text.chars[from]))
  }
}
