// Widens words to whole numbers, such as "-$1.5 million" or "two hundred and fifty (250)".

part proofs/numbers

import unicode
import ./dollars { begins_american_dollars, links_american_dollars }
import ./redline { Span }
import ./signs { leading_sign, sign_start }
import ./words {
  are_one_word, find_words, is_bracket, is_gap, lowered, plain_words, with_matching_parentheses,
  word_set,
}

// A word or a whole number, which is the least that's ever spoken.
pub data Term { start: Size, end: Size, is_number: Bool }

const scales = word_set("""
  hundred thousand million billion trillion lakh crore mn mln bn bln
  hundreds thousands millions billions trillions lakhs crores
  """)

// These are only scales right after a number, as in "$5 M".
const scale_letters = word_set("k m mm b")

const fractions = word_set("""
  half third quarter fourth fifth sixth seventh eighth ninth tenth eleventh twelfth thirteenth
  fourteenth fifteenth sixteenth seventeenth eighteenth nineteenth twentieth thirtieth fortieth
  fiftieth sixtieth seventieth eightieth ninetieth hundredth thousandth millionth
  halves thirds quarters fourths fifths sixths sevenths eighths ninths tenths elevenths twelfths
  thirteenths fourteenths fifteenths sixteenths seventeenths eighteenths nineteenths twentieths
  thirtieths fortieths fiftieths sixtieths seventieths eightieths ninetieths hundredths thousandths
  millionths
  """)

const currencies = word_set("""
  cent cents dollar dollars euro euros pound pounds sterling pence yen yuan franc francs rupee rupees
  peso pesos usd eur gbp jpy cny rmb chf cad aud nzd hkd sgd inr krw mxn brl zar sek nok dkk pln aed
  """)

const number_words = scales.union(fractions).union(currencies).union(word_set("""
  zero one two three four five six seven eight nine ten eleven twelve thirteen fourteen fifteen
  sixteen seventeen eighteen nineteen twenty thirty forty fifty sixty seventy eighty ninety dozen
  first second point minus negative percent centum
  """))

// What may stand between two parts of one number, apart from spaces.
const links: List<Text> = ["", "per", "and a", "and an", "/", "—"]

// Square brackets don't cut a number, so terms are found in the text without them.
pub fn find_terms(written: [Char]) -> List<Term> {
  claim are_words_whole(result, written)
  claim every term in result { term.end <= written.size }

  text = Unbracketed.new(written)
  terms = text.terms()
  widened = terms.map(term => text.term_as_written(term))
  proof words_stay_whole(text, terms, widened)
  widened
}

// Says whether each word lies within one term, which is a number if the word has a digit.
pub spec fn are_words_whole(terms: [Term], chars: [Char]) -> Bool {
  every last in 0..chars.size {
    every first in 0..=last {
      if are_one_word(chars, first, last) {
        has_term(terms, first, last + 1, is_numeral(chars[first]))
      }
    }
  }
}

pub spec fn has_term(terms: [Term], start: Int, end: Int, is_number: Bool) -> Bool {
  any term in terms {
    term.start <= start and end <= term.end and (term.is_number or not is_number)
  }
}

fn Unbracketed.terms(self) -> List<Term> {
  claim are_words_whole(result, @chars)

  words = find_words(@chars)
  var terms = List<Term>()
  var last_numeric: Span? = none
  var last_number = 0      // The term that ends with `last_numeric`.
  spec var first_word = 0  // The word that it begins with.

  for done, word in words {
    invariant every other in words[..done] {
      has_term(terms, other.start, other.end, has_digit(@chars, other))
    }

    invariant if last_numeric is not none {
      0 <= last_number < terms.size
        and 0 <= first_word < done
        and terms[last_number].is_number
        and terms[last_number].start <= words[first_word].start
        and every other in words[..first_word] {
          has_term(terms[..last_number], other.start, other.end, has_digit(@chars, other))
        }
    }

    if not is_numeric_in(self, word)
        and not is_affix(@chars, word, last_numeric)
        and not begins_american_dollars(@chars, words[done..], last_numeric) {
      terms.push(Term { start: word.start, end: word.end, is_number: false })
      continue
    }

    numeric = with_symbols(@chars, word)
    if last_numeric is some(left) and are_linked(@chars, left, numeric) {
      // The number takes in any linking words, such as "and".
      terms.truncate(last_number + 1)
      terms[last_number].end = numeric.end
    } else {
      last_number = terms.size
      spec first_word = done
      terms.push(Term { start: numeric.start, end: numeric.end, is_number: true })
    }

    last_numeric = numeric
  }

  with_outer_symbols(@chars, terms)
}

// Adds the symbols that stand around all of a number's words, as in "-($5 million)".
fn with_outer_symbols(chars: [Char], terms: [Term]) -> List<Term> {
  claim every term in terms { has_term(result, term.start, term.end, term.is_number) }

  var widened = List<Term>()
  for term in terms {
    if not term.is_number {
      widened.push(term)
      continue
    }

    number = with_symbols(chars, Span { start: term.start, end: term.end })
    if widened.last() is some(last)
        and last.is_number
        and are_linked(chars, Span { start: last.start, end: last.end }, number) {
      widened[widened.size - 1] = Term {
        ..last,
        start: min(last.start, number.start),
        end: max(last.end, number.end),
      }
    } else {
      widened.push(Term { start: number.start, end: number.end, is_number: true })
    }
  }

  widened
}

spec fn has_digit(chars: [Char], word: Span) -> Bool {
  any at in word.start..word.end { chars.get(at) is some(char) and is_numeral(char) }
}

// `places` says where each of `chars` stands in `written`.
type Unbracketed { written: [Char], chars: List<Char>, places: List<Size> }
  claim @chars.size == @places.size
  claim every at, place in @places { place < @written.size and @chars[at] == @written[place] }
  claim are_places_up_to(@places, @written, @written.size)

spec fn are_places_up_to(places: [Size], written: [Char], end: Int) -> Bool {
  every at in 0..end {
    written.get(at) is some('[' | ']') or any place in places { place == at }
  }
    and every later in 0..places.size {
      every earlier in 0..later { places[earlier] < places[later] }
    }
}

fn Unbracketed.new(written: [Char]) -> Unbracketed {
  claim result.written == written

  var places = List<Size>()
  places.reserve(written.size)
  for at, char in written {
    if not is_bracket(char) { places.push(at) }
  }

  Unbracketed { written, chars: places.map(at => written[at]), places }
}

fn Unbracketed.as_written(self, span: Span) -> Span {
  Span { start: @places[span.start], end: @places[span.end - 1] + 1 }
}

fn Unbracketed.term_as_written(self, term: Term) -> Term {
  claim @is_written_within(term, result) and result.end <= @written.size

  var span = @as_written(Span { start: term.start, end: term.end })
  if term.is_number { span = with_matching_brackets(@written, span) }
  Term { ..term, start: span.start, end: span.end }
}

spec fn Unbracketed.is_written_within(self, term: Term, wider: Term) -> Bool {
  @places.get(term.start) is some(first)
    and @places.get(term.end - 1) is some(last)
    and wider.start <= first
    and last < wider.end
    and wider.is_number == term.is_number
}

// Completes a number such as "[5]%" or "$[5]", which begins or ends with a square bracket.
fn with_matching_brackets(chars: [Char], number: Span) -> Span {
  claim result.start <= number.start and number.end <= result.end <= chars.size

  var start = number.start, end = number.end, unopened = 0, unclosed = 0
  for char in chars[number.start..number.end] {
    match char {
      '[' => unclosed += 1
      ']' if unclosed > 0 => unclosed -= 1
      ']' => unopened += 1
      else => {}
    }
  }

  while unopened > 0
      and chars[..start].find_last_where(char => not is_gap(char)) is some(at)
      and chars[at] == '[' {
    unopened -= 1
    start = at
  }

  while unclosed > 0
      and chars[end..].find_where(char => not is_gap(char)) is some(gaps)
      and chars[end + gaps] == ']' {
    unclosed -= 1
    end += gaps + 1
  }

  Span { start, end }
}

pub fn is_numeral(char: Char) -> Bool { unicode.category(char).label.starts_with("N") }

// Brackets may split one number word, as in "[T]en", or part two, as in "[five][six]".
fn is_numeric_in(text: Unbracketed, word: Span) -> Bool {
  bare = text.chars[word.start..word.end]
  span = text.as_written(word)
  written = text.written[span.start..span.end]
  is_numeric(bare) or (written.size > bare.size and is_numeric(written))
}

// Finds the "HK" of "HK$ 5", and the "M" of "5 M".
fn is_affix(chars: [Char], word: Span, last_numeric: Span?) -> Bool {
  if chars.get(word.end) is some(next) and unicode.category(next) == :currency_symbol {
    return true
  }

  last_numeric is some(left)
    and word.start == left.end + 1
    and is_gap(chars[left.end])
    and scale_letters.has(lowered(chars[word.start..word.end]))
}

fn is_numeric(word: [Char]) -> Bool {
  word.any(is_numeral)
    or word
      .split_where(char => not unicode.is_letter(char))
      .any(part => number_words.has(lowered(part)))
}

// Says whether a word gives the scale or the unit of the figure before it.
pub fn is_measure(word: [Char]) -> Bool {
  text = lowered(word)
  scales.has(text) or scale_letters.has(text) or currencies.has(text) or text == "percent"
}

// Adds a number's signs and units, and the parentheses that an accountant writes for a minus.
fn with_symbols(chars: [Char], number: Span) -> Span {
  claim result.start <= number.start and number.end <= result.end

  var span = with_signs_and_units(chars, number)
  if chars.get(span.start - 1) == '(' and chars.get(span.end) == ')' {
    span = with_signs_and_units(chars, Span { start: span.start - 1, end: span.end + 1 })
  }

  // A symbol may have stood between the word and one of its parentheses, as in "($5)/year".
  with_matching_parentheses(chars, span)
}

fn with_signs_and_units(chars: [Char], number: Span) -> Span {
  claim result.start <= number.start and number.end <= result.end

  var start = number.start, end = number.end
  while chars[..start].find_last_where(char => not is_gap(char)) is some(last)
      and symbol_start(chars, last, is_spaced: last < start - 1) is some(at) {
    start = at
  }

  while chars[end..].find_where(char => not is_gap(char)) is some(gaps)
      and (is_unit(chars[end + gaps]) or leading_sign(chars[end..]) is ['+']) {
    end += gaps + 1
  }

  Span { start, end }
}

// If a number's unit or sign ends with the character at `last`, returns where it begins.
fn symbol_start(chars: [Char], last: Size, is_spaced: Bool) -> Size? {
  claim if result is some(start) { start <= last }

  if is_unit(chars[last]) { last } else { sign_start(chars, last, is_spaced) }
}

fn is_unit(char: Char) -> Bool {
  char is '%' | '‰' | '°' | '§' | '¶' or unicode.category(char) == :currency_symbol
}

// Says whether two numeric words that follow each other are parts of one number.
fn are_linked(chars: [Char], left: Span, right: Span) -> Bool {
  // Both have taken a unit that stands between them.
  if right.start < left.end { return true }

  link = plain_words(chars[left.end..right.start])
  first = chars[left.start..left.end]
  second = chars[right.start..right.end]

  match link {
    // "Hundred and five" is one number, and "3 and 4" are two.
    "and" => not (first.any(is_numeral) and second.any(is_numeral))
    "," => scales.has(last_letters(first))
    "of" | "a" | "of a" | "a per" | "of a per" => is_fraction(first)
    else => links.has(link) or links_american_dollars(chars, left, right)
  }
}

fn is_fraction(word: [Char]) -> Bool {
  fractions.has(last_letters(word))
    or word.any(char => char is '/' | '\u{2044}' | '¼'..='¾' | '⅐'..='⅞')
}

fn last_letters(word: [Char]) -> Text {
  lowered(
    word[(word.find_last_where(char => not unicode.is_letter(char)).map(at => at + 1) else 0)..]
  )
}
