// Widens words to whole numbers, such as "-$1.5 million" or "two hundred and fifty (250)".

import unicode
import ./redline { Span, text_of }
import ./words { find_words }

// A word or a whole number, which is the least that's ever spoken.
pub data Term { start: Size, end: Size, is_number: Bool }

const scales = word_set("hundred thousand million billion trillion lakh crore")

const number_words = scales.union(word_set("""
  zero one two three four five six seven eight nine ten eleven twelve thirteen fourteen fifteen
  sixteen seventeen eighteen nineteen twenty thirty forty fifty sixty seventy eighty ninety dozen
  first second third fourth fifth sixth seventh eighth ninth tenth eleventh twelfth thirteenth
  fourteenth fifteenth sixteenth seventeenth eighteenth nineteenth twentieth thirtieth fortieth
  fiftieth sixtieth seventieth eightieth ninetieth hundredth thousandth millionth
  half halves thirds quarter quarters fourths fifths sixths sevenths eighths ninths tenths
  hundredths thousandths minus negative percent cent cents dollar dollars euro euros pound pounds
  """))

// What may stand between two parts of one number, apart from spaces.
const links: List<Text> = ["", "point", "per", "and a", "/", "—"]

fn word_set(list: Str) -> Set<Text> { Set.of(list.words().map(word => "{word}")) }

pub fn find_terms(chars: [Char]) -> List<Term> {
  var terms = List<Term>()
  var last_numeric: Span? = none
  var last_number = 0  // The term that ends with `last_numeric`.

  for word in find_words(chars) {
    if not is_numeric(chars[word.start..word.end]) {
      terms.push(Term { start: word.start, end: word.end, is_number: false })
      continue
    }

    numeric = with_symbols(chars, word)
    if last_numeric is some(left) and are_linked(chars, left, numeric) {
      // The number takes in any linking words, such as "and".
      terms.truncate(last_number + 1)
      terms[last_number].end = numeric.end
    } else {
      last_number = terms.size
      terms.push(Term { start: numeric.start, end: numeric.end, is_number: true })
    }

    last_numeric = numeric
  }

  terms
}

pub fn is_numeral(char: Char) -> Bool { unicode.category(char).label.starts_with("N") }

fn is_numeric(word: [Char]) -> Bool {
  word.any(is_numeral)
    or word
      .split_where(char => not unicode.is_letter(char))
      .any(part => number_words.has(lowered(part)))
}

fn lowered(chars: [Char]) -> Text { text_of(chars).lower_ascii() }

// Adds a number's signs and units, and the parentheses that an accountant writes for a minus.
fn with_symbols(chars: [Char], number: Span) -> Span {
  var start = number.start, end = number.end
  while chars.get(start - 1) is some(char)
      and (is_sign(char) or is_unit(char) or (is_gap(char) and has_unit_at(chars, start - 2))) {
    start -= 1
  }

  while chars.get(end) is some(char)
      and (char == '+' or is_unit(char) or (is_gap(char) and has_unit_at(chars, end + 1))) {
    end += 1
  }

  if chars.get(start - 1) == '(' and chars.get(end) == ')' {
    start -= if has_unit_at(chars, start - 2) { 2 } else { 1 }
    end += if has_unit_at(chars, end + 1) { 2 } else { 1 }
  }

  Span { start, end }
}

fn is_sign(char: Char) -> Bool {
  char is '-' | '−' | '–' | '‑' | '+' | '±' | '.' | '#' | '<' | '>' | '≤' | '≥' | '~'
}

fn is_unit(char: Char) -> Bool {
  char is '%' | '‰' | '°' | '§' | '¶' or unicode.category(char) == :currency_symbol
}

fn has_unit_at(chars: [Char], at: Int) -> Bool { chars.get(at) is some(char) and is_unit(char) }

// A tab or a line break isn't a gap, since it separates one number from the next.
fn is_gap(char: Char) -> Bool { unicode.category(char) == :space_separator }

// Says whether two numeric words that follow each other are parts of one number.
fn are_linked(chars: [Char], left: Span, right: Span) -> Bool {
  // Both have taken a unit that stands between them.
  if right.start < left.end { return true }

  between = chars[left.end..right.start]
  link = between.split_where(is_gap).filter(part => not part.is_empty()).map(lowered).join(" ")
  first = chars[left.start..left.end]
  second = chars[right.start..right.end]

  match link {
    // "Hundred and five" is one number, and "3 and 4" are two.
    "and" => not (first.any(is_numeral) and second.any(is_numeral))
    "," => scales.has(lowered(first))
    else => links.has(link)
  }
}
