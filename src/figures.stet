// Finds the signs that a voice may skip in a number. Figures that stand together are one number,
// as in "2026 ($600)", but each has signs of its own.

import unicode
import ./numbers { is_measure, is_numeral }
import ./pronounce { sound_key }
import ./redline { text_of }
import ./signs { is_short_sign, leading_sign }
import ./tally { Tally }
import ./words { is_alphanumeric, is_bracket }

pub fn has_silent_signs(number: [Char]) -> Bool {
  may_have_signs(number) and figures_in(number).any(is_signed)
}

// Says whether each figure has the signs that it had, and any that came or went has none.
pub fn have_same_signs(old_number: [Char], new_number: [Char]) -> Bool {
  if not may_have_signs(old_number) and not may_have_signs(new_number) { return true }

  var was = figures_in(old_number), now = figures_in(new_number)

  // If some came or went, those with the same digits answer each other first.
  if was.size != now.size {
    (old_shared, old_rest) = shared_with(was, now)
    (new_shared, new_rest) = shared_with(now, was)
    was = old_shared + old_rest
    now = new_shared + new_rest
  }

  paired = min(was.size, now.size)
  for at in 0..paired {
    if not keeps_its_signs(was[at], now[at]) { return false }
  }

  not was[paired..].any(is_signed) and not now[paired..].any(is_signed)
}

// Returns the sound of the number words ahead of each figure that has parentheses, or has none.
pub fn words_ahead(number: [Char], is_enclosed: Bool) -> List<Text> {
  if not number.any(unicode.is_letter) { return [] }

  figures_in(number)
    .filter(figure => figure.is_enclosed == is_enclosed and not figure.words.is_empty())
    .map(figure => figure.words)
}

// Most numbers have none, and needn't be cut into figures. A long sign isn't missed, since
// `leading_sign` claims that each begins with a short one.
fn may_have_signs(number: [Char]) -> Bool { number.any(char => char == '(' or is_short_sign(char)) }

// A plus may also follow its figure, as in "65+".
data Signs { leading: List<Char> = [], pluses: Int = 0 }

// `words` is the sound of the number words ahead of it. `is_enclosed` counts any parenthesis that
// opens there, even one that isn't taken for a sign.
data Figure { digits: Text, words: Text, signs: Signs, is_enclosed: Bool, is_label: Bool }

fn is_signed(figure: Figure) -> Bool { figure.signs != Signs {} and not figure.is_label }

// Parentheses can't be there to repeat the words if the figure stood after them without any.
fn keeps_its_signs(was: Figure, now: Figure) -> Bool {
  (bare, enclosed) = if was.is_enclosed { (now, was) } else { (was, now) }
  was.signs == now.signs
    and (was.is_enclosed == now.is_enclosed or not bare.words.starts_with(enclosed.words))
}

// Returns the figures whose digits are among the others', in order of those, and then the rest.
fn shared_with(figures: [Figure], others: [Figure]) -> (List<Figure>, List<Figure>) {
  var unused = Tally.of(others, other => other.digits)
  var shared = List<Figure>(), rest = List<Figure>()
  for figure in figures {
    if unused.cancel(figure.digits) { shared.push(figure) } else { rest.push(figure) }
  }

  (shared.sorted_by(figure => figure.digits[..]), rest)
}

// A number that's all words counts as one figure.
fn figures_in(written: [Char]) -> List<Figure> {
  number = written.filter(char => not is_bracket(char))
  var figures = List<Figure>(), start = 0
  for end in figure_ends(number) {
    part = number[start..end]
    ahead = part[..(part.find_where(is_numeral) else 0)]
    figures.push(Figure {
      digits: text_of(part.filter(is_numeral)),
      words: sound_key(ahead),
      signs: signs_of(part, may_repeat: start == 0 or not is_next_amount(part)),
      is_enclosed: ahead.has('('),
      // The "(1)" of "(1) 500" may as well be a loss.
      is_label: is_parenthesized_label(if start == 0 { number } else { without_link(part) }),
    })

    start = end
  }

  figures
}

// The words between two figures go with the later one, unless a parenthesis closes after them.
fn figure_ends(number: [Char]) -> List<Size> {
  var ends = List<Size>(), has_figure = false
  var end: Size? = none
  for at, char in number {
    if is_numeral(char) {
      if end.take() is some(found) { ends.push(found) }
      has_figure = true
    } else if has_figure and (end is none or number[at - 1] == ')') and parts_figures(number, at) {
      end = at
    }
  }

  ends + [number.size]
}

// The dash of "10-20" and the parentheses of "12(b)(6)" are within a figure.
fn parts_figures(number: [Char], at: Size) -> Bool {
  if number[at] != '(' {
    return number[at].is_space() or number[at] == '—' or not sign_at(number, at).is_empty()
  }

  is_attached = is_alphanumeric(number[at - 1]) or number[at - 1] == ')'
  not (is_attached and number.get(at + 1) is some(next) and is_alphanumeric(next))
}

// A point or a dash that follows a digit isn't a sign.
fn sign_at(number: [Char], at: Size) -> [Char] {
  if at > 0 and is_alphanumeric(number[at - 1]) { number[..0] } else { leading_sign(number[at..]) }
}

// The parenthesis in "USD (5)" turns a gain into a loss, and the one in "five (5)" doesn't.
fn signs_of(part: [Char], may_repeat: Bool) -> Signs {
  last = part.find_last_where(is_alphanumeric) else return Signs {}
  first =
    part.find_where(char => is_numeral(char) or (may_repeat and unicode.is_lower(char))) else last
  var leading = part[..first].filter(char => char == '(')
  for at in 0..last { leading.extend(sign_at(part, at)) }

  Signs { leading, pluses: part.count(char => char == '+') }
}

// Knows the " million ($6 million)" after "$5", where each figure has a scale or a unit of its own.
fn is_next_amount(part: [Char]) -> Bool {
  first = part.find_where(is_numeral) else return false
  [part[..first], part[first..]].all(half => {
    half.split_where(char => not unicode.is_letter(char)).first_where(word => not word.is_empty())
        is some(word)
      and is_measure(word)
  })
}

fn without_link(part: [Char]) -> [Char] {
  part[(part.find_where(char => not char.is_space() and char is not '—' | '/') else 0)..]
}

// Knows "(1)" and "(a)(2)". A loss of "(50)" looks just the same.
fn is_parenthesized_label(number: [Char]) -> Bool {
  if number.last() != ')' { return false }

  number[..number.size - 1].split_where(char => char == ')').all(group => {
    [gap, inside] = group.split_where(char => char == '(') else return false
    gap.all(char => char.is_space())
      and (inside.all(unicode.is_letter) or (inside.size <= 2 and inside.all(is_digit)))
  })
}

fn is_digit(char: Char) -> Bool { unicode.category(char) == :decimal_number }
