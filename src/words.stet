// Finds the whole words in plain text. When in doubt it takes more, since hearing too much of the
// text is harmless and hearing a scrap is not.

import unicode
import ./redline { Span }

// An accent that's a separate character counts too, so that it stays with its letter.
pub fn is_alphanumeric(char: Char) -> Bool {
  label = unicode.category(char).label
  label.starts_with("L") or label.starts_with("M") or label.starts_with("N")
}

pub fn is_line_break(char: Char) -> Bool {
  char is '\n'..='\r' | '\u{85}' | '\u{2028}' | '\u{2029}'
}

// A word runs from the first letter or digit after a space to the last one before the next space.
// So it has all of the punctuation inside it, as in "Seller's", "U.S.C" and "1,500.00".
pub fn find_words(chars: [Char]) -> List<Span> {
  var words = List<Span>(), is_in_word = false
  for at, char in chars {
    if is_alphanumeric(char) {
      if is_in_word and edit words.last() is some(word) {
        word.end = at + 1
      } else {
        words.push(Span { start: at, end: at + 1 })
      }

      is_in_word = true
    } else if char.is_space() or char is '—' | '…' {
      is_in_word = false
    }
  }

  words.map(word => with_matching_parentheses(chars, word))
}

// Completes a word such as "12(b)(6)" or "(a)(1)", which begins or ends with a parenthesis.
pub fn with_matching_parentheses(chars: [Char], word: Span) -> Span {
  var start = word.start, end = word.end, unclosed = 0
  for char in chars[word.start..word.end] {
    if char == '(' {
      unclosed += 1
    } else if char == ')' and unclosed > 0 {
      unclosed -= 1
    } else if char == ')' and chars.get(start - 1) == '(' {
      start -= 1
    }
  }

  while unclosed > 0 and chars.get(end) == ')' {
    unclosed -= 1
    end += 1
  }

  Span { start, end }
}
