// Finds the whole words in plain text. When in doubt it takes more, since hearing too much of the
// text is harmless and hearing a scrap is not.

import unicode
import ./redline { Span, text_of }

// An accent that's a separate character counts too, so that it stays with its letter.
pub fn is_alphanumeric(char: Char) -> Bool {
  label = unicode.category(char).label
  label.starts_with("L") or label.starts_with("M") or label.starts_with("N")
}

pub fn is_line_break(char: Char) -> Bool {
  char is '\n'..='\r' | '\u{85}' | '\u{2028}' | '\u{2029}'
}

// A tab or a line break isn't a gap, since it separates one number from the next.
pub fn is_gap(char: Char) -> Bool { unicode.category(char) == :space_separator }

pub fn is_bracket(char: Char) -> Bool { char is '[' | ']' }

pub fn lowered(chars: [Char]) -> Text { text_of(chars).lower_ascii() }

// Returns text in small letters, with one space for each gap within it.
pub fn plain_words(chars: [Char]) -> Text {
  chars.split_where(is_gap).filter(part => not part.is_empty()).map(lowered).join(" ")
}

pub fn word_set(list: Str) -> Set<Text> { Set.of(list.words().map(word => "{word}")) }

// Says whether the letters or digits at `first` and `last` are parts of one word.
pub spec fn are_one_word(chars: [Char], first: Int, last: Int) -> Bool {
  0 <= first <= last < chars.size
    and is_alphanumeric(chars[first])
    and is_alphanumeric(chars[last])
    and is_unbroken(chars, first, last)
}

pub spec fn is_inside_word(chars: [Char], at: Int) -> Bool {
  any first in 0..at {
    any last in at..chars.size { are_one_word(chars, first, last) }
  }
}

pub spec fn is_unbroken(chars: [Char], start: Int, end: Int) -> Bool {
  every at in start..end {
    chars.get(at) is some(char) and not char.is_space() and char is not '—' | '…'
  }
}

// Says whether each word, or part of one, that comes before `end` lies within one of the spans.
pub spec fn has_every_word(spans: [Span], chars: [Char], end: Int) -> Bool {
  every last in 0..end {
    every first in 0..=last {
      if are_one_word(chars, first, last) {
        any span in spans { span.start <= first and last < span.end }
      }
    }
  }
}

pub spec fn are_in_order(spans: [Span]) -> Bool {
  every later in 0..spans.size {
    every earlier in 0..later {
      spans[earlier].start <= spans[later].start and spans[earlier].end <= spans[later].end
    }
  }
}

// A word runs from the first letter or digit after a space to the last one before the next space.
// So it has all of the punctuation inside it, as in "Seller's", "U.S.C" and "1,500.00".
pub fn find_words(chars: [Char]) -> List<Span> {
  claim every word in result { word.start < word.end <= chars.size }
  claim has_every_word(result, chars, chars.size)
  claim are_in_order(result)

  var words = List<Span>(), is_in_word = false
  for at, char in chars {
    invariant every word in words { word.start < word.end <= at }
    invariant every word in words {
      is_alphanumeric(chars[word.start]) and is_alphanumeric(chars[word.end - 1])
    }

    invariant every later in 0..words.size {
      every earlier in 0..later { words[earlier].end <= words[later].start }
    }

    invariant has_every_word(words, chars, at)
    invariant every first in 0..at {
      if is_alphanumeric(chars[first]) and is_unbroken(chars, first, at) {
        is_in_word and words.size > 0 and words[words.size - 1].start <= first
      }
    }

    if is_alphanumeric(char) {
      if is_in_word and edit words.last() is some(word) {
        word.end = at + 1
      } else {
        words.push(Span { start: at, end: at + 1 })
      }

      is_in_word = true
    } else if char.is_space() or char is '—' | '…' {
      is_in_word = false
    }
  }

  prove not is_alphanumeric('(') and not is_alphanumeric(')')
  words.map(word => with_matching_parentheses(chars, word))
}

// Completes a word such as "12(b)(6)" or "(a)(1)", which begins or ends with a parenthesis.
pub fn with_matching_parentheses(chars: [Char], word: Span) -> Span {
  claim result.start <= word.start and word.end <= result.end <= chars.size
  claim every at in result.start..word.start { chars[at] == '(' }
  claim every at in word.end..result.end { chars[at] == ')' }

  var start = word.start, end = word.end, unclosed = 0
  for char in chars[word.start..word.end] {
    if char == '(' {
      unclosed += 1
    } else if char == ')' and unclosed > 0 {
      unclosed -= 1
    } else if char == ')' and chars.get(start - 1) == '(' {
      start -= 1
    }
  }

  while unclosed > 0 and chars.get(end) == ')' {
    unclosed -= 1
    end += 1
  }

  Span { start, end }
}
