// Knows the signs that may stand ahead of a number, such as "-", "<" and "+/-".

// The longest is "+/-".
const max_sign_size = 3

// Returns the sign that the text begins with, or nothing.
pub fn leading_sign(chars: [Char]) -> [Char] {
  // `sign_start` looks no further back than this.
  claim result.size <= max_sign_size

  // A long sign begins with a short one, so text with no short sign has no sign at all.
  claim result.is_empty() or is_short_sign(chars[0])

  match chars {
    ['+', '/', '-' | '−' | '\u{2010}'..='–', ..] => chars[..3]
    ['<' | '>', '=', ..] => chars[..2]
    [char, ..] if is_short_sign(char) => chars[..1]
    else => chars[..0]
  }
}

// If a number's sign ends with the character at `last`, returns where it begins. `is_spaced` says
// whether a gap comes between the two.
pub fn sign_start(chars: [Char], last: Size, is_spaced: Bool) -> Size? {
  claim if result is some(start) { start <= last }

  for start in max(last + 1 - max_sign_size, 0)..=last {
    if start + leading_sign(chars[start..]).size == last + 1 {
      return if not is_spaced or is_lone_sign(chars, start) { start } else { none }
    }
  }

  none
}

pub fn is_short_sign(char: Char) -> Bool {
  may_be_punctuation(char) or char is '−' | '+' | '±' | '#' | '<' | '>' | '≤' | '≥' | '~' | '≈'
}

fn may_be_punctuation(char: Char) -> Bool { char is '.' | '-' | '\u{2010}'..='–' }

// Says whether the sign that begins at `at` is still one with a space after it. A dash, a full stop
// and the end of "<name>" aren't.
fn is_lone_sign(chars: [Char], at: Size) -> Bool {
  not may_be_punctuation(chars[at])
    and (at == 0 or chars[at - 1] == '(' or chars[at - 1].is_space())
}
