// Puts into words what a voice would leave silent: punctuation, spacing, capitals and accents.

import unicode
import ./redline { text_of }
import ./words { is_alphanumeric }

// "Period" and "space" are everyday words in contracts, so no mark has either as its name.
table known_name(char: Char) -> Str? {
  ' '                        => "blank space"
  '\u{a0}'                   => "no-break space"
  '\t'                       => "tab character"
  '\n' or '\r' or '\u{2029}' => "paragraph break"
  '\u{85}'                   => "paragraph break"
  '\u{b}' or '\u{2028}'      => "line break"
  '\u{c}'                    => "page break"
  '.'                        => "full stop"
  ','                        => "comma"
  ';'                        => "semicolon"
  ':'                        => "colon"
  '?'                        => "question mark"
  '!'                        => "exclamation mark"
  '…'                        => "ellipsis"
  '-'                        => "hyphen"
  '\u{ad}'                   => "soft hyphen"
  '\u{2010}'                 => "typographic hyphen"
  '\u{2011}'                 => "no-break hyphen"
  '\u{2012}'                 => "figure dash"
  '–'                        => "en dash"
  '—'                        => "em dash"
  '\''                       => "straight apostrophe"
  '’'                        => "apostrophe"
  '‘'                        => "open single quote"
  '"'                        => "straight quote"
  '“'                        => "open quote"
  '”'                        => "close quote"
  '('                        => "open parenthesis"
  ')'                        => "close parenthesis"
  '['                        => "open bracket"
  ']'                        => "close bracket"
  '{'                        => "open brace"
  '}'                        => "close brace"
  '/'                        => "slash"
  '\\'                       => "backslash"
  '|'                        => "vertical bar"
  '_'                        => "underscore"
  '*'                        => "asterisk"
  '•'                        => "bullet"
  '&'                        => "ampersand"
  '@'                        => "at sign"
  '#'                        => "number sign"
  '§'                        => "section sign"
  '¶'                        => "paragraph sign"
  '©'                        => "copyright sign"
  '®'                        => "registered sign"
  '™'                        => "trademark sign"
  '$'                        => "dollar sign"
  '€'                        => "euro sign"
  '£'                        => "pound sign"
  '¥'                        => "yen sign"
  '%'                        => "percent sign"
  '‰'                        => "per mille sign"
  '°'                        => "degree sign"
  '+'                        => "plus sign"
  '−'                        => "minus sign"
  '±'                        => "plus-or-minus sign"
  '='                        => "equals sign"
  '<'                        => "less-than sign"
  '>'                        => "greater-than sign"
  '≤'                        => "less-than-or-equal sign"
  '≥'                        => "greater-than-or-equal sign"
  '≈'                        => "almost-equal sign"
  '\u{300}'                  => "grave accent"
  '\u{301}'                  => "acute accent"
  '^' or '\u{302}'           => "circumflex"
  '~' or '\u{303}'           => "tilde"
  '\u{308}'                  => "umlaut"
  '\u{327}'                  => "cedilla"
  else                       => none
}

fn name_of(char: Char) -> Text {
  if known_name(char) is some(name) { return name }
  if unicode.is_upper(char) { return "capital {char}" }
  if is_sounded(char) { "{char}" } else { "character U+{Int(char).hex(4).upper_ascii()}" }
}

fn is_sounded(char: Char) -> Bool {
  is_alphanumeric(char) and unicode.category(char) != :nonspacing_mark
}

// Names each mark. One that's repeated is counted, as the blanks in a form would be tiring.
pub fn named(marks: [Char]) -> Text {
  with_single_breaks(marks)
    .chunks_by(char => char)
    .map(run => if run.size == 1 { name_of(run[0]) } else { "{name_of(run[0])} {run.size} times" })
    .join(" ")
}

// Says how many there are of each mark, as in "a page break" or "2 tab characters".
pub fn counted(marks: [Char]) -> List<Text> {
  var counts = Map<Text, Int>()
  for mark in with_single_breaks(marks) { counts.increment(name_of(mark)) }
  counts.map((name, count) => if count == 1 { "a {name}" } else { "{count} {name}s" })
}

fn with_single_breaks(marks: [Char]) -> List<Char> {
  text_of(marks).replace("\r\n", "\n").char_list()
}

// Leaves a word to the voice, unless it's a stray accent, which has no sound of its own.
pub fn audible(word: [Char]) -> Text {
  if word.any(is_sounded) { text_of(word) } else { named(word) }
}

// Reads text as a proofreader would, so that every difference in it can be heard.
pub fn proofread(chars: [Char]) -> Text {
  chars.chunks_by(is_alphanumeric)
    .map(run => if is_alphanumeric(run[0]) { with_case(run) } else { named(run) })
    .join(" ")
}

fn with_case(word: [Char]) -> Text {
  text = text_of(word)
  letters = unicode.nfd(text).char_list()
  if letters.all(is_sounded) {
    if not letters.any(unicode.is_upper) { return text }
    if not letters[1..].any(unicode.is_upper) { return "capitalized {text}" }
    if not letters.any(unicode.is_lower) { return "all caps {text}" }
  }

  letters.map(name_of).join(" ")
}

// Two texts with the same key may well sound the same.
pub fn sound_key(chars: [Char]) -> Text {
  unicode.fold_full(text_of(unicode.nfd(text_of(chars)).char_list().filter(is_sounded)))
}

pub fn sound_the_same(one: [Char], other: [Char]) -> Bool { sound_key(one) == sound_key(other) }

// Says whether two texts are written differently, in a way that a voice would hide.
pub fn differ_silently(one: [Char], other: [Char]) -> Bool {
  one != other and sound_the_same(one, other)
}
