// One version of a sentence, and how to say a part of it. The spans that are passed in are spans of
// the redline, and hold whole words and numbers.

import unicode
import ./numbers { Term, find_terms }
import ./pronounce { audible, named }
import ./proofs/texts { join_contains_each }
import ./redline { Cell, Span, Version, is_absent_from, reading, text_of }

// `positions` says where each position in the redline falls in `chars`.
pub type Wording {
  pub readonly version: Version,
  chars: List<Char>,
  pub readonly terms: List<Term>,
  positions: List<Size>,
}

pub fn Wording.new(cells: [Cell], version: Version) -> Wording {
  var positions = List<Size>()
  positions.reserve(cells.size + 1)
  positions.push(0)
  for at, cell in cells {
    positions.push(positions[at] + if cell.is_in(version) { 1 } else { 0 })
  }

  chars = reading(cells, version)
  Wording { version, terms: find_terms(chars), chars, positions }
}

pub fn Wording.whole(self) -> Span { Span { start: 0, end: @positions.size - 1 } }

pub fn Wording.chars_in(self, span: Span) -> [Char] {
  @chars[@positions[span.start]..@positions[span.end]]
}

// Says whether a change has no form in this version. A space that was kept between the words that
// came or went isn't one.
pub fn Wording.lacks(self, cells: [Cell], change: Span) -> Bool {
  claim if result { @terms_in(change).is_empty() }

  @terms_in(change).is_empty() and is_absent_from(cells[change.start..change.end], @version)
}

pub fn Wording.terms_in(self, span: Span) -> [Term] {
  @terms[@count_terms_before(span.start)..@count_terms_before(span.end)]
}

// The same, as a range of `terms`.
pub fn Wording.term_range(self, span: Span) -> Span {
  Span { start: @count_terms_before(span.start), end: @count_terms_before(span.end) }
}

// Returns each number as a range of `terms`.
pub fn Wording.numbers_in(self, span: Span) -> List<Span> {
  terms = @term_range(span)
  var numbers = List<Span>()
  for at in terms.start..terms.end {
    if @terms[at].is_number { numbers.push(Span { start: at, end: at + 1 }) }
  }

  numbers
}

pub fn Wording.is_inside_term(self, at: Size) -> Bool {
  @terms[..@count_terms_before(at)].last() is some(term) and @positions[at] < term.end
}

fn Wording.count_terms_before(self, at: Size) -> Size {
  @terms.partition_point(term => term.start < @positions[at])
}

// Returns the text from the first of these terms to the last.
pub fn Wording.phrase(self, terms: [Term]) -> [Char] {
  if terms.is_empty() { @chars[..0] } else { @chars[terms[0].start..terms[terms.size - 1].end] }
}

// The same, with any marks in `span` that touch it.
pub fn Wording.phrase_with_marks(self, terms: [Term], span: Span) -> [Char] {
  proved require not terms.is_empty()

  var start = terms[0].start, end = terms[terms.size - 1].end
  while start > @positions[span.start] and unicode.is_punctuation_or_symbol(@chars[start - 1]) {
    start -= 1
  }

  while end < @positions[span.end] and unicode.is_punctuation_or_symbol(@chars[end]) { end += 1 }
  @chars[start..end]
}

pub fn Wording.phrase_at(self, term_range: Span) -> [Char] {
  @phrase(@terms[term_range.start..term_range.end])
}

// Returns what stands between a term and the one before it.
pub fn Wording.gap_before(self, term: Size) -> [Char] {
  @chars[@terms[term - 1].end..@terms[term].start]
}

// Returns what stands before the first term, and after the last.
pub fn Wording.outer_marks(self) -> ([Char], [Char]) {
  proved require not @terms.is_empty()

  (@chars[..@terms[0].start], @chars[@terms[@terms.size - 1].end..])
}

pub fn Wording.dictate_gap_before(self, term: Size) -> Text {
  @marks_between(@terms[term - 1].end, @terms[term].start, names_spaces: false)
}

// Says words and numbers as they're written, and names the marks between them.
pub fn Wording.dictate(self, span: Span, names_spaces: Bool = false) -> Text {
  claim every term in @terms_in(span) { result.contains(@said(term)) }

  var parts = List<Text>(), at = @positions[span.start]
  terms = @terms_in(span)
  for done, term in terms {
    invariant every earlier in terms[..done] { parts.has(@said(earlier)) }

    parts.push(@marks_between(at, term.start, names_spaces))
    parts.push(@said(term))
    at = term.end
  }

  parts.push(@marks_between(at, @positions[span.end], names_spaces))
  parts.retain(part => not part.is_empty())
  proof join_contains_each(parts, " ")
  parts.join(" ")
}

pub fn Wording.said(self, term: Term) -> Text { audible(@chars[term.start..term.end]) }

// Says whether a span has no number, and no mark that would have to be named.
pub fn Wording.is_just_words(self, span: Span) -> Bool {
  not @terms_in(span).any(term => term.is_number)
    and @dictate(span) == text_of(@chars_in(span)).trim()
}

// Says whether a span has `mark` inside a number, where it isn't named.
pub fn Wording.has_in_number(self, span: Span, mark: Char) -> Bool {
  @terms_in(span).any(term => term.is_number and @chars[term.start..term.end].has(mark))
}

fn Wording.marks_between(self, start: Size, end: Size, names_spaces: Bool) -> Text {
  var marks = List<Char>()
  for at in start..end {
    if names_spaces or not @is_ordinary_space(at) { marks.push(@chars[at]) }
  }

  named(marks)
}

// A space isn't ordinary if it's doubled, or parts a mark from the word that it belongs to.
fn Wording.is_ordinary_space(self, at: Size) -> Bool {
  @chars[at] == ' '
    and @chars.get(at - 1) is not some(' ' | '(' | '[' | '“' | '—')
    and @chars.get(at + 1) is not some(' ' | ')' | ']' | '”' | '—' | ',' | ';' | ':' | '?' | '!')
    and (@chars.get(at + 1) != '.' or @chars.get(at + 2) is some('0'..='9'))
}

// A landmark has to be short to be any help, so it's a few terms within a few characters.
const landmark_terms = 3
const landmark_reach = 60

// Says where a span is by the words beside it, if there are any.
pub fn Wording.landmark(self, span: Span) -> Text? {
  earlier = @terms[..@count_terms_before(span.start)].last_items(landmark_terms)
    .filter(term => @positions[span.start] - term.start <= landmark_reach)
  if not earlier.is_empty() { return "After “{text_of(@phrase(earlier))}”" }

  later = @terms[@count_terms_before(span.end)..].first_items(landmark_terms)
    .filter(term => term.end - @positions[span.end] <= landmark_reach)
  if later.is_empty() { none } else { "Before “{text_of(@phrase(later))}”" }
}
