// Decides what to say about a sentence.

import unicode
import ./changes { covers, find_changes, keeps_words, splits }
import ./describe { Comparison, Tense, credit, listed }
import ./names { Names }
import ./numbers { find_terms }
import ./pasted { PasteNote, text_of_notes }
import ./pronounce { counted }
import ./redline { Author, Cell, Span, Version, authors_of, reading, text_of }
import ./sentences { only_version }
import ./sign_notes { sentence_sign_notes }
import ./tracking { Round }
import ./words { is_line_break }

// `context` reads the sentence ahead of its changes, and `change` describes one of them. `before`
// and `after` are the two readings of a sentence that was reworded.
pub type Kind = context | change | before | after

// One thing to say about the cells in `span`.
pub data Line { kind: Kind, span: Span, authors: List<Author>, text: Text }

// `notes` are in order. Each is said after a sentence that's read whole, or else after its own
// change, if it's needed there.
pub fn announce(
  cells: [Cell],
  notes: [PasteNote] = [],
  tense: Tense = :present,
  names: Names = Names {},
) -> List<Line> {
  // Every edit is announced, as its author's.
  claim every at in 0..cells.size { is_announced(result, cells[at], at) }
  claim every line in result { line.span.start < line.span.end <= cells.size }

  // A line credits exactly those who edited what it covers.
  claim every line in result {
    line.authors == authors_of(cells[line.span.start..line.span.end])
  }

  // Two readings can't say who changed what, so they're only for one person's work.
  claim every line in result {
    if line.kind is :before | :after { line.authors.size == 1 }
  }

  // One reading alone would tell of nothing, so both come first, and each covers the whole
  // sentence.
  claim every line in result {
    if line.kind is :before | :after {
      line.span == Span { start: 0, end: cells.size }
        and result.get(0)?.kind == Kind.before
        and result.get(1)?.kind == Kind.after
    }
  }

  // The authors are said aloud, and not just listed.
  claim every line in result {
    if line.kind is :change | :before { says_names(line.text, line.authors, names) }
  }

  // No line begins or ends inside a word, or inside a number that was found, in either version.
  claim every line in result {
    keeps_words(cells, line.span, reading(cells, :before), :before)
  }

  claim every line in result {
    keeps_words(cells, line.span, reading(cells, :after), :after)
  }

  claim every line in result {
    every term in find_terms(reading(cells, :before)) {
      not splits(cells, line.span, term, :before)
    }
  }

  claim every line in result {
    every term in find_terms(reading(cells, :after)) { not splits(cells, line.span, term, :after) }
  }

  // A line's words are its version of the sentence, or else the description of its own change.
  spec compared = Comparison.new(cells, find_changes(cells), tense, names, notes)

  claim every line in result {
    match (line.kind, only_version(cells)) {
      (:context | :after, _) => line.text.ends_with(aloud(cells, :after))
      (:before, _) => line.text.ends_with(aloud(cells, :before))
      (:change, some(version)) =>
        line.text.ends_with(aloud_with_signs(cells, version) + text_of_notes(notes))
      (:change, none) => line.text == compared.describe(line.span)
    }
  }

  // Only a plain rewording is ever left to the two readings.
  claim every change in find_changes(cells) {
    result.is_empty()
      or only_version(cells) is not none
      or compared.is_plain(change)
      or any line in result { line.kind == :change and line.span == change }
  }

  // Old wording is never read as the sentence that now stands.
  claim every line in result { tense == :present or line.kind != :context }

  claim result.is_empty() == not cells.any(cell => cell.is_edit())

  if not cells.any(cell => cell.is_edit()) { return [] }

  whole = Span { start: 0, end: cells.size }
  if only_version(cells) is some(version) {
    text = whole_sentence(cells, version, names) + text_of_notes(notes)
    return [line_about(cells, whole, :change, text)]
  }

  changes = find_changes(cells)
  comparison = Comparison.new(cells, changes, tense, names, notes)
  if is_reworded(comparison, changes) {
    // Numbers, and whatever can't be heard in the readings, are still described.
    details = changes.filter(change => not comparison.is_plain(change))
    readings = both_readings(cells, tense, names) + describe_each(cells, comparison, details)
    prove every line in readings { line.span == whole or changes.has(line.span) }
    prove every change in details {
      any line in readings { line.kind == :change and line.span == change }
    }

    return readings
  }

  var lines = List<Line>()
  if tense == :present and needs_context(comparison, changes) {
    text = "{changes.size.with_noun("change", "changes")}. The sentence now reads: {aloud(cells, :after)}"
    lines.push(line_about(cells, whole, :context, text))
  }

  descriptions = describe_each(cells, comparison, changes)
  lines + descriptions
}

// Returns the words that come ahead of a sentence's first line.
pub fn opening(round: Round, tense: Tense) -> Text {
  match (tense, round) {
    (:present, 0) => ""
    (:present, _) => "Round {round}. "
    (:past, 0) => "Earlier. "
    (:past, _) => "Earlier, in round {round}. "
  }
}

pub spec fn is_announced(lines: [Line], cell: Cell, at: Int) -> Bool {
  author = cell.author() else return true
  any line in lines {
    can_tell_of(line.kind, cell)
      and line.span.start <= at < line.span.end
      and line.authors.has(author)
  }
}

// An edit is heard in a description, or in the reading of the version that has it.
pub spec fn can_tell_of(kind: Kind, cell: Cell) -> Bool {
  kind == :change or kind == if cell.is_in(:after) { Kind.after } else { Kind.before }
}

spec fn says_names(text: Str, authors: [Author], names: Names) -> Bool {
  every author in authors { text.contains(names.said(author)) }
}

fn line_about(cells: [Cell], span: Span, kind: Kind, take text: Text) -> Line {
  Line { kind, span, authors: authors_of(cells[span.start..span.end]), text }
}

fn describe_each(cells: [Cell], comparison: Comparison, changes: [Span]) -> List<Line> {
  proved require comparison.cells == cells

  claim every at in 0..cells.size {
    if covers(changes, at) { is_announced(result, cells[at], at) }
  }

  claim every line in result { line.kind == :change and changes.has(line.span) }
  claim every change in changes {
    any line in result { line.span == change }
  }

  claim every line in result { line.text == comparison.describe(line.span) }
  claim every line in result { says_names(line.text, line.authors, comparison.names) }
  claim every line in result {
    line.authors == authors_of(cells[line.span.start..line.span.end])
  }

  changes.map(change => line_about(cells, change, :change, comparison.describe(change)))
}

// A list of changes is hard to follow once there are this many, this close together.
const min_rewordings = 3
const max_terms_per_rewording = 8

fn is_reworded(comparison: Comparison, changes: [Span]) -> Bool {
  if authors_of(comparison.cells).size != 1 { return false }

  rewordings = changes.count(change => comparison.is_plain(change))
  terms = max(comparison.before.terms.size, comparison.after.terms.size)
  rewordings >= min_rewordings and terms <= rewordings * max_terms_per_rewording
}

fn both_readings(cells: [Cell], tense: Tense, names: Names) -> List<Line> {
  whole = Span { start: 0, end: cells.size }
  before = "{credit(authors_of(cells), names)} reworded a sentence. It used to read: {aloud(cells, :before)}"
  reads = if tense == :present { "now reads" } else { "then read" }
  after = "It {reads}: {aloud(cells, :after)}"
  [line_about(cells, whole, :before, before), line_about(cells, whole, :after, after)]
}

// There's no need to read the sentence if its first change has all of its words.
fn needs_context(comparison: Comparison, changes: [Span]) -> Bool {
  comparison.after.terms_in(changes[0]).size < comparison.after.terms.size
}

fn whole_sentence(cells: [Cell], version: Version, names: Names) -> Text {
  claim result.ends_with(aloud_with_signs(cells, version))
  claim says_names(result, authors_of(cells), names)

  verb = if version == :after { "inserted" } else { "deleted" }
  layout = cells.filter(cell => cell.is_edit() and (is_line_break(cell.char) or cell.char == '\t'))
  what = listed(counted(layout.map(cell => cell.char)) + ["a sentence"])
  "{credit(authors_of(cells), names)} {verb} {what}: {aloud_with_signs(cells, version)}"
}

fn aloud_with_signs(cells: [Cell], version: Version) -> Text {
  claim result.starts_with(aloud(cells, version))

  aloud(cells, version) + sentence_sign_notes(reading(cells, version))
}

fn aloud(cells: [Cell], version: Version) -> Text { unicode.trim(text_of(reading(cells, version))) }
