// Decides what to say about a sentence.

import unicode
import ./changes { find_changes }
import ./describe { Comparison, credit }
import ./redline { Author, Cell, Span, Version, authors_of, reading, text_of }
import ./words { is_alphanumeric, is_line_break }

// `context` reads the sentence ahead of its changes, and `change` describes one of them.
pub type Kind = context | change

// One thing to say about the cells in `span`.
pub data Line { kind: Kind, span: Span, authors: List<Author>, text: Text }

pub fn announce(cells: [Cell]) -> List<Line> {
  // Every edit is announced, as its author's.
  claim every at in 0..cells.size {
    if cells[at].author() is some(author) {
      any line in result { tells_of(line, at) and line.authors.has(author) }
    }
  }

  // A line credits exactly those who edited what it covers.
  claim every line in result {
    line.authors == authors_of(cells[line.span.start..line.span.end])
  }

  claim result.is_empty() == not cells.any(cell => cell.is_edit())

  if not cells.any(cell => cell.is_edit()) { return [] }

  whole = Span { start: 0, end: cells.size }
  if only_version(cells) is some(version) {
    return [line_about(cells, whole, :change, whole_sentence(cells, version))]
  }

  changes = find_changes(cells)
  comparison = Comparison.new(cells)
  var lines = List<Line>()
  if needs_context(comparison, changes) {
    text = "{changes.size.with_noun("change", "changes")}. The sentence now reads: {aloud(cells, :after)}"
    lines.push(line_about(cells, whole, :context, text))
  }

  lines + describe_each(cells, comparison, changes)
}

spec fn tells_of(line: Line, at: Int) -> Bool {
  line.kind != :context and line.span.start <= at < line.span.end
}

fn line_about(cells: [Cell], span: Span, kind: Kind, take text: Text) -> Line {
  Line { kind, span, authors: authors_of(cells[span.start..span.end]), text }
}

fn describe_each(cells: [Cell], comparison: Comparison, changes: [Span]) -> List<Line> {
  changes.map(change => line_about(cells, change, :change, comparison.describe(change)))
}

// There's no need to read the sentence if its first change has all of its words.
fn needs_context(comparison: Comparison, changes: [Span]) -> Bool {
  comparison.after.terms_in(changes[0]).size < comparison.after.terms.size
}

// If one person inserted or deleted the whole sentence, returns the version that has it.
fn only_version(cells: [Cell]) -> Version? {
  if authors_of(cells).size != 1 { return none }

  first = try cells.first_where(cell => is_alphanumeric(cell.char))
  is_all_one_edit =
    cells.all(cell => if cell.is_edit() { cell.mark == first.mark } else { cell.char.is_space() })
  if not is_all_one_edit { none } else if first.is_in(:after) { :after } else { :before }
}

fn whole_sentence(cells: [Cell], version: Version) -> Text {
  verb = if version == :after { "inserted" } else { "deleted" }
  has_break = cells.any(cell => cell.is_edit() and is_line_break(cell.char))
  what = if has_break { "a paragraph break and a sentence" } else { "a sentence" }
  "{credit(authors_of(cells))} {verb} {what}: {aloud(cells, version)}"
}

fn aloud(cells: [Cell], version: Version) -> Text { unicode.trim(text_of(reading(cells, version))) }
