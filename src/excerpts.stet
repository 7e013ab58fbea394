// Cuts a paste into each version's sentences. The redline can only be cut where both versions end
// one, so a paste that begins or ends within a sentence leaves several joined.

import ./redline { Cell, Span, Version, reading, text_of }
import ./sentences { Sentence, is_replacement, only_version, sentence_cuts }
import ./words { is_alphanumeric }

// `span` runs from its first edit to its last, with no kept word between. `room` adds the kept text
// around it, as far as the next edit on each side. `offset` is its place in the document, which
// tells it from the pastes of other sentences.
pub data Paste { span: Span, room: Span, offset: Int }

pub fn Paste.edits(self, cells: [Cell]) -> [Cell] { cells[@span.start..@span.end] }

// One version's sentence, or as much of it as a paste has. `at` is one of its edits, and `paste`
// is none for a sentence that's read whole.
pub data Excerpt { version: Version, text: Text, at: Size, paste: Paste? }

// Returns the sentence, if it's read whole. `later` has the sentences that came with it, which is
// where a shared full stop may be.
pub fn whole_excerpt(sentence: [Cell], later: [Sentence]) -> Excerpt? {
  version = try only_version(sentence)
  var text = text_of(reading(sentence, version))
  if begins_with_kept_stop([], later, version) { text.add(".") }
  Excerpt { version, text, at: try sentence.find_where(cell => cell.is_edit()), paste: none }
}

pub fn is_kept_word(cell: Cell) -> Bool { not cell.is_edit() and is_alphanumeric(cell.char) }

pub fn find_pastes(cells: [Cell]) -> List<Paste> {
  spans = edited_spans(cells)
  List.filled_by(spans.size, at => Paste {
    span: spans[at],
    room: Span {
      start: spans.get(at - 1)?.end else 0,
      end: spans.get(at + 1)?.start else cells.size,
    },
    offset: cells[spans[at].start].offset,
  })
}

fn edited_spans(cells: [Cell]) -> List<Span> {
  var spans = List<Span>(), is_open = false
  for at, cell in cells {
    if cell.is_edit() {
      if not is_open { spans.push(Span { start: at, end: at }) }
      spans[spans.size - 1].end = at + 1
      is_open = true
    } else if is_open and is_kept_word(cell) {
      is_open = false
    }
  }

  spans
}

pub fn is_edit_in(cell: Cell, version: Version) -> Bool { cell.is_edit() and cell.is_in(version) }

// Says whether inserted text stands right against deleted text.
pub fn has_touching_copies(cells: [Cell]) -> Bool {
  for at in 1..cells.size {
    if is_replacement(cells[at - 1], cells[at]) { return true }
  }

  false
}

// Returns one version's excerpts, in order. `cuts` is from `term_cuts`.
pub fn Paste.excerpts(
  self,
  cells: [Cell],
  cuts: [Bool],
  later: [Sentence],
  version: Version,
) -> List<Excerpt> {
  extent = @extent(cells, cuts, version) else return []
  part = cells[extent.start..extent.end]
  is_between_sentences = sentence_cuts(part, version)

  var excerpts = List<Excerpt>(), text = "", position = 0
  var first_edit: Size? = none
  for at, cell in part {
    if not cell.is_in(version) { continue }

    if is_between_sentences[position] and not cell.char.is_space() {
      if first_edit.take() is some(found) {
        excerpts.push(Excerpt { version, text, at: found, paste: self })
      }

      text = ""
    }

    if first_edit is none and cell.is_edit() and not cell.char.is_space() {
      first_edit = extent.start + at
    }

    text.push_char(cell.char)
    position += 1
  }

  if first_edit is some(found) {
    excerpts.push(Excerpt { version, text, at: found, paste: self })
  }

  excerpts.retain(excerpt => excerpt.text.chars.any(is_alphanumeric))

  // Copies that don't touch leave out the kept text, but may share their last full stop.
  if not has_touching_copies(@edits(cells))
      and begins_with_kept_stop(cells[@span.end..], later, version)
      and edit excerpts.last() is some(last) {
    last.text.add(".")
  }

  excerpts
}

// Copies that touch share the kept text around them, which completes their sentences. Otherwise
// that text is beside only one of them, so each is taken by itself, in whole words and numbers.
fn Paste.extent(self, cells: [Cell], cuts: [Bool], version: Version) -> Span? {
  room = cuts[@room.start..=@room.end]
  start = @room.start + try room.find(true)
  end = @room.start + try room.find_last_where(is_cut => is_cut)
  if has_touching_copies(@edits(cells)) { return Span { start, end } }

  first = start + try cells[start..end].find_where(cell => is_edit_in(cell, version))
  last = start + try cells[start..end].find_last_where(cell => is_edit_in(cell, version))
  Span {
    start: start + try cuts[start..=first].find_last_where(is_cut => is_cut),
    end: last + 1 + try cuts[last + 1..=end].find(true),
  }
}

// Looks at `rest`, and then at the `later` sentences. The point of ".5" isn't a full stop.
fn begins_with_kept_stop(rest: [Cell], later: [Sentence], version: Version) -> Bool {
  cells = if rest.any(cell => cell.is_in(version)) {
    rest
  } else {
    (later.first_where(sentence => sentence.any(cell => cell.is_in(version))) else return false)[..]
  }

  at = cells.find_where(cell => cell.is_in(version)) else return false
  next = cells[at + 1..].first_where(cell => cell.is_in(version))
  cells[at].is_kept('.') and (next?.char.is_space() else true)
}
