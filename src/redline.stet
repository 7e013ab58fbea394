// A redline is a document with its tracked changes showing. It's held as one cell for each
// character, so nothing that reads it can depend on how the text was cut into runs.

// The cells of a run share one copy of their author's name.
pub type Author = Frozen<Text>

pub type Mark = kept | inserted(Author) | deleted(Author)

// `offset` counts bytes from the start of all that was pushed, which a redline may not all have.
pub data Cell { char: Char, mark: Mark, offset: Int = 0 }

// The document with every change rejected, or with every change accepted.
pub type Version = before | after

// The positions from `start` up to, but not including, `end`.
pub data Span { start: Size, end: Size }

pub fn Span.size(self) -> Int { @end - @start }

pub fn Span.contains(self, other: Span) -> Bool { @start <= other.start and other.end <= @end }

pub fn Cell.is_edit(self) -> Bool { @mark is not :kept }

pub fn Cell.is_kept(self, char: Char) -> Bool { @char == char and not @is_edit() }

pub fn Cell.end(self) -> Int { @offset + @char.utf8_size() }

pub fn Cell.author(self) -> Author? {
  match @mark {
    :kept => none
    :inserted(author) | :deleted(author) => author
  }
}

pub fn Cell.is_in(self, version: Version) -> Bool {
  match @mark {
    :kept => true
    :inserted(_) => version == :after
    :deleted(_) => version == :before
  }
}

// Says whether a version has none of these cells, apart from spaces that nobody edited.
pub fn is_absent_from(cells: [Cell], version: Version) -> Bool {
  cells.all(cell => not cell.is_in(version) or (not cell.is_edit() and cell.char.is_space()))
}

pub spec fn have_rising_offsets(cells: [Cell]) -> Bool {
  every later in 0..cells.size {
    every earlier in 0..later { cells[earlier].offset <= cells[later].offset }
  }
}

pub fn reading(cells: [Cell], version: Version) -> List<Char> {
  claim result.size == position_in(cells, cells.size, version)
  claim result == version_text(cells, version)

  var chars = List<Char>()
  chars.reserve(cells.size)
  for cell in cells {
    if cell.is_in(version) { chars.push(cell.char) }
  }

  chars
}

pub spec fn version_text(cells: [Cell], version: Version) -> [Char] {
  cells.filter(cell => cell.is_in(version)).map(cell => cell.char)
}

// Where a position in the redline falls in one version's text.
pub spec fn position_in(cells: [Cell], at: Int, version: Version) -> Int {
  cells[..at].count(cell => cell.is_in(version))
}

pub proof fn char_at_position(cells: [Cell], at: Int, version: Version) {
  require 0 <= at < cells.size

  claim if cells[at].is_in(version) {
    version_text(cells, version).get(position_in(cells, at, version)) == cells[at].char
  }

  prove cells == cells[..at] + [cells[at]] + cells[at + 1..]
  prove version_text(cells, version)
    == version_text(cells[..at], version)
      + version_text([cells[at]], version)
      + version_text(cells[at + 1..], version)
}

pub fn text_of(chars: [Char]) -> Text {
  claim result.char_list() == chars

  var text = ""
  text.reserve(chars.size)
  for char in chars { text.push_char(char) }
  text
}

// Returns everyone who edited these cells, in the order of their first edits.
pub fn authors_of(cells: [Cell]) -> List<Author> {
  claim every cell in cells {
    if cell.author() is some(author) { result.has(author) }
  }

  claim every author in result { cells.any(cell => cell.author() == author) }

  var authors = List<Author>()
  for cell in cells {
    if cell.author() is some(author) { authors.push_unique(author) }
  }

  authors
}

// Says, for each position in `cells` and for their end, whether both versions may be cut there.
// `before` and `after` say the same of each version's own characters.
pub fn shared_cuts(cells: [Cell], before: [Bool], after: [Bool]) -> List<Bool> {
  claim result.size == cells.size + 1
  claim every at in 0..result.size {
    result[at]
      == (before[position_in(cells, at, :before)] and after[position_in(cells, at, :after)])
  }

  var cuts: List<Bool> = [before[0] and after[0]]
  var in_before = 0, in_after = 0
  for done, cell in cells {
    invariant cuts.size == done + 1
    invariant in_before == position_in(cells, done, :before)
    invariant in_after == position_in(cells, done, :after)
    invariant every at in 0..cuts.size {
      cuts[at]
        == (before[position_in(cells, at, :before)] and after[position_in(cells, at, :after)])
    }

    if cell.is_in(:before) { in_before += 1 }
    if cell.is_in(:after) { in_after += 1 }
    cuts.push(before[in_before] and after[in_after])
  }

  cuts
}
