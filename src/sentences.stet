// Cuts a stream of cells into sentences. A cut has to be between sentences both before and after
// the changes. When in doubt there's no cut, which only makes an announcement longer.

import unicode
import ./changes { cuts_between_terms }
import ./clauses { clause_cuts }
import ./edges { is_clause_edge }
import ./numbers { is_numeral }
import ./redline {
  Cell, Version, authors_of, char_at_position, position_in, reading, shared_cuts, version_text,
}
import ./words { is_alphanumeric, is_inside_word, is_line_break, lowered }

pub type Sentence = List<Cell>

// `before` and `after` are the two readings of `held`, which is the text that may yet go on.
pub type Splitter {
  pub readonly held: List<Cell> = [],
  before: List<Char> = [],
  after: List<Char> = [],
}
  claim @before == version_text(@held, :before) and @after == version_text(@held, :after)

pub fn Splitter.new() -> Splitter { Splitter {} }

// Takes the next cell, and returns any sentences that are now known to be complete.
pub fn Splitter.push(edit self, cell: Cell) -> List<Sentence> {
  claim joined(result) + @held == old @held + [cell]

  // What's given out ends with a space in both versions, so no later cell can add to its last word.
  claim are_cut_cleanly(result, joined(result))
  claim result.is_empty()
    or (ends_with_space(joined(result), :before) and ends_with_space(joined(result), :after))

  if not cell.is_edit() and is_line_break(cell.char) {
    @hold(cell)
    return @flush()
  }

  is_first = not cell.is_edit()
    and starts_sentence(@before, cell.char)
    and starts_sentence(@after, cell.char)
  complete = if is_first { @flush() } else { List<Sentence>() }
  @hold(cell)
  complete
}

spec fn ends_with_space(cells: [Cell], version: Version) -> Bool {
  version_text(cells, version).last() is some(char) and char.is_space()
}

fn Splitter.hold(edit self, cell: Cell) {
  @held.push(cell)
  if cell.is_in(:before) { @before.push(cell.char) }
  if cell.is_in(:after) { @after.push(cell.char) }
}

// Returns all that's held. That's several sentences if whole ones were inserted or deleted.
pub fn Splitter.flush(edit self) -> List<Sentence> {
  claim joined(result) == old @held and @held.is_empty()
  claim are_cut_cleanly(result, old @held)

  @before.clear()
  @after.clear()
  split(replace(edit @held, []))
}

pub spec fn joined(sentences: [Sentence]) -> [Cell] { sentences.flat_map(sentence => sentence) }

// Says whether each of the sentences, which make up the start of `cells`, ends with a clean cut.
spec fn are_cut_cleanly(sentences: [Sentence], cells: [Cell]) -> Bool {
  every count in 1..=sentences.size { is_clean_cut(cells, joined(sentences[..count]).size) }
}

spec fn is_clean_cut(cells: [Cell], at: Int) -> Bool {
  0 <= at <= cells.size
    and is_at_gap(version_text(cells, :before), position_in(cells, at, :before))
    and is_at_gap(version_text(cells, :after), position_in(cells, at, :after))
}

// A gap is a space or an end of the text. One full stop may stand between a cut and its gap.
spec fn is_at_gap(chars: [Char], at: Int) -> Bool {
  touches_gap(chars, at) or (chars.get(at) == '.' and touches_gap(chars, at + 1))
}

spec fn touches_gap(chars: [Char], at: Int) -> Bool {
  at <= 0 or at >= chars.size or chars[at - 1].is_space() or chars[at].is_space()
}

pub proof fn no_gap_is_inside_a_word(chars: [Char], at: Int) {
  claim not (is_at_gap(chars, at) and is_inside_word(chars, at))
}

fn split(cells: [Cell]) -> List<Sentence> {
  claim joined(result) == cells
  claim are_cut_cleanly(result, cells)

  cuts = find_cuts(cells)
  var sentences = List<Sentence>(), start = 0
  for at in 1..cells.size {
    invariant 0 <= start <= at and start <= cells.size and joined(sentences) == cells[..start]
    invariant are_cut_cleanly(sentences, cells)

    if cuts[at] {
      sentences.push(copy cells[start..at])
      start = at
    }
  }

  if start < cells.size { sentences.push(copy cells[start..]) }
  sentences
}

// Says, for each position in `cells` and for their end, whether to cut there.
fn find_cuts(cells: [Cell]) -> List<Bool> {
  claim every at, is_cut in result {
    if is_cut { is_clean_cut(cells, at) }
  }

  before = cuts_between_sentences(reading(cells, :before))
  after = cuts_between_sentences(reading(cells, :after))
  allowed = shared_cuts(cells, before, after)

  var cuts = List.filled(cells.size + 1, false)
  for at in 1..cells.size {
    invariant cuts.size == cells.size + 1
    invariant every other, is_cut in cuts {
      if is_cut { is_clean_cut(cells, other) }
    }

    if cut_before(cells, at) is some(cut)
        and allowed[cut]
        and not is_replacement(cells[cut - 1], cells[cut]) {
      cuts[cut] = true
    }
  }

  // Most text replaces nothing, and needs no second look.
  if cells.all(cell => cell.is_in(:before)) or cells.all(cell => cell.is_in(:after)) { return cuts }

  bounds = shared_cuts(
    cells,
    with_kept_stops(cells, :before, with_clause_edges(cells, :before, before)),
    with_kept_stops(cells, :after, with_clause_edges(cells, :after, after)),
  )

  for cut in clause_cuts(cells, bounds) { cuts[cut] = true }

  cuts
}

// Says, for each position in one version's text and for its end, whether it's between sentences.
pub fn sentence_cuts(cells: [Cell], version: Version) -> List<Bool> {
  with_clause_edges(cells, version, cuts_between_sentences(reading(cells, version)))
}

// Lets one version's sentences also end at the edge of a tracked clause, unless a number runs
// across it, as in "1.5 Million".
fn with_clause_edges(cells: [Cell], version: Version, take cuts: List<Bool>) -> List<Bool> {
  claim result.size == old cuts.size
  claim every other, is_cut in result {
    if is_cut {
      old cuts[other] or touches_gap(version_text(cells, version), other)
    }
  }

  chars = reading(cells, version)
  gaps = clause_gaps(cells.filter(cell => cell.is_in(version)), chars)
  if gaps.is_empty() { return cuts }

  is_between_terms = cuts_between_terms(cells, version)
  for at in gaps {
    if is_between_terms[at] { cuts[at] = true }
  }

  cuts
}

// Returns each position in the spaces at a clause's edge. `chars` is the text of `cells`.
fn clause_gaps(cells: [Cell], chars: [Char]) -> List<Size> {
  claim every gap in result { touches_gap(chars, gap) }

  var gaps = List<Size>(), start = 0
  for at, char in chars {
    invariant 0 <= start <= at and every other in start..at { chars[other].is_space() }

    if char.is_space() { continue }
    if start < at and is_clause_edge(cells, chars, at) {
      for gap in start..=at { gaps.push(gap) }
    }

    start = at + 1
  }

  gaps
}

// Lets one version's sentences also end just short of a kept full stop, since an old clause and a
// new one may share their last.
fn with_kept_stops(cells: [Cell], version: Version, take cuts: List<Bool>) -> List<Bool> {
  spec chars = version_text(cells, version)

  claim result.size == old cuts.size
  claim every other, is_cut in result {
    if is_cut {
      old cuts[other] or (chars.get(other) == '.' and (old cuts).get(other + 1) == true)
    }
  }

  var at = 0
  for done, cell in cells {
    invariant at == position_in(cells, done, version) and cuts.size == old cuts.size
    invariant every other, is_cut in cuts {
      if is_cut {
        old cuts[other]
          or (other <= at and chars.get(other) == '.' and (old cuts).get(other + 1) == true)
      }
    }

    proof char_at_position(cells, done, version)
    if cell.char == '.' and not cell.is_edit() and cuts[at + 1] { cuts[at] = true }
    if cell.is_in(version) { at += 1 }
  }

  cuts
}

// Returns where to cut if a sentence starts at `at`, which has to follow some text and a space.
// A sentence that was inserted or deleted takes the space that was tracked along with it.
fn cut_before(cells: [Cell], at: Size) -> Size? {
  first = cells[at]
  if first.char.is_space() or not cells[at - 1].char.is_space() { return none }

  last = try cells[..at].find_last_where(cell => not cell.char.is_space())
  var cut = at
  if first.is_edit() and cells[last].mark != first.mark {
    while cells[cut - 1].mark == first.mark { cut -= 1 }
  }

  cut
}

// Text stays with what it replaces, so that the two can be compared, unless it's a whole clause.
pub fn is_replacement(left: Cell, right: Cell) -> Bool {
  left.is_edit() and right.is_edit() and left.is_in(:after) != right.is_in(:after)
}

// Says, for each position in `chars` and for their end, whether it's between sentences.
fn cuts_between_sentences(chars: [Char]) -> List<Bool> {
  claim every at, is_cut in result {
    if is_cut { touches_gap(chars, at) }
  }

  var cuts = List<Bool>()
  for at, char in chars {
    invariant cuts.size <= at and every other in cuts.size..at { chars[other].is_space() }

    if char.is_space() { continue }

    // The spaces before a character share its answer.
    cuts.grow_to(at + 1, cuts.is_empty() or starts_sentence(chars[..at], char))
  }

  cuts.grow_to(chars.size + 1, true)
  cuts
}

fn starts_sentence(earlier: [Char], next: Char) -> Bool {
  claim if result { earlier.last() is some(char) and char.is_space() }

  if next.is_space() { return false }

  end = (earlier.find_last_where(char => not char.is_space()) else return false) + 1
  if earlier[end..].any(is_line_break) { return true }
  if end == earlier.size or unicode.is_lower(next) or is_numeral(next) { return false }

  start = earlier[..end].find_last_where(char => char.is_space()).map(space => space + 1) else 0
  ends_sentence(earlier[start..end], is_first: start == 0)
}

const abbreviations = """
  mr mrs ms messrs dr prof hon esq jr sr st inc corp co ltd bros no nos art sec para cl ch ex sch
  vs cf al cir ct app supp fed civ crim stat reg rev
  """

// `word` has its punctuation, as in `paid.")`. A number that comes first is a clause's label.
pub fn ends_sentence(word: [Char], is_first: Bool) -> Bool {
  stop = word.find_last_where(char => char is not '"' | '\'' | '”' | '’' | ')' | ']' | '»')
    else return false
  if word[stop] != '.' { return word[stop] is '!' | '?' }

  stem = word[(word[..stop].find_where(is_alphanumeric) else return false)..stop]
  if stem.any(is_numeral) { return not is_first }

  is_initials = stem.size == 1 or stem.has('.')
  not is_initials and not abbreviations.words().has(lowered(stem))
}

// If one person inserted or deleted the whole sentence, returns the version that has it.
pub fn only_version(cells: [Cell]) -> Version? {
  claim if result is some(version) {
    every cell in cells { cell.is_in(version) }
  }

  if authors_of(cells).size != 1 { return none }

  first = try cells.first_where(cell => is_alphanumeric(cell.char))
  is_all_one_edit =
    cells.all(cell => if cell.is_edit() { cell.mark == first.mark } else { cell.char.is_space() })
  if not is_all_one_edit { none } else if first.is_in(:after) { :after } else { :before }
}
