// Finds clauses that were replaced whole. The runs can't say which new sentence answers which old
// one, so each has to stand alone.

import ./redline { Cell, Span }

// Returns the positions that set each sentence of a replaced clause apart. `bounds` says, for each
// position in `cells` and for their end, whether it's between sentences in both versions.
pub fn clause_cuts(cells: [Cell], bounds: [Bool]) -> List<Size> {
  claim every cut in result { is_bound(cells, bounds, cut) }

  var cuts = List<Size>()
  passages = find_passages(cells, bounds)
  for neighbors in passages.split_where(
    passage => not is_whole(cells[passage.start..passage.end])
  ) {
    invariant every cut in cuts { is_bound(cells, bounds, cut) }

    starts = neighbors.map(passage => sentence_starts(cells, bounds, passage))
    if not is_replaced_clause(starts.flat_map(found => found.map(at => cells[at]))) { continue }

    // A passage's first sentence takes any space that was tracked ahead of it.
    for at, passage in neighbors {
      if starts[at].is_empty() { continue }
      cuts.push(passage.start)
      cuts.extend(starts[at][1..])
      cuts.push(passage.end)
    }
  }

  cuts
}

pub spec fn is_bound(cells: [Cell], bounds: [Bool], at: Int) -> Bool {
  at == 0 or at == cells.size or bounds.get(at) == true
}

// A passage goes on until the mark changes between two sentences.
fn find_passages(cells: [Cell], bounds: [Bool]) -> List<Span> {
  claim every passage in result {
    is_bound(cells, bounds, passage.start) and is_bound(cells, bounds, passage.end)
  }

  var passages = List<Span>(), start = 0
  for end in 1..=cells.size {
    if end == cells.size or (bounds[end] and cells[end - 1].mark != cells[end].mark) {
      passages.push(Span { start, end })
      start = end
    }
  }

  passages
}

// Says whether a passage was all inserted or all deleted, apart from spaces within it.
fn is_whole(passage: [Cell]) -> Bool {
  first = passage.first_where(cell => cell.is_edit()) else return false
  passage.all(cell => {
    if cell.is_edit() { cell.is_in(:after) == first.is_in(:after) } else { cell.char.is_space() }
  })
}

fn sentence_starts(cells: [Cell], bounds: [Bool], passage: Span) -> List<Size> {
  claim every start in result { is_bound(cells, bounds, start) }

  var starts = List<Size>()
  for at in passage.start..passage.end {
    if bounds[at] and not cells[at].char.is_space() { starts.push(at) }
  }

  starts
}

// Takes the first cell of each sentence. If old and new take turns, with none left over, then each
// sentence replaces just one, and can be compared with it.
fn is_replaced_clause(firsts: [Cell]) -> Bool {
  turns = firsts.chunks_by(cell => cell.is_in(:after)).size
  is_one_for_one = turns == firsts.size and turns % 2 == 0
  turns > 1 and not is_one_for_one
}
