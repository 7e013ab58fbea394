import ./redline { text_of }

fn revision(round: Round, start: Int, text: Str) -> Revision {
  cells =
    List.filled_by(text.size, at => Cell { char: Char(text[at]), mark: :kept, offset: start + at })
  Revision { round, cells, notes: [] }
}

fn Histories.completed(edit self, take revisions: List<Revision>, settled: Int) -> List<Text> {
  @add(revisions, settled)
    .map(history => history.map(found => text_of(found.cells.map(cell => cell.char))).join("|"))
}

test "overlaps chain, and the newest round comes first" {
  var histories = Histories.new()
  chain = [revision(1, 0, "ab"), revision(1, 2, "cd"), revision(2, 1, "bc"), revision(3, 3, "de")]
  expect histories.completed([revision(4, 5, "f")] + each(chain, chain.reversed()), 6)
    == ["de|bc|ab|cd", "f"]
}

test "spaces and breaks at the ends aren't an overlap" {
  var histories = Histories.new()
  expect histories.completed([revision(1, 0, "a \n"), revision(2, 1, " \nb")], 4)
    == ["a \n", " \nb"]
}

test "a sentence of nothing but breaks is at its first" {
  var histories = Histories.new()
  revisions = [revision(1, 0, "\n\n"), revision(2, 0, "\n\n"), revision(3, 1, "\na")]
  expect histories.completed(revisions, 3) == ["\n\n|\n\n", "\na"]
}

test "a history waits until nothing can overlap it or come ahead of it" {
  var histories = Histories.new()
  expect histories.completed([revision(2, 2, "cd")], 0).is_empty()
  expect histories.completed([revision(1, 0, "ab")], 3) == ["ab"]
  expect histories.completed([revision(1, 3, "de")], 5) == ["cd|de"]
}
