import ./markup { cells_of }

test "a redline reads one way before its changes, and another after" {
  cells = cells_of(`within {-Ann:3}{+Bob:6}0 days`)
  expect text_of(reading(cells, :before)) == "within 30 days"
  expect text_of(reading(cells, :after)) == "within 60 days"
}

test "each author is listed once, in the order of their first edits" {
  authors = authors_of(cells_of(`a{+Bob:b}{-Ann:c}d{-Bob:e}`))
  expect authors.map(author => "{author}") == ["Bob", "Ann"]
  expect authors_of(cells_of("untouched")).is_empty()
}

test "a redline is only cut where both versions allow it" {
  // It was "a b", and is now the one word "ab".
  cuts = shared_cuts(cells_of(`a{-Ann: }b`), [true, true, true, true], [true, false, true])
  expect cuts == [true, false, false, true]
}
