test "each copy cancels just one other" {
  var tally = Tally.of([5, 6, 5], figure => "{figure}")
  expect ["5", "7", "5", "5", "6"].map(text => tally.cancel(text))
    == [true, false, true, false, true]
}
