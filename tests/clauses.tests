// What's heard when whole sentences are replaced.

import ./listener { heard_of }

test "a replaced clause is read a sentence at a time" {
  struck = `{-Ann:Seller pays all taxes. This duty survives closing.}`
  added = `{+Ann:Buyer pays all taxes, fees and duties. This duty ends at closing.}`
  expect heard_of(struck + added) == [
    "Ann deleted a sentence: Seller pays all taxes.",
    "Ann deleted a sentence: This duty survives closing.",
    "Ann inserted a sentence: Buyer pays all taxes, fees and duties.",
    "Ann inserted a sentence: This duty ends at closing.",
  ]
}

test "the new clause may come first, and be someone else's" {
  expect heard_of(`{+Bob:Buyer pays, at once. Buyer ships. }{-Ann:Seller ships. }Title passes.`)
    == [
      "Bob inserted a sentence: Buyer pays, at once.",
      "Bob inserted a sentence: Buyer ships.",
      "Ann deleted a sentence: Seller ships.",
    ]
}

test "each clause keeps its own paragraph break" {
  expect heard_of(
    "Terms\n\{-Ann:Seller pays. Seller ships.\n}\{+Ann:Buyer collects.\n}Title passes."
  )
    == [
      "Ann deleted a sentence: Seller pays.",
      "Ann deleted a paragraph break and a sentence: Seller ships.",
      "Ann inserted a paragraph break and a sentence: Buyer collects.",
    ]
}

test "the clauses may share their last full stop" {
  expect heard_of(`{-Ann:Seller pays. Seller ships}{+Ann:Buyer pays. Buyer ships}. Title passes.`)
    == [
      "Ann deleted a sentence: Seller pays.",
      "Ann deleted a sentence: Seller ships",
      "Ann inserted a sentence: Buyer pays.",
      "Ann inserted a sentence: Buyer ships",
    ]
}

test "one sentence that replaces one is compared with it" {
  expect heard_of(`{-Ann:We pack or ship. }{+Ann:We pack, or ship. }Title passes.`)
    == ["Ann changed “We pack or ship full stop” to “We pack comma or ship full stop”."]
}
