// Checks that words which only came or only went aren't said to have become something.

import ./listener { heard_of }

test "words on both sides of a kept space are just deleted, or just inserted" {
  expect heard_of(
    `Seller{-Ann: also} {-Ann:shall}{+Bob:may} pay. Buyer{+Ann: also} {+Ann:now }ships.`
  )
    == [
      "2 changes. The sentence now reads: Seller may pay.",
      "After “Seller”, Ann deleted “also shall”.",
      "After “Seller”, Bob inserted “may”.",
      "1 change. The sentence now reads: Buyer also now ships.",
      "After “Buyer”, Ann inserted “also now”.",
    ]
}
