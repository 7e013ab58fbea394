// What's heard when a sentence is deleted, and one that sounds the same is inserted.

import ./listener { heard_of }

test "a comma that's added to a pasted clause is noted" {
  struck = `{-Ann:Seller pays for packing or shipping. Title passes.}`
  added = `{+Ann:Seller pays for packing, or shipping. Title passes.}`
  expect heard_of(struck + added) == [
    "Ann deleted a sentence: Seller pays for packing or shipping.",
    "Ann deleted a sentence: Title passes.",
    "Ann inserted a sentence: Seller pays for packing, or shipping. "
      + "Note that the deleted sentence has “packing or”, "
      + "and the inserted one has “packing comma or”.",
    "Ann inserted a sentence: Title passes.",
  ]
}

test "the note comes with the later sentence, and names nobody" {
  expect heard_of("\{+Bob:Seller provides the Services.}\n\{-Ann:Seller provides the services.}")
    == [
      "Bob inserted a sentence: Seller provides the Services.",
      "Ann deleted a sentence: Seller provides the services. "
        + "Note that the deleted sentence has “services”, "
        + "and the inserted one has “capitalized Services”.",
    ]
}

test "a number is noted whole, and a shared full stop belongs to both passages" {
  expect heard_of(`{-Ann:Pay $1.500 now. We ship}{+Ann:We ship. Pay $1,500 now}.`) == [
    "Ann deleted a sentence: Pay $1.500 now.",
    "Ann deleted a sentence: We ship",
    "Ann inserted a sentence: We ship.",
    "Ann inserted a sentence: Pay $1,500 now "
      + "Note that the deleted sentence has “$1.500, written dollar sign 1 full stop 500”, "
      + "and the inserted one has “$1,500, written dollar sign 1 comma 500”.",
  ]
}

test "sentences with a kept word between them aren't compared" {
  expect heard_of(`{-Ann:Buyer may resign. }Title passes.{+Bob: Buyer may re-sign.}`)
    == ["Ann deleted a sentence: Buyer may resign.", "Bob inserted a sentence: Buyer may re-sign."]
}
