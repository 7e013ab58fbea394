import ./markup { cells_of }

fn said(markup: Str) -> List<Text> { announce(cells_of(markup)).map(line => line.text) }

test "a sentence with no changes isn't announced" { expect said("Buyer shall pay.").is_empty() }

test "a sentence is read as it now stands, and then its changes are described" {
  expect said("Buyer [-Ann:shall][+Ann:may] pay[+Bob:,] or not. ") == [
    "2 changes. The sentence now reads: Buyer may pay, or not.",
    "After “Buyer”, Ann changed “shall” to “may”.",
    "After “Buyer may pay”, Bob inserted “comma”.",
  ]
}

test "a sentence that came or went whole is read once" {
  expect said("[+Ann:Time is vital.] ") == ["Ann inserted a sentence: Time is vital."]
  expect said("[-Bob:Pay $5.\n]") == ["Bob deleted a paragraph break and a sentence: Pay $5."]
  expect said("[-Ann:Rent][+Ann:Fees]\n") == ["Ann changed “Rent” to “Fees”."]
}

test "a word in someone else's new sentence is credited to its own author" {
  expect said("[+Ann:It is ][+Bob:not ][+Ann:due]") == [
    "3 changes. The sentence now reads: It is not due",
    "Before “not due”, Ann inserted “It is”.",
    "After “It is”, Bob inserted “not”.",
    "After “It is not”, Ann inserted “due”.",
  ]
}

test "a change with no words near it is announced" {
  expect said("[+Ann:\n]\n") == ["Ann inserted “paragraph break”."]
}
