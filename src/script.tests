import ./markup { cells_of }

fn said(markup: Str) -> List<Text> { announce(cells_of(markup)).map(line => line.text) }

test "a sentence with no changes isn't announced" { expect said("Buyer shall pay.").is_empty() }

test "a sentence is read as it now stands, and then its changes are described" {
  expect said(`Buyer {-Ann:shall}{+Ann:may} pay{+Bob:,} or not. `) == [
    "2 changes. The sentence now reads: Buyer may pay, or not.",
    "After “Buyer”, Ann changed “shall” to “may”.",
    "After “Buyer may pay”, Bob inserted “comma”.",
  ]
}

test "a sentence that came or went whole is read once" {
  expect said(`{+Ann:Time is vital.} `) == ["Ann inserted a sentence: Time is vital."]
  expect said("\{-Bob:Pay $5.\n}") == ["Bob deleted a paragraph break and a sentence: Pay $5."]
  expect said("\{-Ann:Rent}\{+Ann:Fees}\n") == ["Ann changed “Rent” to “Fees”."]
}

test "a word in someone else's new sentence is credited to its own author" {
  expect said(`{+Ann:It is }{+Bob:not }{+Ann:due}`) == [
    "3 changes. The sentence now reads: It is not due",
    "Before “not due”, Ann inserted “It is”.",
    "After “It is”, Bob inserted “not”.",
    "After “It is not”, Ann inserted “due”.",
  ]
}

test "a change with no words near it is announced" {
  expect said("\{+Ann:\n}\n") == ["Ann inserted “paragraph break”."]
}

const reworded =
  `{-Ann:Buyer}{+Ann:Tenant} {+Ann:also }must pay {-Ann:all }rent to the Less{-Ann:ee}{+Ann:or}`

test "a heavily reworded sentence is read before and after" {
  expect said("{reworded}.") == [
    "Ann reworded a sentence. It used to read: Buyer must pay all rent to the Lessee.",
    "It now reads: Tenant also must pay rent to the Lessor.",
  ]
}

test "numbers and silent changes are still described after the two readings" {
  expect said("{reworded} now\{+Ann:,} plus \{-Ann:1}\{+Ann:2}5% for \{-Ann:t}\{+Ann:T}ax.")[2..]
    == [
      "After “the Lessor now”, Ann inserted “comma”.",
      "After “Lessor now, plus”, Ann changed “15%” to “25%”.",
      "After “plus 25% for”, Ann changed “tax” to “Tax”. Note that “tax” is now “capitalized Tax”.",
    ]
}

test "changes are described if a second person made one, or the sentence is long" {
  ending = each(` {+Bob:weekly}.`, " and so on".repeat(6))
  expect announce(cells_of("{reworded}{ending}")).all(line => line.kind is :context | :change)
}

fn recalled(markup: Str) -> List<Text> {
  announce(cells_of(markup), tense: :past).map(line => line.text)
}

test "a sentence that changed again later isn't said to read that way now" {
  expect recalled(`Buyer {-Ann:shall}{+Ann:may} pay.`)
    == ["After “Buyer”, Ann changed “shall” to “may”."]
  expect recalled("{reworded} for \{-Ann:t}\{+Ann:T}ax.") == [
    "Ann reworded a sentence. It used to read: Buyer must pay all rent to the Lessee for tax.",
    "It then read: Tenant also must pay rent to the Lessor for Tax.",
    "After “the Lessor for”, Ann changed “tax” to “Tax”. Note that “tax” became “capitalized Tax”.",
  ]
}

test "the document's own words keep their tense" {
  expect recalled(`{+Ann:It now reads: “a” is now “b”.}`)
    == ["Ann inserted a sentence: It now reads: “a” is now “b”."]
}

fn said_of_annie(markup: Str) -> Text {
  announce(cells_of(markup), names: Names { chosen: Map.of_pairs([("Ann", "Annie")]) })[0].text
}

test "a chosen name is said wherever its author is, but not in the document's own words" {
  expect said_of_annie(`{-Ann:Ann}{+Ann:Bob}`) == "Annie changed “Ann” to “Bob”."
  expect said_of_annie(`{+Ann:Ann pays.}`) == "Annie inserted a sentence: Ann pays."
  expect said_of_annie(reworded).starts_with("Annie reworded a sentence.")
  expect said_of_annie(`{-Ann:1}{+Bob:2}0`)
    == "Annie and Bob changed “10” to “20”. Within that, Annie deleted “1” and Bob inserted “2”."
}
