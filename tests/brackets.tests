// What's heard when a number has square brackets in it or around it.

import ./listener { heard_of }

test "brackets around a part of a number don't cut it" {
  expect heard_of(`The cap is $[{-Ann:5}{+Ann:6}] million.`) == [
    "1 change. The sentence now reads: The cap is $[6] million.",
    "After “The cap is”, Ann changed “$[5] million” to “$[6] million”.",
  ]
}

test "brackets around all of a number stay beside it" {
  expect heard_of(`Interest is [{-Ann:5}{+Ann:6}]% on [${-Ann:1}{+Ann:2},000].`) == [
    "2 changes. The sentence now reads: Interest is [6]% on [$2,000].",
    "After “Interest is”, Ann changed “[5]%” to “[6]%”.",
    "After “is [6]% on”, Ann changed “$1,000” to “$2,000”.",
  ]
}

test "brackets that leave a number are named" {
  expect heard_of(`The cap is ${-Bob:[}5{-Bob:]} million.`) == [
    "1 change. The sentence now reads: The cap is $5 million.",
    "After “The cap is”, Bob changed “$[5] million” to “$5 million”. "
      + "Note that “dollar sign open bracket 5 close bracket blank space million” "
      + "is now “dollar sign 5 blank space million”.",
  ]
}

test "brackets that come or go are named even if the figure changes too" {
  expect heard_of(`${-Ann:[5]}{+Ann:6} million`) == [
    "Ann changed “$[5] million” to “$6 million”. Note that this removes “open bracket close bracket”.",
  ]
  expect heard_of(`{-Ann:5% net}{+Ann:[6]% gross}`)
    == ["Ann changed “5% net” to “[6]% gross”. Note that this adds “open bracket close bracket”."]
}

test "brackets are named if one person deletes a number and another retypes it without them" {
  expect heard_of(`Pay {-Ann:$[5]}{+Bob:$5}`)[1..] == [
    "After “Pay”, Ann deleted “$[5]”. Note that this removes “open bracket close bracket”.",
    "After “Pay”, Bob inserted “$5”.",
  ]
}

test "brackets that stay, or that come with a new number, need no note" {
  expect heard_of(`Pay {-Ann:$[5]}{+Bob:$[6]}`)[1..]
    == ["After “Pay”, Ann deleted “$[5]”.", "After “Pay”, Bob inserted “$[6]”."]
  expect heard_of(`Pay{+Ann: $[5] million}`)[1..] == ["After “Pay”, Ann inserted “$[5] million”."]
}

test "brackets that one number loses and another gains don't cancel out" {
  expect heard_of(`{-Ann:$[5] to $6}{+Ann:$7 to $[8]}`) == [
    "Ann changed “$[5] to $6” to “$7 to $[8]”. "
      + "Note that “dollar sign open bracket 5 close bracket” is now “dollar sign 7”. "
      + "Note that “dollar sign 6” is now “dollar sign open bracket 8 close bracket”.",
  ]
}

test "brackets that leave a number are named, and the long sign that it keeps isn't" {
  expect heard_of(`The tolerance is +/-{-Ann:[5]}{+Ann:6}%.`) == [
    "1 change. The sentence now reads: The tolerance is +/-6%.",
    "After “The tolerance is”, Ann changed “+/-[5]%” to “+/-6%”. "
      + "Note that this removes “open bracket close bracket”.",
  ]
}
