// What's heard of the signs of a number that has only an old or only a new form.

import ./listener { heard_of }

test "an inserted number's sign is named" {
  expect heard_of(`The margin is {+Ann:at -5% }in May.`) == [
    "1 change. The sentence now reads: The margin is at -5% in May.",
    "After “The margin is”, Ann inserted “at -5%”. "
      + "Note that “-5%” is written “hyphen 5 percent sign”.",
  ]
}

test "a deleted number's parentheses are named" {
  expect heard_of(`The result{-Ann: of ($5,000)} is final.`) == [
    "1 change. The sentence now reads: The result is final.",
    "After “The result”, Ann deleted “of ($5,000)”. Note that “($5,000)” is written "
      + "“open parenthesis dollar sign 5 comma 000 close parenthesis”.",
  ]
}

test "a loss in a whole sentence is named, and its labels aren't" {
  sentence = "(1) Within thirty (30) days, Buyer books (500) under (a)(2)."
  expect heard_of("\{+Ann:{sentence}}") == [
    "Ann inserted a sentence: {sentence} "
      + "Note that “(500)” is written “open parenthesis 500 close parenthesis”.",
  ]
}
