// Checks which old numbers are said to have become which new ones, in text that was typed again.

import ./listener { heard_of }

test "a number isn't said to have become one that was only inserted beside it" {
  first = `The {-Ann:rate is -1%}{+Ann:cap is 5% and the rate is 1%}.`
  second = `Pay {-Ann:$500}{+Ann:under clause (2) the sum of $600}.`
  expect heard_of("{first} {second}") == [
    "1 change. The sentence now reads: The cap is 5% and the rate is 1%.",
    "After “The”, Ann changed “rate is -1%” to “cap is 5% and the rate is 1%”. "
      + "Note that “hyphen 1 percent sign” is now “1 percent sign”.",
    "1 change. The sentence now reads: Pay under clause (2) the sum of $600.",
    "After “Pay”, Ann changed “$500” to “under clause (2) the sum of $600”.",
  ]
}
