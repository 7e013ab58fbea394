// Checks that a number is heard whole in each of the ways that contracts write one.

import ./listener { heard_of }

test "an amount in parentheses keeps its signs and units" {
  expect heard_of(`({-Ann:$5}{+Ann:$6} million)`)
    == ["Ann changed “($5 million)” to “($6 million)”."]
  expect heard_of(`-$({-Ann:5}{+Ann:6}00)`) == ["Ann changed “-$(500)” to “-$(600)”."]
  expect heard_of(`({-Ann:5}{+Ann:6}) %`) == ["Ann changed “(5) %” to “(6) %”."]
}

test "a space doesn't part a number from its sign" {
  expect heard_of(`< {-Ann:5}{+Ann:6}%`) == ["Ann changed “< 5%” to “< 6%”."]
}
