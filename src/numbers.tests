import random
import ./redline { text_of }

fn numbers_in(text: Str) -> List<Text> {
  chars = text.char_list()
  find_terms(chars).filter(term => term.is_number).map(term => text_of(chars[term.start..term.end]))
}

test "a number in digits is whole, with its signs and units" {
  number = each(
    "$1,500.00",
    "-5",
    "−$.50",
    "3.5%",
    "5 %",
    "500 €",
    "$ 500",
    "(1,200)",
    "$(1,200)",
    "(5)%",
    "($1,200)/year",
    "five(5%)",
    "1 000 000",
    "1\u{202f}000",
    "1 1/2",
    "1½",
    "10–20",
    "10—20",
    "1 / 2",
    "10:30",
    "2027-01-08",
    "§ 12(b)(6)",
    "21st",
    "65+",
    "٣٠",
  )
  expect numbers_in("It is {number}, we say.") == [number]
  expect numbers_in("{number}.") == [number]
}

test "every kind of sign and unit belongs to its number" {
  for sign in "-−–‑+±.#<>≤≥~".chars { expect numbers_in("of {sign}5 or") == ["{sign}5"] }
  for unit in "%‰°§¶$€£¥₹".chars {
    for number in ["{unit}5", "{unit} 5", "5{unit}", "5 {unit}"] {
      expect numbers_in("of {number} or") == [number]
    }
  }
}

test "punctuation that a space parts from a number isn't its sign" {
  expect numbers_in("{each("Term - ", "Term – ", "It ends. ", "<name> ", "C++ ")}5 years") == ["5"]
}

test "a number in words is whole" {
  number = each(
    "twenty-five",
    "Two Hundred and Fifty Thousand",
    "one thousand, five hundred",
    "$1.5 million",
    "two and a half",
    "three point five per cent",
    "thirty (30)",
    "Five Hundred and 50/100 Dollars ($500.50)",
    "minus four",
  )
  expect numbers_in("It is {number}, we say.") == [number]
}

test "numbers that only stand near each other stay apart" {
  expect numbers_in("3{each(" and ", ", ", " or ", " of ", " a ", "\t", "\n", ". ")}4")
    == ["3", "4"]
}

test "a number has both of the square brackets around any part of it" {
  number = each(
    "$[5]",
    "[$5] million",
    "$[ 5 ]",
    "[ 5 ]%",
    "[[$]5] million",
    "[thirty] ([30])",
    "[T]en percent",
    "[five][six] million",
  )
  expect numbers_in("It is {number}, we say.") == [number]
  expect numbers_in("[{number}]") == [number]
}

test "a bracket whose partner is outside the number doesn't cut it" {
  expect numbers_in("[at least $5] million") == ["$5] million"]
  expect numbers_in("$[5 or so") == ["$[5"]
}

// No claim says so, but `Wording` searches the terms and slices the text between them.
test "terms are in order and never overlap, whatever symbols stand between them" {
  scraps =
    " | | |(|(|)|)|[|]|$|%|-|+|<|.|—|5|5|M|half|of|and|million|pay|US|US dollars|+/-|>=".split('|')
      .list()
  var rng = random.new(1)
  for _ in 0..30_000 {
    text = List.filled_by(rng.below(16), _ => scraps[rng.below(scraps.size)]).join("")
    expect find_terms(text.char_list()).flat_map(term => [term.start, term.end]).is_sorted()
  }
}
