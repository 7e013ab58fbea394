import random
import ./markup { cells_of }
import ./numbers { find_terms }
import ./redline { text_of }

// Each sentence has both its inserted and its deleted text.
fn sentences_in(markup: Str, is_flushed: Bool = true) -> List<Text> {
  var splitter = Splitter.new(), sentences = List<Sentence>()
  for cell in cells_of(markup) { sentences.append(splitter.push(cell)) }
  if is_flushed { sentences.append(splitter.flush()) }
  sentences.map(sentence => text_of(sentence.map(cell => cell.char)))
}

test "a sentence ends at a stop or a line break" {
  expect sentences_in("Terms\nPay $5. “Why?” Ask us")
    == ["Terms\n", "Pay $5. ", "“Why?” ", "Ask us"]
  expect sentences_in("").is_empty()
}

test "a sentence is given out once the next begins, or its line ends" {
  expect sentences_in("Pay $1.", is_flushed: false).is_empty()
  expect sentences_in("Pay $1. T", is_flushed: false) == ["Pay $1. "]
  expect sentences_in("Pay $1\n", is_flushed: false) == ["Pay $1\n"]
}

test "every kind of line break ends a sentence" {
  for char in "\n\r\u{b}\u{c}\u{85}\u{2028}\u{2029}".chars {
    expect sentences_in("a{char}b") == ["a{char}", "b"]
  }
}

test "abbreviations, citations and clause numbers don't end a sentence" {
  text = each(
    "Mr. J. Smith of Acme Corp. (Seller) agrees.",
    "See Roe v. Wade, 410 U.S. 113.",
    "Under 15 U.S.C. § 78 it is approx. five.",
    "2.1. The Buyer pays.",
  )
  expect sentences_in(text) == [text]
}

test "sentences that an edit joins or splits stay together" {
  expect sentences_in(`We pay{-Ann:. You}{+Ann: and you} ship. End`).size == 2
  expect sentences_in(`We pay{+Ann:.} Seller ships. End`).size == 2
}

test "sentences that are inserted or deleted whole stand alone" {
  sign = each("+", "-")
  expect sentences_in("One. \{{sign}Ann:Two. Three. }Four.")
    == ["One. ", "Two. ", "Three. ", "Four."]
  expect sentences_in("One.\{{sign}Ann: Two.} Three.") == ["One.", " Two. ", "Three."]
  expect sentences_in("Title\{{sign}Ann:\nOne. Two.}\n") == ["Title", "\nOne. ", "Two.\n"]
}

test "a sentence stays with the one that it replaces" {
  expect sentences_in(`{-Ann:Old. }{+Ann:New. }Next.`) == ["Old. New. ", "Next."]
}

test "a sentence that's inserted inside a number doesn't cut the number" {
  expect sentences_in(`Pay 1.{+Ann: Then more. Pay }5 now.`).size == 1
}

// Sentence ends, and the numbers and words that have a stop or a space inside them.
const scraps = "We pay. |Go|Go.|Ten|Million|U.S|1|1.|5|.|.|. | | |\n|$|%|(|)|[|]|?"

fn random_redline(edit rng: random.Rng) -> List<Cell> {
  choices = scraps.split('|').list()
  var cells = List<Cell>()
  for _ in 0..2 + rng.below(5) {
    mark = cells_of(`k{+Ann:i}{-Ann:d}`)[rng.below(3)].mark
    for _ in 0..1 + rng.below(4) {
      for char in choices[rng.below(choices.size)].chars { cells.push(Cell { char, mark }) }
    }
  }

  cells
}

test "cutting a redline into sentences leaves every word and number as it was" {
  var rng = random.new(1)
  for _ in 0..10_000 {
    cells = random_redline(edit rng)
    var splitter = Splitter.new()
    sentences = cells.flat_map(cell => splitter.push(cell)) + splitter.flush()
    for version in Version.all {
      expect sentences.flat_map(sentence => terms_of(sentence, version)) == terms_of(cells, version)
    }
  }
}

fn terms_of(cells: [Cell], version: Version) -> List<Text> {
  chars = reading(cells, version)
  find_terms(chars).map(term => text_of(chars[term.start..term.end]))
}
