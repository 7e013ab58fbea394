// Makes up short contracts, a word or a number at a time, so a test knows where each one stands
// without asking the library.

import random
import ../spoken { Run }
import ../src/markup { Piece, kept }
import ./redlines { authors, numbers, scrappy_edit }

pub type Filling = word | number | marks

// One place in the text, and what it holds in each version. `start` and `end` count bytes, as an
// utterance's do.
pub data Slot { filling: Filling, was: Text, now: Text, start: Int, end: Int }

pub type Draft { pub pieces: List<Piece> = [], pub slots: List<Slot> = [], rng: random.Rng }

const openers: List<Text> = ["The", "Buyer", "Seller’s", "Each", "Émile"]

const words: List<Text> = "pays pay or and buyer Buyer Lessor Lessee non-exclusive and/or U.S.C fiance\u{301} irrevocable".words()
  .map(word => "{word}")

const gaps: List<Text> = [" ", " ", " ", " ", " ", " ", ", ", "; ", "—", ". "]
const breaks: List<Text> = [" ", " ", "  ", "\n", "\r\n"]

pub fn Draft.new(seed: Int) -> Draft {
  var draft = Draft { rng: random.new(seed) }
  for _ in 0..1 + draft.rng.below(3) {
    if draft.rng.below(3) == 0 { draft.add_replaced_clause() } else { draft.add_sentence(:kept) }
    draft.add_ending(if draft.rng.below(4) == 0 { Run.all[draft.rng.below(3)] } else { :kept })
  }

  // Only one person's work is ever read before and after.
  if draft.rng.below(2) == 0 {
    for edit piece in draft.pieces { piece.author = "Ann" }
  }

  draft
}

// Either passage may be empty. The last full stop is left out, so that the two may share one.
fn Draft.add_replaced_clause(edit self) {
  runs = if @rng.below(2) == 0 { [Run.deleted, :inserted] } else { [Run.inserted, :deleted] }
  for run in runs {
    for at in 0..@rng.below(3) {
      if at > 0 { @add_ending(run) }
      @add_sentence(run)
    }

    if run == runs[0] and @rng.below(2) == 0 { @add_ending(run) }
  }
}

fn Draft.add_sentence(edit self, run: Run) {
  if @rng.below(6) == 0 { @add(:number, numbers, run) } else { @add(:word, openers, run) }
  for _ in 0..@rng.below(12) {
    own_run = if run == :kept and @rng.below(8) == 0 { Run.all[@rng.below(3)] } else { run }
    @add(:marks, gaps, own_run)
    if @rng.below(4) == 0 { @add(:number, numbers, own_run) } else { @add(:word, words, own_run) }
  }
}

fn Draft.add_ending(edit self, run: Run) {
  @add(:marks, ["."], run)
  @add(:marks, breaks, run)
}

// Adds one of the choices. In kept text it's often changed to another, in scraps or all at once.
fn Draft.add(edit self, filling: Filling, choices: [Text], run: Run) {
  first = choices[@rng.below(choices.size)]
  is_changed = run == :kept and @rng.below(if filling == :marks { 8 } else { 2 }) == 0
  second = if is_changed { choices[@rng.below(choices.size)] } else { first }
  was: Text = if run == :inserted { "" } else { first }
  now: Text = if run == :deleted { "" } else { second }

  // Without a space, two slots would make some other word, and neither would be what it says.
  if filling != :marks {
    if run != :inserted
        and @slots.last_where(slot => slot.was != "")?.filling is some(:word | :number) {
      @add(:marks, [" "], :deleted)
    }

    if run != :deleted
        and @slots.last_where(slot => slot.now != "")?.filling is some(:word | :number) {
      @add(:marks, [" "], :inserted)
    }
  }

  pieces: List<Piece> = if was == now {
    [kept(was)]
  } else if is_changed and @rng.below(2) == 0 {
    scrappy_edit(was, now, edit @rng)
  } else {
    [
      Piece { run: :deleted, author: "Ann", text: was },
      Piece {
        run: :inserted,
        author: authors[if is_changed { @rng.below(2) } else { 1 }],
        text: now,
      },
    ]
  }

  start = @slots.last()?.end else 0
  @slots.push(Slot { filling, was, now, start, end: start + pieces.sum(piece => piece.text.size) })
  @pieces.extend(pieces)
}
