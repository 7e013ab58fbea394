// Lets a test write a redline as text, as in `pay {-Ann:30}{+Bob:45} days`. A number after a name
// is its round, and `{+Ann 1 -Bob 2:60}` was inserted and then deleted.

import ../spoken { Run }
import ./redline { Cell }
import ./tracking { Edit, Round, Tracking }

// One run, as a reader pushes it. `struck` is a later round's deletion of inserted text.
pub data Piece { run: Run, author: Text, text: Text, round: Round = 0, struck: Edit? = none }

pub fn kept(text: Str) -> Piece { Piece { run: :kept, author: "", text } }

pub fn by(name: Text, round: Round) -> Edit { Edit { round, author: Frozen.of(name) } }

pub fn Piece.tracking(self) -> Tracking {
  match @run {
    :kept => Tracking {}
    :inserted => Tracking { insertion: by(@author, @round), deletion: @struck }
    :deleted => Tracking { deletion: by(@author, @round) }
  }
}

pub fn pieces_of(markup: Str) -> List<Piece> {
  var pieces = List<Piece>()
  for part in markup.split('}') {
    (plain, tracked) = part.cut('{')
    pieces.push(kept(plain))

    (label, text) = (tracked else continue).cut(':')
    (first, later) = label[1..].cut_text(" -")
    made = edit_of(first)
    pieces.push(Piece {
      run: if label.starts_with("+") { :inserted } else { :deleted },
      author: made.author.value,
      text: text else panic("an edit needs a colon"),
      round: made.round,
      struck: later.map(edit_of),
    })
  }

  pieces
}

fn edit_of(label: Str) -> Edit {
  (name, number) = label.cut_last(' ')
  if (number else "").to_int() is some(round) { by(name, round) } else { by(label, 0) }
}

// Takes a redline with no rounds.
pub fn cells_of(markup: Str) -> List<Cell> {
  pieces_of(markup).flat_map(piece => {
    mark = piece.tracking().mark_in(0) else panic("it has no rounds")
    piece.text.char_list().map(char => Cell { char, mark })
  })
}
