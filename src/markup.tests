// Lets a test write a redline as text, as in "pay [-Ann:30][+Bob:45] days".

import ./redline { Cell, Mark }
import ./tracking { Edit, Tracking }

pub fn cells_of(markup: Str) -> List<Cell> {
  var cells = List<Cell>()
  for part in markup.split(']') {
    (kept, tracked) = part.cut('[')
    for char in kept.chars { cells.push(Cell { char, mark: :kept }) }

    (label, text) = (tracked else continue).cut(':')
    author = Frozen.of("{label[1..]}")
    mark: Mark = if label.starts_with("+") { :inserted(author) } else { :deleted(author) }
    for char in (text else panic("an edit needs a colon")).chars { cells.push(Cell { char, mark }) }
  }

  cells
}

// Reads a negotiation, as in `pay {-Ann 1:30}{+Ann 1 -Bob 2:60}{+Bob 2:45} {+Cyd:days}`.
pub fn runs_of(markup: Str) -> List<(Tracking, Text)> {
  var runs = List<(Tracking, Text)>()
  for part in markup.split('}') {
    (kept, tracked) = part.cut('{')
    runs.push((Tracking {}, kept))

    (label, text) = (tracked else continue).cut(':')
    spaced = " {label}"
    (inserter, deleter) = spaced.cut_text(" -")
    tracking = Tracking {
      insertion: inserter.strip_prefix(" +").map(edit_of),
      deletion: deleter.map(edit_of),
    }

    runs.push((tracking, text else panic("an edit needs a colon")))
  }

  runs
}

fn edit_of(label: Str) -> Edit {
  (name, number) = label.cut_last(' ')
  round = (number else "").to_int() else return Edit { round: 0, author: Frozen.of("{label}") }
  Edit { round, author: Frozen.of("{name}") }
}
