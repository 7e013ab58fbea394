// Lets a test write a redline as text, as in `pay {-Ann:30}{+Bob:45} days`. A number after a name
// is its round, and `{+Ann 1 -Bob 2:60}` was inserted and then deleted.

import ./redline { Cell }
import ./tracking { Edit, Tracking }

pub fn runs_of(markup: Str) -> List<(Tracking, Text)> {
  var runs = List<(Tracking, Text)>()
  for part in markup.split('}') {
    (kept, tracked) = part.cut('{')
    runs.push((Tracking {}, kept))

    (label, text) = (tracked else continue).cut(':')
    spaced = " {label}"
    (inserter, deleter) = spaced.cut_text(" -")
    tracking = Tracking {
      insertion: inserter.strip_prefix(" +").map(edit_of),
      deletion: deleter.map(edit_of),
    }

    runs.push((tracking, text else panic("an edit needs a colon")))
  }

  runs
}

fn edit_of(label: Str) -> Edit {
  (name, number) = label.cut_last(' ')
  round = (number else "").to_int() else return Edit { round: 0, author: Frozen.of("{label}") }
  Edit { round, author: Frozen.of("{name}") }
}

// Takes a redline with no rounds.
pub fn cells_of(markup: Str) -> List<Cell> {
  runs_of(markup).flat_map(((tracking, text)) => {
    mark = tracking.mark_in(0) else panic("it has no rounds")
    text.char_list().map(char => Cell { char, mark })
  })
}
