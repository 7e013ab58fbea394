// Lets a test write a redline as text, as in "pay [-Ann:30][+Bob:45] days".

import ./redline { Cell, Mark }

pub fn cells_of(markup: Str) -> List<Cell> {
  var cells = List<Cell>()
  for part in markup.split(']') {
    (kept, tracked) = part.cut('[')
    for char in kept.chars { cells.push(Cell { char, mark: :kept }) }

    (label, text) = (tracked else continue).cut(':')
    author = Frozen.of("{label[1..]}")
    mark: Mark = if label.starts_with("+") { :inserted(author) } else { :deleted(author) }
    for char in (text else panic("an edit needs a colon")).chars { cells.push(Cell { char, mark }) }
  }

  cells
}
