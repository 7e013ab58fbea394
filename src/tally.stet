// Cancels the copies of a text in one version against those in the other, one for one.

pub type Tally { unused: Map<Text, Int> = Map() }

pub fn Tally.of<T>(items: [T], text_of: fn(T) -> Text) -> Tally {
  var tally = Tally {}
  for item in items { tally.unused.increment(text_of(item)) }
  tally
}

// Uses up one copy of a text. Returns false if there's none left.
pub fn Tally.cancel(edit self, text: Str) -> Bool {
  edit count = @unused.get(text) else return false
  if count == 0 { return false }

  count -= 1
  true
}
