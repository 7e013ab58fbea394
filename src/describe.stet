// Describes one change: where it is, who made it, and its old and new forms.

import ./brackets { lone_brackets }
import ./matches { Matches, find_matches }
import ./names { Names }
import ./pairing { Pair }
import ./pasted { PasteNote, needed_notes, text_of_notes }
import ./pronounce { named, proofread }
import ./proofs/texts { contains_middle, join_contains_each }
import ./redline { Author, Cell, Span, authors_of }
import ./sign_notes { change_sign_notes, words_before_bare_figures }
import ./soundalikes { Soundalike, find_soundalikes }
import ./wording { Wording }

// A sentence is told of in the past if a later round changed it again.
pub type Tense = present | past

pub data Comparison {
  cells: [Cell],
  tense: Tense,
  names: Names,
  before: Wording,
  after: Wording,
  matches: Matches,
  noted_pairs: List<Pair>,
  old_bare_words: Set<Text>,
  new_bare_words: Set<Text>,
  pasted: List<PasteNote>,
}

pub fn Comparison.new(
  cells: [Cell],
  changes: [Span],
  tense: Tense = :present,
  names: Names = Names {},
  pasted: [PasteNote] = [],
) -> Comparison {
  before = Wording.new(cells, :before)
  after = Wording.new(cells, :after)
  matches = find_matches(cells, before, after, changes)
  noted_pairs = matches.noted.keys().sorted_by(pair => pair.now.start)
  needed = needed_notes(pasted, cells, changes, change => {
    find_soundalikes(cells, before, after, change, noted_pairs)
  })

  Comparison {
    cells,
    tense,
    names,
    old_bare_words: words_before_bare_figures(before, changes, matches),
    new_bare_words: words_before_bare_figures(after, changes, matches),
    before,
    after,
    matches,
    noted_pairs,
    pasted: needed,
  }
}

pub fn Comparison.describe(self, change: Span) -> Text {
  // It says who made the change, and each word and number of both forms. Text that was retyped as
  // it was is only said once.
  claim every author in authors_of(@cells[change.start..change.end]) {
    result.contains(@names.said(author))
  }

  claim every term in @after.terms_in(change) { result.contains(@after.said(term)) }
  claim every term in @before.terms_in(change) {
    result.contains(@before.said(term)) or @before.chars_in(change) == @after.chars_in(change)
  }

  authors = authors_of(@cells[change.start..change.end])
  place: Text = if @after.landmark(change) is some(landmark) { "{landmark}, " } else { "" }
  names = credit(authors, @names)
  action = @action(change)
  notes = @notes(change, authors)
  "{place}{names} {action}.{notes}"
}

fn Comparison.notes(self, change: Span, authors: [Author]) -> Text {
  var text = ""
  verb = if @tense == :present { "is now" } else { "became" }
  for alike in @soundalikes(change) { text.add(" Note that “{alike.was}” {verb} “{alike.now}”.") }

  text.add(change_sign_notes(@before, change, @matches, @new_bare_words))
  text.add(change_sign_notes(@after, change, @matches, @old_bare_words))

  removed = lone_brackets(@cells, @before, @after, change)
  added = lone_brackets(@cells, @after, @before, change)
  if not removed.is_empty() { text.add(" Note that this removes “{named(removed)}”.") }
  if not added.is_empty() { text.add(" Note that this adds “{named(added)}”.") }

  text.add(text_of_notes(@pasted_in(change)))

  if authors.size > 1 {
    text.add(" Within that, {listed(each_part(@cells[change.start..change.end], @names))}.")
  }

  text
}

// Says whether a change is only to words, and can be heard when both versions are simply read.
pub fn Comparison.is_plain(self, change: Span) -> Bool {
  claim if result {
    every term in @before.terms_in(change) + @after.terms_in(change) { not term.is_number }
  }

  claim if result {
    @soundalikes(change).is_empty() and @pasted_in(change).is_empty()
  }

  @before.is_just_words(change)
    and @after.is_just_words(change)
    and @before.dictate(change) != @after.dictate(change)
    and @soundalikes(change).is_empty()
    and @pasted_in(change).is_empty()
}

fn Comparison.pasted_in(self, change: Span) -> [PasteNote] {
  later = @pasted[@pasted.partition_point(note => note.at < change.start)..]
  later[..later.partition_point(note => note.at < change.end)]
}

fn Comparison.soundalikes(self, change: Span) -> List<Soundalike> {
  find_soundalikes(@cells, @before, @after, change, @noted_pairs)
}

fn Comparison.action(self, change: Span) -> Text {
  claim every term in @after.terms_in(change) { result.contains(@after.said(term)) }
  claim every term in @before.terms_in(change) {
    result.contains(@before.said(term)) or @before.chars_in(change) == @after.chars_in(change)
  }

  was = @before.chars_in(change)
  now = @after.chars_in(change)
  var old_form = @before.dictate(change), new_form = @after.dictate(change)

  // Ordinary spaces go without saying, unless there's nothing else to say or to tell apart.
  is_only_spacing = old_form == new_form and was != now
  if is_only_spacing or old_form.is_empty() {
    old_form = @before.dictate(change, names_spaces: true)
  }

  if is_only_spacing or new_form.is_empty() {
    new_form = @after.dictate(change, names_spaces: true)
  }

  if @before.lacks(@cells, change) { return "inserted “{new_form}”" }
  if @after.lacks(@cells, change) { return "deleted “{old_form}”" }
  if was == now { return "retyped “{new_form}”, leaving it as it was" }
  "changed “{old_form}” to “{new_form}”"
}

// Says who did what in a word or a number that several people edited.
fn each_part(cells: [Cell], names: Names) -> List<Text> {
  cells.chunks_by(cell => cell.mark).filter_map(run => {
    author = try run[0].author()
    verb = if run[0].is_in(:after) { "inserted" } else { "deleted" }
    "{names.said(author)} {verb} “{proofread(run.map(cell => cell.char))}”"
  })
}

pub fn credit(authors: [Author], names: Names) -> Text {
  claim every author in authors { result.contains(names.said(author)) }

  listed(authors.map(author => names.said(author)))
}

pub fn listed(items: [Text]) -> Text {
  claim every item in items { result.contains(item) }

  proof join_contains_each(items, " and ")
  if items.size <= 2 { return items.join(" and ") }

  most = items[..items.size - 1].join(", ")
  last = items[items.size - 1]
  proof join_contains_each(items[..items.size - 1], ", ")
  proof contains_middle(most + " and ", last, "")
  "{most} and {last}"
}
