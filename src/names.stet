// Decides what each author is called aloud.

import unicode
import ./pronounce { sound_key }
import ./redline { Author, Cell, authors_of }

// What to call the authors of one sentence. Anyone who's left out is said in full.
pub data Names { chosen: Map<Text, Text> = Map() }

pub fn Names.said(self, author: Author) -> Text { @chosen.get(author.value) else full_name(author) }

pub fn full_name(author: Author) -> Text {
  if author.value.is_blank() { "Someone unnamed" } else { author.value }
}

// Returns the first name, or the full one if it can't be shortened.
fn short_name(author: Author) -> Text {
  if author.value.is_blank() { return full_name(author) }

  [first, second, ..] = unicode.words(author.value) else return full_name(author)
  name = if first.ends_with(",") { second.trim_end_chars(",") } else { first }
  if name.is_empty() or name.ends_with(".") { full_name(author) } else { name }
}

fn sound_of(name: Str) -> Text { sound_key(name.char_list()) }

pub type NameStyle = full | first

// A document's authors, and what they've been called.
pub type Roster {
  pub readonly style: NameStyle,
  // Everyone who has made an edit, by the sound of their short name.
  bearers: Map<Text, Set<Text>> = Map(),
  // The sound of each name that's been given out, and that of the full name that it stands for.
  meanings: Map<Text, Text> = Map(),
}

spec fn Roster.stands_for(self, sound: Text, meaning: Text) -> Bool {
  @meanings.get(sound) == meaning
}

// Says whether the style, and what each name stood for, are still as they were in `earlier`.
pub spec fn Roster.is_extension_of(self, earlier: Roster) -> Bool {
  @style == earlier.style
    and every sound, meaning in earlier.meanings { @stands_for(sound, meaning) }
}

// No name is heard for two authors, however far apart, unless their full names sound alike too.
pub proof fn a_name_has_one_meaning(
  earlier: Roster,
  later: Roster,
  sound: Text,
  one: Text,
  other: Text,
) {
  require later.is_extension_of(earlier)

  claim if earlier.stands_for(sound, one) and later.stands_for(sound, other) { one == other }
}

pub fn Roster.new(style: NameStyle) -> Roster { Roster { style } }

pub fn Roster.add(edit self, author: Author) {
  claim @is_extension_of(old self)

  if @style == :full { return }

  @bearers.get_or_insert(sound_of(short_name(author)), Set()).add(author.value)
}

// Chooses what to call those who edited a sentence.
pub fn Roster.names_for(edit self, cells: [Cell]) -> Names {
  claim @is_extension_of(old self)
  claim every author in authors_of(cells) {
    if @style == :full {
      result.said(author) == full_name(author)
    } else {
      @stands_for(sound_of(result.said(author)), sound_of(full_name(author)))
    }
  }

  var names = Names {}
  if @style == :full { return names }

  for author in authors_of(cells) { names.chosen[author.value] = @choose(author) }
  names
}

fn Roster.choose(edit self, author: Author) -> Text {
  claim @is_extension_of(old self)
  claim @stands_for(sound_of(result), sound_of(full_name(author)))

  meaning = sound_of(full_name(author))
  var name = short_name(author)
  if @is_shared(name) or @means_other_than(name, meaning) { name = full_name(author) }

  // A plain "Ann" may turn up after Ann Lee was called that, and those cues can't be taken back.
  while @means_other_than(name, meaning) { name = "Another {name}" }

  @meanings[sound_of(name)] = meaning
  name
}

fn Roster.is_shared(self, name: Str) -> Bool {
  @bearers.get(sound_of(name)) is some(authors) and authors.size > 1
}

fn Roster.means_other_than(self, name: Str, meaning: Str) -> Bool {
  @meanings.get(sound_of(name)) is some(known) and known != meaning
}
