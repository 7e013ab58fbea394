// Decides what each author is called aloud.

import ./redline { Author }

// What to call the authors of one sentence. Anyone who's left out is said in full.
pub data Names { chosen: Map<Text, Text> = Map() }

pub fn Names.said(self, author: Author) -> Text { @chosen.get(author.value) else full_name(author) }

pub fn full_name(author: Author) -> Text {
  if author.value.is_blank() { "Someone unnamed" } else { author.value }
}
