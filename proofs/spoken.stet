// Why a narrator's queue tells of every edit.

part of spoken

// Every character has at least one byte, so a line that covers a cell also covers its offset.
proof fn said_lines_tell_of_all(said: [Utterance], lines: [Line], revision: Revision) {
  require said.size == lines.size
  require every line in lines { line.span.start < line.span.end <= revision.cells.size }
  require every at, line in lines { is_about(said[at], line, revision) }
  require every at, cell in revision.cells { is_announced(lines, cell, at) }

  claim every cell in revision.cells { is_told(said, revision.round, cell) }
}
