// Why a narrator's queue tells of every edit.

part of spoken

// Every character has at least one byte, so a line that covers a cell also covers its offset.
proof fn said_lines_tell_of_all(said: [Utterance], lines: [Line], cells: [Cell], offset: Int) {
  require said.size == lines.size
  require every line in lines { line.span.start <= line.span.end <= cells.size }
  require every at, line in lines { says(said[at], line, cells, offset) }
  require every at in 0..cells.size { is_announced(lines, cells[at], at) }

  claim tells_of_all(said, cells, offset)
}

proof fn told_in_two_parts(earlier: [Utterance], front: [Cell], later: [Utterance], back: [Cell]) {
  require tells_of_all(earlier, front, 0) and tells_of_all(later, back, byte_size(front))

  claim tells_of_all(earlier + later, front + back, 0)
}
