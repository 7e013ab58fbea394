// Why a narrator's queue tells of every edit.

part of spoken

proof fn said_lines_tell_of_all(said: [Utterance], lines: [Line], cells: [Cell], offset: Int) {
  require said.size == lines.size
  require every line in lines { line.span.start <= line.span.end <= cells.size }
  require every at, line in lines { says(said[at], line, cells, offset) }
  require every at in 0..cells.size { is_announced(lines, cells[at], at) }

  claim tells_of_all(said, cells, offset)

  prove every at in 0..cells.size { is_told(said, cells[at], offset + byte_size(cells[..at])) } by {
    prove is_announced(lines, cells[at], at)
    prove every line in lines {
      if line.span.start <= at < line.span.end {
        byte_size(cells[..line.span.start])
          <= byte_size(cells[..at])
          < byte_size(cells[..line.span.end])
      }
    } by {
      offsets_rise(cells, line.span.start, at)
      offsets_rise(cells, at, line.span.end)
    }
  }
}

proof fn offsets_rise(cells: [Cell], first: Int, second: Int) {
  require 0 <= first <= second <= cells.size

  claim byte_size(cells[..first]) + second - first <= byte_size(cells[..second])
}

proof fn told_in_two_parts(earlier: [Utterance], front: [Cell], later: [Utterance], back: [Cell]) {
  require tells_of_all(earlier, front, 0) and tells_of_all(later, back, byte_size(front))

  claim tells_of_all(earlier + later, front + back, 0)

  spec all = front + back
  prove every at in 0..all.size { is_told(earlier + later, all[at], byte_size(all[..at])) } by {
    if at < front.size {
      prove all[..at] == front[..at]
      prove is_told(earlier, front[at], byte_size(front[..at]))
    } else {
      prove all[..at] == front + back[..at - front.size]
      prove byte_size(all[..at]) == byte_size(front) + byte_size(back[..at - front.size])
      prove is_told(later, back[at - front.size], byte_size(all[..at]))
    }
  }
}
