part of steps_csv

spec fn is_row_for(row: [Text], line: Line, tag: Str, depth: Str) -> Bool {
  row.size == 9
    and row[0] == "{line.number}"
    and row[1] == "{line.volume}"
    and row[2] == line.from
    and row[3] == line.into
    and row[4] == line.hint
    and row[5] == tag
    and row[6] == depth
    and row[7] == line.well
    and row[8] == fills_text(line.fills)
}

// Whether the rows from `start` on are for these lines, which aren't any one sample's.
spec fn has_plain_rows(rows: [List<Text>], start: Int, lines: [Line]) -> Bool {
  every at, line in lines {
    0 <= start + at < rows.size and is_row_for(rows[start + at], line, "", "")
  }
}

spec fn has_part_rows(rows: [List<Text>], start: Int, parts: [Part]) -> Bool {
  every at, part in parts {
    every i, line in part.lines {
      row = start + lines_in(parts[..at]) + i
      0 <= row < rows.size and is_row_for(rows[row], line, part.sample.tag.spelling, "{part.depth}")
    }
  }
}

spec fn has_section_rows(rows: [List<Text>], start: Int, section: Section) -> Bool {
  last = start + section.line_count() - 1
  has_plain_rows(rows, start, section.buffer)
    and has_part_rows(rows, start + section.buffer.size, section.parts)
    and 0 <= last < rows.size
    and is_row_for(rows[last], section.draw, "", "")
}
