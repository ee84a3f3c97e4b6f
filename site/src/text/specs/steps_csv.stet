part of steps_csv

spec fn is_row_for(row: [Text], line: Line, tag: Str, depth: Str) -> Bool {
  row.size == 9
    and row[0] == "{line.number}"
    and row[1] == "{line.volume}"
    and row[2] == line.from
    and row[3] == line.into
    and row[4] == line.hint
    and row[5] == tag
    and row[6] == depth
    and row[7] == line.well
    and row[8] == fills_text(line.fills)
}

// Whether the rows from `start` on are for these lines, which aren't any one sample's.
spec fn has_plain_rows(rows: [List<Text>], start: Int, lines: [Line]) -> Bool {
  every at, line in lines {
    0 <= start + at < rows.size and is_row_for(rows[start + at], line, "", "")
  }
}

spec fn has_sample_rows(rows: [List<Text>], start: Int, samples: [SampleSteps]) -> Bool {
  every at, steps in samples {
    every i, line in steps.lines {
      row = start + lines_in(samples[..at]) + i
      0 <= row < rows.size
        and is_row_for(rows[row], line, steps.sample.tag.spelling, "{steps.depth}")
    }
  }
}

spec fn has_sub_pool_rows(rows: [List<Text>], start: Int, steps: SubPoolSteps) -> Bool {
  last = start + steps.line_count() - 1
  has_plain_rows(rows, start, steps.buffer)
    and has_sample_rows(rows, start + steps.buffer.size, steps.samples)
    and 0 <= last < rows.size
    and is_row_for(rows[last], steps.draw, "", "")
}
