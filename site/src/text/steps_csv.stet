// The bench sheet as a spreadsheet has it.
import csv
import ../rules/fills { fills_text }
import ./bench_sheet { Line, SampleSteps, Sheet, SubPoolSteps, lines_in, sub_pool_lines }

part specs/steps_csv

pub fn write_steps(sheet: Sheet) -> Text {
  var out = csv.Writer.for_people(',')
  out.write_row([
    "Step", "Volume (µL)", "From", "Into", "Note", "Tag", "Predicted depth", "Well", "Fills",
  ])
  for row in rows_of(sheet) { out.write_row(row) }
  out.take_text()
}

// There's a row for each line, in order, and no other.
pub fn rows_of(sheet: Sheet) -> List<List<Text>> {
  claim result.size == sheet.buffer.size + sub_pool_lines(sheet.sub_pools) + lines_in(sheet.others)
  claim has_plain_rows(result, 0, sheet.buffer)
  claim every at, steps in sheet.sub_pools {
    has_sub_pool_rows(result, sheet.buffer.size + sub_pool_lines(sheet.sub_pools[..at]), steps)
  }

  claim has_sample_rows(result, sheet.buffer.size + sub_pool_lines(sheet.sub_pools), sheet.others)

  var rows = sheet.buffer.map(line => cells(line, "", ""))
  for at, steps in sheet.sub_pools {
    invariant rows.size == sheet.buffer.size + sub_pool_lines(sheet.sub_pools[..at])
      and has_plain_rows(rows, 0, sheet.buffer)
    invariant every i in 0..at {
      has_sub_pool_rows(
        rows,
        sheet.buffer.size + sub_pool_lines(sheet.sub_pools[..i]),
        sheet.sub_pools[i],
      )
    }

    rows.append(sub_pool_rows(steps))
  }

  rows + sample_rows(sheet.others)
}

fn sub_pool_rows(steps: SubPoolSteps) -> List<List<Text>> {
  claim result.size == steps.line_count() and has_sub_pool_rows(result, 0, steps)

  steps.buffer.map(line => cells(line, "", ""))
    + sample_rows(steps.samples)
    + [cells(steps.draw, "", "")]
}

fn sample_rows(samples: [SampleSteps]) -> List<List<Text>> {
  claim result.size == lines_in(samples) and has_sample_rows(result, 0, samples)

  var rows = List<List<Text>>()
  for steps in samples {
    rows.append(steps.lines.map(line => cells(line, steps.sample.tag.spelling, "{steps.depth}")))
  }

  rows
}

fn cells(line: Line, tag: Str, depth: Str) -> List<Text> {
  claim is_row_for(result, line, tag, depth)

  [
    "{line.number}",
    "{line.volume}",
    line.from,
    line.into,
    line.hint,
    tag,
    depth,
    line.well,
    fills_text(line.fills),
  ]
}
