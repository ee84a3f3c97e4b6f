// The bench sheet as a spreadsheet has it.
import csv
import ../rules/fills { fills_text }
import ./bench_sheet { Line, Part, Section, Sheet, lines_in, section_lines }

part specs/steps_csv

pub fn write_steps(sheet: Sheet) -> Text {
  var out = csv.Writer.for_people(',')
  out.write_row([
    "Step", "Volume (µL)", "From", "Into", "Note", "Tag", "Predicted depth", "Well", "Fills",
  ])
  for row in rows_of(sheet) { out.write_row(row) }
  out.take_text()
}

// There's a row for each line, in order, and no other.
pub fn rows_of(sheet: Sheet) -> List<List<Text>> {
  claim result.size == sheet.buffer.size + section_lines(sheet.sections) + lines_in(sheet.parts)
  claim has_plain_rows(result, 0, sheet.buffer)
  claim every at, section in sheet.sections {
    has_section_rows(result, sheet.buffer.size + section_lines(sheet.sections[..at]), section)
  }

  claim has_part_rows(result, sheet.buffer.size + section_lines(sheet.sections), sheet.parts)

  var rows = sheet.buffer.map(line => cells(line, "", ""))
  for at, section in sheet.sections {
    invariant rows.size == sheet.buffer.size + section_lines(sheet.sections[..at])
      and has_plain_rows(rows, 0, sheet.buffer)
    invariant every i in 0..at {
      has_section_rows(
        rows,
        sheet.buffer.size + section_lines(sheet.sections[..i]),
        sheet.sections[i],
      )
    }

    rows.append(section_rows(section))
  }

  rows + part_rows(sheet.parts)
}

fn section_rows(section: Section) -> List<List<Text>> {
  claim result.size == section.line_count() and has_section_rows(result, 0, section)

  section.buffer.map(line => cells(line, "", ""))
    + part_rows(section.parts)
    + [cells(section.draw, "", "")]
}

fn part_rows(parts: [Part]) -> List<List<Text>> {
  claim result.size == lines_in(parts) and has_part_rows(result, 0, parts)

  var rows = List<List<Text>>()
  for part in parts {
    rows.append(part.lines.map(line => cells(line, part.sample.tag.spelling, "{part.depth}")))
  }

  rows
}

fn cells(line: Line, tag: Str, depth: Str) -> List<Text> {
  claim is_row_for(result, line, tag, depth)

  [
    "{line.number}",
    "{line.volume}",
    line.from,
    line.into,
    line.hint,
    tag,
    depth,
    line.well,
    fills_text(line.fills),
  ]
}
