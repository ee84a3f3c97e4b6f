// What a bench sheet is known by, so that its ticks count for no other. Signatures are stored with
// the ticks, so any change in how one is written loses those that people have made.
import ../rules/roster { Sample }
import ./bench_sheet { Line, Part, Sheet }

// Two sheets have the same signature if they move the same volumes between the same tubes. No tag
// has a bracket in it.
pub fn signature_of(sheet: Sheet) -> Text {
  sections = sheet.sections.map(
    it => "[{volumes(it.buffer)};{tubes_and_volumes(it.parts)};{it.draw.volume}]"
  )
  "{volumes(sheet.buffer)};{sections.join("")}{tubes_and_volumes(sheet.parts)}"
}

fn tubes_and_volumes(parts: [Part]) -> Text {
  parts.map(part => "{tube_of(part.sample)} {volumes(part.lines)}").join(";")
}

// Ticks that were saved before there were batches still have to match.
fn tube_of(sample: Sample) -> Text {
  batch = if sample.batch == 0 { "" } else { "{sample.batch}/" }
  "{batch}{sample.id} {sample.tag.spelling}"
}

fn volumes(lines: [Line]) -> Text { lines.map(line => "{line.volume}").join(",") }
