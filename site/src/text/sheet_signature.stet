// What a bench sheet is known by, so that its ticks count for no other. Signatures are stored with
// the ticks, so any change in how one is written loses those that people have made.
import ../rules/roster { Sample }
import ./bench_sheet { Line, SampleSteps, Sheet }

// Two sheets have the same signature if they move the same volumes between the same tubes. No tag
// has a bracket in it.
pub fn signature_of(sheet: Sheet) -> Text {
  sub_pools = sheet.sub_pools.map(
    it => "[{volumes(it.buffer)};{tubes_and_volumes(it.samples)};{it.draw.volume}]"
  )
  "{volumes(sheet.buffer)};{sub_pools.join("")}{tubes_and_volumes(sheet.others)}"
}

fn tubes_and_volumes(samples: [SampleSteps]) -> Text {
  samples.map(steps => "{tube_of(steps.sample)} {volumes(steps.lines)}").join(";")
}

// Ticks that were saved before there were batches still have to match.
fn tube_of(sample: Sample) -> Text {
  batch = if sample.batch == 0 { "" } else { "{sample.batch}/" }
  "{batch}{sample.id} {sample.tag.spelling}"
}

fn volumes(lines: [Line]) -> Text { lines.map(line => "{line.volume}").join(",") }
