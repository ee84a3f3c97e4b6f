// A recipe in words, for the page and for a spreadsheet.
import csv
import unicode
import ../rules/forecast { forecast }
import ../rules/plan { Plan }
import ../rules/portion { Portion, carried, fold_of, mixed }
import ../rules/recipe { Recipe }
import ../rules/roster { Sample }
import ../rules/steps { Step, Vessel, steps_of, taken_from }
import ../rules/units { Depth, Microliters }

// The steps are numbered from 1, through the whole sheet. Only one that draws from a sample's own
// tube has a well.
pub data Line {
  key number: Int,
  volume: Microliters,
  from: Text,
  into: Text,
  hint: Text = "",
  well: Text = "",
}

// One sample's steps, what they leave in its own tube, and the depth that they lead to.
pub data Part { sample: Sample, lines: List<Line>, left_over: Microliters, depth: Depth }

// The buffer goes in first, so that each small volume lands in liquid.
pub data Sheet { buffer: List<Line> = [], parts: List<Part> = [], line_count: Int = 0 }

// What a vessel should be called, in the steps for a sample whose own tube is `name`.
spec fn is_called(text: Str, vessel: Vessel, portion: Portion, name: Str) -> Bool {
  match vessel {
    :buffer => text == "buffer"
    :pool => text == "pool"
    :tube(0) => text == name
    :tube(count) => count <= portion.dilutions.size
      and text.bytes
        == name.bytes
          + " 1:".bytes
          + decimal_with_commas(
            mixed(portion.dilutions[..count]) / carried(portion.dilutions[..count])
          )
  }
}

// Whether the lines are a portion's steps, in order, with the same volumes and vessels.
spec fn are_steps_of(lines: [Line], portion: Portion, name: Str, first_number: Int) -> Bool {
  steps = steps_of(portion)
  lines.size == steps.size and every at, line in lines {
    line.number == first_number + at
      and line.volume == steps[at].volume
      and is_called(line.from, steps[at].from, portion, name)
      and is_called(line.into, steps[at].into, portion, name)
      and line.well == if steps[at].from == :tube(0) { portion.sample.well } else { "" }
  }
}

spec fn is_part_for(part: Part, portion: Portion, name: Str, first_number: Int) -> Bool {
  part.sample == portion.sample
    and are_steps_of(part.lines, portion, name, first_number)
    and part.left_over.units == portion.sample.stock.units - taken_from(steps_of(portion), :tube(0))
}

spec fn lines_in(parts: [Part]) -> Int { parts.sum(part => part.lines.size) }

pub fn sheet_of(recipe: Recipe, plan: Plan) -> Sheet {
  spec called = tube_names(recipe.portions.map(portion => portion.sample), plan.roster.samples)
  spec predicted = forecast(recipe, plan.run)
  claim result.buffer
    == if recipe.buffer == 0 {
      []
    } else {
      [Line { number: 1, volume: recipe.buffer, from: "buffer", into: "pool" }]
    }

  claim result.parts.size == recipe.portions.size
  claim result.line_count == result.buffer.size + lines_in(result.parts)
  claim every at, part in result.parts {
    first_number = result.buffer.size + lines_in(result.parts[..at]) + 1
    is_part_for(part, recipe.portions[at], called[at], first_number)
      and part.depth == predicted[at].depth_at(100)
  }

  // Nothing that's printed is too little to pipette, or leaves a sample with less than nothing.
  claim result.buffer.all(line => recipe.pipette.can_measure(line.volume))
  claim every part in result.parts {
    part.left_over >= 0 and part.lines.all(line => recipe.pipette.can_measure(line.volume))
  }

  var sheet = Sheet {}
  if recipe.buffer > 0 {
    sheet.buffer.push(Line { number: 1, volume: recipe.buffer, from: "buffer", into: "pool" })
    sheet.line_count = 1
  }

  forecasts = forecast(recipe, plan.run)
  names = tube_names(recipe.portions.map(portion => portion.sample), plan.roster.samples)
  for at, portion in recipe.portions {
    invariant sheet.parts.size == at
      and sheet.line_count == sheet.buffer.size + lines_in(sheet.parts)

    part = part_for(portion, names[at], sheet.line_count + 1, forecasts[at].depth_at(100))
    sheet.line_count += part.lines.size
    sheet.parts.push(part)
  }

  sheet
}

fn part_for(portion: Portion, name: Str, first_number: Int, depth: Depth) -> Part {
  claim is_part_for(result, portion, name, first_number) and result.depth == depth

  lines = lines_of(portion, name, first_number)
  left_over = portion.held_in(0) - portion.drawn_from(0)
  Part { sample: portion.sample, lines, left_over, depth }
}

// What each sample's own tube is called. That's its name, unless the name could mean another tube,
// and then its tag is added, which no other sample in the pool has. `on_bench` has these samples
// and those that are left out.
fn tube_names(samples: [Sample], on_bench: [Sample]) -> List<Text> {
  claim result.size == samples.size
  claim every at, it in samples {
    result[at] == it.name or result[at] == "{it.name} [{it.tag.spelling}]"
  }

  keys = on_bench.map(sample => look_of(sample.name))
  var uses = Map<Text, Int>()
  for key in keys + ["buffer", "pool"] { uses.get_or_insert(key, 0) += 1 }

  List.filled_by(samples.size, at => {
    Sample { name, tag, .. } = samples[at]
    look = look_of(name)
    is_clear = uses.get(look) == 1 and not look.contains(" 1:") and not look.ends_with("]")
    if is_clear { name } else { "{name} [{tag.spelling}]" }
  })
}

// Names that differ only in their case or their spaces would be taken for each other.
fn look_of(name: Str) -> Text { unicode.words(unicode.name_key(name)).join(" ") }

fn lines_of(portion: Portion, name: Str, first_number: Int) -> List<Line> {
  claim are_steps_of(result, portion, name, first_number)

  var lines = List<Line>()
  for at, step in steps_of(portion) {
    lines.push(Line {
      number: first_number + at,
      volume: step.volume,
      from: label(portion, name, step.from),
      into: label(portion, name, step.into),
      hint: if step.from is :buffer { "new tube" } else if step.into is :pool { "" } else { "mix" },
      well: if step.from is :tube(0) { portion.sample.well } else { "" },
    })
  }

  lines
}

// A dilution is named for how much weaker it is than the sample, as in "Rice 1:10".
fn label(portion: Portion, name: Str, vessel: Vessel) -> Text {
  claim is_called(result, vessel, portion, name)

  match vessel {
    :buffer => "buffer"
    :pool => "pool"
    :tube(0) => name
    :tube(count) => "{name} 1:{fold_of(portion.dilutions[..count]).with_commas()}"
  }
}

// Two sheets have the same signature if they move the same volumes of the same samples.
pub fn Sheet.signature(self) -> Text {
  parts = @parts.map(part => "{tube_of(part.sample)} {volumes(part.lines)}")
  "{volumes(@buffer)};{parts.join(";")}"
}

// Ticks that were saved before there were batches still have to match.
fn tube_of(sample: Sample) -> Text {
  batch = if sample.batch == 0 { "" } else { "{sample.batch}/" }
  "{batch}{sample.id} {sample.tag.spelling}"
}

fn volumes(lines: [Line]) -> Text { lines.map(line => "{line.volume}").join(",") }

pub fn Sheet.to_csv(self) -> Text {
  var out = csv.Writer.for_people(',')
  out.write_row(["Step", "Volume (µL)", "From", "Into", "Note", "Tag", "Predicted depth", "Well"])
  for row in @rows() { out.write_row(row) }
  out.take_text()
}

spec fn is_row_for(row: [Text], line: Line, tag: Str, depth: Str) -> Bool {
  row.size == 8
    and row[0] == "{line.number}"
    and row[1] == "{line.volume}"
    and row[2] == line.from
    and row[3] == line.into
    and row[4] == line.hint
    and row[5] == tag
    and row[6] == depth
    and row[7] == line.well
}

// There's a row for each line, in order, and no other.
fn Sheet.rows(self) -> List<List<Text>> {
  claim result.size == @buffer.size + lines_in(@parts)
  claim every at, line in @buffer { is_row_for(result[at], line, "", "") }
  claim every at, part in @parts {
    every i, line in part.lines {
      row = @buffer.size + lines_in(@parts[..at]) + i
      row < result.size and is_row_for(result[row], line, part.sample.tag.spelling, "{part.depth}")
    }
  }

  var rows = @buffer.map(line => cells(line, "", ""))
  for part in @parts {
    rows.append(part.lines.map(line => cells(line, part.sample.tag.spelling, "{part.depth}")))
  }

  rows
}

fn cells(line: Line, tag: Str, depth: Str) -> List<Text> {
  claim is_row_for(result, line, tag, depth)

  ["{line.number}", "{line.volume}", line.from, line.into, line.hint, tag, depth, line.well]
}
