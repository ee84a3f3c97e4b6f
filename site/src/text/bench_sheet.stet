// A recipe in words, for the page and for a spreadsheet.
import csv
import unicode
import ../rules/forecast { Forecast }
import ../rules/portion { Portion, strength_after, strength_of }
import ../rules/recipe { Recipe }
import ../rules/roster { Sample }
import ../rules/steps { Vessel, steps_of }
import ../rules/units { Depth, Microliters }

// The steps are numbered from 1, through the whole sheet.
pub data Line { key number: Int, volume: Microliters, from: Text, into: Text, hint: Text = "" }

// One sample's steps, what they leave in its own tube, and the depth that they lead to.
pub data Part { sample: Sample, lines: List<Line>, left_over: Microliters, depth: Depth }

// The buffer goes in first, so that each small volume lands in liquid.
pub data Sheet { buffer: List<Line> = [], parts: List<Part> = [], line_count: Int = 0 }

pub fn sheet_of(recipe: Recipe, forecasts: [Forecast]) -> Sheet {
  var sheet = Sheet {}
  if recipe.buffer > 0 {
    sheet.buffer.push(Line { number: 1, volume: recipe.buffer, from: "buffer", into: "pool" })
    sheet.line_count = 1
  }

  names = tube_names(recipe.portions.map(portion => portion.sample))
  for at, portion in recipe.portions {
    lines = lines_of(portion, names[at], sheet.line_count + 1)
    sheet.line_count += lines.size
    left_over = portion.held_in(0) - portion.drawn_from(0)
    sheet.parts.push(Part {
      sample: portion.sample,
      lines,
      left_over,
      depth: forecasts[at].depth_at(100),
    })
  }

  sheet
}

// What each sample's own tube is called. That's its name, unless the name could mean another tube,
// and then its tag is added, which no other sample in the pool has.
fn tube_names(samples: [Sample]) -> List<Text> {
  keys = samples.map(sample => unicode.name_key(sample.name))
  var uses = Map<Text, Int>()
  for key in keys + ["buffer", "pool"] { uses.get_or_insert(key, 0) += 1 }

  List.filled_by(samples.size, at => {
    Sample { name, tag, .. } = samples[at]
    is_clear = uses.get(keys[at]) == 1 and not name.contains(" 1:") and not name.ends_with("]")
    if is_clear { name } else { "{name} [{tag.spelling}]" }
  })
}

fn lines_of(portion: Portion, name: Str, first_number: Int) -> List<Line> {
  var lines = List<Line>()
  for at, step in steps_of(portion) {
    lines.push(Line {
      number: first_number + at,
      volume: step.volume,
      from: label(portion, name, step.from),
      into: label(portion, name, step.into),
      hint: if step.from is :buffer { "new tube" } else if step.into is :pool { "" } else { "mix" },
    })
  }

  lines
}

// A dilution is named for how much weaker it is than the sample, as in "Rice 1:10".
fn label(portion: Portion, name: Str, vessel: Vessel) -> Text {
  concentration = portion.sample.concentration
  match vessel {
    :buffer => "buffer"
    :pool => "pool"
    :tube(0) => name
    :tube(count) => {
      fold = strength_of(concentration) / strength_after(concentration, portion.dilutions[..count])
      "{name} 1:{fold.with_commas()}"
    }
  }
}

// Two sheets have the same signature if they move the same volumes of the same samples.
pub fn Sheet.signature(self) -> Text {
  parts = @parts.map(part => "{part.sample.id} {part.sample.tag.spelling} {volumes(part.lines)}")
  "{volumes(@buffer)};{parts.join(";")}"
}

fn volumes(lines: [Line]) -> Text { lines.map(line => "{line.volume}").join(",") }

pub fn Sheet.to_csv(self) -> Text {
  var out = csv.Writer.for_people(',')
  out.write_row(["Step", "Volume (µL)", "From", "Into", "Note", "Tag", "Predicted depth"])
  for line in @buffer { out.write_row(cells(line) + ["", ""]) }
  for part in @parts {
    for line in part.lines {
      out.write_row(cells(line) + [part.sample.tag.spelling, "{part.depth}"])
    }
  }

  out.take_text()
}

fn cells(line: Line) -> List<Text> {
  ["{line.number}", "{line.volume}", line.from, line.into, line.hint]
}
