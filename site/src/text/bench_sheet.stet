// A recipe in words, for the page and for a spreadsheet.
import unicode
import ../rules/fills { Fills, are_fills_for, fills_of }
import ../rules/forecast { forecast, forecast_of }
import ../rules/pipette { Pipette }
import ../rules/plan { Plan, Run }
import ../rules/portion { Portion, carried, fold_of, mixed }
import ../rules/recipe { Recipe, total_amount }
import ../rules/roster { Sample }
import ../rules/steps { Step, Vessel, steps_of, taken_from }
import ../rules/sub_pools { SubPool }
import ../rules/units { Depth, Microliters }

// The steps are numbered from 1, through the whole sheet. Only one that draws from a sample's own
// tube has a well, and only one that's larger than the pipette has fills.
pub data Line {
  key number: Int,
  volume: Microliters,
  fills: List<Fills>,
  from: Text,
  into: Text,
  hint: Text = "",
  well: Text = "",
}

// One sample's steps, what they leave in its own tube, and the depth that they lead to.
pub data Part { sample: Sample, lines: List<Line>, left_over: Microliters, depth: Depth }

// One sub-pool's steps, in order, and what they leave in it.
pub data Section {
  key name: Text,
  buffer: List<Line>,
  parts: List<Part>,
  draw: Line,
  left_over: Microliters,
}

// The buffer goes in first, so that each small volume lands in liquid. `parts` has the samples that
// are in no sub-pool.
pub data Sheet { buffer: List<Line>, sections: List<Section>, parts: List<Part>, line_count: Int }

// What a vessel should be called, in the steps for a sample whose own tube is `name`.
spec fn is_called(text: Str, vessel: Vessel, portion: Portion, name: Str) -> Bool {
  match vessel {
    :buffer => text == "buffer"
    :pool => text == "pool"
    :tube(0) => text == name
    :tube(count) => count <= portion.dilutions.size
      and text.bytes
        == name.bytes
          + " 1:".bytes
          + decimal_with_commas(
            mixed(portion.dilutions[..count]) / carried(portion.dilutions[..count])
          )
  }
}

// Whether the lines are a portion's steps, in order, with the same volumes and vessels.
spec fn are_steps_of(lines: [Line], portion: Portion, name: Str, first_number: Int) -> Bool {
  steps = steps_of(portion)
  lines.size == steps.size and every at, line in lines {
    line.number == first_number + at
      and line.volume == steps[at].volume
      and is_called(line.from, steps[at].from, portion, name)
      and is_called(line.into, steps[at].into, portion, name)
      and line.well == if steps[at].from == :tube(0) { portion.sample.well } else { "" }
  }
}

spec fn is_part_for(part: Part, portion: Portion, name: Str, first_number: Int) -> Bool {
  part.sample == portion.sample
    and are_steps_of(part.lines, portion, name, first_number)
    and part.left_over.units == portion.sample.stock.units - taken_from(steps_of(portion), :tube(0))
}

pub spec fn lines_in(parts: [Part]) -> Int { parts.sum(part => part.lines.size) }

// Whether the parts are these portions' own steps, which follow `before` others.
spec fn are_parts_for(parts: [Part], portions: [Portion], before: Int, context: Context) -> Bool {
  parts.size == portions.size and every at, part in parts {
    first_number = before + lines_in(parts[..at]) + 1
    is_part_for(part, portions[at], context.name_of(portions[at].sample), first_number)
      and part.depth == context.depth_of(portions[at])
  }
}

spec fn Line.moves(self, number: Int, volume: Microliters, from: Str, into: Str) -> Bool {
  @number == number and @volume == volume and @from == from and @into == into
}

// Whether a part has just one step, which puts a portion's volume in a sub-pool, undiluted.
spec fn is_put_in(part: Part, portion: Portion, into: Str, number: Int, context: Context) -> Bool {
  part.sample == portion.sample
    and part.lines.size == 1
    and part.lines[0].moves(number, portion.volume, context.name_of(portion.sample), into)
    and part.lines[0].well == portion.sample.well
    and part.left_over.units == portion.sample.stock.units - portion.volume.units
    and part.depth == context.depth_of(portion)
}

// Whether a section has a sub-pool's very volumes, and ends with its draw.
spec fn is_section_for(section: Section, tube: SubPool, before: Int, context: Context) -> Bool {
  first = before + section.buffer.size + 1
  section.buffer.size == (if tube.buffer == 0 { 0 } else { 1 })
    and section.buffer.all(
      it => it.moves(before + 1, tube.buffer, "buffer", section.name) and it.well == ""
    )
    and section.parts.size == tube.portions.size
    and (every at, part in section.parts {
      is_put_in(part, tube.portions[at], section.name, first + at, context)
    })
    and section.draw.moves(first + section.parts.size, tube.draw, section.name, "pool")
    and section.draw.well == ""
}

pub spec fn Section.line_count(self) -> Int { @buffer.size + lines_in(@parts) + 1 }

pub spec fn section_lines(sections: [Section]) -> Int { sections.sum(it => it.line_count()) }

spec fn Line.has_its_fills(self, pipette: Pipette) -> Bool { @fills == fills_of(@volume, pipette) }

spec fn Line.is_doable(self, pipette: Pipette) -> Bool {
  pipette.can_measure(@volume)
    and @has_its_fills(pipette)
    and are_fills_for(@fills, @volume, pipette)
}

// Nothing that's printed is too little or too much to pipette, or leaves a tube with less than
// nothing.
spec fn Part.is_doable(self, pipette: Pipette) -> Bool {
  @left_over >= 0 and @lines.all(line => line.is_doable(pipette))
}

spec fn liquid_in(lines: [Line]) -> Int { lines.sum(line => line.volume.units) }

spec fn Section.is_doable(self, pipette: Pipette) -> Bool {
  held = liquid_in(@buffer) + @parts.sum(part => liquid_in(part.lines))
  @buffer.all(line => line.is_doable(pipette))
    and @parts.all(part => part.is_doable(pipette))
    and @draw.is_doable(pipette)
    and 0 < @left_over.units == held - @draw.volume.units
}

pub fn sheet_of(recipe: Recipe, plan: Plan) -> Sheet {
  spec whole = context_of(recipe, plan)
  spec before_parts = result.buffer.size + section_lines(result.sections)
  claim result.buffer
    == if recipe.buffer == 0 {
      []
    } else {
      [
        Line {
          number: 1,
          volume: recipe.buffer,
          fills: fills_of(recipe.buffer, recipe.pipette),
          from: "buffer",
          into: "pool",
        },
      ]
    }

  claim result.sections.size == recipe.sub_pools.size
  claim every at, section in result.sections {
    before = result.buffer.size + section_lines(result.sections[..at])
    section.name == "Sub-pool {at + 1}"
      and is_section_for(section, recipe.sub_pools[at], before, whole)
  }

  claim are_parts_for(result.parts, recipe.others, before_parts, whole)
  claim result.line_count == before_parts + lines_in(result.parts)
  claim result.line_count == recipe.step_count()

  claim result.buffer.all(line => line.is_doable(recipe.pipette))
  claim every section in result.sections { section.is_doable(recipe.pipette) }
  claim every part in result.parts { part.is_doable(recipe.pipette) }

  var buffer = List<Line>()
  if recipe.buffer > 0 {
    fills = fills_of(recipe.buffer, recipe.pipette)
    buffer.push(Line { number: 1, volume: recipe.buffer, fills, from: "buffer", into: "pool" })
  }

  context = context_of(recipe, plan)
  var sections = List<Section>(), count: Int = buffer.size
  for at, tube in recipe.sub_pools {
    invariant sections.size == at and count == buffer.size + section_lines(sections)

    sections.push(section_for(tube, sub_pool_name(at), count, context))
    count += tube.step_count()
  }

  parts = parts_for(recipe.others, count, context)
  Sheet { buffer, sections, parts, line_count: recipe.step_count() }
}

pub fn sub_pool_name(at: Size) -> Text { "Sub-pool {at + 1}" }

fn section_for(tube: SubPool, name: Str, before: Int, context: Context) -> Section {
  claim result.name == name and is_section_for(result, tube, before, context)
  claim result.line_count() == tube.step_count()
  claim if tube.is_doable(context.pipette) { result.is_doable(context.pipette) }

  var buffer = List<Line>()
  if tube.buffer > 0 {
    buffer.push(Line {
      number: before + 1,
      volume: tube.buffer,
      fills: fills_of(tube.buffer, context.pipette),
      from: "buffer",
      into: name,
      hint: "new tube",
    })
  }

  first = before + buffer.size + 1
  var parts = List<Part>()
  for at, portion in tube.portions {
    Portion { sample, volume, .. } = portion
    line = Line {
      number: first + at,
      volume,
      fills: fills_of(volume, context.pipette),
      from: context.name_of(sample),
      into: name,
      hint: if at == 0 and buffer.is_empty() { "new tube" } else { "" },
      well: sample.well,
    }

    parts.push(Part {
      sample,
      lines: [line],
      left_over: sample.stock - volume,
      depth: context.depth_of(portion),
    })
  }

  draw = Line {
    number: first + parts.size,
    volume: tube.draw,
    fills: fills_of(tube.draw, context.pipette),
    from: name,
    into: "pool",
    hint: "mix first",
  }

  Section { name, buffer, parts, draw, left_over: tube.left_over() }
}

fn parts_for(portions: [Portion], before: Int, context: Context) -> List<Part> {
  claim are_parts_for(result, portions, before, context)
  claim lines_in(result) == portions.sum(it => 2 * it.dilutions.size + 1)
  claim every part in result { part.lines.all(line => line.has_its_fills(context.pipette)) }

  var parts = List<Part>(), count = before
  for at, portion in portions {
    invariant parts.size == at and count == before + lines_in(parts)

    part = part_for(
      portion,
      context.name_of(portion.sample),
      count + 1,
      context.depth_of(portion),
      context.pipette,
    )
    count += part.lines.size
    parts.push(part)
  }

  parts
}

fn part_for(
  portion: Portion,
  name: Str,
  first_number: Int,
  depth: Depth,
  pipette: Pipette,
) -> Part {
  claim is_part_for(result, portion, name, first_number) and result.depth == depth
  claim result.lines.all(line => line.has_its_fills(pipette))

  lines = lines_of(portion, name, first_number, pipette)
  left_over = portion.held_in(0) - portion.drawn_from(0)
  Part { sample: portion.sample, lines, left_over, depth }
}

// What a sample's steps need to know of the rest. `uses` counts the tubes whose names have each
// look, including the samples that are left out, and `total` is the pool's DNA.
type Context { uses: Map<Text, Int>, has_sub_pools: Bool, total: i128, run: Run, pipette: Pipette }

fn context_of(recipe: Recipe, plan: Plan) -> Context {
  claim every at, it in forecast(recipe, plan.run) {
    result.depth_of(recipe.portions[at]) == it.depth_at(100)
  }

  keys = plan.roster.samples.map(sample => look_of(sample.name))
  var uses = Map<Text, Int>()
  for key in keys + ["buffer", "pool"] { uses.get_or_insert(key, 0) += 1 }

  Context {
    uses,
    has_sub_pools: not recipe.sub_pools.is_empty(),
    total: total_amount(recipe.portions),
    run: plan.run,
    pipette: recipe.pipette,
  }
}

fn Context.depth_of(self, portion: Portion) -> Depth {
  forecast_of(portion, @total, @run).depth_at(100)
}

// What a sample's own tube is called. That's its name, unless the name could mean another tube,
// and then its tag is added, which no other sample in the pool has.
fn Context.name_of(self, sample: Sample) -> Text {
  claim result == sample.name or result == "{sample.name} [{sample.tag.spelling}]"

  look = look_of(sample.name)
  is_clear = @uses.get(look) == 1
    and not look.contains(" 1:")
    and not look.ends_with("]")
    and not (@has_sub_pools and could_mean_sub_pool(look))
  if is_clear { sample.name } else { "{sample.name} [{sample.tag.spelling}]" }
}

// Whether its only letters are those of "sub-pool", as in "subpool 2" or "sub pool #02".
fn could_mean_sub_pool(look: Str) -> Bool {
  var letters = ""
  for char in look.chars {
    if unicode.is_letter(char) { letters.push_char(char) }
  }

  letters == "subpool"
}

// Names that differ only in their case or their spaces would be taken for each other.
fn look_of(name: Str) -> Text { unicode.words(unicode.name_key(name)).join(" ") }

fn lines_of(portion: Portion, name: Str, first_number: Int, pipette: Pipette) -> List<Line> {
  claim are_steps_of(result, portion, name, first_number)
  claim result.all(line => line.has_its_fills(pipette))

  var lines = List<Line>()
  for at, step in steps_of(portion) {
    lines.push(Line {
      number: first_number + at,
      volume: step.volume,
      fills: fills_of(step.volume, pipette),
      from: label(portion, name, step.from),
      into: label(portion, name, step.into),
      hint: if step.from is :buffer { "new tube" } else if step.into is :pool { "" } else { "mix" },
      well: if step.from is :tube(0) { portion.sample.well } else { "" },
    })
  }

  lines
}

// A dilution is named for how much weaker it is than the sample, as in "Rice 1:10".
fn label(portion: Portion, name: Str, vessel: Vessel) -> Text {
  claim is_called(result, vessel, portion, name)

  match vessel {
    :buffer => "buffer"
    :pool => "pool"
    :tube(0) => name
    :tube(count) => "{name} 1:{fold_of(portion.dilutions[..count]).with_commas()}"
  }
}
