// A recipe laid out as numbered steps.
import ../rules/fills { Fills, are_fills_for, fills_of }
import ../rules/forecast { forecast, forecast_of }
import ../rules/pipette { Pipette }
import ../rules/plan { Plan, Run }
import ../rules/portion { Portion }
import ../rules/recipe { Recipe, total_amount }
import ../rules/roster { Sample }
import ../rules/steps { steps_of, taken_from }
import ../rules/sub_pools { SubPool }
import ../rules/units { Depth, Microliters }
import ./tube_names { TubeNames, is_called, sub_pool_name, vessel_name }

part specs/bench_sheet

// The steps are numbered from 1, through the whole sheet. Only one that draws from a sample's own
// tube has a well, and only one that's larger than the pipette has fills.
pub data Line {
  key number: Int,
  volume: Microliters,
  fills: List<Fills>,
  from: Text,
  into: Text,
  hint: Text = "",
  well: Text = "",
}

// One sample's steps, what they leave in its own tube, and the depth that they lead to.
pub data Part { sample: Sample, lines: List<Line>, left_over: Microliters, depth: Depth }

// One sub-pool's steps, in order, and what they leave in it.
pub data Section {
  key name: Text,
  buffer: List<Line>,
  parts: List<Part>,
  draw: Line,
  left_over: Microliters,
}

// The buffer goes in first, so that each small volume lands in liquid. `parts` has the samples that
// are in no sub-pool.
pub data Sheet { buffer: List<Line>, sections: List<Section>, parts: List<Part>, line_count: Int }

pub fn sheet_of(recipe: Recipe, plan: Plan) -> Sheet {
  spec whole = context_of(recipe, plan)
  spec before_parts = result.buffer.size + section_lines(result.sections)
  claim result.buffer
    == if recipe.buffer == 0 {
      []
    } else {
      [
        Line {
          number: 1,
          volume: recipe.buffer,
          fills: fills_of(recipe.buffer, recipe.pipette),
          from: "buffer",
          into: "pool",
        },
      ]
    }

  claim result.sections.size == recipe.sub_pools.size
  claim every at, section in result.sections {
    before = result.buffer.size + section_lines(result.sections[..at])
    section.name == "Sub-pool {at + 1}"
      and is_section_for(section, recipe.sub_pools[at], before, whole)
  }

  claim are_parts_for(result.parts, recipe.others, before_parts, whole)
  claim result.line_count == before_parts + lines_in(result.parts)
  claim result.line_count == recipe.step_count()

  claim result.buffer.all(line => line.is_doable(recipe.pipette))
  claim every section in result.sections { section.is_doable(recipe.pipette) }
  claim every part in result.parts { part.is_doable(recipe.pipette) }

  var buffer = List<Line>()
  if recipe.buffer > 0 {
    fills = fills_of(recipe.buffer, recipe.pipette)
    buffer.push(Line { number: 1, volume: recipe.buffer, fills, from: "buffer", into: "pool" })
  }

  context = context_of(recipe, plan)
  var sections = List<Section>(), count: Int = buffer.size
  for at, tube in recipe.sub_pools {
    invariant sections.size == at and count == buffer.size + section_lines(sections)

    sections.push(section_for(tube, sub_pool_name(at), count, context))
    count += tube.step_count()
  }

  parts = parts_for(recipe.others, count, context)
  Sheet { buffer, sections, parts, line_count: recipe.step_count() }
}

fn section_for(tube: SubPool, name: Str, before: Int, context: Context) -> Section {
  claim result.name == name and is_section_for(result, tube, before, context)
  claim result.line_count() == tube.step_count()
  claim if tube.is_doable(context.pipette) { result.is_doable(context.pipette) }

  var buffer = List<Line>()
  if tube.buffer > 0 {
    buffer.push(Line {
      number: before + 1,
      volume: tube.buffer,
      fills: fills_of(tube.buffer, context.pipette),
      from: "buffer",
      into: name,
      hint: "new tube",
    })
  }

  first = before + buffer.size + 1
  var parts = List<Part>()
  for at, portion in tube.portions {
    Portion { sample, volume, .. } = portion
    line = Line {
      number: first + at,
      volume,
      fills: fills_of(volume, context.pipette),
      from: context.names.of(sample),
      into: name,
      hint: if at == 0 and buffer.is_empty() { "new tube" } else { "" },
      well: sample.well,
    }

    parts.push(Part {
      sample,
      lines: [line],
      left_over: sample.stock - volume,
      depth: context.depth_of(portion),
    })
  }

  draw = Line {
    number: first + parts.size,
    volume: tube.draw,
    fills: fills_of(tube.draw, context.pipette),
    from: name,
    into: "pool",
    hint: "mix first",
  }

  Section { name, buffer, parts, draw, left_over: tube.left_over() }
}

fn parts_for(portions: [Portion], before: Int, context: Context) -> List<Part> {
  claim are_parts_for(result, portions, before, context)
  claim lines_in(result) == portions.sum(it => 2 * it.dilutions.size + 1)
  claim every part in result { part.lines.all(line => line.has_its_fills(context.pipette)) }

  var parts = List<Part>(), count = before
  for at, portion in portions {
    invariant parts.size == at and count == before + lines_in(parts)

    part = part_for(
      portion,
      context.names.of(portion.sample),
      count + 1,
      context.depth_of(portion),
      context.pipette,
    )
    count += part.lines.size
    parts.push(part)
  }

  parts
}

fn part_for(
  portion: Portion,
  name: Str,
  first_number: Int,
  depth: Depth,
  pipette: Pipette,
) -> Part {
  claim is_part_for(result, portion, name, first_number) and result.depth == depth
  claim result.lines.all(line => line.has_its_fills(pipette))

  lines = lines_of(portion, name, first_number, pipette)
  left_over = portion.held_in(0) - portion.drawn_from(0)
  Part { sample: portion.sample, lines, left_over, depth }
}

// What a sample's steps need to know of the rest. `total` is the pool's DNA.
type Context { names: TubeNames, total: i128, run: Run, pipette: Pipette }

fn context_of(recipe: Recipe, plan: Plan) -> Context {
  claim every at, it in forecast(recipe, plan.run) {
    result.depth_of(recipe.portions[at]) == it.depth_at(100)
  }

  Context {
    names: TubeNames(plan.roster.samples, not recipe.sub_pools.is_empty()),
    total: total_amount(recipe.portions),
    run: plan.run,
    pipette: recipe.pipette,
  }
}

fn Context.depth_of(self, portion: Portion) -> Depth {
  forecast_of(portion, @total, @run).depth_at(100)
}

fn lines_of(portion: Portion, name: Str, first_number: Int, pipette: Pipette) -> List<Line> {
  claim are_steps_of(result, portion, name, first_number)
  claim result.all(line => line.has_its_fills(pipette))

  var lines = List<Line>()
  for at, step in steps_of(portion) {
    lines.push(Line {
      number: first_number + at,
      volume: step.volume,
      fills: fills_of(step.volume, pipette),
      from: vessel_name(portion, name, step.from),
      into: vessel_name(portion, name, step.into),
      hint: if step.from is :buffer { "new tube" } else if step.into is :pool { "" } else { "mix" },
      well: if step.from is :tube(0) { portion.sample.well } else { "" },
    })
  }

  lines
}
