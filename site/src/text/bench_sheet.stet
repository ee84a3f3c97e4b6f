// A recipe laid out as numbered steps.
import ../rules/fills { Fills, are_fills_for, fills_of }
import ../rules/forecast { forecast, forecast_of }
import ../rules/pipette { Pipette }
import ../rules/plan { Plan, Run }
import ../rules/portion { Portion }
import ../rules/recipe { Recipe, total_amount }
import ../rules/roster { Sample }
import ../rules/steps { steps_of, taken_from }
import ../rules/sub_pools { SubPool }
import ../rules/units { Depth, Microliters }
import ./tube_names { TubeNames, is_called, sub_pool_name, vessel_name }

part specs/bench_sheet

// The steps are numbered from 1, through the whole sheet. Only one that draws from a sample's own
// tube has a well, and only one that's larger than the pipette has fills.
pub data Line {
  key number: Int,
  volume: Microliters,
  fills: List<Fills>,
  from: Text,
  into: Text,
  hint: Text = "",
  well: Text = "",
}

// One sample's steps, what they leave in its own tube, and the depth that they lead to.
pub data SampleSteps { sample: Sample, lines: List<Line>, left_over: Microliters, depth: Depth }

// One sub-pool's steps, in order, and what they leave in it.
pub data SubPoolSteps {
  key name: Text,
  buffer: List<Line>,
  samples: List<SampleSteps>,
  draw: Line,
  left_over: Microliters,
}

// The buffer goes in first, so that each small volume lands in liquid. `others` has the samples
// that are in no sub-pool.
pub data Sheet {
  buffer: List<Line>,
  sub_pools: List<SubPoolSteps>,
  others: List<SampleSteps>,
  line_count: Int,
}

pub fn sheet_of(recipe: Recipe, plan: Plan) -> Sheet {
  spec whole = context_of(recipe, plan)
  spec before_others = result.buffer.size + sub_pool_lines(result.sub_pools)
  claim result.buffer
    == if recipe.buffer == 0 {
      []
    } else {
      [
        Line {
          number: 1,
          volume: recipe.buffer,
          fills: fills_of(recipe.buffer, recipe.pipette),
          from: "buffer",
          into: "pool",
        },
      ]
    }

  claim result.sub_pools.size == recipe.sub_pools.size
  claim every at, steps in result.sub_pools {
    before = result.buffer.size + sub_pool_lines(result.sub_pools[..at])
    steps.name == "Sub-pool {at + 1}"
      and are_sub_pool_steps(steps, recipe.sub_pools[at], before, whole)
  }

  claim all_have_own_steps(result.others, recipe.others, before_others, whole)
  claim result.line_count == before_others + lines_in(result.others)
  claim result.line_count == recipe.step_count()

  claim result.buffer.all(line => line.is_doable(recipe.pipette))
  claim every steps in result.sub_pools { steps.is_doable(recipe.pipette) }
  claim every steps in result.others { steps.is_doable(recipe.pipette) }

  context = context_of(recipe, plan)
  var buffer = List<Line>()
  if recipe.buffer > 0 {
    buffer.push(context.line(1, recipe.buffer, "buffer", "pool"))
  }

  var sub_pools = List<SubPoolSteps>(), count: Int = buffer.size
  for at, tube in recipe.sub_pools {
    invariant sub_pools.size == at and count == buffer.size + sub_pool_lines(sub_pools)

    sub_pools.push(sub_pool_steps(tube, sub_pool_name(at), count, context))
    count += tube.step_count()
  }

  others = own_steps_of_all(recipe.others, count, context)
  Sheet { buffer, sub_pools, others, line_count: recipe.step_count() }
}

// What any step needs to know of the whole pool. `total` is the pool's DNA.
type Context { names: TubeNames, total: i128, run: Run, pipette: Pipette }

fn context_of(recipe: Recipe, plan: Plan) -> Context {
  claim every at, it in forecast(recipe, plan.run) {
    result.depth_of(recipe.portions[at]) == it.depth_at(100)
  }

  Context {
    names: TubeNames(plan.roster.samples, not recipe.sub_pools.is_empty()),
    total: total_amount(recipe.portions),
    run: plan.run,
    pipette: recipe.pipette,
  }
}

fn Context.depth_of(self, portion: Portion) -> Depth {
  forecast_of(portion, @total, @run).depth_at(100)
}

// Every line is made here, so that none can lack its fills.
fn Context.line(
  self,
  number: Int,
  volume: Microliters,
  take from: Text,
  take into: Text,
  take hint: Text = "",
  take well: Text = "",
) -> Line {
  Line { number, volume, fills: fills_of(volume, @pipette), from, into, hint, well }
}

// Here and below, `before` counts the lines that come earlier on the sheet.
fn sub_pool_steps(tube: SubPool, name: Str, before: Int, context: Context) -> SubPoolSteps {
  claim result.name == name and are_sub_pool_steps(result, tube, before, context)
  claim result.line_count() == tube.step_count()
  claim if tube.is_doable(context.pipette) { result.is_doable(context.pipette) }

  var buffer = List<Line>()
  if tube.buffer > 0 {
    buffer.push(context.line(before + 1, tube.buffer, "buffer", name, hint: "new tube"))
  }

  first = before + buffer.size + 1
  var samples = List<SampleSteps>()
  for at, portion in tube.portions {
    Portion { sample, volume, .. } = portion
    hint = if at == 0 and buffer.is_empty() { "new tube" } else { "" }
    line = context.line(
      first + at,
      volume,
      context.names.of(sample),
      name,
      hint: hint,
      well: sample.well,
    )
    samples.push(SampleSteps {
      sample,
      lines: [line],
      left_over: sample.stock - volume,
      depth: context.depth_of(portion),
    })
  }

  draw = context.line(first + samples.size, tube.draw, name, "pool", hint: "mix first")
  SubPoolSteps { name, buffer, samples, draw, left_over: tube.left_over() }
}

fn own_steps_of_all(portions: [Portion], before: Int, context: Context) -> List<SampleSteps> {
  claim all_have_own_steps(result, portions, before, context)
  claim lines_in(result) == portions.sum(it => 2 * it.dilutions.size + 1)
  claim every steps in result { steps.lines.all(line => line.has_its_fills(context.pipette)) }

  var samples = List<SampleSteps>(), count = before
  for at, portion in portions {
    invariant samples.size == at and count == before + lines_in(samples)
    invariant lines_in(samples) == portions[..at].sum(it => 2 * it.dilutions.size + 1)

    steps = own_steps(portion, count, context)
    count += steps.lines.size
    samples.push(steps)
  }

  samples
}

// A sample that's in no sub-pool has its own dilutions, if it needs any, and then joins the pool.
fn own_steps(portion: Portion, before: Int, context: Context) -> SampleSteps {
  claim are_own_steps(result, portion, before, context)
  claim result.lines.all(line => line.has_its_fills(context.pipette))

  SampleSteps {
    sample: portion.sample,
    lines: lines_of(portion, before, context),
    left_over: portion.held_in(0) - portion.drawn_from(0),
    depth: context.depth_of(portion),
  }
}

fn lines_of(portion: Portion, before: Int, context: Context) -> List<Line> {
  claim are_steps_of(result, portion, context.names.of(portion.sample), before + 1)
  claim result.all(line => line.has_its_fills(context.pipette))

  name = context.names.of(portion.sample)
  var lines = List<Line>()
  for at, step in steps_of(portion) {
    lines.push(
      context.line(
        before + 1 + at,
        step.volume,
        vessel_name(portion, name, step.from),
        vessel_name(portion, name, step.into),
        hint: if step.from is :buffer {
          "new tube"
        } else if step.into is :pool {
          ""
        } else {
          "mix"
        },
        well: if step.from is :tube(0) { portion.sample.well } else { "" },
      )
    )
  }

  lines
}
