part of bench_sheet

// Whether the lines are a portion's steps, in order, with the same volumes and vessels.
spec fn are_steps_of(lines: [Line], portion: Portion, name: Str, first_number: Int) -> Bool {
  steps = steps_of(portion)
  lines.size == steps.size and every at, line in lines {
    line.number == first_number + at
      and line.volume == steps[at].volume
      and is_called(line.from, steps[at].from, portion, name)
      and is_called(line.into, steps[at].into, portion, name)
      and line.well == if steps[at].from == :tube(0) { portion.sample.well } else { "" }
  }
}

// Whether these are a portion's own steps, which follow `before` others.
spec fn are_own_steps(steps: SampleSteps, portion: Portion, before: Int, context: Context) -> Bool {
  steps.sample == portion.sample
    and are_steps_of(steps.lines, portion, context.names.of(portion.sample), before + 1)
    and steps.left_over.units
      == portion.sample.stock.units - taken_from(steps_of(portion), :tube(0))
    and steps.depth == context.depth_of(portion)
}

pub spec fn lines_in(samples: [SampleSteps]) -> Int { samples.sum(it => it.lines.size) }

spec fn all_have_own_steps(
  samples: [SampleSteps],
  portions: [Portion],
  before: Int,
  context: Context,
) -> Bool {
  samples.size == portions.size and every at, steps in samples {
    are_own_steps(steps, portions[at], before + lines_in(samples[..at]), context)
  }
}

spec fn Line.moves(self, number: Int, volume: Microliters, from: Str, into: Str) -> Bool {
  @number == number and @volume == volume and @from == from and @into == into
}

// Whether a sample has just one step, which puts a portion's volume in a sub-pool, undiluted.
spec fn is_put_in(
  steps: SampleSteps,
  portion: Portion,
  into: Str,
  number: Int,
  context: Context,
) -> Bool {
  steps.sample == portion.sample
    and steps.lines.size == 1
    and steps.lines[0].moves(number, portion.volume, context.names.of(portion.sample), into)
    and steps.lines[0].well == portion.sample.well
    and steps.left_over.units == portion.sample.stock.units - portion.volume.units
    and steps.depth == context.depth_of(portion)
}

// Whether the steps have a sub-pool's very volumes, and end with its draw.
spec fn are_sub_pool_steps(
  steps: SubPoolSteps,
  tube: SubPool,
  before: Int,
  context: Context,
) -> Bool {
  first = before + steps.buffer.size + 1
  steps.buffer.size == (if tube.buffer == 0 { 0 } else { 1 })
    and steps.buffer.all(
      it => it.moves(before + 1, tube.buffer, "buffer", steps.name) and it.well == ""
    )
    and steps.samples.size == tube.portions.size
    and (every at, it in steps.samples {
      is_put_in(it, tube.portions[at], steps.name, first + at, context)
    })
    and steps.draw.moves(first + steps.samples.size, tube.draw, steps.name, "pool")
    and steps.draw.well == ""
}

pub spec fn SubPoolSteps.line_count(self) -> Int { @buffer.size + lines_in(@samples) + 1 }

pub spec fn sub_pool_lines(sub_pools: [SubPoolSteps]) -> Int {
  sub_pools.sum(it => it.line_count())
}

spec fn Line.has_its_fills(self, pipette: Pipette) -> Bool { @fills == fills_of(@volume, pipette) }

spec fn Line.is_doable(self, pipette: Pipette) -> Bool {
  pipette.can_measure(@volume)
    and @has_its_fills(pipette)
    and are_fills_for(@fills, @volume, pipette)
}

// Nothing that's printed is too little or too much to pipette, or leaves a tube with less than
// nothing.
spec fn SampleSteps.is_doable(self, pipette: Pipette) -> Bool {
  @left_over >= 0 and @lines.all(line => line.is_doable(pipette))
}

spec fn liquid_in(lines: [Line]) -> Int { lines.sum(line => line.volume.units) }

spec fn SubPoolSteps.is_doable(self, pipette: Pipette) -> Bool {
  held = liquid_in(@buffer) + @samples.sum(it => liquid_in(it.lines))
  @buffer.all(line => line.is_doable(pipette))
    and @samples.all(it => it.is_doable(pipette))
    and @draw.is_doable(pipette)
    and 0 < @left_over.units == held - @draw.volume.units
}
