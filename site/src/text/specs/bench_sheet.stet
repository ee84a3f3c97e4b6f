part of bench_sheet

// Whether the lines are a portion's steps, in order, with the same volumes and vessels.
spec fn are_steps_of(lines: [Line], portion: Portion, name: Str, first_number: Int) -> Bool {
  steps = steps_of(portion)
  lines.size == steps.size and every at, line in lines {
    line.number == first_number + at
      and line.volume == steps[at].volume
      and is_called(line.from, steps[at].from, portion, name)
      and is_called(line.into, steps[at].into, portion, name)
      and line.well == if steps[at].from == :tube(0) { portion.sample.well } else { "" }
  }
}

spec fn is_part_for(part: Part, portion: Portion, name: Str, first_number: Int) -> Bool {
  part.sample == portion.sample
    and are_steps_of(part.lines, portion, name, first_number)
    and part.left_over.units == portion.sample.stock.units - taken_from(steps_of(portion), :tube(0))
}

pub spec fn lines_in(parts: [Part]) -> Int { parts.sum(part => part.lines.size) }

// Whether the parts are these portions' own steps, which follow `before` others.
spec fn are_parts_for(parts: [Part], portions: [Portion], before: Int, context: Context) -> Bool {
  parts.size == portions.size and every at, part in parts {
    first_number = before + lines_in(parts[..at]) + 1
    is_part_for(part, portions[at], context.names.of(portions[at].sample), first_number)
      and part.depth == context.depth_of(portions[at])
  }
}

spec fn Line.moves(self, number: Int, volume: Microliters, from: Str, into: Str) -> Bool {
  @number == number and @volume == volume and @from == from and @into == into
}

// Whether a part has just one step, which puts a portion's volume in a sub-pool, undiluted.
spec fn is_put_in(part: Part, portion: Portion, into: Str, number: Int, context: Context) -> Bool {
  part.sample == portion.sample
    and part.lines.size == 1
    and part.lines[0].moves(number, portion.volume, context.names.of(portion.sample), into)
    and part.lines[0].well == portion.sample.well
    and part.left_over.units == portion.sample.stock.units - portion.volume.units
    and part.depth == context.depth_of(portion)
}

// Whether a section has a sub-pool's very volumes, and ends with its draw.
spec fn is_section_for(section: Section, tube: SubPool, before: Int, context: Context) -> Bool {
  first = before + section.buffer.size + 1
  section.buffer.size == (if tube.buffer == 0 { 0 } else { 1 })
    and section.buffer.all(
      it => it.moves(before + 1, tube.buffer, "buffer", section.name) and it.well == ""
    )
    and section.parts.size == tube.portions.size
    and (every at, part in section.parts {
      is_put_in(part, tube.portions[at], section.name, first + at, context)
    })
    and section.draw.moves(first + section.parts.size, tube.draw, section.name, "pool")
    and section.draw.well == ""
}

pub spec fn Section.line_count(self) -> Int { @buffer.size + lines_in(@parts) + 1 }

pub spec fn section_lines(sections: [Section]) -> Int { sections.sum(it => it.line_count()) }

spec fn Line.has_its_fills(self, pipette: Pipette) -> Bool { @fills == fills_of(@volume, pipette) }

spec fn Line.is_doable(self, pipette: Pipette) -> Bool {
  pipette.can_measure(@volume)
    and @has_its_fills(pipette)
    and are_fills_for(@fills, @volume, pipette)
}

// Nothing that's printed is too little or too much to pipette, or leaves a tube with less than
// nothing.
spec fn Part.is_doable(self, pipette: Pipette) -> Bool {
  @left_over >= 0 and @lines.all(line => line.is_doable(pipette))
}

spec fn liquid_in(lines: [Line]) -> Int { lines.sum(line => line.volume.units) }

spec fn Section.is_doable(self, pipette: Pipette) -> Bool {
  held = liquid_in(@buffer) + @parts.sum(part => liquid_in(part.lines))
  @buffer.all(line => line.is_doable(pipette))
    and @parts.all(part => part.is_doable(pipette))
    and @draw.is_doable(pipette)
    and 0 < @left_over.units == held - @draw.volume.units
}
