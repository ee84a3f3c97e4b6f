// The run, the pool that's wanted and the pipette.
import widgets/toasts
import ../rules/pipette { Setting, range_rule }
import ../rules/plan { MillionReads, ReadLength }
import ../rules/recipe { Recipe, other_choice }
import ../state/bench
import ./format { tidy }
import ./number_field { NumberField, OptionalNumberField }

// These are the makers' nominal figures for paired reads.
table Machine  | label: Str                | million_reads: MillionReads | read_length: ReadLength {
  miseq        | "MiSeq v3, 2×300"         | 25                          | 600
  nextseq_p1   | "NextSeq P1, 2×150"       | 100                         | 300
  nextseq_p2   | "NextSeq P2, 2×150"       | 400                         | 300
  nextseq_p3   | "NextSeq P3, 2×150"       | 1_200                       | 300
  novaseq_lane | "NovaSeq S4 lane, 2×150"  | 2_500                       | 300
  novaseq      | "NovaSeq S4 whole, 2×150" | 10_000                      | 300
}

pub view Settings() {
  <aside class="panel" aria-label="Settings">
    <RunFields/>
    <GoalFields/>
    <PipetteFields/>
  </aside>
}

fn choose(machine: Machine?) {
  chosen = machine else return
  bench.change(it => {
    it.run.million_reads = chosen.million_reads
    it.run.read_length = chosen.read_length
  })
}

view RunFields() {
  live run = bench.plan.run
  live machine = Machine.all.first_where(
    it => it.million_reads == @run.million_reads and it.read_length == @run.read_length
  )

  <fieldset>
    <legend>"The run"</legend>
    <select aria-label="Machine" value={@machine} on.change={choose(value)}>
      if @machine is none { <option value="">"My own figures"</option> }
      for choice in Machine.all { <option value={choice.name}>{choice.label}</option> }
    </select>
    <label>
      "Reads, millions"
      <NumberField
        number={@run.million_reads}
        on.enter={bench.change(it => it.run.million_reads = value)}
      />
    </label>
    <label>
      "Bases per read"
      <NumberField
        data-tip="Count both ends of a pair, so 2×150 is 300"
        number={@run.read_length}
        on.enter={bench.change(it => it.run.read_length = value)}
      />
    </label>
    <label>
      "Usable, %"
      <NumberField
        data-tip="What's left after duplicates, controls and trimming"
        number={@run.usable}
        on.enter={bench.change(it => it.run.usable = value)}
      />
    </label>
  </fieldset>
}

view GoalFields() {
  live goal = bench.plan.goal

  <fieldset>
    <legend>"The pool to make"</legend>
    <label>
      "Volume, µL"
      <NumberField number={@goal.volume} on.enter={bench.change(it => it.goal.volume = value)}/>
    </label>
    <label>
      "Concentration, nM"
      <NumberField
        number={@goal.concentration}
        on.enter={bench.change(it => it.goal.concentration = value)}
      />
    </label>
    <SubPoolChoice/>
  </fieldset>
}

fn foretell(other: Recipe?, is_on: Bool) -> Text {
  recipe = other else {
    return "{if is_on { "Turning sub-pools off" } else { "Sub-pools" }} would change nothing."
  }

  work = "{recipe.step_count().with_noun("step")}, {recipe.extra_tubes().with_noun("extra tube")}"
  made = "{tidy(recipe.volume())} µL at {tidy(recipe.concentration())} nM"
  "{if is_on { "Without" } else { "With" }} them: {work}, and {made}."
}

view SubPoolChoice() {
  live is_on = bench.plan.uses_sub_pools

  <div class="choice">
    <label>
      <input
        type="checkbox"
        aria-describedby="other-choice"
        checked={@is_on}
        on.change={bench.change(it => it.uses_sub_pools = checked)}
      />
      "Use sub-pools"
    </label>
    <p id="other-choice" class="muted">
      {foretell(other_choice(bench.plan, bench.recipe), @is_on)}
    </p>
  </div>
}

// It's judged against the newest saved pipette, which another tab may just have changed.
fn set_pipette(setting: Setting) {
  bench.change(it => if it.pipette.given(setting) is some(pipette) { it.pipette = pipette })
  if bench.plan.pipette.given(setting) is none {
    toasts.show("That wasn't kept. {range_rule}", kind: :warning)
  }
}

view PipetteFields() {
  live pipette = bench.plan.pipette

  <fieldset>
    <legend>"Your pipette"</legend>
    <label>
      "Minimum, µL"
      <NumberField number={@pipette.minimum} on.enter={set_pipette(:minimum(value))}/>
    </label>
    <label>
      "Increment, µL"
      <NumberField
        data-tip="Every volume is rounded to a multiple of this"
        number={@pipette.increment}
        on.enter={set_pipette(:increment(value))}
      />
    </label>
    <label>
      "Maximum, µL"
      <OptionalNumberField
        data-tip="A larger step is done in fills. Leave it blank for no maximum"
        number={@pipette.maximum}
        on.enter={set_pipette(:maximum(value))}
      />
    </label>
  </fieldset>
}
