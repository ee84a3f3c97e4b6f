// The bench sheet, to tick off on the screen or to print.
import icons { Icon }
import widgets/dialog
import ../rules/fills { fills_text }
import ../rules/pipette { Pipette }
import ../state/bench
import ../state/ticks
import ../text/bench_sheet { Line, SampleSteps, SubPoolSteps }
import ../text/steps_csv { write_steps }
import ./download { download_csv }
import ./format { bases, hue_of, tidy, times, title_of }
import ./notices { Notices }

live marks = ticks.marks_on(bench.signature)

pub view Checklist() {
  <section class="panel sheet">
    <Heading/>
    <Notices/>
    <ChangeWarning/>
    if bench.recipe.portions.is_empty() {
      if @marks.left_behind > 0 { <p class="screen-only"><ClearButton/></p> }
      <p class="empty">
        "There's nothing to pipette yet. Put some samples in the pool, under Design."
      </p>
    } else {
      <Progress/>
      <ol class="parts">
        if not bench.sheet.buffer.is_empty() { <BufferPart lines={bench.sheet.buffer}/> }
        for steps in bench.sheet.sub_pools { <SubPoolPart sub_pool={steps}/> }
        for steps in bench.sheet.others key steps.sample.id { <SamplePart steps={steps}/> }
      </ol>
      <p class="result">
        "Mix well. The pool is "
        <b>"{bench.recipe.volume()} µL at {bench.recipe.concentration()} nM"</b>
        "."
      </p>
    }
  </section>
}

fn range_of(pipette: Pipette) -> Text {
  most = pipette.maximum else return "{tidy(pipette.minimum)} µL or more"
  "from {tidy(pipette.minimum)} to {tidy(most)} µL"
}

view Heading() {
  live pipette = bench.plan.pipette
  live is_empty = bench.recipe.portions.is_empty()

  <header>
    <hgroup>
      <h2>{title_of(bench.plan)}</h2>
      <p class="muted">
        "For a pipette that takes {range_of(@pipette)}, by {tidy(@pipette.increment)} µL. "
        "Depths are for a run with {bases(bench.summary.usable)} usable."
      </p>
    </hgroup>
    <div class="row screen-only">
      <button
        disabled={@is_empty}
        on.click={download_csv("{title_of(bench.plan)} steps", write_steps(bench.sheet))}
      >
        <Icon name={icons.download}/>"Download CSV"
      </button>
      <button class="primary" disabled={@is_empty} on.click={Window.print()}>
        <Icon name={icons.printer}/>"Print"
      </button>
    </div>
  </header>
}

action clear_ticks() {
  skip if running

  if await dialog.confirm("Clear this sheet's ticks?", accept: "Clear") {
    ticks.clear(bench.signature)
  }
}

view ChangeWarning() {
  if @marks.left_behind > 0 {
    <p class="alert warning screen-only" role="alert">
      "The sheet has changed since you ticked {@marks.left_behind.with_noun("step")}. "
      "If you're partway through that pool, go back to it with the Undo or Redo button, and the ticks will come back."
    </p>
  }
}

view ClearButton() {
  <button
    class="ghost small"
    disabled={@marks.done.size + @marks.left_behind == 0}
    on.click={clear_ticks()}
  >
    "Clear ticks"
  </button>
}

view Progress() {
  <div class="progress screen-only">
    <progress
      aria-label="Steps done"
      value={@marks.done.size}
      max={bench.sheet.line_count}
    ></progress>
    <span role="status">
      "{@marks.done.size} of {bench.sheet.line_count.with_noun("step")} done"
    </span>
    <ClearButton/>
  </div>
}

view SubPoolPart(sub_pool: SubPoolSteps) {
  <li class="sub-pool">
    <h3>
      <span class="unbroken">{sub_pool.name}</span> <small class="muted">
        "{sub_pool.samples.size.with_noun("sample")}, undiluted"
      </small>
    </h3>
    <ol class="parts">
      if not sub_pool.buffer.is_empty() {
        <BufferPart lines={sub_pool.buffer} sub_pool={sub_pool.name}/>
      }
      for steps in sub_pool.samples key steps.sample.id {
        <SamplePart steps={steps} sub_pool={sub_pool.name}/>
      }
      <li class="part">
        <h3>"Into the pool"</h3>
        <Lines lines={[sub_pool.draw]} sub_pool={sub_pool.name}/>
        <p class="outcome">
          <small>
            "{sub_pool.left_over} µL left in " <span class="unbroken">{sub_pool.name}</span>
          </small>
        </p>
      </li>
    </ol>
  </li>
}

view BufferPart(lines: [Line], sub_pool: Str = "") {
  <li class="part">
    <h3><span class="dot water"></span>"Buffer"</h3>
    <Lines lines={lines} sub_pool={sub_pool}/>
  </li>
}

view SamplePart(steps: SampleSteps, sub_pool: Str = "") {
  <li class="part hued" style.--hue={hue_of(steps.sample.id)}>
    <h3>
      <span class="dot"></span>
      <span>{steps.sample.name} <small class="tag">{steps.sample.tag.spelling}</small></span>
    </h3>
    <Lines lines={steps.lines} sub_pool={sub_pool}/>
    <p class="outcome">
      <b class.danger={steps.depth < steps.sample.wanted}>{times(steps.depth)}</b>
      " for {tidy(steps.sample.wanted)}× wanted"
      <small>"{steps.left_over} µL left over"</small>
    </p>
  </li>
}

// A sub-pool's name stays on one line. Other names may wrap, and get no span of their own, since
// that slows a long sheet.
view Lines(lines: [Line], sub_pool: Str) {
  <div class="lines">
    for line in lines {
      <label class="line" class.done={@marks.done.has(line.number)}>
        <input
          type="checkbox"
          checked={@marks.done.has(line.number)}
          on.change={ticks.set_done(bench.signature, line.number, checked)}
        />
        <b>"{line.volume} µL"</b>
        <span>
          if line.from == sub_pool {
            " " <span class="unbroken">{line.from}</span> " "
          } else {
            " {line.from} "
          }
          if not line.well.is_empty() { <b class="well">"(well {line.well})"</b> " " }
          <span class="muted">"into"</span>
          if line.into == sub_pool {
            " " <span class="unbroken">{line.into}</span>
          } else {
            " {line.into}"
          }
          if not line.hint.is_empty() { " " <span class="badge">{line.hint}</span> }
        </span>
        if not line.fills.is_empty() { " " <span class="fills">{fills_text(line.fills)}</span> }
      </label>
    }
  </div>
}
