// The pool at a glance.
import ../state/bench
import ./format { bases, tidy }
import ./notices { NoticesLink }
import ./ribbons { Ribbons }
import ./saving { NewButton, SaveButton }

pub view Overview() {
  <section class="panel overview">
    <header>
      <input
        class="title"
        aria-label="Pool name"
        placeholder="Untitled pool"
        value={bench.plan.name}
        on.change={bench.change(it => it.name = value.trim())}
      />
      <div class="row"><NoticesLink/><NewButton/><SaveButton/></div>
    </header>
    if bench.recipe.portions.is_empty() {
      <p class="empty">
        "The pool is empty. Add or tick some samples below, and their shares will be drawn here."
      </p>
    } else {
      <Figures/>
      <Ribbons/>
    }
  </section>
}

view Figures() {
  live summary = bench.summary
  live enough = @summary.enough_at(100)

  <dl class="figures">
    <div class.bad={@enough < @summary.pooled}>
      <dt>"Deep enough"</dt>
      <dd>"{@enough} of {@summary.pooled}"</dd>
    </div>
    <div class.bad={@enough < @summary.pooled}>
      <dt>"Yield that all need"</dt>
      <dd>
        if @summary.safe_down_to() is some(lowest) { "{lowest}%" } else { "Out of reach" }
      </dd>
    </div>
    <div class.bad={@summary.wanted > @summary.usable}>
      <dt>"Bases wanted"</dt>
      <dd>{bases(@summary.wanted)} <small>" of {bases(@summary.usable)}"</small></dd>
    </div>
    <div>
      <dt>"Makes"</dt>
      <dd>
        "{tidy(bench.recipe.volume())} µL"
        <small>" at {tidy(bench.recipe.concentration())} nM"</small>
      </dd>
    </div>
  </dl>
}
