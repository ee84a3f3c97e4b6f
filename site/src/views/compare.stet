// The design and the saved pools, at a yield that the person chooses.
import icons { Icon }
import ../rules/comparison { Contender, contender, leaders }
import ../rules/forecast { Forecast, Yield, highest_yield }
import ../state/bench
import ../state/saved
import ./depth_table { DepthTable }
import ./download { download_text }
import ./format { bases, hue_of, listed }
import ./slider { Slider }

var percent: Yield = 70

fn verdict(contenders: [Contender], at: Yield) -> Text {
  (titles, most) = leaders(contenders, at) else return "No sample is deep enough in any pool."
  count = most.with_noun("sample")
  if titles.size == 1 {
    return "“{titles[0]}” keeps the most deep enough, with {count}."
  }

  "{listed(titles.map(title => "“{title}”"))} each keep {count} deep enough."
}

pub view Compare(on.open) {
  live stored = saved.shelf.plans.map(plan => contender(plan.name, plan))
  live current: List<Contender> = if saved.has_current or bench.summary.pooled == 0 {
    []
  } else {
    [contender("Current design", bench.plan)]
  }

  live contenders = @current + @stored

  <Unreadable/>
  <section class="panel">
    <hgroup>
      <h2>"What if the run yields {@percent}% of what's expected?"</h2>
      <p class="verdict" role="status">{verdict(@contenders, @percent)}</p>
    </hgroup>
    <div class="lanes">
      <YieldSlider/>
      for it in @current key it.title {
        <Lane pool={it}><span class="badge">"Not saved"</span></Lane>
      }
      for it in @stored key it.title {
        <Lane pool={it}><SavedButtons pool={it} on.open={on.open()}/></Lane>
      }
    </div>
    <p class="muted">
      if @stored.is_empty() {
        "Save a pool under Design, change the shares, and come back to compare the two."
      } else {
        "Each stripe is a sample, and begins at the yield that gives it its wanted depth."
      }
    </p>
  </section>
  if not @contenders.is_empty() {
    <DepthTable contenders={@contenders} percent={@percent}/>
  }
}

view Unreadable() {
  live count = saved.shelf.unreadable.size

  if @count == 0 { return }

  <div class="alert warning unreadable">
    <p role="alert">"{@count.with_noun("saved pool")} can't be read."</p>
    <button
      class="small"
      on.click={download_text("Unreadable pools", saved.shelf.unreadable_text())}
    >
      <Icon name={icons.download}/>"Download the stored text"
    </button>
    <button class="small" on.click={saved.discard_unreadable()}>"Discard…"</button>
  </div>
}

view YieldSlider() {
  <div class="lane">
    <b>"Drag the yield"</b>
    <div class="axis">
      <div class="marks" aria-hidden="true">
        for mark in 0..=highest_yield by 20 { <span>"{mark}%"</span> }
      </div>
      <Slider
        class="slider"
        aria-label="Yield"
        aria-valuetext="{@percent}%"
        max={highest_yield}
        position={@percent}
        on.slide={@percent = value}
        on.preview={@percent = value}
      />
    </div>
  </div>
}

view Lane(pool: Contender, children: view()) {
  live summary = pool.summary
  live enough = @summary.enough_at(@percent)

  <article class="lane">
    <div class="about">
      <h3>{pool.title}</h3>
      <small>
        if @summary.safe_down_to() is some(lowest) {
          "All are deep enough from {lowest}%"
        } else {
          "Some are short even at {highest_yield}%"
        }
      </small>
      <div class="row">children()</div>
    </div>
    <Stripes forecasts={pool.forecasts} count={@summary.pooled}/>
    <p class="score" class.all={0 < @enough == @summary.pooled}>
      <b>"{@enough} of {@summary.pooled}"</b>
      <small>"from {bases((@summary.usable * @percent).div(100, :down))}"</small>
    </p>
  </article>
}

view SavedButtons(pool: Contender, on.open) {
  if pool.plan == bench.plan {
    <span class="badge primary">"Current design"</span>
  } else {
    <button
      class="small"
      aria-label="Open {pool.title}"
      on.click={if await saved.open(pool.plan) { await on.open() }}
    >
      "Open"
    </button>
  }
  <button
    class="ghost icon small"
    aria-label="Delete {pool.title}"
    data-tip="Delete"
    on.click={saved.delete(pool.title)}
  >
    <Icon name={icons.trash_2}/>
  </button>
}

// The sturdiest sample is at the bottom, so the stripes make a staircase.
view Stripes(forecasts: [Forecast], count: Size) {
  live stripes = forecasts
    .filter_map(it => it.lowest_yield().map(lowest => (lowest, it.sample)))
    .sorted_by(stripe => stripe.0)
  live rows = max(count, 1)

  <svg viewBox="0 0 {highest_yield} {@rows}" preserveAspectRatio="none" aria-hidden="true">
    for at, (lowest, sample) in @stripes key sample.id {
      <rect
        class="hued"
        class.faded={lowest > @percent}
        style.--hue={hue_of(sample.id)}
        x={lowest}
        y={@rows - 1 - at}
        width={highest_yield - lowest}
        height="1"
        data-tip="{sample.name} needs {lowest}%"
      />
    }
    <line class="expected" x1="100" x2="100" y2={@rows}/>
    <line class="chosen" x1={@percent} x2={@percent} y2={@rows}/>
  </svg>
}
