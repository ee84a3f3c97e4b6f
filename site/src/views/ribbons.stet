// A drawing of the run's reads above the tube, with a ribbon from each sample's share of the one to
// its layer in the other.
import ../rules/forecast { Forecast }
import ../rules/recipe { Recipe }
import ../state/bench
import ./format { hue_of, percent, tidy }

// No screen has room for a label in less, and hundreds of hidden ones are slow to lay out.
const narrowest_label = 2.0

// Both are percentages of the drawing's width.
data Span { start: F64 = 0.0, width: F64 = 0.0 }

data Band {
  key id: Int,
  name: Text,
  share: Text,
  volume: Text,
  tip: Text,
  reads: Span,
  liquid: Span,
}

fn Span.end(self) -> F64 { @start + @width }

fn Span.next(self, fraction: F64) -> Span { Span { start: @end(), width: 100.0 * fraction } }

fn bands_of(recipe: Recipe, forecasts: [Forecast]) -> List<Band> {
  pool_volume = F64(recipe.volume())
  var bands = List<Band>(), reads = Span {}, liquid = Span {}
  for at, portion in recipe.portions {
    reads = reads.next(forecasts[at].share())
    liquid = liquid.next(F64(portion.volume) / pool_volume)
    (name, share, volume) =
      (portion.sample.name, percent(forecasts[at].share()), tidy(portion.volume))
    diluted = if portion.dilutions.is_empty() { "" } else { " of its dilution" }
    tip = "{name}: {share} of the reads, from {volume}\u{a0}µL{diluted}"
    bands.push(Band { id: portion.sample.id, name, share, volume, tip, reads, liquid })
  }

  bands
}

fn ribbon(top: Span, bottom: Span) -> Text {
  (a, b) = (top.start.to_fixed(2), top.end().to_fixed(2))
  (c, d) = (bottom.start.to_fixed(2), bottom.end().to_fixed(2))
  "M{a} 0C{a} 5 {c} 5 {c} 10H{d}C{d} 5 {b} 5 {b} 0Z"
}

pub view Ribbons() {
  var pointed: Int? = none
  live bands = bands_of(bench.recipe, bench.forecasts)

  <figure
    role="img"
    aria-label="Each sample's share of the reads, joined to its volume in the tube"
    on.pointerleave={@pointed = none}
  >
    <small>"Share of the reads"</small>
    <div class="reads">
      for band in @bands {
        <Segment
          band={band}
          span={band.reads}
          is_pointed={@pointed == band.id}
          on.point={@pointed = band.id}
        >
          <b>{band.share}</b>
          <span>{band.name}</span>
        </Segment>
      }
    </div>
    <svg viewBox="0 0 100 10" preserveAspectRatio="none">
      for band in @bands {
        <path
          class="hued"
          class.pointed={@pointed == band.id}
          style.--hue={hue_of(band.id)}
          d={ribbon(band.reads, band.liquid)}
          on.pointerenter={@pointed = band.id}
        />
      }
    </svg>
    <div class="cap"></div>
    <div class="tube">
      for band in @bands {
        <Segment
          band={band}
          span={band.liquid}
          is_pointed={@pointed == band.id}
          on.point={@pointed = band.id}
        >
          <b>{band.volume}</b>
        </Segment>
      }
      if bench.recipe.buffer > 0 {
        <div class="buffer" on.pointerenter={@pointed = none}>
          <span>"Buffer {tidy(bench.recipe.buffer)}"</span>
        </div>
      }
    </div>
    <small>"Microliters in the tube"</small>
  </figure>
}

view Segment(band: Band, span: Span, is_pointed: Bool, on.point, children: view()) {
  <div
    class="segment hued"
    class.pointed={is_pointed}
    style.--hue={hue_of(band.id)}
    style.width="{span.width.round_to(2)}%"
    data-tip={band.tip}
    data-tip-side="top"
    on.pointerenter={on.point()}
  >
    if span.width >= narrowest_label { <div class="label">children()</div> }
  </div>
}
