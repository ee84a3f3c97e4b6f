// A drawing of the run's reads above the tube, with a ribbon from each sample's share of the one to
// its layer in the other.
import ../rules/forecast { Forecast }
import ../rules/recipe { Recipe }
import ../state/bench
import ../text/tube_names { sub_pool_name }
import ./format { hue_of, percent, tidy }

// No screen has room for a label in less, and hundreds of hidden ones are slow to lay out.
const narrowest_label = 2.0

// Both are percentages of the drawing's width.
data Span { start: F64 = 0.0, width: F64 = 0.0 }

// What one step puts in the tube. A sample's layer has its id. A sub-pool's has a name, and an id
// below 0.
data Layer { key id: Int, name: Text = "", volume: Text, tip: Text, span: Span }

// A sample's reads, and its part of the layer that it's in.
data Band { key id: Int, layer: Int, name: Text, share: Text, tip: Text, reads: Span, liquid: Span }

data Drawing { bands: List<Band> = [], layers: List<Layer> = [] }

// Where a sample is in a sub-pool's layer.
data Place { layer: Int, sub_pool: Text, span: Span }

fn Span.end(self) -> F64 { @start + @width }

fn Span.next(self, fraction: F64) -> Span { Span { start: @end(), width: 100.0 * fraction } }

fn drawing_of(recipe: Recipe, forecasts: [Forecast]) -> Drawing {
  pool_volume = F64(recipe.volume())
  var drawing = Drawing {}, places = Map<Int, Place>(), reads = Span {}, liquid = Span {}
  for at, tube in recipe.sub_pools {
    (id, name, volume) = (-1 - at, sub_pool_name(at), tidy(tube.draw))
    var span = liquid
    for it in tube.portions {
      span = span.next(F64(it.volume) / F64(tube.fold) / pool_volume)
      places[it.sample.id] = Place { layer: id, sub_pool: name, span }
    }

    liquid = liquid.next(F64(tube.draw) / pool_volume)
    tip = "{name}: {volume}\u{a0}µL, with {tube.portions.size.with_noun("sample")}"
    drawing.layers.push(Layer { id, name, volume, tip, span: liquid })
  }

  for at, portion in recipe.portions {
    reads = reads.next(forecasts[at].share())
    (id, name) = (portion.sample.id, portion.sample.name)
    (share, volume) = (percent(forecasts[at].share()), tidy(portion.volume))
    var tip = "{name}: {share} of the reads, from {volume}\u{a0}µL"
    if places.get(id) is some(place) {
      tip += " in {place.sub_pool}"
      drawing.bands.push(Band {
        id,
        layer: place.layer,
        name,
        share,
        tip,
        reads,
        liquid: place.span,
      })
    } else {
      if not portion.dilutions.is_empty() { tip += " of its dilution" }
      liquid = liquid.next(F64(portion.volume) / pool_volume)
      drawing.bands.push(Band { id, layer: id, name, share, tip, reads, liquid })
      drawing.layers.push(Layer { id, volume, tip, span: liquid })
    }
  }

  drawing
}

// Pointing at a sub-pool lights up all of its samples.
fn Band.is_lit_by(self, pointed: Int?) -> Bool { pointed == @id or pointed == @layer }

fn ribbon(top: Span, bottom: Span) -> Text {
  (a, b) = (top.start.to_fixed(2), top.end().to_fixed(2))
  (c, d) = (bottom.start.to_fixed(2), bottom.end().to_fixed(2))
  "M{a} 0C{a} 5 {c} 5 {c} 10H{d}C{d} 5 {b} 5 {b} 0Z"
}

pub view Ribbons() {
  var pointed: Int? = none
  live drawing = drawing_of(bench.recipe, bench.forecasts)
  live pointed_layer = @drawing.bands.first_where(it => it.is_lit_by(@pointed))?.layer

  <figure
    role="img"
    aria-label="Each sample's share of the reads, joined to its volume in the tube"
    on.pointerleave={@pointed = none}
  >
    <small>"Share of the reads"</small>
    <div class="reads">
      for band in @drawing.bands {
        <Segment
          id={band.id}
          tip={band.tip}
          span={band.reads}
          is_pointed={band.is_lit_by(@pointed)}
          on.point={@pointed = band.id}
        >
          <b>{band.share}</b>
          <span>{band.name}</span>
        </Segment>
      }
    </div>
    <svg viewBox="0 0 100 10" preserveAspectRatio="none">
      for band in @drawing.bands {
        <path
          class="hued"
          class.pointed={band.is_lit_by(@pointed)}
          style.--hue={hue_of(band.id)}
          d={ribbon(band.reads, band.liquid)}
          on.pointerenter={@pointed = band.id}
        />
      }
    </svg>
    <div class="cap"></div>
    <div class="tube">
      for layer in @drawing.layers {
        <Segment
          id={layer.id}
          tip={layer.tip}
          span={layer.span}
          is_pointed={@pointed_layer == layer.id}
          on.point={@pointed = layer.id}
        >
          <b>{layer.volume}</b>
          if layer.id < 0 { <span>{layer.name}</span> }
        </Segment>
      }
      if bench.recipe.buffer > 0 {
        <div class="buffer" on.pointerenter={@pointed = none}>
          <span>"Buffer {tidy(bench.recipe.buffer)}"</span>
        </div>
      }
    </div>
    // A sub-pool's layer is often too thin for its label, so it's named here too.
    <small class="key">
      "Microliters in the tube"
      for layer in @drawing.layers.filter(it => it.id < 0) {
        <span class="sub-pool" style.--hue={hue_of(layer.id)}>
          <i class="dot"></i> " {layer.name}: {layer.volume} µL"
        </span>
      }
    </small>
  </figure>
}

view Segment(id: Int, tip: Str, span: Span, is_pointed: Bool, on.point, children: view()) {
  <div
    class="segment hued"
    class.pointed={is_pointed}
    class.sub-pool={id < 0}
    style.--hue={hue_of(id)}
    style.width="{span.width.round_to(2)}%"
    data-tip={tip}
    data-tip-side="top"
    on.pointerenter={on.point()}
  >
    if span.width >= narrowest_label { <div class="label">children()</div> }
  </div>
}
