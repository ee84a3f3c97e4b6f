// A drawing of the run's reads above the tube, with a ribbon from each sample's share of the one to
// its layer in the other.
import ../state/bench
import ./drawing { Span, Subject, drawing_of }
import ./format { hue_of, tidy }

// No screen has room for a label in less, and hundreds of hidden ones are slow to lay out.
const narrowest_label = 2.0

fn ribbon(top: Span, bottom: Span) -> Text {
  (a, b) = (top.start.to_fixed(2), top.end().to_fixed(2))
  (c, d) = (bottom.start.to_fixed(2), bottom.end().to_fixed(2))
  "M{a} 0C{a} 5 {c} 5 {c} 10H{d}C{d} 5 {b} 5 {b} 0Z"
}

pub view Ribbons() {
  var pointed: Subject? = none
  live drawing = drawing_of(bench.recipe, bench.forecasts)
  live pointed_layer = @drawing.bands.first_where(it => it.is_lit_by(@pointed))?.place.layer

  <figure
    role="img"
    aria-label="Each sample's share of the reads, joined to its volume in the tube"
    on.pointerleave={@pointed = none}
  >
    <small>"Share of the reads"</small>
    <div class="reads">
      for band in @drawing.bands {
        <Segment
          subject={:sample(band.id)}
          tip={band.tip}
          span={band.reads}
          is_pointed={band.is_lit_by(@pointed)}
          on.point={@pointed = :sample(band.id)}
        >
          <b>{band.share}</b>
          <span>{band.name}</span>
        </Segment>
      }
    </div>
    <svg viewBox="0 0 100 10" preserveAspectRatio="none">
      for band in @drawing.bands {
        <path
          class="hued"
          class.pointed={band.is_lit_by(@pointed)}
          style.--hue={hue_of(band.id)}
          d={ribbon(band.reads, band.place.span)}
          on.pointerenter={@pointed = :sample(band.id)}
        />
      }
    </svg>
    <div class="cap"></div>
    <div class="tube">
      for layer in @drawing.layers {
        <Segment
          subject={layer.subject}
          tip={layer.tip}
          span={layer.span}
          is_pointed={@pointed_layer == layer.subject}
          on.point={@pointed = layer.subject}
        >
          <b>{layer.volume}</b>
          if layer.subject is :sub_pool(_) { <span>{layer.name}</span> }
        </Segment>
      }
      if bench.recipe.buffer > 0 {
        <div class="buffer" on.pointerenter={@pointed = none}>
          <span>"Buffer {tidy(bench.recipe.buffer)}"</span>
        </div>
      }
    </div>
    // A sub-pool's layer is often too thin for its label, so it's named here too.
    <small class="key">
      "Microliters in the tube"
      for layer in @drawing.layers.filter(it => it.subject is :sub_pool(_)) {
        <span class="sub-pool" style.--hue={layer.subject.hue()}>
          <i class="dot"></i> " {layer.name}: {layer.volume} µL"
        </span>
      }
    </small>
  </figure>
}

view Segment(subject: Subject, tip: Str, span: Span, is_pointed: Bool, on.point, children: view()) {
  <div
    class="segment hued"
    class.pointed={is_pointed}
    class.sub-pool={subject is :sub_pool(_)}
    style.--hue={subject.hue()}
    style.width="{span.width.round_to(2)}%"
    data-tip={tip}
    data-tip-side="top"
    on.pointerenter={on.point()}
  >
    if span.width >= narrowest_label { <div class="label">children()</div> }
  </div>
}
