// A sample's predicted depth, against the depth that's wanted.
import ../rules/units { Depth, WantedDepth }
import ./format { hue_of, tidy, times }

// The bar's notch is the wanted depth, which is halfway along. Past that the scale shrinks, so that
// the bar is never full. `id` is the sample's.
pub view Gauge(id: Int, depth: Depth, wanted: WantedDepth) {
  ratio = F64(depth) / F64(wanted)
  filled = if ratio <= 1.0 { 50.0 * ratio } else { 100.0 - 50.0 / ratio }

  <span class="predicted hued" class.short={depth < wanted} style.--hue={hue_of(id)}>
    <span class="gauge" data-tip="The notch is the {tidy(wanted)}× that's wanted">
      <span style.width="{filled.round()}%"></span>
    </span>
    <b class="depth">{times(depth)}</b>
    if depth < wanted { <span class="sr-only">" is short"</span> }
  </span>
}

pub view NoDepth(reason: Str) {
  <span class="depth why-out">{reason}</span>
}
