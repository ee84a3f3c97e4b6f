// The table of samples.
import fields
import extra/data_table
import ../rules/forecast { Forecast }
import ../rules/plan { Plan }
import ../rules/roster { Name, Sample }
import ../rules/units { Boost, Concentration, Depth, GenomeSize, Stock, WantedDepth }
import ../state/bench
import ./format { hue_of, percent, tidy }

data Row {
  id: Int,
  name: Name,
  tag: Text,
  concentration: Concentration,
  stock: Stock,
  genome: GenomeSize,
  wanted: WantedDepth,
  boost: Boost,
  is_pooled: Bool,
  share: F64? = none,
  depth: Depth? = none,
  why_out: Text = "",
}

Row is fields.Fields

// Nothing sorts by a figure that a slider moves, or its row would jump from under the pointer.
const columns = [
  data_table.column("name", "Sample"),
  data_table.column("tag", "Tag"),
  data_table.column("concentration", "Conc. nM", searchable: false),
  data_table.column("stock", "Have µL", searchable: false),
  data_table.column("genome", "Genome Mb", searchable: false),
  data_table.column("wanted", "Want ×", searchable: false),
  data_table.column("share", "Share", sortable: false, searchable: false),
  data_table.column(
    "depth",
    "Predicted depth",
    sortable: false,
    cell_class: "depth-cell",
    searchable: false,
  ),
]

fn row_for(sample: Sample, plan: Plan, forecast: Forecast?) -> Row {
  Sample { id, name, tag, concentration, stock, genome, wanted, boost, is_pooled } = sample
  row = Row { id, name, tag: tag.spelling, concentration, stock, genome, wanted, boost, is_pooled }
  match forecast {
    some(found) => Row { ..row, share: found.share(), depth: found.depth_at(100) }
    none => Row { ..row, why_out: why_out(sample, plan) }
  }
}

fn why_out(sample: Sample, plan: Plan) -> Text {
  if sample.is_pooled { return "Too little to pipette" }
  if plan.roster.blocker_of(sample) is some(other) {
    "Same tag as {other.name}"
  } else {
    "Left out"
  }
}

pub view Samples() {
  live forecasts = Map.of(bench.forecasts, it => (it.sample.id, it))
  live rows = bench.plan.roster.samples.map(it => row_for(it, bench.plan, @forecasts.get(it.id)))
  live table = data_table.table(@rows, row => "{row.id}", columns)

  <section class="panel samples">
    <header>
      <h2>"Samples"</h2>
      <div class="row"><data_table.Search table={@table}/></div>
    </header>
    <data_table.Table table={@table} label="Samples" empty="There are no samples yet.">
      view cell(row, field) { <Cell row={row} field={field}/> }
    </data_table.Table>
    if @rows.size > 10 { <data_table.Footer table={@table}/> }
  </section>
}

view Cell(row: Row, field: Str) {
  match field {
    "share" => if row.share is some(share) { <span class="share">{percent(share)}</span> }
    "depth" => <Predicted row={row}/>
    "name" => "{row.name}"
    "tag" => <span class="tag">{row.tag}</span>
    "concentration" => "{tidy(row.concentration)}"
    "stock" => "{tidy(row.stock)}"
    "genome" => "{tidy(row.genome)}"
    else => "{tidy(row.wanted)}"
  }
}

// The bar's notch is the wanted depth, which is halfway along.
view Predicted(row: Row) {
  if row.depth is some(depth) {
    filled = min(100.0, 50.0 * F64(depth) / F64(row.wanted))
    <span class="predicted hued" class.short={depth < row.wanted} style.--hue={hue_of(row.id)}>
      <span class="gauge"><span style.width="{filled.round()}%"></span></span>
      <b class="depth">"{depth.text().with_commas()}×"</b>
      if depth < row.wanted { <span class="sr-only">" is short"</span> }
    </span>
  } else {
    <span class="depth why-out">{row.why_out}</span>
  }
}
