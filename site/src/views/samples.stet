// The table of samples.
import fields
import icons { Icon }
import extra/data_table
import widgets/toasts
import ../rules/forecast { Forecast }
import ../rules/plan { Plan }
import ../rules/roster { Name, Sample }
import ../rules/tags { Tag, tag_rule }
import ../rules/units { Boost, Concentration, Depth, GenomeSize, Stock, WantedDepth }
import ../state/bench
import ../text/sample_list { write_samples }
import ./download { download_csv }
import ./format { hue_of, percent, title_of }
import ./gauge { Gauge, NoDepth }
import ./importing { ImportDialog }
import ./new_sample { NewSample }
import ./number_field { NumberField }

data Row {
  id: Int,
  name: Text,
  tag: Text,
  concentration: Concentration,
  stock: Stock,
  genome: GenomeSize,
  wanted: WantedDepth,
  boost: Boost,
  is_pooled: Bool,
  share: F64? = none,
  depth: Depth? = none,
  why_out: Text = "",
}

Row is fields.Fields

// Nothing sorts by a figure that a slider moves, or its row would jump from under the pointer.
const columns = [
  data_table.column("name", "Sample"),
  data_table.column("tag", "Tag"),
  data_table.column("concentration", "Conc. nM", searchable: false),
  data_table.column("stock", "Have µL", searchable: false),
  data_table.column("genome", "Genome Mb", searchable: false),
  data_table.column("wanted", "Want ×", searchable: false),
  data_table.column("boost", "Boost", sortable: false, searchable: false),
  data_table.column("share", "Share", sortable: false, searchable: false),
  data_table.column("depth", "Predicted depth", sortable: false, searchable: false),
  data_table.actions_column("Remove"),
]

fn row_for(sample: Sample, plan: Plan, forecast: Forecast?) -> Row {
  Sample { id, name, tag, concentration, stock, genome, wanted, boost, is_pooled } = sample
  row = Row { id, name, tag: tag.spelling, concentration, stock, genome, wanted, boost, is_pooled }
  match forecast {
    some(found) => Row { ..row, share: found.share(), depth: found.depth_at(100) }
    none => Row { ..row, why_out: why_out(sample, plan) }
  }
}

fn why_out(sample: Sample, plan: Plan) -> Text {
  if sample.is_pooled { return "Too little to pipette" }
  if plan.roster.blocker_of(sample) is some(other) {
    "Same tag as {other.name}"
  } else {
    "Left out"
  }
}

pub view Samples() {
  live forecasts = Map.of(bench.forecasts, it => (it.sample.id, it))
  live rows = bench.plan.roster.samples.map(it => row_for(it, bench.plan, @forecasts.get(it.id)))
  live table = data_table.table(@rows, row => "{row.id}", columns)

  <section class="panel samples">
    <header>
      <hgroup>
        <h2>"Samples"</h2>
        <p>
          "Depth is how many times each position gets read. Boost one sample, and the rest thin."
        </p>
      </hgroup>
      <div class="row">
        <data_table.Search table={@table}/>
        <Buttons/>
      </div>
    </header>
    <data_table.Table
      table={@table}
      label="Samples"
      cards={false}
      empty="There are no samples yet."
    >
      view cell(row, field) {
        if field is not "name" | "actions" and @table.column_for(field) is some(column) {
          <small class="caption" aria-hidden="true">{column.label}</small>
        }
        <Cell row={row} field={field}/>
      }
    </data_table.Table>
    if @rows.size > 10 { <data_table.Footer table={@table}/> }
  </section>
}

view Buttons() {
  var is_adding = false
  var is_importing = false
  live samples = bench.plan.roster.samples

  <button
    class="ghost"
    disabled={@samples.is_empty()}
    on.click={download_csv("{title_of(bench.plan)} samples", write_samples(@samples))}
  >
    <Icon name={icons.download}/>"Export"
  </button>
  <button class="ghost" on.click={@is_importing = true}>
    <Icon name={icons.clipboard_paste}/>"Import"
  </button>
  <button on.click={@is_adding = true}><Icon name={icons.plus}/>"Add sample"</button>
  if @is_importing { <ImportDialog on.close={@is_importing = false}/> }
  if @is_adding { <NewSample on.close={@is_adding = false}/> }
}

view Cell(row: Row, field: Str) {
  match field {
    "name" => <NameCell row={row}/>
    "tag" => <input
      class="tag"
      aria-label="Tag of {row.name}"
      spellcheck="false"
      value={row.tag}
      on.change={retag(row.id, value)}
    />
    "concentration" => <NumberField
      class="number"
      aria-label="Concentration of {row.name}"
      number={row.concentration}
      on.enter={bench.change_sample(row.id, it => it.concentration = value)}
    />
    "stock" => <NumberField
      class="number"
      aria-label="Volume of {row.name}"
      number={row.stock}
      on.enter={bench.change_sample(row.id, it => it.stock = value)}
    />
    "genome" => <NumberField
      class="number long"
      aria-label="Genome size of {row.name}"
      number={row.genome}
      on.enter={bench.change_sample(row.id, it => it.genome = value)}
    />
    "wanted" => <NumberField
      class="number"
      aria-label="Wanted depth of {row.name}"
      number={row.wanted}
      on.enter={bench.change_sample(row.id, it => it.wanted = value)}
    />
    "boost" => <BoostSlider row={row}/>
    "share" => if row.share is some(share) { <span class="share">{percent(share)}</span> }
    "depth" => <Predicted row={row}/>
    else => <button
      class="ghost icon small"
      aria-label="Remove {row.name}"
      on.click={bench.remove_sample(row.id)}
    >
      <Icon name={icons.x}/>
    </button>
  }
}

fn rename(id: Int, typed: Str) {
  if Name.of(typed.trim()) is some(name) {
    bench.change_sample(id, it => it.name = copy name)
  } else {
    toasts.show("A sample needs a name.", kind: :warning)
  }
}

fn retag(id: Int, typed: Str) {
  if Tag.parse(typed) is some(tag) {
    bench.retag(id, tag)
  } else {
    toasts.show(tag_rule, kind: :warning)
  }
}

view NameCell(row: Row) {
  fn set_pooled(is_pooled: Bool) {
    if is_pooled {
      bench.put_in_pool(row.id)
    } else {
      bench.change_sample(row.id, it => it.is_pooled = false)
    }
  }

  <span class="name hued" style.--hue={hue_of(row.id)}>
    <input
      type="checkbox"
      aria-label="Pool {row.name}"
      checked={row.is_pooled}
      on.change={set_pooled(checked)}
    />
    <input aria-label="Name of {row.name}" value={row.name} on.change={rename(row.id, value)}/>
  </span>
}

// The stops are closest near the middle, where there's no boost.
const boosts: List<Boost> = [
  25, 30, 35, 40, 50, 60, 70, 80, 90, 95, 100, 105, 110, 120, 130, 150, 175, 200, 250, 300, 400,
]

view BoostSlider(row: Row) {
  live stop: Int = boosts.count(boost => boost < row.boost)

  <span class="boost" class.moved={row.boost != 100}>
    <input
      type="range"
      min="0"
      max={boosts.size - 1}
      aria-label="Boost of {row.name}"
      aria-valuetext="{row.boost}%"
      disabled={row.share is none}
      value={@stop}
      on.input={bench.drag_boost(row.id, boosts[value])}
      on.change={bench.end_drag()}
      on.blur={bench.end_drag()}
    />
    <small aria-hidden="true">"{row.boost}%"</small>
  </span>
}

view Predicted(row: Row) {
  if row.depth is some(depth) {
    <Gauge id={row.id} depth={depth} wanted={row.wanted}/>
  } else {
    <NoDepth reason={row.why_out}/>
  }
}
