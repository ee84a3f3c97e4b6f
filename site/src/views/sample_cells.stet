// One sample's row in the table, with the fields that change it.
import fields
import icons { Icon }
import unicode
import widgets/toasts
import ../rules/forecast { Forecast }
import ../rules/plan { Plan }
import ../rules/roster { Name, Sample }
import ../rules/tags { Tag, tag_rule }
import ../rules/units { Boost, Concentration, Depth, GenomeSize, Stock, WantedDepth }
import ../state/bench
import ../state/samples
import ./format { hue_of, percent }
import ./gauge { Gauge, NoDepth }
import ./number_field { NumberField }
import ./slider { Slider }

pub data Row {
  id: Int,
  name: Text,
  tag: Text,
  well: Text,
  concentration: Concentration,
  stock: Stock,
  genome: GenomeSize,
  wanted: WantedDepth,
  boost: Boost,
  is_pooled: Bool,
  share: F64? = none,
  depth: Depth? = none,
  why_out: Text = "",
}

pub Row is fields.Fields

pub fn row_for(sample: Sample, plan: Plan, forecast: Forecast?) -> Row {
  Sample { id, name, tag, well, concentration, stock, genome, wanted, boost, is_pooled, .. } =
    sample
  row = Row {
    id,
    name,
    tag: tag.spelling,
    well,
    concentration,
    stock,
    genome,
    wanted,
    boost,
    is_pooled,
  }

  match forecast {
    some(found) => Row { ..row, share: found.share(), depth: found.depth_at(100) }
    none => Row { ..row, why_out: why_out(sample, plan) }
  }
}

fn why_out(sample: Sample, plan: Plan) -> Text {
  if sample.is_pooled { return "Too little to pipette" }
  if plan.roster.blocker_of(sample) is some(other) {
    "Same tag as {other.name}"
  } else {
    "Left out"
  }
}

pub view Cell(row: Row, field: Str) {
  match field {
    "name" => <NameCell row={row}/>
    "tag" => <input
      class="tag"
      aria-label="Tag of {row.name}"
      spellcheck="false"
      value={row.tag}
      on.change={retag(row.id, value)}
    />
    "well" => <input
      class="well"
      aria-label="Well of {row.name}"
      spellcheck="false"
      value={row.well}
      on.change={samples.change(row.id, it => it.well = unicode.trim(value))}
    />
    "concentration" => <NumberField
      class="number"
      aria-label="Concentration of {row.name}"
      number={row.concentration}
      on.enter={samples.change(row.id, it => it.concentration = value)}
    />
    "stock" => <NumberField
      class="number"
      aria-label="Volume of {row.name}"
      number={row.stock}
      on.enter={samples.change(row.id, it => it.stock = value)}
    />
    "genome" => <NumberField
      class="number long"
      aria-label="Genome size of {row.name}"
      number={row.genome}
      on.enter={samples.change(row.id, it => it.genome = value)}
    />
    "wanted" => <NumberField
      class="number"
      aria-label="Wanted depth of {row.name}"
      number={row.wanted}
      on.enter={samples.change(row.id, it => it.wanted = value)}
    />
    "boost" => <BoostSlider row={row}/>
    "share" => if row.share is some(share) { <span class="share">{percent(share)}</span> }
    "depth" => <Predicted row={row}/>
    else => <button
      class="ghost icon small"
      aria-label="Remove {row.name}"
      on.click={samples.remove(row.id)}
    >
      <Icon name={icons.x}/>
    </button>
  }
}

fn rename(id: Int, typed: Str) {
  if Name.of(typed.trim()) is some(name) {
    samples.change(id, it => it.name = copy name)
  } else {
    toasts.show("A sample needs a name.", kind: :warning)
  }
}

fn retag(id: Int, typed: Str) {
  if Tag.parse(typed) is some(tag) {
    samples.retag(id, tag)
  } else {
    toasts.show(tag_rule, kind: :warning)
  }
}

view NameCell(row: Row) {
  fn set_pooled(is_pooled: Bool) {
    if is_pooled {
      samples.put_in_pool(row.id)
    } else {
      samples.change(row.id, it => it.is_pooled = false)
    }
  }

  <span class="name hued" style.--hue={hue_of(row.id)}>
    <input
      type="checkbox"
      aria-label="Pool {row.name}"
      checked={row.is_pooled}
      on.change={set_pooled(checked)}
    />
    <input aria-label="Name of {row.name}" value={row.name} on.change={rename(row.id, value)}/>
  </span>
}

// The stops are closest near the middle, where there's no boost.
const boosts: List<Boost> = [
  25, 30, 35, 40, 50, 60, 70, 80, 90, 95, 100, 105, 110, 120, 130, 150, 175, 200, 250, 300, 400,
]

view BoostSlider(row: Row) {
  live stop: Int = boosts.count(boost => boost < row.boost)

  <span class="boost" class.moved={row.boost != 100}>
    <Slider
      class="slider"
      max={boosts.size - 1}
      aria-label="Boost of {row.name}"
      aria-valuetext="{row.boost}%"
      disabled={row.share is none}
      position={@stop}
      on.slide={bench.drag_boost(row.id, boosts[value])}
      on.preview={bench.preview_boost(row.id, boosts[value])}
      on.finish={bench.end_drag()}
    />
    <small aria-hidden="true">"{row.boost}%"</small>
  </span>
}

view Predicted(row: Row) {
  if row.depth is some(depth) {
    <Gauge id={row.id} depth={depth} wanted={row.wanted}/>
  } else {
    <NoDepth reason={row.why_out}/>
  }
}
