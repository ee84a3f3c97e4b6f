// Each sample's depth in each of the pools that are being compared.
import fields
import extra/data_table
import ../rules/comparison { Contender, identity, pooled_anywhere }
import ../rules/forecast { Yield }
import ./format { hue_of }
import ./gauge { Gauge, NoDepth }

data Row { identity: Text, id: Int, name: Text, tag: Text }
Row is fields.Fields

// A pool's column is named by its position.
fn columns_for(contenders: [Contender]) -> List<data_table.Column> {
  var columns: List<data_table.Column> = [data_table.column("name", "Sample", also_shows: ["tag"])]
  for at, it in contenders {
    columns.push(data_table.column("{at}", it.title, numeric: true, has_data: false))
  }

  columns
}

pub view DepthTable(contenders: [Contender], percent: Yield) {
  live rows = pooled_anywhere(contenders)
    .map(it => Row { identity: identity(it), id: it.id, name: it.name, tag: it.tag.spelling })
  live columns = columns_for(contenders)
  live table = data_table.table(@rows, row => row.identity, @columns)
  live forecasts = contenders.map(pool => Map.of(pool.forecasts, it => (identity(it.sample), it)))

  <section class="panel depths">
    <header>
      <h2>"Depths at {percent}%"</h2>
      <data_table.Search table={@table}/>
    </header>
    <data_table.Table table={@table} label="Depths in each pool">
      view cell(row, field) {
        if field == "name" {
          <span class="hued" style.--hue={hue_of(row.id)}>
            <span class="dot"></span> " "
            <b>{row.name}</b> " "
            <span class="tag muted">{row.tag}</span>
          </span>
        } else if field.to_int() is some(at)
            and @forecasts.get(at) is some(pool)
            and pool.get(row.identity) is some(it) {
          <Gauge id={row.id} depth={it.depth_at(percent)} wanted={it.sample.wanted}/>
        } else {
          <NoDepth reason="Not in it"/>
        }
      }
    </data_table.Table>
    if @rows.size > 10 { <data_table.Footer table={@table}/> }
  </section>
}
