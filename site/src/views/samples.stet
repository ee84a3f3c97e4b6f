// The table of samples.
import icons { Icon }
import extra/data_table
import ../state/bench
import ../text/sample_list { write_samples }
import ./download { download_csv }
import ./format { title_of }
import ./importing { ImportDialog }
import ./new_sample { NewSample }
import ./sample_cells { Cell, row_for }

// Nothing sorts by a figure that a slider moves, or its row would jump from under the pointer.
const columns = [
  data_table.column("name", "Sample"),
  data_table.column("tag", "Tag"),
  data_table.column("well", "Well"),
  data_table.column("concentration", "Conc. nM", searchable: false),
  data_table.column("stock", "Have µL", searchable: false),
  data_table.column("genome", "Genome Mb", searchable: false),
  data_table.column("wanted", "Want ×", searchable: false),
  data_table.column("boost", "Boost", sortable: false, searchable: false),
  data_table.column("share", "Share", sortable: false, searchable: false),
  data_table.column("depth", "Predicted depth", sortable: false, searchable: false),
  data_table.actions_column("Remove"),
]

pub view Samples() {
  live forecasts = Map.of(bench.forecasts, it => (it.sample.id, it))
  live rows = bench.plan.roster.samples.map(it => row_for(it, bench.plan, @forecasts.get(it.id)))
  live table = data_table.table(@rows, row => "{row.id}", columns)

  <section class="panel samples">
    <header>
      <hgroup>
        <h2>"Samples"</h2>
        <p>
          "Depth is how many times each position gets read. Boost one sample, and the rest thin."
        </p>
      </hgroup>
      <div class="row">
        <data_table.Search table={@table}/>
        <Buttons/>
      </div>
    </header>
    <data_table.Table
      table={@table}
      label="Samples"
      cards={false}
      empty="There are no samples yet."
    >
      view cell(row, field) {
        if field is not "name" | "actions" and @table.column_for(field) is some(column) {
          <small class="caption" aria-hidden="true">{column.label}</small>
        }
        <Cell row={row} field={field}/>
      }
    </data_table.Table>
    if @rows.size > 10 { <data_table.Footer table={@table}/> }
  </section>
}

view Buttons() {
  var is_adding = false
  var is_importing = false
  live samples = bench.plan.roster.samples

  <button
    class="ghost"
    disabled={@samples.is_empty()}
    on.click={download_csv("{title_of(bench.plan)} samples", write_samples(@samples))}
  >
    <Icon name={icons.download}/>"Export"
  </button>
  <button class="ghost" on.click={@is_importing = true}>
    <Icon name={icons.clipboard_paste}/>"Import"
  </button>
  <button on.click={@is_adding = true}><Icon name={icons.plus}/>"Add sample"</button>
  if @is_importing { <ImportDialog on.close={@is_importing = false}/> }
  if @is_adding { <NewSample on.close={@is_adding = false}/> }
}
