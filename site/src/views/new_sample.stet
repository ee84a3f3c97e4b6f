// The form for one new sample.
import fields
import unicode
import widgets/combobox
import widgets/dialog
import ../rules/roster { Name, Sample }
import ../rules/tags { Tag, tag_rule }
import ../rules/units { Concentration, GenomeSize, Stock, WantedDepth, molarity, molarity_rule }
import ../species
import ../state/samples
import ../text/numbers { Problem, read_number, refuse_thousands_point }
import ./format { tidy }

type Unit = nanomolar | nanograms

// The form as it's been filled in so far.
data Entries {
  name: Text = "",
  tag: Text = "",
  well: Text = "",
  unit: Unit = :nanomolar,
  concentration: Text = "",
  length: Text = "",
  stock: Text = "",
  genome: Text = "",
  wanted: Text = "30",
}

fn read_field<T: fields.Fields + Owned + Copy>(label: Str, typed: Str) -> T {
  read_number<T>(typed) catch problem { fail Problem { message: "{label}: {problem.message}" } }
}

fn Entries.nanomolar(self) -> Concentration {
  if @unit == :nanomolar {
    return read_field<Concentration>("Concentration", @concentration)
  }

  nanograms = read_field<F64>("Concentration", @concentration)
  refuse_thousands_point(@length)
  molarity(nanograms, read_field<F64>("Fragments", @length))
    else fail Problem { message: molarity_rule }
}

fn Entries.to_sample(self) -> Sample {
  Sample {
    name: Name.of(@name.trim()) else fail Problem { message: "Give the sample a name." },
    tag: Tag.parse(@tag) else fail Problem { message: tag_rule },
    concentration: @nanomolar(),
    stock: read_field<Stock>("Volume", @stock),
    genome: read_field<GenomeSize>("Genome", @genome),
    wanted: read_field<WantedDepth>("Wanted depth", @wanted),
    well: unicode.trim(@well),
  }
}

fn Entries.conversion(self) -> Text {
  converted = @nanomolar() catch _ { return "" }
  "That's {tidy(converted)} nM."
}

pub view NewSample(on.close) {
  var entries = Entries {}
  var problem = ""

  fn submit() {
    sample = @entries.to_sample() catch refusal {
      @problem = refusal.message
      return
    }

    samples.add(sample)
    on.close()
  }

  // A stray click outside doesn't throw a half-filled form away.
  <dialog.AlertDialog aria-label="New sample" on.close={on.close()}>
    <form on.submit={submit()} on.input={@problem = ""}>
      <h2>"New sample"</h2>
      <IdentityFields entries={edit @entries}/>
      <ConcentrationFields entries={edit @entries}/>
      <div class="fields">
        <label>"Have, µL" <input inputmode="decimal" value={edit @entries.stock}/></label>
        <label>"Genome, Mb" <input inputmode="decimal" value={edit @entries.genome}/></label>
        <label>"Wanted depth" <input inputmode="decimal" value={edit @entries.wanted}/></label>
      </div>
      if not @problem.is_empty() { <p class="alert danger" role="alert">{@problem}</p> }
      <footer>
        <button type="button" on.click={on.close()}>"Cancel"</button>
        <button class="primary">"Add"</button>
      </footer>
    </form>
  </dialog.AlertDialog>
}

view IdentityFields(edit entries: Entries) {
  <label>
    "Name"
    <combobox.Combobox
      placeholder="Pick a plant to fill in its genome size"
      text={@entries.name}
      options={species.matching(@entries.name)}
      no_options=""
      on.input={@entries.name = value}
      on.pick={
        (@entries.name, @entries.genome) =
          (value.name, value.genome.text().without_trailing_zeros())
      }
    >
      view row(plant) {
        "{plant.name} "
        <small class="muted"><i>{plant.latin}</i> ", about {tidy(plant.genome)} Mb"</small>
      }
    </combobox.Combobox>
  </label>
  <label>
    "Tag"
    <input
      placeholder="ATTACTCG+TATAGCCT, or UDI-017"
      spellcheck="false"
      value={edit @entries.tag}
    />
  </label>
  <label>
    "Well"
    <input
      placeholder="B07 or P2-B07, if it has one"
      spellcheck="false"
      value={edit @entries.well}
    />
  </label>
}

view ConcentrationFields(edit entries: Entries) {
  <div class="fields">
    <label>
      "Measured in"
      <select value={edit @entries.unit}>
        <option value="nanomolar">"nM"</option>
        <option value="nanograms">"ng/µL"</option>
      </select>
    </label>
    if @entries.unit == :nanomolar {
      <label>"Conc., nM" <input inputmode="decimal" value={edit @entries.concentration}/></label>
    } else {
      <label>"Conc., ng/µL" <input inputmode="decimal" value={edit @entries.concentration}/></label>
      <label>"Fragments, bp" <input inputmode="numeric" value={edit @entries.length}/></label>
    }
  </div>
  if @entries.unit == :nanograms { <p class="muted">{@entries.conversion()}</p> }
}
