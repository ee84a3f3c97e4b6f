// The form for one new sample.
import widgets/combobox
import widgets/dialog
import ../rules/roster { Name, Sample }
import ../rules/tags { Tag, tag_rule }
import ../rules/units { Concentration, GenomeSize, Stock, WantedDepth, molarity }
import ../species
import ../state/bench
import ./format { tidy }

type Unit = nanomolar | nanograms

// The form as it's been filled in so far.
data Entries {
  name: Text = "",
  tag: Text = "",
  unit: Unit = :nanomolar,
  nanomolar: Concentration? = none,
  nanograms: F64? = none,
  length: F64? = none,
  stock: Stock? = none,
  genome: GenomeSize? = none,
  wanted: WantedDepth? = 30,
}

data Missing { message: Text }

fn Entries.concentration(self) -> Concentration? {
  match @unit {
    :nanomolar => @nanomolar
    :nanograms => molarity(try @nanograms, try @length)
  }
}

fn Entries.to_sample(self) -> Sample {
  Sample {
    name: Name.of(@name.trim()) else fail Missing { message: "Give the sample a name." },
    tag: Tag.parse(@tag) else fail Missing { message: tag_rule },
    concentration: @concentration() else fail Missing {
      message: "Give a concentration that comes to between 0.01 and 10,000 nM.",
    },
    stock: @stock else fail Missing { message: "Say how much of it there is." },
    genome: @genome else fail Missing { message: "Give the genome's size." },
    wanted: @wanted else fail Missing { message: "Give the depth that you want." },
  }
}

pub view NewSample(on.close) {
  var entries = Entries {}
  var problem = ""

  fn submit() {
    sample = @entries.to_sample() catch missing {
      @problem = missing.message
      return
    }

    bench.add_sample(sample)
    on.close()
  }

  // A stray click outside doesn't throw a half-filled form away.
  <dialog.AlertDialog aria-label="New sample" on.close={on.close()}>
    <form on.submit={submit()} on.input={@problem = ""}>
      <h2>"New sample"</h2>
      <IdentityFields entries={edit @entries}/>
      <ConcentrationFields entries={edit @entries}/>
      <div class="fields">
        <label>"Have, µL" <input inputmode="decimal" value={edit @entries.stock}/></label>
        <label>"Genome, Mb" <input inputmode="decimal" value={edit @entries.genome}/></label>
        <label>"Wanted depth" <input inputmode="decimal" value={edit @entries.wanted}/></label>
      </div>
      if not @problem.is_empty() { <p class="alert danger" role="alert">{@problem}</p> }
      <footer>
        <button type="button" on.click={on.close()}>"Cancel"</button>
        <button class="primary">"Add"</button>
      </footer>
    </form>
  </dialog.AlertDialog>
}

view IdentityFields(edit entries: Entries) {
  <label>
    "Name"
    <combobox.Combobox
      placeholder="Pick a plant to fill in its genome size"
      text={@entries.name}
      options={species.matching(@entries.name)}
      no_options=""
      on.input={@entries.name = value}
      on.pick={(@entries.name, @entries.genome) = (value.name, value.genome)}
    >
      view row(plant) {
        "{plant.name} "
        <small class="muted"><i>{plant.latin}</i> ", about {tidy(plant.genome)} Mb"</small>
      }
    </combobox.Combobox>
  </label>
  <label>
    "Tag"
    <input
      placeholder="ATTACTCG+TATAGCCT, or UDI-017"
      spellcheck="false"
      value={edit @entries.tag}
    />
  </label>
}

view ConcentrationFields(edit entries: Entries) {
  <div class="fields">
    <label>
      "Measured in"
      <select value={edit @entries.unit}>
        <option value="nanomolar">"nM"</option>
        <option value="nanograms">"ng/µL"</option>
      </select>
    </label>
    if @entries.unit == :nanomolar {
      <label>"Conc., nM" <input inputmode="decimal" value={edit @entries.nanomolar}/></label>
    } else {
      <label>"Conc., ng/µL" <input inputmode="decimal" value={edit @entries.nanograms}/></label>
      <label>"Fragments, bp" <input inputmode="numeric" value={edit @entries.length}/></label>
    }
  </div>
  if @entries.unit == :nanograms and @entries.concentration() is some(converted) {
    <p class="muted">"That's {tidy(converted)} nM."</p>
  }
}
