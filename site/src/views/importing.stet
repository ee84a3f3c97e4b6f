// The dialog that takes many samples at once, from the clipboard or a file.
import browser
import uploads
import widgets/dialog
import ../rules/roster { Sample }
import ../state/samples
import ../text/sample_list { Reading, read_samples }
import ./format { bases, tidy }
import ./show_all { ShowAll }

const placeholder =
  "Sample, Tag, Conc. (nM), Volume (µL), Genome (Mb), Depth\nOnion, TCTCGCGC, 12.5, 20, 16000, 2"

// A whole run's list is a few tens of kilobytes, so anything over this is the wrong file.
const largest_file = 500_000

const most_problems_shown = 5

pub view ImportDialog(on.close) {
  var text = ""
  var file_problem = ""
  live reading = read_samples(@text)
  live is_ready = @reading.problems.is_empty() and not @reading.samples.is_empty()

  action read_file(file: File) {
    restart if running

    (@text, @file_problem) = ("", "")
    if Files.size(file) <= largest_file and await Files.read_text(file) is some(contents) {
      @text = contents
    } else {
      @file_problem = "That file couldn't be read. Save it as “CSV UTF-8”, or paste its cells here."
    }
  }

  fn finish(replaces: Bool) {
    samples.import_all(@reading.samples, replaces)
    on.close()
  }

  <dialog.AlertDialog class="import" aria-label="Import samples" on.close={on.close()}>
    <uploads.DropZone class="stack" on.files={if value.first() is some(file) { read_file(file) }}>
      <h2>"Import samples"</h2>
      <p class="muted">
        "Paste cells from a spreadsheet, with their headings, or drop a CSV file here. "
        "In place of “Conc. (nM)”, you can give “Conc. (ng/µL)” and “Fragment (bp)”. "
        "A column “Well” can say where each sample is."
      </p>
      // Excel copies a picture of the cells along with their text, which mustn't be taken for a
      // file.
      <textarea
        on.paste={event.stop_propagation()}
        aria-label="List of samples"
        placeholder={placeholder}
        spellcheck="false"
        value={edit @text}
        on.input={@file_problem = ""}
      ></textarea>
      if @file_problem.is_empty() {
        <Preview reading={@reading}/>
      } else {
        <p class="danger" role="alert">{@file_problem}</p>
      }
      <div class="row">
        <uploads.FileButton
          accept=".csv,.tsv,.txt"
          multiple={false}
          on.files={if value.first() is some(file) { read_file(file) }}
        >
          "Choose a file"
        </uploads.FileButton>
        <button class="end" on.click={on.close()}>"Cancel"</button>
        <button disabled={not @is_ready} on.click={finish(true)}>"Replace all"</button>
        <button class="primary" disabled={not @is_ready} on.click={finish(false)}>
          "Add these"
        </button>
      </div>
    </uploads.DropZone>
  </dialog.AlertDialog>
}

view Preview(reading: Reading) {
  var is_open = false

  <div class="preview" role="status">
    for at, problem in reading.problems key at {
      if @is_open or at < most_problems_shown { <p class="danger">{problem}</p> }
    }
    if reading.problems.size > most_problems_shown {
      if not @is_open {
        <p class="danger">"And {reading.problems.size - most_problems_shown} more."</p>
      }
      <ShowAll count={reading.problems.size} is_open={edit @is_open}/>
    }
    if reading.problems.is_empty() and reading.samples.first() is some(first) {
      <p>"Found {reading.samples.size.with_noun("sample")}. The first is {describe(first)}."</p>
      if not reading.ignored.is_empty() {
        <p>"Ignored: {reading.ignored.map(it => "“{it}”").join(", ")}."</p>
      }
    }
  </div>
}

fn describe(it: Sample) -> Text {
  "{it.name}: {tidy(it.stock)} µL at {tidy(it.concentration)} nM, for {tidy(it.wanted)}× of {bases(it.genome)}"
}
