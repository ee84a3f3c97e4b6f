import ../rules/fixtures { plain, tag }

const headings = "Sample\tTag\tConc. (nM)\tVolume (µL)\tGenome (Mb)\tDepth\n"

fn problems_in(text: Str) -> List<Text> { read_samples(text).problems }

test "columns are found by their headings, in any order, and others are ignored" {
  reading = read_samples(
    "Depth,Freezer,genome size mb,NAME,index,nM,volume\n10,A1,100,Oat,Oat,10,50\n,,,,,,\n"
  )
  expect reading == Reading { samples: [plain("Oat")], ignored: ["Freezer"] }
}

test "two indexes make one tag, and ng/µL, Gb and decimal commas are converted" {
  text = "Sample;i7;i5;ng/µL;Size (bp);Volume;Genome (Gb);Coverage\nOat;ACGT;TTGA;3,3;500;19,9999;0,125;10"
  expect read_samples(text).samples
    == [Sample { ..plain("Oat"), tag: tag("ACGT+TTGA"), stock: 19.99, genome: 125 }]
}

test "a well is any text, and is never taken for a number" {
  lines = [" P2-B07 ", "2,7", "1.000", "\u{a0}", ""].map(it => "Oat\tA1\t7.853\t50\t100\t10\t{it}")
  reading = read_samples("{headings.trim()}\tWell\n{lines.join("\n")}")
  expect reading.problems == []
  expect reading.samples.map(it => it.well) == ["P2-B07", "2,7", "1.000", "", ""]
}

test "a unit is never guessed" {
  expect problems_in("Sample,Tag,Concentration,Volume,Genome,Depth\nOat,A1,1,2,3,4")
    == ["The first line needs a heading for “Conc. (nM)”, “Genome (Mb)”."]
  expect problems_in("Sample,Tag,ng/ul,Volume,Genome Mb,Depth")
    == ["The first line needs a heading for “Fragment (bp)”."]
  expect problems_in("Sample,Tag,Index") == ["Two columns could be “Tag”. Remove or rename one."]
}

test "each bad line is named, with its reason" {
  lines = [
    "Oat\tA1\t10\t50\t16,000\t10",
    "Rye\tA2\tlow\t50\t100\t10",
    "Pea\tA3\t10\t-1\t100\t10",
    "Fig\t\t10\t50\t100\t10",
    "Yam\tA5\t0\t50\t100\t10",
    "Ash\tA6\t10\t5\t50\t100\t10",
    "Elm\tA7\t10\t50\t100\t",
    "Yew\tA8\t10\t50\t100",
  ]
  expect problems_in(headings + lines.join("\n")) == [
    "Line 2: “16,000” could be read two ways. Write it without the comma.",
    "Line 3: “Conc. (nM)” has “low”, which isn't a number.",
    "Line 4: Enter a volume from 0 to 10,000 µL.",
    "Line 5: “Tag” is blank.",
    "Line 6: Enter a concentration from 0.01 to 10,000 nM.",
    "Line 7: It has more cells than there are headings.",
    "Line 8: “Depth” is blank.",
    "Line 9: It has fewer cells than there are headings.",
  ]
}

test "what's written reads back" (
  concentration: Concentration,
  stock: Stock,
  genome: GenomeSize,
  wanted: WantedDepth,
  boost: Boost,
  is_pooled: Bool,
) {
  samples = ["Oat", "=1+1", "Rye, \"wild\"; µ"].map(name => Sample {
    name,
    well: if name == "Oat" { "" } else { name },
    tag: tag("-A1"),
    concentration,
    stock,
    genome,
    wanted,
    boost,
    is_pooled,
  })

  expect read_samples(write_samples(samples)) == Reading { samples }
}

test "no text makes the reader panic" (text: Text) {
  _ = read_samples(text)
  _ = read_samples(headings + text)
}

test "a point that may mark thousands isn't taken for a decimal point" {
  expect problems_in(headings + "Wheat\tA1\t8\t35\t16.000\t1")
    == ["Line 2: “16.000” could be read two ways. Write it without the point, or to two places."]
}

test "a concentration can have three places, unless the list has decimal commas" {
  line = "Oat\tA1\t7.853\t50\t100\t10\n"
  expect read_samples(headings + line).samples.map(it => it.concentration) == [7.85]
  expect problems_in(headings + line + "Rye\tA2\t7,5\t50\t100\t10")
    == ["Line 2: “7.853” could be read two ways. Write it without the point, or to two places."]
}

test "a word under In pool that isn't yes or no is refused" {
  expect problems_in(headings.trim() + "\tIn pool\nOat\tA1\t10\t50\t100\t10\texcluded")
    == ["Line 2: “In pool” has “excluded”, which isn't yes or no."]
}

test "ditto marks don't swallow the lines between them" {
  lines = ["Oat\tA1\t10\t50\t100\t10\t\"", "Rye\tA2\t10\t50\t100\t10\t\""]
  expect problems_in(headings.trim() + "\tNote\n" + lines.join("\n"))
    == ["Line 2: A quote mark here runs on into the next line. Remove it."]
}

// A list has one of these at a time, so that refusing it for one doesn't hide another.
type Oddity = nothing | decimal_comma | thousands_comma | thousands_point | notes | answers

type Note = blank | word | ditto | inches | two_lines
type Answer = yes | no | excluded | nein
type Whole = Int where 1 <= it <= 9_999

// A line of somebody's own spreadsheet.
data Written { stock: Whole, genome: Whole, wanted: Whole, note: Note, answer: Answer }

fn with_marks(number: Text, oddity: Oddity) -> Text {
  match oddity {
    :decimal_comma => number.replace(".", ",")
    :thousands_comma => number.with_commas()
    :thousands_point => number.with_commas().replace(",", "_").replace(".", ",").replace("_", ".")
    else => number
  }
}

table note_text(note: Note) -> Str {
  :blank     => ""
  :word      => "dry"
  :ditto     => "\""
  :inches    => "5\" pot"
  :two_lines => "\"dry,\nold\""
}

test "a spreadsheet is read as what it means, or else refused" (lines: List<Written>) {
  oddity = each(Oddity.all)
  var text = "{headings.trim()}\tNote\tIn pool\n", meant = List<Sample>()
  for at, line in lines {
    numbers = ["7.5", "{line.stock}", "{line.genome}", "{line.wanted}"]
    note = if oddity == :notes or line.note == :two_lines { line.note } else { :word }
    answer = if oddity == :answers or line.answer == :no { line.answer } else { :yes }
    text += "S{at}\tS{at}\t{numbers.map(it => with_marks(it, oddity)).join("\t")}\t"
    text += "{note_text(note)}\t{answer.name}\n"
    meant.push(Sample {
      ..plain("S{at}"),
      concentration: 7.5,
      stock: read_number<Stock>(numbers[1]),
      genome: read_number<GenomeSize>(numbers[2]),
      wanted: read_number<WantedDepth>(numbers[3]),
      is_pooled: answer == :yes,
    })
  }

  reading = read_samples(text)
  if reading.problems.is_empty() { expect reading.samples == meant }
  if oddity is :nothing | :decimal_comma { expect reading.problems == [] }
}

type Place = Int where 0 <= it <= 9
type Filler = blank | space | number

// What has become of one line of a list.
type Slip = intact | emptied(Place) | gained(Place, Filler) | lost(Place) | cut_after(Place)

table filler_text(filler: Filler) -> Str {
  :blank  => ""
  :space  => " "
  :number => "300"
}

fn after_slip(take cells: List<Text>, slip: Slip) -> List<Text> {
  match slip {
    :intact => {}
    :emptied(count) => return List.filled(count, "")
    :gained(at, filler) => cells.insert(at % (cells.size + 1), filler_text(filler))
    :lost(at) => _ = cells.remove(at % cells.size)
    :cut_after(at) => cells.truncate(at + 1)
  }

  cells
}

test "a line is taken just when it has a cell for each heading" (slips: List<Slip>) {
  separator = each(",", "\t", ";", "|")
  more_headings = each("", ",Well", ",Boost,Note", ",,")
  header = "Sample,Tag,nM,Volume,Genome (Mb),Depth{more_headings}".split(',').list()
  var text = header.join(separator), taken = List<Sample>(), problems = List<Text>()
  for at, slip in slips {
    var whole: List<Text> = ["S{at}", "S{at}", "10", "50", "100", "10"]
    whole.grow_by(header.size - whole.size, "")
    cells = after_slip(whole, slip)
    text += "\n{cells.join(separator)}"
    if slip is :emptied(_) { continue }
    if cells.size == header.size {
      taken.push(plain("S{at}"))
    } else {
      word = if cells.size > header.size { "more" } else { "fewer" }
      problems.push("Line {at + 2}: It has {word} cells than there are headings.")
    }
  }

  reading = read_samples(text)
  expect reading.problems == problems
  expect reading.samples == taken
}

test "lines with the wrong number of cells don't change what's taken for the separator" {
  expect problems_in(headings.replace("Conc. (nM)", "Conc, nM") + "Oat\tA1\t12,5\t5\t20\t400\t10")
    == ["Line 2: It has more cells than there are headings."]
  expect problems_in(headings + "Oat,A1,10,50,100,10\n".repeat(3))
    == List.filled_by(3, at => "Line {at + 2}: It has fewer cells than there are headings.")
}

// A column, with two cells that differ. The first six are enough for a list.
table Offered | heading: Str    | usual: Str | other: Str {
  name        | "Sample"        | "Oat"      | "Rye"
  first_index | "Tag"           | "ATTACTCG" | "TCCGGAGA"
  nanomolar   | "nM"            | "10"       | "20"
  volume      | "Volume"        | "50"       | "40"
  megabases   | "Genome (Mb)"   | "100"      | "200"
  depth       | "Depth"         | "10"       | "5"
  last_index  | "Index 2 (i5)"  | "TATAGCCT" | "ATAGAGGC"
  nanograms   | "ng/µL"         | "3.3"      | "9.9"
  length      | "Fragment (bp)" | "500"      | "400"
  gigabases   | "Genome (Gb)"   | "3"        | "4"
  boost       | "Boost"         | "100"      | "200"
  in_pool     | "In pool"       | "yes"      | "no"
  well        | "Well"          | ""         | "A01"
  pooled      | " Pooled "      | "yes"      | "no"
  milliliters | "Volume (mL)"   | "1"        | "2"
  row_number  | "#"             | "1"        | "2"
  note        | "备注"          | ""         | "dry"
  unnamed     | " "             | "1"        | "2"
}

// The first line has the usual cells, and the second lacks the one under `blank`.
fn read_offered(columns: [Offered], blank: Offered, changed: Offered?) -> Reading {
  lines = [none, some(blank)].map(lacking => columns.map(it => {
    if changed == it { "{it.other}" } else if lacking == it { "" } else { "{it.usual}" }
  }))

  rows = [columns.map(it => "{it.heading}")] + lines
  read_samples(rows.map(row => row.join(",")).join("\n"))
}

test "a column is named as ignored just when its cells make no difference" (drawn: List<Offered>) {
  columns = Set.of(drawn + Offered.all[..6]).keys()
  can_convert = columns.has(:nanograms) and columns.has(:length)
  blank = each(Offered.well, if can_convert { :nanomolar } else { :boost }, :gigabases)

  reading = read_offered(columns, blank, none)
  idle = columns.filter(it => read_offered(columns, blank, it).samples == reading.samples)
  expect reading.problems == []
  expect reading.ignored == idle.map(it => copy it.heading.trim()).filter(it => it != "")
}

const micro_signs: List<Text> = ["u", "U", "\u{b5}", "\u{3bc}", "\u{39c}"]

test "a unit of volume is taken just when it's the microliter" {
  prefix = each(micro_signs + ["", "m", "M", "n", "d"])
  unit = prefix + each("L", "l", "ℓ")
  list = each(
    headings.replace("µL", unit) + "Oat\tOat\t10\t50\t100\t10",
    headings.replace("Volume (µL)", "Have {unit}") + "Oat\tOat\t10\t50\t100\t10",
    headings.replace("Conc. (nM)", "ng/{unit}\tbp") + "Oat\tOat\t3.3\t500\t50\t100\t10",
  )
  expect read_samples(list).samples == if micro_signs.has(prefix) { [plain("Oat")] } else { [] }
}

test "a unit that's one sign, or in another script, isn't passed over" {
  unit = each("㎕", "㎖", "л", "мл", "升")
  expect problems_in(headings.replace("µL", unit))
    == if unit == "㎕" { [] } else { ["The first line needs a heading for “Volume (µL)”."] }
}
