// Reads and writes a list of samples, as a spreadsheet has it.
import csv
import unicode
import ../rules/roster { Name, Sample }
import ../rules/tags { Tag, tag_rule }
import ../rules/units { Boost, Concentration, GenomeSize, Microliters, Stock, WantedDepth }
import ../rules/units { molarity, molarity_rule }
import ./numbers { Problem, read_number, refuse_thousands_point, with_point }

// A heading is matched by its ASCII letters and digits alone, with u for µ, so "Volume (µL)" is
// "volumeul". A concentration or a genome size has to name its unit, since a wrong guess would go
// unnoticed.
table Column | heading: Str    | spellings: Str {
  name       | "Sample"        | "sample name samplename sampleid library"
  tag        | "Tag"           | "tag index index1 index1i7 barcode i7"
  second_tag | "Index 2"       | "index2 index2i5 i5"
  nanomolar  | "Conc. (nM)"    | "nm concnm concentrationnm molaritynm"
  nanograms  | "Conc. (ng/µL)" | "ngul concngul concentrationngul"
  length     | "Fragment (bp)" | "bp fragmentbp fragmentsbp fragmentsizebp sizebp lengthbp"
  stock      | "Volume (µL)"   | "volume volumeul haveul"
  megabases  | "Genome (Mb)"   | "genomemb genomesizemb"
  gigabases  | "Genome (Gb)"   | "genomegb genomesizegb"
  wanted     | "Depth"         | "depth depthx wanteddepth want coverage"
  boost      | "Boost (%)"     | "boost"
  is_pooled  | "In pool"       | "inpool"
  well       | "Well"          | "well"
}

// `ignored` has the headings of the columns that no sample was read from, apart from blank ones.
pub data Reading { samples: List<Sample> = [], problems: List<Text> = [], ignored: List<Text> = [] }

// One row's cells, by their columns. Blank ones are left out.
type Cells = Map<Column, Text>

pub fn read_samples(text: Str) -> Reading {
  var reading = Reading {}
  _ = read_into(edit reading, text) catch e {
    reading.problems.push(match e {
      Problem(problem) => problem.message
      csv.ParseError(error) => "This can't be read as a table: {error}"
    })
  }

  reading
}

fn read_into(edit reading: Reading, text: Str) {
  separator = separator_of(text)
  repaired = csv.repair(text, separator)
  var reader = csv.reader(repaired, separator)
  if not reader.next() { return }
  refuse_swallowed_lines(reader.row, separator)
  headings = copy reader.row
  columns = read_headings(headings)
  var rows = List<(Size, List<Text>)>()
  while reader.next() {
    if reader.row.any(cell => not cell.is_blank()) { rows.push((reader.line, reader.row)) }
  }

  has_commas = rows.any(((_, row)) => has_decimal_comma(row, columns))
  var used = Set<Column>()
  for (line, row) in rows {
    sample = {
      refuse_swallowed_lines(row, separator)
      cells = cells_of(row, columns)
      refuse_unclear_points(cells, has_commas)
      for column in Column.all {
        if column.is_read_from(cells) { used.add(column) }
      }

      read_sample(cells)
    } catch problem {
      reading.problems.push("Line {line}: {problem.message}")
      continue
    }

    reading.samples.push(sample)
  }

  for at, heading in headings {
    is_used = columns[at] is some(column) and used.has(column)
    name = unicode.trim(heading)
    if not is_used and not name.is_empty() { reading.ignored.push(name) }
  }
}

// The headings decide, since a line with the wrong number of cells can mislead the guess. That only
// breaks a tie.
fn separator_of(text: Str) -> csv.Separator {
  separators: List<csv.Separator> = [csv.guess_separator(text), ',', '\t', ';', '|']
  separators.max_by(it => known_headings(text, it)) else panic("there are five")
}

fn known_headings(text: Str, separator: csv.Separator) -> Int {
  repaired = csv.repair(text, separator)
  var reader = csv.reader(repaired, separator)
  has_row = reader.next() catch csv.ParseError(_) { false }
  if has_row { reader.row.count(heading => column_for(heading) is not none) } else { 0 }
}

// All that's between two stray quotes, such as ditto marks, is read as one cell. A note can have
// several lines, but hardly enough separators for a sample's six cells too.
fn refuse_swallowed_lines(row: [Text], separator: csv.Separator) {
  if row.any(cell => cell.has('\n') and cell.bytes.count(byte => byte == separator) >= 5) {
    fail Problem { message: "A quote mark here runs on into the next line. Remove it." }
  }
}

fn Column.is_number(self) -> Bool { self is not :name | :tag | :second_tag | :is_pooled | :well }

fn has_decimal_comma(row: [Text], columns: [Column?]) -> Bool {
  for at, cell in row {
    if at < columns.size and columns[at] is some(column) and column.is_number() and cell.has(',') {
      return true
    }
  }

  false
}

// A concentration often has three places, so its point is only in doubt if the list has decimal
// commas too. Megabases and base pairs are far likelier to be in the thousands.
fn refuse_unclear_points(cells: Cells, has_commas: Bool) {
  for column, text in cells {
    if column is :megabases | :length or (has_commas and column.is_number()) {
      refuse_thousands_point(text)
    }
  }
}

fn column_for(heading: Str) -> Column? {
  // name_key makes the micro sign a Greek mu.
  spelled = unicode.name_key(heading).replace("\u{3bc}", "u").replace("ℓ", "l").replace("㎕", "ul")
  key = spelled.bytes.filter(byte => byte is 'a'..='z' | '0'..='9').utf8_lossy()

  // A volume with no unit is in µL, but what was left out here may be a unit, such as ㎖.
  if key == "volume" and not spelled.is_ascii() { return none }
  Column.all.first_where(column => column.spellings.words().list().has(key))
}

fn read_headings(headings: [Text]) -> List<Column?> {
  columns = headings.map(heading => column_for(heading))
  found = columns.filter_map(column => column)
  if found.first_where(column => found.count(other => other == column) > 1) is some(twice) {
    fail Problem { message: "Two columns could be “{twice.heading}”. Remove or rename one." }
  }

  needed: List<Column> = [
    :name,
    :tag,
    if found.has(:nanograms) and not found.has(:nanomolar) { :length } else { :nanomolar },
    :stock,
    if found.has(:gigabases) { :gigabases } else { :megabases },
    :wanted,
  ]
  missing = needed.filter(column => not found.has(column)).map(column => "“{column.heading}”")
  if not missing.is_empty() {
    fail Problem { message: "The first line needs a heading for {missing.join(", ")}." }
  }

  columns
}

fn cells_of(row: [Text], columns: [Column?]) -> Cells {
  // A comma in a number, or a cell that's left out, moves the rest into the wrong columns.
  if row.size != columns.size {
    word = if row.size > columns.size { "more" } else { "fewer" }
    fail Problem { message: "It has {word} cells than there are headings." }
  }

  var cells = Cells()
  for at, cell in row {
    text = csv.unescape_formula(cell.trim())
    if columns[at] is some(column) and not text.is_blank() { cells[column] = text }
  }

  cells
}

// A line can give a concentration or a genome size in two units, and then only one is read.
fn Column.is_read_from(self, cells: Cells) -> Bool {
  match self {
    :nanograms | :length => cells.has(:nanograms) and not cells.has(:nanomolar)
    :megabases => not cells.has(:gigabases)
    else => true
  }
}

// A spreadsheet's numbers may have more places than a field takes, so they're rounded first.
fn read_sample(cells: Cells) -> Sample {
  Sample {
    name: Name.of(text_in(cells, :name)) else panic("blank cells are left out"),
    tag: read_tag(cells),
    concentration: read_concentration(cells),
    stock: read_stock(cells),
    genome: read_number<GenomeSize>(megabases_in(cells).to_fixed(2)),
    wanted: read_number<WantedDepth>(number_in(cells, :wanted).to_fixed(2)),
    boost: if cells.has(:boost) {
      read_number<Boost>(number_in(cells, :boost).to_fixed(0))
    } else {
      100
    },
    is_pooled: read_is_pooled(cells),
    well: unicode.trim(cells.get(:well) else ""),
  }
}

fn read_is_pooled(cells: Cells) -> Bool {
  answer = cells.get(:is_pooled) else return true
  match answer.lower_ascii() {
    "yes" | "y" | "true" | "1" => true
    "no" | "n" | "false" | "0" => false
    else => fail Problem { message: "“In pool” has “{answer}”, which isn't yes or no." }
  }
}

fn read_tag(cells: Cells) -> Tag {
  var spelling = text_in(cells, :tag)
  if cells.get(:second_tag) is some(second) { spelling += "+{second}" }
  Tag.parse(spelling) else fail Problem { message: tag_rule }
}

fn read_concentration(cells: Cells) -> Concentration {
  if not Column.nanograms.is_read_from(cells) {
    return read_number<Concentration>(number_in(cells, :nanomolar).to_fixed(2))
  }

  molarity(number_in(cells, :nanograms), number_in(cells, :length))
    else fail Problem { message: molarity_rule }
}

// Rounded down, so that no step counts on liquid that isn't there, and what's below 0 stays below.
fn read_stock(cells: Cells) -> Stock {
  volume = Microliters.from_float(number_in(cells, :stock), :floor)
    else fail Problem { message: "The volume is too large." }
  read_number<Stock>(volume.text())
}

fn megabases_in(cells: Cells) -> F64 {
  if Column.megabases.is_read_from(cells) {
    number_in(cells, :megabases)
  } else {
    1000.0 * number_in(cells, :gigabases)
  }
}

fn text_in(cells: Cells, column: Column) -> Text {
  cells.get(column) else fail Problem { message: "“{column.heading}” is blank." }
}

fn number_in(cells: Cells, column: Column) -> F64 {
  text = text_in(cells, column)
  with_point(text).to_float()
    else fail Problem { message: "“{column.heading}” has “{text}”, which isn't a number." }
}

pub fn write_samples(samples: [Sample]) -> Text {
  columns = [Column.name, :tag, :nanomolar, :stock, :megabases, :wanted, :boost, :is_pooled, :well]
  var out = csv.Writer.for_people(',')
  out.write_row(columns.map(column => "{column.heading}"))
  for it in samples {
    out.write_row([
      it.name,
      it.tag.spelling,
      "{it.concentration}",
      "{it.stock}",
      "{it.genome}",
      "{it.wanted}",
      "{it.boost}",
      if it.is_pooled { "yes" } else { "no" },
      it.well,
    ])
  }

  out.take_text()
}
