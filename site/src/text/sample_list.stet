// Reads and writes a list of samples, as a spreadsheet has it.
import csv
import ../rules/roster { Name, Sample }
import ../rules/tags { Tag, tag_rule }
import ../rules/units { Boost, Concentration, Depth, GenomeSize, Megabases, Microliters, Nanomolar }
import ../rules/units { Stock, WantedDepth, molarity }

// A heading is matched by its ASCII letters and digits alone, so "Volume (µL)" is "volumel". A
// concentration or a genome size has to name its unit, since a wrong guess would go unnoticed.
table Column | heading: Str    | spellings: Str {
  name       | "Sample"        | "sample name samplename sampleid library"
  tag        | "Tag"           | "tag index index1 barcode i7"
  second_tag | "Index 2"       | "index2 i5"
  nanomolar  | "Conc. (nM)"    | "nm concnm concentrationnm molaritynm"
  nanograms  | "Conc. (ng/µL)" | "ngl ngul concngl concngul concentrationngl concentrationngul"
  length     | "Fragment (bp)" | "bp fragmentbp fragmentsbp fragmentsizebp sizebp lengthbp"
  stock      | "Volume (µL)"   | "volume volumel volumeul havel haveul"
  megabases  | "Genome (Mb)"   | "genomemb genomesizemb"
  gigabases  | "Genome (Gb)"   | "genomegb genomesizegb"
  wanted     | "Depth"         | "depth depthx wanteddepth want coverage"
  boost      | "Boost (%)"     | "boost"
  is_pooled  | "In pool"       | "inpool"
}

pub data Reading { samples: List<Sample> = [], problems: List<Text> = [] }

data Problem { message: Text }

// One row's cells, by their columns. Blank ones are left out.
type Cells = Map<Column, Text>

pub fn read_samples(text: Str) -> Reading {
  var reading = Reading {}
  _ = read_into(edit reading, text) catch e {
    reading.problems.push(match e {
      Problem(problem) => problem.message
      csv.ParseError(error) => "This can't be read as a table: {error}"
    })
  }

  reading
}

fn read_into(edit reading: Reading, text: Str) {
  separator = csv.guess_separator(text)
  repaired = csv.repair(text, separator)
  var reader = csv.reader(repaired, separator)
  if not reader.next() { return }
  columns = read_headings(reader.row)
  while reader.next() {
    if reader.row.all(cell => cell.is_blank()) { continue }
    sample = read_sample(cells_of(reader.row, columns)) catch problem {
      reading.problems.push("Line {reader.line}: {problem.message}")
      continue
    }

    reading.samples.push(sample)
  }
}

fn column_for(heading: Str) -> Column? {
  key = heading.bytes.lower_ascii().filter(byte => byte is 'a'..='z' | '0'..='9').utf8_lossy()
  Column.all.first_where(column => column.spellings.words().list().has(key))
}

fn read_headings(headings: [Text]) -> List<Column?> {
  columns = headings.map(heading => column_for(heading))
  found = columns.filter_map(column => column)
  if found.first_where(column => found.count(other => other == column) > 1) is some(twice) {
    fail Problem { message: "Two columns could be “{twice.heading}”. Remove or rename one." }
  }

  needed: List<Column> = [
    :name,
    :tag,
    if found.has(:nanograms) and not found.has(:nanomolar) { :length } else { :nanomolar },
    :stock,
    if found.has(:gigabases) { :gigabases } else { :megabases },
    :wanted,
  ]
  missing = needed.filter(column => not found.has(column)).map(column => "“{column.heading}”")
  if not missing.is_empty() {
    fail Problem { message: "The first line needs a heading for {missing.join(", ")}." }
  }

  columns
}

fn cells_of(row: [Text], columns: [Column?]) -> Cells {
  // An extra cell is often a decimal comma, which has moved the rest into the wrong columns.
  if row.size > columns.size and row[columns.size..].any(cell => not cell.is_blank()) {
    fail Problem { message: "It has more cells than there are headings." }
  }

  var cells = Cells()
  for at, cell in row {
    if at < columns.size and columns[at] is some(column) and not cell.is_blank() {
      cells[column] = csv.unescape_formula(cell.trim())
    }
  }

  cells
}

fn read_sample(cells: Cells) -> Sample {
  Sample {
    name: Name.of(text_in(cells, :name)) else fail out_of_range(:name),
    tag: read_tag(cells),
    concentration: read_concentration(cells)
      else fail Problem { message: "The concentration has to come to between 0.01 and 10,000 nM." },
    stock: read_stock(cells) else fail out_of_range(:stock),
    genome: read_genome(cells)
      else fail Problem { message: "The genome has to be from 0.01 to 1,000,000 Mb." },
    wanted: read_depth(cells) else fail out_of_range(:wanted),
    boost: read_boost(cells) else fail out_of_range(:boost),
    is_pooled: (cells.get(:is_pooled) else "").lower_ascii() is not "no" | "n" | "false" | "0",
  }
}

fn read_tag(cells: Cells) -> Tag {
  var spelling = text_in(cells, :tag)
  if cells.get(:second_tag) is some(second) { spelling += "+{second}" }
  Tag.parse(spelling) else fail Problem { message: tag_rule }
}

fn read_concentration(cells: Cells) -> Concentration? {
  if cells.has(:nanograms) and not cells.has(:nanomolar) {
    return molarity(number_in(cells, :nanograms), number_in(cells, :length))
  }

  Concentration.of(try Nanomolar.from_float(number_in(cells, :nanomolar), :half_up))
}

fn read_genome(cells: Cells) -> GenomeSize? {
  size = if cells.has(:gigabases) {
    1000.0 * number_in(cells, :gigabases)
  } else {
    number_in(cells, :megabases)
  }

  GenomeSize.of(try Megabases.from_float(size, :half_up))
}

// Rounded down, so that no step counts on liquid that isn't there.
fn read_stock(cells: Cells) -> Stock? {
  Stock.of(try Microliters.from_float(number_in(cells, :stock), :down))
}

fn read_depth(cells: Cells) -> WantedDepth? {
  WantedDepth.of(try Depth.from_float(number_in(cells, :wanted), :half_up))
}

fn read_boost(cells: Cells) -> Boost? {
  if not cells.has(:boost) { return 100 }
  Boost.of(try number_in(cells, :boost).round().to_int())
}

fn out_of_range(column: Column) -> Problem {
  Problem { message: "“{column.heading}” is out of range." }
}

fn text_in(cells: Cells, column: Column) -> Text {
  cells.get(column) else fail Problem { message: "“{column.heading}” is blank." }
}

// A comma is taken for a decimal mark, unless it could just as well mark thousands.
fn number_in(cells: Cells, column: Column) -> F64 {
  text = text_in(cells, column)
  if text.cut(',') is (whole, some(rest)) and rest.size == 3 and whole != "0" {
    fail Problem { message: "“{text}” could be read two ways. Write it without the comma." }
  }

  text.replace(",", ".").to_float()
    else fail Problem { message: "“{column.heading}” has “{text}”, which isn't a number." }
}

pub fn write_samples(samples: [Sample]) -> Text {
  columns = [Column.name, :tag, :nanomolar, :stock, :megabases, :wanted, :boost, :is_pooled]
  var out = csv.Writer.for_people(',')
  out.write_row(columns.map(column => "{column.heading}"))
  for it in samples {
    out.write_row([
      it.name,
      it.tag.spelling,
      "{it.concentration}",
      "{it.stock}",
      "{it.genome}",
      "{it.wanted}",
      "{it.boost}",
      if it.is_pooled { "yes" } else { "no" },
    ])
  }

  out.take_text()
}
