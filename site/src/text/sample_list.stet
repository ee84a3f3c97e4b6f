// Reads and writes a list of samples, as a spreadsheet has it.
import csv
import unicode
import ../rules/roster { Name, Sample }
import ../rules/tags { Tag, tag_rule }
import ../rules/units { Boost, Concentration, GenomeSize, Microliters, Stock, WantedDepth }
import ../rules/units { molarity, molarity_rule }
import ./columns { Column, Units, column_for, read_headings, units_among }
import ./numbers { Problem, read_number, refuse_thousands_point, with_point }

// `ignored` has the headings of the columns that no sample was read from, apart from blank ones.
pub data Reading { samples: List<Sample> = [], problems: List<Text> = [], ignored: List<Text> = [] }

// `line` is where the row begins in the text.
data Row { line: Size, cells: List<Text> }

// A list, divided into cells. `columns` has one for each heading, and `rows` has no blank ones.
data Grid {
  separator: csv.Separator,
  headings: List<Text> = [],
  columns: List<Column?> = [],
  rows: List<Row> = [],
}

// One row's cells, by their columns. Blank ones are left out.
type Cells = Map<Column, Text>

pub fn read_samples(text: Str) -> Reading {
  grid = grid_in(text) catch e {
    message = match e {
      Problem(problem) => problem.message
      csv.ParseError(error) => "This can't be read as a table: {error}"
    }

    return Reading { problems: [message] }
  }

  has_commas = grid.rows.any(row => has_decimal_comma(row.cells, grid.columns))
  var samples = List<Sample>(), problems = List<Text>(), units_used = List<Units>()
  for row in grid.rows {
    (sample, units) = grid.read_row(row, has_commas) catch problem {
      problems.push("Line {row.line}: {problem.message}")
      continue
    }

    samples.push(sample)
    units_used.push(units)
  }

  Reading { samples, problems, ignored: grid.ignored_headings(units_used) }
}

fn grid_in(text: Str) -> Grid {
  separator = separator_of(text)
  repaired = csv.repair(text, separator)
  var reader = csv.reader(repaired, separator)
  if not reader.next() { return Grid { separator } }
  refuse_swallowed_lines(reader.row, separator)
  var grid = Grid { separator, headings: reader.row, columns: read_headings(reader.row) }
  while reader.next() {
    if reader.row.any(cell => not cell.is_blank()) {
      grid.rows.push(Row { line: reader.line, cells: reader.row })
    }
  }

  grid
}

fn Grid.read_row(self, row: Row, has_commas: Bool) -> (Sample, Units) {
  refuse_swallowed_lines(row.cells, @separator)
  cells = cells_of(row.cells, @columns)
  refuse_unclear_points(cells, has_commas)
  units = units_among(cells.keys())
  (read_sample(cells, units), units)
}

fn Grid.ignored_headings(self, units_used: [Units]) -> List<Text> {
  var ignored = List<Text>()
  for at, heading in @headings {
    is_read = @columns[at] is some(column) and units_used.any(it => not it.passes_over(column))
    name = unicode.trim(heading)
    if not is_read and not name.is_empty() { ignored.push(name) }
  }

  ignored
}

const separators: List<csv.Separator> = [',', '\t', ';', '|']

// It's the one that finds the most headings. A line with the wrong number of cells can mislead the
// guess, so that only wins a tie.
fn separator_of(text: Str) -> csv.Separator {
  var best = csv.guess_separator(text), most = known_headings(text, best)
  for separator in separators {
    count = known_headings(text, separator)
    if count > most { (best, most) = (separator, count) }
  }

  best
}

fn known_headings(text: Str, separator: csv.Separator) -> Int {
  repaired = csv.repair(text, separator)
  var reader = csv.reader(repaired, separator)
  has_row = reader.next() catch csv.ParseError(_) { false }
  if has_row { reader.row.count(heading => column_for(heading) is not none) } else { 0 }
}

// All that's between two stray quotes, such as ditto marks, is read as one cell. A note can have
// several lines, but hardly enough separators for a sample's six cells too.
fn refuse_swallowed_lines(row: [Text], separator: csv.Separator) {
  if row.any(cell => cell.has('\n') and cell.bytes.count(byte => byte == separator) >= 5) {
    fail Problem { message: "A quote mark here runs on into the next line. Remove it." }
  }
}

fn has_decimal_comma(row: [Text], columns: [Column?]) -> Bool {
  for at, cell in row {
    if at < columns.size and columns[at] is some(column) and column.is_number() and cell.has(',') {
      return true
    }
  }

  false
}

// A concentration often has three places, so its point is only in doubt if the list has decimal
// commas too. Megabases and base pairs are far likelier to be in the thousands.
fn refuse_unclear_points(cells: Cells, has_commas: Bool) {
  for column, text in cells {
    if column is :megabases | :length or (has_commas and column.is_number()) {
      refuse_thousands_point(text)
    }
  }
}

fn cells_of(row: [Text], columns: [Column?]) -> Cells {
  // A comma in a number, or a cell that's left out, moves the rest into the wrong columns.
  if row.size != columns.size {
    word = if row.size > columns.size { "more" } else { "fewer" }
    fail Problem { message: "It has {word} cells than there are headings." }
  }

  var cells = Cells()
  for at, cell in row {
    text = csv.unescape_formula(cell.trim())
    if columns[at] is some(column) and not text.is_blank() { cells[column] = text }
  }

  cells
}

// A spreadsheet's numbers may have more places than a field takes, so they're rounded first.
fn read_sample(cells: Cells, units: Units) -> Sample {
  Sample {
    name: Name.of(text_in(cells, :name)) else panic("blank cells are left out"),
    tag: read_tag(cells),
    concentration: read_concentration(cells, units),
    stock: read_stock(cells),
    genome: read_number<GenomeSize>(megabases_in(cells, units).to_fixed(2)),
    wanted: read_number<WantedDepth>(number_in(cells, :wanted).to_fixed(2)),
    boost: if cells.has(:boost) {
      read_number<Boost>(number_in(cells, :boost).to_fixed(0))
    } else {
      100
    },
    is_pooled: read_is_pooled(cells),
    well: unicode.trim(cells.get(:well) else ""),
  }
}

fn read_is_pooled(cells: Cells) -> Bool {
  answer = cells.get(:is_pooled) else return true
  match answer.lower_ascii() {
    "yes" | "y" | "true" | "1" => true
    "no" | "n" | "false" | "0" => false
    else => fail Problem { message: "“In pool” has “{answer}”, which isn't yes or no." }
  }
}

fn read_tag(cells: Cells) -> Tag {
  var spelling = text_in(cells, :tag)
  if cells.get(:second_tag) is some(second) { spelling += "+{second}" }
  Tag.parse(spelling) else fail Problem { message: tag_rule }
}

fn read_concentration(cells: Cells, units: Units) -> Concentration {
  if not units.in_nanograms {
    return read_number<Concentration>(number_in(cells, :nanomolar).to_fixed(2))
  }

  molarity(number_in(cells, :nanograms), number_in(cells, :length))
    else fail Problem { message: molarity_rule }
}

// Rounded down, so that no step counts on liquid that isn't there, and what's below 0 stays below.
fn read_stock(cells: Cells) -> Stock {
  volume = Microliters.from_float(number_in(cells, :stock), :floor)
    else fail Problem { message: "The volume is too large." }
  read_number<Stock>(volume.text())
}

fn megabases_in(cells: Cells, units: Units) -> F64 {
  if units.in_gigabases {
    1000.0 * number_in(cells, :gigabases)
  } else {
    number_in(cells, :megabases)
  }
}

fn text_in(cells: Cells, column: Column) -> Text {
  cells.get(column) else fail Problem { message: "“{column.heading}” is blank." }
}

fn number_in(cells: Cells, column: Column) -> F64 {
  text = text_in(cells, column)
  with_point(text).to_float()
    else fail Problem { message: "“{column.heading}” has “{text}”, which isn't a number." }
}

pub fn write_samples(samples: [Sample]) -> Text {
  columns = [Column.name, :tag, :nanomolar, :stock, :megabases, :wanted, :boost, :is_pooled, :well]
  var out = csv.Writer.for_people(',')
  out.write_row(columns.map(column => "{column.heading}"))
  for it in samples {
    out.write_row([
      it.name,
      it.tag.spelling,
      "{it.concentration}",
      "{it.stock}",
      "{it.genome}",
      "{it.wanted}",
      "{it.boost}",
      if it.is_pooled { "yes" } else { "no" },
      it.well,
    ])
  }

  out.take_text()
}
