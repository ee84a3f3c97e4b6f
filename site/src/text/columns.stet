// The columns of a list of samples, and the headings that they're known by.
import unicode
import ./numbers { Problem }

// A heading is matched by its ASCII letters and digits alone, with u for µ, so "Volume (µL)" is
// "volumeul". A concentration or a genome size has to name its unit, since a wrong guess would go
// unnoticed.
pub table Column | heading: Str    | spellings: Str {
  name           | "Sample"        | "sample name samplename sampleid library"
  tag            | "Tag"           | "tag index index1 index1i7 barcode i7"
  second_tag     | "Index 2"       | "index2 index2i5 i5"
  nanomolar      | "Conc. (nM)"    | "nm concnm concentrationnm molaritynm"
  nanograms      | "Conc. (ng/µL)" | "ngul concngul concentrationngul"
  length         | "Fragment (bp)" | "bp fragmentbp fragmentsbp fragmentsizebp sizebp lengthbp"
  stock          | "Volume (µL)"   | "volume volumeul haveul"
  megabases      | "Genome (Mb)"   | "genomemb genomesizemb"
  gigabases      | "Genome (Gb)"   | "genomegb genomesizegb"
  wanted         | "Depth"         | "depth depthx wanteddepth want coverage"
  boost          | "Boost (%)"     | "boost"
  is_pooled      | "In pool"       | "inpool"
  well           | "Well"          | "well"
}

pub fn Column.is_number(self) -> Bool {
  self is not :name | :tag | :second_tag | :is_pooled | :well
}

// Signs that a unit may be written with, and the letters that they stand for. The first is the
// Greek mu, which is what name_key makes of the micro sign too.
const unit_signs: List<(Text, Text)> = [("\u{3bc}", "u"), ("ℓ", "l"), ("㎕", "ul")]

// These spellings are taken to be in their column's unit, though they don't name it.
const unit_is_implied: List<Text> = ["volume"]

fn with_signs_spelled_out(heading: Str) -> Text {
  var spelled = unicode.name_key(heading)
  for (sign, letters) in unit_signs { spelled = spelled.replace(sign, letters) }
  spelled
}

pub fn column_for(heading: Str) -> Column? {
  spelled = with_signs_spelled_out(heading)
  key = spelled.bytes.filter(byte => byte is 'a'..='z' | '0'..='9').utf8_lossy()

  // What the key leaves out could be another unit, such as ㎖ or мл.
  if unit_is_implied.has(key) and not spelled.is_ascii() { return none }
  Column.all.first_where(column => column.spellings.words().list().has(key))
}

// Which of its two units a concentration is read in, and which a genome size is.
pub data Units { in_nanograms: Bool, in_gigabases: Bool }

// nM wins over ng/µL, and Gb over Mb. `given` has a list's columns, or those that one line fills.
pub fn units_among(given: [Column]) -> Units {
  Units {
    in_nanograms: given.has(:nanograms) and not given.has(:nanomolar),
    in_gigabases: given.has(:gigabases),
  }
}

fn Units.needed(self) -> List<Column> {
  concentration: List<Column> = if @in_nanograms { [:nanograms, :length] } else { [:nanomolar] }
  genome = if @in_gigabases { Column.gigabases } else { :megabases }
  [Column.name, :tag] + concentration + [Column.stock, genome, :wanted]
}

// Whether whatever is in a column goes unread, because of the units.
pub fn Units.passes_over(self, column: Column) -> Bool {
  match column {
    :nanograms | :length => not @in_nanograms
    :megabases => @in_gigabases
    else => false
  }
}

// Gives each heading's column, or none if it isn't known.
pub fn read_headings(headings: [Text]) -> List<Column?> {
  columns = headings.map(heading => column_for(heading))
  found = columns.filter_map(column => column)
  if found.first_where(column => found.count(other => other == column) > 1) is some(twice) {
    fail Problem { message: "Two columns could be “{twice.heading}”. Remove or rename one." }
  }

  missing = units_among(found).needed().filter(column => not found.has(column))
  if not missing.is_empty() {
    names = missing.map(column => "“{column.heading}”").join(", ")
    fail Problem { message: "The first line needs a heading for {names}." }
  }

  columns
}
