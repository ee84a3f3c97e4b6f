// Steps that the page tests share.
import test_tabs { BrowserTab, css }

// Types into a field, and leaves it as a person would.
pub fn enter(tab: BrowserTab, label: Str, text: Str) {
  tab.type(label, text)
  tab.press("enter")
}

pub fn set_on_design(tab: BrowserTab, label: Str, text: Str) {
  tab.click("Design")
  enter(tab, label, text)
  tab.click("Bench sheet")
}

pub fn depths(tab: BrowserTab) -> List<Text> { tab.texts(css(".samples .depth")) }

pub fn shares(tab: BrowserTab) -> List<Text> { tab.texts(css(".samples .share")) }

// Each step of the bench sheet, with single spaces between its words.
pub fn lines(tab: BrowserTab) -> List<Text> {
  tab.texts(css(".line")).map(line => line.words().list().join(" "))
}

// Each step that shows fills, by its number, as in "1: 2 × 20.00 + 17.00".
pub fn fills(tab: BrowserTab) -> List<Text> {
  shown = tab.texts(css(".line .fills"))
  var found = List<Text>()
  for at, line in lines(tab) {
    if shown.get(found.size) is some(text) and line.ends_with(" {text}") {
      found.push("{at + 1}: {text}")
    }
  }

  expect found.size == shown.size
  found
}

// The first sentence of each warning about ticks.
pub fn warnings(tab: BrowserTab) -> List<Text> {
  tab.texts(css(".sheet .alert")).map(it => copy it.cut('.').0)
}

pub fn warning_of(count: Int) -> List<Text> {
  if count == 0 {
    []
  } else {
    ["The sheet has changed since you ticked {count.with_noun("step")}"]
  }
}

pub fn save_as(tab: BrowserTab, name: Str) {
  tab.click("Save pool")
  enter(tab, "Save as", name)
}

// Replaces the samples. A line has a name, a tag, nM, µL, a genome's Mb and a wanted depth.
pub fn import_lines(tab: BrowserTab, lines: [Text]) {
  tab.click("Import")
  tab.paste("List of samples", "Sample,Tag,nM,Volume,Genome (Mb),Depth\n{lines.join("\n")}")
  tab.click("Replace all")
}

// Replaces the samples with `count` varied ones, whose tags all differ.
pub fn import_many(tab: BrowserTab, count: Int) {
  var lines = List<Text>()
  for n in 0..count {
    tag = (n * 40_503 % 65_536).to_radix(4, width: 8)
      .replace("0", "A")
      .replace("1", "C")
      .replace("2", "G")
      .replace("3", "T")
    lines.push("Line {n + 1},{tag}+{tag},{2 + n * 7 % 40},20,{100 + n % 5 * 40},2")
  }

  import_lines(tab, lines)
}

// Replaces the samples with Oat, Rye, Pea and Fig, which differ only in their concentrations.
pub fn import_four(tab: BrowserTab, nanomolar: [Int]) {
  names = ["Oat", "Rye", "Pea", "Fig"]
  import_lines(tab, List.filled_by(4, at => "{names[at]},UDI-{at + 1},{nanomolar[at]},20,1000,10"))
}

// Replaces the samples with ordinary ones, which all need diluting.
pub fn import_whole_plate(tab: BrowserTab, count: Size = 96) {
  import_lines(
    tab,
    List.filled_by(count, at => "Line {at + 1},UDI-{at + 1},{10 + (at + 1) % 31},20,100,2"),
  )
}
