// What the page tests share: first the steps that they take, and then how they read the page.
import csv
import test_tabs { BrowserTab, css, open_tab, wait }

pub fn open_sheet() -> BrowserTab {
  tab = open_tab("/")
  tab.click("Bench sheet")
  tab
}

// Types into a field, and leaves it as a person would.
pub fn enter(tab: BrowserTab, label: Str, text: Str) {
  tab.type(label, text)
  tab.press("enter")
}

pub fn set_on_design(tab: BrowserTab, label: Str, text: Str) {
  tab.click("Design")
  enter(tab, label, text)
  tab.click("Bench sheet")
}

pub fn save_as(tab: BrowserTab, name: Str) {
  tab.click("Save pool")
  enter(tab, "Save as", name)
}

// Leaves the import's preview open.
pub fn paste_list(tab: BrowserTab, list: Str) {
  tab.click("Import")
  tab.paste("List of samples", list)
}

pub fn import_list(tab: BrowserTab, list: Str) {
  paste_list(tab, list)
  tab.click("Replace all")
}

pub const headings = "Sample,Tag,nM,Volume,Genome (Mb),Depth"

// Replaces the samples. Each line has a cell for each of `headings`.
pub fn import_lines(tab: BrowserTab, lines: [Text]) {
  import_list(tab, "{headings}\n{lines.join("\n")}")
}

// Replaces the samples with `count` varied ones, whose tags all differ.
pub fn import_many(tab: BrowserTab, count: Int) {
  var lines = List<Text>()
  for n in 0..count {
    tag = (n * 40_503 % 65_536).to_radix(4, width: 8)
      .replace("0", "A")
      .replace("1", "C")
      .replace("2", "G")
      .replace("3", "T")
    lines.push("Line {n + 1},{tag}+{tag},{2 + n * 7 % 40},20,{100 + n % 5 * 40},2")
  }

  import_lines(tab, lines)
}

// Replaces the samples with Oat, Rye, Pea and Fig, which differ only in their concentrations.
pub fn import_four(tab: BrowserTab, nanomolar: [Int]) {
  names = ["Oat", "Rye", "Pea", "Fig"]
  import_lines(tab, List.filled_by(4, at => "{names[at]},UDI-{at + 1},{nanomolar[at]},20,1000,10"))
}

// Replaces the samples with ordinary ones, which all need diluting.
pub fn import_whole_plate(tab: BrowserTab, count: Size = 96) {
  import_lines(
    tab,
    List.filled_by(count, at => "Line {at + 1},UDI-{at + 1},{10 + (at + 1) % 31},20,100,2"),
  )
}

// Opens the design of those four, with sub-pools on.
pub fn open_with_sub_pools(nanomolar: [Int]) -> BrowserTab {
  tab = open_tab("/")
  import_four(tab, nanomolar)
  tab.click("Use sub-pools")
  tab
}

// Opens a sheet whose sub-pool and dilutions need more buffer than the pipette holds.
pub fn open_strong_four() -> BrowserTab {
  tab = open_tab("/")
  import_four(tab, [5_000, 5_000, 10_000, 10_000])
  enter(tab, "Volume, µL", "20")
  enter(tab, "Concentration, nM", "1")
  tab.click("Use sub-pools")
  set_on_design(tab, "Maximum, µL", "20")
  tab
}

// The four figures at the top of the design.
pub fn figures(tab: BrowserTab) -> List<Text> { tab.texts(css(".figures dd")) }

pub fn depths(tab: BrowserTab) -> List<Text> { tab.texts(css(".samples .depth")) }

pub fn shares(tab: BrowserTab) -> List<Text> { tab.texts(css(".samples .share")) }

// The first sentence of each warning in the Notices view.
pub fn notices(tab: BrowserTab) -> List<Text> { tab.texts(css(".concerns b")) }

// The bench sheet's steps, or those that `selector` picks, with single spaces between their words.
pub fn lines(tab: BrowserTab, selector: Str = ".line") -> List<Text> {
  tab.texts(css(selector)).map(line => line.words().list().join(" "))
}

// Each step that shows fills, by its number, as in "1: 2 × 20.00 + 17.00".
pub fn fills(tab: BrowserTab) -> List<Text> {
  shown = tab.texts(css(".line .fills"))
  var found = List<Text>()
  for at, line in lines(tab) {
    if shown.get(found.size) is some(text) and line.ends_with(" {text}") {
      found.push("{at + 1}: {text}")
    }
  }

  expect found.size == shown.size
  found
}

pub fn ticked_volumes(tab: BrowserTab) -> List<Text> { tab.texts(css(".done > b")) }

// The pools under Compare, and then how many samples are deep enough in each.
pub fn pool_titles(tab: BrowserTab) -> List<Text> { tab.texts(css(".lane h3")) }

pub fn scores(tab: BrowserTab) -> List<Text> { tab.texts(css(".score b")) }

// Clicks a button, and gives the text of the one file that it downloads.
pub fn download_by(tab: BrowserTab, label: Str) -> Text {
  // A browser drops any download after the tenth in a second.
  wait(1s)
  count = tab.downloads().size
  tab.click(label)
  expect tab.downloads().size == count + 1
  tab.downloads()[count].body.utf8_lossy()
}

// The steps' CSV, with its headings.
pub fn download_steps(tab: BrowserTab) -> List<List<Text>> {
  csv.rows(download_by(tab, "Download CSV"), ',')
}
