import test_tabs { BrowserTab, css, open_tab }
import ../driving { depths }

with test_tabs

fn open_form() -> BrowserTab {
  tab = open_tab("/")
  tab.click("Add sample")
  tab
}

fn fill(tab: BrowserTab, entries: [(Str, Str)]) {
  for (label, text) in entries { tab.type(label, text) }
}

test "a plant's name fills in its genome, and ng/µL is converted" {
  tab = open_form()
  tab.type("Name", "glycine")
  tab.click(css("[role=option]"))
  fill(tab, [
    ("Tag", "TCTCGCGC"), ("Measured in", "ng/µL"), ("Conc., ng/µL", "3.3"),
    ("Fragments, bp", "400"), ("Have, µL", "20"), ("Well", " P2-B07"),
  ])
  expect tab.is_visible("That's 12.5 nM.")
  tab.type("Fragments, bp", "1.200")
  tab.click("Add")
  expect tab.has_text(css("dialog .alert"), "“1.200” could be read two ways.")
  tab.type("Fragments, bp", "400")
  tab.click("Add")
  expect tab.is_visible("Added Soybean.")
  expect tab.value("Genome size of Soybean") == "1100"
  expect tab.value("Concentration of Soybean") == "12.5"
  expect tab.value("Volume of Soybean") == "20"
  expect tab.value("Wanted depth of Soybean") == "30"
  expect tab.value("Well of Soybean") == "P2-B07"
  expect tab.is_checked("Pool Soybean") and tab.count(css("dialog")) == 0
}

test "a half-filled form says what's missing, and Cancel adds nothing" {
  tab = open_form()
  tab.click("Add")
  expect tab.is_visible("Give the sample a name.")
  fill(tab, [("Name", "Fern 7"), ("Tag", "F7"), ("Conc., nM", "5"), ("Genome, Mb", "9000")])
  tab.click("Add")
  expect tab.is_visible("Volume: Enter a number, with at most two decimal places.")
  tab.click("Cancel")
  expect depths(tab).size == 10 and tab.is_disabled("Undo")
}

test "a new sample with a tag that's taken stays out of the pool" {
  tab = open_form()
  fill(tab, [
    ("Name", "Fern 7"), ("Tag", "tccggaga"), ("Conc., nM", "5"), ("Have, µL", "9"),
    ("Genome, Mb", "9000"),
  ])
  tab.click("Add")
  expect tab.is_visible("Fern 7 is out of the pool, since Rice has that tag.")
  expect depths(tab)[10] == "Same tag as Rice"
}
