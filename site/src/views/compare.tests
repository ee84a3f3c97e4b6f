import test_tabs { BrowserTab, css, open_tab }
import ../driving { depths, enter, pool_titles, save_as, scores }

with test_tabs

fn open_compare() -> BrowserTab {
  tab = open_tab("/")
  tab.click("Compare")
  tab
}

fn verdict_at(tab: BrowserTab, typed: Str) -> Text {
  tab.type("Yield", typed)
  tab.texts(css(".verdict")).join("")
}

test "each pool is scored at the chosen yield" {
  tab = open_compare()
  expect pool_titles(tab) == ["Current design", "Rare plants first", "Wheat waits"]
  expect scores(tab) == ["0 of 9", "3 of 9", "8 of 8"]
  expect tab.texts(css(".score small"))[0] == "from 71.4 Gb"
  expect tab.texts(css(".about small")) == [81, 95, 65].map(it => "All are deep enough from {it}%")
  tab.type("Yield", "78")
  expect scores(tab) == ["4 of 9", "3 of 9", "8 of 8"]
}

test "the verdict names the best pool, a tie, or none" {
  tab = open_compare()
  expect verdict_at(tab, "46") == "“Rare plants first” keeps the most deep enough, with 1 sample."
  expect verdict_at(tab, "45") == "No sample is deep enough in any pool."
  expect verdict_at(tab, "100")
    == "“Current design” and “Rare plants first” each keep 9 samples deep enough."
}

test "a sample that's too scarce to pipette counts against its pool" {
  tab = open_tab("/")
  enter(tab, "Volume of Rice", "0.5")
  tab.click("Compare")
  expect verdict_at(tab, "120") == "“Rare plants first” keeps the most deep enough, with 9 samples."
  expect scores(tab) == ["8 of 9", "9 of 9", "8 of 8"]
  expect tab.texts(css(".about small"))[0] == "Some are short even at 120%"
}

test "a stripe begins at the yield that its sample needs, and fades below that" {
  tab = open_compare()
  lane = "article:nth-of-type(2)"
  expect tab.attribute(css("{lane} rect:nth-child(3)"), "data-tip") == "Herbarium moss needs 49%"
  box = ["x", "y", "width"].map(
    name => tab.attribute(css("{lane} rect:nth-child(3)"), name) else ""
  )
  expect box == ["49", "6", "71"]
  expect tab.attribute(css("{lane} .chosen"), "x1") == "70"
  expect tab.count(css("{lane} .faded")) == 6
}

test "a saved pool stays as it was saved, and opens again" {
  tab = open_tab("/")
  before = depths(tab)
  save_as(tab, "June")
  tab.click("Compare")
  expect pool_titles(tab) == ["Rare plants first", "Wheat waits", "June"]

  tab.click("Design")
  enter(tab, "Usable, %", "100")
  tab.reload()
  tab.click("Compare")
  expect scores(tab) == ["9 of 9", "3 of 9", "8 of 8", "0 of 9"]
  tab.click("Open June")
  tab.click("Replace")
  expect depths(tab) == before
}

test "saving under a name that's taken replaces that pool" {
  tab = open_tab("/")
  save_as(tab, "wheat waits")
  tab.click("Compare")
  expect pool_titles(tab) == ["Rare plants first", "wheat waits"]
    and scores(tab) == ["3 of 9", "0 of 9"]
}

test "deleted pools can each be brought back, while another tab saves its own" {
  tab = open_compare()
  tab.click("Delete Rare plants first")
  tab.click("Delete Wheat waits")
  expect pool_titles(tab) == ["Current design"]
  save_as(open_tab("/"), "June")
  tab.click(css(".toast:last-child button", text: "Bring it back"))
  tab.click("Bring it back")
  expect pool_titles(tab).sorted() == ["June", "Rare plants first", "Wheat waits"]
}

test "the table has each sample's depth in each pool, at the chosen yield" {
  tab = open_compare()
  expect tab.texts(css(".depths td:nth-child(2) .depth"))
    == ["26.23×", "27.21×", "13.45×", "27.40×", "4.46×", "0.89×", "8.89×", "18.27×", "9.04×"]
  expect tab.texts(css(".depths td:nth-child(3) .depth"))
    == ["23.15×", "22.30×", "11.33×", "46.07×", "3.82×", "0.75×", "14.42×", "30.16×", "7.66×"]
  expect tab.texts(css(".depths td:nth-child(4) .depth"))
    == ["33.13×", "33.51×", "16.94×", "33.84×", "5.69×", "Not in it", "11.31×", "21.82×", "11.33×"]
  expect tab.count(css(".depths .short")) == 9 + 6

  // The notch is at 50%. Arabidopsis has 26.23× and 33.13× of the 30× that it wants.
  bars = [2, 4].map(
    n => tab.attribute(css(".depths tr:first-child td:nth-child({n}) .gauge span"), "style") else ""
  )
  expect bars[0].contains("44%") and bars[1].contains("55%")

  tab.click("Delete Rare plants first")
  tab.type("Yield", "100")
  expect tab.texts(css(".depths tr:first-child .depth")) == ["37.47×", "47.34×"]
}
