// Sub-pools on the page: their steps, and what's said beside the choice.
import test_tabs { BrowserTab, css, open_tab }
import ../driving { depths, enter, figures, import_four, import_whole_plate, lines }
import ../driving { open_strong_four, open_with_sub_pools, set_on_design }

with test_tabs

fn beside_checkbox(tab: BrowserTab) -> Text { tab.texts(css("#other-choice"))[0] }

fn makes(tab: BrowserTab) -> Text { figures(tab)[3] }

fn open_sheet_for(nanomolar: [Int]) -> BrowserTab {
  tab = open_with_sub_pools(nanomolar)
  tab.click("Bench sheet")
  tab
}

test "two samples share a sub-pool, and the page says what the other choice would give" {
  tab = open_sheet_for([400, 250, 125, 10])
  expect lines(tab) == [
    "88.40 µL buffer into pool",
    "1.70 µL buffer into Sub-pool 1 new tube",
    "1.30 µL Oat into Sub-pool 1",
    "2.00 µL Rye into Sub-pool 1",
    "1.00 µL Sub-pool 1 into pool mix first",
    "2.00 µL buffer into Pea 1:2 new tube",
    "2.00 µL Pea into Pea 1:2 mix",
    "1.60 µL Pea 1:2 into pool",
    "10.00 µL Fig into pool",
  ]
  expect tab.texts(css(".result b")) == ["101.00 µL at 4.00 nM"]
  expect tab.texts(css(".outcome small")) == [
    "18.70 µL left over",
    "18.00 µL left over",
    "4.00 µL left in Sub-pool 1",
    "18.00 µL left over",
    "10.00 µL left over",
  ]
  printed = tab.texts(css(".outcome b"))
  expect printed == ["26.25×", "25.24×", "25.24×", "25.24×"]

  tab.click("Design")
  expect beside_checkbox(tab) == "Without them: 11 steps, 3 extra tubes, and 101 µL at 4 nM."
  expect tab.is_checked("Use sub-pools") and depths(tab) == printed
  tab.click("Undo")
  expect beside_checkbox(tab) == "With them: 9 steps, 2 extra tubes, and 101 µL at 4 nM."
  expect not tab.is_checked("Use sub-pools") and depths(tab) == printed
  tab.click("Redo")
  set_on_design(tab, "Name of Fig", "sub-pool 1")
  expect lines(tab)[8] == "10.00 µL sub-pool 1 [UDI-4] into pool"
}

test "a sub-pool that needs no buffer begins with a sample, and can be the whole pool" {
  tab = open_sheet_for([200, 200, 125, 125])
  expect lines(tab) == [
    "97.40 µL buffer into pool",
    "1.00 µL Oat into Sub-pool 1 new tube",
    "1.00 µL Rye into Sub-pool 1",
    "1.60 µL Pea into Sub-pool 1",
    "1.60 µL Fig into Sub-pool 1",
    "2.60 µL Sub-pool 1 into pool mix first",
  ]
  expect tab.texts(css(".outcome b")) == ["25.50×", "25.50×", "25.50×", "25.50×"]
  expect not tab.is_disabled("Print") and not tab.is_disabled("Download CSV")
}

test "a sample with too little for its sub-pool keeps its own dilution" {
  tab = open_sheet_for([400, 250, 250, 10])
  set_on_design(tab, "Volume of Rye", "2")
  expect lines(tab) == [
    "89.70 µL buffer into pool",
    "1.20 µL buffer into Sub-pool 1 new tube",
    "1.30 µL Oat into Sub-pool 1",
    "2.00 µL Rye into Sub-pool 1",
    "2.00 µL Pea into Sub-pool 1",
    "1.30 µL Sub-pool 1 into pool mix first",
    "10.00 µL Fig into pool",
  ]
  set_on_design(tab, "Volume of Rye", "1.9")
  expect lines(tab) == [
    "88.00 µL buffer into pool",
    "1.70 µL buffer into Sub-pool 1 new tube",
    "1.30 µL Oat into Sub-pool 1",
    "2.00 µL Pea into Sub-pool 1",
    "1.00 µL Sub-pool 1 into pool mix first",
    "7.60 µL buffer into Rye 1:5 new tube",
    "1.90 µL Rye into Rye 1:5 mix",
    "2.00 µL Rye 1:5 into pool",
    "10.00 µL Fig into pool",
  ]
}

test "samples that need more than 1:1,000 keep their series" {
  tab = open_sheet_for([5_000, 5_000, 10_000, 10_000])
  set_on_design(tab, "Volume, µL", "20")
  set_on_design(tab, "Concentration, nM", "1")
  expect lines(tab)[..5] == [
    "17.00 µL buffer into pool",
    "998.00 µL buffer into Sub-pool 1 new tube",
    "1.00 µL Oat into Sub-pool 1",
    "1.00 µL Rye into Sub-pool 1",
    "1.00 µL Sub-pool 1 into pool mix first",
  ]
  expect lines(tab)[9] == "1.00 µL Pea 1:2,000 into pool"
  expect lines(tab)[14..] == ["1.00 µL Fig 1:2,000 into pool"]
}

test "a whole plate takes 101 steps with sub-pools, and reaches its concentration" {
  set_time_limit(120s)

  tab = open_tab("/")
  import_whole_plate(tab)
  expect makes(tab) == "135.1 µL at 2.95 nM"
  expect beside_checkbox(tab) == "With them: 101 steps, 2 extra tubes, and 99.8 µL at 4 nM."
  tab.click("Use sub-pools")
  expect makes(tab) == "99.8 µL at 4 nM" and tab.count(css(".concerns")) == 0
  expect beside_checkbox(tab) == "Without them: 288 steps, 96 extra tubes, and 135.1 µL at 2.95 nM."

  tab.click("Bench sheet")
  expect lines(tab).size == 101 and tab.is_visible("0 of 101 steps done")
  expect lines(tab).filter(it => not it.contains("Line")) == [
    "80.30 µL buffer into pool",
    "1.30 µL buffer into Sub-pool 1 new tube",
    "11.50 µL Sub-pool 1 into pool mix first",
    "1.10 µL buffer into Sub-pool 2 new tube",
    "8.00 µL Sub-pool 2 into pool mix first",
  ]
  printed = tab.texts(css(".outcome b")).sorted()
  expect printed[0] == "10.22×" and printed[95] == "11.04×"
  tab.click("Undo")
  expect lines(tab).size == 288 and tab.texts(css(".outcome b")).sorted() == printed
}

test "sub-pools change nothing in the example, and keep its ticks, until its pool is small" {
  tab = open_tab("/")
  expect beside_checkbox(tab) == "Sub-pools would change nothing."
  tab.click("Bench sheet")
  before = lines(tab)
  tab.click(css(".part:nth-child(3) input"))
  tab.click("Design")
  tab.click("Use sub-pools")
  expect beside_checkbox(tab) == "Turning sub-pools off would change nothing."
  tab.click("Bench sheet")
  expect lines(tab) == before and tab.is_visible("1 of 16 steps done")

  set_on_design(tab, "Volume of Herbarium moss", "1")
  expect tab.texts(css(".offer p"))
    == ["That gives 8.7 µL at 3.68 nM, which is more than 5% off the wanted 4 nM."]
  tab.click("Make 8 µL instead")
  expect lines(tab).size == 22 and tab.texts(css(".result b")) == ["8.70 µL at 3.68 nM"]
  expect lines(tab).filter(it => it.contains("Sub-pool") and not it.contains("buffer")) == [
    "1.20 µL Tomato into Sub-pool 1 new tube",
    "1.60 µL Bread wheat into Sub-pool 1",
    "1.40 µL Sub-pool 1 into pool mix first",
    "1.30 µL Rice into Sub-pool 2",
    "1.80 µL Maize into Sub-pool 2",
    "1.00 µL Cassava into Sub-pool 2",
    "1.10 µL Sub-pool 2 into pool mix first",
  ]
  tab.click("Design")
  expect beside_checkbox(tab) == "Without them: 29 steps, 10 extra tubes, and 13.1 µL at 2.45 nM."
}

test "1,536 samples can be pooled with sub-pools, and their steps ticked" {
  set_time_limit(240s)

  tab = open_tab("/")
  import_whole_plate(tab, count: 1_536)
  tab.click("Use sub-pools")
  expect makes(tab).ends_with(" at 4 nM")
  tab.click("Bench sheet")
  tab.click(css(".sub-pool:nth-child(2) .part:last-child input"))
  expect tab.count(css(".sub-pool .outcome b")) == 1_536

  // There are three sub-pools, and the one at 1:100 needs no buffer.
  expect tab.texts(css(".progress span")) == ["1 of 1,542 steps done"]
}

test "sub-pools and a long well fit a phone, and choosing them doesn't move the table" {
  set_time_limit(120s)

  tab = open_tab("/")
  tab.resize(360, 800)
  import_four(tab, [400, 250, 200, 125])
  for name in ["Oat", "Rye"] { enter(tab, "Well of {name}", "Freezer3_".repeat(8)) }
  before = tab.bounding_box(css(".design")).height
  tab.click("Use sub-pools")
  expect tab.bounding_box(css(".design")).height == before
  expect tab.is_visible("Sub-pool 1: 1.3 µL") and tab.is_visible("Sub-pool 2: 1 µL")
  for screen in ["Bench sheet", "Design"] {
    tab.click(screen)
    expect not tab.overflows_horizontally(css("html"))
  }
}

test "a sub-pool's name is never broken across lines on a phone" {
  set_time_limit(120s)

  tab = open_strong_four()
  set_on_design(tab, "Name of Rye", "Winter rye")
  names = [
    ".sub-pool > h3 > span",
    ".sub-pool .part:nth-child(1) .line .muted + span",
    ".sub-pool .part:nth-child(2) .line .muted + span",
    ".sub-pool .part:nth-child(3) .line .muted + span",
    ".sub-pool .part:nth-child(4) .line > span > span:first-child",
    ".sub-pool .part:nth-child(4) .outcome span",
  ]
  expect names.flat_map(it => tab.texts(css(it))) == List.filled(6, "Sub-pool 1")
  on_one_line = names.map(it => tab.bounding_box(css(it)).height)
  for width in 320..=400 by 20 {
    tab.resize(width, 800)
    expect names.map(it => tab.bounding_box(css(it)).height) == on_one_line
    expect not tab.overflows_horizontally(css("html"))
  }
}
