import test_tabs { BrowserTab, css, open_tab }
import ../driving { depths, download_by, download_steps, enter, fills, import_four, import_many }
import ../driving { import_whole_plate, lines, open_sheet, open_with_sub_pools, set_on_design }
import ../driving { ticked_volumes }

with test_tabs

test "the example's sheet has every step, with its dilutions" {
  tab = open_sheet()
  expect lines(tab) == [
    "57.00 µL buffer into pool",
    "8.00 µL buffer into Arabidopsis 1:5 new tube",
    "2.00 µL Arabidopsis into Arabidopsis 1:5 mix",
    "1.60 µL Arabidopsis 1:5 into pool",
    "3.20 µL Rice into pool",
    "7.30 µL Tomato into pool",
    "2.00 µL buffer into Wild strawberry 1:2 new tube",
    "2.00 µL Wild strawberry into Wild strawberry 1:2 mix",
    "1.80 µL Wild strawberry 1:2 into pool",
    "4.60 µL Maize into pool",
    "10.30 µL Bread wheat into pool",
    "11.20 µL Herbarium moss into pool",
    "18.00 µL buffer into Duckweed 1:10 new tube",
    "2.00 µL Duckweed into Duckweed 1:10 mix",
    "1.10 µL Duckweed 1:10 into pool",
    "2.50 µL Cassava into pool",
  ]
  expect tab.texts(css(".result b")) == ["100.60 µL at 4.00 nM"]
  expect tab.texts(css(".outcome small"))[..2] == ["23.00 µL left over", "26.80 µL left over"]

  printed = tab.texts(css(".outcome b"))
  tab.click("Design")
  expect printed == depths(tab)[..9]
}

test "a sample that runs out gives what it has, and its depth is marked as short" {
  tab = open_sheet()
  set_on_design(tab, "Volume of Tomato", "3.65")

  // That's 33.66 fmol, in a pool that's down from 402.568 to 367.973.
  expect lines(tab)[5] == "3.60 µL Tomato into pool"
  expect tab.texts(css(".outcome .danger")) == ["10.36×"]
  expect tab.has_text(css(".part:nth-child(4) .outcome"), "for 15× wanted")
  expect tab.texts(css(".outcome small"))[2] == "0.05 µL left over"
}

test "a series names each tube for the whole dilution so far" {
  tab = open_sheet()
  set_on_design(tab, "Concentration of Arabidopsis", "5000")

  // The aim is 0.00408 µL of the sample itself.
  expect lines(tab)[1..6] == [
    "198.00 µL buffer into Arabidopsis 1:100 new tube",
    "2.00 µL Arabidopsis into Arabidopsis 1:100 mix",
    "8.00 µL buffer into Arabidopsis 1:500 new tube",
    "2.00 µL Arabidopsis 1:100 into Arabidopsis 1:500 mix",
    "2.00 µL Arabidopsis 1:500 into pool",
  ]
}

test "the undo and redo keys leave the sheet and its ticks alone, and say how to untick" {
  tab = open_sheet()
  set_on_design(tab, "Volume, µL", "60")
  tab.click(css(".part:nth-child(1) input"))
  for key in ["ctrl+z", "ctrl+shift+z"] {
    tab.press(key)
    expect lines(tab)[0] == "33.80 µL buffer into pool"
    expect ticked_volumes(tab) == ["33.80 µL"] and tab.is_visible("1 of 16 steps done")
    expect tab.has_text(css(".toast"), "Click a step to untick it.")
    tab.click("Dismiss")
  }

  tab.click("Design")
  tab.press("ctrl+z")
  expect tab.value("Volume, µL") == "100"
  tab.press("ctrl+shift+z")
  expect tab.value("Volume, µL") == "60" and tab.count(css(".toast")) == 0
}

// There's a change to undo and one to redo, so either would show.
test "no shortcut changes the design or the ticks from the bench sheet" {
  set_time_limit(120s)

  tab = open_sheet()
  for volume in ["60", "80"] { set_on_design(tab, "Volume, µL", volume) }
  tab.click("Undo")
  tab.click(css(".part:nth-child(1) input"))
  if each(false, true) { tab.focus("Print") }
  before = (tab.stored(:local, "plan"), tab.stored(:local, "ticks"))
  for held in ["", "ctrl+", "ctrl+shift+", "meta+", "meta+shift+", "alt+"] {
    for letter in "abcdefghijklmnopqrstuvwxyz".chars {
      tab.press("{held}{letter}")
      expect (tab.stored(:local, "plan"), tab.stored(:local, "ticks")) == before
    }
  }
}

test "the Undo and Redo buttons work on the sheet, and its warning names both" {
  tab = open_sheet()
  set_on_design(tab, "Volume, µL", "60")
  tab.click(css(".part:nth-child(1) input"))
  tab.click("Undo")
  expect lines(tab)[0] == "57.00 µL buffer into pool"
  expect tab.has_text(css(".alert"), "the Undo or Redo button")
  tab.click("Redo")
  expect ticked_volumes(tab) == ["33.80 µL"] and tab.count(css(".alert")) == 0
}

test "the download has the same steps" {
  tab = open_sheet()
  rows = download_by(tab, "Download CSV").lines()
  expect tab.downloads()[0].name == "Example survey steps.csv" and rows.size == 17
  expect rows[1..6] == [
    "1,57.00,buffer,pool,,,,,",
    "2,8.00,buffer,Arabidopsis 1:5,new tube,ATTACTCG,37.47,,",
    "3,2.00,Arabidopsis,Arabidopsis 1:5,mix,ATTACTCG,37.47,,",
    "4,1.60,Arabidopsis 1:5,pool,,ATTACTCG,37.47,,",
    "5,3.20,Rice,pool,,TCCGGAGA,38.87,,",
  ]
}

test "a step that draws from a sample's own tube shows its well, on screen and in print" {
  tab = open_sheet()
  set_on_design(tab, "Well of Arabidopsis", "P2-B07")
  set_on_design(tab, "Well of Rice", "C01")
  expect lines(tab)[1..6] == [
    "8.00 µL buffer into Arabidopsis 1:5 new tube",
    "2.00 µL Arabidopsis (well P2-B07) into Arabidopsis 1:5 mix",
    "1.60 µL Arabidopsis 1:5 into pool",
    "3.20 µL Rice (well C01) into pool",
    "7.30 µL Tomato into pool",
  ]
  tab.set_printing(true)
  expect tab.is_visible("(well P2-B07)") and tab.is_visible("(well C01)")
}

// The download is followed step by step in bench_sheet.tests, so this ties the page to that.
test "for a plate of samples, the page shows the download's every step and depth" {
  tab = open_tab("/")
  import_many(tab, 24)
  enter(tab, "Name of Line 2", "Line 1")
  enter(tab, "Usable, %", "60")
  designed = depths(tab)
  tab.click("Bench sheet")
  all_rows = download_steps(tab)
  rows = all_rows[1..]
  expect rows.any(row => row[4] == "mix")
    and rows.any(row => row[2] == "Line 1 [AAAAAAAA+AAAAAAAA]")
  expect lines(tab) == rows.map(row => copy "{row[1]} µL {row[2]} into {row[3]} {row[4]}".trim())

  poured = rows.filter(row => row[3] == "pool" and row[2] != "buffer")
  expect tab.texts(css(".part .tag")) == poured.map(row => row[5])
  expect tab.texts(css(".outcome b")) == poured.map(row => "{row[6]}×")
  expect tab.texts(css(".outcome b")) == designed
}

test "a step doesn't go by a name that another tube on the bench has too" {
  tab = open_sheet()
  set_on_design(tab, "Name of Barley", "Rice")
  set_on_design(tab, "Name of Tomato", "Bread  wheat")
  expect lines(tab)[4..6]
    == ["3.20 µL Rice [TCCGGAGA] into pool", "7.30 µL Bread wheat [CGCTCATT] into pool"]
}

test "a maximum shows a large step's fills, and changes no step, depth or tick" {
  tab = open_sheet()
  (steps, printed) = (lines(tab), tab.texts(css(".outcome b")))
  expect fills(tab) == []
  tab.click(css(".part:nth-child(1) input"))
  for (maximum, shown) in [("20", " 2 × 20.00 + 17.00"), ("50", " 50.00 + 7.00"), ("", "")] {
    set_on_design(tab, "Maximum, µL", maximum)
    expect lines(tab)[0] == "57.00 µL buffer into pool{shown}" and lines(tab)[1..] == steps[1..]
    expect tab.texts(css(".outcome b")) == printed
    expect ticked_volumes(tab) == ["57.00 µL"] and tab.is_visible("1 of 16 steps done")
  }
}

const fills_at: List<(Text, Text, Text)> = [
  ("10", "8 × 10.00 + 8.40", ""),
  ("5", "17 × 5.00 + 3.40", "2 × 5.00"),
  ("7.5", "11 × 7.50 + 5.90", "7.50 + 2.50"),
  // The pipette couldn't measure a rest of 0.40, or a fill of 7.55.
  ("8", "10 × 8.00 + 7.40 + 1.00", "8.00 + 2.00"),
  ("7.55", "11 × 7.50 + 5.90", "7.50 + 2.50"),
]

test "the download has the same fills as the page" {
  tab = open_with_sub_pools([400, 250, 125, 10])
  for (maximum, buffer, fig) in fills_at {
    set_on_design(tab, "Maximum, µL", maximum)
    expect fills(tab) == if fig == "" { ["1: {buffer}"] } else { ["1: {buffer}", "9: {fig}"] }
    expect download_steps(tab).map(row => row[8])
      == ["Fills", buffer, "", "", "", "", "", "", "", fig]
  }
}

fn open_strong_four() -> BrowserTab {
  tab = open_tab("/")
  import_four(tab, [5_000, 5_000, 10_000, 10_000])
  enter(tab, "Volume, µL", "20")
  enter(tab, "Concentration, nM", "1")
  tab.click("Use sub-pools")
  set_on_design(tab, "Maximum, µL", "20")
  tab
}

test "the buffer for a sub-pool or a dilution has fills under it, on a phone and in print" {
  set_time_limit(120s)

  tab = open_strong_four()
  if each(false, true) { tab.set_printing(true) } else { tab.resize(360, 800) }
  expect lines(tab).size == 15 and not tab.overflows_horizontally(css("html"))
  expect fills(tab) == [
    "2: 49 × 20.00 + 18.00",
    "6: 9 × 20.00 + 18.00",
    "8: 20.00 + 18.00",
    "11: 9 × 20.00 + 18.00",
    "13: 20.00 + 18.00",
  ]
  step = ".sub-pool .part:first-child .line"
  (words, under) =
    (tab.bounding_box(css("{step} > b + span")), tab.bounding_box(css("{step} .fills")))
  expect tab.is_visible("49 × 20.00 + 18.00") and under.y >= words.y + words.height - 0.5
}

test "a whole plate's draws have fills" {
  set_time_limit(120s)

  tab = open_tab("/")
  import_whole_plate(tab)
  tab.click("Use sub-pools")
  set_on_design(tab, "Maximum, µL", "7")
  expect lines(tab).size == 101 and fills(tab).size == 3
  expect lines(tab).filter(it => it.contains("7.00")) == [
    "80.30 µL buffer into pool 11 × 7.00 + 3.30",
    "11.50 µL Sub-pool 1 into pool mix first 7.00 + 4.50",
    "8.00 µL Sub-pool 2 into pool mix first 7.00 + 1.00",
  ]
}

test "a sub-pool's name is never broken across lines on a phone" {
  set_time_limit(120s)

  tab = open_strong_four()
  set_on_design(tab, "Name of Rye", "Winter rye")
  names = [
    ".sub-pool > h3 > span",
    ".sub-pool .part:nth-child(1) .line .muted + span",
    ".sub-pool .part:nth-child(2) .line .muted + span",
    ".sub-pool .part:nth-child(3) .line .muted + span",
    ".sub-pool .part:nth-child(4) .line > span > span:first-child",
    ".sub-pool .part:nth-child(4) .outcome span",
  ]
  expect names.flat_map(it => tab.texts(css(it))) == List.filled(6, "Sub-pool 1")
  on_one_line = names.map(it => tab.bounding_box(css(it)).height)
  for width in 320..=400 by 20 {
    tab.resize(width, 800)
    expect names.map(it => tab.bounding_box(css(it)).height) == on_one_line
    expect not tab.overflows_horizontally(css("html"))
  }
}
