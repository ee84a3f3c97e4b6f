import test_tabs { css, open_tab }
import ../driving { depths, download_by, download_steps, enter, import_many, lines, open_sheet }
import ../driving { set_on_design }

with test_tabs

test "the example's sheet has every step, with its dilutions" {
  tab = open_sheet()
  expect lines(tab) == [
    "57.00 µL buffer into pool",
    "8.00 µL buffer into Arabidopsis 1:5 new tube",
    "2.00 µL Arabidopsis into Arabidopsis 1:5 mix",
    "1.60 µL Arabidopsis 1:5 into pool",
    "3.20 µL Rice into pool",
    "7.30 µL Tomato into pool",
    "2.00 µL buffer into Wild strawberry 1:2 new tube",
    "2.00 µL Wild strawberry into Wild strawberry 1:2 mix",
    "1.80 µL Wild strawberry 1:2 into pool",
    "4.60 µL Maize into pool",
    "10.30 µL Bread wheat into pool",
    "11.20 µL Herbarium moss into pool",
    "18.00 µL buffer into Duckweed 1:10 new tube",
    "2.00 µL Duckweed into Duckweed 1:10 mix",
    "1.10 µL Duckweed 1:10 into pool",
    "2.50 µL Cassava into pool",
  ]
  expect tab.texts(css(".result b")) == ["100.60 µL at 4.00 nM"]
  expect tab.texts(css(".outcome small"))[..2] == ["23.00 µL left over", "26.80 µL left over"]

  printed = tab.texts(css(".outcome b"))
  tab.click("Design")
  expect printed == depths(tab)[..9]
}

test "a sample that runs out gives what it has, and its depth is marked as short" {
  tab = open_sheet()
  set_on_design(tab, "Volume of Tomato", "3.65")

  // That's 33.66 fmol, in a pool that's down from 402.568 to 367.973.
  expect lines(tab)[5] == "3.60 µL Tomato into pool"
  expect tab.texts(css(".outcome .danger")) == ["10.36×"]
  expect tab.has_text(css(".part:nth-child(4) .outcome"), "for 15× wanted")
  expect tab.texts(css(".outcome small"))[2] == "0.05 µL left over"
}

test "a series names each tube for the whole dilution so far" {
  tab = open_sheet()
  set_on_design(tab, "Concentration of Arabidopsis", "5000")

  // The aim is 0.00408 µL of the sample itself.
  expect lines(tab)[1..6] == [
    "198.00 µL buffer into Arabidopsis 1:100 new tube",
    "2.00 µL Arabidopsis into Arabidopsis 1:100 mix",
    "8.00 µL buffer into Arabidopsis 1:500 new tube",
    "2.00 µL Arabidopsis 1:100 into Arabidopsis 1:500 mix",
    "2.00 µL Arabidopsis 1:500 into pool",
  ]
}

test "the download has the same steps" {
  tab = open_sheet()
  rows = download_by(tab, "Download CSV").lines()
  expect tab.downloads()[0].name == "Example survey steps.csv" and rows.size == 17
  expect rows[1..6] == [
    "1,57.00,buffer,pool,,,,,",
    "2,8.00,buffer,Arabidopsis 1:5,new tube,ATTACTCG,37.47,,",
    "3,2.00,Arabidopsis,Arabidopsis 1:5,mix,ATTACTCG,37.47,,",
    "4,1.60,Arabidopsis 1:5,pool,,ATTACTCG,37.47,,",
    "5,3.20,Rice,pool,,TCCGGAGA,38.87,,",
  ]
}

test "a step that draws from a sample's own tube shows its well, on screen and in print" {
  tab = open_sheet()
  set_on_design(tab, "Well of Arabidopsis", "P2-B07")
  set_on_design(tab, "Well of Rice", "C01")
  expect lines(tab)[1..6] == [
    "8.00 µL buffer into Arabidopsis 1:5 new tube",
    "2.00 µL Arabidopsis (well P2-B07) into Arabidopsis 1:5 mix",
    "1.60 µL Arabidopsis 1:5 into pool",
    "3.20 µL Rice (well C01) into pool",
    "7.30 µL Tomato into pool",
  ]
  tab.set_printing(true)
  expect tab.is_visible("(well P2-B07)") and tab.is_visible("(well C01)")
}

// The download is followed step by step in bench_sheet.tests, so this ties the page to that.
test "for a plate of samples, the page shows the download's every step and depth" {
  tab = open_tab("/")
  import_many(tab, 24)
  enter(tab, "Name of Line 2", "Line 1")
  enter(tab, "Usable, %", "60")
  designed = depths(tab)
  tab.click("Bench sheet")
  all_rows = download_steps(tab)
  rows = all_rows[1..]
  expect rows.any(row => row[4] == "mix")
    and rows.any(row => row[2] == "Line 1 [AAAAAAAA+AAAAAAAA]")
  expect lines(tab) == rows.map(row => copy "{row[1]} µL {row[2]} into {row[3]} {row[4]}".trim())

  poured = rows.filter(row => row[3] == "pool" and row[2] != "buffer")
  expect tab.texts(css(".part .tag")) == poured.map(row => row[5])
  expect tab.texts(css(".outcome b")) == poured.map(row => "{row[6]}×")
  expect tab.texts(css(".outcome b")) == designed
}

test "a step doesn't go by a name that another tube on the bench has too" {
  tab = open_sheet()
  set_on_design(tab, "Name of Barley", "Rice")
  set_on_design(tab, "Name of Tomato", "Bread  wheat")
  expect lines(tab)[4..6]
    == ["3.20 µL Rice [TCCGGAGA] into pool", "7.30 µL Bread wheat [CGCTCATT] into pool"]
}
