import random
import test_tabs { BrowserTab, css, open_tab }
import ../driving { clear_ticks_on, depths, download_by, download_steps, enter, fills, import_four }
import ../driving { import_lines, import_list, import_many, import_whole_plate, lines, notices }
import ../driving { open_sheet, open_with_sub_pools, save_as, set_on_design, tick_warnings }
import ../driving { ticked_volumes, warning_of }

with test_tabs

test "the example's sheet has every step, with its dilutions" {
  tab = open_sheet()
  expect lines(tab) == [
    "57.00 µL buffer into pool",
    "8.00 µL buffer into Arabidopsis 1:5 new tube",
    "2.00 µL Arabidopsis into Arabidopsis 1:5 mix",
    "1.60 µL Arabidopsis 1:5 into pool",
    "3.20 µL Rice into pool",
    "7.30 µL Tomato into pool",
    "2.00 µL buffer into Wild strawberry 1:2 new tube",
    "2.00 µL Wild strawberry into Wild strawberry 1:2 mix",
    "1.80 µL Wild strawberry 1:2 into pool",
    "4.60 µL Maize into pool",
    "10.30 µL Bread wheat into pool",
    "11.20 µL Herbarium moss into pool",
    "18.00 µL buffer into Duckweed 1:10 new tube",
    "2.00 µL Duckweed into Duckweed 1:10 mix",
    "1.10 µL Duckweed 1:10 into pool",
    "2.50 µL Cassava into pool",
  ]
  expect tab.texts(css(".result b")) == ["100.60 µL at 4.00 nM"]
  expect tab.texts(css(".outcome small"))[..2] == ["23.00 µL left over", "26.80 µL left over"]

  printed = tab.texts(css(".outcome b"))
  tab.click("Design")
  expect printed == depths(tab)[..9]
}

test "a sample that runs out gives what it has, and its depth is marked as short" {
  tab = open_sheet()
  set_on_design(tab, "Volume of Tomato", "3.65")

  // That's 33.66 fmol, in a pool that's down from 402.568 to 367.973.
  expect lines(tab)[5] == "3.60 µL Tomato into pool"
  expect tab.texts(css(".outcome .danger")) == ["10.36×"]
  expect tab.has_text(css(".part:nth-child(4) .outcome"), "for 15× wanted")
  expect tab.texts(css(".outcome small"))[2] == "0.05 µL left over"
}

test "a series names each tube for the whole dilution so far" {
  tab = open_sheet()
  set_on_design(tab, "Concentration of Arabidopsis", "5000")

  // The aim is 0.00408 µL of the sample itself.
  expect lines(tab)[1..6] == [
    "198.00 µL buffer into Arabidopsis 1:100 new tube",
    "2.00 µL Arabidopsis into Arabidopsis 1:100 mix",
    "8.00 µL buffer into Arabidopsis 1:500 new tube",
    "2.00 µL Arabidopsis 1:100 into Arabidopsis 1:500 mix",
    "2.00 µL Arabidopsis 1:500 into pool",
  ]
}

test "ticks outlast a reload and a change of name, and can be cleared" {
  tab = open_sheet()
  tab.click(css(".part:nth-child(1) input"))
  tab.click(css(".part:nth-child(3) input"))
  tab.click(css(".part:nth-child(1) input"))
  tab.reload()
  set_on_design(tab, "Name of Rice", "Paddy")
  expect ticked_volumes(tab) == ["3.20 µL"] and tab.is_visible("1 of 16 steps done")
  clear_ticks_on(tab)
  expect tab.is_visible("0 of 16 steps done")
}

test "ticks don't carry over to other volumes, and return if the change is undone" {
  tab = open_sheet()
  tab.click(css(".part:nth-child(3) input"))
  set_on_design(tab, "Wanted depth of Rice", "40")
  expect tab.count(css(".done")) == 0
  expect tab.has_text(css(".alert"), "The sheet has changed since you ticked 1 step.")
  tab.click("Undo")
  expect tab.count(css(".done")) == 1 and tab.count(css(".alert")) == 0
}

test "the undo and redo keys leave the sheet and its ticks alone, and say how to untick" {
  tab = open_sheet()
  set_on_design(tab, "Volume, µL", "60")
  tab.click(css(".part:nth-child(1) input"))
  for key in ["ctrl+z", "ctrl+shift+z"] {
    tab.press(key)
    expect lines(tab)[0] == "33.80 µL buffer into pool"
    expect ticked_volumes(tab) == ["33.80 µL"] and tab.is_visible("1 of 16 steps done")
    expect tab.has_text(css(".toast"), "Click a step to untick it.")
    tab.click("Dismiss")
  }

  tab.click("Design")
  tab.press("ctrl+z")
  expect tab.value("Volume, µL") == "100"
  tab.press("ctrl+shift+z")
  expect tab.value("Volume, µL") == "60" and tab.count(css(".toast")) == 0
}

// There's a change to undo and one to redo, so either would show.
test "no shortcut changes the design or the ticks from the bench sheet" {
  set_time_limit(120s)

  tab = open_sheet()
  for volume in ["60", "80"] { set_on_design(tab, "Volume, µL", volume) }
  tab.click("Undo")
  tab.click(css(".part:nth-child(1) input"))
  if each(false, true) { tab.focus("Print") }
  before = (tab.stored(:local, "plan"), tab.stored(:local, "ticks"))
  for held in ["", "ctrl+", "ctrl+shift+", "meta+", "meta+shift+", "alt+"] {
    for letter in "abcdefghijklmnopqrstuvwxyz".chars {
      tab.press("{held}{letter}")
      expect (tab.stored(:local, "plan"), tab.stored(:local, "ticks")) == before
    }
  }
}

test "the Undo and Redo buttons work on the sheet, and its warning names both" {
  tab = open_sheet()
  set_on_design(tab, "Volume, µL", "60")
  tab.click(css(".part:nth-child(1) input"))
  tab.click("Undo")
  expect lines(tab)[0] == "57.00 µL buffer into pool"
  expect tab.has_text(css(".alert"), "the Undo or Redo button")
  tab.click("Redo")
  expect ticked_volumes(tab) == ["33.80 µL"] and tab.count(css(".alert")) == 0
}

test "the download has the same steps" {
  tab = open_sheet()
  rows = download_by(tab, "Download CSV").lines()
  expect tab.downloads()[0].name == "Example survey steps.csv" and rows.size == 17
  expect rows[1..6] == [
    "1,57.00,buffer,pool,,,,,",
    "2,8.00,buffer,Arabidopsis 1:5,new tube,ATTACTCG,37.47,,",
    "3,2.00,Arabidopsis,Arabidopsis 1:5,mix,ATTACTCG,37.47,,",
    "4,1.60,Arabidopsis 1:5,pool,,ATTACTCG,37.47,,",
    "5,3.20,Rice,pool,,TCCGGAGA,38.87,,",
  ]
}

test "a step that draws from a sample's own tube shows its well, on screen and in print" {
  tab = open_sheet()
  set_on_design(tab, "Well of Arabidopsis", "P2-B07")
  set_on_design(tab, "Well of Rice", "C01")
  expect lines(tab)[1..6] == [
    "8.00 µL buffer into Arabidopsis 1:5 new tube",
    "2.00 µL Arabidopsis (well P2-B07) into Arabidopsis 1:5 mix",
    "1.60 µL Arabidopsis 1:5 into pool",
    "3.20 µL Rice (well C01) into pool",
    "7.30 µL Tomato into pool",
  ]
  tab.set_printing(true)
  expect tab.is_visible("(well P2-B07)") and tab.is_visible("(well C01)")
}

// The download is followed step by step in bench_sheet.tests, so this ties the page to that.
test "for a plate of samples, the page shows the download's every step and depth" {
  tab = open_tab("/")
  import_many(tab, 24)
  enter(tab, "Name of Line 2", "Line 1")
  enter(tab, "Usable, %", "60")
  designed = depths(tab)
  tab.click("Bench sheet")
  all_rows = download_steps(tab)
  rows = all_rows[1..]
  expect rows.any(row => row[4] == "mix")
    and rows.any(row => row[2] == "Line 1 [AAAAAAAA+AAAAAAAA]")
  expect lines(tab) == rows.map(row => copy "{row[1]} µL {row[2]} into {row[3]} {row[4]}".trim())

  poured = rows.filter(row => row[3] == "pool" and row[2] != "buffer")
  expect tab.texts(css(".part .tag")) == poured.map(row => row[5])
  expect tab.texts(css(".outcome b")) == poured.map(row => "{row[6]}×")
  expect tab.texts(css(".outcome b")) == designed
}

// Every plate has the same tags and numbers, as it does when a lab has one kit and one species.
fn open_next_plate(tab: BrowserTab, plate: Str) {
  tab.click("Design")
  import_lines(tab, ["{plate} 1,A1,10,50,390,30", "{plate} 2,A2,10,50,390,30"])
  tab.click("Bench sheet")
}

test "the next plate starts with no ticks, though its tags and volumes are the same" {
  tab = open_tab("/")
  open_next_plate(tab, "May")
  tab.click(css(".part:nth-child(2) input"))
  expect tab.is_visible("1 of 3 steps done")
  open_next_plate(tab, "June")
  expect tab.is_visible("0 of 3 steps done")
}

test "a pool's ticks outlast ticks on another pool" {
  tab = open_sheet()
  tab.click(css(".part:nth-child(3) input"))
  open_next_plate(tab, "May")
  tab.click(css(".part:nth-child(2) input"))
  tab.click("Undo")
  expect ticked_volumes(tab) == ["3.20 µL"]
}

// Ticks the first step of each of the first `count` parts.
fn tick(tab: BrowserTab, count: Int) {
  for place in 1..=count {
    tab.click(css(".part:nth-child({place}) .line:first-child input"))
  }
}

test "a sheet whose ticks came back warns again when it's left, until a step is ticked" {
  tab = open_sheet()
  tick(tab, 3)
  set_on_design(tab, "Concentration of Rice", "30")
  expect tick_warnings(tab) == ["The sheet has changed since you ticked 3 steps"]
  clear_ticks_on(tab)
  expect tick_warnings(tab) == []
  tab.click("Undo")
  expect tab.is_visible("3 of 16 steps done") and tick_warnings(tab) == []
  set_on_design(tab, "Concentration of Rice", "40")
  expect tab.is_visible("0 of 16 steps done") and tick_warnings(tab) == warning_of(3)
  set_on_design(tab, "Concentration of Rice", "45")
  expect tick_warnings(tab) == warning_of(3)
  tab.reload()
  tab.click("Bench sheet")
  expect tick_warnings(tab) == warning_of(3)
  tick(tab, 1)
  expect tick_warnings(tab) == []
}

test "the warning counts the ticks of the sheet that was left, even if it wasn't looked at" {
  tab = open_tab("/")
  save_as(tab, "May")
  tab.click("Bench sheet")
  tick(tab, 3)
  for label in ["Compare", "Open Wheat waits", "Bench sheet"] { tab.click(label) }
  expect tick_warnings(tab) == warning_of(3)
  tick(tab, 9)
  if each(false, true) { clear_ticks_on(tab) }
  for label in ["Compare", "Open May"] { tab.click(label) }
  if each(false, true) { tab.click("Bench sheet") }
  set_on_design(tab, "Concentration of Rice", "30")
  expect tick_warnings(tab) == warning_of(3)
}

test "a sheet with no steps warns too" {
  tab = open_sheet()
  tick(tab, 3)
  for label in ["Design", "New pool", "Bench sheet"] { tab.click(label) }
  expect tick_warnings(tab) == warning_of(3)
  clear_ticks_on(tab)
  expect tick_warnings(tab) == []
  tab.click("Undo")
  expect tab.is_visible("3 of 16 steps done")
}

type Place = Int where 1 <= it <= 3
type Action = next_plate | add_by_hand | resize | toggle(Place) | clear | undo | reload

const moves: List<Action> = [:next_plate, :add_by_hand, :resize, :clear, :undo, :undo, :reload]

fn add_by_hand(tab: BrowserTab, name: Str) {
  tab.click("Design")
  tab.click("Add sample")
  tab.type("Name", name)
  for label in ["Tag", "Conc., nM", "Have, µL", "Genome, Mb"] { tab.type(label, "20") }
  tab.click("Add")
  tab.click("Bench sheet")
}

// No name is used twice, so the model knows a pool by the words of its steps.
fn expect_own_ticks(actions: [Action]) {
  tab = open_tab("/")
  open_next_plate(tab, "First")
  var ticked = Map<List<Text>, Set<Text>>()
  for at, action in actions {
    shown = lines(tab)
    edit own = ticked.get_or_insert(shown, Set())
    match action {
      :next_plate => open_next_plate(tab, "Plate {at}")
      :add_by_hand => add_by_hand(tab, "Extra {at}")
      :resize => set_on_design(tab, "Volume, µL", if at % 2 == 0 { "80" } else { "100" })
      :toggle(place) => {
        line = ".part:nth-child({place}) .line:first-child"
        words = lines(tab, selector: line)[0]
        if own.has(words) { _ = own.swap_remove(words) } else { own.add(words) }
        tab.click(css("{line} input"))
      }
      :clear => if not tab.is_disabled("Clear ticks") {
        clear_ticks_on(tab)
        own = Set()
      }
      :undo => if not tab.is_disabled("Undo") { tab.click("Undo") }
      :reload => {
        tab.reload()
        tab.click("Bench sheet")
      }
    }

    done = lines(tab, selector: ".done")
    expect done.sorted() == (ticked.get(lines(tab)) else Set()).keys().sorted()
  }
}

// A session takes seconds, so there are a few long ones, and not hundreds of short ones.
test "a sheet shows the ticks that were made on it, and no others" {
  set_time_limit(120s)

  var rng = random.new(each(0..8))
  var actions = List<Action>()
  for _ in 0..12 {
    actions.append([:toggle(1 + rng.below(3)), moves[rng.below(moves.size)]])
  }

  expect_own_ticks(actions)
}

test "so it does when one sample is undone, and another like it is added" {
  expect_own_ticks([:add_by_hand, :toggle(2), :undo, :add_by_hand])
}

test "ticks that the first release saved still count" {
  tab = open_tab("/")
  tab.store(
    :local,
    "plan",
    """
      \{"roster":\{"next_id":2,"samples":[\{"id":1,"name":"Oat","tag":"A1",
        "concentration":10,"stock":50,"genome":1000,"wanted":10}]}}
      """,
  )
  tab.store(:local, "ticks", `{"signature":"60.00;1 A1 40.00","numbers":[2]}`)
  tab.click("Bench sheet")
  expect ticked_volumes(tab) == ["40.00 µL"]
}

test "a step doesn't go by a name that another tube on the bench has too" {
  tab = open_sheet()
  set_on_design(tab, "Name of Barley", "Rice")
  set_on_design(tab, "Name of Tomato", "Bread  wheat")
  expect lines(tab)[4..6]
    == ["3.20 µL Rice [TCCGGAGA] into pool", "7.30 µL Bread wheat [CGCTCATT] into pool"]
}

const four_with_wells = """
  Sample,Tag,nM,Volume,Genome (Mb),Depth,Well
  Oat,UDI-1,400,20,1000,10,A01
  Rye,UDI-2,250,20,1000,10,B01
  Pea,UDI-3,125,20,1000,10,C01
  Fig,UDI-4,10,20,1000,10,
  """

test "a tick outlasts a change of well but not of tubes, and wells outlast an export" {
  tab = open_tab("/")
  import_list(tab, four_with_wells)
  tab.click("Use sub-pools")
  tab.click("Bench sheet")
  expect download_steps(tab).map(row => row[7])
    == ["Well", "", "", "A01", "B01", "", "", "C01", "", ""]

  tab.click(css(".sub-pool .part:nth-child(2) input"))
  set_on_design(tab, "Well of Pea", "a 01")
  expect notices(tab) == ["In the same well: Oat (A01) and Pea (a 01)."]
  expect ticked_volumes(tab) == ["1.30 µL"] and tab.is_visible("1 of 9 steps done")
  for label in ["Design", "Use sub-pools", "Bench sheet"] { tab.click(label) }
  expect tab.is_visible("0 of 11 steps done")
  tab.click("Undo")
  expect ticked_volumes(tab) == ["1.30 µL"] and tab.is_visible("1 of 9 steps done")

  tab.click("Design")
  exported = download_by(tab, "Export")
  enter(tab, "Well of Oat", "")
  import_list(tab, exported)
  expect ["Oat", "Rye", "Pea", "Fig"].map(it => tab.value("Well of {it}"))
    == ["A01", "B01", "a 01", ""]
}

test "ticks don't carry over to a sub-pool that has the same volumes of other samples" {
  tab = open_tab("/")
  import_four(tab, [400, 400, 400, 10])
  for label in ["Use sub-pools", "Pool Pea", "Bench sheet"] { tab.click(label) }
  volumes = tab.texts(css(".line > b"))
  tab.click(css(".sub-pool .part:nth-child(3) input"))
  for label in ["Design", "Pool Pea", "Pool Rye", "Bench sheet"] { tab.click(label) }
  expect tab.texts(css(".line > b")) == volumes and tab.is_visible("0 of 6 steps done")
}

test "a maximum shows a large step's fills, and changes no step, depth or tick" {
  tab = open_sheet()
  (steps, printed) = (lines(tab), tab.texts(css(".outcome b")))
  expect fills(tab) == []
  tab.click(css(".part:nth-child(1) input"))
  for (maximum, shown) in [("20", " 2 × 20.00 + 17.00"), ("50", " 50.00 + 7.00"), ("", "")] {
    set_on_design(tab, "Maximum, µL", maximum)
    expect lines(tab)[0] == "57.00 µL buffer into pool{shown}" and lines(tab)[1..] == steps[1..]
    expect tab.texts(css(".outcome b")) == printed
    expect ticked_volumes(tab) == ["57.00 µL"] and tab.is_visible("1 of 16 steps done")
  }
}

const fills_at: List<(Text, Text, Text)> = [
  ("10", "8 × 10.00 + 8.40", ""),
  ("5", "17 × 5.00 + 3.40", "2 × 5.00"),
  ("7.5", "11 × 7.50 + 5.90", "7.50 + 2.50"),
  // The pipette couldn't measure a rest of 0.40, or a fill of 7.55.
  ("8", "10 × 8.00 + 7.40 + 1.00", "8.00 + 2.00"),
  ("7.55", "11 × 7.50 + 5.90", "7.50 + 2.50"),
]

test "the download has the same fills as the page" {
  tab = open_with_sub_pools([400, 250, 125, 10])
  for (maximum, buffer, fig) in fills_at {
    set_on_design(tab, "Maximum, µL", maximum)
    expect fills(tab) == if fig == "" { ["1: {buffer}"] } else { ["1: {buffer}", "9: {fig}"] }
    expect download_steps(tab).map(row => row[8])
      == ["Fills", buffer, "", "", "", "", "", "", "", fig]
  }
}

fn open_strong_four() -> BrowserTab {
  tab = open_tab("/")
  import_four(tab, [5_000, 5_000, 10_000, 10_000])
  enter(tab, "Volume, µL", "20")
  enter(tab, "Concentration, nM", "1")
  tab.click("Use sub-pools")
  set_on_design(tab, "Maximum, µL", "20")
  tab
}

test "the buffer for a sub-pool or a dilution has fills under it, on a phone and in print" {
  set_time_limit(120s)

  tab = open_strong_four()
  if each(false, true) { tab.set_printing(true) } else { tab.resize(360, 800) }
  expect lines(tab).size == 15 and not tab.overflows_horizontally(css("html"))
  expect fills(tab) == [
    "2: 49 × 20.00 + 18.00",
    "6: 9 × 20.00 + 18.00",
    "8: 20.00 + 18.00",
    "11: 9 × 20.00 + 18.00",
    "13: 20.00 + 18.00",
  ]
  step = ".sub-pool .part:first-child .line"
  (words, under) =
    (tab.bounding_box(css("{step} > b + span")), tab.bounding_box(css("{step} .fills")))
  expect tab.is_visible("49 × 20.00 + 18.00") and under.y >= words.y + words.height - 0.5
}

test "a whole plate's draws have fills" {
  set_time_limit(120s)

  tab = open_tab("/")
  import_whole_plate(tab)
  tab.click("Use sub-pools")
  set_on_design(tab, "Maximum, µL", "7")
  expect lines(tab).size == 101 and fills(tab).size == 3
  expect lines(tab).filter(it => it.contains("7.00")) == [
    "80.30 µL buffer into pool 11 × 7.00 + 3.30",
    "11.50 µL Sub-pool 1 into pool mix first 7.00 + 4.50",
    "8.00 µL Sub-pool 2 into pool mix first 7.00 + 1.00",
  ]
}

test "a sub-pool's name is never broken across lines on a phone" {
  set_time_limit(120s)

  tab = open_strong_four()
  set_on_design(tab, "Name of Rye", "Winter rye")
  names = [
    ".sub-pool > h3 > span",
    ".sub-pool .part:nth-child(1) .line .muted + span",
    ".sub-pool .part:nth-child(2) .line .muted + span",
    ".sub-pool .part:nth-child(3) .line .muted + span",
    ".sub-pool .part:nth-child(4) .line > span > span:first-child",
    ".sub-pool .part:nth-child(4) .outcome span",
  ]
  expect names.flat_map(it => tab.texts(css(it))) == List.filled(6, "Sub-pool 1")
  on_one_line = names.map(it => tab.bounding_box(css(it)).height)
  for width in 320..=400 by 20 {
    tab.resize(width, 800)
    expect names.map(it => tab.bounding_box(css(it)).height) == on_one_line
    expect not tab.overflows_horizontally(css("html"))
  }
}
