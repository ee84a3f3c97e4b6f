// The pipette's maximum on the page: its field, and then the fills that it gives.
import test_tabs { BrowserTab, css, open_tab }
import ../driving { download_steps, enter, fills, import_whole_plate, lines, open_sheet }
import ../driving { open_strong_four, open_with_sub_pools, set_on_design, ticked_volumes }

with test_tabs

fn pipette_fields(tab: BrowserTab) -> List<Text> {
  ["Minimum, µL", "Increment, µL", "Maximum, µL"].map(it => tab.value(it))
}

const five_times = "That wasn't kept. The maximum has to be at least five times the minimum, and five times the increment."

const in_range = "wasn't kept. Enter a maximum above 0 and up to 10,000 µL, or leave it blank."

const refused: List<(Text, Text, Text)> = [
  ("Maximum, µL", "4.99", five_times),
  ("Maximum, µL", "0", "“0” {in_range}"),
  ("Maximum, µL", "10000.01", "“10000.01” {in_range}"),
  ("Maximum, µL", "lots", "“lots” wasn't kept. Enter a number, with at most two decimal places."),
  ("Maximum, µL", "7.555", "“7.555” wasn't kept. Enter a number, with at most two decimal places."),
  ("Minimum, µL", "4.01", five_times),
  ("Increment, µL", "4.01", five_times),
  ("Increment, µL", "5", five_times),
]

test "an entry that doesn't suit the maximum isn't kept, and leaves nothing to undo" {
  tab = open_tab("/")
  enter(tab, "Maximum, µL", "20")
  (label, typed, message) = each(refused)
  enter(tab, label, typed)
  expect pipette_fields(tab) == ["1", "0.1", "20"] and tab.has_text(css(".toast"), message)
  tab.click("Undo")
  expect pipette_fields(tab) == ["1", "0.1", ""] and tab.is_disabled("Undo")
}

test "a maximum can be just five times the others, and a blank one limits neither" {
  tab = open_tab("/")
  for typed in ["5", "10000", "7.55", "20"] {
    enter(tab, "Maximum, µL", typed)
    expect pipette_fields(tab) == ["1", "0.1", typed]
  }

  for label in ["Minimum, µL", "Increment, µL"] { enter(tab, label, "4") }
  expect pipette_fields(tab) == ["4", "4", "20"]
  enter(tab, "Maximum, µL", each("", " "))
  enter(tab, "Minimum, µL", "50")
  expect pipette_fields(tab) == ["50", "4", ""] and tab.count(css(".toast")) == 0
}

test "two tabs can't between them keep a minimum that doesn't suit the maximum" {
  (first, second) = (open_tab("/"), open_tab("/"))
  first.type("Minimum, µL", "10")
  enter(second, "Maximum, µL", "20")
  first.press("enter")
  expect first.has_text(css(".toast"), five_times)
  for tab in [first, second] { expect pipette_fields(tab) == ["1", "0.1", "20"] }
}

test "the sheet's heading gives the maximum, if there is one" {
  tab = open_tab("/")
  for (typed, range) in [("20", "from 1 to 20 µL"), ("", "1 µL or more")] {
    set_on_design(tab, "Maximum, µL", typed)
    expect tab.texts(css(".sheet hgroup p"))
      == ["For a pipette that takes {range}, by 0.1 µL. Depths are for a run with 102 Gb usable."]
  }
}

test "a maximum shows a large step's fills, and changes no step, depth or tick" {
  tab = open_sheet()
  (steps, printed) = (lines(tab), tab.texts(css(".outcome b")))
  expect fills(tab) == []
  tab.click(css(".part:nth-child(1) input"))
  for (maximum, shown) in [("20", " 2 × 20.00 + 17.00"), ("50", " 50.00 + 7.00"), ("", "")] {
    set_on_design(tab, "Maximum, µL", maximum)
    expect lines(tab)[0] == "57.00 µL buffer into pool{shown}" and lines(tab)[1..] == steps[1..]
    expect tab.texts(css(".outcome b")) == printed
    expect ticked_volumes(tab) == ["57.00 µL"] and tab.is_visible("1 of 16 steps done")
  }
}

const fills_at: List<(Text, Text, Text)> = [
  ("10", "8 × 10.00 + 8.40", ""),
  ("5", "17 × 5.00 + 3.40", "2 × 5.00"),
  ("7.5", "11 × 7.50 + 5.90", "7.50 + 2.50"),
  // The pipette couldn't measure a rest of 0.40, or a fill of 7.55.
  ("8", "10 × 8.00 + 7.40 + 1.00", "8.00 + 2.00"),
  ("7.55", "11 × 7.50 + 5.90", "7.50 + 2.50"),
]

test "the download has the same fills as the page" {
  tab = open_with_sub_pools([400, 250, 125, 10])
  for (maximum, buffer, fig) in fills_at {
    set_on_design(tab, "Maximum, µL", maximum)
    expect fills(tab) == if fig == "" { ["1: {buffer}"] } else { ["1: {buffer}", "9: {fig}"] }
    expect download_steps(tab).map(row => row[8])
      == ["Fills", buffer, "", "", "", "", "", "", "", fig]
  }
}

test "the buffer for a sub-pool or a dilution has fills under it, on a phone and in print" {
  set_time_limit(120s)

  tab = open_strong_four()
  if each(false, true) { tab.set_printing(true) } else { tab.resize(360, 800) }
  expect lines(tab).size == 15 and not tab.overflows_horizontally(css("html"))
  expect fills(tab) == [
    "2: 49 × 20.00 + 18.00",
    "6: 9 × 20.00 + 18.00",
    "8: 20.00 + 18.00",
    "11: 9 × 20.00 + 18.00",
    "13: 20.00 + 18.00",
  ]
  step = ".sub-pool .part:first-child .line"
  (words, under) =
    (tab.bounding_box(css("{step} > b + span")), tab.bounding_box(css("{step} .fills")))
  expect tab.is_visible("49 × 20.00 + 18.00") and under.y >= words.y + words.height - 0.5
}

test "a whole plate's draws have fills" {
  set_time_limit(120s)

  tab = open_tab("/")
  import_whole_plate(tab)
  tab.click("Use sub-pools")
  set_on_design(tab, "Maximum, µL", "7")
  expect lines(tab).size == 101 and fills(tab).size == 3
  expect lines(tab).filter(it => it.contains("7.00")) == [
    "80.30 µL buffer into pool 11 × 7.00 + 3.30",
    "11.50 µL Sub-pool 1 into pool mix first 7.00 + 4.50",
    "8.00 µL Sub-pool 2 into pool mix first 7.00 + 1.00",
  ]
}
