// Undo and redo.
import test_tabs { css, open_tab }
import ../driving { depths, lines, open_sheet, set_on_design, ticked_volumes }

with test_tabs

test "changes are undone and redone in order, by the buttons or the keys" {
  tab = open_tab("/")
  before = depths(tab)
  tab.click("Remove Rice")
  without_rice = depths(tab)
  tab.type("Boost of Tomato", "20")
  tab.type("Boost of Tomato", "0")
  tab.click("Undo")
  expect tab.attribute("Boost of Tomato", "aria-valuetext") == "400%"
  tab.click("Undo")
  tab.press("control+z")
  expect depths(tab) == before and tab.is_disabled("Undo")
  tab.click("Redo")
  expect depths(tab) == without_rice and without_rice.size == 9
}

test "two tabs keep each other's changes, and neither can undo the other's" {
  first = open_tab("/")
  second = open_tab("/")
  first.click("Remove Rice")
  second.click("Remove Tomato")
  expect depths(first) == depths(second) and depths(first).size == 8
  expect first.is_disabled("Undo")
}

test "the undo and redo keys leave the sheet and its ticks alone, and say how to untick" {
  tab = open_sheet()
  set_on_design(tab, "Volume, µL", "60")
  tab.click(css(".part:nth-child(1) input"))
  for key in ["ctrl+z", "ctrl+shift+z"] {
    tab.press(key)
    expect lines(tab)[0] == "33.80 µL buffer into pool"
    expect ticked_volumes(tab) == ["33.80 µL"] and tab.is_visible("1 of 16 steps done")
    expect tab.has_text(css(".toast"), "Click a step to untick it.")
    tab.click("Dismiss")
  }

  tab.click("Design")
  tab.press("ctrl+z")
  expect tab.value("Volume, µL") == "100"
  tab.press("ctrl+shift+z")
  expect tab.value("Volume, µL") == "60" and tab.count(css(".toast")) == 0
}

// There's a change to undo and one to redo, so either would show.
test "no shortcut changes the design or the ticks from the bench sheet" {
  set_time_limit(120s)

  tab = open_sheet()
  for volume in ["60", "80"] { set_on_design(tab, "Volume, µL", volume) }
  tab.click("Undo")
  tab.click(css(".part:nth-child(1) input"))
  if each(false, true) { tab.focus("Print") }
  before = (tab.stored(:local, "plan"), tab.stored(:local, "ticks"))
  for held in ["", "ctrl+", "ctrl+shift+", "meta+", "meta+shift+", "alt+"] {
    for letter in "abcdefghijklmnopqrstuvwxyz".chars {
      tab.press("{held}{letter}")
      expect (tab.stored(:local, "plan"), tab.stored(:local, "ticks")) == before
    }
  }
}

test "the Undo and Redo buttons work on the sheet, and its warning names both" {
  tab = open_sheet()
  set_on_design(tab, "Volume, µL", "60")
  tab.click(css(".part:nth-child(1) input"))
  tab.click("Undo")
  expect lines(tab)[0] == "57.00 µL buffer into pool"
  expect tab.has_text(css(".alert"), "the Undo or Redo button")
  tab.click("Redo")
  expect ticked_volumes(tab) == ["33.80 µL"] and tab.count(css(".alert")) == 0
}
