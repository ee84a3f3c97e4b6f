import test_tabs { open_tab, wait }
import ../driving { depths, enter, figures }

with test_tabs

test "a machine fills in the run, and other figures are the person's own" {
  tab = open_tab("/")
  tab.type("Machine", "MiSeq v3, 2×300")
  expect figures(tab)[..3] == ["0 of 9", "Out of reach", "79.4 Gb of 12.8 Gb"]
  enter(tab, "Reads, millions", "200")
  enter(tab, "Bases per read", "500")
  enter(tab, "Usable, %", "75")
  expect tab.is_visible("My own figures")
  expect figures(tab)[..3] == ["0 of 9", "109%", "79.4 Gb of 75 Gb"]
}

test "the pool's size and the pipette change the volumes, and so the depths" {
  tab = open_tab("/")
  enter(tab, "Volume, µL", "60")
  enter(tab, "Concentration, nM", "5")
  enter(tab, "Minimum, µL", "2")
  enter(tab, "Increment, µL", "0.5")
  expect depths(tab)[..9]
    == ["38.48×", "39.91×", "19.02×", "40.01×", "6.38×", "1.22×", "12.67×", "24.95×", "13.58×"]
  expect figures(tab)[3] == "61.5 µL at 4.98 nM"
}

test "the keyboard gets the hint on how to count a read's bases" {
  tab = open_tab("/")
  tab.focus("Reads, millions")
  tab.press("tab")
  wait(1s)
  expect tab.is_visible("Count both ends of a pair, so 2×150 is 300")
}
