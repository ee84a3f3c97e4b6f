import test_tabs { open_tab }
import ../driving { enter, figures }

with test_tabs

test "the figures leave out a sample that isn't in the pool" {
  expect figures(open_tab("/")) == ["9 of 9", "81%", "79.4 Gb of 102 Gb", "100.6 µL at 4 nM"]
}

test "a sample that's too scarce to pipette counts as one that isn't deep enough" {
  tab = open_tab("/")
  enter(tab, "Volume of Rice", "0")
  expect figures(tab)[..2] == ["8 of 9", "Out of reach"]
}
