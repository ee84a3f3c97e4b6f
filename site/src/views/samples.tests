import test_tabs { css, open_tab, wait }
import ../driving { depths, enter, figures, notices, shares }
import ../rules/tags { tag_rule }

with test_tabs

test "raising one sample's boost thins all the rest" {
  tab = open_tab("/")
  tab.type("Boost of Bread wheat", "17")
  expect tab.attribute("Boost of Bread wheat", "aria-valuetext") == "200%"
  expect shares(tab) == ["4.3%", "12.1%", "14.2%", "7.7%", "11.9%", "33.4%", "5.0%", "3.3%", "8.0%"]
}

test "each field changes its own part of the sample" {
  tab = open_tab("/")
  enter(tab, "Genome size of Rice", "780")
  enter(tab, "Wanted depth of Tomato", "5")
  enter(tab, "Concentration of Maize", "50")
  enter(tab, "Volume of Cassava", "1.55")
  enter(tab, "Name of Duckweed", "Lemna")
  tab.reload()
  expect tab.value("Tag of Lemna") == "TAATGCGC"
  expect depths(tab)[..9]
    == ["39.24×", "38.79×", "6.33×", "38.71×", "6.34×", "1.28×", "12.95×", "24.85×", "8.11×"]
  expect tab.texts(css(".short .depth")) == ["8.11×"]
}

test "a well is typed, undone, saved and searched for, and changes no depth" {
  tab = open_tab("/")
  before = depths(tab)
  for well in [" P2-B07 ", "C01"] { enter(tab, "Well of Rice", well) }
  tab.click("Undo")
  tab.reload()
  expect tab.value("Well of Rice") == "P2-B07" and tab.value("Well of Maize") == ""
  expect depths(tab) == before
  tab.type(css("[type=search]"), "b07")
  wait(1s)
  expect depths(tab) == ["38.87×"]
}

test "an entry that can't be right changes nothing" {
  tab = open_tab("/")
  before = depths(tab)
  for typed in ["0", "-3", "lots", "", "1.234"] { enter(tab, "Concentration of Rice", typed) }
  expect tab.is_visible("“0” wasn't kept. Enter a concentration from 0.01 to 10,000 nM.")
  expect tab.value("Concentration of Rice") == "18.7"
  enter(tab, "Name of Rice", " ")
  expect tab.is_visible("A sample needs a name.")
  enter(tab, "Tag of Rice", "?")
  expect tab.is_visible(tag_rule) and tab.value("Tag of Rice") == "TCCGGAGA"
  expect depths(tab) == before and tab.is_disabled("Undo")
}

test "pooling a sample takes out the one that has its tag" {
  tab = open_tab("/")
  tab.click("Pool Barley")
  expect tab.is_checked("Pool Barley") and not tab.is_checked("Pool Maize")
  expect tab.is_visible("Barley took the place of Maize, which has the same tag.")
  expect depths(tab)[4] == "Same tag as Barley"
}

test "a sample stays out, with no warning, once the one that had its tag is removed" {
  tab = open_tab("/")
  tab.click("Remove Maize")
  expect depths(tab)[8] == "Left out" and not tab.is_checked("Pool Barley") and notices(tab) == []
  expect figures(tab) == ["8 of 8", "69%", "67.9 Gb of 102 Gb", "99.9 µL at 4 nM"]
}

test "a sample leaves the pool for a tag that's taken, and returns with one that's free" {
  tab = open_tab("/")
  enter(tab, "Tag of Rice", "attactcg")
  expect tab.is_visible("Rice is out of the pool, since Arabidopsis has that tag.")
  expect depths(tab)[1] == "Same tag as Arabidopsis"
  enter(tab, "Tag of Rice", "TCCGGAGA")
  expect depths(tab)[1] == "38.87×"
}

test "a sample leaves the pool when it's given another name for a tag that's taken" {
  tab = open_tab("/")
  enter(tab, "Tag of Arabidopsis", "A01")
  enter(tab, "Tag of Rice", "a1")
  expect depths(tab)[1] == "Same tag as Arabidopsis"
}

test "a sample that's unticked, or nearly empty, says why it has no depth" {
  tab = open_tab("/")
  tab.click("Pool Rice")
  enter(tab, "Tag of Rice", "GGGGGGGG")
  enter(tab, "Volume of Tomato", "0.5")
  expect depths(tab)[1..3] == ["Left out", "Too little to pipette"]
}
