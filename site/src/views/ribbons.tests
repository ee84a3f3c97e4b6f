import test_tabs { css, open_tab }
import ../driving { import_whole_plate, open_with_sub_pools }

with test_tabs

test "the drawing's widths are the shares and the volumes" {
  tab = open_tab("/")
  for name in [
    "Arabidopsis", "Wild strawberry", "Maize", "Bread wheat", "Herbarium moss", "Duckweed",
    "Cassava",
  ] {
    tab.click("Pool {name}")
  }

  // Rice gives 9.9 µL at 18.7 nM, and tomato 22.9 µL at 9.35 nM, in a pool of 99.8 µL.
  expect tab.texts(css(".reads b")) == ["46.4%", "53.6%"]
  expect tab.texts(css(".tube > div")) == ["9.9", "22.9", "Buffer 67"]
  expect (tab.attribute(css(".reads .segment:last-child"), "style") else "").contains("53.63%")
  expect (tab.attribute(css(".tube .segment:first-child"), "style") else "").contains("9.92%")
  expect tab.attribute(css("figure path:last-child"), "d")
    == "M46.37 0C46.37 5 9.92 5 9.92 10H32.87C32.87 5 100.00 5 100.00 0Z"
}

test "a band's tooltip has its share and its volume" {
  expect open_tab("/").attribute(css(".tube .segment:first-child"), "data-tip")
    == "Arabidopsis: 5.0% of the reads, from 1.6\u{a0}µL of its dilution"
}

test "a sub-pool is one part of the tube, and its samples' ribbons lead there" {
  tab = open_with_sub_pools([400, 125, 250, 10])
  expect [1, 2, 3].map(it => tab.attribute(css(".tube > :nth-child({it})"), "data-tip") else "")
    == [
      "Sub-pool 1: 1\u{a0}µL, with 2 samples",
      "Rye: 24.8% of the reads, from 1.6\u{a0}µL of its dilution",
      "Fig: 24.8% of the reads, from 10\u{a0}µL",
    ]
  expect tab.count(css(".tube > div")) == 4 and tab.texts(css(".key span")) == ["Sub-pool 1: 1 µL"]
  expect (tab.attribute(css(".tube .sub-pool"), "style") else "").contains("0.99%")
  expect tab.attribute(css(".reads > :nth-child(3)"), "data-tip")
    == "Pea: 24.8% of the reads, from 2\u{a0}µL in Sub-pool 1"

  // Of 101 µL, Oat has a fifth of 1.3, and then Pea has a fifth of 2.
  expect tab.attribute(css("figure path:nth-child(3)"), "d")
    == "M50.50 0C50.50 5 0.26 5 0.26 10H0.65C0.65 5 75.25 5 75.25 0Z"

  tab.hover(css(".tube .sub-pool"))
  expect tab.texts(css(".reads .pointed span")) == ["Oat", "Pea"]
  tab.hover(css(".reads > :nth-child(3)"))
  expect tab.texts(css(".reads .pointed span")) == ["Pea"]
    and tab.count(css(".sub-pool.pointed")) == 1
}

test "two sub-pools have their own colors and tips, and each lights up its own samples" {
  tab = open_with_sub_pools([400, 250, 200, 125])
  parts = [1, 2].map(it => css(".tube > :nth-child({it})"))
  expect parts.map(it => tab.attribute(it, "data-tip") else "")
    == ["Sub-pool 1: 1.3\u{a0}µL, with 2 samples", "Sub-pool 2: 1\u{a0}µL, with 2 samples"]
  styles = parts.map(it => tab.attribute(it, "style") else "")
  expect styles[0].contains("--hue: -122;") and styles[1].contains("--hue: -259;")
  tab.hover(parts[1])
  expect tab.texts(css(".reads .pointed span")) == ["Oat", "Rye"]
}

test "a whole plate's tube has three parts" {
  set_time_limit(120s)

  tab = open_tab("/")
  import_whole_plate(tab)
  tab.click("Use sub-pools")
  expect tab.count(css(".tube > div")) == 3 and tab.texts(css(".tube b")) == ["11.5", "8"]
  expect tab.texts(css(".tube span")) == ["Sub-pool 1", "Sub-pool 2", "Buffer 80.3"]
  expect tab.texts(css(".key span")) == ["Sub-pool 1: 11.5 µL", "Sub-pool 2: 8 µL"]
}
