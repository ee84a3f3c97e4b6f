import test_tabs { BrowserTab, css, open_tab }
import ../driving { depths, download_by, figures, headings, import_lines, import_many, paste_list }
import ../driving { shares }

with test_tabs

const two_samples = "{headings}\nOat,GGGGAAAA,10,50,1000,10\nRye,TCCGGAGA,20,50,3000,10"

fn open_preview(list: Str) -> BrowserTab {
  tab = open_tab("/")
  paste_list(tab, list)
  tab
}

fn preview(tab: BrowserTab) -> List<Text> { tab.texts(css(".preview p")) }

test "a pasted list can replace the samples, as one step to undo" {
  tab = open_preview(two_samples)
  expect tab.is_visible("Found 2 samples. The first is Oat: 50 µL at 10 nM, for 10× of 1 Gb.")
  tab.click("Replace all")
  expect depths(tab) == ["25.50×", "25.50×"]
  tab.click("Undo")
  expect depths(tab).size == 10
}

test "an added sample whose tag is taken stays out of the pool" {
  tab = open_preview(two_samples)
  tab.click("Add these")
  expect tab.is_visible("Imported 2 samples. A tag that's taken keeps 1 out of the pool.")
  expect depths(tab)[11] == "Same tag as Rice"
}

fn depths_with_tags(oat: Str, rye: Str) -> List<Text> {
  tab = open_tab("/")
  import_lines(tab, ["Oat,{oat},10,50,1000,10", "Rye,{rye},10,50,1000,10"])
  depths(tab)
}

test "one tag under two names is only pooled once" {
  (oat, rye) = each(
    ("UDI-017", "UDI-17"),
    ("A1", "A01"),
    ("UDI-017", "udi0017"),
    ("D701", "D701+D501"),
    ("D701+D501", "D0701+D501"),
    ("UDI 1-11", "UDI 11-1"),
  )
  expect depths_with_tags(oat, rye) == ["102.00×", "Same tag as Oat"]
}

test "names that only look alike are both pooled" {
  (oat, rye) = each(
    ("A1", "A10"),
    ("01-11", "11-01"),
    ("D701+D501", "D701+D502"),
    ("D501", "D701+D501"),
    ("D701", "D701-D501"),
  )
  expect depths_with_tags(oat, rye) == ["51.00×", "51.00×"]
}

test "nothing is imported while a line is wrong" {
  tab = open_preview(two_samples + "\nPea,CCCC,,1,1,1")
  expect tab.is_visible("Line 4: “Conc. (nM)” is blank.")
  expect tab.is_disabled("Add these") and tab.is_disabled("Replace all")
}

test "a long list of problems can be opened to all of them, and closed again" {
  tab = open_preview(two_samples + "\nPea,CCCC,,1,1,1".repeat(7))
  all = List.filled_by(7, at => "Line {at + 4}: “Conc. (nM)” is blank.")
  expect preview(tab) == all[..5] + ["And 2 more."]
  tab.press_in("Show all 7", "enter")
  expect preview(tab) == all
  tab.click("Show fewer")
  expect preview(tab) == all[..5] + ["And 2 more."]
}

test "an exported file is imported as it was, and one that isn't text is refused" {
  tab = open_tab("/")
  tab.type("Boost of Rice", "15")
  tab.click("Pool Tomato")
  before = depths(tab)
  tab.click("Export")
  tab.add_file("samples.csv", "text/csv", tab.downloads()[0].body)
  tab.add_file("photo.jpg", "image/jpeg", [0xff, 0xd8, 0xff])
  tab.click("Remove Maize")

  tab.click("Import")
  tab.drop_files(css(".drop-zone"), ["photo.jpg"])
  expect tab.has_text(css("dialog"), "That file couldn't be read.")
  tab.drop_files(css(".drop-zone"), ["samples.csv"])
  expect preview(tab).size == 1
  tab.click("Replace all")
  expect depths(tab) == before
}

test "a plate of 384 samples is pooled whole" {
  set_time_limit(120s)

  tab = open_tab("/")
  import_many(tab, 384)

  // That's 76 rounds of five genomes that add up to 900 Mb, and 640 Mb more, all read twice.
  expect figures(tab)[2] == "138.1 Gb of 102 Gb"
  tab.click("Bench sheet")
  expect tab.count(css(".outcome")) == 384
}

fn expect_refused(list: Str, problem: Text) {
  tab = open_preview(list)
  expect preview(tab) == [problem]
  expect tab.is_disabled("Add these") and tab.is_disabled("Replace all")
}

const rice_with_well = "{headings},Well\nRice,UDI-1,18.7,30,390,30,A01"

test "a line with a cell too many is refused, even if its last is blank" {
  expect_refused(
    "{rice_with_well}\nMaize,UDI-2,12.6,40,2,300,5,",
    "Line 3: It has more cells than there are headings.",
  )
  expect_refused(
    "{headings},Note\nOat,U1,12,5,20,400,10,",
    "Line 2: It has more cells than there are headings.",
  )
}

test "a line with a cell too few is refused, whatever separates them" {
  expect_refused(
    "{headings},Boost,Well\nRye,U2,10,740,10,100".replace(",", each(",", "\t", ";")),
    "Line 2: It has fewer cells than there are headings.",
  )
}

test "blank cells at the end of a line are counted, and lines with nothing in them are skipped" {
  tab = open_preview("{rice_with_well}\nMaize,UDI-2,12.6,40,2300,5,{each("", "\n\n,,,")}")
  tab.click("Replace all")
  expect tab.value("Well of Rice") == "A01" and tab.value("Well of Maize") == ""
  expect shares(tab)[1] == "49.5%" and depths(tab)[1] == "21.94×"

  paste_list(tab, "{headings},Boost,Well\nRye,U2,10,20,740,10,,")
  expect preview(tab) == ["Found 1 sample. The first is Rye: 20 µL at 10 nM, for 10× of 740 Mb."]
}

const two_indexes = """
  Sample,Index 1 (i7),Index 2 (i5),nM,Volume,Genome (Mb),Depth,Pooled,Note
  Oat,ATTACTCG,TATAGCCT,10,50,100,2,yes,
  Rye,ATTACTCG,ATAGAGGC,10,50,100,2,no,
  """

test "both indexes are read, and the preview names the columns that it ignores" {
  tab = open_preview(two_indexes)
  expect preview(tab) == [
    "Found 2 samples. The first is Oat: 50 µL at 10 nM, for 2× of 100 Mb.",
    "Ignored: “Pooled”, “Note”.",
  ]
  tab.click("Replace all")
  expect depths(tab) == ["510.00×", "510.00×"] and tab.value("Tag of Oat") == "ATTACTCG+TATAGCCT"
}

const mixed_units = """
  Sample|Tag|nM|ng/µL|bp|Volume|Genome (Mb)|Genome (Gb)|Depth|Boost|In pool
  Oat|A1|10|9.9|400|50|100||10|33|TRUE
  Rye|A2||3.3|400|50|100|0.2|10||
  Pea|A3|10|||50|100||10||N
  """

test "each line is read in its own units, and is exported in nM and Mb" {
  tab = open_preview(mixed_units)
  expect preview(tab) == ["Found 3 samples. The first is Oat: 50 µL at 10 nM, for 10× of 100 Mb."]
  tab.click("Replace all")
  expect tab.texts(css(".boost small"))[0] == "33%"
  expect depths(tab) == ["145.07×", "437.46×", "Left out"]
  expect download_by(tab, "Export").lines()[1..] == [
    "Oat,A1,10.00,50.00,100.00,10.00,33,yes,",
    "Rye,A2,12.50,50.00,200.00,10.00,100,yes,",
    "Pea,A3,10.00,50.00,100.00,10.00,100,no,",
  ]
  expect tab.downloads()[0].name == "Example survey samples.csv"
}

test "a long heading that's ignored fits a phone" {
  tab = open_preview(two_indexes.replace("Note", "Freezer_shelf_".repeat(6)))
  tab.resize(360, 800)
  expect preview(tab).size == 2 and not tab.overflows_horizontally(css("dialog"))
}

fn oat_with(heading: Str, volume: Str) -> Text {
  "{headings.replace("Volume", heading)}\nOat,A1,10,{volume},100,2"
}

test "liters are refused, as milliliters are" {
  expect_refused(
    oat_with(each("Volume (mL)", "Volume (L)"), "50"),
    "The first line needs a heading for “Volume (µL)”.",
  )
}

test "a volume below 0 is refused, however little below" {
  expect_refused(
    oat_with("Volume", each("-1", "-0.001", "-1e-30")),
    "Line 2: Enter a volume from 0 to 10,000 µL.",
  )
}

const out_of_range = """
  Sample,Tag,ng/µL,bp,Volume,Genome (Mb),Depth,Boost
  Oat,A1,3.3,0,50,100,10,100
  Rye,A2,3.3,400,1e30,100,10,100
  Pea,A3,3.3,400,50,100,10,401
  Fig,A4,3.3,400,50,100,0.004,100
  """

test "a number that's out of range once it's converted or rounded is refused" {
  expect preview(open_preview(out_of_range)) == [
    "Line 2: The concentration has to come to between 0.01 and 10,000 nM.",
    "Line 3: The volume is too large.",
    "Line 4: Enter a boost from 25 to 400%.",
    "Line 5: Enter a depth from 0.01 to 100,000.",
  ]
}

test "microliters are taken in each spelling, and so is a volume of 0" {
  tab = open_preview(oat_with(each("Volume (uL)", "Volume (\u{b5}L)", "Volume (\u{3bc}L)"), "0"))
  expect preview(tab) == ["Found 1 sample. The first is Oat: 0 µL at 10 nM, for 2× of 100 Mb."]
}
