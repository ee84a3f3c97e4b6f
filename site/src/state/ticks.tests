// Which steps show as ticked, and then the warning that a ticked sheet has changed.
import random
import test_tabs { BrowserTab, css, open_tab }
import ../driving { download_by, download_steps, enter, import_four, import_lines, import_list }
import ../driving { lines, notices, open_sheet, save_as, set_on_design, ticked_volumes }

with test_tabs

fn clear_ticks_on(tab: BrowserTab) {
  tab.click("Clear ticks")
  tab.click("Clear")
}

test "ticks outlast a reload and a change of name, and can be cleared" {
  tab = open_sheet()
  tab.click(css(".part:nth-child(1) input"))
  tab.click(css(".part:nth-child(3) input"))
  tab.click(css(".part:nth-child(1) input"))
  tab.reload()
  set_on_design(tab, "Name of Rice", "Paddy")
  expect ticked_volumes(tab) == ["3.20 µL"] and tab.is_visible("1 of 16 steps done")
  clear_ticks_on(tab)
  expect tab.is_visible("0 of 16 steps done")
}

test "ticks don't carry over to other volumes, and return if the change is undone" {
  tab = open_sheet()
  tab.click(css(".part:nth-child(3) input"))
  set_on_design(tab, "Wanted depth of Rice", "40")
  expect tab.count(css(".done")) == 0
  expect tab.has_text(css(".alert"), "The sheet has changed since you ticked 1 step.")
  tab.click("Undo")
  expect tab.count(css(".done")) == 1 and tab.count(css(".alert")) == 0
}

test "ticks don't carry over to a sub-pool that has the same volumes of other samples" {
  tab = open_tab("/")
  import_four(tab, [400, 400, 400, 10])
  for label in ["Use sub-pools", "Pool Pea", "Bench sheet"] { tab.click(label) }
  volumes = tab.texts(css(".line > b"))
  tab.click(css(".sub-pool .part:nth-child(3) input"))
  for label in ["Design", "Pool Pea", "Pool Rye", "Bench sheet"] { tab.click(label) }
  expect tab.texts(css(".line > b")) == volumes and tab.is_visible("0 of 6 steps done")
}

const four_with_wells = """
  Sample,Tag,nM,Volume,Genome (Mb),Depth,Well
  Oat,UDI-1,400,20,1000,10,A01
  Rye,UDI-2,250,20,1000,10,B01
  Pea,UDI-3,125,20,1000,10,C01
  Fig,UDI-4,10,20,1000,10,
  """

test "a tick outlasts a change of well but not of tubes, and wells outlast an export" {
  tab = open_tab("/")
  import_list(tab, four_with_wells)
  tab.click("Use sub-pools")
  tab.click("Bench sheet")
  expect download_steps(tab).map(row => row[7])
    == ["Well", "", "", "A01", "B01", "", "", "C01", "", ""]

  tab.click(css(".sub-pool .part:nth-child(2) input"))
  set_on_design(tab, "Well of Pea", "a 01")
  expect notices(tab) == ["In the same well: Oat (A01) and Pea (a 01)."]
  expect ticked_volumes(tab) == ["1.30 µL"] and tab.is_visible("1 of 9 steps done")
  for label in ["Design", "Use sub-pools", "Bench sheet"] { tab.click(label) }
  expect tab.is_visible("0 of 11 steps done")
  tab.click("Undo")
  expect ticked_volumes(tab) == ["1.30 µL"] and tab.is_visible("1 of 9 steps done")

  tab.click("Design")
  exported = download_by(tab, "Export")
  enter(tab, "Well of Oat", "")
  import_list(tab, exported)
  expect ["Oat", "Rye", "Pea", "Fig"].map(it => tab.value("Well of {it}"))
    == ["A01", "B01", "a 01", ""]
}

// Every plate has the same tags and numbers, as it does when a lab has one kit and one species.
fn open_next_plate(tab: BrowserTab, plate: Str) {
  tab.click("Design")
  import_lines(tab, ["{plate} 1,A1,10,50,390,30", "{plate} 2,A2,10,50,390,30"])
  tab.click("Bench sheet")
}

test "the next plate starts with no ticks, though its tags and volumes are the same" {
  tab = open_tab("/")
  open_next_plate(tab, "May")
  tab.click(css(".part:nth-child(2) input"))
  expect tab.is_visible("1 of 3 steps done")
  open_next_plate(tab, "June")
  expect tab.is_visible("0 of 3 steps done")
}

test "a pool's ticks outlast ticks on another pool" {
  tab = open_sheet()
  tab.click(css(".part:nth-child(3) input"))
  open_next_plate(tab, "May")
  tab.click(css(".part:nth-child(2) input"))
  tab.click("Undo")
  expect ticked_volumes(tab) == ["3.20 µL"]
}

type Place = Int where 1 <= it <= 3
type Action = next_plate | add_by_hand | resize | toggle(Place) | clear | undo | reload

const moves: List<Action> = [:next_plate, :add_by_hand, :resize, :clear, :undo, :undo, :reload]

fn add_by_hand(tab: BrowserTab, name: Str) {
  tab.click("Design")
  tab.click("Add sample")
  tab.type("Name", name)
  for label in ["Tag", "Conc., nM", "Have, µL", "Genome, Mb"] { tab.type(label, "20") }
  tab.click("Add")
  tab.click("Bench sheet")
}

// No name is used twice, so the model knows a pool by the words of its steps.
fn expect_own_ticks(actions: [Action]) {
  tab = open_tab("/")
  open_next_plate(tab, "First")
  var ticked = Map<List<Text>, Set<Text>>()
  for at, action in actions {
    shown = lines(tab)
    edit own = ticked.get_or_insert(shown, Set())
    match action {
      :next_plate => open_next_plate(tab, "Plate {at}")
      :add_by_hand => add_by_hand(tab, "Extra {at}")
      :resize => set_on_design(tab, "Volume, µL", if at % 2 == 0 { "80" } else { "100" })
      :toggle(place) => {
        line = ".part:nth-child({place}) .line:first-child"
        words = lines(tab, selector: line)[0]
        if own.has(words) { _ = own.swap_remove(words) } else { own.add(words) }
        tab.click(css("{line} input"))
      }
      :clear => if not tab.is_disabled("Clear ticks") {
        clear_ticks_on(tab)
        own = Set()
      }
      :undo => if not tab.is_disabled("Undo") { tab.click("Undo") }
      :reload => {
        tab.reload()
        tab.click("Bench sheet")
      }
    }

    marked = lines(tab, selector: ".done")
    expect marked.sorted() == (ticked.get(lines(tab)) else Set()).keys().sorted()
  }
}

// A session takes seconds, so there are a few long ones, and not hundreds of short ones.
test "a sheet shows the ticks that were made on it, and no others" {
  set_time_limit(120s)

  var rng = random.new(each(0..8))
  var actions = List<Action>()
  for _ in 0..12 {
    actions.append([:toggle(1 + rng.below(3)), moves[rng.below(moves.size)]])
  }

  expect_own_ticks(actions)
}

test "so it does when one sample is undone, and another like it is added" {
  expect_own_ticks([:add_by_hand, :toggle(2), :undo, :add_by_hand])
}

// Ticks the first step of each of the first `count` parts.
fn tick(tab: BrowserTab, count: Int) {
  for place in 1..=count {
    tab.click(css(".part:nth-child({place}) .line:first-child input"))
  }
}

// The first sentence of each warning about ticks.
fn tick_warnings(tab: BrowserTab) -> List<Text> {
  tab.texts(css(".sheet .alert")).map(it => copy it.cut('.').0)
}

fn warning_of(count: Int) -> List<Text> {
  if count == 0 {
    []
  } else {
    ["The sheet has changed since you ticked {count.with_noun("step")}"]
  }
}

test "a sheet whose ticks came back warns again when it's left, until a step is ticked" {
  tab = open_sheet()
  tick(tab, 3)
  set_on_design(tab, "Concentration of Rice", "30")
  expect tick_warnings(tab) == ["The sheet has changed since you ticked 3 steps"]
  clear_ticks_on(tab)
  expect tick_warnings(tab) == []
  tab.click("Undo")
  expect tab.is_visible("3 of 16 steps done") and tick_warnings(tab) == []
  set_on_design(tab, "Concentration of Rice", "40")
  expect tab.is_visible("0 of 16 steps done") and tick_warnings(tab) == warning_of(3)
  set_on_design(tab, "Concentration of Rice", "45")
  expect tick_warnings(tab) == warning_of(3)
  tab.reload()
  tab.click("Bench sheet")
  expect tick_warnings(tab) == warning_of(3)
  tick(tab, 1)
  expect tick_warnings(tab) == []
}

test "the warning counts the ticks of the sheet that was left, even if it wasn't looked at" {
  tab = open_tab("/")
  save_as(tab, "May")
  tab.click("Bench sheet")
  tick(tab, 3)
  for label in ["Compare", "Open Wheat waits", "Bench sheet"] { tab.click(label) }
  expect tick_warnings(tab) == warning_of(3)
  tick(tab, 9)
  if each(false, true) { clear_ticks_on(tab) }
  for label in ["Compare", "Open May"] { tab.click(label) }
  if each(false, true) { tab.click("Bench sheet") }
  set_on_design(tab, "Concentration of Rice", "30")
  expect tick_warnings(tab) == warning_of(3)
}

// One drag with the mouse. Each stop is a place along the slider, and the boost that shows there.
fn drag_rice_through(tab: BrowserTab, stops: [(F64, Text)]) {
  width = tab.bounding_box("Boost of Rice").width
  for at, (along, boost) in stops {
    tab.point_at("Boost of Rice", along * width, 8)
    if at == 0 { tab.pointer_down() }
    expect tab.attribute("Boost of Rice", "aria-valuetext") == boost
  }

  tab.pointer_up()
}

test "a ticked sheet that a drag only passes isn't the one that's warned of" {
  tab = open_tab("/")
  for (stop, count) in [("15", 2), ("10", 3)] {
    tab.type("Boost of Rice", stop)
    tab.click("Bench sheet")
    tick(tab, count)
    tab.click("Design")
  }

  is_one_drag = each(true, false)
  if is_one_drag {
    drag_rice_through(tab, [(0.5, "100%"), (0.7, "150%"), (0.86, "300%")])
  } else {
    for (stop, boost) in [("15", "150%"), ("18", "250%")] {
      tab.type("Boost of Rice", stop)
      expect tab.attribute("Boost of Rice", "aria-valuetext") == boost
    }
  }

  tab.click("Bench sheet")
  expect tick_warnings(tab) == warning_of(if is_one_drag { 3 } else { 2 })
}

test "a sheet with no steps warns too" {
  tab = open_sheet()
  tick(tab, 3)
  for label in ["Design", "New pool", "Bench sheet"] { tab.click(label) }
  expect tick_warnings(tab) == warning_of(3)
  clear_ticks_on(tab)
  expect tick_warnings(tab) == []
  tab.click("Undo")
  expect tab.is_visible("3 of 16 steps done")
}

const pool_volumes: List<Text> = ["60", "80", "100"]

type Deed = resize | boost | move_well | open | undo | redo | reload | toggle | clear | look

// `ticked` has each sheet's ticks, by its volume and Oat's boost. `warned` is the warning's count.
data Model { ticked: Map<Text, Set<Int>> = Map(), warned: Int = 0 }

fn Model.count_on(self, sheet: Str) -> Int { @ticked.get(sheet)?.size else 0 }

// It's found without a look at the bench sheet.
fn sheet_in(tab: BrowserTab) -> Text {
  tab.click("Design")
  "{tab.value("Volume, µL")} {tab.value("Boost of Oat")}"
}

fn act(tab: BrowserTab, deed: Deed, choice: Int, edit model: Model) {
  left = sheet_in(tab)
  if deed is :toggle | :clear | :look {
    tab.click("Bench sheet")
    expect tick_warnings(tab) == warning_of(model.warned)
    expect tab.count(css(".done")) == model.count_on(left)
  }

  match deed {
    :resize => enter(tab, "Volume, µL", pool_volumes[choice])
    :boost => tab.type("Boost of Oat", if left.ends_with(" 10") { "17" } else { "10" })
    :move_well => enter(tab, "Well of Rye", "A0{choice}")
    :open => {
      // The pool that's already open has no button, and a saved design isn't asked about.
      for label in ["Compare", "Open {pool_volumes[choice]}", "Replace"] {
        if tab.is_visible(label) { tab.click(label) }
      }
    }
    :undo => if tab.is_enabled("Undo") { tab.click("Undo") }
    :redo => if tab.is_enabled("Redo") { tab.click("Redo") }
    :reload => tab.reload()
    :toggle => {
      tab.click(css(".part:nth-child({choice + 1}) input"))
      edit own = model.ticked.get_or_insert(left, Set())
      if own.has(choice) { _ = own.swap_remove(choice) } else { own.add(choice) }
      model.warned = 0
    }
    :clear => if model.count_on(left) + model.warned > 0 {
      clear_ticks_on(tab)
      model.ticked[left] = Set()
      model.warned = 0
    }
    :look => {}
  }

  if model.count_on(sheet_in(tab)) > 0 {
    model.warned = 0
  } else if model.count_on(left) > 0 {
    model.warned = model.count_on(left)
  }
}

test "however two tabs move among sheets, the warning is of the last ticked one that was left" {
  set_time_limit(120s)

  var rng = random.new(each(0..4))
  var model = Model {}
  tabs = [open_tab("/"), open_tab("/")]
  import_four(tabs[0], [10, 10, 10, 10])
  for volume in pool_volumes {
    enter(tabs[0], "Volume, µL", volume)
    save_as(tabs[0], volume)
  }

  deeds = Deed.all[..] + [Deed.toggle, :undo, :look, :look]
  for at in 0..60 {
    act(tabs[at / 15 % 2], deeds[rng.below(deeds.size)], rng.below(3), edit model)
  }
}
