import json
import random
import test_tabs { BrowserTab, css, open_blank_tab, open_tab }
import ../driving { enter, figures, import_lines, import_whole_plate, notices }
import ../rules/fixtures { plain, plan_of }
import ../rules/pipette { Pipette }
import ../rules/plan { Goal }
import ../rules/roster { Sample }
import ../rules/tags { Tag }

with test_tabs

// Opens the example without its one concern.
fn open_clear() -> BrowserTab {
  tab = open_tab("/")
  expect notices(tab) == ["Kept out by a tag that's taken: Barley."]
  expect tab.is_visible("1 to check")
  tab.click("Remove Barley")
  expect notices(tab).is_empty()
  tab
}

test "a sample that runs out is named, and a smaller pool mends that" {
  tab = open_clear()
  enter(tab, "Volume of Herbarium moss", "5")
  expect notices(tab) == [
    "Not enough for a full share: Herbarium moss.",
    "Short of the wanted depth: Herbarium moss.",
  ]

  // A pool of 100 µL needs 11.25 µL of it.
  tab.click("Make 44 µL instead")
  expect tab.value("Volume, µL") == "44" and notices(tab).is_empty()
}

// The button, and then what's said beside it.
fn offer(tab: BrowserTab) -> List<Text> { tab.texts(css(".offer > *")) }

test "a smaller pool that would spoil the concentration says so before it's made" {
  tab = open_tab("/")
  enter(tab, "Volume of Herbarium moss", "1")
  tab.click(each("Design", "Bench sheet"))
  expect offer(tab) == [
    "Make 8 µL instead",
    "That gives 13.1 µL at 2.45 nM, which is more than 5% off the wanted 4 nM.",
  ]
}

test "a smaller pool that spoils nothing has no caution" {
  tab = open_tab("/")
  import_lines(tab, ["A,A1,10,20,400,10", "B,A2,10,30,400,10", "C,A3,10,5,400,10"])
  expect offer(tab) == ["Make 37 µL instead", "That gives 36.8 µL at 3.99 nM."]
}

test "a smaller pool names the sample that it would put over its share" {
  tab = open_tab("/")
  import_lines(tab, ["A,A1,10,1,16000,30", "B,A2,10000,30,24,1"])
  expect offer(tab) == [
    "Make 2 µL instead",
    "That gives 2.6 µL at 3.08 nM, which is more than 5% off the wanted 4 nM. B would be over its share.",
  ]
}

// On paper, its figures could be taken for those of the pool that's being made.
test "the offer isn't printed" {
  tab = open_tab("/")
  enter(tab, "Volume of Herbarium moss", "1")
  tab.click("Bench sheet")
  expect tab.is_visible(css(".offer p"))
  tab.set_printing(true)
  expect not tab.is_visible(css(".offer p"))
}

fn one_of<T: Copy>(edit rng: random.Rng, choices: [T]) -> T { choices[rng.below(choices.size)] }

// The first sample always runs out. The others may too, or be too strong for a small pool.
fn draw_short_plan(edit rng: random.Rng) -> Plan {
  var samples: List<Sample> = [
    Sample { ..plain("S0"), stock: one_of(edit rng, [2, 3.35, 7]), genome: 16_000 },
  ]
  for at in 1..=rng.below(4) {
    samples.push(Sample {
      ..plain("S{at}"),
      concentration: one_of(edit rng, [4.5, 60, 10_000, 10_000]),
      stock: one_of(edit rng, [2, 30]),
      genome: one_of(edit rng, [0.01, 2, 900]),
    })
  }

  Plan {
    ..plan_of(samples),
    goal: Goal { volume: one_of(edit rng, [100, 250]), concentration: one_of(edit rng, [4, 9.5]) },
    pipette: one_of(edit rng, [Pipette {}, Pipette { minimum: 2, increment: 0.5 }]),
  }
}

// What the page shows now, in the words that an offer would use for it.
fn as_offered(tab: BrowserTab, plan: Plan) -> Text {
  var said = "That gives {figures(tab)[3]}"
  if notices(tab).any(it => it.starts_with("The pool comes to")) {
    said += ", which is more than 5% off the wanted {tidy(plan.goal.concentration)} nM"
  }

  over = notices(tab).filter_map(it => it.strip_prefix("Over its share after three dilutions: "))
  names = over.first()?.strip_suffix(".") else return "{said}."
  "{said}. {names} would be over {if names.contains(" and ") { "their shares" } else { "its share" }}."
}

test "what's said beside a smaller pool is just what the click gives" {
  set_time_limit(120s)

  var rng = random.new(each(0..4))
  uses_sub_pools = each(false, true)
  var endings = Set<Text>()
  tab = open_tab("/")
  for _ in 0..15 {
    plan = Plan { ..draw_short_plan(edit rng), uses_sub_pools }
    tab.store(:local, "plan", json.encode(plan))
    [button, said] = offer(tab) else panic("a smaller pool is offered, with what it gives")
    tab.click(button)
    expect said == as_offered(tab, plan)
    endings.add(said.words().list().last() else "")
  }

  expect endings.has("nM.") and endings.has("share.")
}

test "a sample with just enough isn't said to run out" {
  tab = open_clear()
  enter(tab, "Volume of Herbarium moss", "11.2")
  expect notices(tab).is_empty()
}

test "scarce samples and close tags are named" {
  tab = open_clear()
  enter(tab, "Volume of Maize", "0.99")
  enter(tab, "Tag of Tomato", "TCCGGATT")
  expect notices(tab)
    == ["Too little to pipette: Maize.", "Tags only a letter or two apart: Rice with Tomato."]
}

test "samples in one well are named, and both stay in the pool" {
  tab = open_clear()
  enter(tab, "Well of Rice", "A01")
  enter(tab, "Well of Maize", "a 01")
  expect notices(tab) == ["In the same well: Rice (A01) and Maize (a 01)."]
  expect tab.is_checked("Pool Rice") and tab.is_checked("Pool Maize")
}

test "a pool that can't reach its concentration says what it comes to" {
  tab = open_clear()
  enter(tab, "Volume, µL", "20")
  enter(tab, "Concentration, nM", "20")

  // It's the example's 402.6 fmol, in 43.6 µL with no buffer.
  expect notices(tab) == ["The pool comes to 9.23 nM, and not 20 nM."]
}

// What the warning about concentration advises, after it has given the cause.
fn remedies(tab: BrowserTab, cause: Str = "aren't affected.") -> List<Text> {
  tab.texts(css(".concerns li > p"))
    .filter_map(it => it.cut_text(cause).1.map(rest => "{rest.trim()}"))
}

test "sub-pools are suggested if they're off, and would mend the concentration" {
  set_time_limit(120s)

  tab = open_tab("/")
  import_whole_plate(tab)
  expect notices(tab) == ["The pool comes to 2.95 nM, and not 4 nM."]
  expect remedies(tab)
    == ["Using sub-pools would bring it within 5%. A larger pool needs fewer dilutions."]
  tab.click("Use sub-pools")
  expect notices(tab) == []
}

test "sub-pools aren't suggested if they would only help, or are on" {
  tab = open_clear()
  enter(tab, "Volume of Herbarium moss", "1")
  tab.click("Make 8 µL instead")
  for comes_to in ["2.45", "3.68"] {
    expect notices(tab) == ["The pool comes to {comes_to} nM, and not 4 nM."]
    expect remedies(tab) == ["A larger pool needs fewer dilutions."]
    tab.click("Use sub-pools")
  }
}

test "a larger pool isn't advised while a sample runs out, whether it's too weak or too strong" {
  tab = open_tab("/")
  import_lines(tab, ["A,A1,2,20,400,10"])
  expect remedies(tab) == [""]

  enter(tab, "Minimum, µL", "20")
  enter(tab, "Concentration of A", "4.5")
  expect remedies(tab, cause: "too little to pipette.") == [""]
  enter(tab, "Volume of A", "200")
  expect remedies(tab, cause: "too little to pipette.") == ["Make a larger pool."]
}

test "a share that no dilution can reach is named" {
  tab = open_clear()
  enter(tab, "Genome size of Duckweed", "0.01")
  enter(tab, "Wanted depth of Duckweed", "0.01")
  expect notices(tab) == ["Over its share after three dilutions: Duckweed."]
}

test "a long list of names is cut short" {
  tab = open_clear()
  enter(tab, "Usable, %", "10")
  expect notices(tab)
    == ["Short of the wanted depth: Arabidopsis, Rice, Tomato, Wild strawberry and 5 more."]
}

const some_close =
  "Tags only a letter or two apart: P with Q, P with R, Q with R, P with S and 2 more."

const all_close =
  "Tags only a letter or two apart: P with Q, P with R, Q with R, P with S, Q with S and R with S."

fn import_close_tags(tab: BrowserTab) {
  tagged = ["P,AAAAAAAA", "Q,AAAAAAAC", "R,AAAAAAAG", "S,AAAAAAAT"]
  import_lines(tab, tagged.map(it => "{it},10,50,1000,10"))
}

test "a shortened warning opens to its whole list from the keyboard, and closes again" {
  tab = open_tab("/")
  import_close_tags(tab)
  expect notices(tab) == [some_close]
  tab.focus("Remove S")
  tab.press("tab")
  expect tab.is_focused("Show all 6") and tab.attribute("Show all 6", "aria-expanded") == "false"
  tab.press("enter")
  expect notices(tab) == [all_close] and tab.attribute("Show fewer", "aria-expanded") == "true"
  tab.press("space")
  expect notices(tab) == [some_close]
}

test "a warning opens and closes at a touch, and prints as it's shown" {
  tab = open_blank_tab()
  tab.add_touch_screen()
  tab.visit("/")
  import_close_tags(tab)
  tab.click("Bench sheet")
  for (button, shown) in [("Show all 6", all_close), ("Show fewer", some_close)] {
    tab.tap(button)
    tab.set_printing(true)
    expect tab.is_visible(shown) and not tab.is_visible(css(".concerns button"))
    tab.set_printing(false)
  }
}

// Each kind of warning that has a list. An unclear tag can't be typed, so these are stored.
type Trouble = scarce | runs_out | too_strong | shallow | close | unclear | taken | same_well

fn troubled(trouble: Trouble, number: Int) -> Sample {
  sample = plain("Plant{number}x")
  spelling = match trouble {
    :close => "AAAAAAAA{["A", "C", "G", "T"][number / 4]}{["A", "C", "G", "T"][number % 4]}"
    :unclear => "AAAAAAAA-{number}"
    :taken => "Oat"
    else => sample.name
  }

  tagged = Sample {
    ..sample,
    tag: json.try_decode<Tag>(json.quote(spelling)) else panic("it's a tag"),
  }

  match trouble {
    :scarce => Sample { ..tagged, stock: 0.5 }
    :runs_out => Sample { ..tagged, stock: 1, concentration: 0.1 }
    :too_strong => Sample { ..tagged, concentration: 10_000, genome: 0.01, wanted: 0.01 }
    :shallow => Sample { ..tagged, wanted: 2_000 }
    :same_well => Sample { ..tagged, well: "A01" }
    else => tagged
  }
}

test "any warning can be opened to name every sample that it's about, and closed again" {
  set_time_limit(120s)

  trouble = each(Trouble.all)
  tab = open_tab("/")
  for count in [2, 5, 6, 11] {
    samples = List.filled_by(count, number => troubled(trouble, number))
    tab.store(:local, "plan", json.encode(plan_of([plain("Oat")] + samples)))
    closed = notices(tab)
    expect tab.count(css(".concerns [aria-expanded]")) == closed.count(it => it.ends_with(" more."))
    for at, notice in closed {
      toggle = css(".concerns li:nth-child({at + 1}) [aria-expanded]")
      is_shortened = notice.ends_with(" more.")
      if is_shortened { tab.click(toggle) }
      opened = notices(tab)[at]
      expect not opened.ends_with(" more.")
      if at == 0 { expect samples.all(it => opened.contains(it.name)) }
      if is_shortened { tab.click(toggle) }
      expect notices(tab) == closed
    }

    expect not closed.is_empty()
  }
}

test "a warning stays open, and the others closed, when one comes in above it" {
  tab = open_clear()
  enter(tab, "Usable, %", "10")
  tab.click("Show all 9")
  enter(tab, "Volume of Maize", "0.5")
  expect notices(tab).size == 2 and notices(tab)[1].ends_with("Duckweed and Cassava.")
}
