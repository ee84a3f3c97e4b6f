// What each earlier release saved still opens, and a stored design that breaks a rule doesn't.
import test_tabs { css, open_tab }
import ../driving { enter, fills, lines, notices, pool_titles, save_as, scores, set_on_design }
import ../driving { ticked_volumes }

with test_tabs

// A plan as the first release saved it, when these two pairs could share a pool.
const first_release_plan = """
  \{"name":"May","roster":\{"next_id":3,"samples":[
    \{"id":1,"name":"Oat","tag":"ATTACTCG+TATAGCCT",
      "concentration":10,"stock":50,"genome":1000,"wanted":10},
    \{"id":2,"name":"Rye","tag":"ATTACTCGAT+TATAGCCTGT",
      "concentration":10,"stock":50,"genome":1000,"wanted":10}
  ]}}
  """

test "pools that were saved with clashing pairs are kept, with the later sample left out" {
  tab = open_tab("/")
  tab.store(:local, "plan", first_release_plan)
  tab.store(:local, "pools", "\{\"plans\":[{first_release_plan.replace("May", "June")}]}")
  tab.reload()
  expect tab.count(css(".alert")) == 0
  expect tab.texts(css(".depth")) == ["102.00×", "Same tag as Oat"]
  tab.click("Compare")
  expect pool_titles(tab) == ["Current design", "June"]
  expect scores(tab) == ["1 of 1", "1 of 1"]

  tab.store(:local, "plan", first_release_plan.replace("ATTACTCGAT+TATAGCCTGT", "attactcg"))
  tab.reload()
  expect tab.has_text(css(".alert"), "couldn't be read")
}

test "a saved tag that would now be refused is kept, with a warning until it's mended" {
  tab = open_tab("/")
  tab.store(:local, "plan", first_release_plan.replace("ATTACTCGAT+TATAGCCTGT", "GGCTCTGA+N/A"))
  tab.reload()
  expect notices(tab) == ["A tag that can't be checked against the others: Rye."]
  enter(tab, "Tag of Rye", "GGCTCTGA+none")
  expect tab.value("Tag of Rye") == "GGCTCTGA+N/A"
  enter(tab, "Tag of Rye", "GGCTCTGA")
  expect tab.count(css(".concerns")) == 0
}

test "ticks that the first release saved still count" {
  tab = open_tab("/")
  tab.store(
    :local,
    "plan",
    """
      \{"roster":\{"next_id":2,"samples":[\{"id":1,"name":"Oat","tag":"A1",
        "concentration":10,"stock":50,"genome":1000,"wanted":10}]}}
      """,
  )
  tab.store(:local, "ticks", `{"signature":"60.00;1 A1 40.00","numbers":[2]}`)
  tab.click("Bench sheet")
  expect ticked_volumes(tab) == ["40.00 µL"]
}

// A plan as the second release saved it, when kits' names only clashed letter for letter.
const second_release_plan = """
  \{"name":"May","roster":\{"stet_version":2,"samples":[
    \{"id":1,"batch":7,"name":"Oat","tag":"UDI-017","concentration":10.00,"stock":50.00,
      "genome":1000.00,"wanted":10.00,"boost":100,"is_pooled":true},
    \{"id":2,"batch":7,"name":"Rye","tag":"UDI-17","concentration":10.00,"stock":50.00,
      "genome":1000.00,"wanted":10.00,"boost":100,"is_pooled":true}
  ],"next_id":3},"run":\{"million_reads":400,"read_length":300,"usable":85},
  "goal":\{"volume":100.00,"concentration":4.00},"pipette":\{"minimum":1.00,"increment":0.10}}
  """

test "pools that were saved with one tag under two names are kept, with the later left out" {
  clashing = each(second_release_plan, second_release_plan.replace(`"stet_version":2,`, ""))
  apart = clashing.replace("May", "June").replace("UDI-17", "UDI-18")
  tab = open_tab("/")
  tab.store(:local, "plan", clashing)
  tab.store(:local, "pools", "\{\"plans\":[{clashing},{apart}]}")
  tab.reload()
  expect tab.count(css(".alert")) == 0
  expect tab.texts(css(".depth")) == ["102.00×", "Same tag as Oat"]
  tab.click("Compare")
  expect tab.count(css(".alert")) == 0 and pool_titles(tab) == ["May", "June"]
  expect scores(tab) == ["1 of 1", "2 of 2"]
}

// A plan as the release before sub-pools and wells saved it, and its ticks.
const third_release_plan = """
  \{"name":"May","roster":\{"stet_version":3,"samples":[
    \{"id":1,"batch":7,"name":"Oat","tag":"UDI-1","concentration":400.00,"stock":20.00,
      "genome":1000.00,"wanted":10.00,"boost":100,"is_pooled":true},
    \{"id":2,"batch":7,"name":"Rye","tag":"UDI-2","concentration":250.00,"stock":20.00,
      "genome":1000.00,"wanted":10.00,"boost":100,"is_pooled":true},
    \{"id":3,"batch":7,"name":"Pea","tag":"UDI-3","concentration":125.00,"stock":20.00,
      "genome":1000.00,"wanted":10.00,"boost":100,"is_pooled":true},
    \{"id":4,"batch":7,"name":"Fig","tag":"UDI-4","concentration":10.00,"stock":20.00,
      "genome":1000.00,"wanted":10.00,"boost":100,"is_pooled":true}
  ],"next_id":5},"run":\{"million_reads":400,"read_length":300,"usable":85},
  "goal":\{"volume":100.00,"concentration":4.00},"pipette":\{"minimum":1.00,"increment":0.10}}
  """

const third_release_ticks = `{"signature":"86.10;7/1 UDI-1 8.00,2.00,1.30;7/2 UDI-2 8.00,2.00,2.00;`
  + `7/3 UDI-3 2.00,2.00,1.60;7/4 UDI-4 10.00","numbers":[3],"earlier":{}}`

test "what was saved before sub-pools opens as it was, beside a pool that uses them" {
  set_time_limit(120s)

  tab = open_tab("/")
  tab.store(:local, "plan", third_release_plan)
  tab.store(:local, "pools", "\{\"plans\":[{third_release_plan}]}")
  tab.store(:local, "ticks", third_release_ticks)
  tab.reload()
  expect not tab.is_checked("Use sub-pools") and tab.value("Well of Oat") == ""
  tab.click("Bench sheet")
  expect tab.is_visible("1 of 11 steps done") and ticked_volumes(tab) == ["2.00 µL"]

  for label in ["Design", "Use sub-pools"] { tab.click(label) }
  enter(tab, "Well of Oat", "A01")
  save_as(tab, "June")
  tab.reload()
  for label in ["Compare", "Open May"] { tab.click(label) }
  expect not tab.is_checked("Use sub-pools") and tab.value("Well of Oat") == ""
  tab.click("Bench sheet")
  expect lines(tab).size == 11
  for label in ["Compare", "Open June", "Bench sheet"] { tab.click(label) }
  expect lines(tab).size == 9 and lines(tab)[2] == "1.30 µL Oat (well A01) into Sub-pool 1"

  tab.click("Compare")
  for percent in 0..=120 {
    tab.type("Yield", "{percent}")
    may = tab.texts(css(".depths td:nth-child(2) .depth"))
    expect may.size == 4 and may == tab.texts(css(".depths td:nth-child(3) .depth"))
  }
}

// A plan as the release before the pipette's maximum saved it, and its ticks.
const fourth_release_plan = third_release_plan
  .replace(`"is_pooled":true`, `"is_pooled":true,"well":""`)
  .replace(`"pipette":`, `"uses_sub_pools":true,"pipette":`)

const fourth_release_ticks = `{"signature":"88.40;[1.70;7/1 UDI-1 1.30;7/2 UDI-2 2.00;1.00]`
  + `7/3 UDI-3 2.00,2.00,1.60;7/4 UDI-4 10.00","numbers":[1],"earlier":{}}`

test "what was saved before the maximum opens with none, and one is saved like any setting" {
  tab = open_tab("/")
  tab.store(:local, "plan", fourth_release_plan)
  tab.store(:local, "pools", "\{\"plans\":[{fourth_release_plan}]}")
  tab.store(:local, "ticks", fourth_release_ticks)
  tab.reload()
  expect tab.value("Maximum, µL") == ""
  tab.click("Bench sheet")
  expect tab.is_visible("1 of 9 steps done") and ticked_volumes(tab) == ["88.40 µL"]
  set_on_design(tab, "Maximum, µL", "20")
  expect tab.is_visible("1 of 9 steps done") and fills(tab) == ["1: 4 × 20.00 + 8.40"]

  for label in ["Design", "Undo"] { tab.click(label) }
  expect tab.value("Maximum, µL") == ""
  tab.click("Redo")
  expect tab.value("Maximum, µL") == "20"
  save_as(tab, "June")
  tab.reload()
  for label in ["Compare", "Open May"] { tab.click(label) }
  expect tab.value("Maximum, µL") == ""
  for label in ["Compare", "Open June"] { tab.click(label) }
  expect tab.value("Maximum, µL") == "20"
  tab.click("New pool")
  expect tab.has_text(css(".overview"), "The pool is empty.") and tab.value("Maximum, µL") == "20"
}

test "saved text whose maximum doesn't suit its minimum isn't used" {
  tab = open_tab("/")
  tab.store(:local, "plan", fourth_release_plan.replace("0.10}", `0.10,"maximum":4.99}`))
  tab.reload()
  expect tab.has_text(css(".alert"), "couldn't be read") and tab.value("Maximum, µL") == ""
}

test "saved text that pools one tag twice isn't used, and the page says so" {
  tab = open_tab("/")
  tab.click("Remove Rice")
  text = tab.stored(:local, "plan") else panic("the change was saved")
  expect tab.count(css(".alert")) == 0
  tab.store(:local, "plan", text.replace("CGCTCATT", "ATTACTCG"))
  tab.reload()
  expect tab.has_text(css(".alert"), "couldn't be read")
  expect tab.value("Tag of Tomato") == "CGCTCATT"
}
