import test_tabs { css, open_tab, role, wait }
import ./actions { add_part, choose, click_parts, lay_pipe, open_mode }

with test_tabs

test "the backwash plays by itself, can be paused, and stops at its end" {
  tab = open_tab("/")
  tab.click("Watch it")
  expect tab.texts(css(".verdict")) == ["Passes, with no faults at any step."]
  wait(12s)
  tab.click("Pause")
  wait(10s)
  expect tab.texts(css("[aria-current] .count")) == ["7"]
  expect tab.texts(css(".finding")) == ["No faults. Water is going backward through F1 to Drain."]
  expect tab.texts(css(".part:has(.mark) .tag")) == ["P1"]
  expect tab.texts(css(".part:has(.on) .tag")).join(" ") == "V1 V2 P1 V3 V8 V9 V11 V12 V14"
  expect tab.texts(css("#stage-6 small, #stage-12 small"))
    == ["Meant to be backwashing F1", "Meant to be rinsing F1"]

  tab.click("Play")
  wait(30s)
  expect tab.texts(css("[aria-current] .count")) == ["18"] and tab.is_disabled("Next step")
  tab.click("Play")
  expect tab.is_disabled("Previous step")
}

test "a procedure that ends well still fails for its middle steps" {
  tab = open_mode("Procedures")
  tab.click("Next step")
  choose(tab, "Backwash in a hurry")
  expect tab.is_disabled("Previous step")
  expect tab.texts(css(".verdict")) == ["Fails at steps 1, 4 and 6."]
  expect tab.texts(css(".failed .instruction"))
    == ["Stop P1 Duty pump", "Open V8 Backwash waste", "Start P1 Duty pump"]
  expect tab.texts(css(".failed .danger"))
    == ["Dosing without flow", "Unintended draining", "Blocked pump"]

  tab.click(css("#stage-7"))
  expect tab.count(css(".fault")) == 0
  tab.click("Previous step")
  expect tab.texts(css(".fault strong")) == ["Blocked pump."]

  tab.click("Procedure")
  expect tab.texts(css("[role=option] .badge")) == ["passes", "passes", "fails"]
}

test "each step of the hurried backwash shows its own picture and warnings" {
  set_time_limit(120s)
  tab = open_mode("Procedures")
  choose(tab, "Backwash in a hurry")
  always_open: List<Text> = ["V1", "V2", "V3", "V11", "V12", "V14"]

  // What else is drawn on, and then the alarms and warnings.
  for stage, (switched_on, alarms, warnings) in [
    ("P1 V6 V7 D1", "", ""),
    ("V6 V7 D1", "D1", "Dosing without flow"),
    ("V6 V7", "", ""),
    ("V6", "", ""),
    ("V6 V8", "", "Unintended draining"),
    ("V8", "", ""),
    ("P1 V8", "P1", "Blocked pump"),
    ("P1 V8 V9", "", ""),
  ] {
    tab.click(css("#stage-{stage}"))
    drawn_on = tab.texts(css(".part:has(.on) .tag"))
    expect drawn_on.filter(tag => not always_open.has(tag)).join(" ") == switched_on
    expect always_open.all(tag => drawn_on.has(tag))
    expect tab.texts(css(".part:has(.alarm) .tag")).join(" ") == alarms
    expect tab.texts(css("#stage-{stage} .danger")).join(" ") == warnings
    expect (tab.count(css(".pipe .water")) > 0) == (stage is 0 | 4 | 7)
  }
}

test "the backwash passes while a second filter goes on filtering" {
  set_time_limit(120s)
  tab = open_mode("Draw")
  for (kind, tag) in [("Filter", "F2"), ("Valve", "V15"), ("Valve", "V16")] {
    add_part(tab, kind, tag)
  }

  lay_pipe(tab, "T3 inlet", "V15 inlet")
  lay_pipe(tab, "V15 outlet", "F2 inlet")
  lay_pipe(tab, "F2 outlet", "V16 inlet")
  lay_pipe(tab, "V16 outlet", "T8 inlet")
  tab.click(role(:tab, "Procedures"))
  expect tab.texts(css(".verdict")) == ["Passes, with no faults at any step."]
  tab.click(css("#stage-7"))
  expect tab.texts(css(".finding"))
    == ["No faults. Water is going through F2 to Main pool, and backward through F1 to Drain."]
}

test "dirty water fails a step, and shows as a slip in Practice" {
  set_time_limit(120s)
  tab = open_mode("Practice")
  click_parts(tab, "D1 P1 V6 V7 V8 V9 P1 V7")
  expect tab.texts(css(".fault strong")) == ["Dirty water to the pool."]

  tab.click(role(:tab, "Procedures"))
  tab.click(css("#stage-4"))
  tab.click("Remove this step")
  expect tab.texts(css("#stage-6 .danger")) == ["Dirty water to the pool"]
  expect tab.count(css(".verdict.danger")) == 1
}
