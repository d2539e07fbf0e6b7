import test_tabs { css, open_tab, role, wait }
import ./actions { add_part, choose, click_parts, lay_pipe, open_mode, part, toggle_seized }

with test_tabs

test "the backwash plays by itself, can be paused, and stops at its end" {
  tab = open_tab("/")
  tab.click("Watch it")
  expect tab.texts(css(".verdict")) == ["Passes, with no faults at any step."]
  wait(12s)
  tab.click("Pause")
  wait(10s)
  expect tab.texts(css("[aria-current] .count")) == ["7"]
  expect tab.texts(css(".finding")) == ["No faults. Water is going backward through F1 to Drain."]
  expect tab.texts(css(".part:has(.mark) .tag")) == ["P1"]
  expect tab.texts(css(".part:has(.on) .tag")).join(" ") == "V1 V2 P1 V3 V8 V9 V11 V12 V14"
  expect tab.texts(css("#stage-6 small, #stage-12 small"))
    == ["Meant to be backwashing F1", "Meant to be rinsing F1"]

  tab.click("Play")
  wait(30s)
  expect tab.texts(css("[aria-current] .count")) == ["18"] and tab.is_disabled("Next step")
  tab.click("Play")
  expect tab.is_disabled("Previous step")
}

test "a procedure that ends well still fails for its middle steps" {
  tab = open_mode("Procedures")
  tab.click("Next step")
  choose(tab, "Backwash in a hurry")
  expect tab.is_disabled("Previous step")
  expect tab.texts(css(".verdict")) == ["Fails at steps 1, 4 and 6."]
  expect tab.texts(css(".failed .instruction"))
    == ["Stop P1 Duty pump", "Open V8 Backwash waste", "Start P1 Duty pump"]
  expect tab.texts(css(".failed .danger"))
    == ["Dosing without flow", "Unintended draining", "Blocked pump"]

  tab.click(css("#stage-7"))
  expect tab.count(css(".fault")) == 0
  tab.click("Previous step")
  expect tab.texts(css(".fault strong")) == ["Blocked pump."]

  tab.click("Procedure")
  expect tab.texts(css("[role=option] .badge")) == ["passes", "passes", "fails"]
}

test "each step of the hurried backwash shows its own picture and warnings" {
  set_time_limit(120s)
  tab = open_mode("Procedures")
  choose(tab, "Backwash in a hurry")
  always_open: List<Text> = ["V1", "V2", "V3", "V11", "V12", "V14"]

  // What else is drawn on, and then the alarms and warnings.
  for stage, (switched_on, alarms, warnings) in [
    ("P1 V6 V7 D1", "", ""),
    ("V6 V7 D1", "D1", "Dosing without flow"),
    ("V6 V7", "", ""),
    ("V6", "", ""),
    ("V6 V8", "", "Unintended draining"),
    ("V8", "", ""),
    ("P1 V8", "P1", "Blocked pump"),
    ("P1 V8 V9", "", ""),
  ] {
    tab.click(css("#stage-{stage}"))
    drawn_on = tab.texts(css(".part:has(.on) .tag"))
    expect drawn_on.filter(tag => not always_open.has(tag)).join(" ") == switched_on
    expect always_open.all(tag => drawn_on.has(tag))
    expect tab.texts(css(".part:has(.alarm) .tag")).join(" ") == alarms
    expect tab.texts(css("#stage-{stage} .danger")).join(" ") == warnings
    expect (tab.count(css(".pipe .water")) > 0) == (stage is 0 | 4 | 7)
  }
}

test "the backwash passes while a second filter goes on filtering" {
  set_time_limit(120s)
  tab = open_mode("Draw")
  for (kind, tag) in [("Filter", "F2"), ("Valve", "V15"), ("Valve", "V16")] {
    add_part(tab, kind, tag)
  }

  lay_pipe(tab, "T3 inlet", "V15 inlet")
  lay_pipe(tab, "V15 outlet", "F2 inlet")
  lay_pipe(tab, "F2 outlet", "V16 inlet")
  lay_pipe(tab, "V16 outlet", "T8 inlet")
  tab.click(role(:tab, "Procedures"))
  expect tab.texts(css(".verdict")) == ["Passes, with no faults at any step."]
  tab.click(css("#stage-7"))
  expect tab.texts(css(".finding"))
    == ["No faults. Water is going through F2 to Main pool, and backward through F1 to Drain."]
}

test "dirty water fails a step, and shows as a slip in Practice" {
  set_time_limit(120s)
  tab = open_mode("Practice")
  click_parts(tab, "D1 P1 V6 V7 V8 V9 P1 V7")
  expect tab.texts(css(".fault strong")) == ["Dirty water to the pool."]

  tab.click(role(:tab, "Procedures"))
  tab.click(css("#stage-4"))
  tab.click("Remove this step")
  expect tab.texts(css("#stage-6 .danger")) == ["Dirty water to the pool"]
  expect tab.count(css(".verdict.danger")) == 1
}

test "the backwash fails where it would open a seized valve, and passes again once that's freed" {
  set_time_limit(120s)
  tab = open_mode("Procedures")
  steps = tab.texts(css("li .instruction"))
  toggle_seized(tab, "V9", then: "Procedures")
  expect tab.texts(css(".verdict")) == ["Fails at steps 6 and 7."]
  expect tab.texts(css("#stage-6 small")) == ["Meant to be backwashing F1", "Seized valve"]
  expect tab.texts(css(".failed .count")) == ["6", "7"]
  tab.click(css("#stage-6"))
  expect tab.texts(css(".finding")) == ["Seized valve. V9 is seized shut. Don't force it."]
  expect tab.texts(css(".part:has(.alarm):not(:has(.on)) .tag")) == ["V9"]
  tab.click(css("#stage-7"))
  expect tab.texts(css(".finding"))
    == ["Blocked pump. P1 is running, and its water has nowhere to go."]
  tab.click(role(:tab, "Practice"))
  expect tab.count(css(".score")) == 0

  toggle_seized(tab, "V9", then: "Procedures")
  expect tab.texts(css(".verdict")) == ["Passes, with no faults at any step."]
  expect tab.texts(css("li .instruction")) == steps and steps.size == 18
}

test "a valve that's seized open fails only the step that would close it, and is still shown open" {
  set_time_limit(120s)
  tab = open_tab("/")
  toggle_seized(tab, "V2", then: "Procedures")
  expect tab.texts(css(".verdict")) == ["Passes, with no faults at any step."]
  choose(tab, "Change to the standby pump")
  expect tab.texts(css(".verdict")) == ["Fails at step 6."]
  tab.click(css("#stage-6"))
  expect tab.texts(css(".finding")) == ["Seized valve. V2 is seized open. Don't force it."]
  expect tab.attribute(part("V2"), "aria-pressed") == "true"
}
