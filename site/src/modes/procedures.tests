import test_tabs { css, open_tab, wait }
import ./actions { choose, open_mode }

with test_tabs

test "the backwash plays by itself, can be paused, and stops at its end" {
  tab = open_tab("/")
  tab.click("Watch it")
  expect tab.texts(css(".verdict")) == ["Passes, with no faults at any step."]
  wait(12s)
  tab.click("Pause")
  wait(10s)
  expect tab.texts(css("[aria-current] .count")) == ["7"]
  expect tab.texts(css(".finding")) == ["No faults. Water is going backward through F1 to Drain."]
  expect tab.texts(css(".part:has(.mark) .tag")) == ["P1"]
  expect tab.texts(css(".part:has(.on) .tag")).join(" ") == "V1 V2 P1 V3 V8 V9 V11 V12 V14"
  expect tab.texts(css("#stage-6 small, #stage-12 small"))
    == ["Meant to be backwashing F1", "Meant to be rinsing F1"]

  tab.click("Play")
  wait(30s)
  expect tab.texts(css("[aria-current] .count")) == ["18"] and tab.is_disabled("Next step")
  tab.click("Play")
  expect tab.is_disabled("Previous step")
}

test "a procedure that ends well still fails for its middle steps" {
  tab = open_mode("Procedures")
  tab.click("Next step")
  choose(tab, "Backwash in a hurry")
  expect tab.is_disabled("Previous step")
  expect tab.texts(css(".verdict")) == ["Fails at steps 1, 4 and 6."]
  expect tab.texts(css(".failed .instruction"))
    == ["Stop P1 Duty pump", "Open V8 Backwash waste", "Start P1 Duty pump"]
  expect tab.texts(css(".failed .danger"))
    == ["Dosing without flow", "Unintended draining", "Blocked pump"]

  tab.click(css("#stage-7"))
  expect tab.count(css(".fault")) == 0
  tab.click("Previous step")
  expect tab.texts(css(".fault strong")) == ["Blocked pump."]

  tab.click("Procedure")
  expect tab.texts(css("[role=option] .badge")) == ["passes", "passes", "fails"]
}
