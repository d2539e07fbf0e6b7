import test_tabs { BrowserTab, css, role }
import ../rules/sketch { example_with, sketch }
import ./actions {
  add_part, choose, click_parts, lay_pipe, open_mode, remove_part, store_plant, toggle_seized,
}
import ../rules/changeover { crowded }

with test_tabs

const passes = "Passes, with no faults at any step."

fn plan_for(tab: BrowserTab, tag: Str) {
  click_parts(tab, tag)
  tab.click("Plan the repair")
}

// The steps without their parts' names, as in "Open V13, Work on H1".
fn steps_shown(tab: BrowserTab) -> Text {
  tab.texts(css("li .instruction"))
    .map(line => line.words().list()[..if line.starts_with("Work") { 3 } else { 2 }].join(" "))
    .join(", ")
}

test "the heater's plan uses its bypass, and passes when it's saved and after a reload" {
  set_time_limit(120s)
  steps = "Open V13, Close V11, Close V12, Work on H1, Open V12, Open V11, Close V13"
  tab = open_mode("Isolate")
  plan_for(tab, "H1")
  expect steps_shown(tab) == steps and tab.texts(css(".lock-off")) == ["Lock off V11 and V12."]
  expect tab.texts(css(".plan .success")) == ["This plan keeps the pools running.", passes]
  tab.click("Close")
  expect tab.texts(css(".to-stop li div")) == ["D1 Chlorine", "P1 Duty pump", "P2 Standby pump"]

  for button in ["Plan the repair", "Save the plan"] { tab.click(button) }
  expect tab.texts(css(".picker")) == ["Repair H1 Heater"]
    and tab.texts(css(".verdict")) == [passes]
  tab.reload()
  tab.click(role(:tab, "Procedures"))
  choose(tab, "Repair H1 Heater")
  expect steps_shown(tab) == steps and tab.texts(css(".verdict")) == [passes]
  expect tab.texts(css("#stage-4 small")) == ["Lock off V11 and V12."]
  expect tab.texts(css("#stage-0 .instruction, .ending"))
    == ["Begin from normal running", "Ends in normal running."]
}

test "either pump is repaired while the other runs, and the waste valve has no plan" {
  set_time_limit(120s)
  tab = open_mode("Isolate")
  plan_for(tab, "P1")
  expect steps_shown(tab)
    == "Open V4, Open V5, Start P2, Stop P1, Close V2, Close V3, Work on P1, Open V3, Open V2, Start P1, Stop P2, Close V5, Close V4"
  expect tab.texts(css(".outcome, .lock-off"))
    == ["This plan keeps the pools running.", "Lock off V2, V3 and P1."]
  tab.click("Close")
  plan_for(tab, "P2")
  expect steps_shown(tab) == "Stop P2, Close V4, Close V5, Work on P2"
  expect tab.texts(css(".outcome")) == ["This plan keeps the pools running."]
  tab.click("Close")
  click_parts(tab, "V8")
  expect not tab.is_visible("Plan the repair")
}

test "the filter's plan names the pool that goes unfiltered, until a second filter is drawn" {
  set_time_limit(120s)
  tab = open_mode("Isolate")
  plan_for(tab, "F1")
  expect tab.texts(css(".outcome.warning, .verdict")) == [
    "No changeover of up to four switches keeps the pools running. Main pool goes unfiltered.",
    passes,
  ]
  store_plant(tab, example_with(["T3 V15 F2 V16 T8"]))
  expect tab.texts(css(".outcome")) == ["This plan keeps the pools running."]
  expect steps_shown(tab).starts_with("Open V15, Open V16, Close V6,")
}

test "only the spa is said to go unfiltered while its pump is repaired" {
  set_time_limit(120s)
  tab = open_mode("Isolate")
  spa = ["PoolSpa V15 P3 V16 F2 PoolSpa", "PoolSpa V17 T1", "T3 V18 F2"]
  var plant = example_with(spa, normally_on: "V15 P3 V16")
  plant.set_tag(plant.find("PoolSpa") else panic("it was drawn"), "Spa")
  store_plant(tab, plant)
  plan_for(tab, "P3")
  expect tab.texts(css(".outcome"))
    == ["No changeover of up to four switches keeps the pools running. Spa goes unfiltered."]
}

test "a plan isn't said to keep the pools running unless some other pool is normally filtered" {
  set_time_limit(120s)
  tab = open_mode("Isolate")
  plan_for(tab, "Main")
  expect steps_shown(tab)
    == "Stop D1, Stop P1, Stop P2, Close V1, Close V14, Work on Main, Open V14, Open V1, Start P1, Start D1"
  expect tab.texts(css(".plan .alert")) == [passes]

  store_plant(tab, example_with(["PoolSpa P3 PoolSpa"], normally_on: "P3"))
  expect tab.texts(css(".plan .alert")) == [passes]
  store_plant(tab, example_with(["PoolSpa P3 F2 PoolSpa"], normally_on: "P3"))
  expect tab.texts(css(".plan .alert")) == ["This plan keeps the pools running.", passes]
}

test "a plan for a plant that's normally at fault fails like any procedure" {
  set_time_limit(120s)
  tab = open_mode("Isolate")
  store_plant(tab, example_with(["D2"], normally_on: "D2"))
  plan_for(tab, "P2")
  expect tab.texts(css(".verdict.danger")) == ["Fails at the start, and at step 6."]
  expect tab.texts(css(".plan-steps .danger")) == ["Dosing without flow"]
  expect tab.texts(css(".outcome"))
    == ["No changeover of up to four switches keeps the pools running."]
}

test "a saved plan fails at its work step once a pipe gets round its valves, until that's undone" {
  set_time_limit(120s)
  tab = open_mode("Isolate")
  plan_for(tab, "H1")
  tab.click("Save the plan")
  tab.click(role(:tab, "Draw"))
  lay_pipe(tab, "T8 inlet", "H1 inlet")
  tab.click(role(:tab, "Procedures"))
  expect tab.texts(css(".verdict")) == ["Fails at step 4."] and tab.count(css(".lock-off")) == 0
  tab.click(css("#stage-4"))
  expect tab.texts(css(".finding"))
    == ["Not isolated. H1 is open to Main pool through V13 and V14."]
  expect tab.count(css(".danger-path")) == 6
  tab.click(role(:tab, "Practice"))
  expect tab.count(css(".score")) == 0

  tab.click("Undo")
  expect tab.texts(css(".score dd")) == ["0 of 7", "0", "0"]
  tab.click(role(:tab, "Procedures"))
  expect tab.texts(css(".verdict")) == [passes]
}

test "on a full sheet, a search that gives up says so, and not that there's no way" {
  set_time_limit(120s)
  tab = open_mode("Isolate")
  store_plant(tab, crowded(:spa_and_bypasses))
  plan_for(tab, "P3")
  expect tab.texts(css(".outcome, .verdict")) == [
    "The search for a changeover gave up, so this plan has none. There may still be one that keeps the pools running. PoolSpa goes unfiltered.",
    passes,
  ]
}

test "a seized valve's own plan passes, and leaves it seized and open" {
  set_time_limit(120s)
  tab = open_mode("Isolate")
  toggle_seized(tab, "V2", then: "Isolate")
  plan_for(tab, "V2")
  expect steps_shown(tab)
    == "Stop D1, Stop P1, Stop P2, Close V1, Close V3, Close V4, Work on V2, Open V3, Open V1, Start P1, Start D1"
  tab.click("Save the plan")
  expect tab.texts(css(".verdict")) == [passes]
  tab.click(css("#stage-11"))
  expect tab.texts(css(".part:has(.seized):has(.on) .tag")) == ["V2"]
}

test "the heater's plan stops the plant if its bypass is seized, until another is drawn" {
  set_time_limit(120s)
  tab = open_mode("Isolate")
  toggle_seized(tab, "V13", then: "Isolate")
  plan_for(tab, "H1")
  expect steps_shown(tab)
    == "Stop D1, Stop P1, Stop P2, Close V11, Close V12, Work on H1, Open V12, Open V11, Start P1, Start D1"
  expect tab.texts(css(".outcome, .verdict")) == [
    "No changeover of up to four switches keeps the pools running. Main pool goes unfiltered.",
    passes,
  ]

  tab.click("Close")
  tab.click(role(:tab, "Draw"))
  add_part(tab, "Valve", "V15")
  tab.click("Normally open")
  lay_pipe(tab, "T8 inlet", "V15 inlet")
  lay_pipe(tab, "V15 outlet", "T9 inlet")
  tab.click(role(:tab, "Isolate"))
  plan_for(tab, "H1")
  expect steps_shown(tab)
    == "Open V15, Close V11, Close V12, Work on H1, Open V12, Open V11, Close V15"
  expect tab.texts(css(".outcome, .verdict")) == ["This plan keeps the pools running.", passes]
}

test "a valve that's seized shut is locked off with the rest" {
  set_time_limit(120s)
  tab = open_mode("Isolate")
  toggle_seized(tab, "V9", then: "Isolate")
  plan_for(tab, "F1")
  expect tab.texts(css(".verdict, .lock-off")) == [passes, "Lock off V6, V7, V8, V9 and V10."]
}

test "a water feature's pump can't stand in for the duty pump" {
  set_time_limit(120s)
  tab = open_mode("Draw")
  store_plant(tab, example_with(["P3"], normally_on: "P3"))
  lay_pipe(tab, "Main pool inlet", "P3 inlet")
  lay_pipe(tab, "P3 outlet", "Main pool outlet")
  tab.click(role(:tab, "Isolate"))
  plan_for(tab, "P1")
  expect steps_shown(tab)
    == "Open V4, Open V5, Start P2, Stop P1, Close V2, Close V3, Work on P1, Open V3, Open V2, Start P1, Stop P2, Close V5, Close V4"
  expect tab.texts(css(".plan .alert")) == ["This plan keeps the pools running.", passes]
}

test "one of a pool's two filter circuits can be stopped and repaired while the other runs" {
  set_time_limit(120s)
  circuits = ["Pool V1 P1 V2 F1 D1 Pool", "Pool V3 P2 V4 F2 D2 Pool"]
  tab = open_mode("Operate")
  store_plant(tab, sketch(circuits, normally_on: "V1 P1 V2 D1 V3 P2 V4 D2"))
  click_parts(tab, "D2 P2")
  expect tab.texts(css(".finding")) == ["No faults. Water is going through F1 to Pool."]
  expect tab.count(css(".water")) == 6

  tab.click(role(:tab, "Isolate"))
  plan_for(tab, "P2")
  expect steps_shown(tab)
    == "Stop D2, Stop P2, Close V3, Close V4, Work on P2, Open V4, Open V3, Start P2, Start D2"
  expect tab.texts(css(".plan .alert")) == ["This plan keeps the pools running.", passes]
}

test "the step for a valve that's seized shut says so in the plan, once it's saved, and in print" {
  set_time_limit(120s)
  tab = open_mode("Isolate")
  toggle_seized(tab, "V9", then: "Isolate")
  plan_for(tab, "F1")
  expect_v9_to_be_called_seized(tab)
  tab.click("Save the plan")
  expect tab.texts(css(".picker")) == ["Repair F1 Sand filter"]
  expect_v9_to_be_called_seized(tab)
}

fn expect_v9_to_be_called_seized(tab: BrowserTab) {
  for is_printing in [true, false] {
    tab.set_printing(is_printing)
    expect tab.texts(css("li .instruction"))[5..8] == [
      "Close V8 Backwash waste",
      "Close V9 Backwash inlet (already seized shut)",
      "Close V10 Rinse",
    ]
  }
}

test "a part with no pipes has no list to save, and a plan of one step that fails once it's gone" {
  set_time_limit(120s)
  tab = open_mode("Draw")
  add_part(tab, "Heater", "H2")
  tab.click(role(:tab, "Isolate"))
  click_parts(tab, "H2")
  expect tab.texts(css(".finding"))
    == ["Nothing to close. No drawn path joins it to a pool or a drain."]
  expect not tab.is_visible("Save as a procedure")

  tab.click("Plan the repair")
  expect tab.texts(css(".plan-steps li > *")) == ["Work on H2", "There's nothing to lock off."]
  expect tab.texts(css(".plan .alert")) == ["This plan keeps the pools running.", passes]
  tab.click("Save the plan")
  remove_part(tab, "H2", then: "Procedures")
  expect tab.texts(css(".verdict")) == ["Fails at step 1."]
  expect tab.texts(css("#stage-1 .words > *")) == ["Work on a removed part", "Missing part"]
}
