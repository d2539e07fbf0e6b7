import test_tabs { BrowserTab, css, role }
import ../rules/example { example_room }
import ../rules/sketch { scripted }
import ./actions { choose, click_parts, open_mode, part, store_plant, toggle_seized }

with test_tabs

test "a trainee does the whole backwash from memory" {
  set_time_limit(120s)
  tab = open_mode("Practice")
  click_parts(tab, "D1 P1 V7 V6 V8 V9 P1 P1 V9 V8 V10 V6 P1 P1 V10 V7 P1 D1 V1")
  expect tab.texts(css(".score dd")) == ["18 of 18", "0", "0"]
  expect tab.is_visible("A clean run, with no slips and no hints.")
}

test "a slip shows its harm, is counted once, and is taken back" {
  tab = open_mode("Practice")
  click_parts(tab, "P1")
  expect tab.texts(css(".fault strong")) == ["Dosing without flow."]
  click_parts(tab, "P1")
  expect tab.count(css(".fault")) == 0
  click_parts(tab, "V13")
  expect tab.texts(css(".finding strong")) == ["Not that one."]

  tab.click("Hint")
  expect tab.texts(css(".prompt")) == ["Stop D1 Chlorine."]
  expect tab.texts(css(".part:has(.mark) .tag")) == ["D1"]
  expect tab.attribute(part("V13"), "aria-pressed") == "false"
  click_parts(tab, "D1")
  expect tab.texts(css(".score dd")) == ["1 of 18", "2", "1"]
  tab.click("Start over")
  expect tab.texts(css(".score dd")) == ["0 of 18", "0", "0"]
}

test "a run with a slip is finished, but isn't clean" {
  set_time_limit(120s)
  tab = open_mode("Practice")
  choose(tab, "Change to the standby pump")
  click_parts(tab, "P2")
  expect tab.texts(css(".finding, .prompt")) == [
    "Blocked pump. P2 is running, and no water can reach it.",
    "“Start P2 Standby pump” isn't next. The diagram shows what it would do.",
  ]

  click_parts(tab, "V5 V4 P2 P1 V2 V3")
  expect tab.texts(css(".score dd")) == ["6 of 6", "1", "0"]
  expect tab.texts(css(".prompt")) == ["Finished. Now try for a run with no slips or hints."]
}

test "a drill outlasts a look at the steps, and a failing procedure can't be practiced" {
  tab = open_mode("Practice")
  click_parts(tab, "D1 P1")
  tab.click(role(:tab, "Procedures"))
  tab.click(role(:tab, "Practice"))
  expect tab.texts(css(".done span")) == ["Stop P1 Duty pump", "Stop D1 Chlorine"]
  choose(tab, "Backwash in a hurry")
  click_parts(tab, "P1")
  expect tab.count(css(".score")) == 0 and tab.attribute(part("P1"), "aria-pressed") == "true"
}

test "a drill starts over when the drawing changes" {
  set_time_limit(120s)
  tab = open_mode("Practice")
  click_parts(tab, "D1")
  tab.click(role(:tab, "Draw"))
  tab.press_in(part("V13"), "left")
  tab.click(role(:tab, "Practice"))
  expect tab.texts(css(".score dd")) == ["0 of 18", "0", "0"]
}

fn practice(clicks: Str) -> BrowserTab {
  tab = open_mode("Practice")
  expect tab.count(css(".score")) == 1 and not tab.is_visible("Do the work")
  plant = example_room().plant
  store_plant(tab, plant, procedures: [scripted(plant, clicks)])
  tab
}

test "doing the work early is a slip, and so is going on without it" {
  set_time_limit(120s)
  tab = practice("V13 V11 V12 *H1 V12 V11 V13")
  click_parts(tab, "V13 V12")
  tab.click("Do the work")
  expect tab.texts(css(".score dd")) == ["2 of 7", "1", "0"]
  expect tab.texts(css(".finding"))
    == ["Not isolated. H1 is open to Main pool through V11, V13 and V14."]
  expect tab.count(css(".danger-path")) == 7

  click_parts(tab, "V11 V12")
  expect tab.texts(css(".score dd")) == ["3 of 7", "2", "0"]
  tab.click("Do the work")
  expect tab.texts(css(".done span"))[0] == "Work on H1 Heater"
  expect tab.attribute(part("V12"), "aria-pressed") == "false"
  click_parts(tab, "V11 V12 V13")
  expect tab.texts(css(".score dd")) == ["7 of 7", "2", "0"] and tab.is_disabled("Do the work")
}

test "work that's out of turn is a slip even if it's safe, and a hint names the work" {
  set_time_limit(120s)
  tab = practice("V13 *P2 V4 V4")
  tab.click("Do the work")
  expect tab.texts(css(".finding strong")) == ["Not that one."]
  click_parts(tab, "V13")
  tab.click("Hint")
  expect tab.texts(css(".prompt")) == ["Work on P2 Standby pump."]
  tab.click("Do the work")
  click_parts(tab, "V4")
  tab.click("Do the work")
  expect tab.texts(css(".finding strong")) == ["Not isolated."]
  expect tab.texts(css(".score dd")) == ["3 of 4", "2", "1"]
}

test "each click on a seized valve is a slip that says so, and the valve stays put" {
  set_time_limit(120s)
  tab = open_mode("Practice")
  toggle_seized(tab, "V2", then: "Practice")
  click_parts(tab, "D1 V2")
  expect tab.texts(css(".finding, .prompt"))
    == ["Seized valve. V2 is seized open. Don't force it.", "V2 is seized open. Don't force it."]
  expect tab.texts(css(".score dd")) == ["1 of 18", "1", "0"]
  expect tab.attribute(part("V2"), "aria-pressed") == "true"
  click_parts(tab, "V2 P1")
  expect tab.texts(css(".score dd")) == ["2 of 18", "2", "0"] and tab.count(css(".fault")) == 0
}
