import test_tabs { BrowserTab, css, open_tab, role }
import ./actions {
  choose, click_parts, open_mode, part, record_work, start_recording, toggle_seized,
}

with test_tabs

// README.md gives these clicks and words, so change them together.
test "a newcomer records a backwash, from a first visit" {
  set_time_limit(120s)
  tab = open_mode("Procedures")
  start_recording(tab, "My backwash")
  expect tab.texts(css(".verdict")) == ["There are no steps yet."]
  click_parts(tab, "D1 P1 V6 V7 V8")
  expect tab.texts(css(".finding")) == ["No faults. No water is moving."]
  click_parts(tab, "V9")
  expect tab.texts(css(".finding, .verdict")) == [
    "Unintended draining. Main pool is open to Drain through V1, V2, V3, V9 and V8.",
    "Fails at step 6.",
  ]

  tab.click("It's meant: backwashing F1")
  expect tab.texts(css(".verdict")) == ["Unfinished. So far it ends with Main pool still draining."]
  click_parts(tab, "P1")
  expect tab.texts(css(".finding")) == ["No faults. Water is going backward through F1 to Drain."]
  click_parts(tab, "P1 V9 V8 V10 V6")
  tab.click("It's meant: rinsing F1")
  click_parts(tab, "P1")
  expect tab.texts(css(".finding")) == ["No faults. Water is going through F1 to Drain."]

  click_parts(tab, "P1 V10 V7 P1 D1")
  tab.click("Finish")
  expect tab.texts(css(".verdict, .ending"))
    == ["Passes, with no faults at any step.", "Ends in normal running."]
}

test "each click is recorded and checked at once, and is there after a reload" {
  set_time_limit(120s)
  tab = open_mode("Procedures")
  start_recording(tab, "Shut down")
  expect tab.texts(css(".verdict")) == ["There are no steps yet."]
  click_parts(tab, "D1 V1")
  expect tab.texts(css(".fault strong")) == ["Blocked pump."]
  tab.click("Undo")
  click_parts(tab, "P1 V1")

  tab.reload()
  tab.click(role(:tab, "Procedures"))
  choose(tab, "Shut down")
  expect tab.texts(css(".instruction")) == [
    "Begin from normal running",
    "Stop D1 Chlorine",
    "Stop P1 Duty pump",
    "Close V1 Pool suction",
  ]
  expect tab.texts(css(".verdict")) == ["Passes, with no faults at any step."]
  expect tab.texts(css(".ending")) == ["Ends with V1 closed, P1 stopped and D1 stopped."]
}

test "a click changes nothing unless it's recording, which stops on leaving" {
  set_time_limit(120s)
  tab = open_mode("Procedures")
  tab.click("Record")
  tab.click(role(:tab, "Operate"))
  tab.click(role(:tab, "Procedures"))
  click_parts(tab, "V13")
  tab.click("Record")
  choose(tab, "Backwash in a hurry")
  choose(tab, "Backwash the filter")
  click_parts(tab, "V13")
  expect tab.count(css(".stage")) == 19 and tab.is_disabled("Undo")
}

test "a procedure can begin from a lineup that was set in Operate" {
  set_time_limit(120s)
  tab = open_tab("/")
  click_parts(tab, "P1")
  tab.click(role(:tab, "Procedures"))
  tab.click("New procedure")
  expect tab.is_disabled("Start recording")
  tab.type("Name", "Restart")
  tab.click("Begin as I left it in Operate, with P1 stopped")
  tab.click("Start recording")
  click_parts(tab, "P1")
  expect tab.texts(css(".instruction")) == ["Begin with P1 stopped", "Start P1 Duty pump"]
  expect tab.texts(css(".verdict")) == ["Fails at the start."]
}

test "procedures are copied, renamed and deleted, down to none" {
  set_time_limit(120s)
  tab = open_mode("Procedures")
  for item in ["Duplicate", "Rename…"] {
    tab.click("More for this procedure")
    tab.click(item)
  }

  expect tab.value("Name") == "Backwash the filter (copy)"
  tab.type("Name", " Sunday backwash ")
  tab.click("Rename")
  expect tab.texts(css(".picker")) == ["Sunday backwash"]
  for _ in 0..4 {
    tab.click("More for this procedure")
    tab.click("Delete")
  }

  expect tab.is_visible("There are no procedures yet. Press + to record one.")
  tab.click("Undo")
  expect tab.texts(css(".picker")) == ["Backwash in a hurry"]
}

test "Undo can't erase what a second tab has recorded" {
  set_time_limit(120s)
  (first, second) = (open_mode("Procedures"), open_mode("Procedures"))
  start_recording(first, "Shared")
  choose(second, "Shared")
  second.click("Record")
  click_parts(first, "V4")
  click_parts(second, "V13")
  expect first.texts(css(".instruction"))[1..] == ["Open V4 Standby in", "Open V13 Heater bypass"]
  expect first.is_disabled("Undo")
}

test "after Undo, the next click takes the place of the step that was undone" {
  set_time_limit(120s)
  tab = open_mode("Procedures")
  choose(tab, "Change to the standby pump")
  tab.click("Next step")
  tab.click("Record")
  click_parts(tab, "V1")
  tab.click("Undo")
  click_parts(tab, "V13")
  expect tab.texts(css(".instruction"))[1..4]
    == ["Open V4 Standby in", "Open V13 Heater bypass", "Open V5 Standby out"]
}

test "a rename doesn't land on another procedure when a second tab deletes its own" {
  set_time_limit(120s)
  (first, second) = (open_mode("Procedures"), open_mode("Procedures"))
  for (tab, item) in [(first, "Rename…"), (second, "Delete")] {
    tab.click("More for this procedure")
    tab.click(item)
    expect first.count(role(:dialog)) == if item == "Delete" { 0 } else { 1 }
  }

  expect first.texts(css(".picker")) == ["Change to the standby pump"]
}

fn last_badge(tab: BrowserTab) -> Text? {
  tab.click("Procedure")
  badge = tab.texts(css("[role=option] .badge")).last()
  tab.press("escape")
  badge
}

test "a recording that leaves the pool draining is unfinished, and then fails until it's mended" {
  set_time_limit(120s)
  tab = open_mode("Procedures")
  start_recording(tab, "Wash")
  click_parts(tab, "D1 P1 V6 V7 V8 V9")
  expect tab.texts(css(".verdict.danger")) == ["Fails at step 6."]
  tab.click("It's meant: backwashing F1")
  click_parts(tab, "P1")
  expect tab.texts(css(".verdict")) == ["Unfinished. So far it ends with Main pool still draining."]
  expect tab.count(css(".verdict.danger, .verdict.success")) == 0
  expect last_badge(tab) == "unfinished"

  tab.click("Finish")
  expect tab.texts(css(".verdict.danger"))
    == ["Fails, because it ends with Main pool still draining."]
  expect tab.count(css(".stage")) == 8 and tab.count(css(".failed")) == 0
  expect last_badge(tab) == "fails"
  tab.click(role(:tab, "Practice"))
  expect tab.count(css(".score")) == 0

  tab.click(role(:tab, "Procedures"))
  tab.click("Record")
  click_parts(tab, "P1 V9")
  expect tab.texts(css(".verdict.success")) == ["Passes, with no faults at any step."]
  tab.click(role(:tab, "Practice"))
  expect tab.count(css(".score")) == 1
}

test "cleaning the strainer fails with the pool suction open, and says what to lock off once it's shut" {
  set_time_limit(120s)
  tab = open_mode("Procedures")
  start_recording(tab, "Clean the strainer")
  click_parts(tab, "D1 P1 V2")
  record_work(tab, "S1")
  expect tab.texts(css(".finding")) == ["Not isolated. S1 is open to Main pool through V1."]
  expect tab.count(css(".danger-path")) == 2
  click_parts(tab, "V2 P1 D1")
  expect tab.texts(css(".verdict")) == ["Fails at step 4."]
  expect tab.texts(css("#stage-4 .instruction, #stage-4 small"))
    == ["Work on S1 Strainer", "Not isolated"]

  for stage in [3, 5] {
    tab.click(css("#stage-{stage}"))
    click_parts(tab, "V1")
  }

  expect tab.texts(css(".verdict")) == ["Passes, with no faults at any step."]
  expect tab.texts(css("#stage-5 small")) == ["Lock off V1, V2 and V4."]
  tab.set_printing(true)
  expect tab.is_visible("Lock off V1, V2 and V4.") and not tab.is_visible("Add a work step")
}

test "a pump that's shut in is locked off too, and a work step that's moved is checked where it lands" {
  set_time_limit(120s)
  tab = open_mode("Procedures")
  start_recording(tab, "Clean the strainer")
  click_parts(tab, "D1 P1 V3 V1")
  record_work(tab, "S1")
  tab.type("Note", "Rinse the basket.")
  click_parts(tab, "V1 V3 P1 D1")
  expect tab.texts(css(".verdict")) == ["Passes, with no faults at any step."]
  expect tab.texts(css("#stage-5 small")) == ["Lock off V1, V3, V4 and P1.", "Rinse the basket."]

  tab.focus(css(".steps li:has(#stage-5) button:not(.stage)"))
  for key in ["space", "down", "down", "down", "down", "space"] { tab.press(key) }
  expect tab.texts(css(".verdict")) == ["Fails at step 9."] and tab.count(css(".lock-off")) == 0
  tab.click("Remove this step")
  expect tab.texts(css(".verdict")) == ["Passes, with no faults at any step."]
}

test "working on a pump that's still running names it" {
  set_time_limit(120s)
  tab = open_mode("Procedures")
  start_recording(tab, "Mend the pump")
  click_parts(tab, "V4 V5 P2 V2 V3")
  record_work(tab, "P1")
  expect tab.texts(css(".verdict")) == ["Fails at steps 4, 5 and 6."]
  expect tab.texts(css(".failed .danger"))
    == ["Blocked pump", "Blocked pump", "Blocked pump", "Not isolated"]
  expect tab.texts(css(".finding"))[1] == "Not isolated. P1 is still running."
  expect tab.texts(css(".part:has(.alarm) .tag")) == ["P1"] and tab.count(css(".danger-path")) == 0
}

test "a pump and a doser that are shut in and running are both named, and outlined" {
  set_time_limit(120s)
  tab = open_mode("Procedures")
  start_recording(tab, "Mend the filter")
  click_parts(tab, "V14 V1")
  record_work(tab, "F1")
  expect tab.texts(css(".verdict")) == ["Fails at steps 1, 2 and 3."]
  expect tab.texts(css("#stage-3 .danger"))
    == ["Blocked pump", "Dosing without flow", "Not isolated"]
  expect tab.texts(css(".finding"))[2] == "Not isolated. P1 and D1 are still running."
  expect tab.texts(css(".part:has(.alarm) .tag")) == ["P1", "D1"]
  expect tab.count(css(".danger-path")) == 0
}

test "a valve doesn't isolate itself" {
  set_time_limit(120s)
  (closed, verdict) =
    each(("V2", "Fails at step 5."), ("V3", "Passes, with no faults at any step."))
  tab = open_mode("Procedures")
  start_recording(tab, "Mend the valve")
  click_parts(tab, "D1 P1 V1 {closed}")
  record_work(tab, "V2")
  expect tab.texts(css(".verdict")) == [verdict]
  expect tab.texts(css(".failed .danger")).join("")
    == if closed == "V2" { "Not isolated" } else { "" }
}

test "a work step that's been asked for is forgotten when recording stops" {
  set_time_limit(120s)
  tab = open_mode("Procedures")
  start_recording(tab, "Test")
  tab.click("Add a work step")
  expect tab.count(part("S1")) == 1
  for button in [role(:tab, "Operate"), role(:tab, "Procedures"), role(:button, "Record")] {
    tab.click(button)
  }

  expect tab.count(part("S1")) == 0
  click_parts(tab, "V13")
  expect tab.texts(css(".instruction"))[1..] == ["Open V13 Heater bypass"]
}

test "a click on a seized valve records no switch, but it can be worked on, and stays seized" {
  set_time_limit(120s)
  tab = open_tab("/")
  toggle_seized(tab, "V2", then: "Procedures")
  start_recording(tab, "Replace V2")
  click_parts(tab, "D1 P1 V1 V3")
  tab.click("Previous step")
  click_parts(tab, "V2")
  expect tab.is_visible("V2 is seized open. Don't force it.")
  expect tab.count(css(".stage")) == 5 and tab.texts(css("[aria-current] .count")) == ["3"]

  tab.click("Next step")
  record_work(tab, "V2")
  expect tab.texts(css("#stage-5 .words > *"))
    == ["Work on V2 Duty in", "Lock off V1, V3, V4 and P1."]
  expect tab.texts(css(".verdict")) == ["Passes, with no faults at any step."]
  expect tab.texts(css(".part:has(.seized):has(.on) .tag")) == ["V2"]
}

test "a procedure fails at its start once a valve that it begins with open has seized shut" {
  set_time_limit(120s)
  tab = open_tab("/")
  click_parts(tab, "V13")
  tab.click(role(:tab, "Procedures"))
  tab.click("New procedure")
  tab.type("Name", "Bypassed")
  tab.click("Begin as I left it in Operate, with V13 open")
  tab.click("Start recording")
  click_parts(tab, "D1")
  expect tab.texts(css(".verdict")) == ["Passes, with no faults at any step."]

  toggle_seized(tab, "V13", then: "Procedures")
  expect tab.texts(css(".verdict")) == ["Fails at the start."]
  expect tab.texts(css("#stage-0 .words > *")) == ["Begin with V13 open", "Seized valve"]
  for stage in [0, 1] {
    tab.click(css("#stage-{stage}"))
    expect tab.attribute(part("V13"), "aria-pressed") == "false"
  }
}
