import test_tabs { css }
import ./actions { choose, click_parts, open_mode, start_recording }

with test_tabs

test "draining fails until the supervisor says that it's meant, which excuses no other route" {
  set_time_limit(120s)
  tab = open_mode("Procedures")
  start_recording(tab, "Wash")
  click_parts(tab, "D1 P1 V6 V7 V8 V9 P1")
  expect tab.texts(css(".verdict")) == ["Fails at steps 6 and 7."]
  tab.click("Previous step")
  tab.click("It's meant: backwashing F1")
  expect tab.texts(css(".verdict")) == ["Passes, with no faults at any step."]
  expect tab.has_text(css(".ending"), "The pool is still draining.")

  tab.click("Don't allow draining at this step")
  tab.click("Next step")
  click_parts(tab, "V6")
  expect tab.texts(css(".verdict")) == ["Fails at steps 6 and 8."]
}

test "moving and removing steps mends a procedure" {
  set_time_limit(120s)
  tab = open_mode("Procedures")
  choose(tab, "Backwash in a hurry")
  for first_of_pair in [1, 4] {
    tab.focus(css(".steps li:has(#stage-{first_of_pair}) button:not(.stage)"))
    for key in ["space", "down", "space"] { tab.press(key) }
  }

  expect tab.texts(css(".verdict")) == ["Fails at step 6."]
  tab.click(css("#stage-6"))
  tab.click("Remove this step")
  expect tab.texts(css(".verdict")) == ["Passes, with no faults at any step."]
  expect tab.texts(css("[aria-current] .instruction")) == ["Open V8 Backwash waste"]
}

test "a note stays with its own step, and is undone in one go" {
  set_time_limit(120s)
  tab = open_mode("Procedures")
  tab.click(css("#stage-2"))
  tab.type("Note", "Wait ")
  expect tab.value("Note") == "Wait "
  tab.type("Note", "Wait for it to stop.")
  tab.click("Next step")
  expect tab.value("Note") == "" and tab.texts(css("#stage-2 small")) == ["Wait for it to stop."]
  tab.click("Undo")
  expect tab.count(css("#stage-2 small")) == 0 and tab.is_disabled("Undo")
  tab.click("Redo")
  expect tab.texts(css("#stage-2 small")) == ["Wait for it to stop."]
}

test "a note that's typed over on a later visit comes back with Undo" {
  set_time_limit(120s)
  tab = open_mode("Procedures")
  tab.click(css("#stage-2"))
  tab.type("Note", "Wait for it to stop.")
  for button in ["Next step", "Previous step"] { tab.click(button) }
  tab.type("Note", "x")
  tab.click("Undo")
  expect tab.texts(css("#stage-2 small")) == ["Wait for it to stop."]
}
