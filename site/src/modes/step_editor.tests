import json
import test_tabs { BrowserTab, css, role }
import ../rules/room { SavedRoom }
import ../rules/sketch { example_with }
import ./actions {
  add_pool, choose, click_parts, open_mode, start_recording, store_plant, store_text, stored,
}

with test_tabs

test "draining fails until the supervisor says that it's meant, which excuses no other route" {
  set_time_limit(120s)
  tab = open_mode("Procedures")
  start_recording(tab, "Wash")
  click_parts(tab, "D1 P1 V6 V7 V8 V9 P1")
  expect tab.texts(css(".verdict")) == ["Fails at steps 6 and 7."]
  tab.click("Previous step")
  tab.click("It's meant: backwashing F1")
  expect tab.texts(css(".verdict")) == ["Unfinished. So far it ends with Main pool still draining."]
  expect tab.has_text(css(".ending"), "The pool is still draining.")

  tab.click("Don't allow draining at this step")
  tab.click("Next step")
  click_parts(tab, "V6")
  expect tab.texts(css(".verdict")) == ["Fails at steps 6 and 8."]
}

test "moving and removing steps mends a procedure's faults" {
  set_time_limit(120s)
  tab = open_mode("Procedures")
  choose(tab, "Backwash in a hurry")
  for first_of_pair in [1, 4] {
    tab.focus(css(".steps li:has(#stage-{first_of_pair}) button:not(.stage)"))
    for key in ["space", "down", "space"] { tab.press(key) }
  }

  expect tab.texts(css(".verdict")) == ["Fails at step 6."]
  tab.click(css("#stage-6"))
  tab.click("Remove this step")
  expect tab.texts(css(".verdict")) == ["Fails, because it ends with Main pool still draining."]
  expect tab.texts(css("[aria-current] .instruction")) == ["Open V8 Backwash waste"]
}

test "a note stays with its own step, and is undone in one go" {
  set_time_limit(120s)
  tab = open_mode("Procedures")
  tab.click(css("#stage-2"))
  tab.type("Note", "Wait ")
  expect tab.value("Note") == "Wait "
  tab.type("Note", "Wait for it to stop.")
  tab.click("Next step")
  expect tab.value("Note") == "" and tab.texts(css("#stage-2 small")) == ["Wait for it to stop."]
  tab.click("Undo")
  expect tab.count(css("#stage-2 small")) == 0 and tab.is_disabled("Undo")
  tab.click("Redo")
  expect tab.texts(css("#stage-2 small")) == ["Wait for it to stop."]
}

test "a note that's typed over on a later visit comes back with Undo" {
  set_time_limit(120s)
  tab = open_mode("Procedures")
  tab.click(css("#stage-2"))
  tab.type("Note", "Wait for it to stop.")
  for button in ["Next step", "Previous step"] { tab.click(button) }
  tab.type("Note", "x")
  tab.click("Undo")
  expect tab.texts(css("#stage-2 small")) == ["Wait for it to stop."]
}

test "draining the pool by one valve doesn't excuse another, in a recording or in Operate" {
  set_time_limit(120s)
  mode = each("Procedures", "Operate")
  tab = open_mode(mode)
  if mode == "Procedures" { start_recording(tab, "Lower the pool") }
  click_parts(tab, "D1 P1 V8")
  tab.click("It's meant: draining the pool")
  for tag in ["V4", "V4"] {
    click_parts(tab, tag)
    expect tab.texts(css(".finding strong")) == ["No faults."]
  }

  click_parts(tab, "V10")
  expect tab.texts(css(".finding"))
    == ["Unintended draining. Main pool is open to Drain through V14, V12, V11, V7 and V10."]
  if mode == "Procedures" { expect tab.texts(css(".verdict")) == ["Fails at step 6."] }
  tab.click("It's meant: draining the pool")
  for tag in ["V10", "V8", "P1", "D1"] {
    expect tab.texts(css(".finding strong")) == ["No faults."]
    click_parts(tab, tag)
  }

  expect tab.texts(css(".finding strong")) == ["No faults."]
  if mode == "Procedures" {
    expect tab.texts(css(".verdict")) == ["Passes, with no faults at any step."]
  }
}

fn expect_the_backwash_to_drain(tab: BrowserTab, pool: Str) {
  tab.click(role(:tab, "Procedures"))
  expect tab.texts(css(".verdict")) == ["Fails at steps 6, 7, 8, 12, 13 and 14."]
  for stage in [6, 7, 8, 12, 13, 14] {
    tab.click(css("#stage-{stage}"))
    expect tab.texts(css(".finding strong")) == ["Unintended draining."]
    expect tab.has_text(css(".finding"), "{pool} is open to Drain")
  }
}

test "a spa that's piped in later isn't meant to drain in the backwash, until that's said" {
  set_time_limit(120s)
  tab = open_mode("Draw")
  add_pool(tab, "Spa", "V15")
  expect_the_backwash_to_drain(tab, "Spa")
  tab.reload()
  expect_the_backwash_to_drain(tab, "Spa")
  for (stage, purpose) in [(6, "backwashing"), (12, "rinsing")] {
    tab.click(css("#stage-{stage}"))
    tab.click("It's meant: {purpose} F1")
  }

  expect tab.texts(css(".verdict")) == ["Passes, with no faults at any step."]
}

test "an older room's backwash is meant for the pools that it had when it was opened" {
  set_time_limit(120s)
  tab = open_mode("Draw")
  add_pool(tab, "Spa", "V15")
  var older = json.decode<SavedRoom>(stored(tab) else "")
  for edit procedure in older.procedures {
    for edit step in procedure.steps { step.scope = none }
  }

  expect not json.encode(older).contains("scope")
  store_text(tab, json.encode(older))
  tab.reload()
  tab.click(role(:tab, "Procedures"))
  expect tab.texts(css(".verdict")) == ["Passes, with no faults at any step."]
  add_pool(tab, "Splash", "V16")
  expect_the_backwash_to_drain(tab, "Splash")
  tab.reload()
  expect_the_backwash_to_drain(tab, "Splash")
}

test "a pool that empties through the spa is draining, whichever of the spa's dots is used" {
  set_time_limit(120s)
  mode = each("Procedures", "Operate")
  (supply, waste, valves, outlined_pipes) = each(
    ("T1 V15 PoolSpa", "PoolSpa V16 Drain", "V1, V15 and V16", 7),
    ("T1 V15 PoolSpa", "Drain V16 PoolSpa", "V1, V15 and V16", 7),
    ("T2 V15 PoolSpa", "PoolSpa V16 Drain", "V1, V2, V3, V15 and V16", 12),
  )
  tab = open_mode(mode)
  store_plant(tab, example_with([supply, waste]))
  if mode == "Procedures" { start_recording(tab, "Empty the spa") }
  click_parts(tab, "V16")
  tab.click("It's meant: draining the pool")
  click_parts(tab, "V15")
  expect tab.texts(css(".finding"))
    == ["Unintended draining. Main pool is open to Drain through {valves}."]
  expect tab.count(css(".danger-path")) == outlined_pipes
  if mode == "Operate" { return }

  click_parts(tab, "V15 V16")
  expect tab.texts(css(".verdict")) == ["Fails at step 2."]
  tab.click(css("#stage-2"))
  tab.click("It's meant: draining the pool")
  expect tab.texts(css(".verdict")) == ["Passes, with no faults at any step."]
}

// The example's filter is being rinsed with its pump stopped, in Operate or in a recording.
fn ready_to_rinse(mode: Str) -> BrowserTab {
  tab = open_mode(mode)
  if mode == "Procedures" { start_recording(tab, "Rinse") }
  click_parts(tab, "D1 P1 V7 V10")
  tab.click("It's meant: rinsing F1")
  tab
}

test "there's no “It's meant” to press while it would clear a warning of dirty water" {
  set_time_limit(120s)
  mode = each("Procedures", "Operate")
  tab = ready_to_rinse(mode)
  click_parts(tab, "P1 V7")
  expect tab.texts(css(".finding")) == [
    "Unintended draining. Main pool is open to Drain through V14, V12, V11, V7 and V10.",
    "Dirty water to the pool. F1 is being washed into Main pool.",
  ]
  expect not tab.screen().contains("It's meant")
  if mode == "Operate" {
    click_parts(tab, "V7")
    expect tab.texts(css(".finding strong")) == ["No faults."]
    return
  }

  click_parts(tab, "V10 D1")
  expect tab.texts(css(".verdict")) == ["Fails at step 6."]
  tab.click(css("#stage-6"))
  expect tab.texts(css(".step-editor > button")) == []
}

test "it's still offered in a rinse that has no dirty water yet, and then it ends the rinse" {
  set_time_limit(120s)
  tab = ready_to_rinse(each("Procedures", "Operate"))
  click_parts(tab, "V7")
  tab.click("It's meant: draining the pool")
  click_parts(tab, "P1")
  expect tab.texts(css(".finding strong")) == ["No faults."]
}
