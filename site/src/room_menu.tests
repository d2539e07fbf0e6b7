import test_tabs { css, open_tab, role }
import ./modes/actions {
  click_cell, click_parts, open_mode, pick, record_work, start_recording, store_text, toggle_seized,
}

with test_tabs

test "a room is saved to a file, cleared and opened again, and a wrong file is refused" {
  set_time_limit(120s)
  tab = open_tab("/")
  pick(tab, "Save to a file")
  tab.add_file("room.json", "application/json", tab.downloads()[0].body)
  tab.add_file("other.json", "application/json", "[1, 2]".bytes)
  pick(tab, "Start a blank sheet…")
  tab.click("Replace")
  for mode in ["Operate", "Procedures", "Practice", "Isolate", "Draw"] {
    tab.click(role(:tab, mode))
    expect tab.count(css(".part")) == 0 and tab.count(css(".finding")) == 1
  }

  pick(tab, "Open a file…")
  tab.drop_files(css(".drop-zone"), ["other.json"])
  expect tab.is_visible("That isn't a plant room that this page saved.")
  tab.drop_files(css(".drop-zone"), ["room.json"])
  tab.click("Replace")
  expect tab.count(css(".part")) == 33 and tab.is_visible("Watch it")
}

test "a seized valve is still seized in a room that's opened from a file" {
  set_time_limit(120s)
  tab = open_tab("/")
  toggle_seized(tab, "V13")
  pick(tab, "Save to a file")
  tab.add_file("room.json", "application/json", tab.downloads()[0].body)
  tab.click("Undo")
  expect tab.count(css(".seized")) == 0
  pick(tab, "Open a file…")
  tab.drop_files(css(".drop-zone"), ["room.json"])
  tab.click("Replace")
  expect tab.texts(css(".part:has(.seized) .tag")) == ["V13"]
}

test "a file has a step's mark as its permit and scope, and no scope for a step with no mark" {
  set_time_limit(120s)
  tab = open_mode("Procedures")
  start_recording(tab, "Lower the pool")
  click_parts(tab, "D1 P1 V8")
  tab.click("It's meant: draining the pool")
  record_work(tab, "P2")
  click_parts(tab, "V8 P1 D1")
  expect tab.texts(css(".verdict")) == ["Passes, with no faults at any step."]
  expect tab.texts(css("#stage-4 small"))
    == ["Lock off V4, V5 and P2.", "Meant to be draining the pool"]

  pick(tab, "Save to a file")
  expect tab.downloads()[0]
    .text()
    .contains(
      `{"id":4,"part":9,"is_on":false,"permit":"any_route","note":"",`
        + `"scope":{"pools":[0],"valves":[1,4,7,14,19,20,26,28,32]},"is_work":true},`
        + `{"id":5,"part":20,"is_on":false,"permit":"no_draining","note":"","is_work":false}`
    )
}

test "a plant that's drawn from nothing circulates" {
  set_time_limit(120s)
  tab = open_tab("/")
  pick(tab, "Start a blank sheet…")
  tab.click("Replace")
  for (kind, x, y) in [("Pool", 10, 3), ("Pump", 10, 9)] {
    tab.click(role(:button, kind))
    click_cell(tab, x, y)
  }

  for port in ["Pool 1 inlet", "P1 inlet", "P1 outlet", "Pool 1 outlet"] { tab.click(port) }
  tab.reload()
  click_parts(tab, "P1")
  expect tab.texts(css(".finding")) == ["No faults. Water is going unfiltered to Pool 1."]
}

test "a room that was edited so that its ids can't be trusted is refused by the page" {
  tab = open_tab("/")
  text = write_room(example_room())
  store_text(tab, text)
  expect tab.count(css(".unreadable")) == 0

  (from, to) = each(
    (`"id":1,"part":31`, `"id":1,"part":33`),
    (`"next_id":33`, `"next_id":9223372036854775807`),
  )
  store_text(tab, text.replace(from, to))
  expect tab.count(css(".unreadable")) == 1
}

test "the page says so if what it saved can't be read" {
  tab = open_tab("/")
  expect tab.count(css(".unreadable")) == 0
  store_text(tab, "damaged")
  expect tab.count(css(".unreadable")) == 1 and tab.count(css(".part")) == 33
}

test "a room that can't be read can be saved to a file just as it is" {
  tab = open_tab("/")
  text = write_room(example_room())
  damaged =
    each(text[..text.size - 1], text.replace(`"heater"`, `"boiler"`), text.replace(`"V2"`, `"V1"`))
  store_text(tab, damaged)
  tab.click("Save it to a file")
  expect tab.downloads().map(file => file.text()) == [damaged]
}
