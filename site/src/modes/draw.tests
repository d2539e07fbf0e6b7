import test_tabs { BrowserTab, css, open_tab, role, wait }
import ./actions { add_part, lay_pipe, open_mode, part, pick, point_at_cell, toggle_seized }

with test_tabs

fn place_of(tab: BrowserTab, tag: Str) -> Text? { tab.attribute(part(tag), "transform") }

test "a dragged part stops at the last cell that had room, and is undone in one go" {
  set_time_limit(120s)
  tab = open_mode("Draw")
  point_at_cell(tab, 2, 8)
  tab.pointer_down()
  for (x, y) in [(5, 7), (6, 8), (6, 11)] { point_at_cell(tab, x, y) }
  tab.pointer_up()
  point_at_cell(tab, 9, 7)
  expect place_of(tab, "S1") == "translate(240 320)"
  tab.click("Undo")
  expect place_of(tab, "S1") == "translate(80 320)" and tab.is_disabled("Undo")
}

test "a part follows the pointer on a sheet that's zoomed in" {
  set_time_limit(120s)
  tab = open_mode("Draw")
  tab.click("Zoom in")
  wait(1s)
  point_at_cell(tab, 16, 8)
  tab.pointer_down()
  point_at_cell(tab, 13, 7)
  tab.pointer_up()
  expect place_of(tab, "V6") == "translate(520 280)"
}

test "removing a part fails the procedures that use it, until that's undone" {
  set_time_limit(120s)
  tab = open_mode("Draw")
  tab.press_in(part("V10"), "enter")
  tab.click("Remove")
  tab.click(role(:tab, "Procedures"))
  expect tab.texts(css(".verdict")) == ["Fails at steps 11, 13 and 15."]
  expect tab.texts(css(".failed .danger")) == ["Missing part", "Blocked pump", "Missing part"]
  tab.click("Undo")
  expect tab.count(css(".failed")) == 0
}

test "removing a pipe stops the water, and names the loose ends" {
  tab = open_mode("Draw")
  tab.press_in("Pipe from V1 to S1", "enter")
  tab.click("Remove")
  expect tab.texts(css(".caution strong")) == ["Not fully piped: V1 and S1."]
  expect tab.count(css(".water")) == 0
}

test "a part is renamed, nudged and opened, and keeps its tag if a new one is refused" {
  set_time_limit(120s)
  tab = open_mode("Draw")
  tab.press_in(part("V13"), "left")
  expect place_of(tab, "V13") == "translate(800 200)"
  tab.type("Tag", "V")
  tab.type("Tag", "V2")
  expect tab.is_visible("Another part has that tag.")
  tab.type("What it's for", "Summer bypass")
  expect tab.value("Tag") == "V13" and tab.is_visible("V13 Summer bypass")
  tab.click("Normally open")
  expect tab.count(css(".water")) == 25
}

test "the arrow keys take a new valve out of the corner, past the pool" {
  set_time_limit(120s)
  tab = open_mode("Draw")
  tab.press_in(role(:button, "Valve"), "enter")
  expect place_of(tab, "V15") == "translate(40 40)"
  for _ in 0..3 { tab.press_in(part("V15"), "right") }
  expect place_of(tab, "V15") == "translate(600 40)"
}

// The valves that have the sign, the word and the spoken name of a seized one.
fn marked_seized(tab: BrowserTab) -> List<Text> {
  signed = tab.texts(css(".part:has(.seized-sign) .tag"))
  expect tab.texts(css(".part:has(.seized) .tag")) == signed
  expect tab.texts(css(`.part[aria-label$="(seized)"] .tag`)) == signed
  signed
}

test "a seized valve is marked in every tab, until that's undone, and is still after a reload" {
  set_time_limit(120s)
  tab = open_mode("Draw")
  toggle_seized(tab, "V13")
  for mode in ["Operate", "Procedures", "Practice", "Isolate", "Draw"] {
    tab.click(role(:tab, mode))
    expect marked_seized(tab) == ["V13"]
    expect tab.attribute(part("V13"), "aria-label") == "V13 Heater bypass (seized)"
  }

  tab.click("Undo")
  expect marked_seized(tab) == [] and not tab.is_checked("Seized")
  tab.click("Redo")
  expect marked_seized(tab) == ["V13"] and tab.is_checked("Seized")
  tab.reload()
  expect marked_seized(tab) == ["V13"]
}

test "only a valve can be flagged as seized, and a new one isn't" {
  set_time_limit(120s)
  tab = open_mode("Draw")
  for tag in ["P1", "NRV1", "D1"] {
    tab.press_in(part(tag), "enter")
    expect not tab.is_visible("Seized")
  }

  toggle_seized(tab, "V13")
  add_part(tab, "Valve", "V15")
  expect not tab.is_checked("Seized") and marked_seized(tab) == ["V13"]
}

test "Draw names a pipe that has no way round, and the part that it crosses, until that's moved" {
  set_time_limit(120s)
  tab = open_mode("Draw")
  lay_pipe(tab, "T5 inlet", "T9 inlet")
  expect tab.count(css(".caution")) == 0

  // The tee is now hard against V6's inlet.
  for key in ["up", "up", "up", "right"] { tab.press_in(part("T3"), key) }
  expect place_of(tab, "T3") == "translate(600 320)" and tab.count(css(".caution")) == 0
  lay_pipe(tab, "T2 inlet", "V6 inlet")
  expect tab.texts(css(".caution")) == ["No way round. The pipe from T2 to V6 crosses T3."]
  lay_pipe(tab, "V6 inlet", "T1 inlet")
  expect tab.texts(css(".caution"))
    == ["No way round. The pipe from T2 to V6 crosses T3. The panel lists 1 more."]
  expect tab.texts(css(".crossings li"))
    == ["The pipe from T2 to V6 crosses T3.", "The pipe from V6 to T1 crosses T3."]
  tab.press_in(part("T3"), "left")
  expect tab.count(css(".caution, .crossings")) == 0
}

test "a pool that the keyboard puts on the sheet's edge has no way round, until it's nudged in" {
  set_time_limit(120s)
  tab = open_tab("/")
  pick(tab, "Start a blank sheet…")
  tab.click("Replace")
  add_part(tab, "Pool", "Pool")
  add_part(tab, "Pump", "P1")
  lay_pipe(tab, "Pool outlet", "P1 inlet")
  lay_pipe(tab, "P1 outlet", "Pool inlet")
  expect tab.texts(css(".caution")) == ["No way round. The pipe from P1 to Pool crosses Pool."]
  tab.press_in(part("Pool"), "right")
  expect tab.count(css(".caution")) == 0
}
