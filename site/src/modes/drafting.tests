import test_tabs { css, role }
import ../rules/example { example_room }
import ./actions { click_cell, open_mode, part }

with test_tabs

test "a valve that's cut into the drain pipe lets the waste valve be isolated" {
  set_time_limit(120s)
  tab = open_mode("Draw")
  tab.click("Valve")
  click_cell(tab, 24, 9)
  expect tab.is_visible("There isn't room for it there.")
  click_cell(tab, 24, 8)
  expect tab.value("Tag") == "V15" and tab.count(css(".pipe")) == 38
  tab.click(role(:tab, "Isolate"))
  tab.press_in(part("V8"), "enter")

  // Both sides of V10 are inside this cut.
  expect tab.texts(css(".finding strong")) == ["Close V6, V7, V9 and V15."]
}

test "a one-way valve is cut in facing along its pipe, so the water still runs" {
  set_time_limit(120s)
  tab = open_mode("Draw")
  tab.click("One-way valve")
  click_cell(tab, 27, 9)
  expect tab.attribute(css("[aria-label=NRV3] .symbol"), "transform") == "rotate(270)"
  expect tab.count(css(".water")) == 24
}

test "pipes are laid by two clicks or by a drag, and change what it takes to isolate" {
  set_time_limit(120s)
  tab = open_mode("Draw")
  tab.click("Valve")
  click_cell(tab, 11, 6)
  expect tab.texts(css(".caution strong")) == ["Not fully piped: V15."]
  tab.click("V15 inlet")
  tab.click("V15 outlet")
  expect tab.is_visible("A pipe has to join two different parts.")
  tab.click("V15 outlet")
  click_cell(tab, 18, 8)
  tab.drag("V15 inlet", "T2 inlet")
  expect tab.count(css(".caution")) == 0 and tab.count(css(".pipe")) == 39
  tab.click(role(:tab, "Isolate"))
  tab.press_in(part("F1"), "enter")
  expect tab.texts(css(".finding strong")) == ["Close V6, V7, V8, V9, V10 and V15."]
}

test "a pipe that's left half laid is forgotten" {
  tab = open_mode("Draw")
  tab.press_in("V1 inlet", "enter")
  tab.click(role(:tab, "Operate"))
  tab.click(role(:tab, "Draw"))
  tab.press_in("V2 inlet", "enter")
  tab.press_in("V2 inlet", "enter")
  expect tab.is_disabled("Undo") and tab.count(css(".port[aria-pressed=true]")) == 0
}

test "a part can be added and piped with the keyboard alone" {
  tab = open_mode("Draw")
  tab.press_in(role(:button, "Pump"), "enter")
  expect tab.value("Tag") == "P3"
  tab.press_in("P3 inlet", "enter")
  tab.press_in("T1 inlet", "enter")
  expect tab.count("Pipe from P3 to T1") == 1
}

test "an arrow key stops at every cell in its line that has room, whatever is in between" {
  set_time_limit(120s)
  plant = example_room().plant
  tag = each("S1", "F1", "T5")
  moving = plant.find(tag) else panic("it's in the example")
  var at = plant.parts[moving].at
  tab = open_mode("Draw")
  for (key, toward) in [("up", Facing.north), ("right", :east), ("down", :south), ("left", :west)] {
    var tried = copy at
    loop {
      next = Cell.nearest(tried.x + toward.dx, tried.y + toward.dy)
      if next == tried { break }
      tried = next
      if not plant.has_room_for(Part { ..plant.parts[moving], at: next }, moving: moving) {
        continue
      }

      at = next
      tab.press_in(part(tag), key)
      expect tab.attribute(part(tag), "transform") == "translate({40 * at.x} {40 * at.y})"
    }
  }
}
