import test_tabs { css, role }
import ./modes/actions { open_mode, part, point_at_cell }

with test_tabs

test "a one-way valve that's reversed blocks the pump, until that's undone" {
  tab = open_mode("Draw")
  for key in ["enter", "r", "f"] { tab.press_in(part("NRV1"), key) }
  tab.click(role(:tab, "Operate"))
  expect tab.texts(css(".fault strong")) == ["Blocked pump.", "Dosing without flow."]
  for key in ["delete", "ctrl+z", "ctrl+z"] { tab.press(key) }
  expect tab.count(css(".fault")) == 0 and tab.is_disabled("Undo")
}

test "keys that are typed in a field don't change the drawing" {
  tab = open_mode("Draw")
  tab.press_in(part("V1"), "enter")
  tab.press_in("What it's for", "delete")
  expect tab.count(css(".part")) == 33
  tab.press_in(part("V1"), "delete")
  expect tab.count(css(".part")) == 32
}

test "Escape gives up a drag" {
  set_time_limit(120s)
  tab = open_mode("Draw")
  point_at_cell(tab, 2, 8)
  tab.pointer_down()
  point_at_cell(tab, 6, 8)
  expect tab.attribute(part("S1"), "transform") == "translate(240 320)"
  tab.press("escape")
  tab.pointer_up()
  expect tab.attribute(part("S1"), "transform") == "translate(80 320)" and tab.is_disabled("Undo")
}

test "keys step through a procedure, and open the help" {
  tab = open_mode("Procedures")
  for key in ["k", "j", "j", "j", "k"] { tab.press(key) }
  expect tab.texts(css("[aria-current] .count")) == ["2"]
  tab.press("?")
  expect tab.is_visible("What's checked after each click")
  expect tab.has_text(role(:dialog), "Procedures: next step")
  expect tab.has_text(role(:dialog), "Dirty water to the pool.")
  expect tab.has_text(role(:dialog), "the page knows of a rinse only by its mark")
  for topic in ["Work steps.", "Not isolated.", "Plans.", "Seized valve.", "turn on “Seized”"] {
    expect tab.has_text(role(:dialog), topic)
  }
}
