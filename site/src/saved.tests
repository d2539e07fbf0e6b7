import test_tabs { BrowserTab, css, role }
import ./modes/actions { open_mode, part, store_text, stored }
import ./rules/room { write_room }

with test_tabs

fn go_to_field(tab: BrowserTab, field: Str) {
  if field == "Note" {
    tab.click(role(:tab, "Procedures"))
    tab.click(css("#stage-2"))
  } else {
    tab.click(role(:tab, "Draw"))
    tab.press_in(part("V13"), "enter")
  }
}

test "Undo goes back through whatever each visit to a field left in it" {
  set_time_limit(120s)
  field = each("Note", "Tag", "What it's for")
  leaves_the_mode = each(true, false)
  tab = open_mode("Draw")
  go_to_field(tab, field)
  var left: List<Text> = [tab.value(field)]
  for word in ["V13 one", "V13 two", "V13 three"] {
    for typed in [word[..5], word] { tab.type(field, typed) }
    left.push(word)
    if leaves_the_mode { tab.click(role(:tab, "Operate")) }
    go_to_field(tab, field)
  }

  for expected in reverse left[..3] {
    tab.click("Undo")
    expect tab.value(field) == expected
  }

  expect tab.is_disabled("Undo")
}

test "Undo and Redo don't erase a second tab's save that this one hasn't heard of" {
  set_time_limit(120s)
  button = each("Undo", "Redo")
  tab = open_mode("Draw")
  tab.press_in(part("V13"), "left")
  if button == "Redo" { tab.click("Undo") }
  theirs = write_room(Room.empty())
  store_text(tab, theirs, is_heard: false)
  tab.click(button)
  expect stored(tab) == theirs and tab.count(css(".part")) == 0
}

test "a change is made to what a second tab has saved, though this one hasn't heard of that" {
  set_time_limit(120s)
  tab = open_mode("Draw")
  store_text(tab, write_room(Room.empty()), is_heard: false)
  tab.press_in(role(:button, "Valve"), "enter")
  room = read_room(stored(tab) else "") else panic("it was refused")
  expect room.plant.parts.size == 1 and room.procedures.is_empty()
}
