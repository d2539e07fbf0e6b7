import test_tabs { css, open_blank_tab, open_tab, role }
import ./modes/actions { open_mode, part }

with test_tabs

test "every mode fits a phone" {
  set_time_limit(120s)
  tab = open_tab("/")
  tab.resize(390, 800)
  for mode in Mode.all {
    tab.click(role(:tab, mode.label))
    expect not tab.overflows_horizontally(css("html"))
  }
}

test "a finger switches a valve and drags a part, and a drag that's cut off is dropped" {
  set_time_limit(120s)
  tab = open_blank_tab()
  tab.add_touch_screen()
  tab.visit("/")
  tab.tap(part("V14"))
  expect tab.count(css(".fault")) == 2

  tab.tap(role(:tab, "Draw"))
  for is_cut_off in [true, false] {
    tab.finger_down(css("#drafting"), 80.0, 320.0)
    tab.finger_move(css("#drafting"), 80.0, 360.0)
    tab.finger_move(css("#drafting"), 240.0, 280.0)
    if is_cut_off { tab.cancel_touch() } else { tab.finger_up() }
    expect tab.attribute(part("S1"), "transform")
      == if is_cut_off { "translate(80 320)" } else { "translate(240 280)" }
  }
}

test "a printout has the procedure's name and verdict, and no controls" {
  set_time_limit(120s)
  tab = open_mode("Procedures")
  expect tab.is_visible("Play")
  tab.set_printing(true)
  expect tab.texts(css(".panel h2")) == ["Backwash the filter"] and tab.is_visible(css(".verdict"))
  expect not tab.is_visible("Play")
}

test "clicking about at random breaks nothing" {
  set_time_limit(180s)
  open_mode(each("Operate", "Procedures", "Practice", "Isolate", "Draw")).run_random_steps(40)
}
