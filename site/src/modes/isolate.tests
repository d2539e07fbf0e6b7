import test_tabs { css, role }
import ../rules/lineup { drawn_links, open_ends }
import ../rules/search { explore }
import ../rules/sketch { cut_for, id, sketch }
import ./actions { choose, click_parts, open_mode, remove_part, store_plant, toggle_seized }

with test_tabs

test "the filter needs all five of its valves, even those that are normally closed" {
  tab = open_mode("Isolate")
  click_parts(tab, "F1")
  expect tab.texts(css(".finding strong")) == ["Close V6, V7, V8, V9 and V10."]
  expect tab.texts(css(".to-stop li div")) == ["D1 Chlorine", "P1 Duty pump", "P2 Standby pump"]
  expect tab.texts(css(".part:has(.mark) .tag")) == ["V6", "V7", "V8", "V9", "V10"]
  expect tab.texts(css(".to-close small"))[1..3] == ["normally open", "normally closed"]
  expect tab.texts(css(".part:has(.on) .tag")).join(" ") == "V1 V2 V3 V11 V12 V14"
  expect tab.count(css(".zone")) == 8 and tab.count(css(".water")) == 0
}

test "the standby pump can be isolated while the pool keeps filtering" {
  tab = open_mode("Isolate")
  click_parts(tab, "P2")
  expect tab.texts(css(".to-close li div")) == ["V4 Standby in", "V5 Standby out"]
  expect tab.texts(css(".shut-in li")) == ["NRV2"]
  expect tab.texts(css(".to-stop li div")) == ["P2 Standby pump"]
  expect tab.count(css(".water")) == 23
}

test "the page says so when no valves will do, and shows the path" {
  tab = open_mode("Isolate")
  click_parts(tab, "V8")
  expect tab.texts(css(".finding"))
    == ["No valves can isolate V8 Backwash waste. There's no valve to close between it and Drain."]
  expect tab.count(css(".danger-path")) == 2 and tab.count(css(".to-close")) == 0
}

test "an isolation is saved as a procedure that passes" {
  tab = open_mode("Isolate")
  click_parts(tab, "S1")
  tab.click("Save as a procedure")
  expect tab.texts(css(".picker")) == ["Isolate S1 Strainer"]
  expect tab.texts(css(".instruction"))[1..] == [
    "Stop D1 Chlorine",
    "Stop P1 Duty pump",
    "Stop P2 Standby pump",
    "Close V1 Pool suction",
    "Close V2 Duty in",
    "Close V4 Standby in",
  ]
  expect tab.texts(css(".verdict")) == ["Passes, with no faults at any step."]
}

test "a saved isolation says so once a new pipe gets round its valves" {
  set_time_limit(120s)
  tab = open_mode("Isolate")
  click_parts(tab, "H1")
  tab.click("Save as a procedure")
  tab.click(role(:tab, "Draw"))
  for port in ["H1 inlet", "T8 inlet"] { tab.press_in(port, "enter") }
  tab.reload()
  tab.click(role(:tab, "Procedures"))
  choose(tab, "Isolate H1 Heater")
  expect tab.texts(css(".verdict.danger")) == [
    "Don't rely on this to isolate H1. Its steps no longer cut every drawn path, so make a new list in Isolate.",
  ]
  tab.click("Procedure")
  expect tab.texts(css("[role=option] .badge")).last() == "out of date"
  tab.press("escape")
  tab.click(role(:tab, "Practice"))
  expect tab.count(css(".score")) == 0
  tab.click(role(:tab, "Draw"))
  tab.press_in("Pipe from H1 to T8", "enter")
  tab.click("Remove")
  tab.click(role(:tab, "Practice"))
  expect tab.count(css(".score")) == 1
}

test "whatever pipe is added, a saved isolation looks good just when its own valves still cut it" {
  set_time_limit(120s)
  drawn = sketch(["Pool V1 V2 H1 V3 V4 Pool", "V5 Drain"])
  tag = each("H1", "V2")
  (repaired, cut) = (id(drawn, tag), cut_for(drawn, tag))
  list = shutdown(drawn, "Repair", cut)
  ports = drawn.parts.keys().flat_map(part => drawn.ports(part))
  tab = open_mode("Procedures")
  for i, from in ports {
    for to in ports[..i] {
      var plant = copy drawn
      plant.join(from, to) catch _ { continue }
      if not list.review(plant).passes { continue }
      ways = drawn_links(plant).filter(link => not cut.valves.any(valve => link.crosses(valve)))
      is_wet = explore(ways, open_ends(drawn)).any((port, _) => port.part == repaired)
      store_plant(tab, plant, procedures: [list])
      expect tab.count(css(".verdict.success")) == if is_wet { 0 } else { 1 }
    }
  }
}

test "the standby pump is to be stopped too, unless it could safely be running" {
  set_time_limit(120s)
  (repaired, to_stop, to_close) = each(
    ("P2", "P2", "V4 V5"),
    ("F1", "D1 P1 P2", "V6 V7 V8 V9 V10"),
    ("H1", "D1 P1 P2", "V11 V12"),
    ("P1", "D1 P1", "V2 V3"),
  )
  tab = open_mode("Isolate")
  click_parts(tab, repaired)
  expect words_at(tab.texts(css(".to-stop li div")), 0) == to_stop
  expect words_at(tab.texts(css(".to-close li div")), 0) == to_close
  for i, tag in to_stop.words().list() {
    expect tab.texts(css(".to-stop small"))[i]
      == if tag == "P2" { "normally stopped" } else { "normally running" }
  }

  tab.click("Save as a procedure")
  expect words_at(tab.texts(css(".instruction"))[1..], 1) == "{to_stop} {to_close}"
  expect tab.texts(css(".verdict")) == ["Passes, with no faults at any step."]
}

fn words_at(lines: [Text], position: Int) -> Text {
  lines.map(line => "{line.words().list()[position]}").join(" ")
}

test "a valve that's seized shut is still on the list, which passes when it's saved" {
  set_time_limit(120s)
  tab = open_mode("Isolate")
  toggle_seized(tab, "V9", then: "Isolate")
  click_parts(tab, "F1")
  expect words_at(tab.texts(css(".to-close li div")), 0) == "V6 V7 V8 V9 V10"
  expect tab.texts(css(".to-close small"))
    == ["normally open", "normally open", "normally closed", "seized shut", "normally closed"]
  tab.click("Save as a procedure")
  expect tab.texts(css(".verdict")) == ["Passes, with no faults at any step."]
}

test "a valve that's seized open is on no list, and its own list is as before" {
  set_time_limit(120s)
  tab = open_mode("Isolate")
  toggle_seized(tab, "V2", then: "Isolate")
  for repaired in ["V2", "P1"] {
    click_parts(tab, repaired)
    expect words_at(tab.texts(css(".to-stop li div")), 0) == "D1 P1 P2"
    expect words_at(tab.texts(css(".to-close li div")), 0) == "V1 V3 V4"
    expect tab.texts(css(".part:has(.seized):has(.on) .tag")) == ["V2"]
  }

  expect tab.texts(css(".shut-in li:has(small) > *")) == ["V2 Duty in", "seized open"]
}

test "the page says that none can isolate a part, and why, if the last valve is seized open" {
  set_time_limit(120s)
  tab = open_mode("Isolate")
  toggle_seized(tab, "V1", then: "Isolate")
  click_parts(tab, "S1")
  expect tab.texts(css(".finding")) == [
    "No valves can isolate S1 Strainer. There's no valve to close between it and Main pool. V1 is seized open. Don't force it.",
  ]
  expect tab.count(css(".to-close")) == 0 and not tab.is_visible("Plan the repair")
}

test "it names each valve on the path that's seized open" {
  set_time_limit(120s)
  tab = open_mode("Isolate")
  for valve in ["V1", "V2"] { toggle_seized(tab, valve, then: "Isolate") }
  click_parts(tab, "P1")
  expect tab.texts(css(".finding")) == [
    "No valves can isolate P1 Duty pump. There's no valve to close between it and Main pool. V2 is seized open and V1 is seized open. Don't force them.",
  ]
  expect not tab.is_visible("Plan the repair")
}

test "a saved isolation whose part has gone is out of date, and has its own verdict too" {
  set_time_limit(120s)
  tab = open_mode("Isolate")
  click_parts(tab, "S1")
  tab.click("Save as a procedure")
  remove_part(tab, "S1", then: "Procedures")
  expect tab.texts(css(".verdict")) == [
    "Don't rely on this to isolate anything. The part is no longer on the drawing, so make a new list in Isolate.",
    "Fails at the start, and at step 1.",
  ]
}
