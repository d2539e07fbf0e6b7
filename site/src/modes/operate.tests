import test_tabs { BrowserTab, css, open_tab, role, wait }
import ../rules/plant { Link, inlet, outlet }
import ../rules/room { Room, write_room }
import ../rules/sketch { example_with, id, sketch }
import ./actions {
  click_parts, lay_pipe, open_mode, part, pick, start_recording, store_plant, toggle_seized,
}

with test_tabs

test "the page opens on a plant that's filtering" {
  tab = open_tab("/")
  expect tab.texts(css(".finding")) == ["No faults. Water is going through F1 to Main pool."]
  expect tab.count(css(".pipe .water-raw")) == 12 and tab.count(css(".pipe .water-filtered")) == 11
  expect tab.count(css(".pipe")) == 37
}

test "closing the return stops the water, and alarms the pump and the doser" {
  tab = open_tab("/")
  tab.click("V14 Pool return")
  expect tab.texts(css(".finding")) == [
    "Blocked pump. P1 is running, and its water has nowhere to go.",
    "Dosing without flow. D1 is putting chemical into still water.",
  ]
  expect tab.count(css(".water")) == 0 and tab.texts(css(".part:has(.alarm) .tag")) == ["P1", "D1"]
  expect tab.attribute("V14 Pool return", "aria-pressed") == "false"

  tab.press_in("V1 Pool suction", "enter")
  expect tab.has_text(css(".report"), "P1 is running, and no water can reach it.")
  expect tab.texts(css(".moved div")) == ["V1 Pool suction", "V14 Pool return"]
  expect tab.texts(css(".moved .badge")) == ["closed", "closed"]
  tab.click("Back to normal running")
  expect tab.count(css(".fault")) == 0 and tab.count(css(".water")) == 23
}

test "a backwash is colored from the pool to the drain, and is a fault until it's said to be meant" {
  tab = open_tab("/")
  for part in [
    "D1 Chlorine", "V6 Filter inlet", "V7 Filter outlet", "V8 Backwash waste", "V9 Backwash inlet",
  ] {
    tab.click(part)
  }

  expect tab.texts(css(".finding"))
    == ["Unintended draining. Main pool is open to Drain through V1, V2, V3, V9 and V8."]
  expect tab.count(css(".danger-path")) == 16 and tab.count(css(".pipe .water-dirty")) == 4

  // This pipe was drawn down into the filter, and the dirt has to be shown coming up it.
  expect tab.count(css(`.water-dirty[points="720,380 720,320"]`)) == 1

  tab.click("It's meant: backwashing F1")
  expect tab.texts(css(".finding")) == ["No faults. Water is going backward through F1 to Drain."]
  tab.click("V8 Backwash waste")
  tab.click("V8 Backwash waste")
  expect tab.has_text(css(".report"), "Unintended draining")
}

test "a double click switches a valve twice, and doesn't zoom" {
  set_time_limit(120s)
  tab = open_tab("/")
  before = tab.bounding_box("V1 Pool suction")
  tab.double_click("V13 Heater bypass")
  wait(1s)
  expect tab.is_disabled("Back to normal running") and tab.bounding_box("V1 Pool suction") == before
}

test "a second pool that starts to drain is a fault, though the first was meant to" {
  tab = open_tab("/")
  store_plant(tab, sketch(["Pool1 V1 Drain", "Pool2 V2 Drain"]))
  click_parts(tab, "V1")
  tab.click("It's meant: draining the pool")
  click_parts(tab, "V2")
  expect tab.texts(css(".finding")) == ["Unintended draining. Pool2 is open to Drain through V2."]
  tab.click("It's meant: draining the pool")
  click_parts(tab, "V1")
  expect tab.texts(css(".finding strong")) == ["No faults."]
}

test "a part that's added after an Undo doesn't start with the undone part's switch" {
  set_time_limit(120s)
  tab = open_mode("Draw")
  tab.press_in(role(:button, "Pump"), "enter")
  tab.click(role(:tab, "Operate"))
  click_parts(tab, "P3")
  tab.click("Undo")
  tab.click(role(:tab, "Draw"))
  tab.press_in(role(:button, each("Doser", "Pump")), "enter")
  tab.click(role(:tab, "Operate"))
  expect tab.texts(css(".finding strong")) == ["No faults."] and tab.count(css(".moved li")) == 0
}

// The ways in which one drawing takes the place of another, whose ids mean other parts.
type Swap = undo | redo | file | second_tab

test "no switch, mark or choice carries over to a different drawing, however it comes" {
  set_time_limit(120s)
  swap = each(Swap.all)
  used = sketch(["Pool V1 Drain", "Pool S1 Drain"])
  other = sketch(["Pool2 P1 Drain2", "Pool2 H1 Drain2"])
  tab = open_tab("/")
  store_plant(tab, if swap == :undo { other } else { used })
  if swap != :second_tab {
    text = write_room(Room { plant: if swap == :undo { used } else { other }, procedures: [] })
    tab.add_file("room.json", "application/json", text.bytes)
  }

  if swap is :undo | :redo { open_room_file(tab) }
  if swap == :redo { tab.click("Undo") }
  click_parts(tab, "V1")
  tab.click("It's meant: draining the pool")
  tab.click(role(:tab, "Isolate"))
  click_parts(tab, "V1")
  match swap {
    :undo => tab.click("Undo")
    :redo => tab.click("Redo")
    :file => open_room_file(tab)
    :second_tab => store_plant(tab, other)
  }

  tab.click(role(:tab, "Isolate"))
  expect tab.texts(css(".finding strong")) == ["Which part needs repair?"]
  tab.click(role(:tab, "Operate"))
  expect tab.texts(css(".finding strong")) == ["Unintended draining."]
  expect tab.count(css(".moved li")) == 0
}

fn open_room_file(tab: BrowserTab) {
  pick(tab, "Open a file…")
  tab.type(css("input[type=file]"), "room.json")
  tab.click("Replace")
}

test "a switch outlasts a change to some other part" {
  set_time_limit(120s)
  tab = open_tab("/")
  click_parts(tab, "V4")
  tab.click(role(:tab, "Draw"))
  tab.press_in(part("V13"), "left")
  tab.click("Undo")
  tab.click(role(:tab, "Operate"))
  expect tab.texts(css(".moved div")) == ["V4 Standby in"]
}

test "the banner says when only some of the water is filtered" {
  tab = open_tab("/")
  click_parts(tab, "V9")
  expect tab.texts(css(".finding")) == ["No faults. Water is going partly through F1 to Main pool."]
}

test "a backwash with the filter's outlet open is a fault, which can't be meant" {
  set_time_limit(120s)
  tab = open_tab("/")
  click_parts(tab, "D1 P1 V6 V8")
  tab.click("It's meant: backwashing F1")
  click_parts(tab, "V9")
  expect tab.texts(css(".finding strong")) == ["No faults."]
  click_parts(tab, "P1")
  expect tab.texts(css(".finding")) == [
    "Dirty water to the pool. P1 is sending unfiltered water to Main pool while F1 is being washed.",
  ]
  expect not tab.screen().contains("It's meant")

  // These are the pipes from P1 to the pool, by V9, V7 and the heater.
  expect tab.count(css(".danger-path")) == 16
  click_parts(tab, "V7")
  expect tab.texts(css(".finding strong")) == ["No faults."] and tab.count(css(".danger-path")) == 0
}

test "a backwash whose waste is piped to the pool is a fault" {
  set_time_limit(120s)
  tab = open_mode("Draw")
  tab.press_in("Pipe from V8 to T7", "enter")
  tab.click("Remove")
  lay_pipe(tab, "V8 outlet", "Main pool inlet")
  tab.click(role(:tab, "Operate"))
  click_parts(tab, "D1 P1 V6 V7 V8 V9")
  expect tab.texts(css(".finding strong")) == ["No faults."]
  click_parts(tab, "P1")
  expect tab.texts(css(".finding"))
    == ["Dirty water to the pool. F1 is being washed into Main pool."]
  expect tab.count(css(".danger-path")) == 3
}

test "draining and dirty water are both outlined" {
  tab = open_tab("/")
  store_plant(tab, sketch(["Pool1 S1 Drain", "Pool2 P1 T1", "Pool2 F1 T1"]))
  click_parts(tab, "P1")
  expect tab.texts(css(".finding strong")) == ["Unintended draining.", "Dirty water to the pool."]
  expect tab.count(css(".danger-path")) == 3
}

test "the warnings for three pumps and three dosers don't cover the diagram" {
  set_time_limit(120s)
  tab = open_tab("/")
  tab.resize(1366, 650)
  store_plant(tab, sketch(["Pool P1 P2 P3 D1 D2 D3 V1 Pool"]))
  click_parts(tab, "P1 P2 P3 D1 D2 D3")
  parts = tab.bounding_boxes(css(".part"))
  warnings = tab.bounding_boxes(css(".fault"))
  expect not warnings.is_empty()
  expect warnings.all(warning => not parts.any(other => other.overlaps(warning)))
}

test "however many parts have a fault, each is named once, and there's one warning of each sort" {
  set_time_limit(120s)
  count = each(1, 2, 5)
  (fed, starved, dosers) = (numbered("P1", count), numbered("P2", count), numbered("D1", count))
  tab = open_tab("/")
  store_plant(tab, sketch([
    "Pool {fed.join(" ")} V1 {starved.join(" ")} {dosers.join(" ")} V2 Pool",
  ]))
  click_parts(tab, (fed + starved + dosers).join(" "))
  warnings = tab.texts(css(".fault"))
  expect warnings.size == 3
  for i, (named, problem) in [
    (fed, "nowhere to go"),
    (starved, "no water can reach"),
    (dosers, "still water"),
  ] {
    expect warnings[i].contains(problem)
    expect (fed + starved + dosers).filter(tag => warnings[i].contains(tag)) == named
  }
}

fn numbered(prefix: Str, count: Int) -> List<Text> { List.filled_by(count, i => "{prefix}{i}") }

test "a warning of every sort at once doesn't cover the diagram" {
  set_time_limit(120s)
  tab = open_tab("/")
  tab.resize(1366, 650)
  store_plant(tab, sketch(["Pool1 P1 V1 P2 D1", "Pool1 Drain", "Pool2 P3 T1", "Pool2 F1 T1"]))
  click_parts(tab, "P1 P2 P3 D1")
  parts = tab.bounding_boxes(css(".part"))
  shown = tab.bounding_boxes(css(".fault"))
  expect shown.size == 5
  expect shown.all(warning => not parts.any(other => other.overlaps(warning)))
}

test "a valve goes back to its normal position when it seizes, and a click only says so" {
  set_time_limit(120s)
  tab = open_tab("/")
  click_parts(tab, "V13 V4")
  toggle_seized(tab, "V13", then: "Operate")
  expect tab.attribute(part("V13"), "aria-pressed") == "false"
  click_parts(tab, "V13")
  expect tab.is_visible("V13 is seized shut. Don't force it.")
  expect tab.attribute(part("V13"), "aria-pressed") == "false"
  expect tab.texts(css(".moved div")) == ["V4 Standby in"]

  tab.click("Undo")
  expect tab.attribute(part("V13"), "aria-pressed") == "false"
  click_parts(tab, "V13")
  expect tab.attribute(part("V13"), "aria-pressed") == "true"
}

test "a doser whose own pump has stopped is a fault, though its pool has another circuit running" {
  set_time_limit(120s)
  (pump, doser, wet_pipes) = each(("P3", "D2", 23), ("P1", "D1", 3))
  tab = open_tab("/")
  store_plant(tab, example_with(["Main P3 D2 Main"], normally_on: "P3 D2"))
  expect tab.texts(css(".finding strong")) == ["No faults."] and tab.count(css(".water")) == 26
  click_parts(tab, pump)
  expect tab.texts(css(".finding"))
    == ["Dosing without flow. {doser} is putting chemical into still water."]
  expect tab.count(css(".water")) == wet_pipes

  tab.click(role(:tab, "Procedures"))
  start_recording(tab, "Stop the pump")
  click_parts(tab, pump)
  expect tab.texts(css(".verdict")) == ["Fails at step 1."]
}

test "a valve whose water only goes back to a draining pool isn't another way to the drain" {
  set_time_limit(120s)
  tab = open_mode("Draw")
  store_plant(tab, example_with(["V15 Drain2"]))
  lay_pipe(tab, each("Main pool inlet", "Main pool outlet"), "V15 inlet")
  tab.click(role(:tab, "Operate"))
  click_parts(tab, "V15")
  tab.click("It's meant: draining the pool")
  click_parts(tab, "V13")
  expect tab.texts(css(".finding strong")) == ["No faults."]
}

test "with a second filter after the first, a rinse of it into the pool is dirty water" {
  set_time_limit(120s)
  var plant = example_with(["V7 F2 T8 V15 T7", "T9 NRV3 D1"])
  plant.remove_pipe(Link { from: outlet(id(plant, "V7")), to: inlet(id(plant, "T8")) })
  plant.remove_pipe(Link { from: inlet(id(plant, "T9")), to: inlet(id(plant, "D1")) })
  tab = open_tab("/")
  store_plant(tab, plant)
  click_parts(tab, "V15")
  tab.click("It's meant: rinsing F2")
  expect tab.texts(css(".finding"))
    == ["Dirty water to the pool. F2 is being washed into Main pool."]
}

test "the filter that's nearest the drain is the one being rinsed, whichever was drawn first" {
  set_time_limit(120s)
  chains = [
    each("F1", "F2"),
    "Pool V1 P1 F1 T1 V2 F2 T2 V3 T3 NRV1 Pool",
    "T1 V4 T3",
    "T2 V5 Drain",
  ]
  tab = open_tab("/")
  store_plant(tab, sketch(chains, normally_on: "V1 P1 V2 V3 V4"))
  click_parts(tab, "V3 V5")
  tab.click("It's meant: rinsing F2")
  expect tab.texts(css(".finding strong")) == ["No faults."]
  click_parts(tab, "V4 V3")
  expect tab.texts(css(".finding")) == ["Dirty water to the pool. F2 is being washed into Pool."]
}

test "with two filters, “It's meant” comes back once the dirty water stops, and names the other" {
  set_time_limit(120s)
  chains = ["Pool V1 P1 F1 T1 V2 F2 T2 V3 T3 NRV1 Pool", "T1 V4 T3", "T2 V5 Drain"]
  draining = "Unintended draining. Pool is open to Drain through V1, V4, V3 and V5."
  tab = open_tab("/")
  store_plant(tab, sketch(chains, normally_on: "V1 P1 V2 V3 V4"))
  click_parts(tab, "V3 V5")
  tab.click("It's meant: rinsing F2")
  click_parts(tab, "V3")
  expect tab.texts(css(".finding"))
    == [draining, "Dirty water to the pool. F2 is being washed into Pool."]
  expect not tab.screen().contains("It's meant")

  click_parts(tab, "V2")
  expect tab.texts(css(".finding")) == [draining]
  tab.click("It's meant: rinsing F1")
  expect tab.texts(css(".finding")) == ["Dirty water to the pool. F1 is being washed into Pool."]
}
