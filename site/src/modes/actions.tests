// Things that a person does in several of the page tests.
import test_tabs { BrowserTab, css, open_tab, role }
import ../rules/plant { Plant }
import ../rules/procedure { Procedure }
import ../rules/room { Room, write_room }

pub fn open_mode(label: Str) -> BrowserTab {
  tab = open_tab("/")
  tab.click(role(:tab, label))
  tab
}

const storage_key = "plant-room"

// Saves a room with this drawing, as another tab would.
pub fn store_plant(tab: BrowserTab, plant: Plant, procedures: [Procedure] = []) {
  store_text(tab, write_room(Room { plant, procedures: procedures.list() }))
}

// The same, for a room that's damaged or was saved by an older page.
pub fn store_text(tab: BrowserTab, text: Str, is_heard: Bool = true) {
  tab.store(:local, storage_key, text, is_heard: is_heard)
}

pub fn stored(tab: BrowserTab) -> Text? { tab.stored(:local, storage_key) }

// Picks an item of the Plant room menu.
pub fn pick(tab: BrowserTab, item: Str) {
  tab.click(role(:button, "Plant room"))
  tab.click(item)
}

pub fn choose(tab: BrowserTab, procedure: Str) {
  tab.click("Procedure")
  tab.click(css("[role=option] span", text: procedure))
}

// The part on the diagram that has this tag.
pub fn part(tag: Str) -> Text {
  css(".part[aria-label=\"{tag}\"], .part[aria-label^=\"{tag} \"]")
}

pub fn click_parts(tab: BrowserTab, tags: Str) {
  for tag in tags.words() { tab.click(part(tag)) }
}

pub fn record_work(tab: BrowserTab, tag: Str) {
  tab.click("Add a work step")
  tab.click(part(tag))
}

pub fn start_recording(tab: BrowserTab, name: Str) {
  tab.click("New procedure")
  tab.type("Name", name)
  tab.click("Start recording")
}

// Moves the pointer to a cell of the sheet in Draw.
pub fn point_at_cell(tab: BrowserTab, x: Int, y: Int) {
  tab.point_at(css("#drafting"), F64(40 * x), F64(40 * y))
}

pub fn click_cell(tab: BrowserTab, x: Int, y: Int) {
  point_at_cell(tab, x, y)
  tab.pointer_down()
  tab.pointer_up()
}

// Adds a part in Draw, wherever there's room.
pub fn add_part(tab: BrowserTab, kind: Str, tag: Str) {
  tab.press_in(role(:button, kind), "enter")
  tab.type("Tag", tag)
}

pub fn lay_pipe(tab: BrowserTab, from: Str, to: Str) {
  for port in [from, to] { tab.press_in(port, "enter") }
}

// Pipes a new pool into the example's suction, through a new valve that's normally open.
pub fn add_pool(tab: BrowserTab, pool: Str, valve: Str) {
  tab.click(role(:tab, "Draw"))
  add_part(tab, "Pool", pool)
  add_part(tab, "Valve", valve)
  lay_pipe(tab, "{pool} outlet", "{valve} inlet")
  lay_pipe(tab, "{valve} outlet", "T1 inlet")
}

// Flips a valve's "Seized" switch in Draw, and goes on to another tab.
pub fn toggle_seized(tab: BrowserTab, tag: Str, then: Str = "Draw") {
  tab.click(role(:tab, "Draw"))
  tab.press_in(part(tag), "enter")
  tab.click("Seized")
  tab.click(role(:tab, then))
}

// Removes a part in Draw, and goes on to another tab.
pub fn remove_part(tab: BrowserTab, tag: Str, then: Str) {
  tab.click(role(:tab, "Draw"))
  tab.press_in(part(tag), "enter")
  tab.click("Remove")
  tab.click(role(:tab, then))
}
