// The things that can stand in a plant room, and where they sit on the drawing.
import json { Json }

// Water runs through a part that's inline, from one of its two ports to the other. `reach` is how
// far the ports are from the part's middle, and `girth` is half its width, both in half cells.
pub table Kind | label: Str      | prefix: Str | is_inline: Bool | reach: Int | girth: Int {
  valve        | "Valve"         | "V"         | true            | 1          | 1
  one_way      | "One-way valve" | "NRV"       | true            | 1          | 1
  pump         | "Pump"          | "P"         | true            | 1          | 1
  filter       | "Filter"        | "F"         | true            | 3          | 2
  doser        | "Doser"         | "D"         | true            | 1          | 1
  strainer     | "Strainer"      | "S"         | true            | 1          | 1
  heater       | "Heater"        | "H"         | true            | 2          | 1
  tee          | "Tee"           | "T"         | false           | 0          | 0
  pool         | "Pool"          | "Pool "     | false           | 4          | 2
  drain        | "Drain"         | "Drain "    | false           | 1          | 1
}

// Whether an operator can open and close it, or start and stop it.
pub fn Kind.is_operated(self) -> Bool { self is :valve | :pump | :doser }

// Every part has an inlet, and a tee or a drain has nothing else.
pub fn Kind.has_outlet(self) -> Bool { self is not :tee | :drain }

// The way that a part points, from its inlet to its outlet.
pub table Facing | dx: Int | dy: Int | degrees: Int {
  east           | 1       | 0       | 0
  south          | 0       | 1       | 90
  west           | -1      | 0       | 180
  north          | 0       | -1      | 270
}

pub fn Facing.turned(self) -> Facing { Facing.all[(Int(self) + 1) % 4] }

pub const columns = 28
pub const rows = 17

pub data Cell { x: Int, y: Int } where 0 < x < columns and 0 < y < rows

// The cell of the sheet that's nearest to this place.
pub fn Cell.nearest(x: Int, y: Int) -> Cell {
  Cell { x: x.clamp(1, columns - 1), y: y.clamp(1, rows - 1) }
}

// `tag` is what's stamped on the part, such as V6, and `name` says what it's for. A part that's
// "on" is an open valve, or a pump or a doser that's running. A valve that's seized is stuck in its
// normal position.
pub data Part {
  kind: Kind,
  tag: Text,
  name: Text = "",
  at: Cell,
  facing: Facing = :east,
  is_normally_on: Bool = false,
  is_seized: Bool = false,
}

pub Part is Json

pub fn Part.title(self) -> Text {
  if @name.is_empty() { @tag } else { "{@tag} {@name}" }
}

pub fn Part.is_level(self) -> Bool { @facing is :east | :west }

pub fn Part.half_width(self) -> Int {
  if @is_level() { @kind.reach } else { @kind.girth }
}

pub fn Part.half_height(self) -> Int {
  if @is_level() { @kind.girth } else { @kind.reach }
}

pub fn Part.is_on_sheet(self) -> Bool {
  @half_width() <= 2 * min(@at.x, columns - @at.x)
    and @half_height() <= 2 * min(@at.y, rows - @at.y)
}

// Parts may not even touch, since they would then look joined when they aren't.
pub fn Part.is_clear_of(self, other: Part) -> Bool {
  2 * (@at.x - other.at.x).abs() > @half_width() + other.half_width()
    or 2 * (@at.y - other.at.y).abs() > @half_height() + other.half_height()
}
