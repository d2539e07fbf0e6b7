// Plants, lineups and procedures for tests, written by their parts' tags.
import ./example { example_room }
import ./lineup { Lineup }
import ./part { Cell, Kind, Part, columns, rows }
import ./plant { Link, PartId, Plant, inlet, outlet }
import ./procedure { Procedure }

pub fn id(plant: Plant, tag: Str) -> PartId { plant.find(tag) else panic("no part has this tag") }

pub fn on(plant: Plant, tags: Str) -> Lineup {
  Set.of(tags.words().list().map(tag => id(plant, tag)))
}

pub fn tags(plant: Plant, ids: [PartId]) -> Text {
  ids.map(part => plant.parts[part].tag).sorted().join(" ")
}

// Records these clicks from normal running. A tag with a star before it is a work step.
pub fn scripted(plant: Plant, clicks: Str) -> Procedure {
  var procedure = Procedure { id: 1, name: "Test" }
  for click in clicks.words() {
    part = id(plant, click.strip_prefix("*") else click)
    procedure.record(plant, procedure.steps.size, part, is_work: click.starts_with("*"))
  }

  procedure
}

// The parts that these links go through, with a minus after any that's crossed backward.
pub fn crossed(plant: Plant, links: [Link]) -> Text {
  through = links.filter(link => link.from.part == link.to.part)
  through
    .map(link => plant.parts[link.from.part].tag + if link.from.side == :inlet { "" } else { "-" })
    .sorted()
    .join(" ")
}

fn kind_of(tag: Str) -> Kind {
  if tag.starts_with("Pool") { return :pool }
  if tag.starts_with("Drain") { return :drain }
  Kind.all.first_where(kind => tag.starts_with(kind.prefix)) else panic("no kind has this prefix")
}

// Puts a part wherever there's room, for a plant that's too full to sketch.
fn add_anywhere(edit plant: Plant, tag: Str) -> PartId {
  for y in 1..rows {
    for x in 1..columns {
      return plant.add(Part { kind: kind_of(tag), tag, at: Cell { x, y } }) catch _ { continue }
    }
  }

  panic("the sheet is full")
}

// The plant with more chains, as in `sketch`, and with these of its parts normally on.
pub fn extended(take plant: Plant, chains: [Str], normally_on: Str = "") -> Plant {
  for chain in chains {
    parts = chain.words().list().map(tag => plant.find(tag) else add_anywhere(edit plant, tag))
    pipe_up(edit plant, parts)
  }

  for part in on(plant, normally_on) { plant.set_normally_on(part, true) }
  plant
}

// The example's plant with more chains, in which its "Main pool" is written "Main".
pub fn example_with(chains: [Str], normally_on: Str = "") -> Plant {
  var plant = example_room().plant
  pool = id(plant, "Main pool")
  plant.set_tag(pool, "Main")
  plant = extended(plant, chains, normally_on: normally_on)
  plant.set_tag(pool, "Main pool")
  plant
}

pub fn with_seized(take plant: Plant, valves: Str) -> Plant {
  for valve in on(plant, valves) { plant.set_seized(valve, true) }
  plant
}

fn pipe_up(edit plant: Plant, parts: [PartId]) {
  for i in 1..parts.size {
    from = parts[i - 1]
    port = if plant.parts[from].kind.has_outlet() { outlet(from) } else { inlet(from) }
    plant.join(port, inlet(parts[i]))
  }
}

fn add_next(edit plant: Plant, kind: Kind, tag: Str) -> PartId {
  count = plant.parts.size
  plant.add(Part { kind, tag, at: Cell { x: 3 + count % 5 * 5, y: 2 + count / 5 * 3 } })
}

// In a chain such as "Pool V1 P1 Pool", each part's outlet is piped to the next one's inlet.
pub fn sketch(chains: [Str]) -> Plant {
  var plant = Plant()
  for chain in chains {
    parts =
      chain.words().list().map(tag => plant.find(tag) else add_next(edit plant, kind_of(tag), tag))
    pipe_up(edit plant, parts)
  }

  plant
}

pub fn controls(plant: Plant) -> List<PartId> {
  plant.parts.keys().filter(part => plant.is_operated(part))
}
