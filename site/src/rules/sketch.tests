// Plants, lineups and procedures for tests, written by their parts' tags.
import ./example { example_room }
import ./isolation { Cut, isolate }
import ./lineup { Lineup }
import ./part { Cell, Kind, Part, columns, rows }
import ./plant { Link, PartId, Plant, inlet, outlet }
import ./procedure { Procedure, departures }

// In a chain such as "Pool V1 P1 Pool", each part's outlet is piped to the next one's inlet. A tag
// gives its part's kind, and the parts are drawn in the order that they're first named.
pub fn sketch(chains: [Str], normally_on: Str = "") -> Plant {
  extended(Plant(), chains, normally_on)
}

// The example's plant with more chains, in which its "Main pool" is written "Main".
pub fn example_with(chains: [Str], normally_on: Str = "") -> Plant {
  var plant = example_room().plant
  pool = id(plant, "Main pool")
  plant.set_tag(pool, "Main")
  plant = extended(plant, chains, normally_on)
  plant.set_tag(pool, "Main pool")
  plant
}

pub fn with_seized(take plant: Plant, valves: Str) -> Plant {
  for valve in on(plant, valves) { plant.set_seized(valve, true) }
  plant
}

pub fn id(plant: Plant, tag: Str) -> PartId { plant.find(tag) else panic("no part has this tag") }

pub fn ids(plant: Plant, tags: Str) -> List<PartId> {
  tags.words().list().map(tag => id(plant, tag))
}

pub fn on(plant: Plant, tags: Str) -> Lineup { Set.of(ids(plant, tags)) }

pub fn tags(plant: Plant, parts: [PartId]) -> Text {
  parts.map(part => plant.parts[part].tag).sorted().join(" ")
}

pub fn tags_in_order(plant: Plant, parts: [PartId]) -> Text {
  parts.map(part => plant.parts[part].tag).join(" ")
}

// Records these clicks, from normal running unless it's given a start. A tag with a star before it
// is a work step.
pub fn scripted(plant: Plant, clicks: Str, start: Lineup? = none) -> Procedure {
  var procedure = Procedure { id: 1, name: "Test" }
  if start is some(lineup) { procedure.start = departures(plant, lineup) }
  for click in clicks.words() {
    part = id(plant, click.strip_prefix("*") else click)
    procedure.record(plant, procedure.steps.size, part, is_work: click.starts_with("*"))
  }

  procedure
}

pub fn cut_for(plant: Plant, tag: Str) -> Cut {
  :possible(cut) = isolate(plant, id(plant, tag)) else panic("it can be isolated")
  cut
}

// The parts that these links go through, with a minus after any that's crossed backward.
pub fn crossed(plant: Plant, links: [Link]) -> Text {
  through = links.filter(link => link.from.part == link.to.part)
  through
    .map(link => plant.parts[link.from.part].tag + if link.from.side == :inlet { "" } else { "-" })
    .sorted()
    .join(" ")
}

pub fn controls(plant: Plant) -> List<PartId> {
  plant.parts.keys().filter(part => plant.is_operated(part))
}

// A small plant is spread out in five rows of five, so that a page test can click its parts.
fn extended(take plant: Plant, chains: [Str], normally_on: Str) -> Plant {
  named = Set.of(chains.flat_map(chain => chain.words().list().map(tag => "{tag}")))
  new_tags = named.keys().filter(tag => plant.find(tag) is none)
  is_small = plant.parts.size + new_tags.size <= 25
  for tag in new_tags {
    if is_small { add_spread_out(edit plant, tag) } else { add_anywhere(edit plant, tag) }
  }

  for chain in chains { pipe_up(edit plant, ids(plant, chain)) }
  for part in ids(plant, normally_on) { plant.set_normally_on(part, true) }
  plant
}

fn add_spread_out(edit plant: Plant, tag: Str) {
  count = plant.parts.size
  at = Cell { x: 3 + count % 5 * 5, y: 2 + count / 5 * 3 }
  _ = plant.add(Part { kind: kind_of(tag), tag, at })
}

fn add_anywhere(edit plant: Plant, tag: Str) {
  for y in 1..rows {
    for x in 1..columns {
      _ = plant.add(Part { kind: kind_of(tag), tag, at: Cell { x, y } }) catch _ { continue }
      return
    }
  }

  panic("the sheet is full")
}

fn kind_of(tag: Str) -> Kind {
  if tag.starts_with("Pool") { return :pool }
  if tag.starts_with("Drain") { return :drain }
  Kind.all.first_where(kind => tag.starts_with(kind.prefix)) else panic("no kind has this prefix")
}

fn pipe_up(edit plant: Plant, parts: [PartId]) {
  for i in 1..parts.size {
    from = parts[i - 1]
    port = if plant.parts[from].kind.has_outlet() { outlet(from) } else { inlet(from) }
    plant.join(port, inlet(parts[i]))
  }
}
