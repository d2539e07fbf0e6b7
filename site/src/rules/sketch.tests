// Small plants for tests, written as chains of tags.
import random { Rng }
import ./example { example_room }
import ./lineup { Lineup, open_links, ports_of }
import ./part { Cell, Kind, Part, columns, rows }
import ./plant { Link, PartId, Plant, Port, inlet, outlet }
import ./procedure { Procedure }

pub fn id(plant: Plant, tag: Str) -> PartId { plant.find(tag) else panic("no part has this tag") }

pub fn on(plant: Plant, tags: Str) -> Lineup {
  Set.of(tags.words().list().map(tag => id(plant, tag)))
}

pub fn tags(plant: Plant, ids: [PartId]) -> Text {
  ids.map(part => plant.parts[part].tag).sorted().join(" ")
}

// Records these clicks from normal running. A tag with a star before it is a work step.
pub fn scripted(plant: Plant, clicks: Str) -> Procedure {
  var procedure = Procedure { id: 1, name: "Test" }
  for click in clicks.words() {
    part = id(plant, click.strip_prefix("*") else click)
    procedure.record(plant, procedure.steps.size, part, is_work: click.starts_with("*"))
  }

  procedure
}

// The parts that these links go through, with a minus after any that's crossed backward.
pub fn crossed(plant: Plant, links: [Link]) -> Text {
  through = links.filter(link => link.from.part == link.to.part)
  through
    .map(link => plant.parts[link.from.part].tag + if link.from.side == :inlet { "" } else { "-" })
    .sorted()
    .join(" ")
}

fn kind_of(tag: Str) -> Kind {
  if tag.starts_with("Pool") { return :pool }
  if tag.starts_with("Drain") { return :drain }
  Kind.all.first_where(kind => tag.starts_with(kind.prefix)) else panic("no kind has this prefix")
}

// Puts a part wherever there's room, for a plant that's too full to sketch.
fn add_anywhere(edit plant: Plant, tag: Str) -> PartId {
  for y in 1..rows {
    for x in 1..columns {
      return plant.add(Part { kind: kind_of(tag), tag, at: Cell { x, y } }) catch _ { continue }
    }
  }

  panic("the sheet is full")
}

// The plant with more chains, as in `sketch`, and with these of its parts normally on.
pub fn extended(take plant: Plant, chains: [Str], normally_on: Str = "") -> Plant {
  for chain in chains {
    parts = chain.words().list().map(tag => plant.find(tag) else add_anywhere(edit plant, tag))
    pipe_up(edit plant, parts)
  }

  for part in on(plant, normally_on) { plant.set_normally_on(part, true) }
  plant
}

// The example's plant with more chains, in which its "Main pool" is written "Main".
pub fn example_with(chains: [Str], normally_on: Str = "") -> Plant {
  var plant = example_room().plant
  pool = id(plant, "Main pool")
  plant.set_tag(pool, "Main")
  plant = extended(plant, chains, normally_on: normally_on)
  plant.set_tag(pool, "Main pool")
  plant
}

pub fn with_seized(take plant: Plant, valves: Str) -> Plant {
  for valve in on(plant, valves) { plant.set_seized(valve, true) }
  plant
}

pub fn with_some_seized(edit rng: Rng, take plant: Plant) -> Plant {
  for part in controls(plant) { plant.set_seized(part, rng.chance(0.25)) }
  plant
}

// The same pipes in the same order, with each end that's at a pool on either dot by chance.
pub fn with_dots_shuffled(edit rng: Rng, plant: Plant) -> Plant {
  var shuffled = copy plant
  for pipe in plant.pipes { shuffled.remove_pipe(pipe) }
  for pipe in plant.pipes {
    shuffled.join(either_dot(edit rng, plant, pipe.from), either_dot(edit rng, plant, pipe.to))
  }

  shuffled
}

fn either_dot(edit rng: Rng, plant: Plant, port: Port) -> Port {
  if plant.is_a(port.part, :pool) { plant.ports(port.part)[rng.below(2)] } else { port }
}

fn pipe_up(edit plant: Plant, parts: [PartId]) {
  for i in 1..parts.size {
    from = parts[i - 1]
    port = if plant.parts[from].kind.has_outlet() { outlet(from) } else { inlet(from) }
    plant.join(port, inlet(parts[i]))
  }
}

fn add_next(edit plant: Plant, kind: Kind, tag: Str) -> PartId {
  count = plant.parts.size
  plant.add(Part { kind, tag, at: Cell { x: 3 + count % 5 * 5, y: 2 + count / 5 * 3 } })
}

// In a chain such as "Pool V1 P1 Pool", each part's outlet is piped to the next one's inlet.
pub fn sketch(chains: [Str]) -> Plant {
  var plant = Plant()
  for chain in chains {
    parts =
      chain.words().list().map(tag => plant.find(tag) else add_next(edit plant, kind_of(tag), tag))
    pipe_up(edit plant, parts)
  }

  plant
}

const stock: List<Text> = ["Pool", "T1", "T2", "T3", "Drain"]

pub type Joint = Int where 0 <= it < 5
pub type Fitting = open_valve | closed_valve | one_way | running_pump | stopped_pump | doser

// One part, piped between two of a pool, three tees and a drain.
pub data Run { from: Joint, fitting: Fitting, to: Joint }
pub type Runs = List<Run> where it.size <= 14

table prefix(fitting: Fitting) -> Str {
  :open_valve or :closed_valve   => "V"
  :one_way                       => "NRV"
  :running_pump or :stopped_pump => "P"
  :doser                         => "D"
}

// A plant and its lineup, from generated values.
pub fn tangle(runs: [Run]) -> (Plant, Lineup) {
  var chains = copy stock, switched_on = ""
  for i, run in runs {
    tag = "{prefix(run.fitting)}{i}"
    chains.push("{stock[run.from]} {tag} {stock[run.to]}")
    if run.fitting is :open_valve | :running_pump | :doser { switched_on += " {tag}" }
  }

  plant = sketch(chains.map(chain => chain[..]))
  (plant, on(plant, switched_on))
}

// The id that `tangle` gives to the part in this run.
pub fn part_of_run(position: Int) -> PartId { stock.size + position }

pub fn every_run() -> List<Run> {
  var runs = List<Run>()
  for from in 0..stock.size {
    for to in 0..stock.size {
      for fitting in Fitting.all { runs.push(Run { from, fitting, to }) }
    }
  }

  runs
}

// A pool, a pump and 99 more parts in one circuit, which is about all that the sheet holds.
pub fn full_sheet() -> Plant {
  var plant = Plant()
  pool = plant.add(Part { kind: :pool, tag: "Pool", at: Cell { x: 25, y: 16 } })
  var last = pool
  for i in 0..100 {
    kind = if i == 0 { Kind.pump } else { [Kind.valve, :one_way, :doser][i % 3] }
    at = Cell { x: 1 + i % 14 * 2, y: 1 + i / 14 * 2 }
    next = plant.add(Part { kind, tag: plant.free_tag(kind), at })
    plant.join(outlet(last), inlet(next))
    last = next
  }

  plant.join(outlet(last), inlet(pool))
  plant
}

// Two pools, three tees and a drain, with up to nine parts of these sorts piped between them. Each
// valve, pump and doser is normally on or off by chance.
pub fn random_plant(edit rng: Rng, prefixes: [Str]) -> Plant {
  joints: List<Text> = ["Pool1", "Pool2", "T1", "T2", "T3", "Drain"]
  var chains = copy joints
  for i in 0..4 + rng.below(6) {
    (from, to) = (rng.below(joints.size), rng.below(joints.size))
    chains.push("{joints[from]} {prefixes[rng.below(prefixes.size)]}{i} {joints[to]}")
  }

  var plant = sketch(chains.map(chain => chain[..]))
  for part in controls(plant) { plant.set_normally_on(part, rng.chance(0.6)) }
  plant
}

pub fn controls(plant: Plant) -> List<PartId> {
  plant.parts.keys().filter(part => plant.is_operated(part))
}

// Every path along these links, from any of these ports, that never comes to the same port twice.
pub fn all_paths(links: [Link], starts: [Port]) -> List<List<Link>> {
  var found = links.filter(link => starts.has(link.from)).map(link => [link].list()), done = 0
  while done < found.size {
    path = copy found[done]
    done += 1
    for next in links {
      if next.from == path[path.size - 1].to and path.all(link => link.from != next.to) {
        found.push(path + [next])
      }
    }
  }

  found
}

// A path may go through a pool, whose two dots are one joint.
pub fn paths_to_drains(plant: Plant, lineup: Lineup) -> List<List<Link>> {
  var links = open_links(plant, lineup)
  for edit link in links {
    if plant.is_a(link.from.part, :pool) { link.from.side = :inlet }
    if plant.is_a(link.to.part, :pool) { link.to.side = :inlet }
  }

  all_paths(links, ports_of(plant, :pool))
    .filter(path => plant.is_a(path[path.size - 1].to.part, :drain))
}

pub fn valves_on(plant: Plant, path: [Link]) -> List<PartId> {
  path
    .filter(link => link.crosses(link.to.part) and plant.is_a(link.to.part, :valve))
    .map(link => link.to.part)
}
