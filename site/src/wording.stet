// The sentences in which the page explains what the rules have found.
import ./rules/draining { is_draining }
import ./rules/faults { Fault }
import ./rules/flow { flow }
import ./rules/lineup { Lineup, open_links, ports_of }
import ./rules/marks { Permit }
import ./rules/part { Kind }
import ./rules/plant { Link, PartId, Plant, backward, forward, inlet }
import ./rules/procedure { Procedure, Review, Step, departures }
import ./rules/repair { Plan }
import ./rules/search { explore, turned_round }
import ./rules/washing { Dirt }

pub fn tag(plant: Plant, id: PartId) -> Text { plant.parts.get(id)?.tag else "a removed part" }

pub fn tags(plant: Plant, ids: [PartId]) -> Text { listed(ids.map(id => tag(plant, id))) }

pub fn ends(plant: Plant, link: Link) -> Text {
  "{tag(plant, link.from.part)} to {tag(plant, link.to.part)}"
}

pub fn crossing(plant: Plant, pipe: Link, crossed: [PartId]) -> Text {
  "The pipe from {ends(plant, pipe)} crosses {tags(plant, crossed)}."
}

// Gives "V1", "V1 and V2" or "V1, V2 and V3".
pub fn listed(items: [Text]) -> Text {
  if items.size < 2 { return items.join("") }
  "{items[..items.size - 1].join(", ")} and {items[items.size - 1]}"
}

pub fn fault_title(fault: Fault) -> Str {
  match fault {
    :blocked_pump(_) => "Blocked pump"
    :dosing_without_flow(_) => "Dosing without flow"
    :draining(_) => "Unintended draining"
    :dirty_water(_) => "Dirty water to the pool"
    :removed_part => "Missing part"
    :not_isolated(_) => "Not isolated"
    :seized_valve(_) => "Seized valve"
  }
}

pub data Warning { title: Text, detail: Text }

// Parts that have the same fault share a warning, so that there are never enough to hide the
// diagram.
pub fn warnings(plant: Plant, lineup: Lineup, faults: [Fault]) -> List<Warning> {
  var groups = Map<(Text, Bool), List<Fault>>()
  for fault in faults {
    is_fed = fault is :blocked_pump(id) and can_draw(plant, lineup, id)
    groups.get_or_insert((fault_title(fault), is_fed), []).push(fault)
  }

  groups.map((sort, alike) => Warning { title: sort.0, detail: fault_detail(plant, alike, sort.1) })
}

fn fault_detail(plant: Plant, alike: [Fault], is_fed: Bool) -> Text {
  ids = alike.filter_map(faulty_part)
  (are, their, them) = if ids.size > 1 { ("are", "their", "them") } else { ("is", "its", "it") }
  they_are = "{tags(plant, ids)} {are}"
  match alike[0] {
    :blocked_pump(_) if is_fed => "{they_are} running, and {their} water has nowhere to go."
    :blocked_pump(_) => "{they_are} running, and no water can reach {them}."
    :dosing_without_flow(_) => "{they_are} putting chemical into still water."
    :draining(path) => open_path(plant, path)
    :dirty_water(dirt) => dirty_way(plant, dirt)
    :removed_part => "This step's part is no longer on the drawing."
    :not_isolated(:uncut(path)) => open_path(plant, path)
    :not_isolated(:running(machines)) => still_running(plant, machines)
    :seized_valve(_) => seized(plant, ids)
  }
}

fn still_running(plant: Plant, machines: [PartId]) -> Text {
  "{tags(plant, machines)} {if machines.size > 1 { "are" } else { "is" }} still running."
}

fn faulty_part(fault: Fault) -> PartId? {
  match fault {
    :blocked_pump(id) | :dosing_without_flow(id) | :seized_valve(id) => id
    :draining(_) | :dirty_water(_) | :removed_part | :not_isolated(_) => none
  }
}

fn can_draw(plant: Plant, lineup: Lineup, pump: PartId) -> Bool {
  explore(open_links(plant, lineup), ports_of(plant, :pool)).has(inlet(pump))
}

fn valves_along(plant: Plant, path: [Link]) -> List<PartId> {
  valves = path.filter(link => link.crosses(link.from.part) and plant.is_a(link.from.part, :valve))
  valves.map(link => link.from.part)
}

fn open_path(plant: Plant, path: [Link]) -> Text {
  ids = valves_along(plant, path)
  way = if ids.is_empty() { "with no valve between them" } else { "through {tags(plant, ids)}" }
  "{tag(plant, path[0].from.part)} is open to {tag(plant, path[path.size - 1].to.part)} {way}."
}

fn dirty_way(plant: Plant, dirt: Dirt) -> Text {
  (source, filter) = (dirt.way[0].from.part, tag(plant, dirt.filter))
  pool = tag(plant, dirt.way[dirt.way.size - 1].to.part)
  if source == dirt.filter { return "{filter} is being washed into {pool}." }
  "{tag(plant, source)} is sending unfiltered water to {pool} while {filter} is being washed."
}

pub fn flow_summary(plant: Plant, lineup: Lineup) -> Text {
  moving = flow(plant, lineup)
  if moving.is_empty() { return "No water is moving." }

  // Places that water reaches in the same way share a clause.
  var places = Map<Text, List<Text>>()
  for id, part in plant.parts {
    if part.kind is :pool | :drain and moving.any(link => link.to.part == id) {
      places.get_or_insert(way_to(plant, moving, id), []).push(part.tag)
    }
  }

  "Water is going {places.map((way, ends) => "{way} to {listed(ends)}").join(", and ")}."
}

// The filters that water has come through since it left a pool, on its way to this pool or drain.
fn way_to(plant: Plant, moving: [Link], end: PartId) -> Text {
  onward = moving.filter(link => not plant.is_a(link.from.part, :pool))
  upstream = explore(turned_round(onward), plant.ports(end))
  var filters = List<Text>()
  for id, part in plant.parts {
    if part.kind != :filter { continue }
    for (link, way) in [(forward(id), "through"), (backward(id), "backward through")] {
      if moving.has(link) and upstream.has(link.to) { filters.push("{way} {part.tag}") }
    }
  }

  if filters.is_empty() { return "unfiltered" }

  round_filters =
    moving.filter(link => not (link.crosses(link.to.part) and plant.is_a(link.to.part, :filter)))
  unfiltered = explore(round_filters, ports_of(plant, :pool))
  is_bypassed = moving.any(link => link.to.part == end and unfiltered.has(link.from))
  if is_bypassed { "partly {listed(filters)}" } else { listed(filters) }
}

pub table position(kind: Kind, is_on: Bool) -> Str {
  :valve | true  => "open"
  :valve | false => "closed"
  _      | true  => "running"
  _      | false => "stopped"
}

pub fn stuck_position(is_open: Bool) -> Str {
  if is_open { "seized open" } else { "seized shut" }
}

pub fn seized(plant: Plant, valves: [PartId]) -> Text {
  each_one = valves.map(id => "{tag(plant, id)} is {stuck_position(plant.is_normally_on(id))}")
  "{listed(each_one)}. Don't force {if valves.size > 1 { "them" } else { "it" }}."
}

pub fn permit(plant: Plant, meant: Permit) -> Text {
  match meant {
    :no_draining => "no draining"
    :backwash(filter) => "backwashing {tag(plant, filter)}"
    :rinse(filter) => "rinsing {tag(plant, filter)}"
    :any_route => "draining the pool"
  }
}

table verb(kind: Kind, is_on: Bool) -> Str {
  :valve | true  => "Open"
  :valve | false => "Close"
  _      | true  => "Start"
  _      | false => "Stop"
}

pub fn instruction(plant: Plant, id: PartId, is_on: Bool) -> Text {
  part = plant.parts.get(id) else return "Switch a removed part"
  "{verb(part.kind, is_on)} {part.title()}"
}

// A step that asks for the position that its valve is stuck in says so, or someone would try the
// handle.
pub fn step_title(plant: Plant, step: Step) -> Text {
  if step.is_work {
    return "Work on {plant.parts.get(step.part)?.title() else "a removed part"}"
  }

  asked = instruction(plant, step.part, step.is_on)
  is_stuck_there = plant.is_seized(step.part) and not plant.would_force(step.part, step.is_on)
  if is_stuck_there { "{asked} (already {stuck_position(step.is_on)})" } else { asked }
}

pub fn lock_off(plant: Plant, ids: [PartId]) -> Text {
  if ids.is_empty() { "There's nothing to lock off." } else { "Lock off {tags(plant, ids)}." }
}

pub fn verdict(plant: Plant, review: Review) -> Text {
  steps = review.stages.size - 1
  if review.passes and steps == 0 { return "There are no steps yet." }
  if review.passes { return "Passes, with no faults at any step." }
  if review.stops_short() { return "Fails, because it {still_draining(plant, review)}." }

  failed =
    List.filled_by(steps, i => i + 1).filter(stage => not review.stages[stage].faults.is_empty())
  var places = List<Text>()
  if review.first_failure() == 0 { places.push("the start") }
  if not failed.is_empty() {
    places.push(
      "{if failed.size == 1 { "step" } else { "steps" }} {listed(failed.map(stage => "{stage}"))}"
    )
  }

  "Fails at {places.join(", and at ")}."
}

pub fn unfinished(plant: Plant, review: Review) -> Text {
  "Unfinished. So far it {still_draining(plant, review)}."
}

fn still_draining(plant: Plant, review: Review) -> Text {
  "ends with {tags(plant, review.left_draining)} still draining"
}

pub fn out_of_date(plant: Plant, target: PartId) -> Text {
  why = if plant.parts.has(target) {
    "Its steps no longer cut every drawn path"
  } else {
    "The part is no longer on the drawing"
  }

  "Don't rely on this to isolate {plant.parts.get(target)?.tag else "anything"}. {why}, so make a new list in Isolate."
}

pub fn positions(plant: Plant, changes: Map<PartId, Bool>) -> Text {
  listed(changes.map((id, is_on) => "{tag(plant, id)} {position(plant.parts[id].kind, is_on)}"))
}

// Like a step's title, it says what's asked for, even of a valve that has seized since.
pub fn start(plant: Plant, procedure: Procedure) -> Text {
  asked = plant.parts.keys().filter(id => procedure.start.get(id) else plant.is_normally_on(id))
  changes = departures(plant, Set.of(asked))
  if changes.is_empty() { return "Begin from normal running" }
  "Begin with {positions(plant, changes)}"
}

// A procedure can pass and still leave a part out of its normal position, so this says how it ends.
pub fn ending(plant: Plant, procedure: Procedure) -> Text {
  lineup = procedure.ending(plant)
  changes = departures(plant, lineup)
  warning = if is_draining(plant, lineup) { " The pool is still draining." } else { "" }
  if changes.is_empty() { return "Ends in normal running.{warning}" }
  "Ends with {positions(plant, changes)}.{warning}"
}

// Any valve on such a path is seized open.
pub fn uncut_path(plant: Plant, path: [Link]) -> Text {
  no_valve = "There's no valve to close between it and {tag(plant, path[path.size - 1].to.part)}."
  stuck = valves_along(plant, path)
  if stuck.is_empty() { no_valve } else { "{no_valve} {seized(plant, stuck)}" }
}

// What a plan does to the pools. It's none if it passes and had no pool to keep running.
pub fn plan_outcome(plant: Plant, plan: Plan) -> Text? {
  if plan.keeps_running() and plan.to_keep.is_empty() { return none }
  if plan.keeps_running() { return "This plan keeps the pools running." }
  var sentences: List<Text> = [
    if plan.gave_up {
      "The search for a changeover gave up, so this plan has none. There may still be one that keeps the pools running."
    } else {
      "No changeover of up to four switches keeps the pools running."
    },
  ]

  if not plan.unfiltered.is_empty() {
    go = if plan.unfiltered.size > 1 { "go" } else { "goes" }
    sentences.push("{tags(plant, plan.unfiltered)} {go} unfiltered.")
  }

  if plan.mixes { sentences.push("One pool's water reaches another.") }
  sentences.join(" ")
}
