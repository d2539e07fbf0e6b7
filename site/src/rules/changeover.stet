// Looks for the fewest switches that keep the pools running through a repair.
//
// All that's proved of the search is which parts it may switch. It only proposes a changeover, and
// repair.stet judges the whole plan.
import ./circulation { Circulation, circulation }
import ./faults { faults_given }
import ./flow { flow }
import ./isolation { Cut }
import ./lineup { Lineup, lineup_after, normal_running, open_links, ports_of }
import ./marks { Mark }
import ./plant { Link, PartId, Plant, forward, inlet, outlet }
import ./prospects { Prospects }
import ./search { explore, turned_round }
import ./shutdown { running_to_stop }

const most_switches = 4

// The search's effort is counted and not timed, so that a drawing gets the same plan everywhere.
// This much takes about half a second in a browser.
pub const usual_effort = 5_000_000

pub type Changeover = found(switches: List<PartId>) | no_way | gave_up

// `verdicts` has each lineup that's been tried, and whether it keeps the pools running.
type Search {
  plant: Plant,
  cut: Cut,
  normal: Circulation,
  prospects: Prospects,
  choices: List<PartId>,
  most_effort: Int,
  verdicts: Map<List<PartId>, Bool> = Map(),
  effort: Int = 0,
}

fn can_be_switched(plant: Plant, cut: Cut, id: PartId) -> Bool {
  (plant.is_a(id, :valve) or plant.is_a(id, :pump))
    and not plant.is_normally_on(id)
    and not plant.is_seized(id)
    and id != cut.target
    and not cut.valves.has(id)
}

pub fn find_changeover(plant: Plant, cut: Cut, most_effort: Int) -> Changeover {
  claim if result is :found(found) {
    every id in found { can_be_switched(plant, cut, id) and not plant.is_seized(id) }
  }

  normal = circulation(plant, flow(plant, normal_running(plant)))
  var prospects = Prospects(plant, cut, normal.filtered.filter(pool => pool != cut.target))
  switches = plant.parts.keys().filter(id => can_be_switched(plant, cut, id)).sorted()
  choices = prospects.worth_trying(switches)
  var search = Search { plant, cut, normal, prospects, choices, most_effort }
  if not search.is_fine([], []) { return :no_way }
  for size in 0..=most_switches {
    answer = search.complete([], size, 0)
    if answer != :no_way { return answer }
  }

  :no_way
}

// Tries each way of adding `spare` switches to the set, from the choices at `first` and after. They
// come in the order that they were drawn, which settles ties.
fn Search.complete(edit self, set: [PartId], spare: Int, first: Int) -> Changeover {
  claim @choices == old @choices
  claim if result is :found(found) {
    every id in found { set.has(id) or @choices.has(id) }
  }

  if not @prospects.can_complete(set, spare) { return :no_way }
  if not set.is_empty() and @effort + @prospects.effort > @most_effort { return :gave_up }
  if spare == 0 {
    if not @prospects.might_do(set, @choices) { return :no_way }
    return :found(@working_order(set) else return :no_way)
  }

  for i in first..@choices.size {
    answer = @complete(set + [@choices[i]], spare - 1, i + 1)
    if answer != :no_way { return answer }
  }

  :no_way
}

// The way back goes through the same lineups as the way out, so it needs no trial of its own.
fn Search.working_order(edit self, set: [PartId]) -> List<PartId>? {
  if not @is_fine(set, []) { return none }
  isolation = running_to_stop(@plant, @cut, set) + @cut.valves
  for done in reverse 1..=isolation.size {
    if not @is_fine(set, isolation[..done]) { return none }
  }

  @finish_order([], set)
}

fn Search.finish_order(edit self, done: [PartId], left: [PartId]) -> List<PartId>? {
  claim @choices == old @choices
  claim if result is some(order) {
    every id in order { done.has(id) or left.has(id) }
  }

  if not @is_fine(done, []) { return none }
  if left.is_empty() { return done.list() }
  has_valves = left.any(id => @plant.is_a(id, :valve))
  for next in left {
    if has_valves and not @plant.is_a(next, :valve) { continue }
    if @finish_order(done + [next], left.filter(id => id != next)) is some(order) { return order }
  }

  none
}

fn Search.is_fine(edit self, put_on: [PartId], put_off: [PartId]) -> Bool {
  lineup = lineup_after(@plant, put_on, put_off)
  key = lineup.keys().sorted()
  if @verdicts.get(key) is some(verdict) { return verdict }
  verdict = @try_out(lineup)
  @verdicts[key] = verdict
  verdict
}

fn Search.try_out(edit self, lineup: Lineup) -> Bool {
  moving = flow(@plant, lineup)
  effort = effort_of_a_flow(@plant, lineup, moving)
  @effort += effort
  now = circulation(@plant, moving)
  if now.mixes_more(@normal) { return false }
  if @normal.filtered.any(pool => pool != @cut.target and not now.filtered.has(pool)) {
    return false
  }

  // If this is a whole changeover, its list of what to stop takes another flow.
  @effort += effort
  faults_given(@plant, lineup, Mark {}, moving).is_empty()
}

// The pressure model starts again for each one-way valve that it finds to be holding water back.
fn effort_of_a_flow(plant: Plant, lineup: Lineup, moving: [Link]) -> Int {
  (open, pools) = (open_links(plant, lineup), ports_of(plant, :pool))
  (fed, let_out) = (explore(open, pools), explore(turned_round(open), pools))
  holding = plant.parts.keys().count(
    id => plant.is_a(id, :one_way)
      and fed.has(inlet(id))
      and let_out.has(outlet(id))
      and not moving.has(forward(id))
  )

  size = plant.parts.size + plant.pipes.size
  (1 + holding) * size * size / 3
}
