// Looks for the fewest switches that keep the pools running through a repair.
//
// The search isn't proved. It only proposes a changeover, and repair.stet judges the whole plan.
import ./circulation { Circulation, circulation }
import ./faults { Mark, faults }
import ./flow { flow }
import ./isolation { Cut }
import ./lineup { Lineup, lineup_after }
import ./plant { PartId, Plant }
import ./shutdown { running_to_stop }

const most_switches = 4

// The search's effort is counted and not timed, so that a drawing gets the same plan everywhere.
pub const usual_effort = 2_000_000

pub type Changeover = found(switches: List<PartId>) | no_way | gave_up

// `verdicts` has each lineup that's been tried, and whether it keeps the pools running.
type Trials {
  plant: Plant,
  cut: Cut,
  normal: Circulation,
  verdicts: Map<List<PartId>, Bool> = Map(),
  effort: Int = 0,
}

pub fn can_be_switched(plant: Plant, cut: Cut, id: PartId) -> Bool {
  (plant.is_a(id, :valve) or plant.is_a(id, :pump))
    and not plant.is_normally_on(id)
    and id != cut.target
    and not cut.valves.has(id)
}

pub fn find_changeover(plant: Plant, cut: Cut, most_effort: Int) -> Changeover {
  normal = circulation(plant, flow(plant, lineup_after(plant, [], [])))
  var trials = Trials { plant, cut, normal }
  if not trials.is_fine([], []) { return :no_way }

  choices = plant.parts.keys().filter(id => can_be_switched(plant, cut, id))
  var sets: List<List<PartId>> = [[]]
  while not sets.is_empty() {
    var larger = Set<List<PartId>>()
    for set in sets {
      if not set.is_empty() and trials.effort > most_effort { return :gave_up }
      if trials.working_order(set) is some(order) { return :found(order) }
      if set.size == most_switches { continue }
      for id in choices.filter(id => not set.has(id)) { larger.add((set + [id]).sorted()) }
    }

    // Ids go up as parts are drawn, so this settles ties.
    sets = larger.keys().sorted()
  }

  :no_way
}

// The way back goes through the same lineups as the way out, so it needs no trial of its own.
fn Trials.working_order(edit self, set: [PartId]) -> List<PartId>? {
  if not @is_fine(set, []) { return none }
  @effort += 2 * effort_of_a_flow(@plant)
  isolation = running_to_stop(@plant, @cut, set) + @cut.valves
  for done in reverse 1..=isolation.size {
    if not @is_fine(set, isolation[..done]) { return none }
  }

  @finish_order([], set)
}

fn Trials.finish_order(edit self, done: [PartId], left: [PartId]) -> List<PartId>? {
  if not @is_fine(done, []) { return none }
  if left.is_empty() { return done.list() }
  has_valves = left.any(id => @plant.is_a(id, :valve))
  for next in left {
    if has_valves and not @plant.is_a(next, :valve) { continue }
    if @finish_order(done + [next], left.filter(id => id != next)) is some(order) { return order }
  }

  none
}

fn Trials.is_fine(edit self, put_on: [PartId], put_off: [PartId]) -> Bool {
  lineup = lineup_after(@plant, put_on, put_off)
  key = lineup.keys().sorted()
  if @verdicts.get(key) is some(verdict) { return verdict }
  verdict = @try_out(lineup)
  @verdicts[key] = verdict
  verdict
}

fn Trials.try_out(edit self, lineup: Lineup) -> Bool {
  @effort += effort_of_a_flow(@plant)
  now = circulation(@plant, flow(@plant, lineup))
  if now.mixes_more(@normal) or not now.unfiltered(@normal, @cut.target).is_empty() { return false }
  @effort += 2 * effort_of_a_flow(@plant)
  faults(@plant, lineup, Mark {}).is_empty()
}

fn effort_of_a_flow(plant: Plant) -> Int { plant.pipes.size * plant.pipes.size }
