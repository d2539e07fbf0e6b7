// Generated plants, and random changes to a plant.
import random { Rng }
import ./lineup { Lineup }
import ./plant { PartId, Plant, Port }
import ./sketch { controls, on, sketch }

// Two pools, three tees and a drain, with up to nine parts of these sorts piped between them. Each
// valve, pump and doser is normally on or off by chance.
pub fn random_plant(edit rng: Rng, prefixes: [Str]) -> Plant {
  joints: List<Text> = ["Pool1", "Pool2", "T1", "T2", "T3", "Drain"]
  var chains = copy joints
  for i in 0..4 + rng.below(6) {
    (from, to) = (rng.below(joints.size), rng.below(joints.size))
    chains.push("{joints[from]} {prefixes[rng.below(prefixes.size)]}{i} {joints[to]}")
  }

  var plant = sketch(chains.map(chain => chain[..]))
  for part in controls(plant) { plant.set_normally_on(part, rng.chance(0.6)) }
  plant
}

pub fn with_some_seized(edit rng: Rng, take plant: Plant) -> Plant {
  for part in controls(plant) { plant.set_seized(part, rng.chance(0.25)) }
  plant
}

// The same pipes in the same order, with each end that's at a pool on either dot by chance.
pub fn with_dots_shuffled(edit rng: Rng, plant: Plant) -> Plant {
  var shuffled = copy plant
  for pipe in plant.pipes { shuffled.remove_pipe(pipe) }
  for pipe in plant.pipes {
    shuffled.join(either_dot(edit rng, plant, pipe.from), either_dot(edit rng, plant, pipe.to))
  }

  shuffled
}

fn either_dot(edit rng: Rng, plant: Plant, port: Port) -> Port {
  if plant.is_a(port.part, :pool) { plant.ports(port.part)[rng.below(2)] } else { port }
}

const stock: List<Text> = ["Pool", "T1", "T2", "T3", "Drain"]

pub type Joint = Int where 0 <= it < 5
pub type Fitting = open_valve | closed_valve | one_way | running_pump | stopped_pump | doser

// One part, piped between two of a pool, three tees and a drain.
pub data Run { from: Joint, fitting: Fitting, to: Joint }
pub type Runs = List<Run> where it.size <= 14

table prefix(fitting: Fitting) -> Str {
  :open_valve or :closed_valve   => "V"
  :one_way                       => "NRV"
  :running_pump or :stopped_pump => "P"
  :doser                         => "D"
}

// A plant and its lineup, from generated values.
pub fn tangle(runs: [Run]) -> (Plant, Lineup) {
  var chains = copy stock, switched_on = ""
  for i, run in runs {
    tag = "{prefix(run.fitting)}{i}"
    chains.push("{stock[run.from]} {tag} {stock[run.to]}")
    if run.fitting is :open_valve | :running_pump | :doser { switched_on += " {tag}" }
  }

  plant = sketch(chains.map(chain => chain[..]))
  (plant, on(plant, switched_on))
}

// The id that `tangle` gives to the part in this run.
pub fn part_of_run(position: Int) -> PartId { stock.size + position }

pub fn every_run() -> List<Run> {
  var runs = List<Run>()
  for from in 0..stock.size {
    for to in 0..stock.size {
      for fitting in Fitting.all { runs.push(Run { from, fitting, to }) }
    }
  }

  runs
}
