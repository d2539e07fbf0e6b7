part of drill

// The step at `from` is now at `to`, those between have moved down, and the marks have stayed.
spec fn is_moved(was: Procedure, now: Procedure, from: Int, to: Int) -> Bool {
  0 <= to <= from < was.steps.size
    and identical(now.start, was.start)
    and now.steps.size == was.steps.size
    and every i in 0..was.steps.size {
      source = if i == to { from } else if to < i <= from { i - 1 } else { i }
      now.steps[i] == Step { ..was.steps[source], mark: was.steps[i].mark }
    }
}

proof fn moving_a_valve_reorders(
  plant: Plant,
  was: Procedure,
  now: Procedure,
  from: Int,
  to: Int,
  end: Int,
) {
  require is_moved(was, now, from, to) and from < end
  require every i in to..from { was.steps[i].part != was.steps[from].part }
  require every i in to..=from { turns_a_valve(plant, was.steps[i]) }
  require is_permutation(switches(now.steps), switches(was.steps))
  claim is_reordering(plant, was, now, to, end)

  prove every stage in 0..=was.steps.size {
    every id: PartId {
      if stage <= to or stage > from {
        is_on_at(plant, now, stage, id) == is_on_at(plant, was, stage, id)
      }
    }
  } by {
    lineup_after_move(plant, was, now, from, to, stage, id)
  }
}

// Between the two places the moved part is ahead, and the others are one stage behind.
proof fn lineup_after_move(
  plant: Plant,
  was: Procedure,
  now: Procedure,
  from: Int,
  to: Int,
  stage: Int,
  id: PartId,
) {
  require is_moved(was, now, from, to) and 0 <= stage <= was.steps.size
  require not was.steps[from].is_work
  require every i in to..from { was.steps[i].part != was.steps[from].part }
  claim is_on_at(plant, now, stage, id)
    == if stage <= to or stage > from or plant.is_seized(id) {
      is_on_at(plant, was, stage, id)
    } else if id == was.steps[from].part {
      was.steps[from].is_on
    } else {
      is_on_at(plant, was, stage - 1, id)
    }

  if stage > 0 { lineup_after_move(plant, was, now, from, to, stage - 1, id) }
}
