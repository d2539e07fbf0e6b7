part of procedure

// A trainee never sees a tick beside an unsafe picture. Nor does a fitter see one beside work on a
// part that isn't isolated, whatever its mark.
pub proof fn a_tick_can_be_trusted(plant: Plant, procedure: Procedure) {
  claim if procedure.review(plant) returns review {
    every i, step in procedure.steps {
      after = review.stages[i + 1]
      if after.faults.is_empty() {
        is_safe(plant, after.lineup, step.mark)
          and if step.is_work { is_isolated(plant, after.lineup, step.part) }
      }
    }
  }
}

// No picture has a seized valve out of its normal position. And nobody who follows a procedure that
// passes has to force a handle, since each part goes where it's asked to.
pub proof fn no_handle_is_forced(plant: Plant, procedure: Procedure) {
  claim if procedure.review(plant) returns review {
    every stage in review.stages {
      every id: PartId {
        if plant.is_seized(id) { stage.lineup.has(id) == plant.is_normally_on(id) }
      }
    }
  }

  claim if procedure.review(plant) returns review {
    if review.passes {
      (every id, is_on in procedure.start { review.stages[0].lineup.has(id) == is_on })
        and every i, step in procedure.steps {
          step.is_work or review.stages[i + 1].lineup.has(step.part) == step.is_on
        }
    }
  }
}
