import ./example { example_room }
import ./sketch { id, tags }

fn cut_for(plant: Plant, tag: Str) -> Cut {
  :possible(cut) = isolate(plant, id(plant, tag)) else panic("it can be isolated")
  cut
}

// A plus is on, a minus is off, and a star is the work.
fn script(plant: Plant, plan: Plan) -> Text {
  plan.procedure.steps
    .map(step => {
      sign = if step.is_work { "*" } else if step.is_on { "+" } else { "-" }
      "{sign}{plant.parts[step.part].tag}"
    })
    .join(" ")
}

test "the list is worked out after the changeover, and the way back undoes only what changed" {
  plant = example_room().plant
  (target, changeover, steps, unfiltered) = each(
    ("H1", "V13", "+V13 -V11 -V12 *H1 +V12 +V11 -V13", ""),
    ("H1", "", "-D1 -P1 -P2 -V11 -V12 *H1 +V12 +V11 +P1 +D1", "Main pool"),
    ("P1", "V4 V5", "+V4 +V5 -D1 -P1 -V2 -V3 *P1 +V3 +V2 +P1 +D1 -V5 -V4", "Main pool"),
    (
      "H1",
      "V4 V5 P2",
      "+V4 +V5 +P2 -D1 -P1 -P2 -V11 -V12 *H1 +V12 +V11 +P2 +P1 +D1 -P2 -V5 -V4",
      "Main pool",
    ),
    ("Main pool", "", "-D1 -P1 -P2 -V1 -V14 *Main pool +V14 +V1 +P1 +D1", ""),
  )
  switches = changeover.words().list().map(tag => id(plant, tag))
  plan = plan_with(plant, "Test", cut_for(plant, target), switches)
  expect script(plant, plan) == steps and plan.review.passes
  expect tags(plant, plan.unfiltered) == unfiltered
  expect plan.keeps_running() == unfiltered.is_empty()
}

test "a plan that fails doesn't keep the pools running, though they stay filtered" {
  plant = example_room().plant
  plan = plan_with(plant, "Test", cut_for(plant, "P2"), [id(plant, "V10")])
  expect not plan.review.passes and plan.unfiltered.is_empty() and not plan.keeps_running()
}
