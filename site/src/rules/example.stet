// The plant room that a first visit opens with. It has duty and standby pumps, a sand filter with
// the usual five valves, a heater with a bypass, and chlorine dosing on the return.
import ./marks { Permit }
import ./part { Cell, Facing, Kind, Part }
import ./plant { PartId, Plant, inlet, outlet }
import ./procedure { Procedure, Step }
import ./room { Room }

table Fitted | kind: Kind | tag: Str | purpose: Str | x: Int | y: Int | facing: Facing
    | is_on: Bool {
  pool  | :pool     | "Main pool" | ""               | 6  | 2  | :west  | false
  v1    | :valve    | "V1"        | "Pool suction"   | 2  | 5  | :south | true
  s1    | :strainer | "S1"        | "Strainer"       | 2  | 8  | :south | false
  t1    | :tee      | "T1"        | ""               | 2  | 11 | :east  | false
  v2    | :valve    | "V2"        | "Duty in"        | 4  | 11 | :east  | true
  p1    | :pump     | "P1"        | "Duty pump"      | 6  | 11 | :east  | true
  nrv1  | :one_way  | "NRV1"      | ""               | 8  | 11 | :east  | false
  v3    | :valve    | "V3"        | "Duty out"       | 10 | 11 | :east  | true
  v4    | :valve    | "V4"        | "Standby in"     | 4  | 14 | :east  | false
  p2    | :pump     | "P2"        | "Standby pump"   | 6  | 14 | :east  | false
  nrv2  | :one_way  | "NRV2"      | ""               | 8  | 14 | :east  | false
  v5    | :valve    | "V5"        | "Standby out"    | 10 | 14 | :east  | false
  t2    | :tee      | "T2"        | ""               | 12 | 11 | :east  | false
  t3    | :tee      | "T3"        | ""               | 14 | 11 | :east  | false
  v6    | :valve    | "V6"        | "Filter inlet"   | 16 | 8  | :east  | true
  t4    | :tee      | "T4"        | ""               | 18 | 8  | :east  | false
  f1    | :filter   | "F1"        | "Sand filter"    | 18 | 11 | :south | false
  t5    | :tee      | "T5"        | ""               | 18 | 14 | :east  | false
  t6    | :tee      | "T6"        | ""               | 22 | 14 | :east  | false
  v7    | :valve    | "V7"        | "Filter outlet"  | 25 | 14 | :east  | true
  v8    | :valve    | "V8"        | "Backwash waste" | 20 | 8  | :east  | false
  v9    | :valve    | "V9"        | "Backwash inlet" | 16 | 14 | :east  | false
  v10   | :valve    | "V10"       | "Rinse"          | 22 | 12 | :north | false
  t7    | :tee      | "T7"        | ""               | 22 | 8  | :east  | false
  drain | :drain    | "Drain"     | ""               | 24 | 10 | :south | false
  t8    | :tee      | "T8"        | ""               | 27 | 5  | :east  | false
  v11   | :valve    | "V11"       | "Heater in"      | 24 | 2  | :west  | true
  h1    | :heater   | "H1"        | "Heater"         | 21 | 2  | :west  | false
  v12   | :valve    | "V12"       | "Heater out"     | 18 | 2  | :west  | true
  v13   | :valve    | "V13"       | "Heater bypass"  | 21 | 5  | :west  | false
  t9    | :tee      | "T9"        | ""               | 16 | 2  | :east  | false
  d1    | :doser    | "D1"        | "Chlorine"       | 13 | 2  | :west  | true
  v14   | :valve    | "V14"       | "Pool return"    | 10 | 2  | :west  | true
}

// In each run, a part's outlet is piped to the next one's inlet.
const runs: List<List<Fitted>> = [
  [:pool, :v1, :s1, :t1, :v2, :p1, :nrv1, :v3, :t2, :t3, :v6, :t4, :f1, :t5, :t6, :v7, :t8],
  [:t8, :v11, :h1, :v12, :t9, :d1, :v14, :pool],
  [:t1, :v4, :p2, :nrv2, :v5, :t2],
  [:t3, :v9, :t5],
  [:t4, :v8, :t7, :drain],
  [:t6, :v10, :t7],
  [:t8, :v13, :t9],
]

pub fn example_room() -> Room {
  plant = example_plant() catch _ { panic("the example can't be drawn") }
  Room { plant, procedures: [backwash(plant), changeover(plant), hurried_backwash(plant)] }
}

// Parts are numbered from zero as they're added, which is in the table's order.
fn Fitted.id(self) -> PartId { Int(self) }

fn example_plant() -> Plant {
  var plant = Plant()
  for row in Fitted.all {
    at = Cell { x: row.x, y: row.y }
    _ = plant.add(Part {
      kind: row.kind,
      tag: row.tag,
      name: row.purpose,
      at,
      facing: row.facing,
      is_normally_on: row.is_on,
    })
  }

  for run in runs {
    for i in 1..run.size {
      from = run[i - 1]
      plant.join(
        if from.kind.has_outlet() { outlet(from.id()) } else { inlet(from.id()) },
        inlet(run[i].id()),
      )
    }
  }

  plant
}

// A step as it's written below. `meant` is what its mark is for, if it has one.
data Click { part: Fitted, is_on: Bool, meant: Permit?, note: Str }

fn on(part: Fitted, meant: Permit? = none, note: Str = "") -> Click {
  Click { part, is_on: true, meant, note }
}

fn off(part: Fitted, meant: Permit? = none, note: Str = "") -> Click {
  Click { part, is_on: false, meant, note }
}

// Each mark is given for the plant as it is after its own step.
fn recorded(plant: Plant, id: Int, name: Str, clicks: [Click]) -> Procedure {
  var procedure = Procedure { id, name }
  for i, click in clicks {
    step = Step { id: i + 1, part: click.part.id(), is_on: click.is_on, note: click.note }
    procedure.steps.push(step)
    permit = click.meant else continue
    procedure.steps[i].mark = permit.given_at(plant, procedure.ending(plant))
  }

  procedure
}

fn backwash(plant: Plant) -> Procedure {
  washing = Permit.backwash(Fitted.f1.id())
  rinsing = Permit.rinse(Fitted.f1.id())
  recorded(plant, 1, "Backwash the filter", [
    off(:d1, note: "Always stop dosing before the flow stops."),
    off(:p1),
    off(:v6),
    off(:v7),
    on(:v8),
    on(:v9, washing),
    on(:p1, washing, note: "Run until the waste water is clear."),
    off(:p1, washing),
    off(:v9),
    off(:v8),
    on(:v10),
    on(:v6, rinsing),
    on(:p1, rinsing, note: "A short rinse settles the sand."),
    off(:p1, rinsing),
    off(:v10),
    on(:v7),
    on(:p1),
    on(:d1, note: "Dose only once water is moving again."),
  ])
}

fn changeover(plant: Plant) -> Procedure {
  recorded(plant, 2, "Change to the standby pump", [
    on(:v4),
    on(:v5),
    on(:p2, note: "Both pumps run for a moment, so the dosing never loses its flow."),
    off(:p1),
    off(:v3),
    off(:v2),
  ])
}

// This one makes each of the three mistakes, to show what a failure looks like.
fn hurried_backwash(plant: Plant) -> Procedure {
  recorded(plant, 3, "Backwash in a hurry", [
    off(:p1), off(:d1), off(:v7), on(:v8), off(:v6), on(:p1), on(:v9, :backwash(Fitted.f1.id())),
  ])
}
