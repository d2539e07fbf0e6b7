import ./sketch { cut_for, sketch, tags_in_order }

// The example's pipework, packed tight, with a prefix on each number, so that V6 becomes V1.6.
fn circuit(n: Int) -> List<Text> {
  [
    "Pool# V#1 S#1 T#1 V#2 P#1 NRV#1 V#3 T#3 V#6 T#4 F#1 T#5 V#7 T#8 V#11 H#1 V#12 T#9 D#1 V#14 Pool#",
    "T#1 V#4 P#2 NRV#2 V#5 T#3 V#9 T#5 V#10 T#7",
    "T#4 V#8 T#7 Drain",
    "T#8 V#13 T#9",
  ].map(chain => chain.replace("#", "{n}."))
}

fn running(n: Int) -> Text {
  "V#1 V#2 P#1 V#3 V#6 V#7 V#11 V#12 D#1 V#14 ".replace("#", "{n}.")
}

fn copies(count: Int, chain: Str) -> List<Text> {
  List.filled_by(count, i => chain.replace("#", "{i + 100}"))
}

const spa: List<Text> = ["PoolSpa V15 P3 V16 F2 PoolSpa", "PoolSpa V17 T1.1", "T1.3 V18 F2"]

pub type Crowd =
  | bypasses
  | spare_pumps
  | dead_legs
  | three_circuits
  | spa_and_bypasses
  | stages
  | dosers
  | fan
  | one_ways

// Plants of about 100 parts, each hard on the search in its own way. What's in the way is drawn
// first.
pub fn crowded(crowd: Crowd) -> Plant {
  spa_on = "{running(1)} V15 P3 V16"
  standby: List<Text> = ["PoolSpa V19 P4 V20 V21 F2"]
  (chains, normally_on) = match crowd {
    :bypasses => (copies(70, "T1.8 V# T1.9") + circuit(1), running(1))
    :spare_pumps => (copies(24, "T1.1 V#a P# V#b T1.3") + circuit(1), running(1))
    :dead_legs =>
      (copies(30, "T1.3 V#a") + copies(28, "T1.1 V#b Drain") + circuit(1) + spa + standby, spa_on)
    :three_circuits =>
      (circuit(1) + circuit(2) + circuit(3) + spa + standby, spa_on + " " + running(2) + running(3))
    :spa_and_bypasses => (copies(62, "T1.8 V# T1.9") + circuit(1) + spa, spa_on)
    :stages => (
      copies(17, "T1.3 V#a T21 V#b T22 V#c F2") + copies(16, "F2 V#d T1.8") + circuit(1),
      running(1),
    )
    :dosers => (
      circuit(1) + ["T1.9 {copies(35, "D# V#").join(" ")} Pool1."],
      running(1) + copies(35, "D# V#").join(" "),
    )
    :one_ways =>
      (copies(30, "T1.8 V# T1.9") + copies(32, "T1.9 NRV# T1.3") + circuit(1) + spa, spa_on)
    :fan => (circuit(1) + copies(70, "H1.1 V# T1.9"), running(1) + copies(70, "V#").join(" "))
  }

  sketch(chains.map(chain => chain[..]), normally_on: normally_on)
}

test "on about 100 parts, it finds the changeover or that there's none, unless too many nearly work" {
  set_time_limit(120s)
  (crowd, tag, expected) = each(
    (Crowd.bypasses, "P1.1", "V1.4 V1.5 P1.2"),
    (:bypasses, "F1.1", "no way"),
    (:spare_pumps, "P1.1", "V100a V100b P100"),
    (:spare_pumps, "H1.1", "V1.13"),
    (:dead_legs, "P3", "V19 V20 V21 P4"),
    (:three_circuits, "P3", "V19 V20 V21 P4"),
    (:stages, "F1.1", "V100a V100b V100c V100d"),
    (:dosers, "F1.1", "no way"),
    (:fan, "H1.1", "V1.13"),
    (:spa_and_bypasses, "P3", "gave up"),
    (:one_ways, "P3", "gave up"),
  )
  plant = crowded(crowd)
  cut = cut_for(plant, tag)
  expect plant.parts.size >= 100
  expect expected == match find_changeover(plant, cut, usual_effort) {
    :found(switches) => tags_in_order(plant, switches)
    :no_way => "no way"
    :gave_up => "gave up"
  }
}
