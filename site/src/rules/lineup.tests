import ./sketch { crossed, id, on, sketch, with_seized }

test "what each part lets through, when it's off and when it's on" {
  plant = sketch(["Pool V1 NRV1 P1 D1 T1 Drain"])
  expect crossed(plant, open_links(plant, on(plant, ""))) == "D1 D1- NRV1 P1 P1-"
  expect crossed(plant, open_links(plant, on(plant, "V1 P1 D1"))) == "D1 D1- NRV1 P1 V1 V1-"
}

test "nothing moves a seized valve, whether it's stuck open or shut" {
  plant = with_seized(sketch(["Pool V1 V2 V3 Pool"], normally_on: "V1"), "V1 V2")
  (v1, v2, v3) = (id(plant, "V1"), id(plant, "V2"), id(plant, "V3"))
  expect lineup_after(plant, [v2, v3], [v1]) == on(plant, "V1 V3")
  expect switched(plant, on(plant, "V1"), each(v1, v2), each(true, false)) == on(plant, "V1")
}
