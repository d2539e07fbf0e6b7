import ./sketch { crossed, on, sketch }

test "what each part lets through, when it's off and when it's on" {
  plant = sketch(["Pool V1 NRV1 P1 D1 T1 Drain"])
  expect crossed(plant, open_links(plant, on(plant, ""))) == "D1 D1- NRV1 P1 P1-"
  expect crossed(plant, open_links(plant, on(plant, "V1 P1 D1"))) == "D1 D1- NRV1 P1 V1 V1-"
}
