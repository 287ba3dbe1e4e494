test "a thread joins every bead, each to the nearest that's already joined" {
  beads = [Point { x: 0.0 }, Point { x: 300.0 }, Point { x: 100.0 }]
  expect thread_path(beads) == "M0.0 0.0 Q50.0 -20.0 100.0 0.0 M100.0 0.0 Q200.0 -40.0 300.0 0.0 "
}

expect thread_path([Point {}]) == ""
