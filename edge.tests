test "an edge keeps the farthest place and the largest deltas" {
  place = each(0, ((1 << 30) + 1) * phases - 1)
  delta = each(-65_535, -1, 0, 65_535)
  edge = Edge.new(place, delta)
  expect edge.place() == place and edge.delta() == delta and edge.phase() == place % phases
}
