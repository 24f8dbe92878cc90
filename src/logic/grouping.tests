expect group([:outage(3), :local, :outage(4), :outage(3), :local, :unknown]) == [0, 1, 2, 0, 4, 5]
expect group([:waiting("a"), :outage(0), :waiting("b"), :waiting("a")]) == [0, 1, 2, 0]

fn kept(incidents: [Text], groups: [Int]) -> Map<Int, Text> { carry_on(moves(incidents, groups)) }

test "in a merge, the larger incident carries on, or else the older" {
  expect kept(["a", "b", "b"], [0, 0, 0]) == Map.of_pairs([(0, "b")])
  expect kept(["b", "a"], [0, 0]) == Map.of_pairs([(0, "a")])
}

test "in a split, the incident stays with most of its complaints" {
  expect kept(["a", "a", "a"], [0, 1, 1]) == Map.of_pairs([(1, "a")])
}

test "a complaint can cross from one incident to another, and both carry on" {
  expect kept(["a", "a", "a", "b"], [0, 0, 2, 2]) == Map.of_pairs([(0, "a"), (2, "b")])
}
