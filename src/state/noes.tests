import ./testing/shape { Shape }

// Few histories have a weak complaint that leaves a recovery, beside an outage that it can't join.
test "a no about weak service isn't a fresh report of it" {
  var world = World(Shape { links: [(0, 2), (1, 2)], hot: [2, 2, 1, 1, 1], cold: [0; 5] })
  for apartment in 0..2 { _ = world.report(apartment, :hot, :weak) }
  id = world.rounds()[0].id
  world.repair(id, "2")
  world.now += 1h
  for apartment in 2..5 { _ = world.report(apartment, :hot, :out) }
  for apartment in 3..5 { _ = world.report(apartment, :cold, :out) }
  world.answer(0, world.listed_for(0)[0], :is_it_back, :no)
  expect world.rounds().map(it => it.incident.blame)
    == [:outage("0"), :partial("1"), :recovering("2")]
}
