import ./testing/shape { Shape }

test "a resolve that an older release didn't record can be undone after the upgrade" {
  var world = World(Shape { links: [], hot: [0; 5], cold: [1; 5] })
  for apartment in 0..3 { _ = world.report(apartment, :hot, :out) }
  _ = world.report(0, :hot, :working)
  before = world.rounds()
  id = before[0].id
  world.resolve(id, "0", :recovering)
  recorded = world.state.resolutions.all().to_list()
  world.state.resolutions.clear()
  world.state.call_off_recovery(("b", id))

  // Neither a merged incident nor one that its tenant closed was resolved.
  for level in [Level.out, Level.working] { _ = world.report(3, :cold, level) }
  world.change("", (state, tx) => {
    for (incident, at) in state.recently_closed(tx.now) { state.record_old_resolve(incident, at) }
    state.has_old_resolves = true
  })

  expect world.state.resolutions.all().to_list() == recorded
  world.reopen(id)
  expect world.rounds() == before
}
