import ./testing/shape { Shape }

test "a resolve can be undone until the last moment of its 24 hours" {
  var world = World(Shape { links: [], hot: [0; 5], cold: [0; 5] })
  _ = world.report(0, :hot, :out)
  id = world.rounds()[0].id
  world.resolve(id, none)
  world.now += 24h - 1ms  // A change comes a moment later.
  expect world.reopen(id) fails error.Error { status: 409, .. }
  world.now -= 1ms
  world.reopen(id)
}
