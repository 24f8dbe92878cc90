import ./testing/shape { Shape }

// A history never has two changes at one moment.
test "of two recoveries that are due together, a new complaint waits in the older incident" {
  var world = World(Shape { links: [(0, 1)], hot: [1, 1, 1, 0, 0], cold: [0; 5] })
  var incidents = List<Text>()
  for (part, apartments) in each([("0", [3, 4]), ("1", [0, 1])], [("1", [0, 1]), ("0", [3, 4])]) {
    for apartment in apartments { _ = world.report(apartment, :hot, :out) }
    id = world.rounds()[0].id
    world.repair(id, part)
    incidents.push(id)
  }

  now = world.now
  for (id, incident) in world.rounds().map(it => (it.id, it.incident)).reversed() {
    world.now = now
    part = incident.blame.shown_part() else panic("it's recovering")
    world.repair(id, part, minutes: 60)
  }

  complaint = world.report(2, :hot, :out) else panic("trouble is kept as a complaint")
  expect incidents[0] != incidents[1] and world.complaint(complaint).incident == incidents[0]
}
