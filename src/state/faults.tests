// Tests in which a part really fails, and the tenants tell the truth.
import random
import ./state { sam, World }
import ./testing/shape { Number, number_of, Shape, Tapped }

fn shuffled_taps(edit rng: random.Rng) -> List<(Int, Tapped)> {
  var taps = List<(Int, Tapped)>()
  for apartment in 0..5 {
    taps.extend([(apartment, Tapped.hot), (apartment, Tapped.cold)])
  }

  rng.shuffle(edit taps)
  taps
}

// Everyone reports truly on each tap. Returns the apartments that are affected.
fn World.break_part(edit self, shape: Shape, failed: Int, edit rng: random.Rng) -> Set<Text> {
  var affected = Set<Text>()
  for (apartment, tapped) in shuffled_taps(edit rng) {
    is_out = shape.reaches(failed, shape.supply(apartment, tapped))
    _ = @report(apartment, tapped, if is_out { :out } else { :working })
    if is_out { affected.add("{apartment}") }
  }

  affected
}

fn World.expect_found(self, failed: Int, affected: Set<Text>) {
  rounds = @rounds()
  if affected.size < 2 {
    expect rounds.all(finding => finding.incident.blame.part() is none)
    return
  }

  // No report can tell apart two parts that feed the very same taps, so the other is listed too.
  expect rounds.size == 1 and rounds[0].apartments == affected.keys().sorted()
  expect rounds[0].incident.blame is :outage(_)
  expect rounds[0].incident.blame == :outage("{failed}")
    or @state.other_suspects(sam(), rounds[0], @now).has("{failed}")
}

// A diagnosis that never blamed anything would keep every rule about blame.
test "when one part fails and everyone reports truly, it's found" (
  shape: Shape,
  failed: Number,
  seed: u64,
) {
  var world = World(shape), rng = random.new(seed)
  affected = world.break_part(shape, failed, edit rng)
  world.expect_found(failed, affected)
}

test "when a mended part fails again and everyone answers truly, it's found each time" (
  shape: Shape,
  failed: Number,
  seed: u64,
) {
  set_time_limit(120s)
  var world = World(shape), rng = random.new(seed)
  affected = world.break_part(shape, failed, edit rng)
  if affected.size < 2 { return }
  for _ in 0..2 {
    outage = world.rounds()[0]
    part = outage.incident.blame.part() else panic("it was found")
    world.repair(outage.id, part)
    taps = shuffled_taps(edit rng)
      .filter(((apartment, tapped)) => shape.reaches(failed, shape.supply(apartment, tapped)))
    for (apartment, tapped) in taps {
      if rng.below(3) == 0 { _ = world.report(apartment, tapped, :working) }
    }

    if rng.below(3) == 0 { world.inspect(part, is_working: true) }

    world.now += 30m
    for (apartment, tapped) in taps {
      match world.open_complaint(apartment, tapped) {
        some(id) => world.answer(apartment, id, :is_it_back, :no)
        none => _ = world.report(apartment, tapped, :out)
      }
    }

    world.expect_found(failed, affected)
  }
}

test "however many repairs it takes, each tenant is asked after the last, and no fault is left" (
  shape: Shape,
  failed: Number,
  seed: u64,
) {
  set_time_limit(120s)
  var world = World(shape), rng = random.new(seed)
  if world.break_part(shape, failed, edit rng).size < 2 { return }
  outage = world.rounds()[0]
  part = outage.incident.blame.part() else panic("it was found")
  complaints = world.complaints_in(outage.id).map(((id, it)) => (number_of(it.apartment), id))

  world.repair(outage.id, part)
  for _ in 0..1 + rng.below(3) {
    world.now += 20m * rng.below(3)
    (apartment, id) = complaints[rng.below(complaints.size)]
    world.answer(apartment, id, :is_it_back, :no)
    world.repair(outage.id, part)
  }

  for (apartment, id) in complaints {
    expect world.guidance(apartment, id)?.next_check is some(:is_it_back)
    world.answer(apartment, id, :is_it_back, :yes)
  }

  expect world.rounds().is_empty()
}
