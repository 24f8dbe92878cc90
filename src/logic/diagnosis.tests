import random

// The boiler needs the water main and the panel, and feeds two risers.
const water_main = 0
const panel = 1
const boiler = 2
const riser_a = 3
const riser_b = 4

fn minute(n: Int) -> Moment { Moment.epoch() + 1m * n }

fn out(apartment: Str, supply: Int, at: Int = 0) -> Trouble {
  Trouble { apartment, supply, symptom: :out, at: minute(at) }
}

fn weak(apartment: Str, supply: Int, at: Int = 0) -> Trouble {
  Trouble { ..out(apartment, supply, at), symptom: :weak }
}

fn works(part: Int, at: Int) -> Working { Working { part, at: minute(at) } }

fn causes(troubles: [Trouble], working: [Working] = [], now: Int = 10) -> List<Cause> {
  diagnose(Evidence {
    network: Network([[], [], [water_main, panel], [boiler], [boiler]]),
    apartments_fed: [6, 6, 6, 3, 3],
    troubles,
    working,
    weak: troubles
      .filter(it => it.symptom is :weak)
      .filter_map(it => it.supply.map(part => Weak { part, at: it.at })),
    now: minute(now),
  })
}

test "one apartment's word is never enough to blame a shared part" {
  expect causes([]) == []
  expect causes([out("1A", riser_a)]) == [:unknown]
  expect causes([out("1A", riser_a), out("1A", water_main)]) == [:unknown, :unknown]
}

test "the blame goes to the nearest part that explains the most" {
  expect causes([out("1A", riser_a), out("2A", riser_a)]) == List.filled(2, Cause.outage(riser_a))
  expect causes([out("1A", riser_a), out("2A", riser_a), out("1B", riser_b)])
    == List.filled(3, Cause.outage(boiler))
  expect causes([out("1A", riser_a), out("2A", riser_a), out("1A", panel)])
    == List.filled(3, Cause.outage(panel))
}

test "a working tap clears all that's upstream of it, and nothing else" {
  expect causes([out("1A", riser_a), out("2A", riser_a), out("1B", riser_b)], [works(riser_b, 5)])
    == [:outage(riser_a), :outage(riser_a), :local]
  expect causes([out("1A", riser_a), out("1B", riser_b)], [works(water_main, 5)])
    == List.filled(2, Cause.outage(boiler))
}

test "a report from before the complaints holds off the blame for just 30 minutes" {
  troubles = [out("1A", riser_a, 5), out("2A", riser_a, 5)]
  expect causes(troubles, [works(riser_a, 0)], now: 29) == [:unknown, :unknown]
  expect causes(troubles, [works(riser_a, 0)], now: 30) == List.filled(2, Cause.outage(riser_a))
}

test "a report from after the complaints, the same moment or the future clears a part for good" {
  troubles = [out("1A", riser_a), out("2A", riser_a)]
  expect causes(troubles, [works(riser_a, each(0, 5, 100_000))], now: 9_000) == [:local, :local]
}

test "an old local fault stays out of a new outage" {
  troubles = [out("1A", riser_a, 0), out("2A", riser_a, 90), out("1B", riser_b, 91)]
  expect causes(troubles, [works(riser_a, 5)], now: 92)
    == [:local, :outage(boiler), :outage(boiler)]
}

test "a fault that the tenant found, or that no shared part could cause, is local" {
  expect causes([Trouble { ..out("1A", riser_a), is_inside: true }, out("2A", riser_a)])
    == [:local, :unknown]
  expect causes([Trouble { ..out("1A", riser_a), supply: none }]) == [:local]
}

test "weak service makes a fault partial" {
  expect causes([out("1A", riser_a), weak("1B", riser_b)]) == List.filled(2, Cause.partial(boiler))

  // A half-closed valve is no part of the outage, but shows that some water gets through.
  troubles = [
    out("1A", riser_a),
    out("2A", riser_a),
    Trouble { ..weak("3A", riser_a), is_inside: true },
  ]
  expect causes(troubles, now: 29) == [:partial(riser_a), :partial(riser_a), :local]
  expect causes(troubles, now: 30) == [:outage(riser_a), :outage(riser_a), :local]
}

test "weak service is blamed on a part until it's outvoted or inspected" {
  troubles = [weak("1A", riser_a), weak("2A", riser_a)]
  expect causes(troubles, [works(riser_a, 5)]) == List.filled(2, Cause.partial(riser_a))
  expect causes(troubles, [works(riser_a, 5), works(riser_a, 6)]) == [:local, :local]
  expect causes(troubles, [Working { ..works(riser_a, 5), is_inspection: true }])
    == [:local, :local]
}

test "a weak complaint that one part has taken has no vote on another" {
  // The main takes the cold water and the hot, and leaves the panel two against two.
  cold = ["1A", "2A", "3A"].map(apartment => out(apartment, water_main, 60))
  power = [weak("1A", panel), weak("2A", panel)]
  expect causes(
    cold + power + [weak("1B", riser_b, 60)],
    [works(panel, 5), works(panel, 6)],
    now: 61,
  ) == List.filled(3, Cause.partial(water_main)) + [:local, :local, :partial(water_main)]
}

test "a report that trouble has followed still clears a part, but outvotes no weak complaint" {
  followed = Working { ..works(riser_a, 5), is_latest_word: false }
  troubles = [weak("1A", riser_a), weak("2A", riser_a)]
  expect causes(troubles, [works(riser_a, 5), followed], now: 60)
    == List.filled(2, Cause.partial(riser_a))
  expect causes([out("1A", riser_a), out("2A", riser_a)], [followed], now: 60) == [:local, :local]
  expect causes([weak("1A", riser_a)], [followed], now: 60) == [:local]
}

test "one apartment's weak complaints can't outvote a report, however many it has" {
  troubles = [
    weak("1A", riser_a),
    weak("1A", water_main),
    out("2A", water_main, 60),
    out("1B", riser_b, 60),
  ]
  expect causes(troubles, [works(riser_a, 5)], now: 61)
    == [:local, :local, :outage(water_main), :outage(water_main)]
}

test "a weak complaint that another part has taken is no second apartment" {
  power = ["1A", "2A", "3A"].map(apartment => out(apartment, panel, 60))
  cold = [weak("1A", water_main), out("2A", water_main, 60), out("3A", water_main, 60)]
  hot = weak("1B", riser_b, 60)
  followed = Working { ..works(water_main, 5), is_latest_word: false }
  found = causes(power + [out("1B", panel, 60), hot] + cold, [followed], now: 90)
  expect found[..5] == List.filled(5, Cause.partial(panel))
  expect found[5..] == [:local, :outage(water_main), :outage(water_main)]
}

test "the vote on weak service starts from the first complaint that's still unplaced" {
  // The panel takes 1B, whose hot water needs the main too.
  (taken_at, first_report, expected) =
    each((0, 5, Cause.partial(water_main)), (0, 10, Cause.local), (12, 14, Cause.local))
  power = ["1A", "2A", "3A"].map(apartment => out(apartment, panel))
  cold = [weak("1A", water_main, 10), weak("2A", water_main, 10)]
  reports = [works(water_main, first_report), works(water_main, 15)]
  expect causes(power + [weak("1B", riser_b, taken_at)] + cold, reports, now: 20)
    == List.filled(4, Cause.partial(panel)) + [expected, expected]
}

test "a weak complaint that an inspection has overruled makes no difference to the others" (
  seed: u64,
) {
  var rng = random.new(seed), troubles = List<Trouble>(), working = List<Working>()
  for _ in 0..2 + rng.below(6) {
    (apartment, supply, at) = ("{rng.below(6)}", rng.below(5), rng.below(60))
    troubles.push(
      if rng.below(4) == 0 { out(apartment, supply, at) } else { weak(apartment, supply, at) }
    )
  }

  for _ in 0..rng.below(3) { working.push(works(rng.below(5), rng.below(60))) }

  // It's stale, or it would show that some service gets through.
  (supply, at) = (rng.below(5), rng.below(30))
  overruled = weak("{rng.below(6)}", supply, at)
  working.push(Working { ..works(supply, at + rng.below(10)), is_inspection: true })
  expect causes(troubles + [overruled], working, now: 60)
    == causes(troubles, working, now: 60) + [:local]
}
