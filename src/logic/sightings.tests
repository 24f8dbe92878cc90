fn minute(n: Int) -> Moment { Moment.epoch() + 1m * n }

fn reported_at(minutes: [Int]) -> Sightings {
  var sightings = Sightings {}
  for n in minutes { sightings.add(minute(n)) }
  sightings
}

test "a report stands from the moment that it's 30 minutes old" {
  (age, left) = each<(Duration, Moment?)>((0s, none), (30m - 1ms, none), (30m, some(minute(0))))
  var sightings = reported_at([0])
  sightings.take_back(minute(0) + age)
  expect sightings.last() == left and not sightings.is_latest_word
}

test "of several reports, each stands by its own age" {
  (now, left) = each((34, 0), (40, 10), (50, 20), (63, 33))
  var sightings = reported_at([0, 10, 20, 33])
  sightings.take_back(minute(now))
  expect sightings.last() == some(minute(left))
}

test "a report that was taken back never comes to stand" {
  var sightings = reported_at([0])
  for n in [10, 100] { sightings.take_back(minute(n)) }
  expect sightings.last() is none
}

test "a report that has been seen to stand does so even if the clock is set back" {
  var sightings = reported_at([0, 40])
  sightings.take_back(minute(10))
  expect sightings.last() == some(minute(0))
}

test "only the last half hour's reports are kept one by one" {
  expect reported_at(List.filled_by(1_000, n => n)).recent.size == 30
}
