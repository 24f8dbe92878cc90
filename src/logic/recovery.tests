fn minute(n: Int) -> Moment { Moment.epoch() + 1m * n }

// A read takes the time before it takes the state, and a clock can be set back.
test "the time of a neighbor's report is never given as when to expect service" {
  var recovery = Recovery {
    began_at: minute(0),
    repair: Repair { recorded_at: minute(0), back_at: minute(60) },
  }

  expect recovery.expected_at(minute(29)) == some(minute(60))
  recovery.confirm("1A", minute(30))
  expect recovery.due_at() == minute(30) and recovery.expected_at(minute(29)) is none
}
