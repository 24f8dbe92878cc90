// The time between a part being mended and its tenants saying that their service is back.

pub type Minutes = Int where 0 <= it <= 1_440

pub data Repair { recorded_at: Moment, back_at: Moment }

pub data Recovery {
  began_at: Moment,
  repair: Repair,  // The superintendent's latest.
}

pub fn Recovery.due_at(self) -> Moment { @repair.back_at }

// When its tenants are told to expect their service, which is none once it's due.
pub fn Recovery.expected_at(self, now: Moment) -> Moment? {
  if now < @repair.back_at { some(@repair.back_at) } else { none }
}
