// The time between a part being mended and its tenants saying that their service is back.
import server/store

pub type Minutes = Int where 0 <= it <= 1_440

pub data Repair { recorded_at: Moment, back_at: Moment }

pub data Recovery {
  began_at: Moment,
  repair: Repair? = none,        // The superintendent's latest, if he has recorded any.
  confirmed_at: Moment? = none,  // When a tenant first closed a complaint in it, since that repair.
  back: Set<Text> = Set(),       // The apartments whose tenants closed a complaint in it.

  // The ids of the complaints that left it with a "no", since that repair. Some may be closed now.
  complaints_not_back: Set<Text> = Set(),

  is_called_off: Bool = false,  // by the superintendent
  said_no: Set<Text> = Set(),   // Only older releases wrote this (state/upgrades.stet).
}

pub Recovery is store.Row { complaints_not_back as "not_back" }

pub fn Recovery.record_repair(edit self, repair: Repair) {
  @repair = repair
  @confirmed_at = none
  @complaints_not_back = Set()
}

// The apartment's tenant has closed a complaint in it.
pub fn Recovery.confirm(edit self, apartment: Str, now: Moment) {
  @confirmed_at = @confirmed_at else now
  @back.add(apartment)
}

pub fn Recovery.due_at(self) -> Moment {
  back_at = @repair?.back_at else return @began_at
  min(back_at, @confirmed_at else back_at)
}

// When its tenants are told to expect their service, which is none once it's due. That's never the
// time of a neighbor's report, even if `now` is earlier.
pub fn Recovery.expected_at(self, now: Moment) -> Moment? {
  back_at = try @repair?.back_at
  if @confirmed_at is none and now < back_at { some(back_at) } else { none }
}

pub fn Recovery.is_due(self, now: Moment) -> Bool { @expected_at(now) is none }

// A tenant's word alone holds the other complaints for only so long.
pub fn Recovery.lapses_at(self) -> Moment? {
  if @repair is none { some(@began_at + 2h) } else { none }
}

// Whether its waiting complaints all have to leave. `has_worked` is whether any report or
// inspection since it began shows the part working.
pub fn Recovery.has_ended(self, apartments_not_back: Int, has_worked: Bool, now: Moment) -> Bool {
  @is_called_off
    or (apartments_not_back >= 2 and not has_worked)
    or (@lapses_at() is some(at) and (now >= at or not has_worked))
}
