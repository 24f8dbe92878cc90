// What's true of the saved data after every change, in terms of the rows alone. None of this runs.
// rules.stet has every route and job prove that it keeps these true.
part of state

// A complaint has one field for its incident, so it can't be in two. This says that it's in one,
// which is open for as long as the complaint is.
spec fn State.files_every_complaint(self) -> Bool {
  every key: (Text, Text) {
    if @complaints.row(key) is some(complaint) {
      @incidents.row((key.0, complaint.incident)) is some(incident)
        and (complaint.status is not :open or incident.ended_at is none)
    }
  }
}

// So a new tenant never inherits the last one's complaint.
pub spec fn State.open_complaints_have_tenants(self) -> Bool {
  every key: (Text, Text) {
    if @complaints.row(key) is some(complaint) and complaint.status is :open {
      @tenancies.row((key.0, complaint.apartment))?.user_id == some(complaint.tenant)
    }
  }
}

// And so a tenant's open complaint is the very one that her report on that service would find.
pub proof fn own_complaints_are_at_home(
  state: State,
  caller: SignedIn<Text>,
  building: Str,
  id: Str,
) {
  require state.open_complaints_have_tenants()
  claim if state.complaints.row((building, id)) is some(complaint)
      and complaint.status is :open
      and complaint.tenant == caller.id {
    state.tenant(caller, building).apartment == complaint.apartment
  }
}

// None of the building's open incidents blames a part that the saved reports have cleared.
spec fn State.blames_fairly(self, building: Str, now: Moment) -> Bool {
  opaque
  (every id: Text {
    if @incidents.row((building, id)) is some(incident)
        and incident.ended_at is none
        and incident.blame is :outage(part) {
      @may_be_dead(building, part, now)
    }
  })
    and every id: Text {
      if @complaints.row((building, id)) is some(complaint)
          and complaint.status is :open
          and complaint.symptom is :out
          and @incidents.row((building, complaint.incident))?.blame.part() is some(part) {
        @may_have_cut_off(building, part, complaint.counts_from(), now)
      }
    }
}

// Each of the building's open incidents that blames a part has open complaints from two apartments.
spec fn State.blames_only_for_several(self, building: Str) -> Bool {
  opaque
  every id: Text {
    if @is_open(building, id) and @incidents.row((building, id))?.blame.part() is not none {
      @has_two_apartments(building, id)
    }
  }
}

spec fn State.has_two_apartments(self, building: Str, incident: Str) -> Bool {
  any first_id: Text, second_id: Text {
    @complaints.row((building, first_id)) is some(first)
      and @complaints.row((building, second_id)) is some(second)
      and first.status is :open
      and second.status is :open
      and first.incident == incident
      and second.incident == incident
      and first.apartment != second.apartment
  }
}

// A total outage needs there to be no fresh sign of any service downstream.
spec fn State.may_be_dead(self, building: Str, part: Str, now: Moment) -> Bool {
  every at: Moment {
    if now - at < 30m {
      not @has_worked_since(building, part, at) and not @has_been_weak_since(building, part, at)
    }
  }
}

// A complaint of no service needs there to be no later report downstream, and no fresh one.
spec fn State.may_have_cut_off(
  self,
  building: Str,
  part: Str,
  counts_from: Moment,
  now: Moment,
) -> Bool {
  every at: Moment {
    if at >= counts_from or now - at < 30m { not @has_worked_since(building, part, at) }
  }
}

// Whether service has been reported working at that moment or later, at the part or downstream of
// it, by a tenant or the superintendent, who hasn't taken that back.
spec fn State.has_worked_since(self, building: Str, part: Str, since: Moment) -> Bool {
  @plans.row(building) is some(plan)
    and ((any apartment: Text, service: Service {
      @working.row((building, apartment, service.name)) is some(seen)
        and shows_since(seen, since)
        and plan.feeds_tap(part, apartment, service)
    })
      or any inspected: Text {
        @inspections.row((building, inspected)) is some(seen)
          and shows_since(seen, since)
          and plan.feeds(part, inspected)
      })
}

// The same, for weak service, whether or not its complaint is still open.
spec fn State.has_been_weak_since(self, building: Str, part: Str, since: Moment) -> Bool {
  @has_weak_tap_since(building, part, since) or @has_weak_complaint_since(building, part, since)
}

spec fn State.has_weak_tap_since(self, building: Str, part: Str, since: Moment) -> Bool {
  @plans.row(building) is some(plan) and any apartment: Text, service: Service {
    @working.row((building, apartment, service.name))?.weak_at is some(at)
      and at >= since
      and plan.feeds_tap(part, apartment, service)
  }
}

spec fn State.has_weak_complaint_since(self, building: Str, part: Str, since: Moment) -> Bool {
  @plans.row(building) is some(plan) and any id: Text {
    @complaints.row((building, id)) is some(complaint)
      and complaint.status is :open
      and complaint.symptom is :weak
      and complaint.reported_at >= since
      and plan.feeds_tap(part, complaint.apartment, complaint.service)
  }
}

// Whether the two have the same plan, reports, complaints and incidents for this building.
spec fn State.agrees_on(self, other: State, building: Str) -> Bool {
  @plans.row(building) == other.plans.row(building)
    and (every apartment: Text, service: Text {
      identical(
        @working.row((building, apartment, service)),
        other.working.row((building, apartment, service)),
      )
    })
    and every name: Text {
      identical(@inspections.row((building, name)), other.inspections.row((building, name)))
        and @complaints.row((building, name)) == other.complaints.row((building, name))
        and @incidents.row((building, name)) == other.incidents.row((building, name))
    }
}

// No complaint has been opened or closed.
spec fn State.has_same_statuses(self, before: State) -> Bool {
  every key: (Text, Text) {
    @complaints.row(key)?.status == before.complaints.row(key)?.status
  }
}

// What each edit of one building keeps true on its way to triage.
spec fn State.follows_from(self, before: State, building: Str) -> Bool {
  (every other: Text { other == building or @agrees_on(before, other) })
    and (every key: (Text, Text) {
      before.complaints.row(key) is none or @complaints.row(key) is not none
    })
    and (every key: (Text, Text) {
      if before.complaints.row(key)?.status is some(:working_again) {
        @complaints.row(key)?.status is some(:working_again)
      }
    })
    and if before.files_every_complaint() { @files_every_complaint() }
}

// What's true once triage has run.
spec fn State.is_triaged(self, before: State, building: Str, now: Moment) -> Bool {
  @follows_from(before, building)
    and if before.files_every_complaint() {
      @blames_fairly(building, now) and @blames_only_for_several(building)
    }
}

pub proof fn a_new_server_keeps_its_promises(building: Str, now: Moment) {
  claim State {}.files_every_complaint() and State {}.blames_fairly(building, now)
  claim State {}.open_complaints_have_tenants() and State {}.blames_only_for_several(building)
}

// So a building's blame is still fair between its changes, unless the clock is set back.
pub proof fn fair_blame_stays_fair(
  earlier: State,
  later: State,
  building: Str,
  then: Moment,
  now: Moment,
) {
  require earlier.blames_fairly(building, then), later.agrees_on(earlier, building), then <= now
  claim later.blames_fairly(building, now)
}

// And a change to one building leaves no other's part blamed for one apartment.
proof fn shared_blame_stays_shared(earlier: State, later: State, building: Str) {
  claim if earlier.blames_only_for_several(building) and later.agrees_on(earlier, building) {
    later.blames_only_for_several(building)
  }
}
