// What's true of the saved data after every change, in terms of the rows alone. None of this runs.
// rules.stet has every route and job prove that it keeps these true.
part of state

// A complaint has one field for its incident, so it can't be in two. This says that it's in one,
// which is open for as long as the complaint is.
spec fn State.files_every_complaint(self) -> Bool {
  every key: (Text, Text) {
    if @complaints.row(key) is some(complaint) {
      @incidents.row((key.0, complaint.incident)) is some(incident)
        and (complaint.status is not :open or incident.ended_at is none)
    }
  }
}

// Whether service has been reported working at that moment or later, at the part or downstream of
// it, by a tenant who hasn't taken that back or by the superintendent.
spec fn State.has_worked_since(self, building: Str, part: Str, since: Moment) -> Bool {
  @plans.row(building) is some(plan)
    and ((any apartment: Text, service: Service {
      @working.row((building, apartment, service.name)) is some(seen)
        and shows_since(seen, since)
        and plan.feeds_tap(part, apartment, service)
    })
      or any inspected: Text {
        @inspections.row((building, inspected)) is some(at)
          and at >= since
          and plan.feeds(part, inspected)
      })
}

// The same, for an open complaint of weak service.
spec fn State.has_been_weak_since(self, building: Str, part: Str, since: Moment) -> Bool {
  @plans.row(building) is some(plan) and any id: Text {
    @complaints.row((building, id)) is some(complaint)
      and complaint.status is :open
      and complaint.symptom is :weak
      and complaint.reported_at >= since
      and plan.feeds_tap(part, complaint.apartment, complaint.service)
  }
}

pub proof fn a_new_server_keeps_its_promises() { claim State {}.files_every_complaint() }
