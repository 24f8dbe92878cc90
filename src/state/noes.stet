// A tenant's "no": she's being asked whether her service is back, and answers that it isn't, or
// reports the trouble again. That has up to three effects.
//
// 1. Her complaint leaves the recovery, which lists it in `complaints_not_back`. That list belongs
//    to one recovery, and starts empty after each of its repairs. It decides what he's shown, when
//    the recovery ends, and who waits again after the next repair.
// 2. Her complaint is put in `noes`, so that resolving a recovery spares it. This can't be read
//    from those lists, since it has to follow the complaint into other incidents and later
//    recoveries, until any part that feeds her tap is repaired.
// 3. If she answered, and the part may have failed again, her complaint counts from that moment. A
//    report gives it a new time anyway.
part of state

// Call this when she answers that it isn't back.
fn State.answer_no(edit self, building: Str, id: Str, complaint: Complaint, now: Moment) {
  if @may_have_failed_again(building, complaint, now) {
    @complaints.put((building, id), Complaint { ..complaint, redated_at: now })
  }

  @record_no(building, id, complaint, now)
}

// This has the first two effects, if she's being asked. Call it when she reports the trouble again.
fn State.record_no(edit self, building: Str, id: Str, complaint: Complaint, now: Moment) {
  if @part_asked_about(building, complaint, now) is none { return }
  _ = @recoveries.update((building, complaint.incident), it => { it.complaints_not_back.add(id) })
  @noes.put((building, id), ())
}

// The part that's recovering, if the complaint's tenant is being asked whether it's back.
fn State.part_asked_about(self, building: Str, complaint: Complaint, now: Moment) -> Text? {
  key = (Text(building), complaint.incident)
  some(:recovering(part)) = @incidents.get(key)?.blame else return none
  if @recovery_of(key).is_due(now) { some(part) } else { none }
}

// Whether its tenant is being asked about a part that nothing fresh shows working.
fn State.may_have_failed_again(self, building: Str, complaint: Complaint, now: Moment) -> Bool {
  claim if result { @is_asked_with_nothing_fresh(building, complaint, now) }

  name = @part_asked_about(building, complaint, now) else return false
  layout = @layout_of(building)
  part = layout.number_of(name) else panic("triage follows each new plan")
  worked_at = diagnosis.last_working(layout.network, @working_reports(building, layout), part)
  not (worked_at is some(at) and diagnosis.is_fresh(at, now))
}

// Whether a resolve that's sent with this cause has to leave the complaint open.
fn State.is_spared(self, complaint: (Text, Text), cause: CauseName?) -> Bool {
  cause is some(:recovering) and @noes.has(complaint)
}

// The apartments whose complaints left the recovery with a "no" and are still open, in order.
fn State.apartments_not_back(self, building: Str, recovery: Recovery) -> List<Text> {
  var apartments = Set<Text>()
  for id in recovery.complaints_not_back {
    complaint = @complaints.get((building, id)) else panic("a complaint is never removed")
    if complaint.status is :open { apartments.add(complaint.apartment) }
  }

  apartments.keys().sorted()
}

// The complaints that weren't back, and are to wait in this incident again, since nothing else
// explains them and its part still could.
fn State.to_recall(self, incident: (Text, Text), layout: Layout, part: Int) -> Arrivals {
  building = incident.0
  worked_at = diagnosis.last_working(layout.network, @working_reports(building, layout), part)
  var recalled: Arrivals = Map()
  for id in @recovery_of(incident).complaints_not_back {
    complaint = @complaints.get((building, id)) else panic("a complaint is never removed")
    is_unknown = complaint.status is :open
      and @incidents.get((building, complaint.incident))?.blame is some(:unknown)
    is_cleared = diagnosis.has_worked_since(worked_at, complaint.counts_from())
    if is_unknown and complaint.is_fed_by(layout, part) and not is_cleared {
      recalled[id] = :recalled(incident.1)
    }
  }

  recalled
}

// Ends the noes of the complaints that a repaired part feeds. That includes closed complaints, so
// that reopening one doesn't bring its "no" back.
fn State.forget_noes(edit self, building: Str, layout: Layout, repaired: Int) {
  claim @has_forgotten_noes(old self, building, layout, repaired)

  keys = @noes.all().under(building).keys()
  for done, key in keys {
    invariant every other: (Text, Text) {
      is_forgotten = keys[..done].has(other)
        and @complaints.row(other) is some(it)
        and it.is_fed_by(layout, repaired)
      @has_said_no(other) == ((old self).has_said_no(other) and not is_forgotten)
    }

    complaint = @complaints.get(key) else panic("a complaint is never removed")
    if complaint.is_fed_by(layout, repaired) { @noes.remove(key) }
  }
}

// Whether a "no" is on record for the complaint.
spec fn State.has_said_no(self, complaint: (Text, Text)) -> Bool {
  @noes.row(complaint) is not none
}

spec fn State.keeps_noes(self, before: State) -> Bool {
  every key: (Text, Text) {
    if before.has_said_no(key) { @has_said_no(key) }
  }
}

spec fn State.has_forgotten_noes(
  self,
  before: State,
  building: Str,
  layout: Layout,
  repaired: Int,
) -> Bool {
  every key: (Text, Text) {
    is_fed = key.0 == building
      and before.complaints.row(key) is some(it)
      and it.is_fed_by(layout, repaired)
    @has_said_no(key) == (before.has_said_no(key) and not is_fed)
  }
}

// If the tenant was being asked about this service, a "no" is now on record.
spec fn State.has_heard_no(
  self,
  before: State,
  tenant: Tenant,
  service: Service,
  now: Moment,
) -> Bool {
  every id: Text {
    if before.complaints.row((tenant.building, id)) is some(was)
        and was.is_open_at(tenant, service)
        and before.is_asked(tenant.building, was, now) {
      @has_said_no((tenant.building, id))
    }
  }
}

// Whether the complaint's tenant is being asked if it's back.
spec fn State.is_asked(self, building: Str, complaint: Complaint, now: Moment) -> Bool {
  @incidents.row((building, complaint.incident))?.blame is some(:recovering(_))
    and @recoveries.row((building, complaint.incident)) is some(recovery)
    and (recovery.confirmed_at is not none
      or not (recovery.repair is some(repair) and now < repair.back_at))
}

// She's being asked, and no fresh report or inspection shows the recovering part working.
spec fn State.is_asked_with_nothing_fresh(
  self,
  building: Str,
  complaint: Complaint,
  now: Moment,
) -> Bool {
  @is_asked(building, complaint, now)
    and @incidents.row((building, complaint.incident))?.blame is some(:recovering(part))
    and every at: Moment {
      if now - at < 30m { not @has_worked_since(building, part, at) }
    }
}
