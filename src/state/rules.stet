// The rules that every change has to pass, whichever route or job made it. A change that breaks one
// saves nothing. One that uses `keeps_rule` is also proved for every route and job.
part of state

pub State is saved_state.Stored {
  keeps_members = true

  fn rules(before: State, after: State, edit tx: Tx) {
    // A new table won't compile until it's listed here.
    State {
      buildings: _,
      plans: _,
      invitations: _,
      tenancies: _,
      working: _,
      inspections: _,
      complaints: _,
      incidents: _,
      recoveries: _,
      noes: _,
      resolutions: _,
      reviews: _,
      triaged_by: _,
      has_old_resolves: _,
      has_old_noes: _,
    } = after

    guard_superintendents_rights(before, after, edit tx)
    guard_tenants_rights(before, after, edit tx)
    guard_complaints(before, after, edit tx)
    guard_evidence(before, after, edit tx)
    guard_blame(before, after, edit tx)

    // The rest never runs. It has every route and job prove what promises.stet says, and passes
    // the `proved require` lines of the functions above on to them too. Only a test that breaks a
    // rule on purpose skips it.
    if not tx.skips_proof {
      proved require if before.open_complaints_have_tenants() {
        after.open_complaints_have_tenants()
      }

      proved require if before.files_every_complaint() { after.files_every_complaint() }
      proved require if before.files_every_complaint() {
        every building: Text {
          after.agrees_on(before, building) or after.blames_fairly(building, tx.now)
        }
      }

      prove every building: Text {
        if before.blames_only_for_several(building) and after.agrees_on(before, building) {
          after.blames_only_for_several(building)
        }
      } by {
        shared_blame_stays_shared(before, after, building)
      }

      proved require if before.files_every_complaint() {
        every building: Text {
          if before.blames_only_for_several(building) { after.blames_only_for_several(building) }
        }
      }
    }
  }
}

// What only a building's superintendent may do.
fn guard_superintendents_rights(before: State, after: State, edit tx: Tx) {
  keeps_superintendent = after.buildings.all_changes(before.buildings, (_, was, now) => {
    now?.superintendent == some(was?.superintendent else tx.user_id)
  })

  tx.guard_rule("a building stays with the superintendent who added it", keeps_superintendent)

  own_plan =
    after.plans.all_changes(before.plans, (building, _, _) => after.is_run_by(building, tx.user_id))
  tx.guard_rule("only its superintendent changes a building's plan", own_plan)

  own_invitations = after.invitations.all_changes(before.invitations, (home, _, now) => {
    now is none or after.is_run_by(home.0, tx.user_id)
  })

  tx.guard_rule("only its superintendent invites a building's tenants", own_invitations)

  own_parts = after.inspections.all_changes(
    before.inspections,
    (key, _, _) => after.is_run_by(key.0, tx.user_id),
  )
  tx.guard_rule("only its superintendent inspects a building's parts", own_parts)

  // Tenants are shown a repair's time, so it mustn't come from a neighbor.
  own_repairs = after.recoveries.all_changes(before.recoveries, (key, was, now) => {
    now?.repair is none or now?.repair == was?.repair or after.is_run_by(key.0, tx.user_id)
  })

  tx.guard_rule("only its superintendent records a building's repairs", own_repairs)

  // upgrades.stet explains the exception.
  own_resolutions = is_recording_old_resolves(before, after)
    or after.resolutions.all_changes(
      before.resolutions,
      (key, _, _) => after.is_run_by(key.0, tx.user_id),
    )
  tx.guard_rule("only its superintendent resolves or reopens an incident", own_resolutions)
}

// Who may be an apartment's tenant, and what only she may do.
fn guard_tenants_rights(before: State, after: State, edit tx: Tx) {
  was_invited = after.tenancies.all_changes(before.tenancies, (home, was, now) => {
    match (was?.user_id, now?.user_id) {
      (none, some(user_id)) =>
        user_id == tx.user_id and before.invitations.has(home) and not after.invitations.has(home)
      (some(_), none) => after.is_run_by(home.0, tx.user_id)
      (old_id, new_id) => old_id == new_id
    }
  })

  tx.guard_rule("a tenant uses up an invitation, and stays until they're removed", was_invited)

  own_choice = after.tenancies.all_changes(before.tenancies, (_, _, now) => {
    now is none or now?.user_id == some(tx.user_id)
  })

  tx.guard_rule("nobody is volunteered by someone else", own_choice)

  own_reports = after.working.all_changes(before.working, ((building, apartment, _), _, now) => {
    is_cleanup = now is none and not before.tenancies.has((building, apartment))
    after.is_home_of(building, apartment, tx.user_id)
      or (is_cleanup and after.is_run_by(building, tx.user_id))
  })

  own_complaints = after.complaints.all_changes(before.complaints, (key, was, now) => {
    complaint = now else return true
    was?.words() == some(complaint.words())
      or (complaint.tenant == tx.user_id
        and after.is_home_of(key.0, complaint.apartment, tx.user_id))
  })

  tx.guard_rule("only its tenant speaks for an apartment", own_reports and own_complaints)

  // upgrades.stet explains the exception.
  own_noes = is_recording_old_noes(before, after)
    or after.noes.all_changes(before.noes, (key, _, now) => {
      now is none or after.complaints.get(key)?.tenant == some(tx.user_id)
    })

  tx.guard_rule("only its tenant says that a complaint isn't mended", own_noes)
}

// No complaint is lost, or wrongly closed or opened.
fn guard_complaints(before: State, after: State, edit tx: Tx) {
  none_lost = after.complaints.all_changes(before.complaints, (_, _, now) => now is not none)
  kept_none_lost = tx.keeps_rule("a complaint is never removed", none_lost)
  proved require kept_none_lost

  // A complaint has one field for its incident, so it can't be in two.
  in_an_incident = after.incidents.all_changes(before.incidents, (_, _, now) => now is not none)
    and after.complaints.all_changes(before.complaints, (key, _, now) => {
      complaint = now else return true
      after.incidents.get((key.0, complaint.incident)) is some(incident)
        and (complaint.status is not :open or incident.ended_at is none)
    })
    and after.incidents.all_changes(before.incidents, (key, _, now) => {
      now?.ended_at is none or after.complaints.count_by(it => it.open_in_incident, key) == 0
    })

  tx.guard_rule("every complaint is in an incident, which is open while it is", in_an_incident)

  own_closings_stand = after.complaints.all_changes(before.complaints, (_, was, now) => {
    was?.status is not some(:working_again) or now?.status is some(:working_again)
  })

  kept_own_closings_stand =
    tx.keeps_rule("a complaint that its tenant closed is never opened again", own_closings_stand)
  proved require kept_own_closings_stand

  // To its tenant, a complaint that's wrongly closed is as good as lost.
  rightly_closed = after.complaints.all_changes(before.complaints, (key, was, now) => {
    complaint = now else return true
    if was is some(earlier) and earlier.status is not :open {
      return complaint == earlier
        or (complaint.status is :open and before.may_reopen(key, earlier, tx.user_id, tx.now))
    }

    match complaint.status {
      :open => true
      :working_again => complaint.tenant == tx.user_id
      :resolved => after.is_run_by(key.0, tx.user_id)
      :moved_out => not after.is_home_of(key.0, complaint.apartment, complaint.tenant)
    }
  })

  tx.guard_rule(
    "its tenant or superintendent closes a complaint, and only undoing a resolve opens it",
    rightly_closed,
  )

  // A merged incident isn't closed, and a split may open it.
  stays_closed = after.incidents.all_changes(before.incidents, (key, was, now) => {
    (earlier, incident) = (was else return true, now else return true)
    if earlier.ended_at is none or earlier.is_merged() { return true }
    incident == earlier
      or (before.resolutions.get(key) is some(resolution)
        and tx.now - resolution.at < 24h
        and not after.resolutions.has(key))
  })

  tx.guard_rule("a closed incident opens only when its resolve is undone", stays_closed)
}

// What can't be taken back.
fn guard_evidence(before: State, after: State, edit tx: Tx) {
  // Reports go only with their apartment, when a plan drops it.
  reports_stand = after.working.all_changes(
    before.working,
    ((building, apartment, _), was, now) => {
      stood = was?.last_standing(tx.now) else return true
      seen = now else return not after.has_apartment(building, apartment)
      seen.last_standing(tx.now) is some(at) and at >= stood
    },
  )

  kept_reports_stand =
    tx.keeps_rule("a report that has stood for 30 minutes is never taken back", reports_stand)
  proved require kept_reports_stand

  // And inspections go only with their part.
  inspections_stand = after.inspections.all_changes(
    before.inspections,
    ((building, part), was, now) => {
      stood = was?.last_standing(tx.now) else return true
      seen = now else return not after.has_part(building, part)
      seen.last_standing(tx.now) is some(at) and at >= stood
    },
  )

  kept_inspections_stand = tx.keeps_rule(
    "an inspection that has stood for 30 minutes is never withdrawn",
    inspections_stand,
  )
  proved require kept_inspections_stand

  noes_stand = after.noes.all_changes(before.noes, (key, _, now) => {
    now is not none or after.recoveries.count_by(it => it.repaired, (key.0, tx.now)) > 0
  })

  kept_noes_stand = tx.keeps_rule("only a repair clears an answer that it isn't back", noes_stand)
  proved require kept_noes_stand
}

// No part is blamed against the evidence.
fn guard_blame(before: State, after: State, edit tx: Tx) {
  changed = changed_buildings(before, after).map(it => after.signs_of_service(it, tx.now))
  is_fair = changed.all(signs => after.blames_outages_fairly(signs))
  tx.guard_rule("no outage is blamed on a part with fresh service downstream", is_fair)

  stays_cleared = changed.all(signs => after.blames_complaints_fairly(signs))
  tx.guard_rule("a cleared part isn't blamed for a complaint of no service", stays_cleared)

  is_shared = changed.all(signs => after.blames_parts_for_several(signs.building))
  tx.guard_rule("a part is blamed only for two or more apartments", is_shared)
}

fn State.is_run_by(self, building: Str, user_id: Str) -> Bool {
  @buildings.get(building) is some(row) and row.superintendent == user_id
}

// This is asked for each row of a dropped apartment, so it mustn't copy the plan.
fn State.has_apartment(self, building: Str, apartment: Str) -> Bool {
  @plans.read(building, plan => plan.apartments.any(it => it.name == apartment))
    else panic("every building has a plan")
}

fn State.has_part(self, building: Str, part: Str) -> Bool {
  @plans.read(building, plan => plan.parts.any(it => it.name == part))
    else panic("every building has a plan")
}

fn State.is_home_of(self, building: Str, apartment: Str, user_id: Str) -> Bool {
  @tenancies.get((building, apartment)) is some(tenancy) and tenancy.user_id == user_id
}

// This is asked for each complaint that's reopened, so it mustn't copy the resolution.
fn State.may_reopen(
  self,
  key: (Text, Text),
  complaint: Complaint,
  user_id: Str,
  now: Moment,
) -> Bool {
  is_recent = @resolutions.read((key.0, complaint.incident), resolution => {
    resolution.complaints.has(key.1) and now - resolution.at < 24h
  })

  complaint.status is :resolved and is_recent == some(true) and @is_run_by(key.0, user_id)
}

// The complaint without the fields that others may change.
fn Complaint.words(self) -> Complaint { Complaint { ..self, status: :open, incident: "" } }

// The buildings whose plan, evidence or incidents changed.
fn changed_buildings(before: State, after: State) -> Set<Text> {
  var found = Set<Text>()
  _ = after.plans.all_changes(before.plans, (building, _, _) => note(edit found, building))
  _ = after.working.all_changes(before.working, (key, _, _) => note(edit found, key.0))
  _ = after.inspections.all_changes(before.inspections, (key, _, _) => note(edit found, key.0))
  _ = after.complaints.all_changes(before.complaints, (key, _, _) => note(edit found, key.0))
  _ = after.incidents.all_changes(before.incidents, (key, _, _) => note(edit found, key.0))
  found
}

// Returns true, so that `all_changes` goes on to the next row.
fn note(edit buildings: Set<Text>, building: Str) -> Bool {
  buildings.add(building)
  true
}

// What's been seen at each of a building's parts, or downstream of it.
data Signs {
  building: Text,
  last_working: Map<Text, Moment>,
  last_weak: Map<Text, Moment>,
  now: Moment,
}

fn Signs.is_working(self, part: Str) -> Bool {
  @last_working.get(part) is some(at) and @now - at < 30m
}

fn Signs.is_weak(self, part: Str) -> Bool { @last_weak.get(part) is some(at) and @now - at < 30m }

fn State.blames_outages_fairly(self, signs: Signs) -> Bool {
  not @incidents.all_with_key(it => it.open, signs.building).values().any(incident => {
    incident.blame is :outage(part) and (signs.is_working(part) or signs.is_weak(part))
  })
}

// For a tenant with no service, a part is cleared by a fresh report, or by any that followed their
// complaint. That holds even if its fault is called partial.
fn State.blames_complaints_fairly(self, signs: Signs) -> Bool {
  @complaints.all_by(it => it.open).under(signs.building).values().all(complaint => {
    if complaint.symptom is :weak { return true }
    part = @incidents.get((signs.building, complaint.incident))?.blame.part() else return true
    worked_at = signs.last_working.get(part) else return true
    worked_at < complaint.counts_from() and not signs.is_working(part)
  })
}

fn State.blames_parts_for_several(self, building: Str) -> Bool {
  @incidents.all_with_key(it => it.open, building).to_list().all(((key, incident)) => {
    if incident.blame.part() is none { return true }
    open = @complaints.all_with_key(it => it.open_in_incident, key).values()
    open.any(complaint => complaint.apartment != open[0].apartment)
  })
}

// This goes by the saved names, and deliberately shares no logic with the diagnosis or with
// promises.stet. Unlike the proofs, it assumes nothing of the rows that older releases saved.
fn State.signs_of_service(self, building: Str, now: Moment) -> Signs {
  plan = @plan_of(building)
  var working = List<(Text, Moment)>(), weak = List<(Text, Moment)>()
  for apartment in plan.apartments {
    for service in Service.all {
      part = apartment.supply(service) else continue
      tap = (building, apartment.name, service.name)
      seen = @working.get(tap)
      if seen?.last() is some(at) { working.push((part, at)) }
      if seen?.weak_at is some(at) { weak.push((part, at)) }
      if @complaints.find(it => it.open, tap) is some((_, complaint))
          and complaint.symptom is :weak {
        weak.push((part, complaint.reported_at))
      }
    }
  }

  for ((_, part), seen) in @inspections.all().under(building).to_list() {
    if seen.last() is some(at) { working.push((part, at)) }
  }

  Signs {
    building,
    last_working: last_downstream(plan, working),
    last_weak: last_downstream(plan, weak),
    now,
  }
}

// For each part, the latest of the reports that are at it or downstream of it.
fn last_downstream(plan: Plan, reports: [(Text, Moment)]) -> Map<Text, Moment> {
  feeders = Map.of(plan.parts, part => (part.name, part.fed_by))

  // The latest is on top, so it has gone all the way upstream before an earlier one starts.
  var waiting = reports.sorted_by(((_, at)) => at), last = Map<Text, Moment>()
  while waiting.pop() is some((part, at)) {
    if last.has(part) { continue }
    last[part] = at
    for feeder in feeders.get(part) else panic("a plan is checked before it's saved") {
      waiting.push((feeder, at))
    }
  }

  last
}
