// What tenants say about their apartments. Trouble is kept as a complaint, and working service as
// the times that it was seen.
part of state

const max_reports_per_day = 200

pub type Level = working | weak | out
pub type Status = open | working_again | resolved | moved_out

pub data Complaint {
  tenant: Text,
  apartment: Text,
  service: Service,
  symptom: Symptom,
  reported_at: Moment,         // When the tenant last reported it.
  redated_at: Moment? = none,  // When a later "no" had it count afresh (noes.stet).
  answers: List<Answered> = [],
  status: Status = :open,
  incident: Text,  // A closed complaint stays in the incident that it was closed in.
}

// It's placed as if it had been made then. No reply shows this.
fn Complaint.counts_from(self) -> Moment { @redated_at else @reported_at }

fn Complaint.is_fed_by(self, layout: Layout, part: Int) -> Bool {
  layout.supply(@apartment, @service) is some(supply) and layout.network.feeds(part, supply)
}

data ComplaintIndexes {
  open: store.Index<(Text, Text, Text)>,  // building, apartment and service
  tenant: store.Index<(Text, Text)>,      // building and tenant
  incident: store.Index<(Text, Text)>,
  open_in_incident: store.Index<(Text, Text)>,
}

ComplaintIndexes is store.Indexes<(Text, Text), Complaint> {
  fn add_keys(edit self, key: (Text, Text), complaint: Complaint) {
    @tenant.add((key.0, complaint.tenant))
    @incident.add((key.0, complaint.incident))
    if complaint.status is :open {
      @open_in_incident.add((key.0, complaint.incident))
      @open.add_unique((key.0, complaint.apartment, complaint.service.name))
    }
  }
}

// The key of one service in the tenant's apartment.
fn Tenant.tap(self, service: Service) -> (Text, Text, Text) {
  (@building, @apartment, service.name)
}

// Records the apartment's latest word on the service. Returns the id of the complaint that this
// opened, renewed or closed.
pub fn State.report(
  edit self,
  edit tx: Tx,
  tenant: Tenant,
  service: Service,
  level: Level,
) -> Text? {
  claim if succeeds { @is_triaged(old self, tenant.building, tx.now) }
  claim @keeps_standing_reports(old self, tx.now)
  claim if (old self).open_complaints_have_tenants() and (old self).houses(tenant) {
    @open_complaints_have_tenants()
  }

  // It's refused only at the day's limit, and otherwise it's saved as it was given.
  claim fails == (old self).is_at_limit(tenant, tx.now)
  claim if fails refusal { identical(refusal, too_many_reports()) }
  claim if succeeds { @has_heard(old self, tenant, service, level, tx.now, result) }
  claim if succeeds and level is :working { @has_seen_working(tenant, service, tx.now) }
  claim if succeeds and level is not :working {
    @has_seen_trouble(old self, tenant.tap(service), level is :weak, tx.now)
  }

  claim @working.differs_only_at(old @working, tenant.tap(service))

  // Trouble that's reported again while she's being asked whether it's back is her "no".
  claim if succeeds and level is not :working { @has_heard_no(old self, tenant, service, tx.now) }

  @check_limit(tenant, tx.now)
  @count_report(tx, tenant)
  id: Text? = match level {
    :working => @report_working(tx, tenant, service)
    :weak => @report_trouble(edit tx, tenant, service, :weak)
    :out => @report_trouble(edit tx, tenant, service, :out)
  }

  @triage(edit tx, tenant.building, just_reported(if level is :working { none } else { id }))
  id
}

// Any check may be answered, and not just the one that's being asked, since a neighbor's answer can
// change that at any moment. A second answer to a check replaces the first.
pub fn State.answer(edit self, edit tx: Tx, tenant: Tenant, id: Str, check: Check, answer: Answer) {
  claim if succeeds { @is_triaged(old self, tenant.building, tx.now) }
  claim @keeps_standing_reports(old self, tx.now)
  claim if (old self).open_complaints_have_tenants() and (old self).houses(tenant) {
    @open_complaints_have_tenants()
  }

  claim succeeds == (old self).check_answer(tenant, id, Answered { check, answer }, tx.now) succeeds
  claim if fails refusal {
    (old self).check_answer(tenant, id, Answered { check, answer }, tx.now) fails expected
      and identical(refusal, expected)
  }

  claim if succeeds {
    @has_answer(old self, (tenant.building, id), Answered { check, answer })
  }

  // A "yes" that shows service working is a report of it.
  claim if succeeds and answer is :yes and check is not :shutoff {
    @complaints.row((tenant.building, id)) is some(complaint)
      and @has_seen_working(tenant, checks.tried_service(check) else complaint.service, tx.now)
  }

  // A "no" from a tenant who's being asked whether it's back goes on record, for `resolve` to heed.
  claim if succeeds and check is :is_it_back and answer is :no {
    (old @complaints).row((tenant.building, id)) is some(was)
      and if (old self).is_asked(tenant.building, was, tx.now) {
        @has_said_no((tenant.building, id))
      }
  }

  claim @keeps_noes(old self)

  // Only such a "no" redates the complaint, and only if nothing fresh shows the part working.
  claim if succeeds
      and (old @complaints).row((tenant.building, id)) is some(was)
      and @complaints.row((tenant.building, id)) is some(saved)
      and saved.redated_at != was.redated_at {
    check is :is_it_back
      and answer is :no
      and saved.redated_at == some(tx.now)
      and (old self).is_asked_with_nothing_fresh(tenant.building, was, tx.now)
  }

  // An answer that another service is weak or out is a report of that.
  claim if succeeds and answer is :barely | :no and checks.tried_service(check) is some(service) {
    @has_seen_trouble(old self, tenant.tap(service), answer is :barely, tx.now)
      and @has_heard_no(old self, tenant, service, tx.now)
  }

  // It speaks for no tap but the one that it's about, and a valve speaks for none.
  claim if check is :shutoff { identical(@working, old @working) }
  claim if (old @complaints).row((tenant.building, id)) is some(was) {
    @working.differs_only_at(old @working, tenant.tap(checks.tried_service(check) else was.service))
  }

  var complaint = @check_answer(tenant, id, Answered { check, answer }, tx.now)
  @count_report(tx, tenant)
  complaint.answers.retain(it => it.check != check)
  complaint.answers.push(Answered { check, answer })
  @complaints.put((tenant.building, id), complaint)
  reported = @act_on(edit tx, tenant, id, complaint, check, answer)
  @triage(edit tx, tenant.building, just_reported(reported))
}

// Does what follows from an answer that has just been saved. Returns any complaint about another
// service that this made or repeated.
fn State.act_on(
  edit self,
  edit tx: Tx,
  tenant: Tenant,
  id: Str,
  complaint: Complaint,
  check: Check,
  answer: Answer,
) -> Text? {
  proved require @complaints.row((tenant.building, id)) == some(complaint)
  proved require complaint.status is :open and check.answers().has(answer)
  proved require checks.tried_service(check) != some(complaint.service)

  // These serve `answer`'s claims.
  spec tried = checks.tried_service(check) else complaint.service
  claim @follows_from(old self, tenant.building)
  claim @keeps_standing_reports(old self, tx.now)
  claim if (old self).open_complaints_have_tenants() and (old self).houses(tenant) {
    @open_complaints_have_tenants()
  }

  claim @complaints.row((tenant.building, id)) is some(saved)
    and if check is :is_it_back and answer is :yes {
      saved == Complaint { ..complaint, status: :working_again }
    } else {
      saved == complaint
        or (check is :is_it_back
          and saved == Complaint { ..complaint, redated_at: tx.now }
          and (old self).is_asked_with_nothing_fresh(tenant.building, complaint, tx.now))
    }

  claim if answer is :yes and check is not :shutoff { @has_seen_working(tenant, tried, tx.now) }
  claim if check is :is_it_back
      and answer is :no
      and (old self).is_asked(tenant.building, complaint, tx.now) {
    @has_said_no((tenant.building, id))
  }

  claim if answer is :barely | :no and checks.tried_service(check) is not none {
    @has_seen_trouble(old self, tenant.tap(tried), answer is :barely, tx.now)
      and @has_heard_no(old self, tenant, tried, tx.now)
  }

  claim @keeps_noes(old self)
  claim if check is :shutoff { identical(@working, old @working) }
  claim @working.differs_only_at(old @working, tenant.tap(tried))

  if checks.tried_service(check) is some(service) {
    match answer {
      :yes => _ = @report_working(tx, tenant, service)
      :barely => return @report_trouble(edit tx, tenant, service, :weak)
      :no => return @report_trouble(edit tx, tenant, service, :out)
      :skip => {}
    }

    return none
  }

  tap = tenant.tap(complaint.service)
  match (check, answer) {
    // Another outlet that works shows that the service reaches the apartment.
    (:other_outlet, :yes) => @add_sighting(tap, tx.now)
    (:other_outlet, _) => @take_back_sightings(tap, tx.now)
    (:is_it_back, :yes) => {
      // The report closes this very complaint, as `own_complaints_are_at_home` proves.
      if complaint.apartment != tenant.apartment { panic("her open complaints are about her home") }
      _ = @report_working(tx, tenant, complaint.service)
    }
    (:is_it_back, _) => @answer_no(tenant.building, id, complaint, tx.now)
    else => {}
  }

  none
}

// Returns the complaint, if the tenant may give this answer about it.
pub fn State.check_answer(
  self,
  tenant: Tenant,
  id: Str,
  given: Answered,
  now: Moment,
) -> Complaint {
  complaint = @own_complaint(tenant, id)
  if complaint.status is not :open {
    fail error.conflict("That complaint is closed.", code: "closed")
  }

  tried = checks.tried_service(given.check)
  error.check(tried != some(complaint.service), "That check isn't for this complaint.")
  error.check(given.check.answers().has(given.answer), "That isn't one of the check's answers.")
  @check_limit(tenant, now)
  complaint
}

fn State.report_working(edit self, tx: Tx, tenant: Tenant, service: Service) -> Text? {
  claim @follows_from(old self, tenant.building)
  claim @keeps_standing_reports(old self, tx.now)
  claim if (old self).open_complaints_have_tenants() and (old self).houses(tenant) {
    @open_complaints_have_tenants()
  }

  claim @has_heard(old self, tenant, service, :working, tx.now, result)
  claim @has_seen_working(tenant, service, tx.now)
  claim @working.differs_only_at(old @working, tenant.tap(service))

  @add_sighting(tenant.tap(service), tx.now)
  (key, complaint) = try @complaints.find(it => it.open, tenant.tap(service))
  @close_complaint(key, :working_again)

  // That starts its incident recovering if it blames a part, and makes its recovery due.
  now = tx.now
  @recover((tenant.building, complaint.incident), now, it => it.confirm(complaint.apartment, now))
  key.1
}

fn State.report_trouble(
  edit self,
  edit tx: Tx,
  tenant: Tenant,
  service: Service,
  symptom: Symptom,
) -> Text {
  claim @follows_from(old self, tenant.building)
  claim @keeps_standing_reports(old self, tx.now)
  claim if (old self).open_complaints_have_tenants() and (old self).houses(tenant) {
    @open_complaints_have_tenants()
  }

  claim @has_heard(
    old self,
    tenant,
    service,
    if symptom is :weak { :weak } else { :out },
    tx.now,
    result,
  )

  claim @has_seen_trouble(old self, tenant.tap(service), symptom is :weak, tx.now)
  claim @has_heard_no(old self, tenant, service, tx.now) and @keeps_noes(old self)
  claim @working.differs_only_at(old @working, tenant.tap(service))

  @add_trouble(tenant.tap(service), symptom, tx.now)
  if @complaints.find(it => it.open, tenant.tap(service)) is some((key, complaint)) {
    // The checks start again, since what they found earlier may no longer be the cause.
    @complaints.put(key, Complaint {
      ..complaint,
      symptom,
      reported_at: tx.now,
      redated_at: none,
      answers: [],
    })

    @record_no(tenant.building, key.1, complaint, tx.now)
    return key.1
  }

  id = tx.new_id()
  complaint = Complaint {
    tenant: tenant.user_id,
    apartment: tenant.apartment,
    service,
    symptom,
    reported_at: tx.now,
    incident: @open_incident(edit tx, tenant.building, id),  // Triage may merge it at once.
  }

  @complaints.insert((tenant.building, id), complaint)
  id
}

fn State.add_sighting(edit self, tap: (Text, Text, Text), now: Moment) {
  claim @keeps_standing_reports(old self, now)

  if not @working.update(tap, it => it.add(now)) { @working.insert(tap, Sightings.of(now)) }
}

fn State.add_trouble(edit self, tap: (Text, Text, Text), symptom: Symptom, now: Moment) {
  claim @keeps_standing_reports(old self, now)

  var seen = @working.get(tap) else Sightings()
  seen.add_trouble(symptom, now)
  @working.put(tap, seen)
}

fn State.take_back_sightings(edit self, tap: (Text, Text, Text), now: Moment) {
  claim @keeps_standing_reports(old self, now)

  _ = @working.update(tap, it => it.take_back(now))
}

fn State.close_complaint(edit self, key: (Text, Text), status: Status) {
  proved require status is :working_again
    or @complaints.row(key)?.status is not some(:working_again)
  claim if status is not :open { @follows_from(old self, key.0) }

  _ = @complaints.update(key, complaint => { complaint.status = status })
}

fn State.close_complaints(edit self, building: Str, keys: [(Text, Text)], status: Status) {
  proved require status is not :open and every key in keys { key.0 == building }
  proved require every key in keys { @complaints.row(key)?.status is not some(:working_again) }
  claim @follows_from(old self, building)
  claim @has_given_status(old self, keys, status)

  for done, key in keys {
    invariant @has_given_status(old self, keys[..done], status)

    @close_complaint(key, status)
  }
}

// These have that status, and nothing else about any complaint has changed.
spec fn State.has_given_status(self, before: State, keys: [(Text, Text)], status: Status) -> Bool {
  every key: (Text, Text) {
    if keys.has(key) and before.complaints.row(key) is some(was) {
      @complaints.row(key) == some(Complaint { ..was, status })
    } else {
      @complaints.row(key) == before.complaints.row(key)
    }
  }
}

// Complaints are kept for good, so this stops one tenant from filling the server.
pub fn State.check_limit(self, tenant: Tenant, now: Moment) {
  tenancy = @tenancies.get((tenant.building, tenant.apartment)) else panic("a Tenant has a tenancy")
  if tenancy.reports_on(day_of(now)) >= max_reports_per_day { fail too_many_reports() }
}

fn too_many_reports() -> error.Error {
  error.new(429, "You have sent too many reports today.", code: "too_many_reports")
}

fn State.count_report(edit self, tx: Tx, tenant: Tenant) {
  today = day_of(tx.now)
  _ = @tenancies.update((tenant.building, tenant.apartment), tenancy => {
    tenancy.reports_that_day = tenancy.reports_on(today) + 1
    tenancy.last_report_day = today
  })
}

fn Tenancy.reports_on(self, day: Int) -> Int {
  if @last_report_day == day { @reports_that_day } else { 0 }
}

fn day_of(at: Moment) -> Int { at.seconds().floor_div(86_400) }

spec fn State.is_at_limit(self, tenant: Tenant, now: Moment) -> Bool {
  @tenancies.row((tenant.building, tenant.apartment)) is some(tenancy)
    and tenancy.last_report_day == now.seconds().floor_div(86_400)
    and tenancy.reports_that_day >= 200
}

spec fn State.keeps_standing_reports(self, before: State, now: Moment) -> Bool {
  every tap: (Text, Text, Text) {
    if before.working.row(tap) is some(was) {
      @working.row(tap) is some(seen)
        and if was.last_standing(now) is some(stood) {
          seen.last_standing(now) is some(at) and at >= stood
        }
    }
  }
}

spec fn State.has_seen_working(self, tenant: Tenant, service: Service, now: Moment) -> Bool {
  @working.row(tenant.tap(service)) is some(seen) and shows_since(seen, now)
}

// The tap is left with just the reports of working service that had stood, and any of weak service.
spec fn State.has_seen_trouble(
  self,
  before: State,
  tap: (Text, Text, Text),
  is_weak: Bool,
  now: Moment,
) -> Bool {
  @working.row(tap) is some(seen)
    and seen.weak_at == (if is_weak { some(now) } else { none })
    and every since: Moment {
      shows_since(seen, since)
        == (before.working.row(tap) is some(was) and has_stood_since(was, since, now))
    }
}

// `id` is the apartment's open complaint about the service if it had one, and otherwise a new one
// if there's trouble. That complaint now says what the tenant did.
pub spec fn State.has_heard(
  self,
  before: State,
  tenant: Tenant,
  service: Service,
  level: Level,
  now: Moment,
  id: Text?,
) -> Bool {
  (every earlier: Text {
    if before.complaints.row((tenant.building, earlier)) is some(was)
        and was.is_open_at(tenant, service) {
      id == some(earlier)
    }
  })
    and match id {
      none => level is :working
      some(found) => @complaints.row((tenant.building, found)) is some(complaint)
        and complaint.is_updated(
          before.complaints.row((tenant.building, found)),
          tenant,
          service,
          level,
          now,
        )
    }
}

spec fn Complaint.is_open_at(self, tenant: Tenant, service: Service) -> Bool {
  @status is :open and @apartment == tenant.apartment and @service == service
}

spec fn Complaint.is_updated(
  self,
  before: Complaint?,
  tenant: Tenant,
  service: Service,
  level: Level,
  now: Moment,
) -> Bool {
  (before is none or (before is some(was) and was.is_open_at(tenant, service)))
    and if level is :working {
      before is some(was)
        and self == Complaint { ..was, status: :working_again, incident: @incident }
    } else {
      @is_open_at(tenant, service)
        and @tenant == (before?.tenant else tenant.user_id)
        and (@symptom is :weak) == (level is :weak)
        and @reported_at == now
        and @redated_at is none
        and @answers.is_empty()
    }
}

// The answer is the complaint's last, in place of any earlier one to that check. Only "it's back"
// closes it.
pub spec fn State.has_answer(self, before: State, key: (Text, Text), given: Answered) -> Bool {
  before.complaints.row(key) is some(was)
    and @complaints.row(key) is some(complaint)
    and complaint.answers == was.answers.filter(it => it.check != given.check) + [given]
    and complaint.status
      == (if given.check is :is_it_back and given.answer is :yes {
        Status.working_again
      } else {
        was.status
      })
    and complaint == Complaint {
      ..was,
      redated_at: complaint.redated_at,
      answers: complaint.answers,
      status: complaint.status,
      incident: complaint.incident,
    }
}
