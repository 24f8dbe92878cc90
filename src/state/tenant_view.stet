// All that a tenant can read about complaints: their own, and the guidance on each.
part of state

// Whatever the neighbors said reaches a tenant only as these cases, which hold no data. The time is
// the superintendent's.
pub data Guidance { verdict: Verdict, next_check: Check?, back_at: Moment? = none }

// A closed complaint has no guidance.
pub data GuidedComplaint { id: Text, complaint: Complaint, guidance: Guidance? }

// A neighbor's complaint gets 404, as does one by the apartment's last tenant.
fn State.own_complaint(self, tenant: Tenant, id: Str) -> Complaint {
  complaint = error.found(@complaints.get((tenant.building, id)))
  if complaint.tenant != tenant.user_id { fail error.not_found() }
  complaint
}

pub fn State.guided_complaint(self, tenant: Tenant, id: Str, now: Moment) -> GuidedComplaint {
  claim if succeeds { result.complaint.tenant == tenant.user_id }
  claim succeeds == (@complaints.row((tenant.building, id))?.tenant == some(tenant.user_id))
  claim if succeeds {
    result.id == id and @complaints.row((tenant.building, id)) == some(result.complaint)
  }

  complaint = @own_complaint(tenant, id)
  guidance = if complaint.status is :open { some(@guidance(tenant, complaint, now)) } else { none }
  GuidedComplaint { id, complaint, guidance }
}

// The newest come first.
pub fn State.guided_complaints(
  self,
  tenant: Tenant,
  cursor: Str,
  limit: Int,
  now: Moment,
) -> store.Page<GuidedComplaint> {
  claim if succeeds {
    every item in result.items { item.complaint.tenant == tenant.user_id }
  }

  claim if succeeds {
    every item in result.items {
      @complaints.row((tenant.building, item.id)) == some(item.complaint)
        and item == @guided_complaint(tenant, item.id, now)
    }
  }

  rows = @complaints.all_with_key(it => it.tenant, (tenant.building, tenant.user_id))
  ids = rows.reversed().page(cursor, limit, (key, _) => key.1)
  var items = List<GuidedComplaint>()
  for id in ids.items { items.push(@guided_complaint(tenant, id, now)) }
  store.Page { items, next: ids.next }
}

fn State.guidance(self, tenant: Tenant, complaint: Complaint, now: Moment) -> Guidance {
  claim (result.next_check is some(:is_it_back)) == @is_asked(tenant.building, complaint, now)

  // The only time that a tenant is given is the one that the superintendent recorded.
  claim if result.back_at is some(at) {
    @recoveries.row((tenant.building, complaint.incident))?.repair?.back_at == some(at)
  }

  incident = @incidents.get((tenant.building, complaint.incident))
    else panic("a complaint's incident exists")
  verdict: Verdict = match incident.blame {
    :outage(_) | :partial(_) => :shared
    :local => :just_you
    :unknown => :unsure
    :recovering(_) => {
      back_at = @recovery_of((tenant.building, complaint.incident)).expected_at(now)
      next_check: Check? = if back_at is none { some(:is_it_back) } else { none }
      return Guidance { verdict: :recovering, next_check, back_at }
    }
  }

  // There's no need to ask about a part that anyone has seen working lately, or since the
  // complaint.
  survey = @survey(tenant.building, now)
  since = min(complaint.counts_from(), now - diagnosis.freshness)
  worth_trying = Service.all.filter(service => {
    failed = survey.layout.supply(tenant.apartment, complaint.service) else return false
    other = survey.layout.supply(tenant.apartment, service) else return false
    not @has_open_complaint(tenant, service) and survey.evidence.share_a_doubt(failed, other, since)
  })

  Guidance { verdict, next_check: checks.next_check(verdict, worth_trying, complaint.answers) }
}

fn State.has_open_complaint(self, tenant: Tenant, service: Service) -> Bool {
  @complaints.count_by(it => it.open, tenant.tap(service)) > 0
}

// The two agree on this user's tenancies and complaints. All else may differ, even the plan, the
// incident that each of those complaints is in, and whether a "no" redated it.
pub spec fn State.has_same_rows_of(self, other: State, user_id: Str) -> Bool {
  every key: (Text, Text) {
    @tenancy_of(user_id, key) == other.tenancy_of(user_id, key)
      and @complaint_of(user_id, key) == other.complaint_of(user_id, key)
  }
}

spec fn State.tenancy_of(self, user_id: Str, home: (Text, Text)) -> Tenancy? {
  if @tenancies.row(home) is some(tenancy) and tenancy.user_id == user_id {
    some(tenancy)
  } else {
    none
  }
}

spec fn State.complaint_of(self, user_id: Str, key: (Text, Text)) -> Complaint? {
  complaint = try @complaints.row(key)
  if complaint.tenant == user_id {
    some(Complaint { ..complaint, redated_at: none, incident: "" })
  } else {
    none
  }
}

pub spec fn State.complaint_at(self, building: Str, id: Str) -> Complaint? {
  @complaints.row((building, id))
}
