// Tenants who are willing to try a tap when a neighbor has trouble.
part of state

pub fn State.set_volunteering(edit self, tenant: Tenant, is_volunteer: Bool) {
  _ = @tenancies.update((tenant.building, tenant.apartment), it => {
    it.is_volunteer = is_volunteer
  })
}

pub data Home { apartment: Text, is_volunteer: Bool, service_to_try: Service? }

pub fn State.home(self, tenant: Tenant, now: Moment) -> Home {
  // Only a volunteer is asked.
  claim if result.service_to_try is not none {
    @tenancies.row((tenant.building, tenant.apartment)) is some(tenancy) and tenancy.is_volunteer
  }

  tenancy = @tenancies.get((tenant.building, tenant.apartment)) else panic("a Tenant has a tenancy")
  service_to_try = if tenancy.is_volunteer { @service_to_try(tenant, now) } else { none }
  Home { apartment: tenant.apartment, is_volunteer: tenancy.is_volunteer, service_to_try }
}

// Every volunteer whose answer would help is asked, since most won't be at home. The request isn't
// stored, so it goes away as soon as anyone settles the question.
fn State.service_to_try(self, tenant: Tenant, now: Moment) -> Service? {
  survey = @survey(tenant.building, now)
  Service.all.first_where(service => {
    supply = survey.layout.supply(tenant.apartment, service) else return false
    not @has_open_complaint(tenant, service)
      and survey.evidence.could_settle(supply, survey.troubles_from_start(service))
  })
}

// One service's troubles, each dated from the earliest in its incident. So a volunteer is asked
// once for an incident, and not again for each complaint that joins it.
fn Survey.troubles_from_start(self, service: Service) -> List<Trouble> {
  var starts = Map<Text, Moment>()
  for complaint in @complaints {
    edit start = starts.get_or_insert(complaint.incident, complaint.counts_from())
    start = min(start, complaint.counts_from())
  }

  var found = List<Trouble>()
  for number, complaint in @complaints {
    if complaint.service != service { continue }
    at = starts.get(complaint.incident) else panic("it was added above")
    found.push(Trouble { ..@evidence.troubles[number], at })
  }

  found
}
