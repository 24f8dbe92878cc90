// Gathers a building's saved rows into the evidence that the diagnosis reads. It changes nothing.
part of state

// A building as it stands. The evidence has a trouble for each complaint, in the same order.
data Survey {
  layout: Layout,
  ids: List<Text>,
  complaints: List<Complaint>,
  recoveries: Map<Text, Ongoing>,
  evidence: Evidence,
}

fn State.survey(self, building: Str, now: Moment, arrivals: Arrivals = Map()) -> Survey {
  claim @are_open_complaints(building, result.ids, result.complaints)
  claim result.has_all_evidence(self, building) and result.evidence.now == now

  layout = @layout_of(building)
  (ids, complaints) = @open_complaints(building)
  working = @working_reports(building, layout)
  recoveries = @ongoing_recoveries(building, layout, working, now)
  troubles = List.filled_by(complaints.size, number => {
    (id, complaint) = (ids[number], complaints[number])
    joined: Text? = match arrivals.get(id) {
      some(:reported) => recovery_to_join(recoveries, layout, complaint, now)
      some(:recalled(incident)) => incident
      none => none
    }

    Trouble {
      apartment: complaint.apartment,
      supply: layout.supply(complaint.apartment, complaint.service),
      symptom: complaint.symptom,
      at: complaint.counts_from(),
      is_inside: checks.is_inside(complaint.answers),
      waits_in: joined else recovery_to_stay_in(recoveries, layout, id, complaint),
    }
  })

  evidence = Evidence {
    network: layout.network,
    apartments_fed: layout.apartments_fed(),
    troubles,
    working,
    weak: @weak_taps(building, layout) + weak_complaints(complaints, layout),
    now,
  }

  Survey { layout, ids, complaints, recoveries, evidence }
}

fn State.open_complaints(self, building: Str) -> (List<Text>, List<Complaint>) {
  claim @are_open_complaints(building, result.0, result.1)

  open = @complaints.all_by(it => it.open).under(building).to_map()
  (open.keys().map(key => key.1), open.values())
}

// The tenants' reports of working service, and the superintendent's inspections.
fn State.working_reports(self, building: Str, layout: Layout) -> List<Working> {
  @working_taps(building, layout) + @working_parts(building, layout)
}

fn State.working_taps(self, building: Str, layout: Layout) -> List<Working> {
  claim every apartment: Text, service: Service {
    if @working.row((building, apartment, service.name)) is some(seen) {
      has_report(result, layout.supply(apartment, service), seen)
    }
  }

  rows = @working.all().under(building).to_list()
  var working = List<Working>()
  for done, ((_, apartment, service), seen) in rows {
    invariant every (tap, earlier) in rows[..done] {
      Service.from_name(tap.2) is some(named)
        and has_report(working, layout.supply(tap.1, named), earlier)
    }

    part = layout.supply(apartment, service_named(service)) else continue
    at = seen.last() else continue
    working.push(Working { part, at, is_latest_word: seen.is_latest_word })
  }

  working
}

// A finding that has stood counts against weak complaints too, so each is taken as a latest word.
fn State.working_parts(self, building: Str, layout: Layout) -> List<Working> {
  claim every name: Text {
    if @inspections.row((building, name)) is some(seen) and seen.last() is some(at) {
      any report in result {
        report.at == at and layout.part_names.get(report.part) == some(name)
      }
    }
  }

  @inspections.all().under(building).to_list().filter_map((((_, name), seen)) => {
    part = layout.number_of(name) else panic("an inspection is removed with its part")
    Working { part, at: try seen.last(), is_inspection: true }
  })
}

fn State.weak_taps(self, building: Str, layout: Layout) -> List<Weak> {
  claim every apartment: Text, service: Service {
    if @working.row((building, apartment, service.name))?.weak_at is some(at)
        and layout.supply(apartment, service) is some(part) {
      result.has(Weak { part, at })
    }
  }

  @working.all().under(building).to_list().filter_map((((_, apartment, service), seen)) => {
    at = try seen.weak_at
    Weak { part: try layout.supply(apartment, service_named(service)), at }
  })
}

// An open complaint of weak service is a report of it, even if its tap's row no longer shows one.
// That happens when he reopens it after its apartment has reported no service, and with the data of
// older releases, which saved weak service only as a complaint.
fn weak_complaints(complaints: [Complaint], layout: Layout) -> List<Weak> {
  claim every it in complaints {
    if it.symptom is :weak and layout.supply(it.apartment, it.service) is some(part) {
      result.has(Weak { part, at: it.reported_at })
    }
  }

  complaints.filter_map(it => {
    if it.symptom is :out { return none }
    Weak { part: try layout.supply(it.apartment, it.service), at: it.reported_at }
  })
}

fn service_named(name: Str) -> Service {
  Service.from_name(name) else panic("a key names a service")
}

// An incident's open complaints.
fn Survey.troubles_in(self, incident: Str) -> List<Trouble> {
  var found = List<Trouble>()
  for number, complaint in @complaints {
    if complaint.incident == incident { found.push(@evidence.troubles[number]) }
  }

  found
}

// When the incidents may next change with nothing new said.
fn Survey.next_review(self) -> Moment? {
  var times = @recoveries.filter_map((_, ongoing) => ongoing.recovery.lapses_at())
  if @evidence.next_expiry() is some(at) { times.push(at) }
  times.min()
}

fn Survey.blame(self, cause: Cause) -> Blame {
  match cause {
    :outage(part) => :outage(@layout.part_names[part])
    :partial(part) => :partial(@layout.part_names[part])
    :local => :local
    :unknown => :unknown
    :waiting(incident) => {
      ongoing = @recoveries.get(incident) else panic("nothing waits in a recovery that has ended")
      :recovering(@layout.part_names[ongoing.part])
    }
  }
}

spec fn has_report(working: [Working], supply: Int?, seen: Sightings) -> Bool {
  every since: Moment {
    if supply is some(part) and shows_since(seen, since) {
      any report in working { report.part == part and report.at >= since }
    }
  }
}

// They're all of the building's open complaints, once each, and no others.
spec fn State.are_open_complaints(
  self,
  building: Str,
  ids: [Text],
  complaints: [Complaint],
) -> Bool {
  ids.size == complaints.size
    and (every i in 0..ids.size {
      @complaints.row((building, ids[i])) == some(complaints[i]) and complaints[i].status is :open
    })
    and (every i in 0..ids.size {
      every j in 0..i { ids[j] != ids[i] }
    })
    and every id: Text {
      if @complaints.row((building, id)) is some(complaint) and complaint.status is :open {
        ids.has(id)
      }
    }
}

// Each complaint reaches the diagnosis, and so does every sign of service downstream of a part.
spec fn Survey.has_all_evidence(self, state: State, building: Str) -> Bool {
  @evidence.troubles.size == @complaints.size
    and (every i, complaint in @complaints {
      @evidence.troubles[i].symptom == complaint.symptom
        and @evidence.troubles[i].at == complaint.counts_from()
        and @evidence.troubles[i].apartment == complaint.apartment
    })
    and (every part in 0..@layout.part_names.size, since: Moment {
      if state.has_worked_since(building, @layout.part_names[part], since) {
        any report in @evidence.working {
          report.at >= since and @evidence.network.feeds(part, report.part)
        }
      }
    })
    and every part in 0..@layout.part_names.size, since: Moment {
      if state.has_been_weak_since(building, @layout.part_names[part], since) {
        any report in @evidence.weak {
          report.at >= since and @evidence.network.feeds(part, report.part)
        }
      }
    }
}
