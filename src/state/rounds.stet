// What a superintendent can read about his building's faults.
part of state

pub data Finding {
  id: Text,
  incident: Incident,
  apartments: List<Text>,  // Those with an open complaint in it.
  progress: Progress?,     // If it's recovering.
}

// The two lists are of apartments.
pub data Progress { due_at: Moment, back: List<Text>, not_back: List<Text> }

pub fn State.finding(self, superintendent: Superintendent, id: Str) -> Finding {
  claim if succeeds {
    result.id == id and @incidents.row((superintendent.building, id)) == some(result.incident)
  }

  incident = error.found(@incidents.get((superintendent.building, id)))
  open = @complaints.all_with_key(it => it.open_in_incident, (superintendent.building, id))
  Finding {
    id,
    incident,
    apartments: Set.of(open.values().map(it => it.apartment)).keys().sorted(),
    progress: if incident.blame is :recovering(_) {
      some(@progress(superintendent.building, id))
    } else {
      none
    },
  }
}

fn State.progress(self, building: Str, id: Str) -> Progress {
  recovery = @recovery_of((building, id))
  Progress {
    due_at: recovery.due_at(),
    back: recovery.back.keys().sorted(),
    not_back: @apartments_not_back(building, recovery),
  }
}

// The open incidents, in the order to visit them: total outages, partial ones, faults that aren't
// placed yet, local ones, and last those that are recovering. Of the blamed parts, the one that
// feeds the most apartments comes first. Otherwise the oldest incident does.
pub fn State.rounds(self, superintendent: Superintendent) -> List<Finding> {
  // He's only sent to an open incident, with the blame that was saved.
  claim if succeeds {
    every finding in result {
      @incidents.row((superintendent.building, finding.id)) == some(finding.incident)
        and finding.incident.ended_at is none
    }
  }

  // No open incident is left out.
  claim if succeeds {
    every id: Text {
      if @is_open(superintendent.building, id) {
        any finding in result { finding.id == id }
      }
    }
  }

  layout = @layout_of(superintendent.building)
  counts = layout.apartments_fed()
  var fed = Map<Text, Int>()
  for part, name in layout.part_names { fed[name] = counts[part] }

  open = @incidents.all_with_key(it => it.open, superintendent.building).keys()
  prove every key in open { key.0 == superintendent.building and @is_open(key.0, key.1) }
  var findings = List<Finding>()
  for done, key in open {
    invariant findings.size == done and every i in 0..done { findings[i].id == open[i].1 }
    invariant every finding in findings {
      @incidents.row((superintendent.building, finding.id)) == some(finding.incident)
        and finding.incident.ended_at is none
    }

    findings.push(@finding(superintendent, key.1))
  }

  findings.sorted_by(finding => {
    match finding.incident.blame {
      :outage(part) => (0, -(fed.get(part) else panic("triage follows each new plan")))
      :partial(part) => (1, -(fed.get(part) else panic("triage follows each new plan")))
      :unknown => (2, 0)
      :local => (3, 0)
      :recovering(_) => (4, 0)
    }
  })
}

// The other shared parts that could be behind an incident, nearest first.
pub fn State.other_suspects(
  self,
  superintendent: Superintendent,
  finding: Finding,
  now: Moment,
) -> List<Text> {
  if finding.incident.blame is :recovering(_) { return [] }
  survey = @survey(superintendent.building, now)
  suspects = survey.evidence.suspects(survey.troubles_in(finding.id))
  names = suspects.map(part => survey.layout.part_names[part])
  names.filter(name => finding.incident.blame.part() != some(name))
}

// The newest come first. With `incident`, it lists only the complaints that belong to that.
pub fn State.building_complaints(
  self,
  superintendent: Superintendent,
  incident: Text?,
  cursor: Str,
  limit: Int,
) -> store.Page<(Text, Complaint)> {
  building = superintendent.building
  if incident is some(id) {
    rows = @complaints.all_with_key(it => it.incident, (building, id))
    return rows.reversed().page(cursor, limit, (key, complaint) => (key.1, complaint))
  }

  @complaints.all()
    .under(building)
    .reversed()
    .page(cursor, limit, (key, complaint) => (key.1, complaint))
}
