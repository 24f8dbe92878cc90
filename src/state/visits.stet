// What a superintendent records after a visit.
part of state

// Closes the incident's open complaints. `part` is what it blamed when he read it, so that mending
// a riser can't close an incident that has since grown to take in the boiler. He may send
// the `cause` that he read too.
pub fn State.resolve(
  edit self,
  edit tx: Tx,
  superintendent: Superintendent,
  id: Str,
  part: Text?,
  cause: CauseName? = none,
) {
  claim if succeeds { @is_triaged(old self, superintendent.building, tx.now) }
  claim if (old self).open_complaints_have_tenants() { @open_complaints_have_tenants() }

  // He names an open incident, its part and any cause. That closes its open complaints, and no
  // others. The cause `recovering` spares those whose tenants have said that it isn't back.
  claim succeeds
    == ((old @incidents).row((superintendent.building, id)) is some(was)
      and was.ended_at is none
      and was.blame.shown_part() == part
      and (cause is none or cause == some(cause_name(was.blame))))
  claim if succeeds {
    every other: (Text, Text) {
      if (old @complaints).row(other) is some(was) {
        is_mended =
          other.0 == superintendent.building and was.incident == id and was.status is :open
        is_spared = cause is some(:recovering) and (old self).has_said_no(other)
        @complaints.row(other)?.status
          == some(if is_mended and not is_spared { Status.resolved } else { was.status })
      }
    }
  }

  // Unless it spares any, it records when it closed them, and which, for `reopen`.
  claim if (old self).spares_any((superintendent.building, id), cause) {
    identical(@resolutions, old @resolutions)
  }

  claim if succeeds and not (old self).spares_any((superintendent.building, id), cause) {
    @resolutions.row((superintendent.building, id)) is some(resolution)
      and resolution.at == tx.now
      and every other: Text {
        resolution.complaints.has(other)
          == ((old @complaints).row((superintendent.building, other)) is some(was)
            and was.incident == id
            and was.status is :open)
      }
  }

  key = (superintendent.building, Text(id))
  incident = @incident_as_read(key, part)
  if cause is some(sent) and sent != cause_name(incident.blame) {
    fail error.conflict("That isn't the incident's cause now.", code: "other_cause")
  }

  open = @complaints.all_with_key(it => it.open_in_incident, key).keys()
  closed = open.filter(complaint => not @is_spared(complaint, cause))
  is_any_spared = open.any(complaint => @is_spared(complaint, cause))

  // Any that are spared have to leave, and keep the incident open or have it merged. Otherwise it
  // closes, and any recovery is left as it was, in case he reopens it.
  if is_any_spared {
    @call_off_recovery(key)
  } else {
    @resolutions.put(key, Resolution { at: tx.now, complaints: Set.of(closed.map(it => it.1)) })
  }

  prove every complaint in open {
    complaint.0 == key.0
      and @complaints.row((key.0, complaint.1)) is some(row)
      and row.incident == id
      and row.status is :open
  }

  prove is_any_spared == (old self).spares_any(key, cause)
  prove if not (old self).spares_any(key, cause) {
    every other: Text {
      Set.of(closed.map(it => it.1)).has(other) == open.has((key.0, other))
    }
  }

  @close_complaints(superintendent.building, closed, :resolved)
  @triage(edit tx, superintendent.building)
}

spec fn State.spares_any(self, incident: (Text, Text), cause: CauseName?) -> Bool {
  cause is some(:recovering) and any id: Text {
    @complaints.row((incident.0, id)) is some(complaint)
      and complaint.incident == incident.1
      and complaint.status is :open
      and @has_said_no((incident.0, id))
  }
}

// A part that he finds delivering full service counts as a working tap there. If he finds that it
// isn't, that withdraws his fresh findings about it, and ends its recoveries.
pub fn State.inspect(
  edit self,
  edit tx: Tx,
  superintendent: Superintendent,
  part: Str,
  is_working: Bool,
) {
  claim if succeeds { @is_triaged(old self, superintendent.building, tx.now) }
  claim @inspections.differs_only_at(old @inspections, (superintendent.building, part))
  claim if succeeds and is_working {
    @inspections.row((superintendent.building, part)) is some(seen) and shows_since(seen, tx.now)
  }

  // "Not working" leaves just the findings that had stood.
  claim if succeeds and not is_working {
    every since: Moment {
      (@inspections.row((superintendent.building, part)) is some(seen) and shows_since(seen, since))
        == ((old @inspections).row((superintendent.building, part)) is some(was)
          and has_stood_since(was, since, tx.now))
    }
  }

  (building, now) = (superintendent.building, tx.now)
  _ = error.check_field("part", @layout_of(building).number_of(part), "isn't in the plan")
  if not is_working {
    _ = @inspections.update((building, part), it => it.take_back(now))
    @call_off_recoveries(building, part)
  } else if not @inspections.update((building, part), it => it.add(now)) {
    @inspections.insert((building, part), Sightings.of(now))
  }

  @triage(edit tx, building)
}
