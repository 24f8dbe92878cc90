// Resolving an incident, and undoing that, which is the only way that a closed complaint or
// incident opens again.
part of state

const time_to_reopen = 24h

// The resolve that closed an incident, which may have other resolved complaints from before.
data Resolution { at: Moment, complaints: Set<Text> }

// Closes the incident's open complaints. `part` is what it blamed when he read it, so that mending
// a riser can't close an incident that has since grown to take in the boiler. He may send
// the `cause` that he read too.
pub fn State.resolve(
  edit self,
  edit tx: Tx,
  superintendent: Superintendent,
  id: Str,
  part: Text?,
  cause: CauseName? = none,
) {
  claim if succeeds { @is_triaged(old self, superintendent.building, tx.now) }
  claim if (old self).open_complaints_have_tenants() { @open_complaints_have_tenants() }

  // He names an open incident, its part and any cause. That closes its open complaints, and no
  // others. The cause `recovering` spares those whose tenants have said that it isn't back.
  claim succeeds
    == ((old @incidents).row((superintendent.building, id)) is some(was)
      and was.ended_at is none
      and was.blame.shown_part() == part
      and (cause is none or cause == some(cause_name(was.blame))))
  claim if succeeds {
    every other: (Text, Text) {
      if (old @complaints).row(other) is some(was) {
        is_mended =
          other.0 == superintendent.building and was.incident == id and was.status is :open
        is_spared = cause is some(:recovering) and (old self).has_said_no(other)
        @complaints.row(other)?.status
          == some(if is_mended and not is_spared { Status.resolved } else { was.status })
      }
    }
  }

  // Unless it spares any, it records when it closed them, and which, for `reopen`.
  claim if (old self).spares_any((superintendent.building, id), cause) {
    identical(@resolutions, old @resolutions)
  }

  claim if succeeds and not (old self).spares_any((superintendent.building, id), cause) {
    @resolutions.row((superintendent.building, id)) is some(resolution)
      and resolution.at == tx.now
      and every other: Text {
        resolution.complaints.has(other)
          == ((old @complaints).row((superintendent.building, other)) is some(was)
            and was.incident == id
            and was.status is :open)
      }
  }

  key = (superintendent.building, Text(id))
  incident = @incident_as_read(key, part)
  if cause is some(sent) and sent != cause_name(incident.blame) {
    fail error.conflict("That isn't the incident's cause now.", code: "other_cause")
  }

  open = @complaints.all_with_key(it => it.open_in_incident, key).keys()
  closed = open.filter(complaint => not @is_spared(complaint, cause))
  is_any_spared = open.any(complaint => @is_spared(complaint, cause))

  // Any that are spared have to leave, and keep the incident open or have it merged. Otherwise it
  // closes, and any recovery is left as it was, in case he reopens it.
  if is_any_spared {
    @call_off_recovery(key)
  } else {
    @resolutions.put(key, Resolution { at: tx.now, complaints: Set.of(closed.map(it => it.1)) })
  }

  prove every complaint in open {
    complaint.0 == key.0
      and @complaints.row((key.0, complaint.1)) is some(row)
      and row.incident == id
      and row.status is :open
  }

  prove is_any_spared == (old self).spares_any(key, cause)
  prove if not (old self).spares_any(key, cause) {
    every other: Text {
      Set.of(closed.map(it => it.1)).has(other) == open.has((key.0, other))
    }
  }

  @close_complaints(superintendent.building, closed, :resolved)
  @triage(edit tx, superintendent.building)
}

spec fn State.spares_any(self, incident: (Text, Text), cause: CauseName?) -> Bool {
  cause is some(:recovering) and any id: Text {
    @complaints.row((incident.0, id)) is some(complaint)
      and complaint.incident == incident.1
      and complaint.status is :open
      and @has_said_no((incident.0, id))
  }
}

// Opens the incident, and the complaints that its resolve closed. Triage then treats them like any
// others, but not as new reports.
pub fn State.reopen(edit self, edit tx: Tx, superintendent: Superintendent, id: Str) {
  claim if succeeds { @is_triaged(old self, superintendent.building, tx.now) }
  claim if (old self).open_complaints_have_tenants() { @open_complaints_have_tenants() }

  // He has 24 hours, and one undo, for each resolve that closed an incident.
  spec undone = (old @resolutions).row((superintendent.building, id))
  claim succeeds
    == ((old @incidents).row((superintendent.building, id)) is not none
      and undone is some(resolution)
      and tx.now - resolution.at < 24h)
  claim if succeeds { @resolutions.row((superintendent.building, id)) is none }
  claim if fails { identical(self, old self) }

  // No complaint is closed, and none is reworded. It isn't a report.
  claim every other: (Text, Text) {
    if (old @complaints).row(other) is some(was) {
      @complaints.row(other) is some(complaint)
        and complaint.words() == was.words()
        and (complaint.status is :open or complaint.status == was.status)
    }
  }

  claim identical(@working, old @working) and identical(@tenancies, old @tenancies)

  // Just the complaints that the resolve closed are opened, apart from those that can't be.
  claim if succeeds and undone is some(resolution) {
    every other: (Text, Text) {
      if (old @complaints).row(other) is some(was) and was.status is not :open {
        (@complaints.row(other)?.status == some(Status.open))
          == (old self).is_to_reopen(other, (superintendent.building, id), resolution)
      }
    }
  }

  // A complaint stays closed if its tap has worked since the resolve, by its apartment's own word.
  claim every other: (Text, Text) {
    if undone is some(resolution)
        and (old @complaints).row(other) is some(was)
        and (old self).has_tap_worked_since(other.0, was, resolution.at) {
      @complaints.row(other)?.status == some(was.status)
    }
  }

  key = (superintendent.building, Text(id))
  incident = error.found(@incidents.get(key))
  resolution = @resolutions.get(key)
    else fail error.conflict("That incident wasn't closed by a resolve.", code: "not_resolved")
  if tx.now - resolution.at >= time_to_reopen {
    fail error.conflict("That incident was resolved 24 hours ago or more.", code: "too_late")
  }

  reopened = @complaints_to_reopen(key, resolution)
  @resolutions.remove(key)
  @incidents.put(key, Incident { ..incident, ended_at: none })
  for done, complaint in reopened {
    invariant @has_given_status(old self, reopened[..done], :open)

    _ = @complaints.update(complaint, it => { it.status = :open })
  }

  @triage(edit tx, superintendent.building)
}

fn State.complaints_to_reopen(
  self,
  incident: (Text, Text),
  resolution: Resolution,
) -> List<(Text, Text)> {
  claim every key: (Text, Text) { result.has(key) == @is_to_reopen(key, incident, resolution) }

  var found = List<(Text, Text)>()
  keys = @complaints.all_with_key(it => it.incident, incident).keys()
  for done, key in keys {
    invariant every other: (Text, Text) {
      found.has(other) == (keys[..done].has(other) and @is_to_reopen(other, incident, resolution))
    }

    complaint = @complaints.get(key) else panic("the index has just found it")
    is_undone = resolution.complaints.has(key.1) and complaint.status is :resolved
    is_mended = @is_mended_since(key.0, complaint, resolution.at)
    if is_undone and not is_mended and @has_room_for(key.0, complaint) { found.push(key) }
  }

  found
}

// Whether its apartment has reported that service working since then, and hasn't taken that back.
fn State.is_mended_since(self, building: Str, complaint: Complaint, since: Moment) -> Bool {
  claim result == @has_tap_worked_since(building, complaint, since)

  seen = @working.get((building, complaint.apartment, complaint.service.name))
  seen?.last() is some(at) and at >= since
}

// A complaint stays closed if its tenant can no longer answer for it, or another has taken its
// place.
fn State.has_room_for(self, building: Str, complaint: Complaint) -> Bool {
  claim result == @could_be_open(building, complaint)

  tap = (Text(building), complaint.apartment, Text(complaint.service.name))
  @is_home_of(building, complaint.apartment, complaint.tenant)
    and @complaints.find(it => it.open, tap) is none
}

spec fn State.is_to_reopen(
  self,
  key: (Text, Text),
  incident: (Text, Text),
  resolution: Resolution,
) -> Bool {
  @complaints.row(key) is some(complaint)
    and (key.0, complaint.incident) == incident
    and resolution.complaints.has(key.1)
    and complaint.status is :resolved
    and not @has_tap_worked_since(key.0, complaint, resolution.at)
    and @could_be_open(key.0, complaint)
}

spec fn State.has_tap_worked_since(
  self,
  building: Str,
  complaint: Complaint,
  since: Moment,
) -> Bool {
  @working.row((building, complaint.apartment, complaint.service.name)) is some(seen)
    and shows_since(seen, since)
}

spec fn State.could_be_open(self, building: Str, complaint: Complaint) -> Bool {
  @tenancies.row((building, complaint.apartment))?.user_id == some(complaint.tenant)
    and not any id: Text {
      @complaints.row((building, id)) is some(other)
        and other.status is :open
        and other.apartment == complaint.apartment
        and other.service == complaint.service
    }
}
