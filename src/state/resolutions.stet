// Undoing a resolve, which is the only way that a closed complaint or incident opens again.
part of state

const time_to_reopen = 24h

// The resolve that closed an incident, which may have other resolved complaints from before.
data Resolution { at: Moment, complaints: Set<Text> }

// Opens the incident, and the complaints that its resolve closed. Triage then treats them like any
// others, but not as new reports.
pub fn State.reopen(edit self, edit tx: Tx, superintendent: Superintendent, id: Str) {
  key = (superintendent.building, Text(id))
  incident = error.found(@incidents.get(key))
  resolution = @resolutions.get(key)
    else fail error.conflict("That incident wasn't closed by a resolve.", code: "not_resolved")
  if tx.now - resolution.at >= time_to_reopen {
    fail error.conflict("That incident was resolved 24 hours ago or more.", code: "too_late")
  }

  @resolutions.remove(key)
  @incidents.put(key, Incident { ..incident, ended_at: none })
  for complaint in @complaints_to_reopen(key, resolution) {
    _ = @complaints.update(complaint, it => { it.status = :open })
  }

  @triage(edit tx, superintendent.building)
}

// One stays closed if a newer one has taken its place, or its tenant can no longer answer for it.
fn State.complaints_to_reopen(
  self,
  incident: (Text, Text),
  resolution: Resolution,
) -> List<(Text, Text)> {
  rows = @complaints.all_with_key(it => it.incident, incident).to_list()
  rows.filter_map(((key, complaint)) => {
    tap = (key.0, complaint.apartment, complaint.service.name)
    may_open = resolution.complaints.has(key.1)
      and complaint.status is :resolved
      and @complaints.find(it => it.open, tap) is none
      and @is_home_of(key.0, complaint.apartment, complaint.tenant)
    if may_open { some(key) } else { none }
  })
}

// Call this before serving, so that a resolve from just before an upgrade can be undone too.
pub fn record_old_resolves() {
  if database.state().has_old_resolves { return }
  closed = database.state().recently_closed(Clock.now())
  database.change(rules.no_caller(), (state, tx) => {
    tx.allow_when_full()
    for (incident, at) in closed { state.record_old_resolve(incident, at) }
    state.has_old_resolves = true
  })
}

// Each incident's key, and when it closed.
fn State.recently_closed(self, now: Moment) -> List<((Text, Text), Moment)> {
  var found = List<((Text, Text), Moment)>()
  for row in @incidents.all() {
    incident = row.value()
    at = incident.ended_at else continue
    if not incident.is_merged() and now - at < time_to_reopen { found.push((row.key(), at)) }
  }

  found
}

// This takes all of its resolved complaints to be from the resolve that closed it. That's so unless
// an earlier one spared a "no", of which nothing was saved.
fn State.record_old_resolve(edit self, incident: (Text, Text), at: Moment) {
  rows = @complaints.all_with_key(it => it.incident, incident).to_list()
  resolved = rows.filter(((_, complaint)) => complaint.status is :resolved)
  if resolved.is_empty() { return }
  @resolutions.put(incident, Resolution {
    at,
    complaints: Set.of(resolved.map(((key, _)) => key.1)),
  })

  // Those releases called a recovery off as they resolved it.
  _ = @recoveries.update(incident, it => { it.is_called_off = false })
}
