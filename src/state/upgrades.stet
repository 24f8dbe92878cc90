// Brings the data of older releases up to date as the server starts. Today's rules are all in the
// other files, so read this only to write an upgrade or to mend one.
//
// Each upgrade has a marker at the end of `State`, which it sets in its last change. So it's done
// once, and if it's cut short, the next start does it again. test/upgrade.py starts the server on
// stores that older releases wrote. A row whose type has changed needs none of this, since the
// store converts it as it's read, as it does `Sightings`.
part of state

// Call this before serving.
pub fn upgrade_saved_data() {
  // These two read what the older release left, and don't depend on each other.
  record_old_resolves()
  record_old_noes()

  // This comes last, since it may move complaints, and the old noes are judged by where they were.
  apply_new_diagnosis()
}

// No user makes an upgrade's changes, and a server that's full still has to start.
fn save_upgrade(change: fn(edit State, edit Tx)) {
  database.change(rules.no_caller(), (state, tx) => {
    tx.allow_when_full()
    change(edit state, edit tx)
  })
}

// Older releases didn't record a resolve. This lets him undo one from just before the upgrade.
fn record_old_resolves() {
  if database.state().has_old_resolves { return }
  closed = database.state().recently_closed(Clock.now())
  save_upgrade((state, _) => {
    for (incident, at) in closed { state.record_old_resolve(incident, at) }
    state.has_old_resolves = true
  })
}

// Only a superintendent may write a resolution, but this change has no user. So rules.stet lets it
// off that one rule, and knows it by its marker.
fn is_recording_old_resolves(before: State, after: State) -> Bool {
  after.has_old_resolves and not before.has_old_resolves
}

// Each incident's key, and when it closed.
fn State.recently_closed(self, now: Moment) -> List<((Text, Text), Moment)> {
  var found = List<((Text, Text), Moment)>()
  for row in @incidents.all() {
    incident = row.value()
    at = incident.ended_at else continue
    if not incident.is_merged() and now - at < time_to_reopen { found.push((row.key(), at)) }
  }

  found
}

// This takes all of its resolved complaints to be from the resolve that closed it. That's so unless
// an earlier one spared a "no", of which nothing was saved.
fn State.record_old_resolve(edit self, incident: (Text, Text), at: Moment) {
  rows = @complaints.all_with_key(it => it.incident, incident).to_list()
  resolved = rows.filter(((_, complaint)) => complaint.status is :resolved)
  if resolved.is_empty() { return }
  @resolutions.put(incident, Resolution {
    at,
    complaints: Set.of(resolved.map(((key, _)) => key.1)),
  })

  // Those releases called a recovery off as they resolved it.
  _ = @recoveries.update(incident, it => { it.is_called_off = false })
}

// Older releases kept a "no" in the recovery that asked, as `said_no`.
fn record_old_noes() {
  if database.state().has_old_noes { return }
  complaints = database.state().old_noes()
  save_upgrade((state, _) => {
    for key in complaints { state.noes.put(key, ()) }
    state.has_old_noes = true
  })
}

// Only a tenant may give her complaint a "no", so this change is let off that rule in the same way.
fn is_recording_old_noes(before: State, after: State) -> Bool {
  after.has_old_noes and not before.has_old_noes
}

// Trouble that was reported again shows only in `complaints_not_back`. A repair emptied both.
fn State.old_noes(self) -> List<(Text, Text)> {
  var found = List<(Text, Text)>()
  for row in @recoveries.all() {
    ((building, asker), recovery) = (row.key(), row.value())
    for id in recovery.said_no.union(recovery.complaints_not_back) {
      complaint = @complaints.get((building, id)) else panic("a complaint is never removed")
      is_over = complaint.incident != asker and @has_waited_through_repair(building, complaint)
      if complaint.status is :open | :resolved and not is_over { found.push((building, id)) }
    }
  }

  found
}

// A "no" had no time. But in those releases a complaint joined a recovery only by being reported,
// so this shows that a repair followed whatever its tenant said in other incidents.
fn State.has_waited_through_repair(self, building: Str, complaint: Complaint) -> Bool {
  key = (Text(building), complaint.incident)
  @incidents.get(key)?.blame is some(:recovering(_))
    and @recoveries.read(key, it => it.repair) is some(some(repair))
    and repair.recorded_at > complaint.reported_at
}

// The saved blame may follow an older release's rules. To have this run again, raise
// `diagnosis.version`.
fn apply_new_diagnosis() {
  if database.state().triaged_by == diagnosis.version { return }
  open = database.state().incidents.all_by(it => it.open).keys()
  for building in Set.of(open.map(key => key.0)) {
    save_upgrade((state, tx) => state.triage(edit tx, building))
  }

  save_upgrade((state, _) => { state.triaged_by = diagnosis.version })
}
