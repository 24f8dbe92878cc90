// Incidents that are recovering. A complaint waits for as long as it's in one, and each triage asks
// here which of them still do.
part of state

data RecoveryIndexes { repaired: store.Index<(Text, Moment)> }  // by building and when recorded

RecoveryIndexes is store.Indexes<(Text, Text), Recovery> {
  fn add_keys(edit self, key: (Text, Text), recovery: Recovery) {
    if recovery.repair is some(repair) { @repaired.add((key.0, repair.recorded_at)) }
  }
}

// The incident starts to recover, or gets a new due time if it's recovering already.
pub fn State.repair(
  edit self,
  edit tx: Tx,
  superintendent: Superintendent,
  id: Str,
  part: Str,
  back_in: Minutes,
) {
  claim if succeeds { @is_triaged(old self, superintendent.building, tx.now) }
  claim if (old self).open_complaints_have_tenants() { @open_complaints_have_tenants() }

  // He names an open incident and its part, as he would to resolve it. That closes no complaint.
  claim succeeds
    == ((old @incidents).row((superintendent.building, id)) is some(was)
      and was.ended_at is none
      and was.blame.shown_part() is some(shown)
      and shown == part)
  claim @has_same_statuses(old self)

  // It's recorded, and ends the noes of just the complaints that its part feeds.
  claim if succeeds {
    @recoveries.row((superintendent.building, id))?.repair?.recorded_at == some(tx.now)
      and @recoveries.count_by(it => it.repaired, (superintendent.building, tx.now)) > 0
  }

  claim every other: (Text, Text) {
    if other.0 != superintendent.building { @has_said_no(other) == (old self).has_said_no(other) }
  }

  claim if succeeds
      and (old self).layout_of(superintendent.building).number_of(part) is some(repaired) {
    @has_forgotten_noes(
      old self,
      superintendent.building,
      (old self).layout_of(superintendent.building),
      repaired,
    )
  }

  key = (superintendent.building, Text(id))
  incident = @incident_as_read(key, Text(part))
  layout = @layout_of(superintendent.building)
  number = layout.number_of(part) else panic("triage follows each new plan")
  is_repeat = incident.blame is :recovering(_)
  recalled: Arrivals = if is_repeat { @to_recall(key, layout, number) } else { Map() }

  repair = Repair { recorded_at: tx.now, back_at: tx.now + 1m * back_in }
  @recover(key, tx.now, it => it.record_repair(repair))
  @forget_noes(superintendent.building, layout, number)
  @triage(edit tx, superintendent.building, recalled)
}

// Edits the incident's recovery, which begins now if it blames a part. With no part, it has none.
fn State.recover(edit self, key: (Text, Text), now: Moment, change: fn(edit Recovery)) {
  incident = @incidents.get(key) else panic("a complaint's incident exists")
  var recovery = match incident.blame {
    :local | :unknown => return
    :recovering(_) => @recovery_of(key)
    :outage(part) | :partial(part) => {
      @incidents.put(key, Incident { ..incident, blame: :recovering(part) })
      Recovery { began_at: now }
    }
  }

  change(edit recovery)
  @recoveries.put(key, recovery)
}

// The next triage ends it, and has any complaints that are still open leave.
fn State.call_off_recovery(edit self, incident: (Text, Text)) {
  _ = @recoveries.update(incident, it => { it.is_called_off = true })
}

// That includes those of closed incidents, so that reopening one doesn't bring its recovery back.
fn State.call_off_recoveries(edit self, building: Str, part: Str) {
  for key in @incidents.all_with_key(it => it.recovering_part, (building, part)).keys() {
    if not @recovery_of(key).is_called_off { @call_off_recovery(key) }
  }
}

fn State.recovery_of(self, incident: (Text, Text)) -> Recovery {
  @recoveries.get(incident) else panic("a recovering incident has a recovery")
}

// A recovery that hasn't ended, and the number of its part.
data Ongoing { part: Int, recovery: Recovery }

// They're by incident, and the oldest comes first.
fn State.ongoing_recoveries(
  self,
  building: Str,
  layout: Layout,
  working: [Working],
  now: Moment,
) -> Map<Text, Ongoing> {
  var found = Map<Text, Ongoing>()
  for (key, incident) in @incidents.all_with_key(it => it.recovering, building).to_list() {
    :recovering(name) = incident.blame else panic("the index has just those")
    part = layout.number_of(name) else continue  // A new plan has dropped it.
    recovery = @recovery_of(key)
    worked_at = diagnosis.last_working(layout.network, working, part)
    has_worked = diagnosis.has_worked_since(worked_at, recovery.began_at)
    if not recovery.has_ended(@apartments_not_back(building, recovery).size, has_worked, now) {
      found[key.1] = Ongoing { part, recovery }
    }
  }

  found
}

// Why a change may have a complaint start to wait in a recovery that it isn't in.
type Arrival =
  | reported        // It was made or repeated, and may join a recovery that isn't due.
  | recalled(Text)  // Another repair has it wait in this incident again.

type Arrivals = Map<Text, Arrival>  // by complaint

fn just_reported(complaint: Text?) -> Arrivals {
  if complaint is some(id) { Map.of_pairs([(id, Arrival.reported)]) } else { Map() }
}

// The complaint's own incident, if it's to go on waiting there.
fn recovery_to_stay_in(
  recoveries: Map<Text, Ongoing>,
  layout: Layout,
  id: Str,
  complaint: Complaint,
) -> Text? {
  own = try recoveries.get(complaint.incident)
  stays = complaint.is_fed_by(layout, own.part)
    and not checks.is_inside(complaint.answers)
    and not own.recovery.complaints_not_back.has(id)
  if stays { some(complaint.incident) } else { none }
}

// Where a complaint that has just been made or repeated waits, if a part that feeds it isn't due
// yet. Of several, that's the one due last, and then the oldest.
fn recovery_to_join(
  recoveries: Map<Text, Ongoing>,
  layout: Layout,
  complaint: Complaint,
  now: Moment,
) -> Text? {
  expected = recoveries.filter_map((incident, ongoing) => {
    at = try ongoing.recovery.expected_at(now)
    if complaint.is_fed_by(layout, ongoing.part) { some((incident, at)) } else { none }
  })

  expected.max_by(((_, at)) => at)?.0
}
