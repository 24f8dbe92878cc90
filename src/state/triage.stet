// Merging and splitting incidents. Every change to a building's evidence ends by calling `triage`.
part of state

// A diagnosis.Cause with its part's name, since parts get new numbers when the plan changes.
pub type Blame = outage(Text) | partial(Text) | local | unknown | recovering(Text)

// The part that's blamed, which a recovering one isn't.
pub fn Blame.part(self) -> Text? {
  match self {
    :outage(part) | :partial(part) => part
    :local | :unknown | :recovering(_) => none
  }
}

// The part that the superintendent reads, and sends back.
pub fn Blame.shown_part(self) -> Text? {
  if self is :recovering(part) { some(part) } else { @part() }
}

// A blame without its part, as the superintendent reads and sends it.
pub type CauseName = outage | partial | local | unknown | recovering

pub table cause_name(blame: Blame) -> CauseName {
  :outage(_)     => :outage
  :partial(_)    => :partial
  :local         => :local
  :unknown       => :unknown
  :recovering(_) => :recovering
}

pub data Incident {
  blame: Blame = :unknown,
  opened_at: Moment,
  opened_for: Text? = none,  // Its first complaint. Older releases didn't save that.
  split_from: Text? = none,
  ended_at: Moment? = none,  // An incident ends when it has no open complaints left.
  merged_into: Text? = none,
}

fn Incident.is_merged(self) -> Bool { @ended_at is not none and @merged_into is not none }

data IncidentIndexes {
  open: store.Index<Text>,            // by building
  recovering: store.Index<Text>,      // the open ones, by building
  merged: store.Index<(Text, Text)>,  // by building and the complaint that it was opened for

  // The recovering ones, by building and part, even if they've ended.
  recovering_part: store.Index<(Text, Text)>,
}

IncidentIndexes is store.Indexes<(Text, Text), Incident> {
  fn add_keys(edit self, key: (Text, Text), incident: Incident) {
    if incident.ended_at is none { @open.add(key.0) }
    if incident.ended_at is none and incident.blame is :recovering(_) { @recovering.add(key.0) }
    if incident.is_merged() and incident.opened_for is some(id) { @merged.add((key.0, id)) }
    if incident.blame is :recovering(part) { @recovering_part.add((key.0, part)) }
  }
}

data ReviewIndexes { due: store.Due }

ReviewIndexes is store.Indexes<Text, Moment> {
  fn add_keys(edit self, _building: Text, at: Moment) { @due.add(at) }
}

// Runs for as long as the server does. A late review only delays the blame, and never misplaces it,
// since neither a report that goes stale nor a recovery that lapses can clear anything new.
pub fn review_when_due() {
  jobs.when_due(database, state => state.reviews.times(it => it.due), State.review)
}

// This is all that the passing of time does.
fn State.review(edit self, edit tx: Tx, building: Str) {
  claim @has_same_statuses(old self)

  @triage(edit tx, building)
}

// Call this before serving, since the saved blame may follow an older release's rules. If it's cut
// short, the next start does it again.
pub fn review_after_upgrade() {
  if database.state().triaged_by == diagnosis.version { return }
  open = database.state().incidents.all_by(it => it.open).keys()
  for building in Set.of(open.map(key => key.0)) {
    database.change(rules.no_caller(), (state, tx) => {
      tx.allow_when_full()
      state.triage(edit tx, building)
    })
  }

  database.change(rules.no_caller(), (state, tx) => {
    tx.allow_when_full()
    state.triaged_by = diagnosis.version
  })
}

// A building as it stands. The evidence has a trouble for each complaint, in the same order.
data Survey {
  layout: Layout,
  ids: List<Text>,
  complaints: List<Complaint>,
  recoveries: Map<Text, Ongoing>,
  evidence: Evidence,
}

// `reported` and `recalled` are as for `triage`.
fn State.survey(
  self,
  building: Str,
  now: Moment,
  reported: Text? = none,
  recalled: Map<Text, Text> = Map(),
) -> Survey {
  claim @are_open_complaints(building, result.ids, result.complaints)
  claim result.has_all_evidence(self, building) and result.evidence.now == now

  layout = @layout_of(building)
  (ids, complaints) = @open_complaints(building)
  working = @working_reports(building, layout)
  recoveries = @ongoing_recoveries(building, layout, working, now)
  troubles = List.filled_by(complaints.size, number => {
    (id, complaint) = (ids[number], complaints[number])
    joined: Text? = if reported == some(id) {
      recovery_to_join(recoveries, layout, complaint, now)
    } else {
      recalled.get(id)
    }

    Trouble {
      apartment: complaint.apartment,
      supply: layout.supply(complaint.apartment, complaint.service),
      symptom: complaint.symptom,
      at: complaint.counts_from(),
      is_inside: checks.is_inside(complaint.answers),
      waits_in: joined else recovery_to_stay_in(recoveries, layout, id, complaint),
    }
  })

  evidence = Evidence {
    network: layout.network,
    apartments_fed: layout.apartments_fed(),
    troubles,
    working,
    weak: @weak_taps(building, layout) + weak_complaints(complaints, layout),
    now,
  }

  Survey { layout, ids, complaints, recoveries, evidence }
}

fn State.open_complaints(self, building: Str) -> (List<Text>, List<Complaint>) {
  claim @are_open_complaints(building, result.0, result.1)

  open = @complaints.all_by(it => it.open).under(building).to_map()
  (open.keys().map(key => key.1), open.values())
}

// The tenants' reports of working service, and the superintendent's inspections.
fn State.working_reports(self, building: Str, layout: Layout) -> List<Working> {
  @working_taps(building, layout) + @working_parts(building, layout)
}

fn State.working_taps(self, building: Str, layout: Layout) -> List<Working> {
  claim every apartment: Text, service: Service {
    if @working.row((building, apartment, service.name)) is some(seen) {
      has_report(result, layout.supply(apartment, service), seen)
    }
  }

  rows = @working.all().under(building).to_list()
  var working = List<Working>()
  for done, ((_, apartment, service), seen) in rows {
    invariant every (tap, earlier) in rows[..done] {
      Service.from_name(tap.2) is some(named)
        and has_report(working, layout.supply(tap.1, named), earlier)
    }

    part = layout.supply(apartment, service_named(service)) else continue
    at = seen.last() else continue
    working.push(Working { part, at, is_latest_word: seen.is_latest_word })
  }

  working
}

spec fn has_report(working: [Working], supply: Int?, seen: Sightings) -> Bool {
  every since: Moment {
    if supply is some(part) and shows_since(seen, since) {
      any report in working { report.part == part and report.at >= since }
    }
  }
}

fn State.weak_taps(self, building: Str, layout: Layout) -> List<Weak> {
  claim every apartment: Text, service: Service {
    if @working.row((building, apartment, service.name))?.weak_at is some(at)
        and layout.supply(apartment, service) is some(part) {
      result.has(Weak { part, at })
    }
  }

  @working.all().under(building).to_list().filter_map((((_, apartment, service), seen)) => {
    at = try seen.weak_at
    Weak { part: try layout.supply(apartment, service_named(service)), at }
  })
}

// Older releases saved weak service only as a complaint.
fn weak_complaints(complaints: [Complaint], layout: Layout) -> List<Weak> {
  claim every it in complaints {
    if it.symptom is :weak and layout.supply(it.apartment, it.service) is some(part) {
      result.has(Weak { part, at: it.reported_at })
    }
  }

  complaints.filter_map(it => {
    if it.symptom is :out { return none }
    Weak { part: try layout.supply(it.apartment, it.service), at: it.reported_at }
  })
}

// A finding that has stood counts against weak complaints too, so each is taken as a latest word.
fn State.working_parts(self, building: Str, layout: Layout) -> List<Working> {
  claim every name: Text {
    if @inspections.row((building, name)) is some(seen) and seen.last() is some(at) {
      any report in result {
        report.at == at and layout.part_names.get(report.part) == some(name)
      }
    }
  }

  @inspections.all().under(building).to_list().filter_map((((_, name), seen)) => {
    part = layout.number_of(name) else panic("an inspection is removed with its part")
    Working { part, at: try seen.last(), is_inspection: true }
  })
}

// They're all of the building's open complaints, once each, and no others.
spec fn State.are_open_complaints(
  self,
  building: Str,
  ids: [Text],
  complaints: [Complaint],
) -> Bool {
  ids.size == complaints.size
    and (every i in 0..ids.size {
      @complaints.row((building, ids[i])) == some(complaints[i]) and complaints[i].status is :open
    })
    and (every i in 0..ids.size {
      every j in 0..i { ids[j] != ids[i] }
    })
    and every id: Text {
      if @complaints.row((building, id)) is some(complaint) and complaint.status is :open {
        ids.has(id)
      }
    }
}

// Each complaint reaches the diagnosis, and so does every sign of service downstream of a part.
spec fn Survey.has_all_evidence(self, state: State, building: Str) -> Bool {
  @evidence.troubles.size == @complaints.size
    and (every i, complaint in @complaints {
      @evidence.troubles[i].symptom == complaint.symptom
        and @evidence.troubles[i].at == complaint.counts_from()
        and @evidence.troubles[i].apartment == complaint.apartment
    })
    and (every part in 0..@layout.part_names.size, since: Moment {
      if state.has_worked_since(building, @layout.part_names[part], since) {
        any report in @evidence.working {
          report.at >= since and @evidence.network.feeds(part, report.part)
        }
      }
    })
    and every part in 0..@layout.part_names.size, since: Moment {
      if state.has_been_weak_since(building, @layout.part_names[part], since) {
        any report in @evidence.weak {
          report.at >= since and @evidence.network.feeds(part, report.part)
        }
      }
    }
}

fn service_named(name: Str) -> Service {
  Service.from_name(name) else panic("a key names a service")
}

// An incident's open complaints.
fn Survey.troubles_in(self, incident: Str) -> List<Trouble> {
  var found = List<Trouble>()
  for number, complaint in @complaints {
    if complaint.incident == incident { found.push(@evidence.troubles[number]) }
  }

  found
}

// When the incidents may next change with nothing new said.
fn Survey.next_review(self) -> Moment? {
  var times = @recoveries.filter_map((_, ongoing) => ongoing.recovery.lapses_at())
  if @evidence.next_expiry() is some(at) { times.push(at) }
  times.min()
}

fn Survey.blame(self, cause: Cause) -> Blame {
  match cause {
    :outage(part) => :outage(@layout.part_names[part])
    :partial(part) => :partial(@layout.part_names[part])
    :local => :local
    :unknown => :unknown
    :waiting(incident) => {
      ongoing = @recoveries.get(incident) else panic("nothing waits in a recovery that has ended")
      :recovering(@layout.part_names[ongoing.part])
    }
  }
}

// Diagnoses the building's open complaints afresh, and leaves one open incident for each fault.
// `reported` is a complaint that this change made or repeated. `recalled` has the recovering
// incident for each complaint that's to wait again.
fn State.triage(
  edit self,
  edit tx: Tx,
  building: Str,
  reported: Text? = none,
  recalled: Map<Text, Text> = Map(),
) {
  claim @is_triaged(old self, building, tx.now)
  claim if (old self).open_complaints_have_tenants() { @open_complaints_have_tenants() }
  claim @has_only_regrouped(old self, building)

  survey = @survey(building, tx.now, reported, recalled)
  match survey.next_review() {
    some(at) => @reviews.put(building, at)
    none => @reviews.remove(building)
  }

  @regroup(edit tx, building, survey)
}

fn State.regroup(edit self, edit tx: Tx, building: Str, survey: Survey) {
  proved require @are_open_complaints(building, survey.ids, survey.complaints)
  proved require survey.has_all_evidence(self, building) and survey.evidence.now == tx.now
  claim if (old self).files_every_complaint() {
    @files_every_complaint() and @blames_fairly(building, tx.now)
  }

  claim if (old self).files_every_complaint() { @blames_only_for_several(building) }
  claim @has_only_regrouped(old self, building)

  causes = diagnosis.diagnose(survey.evidence)
  blames = causes.map(cause => survey.blame(cause))
  prove every blame in blames {
    if blame is :outage(part) { @may_be_dead(building, part, tx.now) }
  }

  prove every i, complaint in survey.complaints {
    if complaint.symptom is :out and blames[i].part() is some(part) {
      @may_have_cut_off(building, part, complaint.counts_from(), tx.now)
    }
  }

  spec before = self
  groups = grouping.group(causes)
  prove every i in 0..groups.size {
    if blames[i].part() is not none {
      any j in 0..groups.size {
        groups[j] == groups[i] and survey.complaints[j].apartment != survey.complaints[i].apartment
      }
    }
  }

  moves = grouping.moves(survey.complaints.map(complaint => complaint.incident), groups)

  incident_of = @choose_incidents(edit tx, building, moves, survey.ids, causes)
  @set_blames(building, incident_of, blames)
  @assign(building, survey.ids, groups, incident_of)
  @end_other_incidents(tx, building, moves, incident_of)

  // A part's group has its first complaint, and a neighbor's.
  prove every group, _ in incident_of { 0 <= group < groups.size and groups[group] == group }
  prove every i, id in survey.ids {
    @complaints.row((building, id)) is some(complaint)
      and complaint.status is :open
      and complaint.apartment == survey.complaints[i].apartment
      and incident_of.get(groups[i]) == some(complaint.incident)
  }

  prove every group, id in incident_of {
    if blames[group].part() is not none { @has_two_apartments(building, id) }
  }

  // The evidence is as it was.
  prove @has_only_regrouped(before, building)
  prove every part: Text, at: Moment {
    @has_worked_since(building, part, at) == before.has_worked_since(building, part, at)
  }

  prove every part: Text, at: Moment {
    if @has_been_weak_since(building, part, at) { before.has_been_weak_since(building, part, at) }
  }
}

// Nothing has changed in the other buildings, and in this one a complaint can only have moved.
spec fn State.has_only_regrouped(self, before: State, building: Str) -> Bool {
  every key: (Text, Text) {
    if key.0 != building {
      @complaints.row(key) == before.complaints.row(key)
        and @incidents.row(key) == before.incidents.row(key)
    } else if before.complaints.row(key) is some(was) and was.status is :open {
      @complaints.row(key) is some(complaint)
        and complaint == Complaint { ..was, incident: complaint.incident }
    } else {
      @complaints.row(key) == before.complaints.row(key)
    }
  }
}

spec fn State.is_open(self, building: Str, id: Str) -> Bool {
  @incidents.row((building, id)) is some(incident) and incident.ended_at is none
}

// Returns each group's incident, which wasn't open before if the group has split off.
fn State.choose_incidents(
  edit self,
  edit tx: Tx,
  building: Str,
  moves: [Move],
  ids: [Text],
  causes: [Cause],
) -> Map<Int, Text> {
  claim every key: (Text, Text) {
    if key.0 != building or (old self).is_open(key.0, key.1) {
      @incidents.row(key) == (old @incidents).row(key)
    } else {
      (old @incidents).row(key) is none or @incidents.row(key) is not none
    }
  }

  claim if every move in moves { (old self).is_open(building, move.incident) } {
    has_no_repeats(result) and every _, id in result { @is_open(building, id) }
  }

  claim every group, _ in result { moves.any(move => move.group == group) }

  // A recovering incident stays with the complaints that wait in it, however many have left.
  staying = moves.filter(move => causes[move.group] == :waiting(move.incident))
  allowed = moves.filter(move => {
    incident = @incidents.get((building, move.incident)) else panic("a complaint's incident exists")
    causes[move.group].part() is not none or incident.may_hold_alone(ids[move.group])
  })

  var incident_of = grouping.carry_on(staying + allowed)
  for move in moves {
    if incident_of.has(move.group) { continue }
    incident_of[move.group] = @split_off(edit tx, building, ids[move.group], move.incident)
  }

  incident_of
}

// Returns an incident for a group that has left `from`. That's one that was merged away, if the
// group's first complaint has one, since evidence can come and go and incidents are kept for good.
fn State.split_off(edit self, edit tx: Tx, building: Str, complaint: Str, from: Str) -> Text {
  claim @is_open(building, result) and not (old self).is_open(building, result)
  claim @incidents.differs_only_at(old @incidents, (building, result))

  merged = @incidents.all_with_key(it => it.merged, (building, complaint)).keys()
  key = merged.first() else return @open_incident(edit tx, building, complaint, split_from: from)
  _ = @incidents.update(key, incident => {
    incident.split_from = from
    incident.ended_at = none
    incident.merged_into = none
  })

  key.1
}

// An incident with no part is resolved by its id alone, which the superintendent may have read long
// before. So whenever it has no part, it has to be about the same complaint. `id` is one that's in
// it now.
fn Incident.may_hold_alone(self, id: Str) -> Bool {
  @blame.shown_part() is none or @opened_for == some(id)
}

// This and `assign` leave a row alone if it's right, since most are, and each edit is journaled.
fn State.set_blames(edit self, building: Str, incident_of: Map<Int, Text>, blames: [Blame]) {
  claim every key: (Text, Text) {
    if key.0 != building { @incidents.row(key) == (old @incidents).row(key) }
  }

  claim if has_no_repeats(incident_of) {
    every group, id in incident_of { @incidents.row((building, id))?.blame == blames.get(group) }
  }

  claim every key: (Text, Text) {
    @incidents.row(key)?.ended_at == (old @incidents).row(key)?.ended_at
      and (@incidents.row(key) is none) == ((old @incidents).row(key) is none)
  }

  for group, id in incident_of {
    incident = @incidents.get((building, id)) else panic("a complaint's incident exists")
    if incident.blame != blames[group] {
      @incidents.put((building, id), Incident { ..incident, blame: blames[group] })
    }
  }
}

// Puts each of these complaints in its group's incident.
fn State.assign(edit self, building: Str, ids: [Text], groups: [Int], incident_of: Map<Int, Text>) {
  claim every key: (Text, Text) {
    if key.0 == building and ids.has(key.1) {
      any i in 0..ids.size {
        ids[i] == key.1 and @is_assigned(old self, key, groups.get(i), incident_of)
      }
    } else {
      @complaints.row(key) == (old @complaints).row(key)
    }
  }

  for number, id in ids {
    invariant every key: (Text, Text) {
      if key.0 == building and ids[..number].has(key.1) {
        any i in 0..number {
          ids[i] == key.1 and @is_assigned(old self, key, groups.get(i), incident_of)
        }
      } else {
        @complaints.row(key) == (old @complaints).row(key)
      }
    }

    incident = incident_of.get(groups[number]) else panic("each group has an incident")
    complaint = @complaints.get((building, id)) else panic("the survey has just found it")
    if complaint.incident != incident {
      @complaints.put((building, id), Complaint { ..complaint, incident })
    }
  }
}

spec fn State.is_assigned(
  self,
  before: State,
  key: (Text, Text),
  group: Int?,
  incident_of: Map<Int, Text>,
) -> Bool {
  before.complaints.row(key) is some(was)
    and group is some(number)
    and incident_of.get(number) is some(incident)
    and @complaints.row(key) == some(Complaint { ..was, incident })
}

// An incident that lost its open complaints was merged into the one that took the most.
fn State.end_other_incidents(
  edit self,
  tx: Tx,
  building: Str,
  moves: [Move],
  incident_of: Map<Int, Text>,
) {
  claim every key: (Text, Text) {
    if key.0 != building or incident_of.values().has(key.1) {
      @incidents.row(key) == (old @incidents).row(key)
    } else {
      (@incidents.row(key) is none) == ((old @incidents).row(key) is none)
        and not @is_open(building, key.1)
    }
  }

  var successors = Map<Text, Text>()
  for move in reverse moves {
    successors[move.incident] = incident_of.get(move.group) else panic("each group has an incident")
  }

  still_open = Set.of(incident_of.values())
  open = @incidents.all_with_key(it => it.open, building).keys()
  for done, key in open {
    invariant every other: (Text, Text) {
      if open[..done].has(other) and not still_open.has(other.1) {
        @incidents.row(other) is some(incident) and incident.ended_at is not none
      } else {
        @incidents.row(other) == (old @incidents).row(other)
      }
    }

    if still_open.has(key.1) { continue }
    _ = @incidents.update(key, incident => {
      incident.ended_at = tx.now
      incident.merged_into = successors.get(key.1)
    })
  }
}

fn State.open_incident(
  edit self,
  edit tx: Tx,
  building: Str,
  complaint: Str,
  take split_from: Text? = none,
) -> Text {
  id = tx.new_id()
  @incidents.insert((building, id), Incident {
    opened_at: tx.now,
    opened_for: complaint,
    split_from,
  })

  id
}
