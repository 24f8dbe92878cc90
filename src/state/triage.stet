// Merging and splitting incidents. Every change to a building's evidence ends by calling `triage`.
part of state

// Diagnoses the building's open complaints afresh, and leaves one open incident for each fault.
fn State.triage(edit self, edit tx: Tx, building: Str, arrivals: Arrivals = Map()) {
  claim @is_triaged(old self, building, tx.now)
  claim if (old self).open_complaints_have_tenants() { @open_complaints_have_tenants() }
  claim @has_only_regrouped(old self, building)

  survey = @survey(building, tx.now, arrivals)
  match survey.next_review() {
    some(at) => @reviews.put(building, at)
    none => @reviews.remove(building)
  }

  @regroup(edit tx, building, survey)
}

fn State.regroup(edit self, edit tx: Tx, building: Str, survey: Survey) {
  proved require @are_open_complaints(building, survey.ids, survey.complaints)
  proved require survey.has_all_evidence(self, building) and survey.evidence.now == tx.now
  claim if (old self).files_every_complaint() {
    @files_every_complaint() and @blames_fairly(building, tx.now)
  }

  claim if (old self).files_every_complaint() { @blames_only_for_several(building) }
  claim @has_only_regrouped(old self, building)

  causes = diagnosis.diagnose(survey.evidence)
  blames = causes.map(cause => survey.blame(cause))
  prove every blame in blames {
    if blame is :outage(part) { @may_be_dead(building, part, tx.now) }
  }

  prove every i, complaint in survey.complaints {
    if complaint.symptom is :out and blames[i].part() is some(part) {
      @may_have_cut_off(building, part, complaint.counts_from(), tx.now)
    }
  }

  spec before = self
  groups = grouping.group(causes)
  prove every i in 0..groups.size {
    if blames[i].part() is not none {
      any j in 0..groups.size {
        groups[j] == groups[i] and survey.complaints[j].apartment != survey.complaints[i].apartment
      }
    }
  }

  moves = grouping.moves(survey.complaints.map(complaint => complaint.incident), groups)

  incident_of = @choose_incidents(edit tx, building, moves, survey.ids, causes)
  @set_blames(building, incident_of, blames)
  @assign(building, survey.ids, groups, incident_of)
  @end_other_incidents(tx, building, moves, incident_of)

  // A part's group has its first complaint, and a neighbor's.
  prove every group, _ in incident_of { 0 <= group < groups.size and groups[group] == group }
  prove every i, id in survey.ids {
    @complaints.row((building, id)) is some(complaint)
      and complaint.status is :open
      and complaint.apartment == survey.complaints[i].apartment
      and incident_of.get(groups[i]) == some(complaint.incident)
  }

  prove every group, id in incident_of {
    if blames[group].part() is not none { @has_two_apartments(building, id) }
  }

  // The evidence is as it was.
  prove @has_only_regrouped(before, building)
  prove every part: Text, at: Moment {
    @has_worked_since(building, part, at) == before.has_worked_since(building, part, at)
  }

  prove every part: Text, at: Moment {
    if @has_been_weak_since(building, part, at) { before.has_been_weak_since(building, part, at) }
  }
}

// Nothing has changed in the other buildings, and in this one a complaint can only have moved.
spec fn State.has_only_regrouped(self, before: State, building: Str) -> Bool {
  every key: (Text, Text) {
    if key.0 != building {
      @complaints.row(key) == before.complaints.row(key)
        and @incidents.row(key) == before.incidents.row(key)
    } else if before.complaints.row(key) is some(was) and was.status is :open {
      @complaints.row(key) is some(complaint)
        and complaint == Complaint { ..was, incident: complaint.incident }
    } else {
      @complaints.row(key) == before.complaints.row(key)
    }
  }
}

// Returns each group's incident, which wasn't open before if the group has split off.
fn State.choose_incidents(
  edit self,
  edit tx: Tx,
  building: Str,
  moves: [Move],
  ids: [Text],
  causes: [Cause],
) -> Map<Int, Text> {
  claim every key: (Text, Text) {
    if key.0 != building or (old self).is_open(key.0, key.1) {
      @incidents.row(key) == (old @incidents).row(key)
    } else {
      (old @incidents).row(key) is none or @incidents.row(key) is not none
    }
  }

  claim if every move in moves { (old self).is_open(building, move.incident) } {
    has_no_repeats(result) and every _, id in result { @is_open(building, id) }
  }

  claim every group, _ in result { moves.any(move => move.group == group) }

  // A recovering incident stays with the complaints that wait in it, however many have left.
  staying = moves.filter(move => causes[move.group] == :waiting(move.incident))
  allowed = moves.filter(move => {
    incident = @incidents.get((building, move.incident)) else panic("a complaint's incident exists")
    causes[move.group].part() is not none or incident.may_hold_alone(ids[move.group])
  })

  var incident_of = grouping.carry_on(staying + allowed)
  for move in moves {
    if incident_of.has(move.group) { continue }
    incident_of[move.group] = @split_off(edit tx, building, ids[move.group], move.incident)
  }

  incident_of
}

// Returns an incident for a group that has left `from`. That's one that was merged away, if the
// group's first complaint has one, since evidence can come and go and incidents are kept for good.
fn State.split_off(edit self, edit tx: Tx, building: Str, complaint: Str, from: Str) -> Text {
  claim @is_open(building, result) and not (old self).is_open(building, result)
  claim @incidents.differs_only_at(old @incidents, (building, result))

  merged = @incidents.all_with_key(it => it.merged, (building, complaint)).keys()
  key = merged.first() else return @open_incident(edit tx, building, complaint, split_from: from)
  _ = @incidents.update(key, incident => {
    incident.split_from = from
    incident.ended_at = none
    incident.merged_into = none
  })

  key.1
}

// An incident with no part is resolved by its id alone, which the superintendent may have read long
// before. So whenever it has no part, it has to be about the same complaint. `id` is one that's in
// it now.
fn Incident.may_hold_alone(self, id: Str) -> Bool {
  @blame.shown_part() is none or @opened_for == some(id)
}

// This and `assign` leave a row alone if it's right, since most are, and each edit is journaled.
fn State.set_blames(edit self, building: Str, incident_of: Map<Int, Text>, blames: [Blame]) {
  claim every key: (Text, Text) {
    if key.0 != building { @incidents.row(key) == (old @incidents).row(key) }
  }

  claim if has_no_repeats(incident_of) {
    every group, id in incident_of { @incidents.row((building, id))?.blame == blames.get(group) }
  }

  claim every key: (Text, Text) {
    @incidents.row(key)?.ended_at == (old @incidents).row(key)?.ended_at
      and (@incidents.row(key) is none) == ((old @incidents).row(key) is none)
  }

  for group, id in incident_of {
    incident = @incidents.get((building, id)) else panic("a complaint's incident exists")
    if incident.blame != blames[group] {
      @incidents.put((building, id), Incident { ..incident, blame: blames[group] })
    }
  }
}

// Puts each of these complaints in its group's incident.
fn State.assign(edit self, building: Str, ids: [Text], groups: [Int], incident_of: Map<Int, Text>) {
  claim every key: (Text, Text) {
    if key.0 == building and ids.has(key.1) {
      any i in 0..ids.size {
        ids[i] == key.1 and @is_assigned(old self, key, groups.get(i), incident_of)
      }
    } else {
      @complaints.row(key) == (old @complaints).row(key)
    }
  }

  for number, id in ids {
    invariant every key: (Text, Text) {
      if key.0 == building and ids[..number].has(key.1) {
        any i in 0..number {
          ids[i] == key.1 and @is_assigned(old self, key, groups.get(i), incident_of)
        }
      } else {
        @complaints.row(key) == (old @complaints).row(key)
      }
    }

    incident = incident_of.get(groups[number]) else panic("each group has an incident")
    complaint = @complaints.get((building, id)) else panic("the survey has just found it")
    if complaint.incident != incident {
      @complaints.put((building, id), Complaint { ..complaint, incident })
    }
  }
}

spec fn State.is_assigned(
  self,
  before: State,
  key: (Text, Text),
  group: Int?,
  incident_of: Map<Int, Text>,
) -> Bool {
  before.complaints.row(key) is some(was)
    and group is some(number)
    and incident_of.get(number) is some(incident)
    and @complaints.row(key) == some(Complaint { ..was, incident })
}

// An incident that lost its open complaints was merged into the one that took the most.
fn State.end_other_incidents(
  edit self,
  tx: Tx,
  building: Str,
  moves: [Move],
  incident_of: Map<Int, Text>,
) {
  claim every key: (Text, Text) {
    if key.0 != building or incident_of.values().has(key.1) {
      @incidents.row(key) == (old @incidents).row(key)
    } else {
      (@incidents.row(key) is none) == ((old @incidents).row(key) is none)
        and not @is_open(building, key.1)
    }
  }

  var successors = Map<Text, Text>()
  for move in reverse moves {
    successors[move.incident] = incident_of.get(move.group) else panic("each group has an incident")
  }

  still_open = Set.of(incident_of.values())
  open = @incidents.all_with_key(it => it.open, building).keys()
  for done, key in open {
    invariant every other: (Text, Text) {
      if open[..done].has(other) and not still_open.has(other.1) {
        @incidents.row(other) is some(incident) and incident.ended_at is not none
      } else {
        @incidents.row(other) == (old @incidents).row(other)
      }
    }

    if still_open.has(key.1) { continue }
    _ = @incidents.update(key, incident => {
      incident.ended_at = tx.now
      incident.merged_into = successors.get(key.1)
    })
  }
}
