// An incident is one fault, and holds the complaints that are put down to it. triage.stet keeps the
// incidents in step with the evidence, and rounds.stet shows them to the superintendent.
part of state

// A diagnosis.Cause with its part's name, since parts get new numbers when the plan changes.
pub type Blame = outage(Text) | partial(Text) | local | unknown | recovering(Text)

// The part that's blamed, which a recovering one isn't.
pub fn Blame.part(self) -> Text? {
  match self {
    :outage(part) | :partial(part) => part
    :local | :unknown | :recovering(_) => none
  }
}

// The part that the superintendent reads, and sends back.
pub fn Blame.shown_part(self) -> Text? {
  if self is :recovering(part) { some(part) } else { @part() }
}

// A blame without its part, as the superintendent reads and sends it.
pub type CauseName = outage | partial | local | unknown | recovering

pub table cause_name(blame: Blame) -> CauseName {
  :outage(_)     => :outage
  :partial(_)    => :partial
  :local         => :local
  :unknown       => :unknown
  :recovering(_) => :recovering
}

pub data Incident {
  blame: Blame = :unknown,
  opened_at: Moment,
  opened_for: Text? = none,  // Its first complaint. Older releases didn't save that.
  split_from: Text? = none,
  ended_at: Moment? = none,  // An incident ends when it has no open complaints left.
  merged_into: Text? = none,
}

fn Incident.is_merged(self) -> Bool { @ended_at is not none and @merged_into is not none }

data IncidentIndexes {
  open: store.Index<Text>,            // by building
  recovering: store.Index<Text>,      // the open ones, by building
  merged: store.Index<(Text, Text)>,  // by building and the complaint that it was opened for

  // The recovering ones, by building and part, even if they've ended.
  recovering_part: store.Index<(Text, Text)>,
}

IncidentIndexes is store.Indexes<(Text, Text), Incident> {
  fn add_keys(edit self, key: (Text, Text), incident: Incident) {
    if incident.ended_at is none { @open.add(key.0) }
    if incident.ended_at is none and incident.blame is :recovering(_) { @recovering.add(key.0) }
    if incident.is_merged() and incident.opened_for is some(id) { @merged.add((key.0, id)) }
    if incident.blame is :recovering(part) { @recovering_part.add((key.0, part)) }
  }
}

fn State.open_incident(
  edit self,
  edit tx: Tx,
  building: Str,
  complaint: Str,
  take split_from: Text? = none,
) -> Text {
  id = tx.new_id()
  @incidents.insert((building, id), Incident {
    opened_at: tx.now,
    opened_for: complaint,
    split_from,
  })

  id
}

// Returns the incident, if it's still open and has the part that he read.
fn State.incident_as_read(self, key: (Text, Text), part: Text?) -> Incident {
  incident = error.found(@incidents.get(key))
  if incident.ended_at is not none {
    fail error.conflict("That incident has been merged or closed.", code: "ended")
  }

  if incident.blame.shown_part() != part {
    fail error.conflict("That isn't the part that the incident blames now.", code: "other_part")
  }

  incident
}

spec fn State.is_open(self, building: Str, id: Str) -> Bool {
  @incidents.row((building, id)) is some(incident) and incident.ended_at is none
}
