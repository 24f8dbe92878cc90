// What a superintendent can read about his building's faults.
part of state

pub data Finding {
  id: Text,
  incident: Incident,
  apartments: List<Text>,  // Those with an open complaint in it.
}

pub fn State.finding(self, superintendent: Superintendent, id: Str) -> Finding {
  incident = error.found(@incidents.get((superintendent.building, id)))
  open = @complaints.all_with_key(it => it.open_in_incident, (superintendent.building, id))
  Finding {
    id,
    incident,
    apartments: Set.of(open.values().map(it => it.apartment)).keys().sorted(),
  }
}

// The newest come first. With `incident`, it lists only the complaints that belong to that.
pub fn State.building_complaints(
  self,
  superintendent: Superintendent,
  incident: Text?,
  cursor: Str,
  limit: Int,
) -> store.Page<(Text, Complaint)> {
  building = superintendent.building
  if incident is some(id) {
    rows = @complaints.all_with_key(it => it.incident, (building, id))
    return rows.reversed().page(cursor, limit, (key, complaint) => (key.1, complaint))
  }

  @complaints.all()
    .under(building)
    .reversed()
    .page(cursor, limit, (key, complaint) => (key.1, complaint))
}
