// What a superintendent finds when he looks at a part.
part of state

// A part that he finds delivering full service counts as a working tap there. If he finds that it
// isn't, that withdraws his fresh findings about it, and ends its recoveries.
pub fn State.inspect(
  edit self,
  edit tx: Tx,
  superintendent: Superintendent,
  part: Str,
  is_working: Bool,
) {
  claim if succeeds { @is_triaged(old self, superintendent.building, tx.now) }
  claim @inspections.differs_only_at(old @inspections, (superintendent.building, part))
  claim if succeeds and is_working {
    @inspections.row((superintendent.building, part)) is some(seen) and shows_since(seen, tx.now)
  }

  // "Not working" leaves just the findings that had stood.
  claim if succeeds and not is_working {
    every since: Moment {
      (@inspections.row((superintendent.building, part)) is some(seen) and shows_since(seen, since))
        == ((old @inspections).row((superintendent.building, part)) is some(was)
          and has_stood_since(was, since, tx.now))
    }
  }

  (building, now) = (superintendent.building, tx.now)
  _ = error.check_field("part", @layout_of(building).number_of(part), "isn't in the plan")
  if not is_working {
    _ = @inspections.update((building, part), it => it.take_back(now))
    @call_off_recoveries(building, part)
  } else if not @inspections.update((building, part), it => it.add(now)) {
    @inspections.insert((building, part), Sightings.of(now))
  }

  @triage(edit tx, building)
}
