// Sorts open complaints into groups that have one cause, and decides which of the incidents that
// they were in carries on as which group. Complaints are numbered from 0.
import ./diagnosis { Cause }

// What holds a group together.
type Bond = part(Int) | recovery(Text)

table bond(cause: Cause) -> Bond? {
  :outage(part) or :partial(part) => :part(part)
  :waiting(incident)              => :recovery(incident)
  :local or :unknown              => none
}

// Returns each complaint's group, which is the number of the first complaint in it.
pub fn group(causes: [Cause]) -> List<Int> {
  claim result.size == causes.size
  claim every i in 0..causes.size {
    0 <= result[i] <= i
      and result[result[i]] == result[i]
      and causes[result[i]].part() == causes[i].part()
  }

  // Two complaints are together just when the same shared part is blamed for both, or they wait in
  // the same incident.
  claim every i in 0..causes.size {
    every j in 0..i {
      (result[i] == result[j])
        == ((causes[i].part() is not none and causes[i].part() == causes[j].part())
          or (causes[i] is :waiting(_) and causes[i] == causes[j]))
    }
  }

  var first_with = Map<Bond, Int>(), groups = List<Int>()
  for number, cause in causes {
    invariant groups.size == number
    invariant every shared, first in first_with {
      0 <= first < number and bond(causes[first]) == some(shared)
    }

    invariant every i in 0..number {
      if bond(causes[i]) is some(shared) {
        first_with.get(shared) == some(groups[i])
      } else {
        groups[i] == i
      }
    }

    if bond(cause) is some(shared) {
      if not first_with.has(shared) { first_with[shared] = number }
      groups.push(first_with.get(shared) else panic("it was just added"))
    } else {
      groups.push(number)
    }
  }

  groups
}

// Some complaints that were in one incident, and are now in one group.
pub data Move { incident: Text, group: Int, count: Int }

// `incidents` has the incident that each complaint was in. The largest moves come first, and in a
// tie those from the older incident, whose id sorts first.
pub fn moves(incidents: [Text], groups: [Int]) -> List<Move> {
  require incidents.size == groups.size
  claim every move in result { incidents.has(move.incident) and groups.has(move.group) }

  var counts = Map<(Text, Int), Int>()
  for number, incident in incidents { counts.increment((incident, groups[number])) }
  counts
    .map(((incident, group), count) => Move { incident, group, count })
    .sorted_by(move => (-move.count, move.incident[..], move.group))
}

// Returns the incident that carries on as each group. A group that gets none has split off, and an
// incident that gets no group has been merged. Earlier moves have first pick.
pub fn carry_on(in_order: [Move]) -> Map<Int, Text> {
  claim has_no_repeats(result)
  claim every group, incident in result {
    in_order.any(move => move.incident == incident and move.group == group)
  }

  var kept = Map<Int, Text>(), taken = Set<Text>()
  for move in in_order {
    invariant every _, incident in kept { taken.has(incident) }

    if not kept.has(move.group) and not taken.has(move.incident) {
      kept[move.group] = move.incident
      taken.add(move.incident)
    }
  }

  kept
}

// No incident is given to two groups.
pub spec fn has_no_repeats(kept: Map<Int, Text>) -> Bool {
  every group, incident in kept {
    every other_group, other in kept {
      if incident == other { group == other_group }
    }
  }
}
