// Decides what each open complaint is blamed on, from all that's known about a building.
import ./network { Network }

// Raise this if the same evidence gets another diagnosis, so that the saved incidents are reviewed.
pub const version = 2

pub const freshness = 30m

pub fn is_fresh(at: Moment, now: Moment) -> Bool { now - at < freshness }

// Weak service is lukewarm water, low pressure, a cool radiator or flickering lights.
pub type Symptom = out | weak

// An open complaint.
pub data Trouble {
  apartment: Text,
  supply: Int?,  // The part that brings the service to the apartment.
  symptom: Symptom,
  at: Moment,               // When it counts from.
  is_inside: Bool = false,  // The tenant's own checks found the fault in the apartment.
  waits_in: Text? = none,   // A recovering incident.
}

// Whether it may count toward a part.
fn Trouble.counts(self) -> Bool { not @is_inside and @waits_in is none }

// A report that service was working normally at a part.
pub data Working {
  part: Int,
  at: Moment,
  is_inspection: Bool = false,
  is_latest_word: Bool = true,  // False if it stood, but the apartment has had trouble since.
}

// A report that some service got through a part. Its complaint may have been closed since.
pub data Weak { part: Int, at: Moment }

pub data Evidence {
  network: Network,
  apartments_fed: List<Int>,  // by part
  troubles: List<Trouble>,
  working: List<Working>,
  weak: List<Weak>,
  now: Moment,
}

pub type Cause =
  | outage(Int)   // Nothing gets through this part.
  | partial(Int)  // This part is failing, but some service gets through.
  | local
  | unknown
  | waiting(Text)  // It's not diagnosed while it waits in this incident.

pub fn Cause.part(self) -> Int? {
  match self {
    :outage(part) | :partial(part) => part
    :local | :unknown | :waiting(_) => none
  }
}

pub fn Evidence.is_downstream(self, trouble: Trouble, part: Int) -> Bool {
  trouble.supply is some(supply) and @network.feeds(part, supply)
}

// Returns a cause for each trouble, in the same order.
pub fn diagnose(evidence: Evidence) -> List<Cause> {
  claim result.size == evidence.troubles.size

  // A total outage is never blamed on a part with a fresh sign of any service downstream.
  claim every cause in result {
    if cause is :outage(part) {
      not works_downstream(evidence, part) and not is_weak_downstream(evidence, part)
    }
  }

  // Nor does calling the fault partial get around that, for a tenant who has no service at all.
  claim every i in 0..result.size {
    if result[i].part() is some(part) and evidence.troubles[i].symptom is :out {
      not works_downstream(evidence, part)
    }
  }

  // Nor is that tenant's trouble put on a part that has worked since, however long ago that was,
  // and whatever has been said after it.
  claim every i in 0..result.size {
    if result[i].part() is some(part) and evidence.troubles[i].symptom is :out {
      every report in evidence.working {
        if evidence.network.feeds(part, report.part) { report.at < evidence.troubles[i].at }
      }
    }
  }

  // Nobody's trouble is put down to a part that doesn't feed them.
  claim every i in 0..result.size {
    if result[i].part() is some(part) { evidence.is_downstream(evidence.troubles[i], part) }
  }

  // A trouble that waits is put on no part, so it isn't one of the two that the next claim needs.
  claim every i in 0..result.size {
    if evidence.troubles[i].waits_in is some(incident) { result[i] == :waiting(incident) }
  }

  // No part is blamed for just one apartment's troubles.
  claim every i in 0..result.size {
    if result[i].part() is some(part) {
      any j in 0..result.size {
        result[j].part() == some(part)
          and evidence.troubles[j].apartment != evidence.troubles[i].apartment
      }
    }
  }

  // Weak service is put on a part that has worked since only with a neighbor's weak service.
  claim every i in 0..result.size {
    if result[i].part() is some(part) and is_cleared(evidence, part, evidence.troubles[i]) {
      any j in 0..result.size {
        result[j].part() == some(part)
          and evidence.troubles[j].symptom is :weak
          and evidence.troubles[j].apartment != evidence.troubles[i].apartment
      }
    }
  }

  standings = evidence.standings()
  blamed = evidence.place(standings)
  is_partial = evidence.partial_parts(blamed)
  var causes = List<Cause>()
  for done, trouble in evidence.troubles {
    invariant causes.size == done
    invariant every i in 0..done {
      causes[i].part() == blamed[i] and if causes[i] is :outage(part) { not is_partial[part] }
    }

    invariant every i in 0..done {
      if evidence.troubles[i].waits_in is some(incident) { causes[i] == :waiting(incident) }
    }

    causes.push(match blamed[done] {
      some(part) => if is_partial[part] { :partial(part) } else { :outage(part) }
      none => match trouble.waits_in {
        some(incident) => :waiting(incident)
        none => if evidence.is_local(standings, trouble) { :local } else { :unknown }
      }
    })
  }

  causes
}

spec fn works_downstream(evidence: Evidence, part: Int) -> Bool {
  any report in evidence.working {
    evidence.now - report.at < 30m and evidence.network.feeds(part, report.part)
  }
}

spec fn is_cleared(evidence: Evidence, part: Int, trouble: Trouble) -> Bool {
  any report in evidence.working {
    report.at >= trouble.at and evidence.network.feeds(part, report.part)
  }
}

spec fn is_weak_downstream(evidence: Evidence, part: Int) -> Bool {
  any report in evidence.weak {
    evidence.now - report.at < 30m and evidence.network.feeds(part, report.part)
  }
}

// What the evidence says about one part.
data Standing { last_working: Moment?, depth: Int }

fn Evidence.standings(self) -> List<Standing> {
  claim result.size == @network.size()
  claim every part in 0..result.size { knows_reports(self, part, result[part]) }

  var standings = List<Standing>()
  for part in 0..@network.size() { standings.push(@standing(part)) }

  standings
}

spec fn knows_reports(evidence: Evidence, part: Int, standing: Standing) -> Bool {
  every report in evidence.working {
    if evidence.network.feeds(part, report.part) {
      standing.last_working is some(last) and report.at <= last
    }
  }
}

fn Evidence.standing(self, part: Int) -> Standing {
  claim knows_reports(self, part, result)

  Standing { last_working: last_working(@network, @working, part), depth: @network.depth(part) }
}

// When service was last seen working at this part, or downstream of it.
pub fn last_working(network: Network, working: [Working], part: Int) -> Moment? {
  claim every report in working {
    if network.feeds(part, report.part) { result is some(last) and report.at <= last }
  }

  var latest: Moment? = none
  for report in working {
    if network.feeds(part, report.part) { latest = max(report.at, latest else report.at) }
  }

  latest
}

// A part that worked after a complaint was made stays cleared of it, however old that report gets.
// Otherwise two unrelated faults would turn into a failed boiler every half hour.
pub fn has_worked_since(worked_at: Moment?, since: Moment) -> Bool {
  worked_at is some(at) and at >= since
}

// Whether the part could be behind this trouble, if enough others agree.
fn Evidence.could_explain(self, part: Int, standing: Standing, trouble: Trouble) -> Bool {
  if not trouble.counts() or not @is_downstream(trouble, part) { return false }
  match trouble.symptom {
    :out => not has_worked_since(standing.last_working, trouble.at)
      and not (standing.last_working is some(at) and is_fresh(at, @now))
    :weak => true
  }
}

// Returns the part that each trouble is put on, if any. The part that explains the most takes them,
// and the rest are weighed again without those.
fn Evidence.place(self, standings: [Standing]) -> List<Int?> {
  claim @is_well_placed(standings, result)

  var shortlists = @shortlists(standings), blamed = List<Int?>.filled(@troubles.size, none)
  loop {
    invariant @are_sound(standings, shortlists) and @is_well_placed(standings, blamed)

    (part, taken) = @likeliest_part(standings, edit shortlists, blamed) else return blamed
    spec before = blamed
    for done, number in taken {
      invariant blamed.size == before.size and every i in 0..blamed.size {
        blamed[i] == if taken[..done].has(i) { some(part) } else { before[i] }
      }

      blamed[number] = part
    }
  }
}

// Each trouble is on a part that could explain it, along with a neighbor's. That one is weak, if
// the part has worked since.
spec fn Evidence.is_well_placed(self, standings: [Standing], blamed: [Int?]) -> Bool {
  blamed.size == @troubles.size and every i, trouble in @troubles {
    if blamed[i] is some(part) {
      0 <= part < standings.size
        and @could_explain(part, standings[part], trouble)
        and any j, other in @troubles {
          blamed[j] == some(part) and backs_up(other, trouble, standings[part])
        }
    }
  }
}

spec fn backs_up(other: Trouble, trouble: Trouble, standing: Standing) -> Bool {
  other.apartment != trouble.apartment
    and (other.symptom is :weak or not has_worked_since(standing.last_working, trouble.at))
}

// The part that explains the most unplaced troubles, and their numbers. Of those that tie, it's the
// furthest downstream, and then the first in the plan.
fn Evidence.likeliest_part(
  self,
  standings: [Standing],
  edit shortlists: List<Shortlist>,
  blamed: [Int?],
) -> (Int, List<Int>)? {
  proved require @are_sound(standings, shortlists) and blamed.size == @troubles.size
  claim @are_sound(standings, shortlists)
  claim if result is some((part, taken)) {
    0 <= part < standings.size and @may_take(part, standings[part], taken, blamed)
  }

  var best: (Int, List<Int>)? = none, best_rank = (0, 0)
  for part, standing in standings {
    invariant @are_sound(standings, shortlists)

    explained = shortlists[part].explained(@troubles, blamed)
    rank = (explained.size, standing.depth)
    if rank > best_rank and span_apartments(@troubles, explained) {
      prove @may_take(part, standing, explained, blamed)
      best = (part, explained)
      best_rank = rank
    }
  }

  best
}

spec fn Evidence.may_take(
  self,
  part: Int,
  standing: Standing,
  taken: [Int],
  blamed: [Int?],
) -> Bool {
  (every i in taken { 0 <= i < @troubles.size and blamed[i] is none }) and every i in taken {
    @could_explain(part, standing, @troubles[i])
      and any j in taken { backs_up(@troubles[j], @troubles[i], standing) }
  }
}

// Whether the troubles with these numbers come from two or more apartments.
fn span_apartments(troubles: [Trouble], numbers: [Int]) -> Bool {
  proved require every number in numbers { 0 <= number < troubles.size }
  claim if result {
    every apartment: Text {
      any number in numbers { troubles[number].apartment != apartment }
    }
  }

  numbers.any(number => troubles[number].apartment != troubles[numbers[0]].apartment)
}

// The numbers of the troubles that one part could explain, and the reports to weigh them against.
// It's kept from one turn to the next, since there may be as many turns as parts.
data Shortlist {
  uncleared: List<Int> = [],
  cleared_weak: List<Int> = [],  // The part has worked since these. The earliest is last.
  working: List<Moment> = [],    // When each tap's latest word was that it works, in order.
}

spec fn Evidence.are_sound(self, standings: [Standing], shortlists: [Shortlist]) -> Bool {
  shortlists.size == standings.size
    and every part, shortlist in shortlists { @is_sound(part, standings[part], shortlist) }
}

spec fn Evidence.is_sound(self, part: Int, standing: Standing, shortlist: Shortlist) -> Bool {
  (every i in shortlist.uncleared {
    0 <= i < @troubles.size
      and @could_explain(part, standing, @troubles[i])
      and not has_worked_since(standing.last_working, @troubles[i].at)
  })
    and every i in shortlist.cleared_weak {
      0 <= i < @troubles.size
        and @could_explain(part, standing, @troubles[i])
        and @troubles[i].symptom is :weak
    }
}

fn Evidence.shortlists(self, standings: [Standing]) -> List<Shortlist> {
  claim @are_sound(standings, result)

  numbers = List.filled_by(@troubles.size, number => number)
  latest_first = numbers.sorted_by(number => @troubles[number].at).reversed()
  reports = @working.filter(report => report.is_latest_word).sorted_by(report => report.at)
  List.filled_by(standings.size, part => @shortlist(part, standings[part], latest_first, reports))
}

fn Evidence.shortlist(
  self,
  part: Int,
  standing: Standing,
  latest_first: [Int],
  reports: [Working],
) -> Shortlist {
  claim @is_sound(part, standing, result)

  var shortlist = Shortlist {}
  for number in latest_first {
    invariant @is_sound(part, standing, shortlist)

    trouble = @troubles[number]
    if not @could_explain(part, standing, trouble) { continue }
    if has_worked_since(standing.last_working, trouble.at) {
      shortlist.cleared_weak.push(number)
    } else {
      shortlist.uncleared.push(number)
    }
  }

  if shortlist.cleared_weak.is_empty() { return shortlist }
  var last_inspected: Moment? = none
  for report in reports {
    if not @network.feeds(part, report.part) { continue }
    if report.is_inspection {
      last_inspected = report.at
    } else {
      shortlist.working.push(report.at)
    }
  }

  // An inspection overrules those that came before it, which then have no vote at all.
  shortlist.cleared_weak.retain(
    number => not has_worked_since(last_inspected, @troubles[number].at)
  )
  shortlist
}

// The unplaced troubles that the part would take.
fn Shortlist.explained(edit self, troubles: [Trouble], blamed: [Int?]) -> List<Int> {
  proved require @is_about(troubles) and blamed.size == troubles.size
  claim @is_within(old self)
  claim every i in result {
    blamed[i] is none and (@uncleared.has(i) or @cleared_weak.has(i))
  }

  claim every i in result {
    @uncleared.has(i) or any j in result {
      troubles[j].symptom is :weak and troubles[j].apartment != troubles[i].apartment
    }
  }

  @uncleared.retain(number => blamed[number] is none)
  if @is_mostly_weak(troubles, blamed) { @uncleared + @cleared_weak } else { @uncleared }
}

spec fn Shortlist.is_about(self, troubles: [Trouble]) -> Bool {
  (every i in @uncleared { 0 <= i < troubles.size })
    and every i in @cleared_weak { 0 <= i < troubles.size and troubles[i].symptom is :weak }
}

spec fn Shortlist.is_within(self, earlier: Shortlist) -> Bool {
  (every i in @uncleared { earlier.uncleared.has(i) })
    and every i in @cleared_weak { earlier.cleared_weak.has(i) }
}

// A failing pump may starve only the top floors. So weak service can be blamed on a part that works
// for others, if the complaints come from several apartments and outnumber those.
fn Shortlist.is_mostly_weak(edit self, troubles: [Trouble], blamed: [Int?]) -> Bool {
  proved require @is_about(troubles) and blamed.size == troubles.size
  claim @is_within(old self) and @uncleared == old @uncleared
  claim if result {
    every i in @cleared_weak { blamed[i] is none }
  }

  claim if result {
    every apartment: Text {
      (any j in @cleared_weak { troubles[j].apartment != apartment }) or any j in @uncleared {
        troubles[j].symptom is :weak and troubles[j].apartment != apartment
      }
    }
  }

  while @cleared_weak.last() is some(number) and blamed[number] is not none {
    _ = @cleared_weak.pop()
  }

  since = troubles[@cleared_weak.last() else return false].at
  working = @working.size - @working.partition_point(at => at < since)
  newer = @uncleared.filter(number => troubles[number].symptom is :weak)

  // A part that's outvoted even with the placed ones needn't go through its list at every turn.
  if newer.size + @cleared_weak.size <= working { return false }
  @cleared_weak.retain(number => blamed[number] is none)
  weak = newer + @cleared_weak
  weak.size > working and span_apartments(troubles, weak)
}

// For each part, whether weak service is blamed on it, or has just been reported downstream of it.
fn Evidence.partial_parts(self, blamed: [Int?]) -> List<Bool> {
  require blamed.size == @troubles.size
  claim result.size == @network.size()
  claim every part in 0..result.size {
    if is_weak_downstream(self, part) { result[part] }
  }

  claim every i in 0..blamed.size {
    if blamed[i] is some(part) and 0 <= part < result.size and @troubles[i].symptom is :weak {
      result[part]
    }
  }

  var is_partial = List.filled_by(@network.size(), part => {
    @weak.any(report => is_fresh(report.at, @now) and @network.feeds(part, report.part))
  })

  for i, trouble in @troubles {
    if trouble.symptom is :weak and blamed[i] is some(part) { is_partial[part] = true }
  }

  is_partial
}

// A fault is local if the tenant found it, or every shared part that feeds them has worked since.
fn Evidence.is_local(self, standings: [Standing], trouble: Trouble) -> Bool {
  if trouble.is_inside { return true }
  for part, standing in standings {
    is_shared = @apartments_fed[part] > 1 and @is_downstream(trouble, part)
    if is_shared and not has_worked_since(standing.last_working, trouble.at) { return false }
  }

  true
}

// When the diagnosis may next change with no new evidence, because a report stops being fresh.
pub fn Evidence.next_expiry(self) -> Moment? {
  if @troubles.is_empty() { return none }
  times = @working.map(report => report.at) + @weak.map(report => report.at)
  (try times.filter(at => is_fresh(at, @now)).min()) + freshness
}

// Whether this is a shared part that nobody has seen working since then.
pub fn Evidence.is_in_doubt(self, part: Int, since: Moment) -> Bool {
  @apartments_fed[part] > 1 and not has_worked_since(last_working(@network, @working, part), since)
}

// The shared parts that could be behind all of an incident's troubles, from the nearest to the
// furthest upstream.
pub fn Evidence.suspects(self, incident: [Trouble]) -> List<Int> {
  since = incident.map(trouble => trouble.at).min() else return []
  var suspects = List<Int>()
  for part in 0..@network.size() {
    feeds_all = incident.all(trouble => trouble.counts() and @is_downstream(trouble, part))
    if feeds_all and @is_in_doubt(part, since) { suspects.push(part) }
  }

  suspects.sorted_by(part => -@network.depth(part))
}

// Whether a part that's in doubt feeds both of these, so that trying one says something of the
// other.
pub fn Evidence.share_a_doubt(self, first: Int, second: Int, since: Moment) -> Bool {
  for part in 0..@network.size() {
    feeds_both = @network.feeds(part, first) and @network.feeds(part, second)
    if feeds_both and @is_in_doubt(part, since) { return true }
  }

  false
}

// Whether a working tap on this supply would clear a part that's in doubt for any of the troubles.
pub fn Evidence.could_settle(self, supply: Int, troubles: [Trouble]) -> Bool {
  for part in 0..@network.size() {
    if not @network.feeds(part, supply) { continue }
    times = troubles.filter_map(trouble => {
      if trouble.counts() and @is_downstream(trouble, part) { some(trouble.at) } else { none }
    })

    if times.max() is some(latest) and @is_in_doubt(part, latest) { return true }
  }

  false
}
