// A plain, slow model of one building, written from the spec's words. It looks like the code that
// it checks, and has to stay separate from it.
import ../state { Blame, Guidance, Level, Progress, Status }
import ./shape { Shape, Tapped }

const all_five = [0, 1, 2, 3, 4]

// An open complaint.
pub data Grievance {
  apartment: Int,
  tapped: Tapped,
  id: Text,
  is_weak: Bool,
  reported_at: Moment,
  at: Moment,  // When it counts from.
  other_outlet_works: Bool = false,
  is_shut_off: Bool = false,
  incident: Text = "",  // Where it was after the last step.
  blamed: Int? = none,  // And the part that it was put on then.
  waits_in: Text? = none,
}

fn Grievance.is_inside(self) -> Bool { @other_outlet_works or @is_shut_off }

fn count_apartments(grievances: [Grievance]) -> Int {
  Set.of(grievances.map(it => it.apartment)).size
}

// A recovery that hasn't ended.
pub data Mending {
  part: Int,
  began: Moment,
  due: Moment,
  is_repaired: Bool = false,
  back: Set<Int> = Set(),       // apartments
  not_back: Set<Text> = Set(),  // complaints
}

// What a resolve took away, if it closed its incident.
data Shelved { at: Moment, grievances: List<Grievance>, mending: Mending? }

// What has been said, and by when: the latest word on each tap, every report of working service
// that hasn't been taken back, and each inspection.
pub type Model {
  shape: Shape,
  words: Map<(Int, Tapped), (Level, Moment)> = Map(),
  reports: List<(Int, Tapped, Moment)> = [],
  trouble: Map<(Int, Tapped), (Level, Moment)> = Map(),  // The latest report of it on each tap.
  pub readonly open: List<Grievance> = [],
  inspections: List<(Int, Moment)> = [],
  pub readonly complaints: Map<Text, Text> = Map(),  // Who made each.
  // How each was closed, and in which incident.
  pub readonly closed: Map<Text, (Status, Text)> = Map(),
  pub readonly tenants: List<Text?> = List.filled_by(5, i => some("tenant {i}")),  // by apartment
  sent: Map<(Text, Int), Int> = Map(),  // by tenant and day
  pub readonly mendings: Map<Text, Mending> = Map(),  // by incident
  noes: Map<Text, (Int, Tapped)> = Map(),  // The tap of each complaint that has one.
  pub readonly resolves: List<Text> = [],  // The incident of each.
  shelved: Map<Text, Shelved> = Map(),  // by incident
}

pub fn Model.new(shape: Shape) -> Model { Model { shape } }

// What tenants and the superintendent do.

// Counts a report or an answer that's about to be sent. Returns false if it should be refused.
pub fn Model.may_send(edit self, apartment: Int, now: Moment) -> Bool {
  tenant = @tenant(apartment)
  edit count = @sent.get_or_insert((tenant, now.seconds() / 86_400), 0)
  count += 1
  count <= 200
}

// `id` is the complaint that the report is about, if there is one.
pub fn Model.note_report(
  edit self,
  apartment: Int,
  tapped: Tapped,
  level: Level,
  id: Text?,
  now: Moment,
) {
  @hear(apartment, tapped, level, now)
  if level is :working {
    @hear_back(apartment, tapped, now)
    return @close(:working_again, it => it.apartment == apartment and it.tapped == tapped)
  }

  complaint = id else panic("trouble is kept as a complaint")
  @hear_not_back(apartment, tapped, now)
  waits_in = @last_due(apartment, tapped, now)
  @open.retain(it => it.apartment != apartment or it.tapped != tapped)
  @trouble[(apartment, tapped)] = (level, now)
  @complaints[complaint] = @tenant(apartment)
  @open.push(Grievance {
    apartment,
    tapped,
    id: complaint,
    is_weak: level is :weak,
    reported_at: now,
    at: now,
    waits_in,
  })
}

pub fn Model.note_other_outlet(
  edit self,
  apartment: Int,
  tapped: Tapped,
  works: Bool,
  now: Moment,
) {
  @hear(apartment, tapped, if works { :working } else { :out }, now)
  for edit it in @open {
    if it.apartment == apartment and it.tapped == tapped { it.other_outlet_works = works }
  }
}

// A valve says nothing of whether the service reaches the apartment, so this isn't a report.
pub fn Model.note_shutoff(edit self, apartment: Int, tapped: Tapped, is_shut_off: Bool) {
  for edit it in @open {
    if it.apartment == apartment and it.tapped == tapped { it.is_shut_off = is_shut_off }
  }
}

pub fn Model.note_if_back(edit self, apartment: Int, tapped: Tapped, is_back: Bool, now: Moment) {
  if is_back {
    @note_report(apartment, tapped, :working, none, now)
  } else {
    @hear_not_back(apartment, tapped, now)
  }
}

pub fn Model.move_in(edit self, apartment: Int, tenant: Str) { @tenants[apartment] = Text(tenant) }

pub fn Model.remove_tenant(edit self, apartment: Int) {
  @tenants[apartment] = none
  @close(:moved_out, it => it.apartment == apartment)
}

pub fn Model.replan(edit self, shape: Shape) { @shape = shape }

pub fn Model.inspect(edit self, part: Int, is_working: Bool, now: Moment) {
  if is_working { return @inspections.push((part, now)) }
  @inspections.retain(((seen, at)) => seen != part or now - at >= 30m)
  @mendings.retain((_, mending) => mending.part != part)
  for id in @shelved.keys() {
    if @shelved[id].mending?.part == some(part) { @shelved[id].mending = none }
  }
}

pub fn Model.repair(edit self, incident: Str, part: Int, takes: Duration, now: Moment) {
  if not @mendings.has(incident) { @start_mending(incident, part, now) }
  @recall(incident, now)
  @mendings[incident].due = now + takes
  @mendings[incident].not_back = Set()
  @mendings[incident].is_repaired = true
  shape = @shape
  @noes.retain((_, (apartment, tapped)) => not shape.reaches(part, shape.supply(apartment, tapped)))
}

pub fn Model.resolve(edit self, incident: Str, is_as_recovering: Bool, now: Moment) {
  grievances = @open.filter(it => it.incident == incident)
  spared = grievances.map(it => it.id).filter(id => is_as_recovering and @noes.has(id))
  mending = @mendings.swap_remove(incident)
  if spared.is_empty() {
    @shelved[incident] = Shelved { at: now, grievances, mending }
  }

  @resolves.push(incident)
  @close(:resolved, it => it.incident == incident and not spared.has(it.id))
}

// Returns false if it should be refused.
pub fn Model.reopen(edit self, incident: Str, now: Moment) -> Bool {
  shelved = @shelved.swap_remove(incident) else return false
  if now - shelved.at >= 24h { return false }
  if shelved.mending is some(mending) { @mendings[incident] = mending }
  for it in shelved.grievances {
    has_another = @open.any(other => other.apartment == it.apartment and other.tapped == it.tapped)
    works =
      @reports.any(((who, tap, at)) => who == it.apartment and tap == it.tapped and at > shelved.at)
    if works or has_another or @tenants[it.apartment] != @complaints.get(it.id) { continue }
    _ = @closed.swap_remove(it.id)
    @open.push(it)
  }

  true
}

// Call this after each step. The model doesn't choose incidents' ids, so it has to be told them.
pub fn Model.settle(edit self, now: Moment, incident_of: fn(Str) -> Text) {
  @release(now)
  placed = @placings(now)
  for edit it in @open {
    it.incident = incident_of(it.id)
    it.blamed = placed.get(it.id)
  }
}

fn Model.tenant(self, apartment: Int) -> Text {
  @tenants[apartment] else panic("nobody lives there")
}

fn Model.hear(edit self, apartment: Int, tapped: Tapped, level: Level, now: Moment) {
  @words[(apartment, tapped)] = (level, now)
  if level is :working {
    @reports.push((apartment, tapped, now))
  } else {
    @reports.retain(((who, tap, at)) => who != apartment or tap != tapped or now - at >= 30m)
  }
}

fn Model.close(edit self, status: Status, is_closed: fn(Grievance) -> Bool) {
  for it in @open {
    if is_closed(it) { @closed[it.id] = (status, it.incident) }
  }

  @open.retain(it => not is_closed(it))
}

// Blame.

// The part that each complaint is put on, if any, by its id.
pub fn Model.placings(self, now: Moment) -> Map<Text, Int> {
  var placed = Map<Text, Int>()
  loop {
    unplaced = @open.filter(it => not placed.has(it.id) and it.waits_in is none)
    shared = all_five.filter(part => count_apartments(@explained_by(part, unplaced, now)) >= 2)
    best = shared.max_by(part => {
      upstream = all_five.count(source => @shape.reaches(source, part))
      (@explained_by(part, unplaced, now).size, upstream, -part)
    }) else return placed

    for it in @explained_by(best, unplaced, now) { placed[it.id] = best }
  }
}

pub fn Model.blame(self, grievance: Grievance, placed: Map<Text, Int>, now: Moment) -> Blame {
  if grievance.waits_in is some(id) { return :recovering("{@mendings[id].part}") }
  if placed.get(grievance.id) is some(part) {
    has_weak_complaint = @open.any(it => it.is_weak and placed.get(it.id) == some(part))
    is_partial = has_weak_complaint or @shows_weak(part, now)
    return if is_partial { :partial("{part}") } else { :outage("{part}") }
  }

  parts = all_five.filter(part => @feeds(part, grievance.apartment, grievance.tapped))
  is_local =
    grievance.is_inside() or parts.all(part => not @is_shared(part) or @is_cleared(part, grievance))
  if is_local { :local } else { :unknown }
}

pub fn Model.shows_working(self, part: Int, now: Moment) -> Bool {
  @inspections.any(((seen, at)) => now - at < 30m and @shape.reaches(part, seen))
    or @words.any(((apartment, tapped), (level, at)) => {
      level is :working
        and now - at < 30m
        and @shape.reaches(part, @shape.supply(apartment, tapped))
    })
}

// What has become of the complaint, or of its tenant, makes no difference. One that's reopened
// counts even if it's no longer the latest report.
fn Model.shows_weak(self, part: Int, now: Moment) -> Bool {
  @open.any(
    it => it.is_weak and now - it.reported_at < 30m and @feeds(part, it.apartment, it.tapped)
  )
    or @trouble.any(((apartment, tapped), (level, at)) => {
      level is :weak and now - at < 30m and @feeds(part, apartment, tapped)
    })
}

fn Model.feeds(self, part: Int, apartment: Int, tapped: Tapped) -> Bool {
  @shape.reaches(part, @shape.supply(apartment, tapped))
}

fn Model.was_inspected(self, part: Int, since: Moment) -> Bool {
  @inspections.any(((seen, at)) => at >= since and @shape.reaches(part, seen))
}

fn Model.has_worked(self, part: Int, since: Moment) -> Bool {
  @was_inspected(part, since)
    or @reports.any(((apartment, tapped, at)) => at >= since and @feeds(part, apartment, tapped))
}

fn Model.is_cleared(self, part: Int, of: Grievance) -> Bool { @has_worked(part, of.at) }

fn Model.is_mostly_weak(self, part: Int, unplaced: [Grievance]) -> Bool {
  weak = unplaced.filter(it => {
    it.is_weak
      and not it.is_inside()
      and @feeds(part, it.apartment, it.tapped)
      and not @was_inspected(part, it.at)
  })

  since = weak.map(it => it.at).min() else return false
  working = @words.count(((apartment, tapped), (level, at)) => {
    level is :working and at >= since and @feeds(part, apartment, tapped)
  })

  count_apartments(weak) >= 2 and weak.size > working
}

fn Model.explained_by(self, part: Int, unplaced: [Grievance], now: Moment) -> List<Grievance> {
  unplaced.filter(it => {
    if it.is_inside() or not @feeds(part, it.apartment, it.tapped) { return false }
    if @was_inspected(part, it.at) { return false }
    if it.is_weak {
      return not @is_cleared(part, it) or @is_mostly_weak(part, unplaced)
    }

    not @is_cleared(part, it) and not @shows_working(part, now)
  })
}

fn Model.is_shared(self, part: Int) -> Bool {
  all_five.count(apartment => Tapped.all.any(tapped => @feeds(part, apartment, tapped))) > 1
}

// Recoveries.

// Lets go of the complaints that no longer wait, and of the recoveries that have none left.
pub fn Model.release(edit self, now: Moment) {
  ended = @mendings.keys().filter(id => @has_ended(@mendings[id], now))
  @mendings.retain((id, _) => not ended.has(id))
  for i in 0..@open.size {
    it = @open[i]
    stays = @mendings.get(it.waits_in else continue) is some(mending)
      and not it.is_inside()
      and @feeds(mending.part, it.apartment, it.tapped)
    if not stays { @open[i].waits_in = none }
  }

  waited_in = @open.filter_map(it => it.waits_in)
  @mendings.retain((id, _) => waited_in.has(id))
}

pub fn Model.progress(self, incident: Str) -> Progress? {
  mending = try @mendings.get(incident)
  not_back = all_five.filter(
    apartment => @open.any(it => it.apartment == apartment and mending.not_back.has(it.id))
  )
  Progress {
    due_at: mending.due,
    back: all_five.filter(apartment => mending.back.has(apartment)).map(it => "{it}"),
    not_back: not_back.map(it => "{it}"),
  }
}

pub fn Mending.guidance(self, now: Moment) -> Guidance {
  Guidance {
    verdict: :recovering,
    next_check: if now < @due { none } else { some(:is_it_back) },
    back_at: if now < @due { some(@due) } else { none },
  }
}

fn Model.start_mending(edit self, incident: Str, part: Int, now: Moment) {
  @mendings[incident] = Mending { part, began: now, due: now }
  for edit it in @open {
    if it.incident == incident { it.waits_in = incident }
  }
}

fn Model.hear_back(edit self, apartment: Int, tapped: Tapped, now: Moment) {
  own = @open.first_where(it => it.apartment == apartment and it.tapped == tapped) else return
  if own.blamed is some(part) { @start_mending(own.incident, part, now) }
  edit mending = @mendings.get(own.incident) else return
  mending.due = min(mending.due, now)
  mending.back.add(apartment)
}

fn Model.hear_not_back(edit self, apartment: Int, tapped: Tapped, now: Moment) {
  working_parts = all_five.filter(part => @shows_working(part, now))
  edit own = @open.first_where(it => it.apartment == apartment and it.tapped == tapped) else return
  edit mending = @mendings[own.waits_in else return]
  if now < mending.due { return }
  mending.not_back.add(own.id)
  @noes[own.id] = (apartment, tapped)
  own.waits_in = none
  if not working_parts.has(mending.part) { own.at = now }
}

// Each `unknown` complaint that wasn't back waits again, if the part could still be behind it.
fn Model.recall(edit self, incident: Str, now: Moment) {
  mending = @mendings[incident]
  for i in 0..@open.size {
    it = @open[i]
    is_recalled = mending.not_back.has(it.id)
      and it.blamed is none
      and @blame(it, Map(), now) is :unknown
      and @feeds(mending.part, it.apartment, it.tapped)
      and not @is_cleared(mending.part, it)
    if is_recalled { @open[i].waits_in = incident }
  }
}

fn Model.has_ended(self, mending: Mending, now: Moment) -> Bool {
  not_back = @open.filter(it => mending.not_back.has(it.id))
  has_worked = @has_worked(mending.part, mending.began)
  if count_apartments(not_back) >= 2 and not has_worked { return true }
  not mending.is_repaired and (now - mending.began >= 2h or not has_worked)
}

// Of the recoveries that aren't due, and whose part feeds the tap. An older id sorts first.
fn Model.last_due(self, apartment: Int, tapped: Tapped, now: Moment) -> Text? {
  ids = @mendings.keys()
    .filter(id => now < @mendings[id].due and @feeds(@mendings[id].part, apartment, tapped))
  ids.sorted_by(id => (now - @mendings[id].due, id[..])).first()
}
