// Generated buildings and histories, judged by a plain model that's written from the spec's words.
import random
import ../logic/plan { Apartment, Part }

type Number = Int where 0 <= it < 5  // Of a part or an apartment.
type Tapped = hot | cold

// Five parts, and five apartments that each have hot and cold water.
data Shape { links: List<(Number, Number)>, hot: [Number; 5], cold: [Number; 5] }

// A link runs from the lower number to the higher, so there are no loops.
fn Shape.feeders(self, part: Int) -> List<Int> {
  links = @links.filter(((a, b)) => a != b and max(a, b) == part)
  Set.of(links.map(((a, b)) => Int(min(a, b)))).keys()
}

fn Shape.reaches(self, source: Int, part: Int) -> Bool {
  source == part or @feeders(part).any(feeder => @reaches(source, feeder))
}

fn Shape.supply(self, apartment: Int, tapped: Tapped) -> Int {
  if tapped is :hot { @hot[apartment] } else { @cold[apartment] }
}

fn Shape.plan(self) -> Plan {
  Plan {
    parts: List.filled_by(5, i => Part {
      name: "{i}",
      fed_by: @feeders(i).map(it => Name("{it}")),
    }),
    apartments: List.filled_by(5, i => {
      Apartment { name: "{i}", hot_water: Name("{@hot[i]}"), cold_water: Name("{@cold[i]}") }
    }),
  }
}

// A part or an apartment is named by its number.
fn number_of(name: Str) -> Int { name.to_int() else panic("it's named by its number") }

fn Tapped.service(self) -> Service {
  if self is :hot { :hot_water } else { :cold_water }
}

fn Tapped.other(self) -> Tapped {
  if self is :hot { :cold } else { :hot }
}

fn sam() -> Superintendent { Superintendent { building: "b" } }

type World { state: State, now: Moment = Moment.epoch() }

fn World.resident(self, apartment: Int) -> Tenant {
  tenancy = @state.tenancies.get(("b", "{apartment}")) else panic("nobody lives there")
  Tenant { building: "b", apartment: "{apartment}", user_id: tenancy.user_id }
}

fn World.new(shape: Shape) -> World {
  var state = State {}
  state.buildings.put("b", Building { name: "Elm Court", superintendent: "sam" })
  state.plans.put("b", shape.plan())
  for i in 0..5 {
    state.tenancies.put(("b", "{i}"), Tenancy { user_id: "tenant {i}" })
  }

  World { state }
}

// When the next change will be made.
fn World.next_moment(self) -> Moment { @now + 1ms }

// Makes a change, which has to pass the store's rules. One that fails saves nothing.
fn World.change(edit self, user_id: Str, make: fn(edit State, edit Tx) fails error.Error) {
  var after = copy @state, tx = saved_state.fake_tx(user_id, @next_moment())
  make(edit after, edit tx)
  saved_state.run_rules(@state, after, edit tx)
  expect tx.broken_rule is none
  @state = after
  @now = @next_moment()
}

fn World.answer(edit self, apartment: Int, id: Str, check: Check, answer: Answer) {
  tenant = @resident(apartment)
  @change(tenant.user_id, (state, tx) => state.answer(edit tx, tenant, id, check, answer))
}

fn World.report(edit self, apartment: Int, tapped: Tapped, level: Level) -> Text? {
  var id: Text? = none
  tenant = @resident(apartment)
  @change(tenant.user_id, (state, tx) => {
    id = state.report(edit tx, tenant, tapped.service(), level)
  })

  id
}

fn World.inspect(edit self, part: Str, is_working: Bool) {
  @change("sam", (state, tx) => state.inspect(edit tx, sam(), part, is_working))
}

fn World.repair(edit self, id: Str, part: Str, minutes: Minutes = 0) {
  @change("sam", (state, tx) => state.repair(edit tx, sam(), id, part, minutes))
}

fn World.resolve(edit self, id: Str, part: Text?, cause: CauseName? = none) {
  @change("sam", (state, tx) => state.resolve(edit tx, sam(), id, part, cause))
}

fn World.reopen(edit self, id: Str) {
  @change("sam", (state, tx) => state.reopen(edit tx, sam(), id))
}

fn World.move_in(edit self, apartment: Int, user_id: Str) {
  var code = ""
  @change("sam", (state, tx) => { code = state.invite(edit tx, sam(), "{apartment}") })
  @change(user_id, (state, tx) => { _ = state.move_in(tx, code) })
}

fn World.remove_tenant(edit self, user_id: Str) {
  @change("sam", (state, tx) => state.remove_tenant(edit tx, sam(), user_id))
}

fn World.replan(edit self, shape: Shape) {
  @change("sam", (state, tx) => state.set_plan(edit tx, sam(), shape.plan()))
}

// This stands in for the server's job.
fn World.review_if_due(edit self) {
  if @state.reviews.get("b") is some(due) and due <= @now {
    @change("", (state, tx) => state.triage(edit tx, "b"))
  }
}

fn World.rounds(self) -> List<Finding> { @state.rounds(sam()) }

// Every incident, open or not, with its id.
fn World.incidents(self) -> List<(Text, Incident)> {
  @state.incidents.all().to_list().map(((key, incident)) => (key.1, incident))
}

// Those on every page of the superintendent's list for the incident.
fn World.complaints_in(self, incident: Str) -> List<(Text, Complaint)> {
  var found = List<(Text, Complaint)>(), cursor = ""
  loop {
    page = @state.building_complaints(sam(), incident, cursor, 200)
    found.extend(page.items)
    cursor = page.next else return found
  }
}

// The id of the apartment's open complaint about this tap.
fn World.open_complaint(self, apartment: Int, tapped: Tapped) -> Text? {
  (key, _) = try @state.complaints.find(it => it.open, @resident(apartment).tap(tapped.service()))
  key.1
}

fn World.guidance(self, apartment: Int, id: Str) -> Guidance? {
  @state.guided_complaint(@resident(apartment), id, @now).guidance
}

fn World.complaint(self, id: Str) -> Complaint {
  @state.complaints.get(("b", id)) else panic("it's lost")
}

// The ids on every page of the tenant's list.
fn World.listed_for(self, apartment: Int) -> List<Text> {
  var found = List<Text>(), cursor = ""
  loop {
    page = @state.guided_complaints(@resident(apartment), cursor, 3, @now)
    found.extend(page.items.map(item => item.id))
    cursor = page.next else return found
  }
}

type Reply = yes | no | skip

fn Reply.answer(self) -> Answer {
  Answer.from_name(@name) else panic("each reply is an answer")
}

type Step =
  | report(Number, Tapped, Level)
  | other_outlet_works(Number, Tapped)  // Complains, and then answers the check.
  | answer_other_outlet(Number, Tapped, Reply)
  | finds_shutoff(Number, Tapped, Level)  // Reports, and then answers the check if it's trouble.
  | answer_shutoff(Number, Tapped, Reply)
  | answer_about(Number, Tapped, Level)  // A check on the complaint about the other tap.
  | say_if_back(Number, Tapped, Bool)
  | inspect(Number)
  | withdraw_inspection(Number)
  | remove_tenant(Number)     // The apartment is empty until its next report.
  | resolve_recovery(Number)  // With its cause.
  | resolve(Number)           // An incident, by its place in the rounds.
  | repair(Number, Number)    // The same, and how many times ten minutes it will take.
  | reopen(Number)            // An incident that he has resolved, counting back from the last.
  | replan(Shape)
  | wait_ten_minutes
  | wait_half_an_hour
  | wait_ninety_minutes
  | wait_half_a_day

// An open complaint.
data Grievance {
  apartment: Int,
  tapped: Tapped,
  id: Text,
  is_weak: Bool,
  reported_at: Moment,
  at: Moment,  // When it counts from.
  other_outlet_works: Bool = false,
  is_shut_off: Bool = false,
  incident: Text = "",  // Where it was after the last step.
  blamed: Int? = none,  // And the part that it was put on then.
  waits_in: Text? = none,
}

// A recovery that hasn't ended.
data Mending {
  part: Int,
  began: Moment,
  due: Moment,
  is_repaired: Bool = false,
  back: Set<Int> = Set(),       // apartments
  not_back: Set<Text> = Set(),  // complaints
}

// What a resolve took away, if it closed its incident.
data Shelved { at: Moment, grievances: List<Grievance>, mending: Mending? }

fn Grievance.is_inside(self) -> Bool { @other_outlet_works or @is_shut_off }

// What has been said, and by when: the latest word on each tap, every report of working service
// that hasn't been taken back, and each inspection.
type Model {
  shape: Shape,
  words: Map<(Int, Tapped), (Level, Moment)> = Map(),
  reports: List<(Int, Tapped, Moment)> = [],
  trouble: Map<(Int, Tapped), (Level, Moment)> = Map(),  // The latest report of it on each tap.
  open: List<Grievance> = [],
  inspections: List<(Int, Moment)> = [],
  complaints: Map<Text, Text> = Map(),  // Who made each.
  closed: Map<Text, (Status, Text)> = Map(),  // How each was closed, and in which incident.
  tenants: List<Text?> = List.filled_by(5, i => some("tenant {i}")),  // by apartment
  sent: Map<(Text, Int), Int> = Map(),  // by tenant and day
  mendings: Map<Text, Mending> = Map(),  // by incident
  noes: Map<Text, (Int, Tapped)> = Map(),  // The tap of each complaint that has one.
  resolves: List<Text> = [],  // The incident of each.
  shelved: Map<Text, Shelved> = Map(),  // by incident
}

fn Model.tenant(self, apartment: Int) -> Text {
  @tenants[apartment] else panic("nobody lives there")
}

fn Model.close(edit self, status: Status, is_closed: fn(Grievance) -> Bool) {
  for it in @open {
    if is_closed(it) { @closed[it.id] = (status, it.incident) }
  }

  @open.retain(it => not is_closed(it))
}

fn Model.resolve(edit self, incident: Str, is_as_recovering: Bool, now: Moment) {
  grievances = @open.filter(it => it.incident == incident)
  spared = grievances.map(it => it.id).filter(id => is_as_recovering and @noes.has(id))
  mending = @mendings.swap_remove(incident)
  if spared.is_empty() {
    @shelved[incident] = Shelved { at: now, grievances, mending }
  }

  @resolves.push(incident)
  @close(:resolved, it => it.incident == incident and not spared.has(it.id))
}

// Returns false if it should be refused.
fn Model.reopen(edit self, incident: Str, now: Moment) -> Bool {
  shelved = @shelved.swap_remove(incident) else return false
  if now - shelved.at >= 24h { return false }
  if shelved.mending is some(mending) { @mendings[incident] = mending }
  for it in shelved.grievances {
    has_another = @open.any(other => other.apartment == it.apartment and other.tapped == it.tapped)
    works =
      @reports.any(((who, tap, at)) => who == it.apartment and tap == it.tapped and at > shelved.at)
    if works or has_another or @tenants[it.apartment] != @complaints.get(it.id) { continue }
    _ = @closed.swap_remove(it.id)
    @open.push(it)
  }

  true
}

fn Model.shows_working(self, part: Int, now: Moment) -> Bool {
  @inspections.any(((seen, at)) => now - at < 30m and @shape.reaches(part, seen))
    or @words.any(((apartment, tapped), (level, at)) => {
      level is :working
        and now - at < 30m
        and @shape.reaches(part, @shape.supply(apartment, tapped))
    })
}

// What has become of the complaint, or of its tenant, makes no difference. One that's reopened
// counts even if it's no longer the latest report.
fn Model.shows_weak(self, part: Int, now: Moment) -> Bool {
  @open.any(
    it => it.is_weak and now - it.reported_at < 30m and @feeds(part, it.apartment, it.tapped)
  )
    or @trouble.any(((apartment, tapped), (level, at)) => {
      level is :weak and now - at < 30m and @feeds(part, apartment, tapped)
    })
}

fn Model.hear(edit self, apartment: Int, tapped: Tapped, level: Level, now: Moment) {
  @words[(apartment, tapped)] = (level, now)
  if level is :working {
    @reports.push((apartment, tapped, now))
  } else {
    @reports.retain(((who, tap, at)) => who != apartment or tap != tapped or now - at >= 30m)
  }
}

fn Model.feeds(self, part: Int, apartment: Int, tapped: Tapped) -> Bool {
  @shape.reaches(part, @shape.supply(apartment, tapped))
}

fn Model.was_inspected(self, part: Int, since: Moment) -> Bool {
  @inspections.any(((seen, at)) => at >= since and @shape.reaches(part, seen))
}

fn Model.has_worked(self, part: Int, since: Moment) -> Bool {
  @was_inspected(part, since)
    or @reports.any(((apartment, tapped, at)) => at >= since and @feeds(part, apartment, tapped))
}

fn Model.is_cleared(self, part: Int, of: Grievance) -> Bool { @has_worked(part, of.at) }

fn Model.is_mostly_weak(self, part: Int, unplaced: [Grievance]) -> Bool {
  weak = unplaced.filter(it => {
    it.is_weak
      and not it.is_inside()
      and @feeds(part, it.apartment, it.tapped)
      and not @was_inspected(part, it.at)
  })

  since = weak.map(it => it.at).min() else return false
  working = @words.count(((apartment, tapped), (level, at)) => {
    level is :working and at >= since and @feeds(part, apartment, tapped)
  })

  count_apartments(weak) >= 2 and weak.size > working
}

fn Model.explained_by(self, part: Int, unplaced: [Grievance], now: Moment) -> List<Grievance> {
  unplaced.filter(it => {
    if it.is_inside() or not @feeds(part, it.apartment, it.tapped) { return false }
    if @was_inspected(part, it.at) { return false }
    if it.is_weak {
      return not @is_cleared(part, it) or @is_mostly_weak(part, unplaced)
    }

    not @is_cleared(part, it) and not @shows_working(part, now)
  })
}

const all_five = [0, 1, 2, 3, 4]

fn count_apartments(grievances: [Grievance]) -> Int {
  Set.of(grievances.map(it => it.apartment)).size
}

// The part that each complaint is put on, if any, by its id.
fn Model.placings(self, now: Moment) -> Map<Text, Int> {
  var placed = Map<Text, Int>()
  loop {
    unplaced = @open.filter(it => not placed.has(it.id) and it.waits_in is none)
    shared = all_five.filter(part => count_apartments(@explained_by(part, unplaced, now)) >= 2)
    best = shared.max_by(part => {
      upstream = all_five.count(source => @shape.reaches(source, part))
      (@explained_by(part, unplaced, now).size, upstream, -part)
    }) else return placed

    for it in @explained_by(best, unplaced, now) { placed[it.id] = best }
  }
}

fn Model.is_shared(self, part: Int) -> Bool {
  all_five.count(apartment => Tapped.all.any(tapped => @feeds(part, apartment, tapped))) > 1
}

fn Model.blame(self, grievance: Grievance, placed: Map<Text, Int>, now: Moment) -> Blame {
  if grievance.waits_in is some(id) { return :recovering("{@mendings[id].part}") }
  if placed.get(grievance.id) is some(part) {
    has_weak_complaint = @open.any(it => it.is_weak and placed.get(it.id) == some(part))
    is_partial = has_weak_complaint or @shows_weak(part, now)
    return if is_partial { :partial("{part}") } else { :outage("{part}") }
  }

  parts = all_five.filter(part => @feeds(part, grievance.apartment, grievance.tapped))
  is_local =
    grievance.is_inside() or parts.all(part => not @is_shared(part) or @is_cleared(part, grievance))
  if is_local { :local } else { :unknown }
}

fn Model.start_mending(edit self, incident: Str, part: Int, now: Moment) {
  @mendings[incident] = Mending { part, began: now, due: now }
  for edit it in @open {
    if it.incident == incident { it.waits_in = incident }
  }
}

// Each `unknown` complaint that wasn't back waits again, if the part could still be behind it.
fn Model.recall(edit self, incident: Str, now: Moment) {
  mending = @mendings[incident]
  for i in 0..@open.size {
    it = @open[i]
    is_recalled = mending.not_back.has(it.id)
      and it.blamed is none
      and @blame(it, Map(), now) is :unknown
      and @feeds(mending.part, it.apartment, it.tapped)
      and not @is_cleared(mending.part, it)
    if is_recalled { @open[i].waits_in = incident }
  }
}

fn Model.has_ended(self, mending: Mending, now: Moment) -> Bool {
  not_back = @open.filter(it => mending.not_back.has(it.id))
  has_worked = @has_worked(mending.part, mending.began)
  if count_apartments(not_back) >= 2 and not has_worked { return true }
  not mending.is_repaired and (now - mending.began >= 2h or not has_worked)
}

// Lets go of the complaints that no longer wait, and of the recoveries that have none left.
fn Model.release(edit self, now: Moment) {
  ended = @mendings.keys().filter(id => @has_ended(@mendings[id], now))
  @mendings.retain((id, _) => not ended.has(id))
  for i in 0..@open.size {
    it = @open[i]
    stays = @mendings.get(it.waits_in else continue) is some(mending)
      and not it.is_inside()
      and @feeds(mending.part, it.apartment, it.tapped)
    if not stays { @open[i].waits_in = none }
  }

  waited_in = @open.filter_map(it => it.waits_in)
  @mendings.retain((id, _) => waited_in.has(id))
}

fn Model.progress(self, incident: Str) -> Progress? {
  mending = try @mendings.get(incident)
  not_back = all_five.filter(
    apartment => @open.any(it => it.apartment == apartment and mending.not_back.has(it.id))
  )
  Progress {
    due_at: mending.due,
    back: all_five.filter(apartment => mending.back.has(apartment)).map(it => "{it}"),
    not_back: not_back.map(it => "{it}"),
  }
}

// Of the recoveries that aren't due, and whose part feeds the tap. An older id sorts first.
fn Model.last_due(self, apartment: Int, tapped: Tapped, now: Moment) -> Text? {
  ids = @mendings.keys()
    .filter(id => now < @mendings[id].due and @feeds(@mendings[id].part, apartment, tapped))
  ids.sorted_by(id => (now - @mendings[id].due, id[..])).first()
}

fn Model.hear_back(edit self, apartment: Int, tapped: Tapped, now: Moment) {
  own = @open.first_where(it => it.apartment == apartment and it.tapped == tapped) else return
  if own.blamed is some(part) { @start_mending(own.incident, part, now) }
  edit mending = @mendings.get(own.incident) else return
  mending.due = min(mending.due, now)
  mending.back.add(apartment)
}

fn Model.hear_not_back(edit self, apartment: Int, tapped: Tapped, now: Moment) {
  working_parts = all_five.filter(part => @shows_working(part, now))
  edit own = @open.first_where(it => it.apartment == apartment and it.tapped == tapped) else return
  edit mending = @mendings[own.waits_in else return]
  if now < mending.due { return }
  mending.not_back.add(own.id)
  @noes[own.id] = (apartment, tapped)
  own.waits_in = none
  if not working_parts.has(mending.part) { own.at = now }
}

fn Mending.guidance(self, now: Moment) -> Guidance {
  Guidance {
    verdict: :recovering,
    next_check: if now < @due { none } else { some(:is_it_back) },
    back_at: if now < @due { some(@due) } else { none },
  }
}

// Counts a report or an answer that's about to be sent. Returns false if it should be refused.
fn Model.may_send(edit self, apartment: Int, now: Moment) -> Bool {
  tenant = @tenant(apartment)
  edit count = @sent.get_or_insert((tenant, now.seconds() / 86_400), 0)
  count += 1
  count <= 200
}

// `id` is the complaint that the report is about, if there is one.
fn Model.note_report(
  edit self,
  apartment: Int,
  tapped: Tapped,
  level: Level,
  id: Text?,
  now: Moment,
) {
  @hear(apartment, tapped, level, now)
  if level is :working {
    @hear_back(apartment, tapped, now)
    return @close(:working_again, it => it.apartment == apartment and it.tapped == tapped)
  }

  complaint = id else panic("trouble is kept as a complaint")
  @hear_not_back(apartment, tapped, now)
  waits_in = @last_due(apartment, tapped, now)
  @open.retain(it => it.apartment != apartment or it.tapped != tapped)
  @trouble[(apartment, tapped)] = (level, now)
  @complaints[complaint] = @tenant(apartment)
  @open.push(Grievance {
    apartment,
    tapped,
    id: complaint,
    is_weak: level is :weak,
    reported_at: now,
    at: now,
    waits_in,
  })
}

fn Model.note_other_outlet(edit self, apartment: Int, tapped: Tapped, works: Bool, now: Moment) {
  @hear(apartment, tapped, if works { :working } else { :out }, now)
  for edit it in @open {
    if it.apartment == apartment and it.tapped == tapped { it.other_outlet_works = works }
  }
}

// A valve says nothing of whether the service reaches the apartment, so this isn't a report.
fn Model.note_shutoff(edit self, apartment: Int, tapped: Tapped, is_shut_off: Bool) {
  for edit it in @open {
    if it.apartment == apartment and it.tapped == tapped { it.is_shut_off = is_shut_off }
  }
}

fn Model.note_if_back(edit self, apartment: Int, tapped: Tapped, is_back: Bool, now: Moment) {
  if is_back {
    @note_report(apartment, tapped, :working, none, now)
  } else {
    @hear_not_back(apartment, tapped, now)
  }
}

fn Model.move_in(edit self, apartment: Int, tenant: Str) { @tenants[apartment] = Text(tenant) }

fn Model.remove_tenant(edit self, apartment: Int) {
  @tenants[apartment] = none
  @close(:moved_out, it => it.apartment == apartment)
}

fn Model.replan(edit self, shape: Shape) { @shape = shape }

fn Model.inspect(edit self, part: Int, is_working: Bool, now: Moment) {
  if is_working { return @inspections.push((part, now)) }
  @inspections.retain(((seen, at)) => seen != part or now - at >= 30m)
  @mendings.retain((_, mending) => mending.part != part)
  for id in @shelved.keys() {
    if @shelved[id].mending?.part == some(part) { @shelved[id].mending = none }
  }
}

fn Model.repair(edit self, incident: Str, part: Int, takes: Duration, now: Moment) {
  if not @mendings.has(incident) { @start_mending(incident, part, now) }
  @recall(incident, now)
  @mendings[incident].due = now + takes
  @mendings[incident].not_back = Set()
  @mendings[incident].is_repaired = true
  shape = @shape
  @noes.retain((_, (apartment, tapped)) => not shape.reaches(part, shape.supply(apartment, tapped)))
}

// Call this after each step. The model doesn't choose incidents' ids, so it has to be told them.
fn Model.settle(edit self, now: Moment, incident_of: fn(Str) -> Text) {
  @release(now)
  placed = @placings(now)
  for edit it in @open {
    it.incident = incident_of(it.id)
    it.blamed = placed.get(it.id)
  }
}

// The real state and the model, which are given the same steps.
type Run {
  world: World,
  model: Model,
  alone: Map<Text, Text> = Map(),  // The complaint that each incident has had while it had no part.
}

// After each step, the real state has to agree with the model.
fn check_history(shape: Shape, steps: [Step]) {
  var run = Run { world: World(shape), model: Model { shape } }
  for step in steps {
    run.take_step(step)
    run.settle()
    run.check_rounds()
    run.check_open_complaints()
    run.check_none_lost()
  }
}

fn Run.take_step(edit self, step: Step) {
  match step {
    :report(apartment, tapped, level) => _ = @report(apartment, tapped, level)
    :other_outlet_works(apartment, tapped) => if @report(apartment, tapped, :out) {
      @answer_other_outlet(apartment, tapped, :yes)
    }
    :answer_other_outlet(apartment, tapped, reply) => @answer_other_outlet(apartment, tapped, reply)
    :finds_shutoff(apartment, tapped, level) => {
      _ = @report(apartment, tapped, level)
      @answer_shutoff(apartment, tapped, :yes)
    }
    :answer_shutoff(apartment, tapped, reply) => @answer_shutoff(apartment, tapped, reply)
    :answer_about(apartment, tapped, level) => @answer_about(apartment, tapped, level)
    :say_if_back(apartment, tapped, is_back) => @say_if_back(apartment, tapped, is_back)
    :inspect(part) => @inspect(part, is_working: true)
    :withdraw_inspection(part) => @inspect(part, is_working: false)
    :remove_tenant(apartment) => @remove_tenant(apartment)
    :resolve(place) => @resolve(place)
    :resolve_recovery(place) => @resolve_recovery(place)
    :reopen(back) => @reopen(back)
    :repair(place, tens) => @repair(place, 10 * tens)
    :replan(shape) => @replan(shape)
    :wait_ten_minutes => @world.now += 10m
    :wait_half_an_hour => @world.now += 30m
    :wait_ninety_minutes => @world.now += 90m
    :wait_half_a_day => @world.now += 12h
  }
}

fn Run.settle(edit self) {
  @world.review_if_due()
  @model.settle(@world.now, id => @world.complaint(id).incident)
}

// Returns false if the report is refused.
fn Run.report(edit self, apartment: Int, tapped: Tapped, level: Level) -> Bool {
  if @model.tenants[apartment] is none {
    newcomer = "tenant {apartment} from {@world.now}"
    @world.move_in(apartment, newcomer)
    @model.move_in(apartment, newcomer)
  }

  if not @model.may_send(apartment, @world.next_moment()) {
    expect @world.report(apartment, tapped, level) fails error.Error { status: 429, .. }
    return false
  }

  id = @world.report(apartment, tapped, level)
  expect level is :working or id is not none
  @model.note_report(apartment, tapped, level, id, @world.now)
  @model.release(@world.now)  // A step may go on to make another change.
  true
}

// Answers a check on the apartment's complaint about this tap. Returns false if there's no such
// complaint, or the answer is refused.
fn Run.answer(edit self, apartment: Int, tapped: Tapped, check: Check, answer: Answer) -> Bool {
  id = @model.open.first_where(it => it.apartment == apartment and it.tapped == tapped)?.id
    else return false
  if not @model.may_send(apartment, @world.next_moment()) {
    expect @world.answer(apartment, id, check, answer) fails error.Error { status: 429, .. }
    return false
  }

  @world.answer(apartment, id, check, answer)
  true
}

fn Run.answer_other_outlet(edit self, apartment: Int, tapped: Tapped, reply: Reply) {
  if not @answer(apartment, tapped, :other_outlet, reply.answer()) { return }
  @model.note_other_outlet(apartment, tapped, reply is :yes, @world.now)
}

fn Run.answer_shutoff(edit self, apartment: Int, tapped: Tapped, reply: Reply) {
  if not @answer(apartment, tapped, :shutoff, reply.answer()) { return }
  @model.note_shutoff(apartment, tapped, reply is :yes)
}

fn Run.answer_about(edit self, apartment: Int, tapped: Tapped, level: Level) {
  check: Check = if tapped is :hot { :try_hot_water } else { :try_cold_water }
  answer: Answer = match level {
    :working => :yes
    :weak => :barely
    :out => :no
  }

  if not @answer(apartment, tapped.other(), check, answer) { return }
  @model.note_report(apartment, tapped, level, @world.open_complaint(apartment, tapped), @world.now)
}

fn Run.say_if_back(edit self, apartment: Int, tapped: Tapped, is_back: Bool) {
  if not @answer(apartment, tapped, :is_it_back, if is_back { :yes } else { :no }) { return }
  @model.note_if_back(apartment, tapped, is_back, @world.now)
}

fn Run.inspect(edit self, part: Int, is_working: Bool) {
  @world.inspect("{part}", is_working)
  @model.inspect(part, is_working, @world.now)
}

fn Run.remove_tenant(edit self, apartment: Int) {
  @world.remove_tenant(@model.tenants[apartment] else return)
  @model.remove_tenant(apartment)
}

fn Run.resolve(edit self, place: Int) {
  chosen = pick(@world.rounds(), place) else return
  @world.resolve(chosen.id, chosen.incident.blame.shown_part())
  @model.resolve(chosen.id, is_as_recovering: false, now: @world.now)
}

fn Run.resolve_recovery(edit self, place: Int) {
  id = pick(@model.mendings.keys(), place) else return
  @world.resolve(id, "{@model.mendings[id].part}", :recovering)
  @model.resolve(id, is_as_recovering: true, now: @world.now)
}

fn Run.reopen(edit self, back: Int) {
  id = pick(@model.resolves.reversed(), back) else return
  if @model.reopen(id, @world.next_moment()) {
    @world.reopen(id)
  } else {
    expect @world.reopen(id) fails error.Error { status: 409, .. }
  }
}

fn Run.repair(edit self, place: Int, minutes: Minutes) {
  with_parts = @world.rounds().filter(it => it.incident.blame.shown_part() is not none)
  chosen = pick(with_parts, place) else return
  part = chosen.incident.blame.shown_part() else panic("it has one")
  @world.repair(chosen.id, part, minutes)
  @model.repair(chosen.id, number_of(part), 1m * minutes, @world.now)
}

fn Run.replan(edit self, shape: Shape) {
  @world.replan(shape)
  @model.replan(shape)
}

// A place that's past the end starts again from the first.
fn pick<T: Copy>(items: [T], place: Int) -> T? {
  if items.is_empty() { none } else { some(items[place % items.size]) }
}

fn Run.check_rounds(self) {
  rounds = @world.rounds()
  blamed = rounds.filter_map(finding => finding.incident.blame.part())
  expect Set.of(blamed).size == blamed.size
  for finding in rounds {
    expect finding.apartments.size >= if finding.incident.blame.part() is none { 1 } else { 2 }
    expect finding.progress == @model.progress(finding.id)
    if finding.incident.blame is :outage(part) {
      expect not @model.shows_working(number_of(part), @world.now)
    }
  }
}

fn Run.check_open_complaints(edit self) {
  placed = @model.placings(@world.now)
  for grievance in @model.open {
    complaint = @world.complaint(grievance.id)
    expect complaint.status is :open
    blame = @world.state.finding(sam(), complaint.incident).incident.blame
    expect blame == @model.blame(grievance, placed, @world.now)

    if grievance.waits_in is some(id) {
      expect complaint.incident == id
      expect @world.guidance(grievance.apartment, grievance.id)
        == @model.mendings[id].guidance(@world.now)
    }

    // With no part, the id is all that says what he mended, however long ago he read it.
    if blame.shown_part() is none {
      expect @alone.get_or_insert(complaint.incident, grievance.id) == grievance.id
    }
  }
}

fn Run.check_none_lost(self) {
  for id, closing in @model.closed {
    expect (@world.complaint(id).status, @world.complaint(id).incident) == closing
  }

  // Each tenant is shown all of their own complaints, and none of the last tenant's.
  for apartment, tenant in @model.tenants {
    user_id = tenant else continue
    own = @model.complaints.keys().filter(id => @model.complaints.get(id) == some(user_id))
    expect @world.listed_for(apartment).sorted() == own.sorted()
  }

  // Reading every incident, open or not, finds each complaint once.
  incidents = @world.incidents()
  var found = List<Text>()
  for (id, incident) in incidents {
    for (complaint_id, complaint) in @world.complaints_in(id) {
      expect complaint.status is not :open or incident.ended_at is none
      found.push(complaint_id)
    }
  }

  expect found.sorted() == @model.complaints.keys().sorted()

  // What's kept for good grows with the complaints, and not with the merges and splits. Beside its
  // own, a complaint may have given an incident to each of the five parts, and a resolution may
  // have closed one.
  expect incidents.size <= 7 * @model.complaints.size
}

// A building whose parts are mostly linked, so that several could explain the same complaint.
fn linked_shape(edit rng: random.Rng) -> Shape {
  var shape = Shape { links: [], hot: [0; 5], cold: [0; 5] }
  for part in 1..5 {
    for _ in 0..1 + rng.below(2) {
      shape.links.push((Number(rng.below(part + 1)), Number(part)))
    }
  }

  for apartment in 0..5 {
    shape.hot[apartment] = Number(2 + rng.below(3))
    shape.cold[apartment] = Number(rng.below(5))
  }

  shape
}

// The first few apartments report that they have no hot water.
fn all_out(apartments: Int = 5) -> List<Step> {
  List.filled_by(apartments, i => Step.report(Number(i), :hot, :out))
}

// The values that a drawn step is made of.
data Drawn {
  number: Number,
  often_zero: Number,
  tapped: Tapped,  // It's usually hot.
  either_tap: Tapped,
  level: Level,
  yes_or_no: Reply,
  is_back: Bool,  // It's usually false.
  shape: Shape,
}

// For each step, `choices` lists those that it might be, each with its weight.
fn draw_steps(
  edit rng: random.Rng,
  count: Int,
  choices: fn(Drawn) -> List<(Int, Step)>,
) -> List<Step> {
  var steps = List<Step>()
  for _ in 0..count {
    drawn = Drawn {
      number: Number(rng.below(5)),
      often_zero: Number(rng.below(2) * rng.below(5)),
      tapped: Tapped.all[rng.below(4) / 3],
      either_tap: Tapped.all[rng.below(2)],
      level: Level.all[rng.below(3)],
      yes_or_no: Reply.all[rng.below(2)],
      is_back: rng.below(4) == 0,
      shape: linked_shape(edit rng),
    }

    hat = choices(drawn).flat_map(((weight, step)) => List.filled(weight, step))
    steps.push(hat[rng.below(hat.size)])
  }

  steps
}

test "through any history, no cleared part is blamed and no complaint is lost" (
  shape: Shape,
  steps: List<Step>,
) {
  set_time_limit(120s)
  check_history(shape, steps)
}

// Few histories have enough open complaints, old and new, for parts to compete for them.
test "when faults overlap, each complaint goes to the part that the model picks" (seed: u64) {
  set_time_limit(120s)
  var rng = random.new(seed)
  weak_in_ten = rng.below(11)
  steps = draw_steps(edit rng, 24, it => [
    (10, :inspect(it.number)),
    (10, :wait_half_an_hour),
    (30, :report(it.number, it.either_tap, :working)),
    (7 * weak_in_ten, :report(it.number, it.either_tap, :weak)),
    (7 * (10 - weak_in_ten), :report(it.number, it.either_tap, :out)),
  ])

  check_history(linked_shape(edit rng), steps)
}

// Few histories have a recovery for long, or several at once.
test "when parts are mended, each complaint waits for as long as the model says" (seed: u64) {
  set_time_limit(120s)
  var rng = random.new(seed)
  steps = draw_steps(edit rng, 24, it => [
    (8, :report(it.number, it.tapped, it.level)),
    (8, :say_if_back(it.number, it.tapped, it.is_back)),
    (6, :repair(it.number, it.often_zero)),
    (2, :answer_shutoff(it.number, it.tapped, it.yes_or_no)),
    (2, :answer_about(it.number, it.tapped, it.level)),
    (2, :inspect(it.number)),
    (2, :withdraw_inspection(it.number)),
    (2, :wait_half_an_hour),
    (2, :wait_ninety_minutes),
    (1, :resolve(it.number)),
    (1, :resolve_recovery(it.number)),
    (1, :replan(it.shape)),
    (1, :remove_tenant(it.number)),
  ])

  check_history(linked_shape(edit rng), all_out() + steps)
}

// Few histories undo a resolve, after something has happened to its tenants or its part.
test "when resolves are undone, just the complaints that the model says open again" (seed: u64) {
  set_time_limit(120s)
  var rng = random.new(seed)
  steps = draw_steps(edit rng, 24, it => [
    (30, :reopen(it.often_zero)),
    (18, :resolve(it.number)),
    (18, :report(it.number, it.tapped, it.level)),
    (12, :resolve_recovery(it.number)),
    (12, :repair(it.number, it.often_zero)),
    (12, :say_if_back(it.number, it.tapped, it.is_back)),
    (6, :answer_shutoff(it.number, it.tapped, it.yes_or_no)),
    (6, :wait_half_a_day),
    (4, :withdraw_inspection(it.number)),
    (3, :replan(it.shape)),
    (3, :remove_tenant(it.number)),
    (3, :wait_half_an_hour),
    (3, :wait_ninety_minutes),
    (2, :inspect(it.number)),
  ])

  check_history(linked_shape(edit rng), all_out() + steps)
}

test "whatever happens while a recovery is closed, it goes on by the usual rules" (
  shape: Shape,
  before: Step,
  between: [Step; 2],
  after: Step,
) {
  set_time_limit(120s)
  opening = all_out()
    + [each(Step.repair(0, 2), Step.report(0, :hot, :working)), before, :resolve_recovery(0)]
  check_history(shape, opening + [between[0], between[1], :reopen(0), after])
}

test "a resolve can be undone until the last moment of its 24 hours" {
  var world = World(Shape { links: [], hot: [0; 5], cold: [0; 5] })
  _ = world.report(0, :hot, :out)
  id = world.rounds()[0].id
  world.resolve(id, none)
  world.now += 24h - 1ms  // A change comes a moment later.
  expect world.reopen(id) fails error.Error { status: 409, .. }
  world.now -= 1ms
  world.reopen(id)
}

test "a resolve that an older release didn't record can be undone after the upgrade" {
  var world = World(Shape { links: [], hot: [0; 5], cold: [1; 5] })
  for apartment in 0..3 { _ = world.report(apartment, :hot, :out) }
  _ = world.report(0, :hot, :working)
  before = world.rounds()
  id = before[0].id
  world.resolve(id, "0", :recovering)
  recorded = world.state.resolutions.all().to_list()
  world.state.resolutions.clear()
  world.state.call_off_recovery(("b", id))

  // Neither a merged incident nor one that its tenant closed was resolved.
  for level in [Level.out, Level.working] { _ = world.report(3, :cold, level) }
  world.change("", (state, tx) => {
    for (incident, at) in state.recently_closed(tx.now) { state.record_old_resolve(incident, at) }
    state.has_old_resolves = true
  })

  expect world.state.resolutions.all().to_list() == recorded
  world.reopen(id)
  expect world.rounds() == before
}

test "resolving and reopening over and over leaves no more incidents each time" (
  shape: Shape,
  place: Number,
  between: Flip,
) {
  set_time_limit(120s)
  (step, undo) = between.steps(shape)
  var steps = all_out()
  for _ in 0..12 {
    steps.extend([Step.resolve(place), step, Step.reopen(0), undo])
  }

  check_history(shape, steps)
}

// Few histories have one incident recover twice.
test "when a recovery ends and another begins, a no still counts until the next repair" (
  shape: Shape,
  between: Step,
  last: Step,
) {
  set_time_limit(120s)
  opening = all_out() + [:repair(0, 0), :say_if_back(0, :hot, false), :say_if_back(1, :hot, false)]
  check_history(shape, opening + [between, :report(2, :hot, :working), last, :resolve_recovery(0)])
}

// Few histories move a complaint with a no to another incident, which then recovers.
test "wherever a complaint goes, its no lasts until a repair of a part that feeds it" (seed: u64) {
  set_time_limit(120s)
  var rng = random.new(seed), steps = all_out(apartments: 3) + [:repair(0, 0)]
  for _ in 0..4 {
    steps += draw_steps(edit rng, 6, it => [
      (4, :say_if_back(it.number, it.tapped, false)),
      (4, :report(it.number, it.tapped, :out)),
      (1, :repair(it.number, 0)),
      (1, :wait_half_an_hour),
    ])

    neighbor = Number(rng.below(5))
    steps.push(:report(neighbor, :hot, :working))
    steps.push(:resolve_recovery(Number(rng.below(5))))
    steps.push(:report(neighbor, :hot, :out))
  }

  check_history(linked_shape(edit rng), steps)
}

// A history never has two changes at one moment.
test "of two recoveries that are due together, a new complaint waits in the older incident" {
  var world = World(Shape { links: [(0, 1)], hot: [1, 1, 1, 0, 0], cold: [0; 5] })
  var incidents = List<Text>()
  for (part, apartments) in each([("0", [3, 4]), ("1", [0, 1])], [("1", [0, 1]), ("0", [3, 4])]) {
    for apartment in apartments { _ = world.report(apartment, :hot, :out) }
    id = world.rounds()[0].id
    world.repair(id, part)
    incidents.push(id)
  }

  now = world.now
  for (id, incident) in world.rounds().map(it => (it.id, it.incident)).reversed() {
    world.now = now
    part = incident.blame.shown_part() else panic("it's recovering")
    world.repair(id, part, minutes: 60)
  }

  complaint = world.report(2, :hot, :out) else panic("trouble is kept as a complaint")
  expect incidents[0] != incidents[1] and world.complaint(complaint).incident == incidents[0]
}

// What one neighbor may go on to say about her hot water.
type Afterthought =
  | report(Level)
  | other_outlet(Reply)
  | shutoff(Reply)
  | check(Level)
  | move_out
  | wait_ten_minutes

// Few histories are about one tap for long enough that its reports stand, or are taken back.
test "whatever a neighbor goes on to say, just her reports that stood keep a part cleared" (
  shape: Shape,
  my_level: Level,
  afterthoughts: List<Afterthought>,
) {
  set_time_limit(120s)
  opening: List<Step> = [
    :report(1, :cold, :weak),  // So that she can be asked about her hot water.
    :report(0, :hot, my_level),
    :report(2, :hot, :out),
    :report(1, :hot, :working),
    :wait_ten_minutes,
    :wait_ten_minutes,
  ]

  later: List<Step> = afterthoughts.map(afterthought => match afterthought {
    :report(level) => Step.report(1, :hot, level)
    :other_outlet(reply) => Step.answer_other_outlet(1, :hot, reply)
    :shutoff(reply) => Step.answer_shutoff(1, :hot, reply)
    :check(level) => Step.answer_about(1, :hot, level)
    :move_out => Step.remove_tenant(1)
    :wait_ten_minutes => Step.wait_ten_minutes
  })

  check_history(shape, opening + later)
}

// What the superintendent may go on to do.
type Visit =
  | inspect(Number)
  | withdraw(Number)
  | remove(Number)
  | wait_ten_minutes
  | wait_half_an_hour

// Few histories withdraw an inspection, or remove a tenant, while the blame hangs on it.
test "the blame follows inspections that are withdrawn, and tenants who are removed" (
  shape: Shape,
  levels: [Level; 5],
  visits: List<Visit>,
) {
  set_time_limit(120s)
  opening = List.filled_by(5, i => Step.report(Number(i), :hot, levels[i]))
  later: List<Step> = visits.map(visit => match visit {
    :inspect(part) => Step.inspect(part)
    :withdraw(part) => Step.withdraw_inspection(part)
    :remove(apartment) => Step.remove_tenant(apartment)
    :wait_ten_minutes => Step.wait_ten_minutes
    :wait_half_an_hour => Step.wait_half_an_hour
  })

  check_history(shape, opening + later)
}

// What may follow a finding that one part works.
type Sequel = inspect | withdraw | report(Number, Level) | wait_ten_minutes | wait_half_an_hour

// Few histories are about one part for long enough that some of its findings stand, and some don't.
test "whatever he goes on to record, just his findings that stood keep a part cleared" (
  shape: Shape,
  levels: [Level; 3],
  sequels: List<Sequel>,
) {
  set_time_limit(120s)
  riser = shape.hot[0]
  opening = List.filled_by(3, i => Step.report(Number(i), :hot, levels[i]))
    + [:inspect(riser), :wait_ten_minutes, :wait_ten_minutes]
  later: List<Step> = sequels.map(sequel => match sequel {
    :inspect => Step.inspect(riser)
    :withdraw => Step.withdraw_inspection(riser)
    :report(apartment, level) => Step.report(apartment, :hot, level)
    :wait_ten_minutes => Step.wait_ten_minutes
    :wait_half_an_hour => Step.wait_half_an_hour
  })

  check_history(shape, opening + later)
}

// Few histories close a weak complaint while it's all that makes a fault partial.
test "however a weak complaint ends, a fault is partial for just as long as it's fresh" (
  shape: Shape,
  next: Step,
) {
  set_time_limit(120s)
  opening: List<Step> = [
    :finds_shutoff(0, :hot, :weak),
    :report(1, :hot, :out),
    :report(2, :hot, :out),
  ]
  closing = each(Step.resolve(1), Step.remove_tenant(0), Step.report(0, :hot, :working))
  check_history(shape, opening + [closing, next] + List.filled(3, Step.wait_ten_minutes))
}

// What anyone can do over and over, without a new complaint.
type Flip = inspect(Number) | replan(Shape) | other_outlet(Number)

// The step, and the one that undoes it.
fn Flip.steps(self, shape: Shape) -> (Step, Step) {
  match self {
    :inspect(part) => (:inspect(part), :withdraw_inspection(part))
    :replan(other) => (:replan(other), :replan(shape))
    :other_outlet(apartment) =>
      (:answer_other_outlet(apartment, :hot, :yes), :answer_other_outlet(apartment, :hot, :no))
  }
}

// Few histories merge and split often enough to show what that leaves behind.
test "evidence that comes and goes leaves no more incidents each time" (
  shape: Shape,
  first: Flip,
  second: Flip,
) {
  set_time_limit(120s)
  var there = List<Step>(), back = List<Step>()
  for flip in [first, second] {
    (step, undo) = flip.steps(shape)
    there.push(step)
    back.push(undo)
  }

  var steps = all_out()
  for _ in 0..12 { steps.extend(there + back) }
  check_history(shape, steps)
}

test "a history can use up a tenant's reports for the day" {
  shape = Shape { links: [], hot: [0; 5], cold: [0; 5] }
  check_history(
    shape,
    [Step.report(0, :cold, :weak)] + List.filled(101, Step.other_outlet_works(0, :hot)),
  )
}

fn shuffled_taps(edit rng: random.Rng) -> List<(Int, Tapped)> {
  var taps = List<(Int, Tapped)>()
  for apartment in 0..5 {
    taps.extend([(apartment, Tapped.hot), (apartment, Tapped.cold)])
  }

  rng.shuffle(edit taps)
  taps
}

// Everyone reports truly on each tap. Returns the apartments that are affected.
fn World.break_part(edit self, shape: Shape, failed: Int, edit rng: random.Rng) -> Set<Text> {
  var affected = Set<Text>()
  for (apartment, tapped) in shuffled_taps(edit rng) {
    is_out = shape.reaches(failed, shape.supply(apartment, tapped))
    _ = @report(apartment, tapped, if is_out { :out } else { :working })
    if is_out { affected.add("{apartment}") }
  }

  affected
}

fn World.expect_found(self, failed: Int, affected: Set<Text>) {
  rounds = @rounds()
  if affected.size < 2 {
    expect rounds.all(finding => finding.incident.blame.part() is none)
    return
  }

  // No report can tell apart two parts that feed the very same taps, so the other is listed too.
  expect rounds.size == 1 and rounds[0].apartments == affected.keys().sorted()
  expect rounds[0].incident.blame is :outage(_)
  expect rounds[0].incident.blame == :outage("{failed}")
    or @state.other_suspects(sam(), rounds[0], @now).has("{failed}")
}

// A diagnosis that never blamed anything would pass the tests above.
test "when one part fails and everyone reports truly, it's found" (
  shape: Shape,
  failed: Number,
  seed: u64,
) {
  var world = World(shape), rng = random.new(seed)
  affected = world.break_part(shape, failed, edit rng)
  world.expect_found(failed, affected)
}

test "when a mended part fails again and everyone answers truly, it's found each time" (
  shape: Shape,
  failed: Number,
  seed: u64,
) {
  set_time_limit(120s)
  var world = World(shape), rng = random.new(seed)
  affected = world.break_part(shape, failed, edit rng)
  if affected.size < 2 { return }
  for _ in 0..2 {
    outage = world.rounds()[0]
    part = outage.incident.blame.part() else panic("it was found")
    world.repair(outage.id, part)
    taps = shuffled_taps(edit rng)
      .filter(((apartment, tapped)) => shape.reaches(failed, shape.supply(apartment, tapped)))
    for (apartment, tapped) in taps {
      if rng.below(3) == 0 { _ = world.report(apartment, tapped, :working) }
    }

    if rng.below(3) == 0 { world.inspect(part, is_working: true) }

    world.now += 30m
    for (apartment, tapped) in taps {
      match world.open_complaint(apartment, tapped) {
        some(id) => world.answer(apartment, id, :is_it_back, :no)
        none => _ = world.report(apartment, tapped, :out)
      }
    }

    world.expect_found(failed, affected)
  }
}

test "however many repairs it takes, each tenant is asked after the last, and no fault is left" (
  shape: Shape,
  failed: Number,
  seed: u64,
) {
  set_time_limit(120s)
  var world = World(shape), rng = random.new(seed)
  if world.break_part(shape, failed, edit rng).size < 2 { return }
  outage = world.rounds()[0]
  part = outage.incident.blame.part() else panic("it was found")
  complaints = world.complaints_in(outage.id).map(((id, it)) => (number_of(it.apartment), id))

  world.repair(outage.id, part)
  for _ in 0..1 + rng.below(3) {
    world.now += 20m * rng.below(3)
    (apartment, id) = complaints[rng.below(complaints.size)]
    world.answer(apartment, id, :is_it_back, :no)
    world.repair(outage.id, part)
  }

  for (apartment, id) in complaints {
    expect world.guidance(apartment, id)?.next_check is some(:is_it_back)
    world.answer(apartment, id, :is_it_back, :yes)
  }

  expect world.rounds().is_empty()
}

// Few histories have a weak complaint that leaves a recovery, beside an outage that it can't join.
test "a no about weak service isn't a fresh report of it" {
  var world = World(Shape { links: [(0, 2), (1, 2)], hot: [2, 2, 1, 1, 1], cold: [0; 5] })
  for apartment in 0..2 { _ = world.report(apartment, :hot, :weak) }
  id = world.rounds()[0].id
  world.repair(id, "2")
  world.now += 1h
  for apartment in 2..5 { _ = world.report(apartment, :hot, :out) }
  for apartment in 3..5 { _ = world.report(apartment, :cold, :out) }
  world.answer(0, world.listed_for(0)[0], :is_it_back, :no)
  expect world.rounds().map(it => it.incident.blame)
    == [:outage("0"), :partial("1"), :recovering("2")]
}
