// Gives a history to both the real state and the model, and compares them. The rules belong in
// model.tests, and not here.
import error
import ../../logic/checks { Answer, Check }
import ../../logic/recovery { Minutes }
import ../state { Level, sam, World }
import ./model { Model }
import ./shape { number_of, Shape, Tapped }
import ./steps { Reply, Step }

// The real state and the model, which are given the same steps.
type Run {
  world: World,
  model: Model,
  alone: Map<Text, Text> = Map(),  // The complaint that each incident has had while it had no part.
}

// After each step, the real state has to agree with the model.
pub fn check_history(shape: Shape, steps: [Step]) {
  var run = Run { world: World(shape), model: Model(shape) }
  for step in steps {
    run.take_step(step)
    run.settle()
    run.check_rounds()
    run.check_open_complaints()
    run.check_none_lost()
  }
}

fn Run.take_step(edit self, step: Step) {
  match step {
    :report(apartment, tapped, level) => _ = @report(apartment, tapped, level)
    :other_outlet_works(apartment, tapped) => if @report(apartment, tapped, :out) {
      @answer_other_outlet(apartment, tapped, :yes)
    }
    :answer_other_outlet(apartment, tapped, reply) => @answer_other_outlet(apartment, tapped, reply)
    :finds_shutoff(apartment, tapped, level) => {
      _ = @report(apartment, tapped, level)
      @answer_shutoff(apartment, tapped, :yes)
    }
    :answer_shutoff(apartment, tapped, reply) => @answer_shutoff(apartment, tapped, reply)
    :answer_about(apartment, tapped, level) => @answer_about(apartment, tapped, level)
    :say_if_back(apartment, tapped, is_back) => @say_if_back(apartment, tapped, is_back)
    :inspect(part) => @inspect(part, is_working: true)
    :withdraw_inspection(part) => @inspect(part, is_working: false)
    :remove_tenant(apartment) => @remove_tenant(apartment)
    :resolve(place) => @resolve(place)
    :resolve_recovery(place) => @resolve_recovery(place)
    :reopen(back) => @reopen(back)
    :repair(place, tens) => @repair(place, 10 * tens)
    :replan(shape) => @replan(shape)
    :wait_ten_minutes => @world.now += 10m
    :wait_half_an_hour => @world.now += 30m
    :wait_ninety_minutes => @world.now += 90m
    :wait_half_a_day => @world.now += 12h
  }
}

fn Run.settle(edit self) {
  @world.review_if_due()
  @model.settle(@world.now, id => @world.complaint(id).incident)
}

// Returns false if the report is refused.
fn Run.report(edit self, apartment: Int, tapped: Tapped, level: Level) -> Bool {
  if @model.tenants[apartment] is none {
    newcomer = "tenant {apartment} from {@world.now}"
    @world.move_in(apartment, newcomer)
    @model.move_in(apartment, newcomer)
  }

  if not @model.may_send(apartment, @world.next_moment()) {
    expect @world.report(apartment, tapped, level) fails error.Error { status: 429, .. }
    return false
  }

  id = @world.report(apartment, tapped, level)
  expect level is :working or id is not none
  @model.note_report(apartment, tapped, level, id, @world.now)
  @model.release(@world.now)  // A step may go on to make another change.
  true
}

// Answers a check on the apartment's complaint about this tap. Returns false if there's no such
// complaint, or the answer is refused.
fn Run.answer(edit self, apartment: Int, tapped: Tapped, check: Check, answer: Answer) -> Bool {
  id = @model.open.first_where(it => it.apartment == apartment and it.tapped == tapped)?.id
    else return false
  if not @model.may_send(apartment, @world.next_moment()) {
    expect @world.answer(apartment, id, check, answer) fails error.Error { status: 429, .. }
    return false
  }

  @world.answer(apartment, id, check, answer)
  true
}

fn Run.answer_other_outlet(edit self, apartment: Int, tapped: Tapped, reply: Reply) {
  if not @answer(apartment, tapped, :other_outlet, reply.answer()) { return }
  @model.note_other_outlet(apartment, tapped, reply is :yes, @world.now)
}

fn Run.answer_shutoff(edit self, apartment: Int, tapped: Tapped, reply: Reply) {
  if not @answer(apartment, tapped, :shutoff, reply.answer()) { return }
  @model.note_shutoff(apartment, tapped, reply is :yes)
}

fn Run.answer_about(edit self, apartment: Int, tapped: Tapped, level: Level) {
  check: Check = if tapped is :hot { :try_hot_water } else { :try_cold_water }
  answer: Answer = match level {
    :working => :yes
    :weak => :barely
    :out => :no
  }

  if not @answer(apartment, tapped.other(), check, answer) { return }
  @model.note_report(apartment, tapped, level, @world.open_complaint(apartment, tapped), @world.now)
}

fn Run.say_if_back(edit self, apartment: Int, tapped: Tapped, is_back: Bool) {
  if not @answer(apartment, tapped, :is_it_back, if is_back { :yes } else { :no }) { return }
  @model.note_if_back(apartment, tapped, is_back, @world.now)
}

fn Run.inspect(edit self, part: Int, is_working: Bool) {
  @world.inspect("{part}", is_working)
  @model.inspect(part, is_working, @world.now)
}

fn Run.remove_tenant(edit self, apartment: Int) {
  @world.remove_tenant(@model.tenants[apartment] else return)
  @model.remove_tenant(apartment)
}

fn Run.resolve(edit self, place: Int) {
  chosen = pick(@world.rounds(), place) else return
  @world.resolve(chosen.id, chosen.incident.blame.shown_part())
  @model.resolve(chosen.id, is_as_recovering: false, now: @world.now)
}

fn Run.resolve_recovery(edit self, place: Int) {
  id = pick(@model.mendings.keys(), place) else return
  @world.resolve(id, "{@model.mendings[id].part}", :recovering)
  @model.resolve(id, is_as_recovering: true, now: @world.now)
}

fn Run.reopen(edit self, back: Int) {
  id = pick(@model.resolves.reversed(), back) else return
  if @model.reopen(id, @world.next_moment()) {
    @world.reopen(id)
  } else {
    expect @world.reopen(id) fails error.Error { status: 409, .. }
  }
}

fn Run.repair(edit self, place: Int, minutes: Minutes) {
  with_parts = @world.rounds().filter(it => it.incident.blame.shown_part() is not none)
  chosen = pick(with_parts, place) else return
  part = chosen.incident.blame.shown_part() else panic("it has one")
  @world.repair(chosen.id, part, minutes)
  @model.repair(chosen.id, number_of(part), 1m * minutes, @world.now)
}

fn Run.replan(edit self, shape: Shape) {
  @world.replan(shape)
  @model.replan(shape)
}

// A place that's past the end starts again from the first.
fn pick<T: Copy>(items: [T], place: Int) -> T? {
  if items.is_empty() { none } else { some(items[place % items.size]) }
}

fn Run.check_rounds(self) {
  rounds = @world.rounds()
  blamed = rounds.filter_map(finding => finding.incident.blame.part())
  expect Set.of(blamed).size == blamed.size
  for finding in rounds {
    expect finding.apartments.size >= if finding.incident.blame.part() is none { 1 } else { 2 }
    expect finding.progress == @model.progress(finding.id)
    if finding.incident.blame is :outage(part) {
      expect not @model.shows_working(number_of(part), @world.now)
    }
  }
}

fn Run.check_open_complaints(edit self) {
  placed = @model.placings(@world.now)
  for grievance in @model.open {
    complaint = @world.complaint(grievance.id)
    expect complaint.status is :open
    blame = @world.state.finding(sam(), complaint.incident).incident.blame
    expect blame == @model.blame(grievance, placed, @world.now)

    if grievance.waits_in is some(id) {
      expect complaint.incident == id
      expect @world.guidance(grievance.apartment, grievance.id)
        == @model.mendings[id].guidance(@world.now)
    }

    // With no part, the id is all that says what he mended, however long ago he read it.
    if blame.shown_part() is none {
      expect @alone.get_or_insert(complaint.incident, grievance.id) == grievance.id
    }
  }
}

fn Run.check_none_lost(self) {
  for id, closing in @model.closed {
    expect (@world.complaint(id).status, @world.complaint(id).incident) == closing
  }

  // Each tenant is shown all of their own complaints, and none of the last tenant's.
  for apartment, tenant in @model.tenants {
    user_id = tenant else continue
    own = @model.complaints.keys().filter(id => @model.complaints.get(id) == some(user_id))
    expect @world.listed_for(apartment).sorted() == own.sorted()
  }

  // Reading every incident, open or not, finds each complaint once.
  incidents = @world.incidents()
  var found = List<Text>()
  for (id, incident) in incidents {
    for (complaint_id, complaint) in @world.complaints_in(id) {
      expect complaint.status is not :open or incident.ended_at is none
      found.push(complaint_id)
    }
  }

  expect found.sorted() == @model.complaints.keys().sorted()

  // What's kept for good grows with the complaints, and not with the merges and splits. Beside its
  // own, a complaint may have given an incident to each of the five parts, and a resolution may
  // have closed one.
  expect incidents.size <= 7 * @model.complaints.size
}
