// Generated buildings and histories, judged by the model in testing/.
import random
import ./testing/driver { check_history }
import ./testing/shape { linked_shape, Number, Shape }
import ./testing/steps { all_out, draw_steps, Reply, Step }

test "through any history, no cleared part is blamed and no complaint is lost" (
  shape: Shape,
  steps: List<Step>,
) {
  set_time_limit(120s)
  check_history(shape, steps)
}

// Few histories have enough open complaints, old and new, for parts to compete for them.
test "when faults overlap, each complaint goes to the part that the model picks" (seed: u64) {
  set_time_limit(120s)
  var rng = random.new(seed)
  weak_in_ten = rng.below(11)
  steps = draw_steps(edit rng, 24, it => [
    (10, :inspect(it.number)),
    (10, :wait_half_an_hour),
    (30, :report(it.number, it.either_tap, :working)),
    (7 * weak_in_ten, :report(it.number, it.either_tap, :weak)),
    (7 * (10 - weak_in_ten), :report(it.number, it.either_tap, :out)),
  ])

  check_history(linked_shape(edit rng), steps)
}

// Few histories have a recovery for long, or several at once.
test "when parts are mended, each complaint waits for as long as the model says" (seed: u64) {
  set_time_limit(120s)
  var rng = random.new(seed)
  steps = draw_steps(edit rng, 24, it => [
    (8, :report(it.number, it.tapped, it.level)),
    (8, :say_if_back(it.number, it.tapped, it.is_back)),
    (6, :repair(it.number, it.often_zero)),
    (2, :answer_shutoff(it.number, it.tapped, it.yes_or_no)),
    (2, :answer_about(it.number, it.tapped, it.level)),
    (2, :inspect(it.number)),
    (2, :withdraw_inspection(it.number)),
    (2, :wait_half_an_hour),
    (2, :wait_ninety_minutes),
    (1, :resolve(it.number)),
    (1, :resolve_recovery(it.number)),
    (1, :replan(it.shape)),
    (1, :remove_tenant(it.number)),
  ])

  check_history(linked_shape(edit rng), all_out() + steps)
}

// Few histories undo a resolve, after something has happened to its tenants or its part.
test "when resolves are undone, just the complaints that the model says open again" (seed: u64) {
  set_time_limit(120s)
  var rng = random.new(seed)
  steps = draw_steps(edit rng, 24, it => [
    (30, :reopen(it.often_zero)),
    (18, :resolve(it.number)),
    (18, :report(it.number, it.tapped, it.level)),
    (12, :resolve_recovery(it.number)),
    (12, :repair(it.number, it.often_zero)),
    (12, :say_if_back(it.number, it.tapped, it.is_back)),
    (6, :answer_shutoff(it.number, it.tapped, it.yes_or_no)),
    (6, :wait_half_a_day),
    (4, :withdraw_inspection(it.number)),
    (3, :replan(it.shape)),
    (3, :remove_tenant(it.number)),
    (3, :wait_half_an_hour),
    (3, :wait_ninety_minutes),
    (2, :inspect(it.number)),
  ])

  check_history(linked_shape(edit rng), all_out() + steps)
}

test "whatever happens while a recovery is closed, it goes on by the usual rules" (
  shape: Shape,
  before: Step,
  between: [Step; 2],
  after: Step,
) {
  set_time_limit(120s)
  opening = all_out()
    + [each(Step.repair(0, 2), Step.report(0, :hot, :working)), before, :resolve_recovery(0)]
  check_history(shape, opening + [between[0], between[1], :reopen(0), after])
}

// Few histories have one incident recover twice.
test "when a recovery ends and another begins, a no still counts until the next repair" (
  shape: Shape,
  between: Step,
  last: Step,
) {
  set_time_limit(120s)
  opening = all_out() + [:repair(0, 0), :say_if_back(0, :hot, false), :say_if_back(1, :hot, false)]
  check_history(shape, opening + [between, :report(2, :hot, :working), last, :resolve_recovery(0)])
}

// Few histories move a complaint with a no to another incident, which then recovers.
test "wherever a complaint goes, its no lasts until a repair of a part that feeds it" (seed: u64) {
  set_time_limit(120s)
  var rng = random.new(seed), steps = all_out(apartments: 3) + [:repair(0, 0)]
  for _ in 0..4 {
    steps += draw_steps(edit rng, 6, it => [
      (4, :say_if_back(it.number, it.tapped, false)),
      (4, :report(it.number, it.tapped, :out)),
      (1, :repair(it.number, 0)),
      (1, :wait_half_an_hour),
    ])

    neighbor = Number(rng.below(5))
    steps.push(:report(neighbor, :hot, :working))
    steps.push(:resolve_recovery(Number(rng.below(5))))
    steps.push(:report(neighbor, :hot, :out))
  }

  check_history(linked_shape(edit rng), steps)
}

// What one neighbor may go on to say about her hot water.
type Afterthought =
  | report(Level)
  | other_outlet(Reply)
  | shutoff(Reply)
  | check(Level)
  | move_out
  | wait_ten_minutes

// Few histories are about one tap for long enough that its reports stand, or are taken back.
test "whatever a neighbor goes on to say, just her reports that stood keep a part cleared" (
  shape: Shape,
  my_level: Level,
  afterthoughts: List<Afterthought>,
) {
  set_time_limit(120s)
  opening: List<Step> = [
    :report(1, :cold, :weak),  // So that she can be asked about her hot water.
    :report(0, :hot, my_level),
    :report(2, :hot, :out),
    :report(1, :hot, :working),
    :wait_ten_minutes,
    :wait_ten_minutes,
  ]

  later: List<Step> = afterthoughts.map(afterthought => match afterthought {
    :report(level) => Step.report(1, :hot, level)
    :other_outlet(reply) => Step.answer_other_outlet(1, :hot, reply)
    :shutoff(reply) => Step.answer_shutoff(1, :hot, reply)
    :check(level) => Step.answer_about(1, :hot, level)
    :move_out => Step.remove_tenant(1)
    :wait_ten_minutes => Step.wait_ten_minutes
  })

  check_history(shape, opening + later)
}

// What the superintendent may go on to do.
type Visit =
  | inspect(Number)
  | withdraw(Number)
  | remove(Number)
  | wait_ten_minutes
  | wait_half_an_hour

// Few histories withdraw an inspection, or remove a tenant, while the blame hangs on it.
test "the blame follows inspections that are withdrawn, and tenants who are removed" (
  shape: Shape,
  levels: [Level; 5],
  visits: List<Visit>,
) {
  set_time_limit(120s)
  opening = List.filled_by(5, i => Step.report(Number(i), :hot, levels[i]))
  later: List<Step> = visits.map(visit => match visit {
    :inspect(part) => Step.inspect(part)
    :withdraw(part) => Step.withdraw_inspection(part)
    :remove(apartment) => Step.remove_tenant(apartment)
    :wait_ten_minutes => Step.wait_ten_minutes
    :wait_half_an_hour => Step.wait_half_an_hour
  })

  check_history(shape, opening + later)
}

// What may follow a finding that one part works.
type Sequel = inspect | withdraw | report(Number, Level) | wait_ten_minutes | wait_half_an_hour

// Few histories are about one part for long enough that some of its findings stand, and some don't.
test "whatever he goes on to record, just his findings that stood keep a part cleared" (
  shape: Shape,
  levels: [Level; 3],
  sequels: List<Sequel>,
) {
  set_time_limit(120s)
  riser = shape.hot[0]
  opening = List.filled_by(3, i => Step.report(Number(i), :hot, levels[i]))
    + [:inspect(riser), :wait_ten_minutes, :wait_ten_minutes]
  later: List<Step> = sequels.map(sequel => match sequel {
    :inspect => Step.inspect(riser)
    :withdraw => Step.withdraw_inspection(riser)
    :report(apartment, level) => Step.report(apartment, :hot, level)
    :wait_ten_minutes => Step.wait_ten_minutes
    :wait_half_an_hour => Step.wait_half_an_hour
  })

  check_history(shape, opening + later)
}

// Few histories close a weak complaint while it's all that makes a fault partial.
test "however a weak complaint ends, a fault is partial for just as long as it's fresh" (
  shape: Shape,
  next: Step,
) {
  set_time_limit(120s)
  opening: List<Step> = [
    :finds_shutoff(0, :hot, :weak),
    :report(1, :hot, :out),
    :report(2, :hot, :out),
  ]
  closing = each(Step.resolve(1), Step.remove_tenant(0), Step.report(0, :hot, :working))
  check_history(shape, opening + [closing, next] + List.filled(3, Step.wait_ten_minutes))
}

// What anyone can do over and over, without a new complaint.
type Flip = inspect(Number) | replan(Shape) | other_outlet(Number)

// The step, and the one that undoes it.
fn Flip.steps(self, shape: Shape) -> (Step, Step) {
  match self {
    :inspect(part) => (:inspect(part), :withdraw_inspection(part))
    :replan(other) => (:replan(other), :replan(shape))
    :other_outlet(apartment) =>
      (:answer_other_outlet(apartment, :hot, :yes), :answer_other_outlet(apartment, :hot, :no))
  }
}

// Few histories merge and split often enough to show what that leaves behind.
test "evidence that comes and goes leaves no more incidents each time" (
  shape: Shape,
  first: Flip,
  second: Flip,
) {
  set_time_limit(120s)
  var there = List<Step>(), back = List<Step>()
  for flip in [first, second] {
    (step, undo) = flip.steps(shape)
    there.push(step)
    back.push(undo)
  }

  var steps = all_out()
  for _ in 0..12 { steps.extend(there + back) }
  check_history(shape, steps)
}

test "resolving and reopening over and over leaves no more incidents each time" (
  shape: Shape,
  place: Number,
  between: Flip,
) {
  set_time_limit(120s)
  (step, undo) = between.steps(shape)
  var steps = all_out()
  for _ in 0..12 {
    steps.extend([Step.resolve(place), step, Step.reopen(0), undo])
  }

  check_history(shape, steps)
}

test "a history can use up a tenant's reports for the day" {
  shape = Shape { links: [], hot: [0; 5], cold: [0; 5] }
  check_history(
    shape,
    [Step.report(0, :cold, :weak)] + List.filled(101, Step.other_outlet_works(0, :hot)),
  )
}
