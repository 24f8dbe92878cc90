// The steps that a history is made of, and a way to draw them at random.
import random
import ../../logic/checks { Answer }
import ../state { Level }
import ./shape { linked_shape, Number, Shape, Tapped }

pub type Reply = yes | no | skip

pub fn Reply.answer(self) -> Answer {
  Answer.from_name(@name) else panic("each reply is an answer")
}

pub type Step =
  | report(Number, Tapped, Level)
  | other_outlet_works(Number, Tapped)  // Complains, and then answers the check.
  | answer_other_outlet(Number, Tapped, Reply)
  | finds_shutoff(Number, Tapped, Level)  // Reports, and then answers the check if it's trouble.
  | answer_shutoff(Number, Tapped, Reply)
  | answer_about(Number, Tapped, Level)  // A check on the complaint about the other tap.
  | say_if_back(Number, Tapped, Bool)
  | inspect(Number)
  | withdraw_inspection(Number)
  | remove_tenant(Number)     // The apartment is empty until its next report.
  | resolve_recovery(Number)  // With its cause.
  | resolve(Number)           // An incident, by its place in the rounds.
  | repair(Number, Number)    // The same, and how many times ten minutes it will take.
  | reopen(Number)            // An incident that he has resolved, counting back from the last.
  | replan(Shape)
  | wait_ten_minutes
  | wait_half_an_hour
  | wait_ninety_minutes
  | wait_half_a_day

// The first few apartments report that they have no hot water.
pub fn all_out(apartments: Int = 5) -> List<Step> {
  List.filled_by(apartments, i => Step.report(Number(i), :hot, :out))
}

// The values that a drawn step is made of.
pub data Drawn {
  number: Number,
  often_zero: Number,
  tapped: Tapped,  // It's usually hot.
  either_tap: Tapped,
  level: Level,
  yes_or_no: Reply,
  is_back: Bool,  // It's usually false.
  shape: Shape,
}

// For each step, `choices` lists those that it might be, each with its weight.
pub fn draw_steps(
  edit rng: random.Rng,
  count: Int,
  choices: fn(Drawn) -> List<(Int, Step)>,
) -> List<Step> {
  var steps = List<Step>()
  for _ in 0..count {
    drawn = Drawn {
      number: Number(rng.below(5)),
      often_zero: Number(rng.below(2) * rng.below(5)),
      tapped: Tapped.all[rng.below(4) / 3],
      either_tap: Tapped.all[rng.below(2)],
      level: Level.all[rng.below(3)],
      yes_or_no: Reply.all[rng.below(2)],
      is_back: rng.below(4) == 0,
      shape: linked_shape(edit rng),
    }

    hat = choices(drawn).flat_map(((weight, step)) => List.filled(weight, step))
    steps.push(hat[rng.below(hat.size)])
  }

  steps
}
