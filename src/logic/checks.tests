// Everything that's asked of a tenant who always answers no.
fn asked(verdict: Verdict, worth_trying: [Service]) -> List<Check> {
  var answers = List<Answered>()
  while next_check(verdict, worth_trying, answers) is some(check) {
    answers.push(Answered { check, answer: :no })
  }

  answers.map(it => it.check)
}

expect asked(:unsure, [:cold_water]) == [:other_outlet, :try_cold_water, :shutoff]
expect asked(:shared, [:cold_water, :power]) == [:try_cold_water, :try_power, :other_outlet]
expect asked(:just_you, [:cold_water]) == [:shutoff, :other_outlet]

test "the questions stop once the tenant has found the fault" {
  found = Answered { check: each(Check.other_outlet, Check.shutoff), answer: :yes }
  expect next_check(each(Verdict.all), [:heat], [found]) is none
}

expect not is_inside([Answered { check: :try_power, answer: :yes }])
