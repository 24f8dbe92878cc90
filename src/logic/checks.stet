// The simple checks that a tenant is led through, and which to ask next.
import ./plan { Service }

// A `try_` check asks about another service, which shares a part with the one that has failed.
pub type Check =
  | other_outlet
  | shutoff
  | try_hot_water
  | try_cold_water
  | try_heat
  | try_power
  | is_it_back

pub type Answer = yes | barely | no | skip
pub data Answered { check: Check, answer: Answer }

// The answer to "is it just my apartment?".
pub type Verdict = just_you | shared | unsure | recovering

pub table tried_service(check: Check) -> Service? {
  :other_outlet or :shutoff or :is_it_back => none
  :try_hot_water                           => :hot_water
  :try_cold_water                          => :cold_water
  :try_heat                                => :heat
  :try_power                               => :power
}

pub fn Check.answers(self) -> List<Answer> {
  if self is :is_it_back { return [:yes, :no] }
  if tried_service(self) is none { [:yes, :no, :skip] } else { [:yes, :barely, :no, :skip] }
}

// `service` is the one that the complaint is about.
pub table question(check: Check, service: Service) -> Str {
  :other_outlet   | :hot_water                => "Try another hot tap, and let it run for a minute. Is that one normal?"
  :other_outlet   | :cold_water               => "Try another cold tap. Does that one run normally?"
  :other_outlet   | :heat                     => "Is a radiator in another room as warm as usual?"
  :other_outlet   | :power                    => "Do the lights or outlets in another room work normally?"
  :shutoff        | :hot_water or :cold_water => "Is your apartment's shutoff valve closed, or partly closed?"
  :shutoff        | :heat                     => "Is your thermostat or radiator valve turned off or down?"
  :shutoff        | :power                    => "Without touching any wiring, look at your breaker box. Has a switch tripped?"
  :try_hot_water  | _                         => "Let a hot tap run for a minute. Is the water hot?"
  :try_cold_water | _                         => "Does your cold tap run?"
  :try_heat       | _                         => "Are your radiators warm? Skip this if the heating isn't meant to be on."
  :try_power      | _                         => "Do your lights work?"
  :is_it_back     | :hot_water                => "Let a hot tap run for a minute. Is your hot water back to normal?"
  :is_it_back     | :cold_water               => "Is your cold water back to normal?"
  :is_it_back     | :heat                     => "Is your heat back to normal?"
  :is_it_back     | :power                    => "Is your power back to normal?"
}

// Whether the tenant's own answers put the fault in their apartment.
pub fn is_inside(answers: [Answered]) -> Bool {
  answers.any(it => it.answer is :yes and it.check is :other_outlet | :shutoff)
}

// The neighbors' answers come in through the verdict, and through `worth_trying`, which has the
// other services that could clear a part that nobody has cleared yet.
pub fn next_check(verdict: Verdict, worth_trying: [Service], answers: [Answered]) -> Check? {
  claim result is not some(:is_it_back)

  // Nothing is asked twice.
  claim if result is some(check) { not answers.any(it => it.check == check) }

  if is_inside(answers) { return none }
  tries =
    Check.all.filter(check => tried_service(check) is some(service) and worth_trying.has(service))
  order: List<Check> = match verdict {
    :just_you => [:shutoff, :other_outlet]
    :unsure => [Check.other_outlet] + tries + [Check.shutoff]
    :shared => tries + [Check.other_outlet]  // A valve of their own wouldn't explain the neighbors.
    :recovering => []  // It's the recovery that asks `is_it_back`, as often as it needs to.
  }

  order.first_where(check => not answers.any(it => it.check == check))
}
