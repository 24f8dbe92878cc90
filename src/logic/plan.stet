// A building as its superintendent describes it.
import error
import json { Json }
import ./network { Network }

// What a building, a part or an apartment is called.
pub type Name = Text where not it.is_blank() and it.size <= 80, "must have 1 to 80 bytes"

pub type Service = hot_water | cold_water | heat | power
pub Service is Json

type Feeders = List<Name> where it.size <= 8, "must have at most 8 parts"
type Parts = List<Part> where it.size <= 500, "must have at most 500 parts"
type Apartments = List<Apartment> where it.size <= 1_000, "must have at most 1,000 apartments"

// A pipe, a circuit, a boiler or the like. It works only if all of the parts that feed it do, so a
// boiler may be fed by both a water main and a circuit.
pub data Part is Json { name: Name, fed_by: Feeders = [] }

// Each service names the part that brings it here, or none if no shared part does.
pub data Apartment is Json {
  name: Name,
  hot_water: Name? = none,
  cold_water: Name? = none,
  heat: Name? = none,
  power: Name? = none,
}

pub data Plan is Json { parts: Parts, apartments: Apartments }

pub fn Apartment.supply(self, service: Service) -> read Name? {
  match service {
    :hot_water => @hot_water
    :cold_water => @cold_water
    :heat => @heat
    :power => @power
  }
}

// Whether what passes through `part` depends on `source`, by any chain of the plan's links. A part
// counts as feeding itself. This is what the rules mean by downstream.
pub spec fn Plan.feeds(self, source: Str, part: Str) -> Bool {
  opaque
  any chain: List<Int> {
    @is_chain(chain)
      and @parts[chain[0]].name == source
      and @parts[chain[chain.size - 1]].name == part
  }
}

// Each of these parts is fed directly by the one before.
spec fn Plan.is_chain(self, chain: [Int]) -> Bool {
  chain.size > 0
    and (every number in chain { 0 <= number < @parts.size })
    and every i in 1..chain.size { @parts[chain[i]].fed_by.has(@parts[chain[i - 1]].name) }
}

// Whether an apartment's service depends on `source`.
pub spec fn Plan.feeds_tap(self, source: Str, apartment: Str, service: Service) -> Bool {
  any listed in @apartments {
    listed.name == apartment and listed.supply(service) is some(part) and @feeds(source, part)
  }
}

// A plan that makes sense, with its parts numbered in the order that it lists them.
pub type Layout {
  pub readonly network: Network,
  pub readonly part_names: List<Text>,
  supplies: Map<Text, Map<Service, Int>>,  // by apartment
}

// Whatever the plan says is downstream of a part, the layout says so too.
pub spec fn Layout.follows(self, plan: Plan) -> Bool {
  @part_names.size == @network.size() and every source in 0..@part_names.size {
    (every part in 0..@part_names.size {
      if plan.feeds(@part_names[source], @part_names[part]) { @network.feeds(source, part) }
    })
      and every apartment: Text, service: Service {
        if plan.feeds_tap(@part_names[source], apartment, service) {
          @supply(apartment, service) is some(part)
            and 0 <= part < @part_names.size
            and @network.feeds(source, part)
        }
      }
  }
}

// Fails with a 400 that names the field at fault, if the plan doesn't make sense.
pub fn Layout.of(plan: Plan) -> Layout {
  claim if succeeds { result.follows(plan) }
  claim if succeeds {
    every apartment in plan.apartments { result.has_apartment(apartment.name) }
  }

  claim if succeeds {
    every part in plan.parts { result.part_names.has(part.name) }
  }

  numbers = number_parts(plan)
  network = Network(find_feeders(plan, numbers))
  if network.find_loop() is some(number) { refuse("parts[{number}].fed_by", "makes a loop") }
  proof network_follows_plan(network, plan, numbers)

  Layout {
    network,
    part_names: plan.parts.map(part => Text(part.name)),
    supplies: find_supplies(plan, numbers),
  }
}

// Each part's name leads to its position, and no other name leads anywhere.
spec fn are_numbers(numbers: Map<Text, Int>, parts: [Part]) -> Bool {
  (every number, part in parts { numbers.get(part.name) == some(number) })
    and every name, number in numbers { 0 <= number < parts.size and parts[number].name == name }
}

fn number_parts(plan: Plan) -> Map<Text, Int> {
  claim if succeeds { are_numbers(result, plan.parts) }

  var numbers = Map<Text, Int>()
  for number, part in plan.parts {
    invariant are_numbers(numbers, plan.parts[..number])

    if numbers.has(part.name) { refuse("parts[{number}].name", "is used twice") }
    numbers[part.name] = number
  }

  numbers
}

spec fn has_links(feeders: [List<Int>], parts: [Part], numbers: Map<Text, Int>) -> Bool {
  feeders.size == parts.size and every number, part in parts {
    every name in part.fed_by {
      numbers.get(name) is some(feeder) and feeders[number].has(feeder)
    }
  }
}

fn find_feeders(plan: Plan, numbers: Map<Text, Int>) -> List<List<Int>> {
  claim if succeeds { has_links(result, plan.parts, numbers) }

  var feeders = List<List<Int>>()
  for number, part in plan.parts {
    invariant has_links(feeders, plan.parts[..number], numbers)

    feeders.push(part.fed_by.map(name => look_up(numbers, name, "parts[{number}].fed_by")))
  }

  feeders
}

spec fn has_supplies(
  supplies: Map<Service, Int>,
  apartment: Apartment,
  numbers: Map<Text, Int>,
) -> Bool {
  every service: Service {
    if apartment.supply(service) is some(name) {
      numbers.has(name) and supplies.get(service) == numbers.get(name)
    }
  }
}

fn find_supplies(plan: Plan, numbers: Map<Text, Int>) -> Map<Text, Map<Service, Int>> {
  claim if succeeds {
    every apartment in plan.apartments {
      result.get(apartment.name) is some(parts) and has_supplies(parts, apartment, numbers)
    }
  }

  var supplies = Map<Text, Map<Service, Int>>()
  for index, apartment in plan.apartments {
    invariant every earlier in plan.apartments[..index] {
      supplies.get(earlier.name) is some(parts) and has_supplies(parts, earlier, numbers)
    }

    if supplies.has(apartment.name) { refuse("apartments[{index}].name", "is used twice") }
    var parts = Map<Service, Int>()
    for done, service in Service.all {
      invariant every earlier in Service.all[..done] {
        if apartment.supply(earlier) is some(name) {
          numbers.has(name) and parts.get(earlier) == numbers.get(name)
        }
      }

      name = apartment.supply(service) else continue
      parts[service] = look_up(numbers, name, "apartments[{index}].{service.name}")
    }

    supplies[apartment.name] = parts
  }

  supplies
}

proof fn network_follows_plan(network: Network, plan: Plan, numbers: Map<Text, Int>) {
  require are_numbers(numbers, plan.parts), has_links(network.feeders, plan.parts, numbers)
  claim every source in 0..plan.parts.size {
    every part in 0..plan.parts.size {
      if plan.feeds(plan.parts[source].name, plan.parts[part].name) { network.feeds(source, part) }
    }
  }

  prove every chain: List<Int> {
    if plan.is_chain(chain) { network.feeds(chain[0], chain[chain.size - 1]) }
  } by {
    network_follows_chain(network, plan, numbers, chain)
  }
}

proof fn network_follows_chain(
  network: Network,
  plan: Plan,
  numbers: Map<Text, Int>,
  chain: [Int],
) {
  require are_numbers(numbers, plan.parts), has_links(network.feeders, plan.parts, numbers)
  require plan.is_chain(chain)
  claim network.feeds(chain[0], chain[chain.size - 1])

  if chain.size > 1 { network_follows_chain(network, plan, numbers, chain[1..]) }
}

fn look_up(numbers: Map<Text, Int>, name: Str, field: Str) -> Int {
  error.check_field(field, numbers.get(name), "names a part that isn't in the plan")
}

fn refuse(field: Str, message: Literal) { _ = error.check_field<Bool>(field, none, message) }

pub fn Layout.number_of(self, part: Str) -> Int? { @part_names.find_where(name => name == part) }

pub fn Layout.has_apartment(self, name: Str) -> Bool { @supplies.has(name) }

// The part that brings a service to an apartment.
pub fn Layout.supply(self, apartment: Str, service: Service) -> Int? {
  (try @supplies.get(apartment)).get(service)
}

// For each part, how many apartments depend on it for any service.
pub fn Layout.apartments_fed(self) -> List<Int> {
  supplies = @supplies.map((_, by_service) => by_service.values())
  List.filled_by(@network.size(), part => {
    supplies.count(parts => parts.any(supply => @network.feeds(part, supply)))
  })
}
