// A building as its superintendent describes it.
import error
import json { Json }
import ./network { Network }

// What a building, a part or an apartment is called.
pub type Name = Text where not it.is_blank() and it.size <= 80, "must have 1 to 80 bytes"

pub type Service = hot_water | cold_water | heat | power
pub Service is Json

type Feeders = List<Name> where it.size <= 8, "must have at most 8 parts"
type Parts = List<Part> where it.size <= 500, "must have at most 500 parts"
type Apartments = List<Apartment> where it.size <= 1_000, "must have at most 1,000 apartments"

// A pipe, a circuit, a boiler or the like. It works only if all of the parts that feed it do, so a
// boiler may be fed by both a water main and a circuit.
pub data Part is Json { name: Name, fed_by: Feeders = [] }

// Each service names the part that brings it here, or none if no shared part does.
pub data Apartment is Json {
  name: Name,
  hot_water: Name? = none,
  cold_water: Name? = none,
  heat: Name? = none,
  power: Name? = none,
}

pub data Plan is Json { parts: Parts, apartments: Apartments }

pub fn Apartment.supply(self, service: Service) -> read Name? {
  match service {
    :hot_water => @hot_water
    :cold_water => @cold_water
    :heat => @heat
    :power => @power
  }
}

// A plan that makes sense, with its parts numbered in the order that it lists them.
pub type Layout {
  pub readonly network: Network,
  pub readonly part_names: List<Text>,
  supplies: Map<Text, Map<Service, Int>>,  // by apartment
}

// Fails with a 400 that names the field at fault, if the plan doesn't make sense.
pub fn Layout.of(plan: Plan) -> Layout {
  var numbers = Map<Text, Int>()
  for number, part in plan.parts {
    if numbers.has(part.name) { refuse("parts[{number}].name", "is used twice") }
    numbers[part.name] = number
  }

  var feeders = List<List<Int>>()
  for number, part in plan.parts {
    feeders.push(part.fed_by.map(name => look_up(numbers, name, "parts[{number}].fed_by")))
  }

  network = Network(feeders)
  if network.find_loop() is some(number) { refuse("parts[{number}].fed_by", "makes a loop") }

  var supplies = Map<Text, Map<Service, Int>>()
  for index, apartment in plan.apartments {
    if supplies.has(apartment.name) { refuse("apartments[{index}].name", "is used twice") }
    edit parts = supplies.get_or_insert(apartment.name, Map())
    for service in Service.all {
      name = apartment.supply(service) else continue
      parts[service] = look_up(numbers, name, "apartments[{index}].{service.name}")
    }
  }

  Layout { network, part_names: numbers.keys(), supplies }
}

fn look_up(numbers: Map<Text, Int>, name: Str, field: Str) -> Int {
  error.check_field(field, numbers.get(name), "names a part that isn't in the plan")
}

fn refuse(field: Str, message: Literal) { _ = error.check_field<Bool>(field, none, message) }

pub fn Layout.number_of(self, part: Str) -> Int? { @part_names.find_where(name => name == part) }

pub fn Layout.has_apartment(self, name: Str) -> Bool { @supplies.has(name) }

// The part that brings a service to an apartment.
pub fn Layout.supply(self, apartment: Str, service: Service) -> Int? {
  (try @supplies.get(apartment)).get(service)
}

// For each part, how many apartments depend on it for any service.
pub fn Layout.apartments_fed(self) -> List<Int> {
  supplies = @supplies.map((_, by_service) => by_service.values())
  List.filled_by(@network.size(), part => {
    supplies.count(parts => parts.any(supply => @network.feeds(part, supply)))
  })
}
