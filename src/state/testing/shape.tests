// The small buildings that tests generate.
import random
import ../../logic/plan { Apartment, Name, Part, Plan, Service }

pub type Number = Int where 0 <= it < 5  // Of a part or an apartment.
pub type Tapped = hot | cold

// Five parts, and five apartments that each have hot and cold water.
pub data Shape { links: List<(Number, Number)>, hot: [Number; 5], cold: [Number; 5] }

// A link runs from the lower number to the higher, so there are no loops.
fn Shape.feeders(self, part: Int) -> List<Int> {
  links = @links.filter(((a, b)) => a != b and max(a, b) == part)
  Set.of(links.map(((a, b)) => Int(min(a, b)))).keys()
}

pub fn Shape.reaches(self, source: Int, part: Int) -> Bool {
  source == part or @feeders(part).any(feeder => @reaches(source, feeder))
}

pub fn Shape.supply(self, apartment: Int, tapped: Tapped) -> Int {
  if tapped is :hot { @hot[apartment] } else { @cold[apartment] }
}

pub fn Shape.plan(self) -> Plan {
  Plan {
    parts: List.filled_by(5, i => Part {
      name: "{i}",
      fed_by: @feeders(i).map(it => Name("{it}")),
    }),
    apartments: List.filled_by(5, i => {
      Apartment { name: "{i}", hot_water: Name("{@hot[i]}"), cold_water: Name("{@cold[i]}") }
    }),
  }
}

pub fn Tapped.service(self) -> Service {
  if self is :hot { :hot_water } else { :cold_water }
}

pub fn Tapped.other(self) -> Tapped {
  if self is :hot { :cold } else { :hot }
}

// A part or an apartment is named by its number.
pub fn number_of(name: Str) -> Int { name.to_int() else panic("it's named by its number") }

// A building whose parts are mostly linked, so that several could explain the same complaint.
pub fn linked_shape(edit rng: random.Rng) -> Shape {
  var shape = Shape { links: [], hot: [0; 5], cold: [0; 5] }
  for part in 1..5 {
    for _ in 0..1 + rng.below(2) {
      shape.links.push((Number(rng.below(part + 1)), Number(part)))
    }
  }

  for apartment in 0..5 {
    shape.hot[apartment] = Number(2 + rng.below(3))
    shape.cold[apartment] = Number(rng.below(5))
  }

  shape
}
