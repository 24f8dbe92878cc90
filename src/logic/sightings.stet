// One apartment's reports that one service works. A report can be taken back while it's fresh, and
// after that it stands.
import server/store
import ./diagnosis { is_fresh }

pub type Sightings {
  // The last that had stood when the apartment last spoke.
  stood: Moment? = none,

  // Those that were fresh then. Any of them may yet be the last to stand.
  recent: List<Moment> = [],

  // Whether no word of trouble has followed them.
  pub readonly is_latest_word: Bool = false,
}

pub Sightings is store.Row {
  version = 2

  // Version 1 was just the time of the latest word, if that was "working".
  fn upgrade(take old: Moment) -> Sightings { Sightings.of(old) }
}

pub fn Sightings.of(at: Moment) -> Sightings { Sightings { recent: [at], is_latest_word: true } }

pub fn Sightings.add(edit self, now: Moment) {
  @settle(now)
  @recent.push(now)
  @is_latest_word = true
}

// Call this for a word of trouble.
pub fn Sightings.take_back(edit self, now: Moment) {
  @settle(now)
  @recent.clear()
  @is_latest_word = false
}

// A report clears all that an earlier one does, so of those that have stood only the last is kept.
fn Sightings.settle(edit self, now: Moment) {
  @stood = @last_standing(now)
  @recent.retain(at => is_fresh(at, now))
}

// The last report that can no longer be taken back.
pub fn Sightings.last_standing(self, now: Moment) -> Moment? {
  later(@stood, @recent.filter(at => not is_fresh(at, now)).max())
}

// The last report that hasn't been taken back.
pub fn Sightings.last(self) -> Moment? { later(@stood, @recent.max()) }

fn later(first: Moment?, second: Moment?) -> Moment? {
  max(first else return second, second else return first)
}
