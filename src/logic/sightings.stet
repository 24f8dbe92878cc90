// One apartment's reports that one service works or is weak, or the superintendent's that one part
// works. A report that it works can be taken back while it's fresh, and after that it stands.
import server/store
import ./diagnosis { is_fresh, Symptom }

pub type Sightings {
  // The last that had stood when the latest word came.
  stood: Moment? = none,

  // Those that were fresh then. Any of them may yet be the last to stand.
  recent: List<Moment> = [],

  // Whether no word of trouble has followed them.
  pub readonly is_latest_word: Bool = false,

  // When it last reported trouble, if that was weak service. This outlasts the complaint.
  pub readonly weak_at: Moment? = none,
}

pub Sightings is store.Row {
  version = 2

  // Version 1 was just the time of the latest word, if that was "working".
  fn upgrade(take old: Moment) -> Sightings { Sightings.of(old) }
}

pub fn Sightings.new() -> Sightings { Sightings {} }

pub fn Sightings.of(at: Moment) -> Sightings { Sightings { recent: [at], is_latest_word: true } }

// Whether it has a report from that moment or later.
pub spec fn shows_since(sightings: Sightings, since: Moment) -> Bool {
  (sightings.stood is some(at) and at >= since) or any at in sightings.recent { at >= since }
}

// The same, for a report that has stood for 30 minutes.
pub spec fn has_stood_since(sightings: Sightings, since: Moment, now: Moment) -> Bool {
  (sightings.stood is some(at) and at >= since)
    or any at in sightings.recent { at >= since and now - at >= 30m }
}

pub fn Sightings.add(edit self, now: Moment) {
  // A new report doesn't push out one that has stood, or one that may yet.
  claim every since: Moment {
    if has_stood_since(old self, since, now) { has_stood_since(self, since, now) }
  }

  claim every at in old @recent {
    if now - at < 30m { @recent.has(at) }
  }

  claim @recent.has(now)

  @settle(now)
  @recent.push(now)
  @is_latest_word = true
}

// Call this for a report of weak service, or of none.
pub fn Sightings.add_trouble(edit self, symptom: Symptom, now: Moment) {
  claim @weak_at == if symptom is :weak { some(now) } else { none }
  claim every since: Moment {
    shows_since(self, since) == has_stood_since(old self, since, now)
  }

  @take_back(now)
  @weak_at = if symptom is :weak { some(now) } else { none }
}

// Call this for any other word of trouble.
pub fn Sightings.take_back(edit self, now: Moment) {
  // Just the reports that have stood are left.
  claim every since: Moment {
    shows_since(self, since) == has_stood_since(old self, since, now)
  }

  @settle(now)
  @recent.clear()
  @is_latest_word = false
}

// A report clears all that an earlier one does, so of those that have stood only the last is kept.
fn Sightings.settle(edit self, now: Moment) {
  @stood = @last_standing(now)
  @recent.retain(at => is_fresh(at, now))
}

// The last report that can no longer be taken back.
pub fn Sightings.last_standing(self, now: Moment) -> Moment? {
  claim every since: Moment {
    (result is some(at) and at >= since) == has_stood_since(self, since, now)
  }

  later(@stood, @recent.filter(at => not is_fresh(at, now)).max())
}

// The last report that hasn't been taken back.
pub fn Sightings.last(self) -> Moment? {
  claim every since: Moment {
    (result is some(at) and at >= since) == shows_since(self, since)
  }

  later(@stood, @recent.max())
}

fn later(first: Moment?, second: Moment?) -> Moment? {
  max(first else return second, second else return first)
}
