// A building's blame can change with nothing new said, as a report goes stale or a recovery lapses.
// Each triage saves when that's next due, and this runs another then.
part of state

data ReviewIndexes { due: store.Due }

ReviewIndexes is store.Indexes<Text, Moment> {
  fn add_keys(edit self, _building: Text, at: Moment) { @due.add(at) }
}

// Runs for as long as the server does. A late review only delays the blame, and never misplaces it,
// since neither a report that goes stale nor a recovery that lapses can clear anything new.
pub fn review_when_due() {
  jobs.when_due(database, state => state.reviews.times(it => it.due), State.review)
}

// This is all that the passing of time does.
fn State.review(edit self, edit tx: Tx, building: Str) {
  claim @has_same_statuses(old self)

  @triage(edit tx, building)
}
