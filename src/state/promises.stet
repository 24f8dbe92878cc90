// What's true of the saved data after every change, in terms of the rows alone. None of this runs.
// rules.stet has every route and job prove that it keeps these true.
part of state

// A complaint has one field for its incident, so it can't be in two. This says that it's in one,
// which is open for as long as the complaint is.
spec fn State.files_every_complaint(self) -> Bool {
  every key: (Text, Text) {
    if @complaints.row(key) is some(complaint) {
      @incidents.row((key.0, complaint.incident)) is some(incident)
        and (complaint.status is not :open or incident.ended_at is none)
    }
  }
}

pub proof fn a_new_server_keeps_its_promises() { claim State {}.files_every_complaint() }
