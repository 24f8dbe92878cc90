// The stored data. Its tables are private to this module and its parts, so routes can reach a row
// only through a function that asks who wants it.
part access
part buildings
part complaints
part incidents
part inspections
part noes
part promises
part recoveries
part resolutions
part reviews
part rounds
part rules
part survey
part tenant_view
part tenants
part triage
part upgrades
part volunteers

import codec
import error
import sha256
import server/http { SignedIn }
import server/jobs
import server/rules
import server/saved_state { Tx }
import server/store
import ../logic/checks { Answer, Answered, Check, Verdict }
import ../logic/diagnosis { Cause, Evidence, Symptom, Trouble, Weak, Working }
import ../logic/grouping { Move, has_no_repeats }
import ../logic/plan { Layout, Name, Plan, Service }
import ../logic/recovery { Minutes, Recovery, Repair }
import ../logic/sightings { has_stood_since, Sightings, shows_since }

pub type State {
  buildings: store.Table<Text, Building, store.InMemory, BuildingIndexes> = store.Table(),
  plans: store.Table<Text, Plan> = store.Table(),  // by building

  // These are by building and apartment.
  invitations: store.Table<(Text, Text), Invitation, store.InMemory, InvitationIndexes> =
    store.Table(),
  tenancies: store.Table<(Text, Text), Tenancy, store.InMemory, TenancyIndexes> = store.Table(),

  // When a service was reported working or weak, by building, apartment and service.
  working: store.Table<(Text, Text, Text), Sightings> = store.Table(),

  // When the superintendent found a part working, by building and part.
  inspections: store.Table<(Text, Text), Sightings> = store.Table(),

  // By building and id.
  complaints: store.Table<(Text, Text), Complaint, store.InMemory, ComplaintIndexes> =
    store.Table(),
  incidents: store.Table<(Text, Text), Incident, store.InMemory, IncidentIndexes> = store.Table(),

  // The latest recovery of each incident that has had one, by building and incident.
  recoveries: store.Table<(Text, Text), Recovery, store.InMemory, RecoveryIndexes> = store.Table(),

  // The complaints that have a "no" on record (noes.stet), by building and id. Some may be closed.
  noes: store.Table<(Text, Text), ()> = store.Table(),

  // For each incident that was closed by a resolve, and still is, by building and incident.
  resolutions: store.Table<(Text, Text), Resolution> = store.Table(),

  // When each building is next due for triage.
  reviews: store.Table<Text, Moment, store.InMemory, ReviewIndexes> = store.Table(),

  // These say which upgrades have been done, and only upgrades.stet uses them.
  triaged_by: Int = 0,
  has_old_resolves: Bool = false,
  has_old_noes: Bool = false,
}

pub State is store.Tables

pub const database = saved_state.Database<State>.new()
