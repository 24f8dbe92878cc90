// Who speaks for each apartment. That's one account at a time, which moves in with a code from the
// superintendent.
part of state

const invitation_lifetime = 24h * 7

data Invitation { code_hash: [u8; 32], expires_at: Moment }
data InvitationIndexes { code_hash: store.Index<[u8; 32]> }

InvitationIndexes is store.Indexes<(Text, Text), Invitation> {
  fn add_keys(edit self, _key: (Text, Text), invitation: Invitation) {
    @code_hash.add_unique(invitation.code_hash)
  }
}

pub data Tenancy {
  user_id: Text,
  is_volunteer: Bool = false,
  last_report_day: Int = 0,
  reports_that_day: Int = 0,
}

data TenancyIndexes { user_and_building: store.Index<(Text, Text)> }

TenancyIndexes is store.Indexes<(Text, Text), Tenancy> {
  fn add_keys(edit self, key: (Text, Text), tenancy: Tenancy) {
    @user_and_building.add_unique((tenancy.user_id, key.0))
  }
}

// Returns a code that works once. Any earlier code for the apartment stops working.
pub fn State.invite(
  edit self,
  edit tx: Tx,
  superintendent: Superintendent,
  apartment: Str,
) -> Text {
  building = superintendent.building
  known = @plan_of(building).apartments.first_where(it => it.name == apartment)
  _ = error.check_field("apartment", known?.name, "isn't in the plan")
  if @tenancies.has((building, apartment)) {
    fail error.conflict("That apartment has a tenant.", code: "occupied")
  }

  code = codec.hex(Random.bytes(16))
  invitation = Invitation {
    code_hash: sha256.sha256(code),
    expires_at: tx.now + invitation_lifetime,
  }

  @invitations.put((building, apartment), invitation)
  tx.mark_response_secret()
  code
}

// Returns the building and the apartment that the code was for.
pub fn State.move_in(edit self, tx: Tx, code: Str) -> (Text, Text) {
  (home, invitation) = error.found(@invitations.find(it => it.code_hash, sha256.sha256(code)))
  if tx.now >= invitation.expires_at { fail error.not_found() }
  tenancy = Tenancy { user_id: tx.user_id }
  if @tenancies.has_conflict(home, tenancy) {
    fail error.conflict("You already have an apartment in that building.", code: "already_a_tenant")
  }

  @invitations.remove(home)
  @tenancies.insert(home, tenancy)
  home
}

// Each apartment that has a tenant, by name.
pub fn State.tenants(self, superintendent: Superintendent) -> List<(Text, Tenancy)> {
  @tenancies.all().under(superintendent.building).to_list().map(((key, row)) => (key.1, row))
}

// Their complaints are closed, since the next tenant can neither see nor answer for them.
pub fn State.remove_tenant(edit self, edit tx: Tx, superintendent: Superintendent, user_id: Str) {
  claim if succeeds { @is_triaged(old self, superintendent.building, tx.now) }
  claim if (old self).open_complaints_have_tenants() { @open_complaints_have_tenants() }

  building = superintendent.building
  (home, _) = error.found(@tenancies.find(it => it.user_and_building, (user_id, building)))
  @tenancies.remove(home)
  @close_complaints(building, @open_complaints_at(home), :moved_out)
  @triage(edit tx, building)
  tx.withhold_stored_responses(user_id)
}

fn State.open_complaints_at(self, home: (Text, Text)) -> List<(Text, Text)> {
  claim every key in result {
    key.0 == home.0 and @complaints.row(key)?.status is some(:open)
  }

  claim every id: Text {
    if @complaints.row((home.0, id)) is some(complaint)
        and complaint.status is :open
        and complaint.apartment == home.1 {
      result.has((home.0, id))
    }
  }

  @complaints.all_by(it => it.open).under(home).keys()
}

// A new plan has to keep every apartment that has a tenant. Codes for those that it drops end.
fn State.keep_apartments(edit self, building: Str, layout: Layout) {
  if @tenancies.all().under(building).keys().any(home => not layout.has_apartment(home.1)) {
    fail error.conflict("The plan leaves out an apartment that has a tenant.", code: "occupied")
  }

  for home in @invitations.all().under(building).keys() {
    if not layout.has_apartment(home.1) { @invitations.remove(home) }
  }
}
