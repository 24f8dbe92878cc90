// All that a tenant can read about complaints.
part of state

pub data OwnComplaint { id: Text, complaint: Complaint }

// A neighbor's complaint gets 404, as does one by the apartment's last tenant.
pub fn State.own_complaint(self, tenant: Tenant, id: Str) -> OwnComplaint {
  claim if succeeds { result.complaint.tenant == tenant.user_id }

  complaint = error.found(@complaints.get((tenant.building, id)))
  if complaint.tenant != tenant.user_id { fail error.not_found() }
  OwnComplaint { id, complaint }
}

// The newest come first.
pub fn State.own_complaints(
  self,
  tenant: Tenant,
  cursor: Str,
  limit: Int,
) -> store.Page<OwnComplaint> {
  rows = @complaints.all_with_key(it => it.tenant, (tenant.building, tenant.user_id))
  rows.reversed().page(cursor, limit, (key, _) => @own_complaint(tenant, key.1))
}
