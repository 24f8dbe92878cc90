import server/scenarios { day, move_clock }
import ../scenes { new_superintendent, with_server }

with scenarios

test "a complaint stays open through repeats, until the tenant says that it works" {
  with_server(() => {
    ann = new_superintendent().new_tenant("1A")
    expect ann.report("hot_water", "working").body == `{"complaint":null}`
    id = ann.complain()
    again = ann.report("hot_water", "weak")
    expect again.text_at("complaint.id") == id and again.text_at("complaint.symptom") == "weak"
    expect ann.report("hot_water", "working").text_at("complaint.status") == "working_again"

    newer = ann.complain()
    first_page = ann.get("/my/complaints?limit=1")
    expect newer != id and first_page.text_at("complaints.0.id") == newer
    expect ann.get("/my/complaints?from={first_page.text_at("next")}").text_at("complaints.0.id")
      == id
  })
}

test "a complaint is hidden from neighbors, and from the apartment's next tenant" {
  with_server(() => {
    sam = new_superintendent()
    (ann, bo) = (sam.new_tenant("1A"), sam.new_tenant("2A"))
    id = ann.complain()
    expect ann.get("/my/complaints/{id}").status() == 200

    sam.remove_tenant("1A")
    cy = sam.new_tenant("1A", name: "cy")
    for other in [bo, cy] {
      expect other.get("/my/complaints/{id}").status() == 404
      expect other.get("/my/complaints").int_at("complaints.size") == 0
    }

    expect cy.complain() != id
    expect ann.report("hot_water", "out").status() == 404
  })
}

test "a tenant can send 200 reports a day" {
  with_server(() => {
    ann = new_superintendent().new_tenant("1A")
    for _ in 0..200 { expect ann.report("heat", "working").status() == 200 }
    expect ann.report("heat", "out").status() == 429
    move_clock(day)
    expect ann.report("heat", "out").status() == 200
  })
}
