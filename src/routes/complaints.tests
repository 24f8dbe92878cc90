import server/scenarios { day, move_clock }
import ../scenes { new_superintendent, with_server }

with scenarios

test "a complaint stays open through repeats, until the tenant says that it works" {
  with_server(() => {
    ann = new_superintendent().new_tenant("1A")
    expect ann.report("hot_water", "working").body == `{"complaint":null}`
    id = ann.complain()
    again = ann.report("hot_water", "weak")
    expect again.text_at("complaint.id") == id and again.text_at("complaint.symptom") == "weak"
    expect ann.report("hot_water", "working").text_at("complaint.status") == "working_again"

    newer = ann.complain()
    first_page = ann.get("/my/complaints?limit=1")
    expect newer != id and first_page.text_at("complaints.0.id") == newer
    expect ann.get("/my/complaints?from={first_page.text_at("next")}").text_at("complaints.0.id")
      == id
  })
}

test "a complaint is hidden from neighbors, and from the apartment's next tenant" {
  with_server(() => {
    sam = new_superintendent()
    (ann, bo) = (sam.new_tenant("1A"), sam.new_tenant("2A"))
    id = ann.complain()
    expect ann.get("/my/complaints/{id}").status() == 200

    sam.remove_tenant("1A")
    cy = sam.new_tenant("1A", name: "cy")
    for other in [bo, cy] {
      expect other.get("/my/complaints/{id}").status() == 404
      expect other.get("/my/complaints").int_at("complaints.size") == 0
    }

    expect cy.complain() != id
    expect ann.report("hot_water", "out").status() == 404
  })
}

test "a tenant can send 200 reports a day" {
  with_server(() => {
    ann = new_superintendent().new_tenant("1A")
    for _ in 0..200 { expect ann.report("heat", "working").status() == 200 }
    expect ann.report("heat", "out").status() == 429
    move_clock(day)
    expect ann.report("heat", "out").status() == 200
  })
}

test "a tenant's questions depend on what the neighbors have said" {
  with_server(() => {
    sam = new_superintendent()
    (ann, bo, cy) = (sam.new_tenant("1A"), sam.new_tenant("2A"), sam.new_tenant("3A"))
    first = ann.report("hot_water", "out")
    expect first.text_at("complaint.verdict") == "unsure"
    expect first.text_at("complaint.question.check") == "other_outlet"
    id = first.text_at("complaint.id")
    expect ann.answer(id, "other_outlet", "no").text_at("question.check") == "try_cold_water"

    // Bo has the same trouble, and his cold tap clears the main. So Ann has nothing left to try.
    second = bo.report("hot_water", "out")
    expect second.text_at("complaint.verdict") == "shared"
    expect second.text_at("complaint.question.check") == "try_cold_water"
    _ = bo.answer(second.text_at("complaint.id"), "try_cold_water", "yes")
    expect ann.get("/my/complaints/{id}").json_at("question") == "null"

    // Cy's hot water works, so she's sent to her own valve.
    _ = cy.report("hot_water", "working")
    alone = ann.get("/my/complaints/{id}")
    expect alone.text_at("verdict") == "just_you" and alone.text_at("question.check") == "shutoff"
    expect sam.get("/complaints").text_at("complaints.1.answers.0.check") == "other_outlet"
  })
}

test "a dry cold tap becomes a complaint, and moves the blame to the main" {
  with_server(() => {
    sam = new_superintendent()
    ann = sam.new_tenant("1A")
    (id, _) = (ann.complain(), sam.new_tenant("2A").complain())
    _ = ann.answer(id, "try_cold_water", "no")
    expect ann.get("/my/complaints").text_at("complaints.0.service") == "cold_water"
    expect sam.get("/incidents").text_at("visit_first") == "main"
  })
}

test "another tap that works clears the riser, until the tenant takes that back" {
  with_server(() => {
    sam = new_superintendent()
    ann = sam.new_tenant("1A")
    id = ann.complain()
    for apartment in ["2A", "3A"] { _ = sam.new_tenant(apartment).complain() }
    found = ann.answer(id, "other_outlet", "yes")
    expect found.text_at("verdict") == "just_you" and found.json_at("question") == "null"
    expect sam.get("/incidents").json_at("visit_first") == "null"

    if each(false, true) { _ = ann.answer(id, "other_outlet", "no") } else { _ = ann.complain() }
    expect sam.get("/incidents").json_at("incidents.0.apartments") == `["1A","2A","3A"]`
  })
}

test "an answer has to fit an open complaint of the tenant's own" {
  with_server(() => {
    sam = new_superintendent()
    ann = sam.new_tenant("1A")
    id = ann.complain()
    expect ann.answer(id, "try_hot_water", "yes").status() == 400
    expect ann.answer(id, "shutoff", "barely").status() == 400
    expect sam.new_tenant("2A").answer(id, "shutoff", "yes").status() == 404
    _ = ann.report("hot_water", "working")
    expect ann.answer(id, "shutoff", "yes").status() == 409
  })
}
