import server/scenarios { wait }
import ../scenes { new_superintendent, Person, with_server }

with scenarios

fn is_asked(tenant: Person) -> Bool { tenant.get("/my/home").json_at("please_try") != "null" }

test "only a volunteer is asked, and only while a neighbor's trouble is unexplained" {
  with_server(() => {
    sam = new_superintendent()
    (ann, bo, cy) = (sam.new_tenant("1A"), sam.new_tenant("2A"), sam.new_tenant("3A"))
    for tenant in [ann, bo] { tenant.volunteer(true) }
    expect not is_asked(bo)

    id = ann.complain()
    expect bo.get("/my/home").text_at("please_try.service") == "hot_water"
    expect not is_asked(ann) and not is_asked(cy)
    bo.volunteer(false)
    expect not is_asked(bo)

    bo.volunteer(true)
    _ = ann.answer(id, "shutoff", "yes")
    expect not is_asked(bo)
  })
}

test "a volunteer is asked once for an incident, and not if their tap would show nothing new" {
  with_server(() => {
    sam = new_superintendent()
    (near, far, other) = (sam.new_tenant("3A"), sam.new_tenant("1B"), sam.new_tenant("2B"))
    for tenant in [near, far, other] { tenant.volunteer(true) }
    _ = sam.new_tenant("1A").complain()
    expect is_asked(near) and is_asked(far) and is_asked(other)

    // That clears the boiler, which is all that riser B can tell.
    _ = far.report("hot_water", "working")
    wait(1h)
    _ = sam.new_tenant("2A").complain()
    expect is_asked(near) and not is_asked(far) and not is_asked(other)
  })
}

test "a volunteer is asked again if their earlier report is what holds off the blame" {
  with_server(() => {
    sam = new_superintendent()
    cy = sam.new_tenant("3A")
    cy.volunteer(true)
    _ = cy.report("hot_water", "working")
    wait(1m)
    for apartment in ["1A", "1B"] { _ = sam.new_tenant(apartment).complain() }
    expect is_asked(cy) and sam.get("/incidents").json_at("visit_first") == "null"
    _ = cy.complain()
    expect not is_asked(cy) and sam.get("/incidents").text_at("visit_first") == "boiler"
  })
}
