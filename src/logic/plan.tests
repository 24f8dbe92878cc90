fn layout(parts: Str, apartments: Str = "") -> Layout {
  Layout.of(json.decode<Plan>("\{\"parts\":[{parts}],\"apartments\":[{apartments}]}"))
}

test "parts may be listed in any order" {
  found = layout(
    `{"name":"riser","fed_by":["boiler"]},{"name":"boiler"}`,
    `{"name":"1A","hot_water":"riser"}`,
  )
  expect found.network.feeds(1, 0) and not found.network.feeds(0, 1)
  expect found.supply("1A", :hot_water) == 0 and found.supply("1A", :heat) is none
}

test "a plan that makes no sense is refused at the field that's wrong" {
  (parts, apartments, field) = each(
    (`{"name":"a"},{"name":"a"}`, "", "parts[1].name"),
    (`{"name":"a","fed_by":["b"]}`, "", "parts[0].fed_by"),
    (`{"name":"a","fed_by":["a"]}`, "", "parts[0].fed_by"),
    (`{"name":"a","fed_by":["b"]},{"name":"b","fed_by":["a"]}`, "", "parts[0].fed_by"),
    ("", `{"name":"1A"},{"name":"1A"}`, "apartments[1].name"),
    ("", `{"name":"1A","heat":"a"}`, "apartments[0].heat"),
  )

  _ = layout(parts, apartments) catch error.Error(e) {
    expect e.status == 400 and error.field_of(e) == field
    return
  }

  expect false
}
