import keys
import server/scenarios { anonymous }
import ./lab { add_group, add_member, add_technician, admin, with_server }

with scenarios, keys.Keys, keys.KeyChecks = lab.fake_keys()

test "a group has a name of its own" {
  with_server(() => {
    expect anonymous().post("/groups", `{"name":"Optics"}`).status() == 401
    expect admin().post("/groups", `{"name":"Optics"}`).body == `{"id":1,"name":"Optics"}`
    expect admin().post("/groups", `{"name":"Optics"}`).text_at("code") == "name_taken"
    expect admin().post("/groups", `{"name":" "}`).status() == 400
  })
}

test "staff see every group, and a member only their own" {
  with_server(() => {
    _ = add_group("Optics")
    (ann, tess) = (add_member("ann", add_group("Magnets")), add_technician("tess"))
    expect tess.get("/groups").int_at("items.size") == 2
    expect ann.get("/groups").json_at("items") == `[{"id":2,"name":"Magnets"}]`
    expect tess.post("/groups", `{"name":"Lasers"}`).status() == 403
  })
}
