import keys
import server/scenarios
import ./lab { add_group, add_member, admin, recover, with_server }

with scenarios, keys.Keys, keys.KeyChecks = lab.fake_keys()

test "staff record a group's gas, and only that group sees it" {
  with_server(() => {
    (ann, bo) = (add_member("ann", add_group("Optics")), add_member("bo", add_group("Magnets")))
    expect ann.post("/recoveries", `{"group_id":1,"litres":5}`).status() == 403
    expect recover(3, 5).status() == 404 and recover(1, 0).status() == 400
    expect recover(1, 5.5).status() == 201
    expect ann.get("/recoveries").json_at("items")
      == `[{"id":1,"group_id":1,"litres":5.50,"recovered_on":"2027-03-01"}]`
    expect bo.get("/recoveries?group_id=1").int_at("items.size") == 0
    expect ann.delete("/recoveries/1").status() == 403
    expect admin().delete("/recoveries/1").status() == 204
    expect ann.get("/recoveries").int_at("items.size") == 0
  })
}
