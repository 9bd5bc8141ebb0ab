import keys
import server/scenarios { anonymous }
import ./lab { admin, with_server }

with scenarios, Keys, keys.KeyChecks = lab.fake_keys()

test "a group has a name of its own" {
  with_server(() => {
    expect anonymous().post("/groups", `{"name":"Optics"}`).status() == 401
    expect admin().post("/groups", `{"name":"Optics"}`).body == `{"id":1,"name":"Optics"}`
    expect admin().post("/groups", `{"name":"Optics"}`).text_at("code") == "name_taken"
    expect admin().post("/groups", `{"name":" "}`).status() == 400
  })
}
