import keys
import tasks
import server/scenarios { anonymous, served_routes, wait }
import ./lab {
  add_group, add_manager, add_member, add_technician, admin, outcome, with_server, with_token,
}

with scenarios, keys.Keys, keys.KeyChecks = lab.fake_keys()

test "only managers hand out tokens, and a new or revoked token ends the last one" {
  with_server(() => {
    (ann, tess) = (add_member("ann", add_group("Optics")), add_technician("tess"))
    expect ann.get("/groups").status() == 200 and anonymous().get("/groups").status() == 401
    for client in [ann, tess] {
      expect client.post("/accounts/2/token", "").status() == 403
      expect client.post("/accounts", `{"name":"eve","role":"manager"}`).status() == 403
      expect client.get("/accounts").status() == 403
    }

    expect admin().post("/accounts/2/token", "").status() == 201
    expect admin().delete("/accounts/3/token").status() == 204
    expect ann.get("/groups").status() == 401 and tess.get("/groups").status() == 401
  })
}

test "a member belongs to a group, and staff to none" {
  with_server(() => {
    _ = add_group("Optics")
    expect admin().post("/accounts", `{"name":"a","role":"member"}`).status() == 400
    expect admin().post("/accounts", `{"name":"a","role":"member","group_id":9}`).status() == 404
    expect admin().post("/accounts", `{"name":"a","role":"manager","group_id":1}`).status() == 400
    expect admin().get("/accounts").int_at("items.size") == 1
  })
}

test "a revoked manager can't get a new token by a request that had already begun" {
  with_server(() => {
    mia = add_manager("mia")
    (issued, _) = tasks.all(
      () => mia.with_slow_body(200ms).post("/accounts/2/token", "\{}"),
      () => {
        wait(50ms)
        expect admin().delete("/accounts/2/token").status() == 204
      },
    )

    expect issued.status() == 401
  })
}

// This finds each route by itself, including any that's added later.
test "no route serves a request whose token ended while its body was arriving" {
  role = each("member", "technician", "manager")
  ending = each("DELETE", "POST")
  with_server(() => {
    _ = match role {
      "member" => add_member("eve", add_group("Optics"))
      "technician" => add_technician("eve")
      else => add_manager("eve")
    }

    for (method, pattern) in served_routes() {
      path = pattern.replace(":id", "99").replace(":month", "2027-01")
      eve = with_token("eve", admin().post("/accounts/2/token", "").text_at("token"))
      if path == "/healthz" or eve.call(method, path, "\{}").status() == 403 { continue }

      (reply, _) = tasks.all(
        () => eve.with_slow_body(200ms).call(method, path, "\{}"),
        () => {
          wait(50ms)
          expect admin().call(ending, "/accounts/2/token", "").status() < 300
        },
      )

      expect (method, path, reply.status()) == (method, path, 401)
    }
  })
}

test "revoking the admin's token is refused, since only the setting can change it" {
  with_server(() => {
    refusal = add_manager("mia").delete("/accounts/1/token")
    expect outcome(refusal) == "409 token_is_setting"
    expect admin().get("/accounts").status() == 200
  })
}

test "whichever account it is, a token stops working just when a manager is told that it has" {
  (id, method) = (each(1..=4), each("DELETE", "POST"))
  with_server(() => {
    owners = [
      admin(),
      add_member("ann", add_group("Optics")),
      add_technician("t"),
      add_manager("m"),
    ]
    has_ended = add_manager("mia").call(method, "/accounts/{id}/token", "").status() < 300
    for at, owner in owners {
      expect owner.get("/groups").status() == if has_ended and at + 1 == id { 401 } else { 200 }
    }
  })
}
