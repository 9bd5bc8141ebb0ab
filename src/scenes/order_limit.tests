// The limit on a group's open orders.
import json
import keys
import sql
import tasks
import server/scenarios
import server/test_db
import ../database { Migrations }
import ../main
import ../units { Volume }
import ./lab {
  add_flask, add_group, add_member, admin, hand_over, order, take_back, undo_handover, with_server,
}

with scenarios, keys.Keys, keys.KeyChecks = lab.fake_keys()

const today: Str = "2027-03-01"

test "orders that have been handed 98% leave room for 200 more" {
  set_time_limit(5m)
  with_server(() => {
    (ann, a) = (add_member("ann", add_group("Optics")), add_flask("A", 100))
    for id in 1..=200 {
      _ = (order(ann, 100, today), hand_over(a, id, 98), take_back(a, 98))
    }

    for _ in 0..200 { expect order(ann, 100, today).status() == 201 }
    expect order(ann, 100, today).text_at("code") == "too_many_orders"

    correction = `{"litres_out":97.99,"litres_back":0}`
    expect admin().patch("/deliveries/200", correction).status() == 200
    for (id, status) in [(201, 409), (202, 201)] {
      _ = ann.post("/orders/{id}/cancel", "")
      expect order(ann, 100, today).status() == status
    }
  })
}

type Litres = Volume where 1 <= it <= 200
type Hair = Volume where -0.02 <= it <= 0.02
type Handed = nothing | any_level(Litres) | near_98_percent(Hair)
type Then = left | cancelled | undone
data Placed { litres: Litres, handed: Handed, then: Then }

test "a group has room for just 200 orders that still need a flask" (orders: [Placed; 12]) {
  set_time_limit(5m)
  rows: Sql = """
    insert into research_group (name) values ('Optics'), ('Magnets');
    insert into helium_order (group_id, litres, needed_on)
    select id, 1, '2028-01-01' from research_group, generate_series(1, 200 - 12)
    """

  test_db.run(main.main, Migrations.steps, inserts: [rows], () => {
    ann = add_member("ann", 1)
    var room = 12
    for at, placed in orders {
      handed: Volume = match placed.handed {
        :nothing => 0
        :any_level(litres) => litres
        :near_98_percent(hair) => Volume.units(placed.litres.units * 98 / 100) + hair
      }

      id = order(ann, placed.litres, today).int_at("id")
      if handed > 0 {
        body = json.object().put("order_id", id).put("litres", handed).put("reassign", true)
        delivery_id =
          admin().post("/flasks/{add_flask("{at}", handed)}/handover", body.finish()).int_at("id")
        if placed.then is :undone { expect undo_handover(delivery_id).status() == 204 }
      }

      if placed.then is :cancelled {
        _ = ann.post("/orders/{id}/cancel", "")
      } else if placed.then is :undone or handed.units * 50 < placed.litres.units * 49 {
        room -= 1
      }
    }

    statuses = tasks.map_index(room + 1, _ => order(ann, 1, today).status())
    expect statuses.sorted() == List.filled(room, 201) + [409]
  })
}
