// For scenes that go month by month. These date the lab's steps in a month that's already over,
// and expect them to be accepted.
import ../units { Volume }
import ./lab

// Returns the flask's id.
pub fn deliver_in(month: Str, group_id: Int, litres: Volume) -> Int {
  lab.deliver(group_id, "{group_id} in {month}", litres, on: "{month}-01")
}

pub fn take_back_in(month: Str, flask_id: Int, litres: Volume) {
  expect lab.take_back(flask_id, litres, on: "{month}-27").status() == 200
}

pub fn use_up_in(month: Str, group_id: Int, litres: Volume) {
  take_back_in(month, deliver_in(month, group_id, litres), 0)
}

pub fn recover_in(month: Str, group_id: Int, litres: Volume) {
  expect lab.recover(group_id, litres, on: "{month}-28").status() == 201
}
