// Who is calling, and which rows they may reach. A statement takes each table from one of these
// functions, so a handler can't forget to keep a member to their own group.

import error
import json { Json }
import keys
import sql { Everyone, Row, Rows, Writable }
import server/auth
import server/db { Tx }
import server/http { MaybeStaff, SignedIn, Staff }
import server/row
import server/row_ids { Id }
import server/tables
import server/verbs

// ## Callers
// A handler's first parameter is a User, a Technician or a Manager.

// In order of rank, since the library knows a role by its number. Each may do all that a lower one
// may. Technicians and managers are the lab's staff, and belong to no group.
pub type Role = member | technician | manager
pub Role is Json
pub Role is Row

// The first migration adds this account, which is a manager's.
pub const admin_id = 1

data TokenOwner is Row { id: Int, role: Role }

// Who signed in, and with which stored token. The admin's token is a setting, so it has no hash.
pub type Bearer { account_id: Text, token_hash: [u8; 32]? }

pub fn sign_in(request: http.SignInRequest, admin_token: keys.Key) -> auth.SignIn<Bearer> {
  proof = auth.verify_key("ADMIN_TOKEN", request.bearer(), admin_token) catch e {
    return auth.key_unavailable(e)
  }

  if proof is not none {
    return auth.by_proof_lookup_with_id(
      proof,
      _ => :found(Bearer { account_id: "{admin_id}", token_hash: none }, Int(Role.manager)),
      bearer => bearer.account_id,
    )
  }

  auth.by_hash_with_id(
    request.bearer(),
    hash => {
      owner = Accounts.whole().find_by_token<TokenOwner>("token_hash", hash) else return :unknown
      :found(Bearer { account_id: "{owner.id}", token_hash: hash }, Int(owner.role))
    },
    bearer => bearer.account_id,
  )
}

// A request signs in before its body has arrived, and its token may have ended since. So each
// `admit` looks again, in the handler's transaction.
fn check_token(edit tx: Tx, caller: SignedIn<Bearer>) {
  hash = caller.id.token_hash else return
  account = Accounts.readable(caller.owner())
  if tx.one<Int>("select id from {account} where token_hash = {hash}") is none {
    fail error.new(401, "That token has been revoked or replaced.", code: "token_ended")
  }
}

// Anyone who has signed in. Staff reach every group's rows, and a member only their own group's.
pub check User { reach: Reach }

type Reach = all_groups | one_group(Int)

pub User is verbs.Caller<Bearer> {
  checks = ["group"]

  fn admit(take by: MaybeStaff<Bearer>, _given: (), edit tx: Tx) -> User {
    check_token(edit tx, by.caller)
    if by.staff is not none { return User { reach: :all_groups } }
    account = Accounts.readable(by.caller.owner())
    group_id =
      row.required(tx.one<Int>("select group_id from {account} where group_id is not null"))
    User { reach: :one_group(group_id) }
  }
}

pub fn User.of_staff(_: Technician) -> User { User { reach: :all_groups } }

pub fn User.own_group(self) -> Int? {
  match @reach {
    :all_groups => none
    :one_group(id) => id
  }
}

// A technician or a manager.
pub check Technician { by: Staff<Bearer> }

pub Technician is verbs.Caller<Bearer> {
  checks = ["technician"]

  fn admit(take by: Staff<Bearer>, _given: (), edit tx: Tx) -> Technician {
    check_token(edit tx, http.caller_of_staff(by))
    Technician { by }
  }
}

pub check Manager { pub staff: Technician }

pub Manager is verbs.Caller<Bearer> {
  checks = ["manager"]
  role = Int(Role.manager)

  fn admit(take by: Staff<Bearer>, _given: (), edit tx: Tx) -> Manager {
    check_token(edit tx, http.caller_of_staff(by))
    Manager { staff: Technician { by } }
  }
}

// ## Tables

pub type Accounts {}

Accounts is tables.OfMember {
  name = "account"
  member_column = "id"
  fixed = ["role", "group_id"]
}

pub Accounts is row_ids.Table {
  Key = Int
  fn column() -> row_ids.Column { Accounts.whole().ids_in("id") }
}

pub fn accounts(manager: Manager) -> Writable<Accounts, Everyone> {
  Accounts.whole().for_staff(manager.staff.by)
}

pub type Groups {}
Groups is tables.Shared { name = "research_group" }

pub Groups is row_ids.Table {
  Key = Int
  fn column() -> row_ids.Column { Groups.whole().ids_in("id") }
}

pub fn groups(_: Manager) -> Writable<Groups, Everyone> { Groups.rows() }

pub fn visible_groups(user: User) -> Rows<Groups> {
  match user.reach {
    :all_groups => Groups.rows().read_only()
    :one_group(id) => Groups.rows().where("id = {id}").read_only()
  }
}

pub type Flasks {}
Flasks is tables.Shared { name = "flask" }

pub Flasks is row_ids.Table {
  Key = Int
  fn column() -> row_ids.Column { Flasks.whole().ids_in("id") }
}

pub fn flasks(_: Technician) -> Writable<Flasks, Everyone> { Flasks.rows() }

// For showing the flasks of an order or a delivery that the caller can see.
pub fn flask_details() -> Rows<Flasks> { Flasks.rows().read_only() }

pub fn flasks_in_store() -> Rows<Flasks> {
  flask_details().where("""
    not exists (
      select 1 from {Deliveries.rows()}
      where delivery.flask_id = flask.id and delivery.returned_on is null)
    """)
}

pub type Fills {}
Fills is tables.Shared { name = "fill" }

pub fn fills(_: Technician) -> Writable<Fills, Everyone> { Fills.rows() }

pub type Orders {}

Orders is tables.Shared {
  name = "helium_order"
  fixed = ["group_id", "litres", "needed_on"]
}

pub fn orders(user: User) -> Writable<Orders, Everyone> {
  match user.reach {
    :all_groups => Orders.rows()
    :one_group(id) => Orders.rows().restrict_to("group_id = {id}")
  }
}

pub type Reservations {}
Reservations is tables.Shared { name = "reservation" }

pub fn visible_reservations(user: User) -> Rows<Reservations> {
  Reservations.rows().read_only().where("order_id in (select helium_order.id from {orders(user)})")
}

// Every group's, whoever is calling. package.stet lets only reservations.stet call this.
pub fn for_planning() -> (Rows<Orders>, Writable<Reservations, Everyone>) {
  (Orders.rows().read_only(), Reservations.rows())
}

pub type Deliveries {}

Deliveries is tables.Shared {
  name = "delivery"
  fixed = ["flask_id", "order_id", "group_id", "handed_on", "measured_before_on", "leftover_of"]
}

pub fn deliveries(_: Technician) -> Writable<Deliveries, Everyone> { Deliveries.rows() }

pub fn visible_deliveries(user: User) -> Rows<Deliveries> {
  match user.reach {
    :all_groups => Deliveries.rows().read_only()
    :one_group(id) => Deliveries.rows().where("group_id = {id}").read_only()
  }
}

pub type Recoveries {}

Recoveries is tables.Shared {
  name = "recovery"
  fixed = ["group_id", "litres", "recovered_on"]
}

pub fn recoveries(_: Technician) -> Writable<Recoveries, Everyone> { Recoveries.rows() }

pub fn visible_recoveries(user: User) -> Rows<Recoveries> {
  match user.reach {
    :all_groups => Recoveries.rows().read_only()
    :one_group(id) => Recoveries.rows().where("group_id = {id}").read_only()
  }
}

pub type ClosedMonths {}
ClosedMonths is tables.Shared { name = "closed_month" }

pub fn closed_months(_: Technician) -> Rows<ClosedMonths> { month_details() }

// For showing the prices of a bill that the caller can see, and finding which months are open.
pub fn month_details() -> Rows<ClosedMonths> { ClosedMonths.rows().read_only() }

pub type Bills {}
Bills is tables.Shared { name = "bill" }

pub fn visible_bills(user: User) -> Rows<Bills> {
  match user.reach {
    :all_groups => Bills.rows().read_only()
    :one_group(id) => Bills.rows().where("group_id = {id}").read_only()
  }
}

pub type LateCredits {}
LateCredits is tables.Shared { name = "late_credit" }

pub fn visible_late_credits(user: User) -> Rows<LateCredits> {
  match user.reach {
    :all_groups => LateCredits.rows().read_only()
    :one_group(id) => LateCredits.rows().where("group_id = {id}").read_only()
  }
}

pub type DueAtClosing {}
DueAtClosing is tables.Shared { name = "due_at_closing" }

pub fn due_at_closing(_: Technician) -> Rows<DueAtClosing> { DueAtClosing.rows().read_only() }

pub fn for_closing(
  _: Manager,
) -> (
  Writable<ClosedMonths, Everyone>,
  Writable<Bills, Everyone>,
  Writable<LateCredits, Everyone>,
  Writable<DueAtClosing, Everyone>,
) {
  (ClosedMonths.rows(), Bills.rows(), LateCredits.rows(), DueAtClosing.rows())
}
