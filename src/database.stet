// The tables. `stet test` checks every statement in the program against them. README.md's
// "Upgrading" names the older builds.
import server/db
import server/db_rules
import server/idempotency_sql
import server/jobs_sql

pub type Migrations {}

// At startup the server runs any of these that it hasn't run before. To change a table, add a step
// at the end, and never edit one that has run. For a rule that spans rows, such as a total, add a
// step from server/db_rules (`stet doc SQL-RULES.checked`).
pub Migrations is db.Schema {
  steps = [
    // Another app has another id, so neither starts on the other's database. Only change it if you
    // copy this project to begin a new app.
    db.app_id("b672b96b13b2597d"),
    idempotency_sql.create_table,
    db.step(
      "create_group",
      "create table research_group (id bigserial primary key, name text not null unique)",
    ),
    db.step(
      "create_account",
      """
        create table account (
          id bigserial primary key,
          name text not null,
          role text not null check (role in ('member', 'technician', 'manager')),
          group_id bigint references research_group,
          token_hash bytea unique,
          constraint members_have_a_group check ((role = 'member') = (group_id is not null)));
        insert into account (name, role) values ('admin', 'manager')
        """,
    ),
    db.step(
      "create_flask",
      """
        create table flask (
          id bigserial primary key,
          label text not null unique,
          capacity numeric(8, 2) not null check (capacity > 0),
          boil_off_per_day numeric(8, 2) not null check (boil_off_per_day >= 0),
          litres numeric(8, 2) not null check (litres between 0 and capacity),
          measured_on date not null);
        create table fill (
          id bigserial primary key,
          flask_id bigint not null references flask,
          litres numeric(8, 2) not null check (litres >= 0),
          filled_on date not null);
        create index fill_by_flask on fill (flask_id, id)
        """,
    ),
    jobs_sql.create_calls_table,
    db.step(
      "create_order",
      """
        create table helium_order (
          id bigserial primary key,
          group_id bigint not null references research_group,
          litres numeric(8, 2) not null check (litres > 0),
          needed_on date not null,
          delivered numeric(18, 2) not null default 0 check (delivered >= 0),
          is_cancelled boolean not null default false,
          status text not null generated always as (
            case when is_cancelled then 'cancelled' when delivered >= litres then 'delivered'
            else 'open' end) stored);
        create index order_by_day on helium_order (needed_on, id);
        create index order_by_group on helium_order (group_id, needed_on, id);
        create index open_order on helium_order (group_id) where status = 'open';
        create table reservation (
          flask_id bigint primary key references flask,
          order_id bigint not null references helium_order,
          is_promised boolean not null);
        create index reservation_by_order on reservation (order_id)
        """,
    ),
    db.step(
      "create_delivery",
      """
        alter table helium_order add unique (id, group_id);
        create table delivery (
          id bigserial primary key,
          flask_id bigint not null references flask,
          order_id bigint not null,
          group_id bigint not null,
          litres_out numeric(8, 2) not null check (litres_out > 0),
          handed_on date not null,
          due_on date not null check (due_on >= handed_on),
          litres_back numeric(8, 2) check (litres_back between 0 and litres_out),
          returned_on date check (returned_on >= handed_on),
          constraint returns_have_a_level check ((returned_on is null) = (litres_back is null)),
          foreign key (order_id, group_id) references helium_order (id, group_id));
        create unique index out_with_one_group on delivery (flask_id) where returned_on is null;
        create index delivery_by_flask on delivery (flask_id, id);
        create index delivery_by_order on delivery (order_id);
        create index delivery_by_group on delivery (group_id, id);
        create index delivery_by_return on delivery (returned_on)
        """,
    ),
    db_rules.always(
      "delivered_adds_up",
      "helium_order",
      """
        delivered = (
          select coalesce(sum(litres_out), 0) from delivery where order_id = helium_order.id)
        """,
    ),
    db_rules.always(
      "reserved_is_in_store",
      "reservation",
      """
        not exists (
          select 1 from delivery where flask_id = reservation.flask_id and returned_on is null)
        """,
    ),
    db.step(
      "create_recovery",
      """
        create table recovery (
          id bigserial primary key,
          group_id bigint not null references research_group,
          litres numeric(8, 2) not null check (litres > 0),
          recovered_on date not null);
        create index recovery_by_group on recovery (group_id, id);
        create index recovery_by_day on recovery (recovered_on)
        """,
    ),
    // A month is kept as text, such as 2027-03, which sorts in the order of time.
    db.step(
      "create_bill",
      """
        create table closed_month (
          month text collate "C" primary key,
          recovered_price numeric(7, 2) not null check (recovered_price >= 0),
          lost_price numeric(7, 2) not null check (lost_price > recovered_price),
          plant_loss_litres numeric(8, 2) not null check (plant_loss_litres >= 0),
          plant_loss_cost numeric(18, 2) not null,
          total numeric(18, 2) not null);
        create table bill (
          month text collate "C" not null references closed_month,
          group_id bigint not null references research_group,
          litres_taken numeric(18, 2) not null,
          litres_returned numeric(18, 2) not null,
          gas_recovered numeric(18, 2) not null,
          gas_brought_forward numeric(18, 2) not null,
          litres_credited numeric(18, 2) not null,
          litres_lost numeric(18, 2) not null,
          gas_carried_forward numeric(18, 2) not null,
          helium_charge numeric(18, 2) not null,
          recovery_credit numeric(18, 2) not null,
          plant_loss_share numeric(18, 2) not null,
          total numeric(18, 2) not null,
          primary key (month, group_id),
          constraint credit_within_use check (litres_credited <= litres_taken - litres_returned),
          constraint lines_add_up check (total = helium_charge - recovery_credit + plant_loss_share));
        create index bill_by_group on bill (group_id, month)
        """,
    ),
    db_rules.always(
      "bills_add_up",
      "closed_month",
      """
        total = (select coalesce(sum(total), 0) from bill where month = closed_month.month)
        and plant_loss_cost = (
          select coalesce(sum(plant_loss_share), 0) from bill where month = closed_month.month)
        """,
    ),
    db_rules.on_update("month_is_final", "closed_month", "false"),
    db_rules.on_delete("month_is_kept", "closed_month", "false"),
    db_rules.on_update("bill_is_final", "bill", "false"),
    db_rules.on_delete("bill_is_kept", "bill", "false"),
    db.step(
      "add_flask_measured_by",
      """
        alter table flask add column measured_by bigint references delivery;
        update flask set measured_by = (
          select id from delivery
          where id = (select max(id) from delivery where flask_id = flask.id)
            and coalesce(litres_back, litres_out) = flask.litres
            and coalesce(returned_on, handed_on) = flask.measured_on)
        """,
    ),
    // The next rules bill each record once. A bill has to agree with its group's records, a closing
    // can't leave a group out, and those records are then fixed.
    db_rules.on_insert(
      "bill_matches_records",
      "bill",
      """
        new.litres_taken + new.gas_recovered + new.gas_brought_forward > 0
        and new.litres_taken = (
          select coalesce(sum(litres_out), 0) from delivery
          where group_id = new.group_id and to_char(returned_on, 'YYYY-MM') = new.month)
        and new.litres_returned = (
          select coalesce(sum(litres_back), 0) from delivery
          where group_id = new.group_id and to_char(returned_on, 'YYYY-MM') = new.month)
        and new.gas_recovered = (
          select coalesce(sum(litres), 0) from recovery
          where group_id = new.group_id and to_char(recovered_on, 'YYYY-MM') = new.month)
        and new.gas_brought_forward = coalesce((
          select gas_carried_forward from bill
          where group_id = new.group_id and month < new.month order by month desc limit 1), 0)
        """,
    ),
    db_rules.on_insert(
      "closing_bills_everyone",
      "closed_month",
      """
        not exists (select 1 from closed_month where month > new.month)
        and not exists (
          select 1 from delivery
          where to_char(returned_on, 'YYYY-MM') <= new.month and not exists (
            select 1 from bill
            where group_id = delivery.group_id and month = to_char(delivery.returned_on, 'YYYY-MM')))
        and not exists (
          select 1 from recovery
          where to_char(recovered_on, 'YYYY-MM') <= new.month and not exists (
            select 1 from bill
            where group_id = recovery.group_id and month = to_char(recovery.recovered_on, 'YYYY-MM')))
        and not exists (
          select 1 from bill earlier
          where gas_carried_forward > 0 and month < new.month and not exists (
            select 1 from bill where group_id = earlier.group_id and month > earlier.month))
        """,
    ),
    db_rules.on_insert(
      "handover_in_open_month",
      "delivery",
      "not exists (select 1 from closed_month where month >= to_char(new.handed_on, 'YYYY-MM'))",
    ),
    db_rules.on_update(
      "billed_delivery_is_final",
      "delivery",
      """
        new.flask_id = old.flask_id and new.group_id = old.group_id
        and new.handed_on = old.handed_on and new.due_on = old.due_on
        and not exists (
          select 1 from closed_month
          where month >= to_char(least(old.returned_on, new.returned_on), 'YYYY-MM'))
        """,
    ),
    db_rules.on_delete("delivery_is_kept", "delivery", "false"),
    db_rules.on_insert(
      "gas_in_open_month",
      "recovery",
      "not exists (select 1 from closed_month where month >= to_char(new.recovered_on, 'YYYY-MM'))",
    ),
    db_rules.on_update("gas_is_final", "recovery", "false"),
    db_rules.on_delete(
      "billed_gas_is_kept",
      "recovery",
      "not exists (select 1 from closed_month where month >= to_char(old.recovered_on, 'YYYY-MM'))",
    ),
    // The flask's last level before the handover, and the delivery whose leftover that was, if it
    // hadn't been filled since. Build 1's deliveries have neither.
    db.step(
      "add_delivery_litres_before",
      """
        alter table delivery
          add column litres_before numeric(8, 2),
          add column leftover_of bigint unique references delivery,
          add constraint level_only_falls check (litres_out <= litres_before)
        """,
    ),
    // ADMIN_TOKEN is the admin's only token, so changing it locks out whoever had the account.
    db.step(
      "admin_has_no_stored_token",
      """
        update account set token_hash = null where id = 1;
        alter table account
          add constraint admin_has_no_stored_token check (id <> 1 or token_hash is null)
        """,
    ),
    // The day on which litres_before was measured. Deliveries from builds 1 and 2 don't have it.
    db.step(
      "add_delivery_measured_before_on",
      "alter table delivery add column measured_before_on date",
    ),
    db_rules.on_delete(
      "only_open_handover_is_undone",
      "delivery",
      """
        old.returned_on is null
        and not exists (select 1 from closed_month where month >= to_char(old.handed_on, 'YYYY-MM'))
        """,
    ),
    db_rules.drop("delivery_is_kept"),
    // Bills from builds 1 to 3 don't have it, since a bill is never changed.
    db.step(
      "add_bill_gas_uncredited",
      "alter table bill add column gas_uncredited numeric(18, 2) check (gas_uncredited >= 0)",
    ),
    // A late credit is on the bill of `month`, and is for litres that the bill of `lost_in` lost.
    db.step(
      "create_late_credit",
      """
        alter table bill
          add column late_credit numeric(18, 2) not null default 0,
          drop constraint lines_add_up,
          add constraint lines_add_up
            check (total = helium_charge - recovery_credit - late_credit + plant_loss_share);
        create table late_credit (
          month text collate "C" not null,
          group_id bigint not null,
          lost_in text collate "C" not null,
          litres numeric(18, 2) not null check (litres > 0),
          amount numeric(18, 2) not null check (amount >= 0),
          primary key (month, group_id, lost_in),
          foreign key (month, group_id) references bill,
          foreign key (lost_in, group_id) references bill);
        create index late_credit_by_loss on late_credit (lost_in, group_id)
        """,
    ),
    // A bill that has no gas_uncredited is from builds 1 to 3, and has no late credits.
    db_rules.always(
      "late_credits_add_up",
      "bill",
      """
        bill.late_credit = (
          select coalesce(sum(amount), 0) from late_credit
          where month = bill.month and group_id = bill.group_id)
        and coalesce(
          gas_recovered + gas_brought_forward - litres_credited - gas_carried_forward - gas_uncredited,
          0) = (
          select coalesce(sum(litres), 0) from late_credit
          where month = bill.month and group_id = bill.group_id)
        """,
    ),
    db_rules.on_insert(
      "late_credit_matches_loss",
      "late_credit",
      """
        new.lost_in < new.month
        and new.month <= to_char(to_date(new.lost_in, 'YYYY-MM') + interval '3 months', 'YYYY-MM')
        and exists (
          select 1 from bill join closed_month on closed_month.month = bill.month
          where bill.month = new.lost_in and bill.group_id = new.group_id and (
            select
              bill.litres_credited + sum(late.litres) <= bill.litres_taken - bill.litres_returned
              and bill.recovery_credit + sum(late.amount) = round(
                (bill.litres_credited + sum(late.litres))
                  * (closed_month.lost_price - closed_month.recovered_price), 2)
            from late_credit late where late.lost_in = bill.month and late.group_id = bill.group_id))
        """,
    ),
    db_rules.on_update("late_credit_is_final", "late_credit", "false"),
    db_rules.on_delete("late_credit_is_kept", "late_credit", "false"),
    // Each delivery that was out at a closed month's end, and its due day at the closing. Those
    // that weren't overdue have a row too, so that none can be added to the overdue list later.
    db.step(
      "create_due_at_closing",
      """
        create table due_at_closing (
          month text collate "C" not null references closed_month,
          delivery_id bigint not null references delivery,
          due_on date not null,
          primary key (month, delivery_id));
        create index due_at_closing_by_delivery on due_at_closing (delivery_id)
        """,
    ),
    // This comes before the fill, so that builds 1 to 4 can't close a month that the fill misses.
    db_rules.on_insert(
      "closing_saves_due_days",
      "closed_month",
      """
        not exists (
          select 1 from delivery
          where to_char(handed_on, 'YYYY-MM') <= new.month
            and (returned_on is null or to_char(returned_on, 'YYYY-MM') > new.month)
            and not exists (
              select 1 from due_at_closing where month = new.month and delivery_id = delivery.id))
        """,
    ),
    // No due day could be changed before this step.
    db.step(
      "fill_due_at_closing",
      """
        insert into due_at_closing
        select month, id, due_on from closed_month join delivery
          on to_char(handed_on, 'YYYY-MM') <= month
          and (returned_on is null or to_char(returned_on, 'YYYY-MM') > month)
        """,
    ),
    db_rules.on_insert(
      "due_at_closing_matches_delivery",
      "due_at_closing",
      """
        exists (
          select 1 from delivery
          where id = new.delivery_id and due_on = new.due_on
            and to_char(handed_on, 'YYYY-MM') <= new.month
            and (returned_on is null or to_char(returned_on, 'YYYY-MM') > new.month))
        """,
    ),
    db_rules.on_update("due_at_closing_is_final", "due_at_closing", "false"),
    db_rules.on_delete("due_at_closing_is_kept", "due_at_closing", "false"),
    // These two take the place of billed_delivery_is_final, which also fixed every due day.
    db_rules.on_update(
      "billed_delivery_is_fixed",
      "delivery",
      """
        new.flask_id = old.flask_id and new.group_id = old.group_id
        and new.handed_on = old.handed_on
        and not exists (
          select 1 from closed_month
          where month >= to_char(least(old.returned_on, new.returned_on), 'YYYY-MM'))
        """,
    ),
    db_rules.on_update(
      "due_day_only_changes_while_out",
      "delivery",
      "new.due_on = old.due_on or old.returned_on is null",
    ),
    // Builds 1 to 4 would show a changed due day in a closed month, so they mustn't start.
    db_rules.drop("billed_delivery_is_final").block_rollback(),
    // `router.change` saves each idempotency key for 24 hours, and has no setting for that. This
    // makes it 30 days, for every route. scenes/repeats.tests fails if the library stops going by
    // until_ms.
    db.step(
      "keep_keys_for_30_days",
      """
        create function keep_key_for_30_days() returns trigger language plpgsql as $$
          begin
            new.until_ms := floor(extract(epoch from new.at + interval '720 hours') * 1000);
            return new;
          end $$;
        create trigger keep_key_for_30_days before insert on acted_once
          for each row execute function keep_key_for_30_days()
        """,
    ),
  ]
}
