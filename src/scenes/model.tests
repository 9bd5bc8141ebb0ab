// Generated histories of the whole lab. history.tests plays them, and says what's compared.
import keys
import random { Rng }
import server/scenarios
import ../units { Volume }
import ./hard_cases { Case }
import ./history { Action, Entered, play }
import ./lab { AmountUpTo100 }

with scenarios, keys.Keys, keys.KeyChecks = lab.fake_keys()

type Actions = List<Action> where it.size <= 20

// These are short, so a failure is shrunk to a few actions.
test "the orders and the bills agree with a plain ledger" (actions: Actions) {
  set_time_limit(5m)
  opening: List<Action> = [:add_flask(80.5, 1.25), :order(1, 50, 3), :order(2, 70.25, 1), :wait(2)]
  _ = play(opening + actions)
}

// An order for 100 is promised three flasks that a sooner order wants, and collects the first.
fn part_collected(ahead: history.Days, below_forecast: history.Little) -> List<Action> {
  [
    :add_flask(40, 0),
    :add_flask(30, 0),
    :add_flask(30 + Volume(0.25) * ahead, 0.25),
    :order(1, 100, ahead),
    :order(2, 100, 0),
    :collect(0, below_forecast),
  ]
}

type AboutAWeek = Int where 0 <= it <= 8
type FewActions = List<Action> where it.size <= 6

test "a promise lasts as long as it should, whatever follows the first handover" (
  ahead: AboutAWeek,
  below_forecast: history.Little,
  actions: FewActions,
) {
  set_time_limit(5m)
  _ = play(part_collected(ahead, below_forecast) + actions)
}

// Half are a multiple of 25, which makes for ties and for exact fits.
fn draw_litres(edit rng: Rng) -> AmountUpTo100 {
  Volume.units(if rng.chance(0.5) { 2500 * rng.between(1, 4) } else { rng.between(1, 10_000) })
}

fn draw_action(edit rng: Rng) -> Action {
  (one, other, group) = (rng.below(60), rng.below(60), rng.between(1, 3))
  litres = draw_litres(edit rng)
  little = Volume.units(if rng.chance(0.3) { 0 } else { rng.between(1, 200) })
  left = if rng.chance(0.3) { 100 * rng.below(2) } else { rng.between(0, 100) }
  days = rng.between(0, 12)
  ago = if rng.chance(0.7) { 0 } else { rng.between(1, 20) }

  match rng.below(100) {
    0..=12 => :fill(one, litres, ago)
    13..=14 => :set_boil_off(one, little)
    15..=26 => :order(group, litres, days)
    27..=30 => :cancel(one)
    31..=37 => :collect(one, little)
    38..=45 => :hand_over(one, other, :below_forecast(little), false, ago)
    46..=59 => :take_back(one, left, ago)
    60..=63 => :correct_out(one, litres)
    64..=67 => :correct_back(one, left)
    68..=76 => :recover(group, litres, ago)
    77..=79 => :delete_gas(one)
    80..=91 => :wait(days)
    92..=95 => :close_oldest(little)
    else => :close_last_month(little)
  }
}

// Each of these comes once in ten steps, since chance alone wouldn't reach its cases.
fn rare_actions(edit rng: Rng, step: Int) -> List<Action> {
  (one, left, days) = (rng.below(60), rng.between(0, 100), rng.between(0, 40))

  // The kinds of an action take turns, so that each history has all of them.
  turn = step / 10
  (is_second_turn, is_third_turn) = (turn % 2 == 0, turn % 3 == 0)
  too_high: List<Entered> = [:above_forecast(0.01), :from_tag, :above_tag]

  match step % 10 {
    1 => [:set_due(one, days)]
    2 => [if is_third_turn { :set_any_due(one, 0) } else { :set_due(one, -days) }]
    3 => [:return_by_mistake(one, left)]
    4 => [:hand_over(one, 0, too_high[turn % too_high.size], remeasured: is_second_turn, ago: 0)]
    5 => [if is_third_turn { :undo_any_handover(one) } else { :undo_handover(one) }]
    6 => [:undo_return(one)]
    7 => [:correct_to_nearly_all(one, is_under: false), :correct_to_nearly_all(one, is_under: true)]
    9 => [:correct_earlier(one, left, remeasured: is_third_turn)]
    else => []
  }
}

// Several months of a lab with five flasks, so that each goes out again and again.
fn long_history(seed: u64) -> List<Action> {
  var rng = random.new(seed)
  var actions: List<Action> = []
  for boil_off in [0, 25, 50, 100, 125] {
    actions.push(:add_flask(draw_litres(edit rng), Volume.units(boil_off)))
  }

  for step in 0..200 {
    actions.push(draw_action(edit rng))
    actions.append(rare_actions(edit rng, step))

    // The lab shuts for the summer, which leaves a month that can be skipped.
    if step == 120 {
      for _ in 0..4 { actions.append([:wait(20), :close_oldest(1)]) }
      actions.append([:wait(20), :wait(20), :wait(20), :wait(20), :close_last_month(1)])
    }
  }

  actions
}

// Each seed takes a few seconds.
type Seed = u64 where it < 48

test "a long history agrees with the ledger" (seed: Seed) {
  set_time_limit(5m)
  _ = play(long_history(seed))
}

test "a few long histories reach each of the hard cases" {
  set_time_limit(5m)
  var reached = play(slow_cryostat())
  reached.add_all(play(misread_leftover()))
  reached.add_all(play(part_collected(1, 1) + [Action.wait(5), :wait(1)]))
  for seed in 0..4 { reached.add_all(play(long_history(u64(seed)))) }
  expect Case.all.filter(case => not reached.has(case)) == []
}

// Hands a new, full flask to a group. Of up to six records, a Pick of 59 is the newest.
fn delivery(group: history.Group, litres: AmountUpTo100) -> List<Action> {
  [:add_flask(litres, 1), :order(group, litres, 0), :hand_over(59, 0, :below_forecast(0), false, 0)]
}

// A group loses helium for three months before any gas comes back, which chance alone seldom gives.
fn slow_cryostat() -> List<Action> {
  month: List<Action> = [:wait(16), :wait(16), :close_last_month(2)]
  losing = delivery(1, 33.33) + [Action.take_back(0, 0, 0)] + month
  recovering = [Action.recover(1, 41.07, 0)] + month
  [losing, losing, losing, recovering, recovering, recovering].flat_map(actions => actions)
}

// A leftover is corrected after its flask has waited in the store and gone out again.
fn misread_leftover() -> List<Action> {
  passed_on: List<Action> = [:take_back(0, 80, 0), :wait(20), :order(2, 60, 0), :collect(0, 0)]
  corrections: List<history.Percent> = [60, 79, 59, 90, 80, 70, 75, 74]
  delivery(1, 100)
    + passed_on
    + corrections.map(left => Action.correct_earlier(0, left, left == 70))
}

test "gas is carried over several months, and credited once" {
  month: List<Action> = [:wait(17), :wait(17), :close_last_month(2)]
  reached = play(
    [
      delivery(1, 100),
      delivery(2, 30),
      delivery(1, 50),
      [:recover(1, 90, 0), :recover(1, 90, 0)],
      month,
      month,
      [:take_back(0, 20, 0), :take_back(0, 0, 0)],
      month,
      [:take_back(0, 50, 0)],
      month,
      delivery(1, 10),
      [:take_back(0, 0, 0)],
    ].flat_map(actions => actions)
  )

  expect reached.has(:gas_brought_forward)
}
