import time { TimeOfDay }
import ../share/setup { Minutes }
import ./drawn { DrawnFlavor, FewTraces, TraceBits, drawn_allergens, drawn_lots, lot_from_bits }
import ./plain_line { plain_minutes }
import ./plain_sheet
import ./samples { day_of, lot }

test "a day fits to the minute, with its washes" {
  lots = [lot("mint", "mint", 5), lot("coffee", "coffee", 1)]
  expect day_of(75, lots).minutes_used() == 75
  expect day_of(75, lots).fits() and not day_of(74, lots).fits()
}

test "the room for a flavor depends on whether it needs a wash" {
  planned = day_of(50, [lot("mint", "mint", 1)])
  expect planned.room_for("mint", ["mint"], []) == 7
  expect planned.room_for("plain", [], []) == 4
  expect planned.room_for("chip", ["cocoa", "mint"], []) == 4
  expect planned.room_for("coffee", ["coffee"], []) == 0
}

test "a day with an allergen early keeps its line as it loses tubs, until a fresh one fits" {
  planned = day_of(95, [
    lot("chocolate", "cocoa", 4), lot("rocky road", "cocoa nuts", 4), lot("matcha", "green", 4),
    lot("pistachio", "green nuts", 4),
  ])
  fewer = planned.after_order(lot("matcha", "green", 3), ["nuts"])
  expect fewer.keeps_order_of(planned) and fewer.tubs_of("matcha") == 3 and fewer.fits()
  expect fewer.after_order(lot("pistachio", "green nuts", 0), ["nuts"]).lots.map(it => it.flavor_id)
    == ["matcha", "chocolate", "rocky road"]
  expect not planned.after_order(lot("matcha", "green", 5), ["nuts"]).has_early_allergen(["nuts"])
}

test "a line that an earlier release saved stays, but the room goes by a fresh one" {
  lots: List<Lot> = [
    lot("coffee", "coffee", 4), lot("strawberry", "pink", 4), lot("raspberry", "pink seeds", 4),
    lot("mocha", "cocoa coffee", 4),
  ]
  saved = Day { ..day_of(115, []), lots }
  expect saved.minutes_used() == 110 and saved.room_for("plain", [], []) == 4
  expect saved.after_order(lot("mocha", "cocoa coffee", 3), []).minutes_used() == 95
}

type FewTubs = Int where 1 <= it <= 9
type SomeOrders = List<(TraceBits, FewTubs)> where 1 <= it.size <= 8

// A day that these orders fill, but for `spare` minutes.
fn filled_day(orders: SomeOrders, spare: u8) -> Day {
  lots = List.filled_by(orders.size, i => lot_from_bits(i, orders[i].0, orders[i].1))
  day_of(day_of(1, lots).minutes_used() + spare, lots)
}

test "tubs fit just when there's room for them" (orders: SomeOrders, spare: u8, other: TraceBits) {
  planned = filled_day(orders, spare)
  for wanted in planned.lots + [lot_from_bits(99, other, 0)] {
    room = planned.room_for(wanted.flavor_id, wanted.traces, [])
    for more in [1, room, room + 1] {
      expect planned.after_order(Lot { ..wanted, tubs: wanted.tubs + more }, []).fits()
        == (more <= room)
    }
  }
}

test "canceling tubs never makes a full day overrun" (orders: SomeOrders) {
  full = filled_day(orders, 0)
  for ordered in full.lots {
    for tubs in [0, ordered.tubs - 1] {
      expect full.after_order(Lot { ..ordered, tubs }, []).fits()
    }
  }
}

// ## With up to twelve traces, allergens, and other machines

type RichOrders = List<(DrawnFlavor, FewTubs)> where 2 <= it.size <= 7

fn rich_lots(orders: RichOrders) -> List<Lot> {
  var lots = drawn_lots(orders.map(it => it.0))
  for i, (_, tubs) in orders { lots[i].tubs = tubs }
  lots
}

// These limits keep the longest day within 24 hours.
type Machine { tubs_per_batch: FewTubs, batch_minutes: BatchMinutes, wash_minutes: WashMinutes }
type BatchMinutes = Int where 1 <= it <= 15
type WashMinutes = Int where 1 <= it <= 40

fn filled_day_on(machine: Machine, lots: [Lot], allergens: [Trace], spare: u8) -> Day {
  Machine { tubs_per_batch, batch_minutes, wash_minutes } = machine
  starts_at = TimeOfDay { hour: 0, minute: 0, second: 0, ms: 0 }
  setup = Setup { starts_at, minutes: 1, tubs_per_batch, batch_minutes, wash_minutes }
  minutes = plain_minutes(lots, setup, allergens) + spare
  Day { ..day_of(1, lots, allergens), setup: Setup { ..setup, minutes } }
}

test "on any machine, with up to twelve traces, the room is exact" (
  orders: RichOrders,
  listed: FewTraces,
  machine: Machine,
  spare: u8,
) {
  var lots = rich_lots(orders)
  lots[lots.size - 1].tubs = 0  // Nobody has ordered this flavor yet.

  allergens = drawn_allergens(listed)
  planned = filled_day_on(machine, lots[..lots.size - 1], allergens, spare)
  for i, wanted in lots {
    room = planned.room_for(wanted.flavor_id, wanted.traces, allergens)
    for more in [1, room, room + 1] {
      var larger = copy lots
      larger[i].tubs += more
      expect (plain_minutes(larger, planned.setup, allergens) <= planned.setup.minutes)
        == (more <= room)
      expect planned.after_order(larger[i], allergens).fits() == (more <= room)
    }
  }
}

test "on any machine, with up to twelve traces, canceling never overruns" (
  orders: RichOrders,
  listed: FewTraces,
  machine: Machine,
) {
  (lots, allergens) = (rich_lots(orders), drawn_allergens(listed))

  // An upgrade can leave a day that was lined up as if there were no allergens.
  full = filled_day_on(machine, lots, each(allergens, []), 0)
  for ordered in lots {
    for tubs in [0, ordered.tubs - 1] {
      expect full.after_order(Lot { ..ordered, tubs }, allergens).fits()
      expect full.cut_by(ordered.flavor_id, ordered.tubs - tubs).fits()
    }
  }
}

// ## In mid-run

type Move = tick(FewTubs) | untick | cancel(flavor: u8, tubs: FewTubs) | cancel_the_rest(flavor: u8)
type Moves = List<Move> where 4 <= it.size <= 24

// Makes the move if it's allowed, and compares the sheet with one that's changed on paper.
fn make_move(edit planned: Day, move: Move, flavor_ids: [Text]) {
  (sheet, ticks) = (planned.steps(), planned.steps_done)
  (flavor, wanted) = match move {
    :cancel(flavor, tubs) => (flavor, Int(tubs))
    :cancel_the_rest(flavor) => (flavor, 999)
    :tick(count) => {
      planned = planned.with_ticks(min(ticks + count, sheet.size))
      return
    }
    :untick => {
      if ticks > 0 { planned = planned.with_ticks(ticks - 1) }
      return
    }
  }

  id = flavor_ids[flavor % flavor_ids.size]
  unticked = plain_sheet.tubs_in(sheet[ticks..], id)
  expect planned.unticked_tubs(id) == unticked
  if unticked == 0 { return }
  tubs = min(wanted, unticked)
  planned = planned.cut_by(id, tubs)
  expect planned.steps() == plain_sheet.canceled(sheet, ticks, id, tubs)
}

test "a cancellation changes only unticked steps, as it would on paper" (
  orders: SomeOrders,
  moves: Moves,
) {
  var planned = filled_day(orders, 0)
  flavor_ids = planned.lots.map(it => it.flavor_id)
  for move in moves {
    earlier = copy planned
    make_move(edit planned, move, flavor_ids)
    expect planned.fits() and planned.keeps_ticked_steps_of(earlier)
    expect planned.keeps_order_of(earlier) and planned.keeps_washes_of(earlier)
  }
}

// This is the harm. The maker churns in order, and a batch that spoils is unticked and canceled,
// but its traces stay in the machine until the sheet says to wash.
test "no flavor is tainted, whichever batches spoil" (orders: SomeOrders, spoiled: u32) {
  var planned = filled_day(orders, 0), in_machine: Traces = [], churned = 0
  while planned.steps().get(planned.steps_done) is some(step) {
    ticks = planned.steps_done
    planned = planned.with_ticks(ticks + 1)
    :batch(batch) = step else {
      in_machine = []
      continue
    }

    expect in_machine.all(trace => batch.traces.has(trace))
    in_machine = batch.traces
    churned += 1
    if (spoiled >> churned) & 1 == 1 {
      planned = planned.with_ticks(ticks).cut_by(batch.flavor_id, batch.tubs)
    }
  }
}
