import time { TimeOfDay }
import ../share/setup { Minutes }
import ./line_up { TraceBits, lot_from_bits }
import ./schedule { lot }

// The day starts at eight. A batch is four tubs and takes 20 minutes, and a wash takes 15.
pub fn setup_of(minutes: Minutes) -> Setup {
  starts_at = TimeOfDay { hour: 8, minute: 0, second: 0, ms: 0 }
  Setup { starts_at, minutes, tubs_per_batch: 4, batch_minutes: 20, wash_minutes: 15 }
}

pub fn day_of(minutes: Minutes, lots: [Lot]) -> Day {
  Day { setup: setup_of(minutes), starts: Moment.epoch() + 8h, lots: line_up.arrange(lots) }
}

test "a day fits to the minute, with its washes" {
  lots = [lot("mint", "mint", 5), lot("coffee", "coffee", 1)]
  expect day_of(75, lots).minutes_used() == 75
  expect day_of(75, lots).fits() and not day_of(74, lots).fits()
}

test "the room for a flavor depends on whether it needs a wash" {
  planned = day_of(50, [lot("mint", "mint", 1)])
  expect planned.room_for("mint", ["mint"]) == 7
  expect planned.room_for("plain", []) == 4
  expect planned.room_for("chip", ["cocoa", "mint"]) == 4
  expect planned.room_for("coffee", ["coffee"]) == 0
}

type FewTubs = Int where 1 <= it <= 9
type SomeOrders = List<(TraceBits, FewTubs)> where 1 <= it.size <= 8

// A day that these orders fill, but for `spare` minutes.
fn filled_day(orders: SomeOrders, spare: u8) -> Day {
  lots = List.filled_by(orders.size, i => lot_from_bits(i, orders[i].0, orders[i].1))
  day_of(day_of(1, lots).minutes_used() + spare, lots)
}

test "tubs fit just when there's room for them" (orders: SomeOrders, spare: u8, other: TraceBits) {
  planned = filled_day(orders, spare)
  for wanted in planned.lots + [lot_from_bits(99, other, 0)] {
    room = planned.room_for(wanted.flavor_id, wanted.traces)
    for more in [1, room, room + 1] {
      expect planned.with_lot(Lot { ..wanted, tubs: wanted.tubs + more }).fits() == (more <= room)
    }
  }
}

test "canceling tubs never makes a full day overrun" (orders: SomeOrders) {
  full = filled_day(orders, 0)
  for ordered in full.lots {
    for tubs in [0, ordered.tubs - 1] { expect full.with_lot(Lot { ..ordered, tubs }).fits() }
  }
}
