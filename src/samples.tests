// The dates, flavors and other values that many tests use.
import time { Date, TimeOfDay }
import ../share/recipe { Recipe }
import ../share/setup { Minutes, Setup }
import ../share/trace { Trace, Traces }
import ./day { Day }
import ./line_up
import ./schedule { Lot }

// ## Days

// A scene begins on this Monday, an hour after `setup_of` starts a day.
pub const monday = Date { year: 2027, month: 3, day: 1 }
pub const tuesday = Date { year: 2027, month: 3, day: 2 }
pub const wednesday = Date { year: 2027, month: 3, day: 3 }

// The day starts at eight. A batch is four tubs and takes 20 minutes, and a wash takes 15.
pub fn setup_of(minutes: Minutes) -> Setup {
  starts_at = TimeOfDay { hour: 8, minute: 0, second: 0, ms: 0 }
  Setup { starts_at, minutes, tubs_per_batch: 4, batch_minutes: 20, wash_minutes: 15 }
}

pub fn day_of(minutes: Minutes, lots: [Lot], allergens: [Trace] = []) -> Day {
  Day {
    setup: setup_of(minutes),
    starts: Moment.epoch() + 8h,
    lots: line_up.arrange(lots, allergens),
  }
}

// A lot whose traces are the words in `traces`.
pub fn lot(flavor_id: Str, traces: Str, tubs: Size = 1) -> Lot {
  words = traces.words().list().filter_map(word => Trace.of(word))
  Lot { flavor_id, traces: Traces.of(words) else panic("too many traces"), tubs }
}

// ## Flavors

pub const vanilla = Recipe { name: "Vanilla" }
pub const sweet_cream = Recipe { name: "Sweet Cream" }
pub const chocolate = Recipe { name: "Chocolate", traces: ["cocoa"] }
pub const coffee = Recipe { name: "Coffee", traces: ["coffee"] }
pub const matcha = Recipe { name: "Matcha", traces: ["green"] }
pub const mint = Recipe { name: "Mint", traces: ["mint"] }
pub const butter_pecan = Recipe { name: "Butter Pecan", traces: ["nuts"] }
pub const strawberry = Recipe { name: "Strawberry", traces: ["pink"] }
pub const mocha = Recipe { name: "Mocha", traces: ["cocoa", "coffee"] }
pub const rocky_road = Recipe { name: "Rocky Road", traces: ["cocoa", "nuts"] }
pub const pistachio = Recipe { name: "Pistachio", traces: ["green", "nuts"] }
pub const raspberry = Recipe { name: "Raspberry", traces: ["pink", "seeds"] }

// ## Screens

pub const tuesdays_menu = "/days/2027-03-02"
pub const tuesdays_run = "/days/2027-03-02/run"
pub const following_tuesday = "/days/2027-03-02/follow"

// Why a restaurant may not follow a run.
pub const still_open = "Orders for that day haven't closed yet, so there's no run to follow."
pub const no_tubs = "You have no tubs on that day, so there's no run to follow."
