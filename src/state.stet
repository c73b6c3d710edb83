// What the server saves. Rows are held in memory, and each change is synced to a log on disk before
// the reply is sent. rules.stet says which changes are allowed.
part respelling
part rules
part state_proofs

import calls
import time { Date }
import unicode
import zone
import server/members
import server/private_rows { Private }
import server/saved_state
import server/store
import ../share/recipe { Recipe }
import ../share/trace { Trace, Traces, respelled, respelled_traces }
import ./day { Day }
import ./line_up
import ./order { Cancellation, Order }
import ./roles { Role }
import ./schedule { Lot }

// A form shows the message that follows each `where`.
pub type UserName = Text
  where not it.is_blank() and it.char_count() <= 100, "Enter a name of up to 100 characters."

pub data Flavor { recipe: Recipe, is_on_menu: Bool = true }
pub data FlavorIndexes { name: store.Index<Text> }

pub FlavorIndexes is store.Indexes<Text, Flavor> {
  fn add_keys(edit self, _id: Text, flavor: Flavor) {
    @name.add_unique(unicode.name_key(flavor.recipe.name))
  }
}

pub type State {
  // By user id. Show these to others, and not email addresses.
  pub names: store.Table<Text, UserName> = store.Table(),
  pub flavors: store.Table<Text, Flavor, store.InMemory, FlavorIndexes> = store.Table(),  // by id
  pub days: store.Table<Date, Day> = store.Table(),
  // By date and restaurant. Read these through access.stet.
  pub orders: store.Table<(Date, Text), Private<Order>> = store.Table(),
  pub allergens: Traces = [],  // Only makers are shown these.
  respellings: Int = 0,  // Only respelling.stet changes this, so the rules can tell its change.
}

pub State is store.Tables

pub fn State.flavor(self, id: Str) -> Flavor {
  @flavors.get(id) else fail calls.not_found("There's no such flavor.")
}

pub fn State.flavors_by_name(self) -> List<(Text, Flavor)> {
  @flavors.all_by(it => it.name).to_list()
}

pub fn State.day(self, date: Date) -> Day {
  @days.get(date) else fail calls.not_found("There's no production day on that date.")
}

// Whatever changes a day saves it through this, which refuses one that would overrun.
pub fn State.save_day(edit self, date: Date, planned: Day) {
  claim succeeds == planned.fits()

  if not planned.fits() {
    (needed, minutes) = (planned.minutes_used(), planned.setup.minutes)
    fail calls.invalid(
      "The tubs for {in_words(date)} would take {needed} minutes with their washes, and that day would have only {minutes}."
    )
  }

  @days.put(date, planned)
}

// An empty order has no row, so that its day can be deleted.
pub fn State.save_order(edit self, date: Date, restaurant_id: Text, take placed: Order) {
  claim totals_follow_order(old self, self, date, restaurant_id)
  claim every id: Text { @tubs_ordered(date, restaurant_id, id) == placed.tubs_of(id) }

  if placed.is_empty() {
    @orders.remove((date, restaurant_id))
  } else {
    @orders.put((date, restaurant_id), Private(restaurant_id, placed))
  }

  proof one_order_moves_totals(old self, self, date, restaurant_id)
}

pub fn State.has_current_traces(self, planned: Day) -> Bool {
  planned.lots.all(
    lot => @flavors.get(lot.flavor_id) is some(flavor) and flavor.recipe.traces == lot.traces
  )
}

pub fn in_words(date: Date) -> Text { zone.format("%A, %B %-d", date.start_of_day()) }

pub const database = saved_state.Database<State>.new()

// Users sign in with an email address that they've shown is theirs. Their session is in a cookie.
pub const store_options: saved_state.Options = saved_state.Options {
  members: members.Options {
    token_transport: :cookie,
    names: :confirmed_emails,
    // So that an admin who leaves can be removed by another. Any admin can then demote or disable
    // the rest, so say that in your README.
    top_role: Role.admin.rank(),
  },
}
