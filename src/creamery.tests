// A small creamery for scenes to start from, and what its people do there.
import calls { Edit, ExportCall, Seen }
import test_tabs { BrowserTab }
import time { Date }
import server/scenarios { TestClient }
import ../share/recipe { Recipe }
import ../share/setup { Minutes }
import ../share/trace { Traces }
import ./account { signed_in }
import ./allergens
import ./days
import ./flavors
import ./order { Tubs }
import ./orders { SeenFlavor }
import ./packing { OrderedTubs }
import ./people { invited }
import ./run
import ./samples {
  coffee, mint, mocha, raspberry, rocky_road, setup_of, strawberry, sweet_cream, tuesday, vanilla,
}

pub data Creamery {
  maker: TestClient,
  bistro: TestClient,
  diner: TestClient,
  flavor_ids: Map<Text, Text> = Map(),  // by name
}

pub type Restaurant = bistro | diner
pub type Orders = List<(Restaurant, Tubs, Recipe)>

// Adds two restaurants, opens Tuesday with `setup_of(minutes)`, and places the orders. The menu has
// Vanilla, Coffee, Mint and Mocha, and any other flavor that's ordered.
pub fn open_creamery(minutes: Minutes, placed: Orders = [], allergens: Traces = []) -> Creamery {
  maker = signed_in("admin")
  var shop = Creamery { maker, bistro: invited("bistro").0, diner: invited("diner").0 }
  for flavor in [vanilla, coffee, mint, mocha] { shop.add(flavor) }
  shop.maker.send(Server.days.open(tuesday, setup_of(minutes)))
  if not allergens.is_empty() { shop.list_allergens(allergens) }
  for (restaurant, tubs, flavor) in placed {
    if not shop.flavor_ids.has(flavor.name) { shop.add(flavor) }
    shop.order(shop.client_of(restaurant), tubs, flavor)
  }

  shop
}

// The sheet is Vanilla twice, Mint, a wash, Coffee and Mocha, in 115 minutes.
pub const shared_orders: Orders = [
  (:bistro, 3, mocha), (:bistro, 2, vanilla), (:bistro, 2, mint),
  (:diner, 4, coffee), (:diner, 3, vanilla),
]

// The sheet is Mint, a wash, Mocha twice, a wash and Rocky Road.
pub const three_flavors: Orders = [
  (:bistro, 4, mint),
  (:bistro, 8, mocha),
  (:bistro, 4, rocky_road),
]

// The sheet is Sweet Cream twice, Coffee, Mocha, a wash, Strawberry and Raspberry.
pub const five_flavors: Orders = [
  (:bistro, 6, sweet_cream), (:bistro, 4, coffee), (:bistro, 3, mocha),
  (:bistro, 2, strawberry), (:bistro, 4, raspberry),
]

pub fn batch_of_each(flavors: [Recipe]) -> Orders { flavors.map(it => (Restaurant.bistro, 4, it)) }

pub fn Creamery.client_of(self, restaurant: Restaurant) -> TestClient {
  if restaurant is :bistro { @bistro } else { @diner }
}

pub fn Creamery.add(edit self, flavor: Recipe) {
  @flavor_ids[flavor.name] = @maker.send(Server.flavors.add(flavor))
}

pub fn Creamery.id_of(self, flavor: Recipe) -> Text {
  @flavor_ids.get(flavor.name) else panic("no such flavor")
}

pub fn Creamery.restaurant_id(self, name: Str) -> Text {
  @maker.send(Server.people.list()).first_where(it => it.name == name)?.id
    else panic("no such restaurant")
}

pub fn Creamery.ordering(
  self,
  tubs: Tubs,
  flavor: Recipe,
  had: Tubs = 0,
  date: Date = tuesday,
) -> ExportCall<Tubs> {
  seen = SeenFlavor { id: @id_of(flavor), name: flavor.name, traces: flavor.traces }
  Server.orders.set_tubs(date, seen, Edit.of(had, tubs))
}

pub fn Creamery.order(
  self,
  restaurant: TestClient,
  tubs: Tubs,
  flavor: Recipe,
  had: Tubs = 0,
  date: Date = tuesday,
) {
  _ = restaurant.send(@ordering(tubs, flavor, had, date))
}

// Cancels some of the bistro's tubs of a flavor.
pub fn Creamery.canceling(self, tubs: Int, flavor: Recipe) -> ExportCall<()> {
  flavor_id = @id_of(flavor)
  had = @bistro.send(Server.orders.menu(tuesday)).items
    .sum(it => if it.id == flavor_id { it.ordered } else { 0 })
  seen = OrderedTubs {
    date: tuesday,
    restaurant_id: @restaurant_id("bistro"),
    flavor_id,
    tubs: had,
  }

  Server.packing.cancel(Seen.of(seen), tubs, "It spoiled.")
}

pub fn Creamery.editing(self, flavor: Recipe, edited: Recipe) -> ExportCall<Recipe> {
  Server.flavors.update(@id_of(flavor), Edit.of(flavor, edited))
}

pub fn Creamery.giving_traces(self, flavor: Recipe, traces: Traces) -> ExportCall<Recipe> {
  @editing(flavor, Recipe { ..flavor, traces })
}

pub fn Creamery.listing(self, traces: Traces) -> ExportCall<Traces> {
  Server.allergens.update(Edit.of(@maker.send(Server.allergens.list()), traces))
}

pub fn Creamery.list_allergens(self, traces: Traces) { _ = @maker.send(@listing(traces)) }

// Tuesday's steps and their minutes, as in "Mint, wash, Mocha: 55".
pub fn Creamery.sheet_in_words(self) -> Text {
  lines = @maker.send(Server.run.sheet(tuesday)).lines
  names = lines.map(line => if line.work is :churn(batch) { batch.name } else { "wash" })
  "{names.join(", ")}: {lines.sum(line => line.minutes)}"
}

pub fn Creamery.minutes_free(self) -> Int {
  @maker.send(Server.orders.menu(tuesday)).day.minutes_free
}

pub fn Creamery.ticking(self, position: Int, is_done: Bool = true) -> ExportCall<()> {
  sheet = @maker.send(Server.run.sheet(tuesday))
  Server.run.set_done(position, tuesday, Seen.of(sheet.lines[position].work), is_done)
}

// Closes Tuesday's orders, and ticks its first steps.
pub fn Creamery.churn(self, steps: Int) {
  @maker.send(Server.run.close_orders(tuesday))
  for position in 0..steps { @maker.send(@ticking(position)) }
}

// Types a trace into a flavor's form, or the allergens'.
pub fn enter_trace(tab: BrowserTab, field: Str, trace: Str) {
  tab.type(field, trace)
  tab.press_in(field, "enter")
}
