// A small creamery for scenes to start from.
import calls { Edit, ExportCall, Seen }
import time { Date }
import server/scenarios { TestClient }
import ../share/recipe { Recipe, Traces }
import ../share/setup { Minutes }
import ./account { signed_in }
import ./allergens
import ./days
import ./flavors
import ./order { Tubs }
import ./orders { SeenFlavor }
import ./packing { OrderedTubs }
import ./people { invited }
import ./run
import ./samples {
  coffee, mint, mocha, raspberry, rocky_road, setup_of, strawberry, sweet_cream, tuesday, vanilla,
}

pub data Creamery {
  maker: TestClient,
  bistro: TestClient,
  diner: TestClient,
  flavor_ids: Map<Text, Text>,
}

// Adds those four flavors and two restaurants, and opens Tuesday with `setup_of(minutes)`.
pub fn open_creamery(minutes: Minutes) -> Creamery {
  maker = signed_in("admin")
  var flavor_ids = Map<Text, Text>()
  for flavor in [vanilla, coffee, mint, mocha] {
    flavor_ids[flavor.name] = maker.send(Server.flavors.add(flavor))
  }

  maker.send(Server.days.open(tuesday, setup_of(minutes)))
  Creamery { maker, bistro: invited("bistro").0, diner: invited("diner").0, flavor_ids }
}

// Tuesday's sheet is Vanilla twice, Mint, a wash, Coffee and Mocha, in 115 of its 125 minutes.
pub fn busy_creamery() -> Creamery {
  shop = open_creamery(125)
  shop.order(shop.bistro, 3, mocha)
  shop.order(shop.bistro, 2, vanilla)
  shop.order(shop.bistro, 2, mint)
  shop.order(shop.diner, 4, coffee)
  shop.order(shop.diner, 3, vanilla)
  shop
}

// This has Sweet Cream and Rocky Road too. The bistro places these orders, and then they're closed.
// Unless they're given, the sheet is Mint, a wash, Mocha twice, a wash and Rocky Road.
pub fn closed_creamery(
  minutes: Minutes = 240,
  placed: [(Tubs, Recipe)] = [(4, mint), (8, mocha), (4, rocky_road)],
) -> Creamery {
  var shop = open_creamery(minutes)
  for flavor in [sweet_cream, rocky_road] {
    shop.flavor_ids[flavor.name] = shop.maker.send(Server.flavors.add(flavor))
  }

  for (tubs, flavor) in placed { shop.order(shop.bistro, tubs, flavor) }
  shop.churn(0)
  shop
}

// Only the bistro has ordered, and orders are still open. The sheet is Sweet Cream twice, Coffee,
// Mocha, a wash, Strawberry and Raspberry.
pub fn five_flavor_creamery() -> Creamery {
  var shop = open_creamery(240)
  for flavor in [sweet_cream, strawberry, raspberry] {
    shop.flavor_ids[flavor.name] = shop.maker.send(Server.flavors.add(flavor))
  }

  placed: [(Tubs, Recipe)] = [
    (6, sweet_cream),
    (4, coffee),
    (3, mocha),
    (2, strawberry),
    (4, raspberry),
  ]
  for (tubs, flavor) in placed { shop.order(shop.bistro, tubs, flavor) }
  shop
}

pub fn Creamery.id_of(self, flavor: Recipe) -> Text {
  @flavor_ids.get(flavor.name) else panic("no such flavor")
}

pub fn Creamery.restaurant_id(self, name: Str) -> Text {
  @maker.send(Server.people.list()).first_where(it => it.name == name)?.id
    else panic("no such restaurant")
}

pub fn Creamery.ordering(
  self,
  tubs: Tubs,
  flavor: Recipe,
  had: Tubs = 0,
  date: Date = tuesday,
) -> ExportCall<Tubs> {
  seen = SeenFlavor { id: @id_of(flavor), name: flavor.name, traces: flavor.traces }
  Server.orders.set_tubs(date, seen, Edit.of(had, tubs))
}

pub fn Creamery.order(
  self,
  restaurant: TestClient,
  tubs: Tubs,
  flavor: Recipe,
  had: Tubs = 0,
  date: Date = tuesday,
) {
  _ = restaurant.send(@ordering(tubs, flavor, had, date))
}

// Cancels some of the bistro's tubs of a flavor.
pub fn Creamery.canceling(self, tubs: Int, flavor: Recipe) -> ExportCall<()> {
  flavor_id = @id_of(flavor)
  had = @bistro.send(Server.orders.menu(tuesday)).items
    .sum(it => if it.id == flavor_id { it.ordered } else { 0 })
  seen = OrderedTubs {
    date: tuesday,
    restaurant_id: @restaurant_id("bistro"),
    flavor_id,
    tubs: had,
  }

  Server.packing.cancel(Seen.of(seen), tubs, "It spoiled.")
}

pub fn Creamery.editing(self, flavor: Recipe, edited: Recipe) -> ExportCall<Recipe> {
  Server.flavors.update(@id_of(flavor), Edit.of(flavor, edited))
}

pub fn Creamery.giving_traces(self, flavor: Recipe, traces: Traces) -> ExportCall<Recipe> {
  @editing(flavor, Recipe { ..flavor, traces })
}

pub fn Creamery.listing(self, traces: Traces) -> ExportCall<Traces> {
  Server.allergens.update(Edit.of(@maker.send(Server.allergens.list()), traces))
}

pub fn Creamery.list_allergens(self, traces: Traces) { _ = @maker.send(@listing(traces)) }

// Tuesday's steps and their minutes, as in "Mint, wash, Mocha: 55".
pub fn Creamery.sheet_in_words(self) -> Text {
  lines = @maker.send(Server.run.sheet(tuesday)).lines
  names = lines.map(line => if line.work is :churn(batch) { batch.name } else { "wash" })
  "{names.join(", ")}: {lines.sum(line => line.minutes)}"
}

pub fn Creamery.minutes_free(self) -> Int {
  @maker.send(Server.orders.menu(tuesday)).day.minutes_free
}

pub fn Creamery.ticking(self, position: Int, is_done: Bool = true) -> ExportCall<()> {
  sheet = @maker.send(Server.run.sheet(tuesday))
  Server.run.set_done(position, tuesday, Seen.of(sheet.lines[position].work), is_done)
}

// Closes Tuesday's orders, and ticks its first steps.
pub fn Creamery.churn(self, steps: Int) {
  @maker.send(Server.run.close_orders(tuesday))
  for position in 0..steps { @maker.send(@ticking(position)) }
}
