// A small creamery for scenes to start from.
import calls { Edit, ExportCall, Seen }
import time { Date }
import server/scenarios { TestClient }
import ../share/recipe { Recipe }
import ../share/setup { Minutes }
import ./account { signed_in }
import ./day { setup_of }
import ./days { tuesday }
import ./flavors
import ./order { Tubs }
import ./orders
import ./people { invited }
import ./run

pub const vanilla = Recipe { name: "Vanilla" }
pub const coffee = Recipe { name: "Coffee", traces: ["coffee"] }
pub const mint = Recipe { name: "Mint", traces: ["mint"] }
pub const mocha = Recipe { name: "Mocha", traces: ["cocoa", "coffee"] }

pub data Creamery {
  maker: TestClient,
  bistro: TestClient,
  diner: TestClient,
  flavor_ids: Map<Text, Text>,
}

// Adds those four flavors and two restaurants, and opens Tuesday with `setup_of(minutes)`.
pub fn open_creamery(minutes: Minutes) -> Creamery {
  maker = signed_in("admin")
  var flavor_ids = Map<Text, Text>()
  for flavor in [vanilla, coffee, mint, mocha] {
    flavor_ids[flavor.name] = maker.send(Server.flavors.add(flavor))
  }

  maker.send(Server.days.open(tuesday, setup_of(minutes)))
  Creamery { maker, bistro: invited("bistro").0, diner: invited("diner").0, flavor_ids }
}

// Tuesday's sheet is Vanilla twice, Mint, a wash, Coffee and Mocha, in 115 of its 125 minutes.
pub fn busy_creamery() -> Creamery {
  shop = open_creamery(125)
  shop.order(shop.bistro, 3, mocha)
  shop.order(shop.bistro, 2, vanilla)
  shop.order(shop.bistro, 2, mint)
  shop.order(shop.diner, 4, coffee)
  shop.order(shop.diner, 3, vanilla)
  shop
}

pub fn Creamery.id_of(self, flavor: Recipe) -> Text {
  @flavor_ids.get(flavor.name) else panic("no such flavor")
}

pub fn Creamery.restaurant_id(self, name: Str) -> Text {
  @maker.send(Server.people.list()).first_where(it => it.name == name)?.id
    else panic("no such restaurant")
}

pub fn Creamery.ordering(
  self,
  tubs: Tubs,
  flavor: Recipe,
  had: Tubs = 0,
  date: Date = tuesday,
) -> ExportCall<Tubs> {
  Server.orders.set_tubs(date, @id_of(flavor), Edit.of(had, tubs))
}

pub fn Creamery.order(
  self,
  restaurant: TestClient,
  tubs: Tubs,
  flavor: Recipe,
  had: Tubs = 0,
  date: Date = tuesday,
) {
  _ = restaurant.send(@ordering(tubs, flavor, had, date))
}

pub fn Creamery.minutes_free(self) -> Int {
  @maker.send(Server.orders.menu(tuesday)).day.minutes_free
}

pub fn Creamery.ticking(self, position: Int, is_done: Bool = true) -> ExportCall<()> {
  sheet = @maker.send(Server.run.sheet(tuesday))
  Server.run.set_done(position, tuesday, Seen.of(sheet.lines[position].work), is_done)
}

// Closes Tuesday's orders, and ticks its first steps.
pub fn Creamery.churn(self, steps: Int) {
  @maker.send(Server.run.close_orders(tuesday))
  for position in 0..steps { @maker.send(@ticking(position)) }
}
