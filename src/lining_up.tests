// How the server lines up a day, on a menu of ten flavors.
import server/scenarios
import ../share/recipe { Recipe }
import ../share/setup { Minutes }
import ./creamery { Creamery, coffee, mocha, open_creamery, sweet_cream }
import ./days { tuesday }
import ./flavors
import ./main { play }
import ./orders

with scenarios

const chocolate = Recipe { name: "Chocolate", traces: ["cocoa"] }
const matcha = Recipe { name: "Matcha", traces: ["green"] }
const strawberry = Recipe { name: "Strawberry", traces: ["pink"] }
const butter_pecan = Recipe { name: "Butter Pecan", traces: ["nuts"] }
const raspberry = Recipe { name: "Raspberry", traces: ["pink", "seeds"] }
const rocky_road = Recipe { name: "Rocky Road", traces: ["cocoa", "nuts"] }
const pistachio = Recipe { name: "Pistachio", traces: ["green", "nuts"] }

// The bistro orders four tubs of each of these for Tuesday.
fn creamery_with(ordered: [Recipe], minutes: Minutes = 240) -> Creamery {
  var shop = open_creamery(minutes)
  for flavor in [
    sweet_cream,
    chocolate,
    matcha,
    strawberry,
    butter_pecan,
    raspberry,
    rocky_road,
    pistachio,
  ] {
    shop.flavor_ids[flavor.name] = shop.maker.send(Server.flavors.add(flavor))
  }

  for flavor in ordered { shop.order(shop.bistro, 4, flavor) }
  shop
}

fn room_for(shop: Creamery, flavor: Recipe) -> Int? {
  shop.diner.send(Server.orders.menu(tuesday)).items.first_where(it => it.recipe == flavor)?.room
}

test "the count of traces starts over after a wash, whichever flavor was ordered first" {
  play(() => {
    (flavors, first) = ([sweet_cream, coffee, mocha, strawberry].list(), each(0..4))
    shop = creamery_with(flavors[first..] + flavors[..first], minutes: 115)
    expect shop.minutes_free() == 115 - 95
    expect room_for(shop, raspberry) == 4 and room_for(shop, matcha) == 0
    shop.order(shop.diner, 4, raspberry)
    expect shop.sheet_in_words() == "Sweet Cream, Coffee, Mocha, wash, Strawberry, Raspberry: 115"
  })
}
