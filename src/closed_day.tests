// What a maker can do to a day once its orders have closed, and what stays of its line.
import server/scenarios { kill, start }
import ./creamery { Creamery, closed_creamery, mint }
import ./days { tuesday }
import ./main { play }
import ./run

with scenarios

// The machine has mint in it, though nothing is ticked.
fn creamery_with_spoiled_mint() -> Creamery {
  shop = closed_creamery()
  shop.churn(1)
  shop.maker.send(shop.ticking(0, false))
  shop
}

test "the wash after a spoiled flavor stays when that's canceled" {
  play(() => {
    shop = creamery_with_spoiled_mint()
    shop.maker.send(shop.canceling(mint))
    expect shop.sheet_in_words() == "wash, Mocha, Mocha, wash, Rocky Road: 90"
  })
}

test "new traces move nothing, and remove no wash" {
  play(() => {
    shop = creamery_with_spoiled_mint()
    speckled = shop.maker.send(shop.giving_traces(mint, ["green", "mint", "specks"]))
    expect shop.sheet_in_words() == "Mint, wash, Mocha, Mocha, wash, Rocky Road: 110"
    _ = shop.maker.send(shop.giving_traces(speckled, []))
    expect shop.sheet_in_words() == "Mint, wash, Mocha, Mocha, wash, Rocky Road: 110"
  })
}

test "orders can't be reopened after a tick, even one that was taken back" {
  play(() => {
    shop = creamery_with_spoiled_mint()
    kill()
    start([])
    expect shop.maker.send(Server.run.reopen_orders(tuesday)) fails e
      and e.message == "Churning has begun, so orders can't be reopened."
  })
}
