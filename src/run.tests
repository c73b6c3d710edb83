import calls { Edit }
import tasks
import server/scenarios { kill, start, wait }
import ./creamery { open_creamery, shared_orders }
import ./days
import ./main { play }
import ./people { invited }
import ./samples { mint, setup_of, tuesday, vanilla }

with scenarios

test "a wash can't be skipped, and only the last tick can be taken back" {
  play(() => {
    shop = open_creamery(125, shared_orders)
    shop.churn(3)
    expect shop.maker.send(shop.ticking(4)) fails e
      and e.message == "Tick the steps before that one first."
    expect shop.maker.send(shop.ticking(1, false)) fails e
      and e.message == "Only the last tick can be taken back."
    shop.maker.send(shop.ticking(2, false))
    kill()
    start([])
    expect shop.maker.send(Server.run.sheet(tuesday)).steps_done == 2
  })
}

test "two makers who tick at once only tick one step" {
  play(() => {
    shop = open_creamery(125, shared_orders)
    shop.churn(0)
    (makers, tick) = ([shop.maker, invited("ann", :maker).0], shop.ticking(0))
    replies = tasks.map_index(2, i => makers[i].post_call(tick))
    expect replies.all(reply => reply.status() == 200)
    expect shop.maker.send(Server.run.sheet(tuesday)).steps_done == 1
  })
}

test "a tick is refused while orders are open, or if its step has since changed" {
  play(() => {
    shop = open_creamery(125, shared_orders)
    stale_tick = shop.ticking(0)
    expect shop.maker.send(stale_tick) fails e
      and e.message == "Close orders before you start churning."
    shop.order(shop.diner, 0, vanilla, had: 3)
    shop.churn(0)
    expect shop.maker.send(stale_tick) fails e and e.code == "changed_elsewhere"
  })
}

test "closed orders can be reopened until the day's start" {
  play(() => {
    shop = open_creamery(125, shared_orders)
    shop.churn(0)
    expect shop.diner.send(shop.ordering(1, mint)) fails e and e.message.contains("have closed")
    shop.maker.send(Server.run.reopen_orders(tuesday))
    shop.order(shop.diner, 1, mint)

    wait(72h)
    expect shop.maker.send(Server.run.reopen_orders(tuesday)) fails e
      and e.message.contains("start has passed")
    shop.maker.send(shop.ticking(0))
  })
}

test "once churning has begun, the day can't be edited or reopened" {
  play(() => {
    shop = open_creamery(125, shared_orders)
    shop.churn(1)
    longer = Server.days.update(tuesday, Edit.of(setup_of(125), setup_of(200)))
    expect shop.maker.send(longer) fails e and e.message.contains("Churning has begun")
    expect shop.maker.send(Server.run.reopen_orders(tuesday)) fails e
      and e.message.contains("Churning has begun")
  })
}

test "a restaurant can't read, close or tick a run sheet" {
  play(() => {
    shop = open_creamery(125, shared_orders)
    expect shop.diner.send(Server.run.sheet(tuesday)) fails e and e.kind is :forbidden
    for call in [
      Server.run.close_orders(tuesday),
      Server.run.reopen_orders(tuesday),
      shop.ticking(0),
    ] {
      expect shop.diner.send(call) fails e and e.kind is :forbidden
    }
  })
}
