import server/scenarios { wait }
import ./account { signed_in }
import ./day { setup_of }
import ./main { play, play_in_zone }

with scenarios

// A scene begins on this Monday, an hour after `setup_of` starts a day.
pub const monday = Date { year: 2027, month: 3, day: 1 }
pub const tuesday = Date { year: 2027, month: 3, day: 2 }
pub const wednesday = Date { year: 2027, month: 3, day: 3 }

test "a day can't be opened twice, or after its start" {
  play(() => {
    maker = signed_in("admin")
    maker.send(Server.days.open(tuesday, setup_of(60)))
    expect maker.send(Server.days.open(tuesday, setup_of(90))) fails e
      and e.message == "That date already has a production day."
    expect maker.send(Server.days.open(monday, setup_of(90))) fails e
      and e.message == "That start has already passed, so nobody could order."
  })
}

test "orders close at the day's start by the creamery's own clock" {
  // It's 18:00 on Monday in Tokyo, so Tuesday starts in 14 hours.
  play_in_zone("JST-9", () => {
    maker = signed_in("admin")
    maker.send(Server.days.open(tuesday, setup_of(60)))
    wait(13h + 58m)
    shown = maker.send(Server.days.calendar(none))
    expect shown.today == tuesday and shown.coming[0].stage is :taking_orders
    wait(2m)
    expect maker.send(Server.days.calendar(none)).coming[0].stage is :closed
  })
}

test "a maker's edit doesn't undo one that they haven't seen" {
  play(() => {
    maker = signed_in("admin")
    maker.send(Server.days.open(tuesday, setup_of(60)))
    _ = maker.send(Server.days.update(tuesday, Edit.of(setup_of(60), setup_of(90))))
    expect maker.send(Server.days.update(tuesday, Edit.of(setup_of(60), setup_of(30)))) fails e
      and e.code == "changed_elsewhere"
    expect maker.send(Server.days.calendar(none)).coming[0].minutes_free == 90
  })
}
