// These tests break each rule in rules.stet on purpose. The mutations never do, so nothing else
// would notice if a rule were weakened or removed.
import ./order { Tubs }
import ./samples { day_of, lot, tuesday, vanilla, wednesday }

// Bo has ordered four tubs of mint for Tuesday, which has an hour.
fn sample_state() -> State {
  var sample = State {}
  sample.flavors.put("mint", Flavor { recipe: Recipe { name: "Mint", traces: ["mint"] } })
  sample.flavors.put("coffee", Flavor { recipe: Recipe { name: "Coffee", traces: ["coffee"] } })
  sample.days.put(tuesday, day_of(60, []))
  force_order(edit sample, "bo", "mint", 4)
  sample
}

// Makes this the restaurant's whole order, and all of that flavor's, with no checks.
fn force_order(edit current: State, restaurant_id: Str, flavor_id: Str, tubs: Tubs) {
  var placed = Order {}
  placed.set_tubs(flavor_id, tubs)
  current.orders.put((tuesday, restaurant_id), Private(restaurant_id, placed))
  edit_day(edit current, planned => {
    planned = planned.after_order(lot(flavor_id, flavor_id, tubs), [])
  })
}

fn edit_day(edit current: State, change: fn(edit Day)) { _ = current.days.update(tuesday, change) }

fn set_ticks(edit current: State, steps_done: Size) {
  edit_day(edit current, planned => { planned = Day { ..planned, is_closed: true, steps_done } })
}

fn edit_bos_order(edit current: State, change: fn(edit Order)) {
  var placed = opened(current.orders.get((tuesday, "bo")) else panic("Bo has ordered"))
  change(edit placed)
  current.orders.put((tuesday, "bo"), Private("bo", placed))
}

fn cancel_bos_mint(edit current: State) {
  edit_bos_order(edit current, placed => placed.cancel("mint", 4, "No mint."))
  edit_day(edit current, planned => planned.lots.clear())
}

// Returns the name of the rule that this edit breaks. Ann is a maker, and the rest are restaurants.
fn broken_by(
  user_id: Str,
  at: Moment = Moment.epoch(),
  ticks: Size = 0,
  is_canceled: Bool = false,
  make_edit: fn(edit State),
) -> Text? {
  var before = sample_state()
  if is_canceled { cancel_bos_mint(edit before) }
  if ticks > 0 { set_ticks(edit before, ticks) }
  var after = copy before
  make_edit(edit after)
  broken_between(before, after, user_id, at)
}

fn broken_between(before: State, after: State, user_id: Str, at: Moment) -> Text? {
  role = if user_id == "ann" { Role.maker } else { Role.restaurant }
  var tx = saved_state.fake_tx(user_id, at, role.rank())
  saved_state.run_rules(before, after, edit tx)
  tx.broken_rule.map(rule => "{rule.text()}")
}

test "only a maker can set someone else's name" {
  expect broken_by(each("ann", "bo"), current => current.names.put("bo", "Bo")) is none
  expect broken_by("cy", current => current.names.put("bo", "Bo")) is not none
}

test "only a maker can change a flavor" {
  added = Flavor { recipe: vanilla }
  expect broken_by("ann", current => current.flavors.put("1", added)) is none
  expect broken_by("bo", current => current.flavors.put("1", added)) is not none
}

test "only a maker can change the allergens" {
  expect broken_by("ann", current => current.allergens.push("nuts")) is none
  expect broken_by("bo", current => current.allergens.push("nuts"))
    == "only a maker can change the allergens"
}

test "a flavor that has been ordered keeps its name" {
  (id, name) = each(("mint", "Praline"), ("mint", "MINT"), ("coffee", "Praline"))
  broken = broken_by("ann", is_canceled: each(false, true), current => {
    _ = current.flavors.update(id, flavor => { flavor.recipe.name = name })
  })

  rule = "a flavor that has been ordered keeps its name"
  expect if (id, name) == ("mint", "Praline") { broken == rule } else { broken is none }
}

test "only a maker can plan a day" {
  expect broken_by("ann", current => current.days.put(wednesday, day_of(60, []))) is none
  expect broken_by("bo", current => current.days.put(wednesday, day_of(60, []))) is not none
  expect broken_by("bo", current => edit_day(edit current, it => { it.starts += 1h })) is not none
}

test "editing a day doesn't open or close its orders" {
  (rule, start) = ("editing a day doesn't open or close its orders", Moment.epoch() + 8h)
  (at, moved_by) = (start + each(-2h, -1ms, 0ms, 2h), each(-1h, 1h))
  broken = broken_by("ann", at, current => edit_day(edit current, it => { it.starts += moved_by }))
  expect if (at < start) == (at < start + moved_by) { broken is none } else { broken == rule }
  expect broken_by("ann", at, current => set_ticks(edit current, 0)) is none
}

test "an open day's flavors are lined up by their traces" {
  broken = broken_by("cy", current => {
    force_order(edit current, "cy", "coffee", 4)
    edit_day(edit current, planned => planned.lots.reverse())
  })

  expect broken == "an open day's flavors are lined up by their traces"
}

// The line is coffee, a wash and mint.
test "an open day runs its allergens last, even if only the list has changed" {
  var before = sample_state()
  force_order(edit before, "cy", "coffee", 4)
  var after = copy before
  after.allergens = ["coffee"]
  expect broken_between(before, after, "ann", Moment.epoch())
    == "an open day's flavors are lined up by their traces"
  edit_day(edit after, planned => planned.lots.reverse())
  expect broken_between(before, after, "ann", Moment.epoch()) is none
}

test "an open day with an allergen early stays so only while it's too full to line up" {
  minutes = each(95, 110)
  lots = [
    lot("chocolate", "cocoa", 4), lot("rocky road", "cocoa nuts", 4), lot("matcha", "green", 4),
    lot("pistachio", "green nuts", 4),
  ]
  var before = State { allergens: ["nuts"] }, placed = Order {}
  for it in lots {
    before.flavors.put(it.flavor_id, Flavor {
      recipe: Recipe { name: it.flavor_id, traces: it.traces },
    })

    placed.set_tubs(it.flavor_id, 4)
  }

  before.days.put(tuesday, day_of(minutes, lots))
  before.orders.put((tuesday, "bo"), Private("bo", placed))
  var after = copy before
  edit_bos_order(edit after, it => it.set_tubs("chocolate", 3))
  edit_day(edit after, planned => { planned.lots[0].tubs = 3 })
  broken = broken_between(before, after, "bo", Moment.epoch())
  expect if minutes == 95 {
    broken is none
  } else {
    broken == "an open day's flavors are lined up by their traces"
  }
}

test "new allergens change no closed day, and no order" {
  ticks = each(0, 1)
  broken = broken_by("ann", ticks: ticks, current => {
    current.allergens = ["nuts"]
    if ticks == 0 { cancel_bos_mint(edit current) } else { set_ticks(edit current, 0) }
  })

  expect broken == "new allergens change no closed day, and no order"
}

test "a closed day's line keeps its order" {
  var before = sample_state()
  force_order(edit before, "cy", "coffee", 4)
  var after = copy before
  edit_day(edit before, planned => planned.lots.reverse())
  if each(false, true) {
    after.flavors.put("mint", Flavor { recipe: Recipe { name: "Mint" } })
    edit_day(edit after, planned => { planned = planned.after_order(lot("mint", "", 4), []) })
  }

  start = Moment.epoch() + 8h
  expect broken_between(before, after, "ann", start - 1ms) is none
  expect broken_between(before, after, "ann", start)
    == "a closed day's line keeps its order and its washes"
}

// The line is mint, a wash and coffee.
test "a closed day's line keeps its washes, if the flavor before one goes or loses its traces" {
  var before = sample_state()
  force_order(edit before, "cy", "coffee", 4)
  edit_day(edit before, planned => planned.lots.reverse())
  set_ticks(edit before, 0)
  var after = copy before
  if each(false, true) {
    after.flavors.put("mint", Flavor { recipe: Recipe { name: "Mint" } })
    edit_day(edit after, planned => { planned = planned.with_traces("mint", []) })
  } else {
    edit_bos_order(edit after, placed => placed.cancel("mint", 4, "It spoiled."))
    edit_day(edit after, planned => { planned = planned.cut_by("mint", 4) })
  }

  expect broken_between(before, after, "ann", Moment.epoch()) is none
  edit_day(edit after, planned => planned.kept_washes.clear())
  expect broken_between(before, after, "ann", Moment.epoch())
    == "a closed day's line keeps its order and its washes"
}

test "orders don't reopen once a step has been ticked" {
  rule = "orders don't reopen once a step has been ticked"
  has_had_tick = each(false, true)
  broken = broken_by("ann", ticks: 1, current => {
    edit_day(edit current, planned => { planned = Day { ..planned, steps_done: 0, has_had_tick } })
  })

  expect if has_had_tick { broken is none } else { broken == rule }
  expect broken_by(
    "ann",
    ticks: 1,
    current => current.days.put(tuesday, sample_state().day(tuesday)),
  ) == rule
}

test "a restaurant changes only its own order, until orders close" {
  expect broken_by("bo", current => force_order(edit current, "bo", "mint", 2)) is none
  expect broken_by(each("ann", "cy"), current => force_order(edit current, "bo", "mint", 2))
    is not none
  start = Moment.epoch() + 8h
  expect broken_by("bo", start, current => force_order(edit current, "bo", "mint", 2)) is not none
}

test "a day's batches and washes fit its minutes" {
  expect broken_by("cy", current => force_order(edit current, "cy", "coffee", 4)) is none
  expect broken_by("cy", current => force_order(edit current, "cy", "coffee", 5))
    == "a day's batches and washes fit its minutes"
}

test "a day makes just the tubs that were accepted" {
  rule = "a day makes just the tubs that were accepted"
  expect broken_by("cy", current => edit_day(edit current, planned => planned.lots.clear())) == rule
  expect broken_by("bo", current => current.orders.remove((tuesday, "bo"))) == rule
  expect broken_by("ann", current => current.days.remove(tuesday)) == rule
}

test "a ticked step never changes" {
  rule = "a ticked step never changes"
  slower = broken_by("ann", ticks: 1, current => {
    edit_day(edit current, planned => { planned.setup.batch_minutes = 30 })
  })

  smaller = broken_by("ann", ticks: 1, current => {
    edit_bos_order(edit current, placed => placed.cancel("mint", 1, "One fell."))
    edit_day(edit current, planned => { planned.lots[0].tubs = 3 })
  })

  reworded = broken_by("ann", ticks: 1, current => {
    edit_day(edit current, planned => planned.cleared.push(["nuts"]))
  })

  expect slower == rule and smaller == rule and reworded == rule
}

test "steps are ticked one at a time, in order" {
  expect broken_by("ann", current => set_ticks(edit current, 1)) is none
  expect broken_by("ann", current => set_ticks(edit current, 2)) is not none
}

test "an unfinished day goes by its flavors' current traces" {
  greener = Flavor { recipe: Recipe { name: "Mint", traces: ["green", "mint"] } }
  expect broken_by("ann", current => current.flavors.put("mint", greener)) is not none
  expect broken_by("ann", ticks: 1, current => current.flavors.put("mint", greener)) is none
  expect broken_by("bo", current => edit_day(edit current, it => { it.lots[0].traces = [] }))
    is not none
}

test "a maker can only cancel tubs, and has to say why" {
  rule = "a maker can only cancel tubs, and has to say why"
  expect broken_by("ann", current => force_order(edit current, "bo", "mint", each(0, 5))) == rule
  expect broken_by("ann", current => force_order(edit current, "cy", "coffee", 1)) == rule
}

test "a maker's record is of just the tubs that the order lost" {
  (flavor_id, recorded, lost) = (each("mint", "coffee"), each(1..=5), each(0..=4))
  broken = broken_by("ann", current => {
    force_order(edit current, "bo", "mint", 4 - lost)
    edit_bos_order(edit current, placed => {
      placed.canceled.push(Cancellation { flavor_id, tubs: recorded, reason: "None left." })
    })
  })

  expect (broken is none) == (flavor_id == "mint" and recorded == lost)
}

test "an order is private to the restaurant that it's for" {
  misfiled = Private("bo", Order {})
  expect broken_by("cy", current => current.orders.put((tuesday, "cy"), misfiled)) is not none
}

test "a cancellation is never removed or reworded" {
  rule = "a cancellation is never removed or reworded"
  expect broken_by("bo", is_canceled: true, current => force_order(edit current, "bo", "coffee", 1))
    == rule
  expect broken_by("bo", is_canceled: true, current => current.orders.remove((tuesday, "bo")))
    == rule
  reworded = broken_by(each("ann", "bo"), is_canceled: true, current => {
    edit_bos_order(edit current, placed => { placed.canceled[0].reason = "Bo asked us to." })
  })

  expect reworded == rule
}

test "only a maker can record a cancellation" {
  expect broken_by("ann", cancel_bos_mint) is none
  expect broken_by("bo", cancel_bos_mint) == "only a maker can record a cancellation"
}

test "a cancellation's day and flavor stay, so that it can be shown" {
  expect broken_by("ann", is_canceled: true, current => current.days.remove(tuesday))
    == "an order's day exists"
  expect broken_by("ann", is_canceled: true, current => current.flavors.remove("mint"))
    == "a flavor is never deleted"
}

// ## Respelling

// The line is coffee, a wash and mint, and its first `ticks` steps are ticked. This returns the
// rule that the edit breaks, in a change that's marked as a respelling. The server makes those as
// "".
fn broken_in_respelling(user_id: Str = "", ticks: Size = 1, make_edit: fn(edit State)) -> Text? {
  var before = sample_state()
  force_order(edit before, "cy", "coffee", 4)
  set_ticks(edit before, ticks)
  var after = copy before
  after.respellings += 1
  make_edit(edit after)
  broken_between(before, after, user_id, Moment.epoch())
}

fn edit_mint(edit current: State, change: fn(edit Recipe)) {
  _ = current.flavors.update("mint", flavor => change(edit flavor.recipe))
}

test "a respelling follows the rules that other changes do" {
  expect broken_in_respelling(_ => {}) is none
  expect broken_in_respelling(current => edit_mint(edit current, it => { it.name = "Praline" }))
    == "a flavor that has been ordered keeps its name"
  expect broken_in_respelling(current => current.flavors.remove("mint"))
    == "a flavor is never deleted"
  expect broken_in_respelling(current => current.allergens.push("nuts"))
    == "only a maker can change the allergens"
  expect broken_in_respelling(current => current.names.put("bo", "Bo"))
    == "only a maker can set someone else's name"
  expect broken_in_respelling(current => current.orders.remove((tuesday, "bo")))
    == "a restaurant changes only its own order, until orders close"
  expect broken_in_respelling(current => set_ticks(edit current, 0))
    == "orders don't reopen once a step has been ticked"
  reordered = broken_in_respelling(current => edit_day(edit current, it => it.lots.reverse()))
  unwashed =
    broken_in_respelling(current => edit_day(edit current, it => { it.lots[0].traces = [] }))
  expect reordered == "a closed day's line keeps its order and its washes" and unwashed == reordered
}

test "respelling loses no order or tick, and moves no closed step" {
  broken = broken_in_respelling("ann", ticks: 2, current => match each(0..5) {
    0 => edit_bos_order(edit current, placed => placed.cancel("mint", 1, "One fell."))
    1 => set_ticks(edit current, 1)
    2 => edit_day(edit current, planned => { planned.kept_washes = [1, 1, 0] })
    3 => edit_day(edit current, planned => { planned.setup.batch_minutes = 10 })
    else => edit_day(edit current, planned => { planned.starts += 1h })
  })

  expect broken == "respelling loses no order or tick, and moves no closed step"
}

// The day is finished, so no other rule ties its traces to the recipes'.
test "respelling changes only how traces are spelled, even in a maker's name" {
  broken = broken_in_respelling("ann", ticks: 3, current => match each(0..6) {
    0 => current.allergens.push("nuts")
    1 => current.names.put("bo", "Bo")
    2 => edit_mint(edit current, recipe => { recipe.description = "Fresh." })
    3 => edit_mint(edit current, recipe => { recipe.traces = [] })
    4 => edit_day(edit current, planned => { planned.lots[1].traces = [] })
    else => edit_day(edit current, planned => { planned.cleared = [[], ["nuts"]] })
  })

  expect broken == "respelling changes only how traces are spelled"
}
