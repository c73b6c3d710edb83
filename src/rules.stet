// The rules that every change to the State has to follow, whichever mutation made it. If one is
// broken, nothing is saved. Each is tested as the server runs, and `keeps_rule` is proved as well.
part of state

pub State is saved_state.Stored {
  keeps_members = true
  keeps_jobs = true
  staff_role = Role.maker.rank()  // The lowest rank for an export that takes `Staff`.

  fn rules(before: State, after: State, edit tx: saved_state.Tx) {
    // A new table won't compile until it's listed here.
    State { names, flavors, days, orders, allergens, respellings } = after

    // Nobody makes this change, and it reaches ticked steps too, so it has a rule of its own.
    if respellings != before.respellings {
      keeps_work = after.keeps_work_of(before, tx.now)
      tx.guard_rule("respelling loses no order or tick, and moves no closed step", keeps_work)
      return
    }

    is_maker = tx.role >= Role.maker.rank()

    only_own_name = names.all_changes(before.names, (member_id, _, _) => member_id == tx.user_id)
    kept_names =
      tx.keeps_rule("only a maker can set someone else's name", is_maker or only_own_name)
    proved require kept_names

    same_flavors = flavors.all_changes(before.flavors, (_, _, _) => false)
    kept_recipes = tx.keeps_rule("only a maker can change a flavor", is_maker or same_flavors)
    proved require kept_recipes

    same_allergens = allergens == before.allergens
    kept_allergens =
      tx.keeps_rule("only a maker can change the allergens", is_maker or same_allergens)
    proved require kept_allergens

    flavors_stay = flavors.all_changes(before.flavors, (_, _, flavor) => flavor is not none)
    kept_flavors = tx.keeps_rule("a flavor is never deleted", flavors_stay)
    proved require kept_flavors

    ordered_names_stay = flavors.all_changes(before.flavors, (id, old_flavor, new_flavor) => {
      (some(was), some(now)) = (old_flavor, new_flavor) else return true
      plain_spelling(now.recipe.name) == plain_spelling(was.recipe.name)
        or not orders.all().values().any(stored => opened(stored).mentions(id))
    })

    kept_flavor_names =
      tx.keeps_rule("a flavor that has been ordered keeps its name", ordered_names_stay)
    proved require kept_flavor_names

    only_lots_change = days.all_changes(before.days, (_, old_day, new_day) => {
      old_day is some(was) and new_day is some(now) and now == Day { ..was, lots: now.lots }
    })

    kept_plans = tx.keeps_rule("only a maker can plan a day", is_maker or only_lots_change)
    proved require kept_plans

    ordering_stays = days.all_changes(before.days, (_, old_day, new_day) => {
      (some(was), some(now)) = (old_day, new_day) else return true
      now.takes_orders(tx.now) == was.takes_orders(tx.now)
        or (now.setup == was.setup and now.starts == was.starts)
    })

    kept_ordering = tx.keeps_rule("editing a day doesn't open or close its orders", ordering_stays)
    proved require kept_ordering

    // A line that an earlier release made can stay until it, or the list, changes.
    are_lined_up = days.all_changes(before.days, (_, old_day, new_day) => {
      now = new_day else return true
      is_as_it_was = old_day is some(was) and was.takes_orders(tx.now) and now.lots == was.lots
      is_as_it_was
        or after.has_lined_up(now, tx.now)
        or (old_day is some(was) and is_too_full_to_line_up(was, now, allergens))
    }) and (same_allergens or days.all().values().all(it => after.has_lined_up(it, tx.now)))

    tx.guard_rule("an open day's flavors are lined up by their traces", are_lined_up)

    only_open_lines_change = days.all_changes(before.days, (_, old_day, new_day) => {
      (some(was), some(now)) = (old_day, new_day) else return false
      was.takes_orders(tx.now) and now == Day { ..was, lots: now.lots }
    }) and orders.all_changes(before.orders, (_, _, _) => false)

    kept_the_rest = tx.keeps_rule(
      "new allergens change no closed day, and no order",
      same_allergens or only_open_lines_change,
    )
    proved require kept_the_rest

    // Once orders have closed, any flavor may be in the machine, even if it isn't ticked.
    closed_lines_stay = days.all_changes(before.days, (_, old_day, new_day) => {
      (some(was), some(now)) = (old_day, new_day) else return true
      is_same_line = now.lots == was.lots and now.kept_washes == was.kept_washes
      is_same_line
        or now.takes_orders(tx.now)
        or (now.keeps_order_of(was) and now.keeps_washes_of(was))
    })

    tx.guard_rule("a closed day's line keeps its order and its washes", closed_lines_stay)

    begun_days_stay_closed = days.all_changes(before.days, (_, old_day, new_day) => {
      (some(was), some(now)) = (old_day, new_day) else return true
      not was.was_ever_ticked() or (now.was_ever_ticked() and now.is_closed)
    })

    kept_closed =
      tx.keeps_rule("orders don't reopen once a step has been ticked", begun_days_stay_closed)
    proved require kept_closed

    ticked_steps_stay = days.all_changes(before.days, (_, old_day, new_day) => {
      was = old_day else return true
      was.steps_done == 0 or (new_day is some(now) and now.keeps_ticked_steps_of(was))
    })

    kept_ticked_steps = tx.keeps_rule("a ticked step never changes", ticked_steps_stay)
    proved require kept_ticked_steps

    one_step_at_a_time = days.all_changes(before.days, (_, old_day, new_day) => {
      -1 <= (new_day?.steps_done else 0) - (old_day?.steps_done else 0) <= 1
    })

    kept_step_order = tx.keeps_rule("steps are ticked one at a time, in order", one_step_at_a_time)
    proved require kept_step_order

    only_own_orders = orders.all_changes(before.orders, ((date, restaurant_id), _, _) => {
      restaurant_id == tx.user_id
        and tx.role == Role.restaurant.rank()
        and before.days.get(date) is some(planned)
        and planned.takes_orders(tx.now)
    })

    kept_own_orders = tx.keeps_rule(
      "a restaurant changes only its own order, until orders close",
      is_maker or only_own_orders,
    )
    proved require kept_own_orders

    cancellations_stay = orders.all_changes(before.orders, (_, old_order, new_order) => {
      cancellations_in(new_order).starts_with(cancellations_in(old_order))
    })

    kept_cancellations =
      tx.keeps_rule("a cancellation is never removed or reworded", cancellations_stay)
    proved require kept_cancellations

    no_new_cancellations = orders.all_changes(before.orders, (_, old_order, new_order) => {
      cancellations_in(new_order).size <= cancellations_in(old_order).size
    })

    kept_cancelers =
      tx.keeps_rule("only a maker can record a cancellation", is_maker or no_new_cancellations)
    proved require kept_cancelers

    only_cancels = orders.all_changes(before.orders, (_, old_order, new_order) => {
      old_order is some(was) and new_order is some(now) and opened(now).only_cancels(opened(was))
    })

    kept_reasons = tx.keeps_rule(
      "a maker can only cancel tubs, and has to say why",
      not is_maker or only_cancels,
    )
    proved require kept_reasons

    // These are in valid.stet. `invariants` checks the traces and the tubs as the server runs.
    if not tx.skips_proof {
      proved require if before.goes_by_current_traces() { after.goes_by_current_traces() }
      proved require if before.makes_what_is_accepted() { after.makes_what_is_accepted() }
      proved require if before.makes_what_is_accepted() { closed_lines_stay }
      proved require after.gives_best_lines(before, tx.now)
    }
  }

  fn invariants(before: State, after: State, edit checks: saved_state.Checks) {
    State { flavors, days, orders, .. } = after

    all_fit = days.all_changes(before.days, (_, _, planned) => planned?.fits() else true)
    kept_all_fit = checks.keeps_rule("a day's batches and washes fit its minutes", all_fit)
    proved require kept_all_fit

    tubs_add_up = days.all_changes(before.days, (date, _, _) => after.plans_what_is_ordered(date))
      and orders.all_changes(before.orders, ((date, _), _, _) => after.plans_what_is_ordered(date))
    checks.guard_rule("a day makes just the tubs that were accepted", tubs_add_up)

    // A cancellation is shown on its day's menu, so it would be lost with the day.
    days_exist = orders.all_changes(
      before.orders,
      ((date, _), _, stored) => stored is none or days.has(date),
    )
      and days.all_changes(
        before.days,
        (date, _, planned) => planned is not none or orders.count_under(date) == 0,
      )
    kept_days = checks.keeps_rule("an order's day exists", days_exist)
    proved require kept_days

    owners_match = orders.all_changes(
      before.orders,
      ((_, restaurant_id), _, stored) => stored is none or stored?.owner == restaurant_id,
    )
    kept_owners =
      checks.keeps_rule("an order is private to the restaurant that it's for", owners_match)
    proved require kept_owners

    traces_are_current = days.all_new_values(
      before.days,
      planned => planned,
      planned => after.is_safe_to_run(planned),
    )
      and (flavors.all_old_rows(before.flavors, _ => false)
        or days.all().values().all(planned => after.is_safe_to_run(planned)))
    checks.guard_rule("an unfinished day goes by its flavors' current traces", traces_are_current)
  }
}

fn State.has_lined_up(self, planned: Day, now: Moment) -> Bool {
  not planned.takes_orders(now) or planned.lots == line_up.arrange(planned.lots, @allergens)
}

// Only an upgrade can leave an open day with an allergen early.
fn is_too_full_to_line_up(was: Day, now: Day, allergens: Traces) -> Bool {
  not was.is_closed
    and was.has_early_allergen(allergens)
    and now.keeps_order_of(was)
    and not now.lined_up(allergens).fits()
}

fn State.is_safe_to_run(self, planned: Day) -> Bool {
  planned.is_finished() or @has_current_traces(planned)
}

fn State.plans_what_is_ordered(self, date: Date) -> Bool {
  var unplanned = Map<Text, Int>()
  for stored in @orders.all().under(date).values() {
    for flavor_id, tubs in opened(stored).accepted { unplanned.get_or_insert(flavor_id, 0) += tubs }
  }

  if @days.get(date) is some(planned) {
    for lot in planned.lots { unplanned.get_or_insert(lot.flavor_id, 0) -= lot.tubs }
  }

  unplanned.all((_, tubs) => tubs == 0)
}

fn opened(stored: Private<Order>) -> Order {
  stored.read(private_rows.read_as(stored.owner)) else panic("its owner can read it")
}

fn cancellations_in(row: Private<Order>?) -> List<Cancellation> {
  if row is some(stored) { opened(stored).canceled } else { [] }
}
