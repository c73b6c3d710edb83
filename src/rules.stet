// The rules that every change to the State has to follow, whichever code made it. If one is broken,
// nothing is saved. Each is tested as the server runs, and `keeps_rule` is proved as well.
part of state

pub State is saved_state.Stored {
  keeps_members = true
  keeps_jobs = true
  staff_role = Role.maker.rank()  // The lowest rank for an export that takes `Staff`.

  fn rules(before: State, after: State, edit tx: saved_state.Tx) {
    // A new table won't compile until it's listed here.
    State { names: _, flavors: _, days: _, orders: _, allergens: _, respellings: _ } = after

    check_names(before, after, edit tx)
    check_flavors(before, after, edit tx)
    check_allergens(before, after, edit tx)
    check_days(before, after, edit tx)
    check_lines(before, after, edit tx)
    check_ticks(before, after, edit tx)
    check_orders(before, after, edit tx)
    check_respelling(before, after, edit tx)

    // These are in state_proofs.stet. As the server runs, `invariants` checks the first two, and
    // `check_lines` the last.
    if not tx.skips_proof {
      proved require if before.goes_by_current_traces() { after.goes_by_current_traces() }
      proved require if before.makes_what_is_accepted() { after.makes_what_is_accepted() }
      proved require is_respelling(before, after) or after.gives_best_lines(before, tx.now)
    }
  }

  fn invariants(before: State, after: State, edit checks: saved_state.Checks) {
    State { flavors, days, orders, .. } = after

    all_fit = days.all_changes(before.days, (_, _, planned) => planned?.fits() else true)
    kept_all_fit = checks.keeps_rule("a day's batches and washes fit its minutes", all_fit)
    proved require kept_all_fit

    tubs_add_up = days.all_changes(before.days, (date, _, _) => after.plans_what_is_ordered(date))
      and orders.all_changes(before.orders, ((date, _), _, _) => after.plans_what_is_ordered(date))
    checks.guard_rule("a day makes just the tubs that were accepted", tubs_add_up)

    // A cancellation is shown on its day's menu, so it would be lost with the day.
    days_exist = orders.all_changes(
      before.orders,
      ((date, _), _, stored) => stored is none or days.has(date),
    )
      and days.all_changes(
        before.days,
        (date, _, planned) => planned is not none or orders.count_under(date) == 0,
      )
    kept_days = checks.keeps_rule("an order's day exists", days_exist)
    proved require kept_days

    owners_match = orders.all_changes(
      before.orders,
      ((_, restaurant_id), _, stored) => stored is none or stored?.owner == restaurant_id,
    )
    kept_owners =
      checks.keeps_rule("an order is private to the restaurant that it's for", owners_match)
    proved require kept_owners

    traces_are_current = days.all_new_values(
      before.days,
      planned => planned,
      planned => after.is_safe_to_run(planned),
    )
      and (flavors.all_old_rows(before.flavors, _ => false)
        or days.all().values().all(planned => after.is_safe_to_run(planned)))
    checks.guard_rule("an unfinished day goes by its flavors' current traces", traces_are_current)
  }
}

fn is_by_maker(tx: saved_state.Tx) -> Bool { tx.role >= Role.maker.rank() }

// ## Names, flavors and allergens

fn check_names(before: State, after: State, edit tx: saved_state.Tx) {
  only_own_name =
    after.names.all_changes(before.names, (member_id, _, _) => member_id == tx.user_id)
  kept_names =
    tx.keeps_rule("only a maker can set someone else's name", is_by_maker(tx) or only_own_name)
  proved require kept_names
}

fn check_flavors(before: State, after: State, edit tx: saved_state.Tx) {
  same_flavors = after.flavors.all_changes(before.flavors, (_, _, _) => false)
  kept_recipes = tx.keeps_rule(
    "only a maker can change a flavor",
    is_by_maker(tx) or same_flavors or is_respelling(before, after),
  )
  proved require kept_recipes

  flavors_stay = after.flavors.all_changes(before.flavors, (_, _, flavor) => flavor is not none)
  kept_flavors = tx.keeps_rule("a flavor is never deleted", flavors_stay)
  proved require kept_flavors

  ordered_names_stay = after.flavors.all_changes(before.flavors, (id, old_row, new_row) => {
    (some(old_flavor), some(new_flavor)) = (old_row, new_row) else return true
    respelled(new_flavor.recipe.name) == respelled(old_flavor.recipe.name)
      or not after.orders.all().values().any(stored => opened(stored).mentions(id))
  })

  kept_names = tx.keeps_rule("a flavor that has been ordered keeps its name", ordered_names_stay)
  proved require kept_names
}

fn check_allergens(before: State, after: State, edit tx: saved_state.Tx) {
  if after.allergens == before.allergens { return }

  kept_allergens = tx.keeps_rule("only a maker can change the allergens", is_by_maker(tx))
  proved require kept_allergens

  only_open_lines_change = after.days.all_changes(before.days, (_, old_row, new_row) => {
    (some(old_day), some(new_day)) = (old_row, new_row) else return false
    old_day.takes_orders(tx.now) and new_day == Day { ..old_day, lots: new_day.lots }
  }) and after.orders.all_changes(before.orders, (_, _, _) => false)

  kept_the_rest =
    tx.keeps_rule("new allergens change no closed day, and no order", only_open_lines_change)
  proved require kept_the_rest
}

// ## Days, their lines and their ticks

fn check_days(before: State, after: State, edit tx: saved_state.Tx) {
  only_lots_change = after.days.all_changes(before.days, (_, old_row, new_row) => {
    (some(old_day), some(new_day)) = (old_row, new_row) else return false
    new_day == Day { ..old_day, lots: new_day.lots }
  })

  kept_plans = tx.keeps_rule(
    "only a maker can plan a day",
    is_by_maker(tx) or only_lots_change or is_respelling(before, after),
  )
  proved require kept_plans

  ordering_stays = after.days.all_changes(before.days, (_, old_row, new_row) => {
    (some(old_day), some(new_day)) = (old_row, new_row) else return true
    new_day.takes_orders(tx.now) == old_day.takes_orders(tx.now)
      or (new_day.setup == old_day.setup and new_day.starts == old_day.starts)
  })

  kept_ordering = tx.keeps_rule("editing a day doesn't open or close its orders", ordering_stays)
  proved require kept_ordering
}

fn check_lines(before: State, after: State, edit tx: saved_state.Tx) {
  State { days, allergens, .. } = after

  are_lined_up = days.all_changes(before.days, (_, old_row, new_row) => {
    new_day = new_row else return true
    old_day = old_row else return is_lined_up(new_day, allergens, tx.now)

    // A line that an earlier release made can stay until it, or the list, changes.
    if old_day.takes_orders(tx.now) and new_day.lots == old_day.lots { return true }
    if is_lined_up(new_day, allergens, tx.now) { return true }

    // Only respelling can leave an allergen early, which then stays so until there's time.
    (is_respelling(before, after) or old_day.has_early_allergen(allergens))
      and is_too_full_to_line_up(old_day, new_day, allergens)
  })

  follow_the_list = allergens == before.allergens
    or days.all().values().all(planned => is_lined_up(planned, allergens, tx.now))
  tx.guard_rule(
    "an open day's flavors are lined up by their traces",
    are_lined_up and follow_the_list,
  )

  // Once orders have closed, any flavor may be in the machine, even if it isn't ticked.
  closed_lines_stay = days.all_changes(before.days, (_, old_row, new_row) => {
    (some(old_day), some(new_day)) = (old_row, new_row) else return true
    is_same_line = new_day.lots == old_day.lots and new_day.kept_washes == old_day.kept_washes
    is_same_line
      or new_day.takes_orders(tx.now)
      or (new_day.keeps_order_of(old_day) and new_day.keeps_washes_of(old_day))
  })

  tx.guard_rule("a closed day's line keeps its order and its washes", closed_lines_stay)
  if not tx.skips_proof {
    proved require if before.makes_what_is_accepted() { closed_lines_stay }
  }
}

fn is_lined_up(planned: Day, allergens: Traces, now: Moment) -> Bool {
  not planned.takes_orders(now) or planned.lots == line_up.arrange(planned.lots, allergens)
}

fn is_too_full_to_line_up(old_day: Day, new_day: Day, allergens: Traces) -> Bool {
  not old_day.is_closed
    and new_day.keeps_order_of(old_day)
    and not new_day.lined_up(allergens).fits()
}

fn check_ticks(before: State, after: State, edit tx: saved_state.Tx) {
  begun_days_stay_closed = after.days.all_changes(before.days, (_, old_row, new_row) => {
    (some(old_day), some(new_day)) = (old_row, new_row) else return true
    not old_day.was_ever_ticked() or (new_day.was_ever_ticked() and new_day.is_closed)
  })

  kept_closed =
    tx.keeps_rule("orders don't reopen once a step has been ticked", begun_days_stay_closed)
  proved require kept_closed

  ticked_steps_stay = is_respelling(before, after)
    or after.days.all_changes(before.days, (_, old_row, new_row) => {
      old_day = old_row else return true
      old_day.steps_done == 0
        or (new_row is some(new_day) and new_day.keeps_ticked_steps_of(old_day))
    })

  kept_ticked_steps = tx.keeps_rule("a ticked step never changes", ticked_steps_stay)
  proved require kept_ticked_steps

  one_step_at_a_time = after.days.all_changes(before.days, (_, old_row, new_row) => {
    -1 <= (new_row?.steps_done else 0) - (old_row?.steps_done else 0) <= 1
  })

  kept_step_order = tx.keeps_rule("steps are ticked one at a time, in order", one_step_at_a_time)
  proved require kept_step_order
}

// ## Orders

fn check_orders(before: State, after: State, edit tx: saved_state.Tx) {
  State { orders, .. } = after
  is_maker = is_by_maker(tx)

  only_own_orders = orders.all_changes(before.orders, ((date, restaurant_id), _, _) => {
    restaurant_id == tx.user_id
      and tx.role == Role.restaurant.rank()
      and before.days.get(date) is some(planned)
      and planned.takes_orders(tx.now)
  })

  kept_own_orders = tx.keeps_rule(
    "a restaurant changes only its own order, until orders close",
    is_maker or only_own_orders,
  )
  proved require kept_own_orders

  cancellations_stay = orders.all_changes(before.orders, (_, old_row, new_row) => {
    cancellations_in(new_row).starts_with(cancellations_in(old_row))
  })

  kept_cancellations =
    tx.keeps_rule("a cancellation is never removed or reworded", cancellations_stay)
  proved require kept_cancellations

  no_new_cancellations = orders.all_changes(before.orders, (_, old_row, new_row) => {
    cancellations_in(new_row).size <= cancellations_in(old_row).size
  })

  kept_cancelers =
    tx.keeps_rule("only a maker can record a cancellation", is_maker or no_new_cancellations)
  proved require kept_cancelers

  only_cancels = orders.all_changes(before.orders, (_, old_row, new_row) => {
    (some(old_order), some(new_order)) = (old_row, new_row) else return false
    opened(new_order).only_cancels(opened(old_order))
  })

  kept_reasons =
    tx.keeps_rule("a maker can only cancel tubs, and has to say why", not is_maker or only_cancels)
  proved require kept_reasons
}

fn opened(stored: Private<Order>) -> Order {
  stored.read(private_rows.read_as(stored.owner)) else panic("its owner can read it")
}

fn cancellations_in(row: Private<Order>?) -> List<Cancellation> {
  if row is some(stored) { opened(stored).canceled } else { [] }
}

// ## Respelling

// No maker makes this change, and it has to reach ticked steps. So it's let off "only a maker can
// change a flavor", "only a maker can plan a day" and "a ticked step never changes", and
// `check_respelling` says how far. `check_lines` also lets it leave a full day's allergen early.
fn is_respelling(before: State, after: State) -> Bool { after.respellings != before.respellings }

fn check_respelling(before: State, after: State, edit tx: saved_state.Tx) {
  if not is_respelling(before, after) { return }

  keeps_work = after.orders.all_changes(before.orders, (_, _, _) => false)
    and after.days.all_changes(before.days, (_, old_row, new_row) => {
      (some(old_day), some(new_day)) = (old_row, new_row) else return false
      new_day.keeps_work_of(old_day, tx.now)
    })

  tx.guard_rule("respelling loses no order or tick, and moves no closed step", keeps_work)

  only_spelling_changes = after.allergens == before.allergens
    and after.names.all_changes(before.names, (_, _, _) => false)
    and after.flavors.all_changes(before.flavors, (_, old_row, new_row) => {
      (some(old_flavor), some(new_flavor)) = (old_row, new_row) else return false
      traces = respelled_traces(old_flavor.recipe.traces)
      new_flavor == Flavor { ..old_flavor, recipe: Recipe { ..old_flavor.recipe, traces } }
    })
    and after.days.all_changes(before.days, (_, old_row, new_row) => {
      (some(old_day), some(new_day)) = (old_row, new_row) else return false
      new_day.keeps_traces_of(old_day)
    })

  tx.guard_rule("respelling changes only how traces are spelled", only_spelling_changes)
}

// ## What the invariants ask

fn State.is_safe_to_run(self, planned: Day) -> Bool {
  planned.is_finished() or @has_current_traces(planned)
}

fn State.plans_what_is_ordered(self, date: Date) -> Bool {
  var unplanned = Map<Text, Int>()
  for stored in @orders.all().under(date).values() {
    for flavor_id, tubs in opened(stored).accepted { unplanned.get_or_insert(flavor_id, 0) += tubs }
  }

  if @days.get(date) is some(planned) {
    for lot in planned.lots { unplanned.get_or_insert(lot.flavor_id, 0) -= lot.tubs }
  }

  unplanned.all((_, tubs) => tubs == 0)
}
