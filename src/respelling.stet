// Traces are compared exactly as they're saved, and early releases saved them with any unseen
// characters that were pasted in. So each start puts those in today's spelling. A row's `upgrade`
// couldn't, since it can't tell whether a day's orders have closed.
part of state

pub fn State.respell_traces(edit self, now: Moment) {
  claim @respellings > old @respellings or identical(self, old self)
  claim @has_fitting_days_of(old self)

  flavors = @flavors.all()
    .to_list()
    .filter(((_, it)) => respelled_traces(it.recipe.traces) != it.recipe.traces)
  dates = @days.all().keys().filter(date => needs_respelling(@day(date)))
  if flavors.is_empty() and dates.is_empty() { return }

  @respellings += 1
  for (id, flavor) in flavors {
    recipe = Recipe { ..flavor.recipe, traces: respelled_traces(flavor.recipe.traces) }
    @flavors.put(id, Flavor { ..flavor, recipe })
  }

  for date in dates {
    invariant @has_fitting_days_of(old self)

    @save_day(date, respelled_day(@day(date), @allergens, now))
  }
}

fn needs_respelling(planned: Day) -> Bool {
  planned.lots.any(lot => respelled_traces(lot.traces) != lot.traces)
    or planned.cleared.any(traces => respelled_traces(traces) != traces)
}

// Two spellings may turn out to be one trace, with no need of a wash between them. An open day can
// drop that wash, but a closed one keeps it.
fn respelled_day(planned: Day, allergens: Traces, now: Moment) -> Day {
  lots = planned.lots.map(lot => Lot { ..lot, traces: respelled_traces(lot.traces) })
  if planned.takes_orders(now) {
    return Day { ..planned, lots }.lined_up_if_it_fits(allergens)
  }

  kept = planned.with_washes_kept()
  Day { ..kept, lots, cleared: kept.cleared.map(traces => respelled_traces(traces)) }
}
