// Traces are compared exactly as they're saved, and early releases saved them with any unseen
// characters that were pasted in. So each start puts those in today's spelling. A row's `upgrade`
// couldn't, since it can't tell whether a day's orders have closed.
part of state

pub fn State.respell_traces(edit self, now: Moment) {
  claim @respellings > old @respellings or identical(self, old self)
  claim @has_fitting_days_of(old self)

  flavors =
    @flavors.all().to_list().filter(((_, it)) => plain_traces(it.recipe.traces) != it.recipe.traces)
  dates = @days.all().keys().filter(date => not @day(date).has_plain_traces())
  if flavors.is_empty() and dates.is_empty() { return }

  @respellings += 1
  for (id, flavor) in flavors {
    recipe = Recipe { ..flavor.recipe, traces: plain_traces(flavor.recipe.traces) }
    @flavors.put(id, Flavor { ..flavor, recipe })
  }

  for date in dates {
    invariant @has_fitting_days_of(old self)

    @save_day(date, @day(date).respelled(@allergens, now))
  }
}

// It has the same dates, and any day that has changed fits.
spec fn State.has_fitting_days_of(self, before: State) -> Bool {
  every date: Date {
    identical(@days.row(date), before.days.row(date))
      or (before.days.row(date) is not none and @days.row(date) is some(planned) and planned.fits())
  }
}
