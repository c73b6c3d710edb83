// Traces are compared exactly as they're saved, and early releases saved them with any unseen
// characters that were pasted in. So each start puts those in today's spelling. A row's `upgrade`
// couldn't, since it can't tell whether a day's orders have closed.
part of state

pub fn State.respell_traces(edit self, now: Moment) {
  claim @respellings > old @respellings or identical(self, old self)
  claim @has_respelled_days_of(old self, now)
  claim if succeeds and (old self).goes_by_current_traces() { @goes_by_current_traces() }

  is_needed = @flavors.all().values().any(flavor => has_old_spelling(flavor.recipe.traces))
    or @days.all().values().any(planned => needs_respelling(planned))
  if not is_needed { return }

  @respellings += 1
  @respell_flavors()
  @respell_days(now)
}

fn State.respell_flavors(edit self) {
  claim if succeeds {
    every id: Text {
      is_respelled_flavor((old self).flavors.row(id), @flavors.row(id))
    }
  }

  ids = @flavors.all().keys()
  for done, id in ids {
    invariant every other: Text {
      if ids[..done].has(other) {
        is_respelled_flavor((old self).flavors.row(other), @flavors.row(other))
      } else {
        identical(@flavors.row(other), (old self).flavors.row(other))
      }
    }

    var flavor = @flavor(id)
    flavor.recipe.traces = respelled_traces(flavor.recipe.traces)
    @flavors.put(id, flavor)
  }
}

fn State.respell_days(edit self, now: Moment) {
  claim @has_respelled_days_of(old self, now)
  claim if succeeds {
    every date: Date {
      has_respelled_lots((old self).days.row(date), @days.row(date))
    }
  }

  dates = @days.all().keys()
  for done, date in dates {
    invariant @has_respelled_days_of(old self, now)
    invariant every other: Date {
      if dates[..done].has(other) {
        has_respelled_lots((old self).days.row(other), @days.row(other))
      } else {
        identical(@days.row(other), (old self).days.row(other))
      }
    }

    planned = @day(date)
    if needs_respelling(planned) { @save_day(date, respelled_day(planned, @allergens, now)) }
  }
}

fn has_old_spelling(traces: [Trace]) -> Bool { respelled_traces(traces) != traces }

fn needs_respelling(planned: Day) -> Bool {
  planned.lots.any(lot => has_old_spelling(lot.traces))
    or planned.cleared.any(traces => has_old_spelling(traces))
}

// Two spellings may turn out to be one trace, with no need of a wash between them. An open day can
// drop that wash, but a closed one keeps it.
fn respelled_day(planned: Day, allergens: Traces, now: Moment) -> Day {
  claim is_respelled_day(planned, result, now)
  claim has_respelled_lots(planned, result)

  lots = planned.lots.map(lot => Lot { ..lot, traces: respelled_traces(lot.traces) })

  // If one flavor had all of another's traces, it still does.
  prove schedule.taints_no_more(lots, planned.lots)
  if planned.takes_orders(now) {
    return Day { ..planned, lots }.lined_up_if_it_fits(allergens)
  }

  kept = planned.with_washes_kept()
  closed = Day { ..kept, lots, cleared: kept.cleared.map(traces => respelled_traces(traces)) }
  proof day.new_traces_keep_line(planned, closed)
  closed
}
