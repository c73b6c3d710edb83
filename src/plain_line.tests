// A slow model of lining up an open day, which shares no code with the app's.
import ../share/setup { Setup }
import ../share/trace { Trace }
import ./schedule { Lot }

// Goes through every order that runs allergens last. `fewest[made][last]` is the fewest washes for
// the lots whose bits are in `made`, if `last` is the last of them.
pub fn fewest_washes(lots: [Lot], allergens: [Trace] = []) -> Int {
  is_listed = lots.map(it => allergens.any(allergen => it.traces.has(allergen)))
  washes = lots.map(last => lots.map(next => Int(last.traces.any(it => not next.traces.has(it)))))
  var fewest = List.filled(1 << lots.size, List.filled(lots.size, Int(lots.size)))
  for first in 0..lots.size { fewest[1 << first][first] = 0 }
  for made in 0..fewest.size {
    for last in 0..lots.size {
      for next in 0..lots.size {
        more = made | (1 << next)
        if more == made or (is_listed[last] and not is_listed[next]) { continue }
        fewest[more][next] = min(fewest[more][next], fewest[made][last] + washes[last][next])
      }
    }
  }

  fewest[fewest.size - 1].min() else 0
}

// Works out a day's minutes without the app's schedule.
pub fn plain_minutes(lots: [Lot], setup: Setup, allergens: [Trace] = []) -> Int {
  ordered = lots.filter(it => it.tubs > 0)
  batches = ordered.sum(it => Int(it.tubs).ceil_div(setup.tubs_per_batch))
  washes = fewest_washes(ordered, allergens)
  batches * setup.batch_minutes + washes * setup.wash_minutes
}
