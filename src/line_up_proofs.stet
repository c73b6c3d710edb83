// What it means for a line to be the best, and why kinds that are apart show it. None of this runs.
part of line_up

// It runs allergens last, and no other order that does so has fewer washes.
pub spec fn is_best_line(line: [Lot], allergens: [Trace]) -> Bool {
  opaque

  claim if result { runs_allergens_last(line, allergens) }
  claim if line.is_empty() { result }

  runs_allergens_last(line, allergens) and every other: List<Lot> {
    if is_permutation(other, line) and runs_allergens_last(other, allergens) {
      washes_between(line) <= washes_between(other)
    }
  }
}

proof fn no_line_is_better(line: [Lot], apart: [Traces], allergens: [Trace], is_bridged: Bool) {
  require runs_allergens_last(line, allergens)
  require has_every_kind(line, apart) and are_apart(apart, allergens, is_bridged)
  require washes_between(line) <= max(apart.size - 1 - Int(is_bridged), 0)
  claim is_best_line(line, allergens)

  unfold is_best_line(line, allergens)
  prove every other: List<Lot> {
    if is_permutation(other, line) and runs_allergens_last(other, allergens) {
      washes_between(line) <= washes_between(other)
    }
  } by {
    if not other.is_empty() { washes_part_kinds(other, apart, allergens, is_bridged) }
  }
}

// Each of the kinds but one takes a wash, or the bridge. If the line's last run has none of them,
// that takes another.
proof fn washes_part_kinds(line: [Lot], apart: [Traces], allergens: [Trace], is_bridged: Bool) {
  require not line.is_empty() and runs_allergens_last(line, allergens)
  require has_every_kind(line, apart) and are_apart(apart, allergens, is_bridged)
  decreases line.size

  spec last = line[line.size - 1].traces
  claim washes_between(line) + Int(is_bridged and has_allergen(last, allergens))
    >= apart.size - Int(any kind in apart { leads_to(kind, last, allergens, is_bridged) })

  if line.size == 1 { return }
  earlier = line[..line.size - 1]
  if apart.find(last) is some(at) {
    (others, previous) = (apart.without(at), line[line.size - 2].traces)
    washes_part_kinds(earlier, others, allergens, is_bridged)
    prove leads_to(apart[at], last, allergens, is_bridged)
    prove every kind in others { not leads_to(kind, last, allergens, is_bridged) }
    prove if any kind in others { leads_to(kind, previous, allergens, is_bridged) } {
      not leads_to(previous, last, allergens, is_bridged)
    }
  } else {
    washes_part_kinds(earlier, apart, allergens, is_bridged)
  }
}
