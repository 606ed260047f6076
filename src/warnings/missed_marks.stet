// Warns of an unmarked milking in the middle of a treatment.
part of warnings

// A mark from longer before a milking is taken to belong to another treatment.
const longest_gap_in_treatment = 48h

fn describe_missed_mark(milking: Milking) -> Text {
  "{describe_unmarked(milking)}, between marked ones."
}

fn find_missed_marks(uncollected: [Milking], milkings: [Milking], now: Moment) -> List<Warning> {
  proved require uncollected.all_distinct(milking => (milking.cow, milking.time))
  claim are_in_order(result)
  claim every warning: Warning {
    result.has(warning)
      == (warning is :missed_mark(milking)
        and uncollected.has(milking)
        and is_missed_mark(milking, milkings, now))
  }

  marked_by_cow = milkings
    .filter(milking => milking.withhold and milking.time <= now)
    .sorted_by(milking => milking.time)
    .group_by(milking => milking.cow)

  // Grouping keeps the order of time, which the binary search needs.
  prove every _, marked in marked_by_cow { is_oldest_first(marked) }
  prove every cow, marked in marked_by_cow {
    every milking: Milking {
      marked.has(milking)
        == (milkings.has(milking)
          and milking.cow == cow
          and milking.withhold
          and milking.time <= now)
    }
  }

  var missed = List<Milking>()
  for at, milking in uncollected {
    invariant missed == uncollected[..at].filter(each => is_missed_mark(each, milkings, now))

    marked = marked_by_cow.get(milking.cow) else []

    // These are all of her marked milkings up to now, and no others.
    prove is_oldest_first(marked)
    prove every other in marked {
      milkings.has(other) and other.cow == milking.cow and other.withhold and other.time <= now
    }

    // None of her marked milkings is missing.
    prove every other in milkings {
      if other.cow == milking.cow and other.withhold and other.time <= now { marked.has(other) }
    }

    if not milking.withhold and milking.litres > 0 and is_between_marks(milking.time, marked) {
      // The binary search finds what the rule asks for.
      prove is_missed_mark(milking, milkings, now)
      missed.push(milking)
    } else {
      prove not is_missed_mark(milking, milkings, now)  // And it misses nothing.
    }
  }

  // With no ties, the sort gives a strict order. The proof is slow without this step.
  prove missed.all_distinct(milking => (milking.cow, milking.time))
  missed.sort_by(milking => (milking.time, cow_order(milking.cow)))

  // Sorting neither adds a milking nor loses one.
  prove every milking: Milking {
    missed.has(milking) == (uncollected.has(milking) and is_missed_mark(milking, milkings, now))
  }

  missed.map(milking => Warning.missed_mark(milking))
}

// `marked` is one cow's marked milkings, oldest first.
fn is_between_marks(time: Moment, marked: [Milking]) -> Bool {
  claim if is_oldest_first(marked) {
    result
      == (marked.any(later => time < later.time)
        and marked.any(earlier => 0s < time - earlier.time <= longest_gap_in_treatment))
  }

  next = marked.partition_point(milking => milking.time < time)
  next > 0
    and time - marked[next - 1].time <= longest_gap_in_treatment
    and time < marked[marked.size - 1].time
}

spec fn is_oldest_first(milkings: [Milking]) -> Bool {
  every later in 0..milkings.size {
    every earlier in 0..later { milkings[earlier].time <= milkings[later].time }
  }
}

spec fn is_missed_mark(milking: Milking, milkings: [Milking], now: Moment) -> Bool {
  not milking.withhold
    and milking.litres > 0
    and (any later in milkings {
      later.cow == milking.cow and later.withhold and milking.time < later.time <= now
    })
    and any earlier in milkings {
      earlier.cow == milking.cow and earlier.withhold and 0s < milking.time - earlier.time <= 48h
    }
}
