// Finds signs that the records may be misleading the forecast. The records can't say what really
// happened, so nothing here corrects them or refuses them.
import ./milk { Cow, Milking }

pub type Warning = missed_mark(Milking)

// Whether the records call for this warning. `uncollected` is the milkings since the last collection.
pub spec fn is_called_for(
  warning: Warning,
  uncollected: [Milking],
  milkings: [Milking],
  now: Moment,
) -> Bool {
  match warning {
    :missed_mark(milking) => uncollected.has(milking) and is_missed_mark(milking, milkings, now)
  }
}

// No warning comes before itself, so this also says that none is given twice.
pub spec fn are_in_order(warnings: [Warning]) -> Bool {
  every later in 0..warnings.size {
    every earlier in 0..later { comes_before(warnings[earlier], warnings[later]) }
  }
}

spec fn comes_before(first: Warning, second: Warning) -> Bool {
  match (first, second) {
    (:missed_mark(a), :missed_mark(b)) =>
      a.time < b.time or (a.time == b.time and is_listed_before(a.cow, b.cow))
  }
}

spec fn is_listed_before(a: Cow, b: Cow) -> Bool { a.size < b.size or (a.size == b.size and a < b) }

spec fn is_missed_mark(milking: Milking, milkings: [Milking], now: Moment) -> Bool {
  not milking.withhold
    and milking.litres > 0
    and (any later in milkings {
      later.cow == milking.cow and later.withhold and milking.time < later.time <= now
    })
    and any earlier in milkings {
      earlier.cow == milking.cow and earlier.withhold and 0s < milking.time - earlier.time <= 48h
    }
}
