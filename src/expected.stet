// Works out the milk that each cow will give before the next collection, from her recent milkings.
import ./history { ByCow, earliest, ends_marked, latest, milkings_of }
import ./milk { Cow, Litres, Milking, Volume, has_distinct_milkings }

// The cow would be expected to give over a million litres.
pub data TooMuchMilk { cow: Cow }

// The most that a cow may be expected to give. The code goes by the range of a Volume, and only the
// claims use this, so that one slip can't change both.
const max_expected_millilitres = 1_000_000_000

// The time at which each cow's withholding ends, where the farmer knows it.
pub type Releases = Map<Cow, Moment>

// Returns all the milk that each cow will give, in order of cow. Her marked milk and then her
// unmarked milk are each one milking at the time of the collection, unless they come to 0 litres.
pub fn expected_milkings(
  recent: [Milking],
  now: Moment,
  collection: Moment,
  releases: Releases = Releases(),
) -> List<Milking> {
  require now < collection
  proved require has_distinct_milkings(recent)
  claim succeeds == are_within_limit(recent, now, collection)
  claim if succeeds { is_expected_from(result, recent, now, collection, releases) }
  claim if succeeds { has_each_total(result, recent, now, collection) }

  histories = ByCow(recent).histories
  spec cows = histories.map(history => history.cow)

  var expected = List<Milking>()
  for at, history in histories {
    invariant expected.all_distinct(milking => (milking.cow, milking.withhold))
    invariant every milking in expected { cows[..at].has(milking.cow) }
    invariant every milking in expected { is_her_milk(milking, recent, now, collection, releases) }
    invariant every other: Cow {
      total_of(other, expected)
        == if cows[..at].has(other) {
          expected_millilitres(milkings_of(other, recent), now, collection)
        } else {
          0
        }
    }

    invariant every done in cows[..at] {
      is_covered(done, expected, recent, now, collection, releases)
        and expected_millilitres(milkings_of(done, recent), now, collection)
          <= max_expected_millilitres
    }

    cow = history.cow
    own = history.milkings
    total = expected_volume(own, now, collection - now) else fail TooMuchMilk { cow }
    unmarked = if latest(own).withhold {
      released_volume(own, now, collection, releases.get(cow))
    } else {
      total
    }

    // The marked part isn't rounded by itself, since the two parts could then miss the total.
    if total > unmarked {
      expected.push(Milking { cow, time: collection, litres: total - unmarked, withhold: true })
    }

    if unmarked > 0 {
      expected.push(Milking { cow, time: collection, litres: unmarked, withhold: false })
    }
  }

  expected
}

// The part of her expected milk that comes after her release, if she has one.
fn released_volume(own: [Milking], now: Moment, collection: Moment, release: Moment?) -> Volume {
  require own.size > 0, now < collection
  proved require own.all_distinct(milking => milking.time)
  claim result.units == released_millilitres(own, now, collection, release)
  claim result.units <= expected_millilitres(own, now, collection)

  start = max(now, release else collection)
  if start >= collection { return 0 }
  expected_volume(own, now, collection - start) else panic("it's no more than her total")
}

// How well a cow's recent milkings show her rate.
pub type Basis = stopped | guessed | measured

// Throughout this file, `own` is one cow's recent milkings, of which she has at least one.
pub fn basis_of(own: [Milking], now: Moment) -> Basis {
  require own.size > 0
  claim (result is :stopped) == has_stopped(own, now)
  claim (result is :guessed) == is_guessed(own, now)

  if now - latest(own).time > 24h { return :stopped }
  if latest(own).time - earliest(own).time < 6h { :guessed } else { :measured }
}

// What she gives in `ahead`. Returns none if it's over a million litres.
fn expected_volume(own: [Milking], now: Moment, ahead: Duration) -> Volume? {
  require own.size > 0, ahead > 0s
  proved require own.all_distinct(milking => milking.time)

  spec exact = millilitres_in(ahead, own, now)
  claim match result {
    some(litres) => litres.units == exact
    none => exact > max_expected_millilitres
  }

  total = own.sum(milking => i128(milking.litres.units))
  match basis_of(own, now) {
    :stopped => Litres(0)
    :guessed => scale(total, 12h, ahead)
    :measured => {
      // The earliest milking's milk was made before the time that's measured.
      first = earliest(own)
      scale(total - first.litres.units, latest(own).time - first.time, ahead)
    }
  }
}

// What `millilitres` in `span` comes to in `ahead`, rounded to 0.1 L with halves going up.
fn scale(millilitres: i128, span: Duration, ahead: Duration) -> Volume? {
  require millilitres >= 0, span > 0s, ahead > 0s

  spec exact = to_tenth_of_litre(millilitres * ahead.micros(), span.micros())
  claim match result {
    some(litres) => litres.units == exact
    none => exact > max_expected_millilitres
  }

  divisor = 100 * i128(span.micros())
  tenths = (2 * millilitres * ahead.micros() + divisor) / (2 * divisor)
  Volume.of(Litres.units(try Int.of(100 * tenths)))
}

// Whether `expected` has one milking for each cow's marked milk and one for her unmarked milk,
// wherever that's over 0 litres, with the right volume, and no others.
pub spec fn is_expected_from(
  expected: [Milking],
  recent: [Milking],
  now: Moment,
  collection: Moment,
  releases: Releases,
) -> Bool {
  expected.all_distinct(milking => (milking.cow, milking.withhold))
    and (every milking in expected { is_her_milk(milking, recent, now, collection, releases) })
    and every milked in recent {
      is_covered(milked.cow, expected, recent, now, collection, releases)
    }
}

spec fn is_covered(
  cow: Cow,
  expected: [Milking],
  recent: [Milking],
  now: Moment,
  collection: Moment,
  releases: Releases,
) -> Bool {
  own = milkings_of(cow, recent)
  unmarked = unmarked_millilitres(own, now, collection, releases.get(cow))
  (unmarked == 0 or any milking in expected { milking.cow == cow and not milking.withhold })
    and (unmarked == expected_millilitres(own, now, collection)
      or any milking in expected { milking.cow == cow and milking.withhold })
}

spec fn is_her_milk(
  expected: Milking,
  recent: [Milking],
  now: Moment,
  collection: Moment,
  releases: Releases,
) -> Bool {
  own = milkings_of(expected.cow, recent)
  unmarked = unmarked_millilitres(own, now, collection, releases.get(expected.cow))
  marked = expected_millilitres(own, now, collection) - unmarked
  expected.time == collection
    and expected.litres > 0
    and expected.litres.units == if expected.withhold { marked } else { unmarked }
}

// Whether each cow's expected milk adds up to a total that her milkings alone decide.
pub spec fn has_each_total(
  expected: [Milking],
  recent: [Milking],
  now: Moment,
  collection: Moment,
) -> Bool {
  every cow: Cow {
    total_of(cow, expected) == expected_millilitres(milkings_of(cow, recent), now, collection)
  }
}

spec fn total_of(cow: Cow, milkings: [Milking]) -> Int {
  milkings.sum(milking => if milking.cow == cow { milking.litres.units } else { 0 })
}

pub spec fn unmarked_millilitres(
  own: [Milking],
  now: Moment,
  collection: Moment,
  release: Moment?,
) -> Int {
  if ends_marked(own) {
    released_millilitres(own, now, collection, release)
  } else {
    expected_millilitres(own, now, collection)
  }
}

spec fn released_millilitres(
  own: [Milking],
  now: Moment,
  collection: Moment,
  release: Moment?,
) -> Int {
  match release {
    some(time) if time <= now => millilitres_in(collection - now, own, now)
    some(time) if time < collection => millilitres_in(collection - time, own, now)
    else => 0
  }
}

pub spec fn are_within_limit(recent: [Milking], now: Moment, collection: Moment) -> Bool {
  every milking in recent {
    expected_millilitres(milkings_of(milking.cow, recent), now, collection)
      <= max_expected_millilitres
  }
}

pub spec fn expected_millilitres(own: [Milking], now: Moment, collection: Moment) -> Int {
  millilitres_in(collection - now, own, now)
}

// Her rate times `time`, rounded.
spec fn millilitres_in(time: Duration, own: [Milking], now: Moment) -> Int {
  opaque
  first = own.map(milking => milking.time).min() else return 0
  last = own.map(milking => milking.time).max() else return 0
  ahead = time.micros()
  if now - last > 24h { return 0 }
  if last - first < 6h {
    return to_tenth_of_litre(own.sum(milking => milking.litres.units) * ahead, 12h.micros())
  }

  later = own.filter(milking => milking.time > first).sum(milking => milking.litres.units)
  to_tenth_of_litre(later * ahead, (last - first).micros())
}

// The multiple of 100 that's nearest to `total / weight`, with halves going up.
spec fn to_tenth_of_litre(total: Int, weight: Int) -> Int {
  claim if total >= 0 and weight > 0 {
    result % 100 == 0 and (result - 50) * weight <= total < (result + 50) * weight
  }

  if weight > 0 { (total + 50 * weight) / (100 * weight) * 100 } else { 0 }
}

// Whether she has recent milkings, but none in the last 24 hours.
pub spec fn has_stopped(own: [Milking], now: Moment) -> Bool {
  own.size > 0 and every milking in own { now - milking.time > 24h }
}

// Whether she's still being milked, but all her recent milkings are under 6 hours apart.
pub spec fn is_guessed(own: [Milking], now: Moment) -> Bool {
  (any milking in own { now - milking.time <= 24h }) and every one in own {
    every other in own { one.time - other.time < 6h }
  }
}
