// Works out the milk that each cow will give before the next collection, from her recent milkings.
import ./milk { Cow, Litres, Milking, Volume, cow_order }

// The cow would be expected to give over a million litres.
pub data TooMuchMilk { cow: Cow }

// The milkings that expected milk goes by. An unmarked one of 0 litres is a failed visit, which
// says nothing of her rate, or of whether she's still being treated.
pub fn recent_milkings(milkings: [Milking], now: Moment) -> List<Milking> {
  milkings.filter(milking => {
    0s <= now - milking.time <= 72h and (milking.withhold or milking.litres > 0)
  })
}

// Returns all the milk that each cow will give, as one milking at the time of the collection.
// They're in order of cow, and a cow is left out if it comes to 0 litres.
pub fn expected_milkings(recent: [Milking], now: Moment, collection: Moment) -> List<Milking> {
  require now < collection

  var expected = List<Milking>()
  for cow, own in recent.group_by(milking => milking.cow) {
    litres = expected_volume(own, now, collection) else fail TooMuchMilk { cow }
    if litres > 0 {
      expected.push(Milking { cow, time: collection, litres, withhold: latest(own).withhold })
    }
  }

  expected.sorted_by(milking => cow_order(milking.cow))
}

// How well a cow's recent milkings show her rate.
pub type Basis = stopped | guessed | measured

// Here and below, `own` is one cow's recent milkings, of which she has at least one.
pub fn basis_of(own: [Milking], now: Moment) -> Basis {
  if now - latest(own).time > 24h { return :stopped }
  if latest(own).time - earliest(own).time < 6h { :guessed } else { :measured }
}

// Returns none if it's over a million litres.
fn expected_volume(own: [Milking], now: Moment, collection: Moment) -> Volume? {
  total = own.sum(milking => i128(milking.litres.units))
  match basis_of(own, now) {
    :stopped => Litres(0)
    :guessed => scale(total, 12h, collection - now)
    :measured => {
      // The earliest milking's milk was made before the time that's measured.
      first = earliest(own)
      scale(total - first.litres.units, latest(own).time - first.time, collection - now)
    }
  }
}

// What `millilitres` in `span` comes to in `ahead`, rounded to 0.1 L with halves going up.
fn scale(millilitres: i128, span: Duration, ahead: Duration) -> Volume? {
  require millilitres >= 0, span > 0s, ahead > 0s

  divisor = 100 * i128(span.micros())
  tenths = (2 * millilitres * ahead.micros() + divisor) / (2 * divisor)
  Volume.of(Litres.units(try Int.of(100 * tenths)))
}

fn earliest(own: [Milking]) -> read Milking {
  own.min_by(milking => milking.time) else panic("she has a recent milking")
}

fn latest(own: [Milking]) -> read Milking {
  own.max_by(milking => milking.time) else panic("she has a recent milking")
}

pub spec fn is_recent(milking: Milking, now: Moment) -> Bool {
  is_failed_visit = milking.litres == 0 and not milking.withhold
  milking.time <= now and now - milking.time <= 72h and not is_failed_visit
}

// Whether she has recent milkings, but none in the last 24 hours.
pub spec fn has_stopped(own: [Milking], now: Moment) -> Bool {
  own.size > 0 and every milking in own { now - milking.time > 24h }
}

// Whether she's still being milked, but all her recent milkings are under 6 hours apart.
pub spec fn is_guessed(own: [Milking], now: Moment) -> Bool {
  (any milking in own { now - milking.time <= 24h }) and every one in own {
    every other in own { one.time - other.time < 6h }
  }
}

pub spec fn milkings_of(cow: Cow, milkings: [Milking]) -> [Milking] {
  milkings.filter(milking => milking.cow == cow)
}
