// Each cow's recent milkings, which a plan's expected milk and its warnings go by.
import ./milk { Cow, Milking, cow_order, is_listed_before }

// The milkings that expected milk goes by. An unmarked one of 0 litres is a failed visit, which
// says nothing of her rate, or of whether she's still being treated.
pub fn recent_milkings(milkings: [Milking], now: Moment) -> List<Milking> {
  claim result == milkings.filter(milking => is_recent(milking, now))

  milkings.filter(milking => {
    0s <= now - milking.time <= 72h and (milking.withhold or milking.litres > 0)
  })
}

pub spec fn is_recent(milking: Milking, now: Moment) -> Bool {
  is_failed_visit = milking.litres == 0 and not milking.withhold
  milking.time <= now and now - milking.time <= 72h and not is_failed_visit
}

// One cow's milkings, in no special order.
pub data History { cow: Cow, milkings: List<Milking> }

// Some milkings, together with the history of each cow that has any of them.
pub type ByCow { pub readonly milkings: [Milking], pub readonly histories: List<History> }
  claim are_in_order_of_cow(@histories)
  claim every history in @histories {
    history.milkings.size > 0 and history.milkings == milkings_of(history.cow, @milkings)
  }
  claim every milking in @milkings {
    any history in @histories { history.cow == milking.cow }
  }

pub fn ByCow.new(milkings: [Milking]) -> ByCow {
  claim result.milkings == milkings

  var histories = List<History>()
  for (cow, own) in take milkings.group_by(milking => milking.cow).into_list() {
    histories.push(History { cow, milkings: own })
  }

  histories.sort_by(history => cow_order(history.cow))
  ByCow { milkings, histories }
}

// No cow is listed before herself, so this also says that none has two histories.
spec fn are_in_order_of_cow(histories: [History]) -> Bool {
  every later in 0..histories.size {
    every earlier in 0..later {
      is_listed_before(histories[earlier].cow, histories[later].cow)
    }
  }
}

pub spec fn milkings_of(cow: Cow, milkings: [Milking]) -> [Milking] {
  milkings.filter(milking => milking.cow == cow)
}

// Here and below, `own` is one cow's recent milkings.
pub fn earliest(own: [Milking]) -> read Milking {
  own.min_by(milking => milking.time) else panic("she has a recent milking")
}

pub fn latest(own: [Milking]) -> read Milking {
  own.max_by(milking => milking.time) else panic("she has a recent milking")
}

// Whether her latest milking is marked.
pub spec fn ends_marked(own: [Milking]) -> Bool {
  any last in own {
    last.withhold and every other in own { other.time <= last.time }
  }
}
