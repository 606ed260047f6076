// Proposes the cows to divert for one band. It works on each cow's totals to be quick, and is
// proved to propose only lists that still meet the band when the tank is recalculated.
part proofs/search

import ./average { Portion, average_is_unique, is_rounded, rounded_mean, rounding_is_unique }
import ./buyer { Band, meets }
import ./forecast { Forecast, Outcome, is_outcome, level_of, milkings_left }
import ./grading { Window, is_rolling_average }
import ./herd { Estimate, Herd }
import ./milk { Cow, Litres, Milking }
import ./quality { ByMeasure, Level, Measure }
import ./subset { Budget, Goal, cheapest }

// All that one cow gives to the tank, in some list of milkings.
data Share { cow: Cow, millilitres: Size, estimates: ByMeasure<Estimate> }

// Some milk. Each amount is a level multiplied by millilitres, so that blends can be subtracted.
data Blend { millilitres: Int, amounts: ByMeasure<i128> }

fn Blend.of(shares: [Share]) -> Blend {
  claim is_blend(result, shares)

  Blend {
    millilitres: shares.sum(share => share.millilitres),
    amounts: ByMeasure {
      fat: shares.sum(share => share.amount(:fat)),
      protein: shares.sum(share => share.amount(:protein)),
      cells: shares.sum(share => share.amount(:cells)),
    },
  }
}

fn Share.amount(self, measure: Measure) -> i128 {
  i128(@millilitres) * @estimates.get(measure).level
}

// Returns the fewest cows whose diversion meets `band`, and of those lists, the one that loses the
// least milk, unless the budget runs out first. It never empties the tank.
pub fn shortest_list(
  forecast: Forecast,
  band: Band,
  max_cows: Size,
  edit budget: Budget,
) -> List<Cow>? {
  claim if result is some(cows) { is_fair_list(cows, forecast, max_cows) }
  claim if result is some(cows) { is_enough(cows, forecast, band) }

  shares = shares_of(forecast.divertable(), forecast.herd)
  settled = shares_of(forecast.settled(), forecast.herd)
  tank = Blend.of(settled + shares)

  // Nobody should pour away the milk of a cow that was never sampled. A sample of any one measure
  // counts, even if she's diverted for another.
  candidates = shares.filter(share => {
    Measure.all.any(measure => share.estimates.get(measure).source is not :last_tank)
  })

  prove candidates.all_distinct(share => share.cow)
  prove every share in candidates {
    has_unmarked_milk(share.cow, forecast.divertable()) and was_sampled(share.cow, forecast)
  }

  volumes = candidates.map(share => share.millilitres)
  rising = volumes.sorted()
  for count in 1..=min(max_cows, min(candidates.size, settled.size + shares.size - 1)) {
    least_left = tank.millilitres - rising.last_items(count).sum()
    most_left = tank.millilitres - rising.first_items(count).sum()

    var goals = List<Goal>()
    for measure in Measure.all {
      window = forecast.grading.windows.get(measure)
      level = worst_level(measure, band, window, [least_left, most_left])
      goals.push(goal_for(measure, level, tank, candidates))
    }

    // allow(slow-guard): it checks the sizes of three goals, once for each length of list.
    found = cheapest(count, volumes, goals, edit budget, chosen => {
      reaches(band, forecast, tank, Blend.of(chosen.map(at => candidates[at])))
    })

    if found is some(chosen) {
      cows = chosen.sorted().map(at => candidates[at].cow)
      prove chosen.sorted().all_distinct(at => at)
      prove cows.all_distinct(cow => cow)
      prove is_fair_list(cows, forecast, max_cows)
      spec diverted = chosen.map(at => candidates[at])
      prove are_shares(diverted, forecast.divertable(), forecast.herd)
      prove is_split(forecast.divertable(), forecast.herd, shares, diverted, cows)
      prove reaches(band, forecast, tank, Blend.of(diverted))
      proof recalculation_agrees(
        band,
        forecast,
        settled,
        shares,
        diverted,
        cows,
        tank,
        Blend.of(diverted),
      )
      return cows
    }

    if budget.ran_out { break }
  }

  none
}

// Whether the tank that's recalculated without these cows has milk in it, and meets the band.
pub spec fn is_enough(cows: [Cow], forecast: Forecast, band: Band) -> Bool {
  every outcome: Outcome {
    if is_outcome(outcome, forecast, cows) {
      outcome.grade is some(grade) and meets(grade.rolling, band)
    }
  }
}

// Whether the list is within the limit, has no cow twice, and has only cows that were sampled and
// have unmarked milk in the tank, or in a plan, unmarked milk to come.
pub spec fn is_fair_list(cows: [Cow], forecast: Forecast, max_cows: Int) -> Bool {
  milkings = if forecast.next_collection is none { forecast.milkings } else { forecast.expected }
  1 <= cows.size <= max_cows and cows.all_distinct(cow => cow) and every cow in cows {
    has_unmarked_milk(cow, milkings) and was_sampled(cow, forecast)
  }
}

spec fn has_unmarked_milk(cow: Cow, milkings: [Milking]) -> Bool {
  any milking in milkings {
    milking.cow == cow and not milking.withhold and milking.litres > 0
  }
}

spec fn was_sampled(cow: Cow, forecast: Forecast) -> Bool {
  forecast.herd.get(cow) is some(estimates)
    and (estimates.fat.source is not :last_tank
      or estimates.protein.source is not :last_tank
      or estimates.cells.source is not :last_tank)
}

// These are in order of name, so that the order of the records can't decide a tie.
fn shares_of(milkings: [Milking], herd: Herd) -> List<Share> {
  claim are_shares(result, milkings, herd) and covers(result, milkings)
  claim every share in result { has_unmarked_milk(share.cow, milkings) }

  var totals = Map<Cow, Size>()
  for at, milking in milkings {
    invariant every cow, _ in totals { has_unmarked_milk(cow, milkings) }
    invariant every cow: Cow {
      (totals.get(cow) else 0) == unmarked_milk(cow, milkings[..at])
    }

    invariant every done in milkings[..at] {
      done.withhold or done.litres == 0 or totals.has(done.cow)
    }

    if not milking.withhold and milking.litres > 0 {
      totals.get_or_insert(milking.cow, 0) += milking.litres.units
    }
  }

  shares = totals.map((cow, millilitres) => {
    estimates = herd.get(cow) else panic("a cow with unmarked milk has been estimated")
    Share { cow, millilitres, estimates }
  })

  shares.sorted_by(share => share.cow[..])
}

// Returns the worst level of the tank that the band allows at one of these volumes, or the best
// level if it allows none. A rolling average moves only one way as the tank's level rises, and
// likewise as its volume does, so no volume between them allows a worse level.
fn worst_level(measure: Measure, band: Band, window: Window, millilitres: [Int]) -> Level {
  var best: Int = if measure.more_is_better { measure.highest } else { 1 }
  var too_bad: Int = if measure.more_is_better { 0 } else { measure.highest + 1 }
  while (best - too_bad).abs() > 1 {
    middle = (best + too_bad) / 2
    is_allowed = millilitres.any(volume => {
      band.allows(measure, window.average_with(Litres.units(volume), middle))
    })

    if is_allowed { best = middle } else { too_bad = middle }
  }

  best
}

// The goal that what's left in the tank rounds to `level` or better.
fn goal_for(measure: Measure, level: Level, tank: Blend, candidates: [Share]) -> Goal {
  Goal {
    start: margin(measure, level, tank.amounts.get(measure), tank.millilitres),
    gains: candidates.map(
      share => -margin(measure, level, share.amount(measure), share.millilitres)
    ),
  }
}

// Twice the amount by which some milk beats the point at which it would round to a worse level.
fn margin(measure: Measure, level: Level, amount: i128, millilitres: Int) -> i128 {
  excess = amount - i128(millilitres) * level
  2 * (if measure.more_is_better { excess } else { -excess }) + millilitres
}

// The goals let through a few choices that just miss the band, and this turns them away.
fn reaches(band: Band, forecast: Forecast, tank: Blend, diverted: Blend) -> Bool {
  claim if result { rest_meets(band, forecast, tank, diverted) }

  left = Litres.units(tank.millilitres - diverted.millilitres)
  Measure.all.all(measure => {
    amount = tank.amounts.get(measure) - diverted.amounts.get(measure)
    allows_amount(band, measure, forecast.grading.windows.get(measure), amount, left)
  })
}

fn allows_amount(band: Band, measure: Measure, window: Window, amount: i128, left: Litres) -> Bool {
  claim if result {
    left > 0 and is_allowed(band, measure, window, amount, left.units)
  }

  level = rounded_mean(amount, left.units)
  mean = window.average_with(left, level)
  proof one_rounding_decides(band, measure, window, amount, left, level, mean)
  band.allows(measure, mean)
}
