// Shows that a list that passes the search's test, on each cow's totals, still meets its band when
// the tank is recalculated from the milkings. `recalculation_agrees`, at the end, says so.
part of search

spec fn is_blend(blend: Blend, shares: [Share]) -> Bool {
  blend.millilitres == shares.sum(share => share.millilitres)
    and blend.amounts.fat == amount_in(shares, :fat)
    and blend.amounts.protein == amount_in(shares, :protein)
    and blend.amounts.cells == amount_in(shares, :cells)
}

spec fn amount_in(shares: [Share], measure: Measure) -> Int {
  shares.sum(share => share.millilitres * share.estimates.get(measure).level)
}

// Whether each share has a different cow, with all her unmarked milk and her own estimates.
spec fn are_shares(shares: [Share], milkings: [Milking], herd: Herd) -> Bool {
  shares.all_distinct(share => share.cow) and every share in shares {
    share.millilitres == unmarked_milk(share.cow, milkings)
      and herd.get(share.cow) == share.estimates
  }
}

spec fn unmarked_milk(cow: Cow, milkings: [Milking]) -> Int {
  milkings.sum(milking => milking.litres.units * Int(milking.cow == cow and not milking.withhold))
}

spec fn covers(shares: [Share], milkings: [Milking]) -> Bool {
  every milking in milkings {
    milking.withhold or milking.litres == 0 or any share in shares { share.cow == milking.cow }
  }
}

// Whether there's milk left once `diverted` is taken from `tank`, and the band allows it.
spec fn rest_meets(band: Band, forecast: Forecast, tank: Blend, diverted: Blend) -> Bool {
  windows = forecast.grading.windows
  left = tank.millilitres - diverted.millilitres
  (all, out) = (tank.amounts, diverted.amounts)
  left > 0
    and is_allowed(band, :fat, windows.fat, all.fat - out.fat, left)
    and is_allowed(band, :protein, windows.protein, all.protein - out.protein, left)
    and is_allowed(band, :cells, windows.cells, all.cells - out.cells, left)
}

// Whether the band allows the rolling average for this much milk, whatever code works that out.
spec fn is_allowed(
  band: Band,
  measure: Measure,
  window: Window,
  amount: Int,
  millilitres: Int,
) -> Bool {
  every litres: Litres, level: Level, mean: Level {
    if litres.units == millilitres
        and is_rounded(level, amount, millilitres)
        and is_rolling_average(mean, window, litres, level) {
      band.allows(measure, mean)
    }
  }
}

// Whether `diverted` is the shares of `cows`, and `shares` is those of all the milkings.
spec fn is_split(
  milkings: [Milking],
  herd: Herd,
  shares: [Share],
  diverted: [Share],
  cows: [Cow],
) -> Bool {
  are_shares(shares, milkings, herd)
    and covers(shares, milkings)
    and are_shares(diverted, milkings, herd)
    and every cow: Cow {
      cows.has(cow) == any share in diverted { share.cow == cow }
    }
}

// How much of this milking these shares account for.
spec fn part_in(shares: [Share], milking: Milking) -> Int {
  is_counted = not milking.withhold and any share in shares { share.cow == milking.cow }
  if is_counted { milking.litres.units } else { 0 }
}

// Adding up some cows' totals is the same as adding up their unmarked milkings. A cow's `weight` is
// 1 for a volume, or her level for an amount.
proof fn totals_add_up(shares: [Share], milkings: [Milking], weight: fn(Cow) -> Int) {
  require shares.all_distinct(share => share.cow)
  require every share in shares { share.millilitres == unmarked_milk(share.cow, milkings) }
  decreases shares.size
  claim shares.sum(share => share.millilitres * weight(share.cow))
    == milkings.sum(milking => part_in(shares, milking) * weight(milking.cow))

  if shares.size > 0 {
    totals_add_up(shares[..shares.size - 1], milkings, weight)
    one_more_cow(shares, milkings, weight)
  }
}

proof fn one_more_cow(shares: [Share], milkings: [Milking], weight: fn(Cow) -> Int) {
  require shares.size > 0, shares.all_distinct(share => share.cow)
  decreases milkings.size

  spec others = shares[..shares.size - 1]
  spec cow = shares[shares.size - 1].cow
  claim milkings.sum(milking => part_in(shares, milking) * weight(milking.cow))
    == milkings.sum(milking => part_in(others, milking) * weight(milking.cow))
      + unmarked_milk(cow, milkings) * weight(cow)

  if milkings.last() is some(last) {
    one_more_cow(shares, milkings[..milkings.size - 1], weight)
    prove if last.cow == cow {
      part_in(others, last) == 0
    } else {
      part_in(shares, last) == part_in(others, last)
    }
  }
}

// What's left after taking some cows' totals away is what the other milkings add up to.
proof fn rest_adds_up(
  milkings: [Milking],
  herd: Herd,
  shares: [Share],
  diverted: [Share],
  cows: [Cow],
  weight: fn(Cow) -> Int,
) {
  require is_split(milkings, herd, shares, diverted, cows)
  claim shares.sum(share => share.millilitres * weight(share.cow))
      - diverted.sum(share => share.millilitres * weight(share.cow))
    == milkings_left(milkings, cows).sum(milking => milking.litres.units * weight(milking.cow))

  totals_add_up(shares, milkings, weight)
  totals_add_up(diverted, milkings, weight)
  prove every milking in milkings {
    part_in(shares, milking) - part_in(diverted, milking)
      == if milking.withhold or cows.has(milking.cow) { 0 } else { milking.litres.units }
  }
}

proof fn amounts_add_up(
  milkings: [Milking],
  herd: Herd,
  shares: [Share],
  diverted: [Share],
  cows: [Cow],
  measure: Measure,
) {
  require is_split(milkings, herd, shares, diverted, cows)
  claim amount_in(shares, measure) - amount_in(diverted, measure)
    == milkings_left(milkings, cows)
      .sum(milking => milking.litres.units * level_of(milking.cow, herd, measure))

  rest_adds_up(milkings, herd, shares, diverted, cows, cow => level_of(cow, herd, measure))
  prove amount_in(shares, measure)
    == shares.sum(share => share.millilitres * level_of(share.cow, herd, measure))
  prove amount_in(diverted, measure)
    == diverted.sum(share => share.millilitres * level_of(share.cow, herd, measure))
}

// Any other code that rounds correctly gets the same level and mean.
proof fn one_rounding_decides(
  band: Band,
  measure: Measure,
  window: Window,
  amount: Int,
  litres: Litres,
  level: Level,
  mean: Level,
) {
  require is_rounded(level, amount, litres.units), is_rolling_average(mean, window, litres, level)
  claim if band.allows(measure, mean) { is_allowed(band, measure, window, amount, litres.units) }

  spec portions = window.past + [Portion { litres, level }]

  prove every other: Level {
    if is_rolling_average(other, window, litres, level) { other == mean }
  } by {
    average_is_unique(other, mean, window.rule.average, portions)
  }
}

proof fn recalculation_agrees(
  band: Band,
  forecast: Forecast,
  settled: [Share],
  shares: [Share],
  diverted: [Share],
  cows: [Cow],
  tank: Blend,
  out: Blend,
) {
  require is_split(forecast.settled(), forecast.herd, settled, [], [])
  require is_split(forecast.divertable(), forecast.herd, shares, diverted, cows)
  require is_blend(tank, settled + shares),
    is_blend(out, diverted),
    rest_meets(band, forecast, tank, out)
  claim is_enough(cows, forecast, band)

  spec herd = forecast.herd
  rest_adds_up(forecast.settled(), herd, settled, [], [], _ => 1)
  amounts_add_up(forecast.settled(), herd, settled, [], [], :fat)
  amounts_add_up(forecast.settled(), herd, settled, [], [], :protein)
  amounts_add_up(forecast.settled(), herd, settled, [], [], :cells)
  rest_adds_up(forecast.divertable(), herd, shares, diverted, cows, _ => 1)
  amounts_add_up(forecast.divertable(), herd, shares, diverted, cows, :fat)
  amounts_add_up(forecast.divertable(), herd, shares, diverted, cows, :protein)
  amounts_add_up(forecast.divertable(), herd, shares, diverted, cows, :cells)
}
