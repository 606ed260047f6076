// Suggests whose milk to keep separate, for each band that's better than the likely one.
import ./buyer { meets }
import ./forecast { Forecast, Outcome, is_outcome }
import ./milk { Cow }
import ./search { is_fair_list, shortest_list }
import ./subset { Budget }

pub const default_max_cows = 5

// This many usually take about a second. They're ample for lists of five from a herd of thousands,
// unless very many lists just miss the band, as when dozens of cows are alike.
pub const default_search_steps = 20_000_000

pub data Diversion {
  band: Size,  // A position in the buyer's bands.
  cows: List<Cow>,
  outcome: Outcome,  // The tank, recalculated without these cows.
}

pub data Advice {
  diversions: List<Diversion>,  // At most one for each band.
  is_complete: Bool,  // False if the steps ran out, so that a better list may have been missed.
}

// Each band gets `search_steps` of its own.
pub fn suggest(
  forecast: Forecast,
  max_cows: Size = default_max_cows,
  search_steps: Size = default_search_steps,
) -> Advice {
  claim every diversion in result.diversions { delivers(diversion, forecast) }
  claim every diversion in result.diversions {
    forecast.outcome().grade is some(grade)
      and diversion.band < (grade.band else forecast.grading.bands.size)
  }

  claim every diversion in result.diversions { is_fair_list(diversion.cows, forecast, max_cows) }
  claim result.diversions.all_distinct(diversion => diversion.band)

  var advice = Advice { diversions: [], is_complete: true }
  likely = forecast.outcome().grade else return advice

  bands = forecast.grading.bands
  for target in 0..(likely.band else bands.size) {
    var budget = Budget { steps: search_steps }
    proposal = shortest_list(forecast, bands[target], max_cows, edit budget)
    if budget.ran_out { advice.is_complete = false }
    cows = proposal else continue

    outcome = forecast.outcome(cows)

    // The search and the recalculation can't disagree. Keep this step, which rules out the `never`.
    prove outcome.grade?.band is some(reached) and reached <= target
    band = outcome.grade?.band else never

    // The cows may overshoot into a better band, whose own search has found a list that costs no
    // more, unless it was cut short.
    if band != target and advice.is_complete { continue }
    if advice.diversions.all(earlier => earlier.band != band) {
      advice.diversions.push(Diversion { band, cows, outcome })
    }
  }

  advice
}

// The tank without these cows has milk in it, is graded in the stated band, and meets all its
// limits.
spec fn delivers(diversion: Diversion, forecast: Forecast) -> Bool {
  bands = forecast.grading.bands
  is_outcome(diversion.outcome, forecast, diversion.cows)
    and diversion.outcome.tank.litres > 0
    and diversion.outcome.grade is some(grade)
    and grade.band == diversion.band
    and diversion.band < bands.size
    and meets(grade.rolling, bands[diversion.band])
}
