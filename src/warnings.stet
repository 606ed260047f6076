// Finds signs that the records may be misleading the forecast. The records can't say what really
// happened, so nothing here corrects them or refuses them.
//
// This file gathers the warnings and gives their order. Each file in warnings/ has the words, the
// finder and the spec for one subject.
part warnings/old_milkings, warnings/releases, warnings/missed_marks, warnings/late_results
part warnings/unknown_cows, warnings/rates, proofs/warnings

import printf { replace_control_chars }
import ./expected { Releases, basis_of, has_stopped, is_guessed }
import ./herd { Freshness }
import ./history { ByCow, ends_marked, latest, milkings_of }
import ./milk {
  Collection, Cow, Milking, Sample, cow_order, has_distinct_milkings, is_listed_before,
}
import ./quality { Measure }
import ./snapshot { Snapshot }
import ./wording { litres, timestamp }

pub type Warning =
  | old_milkings(latest: Moment)                      // The herd's latest is over 12 hours old.
  | unmarked_before_release(Milking)                  // In a plan, her last before her release.
  | marked_after_release(Milking)                     // In a plan, her latest milking.
  | missed_mark(Milking)                              // An unmarked milking between marked ones.
  | late_result(measure: Measure, collections: Size)  // Those since the measure's latest result.
  | unknown_cow(Cow)                                  // A name with a fresh sample, but no milking.
  | stopped_milking(Cow)                              // In a plan, her latest is over 24 hours old.
  | guessed_milk(Cow)                                 // In a plan, she has under 6 hours to go by.

// A warning prints as its line of the report. Names come from files, so they're made safe for a
// terminal.
pub Warning is Shown {
  fn text(self) -> Text { replace_control_chars(describe_warning(self)) }
}

fn describe_warning(warning: Warning) -> Text {
  match warning {
    :old_milkings(time) => describe_old_milkings(time)
    :unmarked_before_release(milking) => describe_unmarked_before_release(milking)
    :marked_after_release(milking) => describe_marked_after_release(milking)
    :missed_mark(milking) => describe_missed_mark(milking)
    :late_result(measure, count) => describe_late_result(measure, count)
    :unknown_cow(cow) => describe_unknown_cow(cow)
    :stopped_milking(cow) => describe_stopped_milking(cow)
    :guessed_milk(cow) => describe_guessed_milk(cow)
  }
}

fn describe_unmarked(milking: Milking) -> Text {
  "{milking.cow} has an unmarked milking at {timestamp(milking.time)} ({litres(milking.litres)})"
}

pub fn find_warnings(snapshot: Snapshot, releases: Releases) -> List<Warning> {
  proved require has_distinct_milkings(snapshot.uncollected), has_distinct_milkings(snapshot.recent)
  claim are_in_order(result)
  claim every warning: Warning {
    result.has(warning) == is_called_for(warning, snapshot, releases)
  }

  now = snapshot.freshness.now
  behind = find_old_milkings(snapshot.all_milkings, now)
  missed = find_missed_marks(snapshot.uncollected, snapshot.all_milkings, now)
  late = find_late_results(snapshot.past_collections)
  unknown = find_unknown_cows(snapshot.all_milkings, snapshot.past_samples, snapshot.freshness)

  // This copies the recent milkings, so it comes last, when the others have freed their memory.
  recent = ByCow(snapshot.recent)
  released = find_release_warnings(recent, releases)
  rates = find_rate_warnings(recent, now)

  // Without this step, the prover gets lost among so many lists.
  spec all = behind + released + missed + late + unknown + rates
  prove every warning: Warning {
    all.has(warning)
      == (behind.has(warning)
        or released.has(warning)
        or missed.has(warning)
        or late.has(warning)
        or unknown.has(warning)
        or rates.has(warning))
  }

  behind + released + missed + late + unknown + rates
}

// Whether the records call for this warning.
pub spec fn is_called_for(warning: Warning, snapshot: Snapshot, releases: Releases) -> Bool {
  now = snapshot.freshness.now
  match warning {
    :old_milkings(latest) => is_out_of_date(latest, snapshot.all_milkings, now)
    :unmarked_before_release(_) | :marked_after_release(_) =>
      releases_call_for(warning, snapshot.recent, releases)
    :missed_mark(milking) =>
      snapshot.uncollected.has(milking) and is_missed_mark(milking, snapshot.all_milkings, now)
    :late_result(measure, count) =>
      count > 0 and count == trailing_blanks(measure, snapshot.past_collections)
    :unknown_cow(cow) =>
      is_unknown(cow, snapshot.all_milkings, snapshot.past_samples, snapshot.freshness)
    :stopped_milking(cow) => has_stopped(milkings_of(cow, snapshot.recent), now)
    :guessed_milk(cow) => is_guessed(milkings_of(cow, snapshot.recent), now)
  }
}

// No warning comes before itself, so this also says that none is given twice.
pub spec fn are_in_order(warnings: [Warning]) -> Bool {
  every later in 0..warnings.size {
    every earlier in 0..later { comes_before(warnings[earlier], warnings[later]) }
  }
}

spec fn comes_before(first: Warning, second: Warning) -> Bool {
  match (first, second) {
    (:unmarked_before_release(a), :marked_after_release(b)) =>
      is_listed_before(a.cow, b.cow) or a.cow == b.cow
    (
      :unmarked_before_release(a) | :marked_after_release(a),
      :unmarked_before_release(b) | :marked_after_release(b),
    ) => is_listed_before(a.cow, b.cow)
    (:missed_mark(a), :missed_mark(b)) =>
      a.time < b.time or (a.time == b.time and is_listed_before(a.cow, b.cow))
    (:late_result(a, _), :late_result(b, _)) =>
      (a, b) is (:fat, :protein) | (:fat, :cells) | (:protein, :cells)
    (:unknown_cow(a), :unknown_cow(b)) => is_listed_before(a, b)
    (:stopped_milking(a) | :guessed_milk(a), :stopped_milking(b) | :guessed_milk(b)) =>
      is_listed_before(a, b)
    else => place_of(first) < place_of(second)
  }
}

spec fn place_of(warning: Warning) -> Int {
  match warning {
    :old_milkings(_) => 1
    :unmarked_before_release(_) | :marked_after_release(_) => 2
    :missed_mark(_) => 3
    :late_result(_, _) => 4
    :unknown_cow(_) => 5
    :stopped_milking(_) | :guessed_milk(_) => 6
  }
}
