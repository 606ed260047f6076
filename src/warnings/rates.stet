// Warns that a plan couldn't measure a cow's rate. `basis_of` decides that, for her expected milk
// too.
part of warnings

fn describe_stopped_milking(cow: Cow) -> Text {
  "{cow} has no milking in the last 24 hours, so no more is expected."
}

fn describe_guessed_milk(cow: Cow) -> Text {
  "{cow} has under 6 hours of milkings, so her expected milk is a guess."
}

fn find_rate_warnings(recent: ByCow, now: Moment) -> List<Warning> {
  claim are_in_order(result)
  claim every warning: Warning {
    result.has(warning) == match warning {
      :stopped_milking(cow) => has_stopped(milkings_of(cow, recent.milkings), now)
      :guessed_milk(cow) => is_guessed(milkings_of(cow, recent.milkings), now)
      else => false
    }
  }

  recent.histories.filter_map(history => match basis_of(history.milkings, now) {
    :stopped => Warning.stopped_milking(history.cow)
    :guessed => Warning.guessed_milk(history.cow)
    :measured => none
  })
}
