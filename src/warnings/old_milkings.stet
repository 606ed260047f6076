// Warns that the whole herd's milkings seem to be out of date.
part of warnings

// If no cow has been milked for longer than this, the records are probably behind.
const longest_pause_in_milking = 12h

fn describe_old_milkings(time: Moment) -> Text {
  "The latest milking was at {timestamp(time)}, over 12 hours ago. Any milk since then is left out."
}

fn find_old_milkings(milkings: [Milking], now: Moment) -> List<Warning> {
  claim result.size <= 1
  claim every warning: Warning {
    result.has(warning) == (warning is :old_milkings(time) and is_out_of_date(time, milkings, now))
  }

  times = milkings.map(milking => milking.time).filter(time => time <= now)
  newest = times.max() else return []
  if now - newest > longest_pause_in_milking { [:old_milkings(newest)] } else { [] }
}

// Whether there's a milking at `latest`, over 12 hours ago, and none from then up to now.
spec fn is_out_of_date(latest: Moment, milkings: [Milking], now: Moment) -> Bool {
  now - latest > 12h
    and (any milking in milkings { milking.time == latest })
    and every milking in milkings { not (latest < milking.time <= now) }
}
