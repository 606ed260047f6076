// tankbands: reads a farm's files, asks the library for a forecast and prints it.
import cli
import io
import system
import time
import ./diversion { default_max_cows, default_search_steps, suggest }
import ./expected { Releases, TooMuchMilk }
import ./forecast { CollectionOutOfRange, Forecast, default_max_sample_age }
import ./formats
import ./herd { NoEvidence }
import ./milk { Cow }
import ./report
import ./snapshot { Records, Repeated }
import ./wording { timestamp }

// Predicts the quality band of the next tank of milk.
data Options {
  milkings: cli.File,  // CSV with cow, time, litres and withhold
  samples: cli.File,  // CSV with cow, time, fat, protein and cells
  collections: cli.File,  // CSV with time, litres, fat, protein and cells
  terms: cli.File,  // JSON with the buyer's averaging rules and bands
  at: Moment?,  // the time of the forecast, if it isn't now
  next_collection: Moment?,  // plan for this collection, and divert only the milk that's to come
  release: List<Text>,  // in a plan, this cow's withholding ends at this time
  stale_days: Days?,  // a sample is stale after this many days, in place of 42
  max_cows: Size = default_max_cows,  // the longest list of cows to suggest
  search_steps: Size = default_search_steps,  // how long to search for each band's list
  divert: List<Cow>,  // work out the tank without this cow's milk, and suggest nothing
}

type Days = Int where it >= 0

Options is cli.Cli {
  at as "--at TIME",
  next_collection as "--next-collection TIME",
  release as "--release COW=TIME",
  stale_days as "--stale-days DAYS",
  divert as "--divert COW"
}

// Input that can't be used, with the message for the user.
data Refusal { message: Text }

fn read_text(file: cli.File) -> Text {
  io.read_text(file.path()) catch e { fail Refusal { message: e.unquoted() } }
}

fn refusal_in(file: cli.File, problem: Str) -> Refusal {
  Refusal { message: "{file.text()}: {problem}" }
}

fn read_records(options: Options) -> Records {
  milkings = read_text(options.milkings)
  samples = read_text(options.samples)
  collections = read_text(options.collections)
  Records {
    milkings: formats.read_milkings(milkings) catch e { fail refusal_in(options.milkings, "{e}") },
    samples: formats.read_samples(samples) catch e { fail refusal_in(options.samples, "{e}") },
    collections: formats.read_collections(collections) catch e {
      fail refusal_in(options.collections, "{e}")
    },
  }
}

fn read_releases(options: Options) -> Releases {
  if not options.release.is_empty() and options.next_collection is none {
    fail Refusal { message: "--release: needs --next-collection" }
  }

  var releases = Releases()
  for text in options.release {
    (cow, release) = parse_release(text) else fail Refusal {
      message: "--release: {text} isn't a name and a time, such as Anna=2027-06-04T08:00:00Z",
    }

    if releases.has(cow) {
      fail Refusal { message: "--release: cow {cow} is released twice" }
    }

    releases[cow] = release
  }

  releases
}

// A name may have an = of its own, but a time can't.
fn parse_release(text: Str) -> (Cow, Moment)? {
  (name, rest) = text.cut_last('=')
  (try Cow.of(name), try time.parse(try rest))
}

fn read_forecast(options: Options, releases: Releases) -> Forecast {
  terms_text = read_text(options.terms)
  terms = formats.read_terms(terms_text) catch e { fail refusal_in(options.terms, "{e}") }
  records = read_records(options)
  max_age = options.stale_days.map(days => 24h * days) else default_max_sample_age
  now = options.at else Clock.now()

  Forecast(records, terms, now, max_age, options.next_collection, releases) catch e {
    fail match e {
      Repeated(:milking(cow, at)) =>
        refusal_in(options.milkings, "cow {cow} has two milkings at {timestamp(at)}")
      Repeated(:collection(at)) =>
        refusal_in(options.collections, "there are two collections at {timestamp(at)}")
      NoEvidence(missing) => refusal_in(
        options.samples,
        "cow {missing.cow} has no sample of {missing.measure.name}, and no tank result can stand in",
      )
      CollectionOutOfRange(asked) => Refusal {
        message: "--next-collection: must be after {timestamp(asked.now)}, by 7 days at most",
      }
      TooMuchMilk(excess) =>
        refusal_in(options.milkings, "cow {excess.cow} is expected to give over a million litres")
    }
  }
}

// A misspelled name would otherwise look like a diversion or a release that makes no difference.
fn refuse_unknown(option: Str, cows: [Cow], forecast: Forecast) {
  var unknown = Set.of(cows)
  for milkings in [forecast.milkings[..], forecast.expected[..]] {
    for milking in milkings {
      if unknown.is_empty() { return }
      unknown.swap_remove(milking.cow)
    }
  }

  cow = cows.first_where(cow => unknown.has(cow)) else return
  fail Refusal { message: "{option}: cow {cow} has no milking since the last collection" }
}

fn run(options: Options) -> Text {
  releases = read_releases(options)
  forecast = read_forecast(options, releases)
  refuse_unknown("--release", releases.keys(), forecast)
  refuse_unknown("--divert", options.divert, forecast)

  outcome = forecast.outcome(options.divert)
  var text = report.describe_outcome(forecast, outcome)
  if options.divert.is_empty() {
    advice = suggest(forecast, options.max_cows, options.search_steps)
    text += report.describe_advice(forecast, outcome, advice, options.max_cows)
  }

  text + report.describe_doubts(forecast) + report.describe_warnings(forecast)
}

fn main() -> u8 {
  options = cli.read<Options>("tankbands") catch e { return cli.report(e) }
  text = run(options) catch refusal {
    return io.report(2, "tankbands: {system.unquoted_line(refusal.message)}")
  }

  io.write_stdout(text) catch e {
    return io.report(3, "tankbands: the output is incomplete: {e}")
  }

  0
}
