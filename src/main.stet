// tankbands: reads a farm's files, asks the library for a forecast and prints it.
import cli
import io
import system
import ./diversion { default_max_cows, default_search_steps, suggest }
import ./expected { TooMuchMilk }
import ./forecast { CollectionOutOfRange, Forecast, Records, Repeated, default_max_sample_age }
import ./formats
import ./herd { NoEvidence }
import ./milk { Cow }
import ./report

// Predicts the quality band of the next tank of milk.
data Options {
  milkings: cli.File,  // CSV with cow, time, litres and withhold
  samples: cli.File,  // CSV with cow, time, fat, protein and cells
  collections: cli.File,  // CSV with time, litres, fat, protein and cells
  terms: cli.File,  // JSON with the buyer's averaging rules and bands
  at: Moment?,  // the time of the forecast, if it isn't now
  next_collection: Moment?,  // plan for this collection, and divert only the milk that's to come
  stale_days: Days?,  // a sample is stale after this many days, in place of 42
  max_cows: Size = default_max_cows,  // the longest list of cows to suggest
  search_steps: Size = default_search_steps,  // how long to search for each band's list
  divert: List<Cow>,  // work out the tank without this cow's milk, and suggest nothing
}

type Days = Int where it >= 0

Options is cli.Cli {
  at as "--at TIME",
  next_collection as "--next-collection TIME",
  stale_days as "--stale-days DAYS",
  divert as "--divert COW"
}

// Input that can't be used, with the message for the user.
data Refusal { message: Text }

fn read_text(file: cli.File) -> Text {
  io.read_text(file.path()) catch e { fail Refusal { message: e.unquoted() } }
}

fn refusal_in(file: cli.File, problem: Str) -> Refusal {
  Refusal { message: "{file.text()}: {problem}" }
}

fn read_records(options: Options) -> Records {
  milkings = read_text(options.milkings)
  samples = read_text(options.samples)
  collections = read_text(options.collections)
  Records {
    milkings: formats.read_milkings(milkings) catch e { fail refusal_in(options.milkings, "{e}") },
    samples: formats.read_samples(samples) catch e { fail refusal_in(options.samples, "{e}") },
    collections: formats.read_collections(collections) catch e {
      fail refusal_in(options.collections, "{e}")
    },
  }
}

fn read_forecast(options: Options) -> Forecast {
  terms_text = read_text(options.terms)
  terms = formats.read_terms(terms_text) catch e { fail refusal_in(options.terms, "{e}") }
  records = read_records(options)
  max_age = options.stale_days.map(days => 24h * days) else default_max_sample_age

  Forecast(records, terms, options.at else Clock.now(), max_age, options.next_collection) catch e {
    fail match e {
      Repeated(:milking(cow, at)) =>
        refusal_in(options.milkings, "cow {cow} has two milkings at {report.timestamp(at)}")
      Repeated(:collection(at)) =>
        refusal_in(options.collections, "there are two collections at {report.timestamp(at)}")
      NoEvidence(missing) => refusal_in(
        options.samples,
        "cow {missing.cow} has no sample of {missing.measure.name}, and no tank result can stand in",
      )
      CollectionOutOfRange(asked) => Refusal {
        message: "--next-collection: must be after {report.timestamp(asked.now)}, by 7 days at most",
      }
      TooMuchMilk(excess) =>
        refusal_in(options.milkings, "cow {excess.cow} is expected to give over a million litres")
    }
  }
}

fn run(options: Options) -> Text {
  forecast = read_forecast(options)
  for cow in options.divert {
    // A misspelled name would otherwise look like a diversion that doesn't help.
    is_known = forecast.milkings.any(milking => milking.cow == cow)
      or forecast.expected.any(milking => milking.cow == cow)
    if not is_known {
      fail Refusal { message: "--divert: cow {cow} has no milking since the last collection" }
    }
  }

  outcome = forecast.outcome(options.divert)
  var text = report.describe_outcome(forecast, outcome)
  if options.divert.is_empty() {
    advice = suggest(forecast, options.max_cows, options.search_steps)
    text += report.describe_advice(forecast, outcome, advice, options.max_cows)
  }

  text + report.describe_doubts(forecast) + report.describe_warnings(forecast)
}

fn main() -> u8 {
  options = cli.read<Options>("tankbands") catch e { return cli.report(e) }
  text = run(options) catch refusal {
    return io.report(2, "tankbands: {system.unquoted_line(refusal.message)}")
  }

  io.write_stdout(text) catch e {
    return io.report(3, "tankbands: the output is incomplete: {e}")
  }

  0
}
