// Predicts the quality band of a dairy farm's next tank, and finds whose milk to keep separate.
// This is what other programs import. Start with `Forecast`, and pass it to `suggest`.
pub module

import csv
import json
import ./src/average
import ./src/buyer
import ./src/diversion { default_max_cows, default_search_steps }
import ./src/expected
import ./src/forecast as forecasting
import ./src/formats
import ./src/grading
import ./src/herd
import ./src/milk
import ./src/quality
import ./src/snapshot
import ./src/tank
import ./src/warnings

// The farm's records.
pub type Records = snapshot.Records
pub type Milking = milk.Milking
pub type Sample = milk.Sample
pub type Collection = milk.Collection
pub type Cow = milk.Cow
pub type Litres = milk.Litres
pub type Volume = milk.Volume

// What's measured.
pub type Measure = quality.Measure
pub type ByMeasure<T> = quality.ByMeasure<T>
pub type Readings = quality.Readings
pub type Quality = quality.Quality
pub type Percent = quality.Percent
pub type Hundredths = quality.Hundredths
pub type CellCount = quality.CellCount
pub type Level = quality.Level

// The buyer's terms.
pub type Terms = buyer.Terms
pub type Rule = buyer.Rule
pub type Average = average.Average
pub type CollectionCount = buyer.CollectionCount
pub type Bands = buyer.Bands
pub type Band = buyer.Band
pub type BandName = buyer.BandName

// The forecast, and what it's made from.
pub type Forecast = forecasting.Forecast
pub type Releases = expected.Releases
pub type Herd = herd.Herd
pub type Estimate = herd.Estimate
pub type Source = herd.Source
pub type Grading = grading.Grading
pub type Window = grading.Window
pub type Portion = average.Portion

// Why records are refused.
pub type Repeated = snapshot.Repeated
pub type NoEvidence = herd.NoEvidence
pub type CollectionOutOfRange = forecasting.CollectionOutOfRange
pub type TooMuchMilk = expected.TooMuchMilk

// The answers.
pub type Outcome = forecasting.Outcome
pub type Tank = tank.Tank
pub type Volumes = tank.Volumes
pub type Grade = grading.Grade
pub type Advice = diversion.Advice
pub type Diversion = diversion.Diversion
pub type Warning = warnings.Warning

// Suggests whose milk to keep separate, for each band that's better than the likely one. Each band
// gets `search_steps` of its own.
pub fn suggest(
  forecast: Forecast,
  max_cows: Size = default_max_cows,
  search_steps: Size = default_search_steps,
) -> Advice {
  // The two limits have one type, so only this would notice if they were swapped.
  claim every suggested in result.diversions { suggested.cows.size <= max_cows }

  diversion.suggest(forecast, max_cows, search_steps)
}

// These read the files that README.md describes.
pub fn read_milkings(text: Str) -> List<Milking> fails csv.ParseError | csv.RecordError {
  formats.read_milkings(text)
}

pub fn read_samples(text: Str) -> List<Sample> fails csv.ParseError | csv.RecordError {
  formats.read_samples(text)
}

pub fn read_collections(text: Str) -> List<Collection> fails csv.ParseError | csv.RecordError {
  formats.read_collections(text)
}

pub fn read_terms(text: Str) -> Terms fails json.Error { formats.read_terms(text) }
