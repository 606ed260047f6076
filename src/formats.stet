// Reads a farm's records from CSV, and the buyer's terms from JSON.
import csv
import json
import unicode
import ./buyer { Terms }
import ./milk { Collection, Cow, Milking, Sample, Volume }
import ./quality { CellCount, Percent, Readings }

data MilkingRow { cow: Name, time: Moment, litres: Volume, withhold: Mark }
data SampleRow { cow: Name, time: Moment, fat: Percent?, protein: Percent?, cells: CellCount? }

data CollectionRow {
  time: Moment,
  litres: Volume,
  fat: Percent?,
  protein: Percent?,
  cells: CellCount?,
} where litres > 0, "a collection can't be of 0 litres"

// A cow's name as it's written. `trim_cells` only removes ASCII spaces, so it may still have others
// around it.
type Name = Text where not unicode.trim(it).is_empty(), "can't be blank"

fn cow_named(name: Name) -> Cow { unicode.trim(name) }

// This has no default, since a blank cell or a missing column mustn't send milk to the tank.
type Mark = yes | no

MilkingRow is csv.Csv
SampleRow is csv.Csv
CollectionRow is csv.Csv

pub fn read_milkings(text: Str) -> List<Milking> {
  read_rows<MilkingRow>(text).map(row => {
    Milking {
      cow: cow_named(row.cow),
      time: row.time,
      litres: row.litres,
      withhold: row.withhold is :yes,
    }
  })
}

pub fn read_samples(text: Str) -> List<Sample> {
  read_rows<SampleRow>(text).map(row => {
    readings = Readings { fat: row.fat, protein: row.protein, cells: row.cells }
    Sample { cow: cow_named(row.cow), time: row.time, readings }
  })
}

pub fn read_collections(text: Str) -> List<Collection> {
  read_rows<CollectionRow>(text).map(row => {
    readings = Readings { fat: row.fat, protein: row.protein, cells: row.cells }
    Collection { time: row.time, litres: row.litres, readings }
  })
}

// Unknown names are refused, since a misspelled limit would otherwise let any milk into its band.
pub fn read_terms(text: Str) -> Terms { json.decode_strict<Terms>(text) }

// A Dutch spreadsheet saves semicolons between cells, and commas in numbers.
fn read_rows<T: csv.Csv + Owned>(text: Str) -> List<T> {
  separator = csv.guess_separator(text)
  decimal_mark: csv.DecimalMark = if separator == ';' { :comma } else { :point }
  csv.decode<T>(text, separator, csv.RecordOptions { trim_cells: true, decimal_mark })
}
