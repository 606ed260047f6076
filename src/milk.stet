// What a farm records: milkings, samples from cows and the buyer's collections.
import ./quality { Readings }

// The name or number that the farm knows a cow by. It's compared exactly as it's spelled.
pub type Cow = Text where not it.is_empty(), "can't be blank"

// The key that cows are listed by. Fewer bytes first puts cow 9 before cow 10.
pub fn cow_order(cow: Str) -> (Int, Str) { (cow.size, cow) }

// The spec of `cow_order`.
pub spec fn is_listed_before(a: Cow, b: Cow) -> Bool {
  a.size < b.size or (a.size == b.size and a < b)
}

// A volume, exact to the millilitre.
pub type Litres = Decimal(3)

// The volume of one milking or collection. The limit is far above any real tank, and keeps the
// arithmetic exact.
pub type Volume = Litres where 0 <= it <= 1_000_000

pub data Milking { cow: Cow, time: Moment, litres: Volume, withhold: Bool }

pub spec fn has_distinct_milkings(milkings: [Milking]) -> Bool {
  milkings.all_distinct(milking => (milking.cow, milking.time))
}

pub data Sample { cow: Cow, time: Moment, readings: Readings }

// A collection empties the tank, even if the lab has given no results for it yet.
pub data Collection { time: Moment, litres: Volume, readings: Readings }
  where litres > 0, "a collection can't be of 0 litres"
