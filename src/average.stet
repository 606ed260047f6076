// The ways to average a measure. Each is worked out exactly and rounded once, to the nearest level
// with halves going up, so a result on a band's limit doesn't depend on floating point.
part proofs/average

import big { Nat, power }
import ./milk { Litres }
import ./quality { Level }

pub type Average = arithmetic | volume_weighted | geometric

// An amount of milk, and its level of one measure.
pub data Portion { litres: Litres, level: Level } where litres >= 0

// Whether `mean` is `total / weight`, rounded to the nearest whole number with halves going up.
pub spec fn is_rounded(mean: Int, total: Int, weight: Int) -> Bool {
  (2 * mean - 1) * weight <= 2 * total < (2 * mean + 1) * weight
}

spec fn product(portions: [Portion]) -> Int {
  last = portions.last() else return 1
  product(portions[..portions.size - 1]) * last.level
}

// Whether `mean` is the nth root of `product`, rounded in the same way.
spec fn is_rounded_root(mean: Int, product: Int, n: Int) -> Bool {
  power(2 * mean - 1, n) <= power(2, n) * product < power(2 * mean + 1, n)
}

pub spec fn is_average(mean: Int, average: Average, portions: [Portion]) -> Bool {
  match average {
    :arithmetic => is_rounded(mean, portions.sum(portion => portion.level), portions.size)
    :volume_weighted => is_rounded(
      mean,
      portions.sum(portion => portion.litres.units * portion.level),
      portions.sum(portion => portion.litres.units),
    )
    :geometric => is_rounded_root(mean, product(portions), portions.size)
  }
}

// There has to be some milk in `portions`.
pub fn Average.of(self, portions: [Portion]) -> Level {
  require portions.any(portion => portion.litres > 0)
  claim is_average(result, self, portions)

  match self {
    :arithmetic => rounded_mean(portions.sum(portion => i128(portion.level)), portions.size)
    :volume_weighted => rounded_mean(
      portions.sum(portion => i128(portion.litres.units) * portion.level),
      portions.sum(portion => i128(portion.litres.units)),
    )
    :geometric => geometric_mean(portions)
  }
}

pub fn rounded_mean(total: i128, weight: i128) -> Level {
  require weight > 0
  claim is_rounded(result, total, weight)

  Int((2 * total + weight) / (2 * weight))
}

// Finds the highest level whose lower rounding boundary, level - 1/2, isn't above the root. Both
// sides are doubled, to stay in whole numbers.
fn geometric_mean(portions: [Portion]) -> Level {
  require not portions.is_empty()
  claim is_rounded_root(result, product(portions), portions.size)

  var doubled_product = Nat.from_u64(1)
  for at, portion in portions {
    invariant doubled_product.value() == power(2, at) * product(portions[..at])
    invariant power(1, at) <= doubled_product.value()
    invariant at == 0 or doubled_product.value() < power(2_000_001, at)

    doubled_product = doubled_product.mul(Nat.from_u64(u64(2 * portion.level)))
  }

  var low = 1, too_high = 1_000_001
  while too_high - low > 1 {
    invariant 1 <= low < too_high <= 1_000_001
    invariant power(2 * low - 1, portions.size) <= doubled_product.value()
    invariant doubled_product.value() < power(2 * too_high - 1, portions.size)

    middle = (low + too_high) / 2
    boundary = Nat.from_u64(u64(2 * middle - 1)).pow(portions.size)
    if boundary.compare(doubled_product) <= 0 { low = middle } else { too_high = middle }
  }

  low
}
