// Lemmas that show that an average has only one right answer.
part of average

pub proof fn rounding_is_unique(a: Int, b: Int, total: Int, weight: Int) {
  require is_rounded(a, total, weight), is_rounded(b, total, weight)
  claim a == b
}

pub proof fn average_is_unique(a: Level, b: Level, average: Average, portions: [Portion]) {
  require is_average(a, average, portions), is_average(b, average, portions)
  claim a == b

  match average {
    :arithmetic => rounding_is_unique(a, b, portions.sum(portion => portion.level), portions.size)
    :volume_weighted => rounding_is_unique(
      a,
      b,
      portions.sum(portion => portion.litres.units * portion.level),
      portions.sum(portion => portion.litres.units),
    )
    :geometric => if a != b {
      power_grows(2 * min(a, b) + 1, 2 * max(a, b) - 1, portions.size)
    }
  }
}

proof fn power_grows(low: Int, high: Int, n: Int) {
  require 0 <= low <= high, n >= 0
  decreases n
  claim 0 <= power(low, n) <= power(high, n)

  if n > 0 { power_grows(low, high, n - 1) }
}
