// Helpers for the tests that check a search by trying every list.

// Each way to choose some of the items, including none and all. A list keeps their order.
pub fn every_list<T: Copy>(items: [T]) -> List<List<T>> {
  var lists: List<List<T>> = [[]]
  for item in items {
    longer = lists.map(list => list + [item])
    lists.append(longer)
  }

  lists
}

expect every_list([1, 2, 3]) == [[], [1], [2], [1, 2], [3], [1, 3], [2, 3], [1, 2, 3]]

// The band that a list of cows gives. Its cost is their number, and then the millilitres diverted.
pub data PricedList { band: Int, cost: (Int, Int) }

fn lowest_cost(band: Int, lists: [PricedList]) -> (Int, Int)? {
  lists.filter(list => list.band == band).map(list => list.cost).min()
}

// `allowed` has every list that might have been suggested.
pub fn expect_cheapest_lists(suggested: [PricedList], allowed: [PricedList], likely_band: Int) {
  // Nobody is told to lose more than they have to for a band.
  for list in suggested { expect lowest_cost(list.band, allowed) == list.cost }

  // A band may only go without a list if a better band's list costs no more.
  for band in 0..likely_band {
    cost = lowest_cost(band, allowed) else continue
    expect suggested.any(list => list.band <= band and list.cost <= cost)
  }
}
