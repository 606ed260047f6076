import ./every_list { every_list }

type Small = Int where -9 <= it <= 9
data Item { cost: u8, first: Small, second: Small }
type Items = List<Item> where it.size <= 9

fn goals_of(items: [Item], first: Int, second: Int) -> List<Goal> {
  [
    Goal { start: first, gains: items.map(item => i128(item.first)) },
    Goal { start: second, gains: items.map(item => i128(item.second)) },
  ]
}

test "the search finds as cheap a choice as trying all does" (
  items: Items,
  first: Small,
  second: Small,
) {
  for count in 0..=items.size {
    var passing = List<List<Size>>()
    for choice in every_list(List.filled_by(items.size, at => Size(at))) {
      if choice.size == count
          and first + choice.sum(at => items[at].first) >= 0
          and second + choice.sum(at => items[at].second) >= 0
          and choice.sum() % 3 != 1 {
        passing.push(choice)
      }
    }

    var budget = Budget { steps: 1_000_000 }
    costs = items.map(item => Size(item.cost))
    goals = goals_of(items, first, second)
    found = cheapest(count, costs, goals, edit budget, choice => choice.sum() % 3 != 1)

    expect not budget.ran_out
    expect found.map(choice => choice.sum(at => costs[at]))
      == passing.map(choice => choice.sum(at => costs[at])).min()
    if found is some(choice) { expect passing.has(choice.sorted()) }
  }
}

test "when the steps run out, the search says so and keeps the best so far" {
  costs: List<Size> = [5, 4, 3, 2, 1]

  var budget = Budget { steps: 5 + 2 * (1 + accept_steps) }
  expect cheapest(1, costs, [], edit budget, _ => true) == [1]
  expect budget.ran_out

  budget = Budget { steps: 5 + 5 * (1 + accept_steps) }
  expect cheapest(1, costs, [], edit budget, _ => true) == [4]
  expect not budget.ran_out
}
