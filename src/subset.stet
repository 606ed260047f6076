// Picks a fixed number of items, at the least cost, so that several sums all reach zero. This is a
// knapsack problem, solved exactly by branch and bound for as long as the steps last.

// A choice meets this if `start`, plus the gain of each chosen item, is at least 0.
pub data Goal { start: i128, gains: List<i128> }

// Limits the work, which can otherwise grow exponentially.
pub data Budget { steps: Int, ran_out: Bool = false }

// Returns false, from now on, if there weren't enough steps left.
pub fn Budget.spend(edit self, steps: Int) -> Bool {
  if steps > @steps { @ran_out = true } else { @steps -= steps }
  not @ran_out
}

// A goal in the middle of a search.
type Bound {
  sum: i128,  // Includes the items that are chosen so far.
  gains: List<i128>,
  most: List<List<i128>>,  // most[count][from] is the most that `count` items of from.. can add.
}

fn Bound.new(start: i128, take gains: List<i128>, max_count: Size) -> Bound {
  var most: List<List<i128>> = [List.filled(gains.size + 1, i128(0))]
  for count in 1..=max_count {
    var row = List.filled(gains.size + 1 - count, i128(0))
    for from in reverse 0..row.size {
      with_it = gains[from] + most[count - 1][from + 1]
      row[from] = if from + 1 < row.size { max(with_it, row[from + 1]) } else { with_it }
    }

    most.push(row)
  }

  Bound { sum: start, gains, most }
}

type Search {
  order: List<Size>,  // The items, most promising first. The bounds list their gains in this order.
  goals: List<Bound>,
  cheaper: Bound,  // Its gains are negated costs, and it's met by a choice that beats `best`.
  chosen: List<Size> = [],
  best: List<Size>? = none,
}

// Returns the positions of the cheapest `count` items that meet every goal and that `accept` agrees
// to. If the budget runs out, it returns the cheapest that it has found.
pub fn cheapest(
  count: Size,
  costs: [Size],
  goals: [Goal],
  edit budget: Budget,
  accept: fn([Size]) -> Bool,
) -> List<Size>? {
  require count <= costs.size, goals.all(goal => goal.gains.size == costs.size)
  claim if result is some(choice) {
    is_choice(choice, count, costs.size) and verdict(choice, accept) == true
  }

  if not budget.spend(count * costs.size) { return none }  // This pays for the bounds' tables.

  order = List.filled_by(costs.size, item => Size(item)).sorted_by(item => -promise(item, goals))
  var search = Search {
    goals: goals.map(goal => Bound(goal.start, order.map(item => goal.gains[item]), count)),
    cheaper: Bound(costs.sum(cost => i128(cost)), order.map(item => -i128(costs[item])), count),
    order,
  }

  search.choose(count, 0, edit budget, accept)
  search.best
}

// Whether `choice` is `count` different positions in a list of `size` items.
pub spec fn is_choice(choice: [Size], count: Int, size: Int) -> Bool {
  choice.size == count
    and choice.all_distinct(item => item)
    and every item in choice { item < size }
}

// This is never none. It's optional so that a claim can say that `accept` returned, and didn't
// panic.
fn verdict(choice: [Size], accept: fn([Size]) -> Bool) -> Bool? { accept(choice) }

// How much of the unmet goals an item makes up. This only affects how soon the search ends.
fn promise(item: Size, goals: [Goal]) -> F64 {
  goals.sum(goal => if goal.start < 0 { F64(goal.gains[item]) / F64(-goal.start) } else { 0.0 })
}

// Tries each way to choose `count` more items from `from` on, unless the bounds rule it out.
fn Search.choose(
  edit self,
  count: Size,
  from: Size,
  edit budget: Budget,
  accept: fn([Size]) -> Bool,
) {
  proved require is_choice(@order, @order.size, @order.size) and from + count <= @order.size
  proved require is_choice(@chosen, @chosen.size, @order.size)
  proved require every later in from..@order.size { not @chosen.has(@order[later]) }
  proved require if @best is some(best) { is_choice(best, @chosen.size + count, @order.size) }
  decreases count
  claim @order == old @order and @chosen == old @chosen
  claim @best == old @best or (@best is some(best) and verdict(best, accept) == true)
  claim if @best is some(best) { is_choice(best, @chosen.size + count, @order.size) }

  if count == 0 {
    if @is_promising(0, from) and budget.spend(accept_steps) and verdict(@chosen, accept) == true {
      @best = copy @chosen
      @cheaper.sum = -1  // From now on, a choice has to cost less than this one.
    }

    return
  }

  for at in from..=@order.size - count {
    if not @is_promising(count, at) or not budget.spend(1) { return }

    @chosen.push(@order[at])
    @add_gains(at, 1)

    // allow(deep-input): it's `count` deep, and the budget has paid for a table of count * count.
    @choose(count - 1, at + 1, edit budget, accept)
    @add_gains(at, -1)
    _ = @chosen.pop()
  }
}

// The caller's test is taken to be this much slower than a step of the search.
const accept_steps = 100

fn Search.is_promising(self, count: Size, from: Size) -> Bool {
  @goals.all(goal => goal.can_be_met(count, from)) and @cheaper.can_be_met(count, from)
}

fn Bound.can_be_met(self, count: Size, from: Size) -> Bool { @sum + @most[count][from] >= 0 }

fn Search.add_gains(edit self, at: Size, sign: Int) {
  for edit goal in @goals { goal.sum += goal.gains[at] * sign }
  @cheaper.sum += @cheaper.gains[at] * sign
}
