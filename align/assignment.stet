// The assignment problem, by shortest augmenting paths (Jonker and Volgenant).
//
// graph.min_cost_assignment takes a full table of 32-bit costs. Squared distances need far more
// range than that, and a table for many thousands of vectors would fill the memory.

import ../model/pairing { Pairing }
import ./budget { Budget }

// Rows may move each other for this many steps before any settles for less than the best. So a
// small problem is always solved exactly, and so is a large one in which few rows compete.
const exact_steps = 100_000

// The pairing costs at most `excess` more than the cheapest.
pub data Assignment { pairing: Pairing, excess: F64 = 0.0 }

// Gives each row its own column at the least total cost. An infinite cost forbids a pair, and there
// has to be a way to avoid them all. It takes count^2 steps if the rows prefer different columns,
// and count^3 at worst. They're charged to `work`. If that's overdrawn, the remaining rows get any
// columns that are left.
pub fn cheapest_pairing(count: Size, edit work: Budget, cost: fn(Int, Int) -> F64) -> Pairing {
  claim result.sources.size == count

  nearly_cheapest(count, 0.0, edit work, cost).pairing
}

// The same, except that a row whose cheapest column is taken may settle for a free one that costs
// less than `negligible`. Otherwise rows that differ only by noise would all move each other.
pub fn nearly_cheapest(
  count: Size,
  negligible: F64,
  edit work: Budget,
  cost: fn(Int, Int) -> F64,
) -> Assignment {
  claim result.pairing.sources.size == count

  var solver = Solver(count, negligible)
  for row in 0..count {
    if work.is_overdrawn() { break }
    solver.add_row(row, edit work, cost)
  }

  var pairing = Pairing.in_order(count)
  for column, owner in solver.owners {
    if owner is some(row) { pairing.pair(row, column) }
  }

  Assignment { pairing, excess: solver.excess }
}

// A pair's cost is never less than its row's and its column's prices together, and equals them if
// the row owns the column, unless it settled for it. A free column's price is 0.
type Solver {
  owners: List<Int?>,
  row_prices: List<F64>,
  column_prices: List<F64>,
  // A row's costs are kept once another row has competed for its column, and are empty until then.
  kept_costs: List<List<F64>>,
  negligible: F64,
  steps_competing: Int = 0,
  // How much more than their prices the pairs that were settled for cost.
  excess: F64 = 0.0,
}

fn Solver.new(count: Size, negligible: F64) -> Solver {
  Solver {
    owners: List.filled(count, none),
    row_prices: List.filled(count, 0.0),
    column_prices: List.filled(count, 0.0),
    kept_costs: List.filled(count, []),
    negligible,
  }
}

// The cheapest known way from the new row to a column. `through` is the column before it.
type Route { cost: F64, through: Int? = none, is_final: Bool = false }

fn Solver.add_row(edit self, row: Int, edit work: Budget, cost: fn(Int, Int) -> F64) {
  count = @owners.size
  work.spend(count)
  var routes =
    List.filled_by(count, column => Route { cost: cost(row, column) - @column_prices[column] })
  var end = @nearest_open_column(routes)
  if @owners[end] is not none and @column_to_settle_for(routes) is some(column) {
    @row_prices[row] = routes[end].cost
    @excess += routes[column].cost - routes[end].cost
    @owners[column] = row
    return
  }

  while @owners[end] is some(owner) {
    if @kept_costs[owner].is_empty() {
      @kept_costs[owner] = List.filled_by(count, column => cost(owner, column))
    }

    work.spend(count)
    @steps_competing += count
    @extend_routes(edit routes, end, owner)
    end = @nearest_open_column(routes)
  }

  @reprice(routes, row, routes[end].cost)
  while routes[end].through is some(previous) {
    @owners[end] = @owners[previous]
    end = previous
  }

  @owners[end] = row
}

fn Solver.column_to_settle_for(self, routes: [Route]) -> Int? {
  if @steps_competing <= exact_steps { return none }
  var nearest: Int? = none, least = @negligible
  for column, route in routes {
    if route.cost < least and @owners[column] is none { (nearest, least) = (column, route.cost) }
  }

  nearest
}

// A tie goes to the first free column, which keeps equal vectors in order and their paths short.
fn Solver.nearest_open_column(self, routes: [Route]) -> Int {
  var nearest = 0, least = F64.infinity()
  for column, route in routes {
    if route.is_final or route.cost > least { continue }
    if route.cost < least or (@owners[column] is none and @owners[nearest] is not none) {
      (nearest, least) = (column, route.cost)
    }
  }

  if not least.is_finite() { panic("every pairing has a forbidden pair") }
  nearest
}

// Tries the routes that take column `taken` from its owner, and move the owner to another.
fn Solver.extend_routes(self, edit routes: [Route], taken: Int, owner: Int) {
  routes[taken].is_final = true
  start = routes[taken].cost - @row_prices[owner]
  for column, step in @kept_costs[owner] {
    cost = start + step - @column_prices[column]
    if cost < routes[column].cost and not routes[column].is_final {
      routes[column] = Route { cost, through: taken }
    }
  }
}

fn Solver.reprice(edit self, routes: [Route], new_row: Int, path_cost: F64) {
  @row_prices[new_row] = path_cost
  for column, route in routes {
    if route.is_final and @owners[column] is some(owner) {
      @row_prices[owner] += path_cost - route.cost
      @column_prices[column] -= path_cost - route.cost
    }
  }
}
