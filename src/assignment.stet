// The cheapest way to give each row a column of its own, by the Hungarian method.
part proofs/assignment

pub data Cell { column: Size, cost: Int }

// The prices show that the answer is the cheapest. No cell costs less than its row's and its
// column's prices together, and the chosen cells cost exactly that.
pub type Assignment {
  pub readonly columns: List<Size>,  // the column that each row gets
  pub readonly cost: Int,
  row_prices: List<Int>,
  column_prices: List<Int>,
}

// Returns a cost that every assignment that uses this cell of the row has to reach.
pub fn Assignment.least_cost_with(self, row: Size, cell: Cell) -> Int {
  claim result == @bound(row, cell)

  @cost + cell.cost - @row_prices[row] - @column_prices[cell.column]
}

pub spec fn Assignment.bound(self, row: Int, cell: Cell) -> Int {
  @cost + cell.cost - (@row_prices.get(row) else 0) - (@column_prices.get(cell.column) else 0)
}

// Each row has picked one of its own cells, and no two are in the same column.
pub spec fn is_assignment(rows: [List<Cell>], picks: [Cell]) -> Bool {
  picks.size == rows.size
    and (every row, cell in picks { rows[row].has(cell) })
    and picks.all_distinct(cell => cell.column)
}

pub spec fn total_cost(picks: [Cell]) -> Int { picks.sum(cell => cell.cost) }

// If there's any assignment, one was found, and its bounds are never too high.
pub spec fn is_fair(answer: Assignment?, rows: [List<Cell>]) -> Bool {
  every picks: List<Cell> {
    if is_assignment(rows, picks) {
      answer is some(found)
        and every row, cell in picks { found.bound(row, cell) <= total_cost(picks) }
    }
  }
}

// Each row lists the cells that it may use. Returns none if the rows can't all have a column.
pub fn cheapest(rows: [List<Cell>], column_count: Size) -> Assignment? {
  claim is_fair(result, rows)

  var matching = Matching {
    owners: List.filled(column_count, none),
    columns: List.filled(rows.size, none),
    row_prices: List.filled(rows.size, 0),
    column_prices: List.filled(column_count, 0),
  }

  for row in 0..rows.size {
    if not matching.add_row(rows, row) { return none }
  }

  // A price can be as great as the whole cost, so either sum alone may not fit in an Int.
  cost =
    matching.row_prices.sum(price => i128(price)) + matching.column_prices.sum(price => i128(price))
  found = Assignment {
    columns: matching.columns.map(column => column else panic("every row was added")),
    cost: Int(cost),
    row_prices: matching.row_prices,
    column_prices: matching.column_prices,
  }

  prove every picks: List<Cell> {
    if is_assignment(rows, picks) {
      every row, cell in picks { found.bound(row, cell) <= total_cost(picks) }
    }
  } by {
    prices_are_a_bound(found, rows, picks)
  }

  found
}

type Matching {
  owners: List<Size?>,
  columns: List<Size?>,
  row_prices: List<Int>,
  column_prices: List<Int>,
}

// The cheapest known chain of displaced rows that ends with `row` taking a column.
data Route { cost: Int, row: Size, is_settled: Bool }

const unreached = Route { cost: Int.max_value(), row: 0, is_settled: false }
type ReachedCost = Int where it < Int.max_value()

// Finds the cheapest chain that ends at a free column, as in Dijkstra's algorithm, and shifts the
// rows along it. Returns false if there's no such chain.
fn Matching.add_row(edit self, rows: [List<Cell>], new_row: Size) -> Bool {
  proved require new_row < rows.size and @is_priced(rows, new_row) and @is_linked(new_row)
  claim if result { @is_priced(rows, new_row + 1) and @is_linked(new_row + 1) }
  claim if not result {
    every picks: List<Cell> { not is_assignment(rows, picks) }
  }

  var routes = List.filled(@owners.size, unreached), row = new_row, cost_so_far = 0
  loop {
    invariant every route in routes { route.row <= new_row }
    invariant if row == new_row {
      cost_so_far == 0 and every route in routes { not route.is_settled }
    } else {
      row < new_row and @has_followed(routes, rows[new_row], new_row, 0)
    }

    // Columns are settled in order of cost, and each one's owner is followed next.
    invariant every column, route in routes {
      if route.is_settled {
        route.cost <= cost_so_far
          and route.cost < unreached.cost
          and @owners[column] is some(owner)
          and if owner == row {
            route.cost == cost_so_far
          } else {
            @has_followed(routes, rows[owner], owner, route.cost)
          }
      } else {
        row == new_row or route.cost >= cost_so_far
      }
    }

    @extend_routes(edit routes, rows[row], row, cost_so_far)

    column = nearest_unsettled(routes) else {
      prove every picks: List<Cell> { not is_assignment(rows, picks) } by {
        too_few_columns(self, routes, rows, new_row, picks)
      }

      return false
    }

    routes[column].is_settled = true
    cost_so_far = routes[column].cost
    row = @owners[column] else {
      @reprice(routes, new_row, cost_so_far)
      @shift_rows(routes, column)
      return true
    }
  }
}

// Offers each of a row's unsettled columns the chain that reaches that row.
inline fn Matching.extend_routes(
  self,
  edit routes: [Route],
  cells: [Cell],
  row: Size,
  cost_so_far: Int,
) {
  claim routes.size == old routes.size
  claim every cell in cells {
    cell.column < routes.size
      and (routes[cell.column].is_settled
        or routes[cell.column].cost <= cost_so_far + @slack(row, cell)
          and routes[cell.column].cost < unreached.cost)
  }

  claim every column, route in routes {
    route == (old routes)[column]
      or @is_shortcut(route, (old routes)[column], column, cells, row, cost_so_far)
  }

  for cell in cells {
    cost: ReachedCost = cost_so_far + cell.cost - @row_prices[row] - @column_prices[cell.column]
    if not routes[cell.column].is_settled and cost < routes[cell.column].cost {
      routes[cell.column] = Route { cost, row, is_settled: false }
    }
  }
}

fn nearest_unsettled(routes: [Route]) -> Size? {
  claim if result is some(column) {
    column < routes.size and not routes[column].is_settled and routes[column].cost < unreached.cost
  }

  claim every route in routes {
    route.is_settled
      or route.cost >= if result is some(column) { routes[column].cost } else { unreached.cost }
  }

  var nearest: Size? = none, least = unreached.cost
  for column, route in routes {
    invariant least == if nearest is some(found) { routes[found].cost } else { unreached.cost }

    if not route.is_settled and route.cost < least {
      nearest = column
      least = route.cost
    }
  }

  nearest
}

fn Matching.reprice(edit self, routes: [Route], new_row: Size, chain_cost: Int) {
  proved require routes.size == @owners.size and @is_linked(new_row)
  claim @owners == old @owners and @columns == old @columns
  claim @is_repriced(old self, routes, new_row, chain_cost, routes.size)

  @row_prices[new_row] += chain_cost
  for column, route in routes {
    if route.is_settled and @owners[column] is some(owner) {
      @row_prices[owner] += chain_cost - route.cost
      @column_prices[column] -= chain_cost - route.cost
    }
  }
}

fn Matching.shift_rows(edit self, routes: [Route], free_column: Size) {
  claim @row_prices == old @row_prices and @column_prices == old @column_prices
  claim @owners.size == old @owners.size and @columns.size == old @columns.size
  claim every done: Size {
    if (old self).is_linked(done) and every route in routes { route.row <= done } {
      @is_linked(done + 1)
    }
  }

  var vacant: Size? = free_column
  while vacant is some(column) {
    invariant every done: Size {
      if (old self).is_linked(done) and every route in routes { route.row <= done } {
        every owned, owner in @owners {
          if owner is some(index) and vacant != some(owned) {
            index <= done and @columns.get(index) == some(some(owned))
          }
        }
      }
    }

    row = routes[column].row
    @owners[column] = row
    vacant = replace(edit @columns[row], column)
  }
}
