// Why no assignment costs less than the prices say, and why none exists if a row can't be added.
part of assignment

// How much more a cell costs than its row's and its column's prices.
spec fn Matching.slack(self, row: Int, cell: Cell) -> Int {
  cell.cost - (@row_prices.get(row) else 0) - (@column_prices.get(cell.column) else 0)
}

// No column has a price above 0, and no cell in the first `done` rows is overpriced.
spec fn Matching.is_priced(self, rows: [List<Cell>], done: Int) -> Bool {
  done <= rows.size
    and @row_prices.size == rows.size
    and @column_prices.size == @owners.size
    and (every price in @column_prices { price <= 0 })
    and every row in 0..done {
      every cell in rows[row] { cell.column < @owners.size and @slack(row, cell) >= 0 }
    }
}

// Only the first `done` rows own columns, and none of them owns two.
spec fn Matching.is_linked(self, done: Int) -> Bool {
  every column, owner in @owners {
    if owner is some(row) {
      row < done and row < @columns.size and @columns[row] == some(column)
    }
  }
}

// Each of the row's columns has been reached, at no more than it would cost by way of that row.
spec fn Matching.has_followed(self, routes: [Route], cells: [Cell], row: Int, cost: Int) -> Bool {
  every cell in cells {
    cell.column < routes.size
      and routes[cell.column].cost < unreached.cost
      and routes[cell.column].cost <= cost + @slack(row, cell)
  }
}

spec fn Matching.has_followed_all(self, routes: [Route], rows: [List<Cell>], new_row: Int) -> Bool {
  0 <= new_row < rows.size
    and routes.size == @owners.size
    and @has_followed(routes, rows[new_row], new_row, 0)
    and every column, route in routes {
      if route.is_settled {
        @owners[column] is some(owner)
          and owner < new_row
          and @has_followed(routes, rows[owner], owner, route.cost)
      }
    }
}

spec fn Matching.is_shortcut(
  self,
  route: Route,
  was: Route,
  column: Int,
  cells: [Cell],
  row: Int,
  cost_so_far: Int,
) -> Bool {
  not was.is_settled
    and not route.is_settled
    and route.row == row
    and route.cost < was.cost
    and any cell in cells {
      cell.column == column and route.cost == cost_so_far + @slack(row, cell)
    }
}

// The new row's price has risen, and so has that of each settled column's owner before `done`.
spec fn Matching.is_repriced(
  self,
  was: Matching,
  routes: [Route],
  new_row: Int,
  chain_cost: Int,
  done: Int,
) -> Bool {
  @row_prices.size == was.row_prices.size
    and @column_prices.size == was.column_prices.size
    and (every column, price in @column_prices {
      price == was.column_prices[column] - was.shift(routes, chain_cost, done, column)
    })
    and every row, price in @row_prices {
      price
        == was.row_prices[row]
          + if row == new_row {
            chain_cost
          } else if was.columns.get(row) is some(some(column))
              and was.owners.get(column) is some(some(owner))
              and owner == row {
                was.shift(routes, chain_cost, done, column)
              } else {
                0
              }
    }
}

spec fn Matching.shift(self, routes: [Route], chain_cost: Int, done: Int, column: Int) -> Int {
  route = routes.get(column) else return 0
  is_moved = column < done and route.is_settled and @owners.get(column) is some(some(_))
  if is_moved { chain_cost - route.cost } else { 0 }
}

// The new row and the settled columns' owners can only use those columns, which are one too few.
proof fn too_few_columns(
  matching: Matching,
  routes: [Route],
  rows: [List<Cell>],
  new_row: Size,
  picks: [Cell],
) {
  require matching.is_linked(new_row) and matching.has_followed_all(routes, rows, new_row)
  require every route in routes { route.is_settled or route.cost >= unreached.cost }
  claim not is_assignment(rows, picks)

  if is_assignment(rows, picks) {
    settled = range_list(0, routes.size).filter(column => routes[column].is_settled)
    rivals = settled.map(column => Int(matching.owners[column] else 0)) + [Int(new_row)]
    prove every row in rivals { 0 <= row < picks.size }
    prove rivals.all_distinct(row => row)
    prove every row in rivals {
      picks[row].column < routes.size and routes[picks[row].column].is_settled
    }

    taken = rivals.map(row => Int(picks.get(row)?.column else 0))
    prove every i in 0..taken.size { taken[i] == picks[rivals[i]].column }
    prove taken.all_distinct(column => column)
    prove every column in 0..routes.size {
      if routes[column].is_settled { settled.has(column) }
    }

    pigeonhole(taken, column => column, settled)
  }
}

// An assignment pays every row's price, and some of the columns', none of which is above 0.
proof fn prices_are_a_bound(found: Assignment, rows: [List<Cell>], picks: [Cell]) {
  require found.cost == found.row_prices.sum() + found.column_prices.sum()
  require found.row_prices.size == rows.size and every price in found.column_prices { price <= 0 }
  require every row, cells in rows {
    every cell in cells {
      cell.column < found.column_prices.size and found.bound(row, cell) >= found.cost
    }
  }

  claim if is_assignment(rows, picks) {
    every row, cell in picks { found.bound(row, cell) <= total_cost(picks) }
  }

  if is_assignment(rows, picks) {
    prove every row, cell in picks { found.bound(row, cell) <= total_cost(picks) } by {
      pays_the_prices(found.row_prices, found.column_prices, picks, row)
    }
  }
}

proof fn pays_the_prices(row_prices: [Int], column_prices: [Int], picks: [Cell], chosen: Int) {
  require picks.size == row_prices.size and picks.all_distinct(cell => cell.column)
  require every price in column_prices { price <= 0 }
  require every row, cell in picks {
    cell.column < column_prices.size and cell.cost >= row_prices[row] + column_prices[cell.column]
  }

  decreases picks.size
  claim total_cost(picks)
    >= row_prices.sum()
      + column_prices.sum()
      + if 0 <= chosen < picks.size {
        picks[chosen].cost - row_prices[chosen] - column_prices[picks[chosen].column]
      } else {
        0
      }

  if picks.size > 0 {
    last = picks.size - 1
    pays_the_prices(
      row_prices[..last],
      column_prices.with_item_at(picks[last].column, 0),
      picks[..last],
      chosen,
    )
  }
}
