// The cheapest way to give each row a column of its own, by the Hungarian method.

pub data Cell { column: Size, cost: Int }

// The prices show that the answer is the cheapest. No cell costs less than its row's and its
// column's prices together, and the chosen cells cost exactly that.
pub type Assignment {
  pub readonly columns: List<Size>,  // the column that each row gets
  pub readonly cost: Int,
  row_prices: List<Int>,
  column_prices: List<Int>,
}

// Returns a cost that every assignment that uses this cell of the row has to reach.
pub fn Assignment.least_cost_with(self, row: Size, cell: Cell) -> Int {
  @cost + cell.cost - @row_prices[row] - @column_prices[cell.column]
}

// Each row lists the cells that it may use. Returns none if the rows can't all have a column.
pub fn cheapest(rows: [List<Cell>], column_count: Size) -> Assignment? {
  var matching = Matching {
    owners: List.filled(column_count, none),
    columns: List.filled(rows.size, none),
    row_prices: List.filled(rows.size, 0),
    column_prices: List.filled(column_count, 0),
  }

  for row in 0..rows.size {
    if not matching.add_row(rows, row) { return none }
  }

  Assignment {
    columns: matching.columns.map(column => column else panic("every row was added")),
    cost: matching.row_prices.sum() + matching.column_prices.sum(),
    row_prices: matching.row_prices,
    column_prices: matching.column_prices,
  }
}

type Matching {
  owners: List<Size?>,
  columns: List<Size?>,
  row_prices: List<Int>,
  column_prices: List<Int>,
}

// The cheapest known chain of displaced rows that ends with `row` taking a column.
data Route { cost: Int, row: Size, is_settled: Bool }

const unreached = Route { cost: Int.max_value(), row: 0, is_settled: false }

// Finds the cheapest chain that ends at a free column, as in Dijkstra's algorithm, and shifts the
// rows along it. Returns false if there's no such chain.
fn Matching.add_row(edit self, rows: [List<Cell>], new_row: Size) -> Bool {
  var routes = List.filled(@owners.size, unreached), row = new_row, cost_so_far = 0
  loop {
    for cell in rows[row] {
      cost = cost_so_far + cell.cost - @row_prices[row] - @column_prices[cell.column]
      if not routes[cell.column].is_settled and cost < routes[cell.column].cost {
        routes[cell.column] = Route { cost, row, is_settled: false }
      }
    }

    column = nearest_unsettled(routes) else return false
    routes[column].is_settled = true
    cost_so_far = routes[column].cost
    row = @owners[column] else {
      @reprice(routes, new_row, cost_so_far)
      @shift_rows(routes, column)
      return true
    }
  }
}

fn nearest_unsettled(routes: [Route]) -> Size? {
  var nearest: Size? = none, least = unreached.cost
  for column, route in routes {
    if not route.is_settled and route.cost < least {
      nearest = column
      least = route.cost
    }
  }

  nearest
}

fn Matching.reprice(edit self, routes: [Route], new_row: Size, chain_cost: Int) {
  @row_prices[new_row] += chain_cost
  for column, route in routes {
    if route.is_settled and @owners[column] is some(owner) {
      @row_prices[owner] += chain_cost - route.cost
      @column_prices[column] -= chain_cost - route.cost
    }
  }
}

fn Matching.shift_rows(edit self, routes: [Route], free_column: Size) {
  var vacant: Size? = free_column
  while vacant is some(column) {
    row = routes[column].row
    @owners[column] = row
    vacant = replace(edit @columns[row], column)
  }
}
