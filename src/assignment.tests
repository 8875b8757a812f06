// Tries every assignment of the rows to columns that aren't taken.
fn plain_least_cost(rows: [List<Cell>], taken: List<Size>) -> Int? {
  row = rows.first() else return 0
  row
    .filter(cell => not taken.has(cell.column))
    .filter_map(cell => cell.cost + try plain_least_cost(rows[1..], taken + [cell.column]))
    .min()
}

test "a row gives way to one that has more to lose" {
  rows: List<List<Cell>> = [
    [Cell { column: 0, cost: 1 }, Cell { column: 1, cost: 2 }],
    [Cell { column: 0, cost: 1 }, Cell { column: 1, cost: 9 }],
  ]
  expect cheapest(rows, 2) is some(found) and found.columns == [1, 0] and found.cost == 3
  expect cheapest(rows + rows, 2) is none
}

test "it matches trying every assignment, and its bounds are never too high" (
  costs: [[u8?; 5]; 4],
) {
  rows = costs.map(row => {
    var cells = List<Cell>()
    for column, entry in row {
      if entry is some(cost) { cells.push(Cell { column, cost }) }
    }

    cells
  })

  answer = cheapest(rows, 5)
  expect answer?.cost == plain_least_cost(rows, [])

  found = answer else return
  expect Set.of(found.columns).size == rows.size
  for row, cells in rows {
    for cell in cells {
      bound = found.least_cost_with(row, cell)
      if cell.column == found.columns[row] { expect bound == found.cost }

      var forced = copy rows
      forced[row] = [cell]
      if plain_least_cost(forced, []) is some(least) { expect found.cost <= bound <= least }
    }
  }
}
