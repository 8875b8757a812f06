// Antennas that all have to be separated from each other form a stack. Whatever their faces, no two
// of them fit in a band of heights that's narrower than their separation. Giving each a band, and
// not just a mount, shows the search early on that a stack is running out of mast.
import ./assignment { Cell }
import ./rules { Spacing }
import ./site { Metres, Mount }

pub data Stack { members: List<Size>, separation: Metres }

pub spec fn is_stack(stack: Stack, spacings: [List<Spacing>]) -> Bool {
  stack.separation > 0 and all_need(stack.members, stack.separation, spacings)
}

// Every two members have to be at least `separation` apart.
spec fn all_need(members: [Size], separation: Metres, spacings: [List<Spacing>]) -> Bool {
  every a in members {
    every b in members {
      a == b or needs(a, b, separation, spacings) or needs(b, a, separation, spacings)
    }
  }
}

spec fn needs(a: Size, b: Size, separation: Metres, spacings: [List<Spacing>]) -> Bool {
  a < spacings.size and b < spacings[a].size and spacings[a][b].separation >= separation
}

fn Stack.height(self) -> Metres { @separation * (@members.size - 1) }

// Returns tall stacks of three or more, with no antenna in two of them. It may miss some.
pub fn find_stacks(spacings: [List<Spacing>]) -> List<Stack> {
  claim every stack in result { is_stack(stack, spacings) }

  var stacks = List<Stack>(), free: List<Size> = List.filled_by(spacings.size, antenna => antenna)
  loop {
    grown = free.filter_map(first => grow_stack(spacings, first, free))
    tallest = grown.max_by(stack => stack.height()) else return stacks
    free.retain(antenna => not tallest.members.has(antenna))
    stacks.push(tallest)
  }
}

// Keeps adding the antenna that has to be furthest from the members, and returns the tallest stage.
fn grow_stack(spacings: [List<Spacing>], first: Size, free: [Size]) -> Stack? {
  claim if result is some(stack) { is_stack(stack, spacings) }

  var candidates = free.map(antenna => (antenna, spacings[first][antenna].separation))
  var members: List<Size> = [first], stages = List<Stack>()
  loop {
    invariant every stage in stages { is_stack(stage, spacings) }
    invariant every candidate in candidates {
      (antenna, least) = candidate
      all_need(members, least, spacings)
        and every member in members { needs(member, antenna, least, spacings) }
    }

    candidates.retain(((_, separation)) => separation > 0)
    (next, separation) = candidates.max_by(candidate => candidate.1) else break
    members.push(next)
    if members.size >= 3 { stages.push(Stack { members, separation }) }

    // A candidate's separation only falls, so the latest member's is the least in the stack.
    candidates = candidates
      .filter(((antenna, _)) => antenna != next)
      .map(((antenna, least)) => (antenna, min(least, spacings[next][antenna].separation)))
  }

  stages.max_by(stage => stage.height())
}

pub data Banded { rows: List<List<Cell>>, column_count: Size }

// Returns the same cells in the same order, but with a band in place of each stacked antenna's
// mount. `rows` has the mounts that each antenna in `waiting` may have.
pub fn in_bands(stacks: [Stack], mounts: [Mount], waiting: [Size], rows: [List<Cell>]) -> Banded {
  proved require every stack in stacks { stack.separation > 0 }
  spec is_on_mast = rows.size == waiting.size and are_columns_below(rows, mounts.size)
  claim has_same_costs(result.rows, rows)
  claim if is_on_mast {
    shares_only_clashes(result.rows, stacks, mounts, waiting, rows)
  }

  var banded = Banded { rows: copy rows, column_count: mounts.size }
  for stack in stacks {
    invariant if is_on_mast { are_columns_below(banded.rows, banded.column_count) }

    stacked = stack.members.filter_map(member => waiting.find(member))
    banded.add_bands(mounts, rows, stacked, stack.separation)
  }

  banded
}

// Gives the stacked rows' cells new columns, one for each band.
fn Banded.add_bands(
  edit self,
  mounts: [Mount],
  rows: [List<Cell>],
  stacked: [Int],
  separation: Metres,
) {
  proved require separation > 0 and has_same_costs(@rows, rows)
  claim has_same_costs(@rows, rows) and @column_count >= old @column_count
  claim every row, cells in @rows {
    if stacked.has(row) {
      every cell in cells { old @column_count <= cell.column < @column_count }
    } else {
      cells == (old @rows)[row]
    }
  }

  claim every a in stacked {
    every b in stacked {
      every i, here in @rows[a] {
        every j, there in @rows[b] {
          if here.column == there.column { rise(mounts, rows[a][i], rows[b][j]) < separation.units }
        }
      }
    }
  }

  var is_wanted = List.filled(mounts.size, false)
  for row in stacked {
    for cell in rows[row] { is_wanted[cell.column] = true }
  }

  prove every row in stacked {
    0 <= row < rows.size
      and every cell in rows[row] { cell.column < mounts.size and is_wanted[cell.column] }
  }

  floors = band_floors(mounts, is_wanted, separation)
  for done, row in stacked {
    invariant every other, cells in @rows {
      if stacked[..done].has(other) {
        every i, cell in cells {
          is_in_band(
            mounts[rows[other][i].column].height,
            floors,
            cell.column - @column_count,
            separation,
          )
        }
      } else {
        cells == (old @rows)[other]
      }
    }

    set_bands(edit @rows[row], rows[row], mounts, floors, @column_count, separation)
  }

  @column_count += floors.size
}

inline fn set_bands(
  edit banded: [Cell],
  cells: [Cell],
  mounts: [Mount],
  floors: [Metres],
  first_column: Size,
  separation: Metres,
) {
  proved require banded.size == cells.size and floors.is_sorted()
  proved require every cell in cells {
    cell.column < mounts.size and has_band(mounts[cell.column].height, floors, separation)
  }

  claim banded.size == cells.size
  claim every i, cell in banded {
    cell.cost == (old banded)[i].cost
      and is_in_band(mounts[cells[i].column].height, floors, cell.column - first_column, separation)
  }

  for index, cell in cells {
    height = mounts[cell.column].height
    band = floors.partition_point(floor => floor <= height) - 1
    banded[index].column = first_column + band
  }
}

// Each band starts at the lowest wanted mount that the band below doesn't reach.
fn band_floors(mounts: [Mount], is_wanted: [Bool], separation: Metres) -> List<Metres> {
  claim result.is_sorted()
  claim every index, mount in mounts {
    if separation > 0 and is_wanted.get(index) == true {
      has_band(mount.height, result, separation)
    }
  }

  var heights = List<Metres>(), floors = List<Metres>()
  for index, mount in mounts {
    if is_wanted[index] { heights.push(mount.height) }
  }

  rising = heights.sorted()
  prove every index, mount in mounts {
    if is_wanted.get(index) == true { rising.has(mount.height) }
  }

  for done, height in rising {
    invariant every floor in floors { rising[..done].has(floor) }
    invariant if separation > 0 {
      every lower in rising[..done] { has_band(lower, floors, separation) }
    }

    if floors.last() is not some(floor) or height - floor >= separation { floors.push(height) }
  }

  floors
}

pub spec fn are_columns_below(rows: [List<Cell>], limit: Int) -> Bool {
  every cells in rows {
    every cell in cells { cell.column < limit }
  }
}

pub spec fn has_same_costs(banded: [List<Cell>], rows: [List<Cell>]) -> Bool {
  banded.size == rows.size and every row, cells in banded {
    cells.size == rows[row].size and every i, cell in cells { cell.cost == rows[row][i].cost }
  }
}

// Two antennas' cells share a column only if they're on one mount, or too close for their stack.
pub spec fn shares_only_clashes(
  banded: [List<Cell>],
  stacks: [Stack],
  mounts: [Mount],
  waiting: [Size],
  rows: [List<Cell>],
) -> Bool {
  has_same_costs(banded, rows) and waiting.size == rows.size and every a in 0..rows.size {
    every b in 0..a {
      every i, here in rows[a] {
        every j, there in rows[b] {
          if banded[a][i].column == banded[b][j].column {
            here.column == there.column or any stack in stacks {
              stack.members.has(waiting[a])
                and stack.members.has(waiting[b])
                and rise(mounts, here, there) < stack.separation.units
            }
          }
        }
      }
    }
  }
}

pub spec fn rise(mounts: [Mount], a: Cell, b: Cell) -> Int {
  here = mounts.get(a.column) else return 0
  there = mounts.get(b.column) else return 0
  (here.height.units - there.height.units).abs()
}

spec fn is_in_band(height: Metres, floors: [Metres], band: Int, separation: Metres) -> Bool {
  0 <= band < floors.size and 0 <= height.units - floors[band].units < separation.units
}

spec fn has_band(height: Metres, floors: [Metres], separation: Metres) -> Bool {
  any band in 0..floors.size { is_in_band(height, floors, band, separation) }
}
