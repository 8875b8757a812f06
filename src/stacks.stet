// Antennas that all have to be separated from each other form a stack. Whatever their faces, no two
// of them fit in a band of heights that's narrower than their separation. Giving each a band, and
// not just a mount, shows the search early on that a stack is running out of mast.
import ./assignment { Cell }
import ./rules { Spacing }
import ./site { Metres, Mount }

// Every two members have to be at least `separation` apart.
pub data Stack { members: List<Size>, separation: Metres }

fn Stack.height(self) -> Metres { @separation * (@members.size - 1) }

// Returns tall stacks of three or more, with no antenna in two of them. It may miss some.
pub fn find_stacks(spacings: [List<Spacing>]) -> List<Stack> {
  var stacks = List<Stack>(), free: List<Size> = List.filled_by(spacings.size, antenna => antenna)
  loop {
    grown = free.filter_map(first => grow_stack(spacings, first, free))
    tallest = grown.max_by(stack => stack.height()) else return stacks
    free.retain(antenna => not tallest.members.has(antenna))
    stacks.push(tallest)
  }
}

// Keeps adding the antenna that has to be furthest from the members, and returns the tallest stage.
fn grow_stack(spacings: [List<Spacing>], first: Size, free: [Size]) -> Stack? {
  var candidates = free.map(antenna => (antenna, spacings[first][antenna].separation))
  var members: List<Size> = [first], stages = List<Stack>()
  loop {
    candidates.retain(((_, separation)) => separation > 0)
    (next, separation) = candidates.max_by(candidate => candidate.1) else break
    members.push(next)
    if members.size >= 3 { stages.push(Stack { members, separation }) }

    // A candidate's separation only falls, so the latest member's is the least in the stack.
    candidates = candidates
      .filter(((antenna, _)) => antenna != next)
      .map(((antenna, least)) => (antenna, min(least, spacings[next][antenna].separation)))
  }

  stages.max_by(stage => stage.height())
}

pub data Banded { rows: List<List<Cell>>, column_count: Size }

// Returns the same cells in the same order, but with a band in place of each stacked antenna's
// mount. `rows` has the mounts that each antenna in `waiting` may have.
pub fn in_bands(stacks: [Stack], mounts: [Mount], waiting: [Size], rows: [List<Cell>]) -> Banded {
  var banded = Banded { rows: copy rows, column_count: mounts.size }
  for stack in stacks {
    stacked = stack.members.filter_map(member => waiting.find(member))
    var is_wanted = List.filled(mounts.size, false)
    for row in stacked {
      for cell in rows[row] { is_wanted[cell.column] = true }
    }

    floors = band_floors(mounts, is_wanted, stack.separation)
    for row in stacked {
      for edit cell in banded.rows[row] {
        height = mounts[cell.column].height
        cell.column = banded.column_count + floors.partition_point(floor => floor <= height) - 1
      }
    }

    banded.column_count += floors.size
  }

  banded
}

// Each band starts at the lowest wanted mount that the band below doesn't reach.
fn band_floors(mounts: [Mount], is_wanted: [Bool], separation: Metres) -> List<Metres> {
  var heights = List<Metres>(), floors = List<Metres>()
  for index, mount in mounts {
    if is_wanted[index] { heights.push(mount.height) }
  }

  for height in heights.sorted() {
    if floors.last() is not some(floor) or height - floor >= separation { floors.push(height) }
  }

  floors
}
