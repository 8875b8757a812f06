// Where mounts are closer together than antennas are long, a face is full while it still has free
// mounts. A slot is a stretch of one face that's too short for two long antennas. Giving each of
// those a slot, and not just a mount, shows the search early on that the faces are filling up.
import ./assignment { Cell }
import ./rules
import ./site { Metres, Mount, Site }
import ./stacks

pub type Slots {
  length: Metres,     // An antenna is long if it's at least this long.
  order: List<Size>,  // the mounts, face by face, from the top down
}

// Chooses the length at which the long antennas fill the greatest share of the slots. Returns none
// if a slot would never have more than one mount.
pub fn find_slots(site: Site) -> Slots? {
  order = List
    .filled_by(site.mounts.size, mount => Size(mount))
    .sorted_by(mount => (site.mounts[mount].face[..], -site.mounts[mount].height.units))
  every_mount = List.filled(site.mounts.size, true)
  lengths = site.antennas.map(antenna => antenna.dimensions.length)

  var fullest: Slots? = none, greatest_share = 0.0
  for length in lengths {
    slots = Slots { length, order }
    slot_count = Set.of(slots.first_mounts(site.mounts, every_mount)).size
    share = F64(lengths.count(other => other >= length)) / F64(slot_count)
    if slot_count < site.mounts.size and share > greatest_share {
      fullest = slots
      greatest_share = share
    }
  }

  fullest
}

// Returns the first mount of each mount's slot. A slot starts at the highest wanted mount that the
// slot above doesn't reach, since it's the top of a mast that every antenna can use.
fn Slots.first_mounts(self, mounts: [Mount], is_wanted: [Bool]) -> List<Size> {
  claim result.size == mounts.size
  claim every mount, first in result {
    first < mounts.size and (first == mount or @reaches(mounts[first], mounts[mount]))
  }

  var firsts = List.filled_by(mounts.size, mount => Size(mount)), latest: Size? = none
  for mount in @order {
    if not is_wanted[mount] { continue }
    if latest is some(first) and @reaches(mounts[first], mounts[mount]) {
      firsts[mount] = first
    } else {
      latest = mount
    }
  }

  firsts
}

fn Slots.reaches(self, first: Mount, mount: Mount) -> Bool {
  0 <= first.height.units - mount.height.units < @length.units and first.face == mount.face
}

// Returns the same cells in the same order, but with a slot in place of each long antenna's mount.
// `rows` has the mounts that each antenna in `waiting` may have. The slots' columns come after the
// mounts', and there are as many of them.
pub fn Slots.in_slots(self, site: Site, waiting: [Size], rows: [List<Cell>]) -> List<List<Cell>> {
  proved require rows.size == waiting.size and stacks.are_columns_below(rows, site.mounts.size)
  claim shares_only_clashes(result, site, waiting, rows)

  is_long = waiting.map(antenna => site.antennas[antenna].dimensions.length >= @length)
  var is_wanted = List.filled(site.mounts.size, false)
  for row, cells in rows {
    if not is_long[row] { continue }
    for cell in cells { is_wanted[cell.column] = true }
  }

  firsts = @first_mounts(site.mounts, is_wanted)
  List.filled_by(rows.size, row => rows[row].map(cell => {
    column = if is_long[row] { site.mounts.size + firsts[cell.column] } else { cell.column }
    Cell { ..cell, column }
  }))
}

// Two antennas' cells share a column only if the rules don't let them have those two mounts.
pub spec fn shares_only_clashes(
  slotted: [List<Cell>],
  site: Site,
  waiting: [Size],
  rows: [List<Cell>],
) -> Bool {
  stacks.has_same_costs(slotted, rows) and waiting.size == rows.size and every a in 0..rows.size {
    every b in 0..a {
      every i, here in rows[a] {
        every j, there in rows[b] {
          if slotted[a][i].column == slotted[b][j].column {
            not rules.are_apart(site, waiting[a], here.column, waiting[b], there.column)
          }
        }
      }
    }
  }
}
