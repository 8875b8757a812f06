// A mast, its antennas and the conditions that an arrangement has to meet.

pub type Metres = Decimal(3)
pub type Degrees = Decimal(1)
pub type MetresPerSecond = Decimal(2)

// These ranges are far beyond any real mast. They catch a wrong unit, and keep sums from
// overflowing.
pub type Height = Metres where 0 <= it <= 1000
pub type Extent = Metres where 0 < it <= 30
pub type Speed = MetresPerSecond where 0 <= it <= 150
pub type LoadLimit = Int where 0 <= it <= 1_000_000_000_000  // in newton metres
pub type Leverage = Int where 0 <= it <= 100_000_000_000     // one antenna's load, in newton metres

pub type Cost = Int where 0 <= it <= 1_000_000_000
pub type Budget = Int where 0 <= it <= 1_000_000_000_000
pub const default_move_cost: Cost = 1

pub type Bearing = Degrees where 0 <= it < 360  // clockwise from north
pub type Tolerance = Degrees where 0 <= it <= 180

pub data Wind { from: Bearing, speed: Speed }

// An antenna's centre is at its mount's height, and it points the way that its face does.
pub data Mount { face: Text, bearing: Bearing, height: Height }

pub data Dimensions { length: Extent, width: Extent, depth: Extent }  // The length is vertical.
pub data Pointing { bearing: Bearing, tolerance: Tolerance }

// Where an antenna is today, as an index into the site's mounts.
pub type Standing = new | movable(Size) | fixed(Size)

pub data Antenna {
  name: Text,
  tenant: Text,
  dimensions: Dimensions,
  lowest_height: Height,
  pointing: Pointing?,  // This is none if any face will do.
  standing: Standing,
  move_cost: Cost = default_move_cost,
}

// What it costs to take a listed tenant off the air, by moving any of these antennas.
pub data Outage { antennas: List<Size>, cost: Cost }

// The least difference in height between two antennas, which are indexes into the site's antennas.
pub data Separation { first: Size, second: Size, distance: Height }

pub data Site {
  load_limit: LoadLimit,
  winds: List<Wind>,
  mounts: List<Mount>,
  antennas: List<Antenna>,
  separations: List<Separation>,
  outages: List<Outage> = [],
} where not winds.is_empty()

// Each antenna's mount, as an index into the site's mounts, or none if it isn't on the mast.
pub type Arrangement = List<Size?>

// Says whether the arrangement has an item for each antenna, and names only mounts that exist.
pub fn Site.can_hold(self, arrangement: Arrangement) -> Bool {
  arrangement.size == @antennas.size
    and arrangement.all(place => place is not some(mount) or mount < @mounts.size)
}

pub fn Site.today(self) -> Arrangement { @antennas.map(antenna => antenna.mount_today()) }

// Marks the antennas that an arrangement moves. Installing a new one isn't a move.
pub fn Site.moved_in(self, arrangement: Arrangement) -> List<Bool> {
  List.filled_by(@antennas.size, antenna => {
    @antennas[antenna].mount_today() is some(home)
      and arrangement[antenna] is some(mount)
      and mount != home
  })
}

pub spec fn Site.is_today(self, arrangement: [Size?]) -> Bool {
  arrangement.size == @antennas.size
    and every i, antenna in @antennas { arrangement[i] == antenna.mount_today() }
}

pub fn Antenna.mount_today(self) -> Size? {
  // The claims on moves and on the report use this function, so it has claims of its own.
  claim (result is none) == (@standing is :new)
  claim if @standing is :movable(mount) | :fixed(mount) { result == mount }

  match @standing {
    :new => none
    :movable(mount) | :fixed(mount) => mount
  }
}

pub fn Mount.label(self) -> Text { "{@face} {@height.text().without_trailing_zeros()} m" }
