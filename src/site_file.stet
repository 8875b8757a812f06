// Reads a site from JSON, turning names into indexes. README.md describes the format.
import json { Json }
import unicode { name_key }
import ./site {
  Antenna, Bearing, Cost, Dimensions, Extent, Height, LoadLimit, Mount, Outage, Pointing,
  Separation, Site, Speed, Standing, Tolerance, Wind, default_move_cost,
}

// A name is printed in the report, where a control character could fake a line.
type Name = Text
  where not it.is_blank() and not it.chars.any(c => c.is_unsafe_to_print() or c is '\n' | '\t'),
    "must be printable text on one line"

data SiteEntry is Json {
  load_limit_nm: LoadLimit,
  winds: List<WindEntry>,
  faces: List<FaceEntry>,
  antennas: List<AntennaEntry>,
  separations: List<SeparationEntry> = [],
  tenants: List<TenantEntry> = [],
}

data WindEntry { from_deg: Bearing, speed_ms: Speed }
data FaceEntry { name: Name, bearing_deg: Bearing, mounts_m: List<Height> }
data PointingEntry { bearing_deg: Bearing, within_deg: Tolerance }
data MountEntry { face: Name, height_m: Height }
data SeparationEntry { between: (Name, Name), distance_m: Height }
data TenantEntry { name: Name, outage_cost: Cost }

data AntennaEntry {
  name: Name,
  tenant: Name,
  length_m: Extent,
  width_m: Extent,
  depth_m: Extent,
  lowest_height_m: Height,
  points: PointingEntry?,
  today: MountEntry?,
  fixed: Bool = false,
  move_cost: Cost?,
}

pub data InvalidSite { message: Text }

pub fn parse(source: [u8]) -> Site {
  claim if succeeds { is_site_in(source, result) }

  // Mounts that point the same way are on the same face.
  claim if succeeds {
    every here in result.mounts {
      every there in result.mounts { here.bearing != there.bearing or here.face == there.face }
    }
  }

  // If any tenant is listed, every antenna that could move has an outage.
  claim if succeeds and not result.outages.is_empty() {
    every index, antenna in result.antennas {
      if antenna.standing is :movable(_) {
        any outage in result.outages { outage.antennas.has(index) }
      }
    }
  }

  // A file isn't refused unless something is wrong with it.
  claim every entry: SiteEntry {
    if says(source, entry) and is_consistent(entry) { succeeds }
  }

  entry = json.decode_strict<SiteEntry>(source) catch e { fail InvalidSite { message: "{e}" } }
  read_site(entry)
}

fn read_site(entry: SiteEntry) -> Site {
  claim succeeds == is_consistent(entry)
  claim if succeeds { describes(entry, result) }

  winds = entry.winds.map(wind => Wind { from: wind.from_deg, speed: wind.speed_ms })
  if winds.is_empty() { fail InvalidSite { message: "list at least one wind" } }

  mounts = read_mounts(entry.faces)
  antennas = read_antennas(entry.antennas, mounts)
  var separations = List<Separation>()
  for separation in entry.separations { separations.push(read_separation(separation, antennas)) }
  outages = read_outages(entry.tenants, entry.antennas)

  // These come last, so that a site with any other fault is told of that one.
  check_bearings(entry.faces)
  check_tenants_are_listed(entry.tenants, entry.antennas)

  Site { load_limit: entry.load_limit_nm, winds, mounts, antennas, separations, outages }
}

fn read_mounts(faces: [FaceEntry]) -> List<Mount> {
  claim succeeds == are_distinct_faces(faces)
  claim if succeeds { result == listed_mounts(faces) }

  var mounts = List<Mount>()
  for index, face in faces {
    if faces[..index].any(earlier => name_key(earlier.name) == name_key(face.name)) {
      fail InvalidSite { message: "two faces are named {face.name}" }
    }

    for height in face.mounts_m {
      mount = Mount { face: face.name, bearing: face.bearing_deg, height }
      if mounts.has(mount) {
        fail InvalidSite { message: "mount {mount.label()} is listed twice" }
      }

      mounts.push(mount)
    }
  }

  mounts
}

// The rules tell faces apart by name, so two names for one face would give its mounts out twice.
fn check_bearings(faces: [FaceEntry]) {
  claim succeeds == faces.all_distinct(face => face.bearing_deg)

  for index, face in faces {
    if faces[..index].first_where(other => other.bearing_deg == face.bearing_deg) is some(earlier) {
      fail InvalidSite { message: "faces {earlier.name} and {face.name} have the same bearing" }
    }
  }
}

fn read_antennas(entries: [AntennaEntry], mounts: [Mount]) -> List<Antenna> {
  claim succeeds == are_consistent_antennas(entries, mounts)
  claim if succeeds { describe_antennas(entries, result, mounts) }

  var antennas = List<Antenna>()
  for done, entry in entries {
    // Antennas whose entries name the same mount get the same index, so a repeat is seen below.
    invariant antennas.size == done
      and every i, earlier in antennas { earlier.mount_today() == index_today(entries[i], mounts) }

    invariant are_consistent_antennas(entries[..done], mounts)
    invariant describe_antennas(entries[..done], antennas, mounts)

    antenna = Antenna {
      name: entry.name,
      tenant: entry.tenant,
      dimensions: Dimensions { length: entry.length_m, width: entry.width_m, depth: entry.depth_m },
      lowest_height: entry.lowest_height_m,
      pointing: entry.points.map(it => Pointing {
        bearing: it.bearing_deg,
        tolerance: it.within_deg,
      }),
      standing: read_standing(entry, mounts),
      move_cost: entry.move_cost else default_move_cost,
    }

    for earlier in antennas {
      if name_key(earlier.name) == name_key(antenna.name) {
        fail InvalidSite { message: "two antennas are named {antenna.name}" }
      }

      if antenna.mount_today() is not none and earlier.mount_today() == antenna.mount_today() {
        fail InvalidSite {
          message: "{earlier.name} and {antenna.name} are on the same mount today",
        }
      }
    }

    antennas.push(antenna)
  }

  antennas
}

fn read_standing(entry: AntennaEntry, mounts: [Mount]) -> Standing {
  today = entry.today else {
    if entry.fixed {
      fail InvalidSite { message: "{entry.name} is fixed, so say where it is today" }
    }

    if entry.move_cost is none { return :new }
    fail InvalidSite { message: "{entry.name} is new, so it can't have a move_cost" }
  }

  mount = mounts.find_where(mount => mount.face == today.face and mount.height == today.height_m)
    else fail InvalidSite { message: "{entry.name} is on a mount that isn't listed" }
  if entry.fixed { :fixed(mount) } else { :movable(mount) }
}

fn read_separation(entry: SeparationEntry, antennas: [Antenna]) -> Separation {
  first = find_antenna(entry.between.0, antennas)
  second = find_antenna(entry.between.1, antennas)
  if first == second {
    fail InvalidSite { message: "{entry.between.0} can't be separated from itself" }
  }

  Separation { first, second, distance: entry.distance_m }
}

fn find_antenna(name: Str, antennas: [Antenna]) -> Size {
  antennas.find_where(antenna => antenna.name == name)
    else fail InvalidSite { message: "a separation names {name}, which isn't an antenna" }
}

fn read_outages(tenants: [TenantEntry], antennas: [AntennaEntry]) -> List<Outage> {
  claim succeeds == are_consistent_tenants(tenants, antennas)
  claim if succeeds { describe_outages(tenants, result, antennas) }

  var outages = List<Outage>()
  for done, tenant in tenants {
    if tenants[..done].any(earlier => name_key(earlier.name) == name_key(tenant.name)) {
      fail InvalidSite { message: "tenant {tenant.name} is listed twice" }
    }

    owned = List
      .filled_by(antennas.size, index => Size(index))
      .filter(index => name_key(antennas[index].tenant) == name_key(tenant.name))
    if owned.is_empty() {
      fail InvalidSite { message: "tenant {tenant.name} has no antenna" }
    }

    outages.push(Outage { antennas: owned, cost: tenant.outage_cost })
  }

  outages
}

// A tenant that's missing from a list may be misspelled, and its outage would then be free.
fn check_tenants_are_listed(tenants: [TenantEntry], antennas: [AntennaEntry]) {
  claim succeeds == are_all_or_none_listed(tenants, antennas)

  if tenants.is_empty() { return }
  for antenna in antennas {
    if antenna.today is none or antenna.fixed { continue }
    if not tenants.any(tenant => name_key(tenant.name) == name_key(antenna.tenant)) {
      fail InvalidSite {
        message: "{antenna.name} could move, but its tenant {antenna.tenant} isn't listed",
      }
    }
  }
}

// The rest says what a file means, for the claims. It's kept apart from the code on purpose.

// The site has all that the file says, and nothing else.
pub spec fn is_site_in(source: [u8], site: Site) -> Bool {
  any entry: SiteEntry {
    says(source, entry) and is_consistent(entry) and describes(entry, site)
  }
}

// A byte-order mark at the start is ignored.
spec fn says(source: [u8], entry: SiteEntry) -> Bool {
  is_utf8(json.unmarked(source)) and json.means_strictly(json.unmarked(source), entry)
}

spec fn describes(entry: SiteEntry, site: Site) -> Bool {
  site.load_limit == entry.load_limit_nm
    and site.winds.size == entry.winds.size
    and (every i, wind in site.winds {
      wind.from == entry.winds[i].from_deg and wind.speed == entry.winds[i].speed_ms
    })
    and site.mounts == listed_mounts(entry.faces)
    and describe_antennas(entry.antennas, site.antennas, site.mounts)
    and describe_outages(entry.tenants, site.outages, entry.antennas)
    and site.separations.size == entry.separations.size
    and every i, separation in site.separations {
      describes_separation(entry.separations[i], separation, site.antennas)
    }
}

spec fn listed_mounts(faces: [FaceEntry]) -> [Mount] { faces.flat_map(face => mounts_on(face)) }

spec fn mounts_on(face: FaceEntry) -> [Mount] {
  face.mounts_m.map(height => Mount { face: face.name, bearing: face.bearing_deg, height })
}

spec fn describe_antennas(entries: [AntennaEntry], antennas: [Antenna], mounts: [Mount]) -> Bool {
  antennas.size == entries.size
    and every i, antenna in antennas { describes_antenna(entries[i], antenna, mounts) }
}

spec fn describes_antenna(entry: AntennaEntry, antenna: Antenna, mounts: [Mount]) -> Bool {
  antenna.name == entry.name
    and antenna.tenant == entry.tenant
    and antenna.dimensions.length == entry.length_m
    and antenna.dimensions.width == entry.width_m
    and antenna.dimensions.depth == entry.depth_m
    and antenna.lowest_height == entry.lowest_height_m
    and antenna.pointing?.bearing == entry.points?.bearing_deg
    and antenna.pointing?.tolerance == entry.points?.within_deg
    and antenna.move_cost == (entry.move_cost else 1)
    and entry.fixed == (antenna.standing is :fixed(_))
    and match antenna.standing {
      :new => entry.today is none
      :movable(index) | :fixed(index) => {
        entry.today is some(today) and mounts.get(index) is some(mount) and names(today, mount)
      }
    }
}

spec fn names(entry: MountEntry, mount: Mount) -> Bool {
  mount.face == entry.face and mount.height == entry.height_m
}

spec fn index_today(entry: AntennaEntry, mounts: [Mount]) -> Int? {
  today = try entry.today
  mounts.find_where(mount => names(today, mount))
}

spec fn describes_separation(
  entry: SeparationEntry,
  separation: Separation,
  antennas: [Antenna],
) -> Bool {
  separation.distance == entry.distance_m
    and antennas.get(separation.first)?.name == entry.between.0
    and antennas.get(separation.second)?.name == entry.between.1
}

// Each listed tenant's outage has just that tenant's antennas, however they spell its name.
spec fn describe_outages(
  tenants: [TenantEntry],
  outages: [Outage],
  antennas: [AntennaEntry],
) -> Bool {
  outages.size == tenants.size and every i, outage in outages {
    outage.cost == tenants[i].outage_cost
      and (every index in outage.antennas { index < antennas.size })
      and every index, antenna in antennas {
        outage.antennas.has(index) == owns(tenants[i], antenna)
      }
  }
}

spec fn owns(tenant: TenantEntry, antenna: AntennaEntry) -> Bool {
  name_key(antenna.tenant) == name_key(tenant.name)
}

// Every name stands for just one thing, however it's spelled, and the file doesn't contradict
// itself.
spec fn is_consistent(entry: SiteEntry) -> Bool {
  not entry.winds.is_empty()
    and are_distinct_faces(entry.faces)
    and entry.faces.all_distinct(face => face.bearing_deg)
    and are_consistent_antennas(entry.antennas, listed_mounts(entry.faces))
    and are_consistent_tenants(entry.tenants, entry.antennas)
    and are_all_or_none_listed(entry.tenants, entry.antennas)
    and every separation in entry.separations {
      (first, second) = separation.between
      first != second
        and (any antenna in entry.antennas { antenna.name == first })
        and (any antenna in entry.antennas { antenna.name == second })
    }
}

spec fn are_distinct_faces(faces: [FaceEntry]) -> Bool {
  faces.all_distinct(face => name_key(face.name))
    and every face in faces { face.mounts_m.all_distinct(height => height) }
}

spec fn are_consistent_antennas(entries: [AntennaEntry], mounts: [Mount]) -> Bool {
  entries.all_distinct(entry => name_key(entry.name)) and every i, entry in entries {
    if entry.today is some(today) {
      (any mount in mounts { names(today, mount) })
        and every earlier in 0..i { entries[earlier].today != today }
    } else {
      not entry.fixed and entry.move_cost is none
    }
  }
}

spec fn are_consistent_tenants(tenants: [TenantEntry], antennas: [AntennaEntry]) -> Bool {
  tenants.all_distinct(tenant => name_key(tenant.name)) and every tenant in tenants {
    any antenna in antennas { owns(tenant, antenna) }
  }
}

// Either no tenant is listed, or that of every antenna that could move is.
spec fn are_all_or_none_listed(tenants: [TenantEntry], antennas: [AntennaEntry]) -> Bool {
  tenants.is_empty() or every antenna in antennas {
    if antenna.today is not none and not antenna.fixed {
      any tenant in tenants { owns(tenant, antenna) }
    }
  }
}
