// Reads a site from JSON, turning names into indexes. README.md describes the format.
import json { Json }
import ./site {
  Antenna, Bearing, Dimensions, Extent, Height, LoadLimit, Mount, Pointing, Separation, Site, Speed,
  Standing, Tolerance, Wind,
}

// A name is printed in the report, where a control character could fake a line.
type Name = Text
  where not it.is_blank() and not it.chars.any(c => c.is_unsafe_to_print() or c is '\n' | '\t'),
    "must be printable text on one line"

data SiteEntry is Json {
  load_limit_nm: LoadLimit,
  winds: List<WindEntry>,
  faces: List<FaceEntry>,
  antennas: List<AntennaEntry>,
  separations: List<SeparationEntry> = [],
}

data WindEntry { from_deg: Bearing, speed_ms: Speed }
data FaceEntry { name: Name, bearing_deg: Bearing, mounts_m: List<Height> }
data PointingEntry { bearing_deg: Bearing, within_deg: Tolerance }
data MountEntry { face: Name, height_m: Height }
data SeparationEntry { between: (Name, Name), distance_m: Height }

data AntennaEntry {
  name: Name,
  tenant: Name,
  length_m: Extent,
  width_m: Extent,
  depth_m: Extent,
  lowest_height_m: Height,
  points: PointingEntry?,
  today: MountEntry?,
  fixed: Bool = false,
}

pub data InvalidSite { message: Text }

pub fn parse(source: [u8]) -> Site {
  entry = json.decode_strict<SiteEntry>(source) catch e { fail InvalidSite { message: "{e}" } }
  winds = entry.winds.map(wind => Wind { from: wind.from_deg, speed: wind.speed_ms })
  if winds.is_empty() { fail InvalidSite { message: "list at least one wind" } }

  mounts = read_mounts(entry.faces)
  antennas = read_antennas(entry.antennas, mounts)
  var separations = List<Separation>()
  for separation in entry.separations { separations.push(read_separation(separation, antennas)) }

  Site { load_limit: entry.load_limit_nm, winds, mounts, antennas, separations }
}

fn read_mounts(faces: [FaceEntry]) -> List<Mount> {
  var mounts = List<Mount>()
  for index, face in faces {
    if faces[..index].any(earlier => earlier.name == face.name) {
      fail InvalidSite { message: "two faces are named {face.name}" }
    }

    for height in face.mounts_m {
      mount = Mount { face: face.name, bearing: face.bearing_deg, height }
      if mounts.has(mount) {
        fail InvalidSite { message: "mount {mount.label()} is listed twice" }
      }

      mounts.push(mount)
    }
  }

  mounts
}

fn read_antennas(entries: [AntennaEntry], mounts: [Mount]) -> List<Antenna> {
  var antennas = List<Antenna>()
  for entry in entries {
    antenna = Antenna {
      name: entry.name,
      tenant: entry.tenant,
      dimensions: Dimensions { length: entry.length_m, width: entry.width_m, depth: entry.depth_m },
      lowest_height: entry.lowest_height_m,
      pointing: entry.points.map(it => Pointing {
        bearing: it.bearing_deg,
        tolerance: it.within_deg,
      }),
      standing: read_standing(entry, mounts),
    }

    for earlier in antennas {
      if earlier.name == antenna.name {
        fail InvalidSite { message: "two antennas are named {antenna.name}" }
      }

      if antenna.mount_today() is not none and earlier.mount_today() == antenna.mount_today() {
        fail InvalidSite {
          message: "{earlier.name} and {antenna.name} are on the same mount today",
        }
      }
    }

    antennas.push(antenna)
  }

  antennas
}

fn read_standing(entry: AntennaEntry, mounts: [Mount]) -> Standing {
  today = entry.today else {
    if not entry.fixed { return :new }
    fail InvalidSite { message: "{entry.name} is fixed, so say where it is today" }
  }

  mount = mounts.find_where(mount => mount.face == today.face and mount.height == today.height_m)
    else fail InvalidSite { message: "{entry.name} is on a mount that isn't listed" }
  if entry.fixed { :fixed(mount) } else { :movable(mount) }
}

fn read_separation(entry: SeparationEntry, antennas: [Antenna]) -> Separation {
  first = find_antenna(entry.between.0, antennas)
  second = find_antenna(entry.between.1, antennas)
  if first == second {
    fail InvalidSite { message: "{entry.between.0} can't be separated from itself" }
  }

  Separation { first, second, distance: entry.distance_m }
}

fn find_antenna(name: Str, antennas: [Antenna]) -> Size {
  antennas.find_where(antenna => antenna.name == name)
    else fail InvalidSite { message: "a separation names {name}, which isn't an antenna" }
}
