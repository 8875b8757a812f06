// Sites for the other modules' tests.
import ./site { Site }
import ./site_file

pub const serra_json: Str = embed "../examples/serra.json"
pub const ipe_json: Str = embed "../examples/ipe.json"      // This one has costs.
pub const crowded_json: Str = embed "../test/crowded.json"  // It has room, but only just.

pub fn serra() -> Site { site_file.parse(serra_json) }

// Returns `ipe_json` with another list of tenants.
pub fn ipe_with_tenants(tenants: Str) -> Text {
  (start, _) = ipe_json.cut_text(`"tenants"`)
  "{start}\"tenants\": [{tenants}]}"
}

// Face N is filled from the top, and each antenna on it could go one mount lower. FM is in the way
// on face S, and a new antenna needs the top of the mast.
pub fn top_filled_json() -> Text {
  var antennas = ""
  for height in 22..=60 by 2 {
    antennas += """
      \{"name": "A{height}", "tenant": "T", "length_m": 1, "width_m": 0.5, "depth_m": 0.2,
       "lowest_height_m": {height - 2}, "points": \{"bearing_deg": 0, "within_deg": 30},
       "move_cost": 1000, "today": \{"face": "N", "height_m": {height}}},
      """
  }

  site = `
    {"load_limit_nm": 1000000, "winds": [{"from_deg": 0, "speed_ms": 35}],
    "faces": [
      {"name": "N", "bearing_deg": 0, "mounts_m":
        [20, 22, 24, 26, 28, 30, 32, 34, 36, 38, 40, 42, 44, 46, 48, 50, 52, 54, 56, 58, 60]},
      {"name": "S", "bearing_deg": 180, "mounts_m": [20, 58, 60]}],
    "antennas": [
      FACE_N
      {"name": "FM", "tenant": "T", "length_m": 4, "width_m": 0.5, "depth_m": 0.2,
       "lowest_height_m": 20, "move_cost": 1000, "today": {"face": "S", "height_m": 58}},
      {"name": "New", "tenant": "T", "length_m": 1, "width_m": 0.5, "depth_m": 0.2,
       "lowest_height_m": 60}]}
    `
  site.replace("FACE_N", antennas)
}

// Returns a site with these faces, and a new antenna of each name.
pub fn faces_json(faces: Str, names: [Str]) -> Text {
  antenna = `
    {"name": "NAME", "tenant": "T", "length_m": 2, "width_m": 0.5, "depth_m": 0.2,
     "lowest_height_m": 0}
    `
  antennas = names.map(name => antenna.replace("NAME", name)).join(", ")
  `{"load_limit_nm": 1000000, "winds": [{"from_deg": 0, "speed_ms": 35}], `
    + "\"faces\": [{faces}], \"antennas\": [{antennas}]}"
}
