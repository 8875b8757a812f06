import ./samples { ipe_json, serra_json }

// Returns the message with which the example is refused after one edit.
fn refusal(before: Str, after: Str, example: Str = serra_json) -> Text {
  _ = parse(example.replace(before, after)) catch e { return e.message }
  "accepted"
}

test "every field reaches the site" {
  site = parse(serra_json)
  expect site.load_limit == 290_000
  expect site.winds.size == 4 and site.winds[3] == Wind { from: 225, speed: 38 }
  expect site.mounts.size == 19
    and site.mounts[18] == Mount { face: "SW", bearing: 240, height: 54 }
  expect site.antennas.map(antenna => antenna.standing)
    == [:fixed(6), :movable(4), :movable(18), :movable(8), :new, :new]
  expect site.antennas[4] == Antenna {
    name: "Cell-1",
    tenant: "Sabiá Móvel",
    dimensions: Dimensions { length: 2, width: 0.35, depth: 0.15 },
    lowest_height: 30,
    pointing: Pointing { bearing: 350, tolerance: 30 },
    standing: :new,
  }

  expect site.separations.size == 3
  expect site.separations[1] == Separation { first: 1, second: 4, distance: 8 }
}

test "a site that contradicts itself is refused" {
  expect refusal(`"name": "SE"`, `"name": "N"`) == "two faces are named N"
  expect refusal("54, 60]", "54, 60, 60.0]") == "mount N 60 m is listed twice"
  expect refusal(`"name": "Pager"`, `"name": "FM"`) == "two antennas are named FM"
  expect refusal(`"height_m": 48`, `"height_m": 60`) == "TV and FM are on the same mount today"
  expect refusal(`"height_m": 48`, `"height_m": 49`) == "FM is on a mount that isn't listed"
  expect refusal(`"today": {"face": "N", "height_m": 60}, `, "")
    == "TV is fixed, so say where it is today"
  expect refusal(`["TV", "FM"]`, `["TV", "AM"]`) == "a separation names AM, which isn't an antenna"
  expect refusal(`["TV", "FM"]`, `["TV", "TV"]`) == "TV can't be separated from itself"
}

test "a name that's repeated in another spelling is refused" {
  extra_face = `"faces": [{"name": "` + each("N ", "n") + `", "bearing_deg": 0, "mounts_m": [30]},`
  expect refusal(`"faces": [`, extra_face) == "two faces are named N"
  expect refusal(`"name": "Pager"`, `"name": " FM"`) == "two antennas are named  FM"

  // An accent can be typed as part of its letter or after it. A name without it is another name.
  accented = serra_json.replace(`"Link"`, `"R\u00e1dio"`)
  expect parse(accented.replace(`"Pager"`, `"Ra\u0301dio"`)) fails InvalidSite { .. }
  expect parse(accented.replace(`"Pager"`, `"Radio"`)).antennas.size == 6
}

test "a bearing belongs to one face, even one with no mounts, and a tenth of a degree is another" {
  with_face = `"faces": [{"name": "Sudeste", "bearing_deg": BEARING, "mounts_m": []},`
  expect refusal(`"faces": [`, with_face.replace("BEARING", each("120", "120.0")))
    == "faces Sudeste and SE have the same bearing"
  expect refusal(`"faces": [`, with_face.replace("BEARING", each("119.9", "120.1", "359.9")))
    == "accepted"
}

test "a repeated bearing doesn't hide another fault" {
  repeated = serra_json.replace(`"SE", "bearing_deg": 120`, `"SE", "bearing_deg": 0`)
  expect refusal("Pager", "Pager", repeated) == "faces N and SE have the same bearing"
  expect refusal(`"name": "SW"`, `"name": "N"`, repeated) == "two faces are named N"
  expect refusal(`["TV", "FM"]`, `["TV", "TV"]`, repeated) == "TV can't be separated from itself"
  expect refusal(`"faces"`, `"tenants": [{"name": "X", "outage_cost": 0}], "faces"`, repeated)
    == "tenant X has no antenna"
}

test "a site with no wind is refused, since any load would pass" {
  expect parse(`{"load_limit_nm": 1, "winds": [], "faces": [], "antennas": []}`) fails InvalidSite {
    message: "list at least one wind",
  }
}

test "a misspelled field is refused, so that no rule is dropped" {
  expect refusal(`"fixed"`, `"fixd"`).contains("fixd")
  expect refusal(`"separations"`, `"separation"`).contains("separation")
}

test "a value that's out of range is refused, by its path" {
  expect refusal(`"width_m": 0.5`, `"width_m": 500`).contains("antennas[0].width_m")
  expect refusal(`"width_m": 0.5`, `"width_m": 0`).contains("antennas[0].width_m")
  expect refusal(`"width_m": 0.5`, `"width_m": 0.5004`).contains("antennas[0].width_m")
  expect refusal(`"from_deg": 90`, `"from_deg": 360`).contains("winds[1].from_deg")
  expect refusal(`"distance_m": 10`, `"distance_m": -1`).contains("separations[0].distance_m")
  expect refusal("Pager", each(" ", `a\nb`, `a\rb`, `\u001b`)).contains("antennas[3].name")
}

test "costs reach the site, and a tenant has its antennas however they spell its name" {
  site = parse(ipe_json.replace("RÁDIO IPÊ", each("RÁDIO IPÊ", " Rádio Ipê ", `Ra\u0301dio Ipê`)))
  expect site.antennas[..3].map(antenna => antenna.move_cost) == [2000, 3000, 1500]
  expect site.outages == [
    Outage { antennas: [1, 2], cost: 5000 },
    Outage { antennas: [0], cost: 8000 },
    Outage { antennas: [3], cost: 700 },
  ]
}

test "a list of tenants has to have the tenant of each antenna that could move" {
  expect refusal("RÁDIO IPÊ", "Radio Ipe", ipe_json)
    == "Link could move, but its tenant Radio Ipe isn't listed"

  misspelled = ipe_json.replace("RÁDIO IPÊ", "Radio Ipe")
  listed =
    misspelled.replace(`"tenants": [`, `"tenants": [{"name": "radio ipe", "outage_cost": 0},`)
  expect parse(listed).outages[..2].map(outage => outage.antennas) == [[2], [1]]
  expect refusal(`"faces"`, `"tenants": [], "faces"`) == "accepted"

  // It doesn't hide another fault.
  expect refusal(`"name": "TV Serra"`, `"name": "TV Sierra"`, misspelled)
    == "tenant TV Sierra has no antenna"
}

test "a move costs 1 and an outage nothing, unless the file says otherwise" {
  site = parse(serra_json)
  expect site.antennas.all(antenna => antenna.move_cost == 1) and site.outages.is_empty()
  expect refusal(`"fixed": true`, `"fixed": true, "move_cost": 5`) == "accepted"
}

test "a cost that could never be paid, or is given twice, is refused by name" {
  with_cost = `"name": "Cell", "move_cost": ` + each("0", "1")
  expect refusal(`"name": "Cell"`, with_cost, ipe_json)
    == "Cell is new, so it can't have a move_cost"
  expect refusal(`"name": "TV Serra"`, `"name": "rádio ipê "`, ipe_json)
    == "tenant rádio ipê  is listed twice"
  expect refusal(`"name": "TV Serra"`, `"name": "TV Sierra"`, ipe_json)
    == "tenant TV Sierra has no antenna"
}

test "a cost is a whole number from 0 to a billion" {
  for cost in ["0", "1000000000"] {
    expect refusal("2000", cost, ipe_json) == "accepted"
      and refusal("8000", cost, ipe_json) == "accepted"
  }

  for cost in ["-1", "1000000001", "1.5"] {
    expect refusal("2000", cost, ipe_json).contains("antennas[0].move_cost")
    expect refusal("8000", cost, ipe_json).contains("tenants[1].outage_cost")
  }

  expect refusal(`, "outage_cost": 8000`, "", ipe_json).contains("outage_cost")
}

test "damaged input is read or refused, without a panic" (position: u16, new_byte: u8?) {
  var input = copy serra_json.bytes
  index = Int(position) % input.size
  if new_byte is some(byte) { input[index] = byte } else { input.truncate(index) }
  _ = parse(input) catch _ { return }
}
