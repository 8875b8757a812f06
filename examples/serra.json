{
  "load_limit_nm": 290000,
  "winds": [
    {"from_deg": 0, "speed_ms": 30},
    {"from_deg": 90, "speed_ms": 32},
    {"from_deg": 135, "speed_ms": 35},
    {"from_deg": 225, "speed_ms": 38}
  ],
  "faces": [
    {"name": "N", "bearing_deg": 0, "mounts_m": [24, 30, 36, 42, 48, 54, 60]},
    {"name": "SE", "bearing_deg": 120, "mounts_m": [24, 30, 36, 42, 48, 54]},
    {"name": "SW", "bearing_deg": 240, "mounts_m": [24, 30, 36, 42, 48, 54]}
  ],
  "antennas": [
    {"name": "TV", "tenant": "TV Serra", "length_m": 3.2, "width_m": 0.5, "depth_m": 0.3,
     "lowest_height_m": 55, "today": {"face": "N", "height_m": 60}, "fixed": true},
    {"name": "FM", "tenant": "Rádio Ipê", "length_m": 2.4, "width_m": 0.4, "depth_m": 0.4,
     "lowest_height_m": 40, "today": {"face": "N", "height_m": 48}},
    {"name": "Link", "tenant": "Rádio Ipê", "length_m": 1.2, "width_m": 1.2, "depth_m": 0.5,
     "lowest_height_m": 28, "points": {"bearing_deg": 250, "within_deg": 20},
     "today": {"face": "SW", "height_m": 54}},
    {"name": "Pager", "tenant": "Defesa Civil", "length_m": 1.5, "width_m": 0.1, "depth_m": 0.1,
     "lowest_height_m": 30, "today": {"face": "SE", "height_m": 30}},
    {"name": "Cell-1", "tenant": "Sabiá Móvel", "length_m": 2, "width_m": 0.35, "depth_m": 0.15,
     "lowest_height_m": 30, "points": {"bearing_deg": 350, "within_deg": 30}},
    {"name": "Cell-2", "tenant": "Sabiá Móvel", "length_m": 2, "width_m": 0.35, "depth_m": 0.15,
     "lowest_height_m": 36, "points": {"bearing_deg": 110, "within_deg": 30}}
  ],
  "separations": [
    {"between": ["TV", "FM"], "distance_m": 10},
    {"between": ["FM", "Cell-1"], "distance_m": 8},
    {"between": ["FM", "Cell-2"], "distance_m": 8}
  ]
}
