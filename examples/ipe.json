{
  "load_limit_nm": 236000,
  "winds": [
    {"from_deg": 0, "speed_ms": 40}
  ],
  "faces": [
    {"name": "N", "bearing_deg": 0, "mounts_m": [12, 18, 24, 30, 36, 42, 48, 54, 60]}
  ],
  "antennas": [
    {"name": "TV", "tenant": "TV Serra", "length_m": 2, "width_m": 1, "depth_m": 0.3, "lowest_height_m": 42, "today": {"face": "N", "height_m": 60}, "move_cost": 2000},
    {"name": "FM", "tenant": "Rádio Ipê", "length_m": 2.4, "width_m": 0.5, "depth_m": 0.3, "lowest_height_m": 30, "today": {"face": "N", "height_m": 48}, "move_cost": 3000},
    {"name": "Link", "tenant": "RÁDIO IPÊ", "length_m": 1, "width_m": 1, "depth_m": 0.3, "lowest_height_m": 18, "today": {"face": "N", "height_m": 36}, "move_cost": 1500},
    {"name": "Cell", "tenant": "Sabiá Móvel", "length_m": 2, "width_m": 0.35, "depth_m": 0.3, "lowest_height_m": 24}
  ],
  "tenants": [
    {"name": "Rádio Ipê", "outage_cost": 5000},
    {"name": "TV Serra", "outage_cost": 8000},
    {"name": "Sabiá Móvel", "outage_cost": 700}
  ]
}
