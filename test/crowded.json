{
  "load_limit_nm": 540167,
  "winds": [
    {"from_deg": 0, "speed_ms": 32},
    {"from_deg": 45, "speed_ms": 38},
    {"from_deg": 90, "speed_ms": 38},
    {"from_deg": 135, "speed_ms": 38},
    {"from_deg": 180, "speed_ms": 32},
    {"from_deg": 225, "speed_ms": 32},
    {"from_deg": 270, "speed_ms": 32},
    {"from_deg": 315, "speed_ms": 38}
  ],
  "faces": [
    {"name": "N", "bearing_deg": 0, "mounts_m": [20, 20.5, 21, 21.5, 22, 22.5, 23, 23.5, 24, 24.5, 25, 25.5, 26, 26.5, 27, 27.5, 28, 28.5, 29, 29.5, 30, 30.5, 31, 31.5, 32, 32.5, 33, 33.5, 34, 34.5, 35, 35.5, 36, 36.5, 37, 37.5, 38]},
    {"name": "SE", "bearing_deg": 120, "mounts_m": [20, 20.5, 21, 21.5, 22, 22.5, 23, 23.5, 24, 24.5, 25, 25.5, 26, 26.5, 27, 27.5, 28, 28.5, 29, 29.5, 30, 30.5, 31, 31.5, 32, 32.5, 33, 33.5, 34, 34.5, 35, 35.5, 36, 36.5, 37, 37.5, 38]},
    {"name": "SW", "bearing_deg": 240, "mounts_m": [20, 20.5, 21, 21.5, 22, 22.5, 23, 23.5, 24, 24.5, 25, 25.5, 26, 26.5, 27, 27.5, 28, 28.5, 29, 29.5, 30, 30.5, 31, 31.5, 32, 32.5, 33, 33.5, 34, 34.5, 35, 35.5, 36, 36.5, 37, 37.5, 38]}
  ],
  "antennas": [
    {"name": "a0", "tenant": "T2", "length_m": 3.2, "width_m": 0.5, "depth_m": 0.3, "lowest_height_m": 14.5, "today": {"face": "SE", "height_m": 26.5}},
    {"name": "a1", "tenant": "T0", "length_m": 3.2, "width_m": 0.5, "depth_m": 0.3, "lowest_height_m": 14, "today": {"face": "N", "height_m": 26}},
    {"name": "a2", "tenant": "T2", "length_m": 1.2, "width_m": 1.2, "depth_m": 0.5, "lowest_height_m": 30, "today": {"face": "N", "height_m": 33}},
    {"name": "a3", "tenant": "T4", "length_m": 2, "width_m": 0.35, "depth_m": 0.15, "lowest_height_m": 16.5, "today": {"face": "SW", "height_m": 36.5}},
    {"name": "a4", "tenant": "T6", "length_m": 3.2, "width_m": 0.5, "depth_m": 0.3, "lowest_height_m": 25.5, "today": {"face": "SE", "height_m": 31.5}},
    {"name": "a5", "tenant": "T2", "length_m": 2, "width_m": 0.35, "depth_m": 0.15, "lowest_height_m": 33, "today": {"face": "SE", "height_m": 36}},
    {"name": "a6", "tenant": "T6", "length_m": 2, "width_m": 0.35, "depth_m": 0.15, "lowest_height_m": 26, "today": {"face": "SW", "height_m": 26}},
    {"name": "a7", "tenant": "T6", "length_m": 1.2, "width_m": 1.2, "depth_m": 0.5, "lowest_height_m": 30, "today": {"face": "N", "height_m": 30}},
    {"name": "a8", "tenant": "T3", "length_m": 1.5, "width_m": 0.1, "depth_m": 0.1, "lowest_height_m": 15.5, "today": {"face": "N", "height_m": 35.5}},
    {"name": "a9", "tenant": "T6", "length_m": 3.2, "width_m": 0.5, "depth_m": 0.3, "lowest_height_m": 30.5, "today": {"face": "SW", "height_m": 33.5}},
    {"name": "a10", "tenant": "T6", "length_m": 3.2, "width_m": 0.5, "depth_m": 0.3, "lowest_height_m": 19.5, "today": {"face": "SE", "height_m": 22.5}},
    {"name": "a11", "tenant": "T5", "length_m": 1.5, "width_m": 0.1, "depth_m": 0.1, "lowest_height_m": 10.5, "today": {"face": "SW", "height_m": 30.5}, "fixed": true},
    {"name": "a12", "tenant": "T0", "length_m": 0.6, "width_m": 0.6, "depth_m": 0.3, "lowest_height_m": 26, "today": {"face": "N", "height_m": 38}, "fixed": true},
    {"name": "a13", "tenant": "T0", "length_m": 0.6, "width_m": 0.6, "depth_m": 0.3, "lowest_height_m": 23.5, "today": {"face": "N", "height_m": 23.5}},
    {"name": "a14", "tenant": "T5", "length_m": 2.4, "width_m": 0.4, "depth_m": 0.4, "lowest_height_m": 23.5, "today": {"face": "SW", "height_m": 23.5}, "fixed": true},
    {"name": "a15", "tenant": "T4", "length_m": 0.6, "width_m": 0.6, "depth_m": 0.3, "lowest_height_m": 28, "today": {"face": "SW", "height_m": 28}},
    {"name": "a16", "tenant": "T6", "length_m": 1.2, "width_m": 1.2, "depth_m": 0.5, "lowest_height_m": 21, "today": {"face": "SW", "height_m": 21}},
    {"name": "a17", "tenant": "T7", "length_m": 2.4, "width_m": 0.4, "depth_m": 0.4, "lowest_height_m": 17, "today": {"face": "N", "height_m": 20}},
    {"name": "new0", "tenant": "T4", "length_m": 3.2, "width_m": 0.5, "depth_m": 0.3, "lowest_height_m": 32.5}
  ]
}
