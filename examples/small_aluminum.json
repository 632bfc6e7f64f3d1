{
  "spindle": {
    "power_limit_kw": 7.5,
    "modes": [
      { "axis": "x", "frequency_hz": 880, "damping_ratio": 0.035, "stiffness_n_per_um": 11 },
      { "axis": "x", "frequency_hz": 1450, "damping_ratio": 0.03, "stiffness_n_per_um": 32 },
      { "axis": "y", "frequency_hz": 905, "damping_ratio": 0.03, "stiffness_n_per_um": 12 },
      { "axis": "y", "frequency_hz": 1510, "damping_ratio": 0.025, "stiffness_n_per_um": 35 }
    ]
  },
  "cutter": { "teeth": 3, "diameter_mm": 16 },
  "material": { "tangential_n_per_mm2": 800, "radial_n_per_mm2": 240 },
  "cut": { "milling": "down", "width_mm": 10, "feed_per_tooth_mm": 0.12 },
  "speeds_rpm": { "from": 8000, "to": 20000, "step": 200 },
  "depths_mm": { "from": 1, "to": 12, "step": 1 }
}
