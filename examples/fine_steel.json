{
  "spindle": {
    "power_limit_kw": 15,
    "modes": [
      { "axis": "x", "frequency_hz": 310, "damping_ratio": 0.045, "stiffness_n_per_um": 55 },
      { "axis": "x", "frequency_hz": 820, "damping_ratio": 0.035, "stiffness_n_per_um": 22 },
      { "axis": "x", "frequency_hz": 1480, "damping_ratio": 0.028, "stiffness_n_per_um": 14 },
      { "axis": "x", "frequency_hz": 2850, "damping_ratio": 0.022, "stiffness_n_per_um": 70 },
      { "axis": "y", "frequency_hz": 335, "damping_ratio": 0.05, "stiffness_n_per_um": 48 },
      { "axis": "y", "frequency_hz": 870, "damping_ratio": 0.032, "stiffness_n_per_um": 18 },
      { "axis": "y", "frequency_hz": 1560, "damping_ratio": 0.025, "stiffness_n_per_um": 11 },
      { "axis": "y", "frequency_hz": 2980, "damping_ratio": 0.02, "stiffness_n_per_um": 88 }
    ]
  },
  "cutter": { "teeth": 4, "diameter_mm": 16 },
  "material": { "tangential_n_per_mm2": 2100, "radial_n_per_mm2": 750 },
  "cut": { "milling": "down", "width_mm": 1.6, "feed_per_tooth_mm": 0.08 },
  "speeds_rpm": { "from": 1000, "to": 8000, "step": 10 },
  "depths_mm": { "from": 0.02, "to": 10, "step": 0.02 }
}
