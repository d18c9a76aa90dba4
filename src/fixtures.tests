// A plan that's small enough to work out by hand.
pub const small_plan = `
  {
    "line": "Doors",
    "stations": [
      {"name": "Wiring", "worker": "Ana", "length_m": 7.5, "fixed_tools": ["Lift"]},
      {"name": "Glass", "worker": "Raúl", "length_m": 7.5},
      {"name": "Trim", "length_m": 6, "fixed_tools": ["Lift", "Press"]}
    ]
  }
  `
