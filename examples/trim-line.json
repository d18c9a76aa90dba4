{
  "line": "Trim line 2",
  "cycle_seconds": 60,
  "car_spacing_m": 6,
  "models": ["Base", "Mid", "Lux"],
  "sequence": [
    "Base", "Mid", "Base", "Lux", "Lux", "Lux", "Mid", "Base", "Base", "Mid", "Lux", "Base",
    "Base", "Mid", "Lux", "Lux", "Lux", "Lux", "Base", "Base", "Mid", "Base", "Mid", "Base"
  ],
  "hand_tools": ["Screw gun", "Torque wrench"],
  "stations": [
    {"name": "Wiring", "worker": "Lupita", "length_m": 7.5, "tasks": [
      {"name": "Body plugs", "seconds": {"Base": 8, "Mid": 8, "Lux": 8}},
      {"name": "Main harness", "seconds": {"Base": 24, "Mid": 26, "Lux": 30}},
      {"name": "Ground straps", "seconds": {"Base": 9, "Mid": 9, "Lux": 9}, "after": ["Main harness"], "tools": ["Torque wrench"]},
      {"name": "Antenna cable", "seconds": {"Base": 4, "Mid": 6, "Lux": 8}, "after": ["Main harness"]},
      {"name": "Camera cable", "seconds": {"Base": 0, "Mid": 4, "Lux": 8}, "after": ["Main harness"]}
    ]},
    {"name": "Roof", "worker": "Raúl", "length_m": 7.5, "fixed_tools": ["Roof lift"], "tasks": [
      {"name": "Sunroof", "seconds": {"Base": 0, "Mid": 0, "Lux": 20}, "tools": ["Roof lift"]},
      {"name": "Curtain airbags", "seconds": {"Base": 12, "Mid": 14, "Lux": 14}, "after": ["Main harness"], "tools": ["Torque wrench"]},
      {"name": "Headliner", "seconds": {"Base": 18, "Mid": 18, "Lux": 18}, "after": ["Sunroof", "Curtain airbags", "Antenna cable"], "tools": ["Roof lift"]},
      {"name": "Sun visors", "seconds": {"Base": 7, "Mid": 7, "Lux": 7}, "after": ["Headliner"], "tools": ["Screw gun"]},
      {"name": "Dome light", "seconds": {"Base": 4, "Mid": 6, "Lux": 8}, "after": ["Headliner"]}
    ]},
    {"name": "Cockpit", "worker": "Ximena", "length_m": 8, "fixed_tools": ["Cockpit arm"], "tasks": [
      {"name": "Pedal box", "seconds": {"Base": 11, "Mid": 11, "Lux": 11}, "tools": ["Torque wrench"]},
      {"name": "Dashboard", "seconds": {"Base": 26, "Mid": 28, "Lux": 30}, "after": ["Pedal box", "Ground straps"], "tools": ["Cockpit arm"]},
      {"name": "Radio", "seconds": {"Base": 5, "Mid": 7, "Lux": 10}, "after": ["Dashboard", "Antenna cable"], "tools": ["Screw gun"]},
      {"name": "Head-up display", "seconds": {"Base": 0, "Mid": 0, "Lux": 9}, "after": ["Dashboard"], "tools": ["Screw gun"]}
    ]},
    {"name": "Floor", "worker": "Joaquín", "length_m": 7.5, "fixed_tools": ["Seat hoist"], "tasks": [
      {"name": "Amplifier", "seconds": {"Base": 0, "Mid": 7, "Lux": 14}, "after": ["Main harness"], "tools": ["Screw gun"]},
      {"name": "Carpet", "seconds": {"Base": 16, "Mid": 16, "Lux": 16}, "after": ["Body plugs", "Amplifier"]},
      {"name": "Seat belts", "seconds": {"Base": 14, "Mid": 14, "Lux": 14}, "after": ["Curtain airbags"], "tools": ["Torque wrench"]},
      {"name": "Console", "seconds": {"Base": 10, "Mid": 12, "Lux": 15}, "after": ["Carpet", "Dashboard"], "tools": ["Screw gun"]},
      {"name": "Trunk liner", "seconds": {"Base": 6, "Mid": 6, "Lux": 8}}
    ]},
    {"name": "Glass", "worker": "Itzel", "length_m": 7.5, "fixed_tools": ["Glass robot"], "tasks": [
      {"name": "Windshield", "seconds": {"Base": 20, "Mid": 20, "Lux": 22}, "after": ["Headliner", "Dashboard"], "tools": ["Glass robot"]},
      {"name": "Rear window", "seconds": {"Base": 14, "Mid": 14, "Lux": 14}, "after": ["Headliner"], "tools": ["Glass robot"]},
      {"name": "Mirror", "seconds": {"Base": 4, "Mid": 5, "Lux": 7}, "after": ["Windshield"]},
      {"name": "Rear camera", "seconds": {"Base": 0, "Mid": 5, "Lux": 7}, "after": ["Camera cable"], "tools": ["Screw gun"]}
    ]},
    {"name": "Seats", "worker": "Mateo", "length_m": 7.5, "fixed_tools": ["Seat hoist"], "tasks": [
      {"name": "Rear seat", "seconds": {"Base": 12, "Mid": 12, "Lux": 14}, "after": ["Carpet", "Seat belts"], "tools": ["Seat hoist"]},
      {"name": "Front seats", "seconds": {"Base": 22, "Mid": 24, "Lux": 26}, "after": ["Console", "Seat belts"], "tools": ["Seat hoist", "Torque wrench"]},
      {"name": "Seat heaters", "seconds": {"Base": 0, "Mid": 0, "Lux": 5}, "after": ["Front seats"]},
      {"name": "Badges", "seconds": {"Base": 3, "Mid": 3, "Lux": 4}}
    ]}
  ]
}
