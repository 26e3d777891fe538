{
  "start": "2027-01-11",
  "rooms": [
    {"name": "Kitchen", "has_sink": true, "jobs": [
      {"name": "Take out sink", "trade": "plumber", "sink": "removes"},
      {"name": "Rewire", "trade": "electrician", "work_days": 2},
      {"name": "Skim walls", "trade": "plasterer", "work_days": 2, "drying_days": 4},
      {"name": "Paint", "trade": "painter", "work_days": 2, "drying_days": 1},
      {"name": "Fit units", "trade": "joiner", "work_days": 3},
      {"name": "Fit sink", "trade": "plumber", "sink": "fits"},
      {"name": "Tile splashback", "trade": "tiler", "drying_days": 1}
    ]},
    {"name": "Bathroom", "has_sink": true, "has_shower": true, "jobs": [
      {"name": "Strip out", "trade": "plumber", "sink": "removes", "shower": "removes"},
      {"name": "Wire fan", "trade": "electrician"},
      {"name": "Skim walls", "trade": "plasterer", "drying_days": 4},
      {"name": "Tile", "trade": "tiler", "work_days": 3, "drying_days": 1},
      {"name": "Fit basin", "trade": "plumber", "sink": "fits"},
      {"name": "Fit shower", "trade": "plumber", "drying_days": 1, "shower": "fits"},
      {"name": "Paint", "trade": "painter", "drying_days": 1}
    ]},
    {"name": "Hall", "jobs": [
      {"name": "Move sockets", "trade": "electrician"},
      {"name": "Skim ceiling", "trade": "plasterer", "drying_days": 4},
      {"name": "Hang doors", "trade": "joiner", "work_days": 2},
      {"name": "Paint", "trade": "painter", "work_days": 2, "drying_days": 1}
    ]},
    {"name": "Cloakroom", "has_sink": true, "jobs": [
      {"name": "Swap basin", "trade": "plumber", "sink": "swaps"},
      {"name": "Tile floor", "trade": "tiler", "drying_days": 1},
      {"name": "Paint", "trade": "painter"}
    ]}
  ]
}
