{
  "name": "Cooperativa Santa Rita",
  "fan_silence": "6s",
  "shift": "8h",
  "fans": ["main", "booster", "east"],
  "exits": ["portal", "ladderway"],
  "tunnels": [
    {"name": "main-adit", "clearing": "10s", "fans": ["main"]},
    {"name": "north-drive", "clearing": "15s", "air_from": ["main-adit"]},
    {"name": "deep-stope", "clearing": "20s", "fans": ["booster"], "air_from": ["north-drive"]},
    {"name": "east-drive", "clearing": "15s", "fans": ["east"]},
    {"name": "return-way", "clearing": "20s", "air_from": ["deep-stope", "east-drive"]}
  ],
  "gases": [
    {"name": "co", "max": 30},
    {"name": "o2", "min": 19.5, "max": 23.5}
  ],
  "crews": [
    {"name": "Cóndor", "members": [
      {"tag": "101", "name": "Rosa Mamani"},
      {"tag": "102", "name": "Juan Quispe"},
      {"tag": "103", "name": "Pedro Choque"}
    ]},
    {"name": "Puma", "shift": "90s", "members": [
      {"tag": "201", "name": "Inés Condori"},
      {"tag": "202", "name": "Mateo Flores"}
    ]}
  ]
}
