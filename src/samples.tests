// The mine that the tests share.
//
//     main fan -> adit -> north -> stope <- booster fan        east fan -> east
import ./mine { Mine }

pub const sample_map = `
  {
    "name": "Test mine", "fan_silence": "1m", "shift": "8h",
    "fans": ["main", "booster", "east"],
    "exits": ["portal"],
    "tunnels": [
      {"name": "adit", "clearing": "2m", "fans": ["main"]},
      {"name": "north", "clearing": "3m", "air_from": ["adit"]},
      {"name": "stope", "clearing": "5m", "fans": ["booster"], "air_from": ["north"]},
      {"name": "east", "clearing": "2m", "fans": ["east"]}
    ],
    "gases": [{"name": "co", "max": 30}, {"name": "o2", "min": 19.5, "max": 23.5}],
    "crews": [
      {"name": "Condor", "members": [{"tag": "1", "name": "Rosa"}, {"tag": "2", "name": "Juan"}]},
      {"name": "Puma", "shift": "4h", "members": [{"tag": "3", "name": "Inés"}]}
    ]
  }
  `

pub fn sample_mine() -> Mine {
  Mine.parse(sample_map) catch e { panic("{e.reason}") }
}

// A time on the day of the tests, counted from the start of the shift at 06:00 UTC.
pub fn at(elapsed: Duration) -> Moment { Moment.from_seconds(1_799_388_000) + elapsed }
