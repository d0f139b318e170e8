// The mine that the tests share.
//
//     main fan -> adit -> north -> stope <- booster fan        east fan -> east
import zone { Zone }
import ./air { State }
import ./board { Board }
import ./call { Call }
import ./entry { Entry }
import ./mine { Mine, Name }
import ./report { Report }

pub const sample_map = `
  {
    "name": "Test mine", "fan_silence": "1m", "shift": "8h",
    "fans": ["main", "booster", "east"],
    "exits": ["portal"],
    "tunnels": [
      {"name": "adit", "clearing": "2m", "fans": ["main"]},
      {"name": "north", "clearing": "3m", "air_from": ["adit"]},
      {"name": "stope", "clearing": "5m", "fans": ["booster"], "air_from": ["north"]},
      {"name": "east", "clearing": "2m", "fans": ["east"]}
    ],
    "gases": [{"name": "co", "max": 30}, {"name": "o2", "min": 19.5, "max": 23.5}],
    "crews": [
      {"name": "Condor", "members": [{"tag": "1", "name": "Rosa"}, {"tag": "2", "name": "Juan"}]},
      {"name": "Puma", "shift": "4h", "members": [{"tag": "3", "name": "Inés"}]}
    ]
  }
  `

pub fn sample_mine() -> Mine {
  Mine.parse(sample_map) catch e { panic("{e.reason}") }
}

// A time on the day of the tests, counted from the start of the shift at 06:00 UTC.
pub fn at(elapsed: Duration) -> Moment { Moment.from_seconds(1_799_388_000) + elapsed }

pub fn bolivia() -> Zone { zone.parse_posix("BOT4") else panic("the rule is valid") }

// A line from the equipment, without its newline.
pub fn dated(when: Duration, words: Str) -> Text { "{at(when)} {words}" }

// Gives the board reports at the time that they're made.
pub fn hear(edit board: Board, when: Duration, reports: [Str]) {
  for words in reports { board.apply(Report.parse(dated(when, words)), at(when)) }
}

pub fn state_of(board: Board, tunnel: Str) -> State {
  working = board.air.workings.first_where(listed => listed.name == tunnel)
    else panic("the map has no {tunnel}")
  working.state
}

// A passed inspection whose entry begins now.
pub fn pass(board: Board, tunnel: Text, inspector: Name = "Eva") -> Entry {
  :passed(tunnel, inspector, state_of(board, tunnel))
}

// Luis's word for one person, in an entry that begins now.
pub fn word_for(board: Board, tag: Text) -> Entry { :found_safe(Call.begin(board, tag), "Luis") }

// Every fan has run since the shift began, `minutes` ago.
pub fn ventilated_board(minutes: Int) -> Board {
  var board = Board.new(sample_mine(), at(0s))
  for beat in 0..=minutes * 2 {
    hear(edit board, 30s * beat, ["fan main running", "fan booster running", "fan east running"])
  }

  board.start_running()
  board
}
