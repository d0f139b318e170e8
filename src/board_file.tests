// board.json has to keep its layout, however the types behind it are arranged.
import io
import system { FakeDisk }
import ./pit { save_map }
import ./station { Station }

with Fs, Disk, FileInfo, FileControl = FakeDisk.new()

// An earlier build wrote this. Gas and then a stop caught Inés and Rosa, and Rosa has come out.
const earlier_board = `
  {
    "roll": {
      "below": {"3": {"entered": "FIRST", "place": "east", "seen": "FIRST"}},
      "exits": {"1": "LATER"}
    },
    "air": {
      "now": "LATER",
      "readings": {
        "fan_silence": 60000,
        "fans": {"east": {"at": "LATER", "is_running": false}},
        "gases": [[SENSOR, {"at": "FIRST", "is_safe": false, "value": "99"}]],
        "doubted": []
      },
      "workings": [
        {
          "name": "adit", "period": 120000, "intake": {"fans": ["main"], "tunnels": []},
          "upstream": {"fans": ["main"], "tunnels": ["adit"]}, "state": "closed"
        },
        {
          "name": "north", "period": 180000, "intake": {"fans": [], "tunnels": ["adit"]},
          "upstream": {"fans": ["main"], "tunnels": ["north", "adit"]}, "state": "closed"
        },
        {
          "name": "stope", "period": 300000, "intake": {"fans": ["booster"], "tunnels": ["north"]},
          "upstream": {"fans": ["main", "booster"], "tunnels": ["stope", "north", "adit"]},
          "state": "closed"
        },
        {
          "name": "east", "period": 120000, "intake": {"fans": ["east"], "tunnels": []},
          "upstream": {"fans": ["east"], "tunnels": ["east"]}, "state": "closed"
        }
      ]
    },
    "muster": {
      "missing": {
        "3": {
          "stet_version": 2, "number": 0, "tag": "3", "tunnel": "east", "at": "FIRST",
          "causes": CAUSES, "latest": {"number": 2, "at": "LATER"}
        }
      },
      "accounted": [{
        "caught": {
          "stet_version": 2, "number": 1, "tag": "1", "tunnel": "east", "at": "FIRST",
          "causes": CAUSES, "latest": {"number": 3, "at": "LATER"}
        },
        "account": {"at": "LATER", "how": {"out_by": "portal"}}
      }],
      "catches": 4,
      "is_new": false
    },
    "position": {"offset": 275, "last_line": "MjAyNy0wMy0wMVQwOTowMDowMS4wMDBaIG5vaXNlCg=="},
    "warnings": {
      "count": 1,
      "latest": "Report refused, as it isn't a tag, fan or air report: LATER noise"
    },
    "unlogged": ""
  }
  `

const causes = `
  [
    {"source": {"gas": SENSOR}, "words": "co 99 at east"},
    {"source": {"fan": "east"}, "words": "fan east stopped"}
  ]
  `

fn earlier_file() -> Text {
  earlier_board
    .replace("CAUSES", causes)
    .replace("SENSOR", `{"tunnel": "east", "gas": "co"}`)
    .replace("FIRST", "2027-03-01T09:00:00.000Z")
    .replace("LATER", "2027-03-01T09:00:01.000Z")
}

fn without_spaces(text: Str) -> Text { text.words().list().join("") }

test "an earlier build's board opens, and is saved again with nothing lost" {
  is_new = each(false, true)
  file = earlier_file().replace(`"is_new": false`, "\"is_new\": {is_new}")
  save_map()
  io.save("pit/board.json", file)
  var station = Station.open("pit")
  expect station.board.is_new() == is_new and station.board.muster.missing.keys() == ["3"]

  io.remove("pit/board.json")
  station.save()
  expect without_spaces(io.read_text("pit/board.json")) == without_spaces(file)
}

test "a muster whose latest catch is beyond its count of catches is damaged" {
  save_map()
  io.save("pit/board.json", earlier_file().replace(`"catches": 4`, `"catches": 2`))
  expect Station.open("pit") fails e and e.reason.starts_with("board.json is damaged")
}
