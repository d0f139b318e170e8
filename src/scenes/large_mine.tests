// A large emergency on a small screen.
import server/scenarios { HostProcess, set_disk_fault, wait, write_file }
import ./helpers {
  at_the_demo, down, press, screen, screen_text, send, send_line, shows, start_board,
}

with scenarios

// Ten tunnels on one fan, and 150 people in 30 crews.
fn large_map() -> Text {
  tunnels = List.filled_by(10, index => {
    `{"name": "north-drive-N", "clearing": "10s", "fans": ["main"]}`.replace("N", "{index}")
  })

  miners =
    List.filled_by(150, index => `{"tag": "N", "name": "Miner N"}`.replace("N", index.zero_pad(3)))
  crews = List.filled_by(30, index => {
    `{"name": "Crew N", "members": [`.replace("N", "{index}")
      + miners[index * 5..][..5].join(",")
      + `]}`
  })

  map = `
    {
      "name": "Large", "fan_silence": "10m", "shift": "8h", "fans": ["main"], "exits": ["portal"],
      "gases": [], "tunnels": [TUNNELS], "crews": [CREWS]
    }
    `
  map.replace("TUNNELS", tunnels.join(",")).replace("CREWS", crews.join(","))
}

// How many rows each of these takes, up to the next of them.
fn rows_of(board: HostProcess, titles: [Str]) -> List<Int> {
  lines = screen_text(board).lines()
  starts = titles.map(title => {
    lines.find_where(line => line.starts_with(title)) else panic("{title} isn't shown")
  })

  List.filled_by(starts.size - 1, index => starts[index + 1] - starts[index])
}

test "a large emergency leaves every message, the keys and two rows of each list in sight" {
  has_faults = each(false, true)
  at_the_demo(9h, () => {
    write_file("pit/mine.json", large_map())
    send(["fan main running"])
    for tag in 0..150 {
      send_line("2027-01-08T00:50:00Z tag {tag.zero_pad(3)} at north-drive-{tag % 10}")
    }

    board = start_board()
    for words in ["fan main stopped", "fan main running", "tag 999 out portal"] {
      send([words])
      wait(1s)
    }

    if has_faults {
      scenarios.main_host().edit_disk(disk => disk.denied = ["pit/reports.log"])
      set_disk_fault(:full)
      press(board, "h!")
    }

    press(board, "mcEva\r!")
    wait(1s)
    for words in [
      "MISSING (150)", "IN A SHUT TUNNEL", "OVERDUE", "Warning 1", "Not recorded", "q quit",
      "c close muster",
    ] {
      expect shows(board, words)
    }

    expect ["NO REPORTS", "NOT SAVED"].all(words => screen(board).contains(words) == has_faults)
    expect rows_of(board, ["Warning 1", "Not recorded", "Tab list"]) == [1, 1]
    alarms = ["MISSING", "IN A SHUT TUNNEL", "OVERDUE"]
    if has_faults {
      expect rows_of(board, alarms + ["NO REPORTS", "NOT SAVED", "Fans:"]) == [2, 1, 1, 1, 1]
    } else {
      expect rows_of(board, alarms + ["Fans:"]) == [2, 2, 2]
    }

    for prefix in ["│north-drive-", "│Miner 00"] {
      for row in 0..10 {
        expect screen(board).count(prefix[..prefix.size - 2]) >= 2 and shows(board, "{prefix}{row}")
        press(board, down)
      }

      press(board, "\t")
    }
  })
}
