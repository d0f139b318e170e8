import ./air { State }
import ./board { Board, Entry }
import ./crew { CrewCall }
import ./report { Report }
import ./roll_call
import ./samples { at, dated, hear, pass, sample_mine, ventilated_board }

// Five minutes into the shift, every tunnel is open, Rosa is in the north and Juan in the stope.
fn working_board() -> Board {
  var board = ventilated_board(5)
  for tunnel in ["adit", "north", "stope", "east"] { board.enter(pass(board, tunnel)) }
  hear(edit board, 5m, ["tag 1 at north", "tag 2 at stope"])
  board
}

test "a tunnel that closes catches whoever is in it or enters it, once" {
  var board = working_board()
  hear(edit board, 301s, ["fan booster stopped"])
  expect board.muster.missing.values()
    == [Caught { number: 0, tag: "2", tunnel: "stope", at: at(301s), cause: "fan booster stopped" }]

  hear(edit board, 302s, ["tag 2 at stope", "tag 3 at stope", "air stope co 99"])
  board.enter(:sighting("1", "stope"))
  expect board.muster.missing.keys() == ["2", "3", "1"] and board.muster.missing["2"].number == 0
  expect board.muster.missing["1"].cause == "co 99 at stope, fan booster stopped"
}

test "a silence among the waiting reports catches, even if the next line ends it or is an exit" {
  var board = working_board()
  words = each("fan main running", "tag 1 out portal", "tag 1 out window")
  board.apply(Report.parse(dated(6m, words)), at(1h)) catch _ {}
  expect board.muster.missing.has("2")
  expect board.muster.missing.has("1") == board.muster.accounted.is_empty()
}

test "a sighting accounts for someone only if it's later, and makes their last place a safe one" {
  (sent, place, is_accounted) = each(
    (311s, "portal", true),
    (311s, "north", true),
    (325s, "north", true),
    (310s, "north", false),
    (326s, "north", false),
    (311s, "east", false),
    (311s, "stope", false),
    (311s, "dump", false),
  )
  var board = working_board()
  hear(edit board, 310s, ["fan booster stopped"])
  board.enter(:failed("east", "Eva"))
  board.apply(Report.parse(dated(sent, "tag 2 at {place}")), at(320s))
  expect board.roll.below["2"].place == place and board.muster.missing.has("2") != is_accounted
  if is_accounted {
    expect board.muster.accounted[0].account == Account { at: at(sent), how: :seen_at(place) }
  }
}

test "a sighting that's older than the last one accounts for nobody, even at the same place" {
  var board = working_board()
  hear(edit board, 301s, ["fan booster stopped"])
  board.tick(at(320s))
  board.enter(:sighting("2", "adit"))
  board.apply(Report.parse(dated(310s, "tag 2 at {each("adit", "portal")}")), at(320s))
  expect board.muster.missing.has("2")
}

test "an exit accounts for someone only if it's accepted" {
  var board = working_board()
  hear(edit board, 310s, ["fan main stopped"])
  for line in [dated(299s, "tag 1 out portal"), dated(316s, "tag 1 out portal")] {
    expect board.apply(Report.parse(line), at(310s)) fails _
  }

  expect board.muster.accounted.is_empty()
  board.apply(Report.parse(dated(305s, "tag 1 out portal")), at(310s))
  board.enter(:exit("2", "Luis"))
  expect board.muster.missing.is_empty()
    and board.muster.accounted.map(row => row.account) == [
      Account { at: at(305s), how: :out_by("portal") },
      Account { at: at(310s), how: :seen_out("Luis") },
    ]
}

test "setting the clock back catches everyone in a tunnel" {
  var board = working_board()
  board.tick(at(-1h))
  expect board.muster.missing.keys() == ["1", "2"]
  hear(edit board, -59m, ["tag 1 at portal"])
  expect board.muster.missing.keys() == ["2"]
}

test "a map edit accounts for nobody, and catches those whose tunnel it closes" {
  var board = working_board(), mine = sample_mine()
  hear(edit board, 301s, ["fan booster stopped", "air north co 20"])
  _ = mine.tunnels.remove(2)
  mine.gases[0].max = 10.0
  resumed = Board.resume(mine, board.roll, board.air, board.muster)
  expect resumed.muster.missing.map((_, caught) => caught.cause)
    == ["fan booster stopped", "co 20 at north"]
}

type Tag = Int where 1 <= it <= 3
type Place = Int where 0 <= it < 5
type Skew = Int where -8 <= it <= 8
type Source = reader | torn_line | hand

type Step =
  | sighting(Tag, Place, Skew, Source)
  | exit(Tag, Skew, is_by_hand: Bool)
  | booster(is_running: Bool)
  | north_air(is_safe: Bool)
  | silence
  | reopening
  | word(Tag)
  | call_crew(Tag)
  | confirm_crew
  | closing
  | restart

// `is_called` marks the crew's rows that were missing when w was last pressed.
type ModelRow {
  tag: Text,
  tunnel: Text,
  at: Moment,
  is_missing: Bool = true,
  is_called: Bool = false,
}

// The muster by the ticket's words. It takes the list and the tunnels from the board.
type Model { rows: List<ModelRow> = [], call: CrewCall? = none }

fn state_at(board: Board, tag: Text) -> State? {
  place = try board.roll.below.get(tag)?.place
  board.air.workings.first_where(working => working.name == place)?.state
}

fn Model.caught_at(self, tag: Text) -> Moment? {
  @rows.first_where(row => row.tag == tag and row.is_missing)?.at
}

fn Model.look(edit self, board: Board) {
  for tag, presence in board.roll.below {
    if state_at(board, tag) is some(:closed) and @caught_at(tag) is none {
      @rows.push(ModelRow { tag, tunnel: presence.place, at: board.now() })
    }
  }
}

fn Model.account_for(edit self, tag: Text) {
  for edit row in @rows {
    if row.tag == tag { row.is_missing = false }
  }
}

fn Model.play(edit self, edit board: Board, step: Step) {
  now = board.now()
  match step {
    :sighting(number, index, skew, source) => {
      (tag, place) = ("{number}", ["portal", "adit", "north", "stope", "dump"][index])
      sent = now + 1s * skew
      is_latest = sent >= (board.roll.below.get(tag)?.seen else sent)
      if source is :hand {
        board.enter(:sighting(tag, place))
      } else {
        board.apply(Report.parse("{sent} tag {tag} at {place}"), now, source is :torn_line)
      }

      is_safe = place == "portal" or state_at(board, tag) is some(:open(_))
      is_later = @caught_at(tag) is some(caught) and sent > caught
      if source is :reader and skew <= 5 and is_latest and is_later and is_safe {
        @account_for(tag)
      }
    }
    :exit(tag, _, true) => {
      board.enter(:exit("{tag}", "Luis")) catch _ { return }
      @account_for("{tag}")
    }
    :exit(tag, skew, false) => {
      board.apply(Report.parse("{now + 1s * skew} tag {tag} out portal"), now) catch _ { return }
      @account_for("{tag}")
    }
    :booster(true) => board.apply(Report.parse("{now} fan booster running"), now)
    :booster(false) => board.apply(Report.parse("{now} fan booster stopped"), now)
    :north_air(true) => board.apply(Report.parse("{now} air north co 1"), now)
    :north_air(false) => board.apply(Report.parse("{now} air north co 99"), now)
    :silence => board.tick(now + 1m)
    :reopening => {
      for beat in 1..=11 {
        for words in ["fan main running", "fan booster running", "air north co 1"] {
          board.tick(now + 30s * beat)
          @look(board)
          board.apply(Report.parse("{board.now()} {words}"), board.now())
        }
      }

      for tunnel in ["adit", "north", "stope"] {
        board.enter(pass(board, tunnel)) catch _ {}
      }
    }
    :word(number) => {
      tag = "{number}"
      if @caught_at(tag) is none or state_at(board, tag) is some(:closed) {
        expect board.enter(:found_safe(tag, "Luis")) fails _
      } else {
        board.enter(:found_safe(tag, "Luis"))
        @account_for(tag)
      }
    }
    :call_crew(number) => {
      @call = CrewCall.begin(board, "{number}")

      // Inés has tag 3, and is alone in her crew.
      for edit row in @rows {
        row.is_called = row.is_missing and (row.tag == "3") == (number == 3)
      }
    }
    :confirm_crew => {
      entry = Entry.crew_safe(@call else return, "Luis")
      safe = @rows.filter(row => {
        row.is_called and row.is_missing and state_at(board, row.tag) is not some(:closed)
      })

      if safe.is_empty() { expect board.enter(entry) fails _ } else { board.enter(entry) }
      for row in safe { @account_for(row.tag) }
    }
    :closing => if @rows.any(row => row.is_missing) {
      expect board.enter(:close_muster("Eva")) fails _
    } else {
      board.enter(:close_muster("Eva"))
      @rows.clear()
    }
    :restart => {
      saved = json.decode<Muster>(json.encode(board.muster))
      board = Board.resume(sample_mine(), board.roll, board.air, saved)
    }
  }
}

test "the muster agrees with a model that looks at everyone after every step" (steps: List<Step>) {
  var board = working_board(), model = Model {}
  for step in steps {
    board.tick(board.now() + 1s)
    model.look(board)
    model.play(edit board, step)
    model.look(board)

    rows = roll_call.muster_rows(board).map(row => ModelRow {
      tag: row.caught.tag,
      tunnel: row.caught.tunnel,
      at: row.caught.at,
      is_missing: row.account is none,
    })

    // By name, Inés (3) comes before Juan (2), and he comes before Rosa (1).
    expect rows == model.rows
      .map(row => ModelRow { ..row, is_called: false })
      .sorted_by(row => (not row.is_missing, row.at, row.tag != "3", row.tag != "2"))
  }
}
