import ./air { State }
import ./bell { Bell }
import ./board { Board }
import ./board_file { SavedMuster }
import ./call { Call }
import ./entry { Entry }
import ./report { Report }
import ./roll_call
import ./samples { at, dated, hear, pass, sample_mine, ventilated_board, word_for }

// Five minutes into the shift, every tunnel is open, Rosa is in the north and Juan in the stope.
fn working_board() -> Board {
  var board = ventilated_board(5)
  for tunnel in ["adit", "north", "stope", "east"] { board.enter(pass(board, tunnel)) }
  hear(edit board, 5m, ["tag 1 at north", "tag 2 at stope"])
  board
}

test "a tunnel that closes catches whoever is in it or enters it, on one row" {
  var board = working_board()
  hear(edit board, 301s, ["fan booster stopped"])
  expect board.muster.missing.values() == [
    Caught {
      number: 0,
      tag: "2",
      tunnel: "stope",
      at: at(301s),
      causes: [Cause { source: :fan("booster"), words: "fan booster stopped" }],
      latest: Catch { number: 0, at: at(301s) },
    },
  ]

  hear(edit board, 302s, ["tag 2 at stope", "tag 3 at stope", "air stope co 99"])
  board.enter(:sighting("1", "stope"))
  expect board.muster.missing.keys() == ["2", "3", "1"] and board.muster.missing["2"].number == 0
  expect cause.listed(board.muster.missing["1"].causes) == "co 99 at stope, fan booster stopped"
}

test "a silence among the waiting reports catches, even if the next line ends it or is an exit" {
  var board = working_board()
  words = each("fan main running", "tag 1 out portal", "tag 1 out window")
  board.apply(Report.parse(dated(6m, words)), at(1h)) catch _ {}
  expect board.muster.missing.has("2")
  expect board.muster.missing.has("1") == board.muster.accounted.is_empty()
}

test "a sighting accounts for someone only if it's later, and makes their last place a safe one" {
  (sent, place, is_accounted) = each(
    (311s, "portal", true),
    (311s, "north", true),
    (325s, "north", true),
    (310s, "north", false),
    (326s, "north", false),
    (311s, "east", false),
    (311s, "stope", false),
    (311s, "dump", false),
  )
  var board = working_board()
  hear(edit board, 310s, ["fan booster stopped"])
  board.enter(:failed("east", "Eva"))
  board.apply(Report.parse(dated(sent, "tag 2 at {place}")), at(320s))
  expect board.roll.below["2"].place == place and board.muster.missing.has("2") != is_accounted
  if is_accounted {
    expect board.muster.accounted[0].account == Account { at: at(sent), how: :seen_at(place) }
  }
}

test "a sighting that's older than the last one accounts for nobody, even at the same place" {
  var board = working_board()
  hear(edit board, 301s, ["fan booster stopped"])
  board.tick(at(320s))
  board.enter(:sighting("2", "adit"))
  board.apply(Report.parse(dated(310s, "tag 2 at {each("adit", "portal")}")), at(320s))
  expect board.muster.missing.has("2")
}

test "an exit accounts for someone only if it's accepted" {
  var board = working_board()
  hear(edit board, 310s, ["fan main stopped"])
  for line in [dated(299s, "tag 1 out portal"), dated(316s, "tag 1 out portal")] {
    expect board.apply(Report.parse(line), at(310s)) fails _
  }

  expect board.muster.accounted.is_empty()
  board.apply(Report.parse(dated(305s, "tag 1 out portal")), at(310s))
  board.enter(:exit("2", "Luis"))
  expect board.muster.missing.is_empty()
    and board.muster.accounted.map(row => row.account) == [
      Account { at: at(305s), how: :out_by("portal") },
      Account { at: at(310s), how: :seen_out("Luis") },
    ]
}

test "setting the clock back catches everyone in a tunnel" {
  var board = working_board()
  board.tick(at(-1h))
  expect board.muster.missing.keys() == ["1", "2"]
  hear(edit board, -59m, ["tag 1 at portal"])
  expect board.muster.missing.keys() == ["2"]
}

test "a map edit accounts for nobody, and catches those whose tunnel it closes" {
  var board = working_board(), mine = sample_mine()
  hear(edit board, 301s, ["fan booster stopped", "air north co 20"])
  _ = mine.tunnels.remove(2)
  mine.gases[0].max = 10.0
  resumed = Board.resume(mine, board.roll, board.air, board.muster)
  expect resumed.muster.missing.map((_, caught) => cause.listed(caught.causes))
    == ["fan booster stopped", "co 20 at north"]
}

test "a map edit catches someone again if it brings back a cause that's on their row" {
  var board = working_board(), mine = sample_mine()
  hear(edit board, 301s, ["air stope co 99", "fan booster stopped"])
  hear(edit board, 302s, ["air stope co 20"])
  (limit, last_caught) = each((30.0, 301s), (10.0, 302s))
  mine.gases[0].max = limit
  resumed = Board.resume(mine, board.roll, board.air, board.muster)
  expect resumed.muster.missing["2"].latest.at == at(last_caught)
}

test "a catch after the clock is set back lets no sighting from before an earlier one count" {
  var board = working_board()
  hear(edit board, 310s, ["fan booster stopped"])
  board.tick(at(1m))
  expect cause.listed(board.muster.missing["2"].causes) == "fan booster stopped, fan main silent"
  hear(edit board, 305s, ["tag 2 at portal"])
  expect board.muster.missing.has("2")
}

type Tag = Int where 1 <= it <= 3
type Place = Int where 0 <= it < 6
type Skew = Int where -8 <= it <= 8
type Origin = reader | torn_line | hand

// What a fan or a sensor reports.
table Equipment | subject: Str   | good: Str | bad: Str  | worse: Str {
  main          | "fan main"     | "running" | "stopped" | "fault"
  booster       | "fan booster"  | "running" | "stopped" | "fault"
  east          | "fan east"     | "running" | "stopped" | "fault"
  north_co      | "air north co" | "1"       | "99"      | "400"
  stope_co      | "air stope co" | "1"       | "99"      | "400"
  stope_o2      | "air stope o2" | "21"      | "17"      | "ERR"
}

type Step =
  | sighting(Tag, Place, Skew, Origin)
  | exit(Tag, Skew, is_by_hand: Bool)
  | good_news(Equipment)
  | bad_news(Equipment, is_worse: Bool)
  | blip(Equipment)
  | silence
  | reopening
  | call(Tag)
  | confirm
  | call_crew(Tag)
  | confirm_crew
  | closing
  | restart

// A cause's name leaves out the reading or the fan's status, and its words have them.
type ModelCause { name: Text, words: Text }

// `is_called` and `is_crew_called` mark the rows that s and w were last pressed for, unless they've
// been caught since.
type ModelRow {
  tag: Text,
  tunnel: Text,
  at: Moment,
  last_caught: Moment,
  causes: List<ModelCause> = [],
  causes_before: List<Text> = [],
  is_missing: Bool = true,
  is_called: Bool = false,
  is_crew_called: Bool = false,
}

// The muster as README.md describes it. The list, the tunnels and the readings are the board's.
// `catches` has a tag for each catch in this step.
type Model {
  rows: List<ModelRow> = [],
  word: (Text, Entry)? = none,
  call: Call? = none,
  catches: List<Text> = [],
}

fn state_at(board: Board, tag: Text) -> State? {
  place = try board.roll.below.get(tag)?.place
  board.air.workings.first_where(working => working.name == place)?.state
}

fn causes_at(board: Board, place: Text) -> List<ModelCause> {
  working = board.air.workings.first_where(listed => listed.name == place) else return []
  var found = List<ModelCause>()
  for sensor, reading in board.air.readings.gases {
    if reading.is_safe or not working.upstream.tunnels.has(sensor.tunnel) { continue }
    words = "{sensor.gas} {reading.value} at {sensor.tunnel}"
    found.push(ModelCause { name: "{sensor.gas} {sensor.tunnel}", words })
  }

  for fan in working.upstream.fans {
    status = board.air.readings.fan_status(fan, board.now())
    if status is :running { continue }
    found.push(ModelCause { name: fan, words: "fan {fan} {status.name}" })
  }

  found
}

fn Model.last_caught(self, tag: Text) -> Moment? {
  @rows.first_where(row => row.tag == tag and row.is_missing)?.last_caught
}

fn Model.look(edit self, board: Board) {
  now = board.now()
  for tag, presence in board.roll.below {
    if state_at(board, tag) is some(:closed) and @last_caught(tag) is none {
      @rows.push(ModelRow { tag, tunnel: presence.place, at: now, last_caught: now })
    }

    edit row = @rows.first_where(listed => listed.tag == tag and listed.is_missing) else continue
    causes = causes_at(board, presence.place)
    if causes.any(cause => not row.causes_before.has(cause.name)) {
      (row.last_caught, row.is_called, row.is_crew_called) = (now, false, false)
      @catches.push(tag)
    }

    row.causes_before = causes.map(cause => cause.name)
    for cause in causes {
      if row.causes.all(listed => listed.name != cause.name) { row.causes.push(cause) }
    }
  }
}

fn Model.account_for(edit self, tag: Text) {
  for edit row in @rows {
    if row.tag == tag { row.is_missing = false }
  }
}

fn Model.tick(edit self, edit board: Board, elapsed: Duration) {
  board.tick(board.now() + elapsed)
  @look(board)
}

fn Model.hear(edit self, edit board: Board, equipment: Equipment, word: Str) {
  board.apply(Report.parse("{board.now()} {equipment.subject} {word}"), board.now())
  @look(board)
}

fn Model.play(edit self, edit board: Board, step: Step) {
  now = board.now()
  match step {
    :sighting(number, index, skew, origin) => {
      (tag, place) = ("{number}", ["portal", "adit", "north", "stope", "east", "dump"][index])
      sent = now + 1s * skew
      is_latest = sent >= (board.roll.below.get(tag)?.seen else sent)
      if origin is :hand {
        board.enter(:sighting(tag, place))
      } else {
        board.apply(Report.parse("{sent} tag {tag} at {place}"), now, origin is :torn_line)
      }

      is_safe = place == "portal" or state_at(board, tag) is some(:open(_))
      is_later = @last_caught(tag) is some(caught) and sent > caught
      if origin is :reader and skew <= 5 and is_latest and is_later and is_safe {
        @account_for(tag)
      }
    }
    :exit(tag, _, true) => {
      board.enter(:exit("{tag}", "Luis")) catch _ { return }
      @account_for("{tag}")
    }
    :exit(tag, skew, false) => {
      board.apply(Report.parse("{now + 1s * skew} tag {tag} out portal"), now) catch _ { return }
      @account_for("{tag}")
    }
    :good_news(equipment) => @hear(edit board, equipment, equipment.good)
    :bad_news(equipment, false) => @hear(edit board, equipment, equipment.bad)
    :bad_news(equipment, true) => @hear(edit board, equipment, equipment.worse)
    :blip(equipment) => {
      @hear(edit board, equipment, equipment.bad)
      @tick(edit board, 1s)
      @hear(edit board, equipment, equipment.good)
    }
    :silence => @tick(edit board, 1m)
    :reopening => {
      for _ in 0..11 {
        @tick(edit board, 30s)
        for equipment in Equipment.all { @hear(edit board, equipment, equipment.good) }
      }

      for tunnel in ["adit", "north", "stope"] {
        board.enter(pass(board, tunnel)) catch _ {}
      }
    }
    :call(number) => {
      tag = "{number}"
      @word = (tag, word_for(board, tag))
      for edit row in @rows { row.is_called = row.tag == tag }
    }
    :confirm => {
      (tag, entry) = copy @word else return
      is_awaited = @rows.any(row => row.is_called and row.is_missing)
      if is_awaited and state_at(board, tag) is not some(:closed) {
        board.enter(entry)
        @account_for(tag)
      } else {
        expect board.enter(entry) fails _
      }
    }
    :call_crew(number) => {
      @call = Call.begin(board, "{number}")

      // Inés has tag 3, and is alone in her crew.
      for edit row in @rows { row.is_crew_called = (row.tag == "3") == (number == 3) }
    }
    :confirm_crew => {
      entry = Entry.crew_safe(@call else return, "Luis")
      safe = @rows.filter(row => {
        row.is_crew_called and row.is_missing and state_at(board, row.tag) is not some(:closed)
      })

      if safe.is_empty() { expect board.enter(entry) fails _ } else { board.enter(entry) }
      for row in safe { @account_for(row.tag) }
    }
    :closing => if @rows.any(row => row.is_missing) {
      expect board.enter(:close_muster("Eva")) fails _
    } else {
      board.enter(:close_muster("Eva"))
      @rows.clear()
    }
    :restart => {
      saved = json.decode<SavedMuster>(json.encode(SavedMuster.new(board.muster, is_new: false)))
      board = Board.resume(sample_mine(), board.roll, board.air, saved.restored())
    }
  }
}

fn Model.check_rows(self, board: Board) {
  // By name, Inés (3) comes before Juan (2), and he comes before Rosa (1).
  expected = @rows.sorted_by(row => (not row.is_missing, row.at, row.tag != "3", row.tag != "2"))
  rows = roll_call.muster_rows(board)
  expect rows.map(row => (row.caught.tag, row.caught.tunnel, row.caught.at, row.account is none))
    == expected.map(row => (row.tag, row.tunnel, row.at, row.is_missing))
  expect rows.map(row => cause.listed(row.caught.causes))
    == expected.map(row => row.causes.map(cause => cause.words).join(", "))
}

// Each catch has a line for the logbook, and rings a bell that was hushed. Nothing else does, apart
// from someone who's overdue.
fn Model.check_alarms(edit self, edit board: Board, edit bell: Bell) {
  catches = replace(edit @catches, [])
  lines = board.take_news().map(item => item.happening.words(board.mine))
  expect lines.count(line => line.contains(" is missing, caught ")) == catches.size

  bell.watch(board)
  if roll_call.people(board).all(person => not person.is_overdue) {
    expect bell.is_ringing() == catches.any(tag => board.muster.missing.has(tag))
  }

  bell.hush(bell.ringing_now())
}

test "the muster agrees with a model that looks at everyone after every step" (steps: List<Step>) {
  var board = working_board(), model = Model {}, bell = Bell.new()

  // Generated steps would seldom fit a whole break inside a call, so half the runs begin in one.
  opening = each(List<Step>(), [:blip(:main), :call(2), :call_crew(2)])
  for step in opening + steps {
    model.tick(edit board, 1s)
    model.check_alarms(edit board, edit bell)
    model.play(edit board, step)
    model.look(board)
    model.check_rows(board)
    model.check_alarms(edit board, edit bell)
  }
}
