// A Session runs the view with no terminal.
import extra/tui { Color, Frame }
import ./mine { Gas, Miner, Tunnel }
import ./samples { at, bolivia, hear, pass, sample_mine, ventilated_board }

const up = "\x1b[A"
const down = "\x1b[B"

type Attendant {
  board: Board,
  bell: Bell = Bell.new(),
  requests: List<Request> = [],
  problems: List<Text> = [],
  warnings: Warnings? = none,
  desk: Desk = Desk { local: Zone.new_utc() },
  session: ui.Session = ui.Session.new((80, 24)),
}

fn Attendant.press(edit self, keys: Str) -> Frame {
  @bell.watch(@board)
  @session.send_keys(keys)
  @session.render((edit provider) => with ui.View = edit provider {
    if show(edit @desk, @board, @bell, @problems, @warnings) is some(request) {
      @requests.push(request)
    }
  })
}

// Two minutes into the shift, with Rosa and Juan in the north tunnel and Inés in the east.
fn on_duty() -> Attendant {
  var board = ventilated_board(2)
  hear(edit board, 2m, ["tag 1 at north", "tag 2 at north", "tag 3 at east"])
  Attendant { board }
}

// Rosa and Juan are missing, and Inés was caught before them and has come out.
fn at_a_muster() -> Attendant {
  var attendant = on_duty()
  hear(edit attendant.board, 2m, ["air east co 99", "tag 3 out portal"])
  hear(edit attendant.board, 3m, ["fan main running"])
  attendant
}

// Whether some line has these words, however they're spaced.
fn has_line(frame: Frame, words: Str) -> Bool {
  frame.text().lines().any(line => line.words().list().join(" ").contains(words))
}

// The color of the first place where the screen has this text.
fn color_of(frame: Frame, text: Str) -> Color {
  runs = frame.runs().flat_map(line => line)
  run = runs.first_where(shown => shown.text.contains(text)) else panic("{text} isn't shown")
  run.style.color
}

test "the screen shows the fans, the tunnels and the people" {
  var attendant = on_duty()
  attendant.session.resize(each((80, 24), (160, 12)))
  hear(edit attendant.board, 2m, ["fan booster stopped"])
  frame = attendant.press("")
  expect has_line(frame, "Test mine 3 below Fri 08 Jan 06:02:00")
  expect has_line(frame, "IN A SHUT TUNNEL: north (2), east (1)")
  expect has_line(frame, "Fans: booster stopped main running east running")
  expect has_line(frame, "adit INSPECT 0 ventilated, shut until inspected")
  expect has_line(frame, "north CLEARING 2 1:00 to go")
  expect has_line(frame, "stope CLOSED 0 fan booster stopped")
  expect has_line(frame, "east Inés 3 Puma 06:02 10:02")
  expect not has_line(frame, "OVERDUE")
}

test "a row has the last sighting and the end of the shift, in local time" {
  var attendant = on_duty()
  attendant.desk.local = bolivia()
  hear(edit attendant.board, 30m, ["tag 3 at adit"])
  expect has_line(attendant.press(""), "adit Inés 3 Puma 02:30 06:02")
}

test "overdue crews are named at the top" {
  var attendant = on_duty()
  attendant.board.tick(at(9h))
  frame = attendant.press("")
  expect has_line(frame, "OVERDUE: Condor (2), Puma (1)")
  expect has_line(frame, "east Inés 3 Puma 06:02 10:02 OVERDUE")
}

test "a tag that's in no crew raises the overdue alarm too" {
  var attendant = Attendant { board: ventilated_board(0) }
  hear(edit attendant.board, 0s, ["tag 99 at dump"])
  attendant.board.tick(at(9h))
  expect has_line(attendant.press(""), "OVERDUE: Unknown tag 99 (1)")
}

test "the alarm names every occupied tunnel but an open one" {
  var attendant = on_duty()
  attendant.board.enter(pass(attendant.board, "east"))
  hear(edit attendant.board, 2m, ["tag 2 at adit", "tag 99 at stope", "fan booster stopped"])
  frame = attendant.press("")
  expect frame.text().lines()[1].trim() == "MISSING (1): Unknown tag 99"
  expect frame.text().lines()[2].trim() == "IN A SHUT TUNNEL: adit (1), north (1), stope (1)"
  expect has_line(frame, "Tunnels: 1 of 4 open")
  expect ["CLOSED", "CLEARING", "INSPECT"].map(stage => color_of(frame, stage))
    == [:red, :yellow, :cyan]
}

test "the alarms name every tunnel and crew when the main fan stops on a full mine" {
  var mine = sample_mine()
  mine.tunnels =
    List.filled_by(8, index => Tunnel { ..mine.tunnels[0], name: "north_drive_{index}" })
  var attendant = Attendant { board: Board.new(mine, at(0s)) }
  for index in 0..8 {
    hear(edit attendant.board, 0s, ["tag 9{index} at north_drive_{index}"])
  }

  attendant.board.tick(at(9h))
  top = attendant.press("").text().cut_text("Fans:").0.words().list().join(" ")
  for index in 0..8 {
    expect top.contains("north_drive_{index} (1)") and top.contains("Unknown tag 9{index} (1)")
  }
}

test "a silent fan looks as bad as a stopped one" {
  var attendant = on_duty()
  hear(edit attendant.board, 3m, ["fan main running", "fan east stopped"])
  frame = attendant.press("")
  expect ["booster silent", "east stopped", "main running"].map(fan => color_of(frame, fan))
    == [:red, :red, :green]
}

test "neither a large mine nor a long warning pushes the people off the screen" {
  var mine = sample_mine()
  mine.tunnels = List.filled_by(40, index => Tunnel { ..mine.tunnels[0], name: "t{index}" })
  var attendant = Attendant {
    board: Board.new(mine, at(0s)),
    warnings: Warnings { count: 1, latest: "noise ".repeat(500) },
  }

  hear(edit attendant.board, 0s, ["tag 1 at t39"])
  expect has_line(attendant.press(""), "t39 Rosa 1 Condor")
}

test "a refusal stays on the screen, and a confirmation goes" {
  (notice, stays) = each((Notice.refused("the answer"), true), (Notice.done("the answer"), false))
  var attendant = on_duty()
  attendant.desk.notice = notice
  expect has_line(attendant.press(""), "the answer")
  attendant.session.advance(1m)
  expect has_line(attendant.press(""), "the answer") == stays
}

test "the selection follows a person who moves" {
  var attendant = on_duty()
  expect ui.highlighted_text(attendant.press("\t{down}")).contains("Rosa")
  hear(edit attendant.board, 2m, ["tag 1 at portal"])
  expect ui.highlighted_text(attendant.press("")).contains("Rosa")
}

test "a screen of any size can be drawn" (columns: u8, rows: u8) {
  var attendant = at_a_muster()
  attendant.session.resize((Int(columns), Int(rows)))
  _ = attendant.press("")
  _ = attendant.press("m")
  _ = attendant.press("i")
  _ = attendant.press("Eva\r")
}

test "each key asks for a name or a tag, and makes one entry" {
  var attendant = on_duty()
  _ = attendant.press("i Quique \r!{down}fEva\rt7\r\t{down}xLuis\r!")
  expect attendant.requests == [
    :enter(pass(attendant.board, "adit", "Quique")),
    :enter(:failed("north", "Eva")),
    :enter(:sighting("7", "north")),
    :enter(:exit("1", "Luis")),
  ]
  expect not attendant.session.has_quit()
}

test "nothing is entered without a name, or after Esc" {
  var attendant = on_duty()
  _ = attendant.press(each("i", "f", "t", "x", "s", "w", "c") + each("\r", "  \r", "Eva\x1b"))
  _ = attendant.press("\r!")
  expect attendant.requests.is_empty()
}

test "the form says why a tunnel isn't ready, and whose tag is typed" {
  (keys, hint) = each(
    ("{down}i", "north needs another 1:00 of ventilation"),
    ("{down}iEva\r", "north needs another 1:00 of ventilation"),
    ("t2", "Juan (tag 2)"),
    ("t2 3\r", "A tag is one word."),
  )
  var attendant = on_duty()
  expect has_line(attendant.press(keys), hint)
}

test "an exit never passes to the next person when the list changes under the form" {
  var attendant = on_duty()
  expect has_line(attendant.press("x"), "Who saw Juan (tag 2) come out?")
  hear(edit attendant.board, 2m, ["tag 2 out portal"])
  _ = attendant.press("Luis\r!")
  expect attendant.requests == [:enter(:exit("2", "Luis"))]
}

test "a witness's name isn't taken for commands when the last person has just come out" {
  var attendant = on_duty()
  _ = attendant.press("")
  hear(edit attendant.board, 2m, ["tag 1 out portal", "tag 2 out portal", "tag 3 out portal"])
  _ = attendant.press("xLuis\r!")
  expect attendant.requests == []
}

test "an exit never passes to the next person when the selected one has just come out" {
  var attendant = on_duty()
  expect ui.highlighted_text(attendant.press("\t{down}")).contains("Rosa")
  hear(edit attendant.board, 2m, ["tag 1 out portal"])
  _ = attendant.press("xLuis\r!")
  expect attendant.requests == []
}

type Tag = Int where 1 <= it <= 3
type Happening = seen(Tag, is_deep: Bool) | came_out(Tag) | all_came_out | arrow(is_down: Bool)
type Happenings = List<Happening> where it.size <= 8
type CommandLetter = i | f | t | x | r | a | q | m | s | w | c | h | y | n

test "a key and a name make only the entry that was meant, whoever has come and gone" (
  happenings: Happenings,
  letters: [CommandLetter; 3],
) {
  var attendant = on_duty(), chosen = "2"
  _ = attendant.press("\t")
  for happening in happenings {
    match happening {
      :seen(tag, is_deep) =>
        hear(edit attendant.board, 2m, ["tag {tag} at {if is_deep { "stope" } else { "adit" }}"])
      :came_out(tag) =>
        hear(edit attendant.board, 2m, ["tag {tag} at adit", "tag {tag} out portal"])
      :all_came_out => for tag in attendant.board.roll.below.keys() {
        hear(edit attendant.board, 2m, ["tag {tag} out portal"])
      }
      :arrow(is_down) => {
        row = ui.highlighted_text(attendant.press(if is_down { down } else { up }))
        for index, name in ["Rosa", "Juan", "Inés"] {
          if row.contains(name) { chosen = "{index + 1}" }
        }
      }
    }

    _ = attendant.press("")
  }

  name = letters.map(letter => letter.name).join("")
  var meant: List<Request> = [
    :enter(pass(attendant.board, "adit", name)),
    :enter(:failed("adit", name)),
    :enter(:sighting(name, "adit")),
  ]
  if attendant.board.roll.below.has(chosen) { meant.push(:enter(:exit(chosen, name))) }
  _ = attendant.press("i{name}\r!f{name}\rt{name}\rx{name}\r!")
  expect attendant.requests == meant and not attendant.session.has_quit()
}

test "a stray q doesn't end the watch while people are below" {
  var attendant = on_duty()
  expect has_line(attendant.press("q"), "Quit with 3 still below?")
  _ = attendant.press("ny\r\x1b")
  _ = attendant.press("!")
  expect not attendant.session.has_quit()
  _ = attendant.press("q!")
  expect attendant.session.has_quit()
}

type TypedKey = command(CommandLetter, is_capital: Bool) | letter(u8) | space | enter

fn TypedKey.sent(self) -> Text {
  letters = "abcdefghijklmnopqrstuvwxyzABCDEFGHIJKLMNOPQRSTUVWXYZáéíñÁÍÑ".char_list()
  match self {
    :command(letter, true) => letter.name.upper_ascii()
    :command(letter, false) => letter.name
    :letter(number) => "{letters[Int(number) % letters.size]}"
    :space => " "
    :enter => "\r"
  }
}

test "letters, spaces and Enter never open, remove, account, close, hush, clear or quit" (
  typing: [TypedKey; 10],
) {
  var attendant = at_a_muster()
  attendant.warnings = Warnings { count: 1, latest: "noise" }
  _ = attendant.press(each(CommandLetter.all).name + typing.map(key => key.sent()).join("") + "\r")
  for request in attendant.requests {
    expect request is :save_roll_call | :enter(:failed(_, _) | :sighting(_, _))
  }

  expect not attendant.session.has_quit()
}

test "a box ignores every key but ! and Esc, and Esc records nothing" {
  var attendant = at_a_muster()
  attendant.warnings = Warnings { count: 1, latest: "noise" }
  asking =
    attendant.press(each("iEva\r", "xEva\r", "sEva\r", "wEva\r", "cEva\r", "h", "a", "q")).text()
  expect asking.contains("! to confirm, Esc to cancel")
  for key in ["y", "n", "\r", " ", "1", "r", "f", "a", "q", "\t", down] {
    expect attendant.press(key).text() == asking
  }

  expect not has_line(attendant.press("\x1b"), "to confirm")
  _ = attendant.press("!")
  expect attendant.requests == [] and not attendant.session.has_quit()
}

test "an exit never passes to the next person when the list changes under the box" {
  var attendant = on_duty()
  _ = attendant.press("xLuis\r")
  hear(edit attendant.board, 2m, ["tag 2 out portal"])
  expect has_line(attendant.press(""), "2 below")
  _ = attendant.press("!")
  expect attendant.requests == [:enter(:exit("2", "Luis"))]
}

test "every letter does the same in either case" {
  letter = "{Char(u8(each(97..=122)))}"
  var outcomes = List<(List<Request>, Bool, Text)>()
  for key in [letter, letter.upper_ascii()] {
    var attendant = at_a_muster()
    attendant.warnings = Warnings { count: 1, latest: "noise" }
    shown = attendant.press(key).text()
    _ = attendant.press("7\r!")
    outcomes.push((attendant.requests, attendant.session.has_quit(), shown))
  }

  expect outcomes[0] == outcomes[1]
}

test "a form carries on after Ctrl-C and Esc, and a box is canceled" {
  var attendant = on_duty()
  expect has_line(attendant.press("fE\x03"), "Quit with 3 still below?")
  _ = attendant.press("xyz\r\x1b")
  expect has_line(attendant.press("va\rxLuis\r\x03"), "Quit with 3 still below?")
  _ = attendant.press("\x1b")
  _ = attendant.press("!")
  expect attendant.requests == [:enter(:failed("adit", "Eva"))] and not attendant.session.has_quit()
}

test "m swaps the underground list for the muster, and back" {
  var attendant = at_a_muster()
  attendant.session.resize(each((80, 24), (160, 12)))
  attendant.desk.local = bolivia()
  below = attendant.press("").text()
  frame = attendant.press("m")
  expect has_line(frame, "Muster: 2 missing") and not has_line(frame, "Underground")
  expect has_line(frame, "Juan 02:03 north fan main silent MISSING at north")
  expect has_line(frame, "Inés 02:02 east co 99 at east 02:02 out by portal")
  expect attendant.press("m").text() == below
}

test "x is for the muster's selected row, wherever that moves, unless they've come out" {
  var attendant = at_a_muster()
  expect ui.highlighted_text(attendant.press("\tm{down}")).contains("Rosa")
  hear(edit attendant.board, 181s, ["tag 1 at portal"])
  _ = attendant.press("xLuis\r!{up}xLuis\r!\x1b")
  _ = attendant.press("mmxEva\r!")
  expect attendant.requests == [:enter(:exit("1", "Luis")), :enter(:exit("2", "Eva"))]
}

test "at 80 by 24 every key is shown, however many alarms there are" {
  var attendant = at_a_muster()
  attendant.warnings = Warnings { count: 1, latest: "noise ".repeat(500) }
  attendant.desk.notice = :refused("Juan, ".repeat(500))
  for tag in 10..99 { hear(edit attendant.board, 3m, ["tag {tag} at stope"]) }
  attendant.board.tick(at(9h))
  (keys, other_list) = each(("", "muster"), ("m", "underground"))
  frame = attendant.press(keys)
  expect has_line(frame, "Tab list i inspected f failed t tag in x out r roll call a seen q quit")
  expect has_line(
    frame,
    "Arrows select m {other_list} s found safe w crew safe c close muster h hush",
  )
  expect has_line(attendant.press("h"), "! to confirm, Esc to cancel")
}

test "s is for the selected person in either list, even if the list changes under its form" {
  var attendant = at_a_muster()
  hear(edit attendant.board, 3m, ["air north co 99"])
  catches = attendant.board.muster.catches
  asking = attendant.press("\t{each("", "m")}{down}s")
  expect has_line(asking, "Who has spoken to Rosa (tag 1) and found them safe?")
  expect has_line(asking, "Rosa (tag 1) was last seen at north, which is CLOSED")

  hear(edit attendant.board, 181s, ["tag 1 out portal"])
  _ = attendant.press("Luis\r!cEva\r!")
  expect attendant.requests
    == [:enter(:found_safe(Call { tag: "1", catches }, "Luis")), :enter(:close_muster("Eva"))]
}

test "s and w are for nobody on an empty muster, or when the selected person has just come out" {
  var attendant = on_duty()
  _ = attendant.press("")
  if each(true, false) {
    _ = attendant.press("m")
  } else {
    hear(edit attendant.board, 2m, ["tag 2 out portal"])
  }

  _ = attendant.press("{each("s", "w")}Luis\r!")
  expect attendant.requests == []
}

test "w is for the selected person's crew in either list, and its box says who is left out" {
  var attendant = at_a_muster()
  hear(edit attendant.board, 3m, ["air north co 99"])
  attendant.board.enter(:sighting("1", "portal"))
  asking = attendant.press("{each("", "m")}w")
  expect has_line(asking, "Who has spoken to the crew Condor and found them safe?")

  box = attendant.press("Luis\r")
  expect has_line(box, "Account for 1 of the crew Condor") and has_line(box, "│ Rosa │")
  expect has_line(box, "1 will stay MISSING, as their last place is CLOSED")

  hear(edit attendant.board, 181s, ["air north co 1"])
  later = attendant.press("")
  expect has_line(later, "Account for 2 of the crew Condor") and not has_line(later, "will stay")
}

test "a crew with more names than fit leaves the count, the speaker and the keys in its box" {
  var mine = sample_mine()
  mine.crews[0].members =
    List.filled_by(150, index => Miner { tag: "m{index}", name: "Miner {index}" })
  var attendant = Attendant { board: Board.new(mine, at(0s)) }
  attendant.board.start_running()
  for index in 0..150 { hear(edit attendant.board, 0s, ["tag m{index} at adit"]) }
  hear(edit attendant.board, 1s, ["fan main running"])

  box = attendant.press("wLuis\r")
  for words in ["150 of the crew Condor", "Luis", "Miner 0, Miner 1,", "! to confirm"] {
    expect has_line(box, words)
  }
}

type Amount = none_at_all | one | two | some_more | very_many

table count_of(amount: Amount) -> Size {
  :none_at_all => 0
  :one         => 1
  :two         => 2
  :some_more   => 12
  :very_many   => 60
}

// Each list and each message may be missing, short or far too long.
type Emergency {
  more_tunnels: Amount,
  people: Amount,
  name_words: Amount,
  gases: Amount,
  is_overdue: Bool,
  problems: [Amount; 2],
  warning: Amount,
  notice: Amount,
  is_refusal: Bool,
}

fn message(title: Str, amount: Amount) -> Text? {
  if amount is :none_at_all { none } else { "{title}:{" and so on".repeat(count_of(amount))} ends" }
}

// Tunnels are named T00 and so on, and people P00. Everyone is in a tunnel, whose fan is running.
fn Emergency.board_before(self) -> Board {
  var mine = sample_mine()
  tunnels = count_of(@more_tunnels) + 1
  mine.tunnels =
    List.filled_by(tunnels, index => Tunnel { ..mine.tunnels[0], name: "T{index.zero_pad(2)}" })
  mine.gases = List.filled_by(count_of(@gases), index => Gas { name: "gas{index}", max: 1.0 })
  mine.crews[0].members = List.filled_by(count_of(@people), index => Miner {
    tag: "m{index}",
    name: "P{index.zero_pad(2)}{" de la".repeat(count_of(@name_words))}",
  })

  var board = Board.new(mine, at(0s))
  hear(edit board, 0s, ["fan main running"])
  board.start_running()
  for index in 0..count_of(@people) {
    hear(edit board, 0s, ["tag m{index} at T{(index % tunnels).zero_pad(2)}"])
  }

  board
}

// Returns the first words of each message that should now be on the screen.
fn Emergency.strike(self, edit attendant: Attendant) -> List<Text> {
  for gas in attendant.board.mine.gases.map(gas => gas.name) {
    hear(edit attendant.board, 1s, ["air T00 {gas} 99"])
  }

  attendant.board.tick(at(if @is_overdue { 9h } else { 1m }))
  attendant.problems = [
    message("NO REPORTS", @problems[0]),
    message("NOT SAVED", @problems[1]),
  ].filter_map(line => line)
  attendant.warnings = message("Noise", @warning).map(latest => Warnings { count: 1, latest })
  attendant.desk.notice = message("Answer", @notice)
    .map(text => if @is_refusal { Notice.refused(text) } else { Notice.done(text) })

  var titles = attendant.problems.map(line => "{line.cut(':').0}:")
  if @people is not :none_at_all { titles.extend(["MISSING (", "IN A SHUT TUNNEL:"]) }
  if @people is not :none_at_all and @is_overdue { titles.push("OVERDUE:") }
  if @warning is not :none_at_all { titles.push("Warning 1:") }
  if @notice is not :none_at_all { titles.push("Answer:") }
  titles
}

fn Attendant.check_lists(self, frame: Frame) {
  lines = frame.text().lines().filter(line => line.starts_with("│"))
  inside = lines.join(" ").words().list().join(" ")
  second_heading = if @desk.shows_muster {
    "Name Caught Cause Status"
  } else {
    "Last place Name Tag"
  }

  expect inside.contains("Tunnel State In Detail") and inside.contains(second_heading)

  tunnels = @board.air.workings.map(working => "│{working.name} CLOSED")
  expect tunnels.count(row => inside.contains(row)) >= min(tunnels.size, 2)
  expect inside.contains(tunnels[@desk.tunnel])

  mustered = roll_call.muster_rows(@board).map(row => row.caught.tag)
  tags = if @desk.shows_muster { mustered } else { @board.roll.below.keys() }
  shown = tags.filter(tag => inside.contains(roll_call.holder_of(@board.mine, tag).name[..3]))
  expect shown.size >= min(tags.size, 2)
  if @desk.selected_tag(@board) is some(tag) { expect shown.has(tag) }
}

type Move = next_list | swap | row_up | row_down | last_row | page_up | selected_leaves
type Moves = List<Move> where it.size <= 6
type Columns = Int where 80 <= it <= 170
type Rows = Int where 24 <= it <= 30

fn Attendant.make(edit self, move: Move) -> Frame {
  if move is :selected_leaves
      and @board.roll.below.size > 1
      and @desk.selected_tag(@board) is some(tag) {
    @board.enter(:exit(tag, "Luis")) catch _ {}
  }

  @press(match move {
    :next_list => "\t"
    :swap => "m"
    :row_up => up
    :row_down => down
    :last_row => "\x1b[F"
    :page_up => "\x1b[5~"
    :selected_leaves => ""
  })
}

test "from 80 by 24, whatever has happened, the messages, the keys and the lists all show" (
  emergency: Emergency,
  size: (Columns, Rows),
  before: Moves,
  after: Moves,
) {
  var attendant = Attendant { board: emergency.board_before() }
  attendant.session.resize(size)
  for move in before {
    if move is not :selected_leaves { _ = attendant.make(move) }
  }

  titles = emergency.strike(edit attendant)
  frame = attendant.press("")
  attendant.check_lists(frame)

  // Each message runs up to the next thing on the screen, and is whole or ends in an ellipsis.
  lines = frame.text().lines()
  whole_alarms = alarms(attendant.board, roll_call.people(attendant.board))
  starts = titles + ["Fans:", "Tab list", "Arrows select"]
  for title in titles {
    first = lines.find_where(line => line.starts_with(title)) else panic("{title} isn't shown")
    rows = lines[first + 1..].find_where(line => starts.any(start => line.starts_with(start)))
    last = lines[first + (rows else panic("nothing follows {title}"))].trim()
    whole = whole_alarms.first_where(line => line.starts_with(title)) else "ends"
    expect last.ends_with("…") or last.words().last() == whole.words().last()
  }

  expect has_line(frame, "q quit") and has_line(frame, "c close muster")
  for move in after {
    moved = attendant.make(move)
    attendant.check_lists(moved)
  }
}
