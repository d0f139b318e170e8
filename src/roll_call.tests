import ./report { Report }
import ./samples { at, bolivia, hear, ventilated_board }

test "the page lists people in the map's order of places, and then the muster and the tunnels" {
  var board = ventilated_board(0)
  hear(edit board, 0s, ["tag 3 at east", "tag 99 at dump", "tag 1 at portal", "tag 2 at north"])
  hear(edit board, 5h, [
    "tag 1 at north", "fan main running", "fan east stopped", "air north co 80",
  ])
  expect page(board, Zone.new_utc()) == """
    Roll call for Test mine, 2027-01-08 11:00:00 UTC
    4 below, 1 overdue

    Last place  Name            Tag  Crew    Seen          Due out
    north       Juan            2    Condor  08 Jan 06:00  08 Jan 14:00  MISSING
    north       Rosa            1    Condor  08 Jan 11:00  08 Jan 14:00  MISSING
    east        Inés            3    Puma    08 Jan 06:00  08 Jan 10:00  OVERDUE  MISSING
    dump        Unknown tag 99  99   -       08 Jan 06:00  08 Jan 14:00

    Muster: 3 missing
    Name  Tag  Caught at  When          Cause                            Status
    Inés  3    east       08 Jan 11:00  fan east silent                  MISSING, last place east
    Juan  2    north      08 Jan 11:00  fan main silent, co 80 at north  MISSING, last place north
    Rosa  1    north      08 Jan 11:00  fan main silent, co 80 at north  MISSING, last place north

    Tunnel  State     Detail
    adit    CLEARING  2:00 to go
    north   CLOSED    co 80 at north
    stope   CLOSED    co 80 at north, fan booster silent
    east    CLOSED    fan east stopped

    """
}

test "the page is in local time" {
  var board = ventilated_board(0)
  hear(edit board, 0s, ["tag 3 at east"])
  text = page(board, bolivia())
  expect text.contains("2027-01-08 02:00:00") and text.contains("08 Jan 02:00  08 Jan 06:00")
}

test "the muster has the missing first, and then goes by time caught and by name" {
  var board = ventilated_board(0)
  hear(edit board, 0s, ["tag 1 at east", "fan east stopped"])
  hear(edit board, 1s, ["tag 2 at east", "tag 3 at east", "tag 99 at east"])
  hear(edit board, 2s, ["tag 2 out portal", "tag 3 at portal", "tag 1 at portal", "tag 1 at east"])
  expect muster_rows(board).map(row => (row.name, row.account is none))
    == [("Unknown tag 99", true), ("Rosa", true), ("Rosa", false), ("Inés", false), ("Juan", false)]
  expect page(board, bolivia())
    .contains("08 Jan 02:00  fan east stopped  out by portal, 08 Jan 02:00")
}

test "each crew is overdue after its own shift, and stays on the list" {
  (elapsed, overdue) = each((4h, ""), (4h + 1s, "3"), (8h + 1s, "3 1 99"), (24h * 900, "3 1 99"))
  var board = ventilated_board(0)
  hear(edit board, 0s, ["tag 1 at adit", "tag 3 at adit", "tag 99 at adit"])
  board.tick(at(elapsed))
  expect people(board).filter(person => person.is_overdue).map(person => person.tag).join(" ")
    == overdue
}

test "the page has one row for each of a thousand people" {
  var board = ventilated_board(0)
  tags = List.filled_by(1000, index => index.zero_pad(3))
  for tag in reverse tags { hear(edit board, 0s, ["tag {tag} at portal"]) }
  text = page(board, Zone.new_utc())
  rows = text.lines().filter(line => line.starts_with("portal"))
  expect rows.map(row => row.words().list().join(" "))
    == tags.map(tag => "portal Unknown tag {tag} {tag} - 08 Jan 06:00 08 Jan 14:00")
}

type Choice = Int where 0 <= it < 6

test "the roll call agrees with a tag board of hooks" (moves: List<(Choice, Choice?)>) {
  places = ["portal", "adit", "north", "stope", "east", "dump"]
  var board = ventilated_board(0), hooks = List<Choice?>.filled(6, none)
  for second, (tag, place) in moves {
    words = if place is some(index) {
      "tag {tag} at {places[index]}"
    } else {
      "tag {tag} out portal"
    }

    if place is none and hooks[tag] is none {
      expect hear(edit board, 1s * second, [words]) fails _
    } else {
      hear(edit board, 1s * second, [words])
    }

    hooks[tag] = place
  }

  var expected = List<Text>()
  for index, place in places {
    // By name: Inés, Juan, Rosa, and then the unknown tags.
    for tag in [3, 2, 1, 0, 4, 5] {
      if hooks[tag] == index { expected.push("{place} {tag}") }
    }
  }

  expect people(board).map(person => "{person.presence.place} {person.tag}") == expected
}

type Hours = Int where 0 <= it <= 12
type TagStep = seen(ago: Hours) | seen_by_hand | out(ago: Hours) | out_by_hand | wait(Hours)

test "a shift counts from the earliest sighting since the latest exit, in any order" (
  steps: List<TagStep>,
) {
  var board = ventilated_board(0), sightings = List<Moment>(), exits = List<Moment>()
  var listed_at = at(0s)
  for step in steps {
    (now, was_below) = (board.now(), board.roll.below.has("1"))
    date = if step is :seen(ago) | :out(ago) { now - 1h * ago } else { now }
    {
      match step {
        :seen(_) => board.apply(Report.parse("{date} tag 1 at adit"), now)
        :seen_by_hand => board.enter(:sighting("1", "adit"))
        :out(_) => board.apply(Report.parse("{date} tag 1 out portal"), now)
        :out_by_hand => board.enter(:exit("1", "Luis"))
        :wait(hours) => board.tick(now + 1h * hours)
      }
    } catch _ {
      continue
    }

    if step is :seen(_) | :seen_by_hand { sightings.push(date) }
    if step is :out(_) | :out_by_hand { exits.push(date) }
    if not was_below { listed_at = date }

    since_exit = sightings.filter(seen => exits.all(exit => seen > exit))
    for person in people(board) {
      expect person.is_overdue or since_exit.all(seen => board.now() - seen <= 8h)
      expect person.presence.entered == (since_exit + [listed_at]).min()
    }
  }
}

test "after the clock is set back, a sighting doesn't end the alarm for someone who's past their shift" {
  var board = ventilated_board(0)
  hear(edit board, 0s, ["tag 1 at portal"])
  board.tick(at(9h))
  board.tick(at(-24h))
  if each(true, false) { board.enter(:sighting("1", "adit")) }
  hear(edit board, each(-24h, -25h), ["tag 1 at north"])
  board.tick(at(-23h))
  expect people(board)[0].is_overdue
}
