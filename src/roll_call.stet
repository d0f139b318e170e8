// Who is below, by name and crew, in order of last known place, and who is on the muster.
import unicode
import zone { Zone }
import ./air { Working }
import ./board { Board }
import ./cause
import ./mine { Mine }
import ./muster { Account, Caught }
import ./roll { Presence }
import ./wording

// Who carries a tag. A tag that isn't on the map has no crew.
pub data Holder { name: Text, crew: Text?, shift: Duration }

pub data Person { tag: Text, holder: Holder, presence: Presence, is_overdue: Bool }

// The name and crew are the map's, and the shift is the crew's own or else the mine's.
spec fn carries(holder: Holder, tag: Str, mine: Mine) -> Bool {
  match mine.crews.first_where(listed => listed.members.any(miner => miner.tag == tag)) {
    some(crew) => holder.crew == some(crew.name)
      and holder.shift == (crew.shift else mine.shift).duration()
      and crew.members.any(miner => miner.tag == tag and miner.name == holder.name)
    none => holder.crew is none and holder.shift == mine.shift.duration()
  }
}

pub fn holder_of(mine: Mine, tag: Str) -> Holder {
  claim carries(result, tag, mine)

  for crew in mine.crews {
    miner = crew.members.first_where(member => member.tag == tag) else continue
    return Holder {
      name: miner.name,
      crew: crew.name,
      shift: (crew.shift else mine.shift).duration(),
    }
  }

  Holder { name: "Unknown tag {tag}", crew: none, shift: mine.shift.duration() }
}

pub fn name_and_tag(mine: Mine, tag: Str) -> Text {
  holder = holder_of(mine, tag)
  if holder.crew is none { holder.name } else { "{holder.name} (tag {tag})" }
}

// A place that isn't on the map comes last.
fn rank(places: [Text], place: Text) -> Size {
  claim if places.has(place) { places.get(result) == some(place) } else { result == places.size }

  places.find(place) else places.size
}

spec fn is_in_order(listed: [Person], places: [Text]) -> Bool {
  every index in 1..listed.size {
    rank(places, listed[index - 1].presence.place) <= rank(places, listed[index].presence.place)
  }
}

pub fn people(board: Board) -> List<Person> {
  // Everyone below is listed, which leaves no room for a repeat.
  claim result.size == board.roll.below.size
  claim every tag, presence in board.roll.below {
    result.any(person => person.tag == tag and person.presence == presence)
  }

  claim is_in_order(result, board.mine.places())
  claim every person in result { carries(person.holder, person.tag, board.mine) }

  // Someone is overdue exactly when the time is outside their shift, or the clock has been set back
  // to before a start that has since moved.
  claim every person in result {
    person.is_overdue
      == (not (0s <= board.now() - person.presence.entered <= person.holder.shift)
        or (person.presence.overdue_until is some(end) and board.now() < end))
  }

  below = board.roll.below.map((tag, presence) => {
    holder = holder_of(board.mine, tag)
    is_overdue = presence.is_overdue(holder.shift, board.now())
    Person { tag, holder, presence, is_overdue }
  })

  by_place(below, board.mine.places())
}

fn by_place(below: [Person], places: [Text]) -> List<Person> {
  claim is_permutation(result, below)
  claim is_in_order(result, places)

  below
    .sorted_by(person => (person.presence.place[..], person.holder.name[..]))
    .sorted_by(person => rank(places, person.presence.place))
}

pub fn Person.due(self) -> Moment { @presence.entered + @holder.shift }

// The tunnel where they were last seen, if it isn't open.
pub fn Person.unsafe_working(self, board: Board) -> read Working? {
  claim (result is none) == every working in board.air.workings {
    working.name != @presence.place or working.state is :open(_)
  }

  board.air.workings.first_where(working => {
    working.name == @presence.place and working.state is not :open(_)
  })
}

// `account` is none while they're missing.
pub data MusterRow { name: Text, caught: Caught, account: Account? }

fn muster_row(mine: Mine, caught: Caught, account: Account?) -> MusterRow {
  MusterRow { name: holder_of(mine, caught.tag).name, caught, account }
}

fn by_catch(rows: [MusterRow]) -> List<MusterRow> {
  rows.sorted_by(row => (row.caught.at, row.name[..], row.caught.number))
}

pub fn missing(board: Board) -> List<MusterRow> {
  by_catch(board.muster.missing.map((_, caught) => muster_row(board.mine, caught, none)))
}

pub fn muster_rows(board: Board) -> List<MusterRow> {
  // Every catch has a row, with its account if it has one, and there are no others.
  claim result.size == board.muster.missing.size + board.muster.accounted.size
  claim every _, caught in board.muster.missing {
    result.any(row => row.caught == caught and row.account is none)
  }

  claim every kept in board.muster.accounted {
    result.any(row => row.caught == kept.caught and row.account == some(kept.account))
  }

  accounted = board.muster.accounted.map(row => muster_row(board.mine, row.caught, row.account))
  missing(board) + by_catch(accounted)
}

pub fn MusterRow.last_place(self, board: Board) -> Text {
  presence = board.roll.below.get(@caught.tag) else panic("an exit accounts for whoever is missing")
  presence.place
}

fn muster_section(board: Board, local: Zone) -> Text {
  listed = muster_rows(board)
  if listed.is_empty() { return "" }

  var rows: List<List<Text>> = [["Name", "Tag", "Caught at", "When", "Cause", "Status"]]
  for row in listed {
    status = match row.account {
      some(account) => "{account.how.words()}, {local.format("%d %b %H:%M", account.at)}"
      none => "MISSING, last place {row.last_place(board)}"
    }

    caught = row.caught
    when = local.format("%d %b %H:%M", caught.at)
    rows.push([row.name, caught.tag, caught.tunnel, when, cause.listed(caught.causes), status])
  }

  "Muster: {board.muster.missing.size} missing\n{unicode.format_table(rows, [])}\n"
}

// The page that a rescue team would be handed.
pub fn page(board: Board, local: Zone) -> Text {
  below = people(board)
  var rows: List<List<Text>> = [["Last place", "Name", "Tag", "Crew", "Seen", "Due out"]]
  for person in below {
    var row: List<Text> = [
      person.presence.place,
      person.holder.name,
      person.tag,
      person.holder.crew else "-",
      local.format("%d %b %H:%M", person.presence.seen),
      local.format("%d %b %H:%M", person.due()),
    ]
    if person.is_overdue { row.push("OVERDUE") }
    if board.muster.missing.has(person.tag) { row.push("MISSING") }
    rows.push(row)
  }

  var tunnels: List<List<Text>> = [["Tunnel", "State", "Detail"]]
  for working in board.air.workings {
    state = wording.describe(board.air, working, local)
    tunnels.push([working.name, state.stage.title, state.detail])
  }

  """
    Roll call for {board.mine.name}, {local.format("%Y-%m-%d %H:%M:%S %Z", board.now())}
    {below.size} below, {below.count(person => person.is_overdue)} overdue

    {unicode.format_table(rows, [])}
    {muster_section(board, local)}{unicode.format_table(tunnels, [])}
    """
}
