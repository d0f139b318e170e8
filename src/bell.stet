// Whether the terminal's bell should be ringing. None of this is saved, so a restart rings again.
import ./board { Board }
import ./mine { Mine }
import ./roll_call

// Someone may be caught again, or come out and be listed again, between two looks at the board.
// Each case's value tells that alarm from the one before.
type Kind = missing(catch_number: Size) | overdue(last_exit: Moment?)

type Alarm { tag: Text, kind: Kind }

pub type Bell {
  // The alarms are numbered from 1 as they're raised, and those up to `hushed` are quiet.
  standing: Map<Alarm, Size> = Map(),
  pub readonly raised: Size = 0,
  hushed: Size = 0,
}

// What was ringing when the attendant asked for quiet.
pub type Hush { last_alarm: Size, tags: Set<Text> }

pub fn Bell.new() -> Bell { Bell {} }

fn alarms(board: Board) -> List<Alarm> {
  var found =
    board.muster.missing.map((tag, caught) => Alarm { tag, kind: :missing(caught.latest.number) })
  for person in roll_call.people(board) {
    if person.is_overdue {
      found.push(Alarm { tag: person.tag, kind: :overdue(board.roll.exits.get(person.tag)) })
    }
  }

  found
}

// Call this after each change to the board.
pub fn Bell.watch(edit self, board: Board) {
  before = replace(edit @standing, Map())
  for alarm in alarms(board) {
    if not before.has(alarm) { @raised += 1 }
    @standing[alarm] = before.get(alarm) else @raised
  }
}

pub fn Bell.is_ringing(self) -> Bool { @standing.any((_, number) => number > @hushed) }

pub fn Bell.ringing_now(self) -> Hush {
  var tags = Set<Text>()
  for alarm, number in @standing {
    if number > @hushed { tags.add(alarm.tag) }
  }

  Hush { last_alarm: @raised, tags }
}

pub fn Bell.hush(edit self, hush: Hush) { @hushed = hush.last_alarm }

pub fn Hush.names(self, mine: Mine) -> Text {
  @tags.map(tag => roll_call.name_and_tag(mine, tag)).sorted().join(", ")
}
