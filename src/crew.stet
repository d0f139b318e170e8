// Whom one person's word answers for, when they've spoken to a whole crew.
import ./board { Board }
import ./mine { Crew, Mine }
import ./muster { is_closed }
import ./roll_call

// A call to the crew of whoever carries `tag`. Catches are numbered in order, and the call answers
// for those that came before it began, since it can't vouch for anyone who's caught afterwards.
pub data CrewCall { tag: Text, catches: Size }

pub spec fn are_crewmates(mine: Mine, one: Text, other: Text) -> Bool {
  one == other or any crew in mine.crews {
    crew.members.any(miner => miner.tag == one) and crew.members.any(miner => miner.tag == other)
  }
}

// They're in the crew, they're missing, their latest catch was before the call, and their last
// place isn't closed.
pub spec fn CrewCall.answers_for(self, board: Board, tag: Text) -> Bool {
  (if @crew(board.mine) is some(crew) { crew.has_tag(tag) } else { tag == @tag })
    and (board.muster.missing.get(tag) is some(caught) and caught.latest.number < @catches)
    and (board.roll.below.get(tag) is some(presence) and not is_closed(board.air, presence.place))
}

pub fn CrewCall.begin(board: Board, take tag: Text) -> CrewCall {
  CrewCall { tag, catches: board.muster.catches }
}

fn CrewCall.crew(self, mine: Mine) -> read Crew? {
  mine.crews.first_where(crew => crew.has_tag(@tag))
}

pub fn CrewCall.crew_name(self, mine: Mine) -> Text {
  crew = @crew(mine) else return roll_call.name_and_tag(mine, @tag)
  crew.name
}

// A tag that isn't on the map is a crew of one.
fn CrewCall.members(self, mine: Mine) -> List<Text> {
  crew = @crew(mine) else return [@tag]
  crew.members.map(miner => "{miner.tag}")
}

// The members who have been missing ever since the call began.
fn CrewCall.awaited(self, board: Board) -> List<Text> {
  @members(board.mine).filter(tag => {
    board.muster.missing.get(tag) is some(caught) and caught.number < @catches
  })
}

// The tags that it would account for now. As with one person, nobody's word counts for someone
// whose last place is closed, or who has been caught again.
pub fn CrewCall.covered(self, board: Board) -> List<Text> {
  claim every tag: Text { result.has(tag) == @answers_for(board, tag) }

  @members(board.mine).filter(tag => board.why_not_safe(tag, @catches) is none)
}

// How many of those who are awaited were last seen in a closed tunnel.
fn CrewCall.count_closed_in(self, board: Board) -> Size {
  @awaited(board).count(tag => board.air.closed_working(board.roll.below[tag].place) is not none)
}

// Why it would be refused now or leave someone out, or nothing if it would do neither.
pub fn CrewCall.hint(self, board: Board) -> Text {
  covered = @covered(board).size
  if covered == 0 { return @refusal(board) }

  closed_in = @count_closed_in(board)
  caught_again = @awaited(board).size - covered - closed_in
  var lines = List<Text>()
  if closed_in > 0 {
    lines.push("{closed_in} will stay MISSING, as their last place is CLOSED")
  }

  if caught_again > 0 {
    lines.push("{caught_again} will stay MISSING, as they were caught again")
  }

  lines.join("\n")
}

// Why it accounts for nobody, when `covered` is empty.
pub fn CrewCall.refusal(self, board: Board) -> Text {
  name = @crew_name(board.mine)
  if @awaited(board).is_empty() {
    "nobody in the crew {name} has been missing since w was pressed"
  } else if @count_closed_in(board) < @awaited(board).size {
    "the crew {name} has been caught again since w was pressed"
  } else {
    "the missing of the crew {name} were last seen in a tunnel that's CLOSED"
  }
}
