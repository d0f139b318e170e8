// Whom someone's word answers for, when they've spoken to one person or to a whole crew.
import ./board { Board }
import ./mine { Crew, Mine }
import ./muster { is_closed }
import ./roll_call

// A call to whoever carries `tag`, by s, or to their crew, by w. `catches` is how many there had
// been when the key was pressed, since the call can't vouch for anyone who's caught afterwards.
pub data Call { tag: Text, catches: Size }

// Why a call can't account for someone.
type Obstacle = not_missing | closed_in(tunnel: Text) | caught_since

// How many of a crew were missing when the call began, and would still be after it.
data LeftOut { closed_in: Size, caught_again: Size }

pub spec fn are_crewmates(mine: Mine, one: Text, other: Text) -> Bool {
  one == other or any crew in mine.crews {
    crew.members.any(miner => miner.tag == one) and crew.members.any(miner => miner.tag == other)
  }
}

// They're in the crew, they're missing, their latest catch was before the call, and their last
// place isn't closed.
pub spec fn Call.answers_for(self, board: Board, tag: Text) -> Bool {
  (if @crew(board.mine) is some(crew) { crew.has_tag(tag) } else { tag == @tag })
    and (board.muster.missing.get(tag) is some(caught) and caught.latest.number < @catches)
    and (board.roll.below.get(tag) is some(presence) and not is_closed(board.air, presence.place))
}

pub fn Call.begin(board: Board, take tag: Text) -> Call {
  Call { tag, catches: board.muster.catches }
}

fn Call.obstacle(self, board: Board, tag: Text) -> Obstacle? {
  caught = board.muster.missing.get(tag) else return :not_missing
  place = board.roll.below[tag].place
  if board.air.closed_working(place) is not none { return :closed_in(place) }
  if caught.latest.number < @catches { none } else { :caught_since }
}

// Why it can't account for its own person now, or none if it can.
pub fn Call.refusal_for_one(self, board: Board) -> Text? {
  obstacle = try @obstacle(board, @tag)
  person = roll_call.name_and_tag(board.mine, @tag)
  match obstacle {
    :not_missing => "{person} isn't missing"
    :closed_in(tunnel) => "{person} was last seen at {tunnel}, which is CLOSED"
    :caught_since => "{person} has been caught since s was pressed"
  }
}

fn Call.crew(self, mine: Mine) -> read Crew? { mine.crews.first_where(crew => crew.has_tag(@tag)) }

pub fn Call.crew_name(self, mine: Mine) -> Text {
  crew = @crew(mine) else return roll_call.name_and_tag(mine, @tag)
  crew.name
}

// A tag that isn't on the map is a crew of one.
fn Call.members(self, mine: Mine) -> List<Text> {
  crew = @crew(mine) else return [@tag]
  crew.members.map(miner => "{miner.tag}")
}

// The tags in the crew that it would account for now.
pub fn Call.covered(self, board: Board) -> List<Text> {
  claim every tag: Text { result.has(tag) == @answers_for(board, tag) }

  @members(board.mine).filter(tag => @obstacle(board, tag) is none)
}

// A row whose first catch came after the call began was never the call's to answer for.
fn Call.left_out(self, board: Board) -> LeftOut {
  obstacles = @members(board.mine).filter_map(tag => {
    caught = try board.muster.missing.get(tag)
    if caught.number < @catches { @obstacle(board, tag) } else { none }
  })

  LeftOut {
    closed_in: obstacles.count(obstacle => obstacle is :closed_in(_)),
    caught_again: obstacles.count(obstacle => obstacle is :caught_since),
  }
}

// Why it would be refused now or leave some of the crew out, or nothing if it would do neither.
pub fn Call.hint_for_crew(self, board: Board) -> Text {
  if @covered(board).is_empty() { return @refusal_for_crew(board) }

  LeftOut { closed_in, caught_again } = @left_out(board)
  var lines = List<Text>()
  if closed_in > 0 {
    lines.push("{closed_in} will stay MISSING, as their last place is CLOSED")
  }

  if caught_again > 0 {
    lines.push("{caught_again} will stay MISSING, as they were caught again")
  }

  lines.join("\n")
}

// Why it accounts for nobody in the crew, when `covered` is empty.
pub fn Call.refusal_for_crew(self, board: Board) -> Text {
  (name, left_out) = (@crew_name(board.mine), @left_out(board))
  if left_out.caught_again > 0 {
    "the crew {name} has been caught again since w was pressed"
  } else if left_out.closed_in > 0 {
    "the missing of the crew {name} were last seen in a tunnel that's CLOSED"
  } else {
    "nobody in the crew {name} has been missing since w was pressed"
  }
}
