// What the board has seen happen, for the logbook. Much of it is over by the time that the waiting
// reports have been read, so it can't be worked out afterwards.
import ./cause { Cause, listed }
import ./mine { Mine }
import ./muster { How }
import ./roll_call { name_and_tag }

pub type Happening =
  | closing(tunnel: Text, causes: List<Cause>)
  | caught(tag: Text, tunnel: Text, causes: List<Cause>)
  | caught_again(tag: Text, tunnel: Text, causes: List<Cause>)
  | accounted(tag: Text, how: How)

pub data News { at: Moment, happening: Happening }

pub fn Happening.words(self, mine: Mine) -> Text {
  match self {
    :closing(tunnel, causes) => "{tunnel} is closed: {listed(causes)}."
    :caught(tag, tunnel, causes) =>
      "{name_and_tag(mine, tag)} is missing, caught at {tunnel} by {listed(causes)}."
    :caught_again(tag, tunnel, causes) =>
      "{name_and_tag(mine, tag)} is missing, caught again at {tunnel} by {listed(causes)}."
    :accounted(tag, how) => "{name_and_tag(mine, tag)} is accounted for: {how.words()}."
  }
}
