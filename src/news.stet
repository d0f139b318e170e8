// What the board has seen happen, for the logbook. Much of it is over by the time that the waiting
// reports have been read, so it can't be worked out afterwards.
import ./mine { Mine }
import ./muster { Caught, How }
import ./roll_call { name_and_tag }

pub type Happening =
  | closing(tunnel: Text, cause: Text)
  | caught(Caught)
  | accounted(tag: Text, how: How)

pub data News { at: Moment, happening: Happening }

pub fn Happening.words(self, mine: Mine) -> Text {
  match self {
    :closing(tunnel, cause) => "{tunnel} is closed: {cause}."
    :caught(caught) =>
      "{name_and_tag(mine, caught.tag)} is missing, caught at {caught.tunnel} by {caught.cause}."
    :accounted(tag, how) => "{name_and_tag(mine, tag)} is accounted for: {how.words()}."
  }
}
