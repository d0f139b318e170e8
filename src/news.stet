// What the board has seen happen, for the logbook. Much of it is over by the time that the waiting
// reports have been read, so it can't be worked out afterwards.
pub type Happening = closing(tunnel: Text, cause: Text)

pub data News { at: Moment, happening: Happening }

pub fn Happening.words(self) -> Text {
  match self {
    :closing(tunnel, cause) => "{tunnel} is closed: {cause}."
  }
}
