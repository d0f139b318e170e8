// The reports that waited while the board was off. It didn't see the clocks as they came, so their
// order is the only sign that one was wrong.
import ./readings { Readings }
import ./report { clock_tolerance }

// The latest date that each fan has given, even in a report that was refused or overtaken.
pub type Backlog { pub readonly latest: Map<Text, Moment> }

pub fn Backlog.new(saved: Readings) -> Backlog {
  var latest = Map<Text, Moment>()
  for fan, report in saved.fans { latest[fan] = report.at }
  Backlog { latest }
}

// How far a date is before the latest, if that's more than clocks in step would explain.
pub fn step_back(latest: Moment, date: Moment) -> Duration? {
  if latest - date > clock_tolerance { latest - date } else { none }
}

// Returns this report's step back.
pub fn Backlog.note_fan(edit self, fan: Text, date: Moment) -> Duration? {
  claim (result is not none) == ((old self).latest.get(fan) is some(was) and was - date > 5s)
  claim @latest.get(fan) == max(date, (old self).latest.get(fan) else date)

  edit latest = @latest.get_or_insert(fan, date)
  latest = max(latest, date)
  step_back(latest, date)
}
