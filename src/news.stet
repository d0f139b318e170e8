// What has happened, for the logbook. Much of it is over by the time that the waiting reports have
// been read, so it can't be worked out afterwards.
import ./cause { Cause, listed }
import ./excerpt
import ./mine { Mine }
import ./muster { How }
import ./roll_call { name_and_tag }

pub type Happening =
  | closing(tunnel: Text, causes: List<Cause>)
  | caught(tag: Text, tunnel: Text, causes: List<Cause>)
  | caught_again(tag: Text, tunnel: Text, causes: List<Cause>)
  | accounted(tag: Text, how: How)
  | hush(names: Text)
  | refused_report(line: Text, reason: Text)
  | garbled_report(line: Text)
  | reports_replaced
  | clock_jumped
  | fan_went_back(fan: Text, by: Duration)
  | sighting_went_back(tag: Text, place: Text, last_place: Text, by: Duration)

pub data News { at: Moment, happening: Happening }

pub fn Happening.words(self, mine: Mine) -> Text {
  match self {
    :closing(tunnel, causes) => "{tunnel} is closed: {listed(causes)}."
    :caught(tag, tunnel, causes) =>
      "{name_and_tag(mine, tag)} is missing, caught at {tunnel} by {listed(causes)}."
    :caught_again(tag, tunnel, causes) =>
      "{name_and_tag(mine, tag)} is missing, caught again at {tunnel} by {listed(causes)}."
    :accounted(tag, how) => "{name_and_tag(mine, tag)} is accounted for: {how.words()}."
    :hush(names) => "The bell is hushed for {names}."
    :refused_report(line, reason) => "Report refused, as {reason}: {line}"
    :garbled_report(line) => "Garbled report, taken as bad news: {line}"
    :reports_replaced =>
      "reports.log was cut or replaced, so reports may be lost. Check the underground list."
    :clock_jumped => "The clock jumped forward, so any clearing timers start again."
    :fan_went_back(fan, by) => "Fan {fan} counts as silent up to the restart, as its reports went back by {by} while the board was off."
    :sighting_went_back(tag, place, last_place, by) => {
      person = excerpt.of_name(name_and_tag(mine, tag))
      (here, there) = (excerpt.of_name(place), excerpt.of_name(last_place))
      "Check where {person} is: a sighting at {here} came after one at {there}, but is dated {by} earlier."
    }
  }
}

// Whether it also goes on the screen, until it's marked as seen.
pub fn Happening.is_warning(self) -> Bool {
  match self {
    :closing(_, _) | :caught(_, _, _) | :caught_again(_, _, _) | :accounted(_, _) | :hush(_) =>
      false
    :refused_report(_, _) | :garbled_report(_) | :reports_replaced | :clock_jumped => true
    :fan_went_back(_, _) | :sighting_went_back(_, _, _, _) => true
  }
}
