// One line from the equipment, as in "2027-01-08T06:00:00Z fan main running".
import time
import ./excerpt
import ./mine { Mine }

// Clocks that are kept in step still differ a little, and are nudged back now and then.
pub const clock_tolerance = 5s

pub type Event =
  | sighting(tag: Text, place: Text)
  | exit(tag: Text, exit: Text)
  | fan(name: Text, is_running: Bool)
  | gas(tunnel: Text, gas: Text, value: Text)

// A fan's or a sensor's report is garbled if it has too many words or too few. That's bad news.
pub data Report { at: Moment, event: Event, is_garbled: Bool = false }

// Why a report, or something that the attendant entered, wasn't taken.
pub data Refused { reason: Text }

spec fn says(words: [[u8]], report: Report) -> Bool {
  words.size >= 3 and time.parse(words[0]) == some(report.at) and match report.event {
    :sighting(tag, place) => words[1..] == ["tag".bytes, tag.bytes, "at".bytes, place.bytes]
    :exit(tag, exit) => words[1..] == ["tag".bytes, tag.bytes, "out".bytes, exit.bytes]
    :fan(name, is_running) =>
      words[1..3] == ["fan".bytes, name.bytes] and is_running == (words[3..] == ["running".bytes])
    :gas(tunnel, gas, value) => words.size >= 4
      and words[1..4] == ["air".bytes, tunnel.bytes, gas.bytes]
      and if words.size == 5 { words[4] == value.bytes } else { value == "garbled" }
  }
}

pub fn Report.parse(line: [u8]) -> Report {
  // A report says just what its line does. So only the word "out" makes an exit, and only "running"
  // a running fan.
  claim if succeeds { says(line.word_list(), result) }
  claim if succeeds and result.is_garbled { result.event is :fan(_, false) | :gas(_, _, "garbled") }

  text = line.utf8() else fail Refused { reason: "it isn't text" }
  words = text.words().list()
  stamp = words.first() else fail Refused { reason: "it's blank" }
  at = time.parse(stamp) else fail Refused { reason: "it doesn't begin with a date and time" }
  event: Event = match words[1..] {
    ["tag", tag, "at", place] => :sighting(tag, place)
    ["tag", tag, "out", exit] => :exit(tag, exit)
    ["fan", name, status] => :fan(name, status == "running")
    ["air", tunnel, gas, value] => :gas(tunnel, gas, value)
    ["fan", name, ..] => return Report { at, event: :fan(name, false), is_garbled: true }
    ["air", tunnel, gas, ..] => return Report {
      at,
      event: :gas(tunnel, gas, "garbled"),
      is_garbled: true,
    }
    else => fail Refused { reason: "it isn't a tag, fan or air report" }
  }

  Report { at, event }
}

// The board keeps a tag, a place or a reading even if the map doesn't have it, so these are cut as
// a long line is. Any other name has to be on the map.
pub fn Report.shortened(take self, mine: Mine) -> Report {
  claim result.at == old @at and result.is_garbled == old @is_garbled
  claim result.event == old @event or match old @event {
    :sighting(tag, place) => result.event is :sighting(_, _) and max(tag.size, place.size) > 500
    :gas(tunnel, gas, value) => result.event is :gas(same_tunnel, same_gas, _)
      and (same_tunnel, same_gas) == (tunnel, gas)
      and value.size > 500
    :exit(_, _) | :fan(_, _) => false
  }

  match edit @event {
    :sighting(tag, place) => {
      if excerpt.may_be_cut(tag) and not mine.crews.any(crew => crew.has_tag(tag)) {
        tag = excerpt.of_line(tag)
      }

      if excerpt.may_be_cut(place) and not mine.places().has(place) {
        place = excerpt.of_line(place)
      }
    }
    :gas(_, _, value) => if excerpt.may_be_cut(value) { value = excerpt.of_line(value) }
    :exit(_, _) | :fan(_, _) => {}
  }

  self
}

// The whole report that a line ends in, if one was added onto a line that had been cut short. The
// cut may be inside a word, or even a character.
pub fn Report.at_end_of(line: [u8]) -> Report? {
  claim if result is some(report) {
    any start in 1..line.size { says(line[start..].word_list(), report) }
  }

  ending = line[try find_last_date(line)..]
  report = Report.parse(ending) catch _ { return none }
  words_needed = if report.event is :fan(_, _) { 4 } else { 5 }
  if ending.words().count() < words_needed { none } else { report }
}

// Where the last date and time begins, leaving out the line's own.
fn find_last_date(line: [u8]) -> Size? {
  claim if result is some(start) { 1 <= start < line.size }

  var word_end = line.size
  for start in reverse 1..line.size {
    if line[start].is_space() { word_end = start }
    if time.parse(line[start..word_end]) is not none { return start }
  }

  none
}
