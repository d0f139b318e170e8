// The underground list: which tags are below, and where each was last seen.
import json { Json }
import ./report { clock_tolerance }

pub data Presence {
  entered: Moment,
  place: Text,
  seen: Moment,
  // What `entered` was, if a sighting moved it back while it was in the future.
  overdue_until: Moment? = none,
}

pub table ExitRefusal | message: Str {
  not_below           | "that tag isn't on the underground list"
  seen_since          | "that tag was seen below after this exit"
}

pub type Roll {
  pub readonly below: Map<Text, Presence> = Map(),
  // The date of each tag's latest exit, which parts this shift's sightings from an earlier one's.
  pub readonly exits: Map<Text, Moment> = Map(),
}
  // Nothing but an exit takes anyone off the list.
  claim every pub method except [record_exit] {
    every tag, _ in old @below { @below.has(tag) }
  }

pub Roll is Json

pub fn Roll.new() -> Roll { Roll {} }

// Any checkpoint puts a tag on the list, since the one at the entrance may have missed it.
pub fn Roll.record_sighting(edit self, tag: Text, place: Text, at: Moment, now: Moment) {
  claim @below.has(tag)
  claim every other: Text { other == tag or @below.get(other) == (old @below).get(other) }

  // Passing a checkpoint never buys more time below, but it may show that a shift began earlier.
  claim @below[tag].entered == match (old @below).get(tag) {
    none => min(at, now)
    some(was) if @exits.get(tag) is some(exit) and at <= exit => was.entered
    some(was) => min(was.entered, at)
  }

  is_this_shift = @is_after_exit(tag, at)
  edit presence = @below.get_or_insert(tag, Presence { entered: min(at, now), place, seen: at })
  if is_this_shift and at < presence.entered { presence.move_start_back(at, now) }
  if at >= presence.seen {
    (presence.place, presence.seen) = (place, at)
  } else if is_in_future(presence.seen, now) {
    presence.place = place

    // An old sighting's date would let an old exit count.
    if now - at <= clock_tolerance { presence.seen = at }
  }
}

pub fn Roll.last_place(self, tag: Text) -> Text? { @below.get(tag)?.place }

// Whether a sighting with this date would give the tag's last place.
pub fn Roll.is_latest(self, tag: Text, at: Moment, now: Moment) -> Bool {
  presence = @below.get(tag) else return true
  at >= presence.seen or is_in_future(presence.seen, now)
}

fn Roll.is_after_exit(self, tag: Text, at: Moment) -> Bool {
  exit = @exits.get(tag) else return true
  at > exit
}

// A start that's in the future has raised an alarm, which moving it mustn't end.
fn Presence.move_start_back(edit self, at: Moment, now: Moment) {
  if now < @entered { @overdue_until = max(@entered, @overdue_until else @entered) }
  @entered = at
}

// With no date of its own to go by, a sighting is taken to be the latest.
pub fn Roll.record_undated_sighting(edit self, tag: Text, place: Text, now: Moment) {
  at = match @below.get(tag) {
    some(presence) if not is_in_future(presence.seen, now) => max(presence.seen, now)
    else => now
  }

  @record_sighting(tag, place, at, now)
}

pub fn Roll.record_exit(edit self, tag: Text, at: Moment, now: Moment) {
  claim succeeds == ((old @below).get(tag) is some(was) and at >= was.seen)
  claim if succeeds { not @below.has(tag) } else { identical(self, old self) }

  // One person's exit never removes another.
  claim every other: Text { other == tag or @below.get(other) == (old @below).get(other) }

  presence = @below.get(tag) else fail ExitRefusal.not_below
  if at < presence.seen { fail ExitRefusal.seen_since }
  _ = @below.swap_remove(tag)

  // Once the clock has been set back, a date in the future would hide the next shift's sightings.
  dated = if is_in_future(at, now) { now } else { at }
  @exits[tag] = match @exits.get(tag) {
    some(previous) if not is_in_future(previous, now) => max(previous, dated)
    else => dated
  }
}

// Whether the clock has been set back since this date was recorded.
fn is_in_future(date: Moment, now: Moment) -> Bool { date - now > clock_tolerance }

// If the clock is earlier than the entry, there's no telling how long they've been below.
pub fn Presence.is_overdue(self, shift: Duration, now: Moment) -> Bool {
  now - @entered > shift or now < @entered or (@overdue_until is some(end) and now < end)
}
