// The underground list: which tags are below, and where each was last seen.
import json { Json }
import ./report { clock_tolerance }

pub data Presence { entered: Moment, place: Text, seen: Moment }

pub table ExitRefusal | message: Str {
  not_below           | "that tag isn't on the underground list"
  seen_since          | "that tag was seen below after this exit"
}

pub type Roll { pub readonly below: Map<Text, Presence> = Map() }
  // Nothing but an exit takes anyone off the list.
  claim every pub method except [record_exit] {
    every tag, _ in old @below { @below.has(tag) }
  }

pub Roll is Json

pub fn Roll.new() -> Roll { Roll {} }

// Any checkpoint puts a tag on the list, since the one at the entrance may have missed it.
pub fn Roll.record_sighting(edit self, tag: Text, place: Text, at: Moment, now: Moment) {
  claim @below.has(tag)
  claim every other: Text { other == tag or @below.get(other) == (old @below).get(other) }

  // Passing a checkpoint never buys more time below.
  claim @below[tag].entered == ((old @below).get(tag)?.entered else min(at, now))

  edit presence = @below.get_or_insert(tag, Presence { entered: min(at, now), place, seen: at })
  if at >= presence.seen {
    (presence.place, presence.seen) = (place, at)
  } else if presence.is_from_future(now) {
    presence.place = place

    // An old sighting's date would let an old exit count.
    if now - at <= clock_tolerance { presence.seen = at }
  }
}

// With no date of its own to go by, a sighting is taken to be the latest.
pub fn Roll.record_undated_sighting(edit self, tag: Text, place: Text, now: Moment) {
  at = match @below.get(tag) {
    some(presence) if not presence.is_from_future(now) => max(presence.seen, now)
    else => now
  }

  @record_sighting(tag, place, at, now)
}

pub fn Roll.record_exit(edit self, tag: Text, at: Moment) {
  claim succeeds == ((old @below).get(tag) is some(was) and at >= was.seen)
  claim if succeeds { not @below.has(tag) } else { identical(self, old self) }

  // One person's exit never removes another.
  claim every other: Text { other == tag or @below.get(other) == (old @below).get(other) }

  presence = @below.get(tag) else fail ExitRefusal.not_below
  if at < presence.seen { fail ExitRefusal.seen_since }
  _ = @below.swap_remove(tag)
}

// Whether the clock has been set back since the last sighting.
fn Presence.is_from_future(self, now: Moment) -> Bool { @seen - now > clock_tolerance }

// If the clock is earlier than the entry, there's no telling how long they've been below.
pub fn Presence.is_overdue(self, shift: Duration, now: Moment) -> Bool {
  now - @entered > shift or now < @entered
}
