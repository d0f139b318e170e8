// The underground list: which tags are below, and where each was last seen.
import json { Json }

pub data Presence { entered: Moment, place: Text, seen: Moment }

pub table ExitRefusal | message: Str {
  not_below           | "that tag isn't on the underground list"
  seen_since          | "that tag was seen below after this exit"
}

pub type Roll { pub readonly below: Map<Text, Presence> = Map() }
  // Nothing but an exit takes anyone off the list.
  claim every pub method except [record_exit] {
    every tag, _ in old @below { @below.has(tag) }
  }

pub Roll is Json

pub fn Roll.new() -> Roll { Roll {} }

// Any checkpoint puts a tag on the list, since the one at the entrance may have missed it.
pub fn Roll.record_sighting(edit self, tag: Text, place: Text, at: Moment, now: Moment) {
  claim @below.has(tag)
  claim every other: Text { other == tag or @below.get(other) == (old @below).get(other) }

  // Passing a checkpoint never buys more time below.
  claim @below[tag].entered == if (old @below).get(tag) is some(was) { was.entered } else { at }

  edit presence = @below.get_or_insert(tag, Presence { entered: at, place, seen: at })

  // A sighting from the future was dated by a clock that has since been set back.
  if at >= presence.seen or presence.seen > now { (presence.place, presence.seen) = (place, at) }
}

pub fn Roll.record_exit(edit self, tag: Text, at: Moment) {
  claim succeeds == ((old @below).get(tag) is some(was) and at >= was.seen)
  claim if succeeds { not @below.has(tag) } else { identical(self, old self) }

  // One person's exit never removes another.
  claim every other: Text { other == tag or @below.get(other) == (old @below).get(other) }

  presence = @below.get(tag) else fail ExitRefusal.not_below
  if at < presence.seen { fail ExitRefusal.seen_since }
  _ = @below.swap_remove(tag)
}

// If the clock is earlier than the entry, there's no telling how long they've been below.
pub fn Presence.is_overdue(self, shift: Duration, now: Moment) -> Bool {
  now - @entered > shift or now < @entered
}
