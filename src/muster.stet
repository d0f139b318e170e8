// Who has been caught by lost air, and which of them are still missing.
import json { Json }
import ./air { Air }
import ./cause { Cause, Change, is_new_cause }
import ./mine { Name }
import ./news { News }
import ./readings { Source }
import ./roll { Roll }

// Catches are numbered in order, even from one muster to the next.
pub data Catch { number: Size, at: Moment }

// Someone's row, with the number, place and time of its first catch. `causes` has each source once,
// as it was first seen.
pub data Caught {
  number: Size,
  tag: Text,
  tunnel: Text,
  at: Moment,
  causes: List<Cause>,
  latest: Catch,
}

pub Caught is Json {
  version = 2
  fn upgrade(take old: CaughtV1) -> Caught {
    CaughtV1 { number, tag, tunnel, at, cause: words } = take old
    Caught {
      number,
      tag,
      tunnel,
      at,
      causes: cause.parse_list(words),
      latest: Catch { number, at },
    }
  }
}

data CaughtV1 { number: Size, tag: Text, tunnel: Text, at: Moment, cause: Text }

pub CaughtV1 is Json

// When and how someone was accounted for.
pub data Account { at: Moment, how: How }

pub type How =
  | out_by(exit: Text)
  | seen_out(witness: Name)
  | seen_at(place: Text)
  | word_of(speaker: Name)

pub data Accounted { caught: Caught, account: Account }

pub type Muster {
  pub readonly missing: Map<Text, Caught> = Map(),
  pub readonly accounted: List<Accounted> = [],
  pub readonly catches: Size = 0,
}
  // A catch comes after every word that has been begun so far.
  claim every _, caught in @missing { caught.latest.number < @catches }
  claim every pub method { @catches >= old @catches }

  // No row is lost until the muster is closed, and only an account ends MISSING.
  claim every pub method except [close] { keeps_rows(old self, self) }
  claim every pub method except [account_for] { accounts_for_nobody(old self, self) }

// It's the same row, with the causes that it had and a latest catch that's no earlier.
pub spec fn is_same_row(before: Caught, after: Caught) -> Bool {
  after.number == before.number
    and after.tag == before.tag
    and after.tunnel == before.tunnel
    and after.at == before.at
    and after.latest.number >= before.latest.number
    and after.latest.at >= before.latest.at
    and after.causes.size >= before.causes.size
    and after.causes[..before.causes.size] == before.causes
}

pub spec fn is_still_missing(muster: Muster, tag: Text, caught: Caught) -> Bool {
  muster.missing.get(tag) is some(kept) and is_same_row(caught, kept)
}

// Each row is still on the muster, and each account is too.
pub spec fn keeps_rows(before: Muster, after: Muster) -> Bool {
  (every row in before.accounted { after.accounted.has(row) })
    and (every tag, caught in before.missing {
      is_still_missing(after, tag, caught)
        or any row in after.accounted { is_same_row(caught, row.caught) }
    })
}

// Whoever was missing still is, on the same row.
pub spec fn accounts_for_nobody(before: Muster, after: Muster) -> Bool {
  every tag, caught in before.missing { is_still_missing(after, tag, caught) }
}

pub spec fn is_closed(air: Air, place: Text) -> Bool {
  any working in air.workings { working.name == place and working.state is :closed }
}

// Anyone whose last place is a closed tunnel is missing.
pub spec fn overlooks_nobody(muster: Muster, roll: Roll, air: Air) -> Bool {
  every tag, presence in roll.below {
    if is_closed(air, presence.place) { muster.missing.has(tag) }
  }
}

pub fn Muster.new() -> Muster { Muster {} }

pub fn Muster.resume(
  take missing: Map<Text, Caught>,
  take accounted: List<Accounted>,
  catches: Size,
) -> Muster {
  proved require every _, caught in missing { caught.latest.number < catches }

  Muster { missing, accounted, catches }
}

// Catches this person if their last place is a closed tunnel. If they're missing already, that
// takes a cause which the change has brought, or which their row lacks.
pub fn Muster.check(
  edit self,
  tag: Text,
  place: Text,
  change: Change,
  air: Air,
  edit news: List<News>,
) {
  claim @missing.has(tag) == ((old @missing).has(tag) or is_closed(air, place))
  claim if not (old @missing).has(tag) and @missing.get(tag) is some(caught) {
    caught.tag == tag
      and caught.tunnel == place
      and caught.at == air.now
      and caught.latest == Catch { number: old @catches, at: air.now }
  }

  // After a new cause, their latest catch is later than any word that has been begun, or any date
  // that has passed.
  claim every source: Source {
    if is_new_cause(air, place, source, change) {
      @missing.get(tag) is some(caught)
        and caught.latest.number == old @catches
        and caught.latest.at >= air.now
    }
  }

  claim identical(@accounted, old @accounted)

  working = air.closed_working(place) else return
  (number, at) = (@catches, air.now)
  if edit @missing.get(tag) is some(caught) {
    var fresh = cause.sources(air, working)
    before = change.sources_before(air, place, fresh)
    fresh.retain(source => not before.has(source) or not caught.lists(source))
    if fresh.is_empty() { return }

    causes = cause.described(air, fresh)
    unlisted = causes.filter(cause => not caught.lists(cause.source))
    caught.causes.append(unlisted)

    // If the clock has been set back, an earlier catch may have the later date.
    caught.latest = Catch { number, at: max(at, caught.latest.at) }
    news.push(News { at, happening: :caught_again(tag, place, causes) })
  } else {
    causes = cause.all_of(air, working)
    @missing[tag] = Caught { number, tag, tunnel: place, at, causes, latest: Catch { number, at } }
    news.push(News { at, happening: :caught(tag, place, causes) })
  }

  @catches += 1
}

fn Caught.lists(self, source: Source) -> Bool { @causes.any(cause => cause.source == source) }

pub fn Muster.check_everyone(
  edit self,
  roll: Roll,
  change: Change,
  air: Air,
  edit news: List<News>,
) {
  claim overlooks_nobody(self, roll, air) and identical(@accounted, old @accounted)
  claim news.size >= old news.size and (identical(self, old self) or not news.is_empty())

  for tag, presence in roll.below { @check(tag, presence.place, change, air, edit news) }
}

// Returns false if they weren't missing.
pub fn Muster.account_for(edit self, tag: Text, account: Account) -> Bool {
  claim not @missing.has(tag)
  claim every other: Text {
    other == tag or @missing.get(other) == (old @missing).get(other)
  }

  caught = @missing.swap_remove(tag) else return false
  @accounted.push(Accounted { caught, account })
  true
}

pub fn Muster.close(edit self) {
  require @missing.is_empty()

  @accounted.clear()
}

pub fn How.words(self) -> Text {
  match self {
    :out_by(exit) => "out by {exit}"
    :seen_out(witness) => "seen out by {witness}"
    :seen_at(place) => "seen at {place}"
    :word_of(speaker) => "safe, says {speaker}"
  }
}
