// Who has been caught by lost air, and which of them are still missing.
import json { Json }
import ./air { Air }
import ./mine { Name }
import ./news { News }
import ./roll { Roll }
import ./wording

// No other catch has the same number, even on an earlier muster.
pub data Caught { number: Size, tag: Text, tunnel: Text, at: Moment, cause: Text }

// When and how someone was accounted for.
pub data Account { at: Moment, how: How }

pub type How =
  | out_by(exit: Text)
  | seen_out(witness: Name)
  | seen_at(place: Text)
  | word_of(speaker: Name)

pub data Accounted { caught: Caught, account: Account }

pub type Muster {
  pub readonly missing: Map<Text, Caught> = Map(),
  pub readonly accounted: List<Accounted> = [],
  pub readonly catches: Size = 0,
  // Until a new board has read the waiting reports, it knows nothing of the air at their dates.
  pub readonly is_new: Bool = false,
}
  // No row is lost until the muster is closed, and only an account ends MISSING.
  claim every pub method except [close] { keeps_rows(old self, self) }
  claim every pub method except [account_for] { accounts_for_nobody(old self, self) }

pub Muster is Json

// Each catch is still on the muster, and each account is too.
pub spec fn keeps_rows(before: Muster, after: Muster) -> Bool {
  (every row in before.accounted { after.accounted.has(row) })
    and (every tag, caught in before.missing {
      after.missing.get(tag) == some(caught) or any row in after.accounted { row.caught == caught }
    })
}

// Whoever was missing still is, by the same catch.
pub spec fn accounts_for_nobody(before: Muster, after: Muster) -> Bool {
  every tag, caught in before.missing { after.missing.get(tag) == some(caught) }
}

pub spec fn is_closed(air: Air, place: Text) -> Bool {
  any working in air.workings { working.name == place and working.state is :closed }
}

// Anyone whose last place is a closed tunnel is missing.
pub spec fn overlooks_nobody(muster: Muster, roll: Roll, air: Air) -> Bool {
  every tag, presence in roll.below {
    if is_closed(air, presence.place) { muster.missing.has(tag) }
  }
}

pub fn Muster.new(is_new: Bool) -> Muster { Muster { is_new } }

pub fn Muster.begin(edit self) { @is_new = false }

// Catches this person if their last place is a closed tunnel, unless they're missing already.
pub fn Muster.check(edit self, tag: Text, place: Text, air: Air, edit news: List<News>) {
  claim @missing.has(tag) == ((old @missing).has(tag) or is_closed(air, place))
  claim if not (old @missing).has(tag) and @missing.get(tag) is some(caught) {
    caught.tag == tag and caught.tunnel == place and caught.at == air.now
  }

  working = air.closed_working(place) else return
  if @missing.has(tag) { return }

  cause = wording.cause(air, working)
  caught = Caught { number: @catches, tag, tunnel: place, at: air.now, cause }
  @catches += 1
  @missing[tag] = caught
  news.push(News { at: air.now, happening: :caught(caught) })
}

pub fn Muster.check_everyone(edit self, roll: Roll, air: Air, edit news: List<News>) {
  claim overlooks_nobody(self, roll, air)
  claim news.size >= old news.size and (identical(self, old self) or not news.is_empty())

  for tag, presence in roll.below { @check(tag, presence.place, air, edit news) }
}

// Returns false if they weren't missing.
pub fn Muster.account_for(edit self, tag: Text, account: Account) -> Bool {
  claim not @missing.has(tag)
  claim every other: Text {
    other == tag or @missing.get(other) == (old @missing).get(other)
  }

  caught = @missing.swap_remove(tag) else return false
  @accounted.push(Accounted { caught, account })
  true
}

pub fn Muster.close(edit self) {
  require @missing.is_empty()

  @accounted.clear()
}

pub fn How.words(self) -> Text {
  match self {
    :out_by(exit) => "out by {exit}"
    :seen_out(witness) => "seen out by {witness}"
    :seen_at(place) => "seen at {place}"
    :word_of(speaker) => "safe, says {speaker}"
  }
}
