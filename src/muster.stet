// Who has been caught by lost air, and which of them are still missing.
import json { Json }
import ./air { Air }
import ./mine { Name }
import ./news { News }
import ./roll { Roll }
import ./wording

// No other catch has the same number, even on an earlier muster.
pub data Caught { number: Size, tag: Text, tunnel: Text, at: Moment, cause: Text }

// When and how someone was accounted for.
pub data Account { at: Moment, how: How }

pub type How =
  | out_by(exit: Text)
  | seen_out(witness: Name)
  | seen_at(place: Text)
  | word_of(speaker: Name)

pub data Accounted { caught: Caught, account: Account }

pub type Muster {
  pub readonly missing: Map<Text, Caught> = Map(),
  pub readonly accounted: List<Accounted> = [],
  catches: Size = 0,
  // Until a new board has read the waiting reports, it knows nothing of the air at their dates.
  pub readonly is_new: Bool = false,
}

pub Muster is Json

pub fn Muster.new(is_new: Bool) -> Muster { Muster { is_new } }

pub fn Muster.begin(edit self) { @is_new = false }

// Catches this person if their last place is a closed tunnel, unless they're missing already.
pub fn Muster.check(edit self, tag: Text, place: Text, air: Air, edit news: List<News>) {
  working = air.closed_working(place) else return
  if @missing.has(tag) { return }

  cause = wording.cause(air, working)
  caught = Caught { number: @catches, tag, tunnel: place, at: air.now, cause }
  @catches += 1
  @missing[tag] = caught
  news.push(News { at: air.now, happening: :caught(caught) })
}

pub fn Muster.check_everyone(edit self, roll: Roll, air: Air, edit news: List<News>) {
  for tag, presence in roll.below { @check(tag, presence.place, air, edit news) }
}

// Returns false if they weren't missing.
pub fn Muster.account_for(edit self, tag: Text, account: Account) -> Bool {
  caught = @missing.swap_remove(tag) else return false
  @accounted.push(Accounted { caught, account })
  true
}

pub fn Muster.close(edit self) {
  require @missing.is_empty()

  @accounted.clear()
}

pub fn How.words(self) -> Text {
  match self {
    :out_by(exit) => "out by {exit}"
    :seen_out(witness) => "seen out by {witness}"
    :seen_at(place) => "seen at {place}"
    :word_of(speaker) => "safe, says {speaker}"
  }
}
