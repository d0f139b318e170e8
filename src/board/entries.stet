// How an entry by the attendant changes the board.
part of board

pub fn Board.enter(edit self, entry: Entry) {
  // It opens no tunnel but the one that passed, and removes nobody but the one who came out.
  claim @air.workings.size == old @air.workings.size
  claim every index, working in @air.workings {
    if working.state is :open(_) and working.state != (old @air).workings[index].state {
      entry is :passed(tunnel, _, _) and tunnel == (old @air).workings[index].name
    }
  }

  claim every tag, _ in old @roll.below {
    @roll.below.has(tag) or (entry is :exit(leaver, _) and leaver == tag)
  }

  // A pass counts only after the tunnel's full period, on the timer that was running when it began.
  // A failure shuts the tunnel and restarts that.
  claim every index, working in @air.workings {
    gains_nothing((old @air).workings[index], working, @now())
      or (entry is :passed(_, inspector, began)
        and began == (old @air).workings[index].state
        and is_passed((old @air).workings[index], working, inspector, @now()))
  }

  claim if entry is :failed(tunnel, _) and @mine.has_tunnel(tunnel) {
    any working in @air.workings {
      working.name == tunnel and (working.state is :closed or working.state == :clearing(@now()))
    }
  }

  // A sighting is always taken, and so is a witness's word for anyone who's below.
  claim if entry is :sighting(tag, place) { succeeds and @roll.below.get(tag)?.place == place }
  claim if entry is :sighting(tag, _) and not (old @roll).below.has(tag) {
    @roll.below.get(tag)?.entered == @now()
  }

  claim if entry is :exit(tag, _) {
    succeeds == (old @roll).below.has(tag) and not @roll.below.has(tag)
  }

  // An exit by hand is dated now, or at a last sighting that's a little ahead.
  claim invents_no_exit(old @roll, @roll)
  claim if entry is :exit(tag, _) and (old @roll).below.get(tag) is some(was) {
    dated = if 0s < was.seen - @now() <= 5s { was.seen } else { @now() }
    keeps_exit(old @roll, @roll, tag, dated, @now())
  }

  // No entry changes the time, a reading, or when a shift began, unless that's in the future.
  claim @now() == old @now() and identical(@air.readings, old @air.readings)
  claim every tag, was in old @roll.below {
    if @roll.below.get(tag) is some(presence) { presence.entered >= min(was.entered, @now()) }
  }

  claim restarts_no_shift(old @roll, @roll)
  claim delays_no_alarm(old @roll, @roll, @now())
  claim backdates_nobody(old @roll, @roll, @now())

  // Nobody in a closed tunnel is overlooked. Only their own exit or someone's word accounts for
  // them, and that word counts exactly when they're missing, haven't been caught since it began,
  // and their last place isn't closed.
  claim if overlooks_nobody(old @muster, old @roll, old @air) {
    overlooks_nobody(@muster, @roll, @air)
  }

  claim every tag, caught in old @muster.missing {
    is_still_missing(@muster, tag, caught)
      or (entry is :exit(leaver, _) and leaver == tag and succeeds)
      or (entry is :found_safe(call, _) and call.tag == tag and succeeds)
      or (entry is :crew_safe(call, _) and call.answers_for(old self, tag) and succeeds)
  }

  claim if entry is :found_safe(call, _) and (old @roll).below.get(call.tag) is some(presence) {
    succeeds
      == ((old @muster).missing.get(call.tag) is some(caught)
        and caught.latest.number < call.catches
        and not is_closed(old @air, presence.place))
  }

  claim if succeeds and entry is :exit(tag, _) { not @muster.missing.has(tag) }
  claim if succeeds and entry is :found_safe(call, _) { not @muster.missing.has(call.tag) }

  // A word for a crew accounts for all whom it answers for, and for nobody in any other crew. It's
  // refused exactly when there's nobody.
  claim if entry is :crew_safe(call, _) {
    every tag, _ in old @muster.missing {
      @muster.missing.has(tag) == not call.answers_for(old self, tag)
    }
  }

  claim if entry is :crew_safe(call, _) {
    every tag, _ in old @muster.missing {
      @muster.missing.has(tag) or are_crewmates(@mine, call.tag, tag)
    }
  }

  claim if entry is :crew_safe(call, _) {
    succeeds == any tag, _ in old @muster.missing { call.answers_for(old self, tag) }
  }

  // The muster loses rows only when it's closed, which it can be exactly when nobody is missing.
  claim if entry is :close_muster(_) { succeeds == (old @muster).missing.is_empty() }
  claim if succeeds and entry is :close_muster(_) {
    @muster.missing.is_empty() and @muster.accounted.is_empty()
  } else {
    keeps_rows(old @muster, @muster)
  }

  now = @now()
  match entry {
    :passed(tunnel, inspector, began) => {
      index = @find_working(tunnel)
      @air.pass_inspection(index, inspector, began) catch e {
        fail Refused { reason: refusal.of_pass(tunnel, e) }
      }
    }
    :failed(tunnel, _) => @air.fail_inspection(@find_working(tunnel))
    :sighting(tag, place) => {
      left = @roll.last_place(tag)
      @roll.record_undated_sighting(tag, place, now)
      @muster.check(tag, @roll.below[tag].place, :move(left), @air, edit @news)
    }
    :exit(tag, witness) => {
      // A witness is believed even if the clock has been set back to before the last sighting.
      at = max(now, @roll.below.get(tag)?.seen else now)
      @record_exit(tag, at, Account { at: now, how: :seen_out(witness) })
    }
    // There's no news of these, since the entry's own line in the logbook says it all.
    :found_safe(call, speaker) => {
      if call.refusal_for_one(self) is some(reason) { fail Refused { reason } }
      _ = @muster.account_for(call.tag, Account { at: now, how: :word_of(speaker) })
    }
    :crew_safe(call, speaker) => {
      tags = call.covered(self)
      if tags.is_empty() { fail Refused { reason: call.refusal_for_crew(self) } }
      account_for_each(tags, Account { at: now, how: :word_of(speaker) }, edit @muster)
    }
    :close_muster(_) => {
      if not @muster.missing.is_empty() { fail refusal.still_missing(self) }
      @muster.close()
    }
  }
}

fn Board.find_working(self, tunnel: Str) -> Size {
  @air.workings.find_where(working => working.name == tunnel)
    else fail refusal.not_on_map("tunnel", tunnel)
}
