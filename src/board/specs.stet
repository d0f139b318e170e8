// The terms that the board's claims are written in. None of this is ever run.
part of board

pub spec fn opens_nothing(before: Air, after: Air) -> Bool {
  after.workings.size == before.workings.size and every index, working in after.workings {
    working.state is not :open(_) or working.state == before.workings[index].state
  }
}

// A tunnel keeps its inspection, or the time on its timer, only if what was known before gave it
// good air at every moment since.
spec fn hides_no_break(before: Air, after: Air) -> Bool {
  every moment: Moment {
    every working in after.workings {
      if before.now <= moment <= after.now
          and working.state is not :closed
          and working.state != :clearing(after.now) {
        before.readings.is_ventilated(working.upstream, moment)
      }
    }
  }
}

spec fn is_passed(before: Working, after: Working, inspector: Name, now: Moment) -> Bool {
  before.state is :clearing(since)
    and now - since >= before.period
    and after.state == :open(Inspection { inspector, at: now })
}

spec fn is_since_exit(roll: Roll, tag: Text, moment: Moment) -> Bool {
  if roll.exits.get(tag) is some(exit) { moment > exit }
}

// A shift's start only moves back, and never as far as that tag's latest exit.
spec fn restarts_no_shift(before: Roll, after: Roll) -> Bool {
  every tag, was in before.below {
    if after.below.get(tag) is some(presence) and presence.entered != was.entered {
      presence.entered < was.entered and is_since_exit(before, tag, presence.entered)
    }
  }
}

// From now on, anyone who's still below is overdue whenever they would have been.
spec fn delays_no_alarm(before: Roll, after: Roll, now: Moment) -> Bool {
  every tag, was in before.below {
    every shift: Duration, moment: Moment {
      if after.below.get(tag) is some(presence)
          and moment >= now
          and was.is_overdue(shift, moment) {
        presence.is_overdue(shift, moment)
      }
    }
  }
}

// The later of this exit and the one before is on record, unless that one is in the future.
spec fn keeps_exit(before: Roll, after: Roll, tag: Text, at: Moment, now: Moment) -> Bool {
  after.exits.get(tag) == some(match before.exits.get(tag) {
    some(was) if was - now <= 5s => max(was, at)
    else => at
  })
}

spec fn invents_no_exit(before: Roll, after: Roll) -> Bool {
  every tag: Text {
    after.exits.get(tag) == before.exits.get(tag)
      or (before.below.has(tag) and not after.below.has(tag))
  }
}

// A last sighting's date moves back only if it's in the future, and then only to the present.
spec fn backdates_nobody(before: Roll, after: Roll, now: Moment) -> Bool {
  every tag, was in before.below {
    if after.below.get(tag) is some(presence) and presence.seen < was.seen {
      was.seen - now > 5s and now - presence.seen <= 5s
    }
  }
}

// A stop's date moves when the clock is set back.
spec fn was_on_record(air: Air, fan: Text, kept: FanReport) -> Bool {
  air.readings.fans.get(fan) is some(was)
    and was.is_running == kept.is_running
    and (was.at == kept.at or not kept.is_running)
}

// A stop or bad air is on record, and only a report that's dated after `moment` can end it.
spec fn is_stopped_until(air: Air, fan: Text, moment: Moment) -> Bool {
  air.readings.fans.get(fan) is some(kept) and not kept.is_running and kept.at >= moment
}

spec fn is_bad_until(air: Air, sensor: Sensor, moment: Moment) -> Bool {
  air.readings.gases.get(sensor) is some(kept) and not kept.is_safe and kept.at >= moment
}

// Nobody has left the list, no fan is newly known to be running, and no stop or bad air has ended.
pub spec fn has_no_good_news(before: Board, after: Board) -> Bool {
  (every tag, _ in before.roll.below { after.roll.below.has(tag) })
    and (every name, kept in after.air.readings.fans {
      not kept.is_running or before.air.readings.fans.get(name) == some(kept)
    })
    and (every name, was in before.air.readings.fans {
      was.is_running or (after.air.readings.fans.get(name) is some(kept) and not kept.is_running)
    })
    and (every sensor, was in before.air.readings.gases {
      was.is_safe or (after.air.readings.gases.get(sensor) is some(kept) and not kept.is_safe)
    })
}

spec fn goes_back(board: Board, fan: Text, date: Moment) -> Bool {
  board.phase is :catching_up(backlog)
    and backlog.latest.get(fan) is some(latest)
    and latest - date > 5s
}

spec fn closes_downstream(air: Air, fan: Text) -> Bool {
  every working in air.workings {
    working.state is :closed or not working.upstream.fans.has(fan)
  }
}

spec fn is_safe_place(board: Board, place: Text) -> Bool {
  board.mine.has_exit(place)
    or any working in board.air.workings { working.name == place and working.state is :open(_) }
}

spec fn is_safe_air(mine: Mine, gas: Text, value: Text) -> Bool {
  mine.gas(gas) is some(limits) and limits.is_safe(value)
}

spec fn is_bad_air(mine: Mine, tunnel: Text, gas: Text, value: Text) -> Bool {
  mine.has_tunnel(tunnel) and mine.gas(gas) is some(limits) and not limits.is_safe(value)
}

// A change to the air may catch people, but it moves nobody, accounts for nobody and opens nothing.
spec fn changes_only_air(before: Board, after: Board) -> Bool {
  identical(after.roll, before.roll)
    and identical(after.mine, before.mine)
    and after.is_new() == before.is_new()
    and identical(after.muster.accounted, before.muster.accounted)
    and accounts_for_nobody(before.muster, after.muster)
    and after.air.workings.size == before.air.workings.size
    and every index, working in after.air.workings {
      gains_nothing(before.air.workings[index], working, after.now())
    }
}
