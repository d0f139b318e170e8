// How a report from the equipment changes the board.
part of board

// The board's time moves only as far as the report's. So after a restart, the reports that were
// waiting show whether each fan kept running, just as if the board had been watching.
// `is_torn` says that the report was found at the end of a torn line.
pub fn Board.apply(edit self, report: Report, clock: Moment, is_torn: Bool = false) {
  // A report removes nobody but the person whom it shows leaving by one of the mine's exits.
  claim every tag, _ in old @roll.below {
    @roll.below.has(tag)
      or (report.event is :exit(leaver, exit) and leaver == tag and @mine.has_exit(exit))
  }

  // Nor does it remove anyone who was seen after that, whatever order the reports came in.
  claim every tag, was in old @roll.below { @roll.below.has(tag) or report.at >= was.seen }
  claim backdates_nobody(old @roll, @roll, @now())
  claim if report.event is :sighting(tag, _) and report.at - clock <= 5s {
    @roll.below.get(tag) is some(presence) and presence.seen >= report.at
  }

  // A shift starts no later than any sighting since that tag's latest exit, and only such a
  // sighting moves it.
  claim if report.event is :sighting(tag, _)
      and report.at - clock <= 5s
      and is_since_exit(old @roll, tag, report.at) {
    @roll.below.get(tag) is some(presence) and presence.entered <= report.at
  }

  claim every tag, was in old @roll.below {
    if @roll.below.get(tag) is some(presence) and presence.entered != was.entered {
      report.event is :sighting(seen, _)
        and seen == tag
        and (presence.entered == report.at or report.at - clock > 5s)
    }
  }

  claim restarts_no_shift(old @roll, @roll)
  claim delays_no_alarm(old @roll, @roll, @now())
  claim invents_no_exit(old @roll, @roll)
  claim if succeeds and report.event is :exit(tag, _) {
    keeps_exit(old @roll, @roll, tag, report.at, @now())
  }

  // A shift begins no later than the sighting that starts it, and the latest sighting gives the
  // place.
  claim if report.event is :sighting(tag, place) and @roll.below.get(tag) is some(presence) {
    match (old @roll).below.get(tag) {
      none => presence.place == place and presence.entered <= report.at
      some(was) => presence.place == place or report.at < was.seen
    }
  }

  // Nobody's record gets ahead of the board's time, where it would lengthen their shift and hide
  // the sightings that are still to be read.
  claim every tag, presence in @roll.below {
    match (old @roll).below.get(tag) {
      none => presence.entered <= @now() and presence.seen - @now() <= 5s
      some(was) => presence.seen <= was.seen or presence.seen - @now() <= 5s
    }
  }

  // Bad news is acted on, whatever its date.
  claim if @is_bad_news(report.event) { succeeds }
  claim if report.event is :sighting(tag, _) { @roll.below.has(tag) }
  claim if report.event is :fan(fan, false) and @mine.has_fan(fan) { closes_downstream(@air, fan) }

  claim if report.event is :gas(tunnel, gas, value) and is_bad_air(@mine, tunnel, gas, value) {
    every working in @air.workings {
      working.state is :closed or not working.upstream.tunnels.has(tunnel)
    }
  }

  // So is a waiting report that goes back by over 5 seconds, whatever it says.
  claim if report.event is :fan(fan, _)
      and @mine.has_fan(fan)
      and goes_back(old self, fan, report.at) {
    @air.readings.doubted.has(fan) and closes_downstream(@air, fan)
  }

  // Neither bad news nor a report that's refused makes the mine look safer.
  claim if fails or @is_bad_news(report.event) { has_no_good_news(old self, self) }

  // A fan counts as running only on its own word, and no later than it said so.
  claim every name, kept in @air.readings.fans {
    was_on_record(old @air, name, kept)
      or (report.event == :fan(name, kept.is_running) and kept.at <= report.at)
  }

  // Bad news keeps its date, unless that's in the future.
  claim if report.event is :fan(fan, false) and @mine.has_fan(fan) {
    is_stopped_until(@air, fan, min(report.at, clock))
  }

  claim if report.event is :gas(tunnel, gas, value) and is_bad_air(@mine, tunnel, gas, value) {
    is_bad_until(@air, Sensor { tunnel, gas }, min(report.at, clock))
  }

  // It ends only with later good news from the same fan or sensor.
  claim every name, was in old @air.readings.fans {
    was.is_running
      or is_stopped_until(@air, name, min(was.at, clock))
      or (report.event == :fan(name, true) and report.at > min(was.at, clock))
  }

  claim every sensor, was in old @air.readings.gases {
    was.is_safe
      or is_bad_until(@air, sensor, min(was.at, clock))
      or (report.event is :gas(tunnel, gas, value)
        and sensor == Sensor { tunnel, gas }
        and is_safe_air(@mine, gas, value)
        and report.at > min(was.at, clock))
  }

  // The board's time reaches the report's, and goes no further.
  claim if old @now() <= clock and report.at <= clock { @now() == max(old @now(), report.at) }
  claim @now() <= max(old @now(), clock)

  // It gets there before the report counts. So a timer starts no earlier than the report, and a fan
  // that speaks again can't hide the silence before it.
  claim every index, working in @air.workings {
    gains_nothing((old @air).workings[index], working, @now())
  }

  claim hides_no_break(old @air, @air)

  // A report accounts for someone only if it's their own accepted exit, or a later sighting on a
  // whole line that puts them in a safe place.
  claim every tag, caught in old @muster.missing {
    is_still_missing(@muster, tag, caught)
      or (report.event is :exit(leaver, _) and leaver == tag and succeeds)
      or (report.event is :sighting(seen, place)
        and seen == tag
        and not is_torn
        and caught.latest.at < report.at
        and report.at - @now() <= 5s
        and @roll.below.get(tag)?.place == place
        and is_safe_place(self, place))
  }

  Timing { is_postdated, date, board_time } = Timing.of(report.at, @now(), clock)
  if board_time != @now() { @set_clock(board_time) }

  prove changes_only_air(old self, self)
  match report.event {
    :sighting(tag, place) => {
      @check_sighting_date(tag, place, report.at)
      @report_sighting(tag, place, if is_postdated { none } else { date }, is_torn)
      prove every other, caught in old @muster.missing {
        is_still_missing(@muster, other, caught)
          or (other == tag
            and not is_torn
            and not is_postdated
            and caught.latest.at < report.at
            and report.at - @now() <= 5s
            and @roll.below.get(tag)?.place == place
            and is_safe_place(self, place))
      }
    }
    :exit(tag, exit) => {
      if not @mine.has_exit(exit) { fail refusal.not_on_map("exit", exit) }
      if is_postdated { fail refusal.postdated() }
      @record_exit(tag, date, Account { at: date, how: :out_by(exit) })
    }
    :fan(fan, _) if not @mine.has_fan(fan) => fail refusal.not_on_map("fan", fan)
    :fan(fan, true) => {
      @check_fan_date(fan, report.at)
      if is_postdated { fail refusal.postdated() }
      @report_fan(fan, FanReport { at: date, is_running: true })
    }
    // The stop counts first, so that it's the cause that's recorded.
    :fan(fan, false) => {
      @report_fan(fan, FanReport { at: date, is_running: false })
      @check_fan_date(fan, report.at)
    }
    :gas(tunnel, gas, value) => {
      if not @mine.has_tunnel(tunnel) { fail refusal.not_on_map("tunnel", tunnel) }
      limits = @mine.gas(gas) else fail refusal.not_on_map("gas", gas)
      is_safe = limits.is_safe(value)
      if is_postdated and is_safe { fail refusal.postdated() }
      @report_gas(Sensor { tunnel, gas }, GasReading { at: date, is_safe, value })
    }
  }

  prove report.event is :sighting(_, _) | :exit(_, _) or accounts_for_nobody(old @muster, @muster)
}

// A sighting, or a stop or bad air that the map can place. `apply` refuses none of them.
pub fn Board.is_bad_news(self, event: Event) -> Bool {
  match event {
    :sighting(_, _) => true
    :exit(_, _) => false
    :fan(fan, is_running) => @mine.has_fan(fan) and not is_running
    :gas(tunnel, gas, value) =>
      @mine.has_tunnel(tunnel) and @mine.gas(gas) is some(limits) and not limits.is_safe(value)
  }
}

// `at` is none if the report's own date can't be used.
fn Board.report_sighting(edit self, tag: Text, place: Text, at: Moment?, is_torn: Bool) {
  claim identical(@air, old @air) and identical(@mine, old @mine)
  claim @is_new() == old @is_new() and keeps_rows(old @muster, @muster)
  claim every other, caught in old @muster.missing {
    is_still_missing(@muster, other, caught)
      or (other == tag
        and not is_torn
        and at is some(date)
        and caught.latest.at < date
        and @roll.below.get(tag)?.place == place
        and is_safe_place(self, place))
  }

  (now, left) = (@now(), @roll.last_place(tag))
  if at is some(date) {
    if not is_torn and @shows_safe(tag, place, date) {
      account = Account { at: date, how: :seen_at(place) }
      account_for(tag, account, now, edit @muster, edit @news)
    }

    @roll.record_sighting(tag, place, date, now)
  } else {
    @roll.record_undated_sighting(tag, place, now)
  }

  if @phase is not :new {
    @muster.check(tag, @roll.below[tag].place, :move(left), @air, edit @news)
  }
}

// Whether a sighting is after this person's latest catch, and makes their last place a safe one.
fn Board.shows_safe(self, tag: Text, place: Text, at: Moment) -> Bool {
  @muster.missing.get(tag) is some(caught)
    and at > caught.latest.at
    and @roll.is_latest(tag, at, @now())
    and (@mine.has_exit(place) or @air.is_open(place))
}

fn Board.record_exit(edit self, tag: Text, at: Moment, account: Account) {
  @roll.record_exit(tag, at, @now()) catch e { fail Refused { reason: e.message } }
  account_for(tag, account, @air.now, edit @muster, edit @news)
}
