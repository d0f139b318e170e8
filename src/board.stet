// All that the board knows, and how each report and entry changes it. There are no ports here, so
// the caller says what the computer's clock reads.
import ./air {
  Air, Inspection, Working, follows_map, gains_nothing, has_fresh_timers, is_carried_over,
  only_closes,
}
import ./backlog { Backlog, step_back }
import ./call { are_crewmates }
import ./cause { Change }
import ./entry { Entry }
import ./excerpt
import ./mine { Mine, Name }
import ./muster {
  Account, Muster, accounts_for_nobody, is_closed, is_still_missing, keeps_rows, keeps_rows_twice,
  overlooks_nobody,
}
import ./news { News }
import ./readings { FanReport, GasReading, Sensor, is_adopted }
import ./report { Event, Refused, Report, clock_tolerance }
import ./roll { Roll }
import ./roll_call
import ./wording

// How far the board has got with the reports that were there when it started.
pub type Phase =
  // It has never read them. It knows nothing of the air at their dates, so they catch nobody.
  | new
  // It was restarted, and is reading those that waited while it was off.
  | catching_up(Backlog)
  | running

pub type Board {
  pub readonly mine: Mine,
  pub readonly roll: Roll,
  pub readonly air: Air,
  pub readonly muster: Muster,
  // What has happened since `take_news` was last called.
  pub readonly news: List<News> = [],
  phase: Phase,
}
  // The air is always judged by the map that the board was started with, and never an earlier one.
  claim follows_map(@air, @mine)
  claim every pub method { identical(@mine, old @mine) }

  // Neither a report nor the passing of time opens a tunnel.
  claim every pub method except [enter] { opens_nothing(old @air, @air) }

  // Anyone whose last place is closed is missing. Only an entry takes a row off the muster, and
  // only a report or an entry accounts for anyone.
  claim @is_new() or overlooks_nobody(@muster, @roll, @air)
  claim every pub method { old @is_new() or not @is_new() }
  claim every pub method except [enter] { keeps_rows(old @muster, @muster) }
  claim every pub method except [apply, enter] { accounts_for_nobody(old @muster, @muster) }

pub spec fn opens_nothing(before: Air, after: Air) -> Bool {
  after.workings.size == before.workings.size and every index, working in after.workings {
    working.state is not :open(_) or working.state == before.workings[index].state
  }
}

// A tunnel keeps its inspection, or the time on its timer, only if what was known before gave it
// good air at every moment since.
spec fn hides_no_break(before: Air, after: Air) -> Bool {
  every moment: Moment {
    every working in after.workings {
      if before.now <= moment <= after.now
          and working.state is not :closed
          and working.state != :clearing(after.now) {
        before.readings.is_ventilated(working.upstream, moment)
      }
    }
  }
}

spec fn is_passed(before: Working, after: Working, inspector: Name, now: Moment) -> Bool {
  before.state is :clearing(since)
    and now - since >= before.period
    and after.state == :open(Inspection { inspector, at: now })
}

spec fn is_since_exit(roll: Roll, tag: Text, moment: Moment) -> Bool {
  if roll.exits.get(tag) is some(exit) { moment > exit }
}

// A shift's start only moves back, and never as far as that tag's latest exit.
spec fn restarts_no_shift(before: Roll, after: Roll) -> Bool {
  every tag, was in before.below {
    if after.below.get(tag) is some(presence) and presence.entered != was.entered {
      presence.entered < was.entered and is_since_exit(before, tag, presence.entered)
    }
  }
}

// From now on, anyone who's still below is overdue whenever they would have been.
spec fn delays_no_alarm(before: Roll, after: Roll, now: Moment) -> Bool {
  every tag, was in before.below {
    every shift: Duration, moment: Moment {
      if after.below.get(tag) is some(presence)
          and moment >= now
          and was.is_overdue(shift, moment) {
        presence.is_overdue(shift, moment)
      }
    }
  }
}

// The later of this exit and the one before is on record, unless that one is in the future.
spec fn keeps_exit(before: Roll, after: Roll, tag: Text, at: Moment, now: Moment) -> Bool {
  after.exits.get(tag) == some(match before.exits.get(tag) {
    some(was) if was - now <= 5s => max(was, at)
    else => at
  })
}

spec fn invents_no_exit(before: Roll, after: Roll) -> Bool {
  every tag: Text {
    after.exits.get(tag) == before.exits.get(tag)
      or (before.below.has(tag) and not after.below.has(tag))
  }
}

// A last sighting's date moves back only if it's in the future, and then only to the present.
spec fn backdates_nobody(before: Roll, after: Roll, now: Moment) -> Bool {
  every tag, was in before.below {
    if after.below.get(tag) is some(presence) and presence.seen < was.seen {
      was.seen - now > 5s and now - presence.seen <= 5s
    }
  }
}

// A stop's date moves when the clock is set back.
spec fn was_on_record(air: Air, fan: Text, kept: FanReport) -> Bool {
  air.readings.fans.get(fan) is some(was)
    and was.is_running == kept.is_running
    and (was.at == kept.at or not kept.is_running)
}

// A stop or bad air is on record, and only a report that's dated after `moment` can end it.
spec fn is_stopped_until(air: Air, fan: Text, moment: Moment) -> Bool {
  air.readings.fans.get(fan) is some(kept) and not kept.is_running and kept.at >= moment
}

spec fn is_bad_until(air: Air, sensor: Sensor, moment: Moment) -> Bool {
  air.readings.gases.get(sensor) is some(kept) and not kept.is_safe and kept.at >= moment
}

// Nobody has left the list, no fan is newly known to be running, and no stop or bad air has ended.
pub spec fn has_no_good_news(before: Board, after: Board) -> Bool {
  (every tag, _ in before.roll.below { after.roll.below.has(tag) })
    and (every name, kept in after.air.readings.fans {
      not kept.is_running or before.air.readings.fans.get(name) == some(kept)
    })
    and (every name, was in before.air.readings.fans {
      was.is_running or (after.air.readings.fans.get(name) is some(kept) and not kept.is_running)
    })
    and (every sensor, was in before.air.readings.gases {
      was.is_safe or (after.air.readings.gases.get(sensor) is some(kept) and not kept.is_safe)
    })
}

spec fn goes_back(board: Board, fan: Text, date: Moment) -> Bool {
  board.phase is :catching_up(backlog)
    and backlog.latest.get(fan) is some(latest)
    and latest - date > 5s
}

spec fn closes_downstream(air: Air, fan: Text) -> Bool {
  every working in air.workings {
    working.state is :closed or not working.upstream.fans.has(fan)
  }
}

spec fn is_safe_place(board: Board, place: Text) -> Bool {
  board.mine.has_exit(place)
    or any working in board.air.workings { working.name == place and working.state is :open(_) }
}

spec fn is_safe_air(mine: Mine, gas: Text, value: Text) -> Bool {
  mine.gas(gas) is some(limits) and limits.is_safe(value)
}

spec fn is_bad_air(mine: Mine, tunnel: Text, gas: Text, value: Text) -> Bool {
  mine.has_tunnel(tunnel) and mine.gas(gas) is some(limits) and not limits.is_safe(value)
}

pub fn Board.new(take mine: Mine, clock: Moment) -> Board {
  claim result.roll.below.is_empty() and identical(result.mine, old mine)
  claim every working in result.air.workings {
    working.state is :closed or working.state == :clearing(clock)
  }

  air = Air.new(mine, clock)
  Board { mine, roll: Roll.new(), air, muster: Muster.new(), phase: :new }
}

// `is_new` says that the board was saved before it had ever read its reports.
pub fn Board.resume(
  take mine: Mine,
  take roll: Roll,
  saved: Air,
  take muster: Muster,
  is_new: Bool = false,
) -> Board {
  // A restart loses nobody, reopens nothing, and forgets no stopped fan or bad air.
  claim identical(result.roll, old roll) and identical(result.mine, old mine)
  claim result.now() == saved.now and result.is_new() == is_new
  claim every working in result.air.workings { is_carried_over(working, saved) }
  claim is_adopted(result.air.readings, saved.readings, result.mine)
  claim keeps_rows(old muster, result.muster) and accounts_for_nobody(old muster, result.muster)

  air = Air.resume(mine, saved)
  var news = closings(air.closed_since(saved), air)
  muster.check_everyone(roll, :restart(saved), air, edit news)

  phase: Phase = if is_new { :new } else { :catching_up(Backlog.new(saved.readings)) }
  Board { mine, roll, air, muster, news, phase }
}

// The reports that follow are from the top of a log, which may repeat some that the board has had.
pub fn Board.forget_backlog(edit self) {
  if @phase is :catching_up(_) { @phase = :running }
}

// Every report so far has been read, and the board has reached the present.
pub fn Board.start_running(edit self) {
  claim identical(@roll, old @roll) and @now() == old @now() and @phase is :running

  closed = @air.end_doubts()
  note_break(closed, :nothing, @phase, @air, @roll, edit @muster, edit @news)
  if @is_new() { @muster.check_everyone(@roll, :nothing, @air, edit @news) }
  @phase = :running
}

pub fn Board.is_new(self) -> Bool { @phase is :new }

pub fn Board.take_news(edit self) -> List<News> {
  claim identical(result, old @news) and identical(self, Board { ..old self, news: [] })

  replace(edit @news, [])
}

fn closings(closed: [Working], air: Air) -> List<News> {
  closed.map(working => News {
    at: air.now,
    happening: :closing(working.name, cause.all_of(air, working)),
  })
}

// This follows each change to the air, since the very next one may end the break. A source may
// have failed and closed nothing, because its tunnels were closed already.
fn note_break(
  closed: [Working],
  change: Change,
  phase: Phase,
  air: Air,
  roll: Roll,
  edit muster: Muster,
  edit news: List<News>,
) {
  claim identical(muster.accounted, old muster.accounted)
  claim keeps_rows(old muster, muster) and accounts_for_nobody(old muster, muster)
  claim identical(muster, old muster) or not news.is_empty()
  claim if closed.is_empty() and change is :nothing { identical(muster, old muster) }
  claim closed.is_empty() or phase is :new or overlooks_nobody(muster, roll, air)

  if closed.is_empty() and change is :nothing { return }

  news.append(closings(closed, air))
  if phase is not :new { muster.check_everyone(roll, change, air, edit news) }
}

// A change to the air may catch people, but it moves nobody, accounts for nobody and opens nothing.
spec fn changes_only_air(before: Board, after: Board) -> Bool {
  identical(after.roll, before.roll)
    and identical(after.mine, before.mine)
    and after.is_new() == before.is_new()
    and identical(after.muster.accounted, before.muster.accounted)
    and accounts_for_nobody(before.muster, after.muster)
    and after.air.workings.size == before.air.workings.size
    and every index, working in after.air.workings {
      gains_nothing(before.air.workings[index], working, after.now())
    }
}

fn Board.set_clock(edit self, now: Moment) {
  claim changes_only_air(old self, self) and @now() == now and identical(@phase, old @phase)
  claim hides_no_break(old @air, @air)
  claim every name, kept in @air.readings.fans { was_on_record(old @air, name, kept) }
  claim every sensor, was in old @air.readings.gases {
    was.is_safe or is_bad_until(@air, sensor, min(was.at, now))
  }

  claim every name, was in old @air.readings.fans {
    was.is_running or is_stopped_until(@air, name, min(was.at, now))
  }

  change = Change.of_clock(@air, now)
  closed = @air.set_clock(now)
  note_break(closed, change, @phase, @air, @roll, edit @muster, edit @news)
}

fn Board.report_fan(edit self, fan: Text, report: FanReport) {
  claim changes_only_air(old self, self) and @now() == old @now() and identical(@phase, old @phase)
  claim identical(@air.readings.gases, old @air.readings.gases)
  claim identical(@air.readings.doubted, old @air.readings.doubted)
  claim report.is_running
    or (is_stopped_until(@air, fan, report.at) and closes_downstream(@air, fan))
  claim every name, kept in @air.readings.fans {
    (old @air).readings.fans.get(name) == some(kept)
      or (name == fan and kept.is_running == report.is_running and kept.at <= report.at)
  }

  claim every name, was in old @air.readings.fans {
    was.is_running
      or is_stopped_until(@air, name, was.at)
      or (name == fan and report.is_running and report.at > was.at)
  }

  change = if report.is_running { Change.nothing } else { Change.of_bad_news(@air, :fan(fan)) }
  closed = @air.report_fan(fan, report)
  note_break(closed, change, @phase, @air, @roll, edit @muster, edit @news)
}

// If a fan's waiting reports go back, their dates may hide a silence of any length.
fn Board.check_fan_date(edit self, fan: Text, date: Moment) {
  claim if goes_back(old self, fan, date) {
    @air.readings.doubted.has(fan) and closes_downstream(@air, fan)
  }

  // It can only close tunnels, catch people, and forget that the fan was running.
  claim changes_only_air(old self, self) and @now() == old @now()
  claim identical(@air.readings.gases, old @air.readings.gases)
  claim every name, kept in @air.readings.fans { (old @air).readings.fans.get(name) == some(kept) }
  claim every name, was in old @air.readings.fans {
    was.is_running or @air.readings.fans.get(name) == some(was)
  }

  claim only_closes(old @air, @air)

  :catching_up(backlog) = edit @phase else return
  by = backlog.note_fan(fan, date) else return
  if not @air.readings.doubted.has(fan) {
    @news.push(News { at: @now(), happening: :fan_went_back(fan, by) })
  }

  change = Change.of_bad_news(@air, :fan(fan))
  closed = @air.doubt_fan(fan)
  note_break(closed, change, @phase, @air, @roll, edit @muster, edit @news)
}

fn Board.report_gas(edit self, sensor: Sensor, reading: GasReading) {
  claim changes_only_air(old self, self) and @now() == old @now()
  claim identical(@air.readings.fans, old @air.readings.fans)
  claim reading.is_safe or is_bad_until(@air, sensor, reading.at)
  claim every other, was in old @air.readings.gases {
    was.is_safe
      or is_bad_until(@air, other, was.at)
      or (other == sensor and reading.is_safe and reading.at > was.at)
  }

  change = if reading.is_safe { Change.nothing } else { Change.of_bad_news(@air, :gas(sensor)) }
  closed = @air.report_gas(sensor, reading)
  note_break(closed, change, @phase, @air, @roll, edit @muster, edit @news)
}

// Whether a sighting is after this person's latest catch, and makes their last place a safe one.
fn Board.shows_safe(self, tag: Text, place: Text, at: Moment) -> Bool {
  @muster.missing.get(tag) is some(caught)
    and at > caught.latest.at
    and @roll.is_latest(tag, at, @now())
    and (@mine.has_exit(place) or @air.is_open(place))
}

// Among the waiting reports, a late sighting can't be told from one that follows a fast clock's. So
// either place may be the right one.
fn Board.check_sighting_date(edit self, tag: Text, place: Text, date: Moment) {
  last = @roll.below.get(tag) else return
  if @phase is :catching_up(_) and place != last.place and step_back(last.seen, date) is some(by) {
    @news.push(News { at: @now(), happening: :sighting_went_back(tag, place, last.place, by) })
  }
}

// `at` is none if the report's own date can't be used.
fn Board.report_sighting(edit self, tag: Text, place: Text, at: Moment?, is_torn: Bool) {
  claim identical(@air, old @air) and identical(@mine, old @mine)
  claim @is_new() == old @is_new() and keeps_rows(old @muster, @muster)
  claim every other, caught in old @muster.missing {
    is_still_missing(@muster, other, caught)
      or (other == tag
        and not is_torn
        and at is some(sent)
        and caught.latest.at < sent
        and @roll.below.get(tag)?.place == place
        and is_safe_place(self, place))
  }

  (now, left) = (@now(), @roll.last_place(tag))
  if at is some(sent) {
    if not is_torn and @shows_safe(tag, place, sent) {
      account = Account { at: sent, how: :seen_at(place) }
      account_for(tag, account, now, edit @muster, edit @news)
    }

    @roll.record_sighting(tag, place, sent, now)
  } else {
    @roll.record_undated_sighting(tag, place, now)
  }

  if not @is_new() {
    @muster.check(tag, @roll.below[tag].place, :move(left), @air, edit @news)
  }
}

fn Board.record_exit(edit self, tag: Text, at: Moment, account: Account) {
  @roll.record_exit(tag, at, @now()) catch e { fail Refused { reason: e.message } }
  account_for(tag, account, @air.now, edit @muster, edit @news)
}

fn account_for(
  tag: Text,
  account: Account,
  now: Moment,
  edit muster: Muster,
  edit news: List<News>,
) {
  if muster.account_for(tag, account) {
    news.push(News { at: now, happening: :accounted(tag, account.how) })
  }
}

pub fn Board.now(self) -> Moment { @air.now }

// The board's time stands still through a small step back, which would otherwise close the mine.
fn Board.time_by(self, clock: Moment) -> Moment {
  if @now() - clock > clock_tolerance { clock } else { max(clock, @now()) }
}

pub fn Board.tick(edit self, clock: Moment) {
  claim identical(@roll, old @roll)
  claim 0s <= @now() - clock <= 5s
  claim @now() == clock or @now() == old @now()
  claim overlooks_nobody(@muster, @roll, @air)
  claim identical(@muster, old @muster) or not @news.is_empty()
  claim hides_no_break(old @air, @air)

  // Time alone neither renews a fan's report nor ends bad air or a stop.
  claim every name, kept in @air.readings.fans { was_on_record(old @air, name, kept) }
  claim every sensor, was in old @air.readings.gases {
    was.is_safe or is_bad_until(@air, sensor, min(was.at, clock))
  }

  claim every name, was in old @air.readings.fans {
    was.is_running or is_stopped_until(@air, name, min(was.at, clock))
  }

  @set_clock(@time_by(clock))

  // A new board may be unable to read its reports, and can't leave anyone in a closed tunnel.
  if @is_new() { @muster.check_everyone(@roll, :nothing, @air, edit @news) }
}

pub fn Board.restart_timers(edit self, tunnels: [Text]) {
  claim has_fresh_timers(@air, tunnels) and @now() == old @now()

  @air.restart_timers(tunnels)
}

// The board's time moves only as far as the report's. So after a restart, the reports that were
// waiting show whether each fan kept running, just as if the board had been watching.
// `is_torn` says that the report was found at the end of a torn line.
pub fn Board.apply(edit self, report: Report, clock: Moment, is_torn: Bool = false) {
  // A report removes nobody but the person whom it shows leaving by one of the mine's exits.
  claim every tag, _ in old @roll.below {
    @roll.below.has(tag)
      or (report.event is :exit(leaver, exit) and leaver == tag and @mine.has_exit(exit))
  }

  // Nor does it remove anyone who was seen after that, whatever order the reports came in.
  claim every tag, was in old @roll.below { @roll.below.has(tag) or report.at >= was.seen }
  claim backdates_nobody(old @roll, @roll, @now())
  claim if report.event is :sighting(tag, _) and report.at - clock <= 5s {
    @roll.below.get(tag) is some(presence) and presence.seen >= report.at
  }

  // A shift starts no later than any sighting since that tag's latest exit, and only such a
  // sighting moves it.
  claim if report.event is :sighting(tag, _)
      and report.at - clock <= 5s
      and is_since_exit(old @roll, tag, report.at) {
    @roll.below.get(tag) is some(presence) and presence.entered <= report.at
  }

  claim every tag, was in old @roll.below {
    if @roll.below.get(tag) is some(presence) and presence.entered != was.entered {
      report.event is :sighting(seen, _)
        and seen == tag
        and (presence.entered == report.at or report.at - clock > 5s)
    }
  }

  claim restarts_no_shift(old @roll, @roll)
  claim delays_no_alarm(old @roll, @roll, @now())
  claim invents_no_exit(old @roll, @roll)
  claim if succeeds and report.event is :exit(tag, _) {
    keeps_exit(old @roll, @roll, tag, report.at, @now())
  }

  // A shift begins no later than the sighting that starts it, and the latest sighting gives the
  // place.
  claim if report.event is :sighting(tag, place) and @roll.below.get(tag) is some(presence) {
    match (old @roll).below.get(tag) {
      none => presence.place == place and presence.entered <= report.at
      some(was) => presence.place == place or report.at < was.seen
    }
  }

  // Nobody's record gets ahead of the board's time, where it would lengthen their shift and hide
  // the sightings that are still to be read.
  claim every tag, presence in @roll.below {
    match (old @roll).below.get(tag) {
      none => presence.entered <= @now() and presence.seen - @now() <= 5s
      some(was) => presence.seen <= was.seen or presence.seen - @now() <= 5s
    }
  }

  // Bad news is acted on, whatever its date.
  claim if @is_bad_news(report.event) { succeeds }
  claim if report.event is :sighting(tag, _) { @roll.below.has(tag) }
  claim if report.event is :fan(fan, false) and @mine.has_fan(fan) { closes_downstream(@air, fan) }

  claim if report.event is :gas(tunnel, gas, value) and is_bad_air(@mine, tunnel, gas, value) {
    every working in @air.workings {
      working.state is :closed or not working.upstream.tunnels.has(tunnel)
    }
  }

  // So is a waiting report that goes back by over 5 seconds, whatever it says.
  claim if report.event is :fan(fan, _)
      and @mine.has_fan(fan)
      and goes_back(old self, fan, report.at) {
    @air.readings.doubted.has(fan) and closes_downstream(@air, fan)
  }

  // Neither bad news nor a report that's refused makes the mine look safer.
  claim if fails or @is_bad_news(report.event) { has_no_good_news(old self, self) }

  // A fan counts as running only on its own word, and no later than it said so.
  claim every name, kept in @air.readings.fans {
    was_on_record(old @air, name, kept)
      or (report.event == :fan(name, kept.is_running) and kept.at <= report.at)
  }

  // Bad news keeps its date, unless that's in the future.
  claim if report.event is :fan(fan, false) and @mine.has_fan(fan) {
    is_stopped_until(@air, fan, min(report.at, clock))
  }

  claim if report.event is :gas(tunnel, gas, value) and is_bad_air(@mine, tunnel, gas, value) {
    is_bad_until(@air, Sensor { tunnel, gas }, min(report.at, clock))
  }

  // It ends only with later good news from the same fan or sensor.
  claim every name, was in old @air.readings.fans {
    was.is_running
      or is_stopped_until(@air, name, min(was.at, clock))
      or (report.event == :fan(name, true) and report.at > min(was.at, clock))
  }

  claim every sensor, was in old @air.readings.gases {
    was.is_safe
      or is_bad_until(@air, sensor, min(was.at, clock))
      or (report.event is :gas(tunnel, gas, value)
        and sensor == Sensor { tunnel, gas }
        and is_safe_air(@mine, gas, value)
        and report.at > min(was.at, clock))
  }

  // The board's time reaches the report's, and goes no further.
  claim if old @now() <= clock and report.at <= clock { @now() == max(old @now(), report.at) }
  claim @now() <= max(old @now(), clock)

  // It gets there before the report counts. So a timer starts no earlier than the report, and a fan
  // that speaks again can't hide the silence before it.
  claim every index, working in @air.workings {
    gains_nothing((old @air).workings[index], working, @now())
  }

  claim hides_no_break(old @air, @air)

  // A report accounts for someone only if it's their own accepted exit, or a later sighting on a
  // whole line that puts them in a safe place.
  claim every tag, caught in old @muster.missing {
    is_still_missing(@muster, tag, caught)
      or (report.event is :exit(leaver, _) and leaver == tag and succeeds)
      or (report.event is :sighting(seen, place)
        and seen == tag
        and not is_torn
        and caught.latest.at < report.at
        and report.at - @now() <= 5s
        and @roll.below.get(tag)?.place == place
        and is_safe_place(self, place))
  }

  now = @time_by(clock)
  is_postdated = report.at - now > clock_tolerance

  // A clock that's a little fast still tells which of its own reports came last.
  sent = if is_postdated { now } else { report.at }

  // The board's time goes back only with the clock, and never follows a report past it.
  time = if is_postdated { min(now, @now()) } else { min(max(report.at, @now()), now) }
  if time != @now() { @set_clock(time) }

  prove changes_only_air(old self, self)
  spec on_time = @muster
  match report.event {
    :sighting(tag, place) => {
      @check_sighting_date(tag, place, report.at)
      @report_sighting(tag, place, if is_postdated { none } else { sent }, is_torn)
      prove every other, caught in old @muster.missing {
        is_still_missing(@muster, other, caught)
          or (other == tag
            and not is_torn
            and not is_postdated
            and caught.latest.at < report.at
            and report.at - @now() <= 5s
            and @roll.below.get(tag)?.place == place
            and is_safe_place(self, place))
      }
    }
    :exit(tag, exit) => {
      if not @mine.has_exit(exit) { fail not_on_map("exit", exit) }
      if is_postdated { fail postdated() }
      @record_exit(tag, sent, Account { at: sent, how: :out_by(exit) })
    }
    :fan(fan, _) if not @mine.has_fan(fan) => fail not_on_map("fan", fan)
    :fan(fan, true) => {
      @check_fan_date(fan, report.at)
      if is_postdated { fail postdated() }
      @report_fan(fan, FanReport { at: sent, is_running: true })
    }
    // The stop counts first, so that it's the cause that's recorded.
    :fan(fan, false) => {
      @report_fan(fan, FanReport { at: sent, is_running: false })
      @check_fan_date(fan, report.at)
    }
    :gas(tunnel, gas, value) => {
      if not @mine.has_tunnel(tunnel) { fail not_on_map("tunnel", tunnel) }
      limits = @mine.gas(gas) else fail not_on_map("gas", gas)
      is_safe = limits.is_safe(value)
      if is_postdated and is_safe { fail postdated() }
      @report_gas(Sensor { tunnel, gas }, GasReading { at: sent, is_safe, value })
    }
  }

  prove report.event is :sighting(_, _) | :exit(_, _) or accounts_for_nobody(old @muster, @muster)
  proof keeps_rows_twice(old @muster, on_time, @muster)
}

// A sighting, or a stop or bad air that the map can place. `apply` refuses none of them.
pub fn Board.is_bad_news(self, event: Event) -> Bool {
  match event {
    :sighting(_, _) => true
    :exit(_, _) => false
    :fan(fan, is_running) => @mine.has_fan(fan) and not is_running
    :gas(tunnel, gas, value) =>
      @mine.has_tunnel(tunnel) and @mine.gas(gas) is some(limits) and not limits.is_safe(value)
  }
}

pub fn Board.enter(edit self, entry: Entry) {
  // It opens no tunnel but the one that passed, and removes nobody but the one who came out.
  claim @air.workings.size == old @air.workings.size
  claim every index, working in @air.workings {
    if working.state is :open(_) and working.state != (old @air).workings[index].state {
      entry is :passed(tunnel, _, _) and tunnel == (old @air).workings[index].name
    }
  }

  claim every tag, _ in old @roll.below {
    @roll.below.has(tag) or (entry is :exit(leaver, _) and leaver == tag)
  }

  // A pass counts only after the tunnel's full period, on the timer that was running when it began.
  // A failure shuts the tunnel and restarts that.
  claim every index, working in @air.workings {
    gains_nothing((old @air).workings[index], working, @now())
      or (entry is :passed(_, inspector, began)
        and began == (old @air).workings[index].state
        and is_passed((old @air).workings[index], working, inspector, @now()))
  }

  claim if entry is :failed(tunnel, _) and @mine.has_tunnel(tunnel) {
    any working in @air.workings {
      working.name == tunnel and (working.state is :closed or working.state == :clearing(@now()))
    }
  }

  // A sighting is always taken, and so is a witness's word for anyone who's below.
  claim if entry is :sighting(tag, place) { succeeds and @roll.below.get(tag)?.place == place }
  claim if entry is :sighting(tag, _) and not (old @roll).below.has(tag) {
    @roll.below.get(tag)?.entered == @now()
  }

  claim if entry is :exit(tag, _) {
    succeeds == (old @roll).below.has(tag) and not @roll.below.has(tag)
  }

  // An exit by hand is dated now, or at a last sighting that's a little ahead.
  claim invents_no_exit(old @roll, @roll)
  claim if entry is :exit(tag, _) and (old @roll).below.get(tag) is some(was) {
    dated = if 0s < was.seen - @now() <= 5s { was.seen } else { @now() }
    keeps_exit(old @roll, @roll, tag, dated, @now())
  }

  // No entry changes the time, a reading, or when a shift began, unless that's in the future.
  claim @now() == old @now() and identical(@air.readings, old @air.readings)
  claim every tag, was in old @roll.below {
    if @roll.below.get(tag) is some(presence) { presence.entered >= min(was.entered, @now()) }
  }

  claim restarts_no_shift(old @roll, @roll)
  claim delays_no_alarm(old @roll, @roll, @now())
  claim backdates_nobody(old @roll, @roll, @now())

  // Nobody in a closed tunnel is overlooked. Only their own exit or someone's word accounts for
  // them, and that word counts exactly when they're missing, haven't been caught since it began,
  // and their last place isn't closed.
  claim if overlooks_nobody(old @muster, old @roll, old @air) {
    overlooks_nobody(@muster, @roll, @air)
  }

  claim every tag, caught in old @muster.missing {
    is_still_missing(@muster, tag, caught)
      or (entry is :exit(leaver, _) and leaver == tag and succeeds)
      or (entry is :found_safe(call, _) and call.tag == tag and succeeds)
      or (entry is :crew_safe(call, _) and call.answers_for(old self, tag) and succeeds)
  }

  claim if entry is :found_safe(call, _) and (old @roll).below.get(call.tag) is some(presence) {
    succeeds
      == ((old @muster).missing.get(call.tag) is some(caught)
        and caught.latest.number < call.catches
        and not is_closed(old @air, presence.place))
  }

  claim if succeeds and entry is :exit(tag, _) { not @muster.missing.has(tag) }
  claim if succeeds and entry is :found_safe(call, _) { not @muster.missing.has(call.tag) }

  // A word for a crew accounts for all whom it answers for, and for nobody in any other crew. It's
  // refused exactly when there's nobody.
  claim if entry is :crew_safe(call, _) {
    every tag, _ in old @muster.missing {
      @muster.missing.has(tag) == not call.answers_for(old self, tag)
    }
  }

  claim if entry is :crew_safe(call, _) {
    every tag, _ in old @muster.missing {
      @muster.missing.has(tag) or are_crewmates(@mine, call.tag, tag)
    }
  }

  claim if entry is :crew_safe(call, _) {
    succeeds == any tag, _ in old @muster.missing { call.answers_for(old self, tag) }
  }

  // The muster loses rows only when it's closed, which it can be exactly when nobody is missing.
  claim if entry is :close_muster(_) { succeeds == (old @muster).missing.is_empty() }
  claim if succeeds and entry is :close_muster(_) {
    @muster.missing.is_empty() and @muster.accounted.is_empty()
  } else {
    keeps_rows(old @muster, @muster)
  }

  now = @now()
  match entry {
    :passed(tunnel, inspector, began) => {
      index = @find_working(tunnel)
      @air.pass_inspection(index, inspector, began) catch e {
        fail Refused { reason: wording.refusal(tunnel, e) }
      }
    }
    :failed(tunnel, _) => @air.fail_inspection(@find_working(tunnel))
    :sighting(tag, place) => {
      left = @roll.last_place(tag)
      @roll.record_undated_sighting(tag, place, now)
      @muster.check(tag, @roll.below[tag].place, :move(left), @air, edit @news)
    }
    :exit(tag, witness) => {
      // A witness is believed even if the clock has been set back to before the last sighting.
      at = max(now, @roll.below.get(tag)?.seen else now)
      @record_exit(tag, at, Account { at: now, how: :seen_out(witness) })
    }
    // There's no news of these, since the entry's own line in the logbook says it all.
    :found_safe(call, speaker) => {
      if call.refusal_for_one(self) is some(reason) { fail Refused { reason } }
      _ = @muster.account_for(call.tag, Account { at: now, how: :word_of(speaker) })
    }
    :crew_safe(call, speaker) => {
      tags = call.covered(self)
      if tags.is_empty() { fail Refused { reason: call.refusal_for_crew(self) } }
      account_for_each(tags, Account { at: now, how: :word_of(speaker) }, edit @muster)
    }
    :close_muster(_) => {
      if @why_muster_stays() is some(reason) { fail Refused { reason } }
      @muster.close()
    }
  }
}

fn account_for_each(tags: [Text], account: Account, edit muster: Muster) {
  claim keeps_rows(old muster, muster)
  claim every tag in tags { not muster.missing.has(tag) }
  claim every tag: Text {
    tags.has(tag) or muster.missing.get(tag) == (old muster).missing.get(tag)
  }

  for tag in tags { _ = muster.account_for(tag, account) }
}

// Why the muster can't be closed now, or none if it can.
pub fn Board.why_muster_stays(self) -> Text? {
  if @muster.missing.is_empty() { return none }

  names = roll_call.missing(self).map(row => row.name)
  "{names.join(", ")} {if names.size == 1 { "is" } else { "are" }} still missing"
}

fn Board.find_working(self, tunnel: Str) -> Size {
  @air.workings.find_where(working => working.name == tunnel) else fail not_on_map("tunnel", tunnel)
}

fn not_on_map(kind: Str, name: Str) -> Refused {
  Refused { reason: "the map has no {kind} {excerpt.of_name(name)}" }
}

fn postdated() -> Refused { Refused { reason: "it's dated in the future" } }
