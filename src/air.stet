// Which tunnels are closed, clearing or open. There are no ports here, so the caller moves the
// clock.
import json { Json }
import time
import ./mine { Intake, Mine, Name, Upstream, misses_nothing }
import ./readings { FanReport, GasReading, Readings, Sensor, is_adopted }

pub data Inspection { inspector: Name, at: Moment }

// A tunnel is clearing from when its air returns until it passes an inspection.
pub type State = closed | clearing(since: Moment) | open(Inspection)

// A tunnel on the map, and its state.
pub data Working {
  name: Text,
  period: time.Milliseconds,
  // A new airway may add nothing to `upstream`, so this is kept too. Older saved boards have none.
  intake: Intake? = none,
  upstream: Upstream,
  state: State,
}

pub type Refusal = no_air | still_clearing(left: Duration) | already_open | interrupted

pub type Air {
  pub readonly now: Moment,
  pub readonly readings: Readings,
  pub readonly workings: List<Working>,
}
  // A tunnel is closed exactly when a fan upstream is stopped or silent, or the air upstream is
  // bad.
  claim every working in @workings {
    (working.state is :closed) == not @readings.is_ventilated(working.upstream, @now)
  }

  // Nothing but an inspection opens a tunnel, and no clearing period gets a head start.
  claim every pub method except [pass_inspection] {
    @workings.size == old @workings.size and every index in 0..@workings.size {
      gains_nothing((old @workings)[index], @workings[index], @now)
    }
  }

pub Air is Json

pub spec fn gains_nothing(before: Working, after: Working, now: Moment) -> Bool {
  identical(after, Working { ..before, state: after.state })
    and (after.state == before.state or after.state is :closed or after.state == :clearing(now))
}

// The limit on a fan's silence is the map's, and so are each tunnel's period and airflow.
pub spec fn follows_map(air: Air, mine: Mine) -> Bool {
  air.readings.fan_silence == mine.fan_silence.duration()
    and air.workings.size == mine.tunnels.size
    and every index, tunnel in mine.tunnels {
      air.workings[index].name == tunnel.name
        and air.workings[index].period == tunnel.clearing.duration()
        and air.workings[index].intake is some(intake)
        and has_same_names(intake.fans, tunnel.fans)
        and has_same_names(intake.tunnels, tunnel.air_from)
        and misses_nothing(air.workings[index].upstream, mine, tunnel.name)
    }
}

spec fn has_same_names(kept: Set<Text>, listed: [Text]) -> Bool {
  every name: Text { kept.has(name) == listed.has(name) }
}

// No fan has reported yet, so every tunnel starts closed.
pub fn Air.new(mine: Mine, now: Moment) -> Air {
  claim every working in result.workings {
    working.state is :closed or working.state == :clearing(now)
  }

  claim result.now == now and follows_map(result, mine)

  readings = Readings.new(mine.fan_silence.duration())
  var workings = mine.tunnels.map(tunnel => Working {
    name: tunnel.name,
    period: tunnel.clearing.duration(),
    intake: tunnel.intake(),
    upstream: mine.upstream(tunnel.name),
    state: :closed,
  })

  _ = settle(edit workings, readings, now)
  Air { now, readings, workings }
}

// Carries on from saved air. A tunnel whose period or airflow has changed on the map starts again.
pub fn Air.resume(mine: Mine, saved: Air) -> Air {
  claim result.now == saved.now and follows_map(result, mine)
  claim every working in result.workings { is_carried_over(working, saved) }
  claim is_adopted(result.readings, saved.readings, mine)

  var readings = copy saved.readings
  readings.adopt(mine)
  var workings = copy Air.new(mine, saved.now).workings
  for edit working in workings {
    unchanged = saved.workings.first_where(was => was.has_plan_of(working))
    working.state = unchanged?.state else :closed
  }

  _ = settle(edit workings, readings, saved.now)
  Air { now: saved.now, readings, workings }
}

// A timer or an inspection counts only for the tunnel, period and airflow that it was earned with.
pub spec fn is_carried_over(working: Working, saved: Air) -> Bool {
  working.state is :closed
    or working.state == :clearing(saved.now)
    or any was in saved.workings { was == working }
}

// The tunnels that are new since `saved`, or whose period or airflow has changed.
pub fn Air.edited_since(self, saved: Air) -> List<Text> {
  @workings
    .filter(working => not saved.workings.any(was => was.has_plan_of(working)))
    .map(working => working.name)
}

pub fn Air.closed_working(self, place: Text) -> read Working? {
  @workings.first_where(working => working.state is :closed and working.name == place)
}

pub fn Air.is_open(self, place: Text) -> Bool {
  @workings.any(working => working.state is :open(_) and working.name == place)
}

// The tunnels that were in use or clearing in `saved`, and that an edited map has closed.
pub fn Air.closed_since(self, saved: Air) -> List<Working> {
  @workings.filter(working => {
    working.state is :closed
      and saved.workings.any(was => was.name == working.name and was.state is not :closed)
  })
}

fn Working.has_plan_of(self, other: Working) -> Bool {
  @name == other.name
    and @period == other.period
    and @intake == other.intake
    and @upstream == other.upstream
}

// No tunnel closes without a word to the caller.
spec fn reports_closings(before: [Working], after: [Working], closed: [Working]) -> Bool {
  closed.size > 0 or every index, working in after {
    if working.state is :closed { before.get(index)?.state is some(:closed) }
  }
}

// Closes the tunnels that have lost their air, and starts the timers of those that have it back.
// Returns the ones that it closed, as do the methods that call it.
fn settle(edit workings: List<Working>, readings: Readings, now: Moment) -> List<Working> {
  claim workings.size == old workings.size
  claim every index in 0..workings.size {
    gains_nothing((old workings)[index], workings[index], now)
  }

  claim every working in workings {
    (working.state is :closed) == not readings.is_ventilated(working.upstream, now)
  }

  claim reports_closings(old workings, workings, result)
  claim every index, was in old workings {
    was.state is :closed or workings[index].state is :closed or workings[index].state == was.state
  }

  var closed = List<Working>()
  for edit working in workings {
    if not readings.is_ventilated(working.upstream, now) {
      if working.state is not :closed { closed.push(working) }
      working.state = :closed
    } else if working.state is :closed {
      working.state = :clearing(now)
    }
  }

  closed
}

pub fn Air.set_clock(edit self, now: Moment) -> List<Working> {
  claim @now == now

  // However far the clock jumps, a timer or an inspection lasts only if there was no break.
  claim every moment: Moment {
    every index, working in @workings {
      if old @now <= moment <= now
          and (old @workings)[index].state is not :closed
          and working.state is not :closed {
        @readings.is_ventilated(working.upstream, moment)
      }
    }
  }

  if now < @now { @readings.set_back(now) }
  @now = now
  settle(edit @workings, @readings, now)
}

pub fn Air.report_fan(edit self, fan: Text, report: FanReport) -> List<Working> {
  @readings.report_fan(fan, report, @now)
  settle(edit @workings, @readings, @now)
}

pub fn Air.report_gas(edit self, sensor: Sensor, reading: GasReading) -> List<Working> {
  claim every working in @workings {
    reading.is_safe or working.state is :closed or not working.upstream.tunnels.has(sensor.tunnel)
  }

  @readings.report_gas(sensor, reading)
  settle(edit @workings, @readings, @now)
}

pub spec fn only_closes(before: Air, after: Air) -> Bool {
  after.workings.size == before.workings.size and every index, working in after.workings {
    gains_nothing(before.workings[index], working, after.now)
      and (working.state is :closed or working.state == before.workings[index].state)
  }
}

pub fn Air.doubt_fan(edit self, fan: Text) -> List<Working> {
  claim only_closes(old self, self)

  @readings.doubt(fan)
  settle(edit @workings, @readings, @now)
}

pub fn Air.end_doubts(edit self) -> List<Working> {
  @readings.end_doubts()
  settle(edit @workings, @readings, @now)
}

// Why an inspection can't open this tunnel now, or none if it can.
pub fn Working.refusal(self, now: Moment) -> Refusal? {
  match @state {
    :closed => :no_air
    :clearing(since) if now - since < @period => :still_clearing(@period - (now - since))
    :clearing(_) => none
    :open(_) => :already_open
  }
}

// The same, for an inspection that began with the tunnel in this state. Any break since then has
// given its timer a new start.
pub fn Working.refusal_since(self, began: State, now: Moment) -> Refusal? {
  if @refusal(now) is some(refusal) { return refusal }
  if @state == began { none } else { :interrupted }
}

pub fn Air.pass_inspection(edit self, index: Size, inspector: Name, began: State) {
  require index < @workings.size

  // It's accepted exactly when the full period has run, on the timer that was running when the
  // inspection began. It opens that tunnel alone.
  claim succeeds
    == ((old @workings)[index].state is :clearing(since)
      and began == :clearing(since)
      and @now - since >= (old @workings)[index].period)
  claim @workings.size == old @workings.size
  claim if succeeds {
    @workings[index].state == :open(Inspection { inspector, at: @now })
  }

  claim every other in 0..@workings.size {
    other == index or identical(@workings[other], (old @workings)[other])
  }

  claim if fails { identical(self, old self) }

  if @workings[index].refusal_since(began, @now) is some(refusal) { fail refusal }
  @workings[index].state = :open(Inspection { inspector, at: @now })
}

// The inspector found something wrong, so the tunnel needs its full period and an inspection again.
pub fn Air.fail_inspection(edit self, index: Size) {
  require index < @workings.size

  claim @workings[index].state is :closed or @workings[index].state == :clearing(@now)
  claim every other in 0..@workings.size {
    other == index or identical(@workings[other], (old @workings)[other])
  }

  if @workings[index].state is not :closed { @workings[index].state = :clearing(@now) }
}

pub spec fn has_fresh_timers(air: Air, tunnels: [Text]) -> Bool {
  every working in air.workings {
    if tunnels.has(working.name) and working.state is :clearing(since) { since == air.now }
  }
}

pub fn Air.restart_timers(edit self, tunnels: [Text]) {
  claim has_fresh_timers(self, tunnels)

  for edit working in @workings {
    if working.state is :clearing(_) and tunnels.has(working.name) {
      working.state = :clearing(@now)
    }
  }
}
