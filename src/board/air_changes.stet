// How the clock, a fan or a sensor changes the air, and whom that catches.
part of board

pub fn Board.tick(edit self, clock: Moment) {
  claim identical(@roll, old @roll)
  claim 0s <= @now() - clock <= 5s
  claim @now() == clock or @now() == old @now()
  claim overlooks_nobody(@muster, @roll, @air)
  claim identical(@muster, old @muster) or not @news.is_empty()
  claim hides_no_break(old @air, @air)

  // Time alone neither renews a fan's report nor ends bad air or a stop.
  claim every name, kept in @air.readings.fans { was_on_record(old @air, name, kept) }
  claim every sensor, was in old @air.readings.gases {
    was.is_safe or is_bad_until(@air, sensor, min(was.at, clock))
  }

  claim every name, was in old @air.readings.fans {
    was.is_running or is_stopped_until(@air, name, min(was.at, clock))
  }

  @set_clock(timing.present(@now(), clock))

  // A new board may be unable to read its reports, and can't leave anyone in a closed tunnel.
  if @phase is :new { @muster.check_everyone(@roll, :nothing, @air, edit @news) }
}

pub fn Board.restart_timers(edit self, tunnels: [Text]) {
  claim has_fresh_timers(@air, tunnels) and @now() == old @now()

  @air.restart_timers(tunnels)
}

fn Board.set_clock(edit self, now: Moment) {
  claim changes_only_air(old self, self) and @now() == now and identical(@phase, old @phase)
  claim hides_no_break(old @air, @air)
  claim every name, kept in @air.readings.fans { was_on_record(old @air, name, kept) }
  claim every sensor, was in old @air.readings.gases {
    was.is_safe or is_bad_until(@air, sensor, min(was.at, now))
  }

  claim every name, was in old @air.readings.fans {
    was.is_running or is_stopped_until(@air, name, min(was.at, now))
  }

  change = Change.of_clock(@air, now)
  closed = @air.set_clock(now)
  note_break(closed, change, @phase, @air, @roll, edit @muster, edit @news)
}

fn Board.report_fan(edit self, fan: Text, report: FanReport) {
  claim changes_only_air(old self, self) and @now() == old @now() and identical(@phase, old @phase)
  claim identical(@air.readings.gases, old @air.readings.gases)
  claim identical(@air.readings.doubted, old @air.readings.doubted)
  claim report.is_running
    or (is_stopped_until(@air, fan, report.at) and closes_downstream(@air, fan))
  claim every name, kept in @air.readings.fans {
    (old @air).readings.fans.get(name) == some(kept)
      or (name == fan and kept.is_running == report.is_running and kept.at <= report.at)
  }

  claim every name, was in old @air.readings.fans {
    was.is_running
      or is_stopped_until(@air, name, was.at)
      or (name == fan and report.is_running and report.at > was.at)
  }

  change = if report.is_running { Change.nothing } else { Change.of_bad_news(@air, :fan(fan)) }
  closed = @air.report_fan(fan, report)
  note_break(closed, change, @phase, @air, @roll, edit @muster, edit @news)
}

fn Board.report_gas(edit self, sensor: Sensor, reading: GasReading) {
  claim changes_only_air(old self, self) and @now() == old @now()
  claim identical(@air.readings.fans, old @air.readings.fans)
  claim reading.is_safe or is_bad_until(@air, sensor, reading.at)
  claim every other, was in old @air.readings.gases {
    was.is_safe
      or is_bad_until(@air, other, was.at)
      or (other == sensor and reading.is_safe and reading.at > was.at)
  }

  change = if reading.is_safe { Change.nothing } else { Change.of_bad_news(@air, :gas(sensor)) }
  closed = @air.report_gas(sensor, reading)
  note_break(closed, change, @phase, @air, @roll, edit @muster, edit @news)
}
