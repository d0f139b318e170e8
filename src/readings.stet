// The latest word from each fan and gas sensor, and whether that gives a tunnel good air.
import json { Json }
import time
import ./mine { Mine, Upstream }

pub data FanReport { at: Moment, is_running: Bool }
pub type FanStatus = running | stopped | silent

pub data Sensor { tunnel: Text, gas: Text }
pub data GasReading { at: Moment, is_safe: Bool, value: Text }

// What can close a tunnel: one fan, or one gas in one tunnel.
pub type Source = fan(Text) | gas(Sensor)

pub type Readings {
  pub readonly fan_silence: time.Milliseconds,
  pub readonly fans: Map<Text, FanReport> = Map(),
  pub readonly gases: Map<Sensor, GasReading> = Map(),
  // Fans whose dates can't be trusted, which are silent whatever good news they send.
  pub readonly doubted: Set<Text> = Set(),
}

pub Readings is Json

pub fn Readings.new(fan_silence: Duration) -> Readings { Readings { fan_silence } }

pub fn Readings.fan_status(self, fan: Text, now: Moment) -> FanStatus {
  report = @fans.get(fan) else return :silent
  if not report.is_running { return :stopped }
  if @doubted.has(fan) { return :silent }
  if 0s <= now - report.at < @fan_silence { :running } else { :silent }
}

pub fn Readings.is_faulty(self, source: Source, now: Moment) -> Bool {
  match source {
    :fan(fan) => @fan_status(fan, now) is not :running
    :gas(sensor) => @gases.get(sensor) is some(reading) and not reading.is_safe
  }
}

pub fn Readings.is_ventilated(self, upstream: Upstream, now: Moment) -> Bool {
  // Every fan upstream has lately said that it's running, so silence is as bad as a stop, and no
  // reading upstream is bad.
  claim result
    == ((every fan in upstream.fans {
      @fans.get(fan) is some(report)
        and report.is_running
        and not @doubted.has(fan)
        and 0s <= now - report.at < @fan_silence
    })
      and (every sensor, reading in @gases {
        reading.is_safe or not upstream.tunnels.has(sensor.tunnel)
      }))

  upstream.fans.all(fan => @fan_status(fan, now) is :running)
    and @gases.all((sensor, reading) => reading.is_safe or not upstream.tunnels.has(sensor.tunnel))
}

// Reports can arrive out of order. A stop always counts, and only a later report ends it.
pub fn Readings.report_fan(edit self, fan: Text, report: FanReport, now: Moment) {
  claim if not report.is_running { @fans.get(fan) is some(kept) and not kept.is_running }
  claim if (old @fans).get(fan) is some(was) and not was.is_running and report.at <= was.at {
    @fans.get(fan) == some(was)
  }

  if @fans.get(fan) is some(latest) and report.at <= latest.at {
    if report.is_running or not latest.is_running { return }
  }

  // A fan whose clock is fast gets no longer than any other before it's silent.
  @fans[fan] = if report.is_running {
    FanReport { ..report, at: min(report.at, now) }
  } else {
    report
  }
}

// As with a fan, a bad reading always counts, and only a later safe one ends it.
pub fn Readings.report_gas(edit self, sensor: Sensor, reading: GasReading) {
  claim if not reading.is_safe { @gases.get(sensor) is some(kept) and not kept.is_safe }
  claim every other, was in old @gases {
    if not was.is_safe and (other != sensor or reading.at <= was.at) {
      @gases.get(other) == some(was)
    }
  }

  if @gases.get(sensor) is some(latest) and reading.at <= latest.at {
    if reading.is_safe or not latest.is_safe { return }
  }

  @gases[sensor] = reading
}

// Once the clock has been set back, the age of a report is unknown. So every fan has to report
// again, and a stop or bad air lasts until a report that's later by the new clock.
pub fn Readings.set_back(edit self, now: Moment) {
  @fans.retain((_, report) => not report.is_running)
  for _, edit report in @fans { report.at = min(report.at, now) }
  for _, edit reading in @gases { reading.at = min(reading.at, now) }
}

// Its last report may be by a clock that has since been set back, and so be older than it looks.
pub fn Readings.doubt(edit self, fan: Text) {
  @doubted.add(fan)
  if @fans.get(fan)?.is_running is some(true) { _ = @fans.swap_remove(fan) }
}

pub fn Readings.end_doubts(edit self) { @doubted.clear() }

// No fan's report changes. Air that was bad, or is bad by the map's limits, is bad for as long as
// its tunnel and its gas are on the map.
pub spec fn is_adopted(readings: Readings, saved: Readings, mine: Mine) -> Bool {
  identical(readings.fans, saved.fans) and every sensor, was in saved.gases {
    if mine.has_tunnel(sensor.tunnel) and mine.gas(sensor.gas) is some(limits) {
      readings.gases.get(sensor) is some(kept)
        and kept.at == was.at
        and kept.value == was.value
        and kept.is_safe == (was.is_safe and limits.is_safe(was.value))
    }
  }
}

// Brings saved readings under a map that may have been edited. A sensor that's no longer on it
// could never report again, so it's dropped.
pub fn Readings.adopt(edit self, mine: Mine) {
  claim @fan_silence == mine.fan_silence.duration()
  claim is_adopted(self, old self, mine)

  @fan_silence = mine.fan_silence.duration()
  for sensor, reading in replace(edit @gases, Map()) {
    limits = mine.gas(sensor.gas) else continue
    if mine.has_tunnel(sensor.tunnel) {
      @gases[sensor] = GasReading {
        ..reading,
        is_safe: reading.is_safe and limits.is_safe(reading.value),
      }
    }
  }
}
