import ./samples { at, sample_mine }

const adit_co = Sensor { tunnel: "adit", gas: "co" }

fn with_fans_running() -> Readings {
  var readings = Readings.new(1m)
  for fan in sample_mine().fans { readings.fan(fan, 0s, true) }
  readings
}

fn Readings.fan(edit self, name: Text, when: Duration, is_running: Bool) {
  @report_fan(name, FanReport { at: at(when), is_running }, at(when))
}

fn Readings.gas(edit self, sensor: Sensor, when: Duration, is_safe: Bool) {
  @report_gas(sensor, GasReading { at: at(when), is_safe, value: "1" })
}

fn Readings.ventilated(self, when: Duration) -> Text {
  mine = sample_mine()
  names = mine.tunnels.map(tunnel => "{tunnel.name}")
  names.filter(name => @is_ventilated(mine.upstream(name), at(when))).join(" ")
}

test "a fan is silent until it reports, and again from the moment its time is up" {
  expect Readings.new(1m).fan_status("main", at(0s)) == :silent
  expect with_fans_running().fan_status("main", at(1m - 1us)) == :running
  expect with_fans_running().fan_status("main", at(1m)) == :silent
  expect with_fans_running().fan_status("main", at(-1s)) == :silent
}

test "a silent fan takes the air from the same tunnels as a stopped one" {
  (fan, left) = each(("main", "east"), ("booster", "adit north east"), ("east", "adit north stope"))
  var stopped = with_fans_running(), silent = with_fans_running()
  stopped.fan(fan, 1s, false)
  for other in sample_mine().fans {
    if other != fan { silent.fan(other, 50s, true) }
  }

  expect stopped.ventilated(1s) == left
  expect silent.ventilated(1m) == left
}

test "bad air reaches only the tunnels downstream" {
  var readings = with_fans_running()
  readings.gas(Sensor { tunnel: "north", gas: "co" }, 1s, false)
  expect readings.ventilated(1s) == "adit east"
}

test "only a later reading of the same gas in the same tunnel ends bad air" {
  var readings = with_fans_running()
  readings.gas(adit_co, 10s, false)
  readings.gas(adit_co, 5s, false)
  readings.gas(adit_co, each(7s, 10s), true)
  readings.gas(Sensor { ..adit_co, gas: "o2" }, 11s, true)
  readings.gas(Sensor { ..adit_co, tunnel: "north" }, 11s, true)
  expect readings.ventilated(11s) == "east"

  readings.gas(adit_co, 11s, true)
  expect readings.ventilated(11s) == "adit north stope east"
}

test "a stop counts even if it arrives late, and an older report doesn't end it" {
  var readings = with_fans_running()
  readings.fan("east", -5s, false)
  readings.fan("east", each(-6s, -5s), true)
  expect readings.fan_status("east", at(0s)) == :stopped
}

test "after the clock is set back, fans must report again and bad air stays" {
  var readings = with_fans_running()
  readings.gas(adit_co, 0s, false)
  readings.set_back(at(-1h))
  expect readings.fan_status("main", at(0s)) == :silent

  readings.fan("main", -1h, true)
  expect readings.ventilated(-1h) == ""
  readings.gas(adit_co, 1s - 1h, true)
  expect readings.ventilated(1s - 1h) == "adit north"
}
