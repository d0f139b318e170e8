import ./samples { at, sample_map, sample_mine }

const adit = 0
const north = 1
const stope = 2
const east = 3

fn Air.fan(edit self, name: Text, is_running: Bool) {
  _ = @report_fan(name, FanReport { at: @now, is_running })
}

fn Air.pass(edit self, tunnel: Size) { @pass_inspection(tunnel, "Eva", @workings[tunnel].state) }

// Lets time pass, with the main fan reporting every ten seconds.
fn Air.ventilate(edit self, time: Duration) {
  end = @now + time
  @fan("main", true)
  while @now < end {
    _ = @set_clock(min(@now + 10s, end))
    @fan("main", true)
  }
}

fn ventilated_for(time: Duration) -> Air {
  var air = Air.new(sample_mine(), at(0s))
  air.ventilate(time)
  air
}

test "a tunnel needs air, then its own full period, then an inspection" {
  var air = Air.new(sample_mine(), at(0s))
  expect air.pass(adit) fails :no_air

  air.ventilate(2m - 1us)
  expect air.pass(adit) fails e and e == Refusal.still_clearing(1us)

  air.ventilate(1us)
  air.pass(adit)
  expect air.workings[adit].state == :open(Inspection { inspector: "Eva", at: at(2m) })
  expect air.pass(adit) fails :already_open
  expect air.workings[north].refusal(air.now) == :still_clearing(1m)
}

test "time alone opens nothing" {
  expect ventilated_for(2h).workings[adit].state == :clearing(at(0s))
}

test "a silence between two reports restarts the period" {
  var air = ventilated_for(90s)
  _ = air.set_clock(at(150s))
  air.fan("main", true)
  expect air.workings[adit].state == :clearing(at(150s))
}

test "a failed inspection restarts the period, even of an open tunnel" {
  var air = ventilated_for(3m)
  if each(true, false) { air.pass(adit) }
  air.fail_inspection(adit)
  expect air.workings[adit].refusal(air.now) == :still_clearing(2m)
}

test "a clock that jumps either way closes an open tunnel" {
  var air = ventilated_for(2m)
  air.pass(adit)
  _ = air.set_clock(at(each(-1h, 1h)))
  expect air.workings[adit].state is :closed
  _ = air.set_clock(at(2m))
  air.fan("main", true)
  expect air.workings[adit].state == :clearing(at(2m))
}

test "an open tunnel stays open under a new map only if nothing about its air has changed" {
  (from, to, stays_open) = each(
    ("Rosa", "Rosario", true),
    ("5m", "6m", true),
    ("2m", "3m", false),
    (`["main"]`, `["main", "east"]`, false),
    (`"max": 30`, `"max": 20`, false),
  )
  var air = ventilated_for(2m)
  air.fan("east", true)
  _ = air.report_gas(
    Sensor { tunnel: "adit", gas: "co" },
    GasReading { at: air.now, is_safe: true, value: "25" },
  )
  air.pass(adit)
  resumed = Air.resume(Mine.parse(sample_map.replace(from, to)), json.decode<Air>(json.encode(air)))
  expect (resumed.workings[adit].state is :open(_)) == stays_open
}

// The sample mine, with the east tunnel's fan replaced by these fields.
fn with_east_fed_by(fields: Str) -> Mine {
  Mine.parse(sample_map.replace(`"fans": ["east"]`, fields))
}

test "a tunnel whose airways change starts again, even if the same fans feed it" {
  (one, other) = each(
    (`"air_from": ["adit"]`, `"air_from": ["adit", "north"]`),
    // These are short cuts, which leave the same fans and tunnels upstream.
    (`"air_from": ["north"]`, `"air_from": ["adit", "north"]`),
    (`"air_from": ["north"]`, `"air_from": ["north"], "fans": ["main"]`),
  )
  (before, after) = each((one, other), (other, one))
  var air = Air.new(with_east_fed_by(before), at(0s))
  air.ventilate(2m)
  if each(true, false) { air.pass(east) }
  expect Air.resume(with_east_fed_by(before), air).workings == air.workings
  expect Air.resume(with_east_fed_by(after), air).workings[east].state == :clearing(at(2m))
}

test "a tunnel starts again when one upstream of it gains an airway" {
  var mine = with_east_fed_by(`"air_from": ["adit"]`), air = Air.new(mine, at(0s))
  air.ventilate(2m)
  air.fan("booster", true)
  air.ventilate(30s)
  expect Air.resume(mine, air).workings[stope].state == :clearing(at(2m))

  mine.tunnels[north].air_from.push("east")
  expect Air.resume(mine, air).workings[stope].state == :clearing(at(150s))
}

test "listing the same airways in another order changes nothing" {
  var air = Air.new(with_east_fed_by(`"air_from": ["adit", "north"]`), at(0s))
  air.ventilate(2m)
  air.pass(east)
  expect Air.resume(with_east_fed_by(`"air_from": ["north", "adit"]`), air) == air
}

test "bad air outlasts a restart and a looser limit, unless its gas or tunnel leaves the map" {
  (from, to, is_kept) = each(
    ("Rosa", "Rosario", true),
    (`"max": 30`, `"max": 90`, true),
    (`"co"`, `"no2"`, false),
    ("adit", "drift", false),
  )
  var air = ventilated_for(2m)
  _ = air.report_gas(
    Sensor { tunnel: "adit", gas: "co" },
    GasReading { at: air.now, is_safe: false, value: "80" },
  )
  resumed = Air.resume(Mine.parse(sample_map.replace(from, to)), air)
  expect (resumed.workings[adit].state is :closed) == is_kept
  expect resumed.readings.gases.is_empty() != is_kept
}

test "a new map's limit on silence applies to a report from before the restart" {
  (limit, is_silent_after) = each(("20s", 20s), ("90s", 90s))
  var air = Air.resume(Mine.parse(sample_map.replace("1m", limit)), ventilated_for(2m))
  air.pass(adit)
  _ = air.set_clock(at(2m + is_silent_after - 1us))
  expect air.workings[adit].state is :open(_)
  _ = air.set_clock(at(2m + is_silent_after))
  expect air.workings[adit].state is :closed
}

type FanNumber = Int where 0 <= it < 3
type TunnelNumber = Int where 0 <= it < 4

type Step =
  | fan(FanNumber, Bool)
  | gas(TunnelNumber, Bool)
  | quiet(seconds: u8)
  | all_running(seconds: u8)
  | inspect(TunnelNumber)

// The sample mine by the spec's words, with a count of seconds in place of every timestamp.
type Model {
  is_running: [Bool; 3] = [false; 3],
  quiet_seconds: [Int; 3] = [0; 3],
  is_bad: [Bool; 4] = [false; 4],
  good_seconds: [Int; 4] = [0; 4],
  is_open: [Bool; 4] = [false; 4],
}

fn Model.blows(self, fan: FanNumber) -> Bool { @is_running[fan] and @quiet_seconds[fan] < 60 }

fn Model.has_air(self) -> [Bool; 4] {
  in_adit = @blows(0) and not @is_bad[0]
  in_north = in_adit and not @is_bad[1]
  [in_adit, in_north, in_north and @blows(1) and not @is_bad[2], @blows(2) and not @is_bad[3]]
}

fn Model.close_airless(edit self) {
  for tunnel, has_air in @has_air() {
    if not has_air { (@good_seconds[tunnel], @is_open[tunnel]) = (0, false) }
  }
}

fn Model.wait(edit self, edit air: Air, seconds: Int) {
  _ = air.set_clock(air.now + 1s * seconds)
  for _ in 0..seconds {
    @close_airless()
    for edit count in @good_seconds { count += 1 }
    for edit count in @quiet_seconds { count += 1 }
    @close_airless()
  }
}

fn Model.report(edit self, edit air: Air, fan: FanNumber, is_running: Bool) {
  air.fan(["main", "booster", "east"][fan], is_running)
  (@is_running[fan], @quiet_seconds[fan]) = (is_running, 0)
}

test "the tunnels agree with a model that counts every second" (steps: List<Step>) {
  var air = Air.new(sample_mine(), at(0s)), model = Model {}
  for step in steps {
    model.wait(edit air, 1)
    match step {
      :fan(fan, is_running) => model.report(edit air, fan, is_running)
      :gas(tunnel, is_safe) => {
        sensor = Sensor { tunnel: air.workings[tunnel].name, gas: "co" }
        _ = air.report_gas(sensor, GasReading { at: air.now, is_safe, value: "1" })
        model.is_bad[tunnel] = not is_safe
      }
      :quiet(seconds) => model.wait(edit air, seconds)
      :all_running(seconds) => for _ in 0..4 {
        for fan in 0..3 { model.report(edit air, fan, true) }
        model.wait(edit air, 1 + seconds / 4)
      }
      :inspect(tunnel) => {
        air.pass(tunnel) catch _ {}
        if model.good_seconds[tunnel] >= [120, 180, 300, 120][tunnel] {
          model.is_open[tunnel] = true
        }
      }
    }

    model.close_airless()
    for tunnel, working in air.workings {
      expect (working.state is :open(_)) == model.is_open[tunnel]
      expect (working.state is :closed) == not model.has_air()[tunnel]
      if working.state is :clearing(since) {
        expect air.now - since == 1s * model.good_seconds[tunnel]
      }
    }
  }
}
