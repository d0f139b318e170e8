// Why a tunnel is closed, and which of those causes are new to someone who's in it.
import ./air { Air, Working }
import ./readings { Sensor, Source }

// The words give the reading or the fan's status, which may change while the source is the same.
pub data Cause { source: Source, words: Text }

// What has just happened to someone's last place, or to its air.
pub type Change = nothing | failure(List<Source>) | move(left: Text?) | restart(saved: Air)

// It's a fan or a gas upstream that's faulty.
spec fn is_fault_of(source: Source, air: Air, working: Working) -> Bool {
  air.readings.is_faulty(source, air.now) and match source {
    :fan(fan) => working.upstream.fans.has(fan)
    :gas(sensor) => working.upstream.tunnels.has(sensor.tunnel)
  }
}

// Whether this fan or gas is keeping the place closed.
spec fn has_cause(air: Air, place: Text, source: Source) -> Bool {
  air.closed_working(place) is some(working) and is_fault_of(source, air, working)
}

// A cause is new to someone if their last place didn't have it a moment before.
pub spec fn is_new_cause(air: Air, place: Text, source: Source, change: Change) -> Bool {
  has_cause(air, place, source) and match change {
    :nothing => false
    :failure(failed) => failed.has(source)
    :move(left) => not (left is some(other) and has_cause(air, other, source))
    :restart(saved) => not has_cause(saved, place, source)
  }
}

// The gases and then the fans that are keeping a tunnel closed.
pub fn sources(air: Air, working: Working) -> List<Source> {
  claim every source: Source { result.has(source) == is_fault_of(source, air, working) }

  gases = air.readings.gases.filter_map((sensor, reading) => {
    is_bad = not reading.is_safe and working.upstream.tunnels.has(sensor.tunnel)
    if is_bad { Source.gas(sensor) } else { none }
  })

  fans = working.upstream.fans.filter_map(fan => {
    if air.readings.fan_status(fan, air.now) is :running { none } else { Source.fan(fan) }
  })

  prove every fan in working.upstream.fans {
    fans.has(:fan(fan)) == air.readings.is_faulty(:fan(fan), air.now)
  }

  prove every sensor, reading in air.readings.gases {
    gases.has(:gas(sensor)) == (not reading.is_safe and working.upstream.tunnels.has(sensor.tunnel))
  }

  gases + fans
}

// Puts a faulty source into words, as it is now.
pub fn Cause.new(air: Air, take source: Source) -> Cause {
  words = match source {
    :fan(fan) => "fan {fan} {air.readings.fan_status(fan, air.now).name}"
    :gas(sensor) => "{sensor.gas} {air.readings.gases[sensor].value} at {sensor.tunnel}"
  }

  Cause { source, words }
}

pub fn all_of(air: Air, working: Working) -> List<Cause> {
  claim every source: Source {
    if is_fault_of(source, air, working) { result.any(cause => cause.source == source) }
  }

  sources(air, working).map(source => Cause.new(air, source))
}

// Call this before the air takes the bad news. More of it from a faulty source changes nothing.
pub fn Change.of_bad_news(air: Air, take source: Source) -> Change {
  if air.readings.is_faulty(source, air.now) { :nothing } else { :failure([source]) }
}

// Call this before the air's clock moves. Setting it back silences every fan that was running.
pub fn Change.of_clock(air: Air, moved: Moment) -> Change {
  readings = air.readings
  silenced = readings.fans.filter_map((fan, report) => {
    is_lost = moved < air.now or moved - report.at >= readings.fan_silence
    if is_lost and readings.fan_status(fan, air.now) is :running { Source.fan(fan) } else { none }
  })

  if silenced.is_empty() { :nothing } else { :failure(silenced) }
}

// Whichever of the place's `present` sources are new to someone who's there.
pub fn Change.new_sources(self, air: Air, place: Text, present: [Source]) -> List<Source> {
  claim every source in present {
    if has_cause(air, place, source) {
      result.has(source) == is_new_cause(air, place, source, self)
    }
  }

  match self {
    :nothing => []
    :failure(failed) => present.filter(source => failed.has(source))
    :move(none) => copy present
    :move(some(left)) => absent_from(present, air, left)
    :restart(saved) => absent_from(present, saved, place)
  }
}

// Those that aren't causes at this place, in this air.
fn absent_from(present: [Source], air: Air, place: Text) -> List<Source> {
  working = air.closed_working(place) else return copy present
  had = sources(air, working)
  present.filter(source => not had.has(source))
}

pub fn listed(causes: [Cause]) -> Text { causes.map(cause => cause.words).join(", ") }

// Reads what `listed` writes, which is all that an older board.json has. It goes by the words,
// since a name or a reading may itself end in a comma.
pub fn parse_list(text: Str) -> List<Cause> {
  var causes = List<Cause>(), words = List<Text>()
  for word in "{text},".words() {
    words.push(word)
    source: Source = match words {
      [gas, _, "at", tunnel] => :gas(Sensor { tunnel: tunnel.trim_suffix(","), gas })
      ["fan", name, "stopped," | "silent,"] => :fan(name)
      else => continue
    }

    causes.push(Cause { source, words: words.join(" ").trim_suffix(",") })
    words.clear()
  }

  causes
}

expect parse_list("co 4, at north,, fan at silent") == [
  Cause { source: :gas(Sensor { tunnel: "north,", gas: "co" }), words: "co 4, at north," },
  Cause { source: :fan("at"), words: "fan at silent" },
]
