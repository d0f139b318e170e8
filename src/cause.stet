// Why a tunnel is closed, and which of those causes are new to someone who's in it.
import ./air { Air, Working }
import ./readings { Sensor, Source }

// The words give the reading or the fan's status, which may change while the source is the same.
pub data Cause { source: Source, words: Text }

// What has just happened to someone's last place, or to its air.
pub type Change = nothing | failure(List<Source>) | move(left: Text?) | restart(saved: Air)

// It's a fan or a gas upstream that's faulty.
spec fn is_fault_of(source: Source, air: Air, working: Working) -> Bool {
  air.readings.is_faulty(source, air.now) and match source {
    :fan(fan) => working.upstream.fans.has(fan)
    :gas(sensor) => working.upstream.tunnels.has(sensor.tunnel)
  }
}

// Whether this fan or gas is keeping the place closed.
spec fn has_cause(air: Air, place: Text, source: Source) -> Bool {
  air.closed_working(place) is some(working) and is_fault_of(source, air, working)
}

// A cause is new to someone if their last place didn't have it a moment before.
pub spec fn is_new_cause(air: Air, place: Text, source: Source, change: Change) -> Bool {
  has_cause(air, place, source) and match change {
    :nothing => false
    :failure(failed) => failed.has(source)
    :move(left) => not (left is some(other) and has_cause(air, other, source))
    :restart(saved) => not has_cause(saved, place, source)
  }
}

// The gases and then the fans that are keeping a tunnel closed.
pub fn sources(air: Air, working: Working) -> List<Source> {
  claim every source: Source { result.has(source) == is_fault_of(source, air, working) }

  var found = List<Source>()
  for sensor, reading in air.readings.gases {
    invariant every source in found { is_fault_of(source, air, working) }

    if not reading.is_safe and working.upstream.tunnels.has(sensor.tunnel) {
      found.push(:gas(sensor))
    }
  }

  prove every sensor, reading in air.readings.gases {
    if not reading.is_safe and working.upstream.tunnels.has(sensor.tunnel) {
      found.has(:gas(sensor))
    }
  }

  spec gases = found
  for fan in working.upstream.fans {
    invariant every source in found { is_fault_of(source, air, working) }
    invariant every source in gases { found.has(source) }
    invariant every done in working.upstream.fans {
      _rest.has(done) or not air.readings.is_faulty(:fan(done), air.now) or found.has(:fan(done))
    }

    if air.readings.fan_status(fan, air.now) is not :running { found.push(:fan(fan)) }
  }

  found
}

// Puts faulty sources into words, as they are now.
pub fn described(air: Air, take faulty: List<Source>) -> List<Cause> {
  claim every source in old faulty { result.any(cause => cause.source == source) }

  var causes = List<Cause>()
  causes.reserve(faulty.size)
  for source in take faulty {
    words = match source {
      :fan(fan) => "fan {fan} {air.readings.fan_status(fan, air.now).name}"
      :gas(sensor) => "{sensor.gas} {air.readings.gases[sensor].value} at {sensor.tunnel}"
    }

    causes.push(Cause { source, words })
  }

  causes
}

pub fn all_of(air: Air, working: Working) -> List<Cause> {
  claim every source: Source {
    if is_fault_of(source, air, working) { result.any(cause => cause.source == source) }
  }

  described(air, sources(air, working))
}

// Call this before the air takes the bad news. More of it from a faulty source changes nothing.
pub fn Change.of_bad_news(air: Air, take source: Source) -> Change {
  if air.readings.is_faulty(source, air.now) { :nothing } else { :failure([source]) }
}

// Call this before the air's clock moves. Setting it back silences every fan that was running.
pub fn Change.of_clock(air: Air, moved: Moment) -> Change {
  readings = air.readings
  silenced = readings.fans.filter_map((fan, report) => {
    is_lost = moved < air.now or moved - report.at >= readings.fan_silence
    if is_lost and readings.fan_status(fan, air.now) is :running { Source.fan(fan) } else { none }
  })

  if silenced.is_empty() { :nothing } else { :failure(silenced) }
}

// The sources that someone's last place had a moment before. `present` are those that it has now.
pub fn Change.sources_before(self, air: Air, place: Text, present: [Source]) -> List<Source> {
  claim every source in present {
    if has_cause(air, place, source) {
      result.has(source) == not is_new_cause(air, place, source, self)
    }
  }

  match self {
    :nothing => copy present
    :failure(failed) => present.filter(source => not failed.has(source))
    :move(none) => []
    :move(some(left)) => sources_at(air, left)
    :restart(saved) => sources_at(saved, place)
  }
}

fn sources_at(air: Air, place: Text) -> List<Source> {
  working = air.closed_working(place) else return []
  sources(air, working)
}

pub fn listed(causes: [Cause]) -> Text { causes.map(cause => cause.words).join(", ") }

// Reads what `listed` writes, which is all that an older board.json has. It goes by the words,
// since a name or a reading may itself end in a comma.
pub fn parse_list(text: Str) -> List<Cause> {
  var causes = List<Cause>(), words = List<Text>()
  for word in "{text},".words() {
    words.push(word)
    source: Source = match words {
      [gas, _, "at", tunnel] => :gas(Sensor { tunnel: tunnel.trim_suffix(","), gas })
      ["fan", name, "stopped," | "silent,"] => :fan(name)
      else => continue
    }

    causes.push(Cause { source, words: words.join(" ").trim_suffix(",") })
    words.clear()
  }

  causes
}

expect parse_list("co 4, at north,, fan at silent") == [
  Cause { source: :gas(Sensor { tunnel: "north,", gas: "co" }), words: "co 4, at north," },
  Cause { source: :fan("at"), words: "fan at silent" },
]
