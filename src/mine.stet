// The map that the cooperative supplies: its fans, tunnels, exits, gas limits and crews.
import graph
import json { Json }
import time

// Reports are split at spaces, so whatever they name has to be one word.
pub type Word = Text where is_word(it), "must be one word"
pub type Name = Text where not it.is_blank(), "can't be blank"
pub type Period = time.NanoDuration where it.duration() > 0s, "must be longer than zero"

// `fans` blow straight into the tunnel, and `air_from` lists the tunnels whose air flows on into
// it.
pub data Tunnel { name: Word, clearing: Period, fans: List<Text> = [], air_from: List<Text> = [] }

pub data Gas { name: Word, min: F64? = none, max: F64? = none }
pub data Miner { tag: Word, name: Name }
pub data Crew { name: Name, shift: Period? = none, members: List<Miner> }

pub data Mine {
  name: Name,
  // A fan that hasn't reported for this long is silent.
  fan_silence: Period,
  // How long someone may stay below, unless their crew has a shift of its own.
  shift: Period,
  fans: List<Word>,
  exits: List<Word>,
  tunnels: List<Tunnel>,
  gases: List<Gas>,
  crews: List<Crew>,
}

Mine is Json

// All that one tunnel's air depends on. `tunnels` includes the tunnel itself.
pub data Upstream { fans: Set<Text>, tunnels: Set<Text> }

// The fans and tunnels whose air comes straight into one tunnel.
pub data Intake { fans: Set<Text>, tunnels: Set<Text> }

pub data InvalidMap { reason: Text }

fn is_word(text: Str) -> Bool {
  not text.is_empty() and not text.chars.any(char => char.is_space() or char.is_unsafe_to_print())
}

// An unknown field is refused, since a misspelled "air_from" would hide a dependency.
pub fn Mine.parse(contents: [u8]) -> Mine {
  mine = json.decode_strict<Mine>(contents) catch e { fail InvalidMap { reason: "{e}" } }
  mine.check_names()
  for tunnel in mine.tunnels { mine.check_sources(tunnel) }
  for gas in mine.gases { gas.check_limits() }
  if mine.exits.is_empty() { fail InvalidMap { reason: "the mine has no exit" } }
  mine
}

pub fn Mine.has_fan(self, name: Str) -> Bool { @fans.any(fan => fan == name) }
pub fn Mine.has_exit(self, name: Str) -> Bool { @exits.any(exit => exit == name) }
pub fn Mine.has_tunnel(self, name: Str) -> Bool { @tunnels.any(tunnel => tunnel.name == name) }
pub fn Mine.gas(self, name: Str) -> read Gas? { @gases.first_where(gas => gas.name == name) }
pub fn Crew.has_tag(self, tag: Str) -> Bool { @members.any(miner => miner.tag == tag) }

// Every place that has a checkpoint: the exits, and then the tunnels, in the map's order.
pub fn Mine.places(self) -> List<Text> {
  claim result.size == @exits.size + @tunnels.size
  claim every index, exit in @exits { result[index] == exit }
  claim every index, tunnel in @tunnels { result[@exits.size + index] == tunnel.name }

  @exits.map(exit => "{exit}") + @tunnels.map(tunnel => "{tunnel.name}")
}

pub fn Tunnel.intake(self) -> Intake { Intake { fans: Set.of(@fans), tunnels: Set.of(@air_from) } }

// Nothing upstream is missed, however long the route, and even if the air goes round in a loop.
pub spec fn misses_nothing(upstream: Upstream, mine: Mine, name: Text) -> Bool {
  upstream.tunnels.has(name)
    and (every reached in upstream.tunnels {
      mine.air_from(reached).all(source => upstream.tunnels.has(source))
    })
    and (every tunnel in mine.tunnels {
      if upstream.tunnels.has(tunnel.name) { tunnel.fans.all(fan => upstream.fans.has(fan)) }
    })
}

pub fn Mine.upstream(self, name: Text) -> Upstream {
  claim misses_nothing(result, self, name)

  tunnels = graph.reachable([name], reached => @air_from(reached))
  Upstream { fans: @fans_blowing_into(tunnels), tunnels }
}

fn Mine.air_from(self, name: Text) -> List<Text> {
  claim if @tunnels.any(listed => listed.name == name) {
    @tunnels.any(listed => listed.name == name and listed.air_from == result)
  }

  tunnel = @tunnels.first_where(listed => listed.name == name) else return []
  tunnel.air_from
}

fn Mine.fans_blowing_into(self, names: Set<Text>) -> Set<Text> {
  claim every tunnel in @tunnels {
    if names.has(tunnel.name) { tunnel.fans.all(fan => result.has(fan)) }
  }

  var fans = Set<Text>()
  for tunnel in @tunnels {
    if names.has(tunnel.name) { fans.extend(tunnel.fans) }
  }

  fans
}

// A meter that's faulty or over its range gives a word or a negative number, and neither is safe.
pub fn Gas.is_safe(self, reading: Str) -> Bool {
  claim result
    == (reading.to_float() is some(number)
      and (@min else 0.0) <= number <= (@max else F64.max_value()))

  value = reading.to_float() else return false
  value >= (@min else 0.0) and value <= (@max else F64.max_value())
}

fn Mine.check_names(self) {
  check_unique("place", @places())
  check_unique("fan", @fans)
  check_unique("gas", @gases.map(gas => gas.name))
  check_unique("crew", @crews.map(crew => crew.name))
  check_unique("tag", @crews.flat_map(crew => crew.members.map(miner => miner.tag)))
}

fn check_unique(kind: Str, names: [Text]) {
  var seen = Set<Text>()
  for name in names {
    if seen.has(name) {
      fail InvalidMap { reason: "the {kind} {name} is listed twice" }
    }

    seen.add(name)
  }
}

fn Mine.check_sources(self, tunnel: Tunnel) {
  if tunnel.fans.first_where(fan => not @has_fan(fan)) is some(unknown) {
    fail InvalidMap { reason: "{tunnel.name} names the fan {unknown}, which isn't listed" }
  }

  if tunnel.air_from.first_where(source => not @has_tunnel(source)) is some(unknown) {
    fail InvalidMap { reason: "{tunnel.name} takes air from {unknown}, which isn't a tunnel" }
  }

  // No stopped fan could ever close such a tunnel, so the map has probably left out an airway.
  if @upstream(tunnel.name).fans.is_empty() {
    fail InvalidMap { reason: "no fan's air reaches {tunnel.name}" }
  }
}

fn Gas.check_limits(self) {
  if @min is none and @max is none { fail InvalidMap { reason: "{@name} needs a min or a max" } }
  if @min is some(low) and @max is some(high) and low > high {
    fail InvalidMap { reason: "the min of {@name} is above its max" }
  }
}
