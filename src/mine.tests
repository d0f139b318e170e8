import ./samples { sample_map, sample_mine }

// Why the sample map is refused once `from` has been changed to `to`.
fn refusal(from: Str, to: Str) -> Text {
  _ = Mine.parse(sample_map.replace(from, to)) catch e { return e.reason }
  "accepted"
}

test "places are in the map's order, exits first" {
  expect sample_mine().places() == ["portal", "adit", "north", "stope", "east"]
}

test "a slip in the airflow is refused" {
  expect refusal(`["adit"]`, `["audit"]`) == "north takes air from audit, which isn't a tunnel"
  expect refusal(`["booster"]`, `["boost"]`) == "stope names the fan boost, which isn't listed"
  expect refusal(`["adit"]`, "[]") == "no fan's air reaches north"
  expect refusal(`["east"]`, "[]") == "no fan's air reaches east"
  expect refusal(`["north"]`, `["north"], "air_from": []`).contains("air_from")
  expect refusal("air_from", "airfrom").contains("airfrom")
}

test "a name can't stand for two things" {
  expect refusal(`"tag": "3"`, `"tag": "1"`) == "the tag 1 is listed twice"
  expect refusal("portal", "adit") == "the place adit is listed twice"
  expect refusal(`"main", "booster"`, `"main", "main"`) == "the fan main is listed twice"
  expect refusal("o2", "co") == "the gas co is listed twice"
  expect refusal("Puma", "Condor") == "the crew Condor is listed twice"
}

test "names, periods and limits have to be usable" {
  expect refusal("portal", "main gate").contains("must be one word")
  expect refusal("Rosa", " ").contains("can't be blank")
  expect refusal("3m", each("0s", "-3m")).contains("must be longer than zero")
  expect refusal(`, "max": 30`, "") == "co needs a min or a max"
  expect refusal("23.5", "2.35") == "the min of o2 is above its max"
  expect refusal(`"portal"`, "") == "the mine has no exit"
}

test "a reading is safe only if it's a number within the gas's limits" {
  mine = sample_mine()
  expect mine.gases[0].is_safe(each("0", "30"))
  expect not mine.gases[0].is_safe(each("30.1", "-999", "OVER", "NaN", "inf", "1,5"))
  expect mine.gases[1].is_safe(each("19.5", "23.5"))
  expect not mine.gases[1].is_safe(each("19.4", "23.6"))
}

test "a tunnel depends on all that's upstream, and on nothing else" {
  expect sample_mine().upstream("stope")
    == Upstream { fans: Set.of(["main", "booster"]), tunnels: Set.of(["adit", "north", "stope"]) }
  expect sample_mine().upstream("north")
    == Upstream { fans: Set.of(["main"]), tunnels: Set.of(["adit", "north"]) }
}

type Junction = Int where 0 <= it < 6

test "on any map, even with loops, upstream is where the air can come from" (
  airways: List<(Junction, Junction)>,
  origin: Junction,
) {
  var mine = sample_mine()
  mine.tunnels =
    List.filled_by(6, at => Tunnel { name: "t{at}", clearing: mine.shift, fans: ["f{at}"] })
  for (from, to) in airways { mine.tunnels[to].air_from.push("t{from}") }

  // The model lets smoke drift downstream from the origin.
  var has_smoke = List.filled_by(6, at => at == origin)
  for _ in 0..6 {
    for (from, to) in airways {
      if has_smoke[from] { has_smoke[to] = true }
    }
  }

  for at in 0..6 {
    upstream = mine.upstream("t{at}")
    expect upstream.tunnels.has("t{origin}") == has_smoke[at]
    expect upstream.fans.has("f{origin}") == has_smoke[at]
  }
}
