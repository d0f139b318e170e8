import ./samples { at }

fn with_one_in_north() -> Roll {
  var roll = Roll.new()
  roll.record_sighting("1", "portal", at(0s), at(0s))
  roll.record_sighting("1", "north", at(10m), at(10m))
  roll
}

test "a sighting that arrives late doesn't move anyone back" {
  var roll = with_one_in_north()
  roll.record_sighting("1", "adit", at(5m), at(11m))
  expect roll.below["1"] == Presence { entered: at(0s), place: "north", seen: at(10m) }
}

test "sightings are still followed after the clock is set back" {
  var roll = with_one_in_north()
  (delay, seen) = each((0s, -1h), (5s, -1h), (6s, 10m))
  roll.record_sighting("1", "stope", at(-1h), at(delay - 1h))
  expect roll.below["1"].place == "stope" and roll.below["1"].seen == at(seen)
}

test "an exit counts only if nobody has seen the tag below since" {
  var roll = with_one_in_north()
  expect roll.record_exit("1", at(9m), at(11m)) fails :seen_since
  expect roll.record_exit("2", at(11m), at(11m)) fails :not_below
  roll.record_exit("1", at(each(10m, 11m)), at(11m))
  expect roll.below.is_empty()
}

test "someone is overdue once their shift is over, or if the clock can't say" {
  presence = copy with_one_in_north().below["1"]
  expect not presence.is_overdue(8h, at(each(0s, 8h)))
  expect presence.is_overdue(8h, at(each(8h + 1us, 24h * 365_000, -1s)))
}
