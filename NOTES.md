# Notes

## Rules that must always hold
1. Nobody leaves the underground list without a recorded exit.
2. A tunnel reopens only after its full unbroken ventilation period and a person's inspection.
3. Every working downstream of a stopped fan, a silent fan or a bad air reading is closed.
4. Anyone below is shown as overdue once a full shift has passed since any sighting that's dated after their latest exit, whatever order the sightings arrived in.
5. A roll call names everyone who is below, once each, in order of last known place.
6. A restart or a power cut loses nobody and reopens nothing. No tunnel stays open across one if the waiting reports of a fan upstream go back by over 5 seconds.
7. No run of letters, spaces and Enter opens a tunnel, takes anyone off the list, accounts for anyone, closes the muster, hushes the bell, clears a warning, or ends the watch while anyone is below.
8. A torn line never takes anyone off the list, or ends a stop, a silence or bad air.
9. Anyone whose last place is CLOSED is missing. They stay so until their own exit, or a sighting in safety or a named person's word from after their latest catch.
10. Nobody leaves the muster until it's closed with nobody missing, even across a restart or a power cut.
11. `w` accounts for nobody outside the selected person's crew, and for nobody until their line is in the logbook.
12. At 80 by 24 or larger, nothing but a form or a box hides a list's selected row.

## Other rules
### The map
- It's refused if it has an unknown field, a repeated or unlisted name, no exit, or a tunnel that no fan's air reaches.
- The map's order of places is exits, then tunnels, then places that aren't on it. Names within a place are in byte order, so Álvaro follows Zenón.
- A tunnel needs its period and an inspection again if its period, `fans` or `air_from` has been edited, or it has gained or lost a fan or a tunnel upstream. Its period counts from no earlier than the board's start on that map. A board.json that doesn't record a tunnel's own airways counts as such an edit.
- A reading is forgotten when its tunnel or its gas is taken off the map.

### People
- A tag goes on the list even if it or its place isn't on the map. An unknown tag gets the mine's shift.
- A shift is counted from the sighting that put the tag on the list. One that's dated earlier moves the start back to its own date, unless that's at or before the tag's latest accepted exit. That changes neither the last place nor the Seen time, and a start never moves later.
- An exit by hand is dated when it's confirmed, or at the last sighting if that's up to 5 seconds ahead. A board.json that records no exits opens with none known.
- A crew is overdue when any member is.
- A sighting that arrives after the same tag's exit lists them again, whatever its date, until another exit is recorded.
- A tag's exit counts only at one of the map's exits. `at` an exit is just a sighting.
- While the selected person is out, nobody is selected, and `x` records nothing. They're selected again if they go back in before another is chosen.
- An alarm names each tunnel that isn't open and has someone in it, even if that's the inspector.

### Air
- A tunnel closes when any fan upstream of it stops, even if it has another.
- A gas sensor that has never reported closes nothing.
- A fan that reports any word but `running` is stopped. One that has never reported is silent.
- A reading that isn't a number is bad. A gas with no `min` has a `min` of 0. A value right on a limit is safe.
- A report that names a fan, or a tunnel and a gas, and then has too many words or too few, is a stop or bad air. It raises a warning too.
- Once a fan has been found silent, reports that turn up later don't mend the break.
- A timer or an open tunnel outlasts a restart only if the waiting reports show no break.
- A pass is judged when it's confirmed, so its period may end after `i` is pressed. It's refused if the tunnel was closed at that key, or its timer has restarted since.

### The muster
- A break among the waiting reports catches people too. CLEARING and INSPECT catch nobody.
- Someone who's caught after they've been accounted for gets a new row.
- Someone who's missing and moves is caught again by any cause that the place they left doesn't have. A new cause counts even if it's on their row already, as with a second stop of the same fan. The logbook's line names just the new causes.
- An older board.json may have a row that lacks a cause of that person's last place. They're caught again by it when the board starts.
- A catch has the board's time, and every cause that the tunnel had then. A silence among the waiting reports is found, and dated, at the next report of any kind.
- A board.json with no muster opens with an empty one, and at once catches whoever is in a CLOSED tunnel. So does a map edit that closes a tunnel. A tag that's entered by `t` in a CLOSED tunnel is caught even on a new board that can't read reports.log.
- To account for someone, a sighting has to give their last place, and be dated after every catch on their row, even if the clock has been set back since.
- `c` is accepted on an empty muster too.
- A row that a reader accounted for shows the report's date. So a late exit may be earlier than the catch.
- `s`, `w` and `c` are judged when they're confirmed. `s` is refused if it wouldn't account for the person, and `w` if it would account for nobody, or their lines can't all be written to the logbook.
- Of those who have been missing ever since `w` was pressed, its box counts the ones who will stay so because their last place is CLOSED, and then the rest who were caught again.
- For `w`, the selected person needn't be missing, or even below. A tag that isn't on the map is a crew of one.
- The missing come first, then it's by time first caught, then by name. `m` opens the muster at its first row, and the selection then follows that row.
- A tunnel that's closed from its first moment on the board has no closing in the logbook.

### The bell
- It rings at once for each new catch or person newly overdue.
- `h` works only while the bell is ringing, and even if the disk fails.

### Clocks
- A report that's up to 5 seconds ahead is taken as of now, but its own date still decides whether it comes before or after another.
- A sighting that waited while the board was off, and is still in the future at the start, is taken as of the report before it. Any sighting from the future passes for the latest, even when reports.log is read from the top.
- Setting the computer's clock back by over 5 seconds closes every tunnel. Anyone whose entry is then in the future is overdue until the clock reaches it, even if a sighting moves their start back meanwhile, which would otherwise give them a whole new shift. While their last sighting is in the future, any sighting gives their place and a reader's exit is refused, until they're seen again by the new clock. An exit that's in the future is a tag's latest only until its next.
- Setting it forward closes a tunnel only if that makes a fan silent. A jump of over 5 seconds while the board is running restarts every timer, and raises a warning.
- The waiting reports are those that a restarted board finds when it can first read reports.log, unless that has been cut or replaced, or the board has never read it.
- A waiting report that's refused for being in the future is still its fan's latest, since a clock that's set back shortly before a restart leaves just such reports. So one wild date from a fan, while the board is off, shuts that fan's tunnels.
- A fan whose waiting reports went back is judged at the start by those from the last step back onward, so it needn't report again. A stop among them still counts as a stop.
- The screen and roll calls use local time, and the logbook uses UTC.

### The screen
- An alarm or a refusal gets at most three rows, and a warning or a fault two. If the lists need the room, each keeps its first, and they get what's left in turn, from the top.
- A row of the muster is cut short with … if it would leave no room for a second. The roll call has all of it.

### Keys
- `!` marks all the warnings as seen, including any that came while the box was open.
- Ctrl-C's question replaces a box that was open, and Esc then goes back to a form that was open. A quit that's confirmed exits with 0, whichever key asked.

### Faults
- A report isn't read until its line ends.
- The screen shows only the latest warning, with a count, until they're marked as seen.
- A warning quotes a line of over 500 characters by its first 200, … and its last 200. A name in its reason is cut in the same way from 100.
- A sighting's tag or place that's over 500 characters, and isn't on the map, is cut like that too, so only `x` takes such a tag off the list. So is a reading, which is then bad.
- Only the report from a torn line's last date onward can count. It's whole if it lacks no word, so `co OVER RANGE` there is bad air, and a fan with no status is ignored.
- If reports.log is cut or replaced, the board warns, keeps its list, and reads the file from the top.
- No inspection can pass while reports.log can't be read.
- A roll call says so if reports.log can't be read, or there are warnings that haven't been seen.
- If the disk fails, the board shows an alarm and carries on. A sighting, a catch or a failed inspection still counts, and is saved once the disk works. Until then a restart would lose it, so on quitting the board prints its roll call and exits with 1.
- After a power cut, the logbook may have a line twice, or an exit, a pass, an `s`, a `w` or a `c` that the screen never confirmed and that has to be entered again.
- The board won't start on a damaged board.json. If that's moved away, it rebuilds the list from reports.log alone, without the entries made by hand or the muster.
- Only one board can use a folder at a time.
