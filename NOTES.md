# Notes

## Open questions for the owner
- **Is a waiting report that's refused for being in the future still its fan's latest?** It's taken to be, since a clock that's set back shortly before a restart leaves just such reports. So one wild date from a fan, while the board is off, shuts that fan's tunnels.

## Rules that must always hold
1. Nobody leaves the underground list without a recorded exit.
2. A tunnel reopens only after its full unbroken ventilation period and a person's inspection.
3. A silent fan is treated as stopped for every working that depends on it.
4. Every working downstream of a stopped fan or a bad air reading is closed.
5. Anyone who stays below past their shift is shown as overdue.
6. A roll call names everyone who is below, once each, in order of last known place.
7. A restart or a power cut loses nobody and reopens nothing.
8. No run of letters, spaces and Enter opens a tunnel, takes anyone off the list, clears a warning, or ends the watch while anyone is below.
9. A torn line never takes anyone off the list, or ends a stop, a silence or bad air.
10. Anyone below is overdue once a full shift has passed since any sighting that's dated after their latest exit, whatever order the sightings arrived in.
11. Anyone whose last place is CLOSED is missing, and stays so until their own exit, a later sighting in safety or a named person's word.
12. Nobody leaves the muster until it's closed with nobody missing, even across a restart or a power cut.
13. No run of letters, spaces and Enter accounts for anyone, closes the muster or hushes the bell.
14. `w` accounts for nobody outside the selected person's crew.
15. `w` accounts for nobody until their line is in the logbook.
16. No `s`, `w` or sighting from before someone's latest catch accounts for them.
17. No tunnel stays open across a restart if the waiting reports of a fan upstream go back by over 5 seconds.
18. At 80 by 24 or larger, nothing but a form or a box hides a list's selected row.

## Other rules
### The map
- It's refused if it has an unknown field, a repeated or unlisted name, no exit, or a tunnel that no fan's air reaches.
- A roll call's order is the map's: exits, then tunnels, then places that aren't on it. Within a place, it's by name.
- On a new board, every tunnel needs its period and an inspection. So does one whose period, `fans` or `air_from` has been edited, or that has gained or lost a fan or a tunnel upstream. Its period counts from no earlier than the board's start on that map. A board.json that doesn't record a tunnel's own airways counts as such an edit.
- A reading is forgotten when its tunnel or its gas is taken off the map.

### People
- Any sighting puts a tag on the list, even if the tag or the place isn't on the map. An unknown tag gets the mine's shift.
- A shift is counted from the sighting that put the tag on the list. One that's dated earlier moves the start back to its own date, unless that's at or before the tag's latest accepted exit. That changes neither the last place nor the Seen time, and a start never moves later.
- An exit by hand is dated when it's confirmed, or at the last sighting if that's up to 5 seconds ahead. A board.json that records no exits opens with none known.
- A crew is overdue when any member has been below for longer than the crew's shift.
- A sighting that arrives after the same tag's exit lists them again, whatever its date, until another exit is recorded.
- A tag's exit counts only at one of the map's exits, and only if it's no earlier than the tag's last sighting. `at` an exit is just a sighting.
- When the selected person comes out, nobody is selected, and `x` records nothing until the attendant selects someone.
- An alarm names each tunnel that isn't open and has someone in it, even if that's the inspector.

### Air
- A tunnel closes when any fan upstream of it stops, even if it has another.
- A silent gas sensor closes nothing. A reading stands until the next one for that gas in that tunnel.
- Anyone whose name the attendant types may inspect.
- A fan that reports any word but `running` is stopped. One that has never reported is silent.
- A reading that isn't a number is bad. A gas with no `min` has a `min` of 0. A value right on a limit is safe.
- A report that names a fan, or a tunnel and a gas, and then has too many words or too few, is a stop or bad air. It raises a warning too.
- A stop or a bad reading counts however late it arrives, and lasts until another report arrives that's good and is dated after it.
- Once a fan has been found silent, reports that turn up later don't mend the break.
- A timer or an open tunnel outlasts a restart only if the reports from the meantime show no break.
- A pass is judged when it's confirmed, so its period may end after `i` is pressed. It's refused if the tunnel was closed at that key or at any time since, or its timer has restarted, as it does when the clock jumps.

### The muster
- Someone is caught whenever their last place is CLOSED, however briefly, even among the reports that were waiting at a restart. CLEARING and INSPECT catch nobody. They get no second row while they're missing, and a new one if they're caught afterwards.
- Someone who's missing is caught again if a cause begins at their last place, or they're seen in a tunnel with a cause that the place they left doesn't have. That holds even if it's on their row already, as with a second stop of the same fan. The logbook's line names just the new causes.
- An older board.json may have a row that lacks a cause of that person's last place. They're caught again by it when the board starts.
- A catch has the board's time, and every cause that the tunnel had then. A silence among the waiting reports is found, and dated, at the next report of any kind.
- A new board catches nobody while it reads the waiting reports, and then catches whoever is in a CLOSED tunnel. A board.json with no muster opens with an empty one, and does the same at once. So does a map edit that closes a tunnel. A tag that's entered by `t` in a CLOSED tunnel is caught even on a new board that can't read reports.log.
- Only an accepted exit, a reader's sighting, `s` or `w` accounts for someone. The sighting has to be dated after every catch on their row, even if the clock has been set back since, and itself make their last place an exit or an open tunnel. One from a torn line, from over 5 seconds ahead or by `t` never does.
- `c` is accepted on an empty muster too.
- A row that a reader accounted for shows the report's date. So a late exit may be earlier than the catch.
- `s` is refused if the person isn't missing, their last place is CLOSED, or they've been caught since it was pressed. `c` is refused while anyone is missing. Both are judged when they're confirmed, and count only once they're in the logbook.
- `w` does what `s` would for each of the selected person's crew who is missing, and hasn't been caught since `w` was pressed. Anyone whose last place is CLOSED at `!` stays missing, and the box says so. It's refused if that leaves nobody, or if their lines can't all be written to the logbook.
- For `w`, the selected person needn't be missing, or even below. A tag that isn't on the map is a crew of one.
- The missing come first, then it's by time first caught, then by name. `m` opens the muster at its first row, and the selection then follows that row.
- The logbook has a line for each closing of a tunnel, catch, person accounted for, hush and closing of the muster. A tunnel that's closed from its first moment on the board has no closing.

### The bell
- It rings at once for each new catch or person newly overdue, and then every 5 seconds while any alarm of those kinds hasn't been hushed.
- `h` works while the bell is ringing, even if the disk fails. It hushes the alarms that stood when it was pressed, until they end or the board restarts.

### Clocks
- An exit, a running fan or a safe reading that's dated over 5 seconds ahead is refused. Any other report from the future is taken as of now, but within those 5 seconds its own date still decides whether it comes before or after another.
- A sighting that waited while the board was off, and is still in the future at the start, is taken as of the report before it. Any sighting from the future passes for the latest, even when reports.log is read from the top.
- Setting the computer's clock back by over 5 seconds closes every tunnel. Anyone whose entry is then in the future is overdue until the clock reaches it, even if a sighting moves their start back meanwhile, which would otherwise give them a whole new shift. While their last sighting is in the future, any sighting gives their place and a reader's exit is refused, until they're seen again by the new clock. An exit that's in the future is a tag's latest only until its next.
- Setting it forward closes a tunnel only if that makes a fan silent. A jump of over 5 seconds while the board is running restarts every timer, and raises a warning.
- The waiting reports are those that a restarted board finds when it can first read reports.log, unless that has been cut or replaced, or the board has never read it.
- A fan whose waiting reports went back is judged at the start by those from the last step back onward, so it needn't report again. A stop among them still counts as a stop.
- The screen and roll calls use local time, and the logbook uses UTC.

### The screen
- An alarm or a refusal gets at most three rows, and a warning or a fault two. If the lists need the room, each keeps its first, and they get what's left in turn, from the top.
- A row of the muster is cut short with … if it would leave no room for a second. The roll call has all of it.

### Keys
- `!` marks all the warnings as seen, including any that came while the box was open.
- Ctrl-C's question replaces a box that was open, and Esc then goes back to a form that was open. A quit that's confirmed exits with 0, whichever key asked.

### Faults
- A report isn't read until its line ends. One that's refused goes in the logbook, and a warning shows until it's marked as seen.
- A warning quotes a line of over 500 characters by its first 200, … and its last 200. A name in its reason is cut in the same way from 100.
- A sighting's tag or place that's over 500 characters, and isn't on the map, is cut like that too, so only `x` takes such a tag off the list. So is a reading, which is then bad.
- Only the report from a torn line's last date onward can count. It's whole if it lacks no word, so `co OVER RANGE` there is bad air, and a fan with no status is ignored.
- If reports.log is cut or replaced, the board warns, keeps its list, and reads the file from the top.
- No inspection can pass while reports.log can't be read.
- A roll call says so if reports.log can't be read, or there are warnings that haven't been seen.
- If the disk fails, the board shows an alarm and carries on. A sighting, a catch or a failed inspection still counts, and is saved once the disk works. Until then a restart would lose it, so on quitting the board prints its roll call and exits with 1.
- After a power cut, the logbook may have a line twice, or an exit, a pass, an `s`, a `w` or a `c` that the screen never confirmed and that has to be entered again.
- The board won't start on a damaged board.json. If that's moved away, it rebuilds the list from reports.log alone, without the entries made by hand or the muster.
- Only one board can use a folder at a time.
