# Mine Tag and Air Board

A full-screen board for a mine's attendant. It follows checkpoint tags, fan reports and gas readings, and shows who is below, who is overdue, and which tunnels lie downstream of a stopped fan or bad air. It musters everyone who is caught there, and rings the bell.

    stet build
    demo/run.sh tmp/main

The demo plays a short shift. Inspect the tunnels as their timers end, and over the next two minutes a fan stops, the air goes bad, a miner is overdue and a fan goes silent. Press `m` to watch the muster fill. Pedro needs an `s` or a `w` once the booster is back, and when everyone has come out, `c` closes it.

For a real mine, put its map in a folder, and run `tmp/main FOLDER`.

## The screen
A tunnel is **CLOSED** while its air is cut off or bad, **CLEARING** while its timer runs, marked **INSPECT** once that ends, and **open** only after it passes an inspection. Any break in its air starts this again, and spoils a pass that has been begun and not yet confirmed.

At 80 by 24 or larger, each list always shows its headings and at least two rows, including the selected one. Alarms, warnings and messages give up rows for that, and end in … if they're cut.

| Key | What it does |
|-|-|
| Tab, arrows | Change lists, and select a tunnel or a person |
| `i` | Record that the selected tunnel passed an inspection, and by whom |
| `f` | Record that it failed one, which shuts it and restarts its timer |
| `t` | Record a tag in the selected tunnel, when a reader has missed it |
| `x` | Record that the selected person came out, and who saw them |
| `m` | Swap the underground list for the muster, and back |
| `s` | Record who has spoken to the selected person and found them safe |
| `w` | The same for that person's whole crew |
| `c` | Close the muster, once nobody is missing |
| `h` | Hush the bell |
| `r` | Save a roll call, ordered by last known place, with the muster |
| `a` | Mark the warnings as seen |
| `q`, Ctrl-C | Quit |

The keys work in either case. A box asks before a passed inspection, an exit by hand, `s`, `w`, `c`, `h`, marking the warnings as seen, or quitting with anyone below. Only `!` confirms, since no name has one, and Esc cancels. The box ignores other keys, and the board keeps watching meanwhile. With anyone below, Ctrl-Z does nothing. A signal still ends the board without asking.

## The muster
Anyone whose last place is a CLOSED tunnel is caught, however brief the break. They get a row on the muster, and are **MISSING** until one of these accounts for them:
- Their exit, by reader or by hand.
- A reader's sighting at an exit or in an open tunnel, dated after their latest catch. One from a torn line, from over 5 seconds ahead or by `t` doesn't count.
- Someone's word, by `s`, or by `w` for a whole crew. Anyone who has been caught since that key was pressed, or whose last place is still CLOSED, stays missing.

The row stays until the muster is closed, even if they've come out, since they may need a doctor.

Someone who's missing is caught again whenever their last place has a cause that it didn't have a moment before. A cause is one fan, or one gas in one tunnel, so a changed reading isn't a new one. The bell rings and the logbook gains a line. Their row keeps its first time and place, and lists each cause once, as it was first seen. The roll call gives them all.

The terminal's bell rings every 5 seconds while anyone is missing or overdue. `h` hushes the alarms that stood when it was pressed, and a new one or a restart rings again. Check that your terminal makes a sound.

**The board goes by what it knew as each report was read.** A late report doesn't rewrite the muster. So someone is missed if the sighting that puts them in a tunnel arrives after its air is back, or if a stop or bad air is reported only after they've been seen elsewhere. A new board catches nobody until it has read the waiting reports, so it knows of no earlier catch.

## Wrong clocks while the board is off
A restarted board didn't see the clocks as the waiting reports came, so it goes by their order. None of this applies to a running board, or to a log that's read from the top, as it is on a new board or once it's cut or replaced.

If a fan's waiting report is dated over 5 seconds before that fan's latest, the fan counts as silent from there until the board starts, and raises one warning.
- **It misses** a clock that's set back during a silence, if the fan's next report is then no more than 5 seconds before its latest. The silence looks that much shorter, and so may not count.
- **It's a false alarm** if the report was only late or repeated, or the one before it was from a fast clock.

If a waiting sighting is over 5 seconds older than that tag's last, and names another place, a warning names the person and both places. **The list and the muster still go by the later date,** so find out where they are, and enter it by `t`.
- **It misses** a sighting that's older by 5 seconds or less. So a reader that's fast, by up to 5 seconds more than the walk to the next one, still hides that next sighting.
- **It's a false alarm** if the sighting was only late.

Any waiting report from a fast clock also moves the board's time ahead, once its date has passed. If that's further than `fan_silence`, the fans seem silent, which closes their tunnels and musters the people there, with no warning to say why.

## The folder
| File | Written by | What it holds |
|-|-|-|
| mine.json | you | The map, which is read at the start |
| reports.log | the equipment | A line for each report, added at the end |
| logbook.txt | the board | Each entry made by hand, warning, tunnel's closing, change to the muster and hush |
| roll-call-DATE-TIME.txt | the board | A roll call |
| board.json | the board | What it needs to carry on after a restart |

Start your map from [demo/mine.json](demo/mine.json). **Its times and gas limits are only for show.**
- `tunnels`: each has its `clearing` period, the `fans` that blow straight into it, and the tunnels that it takes `air_from`.
- `fan_silence`: how long a fan may go without reporting before it counts as stopped.
- `shift`: how long someone may stay below. A crew can have its own.
- `gases`: the `min` and `max` that are safe, in the sensors' units.

There are five kinds of report. The equipment's clocks have to be in step with the board's. A report that's over 5 seconds ahead is refused if it's good news, and is otherwise taken as of now, so **an older report that arrives afterwards can undo it.**

    2027-01-08T06:00:00Z tag 101 at north-drive
    2027-01-08T06:00:05Z fan main running
    2027-01-08T06:00:05Z fan booster stopped
    2027-01-08T06:00:09Z air deep-stope co 85
    2027-01-08T06:20:00Z tag 101 out portal

A line that's cut short may have the next report added straight onto it. If a refused or garbled line ends in a whole sighting, stop or bad reading, that report counts as if it had its own line. An exit, a running fan or a safe reading there never counts. The line raises one warning for being torn.

**Any other line that can't be read, or that names a fan or a gas that isn't on the map, only raises a warning,** since needless evacuations teach people to ignore the board. It may have been a stop, bad air or a sighting, so read each warning. A warning quotes at most 500 characters of a line, including its end, and has … where it was cut.

NOTES.md has the finer rules, and the questions that the spec leaves open.

## What's proved
The board knows only what it's told, so all of this rests on a true map, working equipment and a right clock. Times are by the computer's clock. "In the future" means over 5 seconds ahead of it.

- **The list** (src/roll.stet, src/board.stet, src/station.stet). Only a person's own exit takes them off a running board's underground list. A reader's exit doesn't count if it's dated before their last sighting, and that sighting's date never moves back unless it's in the future. Every sighting puts its tag on the list, and gives their place unless it's older than the last one.
- **Shifts** (src/roll.stet, src/board.stet). A shift starts no later than any sighting that's dated after the person's latest exit and isn't in the future. Its start never moves later, or back as far as that exit. No report or entry delays the moment when someone who's still below becomes overdue.
- **Closing** (src/readings.stet, src/air.stet, src/board.stet). A tunnel is CLOSED exactly when a fan upstream is stopped or silent, or a reading upstream is bad. For the fans, tunnels and gases on the map, a stop or a reading that isn't a number within the limits closes everything downstream, whatever its date. Only a fan's own report keeps it from being silent. On a running board, a stop or bad air ends only with later good news from the same fan or sensor. Bad news that's dated ahead of the clock may count as of now. A waiting report that's over 5 seconds before the latest date on record for its fan closes everything downstream. That each restart keeps that record, and that the fan stays silent until the start, is only tested.
- **The map** (src/mine.stet, src/board.stet). The board always uses the limit on silence, the periods and the airflow of the map that it was started with. No tunnel or fan upstream is missed. That nothing extra is found is only tested.
- **Reopening** (src/air.stet, src/board.stet, src/station.stet). Only a named person's inspection opens a tunnel. It counts only if the full period has run by the time it's confirmed, and the timer hasn't restarted since the entry began. A failed one shuts the tunnel and restarts its timer. A timer never starts before the air is back, and neither a timer nor an inspection outlasts a break, however brief, even among the reports that were waiting at a restart. **Those reports are judged by the new map,** so if a gas is renamed or taken off it, a timer may count time when that gas was bad. That setting the clock forward restarts the timers is only tested.
- **The muster** (src/muster.stet, src/board.stet, src/station.stet, src/roll_call.stet). Anyone whose last place is CLOSED is missing. That holds after every entry and every single report, once a new board has read the waiting ones. They stay missing until their own exit, a named person's word, or a reader's sighting that's dated after their latest catch and isn't in the future. The sighting has to put them at an exit, or in a tunnel that's open when the report is read. A line that's refused or garbled accounts for nobody. `s` counts only for someone who's missing, whose latest catch came before the entry began, and whose last place isn't CLOSED. A cause that's found to be new gives them a new latest catch. No row loses a cause, or changes its first time and place. No row is lost until the muster is closed, and that needs nobody to be missing. Finding which causes are new is only tested. So is that nobody else is caught, that a silence catches people even when the next report ends it, and which causes a row lists.
- **A crew's word** (src/crew.stet, src/board.stet, src/station.stet). `w` accounts for nobody outside the crew of the person that it was entered for, for nobody whose latest catch came after the entry began, and for nobody whose last place is CLOSED. That it finds the whole crew is only tested.
- **The logbook** (src/station.stet). An exit by hand, a passed inspection, `s`, `w` and `c` count only after a write to the logbook has succeeded. For `w`, that write has a line for each person.
- **Who is overdue, and the roll call** (src/roll_call.stet). The lists that the screen and the roll call are drawn from have every row of the muster, and everyone below, once each, in the map's order of places. Someone is overdue exactly when they're past the shift that the map gives them, or the clock has been set back to before the start that was recorded for them.
- **Reports** (src/report.stet, src/station.stet). A line that's accepted reaches the board with just its own date and words, except that a garbled one becomes a stop or a bad reading, and a sighting or a reading may be cut if it has a word of over 500 bytes. So does any bad news that's found at the end of a torn line. A line that's refused or garbled never takes anyone off the list, ends a stop or bad air, or counts as a fan's report that it's running. Finding the bad news in a torn line is only tested.
- **Saving and restarts** (src/station.stet, src/board.stet). Any change to the list, a tunnel's state or the muster is saved at once, or else a fault is recorded for the screen. Loading a saved board keeps its list, its muster and each fan's last report, and accounts for nobody. It keeps any bad air whose tunnel and gas are still on the map. It keeps a timer or an inspection only if the tunnel's period and airflow are unchanged. The board starts afresh only if board.json is missing. That it loads what was last saved, even after a power cut or a full disk, is only tested.
- **Confirming** (src/view.stet). No key but `!` enters a passed inspection, an exit by hand, `s`, `w` or `c`, hushes the bell, clears the warnings, or quits with anyone below. What Ctrl-C and Ctrl-Z do is only tested.

The rest is only tested:
- That each line of reports.log is read whole and once, that good news in it is accepted and acted on, and that good news from the future is refused.
- That an entry is for the row that was selected, begins when its key is pressed, and is what the box showed.
- The warnings for waiting reports that go back, and that a long line is cut short and dealt with quickly.
- Reading the map, and refusing one with a slip in it.
- The bell, the other keys, what the screen shows, that the selected rows stay in sight, and the words of the logbook and the roll call.

One test plays generated shifts with power cuts, and compares the board with one that never stopped. Another compares the muster with a simple model. Others generate wrong dates among the waiting reports, emergencies on screens of many sizes, and long lines. The rule for when a tunnel is CLOSED is also checked on board.json each time it's read.
