# Mine Tag and Air Board

A full-screen board for a mine's attendant. It follows checkpoint tags, fan reports and gas readings, and shows who is below, who is overdue, and which tunnels lie downstream of a stopped fan or bad air. It musters everyone who is caught there, and rings the bell.

    stet build
    demo/run.sh tmp/main

The demo plays a short shift. Inspect the tunnels as their timers end, and over the next two minutes a fan stops, the air goes bad, a miner is overdue and a fan goes silent. Press `m` to watch the muster fill. Pedro needs an `s` or a `w` once the booster is back, and when everyone has come out, `c` closes it.

For a real mine, put its map in a folder, and run `tmp/main FOLDER`.

## The screen
A tunnel is **CLOSED** while its air is cut off or bad, **CLEARING** while its timer runs, marked **INSPECT** once that ends, and **open** only after it passes an inspection. Any break in its air starts this again, and spoils a pass that has been begun and not yet confirmed.

| Key | What it does |
|-|-|
| Tab, arrows | Change lists, and select a tunnel or a person |
| `i` | Record that the selected tunnel passed an inspection, and by whom |
| `f` | Record that it failed one, which shuts it and restarts its timer |
| `t` | Record a tag in the selected tunnel, when a reader has missed it |
| `x` | Record that the selected person came out, and who saw them |
| `m` | Swap the underground list for the muster, and back |
| `s` | Record who has spoken to the selected person and found them safe |
| `w` | The same for that person's whole crew |
| `c` | Close the muster, once nobody is missing |
| `h` | Hush the bell |
| `r` | Save a roll call, ordered by last known place, with the muster |
| `a` | Mark the warnings as seen |
| `q`, Ctrl-C | Quit |

The keys work in either case. A box asks before a passed inspection, an exit by hand, `s`, `w`, `c`, `h`, marking the warnings as seen, or quitting with anyone below. Only `!` confirms, since no name has one, and Esc cancels. The box ignores other keys, and the board keeps watching meanwhile. With anyone below, Ctrl-Z does nothing. A signal still ends the board without asking.

## The muster
Anyone whose last place is a CLOSED tunnel is caught, however brief the break. They get a row on the muster, and are **MISSING** until one of these accounts for them:
- Their exit, by reader or by hand.
- A reader's sighting at an exit or in an open tunnel, dated after the catch. One from a torn line, from over 5 seconds ahead or by `t` doesn't count.
- Someone's word, by `s`, once their last place isn't CLOSED. `w` gives that word for everyone in a crew who was missing when it was pressed. Anyone who's caught after that, or whose last place is still CLOSED, stays missing.

The row stays until the muster is closed, even if they've come out, since they may need a doctor.

The terminal's bell rings every 5 seconds while anyone is missing or overdue. `h` hushes the alarms that stood when it was pressed, and a new one or a restart rings again. Check that your terminal makes a sound.

**The board goes by what it knew as each report was read.** A late report doesn't rewrite the muster. So someone is missed if the sighting that puts them in a tunnel arrives after its air is back, or if a stop or bad air is reported only after they've been seen elsewhere. A new board catches nobody until it has read the waiting reports, so it knows of no earlier catch.

## The folder
| File | Written by | What it holds |
|-|-|-|
| mine.json | you | The map, which is read at the start |
| reports.log | the equipment | A line for each report, added at the end |
| logbook.txt | the board | Each entry made by hand, warning, tunnel's closing, change to the muster and hush |
| roll-call-DATE-TIME.txt | the board | A roll call |
| board.json | the board | What it needs to carry on after a restart |

Start your map from [demo/mine.json](demo/mine.json). **Its times and gas limits are only for show.**
- `tunnels`: each has its `clearing` period, the `fans` that blow straight into it, and the tunnels that it takes `air_from`.
- `fan_silence`: how long a fan may go without reporting before it counts as stopped.
- `shift`: how long someone may stay below. A crew can have its own.
- `gases`: the `min` and `max` that are safe, in the sensors' units.

There are five kinds of report. The equipment's clocks have to be in step with the board's. A report that's over 5 seconds ahead is refused if it's good news, and is otherwise taken as of now, so **an older report that arrives afterwards can undo it.**

    2027-01-08T06:00:00Z tag 101 at north-drive
    2027-01-08T06:00:05Z fan main running
    2027-01-08T06:00:05Z fan booster stopped
    2027-01-08T06:00:09Z air deep-stope co 85
    2027-01-08T06:20:00Z tag 101 out portal

A line that's cut short may have the next report added straight onto it. If a refused or garbled line ends in a whole sighting, stop or bad reading, that report counts as if it had its own line. An exit, a running fan or a safe reading there never counts. The line raises one warning.

**Any other line that can't be read, or that names a fan or a gas that isn't on the map, only raises a warning,** since needless evacuations teach people to ignore the board. It may have been a stop, bad air or a sighting, so read each warning.

NOTES.md has the finer rules, and the questions that the spec leaves open.

## What's proved
- **The list** (src/roll.stet, src/board.stet, src/station.stet). No report, entry, file fault or passing of time takes anyone off a running board's underground list, except that person's own exit. A reader's exit doesn't count if it's dated before the last sighting on record. That sighting keeps its date unless it's over 5 seconds ahead of the clock. Every sighting puts its tag on the list, and gives their place unless it's older than the one on record. An exit or a passed inspection that's entered by hand counts only after a write to the logbook has succeeded.
- **Shifts** (src/roll.stet, src/board.stet). A sighting that's dated after a tag's latest exit on record, and isn't over 5 seconds ahead, leaves their shift starting no later than that date. A start never moves later, or back as far as that exit, and no report or entry delays the overdue alarm of anyone who's still below. Each accepted exit is put on record, unless a later one is there already.
- **Closing** (src/readings.stet, src/air.stet, src/board.stet). A tunnel is closed exactly when a fan upstream is stopped or silent, or a reading upstream is bad. A stop, or a reading that isn't a number within the map's limits, closes everything downstream whatever its date. Only a fan's own report keeps it from being silent. On a running board, a stop or bad air ends only with good news from the same fan or sensor that's dated after it, where a date in the future may count as the present. That good reports are accepted is only tested.
- **The map** (src/mine.stet, src/board.stet). The limit on silence, and each tunnel's period and airflow, are always those of the map that the board was started with. No tunnel or fan upstream is missed. That nothing extra is found, and that a map with a repeated name or another slip is refused, is only tested.
- **Reopening** (src/air.stet, src/board.stet, src/station.stet). Only a named person's inspection opens a tunnel, and the rule accepts one exactly when the map's full period has run, on a timer with the same start as when the entry began. A failed one shuts it and restarts its timer. A timer never starts before the air is back, and neither a timer nor an inspection outlasts a break, even one between two ticks or among the reports that were waiting at a restart. All this is by the computer's clock. That setting it forward restarts the timers, and that an entry begins when `i` is pressed, is only tested.
- **The muster** (src/muster.stet, src/board.stet, src/station.stet, src/roll_call.stet). After each update and entry, anyone whose last place is CLOSED is missing. That also holds after each single report, once a new board has read the waiting ones. They stay missing until their own accepted exit, a named person's word, or a reader's sighting that's dated after the catch, isn't over 5 seconds ahead of the board's time, and leaves them at an exit or in an open tunnel. A line that raises a warning accounts for nobody. An `s` is accepted exactly when they're missing and their last place isn't CLOSED. No row is lost until the muster is closed, which is accepted exactly when nobody is missing. `s` and `c` count only after a write to the logbook has succeeded. The list for the screen and the roll call has every row. That nobody else is caught, that a silence catches even when the next report ends it, that a reader's good sighting or exit does account for someone, and the rows' causes and order, is only tested. So is the bell.
- **A crew's word** (src/crew.stet, src/board.stet, src/station.stet). `w` accounts for nobody outside the crew of the person that it was entered for, and for nobody until a write of their own line to the logbook has succeeded. The rule accounts for exactly those members whose catch is numbered before the entry began and whose last place isn't CLOSED, and refuses exactly when there are none. That the entry is for the selected person, that those are the rows that were missing when `w` was pressed, and the words of each row and line, is only tested.
- **Who is overdue, and the roll call** (src/roll_call.stet). Its list has everyone below, once each, in the map's order of places. It marks someone overdue exactly when they're past the shift that the map gives them, or the clock is earlier than their entry, or than a start that was moved back while it was in the future.
- **Reports** (src/report.stet, src/station.stet). A line that's accepted becomes a report with just that date and those words, except that a garbled reading's value is "garbled". The board is given every such report, unaltered. It's also given any bad news that's found at the end of a torn line. A line that raises a warning never takes anyone off the list, ends a stop or bad air, or renews a fan's report that it's running. That every good or garbled line is accepted, and is read whole and once, is only tested, and so is finding the bad news at a torn line's end.
- **Saving and restarts** (src/station.stet, src/board.stet). Each update or entry that changes the list, a tunnel's state or the muster either saves the board, or records a fault for the screen. A restart keeps the list and the muster's rows that it loaded, accounts for nobody, and keeps each fan's last report, and any bad air whose tunnel and gas are still on the map. It keeps a timer or an inspection only if the tunnel's period, its own airways and the fans and tunnels upstream are the same. It starts afresh only if a read finds the saved board missing. That it loads what was last saved, even after a power cut or a full disk, is only tested.
- **Confirming** (src/view.stet). The screen asks for a pass, an exit, someone's word for a person or a crew, the closing of the muster, a hush or the clearing of the warnings, or quits with anyone below, only when `!` is pressed. That it's the thing that the box showed, and what Ctrl-C and Ctrl-Z do, is only tested.

The rest is only tested: reading the map, passing each entry to these rules, refusing reports from the future, the words of the logbook and the roll call, the screen and the other keys. One test plays generated shifts with power cuts, and compares the board with one that never stopped. Another compares the muster with a simple model. The rule for when a tunnel is closed is also checked at run time, on board.json as it's read.

The board knows only what it's told, so all of this rests on a true map, working equipment and a right clock.
