# Mine Tag and Air Board

A full-screen board for a mine's attendant. It follows checkpoint tags, fan reports and gas readings, and shows who is below, who is overdue, and which tunnels lie downstream of a stopped fan or bad air.

    stet build
    demo/run.sh tmp/main

The demo plays a short shift. Inspect the tunnels as their timers end, and over the next two minutes a fan stops, the air goes bad, a miner is overdue and a fan goes silent.

For a real mine, put its map in a folder, and run `tmp/main FOLDER`.

## The screen
A tunnel is **CLOSED** while its air is cut off or bad, **CLEARING** while its timer runs, marked **INSPECT** once that ends, and **open** only after it passes an inspection. Any break in its air starts this again.

| Key | What it does |
|-|-|
| Tab, arrows | Change lists, and select a tunnel or a person |
| `i` | Record that the selected tunnel passed an inspection, and by whom |
| `f` | Record that it failed one, which shuts it and restarts its timer |
| `t` | Record a tag in the selected tunnel, when a reader has missed it |
| `x` | Record that the selected person came out, and who saw them |
| `r` | Save a roll call, ordered by last known place |
| `a` | Mark the warnings as seen |
| `q` | Quit |

## The folder
| File | Written by | What it holds |
|-|-|-|
| mine.json | you | The map, which is read at the start |
| reports.log | the equipment | A line for each report, added at the end |
| logbook.txt | the board | Each entry made by hand, and each warning |
| roll-call-DATE-TIME.txt | the board | A roll call |
| board.json | the board | What it needs to carry on after a restart |

Start your map from [demo/mine.json](demo/mine.json). **Its times and gas limits are only for show.**
- `tunnels`: each has its `clearing` period, the `fans` that blow straight into it, and the tunnels that it takes `air_from`.
- `fan_silence`: how long a fan may go without reporting before it counts as stopped.
- `shift`: how long someone may stay below. A crew can have its own.
- `gases`: the `min` and `max` that are safe, in the sensors' units.

There are five kinds of report. The equipment's clocks have to be in step with the board's.

    2027-01-08T06:00:00Z tag 101 at north-drive
    2027-01-08T06:00:05Z fan main running
    2027-01-08T06:00:05Z fan booster stopped
    2027-01-08T06:00:09Z air deep-stope co 85
    2027-01-08T06:20:00Z tag 101 out portal

NOTES.md has the finer rules, and the questions that the spec leaves open.

## What's proved
- **The list** (src/roll.stet, src/board.stet). No report, entry or passing of time takes anyone off the underground list, except that person's own exit. Every sighting puts its tag on the list. An exit or a passed inspection that's entered by hand counts only after a write to the logbook has succeeded.
- **Closing** (src/readings.stet, src/air.stet). A tunnel is closed exactly when a fan upstream is stopped or silent, or a reading upstream is bad. The search for what's upstream (src/mine.stet) misses no tunnel or fan. That it finds nothing extra, that each tunnel is given its own result, and judging a reading by its limits are only tested.
- **Reopening** (src/air.stet). Only a named person's inspection opens a tunnel, and the rule accepts one exactly when the map's full period has run. A timer never starts early, and neither a timer nor an inspection outlasts a break, even one between two ticks of the board's clock.
- **The roll call** (src/roll_call.stet). Its list has everyone below, once each, in order of place, and marks anyone past their shift. Looking up a person's shift and a place's position on the map is only tested.

The rest is only tested: reading the map, reading and dating the reports and passing them to these rules, saving, restarts, power cuts, a full disk, the roll call's text, the screen and the keys. The board knows only what it's told, so all of this rests on a true map, working equipment and a right clock.
