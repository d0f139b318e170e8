# Mine Tag and Air Board

This is a full-screen terminal board for the attendant of a small mine. It reads reports from the mine's tag readers, fans and gas sensors, and shows who is below, who is overdue, and which tunnels lie downstream of a stopped fan or bad air. When a tunnel loses its air, the board rings the bell, and lists everyone who was in it on a *muster* until each of them is accounted for.

## Running it
Build the board with `stet build`, which writes tmp/main. Then put your mine's map in a folder, have the equipment add its reports there, and run `tmp/main FOLDER`.

In this example, the main fan blows through an adit and on into a stope, where the air has gone bad. Run it from the top of the project.

```sh
stet build
mkdir -p tmp/pit
cat > tmp/pit/mine.json <<END
{
  "name": "Santa Rita", "fan_silence": "10m", "shift": "8h",
  "fans": ["main"], "exits": ["portal"],
  "tunnels": [
    {"name": "adit", "clearing": "5m", "fans": ["main"]},
    {"name": "stope", "clearing": "10m", "air_from": ["adit"]}
  ],
  "gases": [{"name": "co", "max": 30}],
  "crews": [{"name": "Puma", "members": [
    {"tag": "101", "name": "Rosa"}, {"tag": "102", "name": "Juan"}
  ]}]
}
END
now=$(date -u +%Y-%m-%dT%H:%M:%SZ)
cat > tmp/pit/reports.log <<END
$now fan main running
$now tag 101 at adit
$now tag 102 at stope
$now air stope co 85
END
tmp/main tmp/pit
```

The stope is CLOSED, so the bell rings and the screen says `MISSING (1): Juan`. The adit is CLEARING, since every tunnel on a new board needs its period and an inspection. Press `m` to see the muster, `r` to save a roll call, and `q` and then `!` to quit. `cat tmp/pit/roll-call-*.txt` prints the roll call, with your own times:

```text
Roll call for Santa Rita, 2027-01-08 15:16:49 UTC
2 below, 0 overdue

Last place  Name  Tag  Crew  Seen          Due out
adit        Rosa  101  Puma  08 Jan 15:16  08 Jan 23:16
stope       Juan  102  Puma  08 Jan 15:16  08 Jan 23:16  MISSING

Muster: 1 missing
Name  Tag  Caught at  When          Cause           Status
Juan  102  stope      08 Jan 15:16  co 85 at stope  MISSING, last place stope

Tunnel  State     Detail
adit    CLEARING  5:00 to go
stope   CLOSED    co 85 at stope
```

For a longer tour, `demo/run.sh tmp/main` plays a short shift. Inspect the tunnels as their timers end, and over the next two minutes a fan stops, the air goes bad, a miner is overdue and a fan goes silent. Pedro needs an `s` or a `w` once the booster is back, and when everyone has come out, `c` closes the muster.

## The screen
A tunnel is **CLOSED** while its air is cut off or bad, **CLEARING** while its timer runs, marked **INSPECT** once that ends, and **open** only after it passes an inspection. Any break in its air starts this again, and spoils a pass that has been begun and not yet confirmed.

At 80 by 24 or larger, each list always shows its headings and at least two rows, including the selected one. Alarms, warnings and messages give up rows for that, and end in … if they're cut.

| Key | What it does |
|-|-|
| Tab, arrows | Change lists, and select a tunnel or a person |
| `i` | Record that the selected tunnel passed an inspection, and by whom |
| `f` | Record that it failed one, which shuts it and restarts its timer |
| `t` | Record a tag in the selected tunnel, when a reader has missed it |
| `x` | Record that the selected person came out, and who saw them |
| `m` | Swap the underground list for the muster, and back |
| `s` | Record who has spoken to the selected person and found them safe |
| `w` | The same for that person's whole crew |
| `c` | Close the muster, once nobody is missing |
| `h` | Hush the bell |
| `r` | Save a roll call, ordered by last known place, with the muster |
| `a` | Mark the warnings as seen |
| `q`, Ctrl-C | Quit |

The keys work in either case. A box asks before a passed inspection, an exit by hand, `s`, `w`, `c`, `h`, marking the warnings as seen, or quitting with anyone below. Only `!` confirms, since no name has one, and Esc cancels. The box ignores other keys, and the board keeps watching meanwhile. With anyone below, Ctrl-Z does nothing. A signal still ends the board without asking.

## The muster
Anyone whose last place is a CLOSED tunnel is caught, however brief the break. They get a row on the muster, and are **MISSING** until one of these accounts for them:
- Their exit, by reader or by hand.
- A reader's sighting at an exit or in an open tunnel, dated after their latest catch. One from a torn line, from over 5 seconds ahead or by `t` doesn't count.
- Someone's word, by `s`, or by `w` for a whole crew. Anyone who has been caught since that key was pressed, or whose last place is still CLOSED, stays missing.

The row stays until the muster is closed, even if they've come out, since they may need a doctor.

Someone who's missing is caught again whenever their last place has a cause that it didn't have a moment before. A cause is one fan, or one gas in one tunnel, so a changed reading isn't a new one. The bell rings and the logbook gains a line. Their row keeps its first time and place, and lists each cause once, as it was first seen. The roll call gives them all.

The terminal's bell rings every 5 seconds while anyone is missing or overdue. `h` hushes the alarms that stood when it was pressed, and a new one or a restart rings again. Check that your terminal makes a sound.

**The board goes by what it knew as each report was read.** A late report doesn't rewrite the muster. So someone is missed if the sighting that puts them in a tunnel arrives after its air is back, or if a stop or bad air is reported only after they've been seen elsewhere. A new board catches nobody until it has read the waiting reports, so it knows of no earlier catch.

## The folder
| File | Written by | What it holds |
|-|-|-|
| mine.json | you | The map, which is read at the start |
| reports.log | the equipment | A line for each report, added at the end |
| logbook.txt | the board | Each entry made by hand, warning, tunnel's closing, change to the muster and hush |
| roll-call-DATE-TIME.txt | the board | A roll call |
| board.json | the board | What it needs to carry on after a restart |

Start your map from [demo/mine.json](demo/mine.json). **Its times and gas limits are only for show.**
- `tunnels`: each has its `clearing` period, the `fans` that blow straight into it, and the tunnels that it takes `air_from`.
- `fan_silence`: how long a fan may go without reporting before it counts as stopped.
- `shift`: how long someone may stay below. A crew can have its own.
- `gases`: the `min` and `max` that are safe, in the sensors' units.

There are five kinds of report. The equipment's clocks have to be in step with the board's. A report that's over 5 seconds ahead is refused if it's good news: an exit, a running fan or a safe reading. Any other is taken as of now, so **an older report that arrives afterwards can undo it.**

    2027-01-08T06:00:00Z tag 101 at north-drive
    2027-01-08T06:00:05Z fan main running
    2027-01-08T06:00:05Z fan booster stopped
    2027-01-08T06:00:09Z air deep-stope co 85
    2027-01-08T06:20:00Z tag 101 out portal

A line that's cut short may have the next report added straight onto it. If a refused or garbled line ends in a whole sighting, stop or bad reading, that report counts as if it had its own line. An exit, a running fan or a safe reading there never counts. The line raises one warning for being torn.

**Any other line that can't be read, or that names a fan or a gas that isn't on the map, only raises a warning,** since needless evacuations teach people to ignore the board. It may have been a stop, bad air or a sighting, so read each warning. A warning quotes at most 500 characters of a line, including its end, and has … where it was cut.

## Limits
- The map has no walking routes, so someone whose only way out is shut raises no alarm.
- A dead gas sensor's last reading stands.
- Any typed name passes an inspection, even while the tunnel upstream awaits its own.
- Someone who's seen at a place that isn't on the map is never caught there, and names must match the map's capitals.
- Reports that are lost while the board is off may hide a break, and trimming reports.log replays old stops.
- The reports that wait while the board is off are judged by the map that it's restarted with. If a gas has been renamed or taken off the map, a timer may count time when that gas was bad.
- `x` and `t` outlast a newer sighting that arrives while their form is open.
- The screen may cut long tunnel names, and a pass's green line lasts 10 seconds even if the tunnel closes.
- An exit that's read twice raises a warning, and Esc may be lost while another program locks the logbook.

## Wrong clocks while the board is off
A restarted board didn't see the clocks as the waiting reports came, so it goes by their order. None of this applies to a running board, or to a log that's read from the top, as it is on a new board or once it's cut or replaced.

If a fan's waiting report is dated over 5 seconds before that fan's latest, the fan counts as silent from there until the board starts, and raises one warning.
- **It misses** a clock that's set back during a silence, if the fan's next report is then no more than 5 seconds before its latest. The silence looks that much shorter, and so may not count.
- **It's a false alarm** if the report was only late or repeated, or the one before it was from a fast clock.

If a waiting sighting is over 5 seconds older than that tag's last, and names another place, a warning names the person and both places. **The list and the muster still go by the later date,** so find out where they are, and enter it by `t`.
- **It misses** a sighting that's older by 5 seconds or less. So a reader that's fast, by up to 5 seconds more than the walk to the next one, still hides that next sighting.
- **It's a false alarm** if the sighting was only late.

Any waiting report from a fast clock also moves the board's time ahead, once its date has passed. If that's further than `fan_silence`, the fans seem silent, which closes their tunnels and musters the people there, with no warning to say why.

## What's proved, and what's only tested
`stet prove` checks the proved rules for every possible input, and `stet test --scripts` tries the rest on examples and generated cases. The board knows only what it's told, so all of this rests on a true map, working equipment and a right clock.

### Who is below
These rules are proved:
- Only a person's own exit takes them off a running board's underground list, and a reader's exit doesn't count if it's dated before their last sighting.
- Every sighting puts its tag on the list, and gives their place unless it's older than the last one.
- A shift starts no later than any sighting since the person's latest exit, unless that sighting is over 5 seconds ahead of the clock. No report or entry delays the moment when someone becomes overdue.
- Someone is overdue exactly when they're past their shift, or the clock has been set back to before it began.
- The lists behind the screen and the roll call have everyone below once, in the map's order of places, and every row of the muster.

### Closing and reopening a tunnel
These rules are proved:
- A tunnel is CLOSED exactly when a fan upstream is stopped or silent, or a reading upstream is bad.
- The board uses the periods, the airflow and the limit on silence of the map that it was started with, and misses no fan or tunnel upstream.
- A stop or a bad reading from equipment on the map closes everything downstream, whatever its date. On a running board, only later good news from the same fan or sensor ends it.
- Only a fan's own report keeps it from being silent.
- Only a named person's inspection opens a tunnel, and only once its full period has run. A failed inspection restarts the timer.
- No timer, inspection or pass that's being entered outlasts a break in the air, however brief.

It's only tested that nothing extra counts as upstream, and that setting the clock forward restarts the timers.

### The muster
These rules are proved:
- Anyone whose last place is CLOSED is missing, once a new board has read reports.log.
- They stay missing until their own exit, a named person's word, or a reader's sighting in safety that's dated after their latest catch.
- `s` and `w` account for nobody who has been caught since the entry began, or whose last place is CLOSED. `w` accounts for nobody outside the crew.
- A cause that's found to be new gives someone who's missing a new latest catch.
- No row loses a cause or changes its first time and place, and none is lost until the muster is closed with nobody missing.

It's only tested that every new cause is found, that nobody else is caught, and that a silence catches people even when the next report ends it. So is which causes a row lists, and that `w` finds the whole crew.

### Reports
These rules are proved:
- An accepted line reaches the board with its own date and words, except that a garbled one becomes a stop or a bad reading, and a word of over 500 bytes may be cut.
- A refused or garbled line never takes anyone off the list, accounts for anyone, ends a stop or bad air, or counts as a running fan.

It's only tested that each line is read whole and once, that good news is acted on unless it's from the future, and that the bad news in a torn line is found. So is dealing quickly with a long line.

### Saving and restarting
These rules are proved:
- Any change to the list, a tunnel's state or the muster is saved at once, or else a fault is recorded for the screen.
- An exit by hand, a passed inspection, `s`, `w` and `c` count only after they've been written to the logbook. For `w`, each person has a line.
- The board starts afresh only if board.json is missing. Loading it keeps the list, the muster, each fan's last report, and any bad air whose tunnel and gas are still on the map.
- A timer or an inspection outlasts a restart only if the tunnel's period and airflow are unchanged on the map.
- A fan's waiting report that's over 5 seconds before the latest date on record for it closes everything downstream.

It's only tested that the board loads what was last saved, even after a power cut or a full disk. So is that a restart keeps each fan's latest date, that a fan whose reports went back stays silent until the start, and that this raises a warning.

### The keys and the screen
It's proved that no key but `!` enters a passed inspection, an exit by hand, `s`, `w` or `c`, hushes the bell, clears the warnings, or quits with anyone below.

Everything else is only tested. That includes Ctrl-C and Ctrl-Z, the bell, what the screen shows, the words of the logbook and the roll call, and refusing a map with a slip in it. It also includes that an entry is for the selected row, begins when its key is pressed, and is what the box showed.

## Where things are
NOTES.md has the rules that must always hold, and the finer ones that this page leaves out. The code is in src/, and each claim is at the top of the function that it's about, or below its type.

| Where | What's there |
|-|-|
| board.stet and board/ | What the board knows, and how each report and entry changes it |
| roll.stet, air.stet, muster.stet | The underground list, the tunnels and the muster |
| cause.stet, call.stet | Which causes catch someone, and whom `s` and `w` account for |
| station.stet and station/ | The folder: reading reports, saving, the logbook and roll calls |
| view.stet and view/ | The screen, the keys and the dialogs |
| scenes/ | Tests that run the whole program on a simulated machine |
