# Reviews

## 2027-01-08, at 0b95cee
I read the code, and drove the built program in an 80 by 24 terminal. I tried `w` against second breaks, a CLOSED crewmate, odd names, a logbook that fills partway and a kill; late, torn and misdated reports; slips in the map, and edits to it; files that were cut, trimmed, removed or linked; two boards in one folder; a suspended board; tiny screens; and 500 people in 30 tunnels after a month of reports, which starts in 3 s. I didn't move the computer's clock.

I found nothing that breaks the spec's three rules, or the two that the ticket says must hold. Unless it says otherwise, each case is on the demo's map with `fan_silence` at 10m and every tunnel open, with Rosa (101) at north-drive, and Juan (102) and Pedro (103) at deep-stope.

### Bugs, worst first
1. **One long line in reports.log holds up the alarms and the keys.**
   - Input: the equipment keeps reports.log open, and not in append mode, as `>` does. After five days of the three fans reporting each second (50 MB), the file is emptied in place, as log rotation may do. The next report then follows 50 MB of NUL bytes. Then `fan booster stopped` arrives. Adding that many NULs to the file before a report does the same.
   - Right: a warning, and then Juan is MISSING within a second. NOTES.md allows for a file that's cut, and the board had read the same 50 MB of reports in 0.6 s.
   - Seen: the warning took 13 s, the stop another 19 s to show, `m` 34 s, and `a!` 56 s. It used 1.4 GB of memory, and board.json and the logbook each grew to 150 MB. It was quick again once the warning was marked as seen. With one day's reports, the stop took 3.5 s and `a!` 13 s.
2. **At 80 by 24, a large emergency can leave both lists with no rows.**
   - Input: ten tunnels, north-drive-0 to north-drive-9, on the main fan. 150 people in 30 crews are spread over them, a few minutes past their shift. Main stops for a second, `tag 999 out portal` raises a warning, and the attendant types `m`, `cEva`, Enter and `!`, which is refused.
   - Right: the tunnels and the muster still show rows. NOTES.md says that when an alarm is cut short, "the lists and the roll call have the rest", and `s`, `w`, `x` and `i` act on the selected row.
   - Seen: both lists show only their headings. Waiting, Esc, Tab and the arrows don't bring them back, and the selection moves unseen. Opening a form does, and `a!` brings back one row of each. With NO REPORTS and NOT SAVED showing too, the headings go as well.
3. **Someone who comes out and goes back in is selected again.** This one is small, since the form and the box name them.
   - Input: with Rosa selected, `tag 101 out portal`, and then `tag 101 at portal`. The attendant selects nobody, and types `xLuis`, Enter and `!`.
   - Right: nothing is recorded. NOTES.md says that "`x` records nothing until the attendant selects someone".
   - Seen: the list showed "(none selected)" after her exit, but Rosa was taken off it.

### For the owner to decide
I saw each of these. Each follows the ticket or the notes, but could hurt someone.

1. **A second break does nothing for someone who's already missing.** Booster stops for a second, and `w` is pressed for Juan. While the form is open, deep-stope reads `co 400` and then `co 2`. `Luis`, Enter and `!` account for Juan and Pedro, on a call from before the gas. Their rows give only the fan as the cause, so a doctor wouldn't learn of the gas there. And if the bell was hushed after the stop, `co 400` doesn't ring it. README.md said that anyone who's caught after `w` stays missing, but the ticket promises that only for a new row, so I corrected README.md. Should a second break count as a new catch?
2. **`s` and `x` outlast newer news, as `w` and `i` don't.** If `s` is pressed for Juan before he's caught, a stop that begins and ends while the form is open is answered by that earlier word. If `x`'s box is open for Rosa while she comes out, goes back to deep-stope and is caught, `!` takes her off the list. Should both be refused?
3. **A place that isn't on the map hides someone from the muster, with no warning.** After `tag 102 at deep-stop`, booster's stop catches Pedro and not Juan. Should it warn?
4. **A sighting with an old date is dropped with no warning.** A reader whose clock has reset sends `1970-01-01T00:00:09Z tag 101 at deep-stope`. Rosa turns overdue but stays at north-drive, and booster's stop doesn't catch her.
5. **Late reports miss people,** as README.md says. Rosa, whose sighting at deep-stope during a stop arrives after the air is back, gets no row. Nor does Juan, if `co 400` from while he was there arrives after he's seen at the portal.
6. **A late sighting from inside the bad air accounts for someone.** Juan is seen at deep-stope during `co 400`, and that report arrives once the tunnel is open again. He's accounted for, though nobody has heard from him since the gas.
7. **Bad news that can't be placed only warns,** as README.md says. `air deep-stope CO 400` leaves the tunnel open, with no bell. A whole sighting at the start of a torn line is lost in the same way. The screen shows only the latest warning, so the next harmless one hides it.
8. **A timer can count time when the air was bad.** The board is stopped with deep-stope CLOSED by `co 400`, and the map's `co` is renamed `CO`. Started again after the clearing period, it shows INSPECT at once, though `co 400` was still being reported. Should the timer start at the restart, as it does after an edit to the tunnel?
9. **An older report undoes a stop from a fast clock,** as README.md says. A stop that's dated an hour ahead is ended by the next `running` that's dated now.
10. **A failed inspection musters nobody.** `f` on deep-stope shows IN A SHUT TUNNEL for Juan and Pedro, but they aren't missing, so there's no bell.
11. **An inspection may be older than the end of the timer.** `iEva` and Enter while the tunnel is CLEARING, and `!` once the timer ends, open it.
12. **Trimming reports.log raises a false muster.** Deleting its first line replays a stop from a week ago. That closes deep-stope, makes whoever is there missing, and gives a row to someone who came out yesterday. The board does warn that the file was replaced.
13. **A missing board.json gives no warning.** The board starts afresh, without the three who were missing or a tag that was entered by `t`. So does a link to a file that's gone.
14. **A name that's typed with no form open can make an entry.** `Mateo` and Enter list the unknown tag "eo", and `Rafael` and Enter fail the selected tunnel's inspection.

On the open question in NOTES.md: `w` leaves a crewmate in a CLOSED tunnel missing, and the box says so. That seems the safer reading.

## 2027-01-08, a second review, at a42b88f
The code hasn't changed since the review above, so I didn't repeat its cases. I moved the computer's clock, on the real `main` in the simulator, both while the board ran and while it was off. In a real terminal I compared a running board with one that read the same reports at a restart. I also tried dates from the year 0 to 9999, time zones, odd periods, long and accented names, pastes, control keys, resizing, pipes in place of files, a locked logbook and more edits to the map. A muster of 15,000 rows stayed quick, and a month's log with 1.3 million refused reports started in about a second, with 600 MB.

I found nothing that breaks the ticket's two rules. The cases start as those above do, and in the real terminal each period was cut to 1s.

### Bugs, worst first
1. **A reader whose clock is a little fast hides someone from the muster, if the board is off for a moment.**
   - Input: quit the board. `tag 101 at portal` arrives, dated 15 s ahead. Two seconds later comes `tag 101 at deep-stope`, and then `air deep-stope co 400`, both rightly dated. Start the board once the first date has passed.
   - Right: Rosa is MISSING at deep-stope, as she is on a board that kept running. NOTES.md says that "a sighting from the future that waited while the board was off is taken as of the report before it".
   - Seen: the screen and the roll call put her at the portal, with no row on the muster and no warning.
   - It raises a false alarm too. With the demo's `fan_silence` of 6s, and every fan reporting each second, one waiting `tag 201 at ladderway` that was 15 s ahead closed all five tunnels for silent fans, and made three people missing. A running board left all five open.
2. **If the clock is set back while the board is off, it misses a silence and a sighting.**
   - Input: on the demo's own map, quit at 09:00:24 and set the clock back 2 minutes. The equipment goes by the same clock. The fans report for 5 s, Rosa is seen at deep-stope, and every fan is silent for 90 s. They report for another 40 s, and then the board is started.
   - Right: every tunnel is shut, and Rosa is MISSING at deep-stope, as happens when the clock is left alone. The spec treats a silent fan as stopped. NOTES.md says that setting the clock back "closes every tunnel", and that an open tunnel outlasts a restart only if the reports show no break.
   - Seen: "5 of 5 open", Rosa at north-drive, nobody missing, and no warning.
3. **Tunnels whose names begin alike can't be told apart.**
   - Input: nivel-240-galeria-norte, nivel-240-galeria-sur and nivel-240-galeria-este each have a fan. The second is empty, and its fan stops.
   - Right: the screen says which working is closed, and where each person is, as the spec asks.
   - Seen: at 80 columns, and again at 160, every row of both lists reads "nivel-240-gale…", though Detail has room to spare. The names are whole at 120 columns, and in the roll call. Ten-digit tags are cut to "0004512…" at 80.
4. **While the logbook is locked, Esc may not cancel.** This one is small, since the form stays on the screen.
   - Input: another program holds a flock on logbook.txt, and main stops. The attendant opens `x` by mistake, presses Esc, and presses `s` 0.4 s later.
   - Right: the form closes, and `s` opens its own.
   - Seen: both keys were lost, three times out of three, and "Who saw Rosa Mamani (tag 101) come out?" stayed open for the name that comes next. Other keys took about 2 s to show.
5. **A name that begins with an accent comes after Z.** This one is small too.
   - Input: Álvaro, Beatriz, Óscar and Zenón are in one tunnel.
   - Right: that order, since NOTES.md says that it's by name.
   - Seen: Beatriz, Zenón, Álvaro, Óscar, on the list, the muster and the roll call.

### For the owner to decide
I saw each of these. Each follows the notes or isn't settled by them, but could hurt someone.

1. **Setting the clock back ends an overdue alarm.** Rosa has been listed for 8 h 10 m, and the running board's clock goes back an hour. OVERDUE goes, and the bell stops. There's no warning, as there is for a jump forward, and the logbook blames silent fans for the closings. Should it warn, and keep her overdue?
2. **A wrong clock leaves its mark after it's put right.** If the board starts with its clock a day slow, a waiting exit is refused for good, so that person is missing, and someone who has just gone in stays overdue. After a moment of being a day fast, Rosa's sighting at the portal doesn't account for her, as NOTES.md says.
3. **Lost reports count as good air.** While the board is off, booster stops for a second, east-drive reads `co 400`, and reports.log is rotated. Started within `fan_silence`, it shows all five tunnels open. It warns, but says only to check the underground list. Should it shut them?
4. **Renaming a tunnel on the map strands the people in it.** deep-stope is CLOSED by `co 400`, and is renamed deep-stope-1. The gas is forgotten, as NOTES.md says. But the tunnel also shows nobody in it, `w` accounts for Juan and Pedro, and booster's next stop doesn't catch them. Nothing warns.
5. **A gas that's added to the map starts out safe.** `air deep-stope h2s 90` is refused, so the owner adds `h2s` with a `max` of 5, and restarts. deep-stope stays open until that sensor reports again. Since a silent sensor closes nothing, one that has died never closes it.
6. **The map may list a fan that feeds no tunnel.** With `"fans": ["booster"]` left out of deep-stope, the map is accepted, and booster's stop closes nothing. Should it be refused, like a tunnel with no fan?
7. **`t` overrides a newer sighting, with no box.** `t101` is typed for north-drive, a reader sees Rosa at deep-stope, and then Enter is pressed. She's back at north-drive, and booster's stop doesn't catch her.
8. **A mistaken `x` can't be undone.** Rosa is an hour overdue when she's taken off the list. `t` puts her back with eight more hours, and no alarm.
9. **A catch that's over before the board looks gives no sign.** `co 400` and the exits of Juan and Pedro are read together, as at a restart. No bell rings, and only `m`, a roll call or the logbook shows that they may need a doctor.
10. **Walking into a CLEARING tunnel rings no bell,** as NOTES.md says, even with nearly all of a 30-minute period to go. There's only IN A SHUT TUNNEL.
11. **A failed inspection can be lost though it's in the logbook,** as NOTES.md allows. If only board.json can't be written, and the board is killed, the tunnel is open again after the restart, with no warning.
12. **Giving a tag to someone else renames its rows.** Juan is missing when the map swaps his tag with Mateo's. The muster then says that Mateo was caught, and doesn't name Juan.
13. **With nobody below, a stray `Quispe` ends the watch,** with no box.
