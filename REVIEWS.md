# Reviews

## 2027-01-08, at 0b95cee
I read the code, and drove the built program in an 80 by 24 terminal. I tried `w` against second breaks, a CLOSED crewmate, odd names, a logbook that fills partway and a kill; late, torn and misdated reports; slips in the map, and edits to it; files that were cut, trimmed, removed or linked; two boards in one folder; a suspended board; tiny screens; and 500 people in 30 tunnels after a month of reports, which starts in 3 s. I didn't move the computer's clock.

I found nothing that breaks the spec's three rules, or the two that the ticket says must hold. Unless it says otherwise, each case is on the demo's map with `fan_silence` at 10m and every tunnel open, with Rosa (101) at north-drive, and Juan (102) and Pedro (103) at deep-stope.

### Bugs, worst first
1. **One long line in reports.log holds up the alarms and the keys.**
   - Input: the equipment keeps reports.log open, and not in append mode, as `>` does. After five days of the three fans reporting each second (50 MB), the file is emptied in place, as log rotation may do. The next report then follows 50 MB of NUL bytes. Then `fan booster stopped` arrives. Adding that many NULs to the file before a report does the same.
   - Right: a warning, and then Juan is MISSING within a second. NOTES.md allows for a file that's cut, and the board had read the same 50 MB of reports in 0.6 s.
   - Seen: the warning took 13 s, the stop another 19 s to show, `m` 34 s, and `a!` 56 s. It used 1.4 GB of memory, and board.json and the logbook each grew to 150 MB. It was quick again once the warning was marked as seen. With one day's reports, the stop took 3.5 s and `a!` 13 s.
2. **At 80 by 24, a large emergency can leave both lists with no rows.**
   - Input: ten tunnels, north-drive-0 to north-drive-9, on the main fan. 150 people in 30 crews are spread over them, a few minutes past their shift. Main stops for a second, `tag 999 out portal` raises a warning, and the attendant types `m`, `cEva`, Enter and `!`, which is refused.
   - Right: the tunnels and the muster still show rows. NOTES.md says that when an alarm is cut short, "the lists and the roll call have the rest", and `s`, `w`, `x` and `i` act on the selected row.
   - Seen: both lists show only their headings. Waiting, Esc, Tab and the arrows don't bring them back, and the selection moves unseen. Opening a form does, and `a!` brings back one row of each. With NO REPORTS and NOT SAVED showing too, the headings go as well.
3. **Someone who comes out and goes back in is selected again.** This one is small, since the form and the box name them.
   - Input: with Rosa selected, `tag 101 out portal`, and then `tag 101 at portal`. The attendant selects nobody, and types `xLuis`, Enter and `!`.
   - Right: nothing is recorded. NOTES.md says that "`x` records nothing until the attendant selects someone".
   - Seen: the list showed "(none selected)" after her exit, but Rosa was taken off it.

### For the owner to decide
I saw each of these. Each follows the ticket or the notes, but could hurt someone.

1. **A second break does nothing for someone who's already missing.** Booster stops for a second, and `w` is pressed for Juan. While the form is open, deep-stope reads `co 400` and then `co 2`. `Luis`, Enter and `!` account for Juan and Pedro, on a call from before the gas. Their rows give only the fan as the cause, so a doctor wouldn't learn of the gas there. And if the bell was hushed after the stop, `co 400` doesn't ring it. README.md said that anyone who's caught after `w` stays missing, but the ticket promises that only for a new row, so I corrected README.md. Should a second break count as a new catch?
2. **`s` and `x` outlast newer news, as `w` and `i` don't.** If `s` is pressed for Juan before he's caught, a stop that begins and ends while the form is open is answered by that earlier word. If `x`'s box is open for Rosa while she comes out, goes back to deep-stope and is caught, `!` takes her off the list. Should both be refused?
3. **A place that isn't on the map hides someone from the muster, with no warning.** After `tag 102 at deep-stop`, booster's stop catches Pedro and not Juan. Should it warn?
4. **A sighting with an old date is dropped with no warning.** A reader whose clock has reset sends `1970-01-01T00:00:09Z tag 101 at deep-stope`. Rosa turns overdue but stays at north-drive, and booster's stop doesn't catch her.
5. **Late reports miss people,** as README.md says. Rosa, whose sighting at deep-stope during a stop arrives after the air is back, gets no row. Nor does Juan, if `co 400` from while he was there arrives after he's seen at the portal.
6. **A late sighting from inside the bad air accounts for someone.** Juan is seen at deep-stope during `co 400`, and that report arrives once the tunnel is open again. He's accounted for, though nobody has heard from him since the gas.
7. **Bad news that can't be placed only warns,** as README.md says. `air deep-stope CO 400` leaves the tunnel open, with no bell. A whole sighting at the start of a torn line is lost in the same way. The screen shows only the latest warning, so the next harmless one hides it.
8. **A timer can count time when the air was bad.** The board is stopped with deep-stope CLOSED by `co 400`, and the map's `co` is renamed `CO`. Started again after the clearing period, it shows INSPECT at once, though `co 400` was still being reported. Should the timer start at the restart, as it does after an edit to the tunnel?
9. **An older report undoes a stop from a fast clock,** as README.md says. A stop that's dated an hour ahead is ended by the next `running` that's dated now.
10. **A failed inspection musters nobody.** `f` on deep-stope shows IN A SHUT TUNNEL for Juan and Pedro, but they aren't missing, so there's no bell.
11. **An inspection may be older than the end of the timer.** `iEva` and Enter while the tunnel is CLEARING, and `!` once the timer ends, open it.
12. **Trimming reports.log raises a false muster.** Deleting its first line replays a stop from a week ago. That closes deep-stope, makes whoever is there missing, and gives a row to someone who came out yesterday. The board does warn that the file was replaced.
13. **A missing board.json gives no warning.** The board starts afresh, without the three who were missing or a tag that was entered by `t`. So does a link to a file that's gone.
14. **A name that's typed with no form open can make an entry.** `Mateo` and Enter list the unknown tag "eo", and `Rafael` and Enter fail the selected tunnel's inspection.

On the open question in NOTES.md: `w` leaves a crewmate in a CLOSED tunnel missing, and the box says so. That seems the safer reading.
