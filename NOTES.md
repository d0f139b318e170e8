# Notes

## Open questions for the owner
- **How does the equipment report?** The spec names no format. The board follows a text file to which tag readers, fan monitors and gas sensors add dated lines.
- **Is one fan enough for a tunnel that has two?** The map doesn't say how much air each gives, so the board assumes not. A tunnel closes when any fan upstream of it stops.
- **Should a silent gas sensor close a tunnel?** The spec says that only of fans, and readings may come from a hand-held meter. So a reading stands until the next one for that gas in that tunnel.
- **When is a crew overdue?** The board takes it to be when any member has been below for longer than the crew's shift.
- **Who may inspect?** Anyone whose name the attendant types. There's no list of inspectors.

## Rules that must always hold
1. Nobody leaves the underground list without a recorded exit.
2. A tunnel reopens only after its full unbroken ventilation period and a person's inspection.
3. A silent fan is treated as stopped for every working that depends on it.
4. Every working downstream of a stopped fan or a bad air reading is closed.
5. Anyone who stays below past their shift is shown as overdue.
6. A roll call names everyone who is below, once each, in order of last known place.
7. A restart or a power cut loses nobody and reopens nothing.
