# Notes

## Open questions about the spec
None.

## Rules that must always hold
1. If each clock keeps its own limit, and each note is true within its own error, my reading's true
   time is inside its range, and within `plus_minus_s` of its `time` in the table.
2. Two boots of a logger are never treated as one run.
3. A run that no chain of notes ties to a satellite fix gets no date.
4. If the notes can't all be true, a contradiction is reported with its chain, and no date rests on
   that chain. Enough are reported that the notes among the other runs could all be true. Every pair
   of runs whose encounters disagree is listed, set aside or not, with two lines that prove it, and no
   other pair is. A run that two other loggers dispute is never dated, and never helps to date another.
5. Notes that could all be true, under those limits and errors, are never called contradictory.
6. Every reading in the log is in the report, with a range and its chains, or the reason it has none.
   It has one row in the table too, in the same order, from which a CSV reader gets its value unchanged.
7. Nothing that a logger records is lost on the way to the station, whatever the radio or the power does.
8. A log that's cut off inside a line is refused, and gives no date.
9. A run's drift limit is its own clock line's, or else its logger's, or else the log's. A clock line
   or a fix's error loosens or tightens only what it names.
10. Every logger in a pair that disagrees is a clock to check, with the least limit that would make
    all its listed pairs agree. That list changes no date.
11. A date is marked just when it rests on a logger's repeatedly contradicted fixes or on a run that
    disagrees, alike in the report, the table and `explain`. A mark changes no range, and a log with
    no contradiction has no mark.
12. A log with two different values at one stamp is refused, and gives no date.

## Other rules
- A logger reads its sensor at boot and every hour, and sends a beacon every 15 minutes after boot.
- It notes a neighbor's run when it first hears it, and then at most every six hours.
- Its boot number and waiting records are in flash, which is taken never to fill up or tear a write.
- The station has no clock. Records that haven't reached it when a season ends aren't in its log,
  and `trial` counts such readings as still in the forest if a logger holds them, and else as lost.
- Simulated seasons begin on 2027-01-01, on a grid where each site hears up to four others.
- `--state-clocks` states every bad clock, even one with no record in the log. With no bad clocks it
  adds nothing, and is never refused.
- Times are UTC without leap seconds. For a season that has one, add 1000 to `fix_error_ms`, and to
  each `error_ms`.
- A fix's time is read to the microsecond, and finer digits are dropped. Second 60 is accepted only
  at the end of June 30 or December 31, and is read as the start of the next day.
- The order of boots dates no run, even one that lies between two dated boots. It's used only to
  find contradictions.
- Each event is allowed a whole tick, so a boot that begins less than a tick before the previous
  run's last event isn't called a contradiction. Two encounters get the same allowance.
- The contradictions that are added for disputed runs come after all the others. Each is made of the
  two lines of the first listed pair that its run is in.
- Ranges are rounded outward to whole seconds. A bound beyond the calendar prints as
  `before-year-0` or `after-year-9999`. So does a `time` in the table. That and `plus_minus_s` are
  worked out from the real bounds, even those beyond the calendar.
- A reading's value is any one word with no control characters. A repeated reading is reported again.
  A line that changes a stamp's value is referred to the first line with that stamp.
- Blank lines and lines that start with `#` are skipped. The limits may be repeated but not changed.
- A clock line governs a run that's only heard by others, too. It's cited even if it gives the limit
  that the run would have had anyway, and a fix's `error_ms` is quoted even if it's the log's.
- One malformed line refuses the whole log, as does a logger that hears itself. The first bad
  line is named, unless some whole line isn't UTF-8.
