# Notes

## Rules that must always hold
1. If each clock keeps its own limit, and each note is true within its own error, a reading's true
   time is inside its range, and within `plus_minus_s` of its `time` in the table.
2. Two boots of a logger are never treated as one run.
3. A run that no chain of notes ties to a fix gets no date, even if it lies between two dated boots.
   The order of boots is used only to find contradictions.
4. A contradiction is reported just when the notes can't all be true under those limits and errors.
   It comes with its chain, and no date rests on that chain. Enough are reported that the notes among
   the other runs could all be true.
5. Every pair of runs whose encounters disagree is listed, set aside or not, with two lines that prove
   it, and no other pair is. Each logger in such a pair is a clock to check, with the least limit that
   would make all its listed pairs agree.
6. A run that two other loggers dispute is never dated, and never helps to date another.
7. Every reading in the log is in the report, with a range and its chains, or the reason it has none.
   It has one row in the table too, in the same order, from which a CSV reader gets its value unchanged.
8. A date is marked just when it rests on a logger's repeatedly contradicted fixes or on a run that
   disagrees, alike in the report, the table and `explain`. So a log with no contradiction has no mark.
   Marks and the clocks to check are advice, on which no range depends.
9. A run's drift limit is its own clock line's, or else its logger's, or else the log's. A clock line
   or a fix's error loosens or tightens only what it names.
10. One bad line refuses the whole log, which then gives no date. A line is bad if it's malformed or
    cut off, has a logger hear itself, or changes the limits, a clock's limit or a stamp's value.
11. Nothing that a logger records is lost on the way to the station, whatever the radio or the power does.

## Other rules
### The log
- Blank lines and lines that start with `#` are skipped, and the limits may be repeated.
- A reading's value is any one word with no control characters.
- Times are UTC without leap seconds. Second 60 is accepted only at the end of June 30 or December 31,
  and is read as the start of the next day. For a season that has one, add 1000 to `fix_error_ms`, and
  to each `error_ms`.
- A fix's time is read to the microsecond, and finer digits are dropped.
- A refusal names the first bad line, unless some whole line isn't UTF-8. A line that changes a stamp's
  value is referred to the first line with that stamp.

### What's printed
- Each event is allowed a whole tick, so a boot that begins less than a tick before the previous
  run's last event isn't called a contradiction. Two encounters get the same allowance.
- The contradictions that are added for disputed runs come after all the others. Each is made of the
  two lines of the first listed pair that its run is in.
- Ranges are rounded outward to whole seconds. A bound beyond the calendar prints as
  `before-year-0` or `after-year-9999`. So does a `time` in the table. That and `plus_minus_s` are
  worked out from the real bounds, even those beyond the calendar.
- A clock line governs a run that's only heard by others, too. It's cited even if it gives the limit
  that the run would have had anyway, and a fix's `error_ms` is quoted even if it's the log's.

### The simulated forest
- Seasons begin on 2027-01-01, on a grid where each site hears up to four others.
- A logger reads its sensor at boot and every hour, and sends a beacon every 15 minutes after boot.
- It notes a neighbor's run when it first hears it, and then at most every six hours.
- The station has no clock. Records that haven't reached it when a season ends aren't in its log,
  and `trial` counts such readings as still in the forest if a logger holds them, and else as lost.
- `--state-clocks` states every bad clock, even one with no record in the log. With no bad clocks it's
  accepted under any drift limit.
