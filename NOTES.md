# Notes

## Open questions about the spec
- **What should a contradiction cost?** Its chain shows that a note or a clock is wrong, but not
  which. So every run on the chain is left undated and passes no time on, and the others are dated
  without them. A second contradiction through one of those runs shows only once the first is mended.
  The stricter choice, to date nothing that's linked to a contradiction, would lose a whole forest's
  season to one bad fix.
- **May the order of boots date a run?** A run that met nobody does lie between its logger's earlier
  and later boots. The spec has time spread through notes, so that run stays undated. The order of
  boots is used only to find contradictions.

## Rules that must always hold
1. If the clocks and the notes keep to the stated limits, my reading's true time is inside its range.
2. Two boots of a logger are never treated as one run.
3. A run that no chain of notes ties to a satellite fix gets no date.
4. Notes that can't all be true are reported with their chain, and no date rests on that chain.
5. Notes that could all be true are never called contradictory.
6. Every reading in the log is in the report, with a range and its chains, or the reason it has none.
7. Nothing that a logger records is lost on the way to the station, whatever the radio or the power does.

## Other rules
- A logger reads its sensor at boot and every hour, and sends a beacon every 15 minutes after boot.
- It notes a neighbor's run when it first hears it, and then at most every six hours.
- Its boot number and waiting records are in flash, which is taken never to fill up or tear a write.
- The station has no clock. Records that haven't reached it when a season ends aren't in its log,
  and `trial` counts such readings as still in the forest if a logger holds them, and else as lost.
- Simulated seasons begin on 2027-01-01, on a grid where each site hears up to four others.
- Times are UTC without leap seconds. For a season that has one, add 1000 to `fix_error_ms`.
- A fix's time is read to the microsecond, and finer digits are dropped. Second 60 is read as the
  start of the next minute.
- Ranges are rounded outward to whole seconds. A bound beyond the calendar prints as
  `before-year-0` or `after-year-9999`.
- A reading's value is any one word with no control characters. A repeated reading is reported again.
- Blank lines and lines that start with `#` are skipped. The limits may be repeated but not changed.
- One malformed line refuses the whole log, as does a logger that hears itself.
