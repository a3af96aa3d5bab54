# Notes

## Open questions about the spec
- **What should a contradiction cost?** Its chain shows that a note or a clock is wrong, but not
  which. So every run on the chain is left undated and passes no time on, and the others are dated
  without them. A second contradiction through one of those runs shows only once the first is mended.
  The stricter choice, to date nothing that's linked to a contradiction, would lose a whole forest's
  season to one bad fix.
- **May the order of boots date a run?** A run that met nobody does lie between its logger's earlier
  and later boots. The spec has time spread through notes, so that run stays undated. The order of
  boots is used only to find contradictions.

## Rules that must always hold
1. If the clocks and the notes keep to the stated limits, my reading's true time is inside its range.
2. Two boots of a logger are never treated as one run.
3. A run that no chain of notes ties to a satellite fix gets no date.
4. Notes that can't all be true are reported with their chain, and no date rests on that chain.
5. Notes that could all be true are never called contradictory.
6. Every reading in the log is in the report, with a range and its chains, or the reason it has none.
7. Nothing that a logger records is lost on the way to the station, whatever the radio or the power does.
