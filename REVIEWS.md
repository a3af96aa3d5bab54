# Reviews

## 2027-01-08, at 17a53f3
One bug, of speed. No wrong date was found for a log that keeps its limits.

### Bug: a drift limit that's a little too tight takes minutes, if fixes are few
The clocks keep 50 ppm, the log says 45, and the satellite receivers never worked:

    hindsight simulate --loggers 100 --days 365 --run-hours 300 --receivers 0 > true.log
    sed '1s/drift_ppm=50/drift_ppm=45/' true.log > tight.log
    hindsight date tight.log > /dev/null

**The right answer** is the report in about twenty seconds at most, which is README.md's figure for a
hundred loggers' year with no fixes. A user could have this log, since a data sheet may flatter its
crystals, and README.md has that user edit the log and date it again.

**The program** took 86 s, and 85 s with `--csv`. On the same idle machine, true.log took 11 s, and
a year with the default options took 5 s. With `--receivers 1 --fix-hours 2000` and the default
runs, the same edit takes the time from 8 s to 57 s. With `--loggers 200 --days 365 --receivers 0`
it took 214 s, on a busier machine.

Two unedited years go over twenty seconds too, both with `--drift-ppm 20000`:
- `--receivers 0 --bad-clocks 10` took 31 s.
- `--run-hours 65535 --receivers 1 --fix-hours 4000 --seed 2` took 25 s, for a table of 1.1 GB.

### For the owner to decide
These look deliberate, but could hurt a user. Each small log begins with
`limits drift_ppm=50 delay_ms=200 fix_error_ms=100` and `fix 7/1@0 2027-01-01T00:00:00Z`.

1. **Should a run that's in a pair that disagrees be plain `dated` in the table?** Here clock 7 is 1%
   fast, so its reading was taken at 00:00:00 on January 2. Its row says 00:14:24, give or take 6 s.
   The command exits with 1 and warns, but the saved table has no sign of it. Such misses are few but
   widespread: `trial --bad-clocks 1` has some in 38 of seeds 0 to 99, and 30 in seed 90.

       reading 7/1@87264 20.1
       encounter 7/1@0 heard 2/1@0
       encounter 7/1@87264 heard 2/1@86400
       fix 2/1@0 2027-01-01T00:00:00Z
       fix 2/1@10 2027-01-02T00:00:00Z

2. **Should a log have to mark its end?** A cut between lines can lose the clock lines, which README.md
   and `--state-clocks` put last. With only the reading above and then `clock 7 drift_ppm=20000`, the
   bar is 1748 s and holds the true time. Without that last line it's 6 s, misses by 14 minutes, and
   the exit code is 0. Any bad clock or false fix that nothing contradicts is as silent.
3. **Should two different values at one stamp be flagged?** A logger takes one reading at a stamp, so
   they suggest a boot number that was used twice, as by a replaced logger or two seasons' logs that
   were joined. `reading 7/1@0 20.1`, the limits again, and `reading 7/1@0 27.5` give both readings the
   first one's date, with exit code 0.
4. **Should a value such as `=1+1` be disarmed?** It's written to the table as it is. NOTES.md asks this.
5. **Is it enough that records are kept, if they don't arrive?** `trial --loggers 100 --loss 70` leaves
   80% of the readings in the forest, and `--loggers 100 --run-hours 6` leaves 70% and dates none.
   Both count none as lost, since flash is taken never to fill up.

### Tried, with nothing found
- 18,000 random logs made from known true times, against a separate exact model: up to 160 runs,
  clock lines, fixes' own errors, faults, repeats and shuffled lines. Exit codes, rows and error bars
  matched. What wasn't set aside could all be true, and honest logs' ranges held the true times.
- 22,000 trials with extreme options and `--state-clocks`. None missed, lost a reading or panicked.
- Values with commas, quotes and odd Unicode. Times with offsets, leap seconds and the calendar's ends.
- A log cut at every byte, joined to itself, with CR LF or a byte-order mark, or read through a link
  or a pipe. The table fed back in, a full disk, and `--csv` in each place and on other commands.
- README.md's walk-through, and its figures for misses and lost packets, which all hold.
- A hundred loggers' year, whose table takes as long as its report.
