# Reviews

## 2027-01-08, at 17a53f3
One bug, of speed. No wrong date was found for a log that keeps its limits.

### Bug: a drift limit that's a little too tight takes minutes, if fixes are few
The clocks keep 50 ppm, the log says 45, and the satellite receivers never worked:

    hindsight simulate --loggers 100 --days 365 --run-hours 300 --receivers 0 > true.log
    sed '1s/drift_ppm=50/drift_ppm=45/' true.log > tight.log
    hindsight date tight.log > /dev/null

**The right answer** is the report in about twenty seconds at most, which is README.md's figure for a
hundred loggers' year with no fixes. A user could have this log, since a data sheet may flatter its
crystals, and README.md has that user edit the log and date it again.

**The program** took 86 s, and 85 s with `--csv`. On the same idle machine, true.log took 11 s, and
a year with the default options took 5 s. With `--receivers 1 --fix-hours 2000` and the default
runs, the same edit takes the time from 8 s to 57 s. With `--loggers 200 --days 365 --receivers 0`
it took 214 s, on a busier machine.

Two unedited years go over twenty seconds too, both with `--drift-ppm 20000`:
- `--receivers 0 --bad-clocks 10` took 31 s.
- `--run-hours 65535 --receivers 1 --fix-hours 4000 --seed 2` took 25 s, for a table of 1.1 GB.

### For the owner to decide
These look deliberate, but could hurt a user. Each small log begins with
`limits drift_ppm=50 delay_ms=200 fix_error_ms=100` and `fix 7/1@0 2027-01-01T00:00:00Z`.

1. **Should a run that's in a pair that disagrees be plain `dated` in the table?** Here clock 7 is 1%
   fast, so its reading was taken at 00:00:00 on January 2. Its row says 00:14:24, give or take 6 s.
   The command exits with 1 and warns, but the saved table has no sign of it. Such misses are few but
   widespread: `trial --bad-clocks 1` has some in 38 of seeds 0 to 99, and 30 in seed 90.

       reading 7/1@87264 20.1
       encounter 7/1@0 heard 2/1@0
       encounter 7/1@87264 heard 2/1@86400
       fix 2/1@0 2027-01-01T00:00:00Z
       fix 2/1@10 2027-01-02T00:00:00Z

2. **Should a log have to mark its end?** A cut between lines can lose the clock lines, which README.md
   and `--state-clocks` put last. With only the reading above and then `clock 7 drift_ppm=20000`, the
   bar is 1748 s and holds the true time. Without that last line it's 6 s, misses by 14 minutes, and
   the exit code is 0. Any bad clock or false fix that nothing contradicts is as silent.
3. **Should two different values at one stamp be flagged?** A logger takes one reading at a stamp, so
   they suggest a boot number that was used twice, as by a replaced logger or two seasons' logs that
   were joined. `reading 7/1@0 20.1`, the limits again, and `reading 7/1@0 27.5` give both readings the
   first one's date, with exit code 0.
4. **Should a value such as `=1+1` be disarmed?** It's written to the table as it is. NOTES.md asks this.
5. **Is it enough that records are kept, if they don't arrive?** `trial --loggers 100 --loss 70` leaves
   80% of the readings in the forest, and `--loggers 100 --run-hours 6` leaves 70% and dates none.
   Both count none as lost, since flash is taken never to fill up.

### Tried, with nothing found
- 18,000 random logs made from known true times, against a separate exact model: up to 160 runs,
  clock lines, fixes' own errors, faults, repeats and shuffled lines. Exit codes, rows and error bars
  matched. What wasn't set aside could all be true, and honest logs' ranges held the true times.
- 22,000 trials with extreme options and `--state-clocks`. None missed, lost a reading or panicked.
- Values with commas, quotes and odd Unicode. Times with offsets, leap seconds and the calendar's ends.
- A log cut at every byte, joined to itself, with CR LF or a byte-order mark, or read through a link
  or a pipe. The table fed back in, a full disk, and `--csv` in each place and on other commands.
- README.md's walk-through, and its figures for misses and lost packets, which all hold.
- A hundred loggers' year, whose table takes as long as its report.

## 2027-01-08, a second review, at ed5b118
One more bug, also of speed. Again no wrong date was found for a log that keeps its limits.

### Bug: a true log with short runs and one fix takes a minute and a half
The power fails about daily, and the only fix is from the season's second day:

    hindsight simulate --loggers 100 --days 365 --run-hours 12 > all.log
    awk '!/^fix/ || !n++' all.log > one.log
    hindsight date one.log > /dev/null
    hindsight explain one.log 71/1@78300

**The right answer** is the same output in "a few seconds", or twenty at worst, which are README.md's
figures for a hundred loggers' year. This year has only 300,000 readings, and no contradiction. A
user whose receivers died early, or who noted the time just once, could have it.

**The program** took 91 s for `date`, 88 s with `--csv`, and 93 s for seed 2, on an idle machine.
The report is 2.4 GB, but `explain` took 68 s to print nine lines about the fix's own stamp. With all
44 fixes `date` takes 6 s, and with none 3 s. With one fix it takes 50 s at `--run-hours 24`, and 27 s
with the default runs.

### For the owner to decide
These keep the stated rules and exit with 1, but could hurt a user.

1. **Should a logger's other fixes be trusted, once many of them are in contradictions?** Here one of
   two receivers is always five hours late, as if it were set to the wrong zone:

       hindsight simulate --seed 11 | sed -E '/^fix 2\//s/Z$/-05:00/' | hindsight date -

   That dates 24,020 of 27,239 readings, and every one of those is wrong. 10/7@514800 gets 09:12:12,
   give or take 16 s, where the unedited log gives 04:12:04. Ten contradictions set true fixes aside
   along with false ones, and the false ones that are left date the season. The report warns only that
   a fault "may remain". With each receiver wrong in turn, over seeds 1 to 20, most readings got a
   wrong date in 13 of 40 seasons. README.md's only figure for misses is 120 in 2.8 million.
2. **Should one logger's boot numbers be able to cost the whole forest its dates?** Here logger 6's
   boots go 501 to 509 and then on from 10, as if a spare had replaced it. No number is used twice,
   and every fix and encounter is true:

       hindsight simulate --seed 17 | sed -E 's# 6/([0-9])@# 6/50\1@#g' | hindsight date -

   The readings dated fall from 27,443 to 7,091. There's no false line to delete, and no clock to
   check. With `--loggers 100 --days 365 --receivers 1 --fix-hours 2000`, seed 1, and the edit
   `s# 55/([1-4]?[0-9])@# 55/50\1@#g`, they fall from 703,035 to none. With the default fixes, that
   edit takes the year's time from 4 s to 36 s.
3. **Should README.md say that an empty list of clocks to check may leave a bad clock?** A generous
   limit for one bad clock hides its bad neighbor. In `simulate --seed 24 --bad-clocks 3`, the
   walk-through has you state 20000 for loggers 2 and 8. The list is then gone, though logger 12 is
   bad too: 14 contradictions remain, and at least 145 dates are wrong. With three bad clocks it left
   one unstated in 9 of seeds 0 to 39, and with one it always worked. If all the clocks are bad alike,
   as in `trial --bad-clocks 12`, 22,641 of 22,645 dates miss.

### Tried, with nothing found
- 6,000 random logs with faults, comments, repeated clock lines, the largest logger number, and times
  around 1970 and 2038. Each listed pair and its lines, each clock to check and their order, and the
  steps in 24,000 calls of `explain` matched a separate calculation in exact fractions.
- Large honest trials: up to 1,000 loggers, up to 20,000 days, hourly fixes at every logger, and a
  year at losses from 0 to 70%. None missed, lost a reading or panicked. The most memory was 1.4 GB.
- The time for a hundred loggers' year with its records reversed, limits from 50 to 999999 by run, no
  allowance for delay or a fix's error, or one counter that wraps at 65536. Each took under 15 s, with
  many fixes, few or none. One clock line that's too tight took up to 22 s, on a busy machine.
- Malformed and absent stamps for `explain`. A folder, a missing file, a name that isn't UTF-8 and a
  file named `--csv` as the log. Repeated options, and a closed standard output or error.
