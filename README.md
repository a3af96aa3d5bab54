# hindsight

`hindsight` works out when the readings from a forest's data loggers were taken. The loggers run on
solar power, and lose the time whenever it fails. They know only how many times they've booted, and
how many seconds they've counted since. But each one notes its neighbors' counts when it hears them by
radio, and now and then one of them is told the real time. A station collects all of this in a log.

From that log, `hindsight` gives each reading a range of dates, and the notes that support it. If a
reading can't be dated, it says why. It can also simulate a forest, so you can try it without one.

These words are used throughout:
- A *run* lasts from one boot of a logger until its power fails.
- A *stamp* is a moment in a run. `2/1@600` means logger 2, boot 1, with 600 seconds on its counter.
- A *fix* gives the real time at a stamp, from a satellite or a person.
- An *encounter* ties two stamps together, because one logger heard another's radio beacon.
- A *note* is a fix or an encounter, and a *chain* is a series of notes that leads from run to run.

## Dating a log
Here is a small log, [examples/ridge.log](examples/ridge.log):

    limits drift_ppm=50 delay_ms=200 fix_error_ms=100
    reading 3/1@0 23.9
    encounter 2/1@600 heard 3/1@7200
    encounter 1/4@30 heard 2/1@90000
    fix 1/4@86400 2027-03-05T12:00:00Z
    reading 3/2@0 24.6
    fix 4/1@0 2027-03-01T06:00:00Z
    encounter 5/1@40 heard 4/1@3600
    fix 5/1@100 2027-03-01T09:00:00Z
    reading 5/1@0 22.1

To build the program and date that log, run these in the project's folder:

    stet build -o tmp/hindsight
    tmp/hindsight date examples/ridge.log

It prints this report:

    Readings dated: 1 of 3
    Runs dated: 3 of 6
    Contradictions: 1

    Contradiction 1: these disagree by 7137.416891 s more than the limits allow
      line 7: fix 4/1@0 2027-03-01T06:00:00.000Z
      the clock of 4/1 counted from 0 to 3600
      line 8: encounter 5/1@40 heard 4/1@3600
      the clock of 5/1 counted from 40 to 100
      line 9: fix 5/1@100 2027-03-01T09:00:00.000Z

    The dates below avoid these runs, but a fault that only they could expose may remain.

    Runs that can't be dated
      3/2  no date: no usable chain of notes reaches a satellite fix
      4/1  no date: its run is in contradiction 1
      5/1  no date: its run is in contradiction 1

    When each run began
      1/4  2027-03-04T11:59:54Z to 2027-03-04T12:00:06Z  chain 5
      2/1  2027-03-03T11:00:18Z to 2027-03-03T11:00:41Z  chain 5>4
      3/1  2027-03-03T09:10:17Z to 2027-03-03T09:10:43Z  chain 5>4>3

    Readings
      3/1@0  23.9  2027-03-03T09:10:17Z to 2027-03-03T09:10:43Z  chain 5>4>3
      3/2@0  24.6  no date: no usable chain of notes reaches a satellite fix
      5/1@0  22.1  no date: its run is in contradiction 1

The three readings at the end show the three things that can happen.

- **The first is dated.** Its chain is a list of the log's line numbers. Line 5 gives logger 1 the time,
  line 4 passes it to logger 2, and line 3 passes it to logger 3. Where a reading has two chains, the
  first gives its earliest time and the second its latest.
- **The second is *unanchored*.** Logger 3 rebooted, and no chain ties its new run to a fix.
- **The third is in a *contradiction*,** since lines 7, 8 and 9 can't all be true. Each run on such a
  chain is *set aside*, which means that it gets no date and helps to date no other. Delete the line
  that you distrust, and date the log again.

To follow one reading's chains step by step, run `tmp/hindsight explain examples/ridge.log 3/1@0`.
That takes any stamp in the log, or counter 0 of any of its runs. It ends with the number of
contradictions in the log, if there are any.

Both commands read standard input if the log's name is `-`. They exit with 1 if the log has a
contradiction, as this one does, and with 2 for bad input.

### The table
For plotting, `tmp/hindsight date --csv examples/ridge.log` prints the readings as a table:

    logger,boot,counter,value,time,plus_minus_s,status,chains
    3,1,0,23.9,2027-03-03T09:10:30Z,13,dated,5>4>3
    3,2,0,24.6,,,unanchored,
    5,1,0,22.1,,,contradiction 1,

`time` is the middle of the range, rounded down to a second. `plus_minus_s` is half its width, rounded
up, so the error bar covers the whole range. The rows' order, the chains, the contradictions' numbers
and the exit code are the report's. If the log has contradictions, a line on standard error says how
many, since they may not show in any row. Leave out `--csv` to see them.

The table is ordinary CSV in UTF-8, with a newline alone after each line. A value is quoted if it has a
comma or a quote, and is never altered. A spreadsheet may run one such as `=1+1` as a formula, so
import that column as text if you don't trust the log.

## Writing a log
A log begins with its limits. They say how far a clock's rate may stray, in parts per million, how long
a beacon may take to be heard, and how far off a fix may be. The other lines may come in any order.

A logger, a run or a fix may have a limit of its own, looser or tighter than the log's:

    clock 7 drift_ppm=20000
    clock 7/3 drift_ppm=5
    fix 7/3@5400 2027-03-05T12:00:00Z error_ms=60000

A run's limit is its own line's, or else its logger's, or else the log's, and is from 0 to 999999.
Clock lines may come anywhere after the limits, and may be repeated but not changed. Contradictions
and `explain` cite them at each step of that clock. `error_ms`, from 0 to 4294967295, replaces
`fix_error_ms` for its line alone, so a time from a wristwatch can go in as a fix.

Every line has to end with a newline, so that a log that's cut off inside a line is refused.

A logger takes one reading at a stamp, so a log with two different values at one stamp is refused, and
both lines are named. A boot number may have been used twice, as when two seasons' logs are joined,
so date them separately. Values are compared as text, and an exact repeat is reported again.

## Runs that disagree
Two runs *disagree* if some two encounters between them, heard in either direction, can't both be
true. After the runs that can't be dated, the report lists every such pair, set aside or not:

    Runs whose encounters disagree
      2/1 and 9/1  lines 9 and 10

A run that disagrees with runs of two or more other loggers is *disputed*, and is set aside. If no
contradiction has it yet, it gets one more. Being listed sets no other run aside. A run that's in
several contradictions is referred to the first.

## Doubtful dates
A date is *marked* if the report gives cause to doubt it. The mark follows its chains, in the report
and on `explain`'s first line, and is its `status` in the table:

    5/1@0  20.2  2027-03-05T05:09:57Z to 2027-03-05T05:10:03Z  chain 8>9  doubtful fix

- **`doubtful fix`:** one of its chains begins at a fix of a logger whose fixes are cited in two or
  more contradictions. That receiver may always be wrong, as if set to another time zone, or it may be
  the good one that a bad one contradicts. The log can't show which, so check each receiver that the
  contradictions cite against a time that you know. Correct or delete *all* of the bad one's fixes,
  even those that aren't cited, and date the log again.
- **`doubtful clock`:** its run, or a run on one of its chains, is in a pair that disagrees. Find
  [the bad clock](#finding-a-bad-clock) and state its limit, or delete the pair's false line, and date
  the log again. A date that could have both marks gets only `doubtful fix`.

Until then, don't rely on a marked date's range. It still counts as dated, in the report's totals and
in `trial`. **An unmarked date can still be wrong,** since a false fix or a bad clock may be
contradicted too seldom for a mark, or not at all.

## Finding a bad clock
This makes a simulated season in which one clock runs too fast, and dates it:

    tmp/hindsight simulate --bad-clocks 1 > tmp/season.log
    tmp/hindsight date tmp/season.log

That dates only 22,463 of 27,589 readings. After the pairs that disagree, it lists their loggers:

    Clocks to check
      logger 7  disagrees with 3 of 3 met  needs at least drift_ppm=10148
      logger 3  disagrees with 1 of 2 met  needs at least drift_ppm=10046
      logger 11  disagrees with 1 of 2 met  needs at least drift_ppm=10042
      logger 6  disagrees with 1 of 4 met  needs at least drift_ppm=10046

**Good neighbors are listed too,** since a pair doesn't show which of its clocks is wrong. Start at
the top: logger 7 disagrees with every logger that it met, and the others only with logger 7.

**The number is only a floor.** It's the least that would make the logger's pairs agree, if the other
loggers kept their limits. The clock may be worse (this one really needs 10152), and under a limit
that it doesn't keep, dates can be wrong with no contradiction. So state a generous limit:

    awk '{ print } NR == 1 { print "clock 7 drift_ppm=20000" }' tmp/season.log > tmp/stated.log
    tmp/hindsight date tmp/stated.log

Now 27,553 readings are dated, and the list is gone. If it isn't, go on with the logger that's now at
the top. If a logger or its run already has a clock line, edit that line. `no drift limit is enough`
means that this clock's drift can't explain its pairs, so look at the other logger, and at the lines
that the pairs cite.

## Simulating a forest
`simulate` prints the log of a simulated season, which has 12 loggers and 120 days unless you choose
otherwise. `trial` simulates a season, dates it, and compares the dates with the true times:

    tmp/hindsight trial --seed 7
    tmp/hindsight trial --bad-clocks 1 --false-fixes 10
    tmp/hindsight trial --bad-clocks 3 --state-clocks

A trial exits with 1 if it has a contradiction, a range that misses or a reading that's lost.
`simulate --help` lists the options of both commands. With `--state-clocks`, they end the log with the
least limit that each bad clock really keeps, and exit with 2 if that's above 999999.

## Limits
Some faults can give wrong dates, or cost you good ones:
- **A false note or a bad clock goes unnoticed if nothing contradicts it.** A bad clock that only one
  logger disputes may be dated, with a mark, and a longer contradiction through a run that's already set
  aside isn't reported. In `trial --bad-clocks 1`, over seeds 0 to 99, 120 of 2.8 million readings miss
  their true times, and 20% get no date.
- **An empty list of clocks to check may leave a bad clock,** since a generous limit for one can hide
  its bad neighbor. If all the clocks are bad alike, nearly every date can be wrong. In
  `trial --bad-clocks 12`, 22,641 of 22,645 dates miss.
- **Boot numbers that go backward can cost the forest most of its dates,** so give a spare logger a new
  number, and not that of the one it replaces. In one simulated season, one such logger cut the
  readings dated from 27,443 to 7,091.
- **If a logger uses a boot number twice, the two runs are read as one.** That can happen with a spare
  or a second season. They may get wrong dates with no warning, unless two readings differ at one stamp.
- **A cut between lines can't be seen.** It can lose clock lines that come last, and leave ranges too
  narrow, so they're safer just after the limits.

A large forest may not get its readings to the station before the season ends:
- **It falls behind when about 70% of packets are lost.** With `--loggers 100 --loss 70`, 80% of the
  readings are still in the forest. At `--loss 60` it's 2%.
- **Very short runs leave most of its readings uncollected.** With `--loggers 100 --run-hours 6`, 70%
  are still in the forest.

A hundred loggers' year, of 700,000 readings, is dated in a few seconds on four cores, as a report or a
table. That holds even if its runs last all year, ten clocks are bad, or every run has a clock line.
With one fix or none, with false ones, or with limits that are too tight or differ widely from run to
run, it can take twenty seconds. Two things can take longer:
- **Printing long chains** takes 10 to 15 s of processor time for each gigabyte, which the cores
  share. A year of 12-hour runs with one fix has 2.4 GB, which is half a minute on one core. `explain`
  doesn't pay for that.
- **Boot numbers that go backward** for dozens of one logger's boots can make it take forty seconds.

## How far to trust it
### What is proved
The compiler proves these rules of what the program works out, for every log, and not of the text that
it prints. [src/truth.stet](src/truth.stet) says what it means for a note to be true, in whole microseconds.

- **A range holds the true time,** if the notes on its chains are true within their errors, and the
  clocks on them keep their limits. An error bar covers its whole range.
- **No date is invented.** A reading is dated just when an unbroken chain reaches it from a fix without
  touching a run that's set aside. Only a note leads from one run to another, so boots with different
  numbers are never taken for one run.
- **There are no false alarms.** If a log's notes, limits and order of boots could all be right, it has
  no contradiction. A run is set aside just when it's on a contradiction's chain.
- **A listed pair really disagrees.** Every pair that disagrees by more than the program's allowance
  for error is listed, and a run that does so with two other loggers is set aside.
- **The advice follows from what was found.** Each mark is given just when its rule above says. The
  clocks to check are the listed pairs' loggers. Each has the least limit, if there is one, that would
  bring its listed pairs within that allowance, if all of its runs had it and other loggers kept theirs.
- **A log is refused** if it doesn't end with a newline, gives a logger or a run two different limits,
  or has two different values at one stamp.

The proofs don't show that the program always reaches an answer. It checks on every call that it found
both of a reading's chains, that they join up without using the order of boots, and that a contradiction
or a listed pair is impossible. If a check fails, it panics, and what it had printed is incomplete.

Two rules are proved of the loggers themselves. Each boot gets a higher number, which the logger puts
on each record and beacon that it makes. And every record that a logger has stored is at the station or
still waiting at some logger, despite reboots and packets that are lost, repeated or reordered.

That last proof uses the radio of [src/network.stet](src/network.stet), and not the simulated forest.
It supposes that no packet is altered or forged, and that the power fails only between a logger's steps.
It also supposes that the station's store is never wiped, and that the flash that holds a logger's boot
number and records never fills up, tears a write or is wiped.

### What is only tested
- Contradictory notes are always noticed, ranges are as narrow as the limits allow, and the allowance
  for error is no larger than it needs to be. The tests compare these with a slow model, on generated
  logs of six runs.
- The search ends, and passes the checks above. It blames no run twice, except in the contradiction
  that's added for a disputed run.
- A good log is accepted, and its stamps, times and limits are read correctly.
- The report, the table and `explain` print what was worked out, and agree with each other. The first
  two have every reading in order, and the clocks to check have the right counts and order.
- Loggers take their readings and notes when they should, and every record reaches the station once
  the radio works. The simulator and `trial` do what this page says.
- Seasons with bad clocks, false fixes or no fixes take at most six times as long as a clean one.
  [slow/years.sh](slow/years.sh), which is run by hand, holds two of the hardest years to twenty seconds.

## The code
| In src/ | |
|-|-|
| logger, station, outbox, radio | the rules that each node follows |
| network | those nodes on a hostile radio, for the proof that nothing is lost |
| forest, crystal, trial | the simulated network, power and clocks, and marking against them |
| records, logbook | what's recorded, and the log's text |
| graph, search, speedups, anchors, contradictions, dating | finding chains |
| disagreements, round_trips, clashes, corners | finding the pairs of runs whose encounters disagree |
| disputes, checklist, doubts | the disputed runs, the clocks to check, and the marks |
| chain, evidence, truth | the proved arithmetic that turns chains into dates |
| report, spreadsheet, explanation, wording, output, main | the command, and what it prints |
| commands/ | tests of the whole command, by subject |
| model.tests, logs.tests, printed.tests | the slow model, and the helpers that tests share |
