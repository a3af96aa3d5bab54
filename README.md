# hindsight

Dates readings from forest loggers whose clocks restart whenever their power fails. Loggers note
their neighbors' boot numbers and counters, and pass those notes to a station. A few of them get
satellite time now and then. `hindsight` chains the notes back to those fixes, and gives each
reading a date range with the chain that supports it.

    stet build -o tmp/hindsight
    tmp/hindsight simulate > tmp/season.log          # 12 loggers for 120 days
    tmp/hindsight date tmp/season.log                # ranges, chains and undated runs
    tmp/hindsight date --csv tmp/season.log          # the readings as a table, for plotting
    tmp/hindsight explain examples/ridge.log 3/1@0   # one reading's chains, step by step
    tmp/hindsight trial --seed 7                     # simulate, date, and compare with the truth
    tmp/hindsight trial --bad-clocks 1 --false-fixes 10
    tmp/hindsight trial --bad-clocks 3 --state-clocks

`simulate --help` lists the options, and `-` reads a log from standard input. The exit code is 1 if
notes contradict each other, or a trial has a range that misses or a reading that's lost. It's 2 for
bad input. A hundred loggers' year, of 700,000 readings, is dated in a few seconds, even if its runs
last all year, ten clocks are bad, or every run has a clock line. With one fix or none, with false
ones, or with limits that are too tight or differ widely from run to run, it can take twenty, on four
cores. Two things can take longer:
- **Printing long chains** takes 10 to 15 s of processor time for each gigabyte, which the cores
  share. A year of 12-hour runs with one fix has 2.4 GB, which is half a minute on one core. `explain`
  doesn't pay for that.
- **Boot numbers that go backward** for dozens of one logger's boots can make the year take forty.

A large forest falls behind when about 70% of packets are lost. With `--loggers 100 --loss 70`, 80% of
the readings are still in the forest when the season ends. At `--loss 60` it's 2%.

## The log
A *run* lasts from a boot until the power fails. The *stamp* `2/1@600` means logger 2, boot 1, with
600 seconds on its counter. [examples/ridge.log](examples/ridge.log) begins:

    limits drift_ppm=50 delay_ms=200 fix_error_ms=100
    reading 3/1@0 23.9
    encounter 2/1@600 heard 3/1@7200
    encounter 1/4@30 heard 2/1@90000
    fix 1/4@86400 2027-03-05T12:00:00Z
    reading 3/2@0 24.6

The limits say how far a clock's rate may stray, how long a beacon may take to be heard, and how far
off a fix may be. The records after them may come in any order.

A logger, a run or a fix may have a limit of its own, looser or tighter than the log's:

    clock 7 drift_ppm=20000
    clock 7/3 drift_ppm=5
    fix 7/3@5400 2027-03-05T12:00:00Z error_ms=60000

A run's limit is its own line's, or else its logger's, or else the log's, and is from 0 to 999999.
Clock lines may come anywhere after the limits, and may be repeated but not changed. Contradictions
and `explain` cite them at each step of that clock. `error_ms`, from 0 to 4294967295, replaces
`fix_error_ms` for its line alone, so a time from a wristwatch can go in as a fix.

Every line has to end with a newline, so that a log that's cut off inside a line is refused. A cut
between lines can't be seen.

A logger takes one reading at a stamp, so a log with two different values at one stamp is refused, and
both lines are named. A boot number may have been used twice, as when two seasons' logs are joined,
so date them separately. Values are compared as text, and an exact repeat is reported again.

## The report
[examples/ridge.report](examples/ridge.report) lists that log's contradictions, the runs that can't
be dated, when the others began, and then every reading:

    3/1@0  23.9  2027-03-03T09:10:17Z to 2027-03-03T09:10:43Z  chain 5>4>3
    3/2@0  24.6  no date: no usable chain of notes reaches a satellite fix
    5/1@0  22.1  no date: its run is in contradiction 1

A chain is the log's line numbers, from a fix to the reading. Where there are two, the first gives
the earliest time and the second the latest. No run on a contradiction's chain is dated, or helps to
date another: it's *set aside*. A run that's on several is referred to the first. Delete the line
that you distrust, and date the log again. `explain` ends with the number of contradictions in the
log, if it has any.

Two runs *disagree* if some two encounters between them, heard in either direction, can't both be
true. After the runs that can't be dated, the report lists every such pair, set aside or not:

    Runs whose encounters disagree
      2/1 and 9/1  lines 9 and 10

A run that disagrees with runs of two or more other loggers is *disputed*, and is set aside. If no
contradiction has it yet, it gets one more. Being listed sets no other run aside.

So some faults can still give wrong dates. A false note or a bad clock goes unnoticed if nothing
contradicts it. A bad clock that only one logger disputes may be dated, with a mark, and a longer
chain through a run that's set aside isn't reported. In `trial --bad-clocks 1`, over seeds 0 to 99,
120 of 2.8 million readings miss their true times, and 20% get no date.

## Doubtful dates
A date is *marked* if the report gives cause to doubt it. The mark follows its chains, in the report
and on `explain`'s first line, and is its `status` in the table:

    5/1@0  20.2  2027-03-05T05:09:57Z to 2027-03-05T05:10:03Z  chain 8>9  doubtful fix

- **`doubtful fix`:** one of its chains begins at a fix of a logger whose fixes are cited in two or
  more contradictions. That receiver may always be wrong, as if set to another time zone, or it may be
  the good one that a bad one contradicts. The log can't show which, so check each receiver that the
  contradictions cite against a time that you know. Correct or delete *all* of the bad one's fixes,
  even those that aren't cited, and date the log again.
- **`doubtful clock`:** its run, or a run on one of its chains, is in a pair that disagrees. Find
  [the bad clock](#finding-a-bad-clock) and state its limit, or delete the pair's false line, and date
  the log again. A date that could have both marks gets only `doubtful fix`.

Until then, don't rely on a marked date's range. It still counts as dated, in the report's totals and
in `trial`. **An unmarked date can still be wrong,** since a false fix or a bad clock may be
contradicted too seldom for a mark, or not at all.

## The table
`date --csv LOG` prints a table in place of the report, and takes about as long. It's ordinary CSV in
UTF-8, with a newline alone after each line. Its rows are the report's readings, in the same order:

    logger,boot,counter,value,time,plus_minus_s,status,chains
    3,1,0,23.9,2027-03-03T09:10:30Z,13,dated,5>4>3
    3,2,0,24.6,,,unanchored,
    5,1,0,22.1,,,contradiction 1,

`time` is the middle of the range, rounded down to a second. `plus_minus_s` is half its width, rounded
up, so the error bar covers the whole range. `chains` and a contradiction's number are the report's.
A marked date has `doubtful fix` or `doubtful clock` in place of `dated`.

The exit code is the report's too. If the log has contradictions, a line on standard error says how
many, since they may not show in any row. Leave out `--csv` to see them.

A value is quoted if it has a comma or a quote, and is never altered. A spreadsheet may run one such
as `=1+1` as a formula, so import that column as text if you don't trust the log.

## Finding a bad clock
    tmp/hindsight simulate --bad-clocks 1 > tmp/season.log
    tmp/hindsight date tmp/season.log

That dates only 22,463 of 27,589 readings. After the pairs that disagree, it lists their loggers:

    Clocks to check
      logger 7  disagrees with 3 of 3 met  needs at least drift_ppm=10148
      logger 3  disagrees with 1 of 2 met  needs at least drift_ppm=10046
      logger 11  disagrees with 1 of 2 met  needs at least drift_ppm=10042
      logger 6  disagrees with 1 of 4 met  needs at least drift_ppm=10046

**Good neighbors are listed too,** since a pair doesn't show which of its clocks is wrong. Start at
the top: logger 7 disagrees with every logger that it met, and the others only with logger 7.

**The number is only a floor.** It's the least that would make the logger's pairs agree, if the other
loggers kept their limits. The clock may be worse (this one really needs 10152), and under a limit
that it doesn't keep, dates can be wrong with no contradiction. So state a generous limit:

    echo 'clock 7 drift_ppm=20000' >> tmp/season.log
    tmp/hindsight date tmp/season.log

Now 27,553 readings are dated, and the list is gone. If it isn't, go on with the logger that's now at
the top. If a logger or its run already has a clock line, edit that line. `no drift limit is enough`
means that this clock's drift can't explain its pairs, so look at the other logger, and at the lines
that the pairs cite.

With `--state-clocks`, `simulate` and `trial` end the log with the least limit that each bad clock
really keeps. They exit with 2 if that's above 999999.

## How far to trust it
### Proved of the dates
A *note* is a fix or an encounter. "True" is as [src/truth.stet](src/truth.stet) defines it, in whole
microseconds.

Ranges:
- The true time is inside a range, if the notes on its chains are true within their errors, and the
  clocks on them keep their limits. That holds however long the power was off between boots.
- An error bar covers all of its range, and at most a second more. Its middle is the range's, rounded
  down.
- Both ends of a range come from an unbroken chain that starts at a fix. Only a note leads from
  one run to another, so boots with different numbers are never taken for one run.
- A reading is dated just when a chain reaches it from a fix without touching a run that's set aside.
  Neither of its range's chains touches such a run.
- A date gets each mark just when the rule above says, going by its chains and by the contradictions
  and pairs that were found.

Contradictions:
- There are no false alarms. The notes, clock limits and order of boots on a contradiction's chain
  can't all be right, so a log that could be right has no contradiction.
- A run is set aside just when it's on a contradiction's chain, and is referred to the first such.
- Two encounters *clash* if they can't both fit the slack that the program allows them and their
  clocks. Every pair of runs with a clash is listed once, in order. Each listed pair comes with two
  of its encounters that can't both be true.
- A run that clashes with runs of two other loggers is set aside.
- The clocks to check are just the loggers in the listed pairs. Each one's number is the least limit
  that ends the clashes in its listed pairs, if all of its runs get that limit and the other loggers
  keep theirs. `no drift limit is enough` means that even 999999 leaves a clash.

The log:
- Every reading, note and clock line is read, and every stamp can be looked up. That readings keep
  their order and their repeats is only tested.
- A note that a chain cites is on the line that it gives. A clock's limit is cited by its first line.
- A run's limit is its own line's, or else its logger's, or else the log's. A clock line changes the
  slack of a chain's steps only in the runs that it names.
- A log is refused if it doesn't end with a newline, gives a logger or a run two different limits, or
  has two different values at one stamp.

What these proofs leave out:
- **They show that the program allows enough slack, and not that it allows no more.** Rounding is
  proved to add under 10 ms to a clock's step, however long. But it's only tested that ranges are
  narrow, that a tighter limit takes effect, and that contradictory notes are always noticed.
- **They take a logger's number and its boot number to name one run.** If a replaced logger or a
  second season uses them again, the two are read as one run, and may get wrong dates with no warning
  unless two of their readings differ at one stamp.
- **They don't cover text.** What the words of a line mean, and all that's printed, are only tested.
- **They cover only the calls that return.** Three things are checked on every call: that both chains
  were found for a reading that should have a date, that each chain joins up and no range uses the
  order of boots, and that a contradiction or a listed pair really is impossible. If a check fails,
  the program panics, and any report or table that it had begun is incomplete.

### Proved of the loggers
- Booting gives a logger a higher boot number, and keeps its waiting records. Nothing lowers that
  number, and each reading, fix, encounter and beacon carries the current one.
- Every record that a logger has stored for sending is at the station, or is still waiting at some
  logger. That holds with reboots, and with packets lost, repeated and reordered.

The second proof is of the real logger and station on the radio of [src/network.stet](src/network.stet),
and not of the simulated forest. It doesn't say that a record ever arrives. It supposes that:
- a logger's flash never fills up, and neither it nor the station's store is ever wiped
- the power fails only between a logger's steps
- no packet is altered or forged

### Only tested
- The search notices whenever the notes contradict each other, and finds the narrowest ranges that
  its slack allows. It blames no run twice, except in the contradiction that's added for a disputed
  run, which sets no other run aside. It's compared with a slow model, on generated logs of six runs.
  It also ends, and passes the checks above.
- An encounter gets no more slack than the limits and a whole tick at each end call for, so that no
  disagreement hides in it. A fix gets no more than its own error and its tick.
- How many loggers each clock to check has met and disagrees with, and that list's order.
- A season with false fixes, bad clocks, no fixes, year-long runs or a clock line for every run takes
  at most six times as long as a clean one. Those lines' limits are within 20 ppm of each other. So
  does one whose limit is a little too tight, apart from printing its chains.
- A hundred loggers' year with one fix, and one with a tight limit, take under twenty seconds. That's
  [slow/years.sh](slow/years.sh), which is run by hand.
- The report, the table and `explain` print the same mark, and a log with no contradiction has none.
- What `date` and `explain` print. For those logs, the tests read the text back, follow each chain,
  contradiction and listed pair by its line numbers, and compare every date and count with the model.
  They check that every reading is there, in order. For simulated seasons, they compare the printed
  ranges with the true times.
- What `date --csv` prints. Its rows are compared with the report's for generated logs, and a CSV
  reader gets each value back.
- How a line's stamps, times and limits are read, and which lines are refused.
- Loggers take their readings and notes when they should, and every record reaches the station once
  the radio works.
- The simulator, and `trial`, which fails on a range that misses or a reading that's lost. With
  `--state-clocks`, bad clocks give no contradiction and no miss.

## The code
| In src/ | |
|-|-|
| logger, station, outbox, radio | the rules that each node follows |
| network | those nodes on a hostile radio, for the proof that nothing is lost |
| forest, crystal, trial | the simulated network, power and clocks, and marking against them |
| records, logbook | what's recorded, and the log's text |
| graph, search, anchors, contradictions, dating | finding chains |
| disagreements, corners, checklist | finding the runs whose encounters disagree, and the clocks to check |
| doubts | marking the dates that are doubtful |
| chain, evidence, truth | the proved arithmetic that turns chains into dates |
| report, spreadsheet, explanation, main | the command |
