# hindsight

Dates readings from forest loggers whose clocks restart whenever their power fails. Loggers note
their neighbors' boot numbers and counters, and pass those notes to a station. A few of them get
satellite time now and then. `hindsight` chains the notes back to those fixes, and gives each
reading a date range with the chain that supports it.

    stet build -o tmp/hindsight
    tmp/hindsight simulate > tmp/season.log          # 12 loggers for 120 days
    tmp/hindsight date tmp/season.log                # ranges, chains and undated runs
    tmp/hindsight explain examples/ridge.log 3/1@0   # one reading's chains, step by step
    tmp/hindsight trial --seed 7                     # simulate, date, and compare with the truth
    tmp/hindsight trial --bad-clocks 1 --false-fixes 10

`simulate --help` lists the options, and `-` reads a log from standard input. The exit code is 1 if
notes contradict each other, or a trial has a range that misses or a reading that's lost. It's 2 for
bad input. A hundred loggers' year, of 700,000 readings, is dated in a few seconds.

## The log
A *run* lasts from a boot until the power fails. The *stamp* `2/1@600` means logger 2, boot 1, with
600 seconds on its counter. [examples/ridge.log](examples/ridge.log) begins:

    limits drift_ppm=50 delay_ms=200 fix_error_ms=100
    reading 3/1@0 23.9
    encounter 2/1@600 heard 3/1@7200
    encounter 1/4@30 heard 2/1@90000
    fix 1/4@86400 2027-03-05T12:00:00Z
    reading 3/2@0 24.6

The limits say how far a clock's rate may stray, how long a beacon may take to be heard, and how far
off a fix may be. The records after them may come in any order.

## The report
[examples/ridge.report](examples/ridge.report) lists that log's contradictions, the runs that can't
be dated, when the others began, and then every reading:

    3/1@0  23.9  2027-03-03T09:10:17Z to 2027-03-03T09:10:43Z  chain 5>4>3
    3/2@0  24.6  no date: no usable chain of notes reaches a satellite fix
    5/1@0  22.1  no date: its run is in contradiction 1

A chain is the log's line numbers, from a fix to the reading. Where there are two, the first gives
the earliest time and the second the latest. No run on a contradiction's chain is dated, or helps to
date another. Delete the line that you distrust, and date the log again. A false note that nothing
contradicts can't be noticed.

## How far to trust it
Proved, with "true" as [src/truth.stet](src/truth.stet) defines it:
- If the notes on a range's chains are true and their clocks keep the drift limit, the true time is
  inside the range. That holds however long the power was off between boots.
- Both ends of every range come from a chain that starts at a satellite fix.
- The notes, clocks and boot order on a contradiction's chain can't all be right.
- Booting gives a logger a higher boot number, and keeps its waiting records.
- A batch is a logger's oldest records, and a receipt drops none beyond the number that it gives.

Checked on every call: each chain that the search finds has to join up, and a contradiction's has to
add up to an impossibility. Otherwise the program panics.

Only tested:
- The search notices whenever the notes contradict each other, dates every run that it should and no
  other, and finds the narrowest ranges that its bounds allow. It's compared with a slow model.
- No record is lost on its way to the station, with packets lost, repeated and reordered, and
  loggers rebooting.
- Reading the log, printing the report with every reading in it, and the simulator.

## The code
| In src/ | |
|-|-|
| logger, station, outbox, radio | the rules that each node follows |
| forest, crystal, trial | the simulated network, power and clocks, and marking against them |
| records, logbook | what's recorded, and the log's text |
| graph, search, contradictions, dating | finding chains |
| chain, evidence, truth | the proved arithmetic that turns chains into dates |
| report, explanation, main | the command |
