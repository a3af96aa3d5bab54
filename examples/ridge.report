Readings dated: 1 of 3
Runs dated: 3 of 6
Contradictions: 1

Contradiction 1: these disagree by 7137.416891 s more than the limits allow
  line 7: fix 4/1@0 2027-03-01T06:00:00.000Z
  the clock of 4/1 counted from 0 to 3600
  line 8: encounter 5/1@40 heard 4/1@3600
  the clock of 5/1 counted from 40 to 100
  line 9: fix 5/1@100 2027-03-01T09:00:00.000Z

The dates below avoid these runs, but a fault that only they could expose may remain.

Runs that can't be dated
  3/2  no date: no usable chain of notes reaches a satellite fix
  4/1  no date: its run is in contradiction 1
  5/1  no date: its run is in contradiction 1

When each run began
  1/4  2027-03-04T11:59:54Z to 2027-03-04T12:00:06Z  chain 5
  2/1  2027-03-03T11:00:18Z to 2027-03-03T11:00:41Z  chain 5>4
  3/1  2027-03-03T09:10:17Z to 2027-03-03T09:10:43Z  chain 5>4>3

Readings
  3/1@0  23.9  2027-03-03T09:10:17Z to 2027-03-03T09:10:43Z  chain 5>4>3
  3/2@0  24.6  no date: no usable chain of notes reaches a satellite fix
  5/1@0  22.1  no date: its run is in contradiction 1
