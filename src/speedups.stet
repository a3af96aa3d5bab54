// What a search does to finish sooner, once it has gone on for long enough.
//
// Changing these numbers, or how a speed-up works, changes what's printed and not just how soon.
// They decide which of two equally tight chains is found first. They also decide which cycles close
// first, and so which contradictions are reported, which runs are set aside and which get a date.
// Any of those answers is sound, so the claims and tests may not notice. Compare the old program's
// reports with the new one's, on long seasons with faults.

pub table Speedup | after_round: Int {
  // A search for contradictions cuts out the runs of those that it has found, and goes on. A short
  // one begins again instead, which costs little and favors short cycles.
  cutting_out     | 8

  // Each round begins by adding up the best paths afresh. Most searches have ended by now, and it
  // would only slow them down.
  remeasuring     | 16

  // Each round ends by following its gains into other runs, which finds new paths. That closes long
  // cycles, so it waits until the short ones have had time to close.
  spreading       | 24
}
