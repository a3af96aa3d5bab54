import ./logbook { format_note }

fn booted(id: Int) -> Logger {
  var logger = Logger(u32(id))
  logger.boot()
  _ = logger.wake(0, () => "20")
  logger
}

fn Logger.waiting_lines(self) -> List<Text> {
  @outbox.waiting.map(record => match record {
    :reading(reading) => "reading {reading.at}"
    :note(note) => format_note(note)
  })
}

fn beacon_of(logger: LoggerId, boot: u32, route: Route? = none) -> Packet {
  :beacon(Run { logger, boot }.at(900), route)
}

test "a logger reads its sensor at each boot and every hour" {
  var logger = booted(1)
  expect logger.wake(900, () => "20") == beacon_of(1, boot: 1)
  _ = logger.wake(3600, () => "20")
  logger.boot()
  expect logger.wake(0, () => "20") is none
  expect logger.waiting_lines() == ["reading 1/1@0", "reading 1/1@3600", "reading 1/2@0"]
}

test "a neighbor is noted every six hours, and at once if either has rebooted" {
  var logger = booted(1)
  for now in [10, 21_609, 21_610] { _ = logger.receive(u32(now), beacon_of(2, boot: 1)) }
  _ = logger.receive(21_611, beacon_of(2, boot: 2))
  logger.boot()
  _ = logger.receive(5, beacon_of(2, boot: 2))
  expect logger.waiting_lines()[1..] == [
    "encounter 1/1@10 heard 2/1@900",
    "encounter 1/1@21610 heard 2/1@900",
    "encounter 1/1@21611 heard 2/2@900",
    "encounter 1/2@5 heard 2/2@900",
  ]
}

fn Logger.sends_by(edit self, round: Size, hops: Size) -> Bool {
  @receive(5, beacon_of(2, boot: 1, route: Route { round, hops })) is not none
}

test "records go by the shortest route, until a newer one is heard" {
  var logger = booted(1)
  expect logger.receive(5, beacon_of(2, boot: 1)) is none
  expect logger.sends_by(round: 7, hops: 2)
  expect not logger.sends_by(round: 7, hops: 3)
  expect logger.sends_by(round: 7, hops: 2)
  expect logger.sends_by(round: 8, hops: 9)
  expect not logger.sends_by(round: 7, hops: 1)
}

test "a batch is sent again until its receipt comes, or the retries run out" {
  var logger = booted(1)
  sent = logger.receive(5, :station_beacon(1)) else panic("a reading is waiting")
  for _ in 0..max_retries { expect logger.retry(batch_end: 1) == sent }
  expect logger.retry(batch_end: 1) is none

  expect logger.receive(905, :station_beacon(2)) == sent
  expect logger.receive(905, :receipt(:station, 1)) is none
  logger.note_fix(905, Moment.epoch())
  expect logger.retry(batch_end: 1) is none
}
