import ./logbook { format_note }
import ./records { Record }
import ./station { Station }

fn booted(id: Int) -> Logger {
  var logger = Logger(u32(id))
  logger.boot()
  _ = logger.wake(0, () => "20")
  logger
}

fn Logger.waiting_lines(self) -> List<Text> {
  @outbox.waiting.map(record => match record {
    :reading(reading) => "reading {reading.at}"
    :note(note) => format_note(note)
  })
}

fn beacon_of(logger: LoggerId, boot: u32, route: Route? = none) -> Packet {
  :beacon(Run { logger, boot }.at(900), route)
}

test "a logger reads its sensor at each boot and every hour" {
  var logger = booted(1)
  expect logger.wake(900, () => "20") == beacon_of(1, boot: 1)
  _ = logger.wake(3600, () => "20")
  logger.boot()
  expect logger.wake(0, () => "20") is none
  expect logger.waiting_lines() == ["reading 1/1@0", "reading 1/1@3600", "reading 1/2@0"]
}

test "a neighbor is noted every six hours, and at once if either has rebooted" {
  var logger = booted(1)
  for now in [10, 21_609, 21_610] { _ = logger.receive(u32(now), beacon_of(2, boot: 1)) }
  _ = logger.receive(21_611, beacon_of(2, boot: 2))
  logger.boot()
  _ = logger.receive(5, beacon_of(2, boot: 2))
  expect logger.waiting_lines()[1..] == [
    "encounter 1/1@10 heard 2/1@900",
    "encounter 1/1@21610 heard 2/1@900",
    "encounter 1/1@21611 heard 2/2@900",
    "encounter 1/2@5 heard 2/2@900",
  ]
}

fn Logger.sends_by(edit self, round: Size, hops: Size) -> Bool {
  @receive(5, beacon_of(2, boot: 1, route: Route { round, hops })) is not none
}

test "records go by the shortest route, until a newer one is heard" {
  var logger = booted(1)
  expect logger.receive(5, beacon_of(2, boot: 1)) is none
  expect logger.sends_by(round: 7, hops: 2)
  expect not logger.sends_by(round: 7, hops: 3)
  expect logger.sends_by(round: 7, hops: 2)
  expect logger.sends_by(round: 8, hops: 9)
  expect not logger.sends_by(round: 7, hops: 1)
}

test "a batch is sent again until its receipt comes, or the retries run out" {
  var logger = booted(1)
  sent = logger.receive(5, :station_beacon(1)) else panic("a reading is waiting")
  for _ in 0..max_retries { expect logger.retry(batch_end: 1) == sent }
  expect logger.retry(batch_end: 1) is none

  expect logger.receive(905, :station_beacon(2)) == sent
  expect logger.receive(905, :receipt(:station, 1)) is none
  logger.note_fix(905, Moment.epoch())
  expect logger.retry(batch_end: 1) is none
}

// Three loggers and a station, on a radio that loses, repeats and reorders packets at will.
type Network { loggers: List<Logger>, station: Station, in_flight: List<Reply> = [] }

type Member = Int where 0 <= it < 3

type Step =
  | wake(Member)
  | reboot(Member)
  | fix(Member)
  | retry(Member, batch_end: u8)
  | hear_station(Member)
  | deliver(age: u8)
  | repeat(age: u8)
  | lose(age: u8)

fn Network.deliver(edit self, now: Counter, sent: Reply) {
  reply = match sent.to {
    :station => @station.receive(sent.packet)
    :logger(id) => @loggers[id].receive(now, sent.packet)
  }

  if reply is some(next) { @in_flight.push(next) }
}

fn Network.step(edit self, now: Counter, step: Step) {
  match step {
    :wake(id) => {
      packet = @loggers[id].wake(now, () => "20") else return
      for other in 0..3 {
        if other != id { @deliver(now, Reply { to: :logger(u32(other)), packet }) }
      }
    }
    :reboot(id) => @loggers[id].boot()
    :fix(id) => @loggers[id].note_fix(now, Moment.epoch())
    :retry(id, batch_end) => @in_flight.push(@loggers[id].retry(batch_end) else return)
    :hear_station(id) => {
      packet = @station.next_beacon()
      @deliver(now, Reply { to: :logger(u32(id)), packet })
    }
    :deliver(age) | :repeat(age) | :lose(age) => {
      if @in_flight.is_empty() { return }
      index = @in_flight.size - 1 - Int(age) % @in_flight.size
      sent = if step is :repeat(_) { @in_flight[index] } else { @in_flight.remove(index) }
      if step is not :lose(_) { @deliver(now, sent) }
    }
  }
}

fn Network.held(self) -> Set<Record> {
  var held = @station.collected
  for logger in @loggers {
    for record in logger.outbox.waiting { held.add(record) }
  }

  held
}

test "no record is lost, whatever the radio and the power do" (steps: List<Step>) {
  var network = Network { loggers: List.filled_by(3, booted), station: Station() }

  // The steps are taken three times over, so that old packets meet later states.
  for hour, step in steps + steps + steps {
    before = network.held()
    network.step(u32((hour + 1) * 3600), step)
    expect network.held().has_all(before)
  }
}
