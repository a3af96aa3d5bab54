// The real loggers and station, on a radio that loses, repeats and reorders packets at will, with
// power that fails at any step. The command doesn't use this. It's here for its claims and tests.
import ./logger { Logger }
import ./radio { Packet, Reply, Route }
import ./records { Counter, LoggerId, Record, Stamp }
import ./station { Station }

// What can happen at a logger, apart from a batch or a receipt arriving.
pub type Event =
  | reboot
  | wake(value: Text)
  | fix(time: Moment)
  | retry(batch_end: Size)
  | station_beacon(round: Size)
  | beacon(sent: Stamp, route: Route?)

pub type Network {
  pub readonly loggers: List<Logger>,  // A logger's id is its position.
  pub readonly station: Station = Station(),
  pub readonly in_flight: List<Reply> = [],

  // For each logger, the highest number on any receipt that has been sent to it.
  receipted: ProofOnly<List<Int>>,
}
  // Each record is at the station, or has a copy that no receipt covers yet.
  claim @receipted.size == @loggers.size <= 1 << 32
  claim every logger in @loggers {
    every record in logger.outbox.history { is_safe(record, @loggers, @station, @receipted) }
  }
  claim every id, logger in @loggers { is_in_step(logger, id, @receipted) }
  claim every reply in @in_flight { is_genuine(reply, @loggers, @receipted) }

// Whatever a logger has ever held is at the station, or is waiting at some logger.
pub proof fn nothing_is_lost(network: Network) {
  claim every logger in network.loggers {
    every record in logger.outbox.history {
      network.station.collected.has(record)
        or any holder in network.loggers { holder.outbox.waiting.has(record) }
    }
  }
}

spec fn is_safe(record: Record, loggers: [Logger], station: Station, receipted: [Int]) -> Bool {
  station.collected.has(record) or any id in 0..min(loggers.size, receipted.size) {
    any number, held in loggers[id].outbox.history { number >= receipted[id] and held == record }
  }
}

// The logger has dropped, and would skip as repeats, only records that a receipt has covered.
spec fn is_in_step(logger: Logger, id: Int, receipted: [Int]) -> Bool {
  0 <= id < receipted.size
    and logger.run.logger == id
    and logger.outbox.first <= receipted[id] <= logger.outbox.history.size
    and every sender: LoggerId {
      if sender < receipted.size { logger.outbox.accepted_end(sender) <= receipted[sender] }
    }
}

// However late it arrives, a batch has its sender's records, and a receipt is one that was counted.
spec fn is_genuine(reply: Reply, loggers: [Logger], receipted: [Int]) -> Bool {
  match reply.packet {
    :batch(sender, batch) => sender < min(loggers.size, receipted.size)
      and batch.first <= receipted[sender]
      and batch.is_part_of(loggers[sender].outbox)
    :receipt(_, end) => reply.to is :logger(id) and id < receipted.size and end <= receipted[id]
    :beacon(_, _) | :station_beacon(_) => false
  }
}

pub fn Network.new(size: u16) -> Network {
  claim result.loggers.size == size

  Network {
    loggers: List.filled_by(size, id => Logger(u32(id))),
    receipted: proof_only(List.filled(size, 0)),
  }
}

// Returns the beacon that the logger sends, if any.
pub fn Network.happen(edit self, id: Int, now: Counter, event: Event) -> ignorable Packet? {
  require 0 <= id < @loggers.size

  edit logger = @loggers[id]
  var beacon: Packet? = none, reply: Reply? = none
  match event {
    :reboot => logger.boot()
    :wake(value) => beacon = logger.wake(now, () => value)
    :fix(time) => logger.note_fix(now, time)
    :retry(batch_end) => reply = logger.retry(batch_end)
    :station_beacon(round) => reply = logger.receive(now, :station_beacon(round))
    :beacon(sent, route) => reply = logger.receive(now, :beacon(sent, route))
  }

  if reply is some(batch) { @in_flight.push(batch) }
  beacon
}

// The packet stays in flight, so it may arrive again.
pub fn Network.deliver(edit self, index: Int, now: Counter) {
  require 0 <= index < @in_flight.size

  sent = @in_flight[index]
  reply = match sent.to {
    :station => @station.receive(sent.packet)
    :logger(id) => (@loggers.get(id) else return).receive(now, sent.packet)
  }

  if sent.packet is :batch(sender, batch) {
    @receipted = proof_only(@receipted.with_item_at(sender, max(@receipted[sender], batch.end())))
  }

  if reply is some(next) { @in_flight.push(next) }
}

pub fn Network.lose(edit self, index: Int) {
  require 0 <= index < @in_flight.size

  @in_flight.remove(index)
}
