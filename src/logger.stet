// The rules that each logger follows. It sees only its own counter, and never the true time.
import ./outbox { Outbox }
import ./radio { Address, Packet, Reply, Route }
import ./records { Counter, Encounter, Fix, LoggerId, Reading, Run, Stamp }

// These are in seconds, by the logger's own clock.
pub const wake_interval = 15 * 60
const reading_interval = 60 * 60
const encounter_interval = 6 * 60 * 60

// A batch whose receipt was lost may go next by another route, and so be doubled. Without retries,
// that happens at hop after hop until the copies swamp a large forest.
const max_retries = 7

data Handover { neighbor: Address, retries_left: Size }

// What a power failure wipes.
type Memory {
  route: Route? = none,
  handover: Handover? = none,
  last_reading: Counter? = none,
  last_encounters: Map<Run, Counter> = Map(),
}

// The run and the outbox are in flash.
pub type Logger { pub readonly run: Run, pub readonly outbox: Outbox, memory: Memory = Memory {} }
  // No rule takes a boot number back, or starts the outbox afresh.
  claim every method {
    @run.logger == old @run.logger
      and @run.boot >= old @run.boot
      and (old @outbox.history).is_prefix_of(@outbox.history)
  }

// A logger that has yet to boot for the first time.
pub fn Logger.new(id: LoggerId) -> Logger {
  Logger { run: Run { logger: id, boot: 0 }, outbox: Outbox() }
}

pub fn Logger.boot(edit self) {
  // Each boot is a new run, and nothing that was waiting is lost.
  claim @run.logger == old @run.logger and @run.boot > old @run.boot
  claim identical(@outbox, old @outbox)

  @run.boot += 1
  @memory = Memory {}
}

fn is_due(last: Counter?, now: Counter, interval: Int) -> Bool {
  Int(now) - Int(last else return true) >= interval
}

// Runs at boot and after every wake_interval, and returns the beacon to send. There's none at boot,
// when the battery may be too low to transmit.
pub fn Logger.wake(edit self, now: Counter, read_sensor: fn() -> Text) -> Packet? {
  // The beacon and the reading carry this boot's number.
  claim if result is some(packet) { packet is :beacon(sent, _) and sent == @run.at(now) }
  claim every record in @outbox.history[old @outbox.history.size..] {
    record is :reading(reading) and reading.at == @run.at(now)
  }

  if is_due(@memory.last_reading, now, reading_interval) {
    @outbox.add(:reading(Reading { at: @run.at(now), value: read_sensor() }))
    @memory.last_reading = now
  }

  if now < wake_interval { none } else { :beacon(@run.at(now), @memory.route) }
}

pub fn Logger.note_fix(edit self, now: Counter, time: Moment) {
  claim @outbox.history == old @outbox.history + [:note(:fix(Fix { at: @run.at(now), time }))]

  @outbox.add(:note(:fix(Fix { at: @run.at(now), time })))
}

pub fn Logger.receive(edit self, now: Counter, packet: Packet) -> Reply? {
  // All that it adds is a neighbor's records, or a note of this beacon under this boot's number.
  claim every record in @outbox.history[old @outbox.history.size..] {
    match packet {
      :beacon(sent, _) => record == :note(:encounter(Encounter { heard: @run.at(now), sent }))
      :batch(_, batch) => batch.records.has(record)
      :station_beacon(_) | :receipt(_, _) => false
    }
  }

  match packet {
    :station_beacon(round) => @consider_route(:station, Route { round, hops: 0 })
    :beacon(sent, route) => {
      @note_encounter(now, sent)
      @consider_route(:logger(sent.run.logger), try route)
    }
    :batch(sender, batch) => {
      @outbox.accept(sender, batch)
      Reply { to: :logger(sender), packet: :receipt(:logger(@run.logger), batch.end()) }
    }
    :receipt(sender, end) => if @outbox.release(end) { @start_handover(sender) } else { none }
  }
}

fn Logger.note_encounter(edit self, now: Counter, sent: Stamp) {
  claim every record in @outbox.history[old @outbox.history.size..] {
    record == :note(:encounter(Encounter { heard: @run.at(now), sent }))
  }

  if not is_due(@memory.last_encounters.get(sent.run), now, encounter_interval) { return }
  @outbox.add(:note(:encounter(Encounter { heard: @run.at(now), sent })))
  @memory.last_encounters[sent.run] = now
}

// Hands records to a neighbor whose way to the station is the best that this logger knows of.
fn Logger.consider_route(edit self, neighbor: Address, advertised: Route) -> Reply? {
  route = Route { ..advertised, hops: advertised.hops + 1 }
  if @memory.route is some(known) and not route.is_as_good_as(known) { return none }
  @memory.route = route
  @start_handover(neighbor)
}

fn Logger.start_handover(edit self, neighbor: Address) -> Reply? {
  @memory.handover = Handover { neighbor, retries_left: max_retries }
  @batch_for(neighbor)
}

// Runs a moment after each batch is sent, and sends it again if its receipt hasn't come.
pub fn Logger.retry(edit self, batch_end: Size) -> Reply? {
  edit handover = @memory.handover else return none
  if @outbox.first >= batch_end or handover.retries_left == 0 { return none }
  handover.retries_left -= 1
  neighbor = handover.neighbor
  @batch_for(neighbor)
}

fn Logger.batch_for(self, neighbor: Address) -> Reply? {
  Reply { to: neighbor, packet: :batch(@run.logger, try @outbox.next_batch()) }
}
