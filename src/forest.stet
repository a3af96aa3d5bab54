// A simulated forest: loggers on a grid with the station at one corner, a radio that reaches the
// nearest sites, and solar power that keeps failing. Only this module knows the true time.
import cli
import math { tau }
import random { Rng }
import ./crystal { Crystal, TickRange, bad_clock_drift }
import ./logbook
import ./logger { Logger, wake_interval }
import ./radio { Address, Packet, Reply }
import ./records { Defaults, DriftPpm, LoggerId, Record, Stamp }
import ./station { Station }

type Percent = Int where 0 <= it <= 100
type Positive = u16 where it >= 1
type Days = Int where 1 <= it <= 20_000  // The fastest clock's counter still fits after this.

pub data Plan {
  seed: u64 = 1,               // the same seed and options give the same season
  loggers: Positive = 12,      // how many loggers there are
  days: Days = 120,            // how long the season lasts
  receivers: u16 = 2,          // how many of the loggers can get satellite time
  fix_hours: Positive = 120,   // the mean hours of power between a receiver's fixes
  run_hours: Positive = 96,    // the mean length of a run that survives its first minutes
  loss: Percent = 20,          // the percentage of packets that are lost
  drift_ppm: DriftPpm = 50,    // the stated drift limit, in parts per million
  bad_clocks: u16 = 0,         // how many loggers' clocks run 1% faster than the limit allows
  false_fixes: Percent = 0,    // the percentage of fixes that are wrong by 1 to 48 hours
  state_clocks: Bool = false,  // end the log with a clock line for each bad clock
}
  where receivers <= loggers, "--receivers is above --loggers",
    bad_clocks <= loggers, "--bad-clocks is above --loggers",
    not state_clocks or bad_clocks == 0 or bad_clock_drift(drift_ppm) is not none,
    "--state-clocks can't state a limit above 999999, so lower --drift-ppm"

pub Plan is cli.Cli

const season_start = Moment.from_seconds(1_798_761_600)  // the start of 2027
const max_delay = 200ms
const receipt_timeout = 500ms
const max_fix_error = 100ms
const max_outage = 36h
const max_flicker = 30m
const flicker_percent = 25     // of boots, whose power fails again almost at once
const echo_percent = 2         // of packets, which arrive twice
const rate_change_percent = 1  // of wakes

pub data Season {
  defaults: Defaults,
  collected: List<Record>,         // what reached the station
  waiting: List<Record>,           // what the loggers' outboxes held at the end
  true_times: Map<Stamp, Moment>,  // of every reading that was taken
  stated_clocks: List<(LoggerId, DriftPpm)> = [],
}

pub fn Season.log(self) -> Text {
  var text = logbook.format(@defaults, @collected)
  for (id, drift_ppm) in @stated_clocks { text.add("{logbook.format_clock(id, drift_ppm)}\n") }
  text
}

pub fn simulate(plan: Plan) -> Season {
  var forest = Forest(plan)
  end = season_start + 24h * plan.days
  while forest.agenda.pop(is_sooner) is some(next) and next.at < end {
    forest.now = next.at
    forest.handle(next.event)
  }

  defaults = Defaults {
    drift_ppm: plan.drift_ppm,
    delay_ms: u32(max_delay.ms()),
    fix_error_ms: u32(max_fix_error.ms()),
  }

  Season {
    defaults,
    collected: forest.station.collected.keys(),
    waiting: forest.sites.flat_map(site => site.logger.outbox.waiting.into_list()),
    true_times: forest.true_times,
    stated_clocks: forest.stated_clocks(),
  }
}

type Event =
  | power_on(LoggerId)
  | power_off(LoggerId)
  | wake(LoggerId, boot: u32)
  | station_wake
  | arrival(Address, Packet)
  | receipt_due(LoggerId, batch_end: Size)

data Scheduled { at: Moment, event: Event }

fn is_sooner(a: Scheduled, b: Scheduled) -> Bool { a.at < b.at }

type Site {
  logger: Logger,
  has_receiver: Bool,
  has_bad_clock: Bool,
  tick_range: TickRange,
  crystal: Crystal? = none,  // none while the power is off
}

type Forest {
  plan: Plan,
  rng: Rng,
  now: Moment = season_start,
  agenda: Heap<Scheduled> = Heap(),
  sites: List<Site> = [],  // Loggers are numbered from 1.
  station: Station = Station(),
  true_times: Map<Stamp, Moment> = Map(),
}

fn Forest.new(plan: Plan) -> Forest {
  var forest = Forest { plan, rng: random.new(plan.seed) }
  ids = List.filled_by(plan.loggers, index => u32(index + 1))
  receivers = Set.of(forest.rng.sample(ids, plan.receivers))
  bad_clocks = Set.of(forest.rng.sample(ids, plan.bad_clocks))
  for id in ids {
    has_bad_clock = bad_clocks.has(id)
    tick_range = if has_bad_clock {
      TickRange.beyond(plan.drift_ppm)
    } else {
      TickRange.within(plan.drift_ppm)
    }

    forest.sites.push(Site {
      logger: Logger(id),
      has_receiver: receivers.has(id),
      has_bad_clock,
      tick_range,
    })

    forest.schedule_within(max_outage, :power_on(id))
  }

  forest.schedule(season_start, :station_wake)
  forest
}

fn Forest.stated_clocks(self) -> List<(LoggerId, DriftPpm)> {
  if not @plan.state_clocks { return [] }
  @sites.filter_map(site => if site.has_bad_clock {
    (site.logger.run.logger, bad_clock_drift(@plan.drift_ppm) else panic("the plan allows it"))
  } else {
    none
  })
}

fn Forest.schedule(edit self, at: Moment, take event: Event) {
  require at >= @now

  @agenda.push(Scheduled { at, event }, is_sooner)
}

fn Forest.schedule_within(edit self, longest: Duration, take event: Event) {
  at = @now + 1us * @rng.between(0, longest.micros())
  @schedule(at, event)
}

fn Forest.happens(edit self, percent: Percent) -> Bool { @rng.below(100) < percent }

fn Forest.handle(edit self, event: Event) {
  match event {
    :power_on(id) => @power_on(id)
    :power_off(id) => {
      @sites[id - 1].crystal = none
      @schedule_within(max_outage, :power_on(id))
    }
    :wake(id, boot) => if @sites[id - 1].logger.run.boot == boot { @wake(id) }
    :station_wake => {
      beacon = @station.next_beacon()
      @broadcast(:station, beacon)
      @schedule(@now + 1s * wake_interval, :station_wake)
    }
    :arrival(address, packet) => @deliver(address, packet)
    :receipt_due(id, batch_end) => {
      if @sites[id - 1].crystal is none { return }
      if @sites[id - 1].logger.retry(batch_end) is some(reply) { @send(reply) }
    }
  }
}

fn Forest.power_on(edit self, id: LoggerId) {
  edit site = @sites[id - 1]
  site.crystal = Crystal.start(@now, site.tick_range, edit @rng)
  site.logger.boot()
  @wake(id)
  longest = if @happens(flicker_percent) { max_flicker } else { 2h * Int(@plan.run_hours) }
  @schedule_within(longest, :power_off(id))
}

fn Forest.wake(edit self, id: LoggerId) {
  edit site = @sites[id - 1]
  edit crystal = site.crystal else return
  at = site.logger.run.at(crystal.counter_at(@now))
  beacon = site.logger.wake(at.counter, () => {
    @true_times[at] = @now
    temperature(@now, edit @rng).to_fixed(1)
  })

  if @rng.below(100) < rate_change_percent { crystal.change_rate(@now, edit @rng) }
  next_wake = crystal.moment_showing(at.counter + wake_interval, edit @rng)
  gets_fix = site.has_receiver and @rng.below(Int(@plan.fix_hours) * 3600) < wake_interval

  @schedule(next_wake, :wake(id, at.run.boot))
  if beacon is some(packet) { @broadcast(:logger(id), packet) }
  if gets_fix {
    time = @satellite_time()
    @sites[id - 1].logger.note_fix(at.counter, time)
  }
}

// It's warmest at noon UTC, so a reading's value shows roughly whether its date is right.
fn temperature(now: Moment, edit rng: Rng) -> F64 {
  26.0 - 4.0 * (tau * F64(now.seconds() % 86_400) / 86_400.0).cos() + 0.3 * rng.normal()
}

fn Forest.satellite_time(edit self) -> Moment {
  // Rounding down uses up to a millisecond of the allowed error.
  time = @now.round_down(1ms) + 1ms * @rng.between(1 - max_fix_error.ms(), max_fix_error.ms())
  if not @happens(@plan.false_fixes) { return time }
  blunder = 1s * @rng.between(3600, 48 * 3600)
  if @happens(50) { time + blunder } else { time - blunder }
}

fn Forest.deliver(edit self, address: Address, packet: Packet) {
  answer = match address {
    :station => @station.receive(packet)
    :logger(id) => {
      edit site = @sites[id - 1]
      counter = (site.crystal else return).counter_at(@now)
      site.logger.receive(counter, packet)
    }
  }

  if answer is some(reply) { @send(reply) }
}

fn Forest.send(edit self, reply: Reply) {
  @transmit(reply.to, reply.packet)
  if reply.packet is :batch(sender, batch) {
    @schedule(@now + receipt_timeout, :receipt_due(sender, batch.end()))
  }
}

fn Forest.broadcast(edit self, sender: Address, packet: Packet) {
  for neighbor in neighbors(sender, @plan.loggers) { @transmit(neighbor, packet) }
}

fn Forest.transmit(edit self, to: Address, packet: Packet) {
  if @happens(@plan.loss) { return }
  @schedule_within(max_delay, :arrival(to, packet))
  if @happens(echo_percent) { @schedule_within(max_delay, :arrival(to, packet)) }
}

// The grid is filled row by row, with the station in cell 0 and each logger in the cell of its id.
fn neighbors(address: Address, loggers: Int) -> List<Address> {
  width = loggers.isqrt() + 1
  cell = if address is :logger(id) { Int(id) } else { 0 }
  var cells: List<Int> = [cell - width, cell + width]
  if cell % width > 0 { cells.push(cell - 1) }
  if cell % width < width - 1 { cells.push(cell + 1) }
  cells.retain(other => 0 <= other <= loggers)
  cells.map(other => if other == 0 { Address.station } else { Address.logger(u32(other)) })
}
