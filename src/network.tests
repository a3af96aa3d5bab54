type Member = Int where 0 <= it < 3

type Step =
  | wake(Member)
  | reboot(Member)
  | fix(Member)
  | retry(Member, batch_end: u8)
  | hear_station(Member)
  | deliver(age: u8)
  | repeat(age: u8)
  | lose(age: u8)

fn three_booted_loggers() -> Network {
  var network = Network(3)
  for id in 0..3 {
    network.happen(id, 0, :reboot)
    network.happen(id, 0, :wake("20"))
  }

  network
}

fn Network.step(edit self, hour: Size, step: Step) {
  now = u32(hour * 3600)
  match step {
    :wake(id) => {
      some(:beacon(sent, route)) = @happen(id, now, :wake("20")) else return
      for other in 0..3 {
        if other != id { @happen(other, now, :beacon(sent, route)) }
      }
    }
    :reboot(id) => @happen(id, now, :reboot)
    :fix(id) => @happen(id, now, :fix(Moment.epoch()))
    :retry(id, batch_end) => @happen(id, now, :retry(batch_end))
    :hear_station(id) => @happen(id, now, :station_beacon(hour))
    :deliver(age) | :repeat(age) | :lose(age) => {
      if @in_flight.is_empty() { return }
      index = @in_flight.size - 1 - Int(age) % @in_flight.size
      if step is not :lose(_) { @deliver(index, now) }
      if step is not :repeat(_) { @lose(index) }
    }
  }
}

fn Network.held(self) -> Set<Record> {
  var held = @station.collected
  for logger in @loggers {
    for record in logger.outbox.waiting { held.add(record) }
  }

  held
}

fn Network.deliver_all(edit self, hour: Size) {
  while not @in_flight.is_empty() { @step(hour, :deliver(0)) }
}

test "no record is lost, whatever the radio and the power do" (steps: List<Step>) {
  var network = three_booted_loggers(), hour = 0

  // The steps are taken three times over, so that old packets meet later states.
  for step in steps + steps + steps {
    hour += 1
    before = network.held()
    network.step(hour, step)
    expect network.held().has_all(before)
  }

  // Loggers that never passed anything on would lose nothing, so it all has to arrive as well.
  held = network.held()
  network.deliver_all(hour)
  for id in 0..3 {
    network.step(hour + 1, :hear_station(id))
    network.deliver_all(hour + 1)
  }

  expect network.station.collected == held
  expect network.loggers.all(logger => logger.outbox.waiting.is_empty())
}
