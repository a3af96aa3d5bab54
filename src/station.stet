// The rules that the station follows. It has steady power but no clock, so it only collects.
import ./radio { Packet, Reply }
import ./records { Record }

pub type Station {
  round: Size = 0,
  pub readonly collected: Set<Record> = Set(),  // A lost receipt can bring a record by two routes.
}

pub fn Station.new() -> Station { Station {} }

pub fn Station.next_beacon(edit self) -> Packet {
  @round += 1
  :station_beacon(@round)
}

pub fn Station.receive(edit self, packet: Packet) -> Reply? {
  :batch(sender, batch) = packet else return none
  @collected.extend(batch.records)
  Reply { to: :logger(sender), packet: :receipt(:station, batch.end()) }
}
