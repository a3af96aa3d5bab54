// What the loggers and the station say to each other.
import ./outbox { Batch }
import ./records { LoggerId, Stamp }

pub type Address = station | logger(LoggerId)

// A way to the station: the latest of its rounds that came this way, and over how many hops.
pub data Route { round: Size, hops: Size }

// Newer beats shorter, so a route through a logger that has died is soon given up.
pub fn Route.is_as_good_as(self, other: Route) -> Bool {
  @round > other.round or (@round == other.round and @hops <= other.hops)
}

pub type Packet =
  | station_beacon(round: Size)
  | beacon(sent: Stamp, route: Route?)
  | batch(sender: LoggerId, batch: Batch)
  | receipt(sender: Address, end: Size)

// Beacons go to everyone in range, and each reply goes to one of them.
pub data Reply { to: Address, packet: Packet }
