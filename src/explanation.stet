// Spells out one stamp's chains, so that a reader can check its range by hand.
import ./chain { Link, Point, seconds_rounded_down, seconds_rounded_up }
import ./dating { Dating }
import ./records { Limits, Stamp }
import ./wording { describe_contradiction, describe_link, describe_verdict, format_date }

pub fn explain(dating: Dating, at: Stamp) -> Text {
  verdict = dating.verdict(at)
  limits = dating.limits()
  details = match verdict {
    :dated(range, _) => explain_earliest(range.earliest_chain, limits)
      + explain_latest(range.latest_chain, limits)
      + "\nThe range ends one tick later, since the counter showed {at.counter} for that long.\n"
    :unanchored => ""
    :set_aside(number) =>
      "\n{describe_contradiction(number, dating.contradictions[number - 1], limits)}"
  }

  "{at}  {describe_verdict(verdict)}\n{details}{caution(dating.contradictions.size)}"
}

fn caution(contradictions: Int) -> Text {
  if contradictions == 0 { return "" }
  "\nContradictions in this log: {contradictions}. A fault that only their runs could expose may remain.\n"
}

fn explain_earliest(links: [Link], limits: Limits) -> Text {
  var text = "\nThe earliest that each counter was reached\n", picos = i128(0)
  for link in links.reversed() {
    picos -= link.bound(limits)
    text.add(step(seconds_rounded_down(picos), link.start(), link, limits))
  }

  text
}

fn explain_latest(links: [Link], limits: Limits) -> Text {
  var text = "\nThe latest that each counter was reached\n", picos = i128(0)
  for link in links {
    picos += link.bound(limits)
    text.add(step(seconds_rounded_up(picos), link.end(), link, limits))
  }

  text
}

fn step(seconds: i128, point: Point, link: Link, limits: Limits) -> Text {
  :tick(stamp) = point else panic("a range's chain has the epoch only at one end")
  "  {format_date(seconds)}  {"{stamp}".pad_end(14)}  {describe_link(link, limits)}\n"
}
