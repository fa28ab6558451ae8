// The pressure bar's account, in whole psi, of where the pump's pressure has gone.
import ./hydraulics { Gauges, Pressure, whole_psi }

// The places where pressure is read, in the order that the water reaches them.
pub table Station | label: Str         | loss_label: Str {
  shutoff         | "Valve shut"       | ""
  pump            | "Leaving the pump" | "Pump"
  tee             | "After the main"   | "Main"
  riser           | "After the climb"  | "Climb"
  tip             | "At the tip"       | "Bends"
}

pub fn reading(gauges: Gauges, station: Station) -> Int { whole_psi(pressure_at(gauges, station)) }

fn pressure_at(gauges: Gauges, station: Station) -> Pressure {
  match station {
    :shutoff => gauges.shutoff
    :pump => gauges.pump
    :tee => gauges.tee
    :riser => gauges.riser
    :tip => gauges.tip
  }
}

// What it cost to get to a station from the one before it.
pub data Loss { key station: Station, psi: Int }

pub data Budget { left: Int, losses: List<Loss> }

// The account so far, for water that has got to `reached`. The losses still to come are zero.
pub fn so_far(gauges: Gauges, reached: Station) -> Budget {
  claim result.left == reading(gauges, reached)

  // Rounding never makes a psi appear or go missing, and no part gives any back.
  claim result.left + result.losses.sum(loss => loss.psi) == reading(gauges, :shutoff)
  claim every loss in result.losses { loss.psi >= 0 }

  // No part that the water has passed is shown as costing nothing.
  claim every loss in result.losses { if reached.has_passed(loss.station) { loss.psi > 0 } }

  losses: List<Loss> = [
    loss_between(gauges, :shutoff, :pump, reached),
    loss_between(gauges, :pump, :tee, reached),
    loss_between(gauges, :tee, :riser, reached),
    loss_between(gauges, :riser, :tip, reached),
  ]
  Budget { left: reading(gauges, reached), losses }
}

fn loss_between(gauges: Gauges, from: Station, to: Station, reached: Station) -> Loss {
  if not reached.has_passed(to) { return Loss { station: to, psi: 0 } }
  Loss { station: to, psi: reading(gauges, from) - reading(gauges, to) }
}

pub fn Station.has_passed(self, other: Station) -> Bool { Int(self) >= Int(other) }
