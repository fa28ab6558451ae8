// The pressure bar's account of where the pump's pressure has gone.
import ./hydraulics { Gauges, Pressure, psi }
import ./rig { Outlet, Rig }

// The places where pressure is read, in the order that the water reaches them.
pub table Station | label: Str         | loss_label: Str {
  shutoff         | "Valve shut"       | ""
  pump            | "Leaving the pump" | "Pump"
  tee             | "After the main"   | "Main"
  riser           | "After the climb"  | "Climb"
  tip             | "At the tip"       | "Bends"
}

// What a gauge is rounded to.
pub table Precision | per_psi: Int | decimals: Int {
  whole             | 1            | 0
  tenth             | 10           | 1
}

pub fn Precision.in_psi(self, amount: Int) -> F64 { F64(amount) / F64(@per_psi) }

pub fn Precision.show(self, amount: Int) -> Text { @in_psi(amount).to_fixed(@decimals) }

pub fn reading(gauges: Gauges, station: Station, precision: Precision = :whole) -> Int {
  (pressure_at(gauges, station) * precision.per_psi + psi / 2) / psi
}

fn pressure_at(gauges: Gauges, station: Station) -> Pressure {
  match station {
    :shutoff => gauges.shutoff
    :pump => gauges.pump
    :tee => gauges.tee
    :riser => gauges.riser
    :tip => gauges.tip
  }
}

// What it cost to get to a station from the one before it.
pub data Loss { key station: Station, amount: Int }

pub data Budget { precision: Precision, left: Int, losses: List<Loss> }

// An outlet's account so far, for water that has got to `reached`. The losses still to come are
// zero. A shut outlet has no account.
pub fn so_far(rig: Rig, outlet: Outlet, reached: Station) -> Budget? {
  claim (result is none) == not rig.monitor(outlet).is_open
  claim if result is some(account) and hydraulics.gauges(rig, outlet) is some(gauges) {
    account.left == reading(gauges, reached, account.precision)
      // Rounding never makes pressure appear or go missing, and no part gives any back.
      and account.left + account.losses.sum(loss => loss.amount)
        == reading(gauges, :shutoff, account.precision)
      and every loss in account.losses { loss.amount >= 0 }
  }

  // Both outlets' bars are in tenths if either would show a zero in whole psi, and only then.
  claim if result is some(account) {
    (account.precision == :tenth) == (hides_a_loss(rig, :bow) or hides_a_loss(rig, :stern))
  }

  // No part that the water has passed is shown as costing nothing. The one chapter that has a
  // throttle keeps the stern shut.
  claim if result is some(account) and (rig.throttle == 100 or not rig.stern.is_open) {
    every loss in account.losses {
      if reached.has_passed(loss.station) { loss.amount > 0 }
    }
  }

  gauges = try hydraulics.gauges(rig, outlet)
  precision: Precision = if hides_a_loss(rig, :bow) or hides_a_loss(rig, :stern) {
    :tenth
  } else {
    :whole
  }

  Budget {
    precision,
    left: reading(gauges, reached, precision),
    losses: losses(gauges, reached, precision),
  }
}

// In whole psi, one of this outlet's losses would read zero.
fn hides_a_loss(rig: Rig, outlet: Outlet) -> Bool {
  gauges = hydraulics.gauges(rig, outlet) else return false
  losses(gauges, :tip, :whole).any(loss => loss.amount == 0)
}

fn losses(gauges: Gauges, reached: Station, precision: Precision) -> List<Loss> {
  [
    loss_between(gauges, :shutoff, :pump, reached, precision),
    loss_between(gauges, :pump, :tee, reached, precision),
    loss_between(gauges, :tee, :riser, reached, precision),
    loss_between(gauges, :riser, :tip, reached, precision),
  ]
}

fn loss_between(
  gauges: Gauges,
  from: Station,
  to: Station,
  reached: Station,
  precision: Precision,
) -> Loss {
  if not reached.has_passed(to) { return Loss { station: to, amount: 0 } }
  Loss { station: to, amount: reading(gauges, from, precision) - reading(gauges, to, precision) }
}

pub fn Station.has_passed(self, other: Station) -> Bool { Int(self) >= Int(other) }
