// Finds how much water flows, and how much pressure it has left at each point on its way.
//
// It's all in whole numbers, so that the rules can be proved exactly. Flow is in gallons a minute,
// and pressure is in hundred-millionths of a psi. A part with a resistance of r costs r × flow².
import ./rig { Outlet, Rig, Throttle }

pub const psi = 100_000_000

const pump_resistance = 1_300
const main_resistance = 700
const pressure_per_foot = 43_300_000

pub type Pressure = Int where 0 <= it <= 200 * psi
pub type Gpm = Int where 0 <= it <= 10_000

// What the pump makes against shut valves. That's 200 psi flat out, and goes by its speed squared.
pub fn shutoff_pressure(throttle: Throttle) -> Pressure { throttle * throttle * 2_000_000 }

// The pump's curve.
pub fn pump_pressure(throttle: Throttle, flow: Gpm) -> Int {
  shutoff_pressure(throttle) - pump_resistance * flow * flow
}

fn main_loss(flow: Gpm) -> Int { main_resistance * flow * flow }

// This is in whole psi, so that the rounded gauges on either side of it always differ by the same
// amount.
fn climb_loss(outlet: Outlet) -> Int { whole_psi(outlet.feet_up * pressure_per_foot) * psi }

// The whole gallons that an outlet passes when there's this pressure at the tee, where the main
// divides.
fn outlet_flow(rig: Rig, outlet: Outlet, at_tee: Pressure) -> Gpm {
  claim result <= 5_000

  monitor = rig.monitor(outlet)
  if not monitor.is_open or at_tee <= climb_loss(outlet) { return 0 }
  ((at_tee - climb_loss(outlet)) / (outlet.resistance + monitor.tip.resistance)).isqrt()
}

// A point on the plumbing's curve: a flow, and the pressure that the pump needs to drive it.
pub data Demand { flow: Gpm, pressure: Int }

pub fn demand(rig: Rig, at_tee: Pressure) -> Demand {
  flow = outlet_flow(rig, :bow, at_tee) + outlet_flow(rig, :stern, at_tee)
  Demand { flow, pressure: at_tee + main_loss(flow) }
}

fn can_sustain(rig: Rig, at_tee: Pressure) -> Bool {
  needed = demand(rig, at_tee)
  pump_pressure(rig.throttle, needed.flow) >= needed.pressure
}

// The pressure at the tee where the pump's curve meets the plumbing's.
fn balance(rig: Rig) -> Pressure {
  // The pump can keep up this pressure, and can't keep up the next one above it.
  claim can_sustain(rig, result)
  claim if result < 200 * psi { not can_sustain(rig, result + 1) }

  var enough = 0, too_much = 200 * psi + 1
  while too_much - enough > 1 {
    // The answer stays between the two.
    invariant can_sustain(rig, enough)
    invariant if too_much <= 200 * psi { not can_sustain(rig, too_much) }

    middle = (enough + too_much) / 2
    if can_sustain(rig, middle) { enough = middle } else { too_much = middle }
  }

  enough
}

pub type Flows { pub readonly pump: Gpm, pub readonly bow: Gpm, pub readonly stern: Gpm }
  // The outlets' flows add up to the pump's.
  claim @bow + @stern == @pump

pub fn Flows.through(self, outlet: Outlet) -> Gpm {
  match outlet {
    :bow => @bow
    :stern => @stern
  }
}

// What the pump has left at the tee while it moves so many gallons.
spec fn supplied(throttle: Throttle, gpm: Int) -> Int {
  shutoff_pressure(throttle) - (pump_resistance + main_resistance) * gpm * gpm
}

// What it takes at the tee to send so many gallons through an outlet.
spec fn required(rig: Rig, outlet: Outlet, gpm: Int) -> Int {
  climb_loss(outlet) + (outlet.resistance + rig.monitor(outlet).tip.resistance) * gpm * gpm
}

// The pump can drive an open outlet's flow, and couldn't if each open one took another gallon.
spec fn is_balanced(rig: Rig, outlet: Outlet, own: Int, total: Int) -> Bool {
  open_count = Int(rig.bow.is_open) + Int(rig.stern.is_open)
  supplied(rig.throttle, total) >= required(rig, outlet, own)
    and supplied(rig.throttle, total + open_count) < required(rig, outlet, own + 1)
}

pub fn flows(rig: Rig) -> Flows {
  // A closed outlet carries no water, and an open one always carries some.
  claim (result.bow == 0) == not rig.bow.is_open
  claim (result.stern == 0) == not rig.stern.is_open

  // The pump is never asked for more than it can deliver.
  claim pump_pressure(rig.throttle, result.pump) >= main_loss(result.pump)
  claim if rig.bow.is_open { is_balanced(rig, :bow, result.bow, result.pump) }
  claim if rig.stern.is_open { is_balanced(rig, :stern, result.stern, result.pump) }

  at_tee = balance(rig)
  (bow, stern) = (outlet_flow(rig, :bow, at_tee), outlet_flow(rig, :stern, at_tee))

  // The next pressure up draws at most a gallon more from each outlet, and the pump can't keep it
  // up.
  proof flow_is_rounded_down(rig, :bow, at_tee)
  proof flow_is_rounded_down(rig, :stern, at_tee)
  spec next = demand(rig, min(at_tee + 1, 200 * psi)).flow
  spec more = bow + stern + Int(rig.bow.is_open) + Int(rig.stern.is_open)
  proof supply_falls(rig.throttle, next, more)
  prove supplied(rig.throttle, next) <= at_tee
  Flows { pump: bow + stern, bow, stern }
}

proof fn flow_is_rounded_down(rig: Rig, outlet: Outlet, at_tee: Pressure) {
  spec is_open = rig.monitor(outlet).is_open
  spec gpm = outlet_flow(rig, outlet, at_tee)
  claim if gpm > 0 { required(rig, outlet, gpm) <= at_tee }
  claim if is_open { at_tee < required(rig, outlet, gpm + 1) }
  claim if at_tee < 200 * psi { outlet_flow(rig, outlet, at_tee + 1) <= gpm + Int(is_open) }
}

proof fn supply_falls(throttle: Throttle, less: Int, more: Int) {
  require 0 <= less <= more
  claim supplied(throttle, more) <= supplied(throttle, less)
}

// What a gauge would read at each point between the pump and one tip.
pub type Gauges {
  pub readonly shutoff: Pressure,
  pub readonly pump: Pressure,
  pub readonly tee: Pressure,
  pub readonly riser: Pressure,
  pub readonly tip: Pressure,
}
  // Every part that the water passes costs it some pressure.
  claim @shutoff > @pump > @tee > @riser > @tip > 0

// There's no water to follow to a closed outlet.
pub fn gauges(rig: Rig, outlet: Outlet) -> Gauges? {
  claim (result is none) == not rig.monitor(outlet).is_open

  // Each part costs at least a tenth of a psi, unless the throttle is eased with the stern open.
  claim if result is some(found) and (rig.throttle == 100 or not rig.stern.is_open) {
    min(found.shutoff - found.pump, found.pump - found.tee) >= psi / 10
      and min(found.tee - found.riser, found.riser - found.tip) >= psi / 10
  }

  if not rig.monitor(outlet).is_open { return none }
  all = flows(rig)
  own = all.through(outlet)

  // Even the bow's bends, which resist the least, take a tenth of a psi from 130 gallons a minute.
  proof flow_is_ample(rig, outlet)
  pump = pump_pressure(rig.throttle, all.pump)
  tee = balance(rig)
  riser = tee - climb_loss(outlet)
  tip = riser - outlet.resistance * own * own
  Gauges { shutoff: shutoff_pressure(rig.throttle), pump, tee, riser, tip }
}

proof fn flow_is_ample(rig: Rig, outlet: Outlet) {
  require rig.monitor(outlet).is_open
  claim if rig.throttle == 100 or not rig.stern.is_open { flows(rig).through(outlet) >= 130 }
}

pub fn whole_psi(pressure: Pressure) -> Int { (pressure + psi / 2) / psi }

pub fn exact_psi(pressure: Int) -> F64 { F64(pressure) / F64(psi) }
