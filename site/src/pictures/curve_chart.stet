// The pump's curve, the plumbing's curve, and the point where they cross.
import ../model/hydraulics { exact_psi }
import ../model/metering { FlowUnit }
import ../model/rig { Monitor, Rig, Throttle, Tip }
import ./sketch { Spot, points }

fn across(gpm: F64) -> F64 { 120.0 + gpm * 0.2 }

fn plot(gpm: Int, psi: F64) -> Spot { Spot { x: across(F64(gpm)), y: 620.0 - psi * 2.2 } }

table flow_marks(unit: FlowUnit) -> List<Int> {
  :gallons => [0, 1_000, 2_000, 3_000, 4_000]
  :liters  => [0, 3_000, 6_000, 9_000, 12_000, 15_000]
}

pub view CurveChart(throttle: Throttle, tip: Tip, unit: FlowUnit) {
  live flow = hydraulics.flows(Rig { throttle, bow: Monitor { tip } }).pump
  live pressure = exact_psi(hydraulics.pump_pressure(throttle, @flow))
  live crossing = plot(@flow, @pressure)
  live summary = "{unit.show(unit.convert(@flow))} at {@pressure.to_fixed(0)} psi"

  <svg
    class="picture labeled"
    viewBox="0 0 {sketch.width} {sketch.height}"
    role="img"
    aria-label="The pump’s curve and the plumbing’s cross at {@summary}"
  >
    <Axes unit={unit}/>
    for other in Tip.all {
      line = plumbing_curve(other)
      end = line[line.size - 1]
      <g class="needs" class.fitted={other == tip}>
        <polyline points={points(line)}/>

        // At any size of type, this leaves a line for the words of a crossing at the very top.
        <text x={end.x} y={end.y} dy="-1.35em">"Plumbing with a {other.label()} tip"</text>
      </g>
    }
    gives = pump_curve(throttle)
    <polyline class="gives" points={points(gives)}/>
    <text class="gives-name" x={gives[gives.size - 1].x - 46.0} y="610">"Pump"</text>
    <path class="guides" d="M{plot(0, 0.0).x} {@crossing.y}H{@crossing.x}V{plot(0, 0.0).y}"/>
    <circle class="crossing" cx={@crossing.x} cy={@crossing.y} r="11"/>
    <text class="summary" x={@crossing.x + 24.0} y={@crossing.y - 4.0}>{@summary}</text>
  </svg>
}

view Axes(unit: FlowUnit) {
  for psi in 0..=200 by 50 {
    (from, to) = (plot(0, F64(psi)), plot(4_000, F64(psi)))
    <line x1={from.x} y1={from.y} x2={to.x} y2={to.y}/>
    <text class="beside" x={from.x - 12.0} y={from.y}>"{psi}"</text>
  }
  for mark in flow_marks(unit) {
    <text x={across(unit.exact_gpm(mark))} y="654">{mark.with_commas()}</text>
  }
  <text x="520" y="696">"Flow, in {unit.plural} a minute"</text>
  <text transform="translate(42 400) rotate(-90)">"Pressure at the pump, in psi"</text>
}

fn pump_curve(throttle: Throttle) -> List<Spot> {
  var line = List<Spot>()
  for gpm in 0..=4_000 by 20 {
    psi = exact_psi(hydraulics.pump_pressure(throttle, gpm))
    if psi >= 0.0 { line.push(plot(gpm, psi)) }
  }

  line
}

fn plumbing_curve(tip: Tip) -> List<Spot> {
  var line = List<Spot>()
  for at_tee in 0..=200 {
    needed = hydraulics.demand(Rig { bow: Monitor { tip } }, at_tee * hydraulics.psi)
    psi = exact_psi(needed.pressure)
    if psi <= 202.0 { line.push(plot(needed.flow, psi)) }
  }

  line
}
