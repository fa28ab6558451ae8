// The furniture that goes around each picture on the stage.
import ../model/hydraulics
import ../model/rig { Outlet, Rig }
import ../pictures/pressure_bar { PressureBar }
import ./liters_switch

pub view Figures(children: view()) {
  <dl class="figures">children()</dl>
}

pub view Figure(label: Str, amount: Int, unit: Str) {
  <div>
    <dt>{label}</dt>
    <dd>"{amount.with_commas().replace("-", "−")} " <small>{unit}</small></dd>
  </div>
}

pub view PumpFlow(rig: Rig) {
  live flows = liters_switch.unit.read(hydraulics.flows(rig))

  <Figure label="Pump flow" amount={@flows.pump} unit={liters_switch.unit.symbol}/>
}

pub view Instruments(children: view()) {
  <div class="instruments">children()</div>
}

// The outlets' flows, laid out as a sum that comes to the pump's.
pub view FlowSum(rig: Rig) {
  live flows = liters_switch.unit.read(hydraulics.flows(rig))

  <dl class="figures sum">
    <Figure label="Bow" amount={@flows.bow} unit={liters_switch.unit.symbol}/>
    <Figure label="Stern" amount={@flows.stern} unit={liters_switch.unit.symbol}/>
    <Figure label="Pump flow" amount={@flows.pump} unit={liters_switch.unit.symbol}/>
  </dl>
}

pub view OutletBars(rig: Rig) {
  for outlet in Outlet.all {
    <PressureBar label="{outlet.label} tip" rig={rig} outlet={outlet}/>
  }
}
