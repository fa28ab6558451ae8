// The chapter on why the flow settles where it does.
import ../model/rig { Monitor, Rig, Throttle, Tip }
import ../model/stream
import ../pictures/curve_chart { CurveChart }
import ../pictures/pressure_bar { PressureBar }
import ./controls { Slider, TipPicker }
import ./liters_switch
import ./reading { Section }
import ./stage { Figure, Figures, Instruments, PumpFlow }

var tip = Tip.two
var throttle: Throttle = 100

live setup = Rig { throttle: @throttle, bow: Monitor { tip: @tip } }

pub view Lesson() {
  <Section of={:curves}>
    <p>
      "Nobody sets the flow. The "
      <strong>"pump gives"</strong>
      " less pressure as the flow rises, and the "
      <strong class="brass">"plumbing needs"</strong>
      " more. The water settles at the one flow where they agree."
    </p>
    <p>
      "A wider tip flattens the plumbing’s curve, so the crossing slides down the pump’s: more {liters_switch.unit.plural}, fewer psi. Ease the throttle, and you lose both."
    </p>
    <TipPicker label="Charted tip" chosen={@tip} on.pick={@tip = value}/>
    <Slider label="Throttle" reading="{@throttle}%">
      <input type="range" aria-label="Throttle" min="50" max="100" value={edit @throttle}/>
    </Slider>
  </Section>
}

pub view Scene() {
  <CurveChart throttle={@throttle} tip={@tip} unit={liters_switch.unit}/>
  <Figures>
    <PumpFlow rig={@setup}/>
    <Figure label="Reach" amount={stream.all(@setup)[0].reach()} unit="ft"/>
  </Figures>
  <Instruments>
    <PressureBar label="At the tip" rig={@setup} outlet={:bow}/>
  </Instruments>
}
