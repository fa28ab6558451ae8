// The chapter on wind.
import ../model/aiming
import ../model/rig { Rig }
import ../model/stream { Range }
import ../model/wind { Wind }
import ../pictures/aimable { Drag }
import ../pictures/drift_chart { DriftChart }
import ./controls { AimSliders, TipPicker, WindControls }
import ./reading { Section }

var setup = Rig {}
var blowing = Wind { knots: 15, from: :port }

live bent = stream.all(@setup, Range { wind: @blowing })[0]
live still = stream.all(@setup)[0]

fn swing(drag: Drag) {
  @setup.bow.swing = aiming.swing_toward(:bow, drift_chart.place_toward(drag.to))
}

pub view Lesson() {
  <Section of={:wind}>
    <p>
      "A harbor’s air is rarely still. A thin stream has little weight to hold its line, and a lob hangs in the wind for longer, so "
      <em>"thin streams and lobs blow away first."</em>
      " Try both, and then bring the wind around ahead."
    </p>
    <WindControls wind={edit @blowing}/>
    <TipPicker label="Bow tip" chosen={@setup.bow.tip} on.pick={@setup.bow.tip = value}/>
    <div><AimSliders outlet={:bow} monitor={edit @setup.bow}/></div>
  </Section>
}

pub view Scene() {
  <DriftChart rig={@setup} bent={@bent} still={@still} on.aim={swing(value)}/>
}
