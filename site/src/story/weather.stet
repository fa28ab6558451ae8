// The chapter on wind.
import ../model/aiming
import ../model/recoil
import ../model/rig { Rig }
import ../model/wind { Wind }
import ../model/windage
import ../pictures/aimable { Drag }
import ../pictures/wind_view { WindView }
import ./controls { AimSliders, TipPicker, WindControls }
import ./reading { Section }
import ./stage { Figure, Figures, Instruments, PumpFlow }

var setup = Rig {}
var blowing = Wind { knots: 15, from: :port }

live bent = windage.stream_in(@blowing, @setup.bow)
live still = windage.stream_in(Wind {}, @setup.bow)

fn swing(drag: Drag) {
  @setup.bow.swing = aiming.swing_toward(:bow, wind_view.place_toward(drag.to))
}

pub view Lesson() {
  <Section of={:wind}>
    <p>
      "A harbor’s air is rarely still. A thin stream has little weight to hold its line, and a lob hangs in the wind for longer, so "
      <em>"thin streams and lobs blow away first."</em>
      " Try both, and then bring the wind around ahead."
    </p>
    <WindControls wind={edit @blowing}/>
    <TipPicker label="Bow tip" chosen={@setup.bow.tip} on.pick={@setup.bow.tip = value}/>
    <div><AimSliders outlet={:bow} monitor={edit @setup.bow}/></div>
    <p class="hint">
      "Reach is measured the way that the barrel points. Blown is how far the stream lands from where it would in still air."
    </p>
  </Section>
}

pub view Scene() {
  <WindView rig={@setup} bent={@bent} still={@still} on.aim={swing(value)}/>
  <Figures>
    <PumpFlow rig={@setup}/>
    <Figure label="Push" amount={recoil.shove([@bent]).pounds()} unit="lb"/>
    <Figure label="Reach" amount={@bent.reach()} unit="ft"/>
    <Figure label="Blown" amount={windage.blown(@bent, @still)} unit="ft"/>
  </Figures>
  <Instruments>
    <div class="report"><p role="status">{verdict()}</p></div>
  </Instruments>
}

fn verdict() -> Text {
  tip = windage.farthest(@blowing, @setup.bow)
  reach = windage.reach_with(tip, @blowing, @setup.bow)
  "At this aim, the {tip.bore}-inch tip throws the farthest, at {reach.with_noun("foot", "feet")}."
}
