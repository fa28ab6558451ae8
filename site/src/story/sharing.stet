// The chapter in which the reader opens a second outlet.
import ../model/hydraulics
import ../model/rig { Rig }
import ../model/stream
import ../pictures/side_view { Shot, SideView, Tag }
import ../pictures/sketch { Spot, from_side }
import ./controls { MonitorControls }
import ./liters_switch
import ./reading { Section }
import ./stage { FlowSum, Instruments, OutletBars }

const shot = Shot { x: 0.0, y: -42.0, zoom: 2.0 }

var setup = Rig {}

live streams = stream.all(@setup)

pub view Lesson() {
  <Section of={:sharing}>
    <p>
      "There’s a second monitor on the stern, fed by the same pump. To the pump, opening it feels just like fitting a wider tip."
    </p>
    <MonitorControls outlet={:bow} monitor={edit @setup.bow}/>
    <MonitorControls outlet={:stern} monitor={edit @setup.stern}/>
    <p class="finding" role="status">{finding()}</p>
  </Section>
}

fn finding() -> Text {
  match (@setup.bow.is_open, @setup.stern.is_open) {
    (false, false) => "Both valves are shut. The pump churns, and no water moves."
    (true, false) => "A shut outlet carries nothing, so the bow gets every {liters_switch.unit.singular}. Open the stern."
    (false, true) => "The bow is shut, so the stern gets every {liters_switch.unit.singular}."
    (true, true) => cost_of_sharing()
  }
}

fn cost_of_sharing() -> Text {
  alone = Rig { bow: @setup.bow }
  unit = liters_switch.unit
  (before, now) = (unit.read(hydraulics.flows(alone)), unit.read(hydraulics.flows(@setup)))
  reach_lost = stream.all(alone)[0].reach() - @streams[0].reach()
  "With the stern open, the pump moves {unit.show(now.pump - before.pump)} more. "
    + "But the bow loses {unit.show(before.bow - now.bow)}, and {reach_lost.with_noun("foot", "feet")} of reach."
}

pub view Scene() {
  <SideView
    rig={@setup}
    shot={shot}
    is_cut_open={false}
    label="The fireboat from the side, with a stream from each open outlet"
  >
    for flying in @streams key flying.jet.outlet {
      end = from_side(flying.end())
      <Tag
        at={end}
        offset={Spot { x: -end.x / 4.0, y: 76.0 }}
        zoom={shot.zoom}
        text="{flying.reach()} ft"
      />
    }
  </SideView>
  <FlowSum rig={@setup}/>
  <Instruments><OutletBars rig={@setup}/></Instruments>
}
