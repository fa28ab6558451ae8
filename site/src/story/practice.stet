// The last chapter, in which the reader aims at targets on a pier.
import ../model/aiming
import ../model/drill { Drill }
import ../model/stream
import ../pictures/aimable { Drag }
import ../pictures/harbor { Harbor }
import ../pictures/perspective
import ./controls { MonitorControls }
import ./reading { Section }
import ./stage { FlowSum }

var exercise = Drill.first_water
var setup = Drill.first_water.starting_rig()

live streams = stream.all(@setup, @exercise.range())
live verdict = @exercise.judge(@setup)

fn aim(drag: Drag) {
  place = perspective.place_under(drag.to, @exercise.target().center().up)
  aimed = aiming.laid_on(@setup, drag.outlet, place)
  @setup.monitor(drag.outlet) = aimed
}

pub view Lesson() {
  <Section of={:drills}>
    <MonitorControls outlet={:bow} monitor={edit @setup.bow} can_aim={true}/>
    <MonitorControls outlet={:stern} monitor={edit @setup.stern} can_aim={true}/>
  </Section>
}

pub view Scene() {
  <Harbor
    exercise={@exercise}
    fire={if @verdict == :dousing { :dying } else { :burning }}
    rig={@setup}
    streams={@streams}
    on.aim={aim(value)}
  />
  <FlowSum rig={@setup}/>
}
