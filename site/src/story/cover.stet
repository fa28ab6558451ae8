import icons { Icon }
import ../model/rig { Monitor, Rig }
import ../model/stream
import ../pictures/backdrop { Backdrop }
import ../pictures/boat { Hull, Waterworks }
import ./liters_switch { LitersSwitch }

const salute = Rig { bow: Monitor { tilt: 70 }, stern: Monitor { tip: :two_and_a_half, tilt: 15 } }

pub view Cover() {
  <header>
    <svg
      viewBox="0 0 1440 900"
      preserveAspectRatio="xMidYMax slice"
      role="img"
      aria-label="A fireboat at dusk, throwing two arcs of water"
    >
      <g transform="translate(0 730)"><Backdrop/></g>
      <g transform="translate(730 770) scale(5.2)">
        <Hull/>
        <Waterworks rig={salute} streams={stream.all(salute)}/>
      </g>
    </svg>
    <div>
      <p class="eyebrow">"Fireboat school"</p>
      <h1>"From Pump " <br/> "to " <em>"Plume"</em></h1>
      <p>
        "Follow the pressure from a fireboat’s pump to its nozzle, and find out which tip really throws the farthest."
      </p>
      <p class="row">
        <a class="button primary" href="#chapter-guess">
          "Follow the water" <Icon name={icons.arrow_down}/>
        </a>
        <LitersSwitch/>
      </p>
    </div>
  </header>
}
