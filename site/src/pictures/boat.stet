// The fireboat from her starboard side. Lengths are in feet, from her middle at the waterline.
import ../model/rig { Monitor, Outlet, Rig }
import ../model/stream { Stream }
import ./plume { Plume, Splash }
import ./sketch { from_side }

pub view Hull() {
  <path class="rigging" d="M2-19V-29M-1-25H5M2-27L-5-19M-.5-22H2"/>
  <circle cx="2" cy="-29.4" r="3.4" fill="url(#glow)"/>
  <circle class="lit" cx="2" cy="-29.4" r="0.5"/>
  <path class="red" d="M-14-11L-13.6-17H-9.6L-8.6-11Z"/>
  <path class="dark" d="M-13.7-15.8L-13.6-17.2H-9.6L-9.4-15.8Z"/>
  <path class="white" d="M-17-4V-11.5H-6V-18.6H10.5L9.3-11.5H13L15-4Z"/>
  <path class="red" d="M-7-18.4V-19.3H11.4L11.9-18.4ZM-17.6-11.2V-11.9H13.4L13.7-11.2Z"/>
  <path class="lit" d="M-4.6-17.3h3.4v3.1h-3.4zM-.4-17.3h3.8v3.1h-3.8zM4.2-17.3h5.2l-.5 3.1h-4.7z"/>
  for x in [-13, -9, -5, 5, 9] { <circle class="porthole" cx={x} cy="-8.8" r="0.9"/> }
  <circle class="life-ring" cx="0" cy="-8.6" r="1.15"/>
  <path
    class="rigging"
    d="M-34.5-7.6H-17M-34.3-7.6v3M-30-7.6v3M-20-7.6v3M15-8.4L36-10.6M18-8.7v3M30-10v3M35.5-10.5v3"
  />
  <path class="red" d="M-35-5H0Q22-5.2 37-8.2Q35.5-3 33.2 .4H-34.4Z"/>
  <path class="bottom" d="M-34.4 0H33.5Q31 5.4 24 5.4H-22L-34 1.6Z"/>
  <path class="rail" d="M-35-5H0Q22-5.2 37-8.2"/>
  <text class="name" x="0" y="-1.3">"HARBOR FIRE 7"</text>
}

// The streams, with the monitors over them. They're only drawn this way when they point fore and
// aft.
pub view Waterworks(rig: Rig, streams: [Stream]) {
  for stream in streams key stream.jet.outlet {
    <Plume
      data-outlet={stream.jet.outlet.name}
      line={stream.points.map(from_side)}
      tip={stream.jet.tip}
    />
    <Splash at={from_side(stream.end())} tip={stream.jet.tip}/>
  }
  for outlet in Outlet.all { <Cannon outlet={outlet} monitor={rig.monitor(outlet)}/> }
}

view Cannon(outlet: Outlet, monitor: Monitor) {
  live mouth = monitor.tip.inches * 0.1

  <g
    data-barrel={outlet.name}
    transform="translate({outlet.feet_ahead} {-outlet.feet_up}) scale({outlet.feet_ahead.sign()} 1)"
  >
    <path class="standpipe" d="M0 {outlet.feet_up - 5}V3.4C0 2.2-1.7 2.6-1.7 1.2Q-1.7 0 0 0"/>
    <rect class="brass" x="-1" y="3.5" width="2" height="0.45" rx="0.15"/>
    <g transform="rotate({-monitor.tilt})">
      <path class="steel" d="M0-.62H2.6V.62H0Z"/>
      <path
        class="brass"
        d="M2.4-.75H2.9V-.62L4.8 {-@mouth - 0.12}V{@mouth + 0.12}L2.9 .62V.75H2.4Z"
      />
      <path class="waterway" d="M0-.36H2.9L4.8 {-@mouth}V{@mouth}L2.9 .36H0Z"/>
    </g>
    <circle class="steel" r="0.75"/>
  </g>
}
