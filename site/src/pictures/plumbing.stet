// The hull cut open to show the pump and the pipes. Lengths are in feet, as in boat.stet.
import ../model/budget { Station }
import ../model/hydraulics { Flows }

const intake = "M-17 5.3V3Q-17 1.6-15.6 1.6H-12"
const fire_main = "M-12 0H21"
const riser = "M21 0H22.6Q24 0 24-1.4V-10.1"
const bends = "M24-10.1V-10.6C24-11.8 22.3-11.4 22.3-12.8C22.3-14.1 23.4-13.65 24-14L26-15.15"
const stern_branch = "M21 0V-1.8Q21-2.9 19.9-2.9H-22.9Q-24-2.9-24-4V-6.1"

// The part that leads to `focus` is highlighted.
pub view Plumbing(flows: Flows, focus: Station?) {
  <path class="cutaway" d="M-32-4.3H0Q20-4.5 31.5-6.2L30.6-.4Q29 4.7 23.5 4.7H-21.8L-32 1.3Z"/>
  for x in -28..=28 by 4 {
    <path class="frame" d="M{x} -4.3V{if x < -22 { 2.4 } else { 3.8 }}"/>
  }
  <path class="engine" d="M-7 4.6V2.2H-6V1.3H2V2.2H3V4.6ZM-10 2.4H-7V3H-10Z"/>
  <circle class="halo" class.on={focus == :shutoff or focus == :pump} cx="-12" cy="1.5" r="1.7"/>
  <path class="halo" class.on={focus == :tee} d={fire_main}/>
  <path class="halo" class.on={focus == :riser} d={riser}/>
  <path class="halo" class.on={focus == :tip} d={bends}/>
  <Pipe route={stern_branch} is_flowing={flows.stern > 0}/>
  <Pipe route={intake} is_flowing={flows.pump > 0}/>
  <Pipe route={fire_main} is_flowing={flows.pump > 0}/>
  <Pipe route={riser} is_flowing={flows.bow > 0}/>
  <Pipe route={bends} is_flowing={flows.bow > 0}/>
  <Pump/>
  <Valve x={24} y={-8.2} is_open={flows.bow > 0}/>
  <Valve x={-21} y={-2.9} is_open={flows.stern > 0}/>
  <text x="-18.3" y="3.4" text-anchor="end">"Sea intake"</text>
  <text x="-2" y="3.5">"Engine"</text>
  <text x="11" y="2.7">"Fire main"</text>
  <text x="13" y="-1.2">"Branch to the stern"</text>
}

view Pipe(route: Str, is_flowing: Bool) {
  <path class="wall" d={route}/>
  <path class="inside" class.flowing={is_flowing} d={route}/>
  if is_flowing { <path class="current" d={route}/> }
}

view Pump() {
  <g transform="translate(-12 1.5)">
    <circle class="casing" r="2.15"/>
    <g class="impeller">
      for blade in 0..6 {
        <path transform="rotate({blade * 60})" d="M.3 0Q1.2 .1 1.5-.8"/>
      }
    </g>
    <circle class="hub" r="0.45"/>
  </g>
}

view Valve(x: Int, y: F64, is_open: Bool) {
  <g class="valve" class.open={is_open} transform="translate({x} {y})">
    <circle r="0.85"/>
    <path d="M-.85 0H.85M0-.85V.85"/>
  </g>
}
