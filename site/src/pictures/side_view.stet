// The boat from the side, through a camera that glides from one shot to the next.
import ../model/budget { Station }
import ../model/hydraulics
import ../model/rig { Rig }
import ../model/stream
import ./backdrop { Backdrop }
import ./boat { Hull, Waterworks }
import ./plumbing { Plumbing }
import ./sketch { Spot }

// The place in the middle of the picture, in feet, and how long a foot is drawn.
pub data Shot { x: F64, y: F64, zoom: F64 }

// The children are drawn over the boat, in her own feet.
pub view SideView(
  rig: Rig,
  shot: Shot,
  label: Str,
  focus: Station? = none,
  is_cut_open: Bool = true,
  children: view(),
) {
  live flows = hydraulics.flows(rig)
  live middle = Spot {
    x: sketch.width / 2.0 - shot.x * shot.zoom,
    y: sketch.height / 2.0 - shot.y * shot.zoom,
  }

  <svg class="picture" viewBox="0 0 {sketch.width} {sketch.height}" role="img" aria-label={label}>
    <g class="camera" style.transform="translateY({@middle.y - 34.0}px)"><Backdrop/></g>
    <g class="camera" style.transform="translate({@middle.x}px, {@middle.y}px) scale({shot.zoom})">
      <Hull/>
      <Waterworks rig={rig} streams={stream.all(rig)}/>
      <g class="insides" class.hidden={not is_cut_open}><Plumbing flows={@flows} focus={focus}/></g>
      children()
    </g>
  </svg>
}

// A label on a short line, which keeps its size however far the camera zooms. `offset` leads from
// the place to the label, in the picture's own units.
pub view Tag(at: Spot, offset: Spot, zoom: F64, text: Str, is_current: Bool = true) {
  <g
    class="tag camera"
    class.current={is_current}
    style.transform="translate({at.x}px, {at.y}px) scale({1.0 / zoom})"
  >
    <line x2={offset.x} y2={offset.y}/>
    <circle r="5"/>
    <g transform="translate({offset.x} {offset.y})">
      <g class="plate">
        <rect x="-58" y="-20" width="116" height="40" rx="20"/>
        <text y="8">{text}</text>
      </g>
    </g>
  </g>
}
