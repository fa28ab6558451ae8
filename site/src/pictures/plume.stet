import ../model/rig { Tip }
import ./sketch { Spot, alongside, points, scatter }

// A stream of water. Its core follows `line` exactly, and the spray around that is decoration.
// `foot` is the length of a foot in the picture. With `until`, only that many points are drawn.
pub view Plume(line: [Spot], tip: Tip, foot: F64 = 1.0, until: Int? = none, ...g) {
  live count = until else line.size
  live bore = tip.inches * 0.2 * foot
  live spread = (1.6 + tip.inches * 1.1) * foot

  <g class="plume" ...>
    <polygon class="mist" points={band(line, @count, @bore, @spread)}/>
    <polygon class="mist" points={band(line, @count, @bore, @spread * 0.6)}/>
    <polygon class="body" points={band(line, @count, @bore, @spread * 0.25)}/>
    for strand in 0..13 {
      stray = F64(strand - 6) / 5.0 * @spread
      <polyline
        class="drops drops-{strand % 3}"
        points={points(alongside(line, along => stray * along)[..@count])}
        stroke-dashoffset={24.0 * scatter(strand, 2)}
        pathLength={@count}
        stroke-width={min((0.2 + 0.35 * scatter(strand, 1)) * foot, @bore)}
        style.animation-delay="{-scatter(strand, 2)}s"
      />
    }
    <polyline class="core" points={points(line[..@count])} stroke-width={@bore}/>
  </g>
}

// The outline of a stream that widens as it flies.
fn band(line: [Spot], count: Int, bore: F64, spread: F64) -> Text {
  left = alongside(line, along => bore / 2.0 + spread * along)
  right = alongside(line, along => -bore / 2.0 - spread * along)
  points(left[..count] + right[..count].reversed())
}

pub view Splash(at: Spot, tip: Tip, foot: F64 = 1.0) {
  <g class="splash" transform="translate({at.x} {at.y}) scale({foot * (0.5 + tip.inches * 0.25)})">
    <ellipse class="foam" rx="9" ry="1.4"/>
    for i in 0..9 {
      <circle
        cx={F64(i - 4) * 1.7}
        cy="-1"
        r={1.2 + 1.8 * scatter(i, 3)}
        style.animation-delay="{-scatter(i, 4)}s"
      />
    }
  </g>
}
