import ./sketch { scatter }

// The gradients that every picture uses. They're drawn once, since an id has to be unique.
pub view Paints() {
  <svg class="paints" aria-hidden="true">
    <defs>
      <linearGradient id="sky" gradientUnits="userSpaceOnUse" x1="0" y1="-620" x2="0" y2="0">
        <stop offset="0" stop-color="#0b1730"/>
        <stop offset="0.45" stop-color="#1f3562"/>
        <stop offset="0.74" stop-color="#565082"/>
        <stop offset="0.9" stop-color="#b86f7c"/>
        <stop offset="1" stop-color="#f5a878"/>
      </linearGradient>
      <linearGradient id="sea" gradientUnits="userSpaceOnUse" x1="0" y1="0" x2="0" y2="480">
        <stop offset="0" stop-color="#4a5679"/>
        <stop offset="0.14" stop-color="#1d4060"/>
        <stop offset="1" stop-color="#0a1c30"/>
      </linearGradient>
      <radialGradient id="glow">
        <stop offset="0" stop-color="#ffc46b" stop-opacity="0.6"/>
        <stop offset="1" stop-color="#ff9d4d" stop-opacity="0"/>
      </radialGradient>
    </defs>
  </svg>
}

// The harbor at dusk, with its horizon at y = 0.
pub view Backdrop() {
  <rect x="-2000" y="-3000" width="5000" height="3001" fill="url(#sky)"/>
  for i in 0..70 {
    <circle
      class="star"
      cx={scatter(i, 5) * 2200.0 - 500.0}
      cy={-260.0 - scatter(i, 6) * 700.0}
      r={0.5 + scatter(i, 7)}
    />
  }
  <path class="far-shore" d={skyline(8, 62.0)}/>
  <path class="near-shore" d={skyline(9, 24.0)}/>
  for x in [-180, 610, 700, 905, 1290] {
    <path class="crane" transform="translate({x} 0)" d={crane}/>
  }
  for i in 0..70 {
    <rect
      class="window"
      x={scatter(i, 10) * 2200.0 - 500.0}
      y={-3.0 - scatter(i, 11) * 7.0}
      width="2"
      height="1.5"
    />
  }
  <rect x="-2000" width="5000" height="3000" fill="url(#sea)"/>
  <path class="ripples" d={ripples()}/>
}

const crane = "M0 0V-44M18 0V-44M0-20H18L0-44M-34-44H36M-26-44L6-66L32-44M6-66V-44"

fn skyline(salt: Int, tallest: F64) -> Text {
  var outline = "M-1000 1"
  for i in 0..130 {
    outline.add("V{(-8.0 - tallest * scatter(i, salt).powi(3)).to_fixed(0)}h24")
  }

  outline + "V1Z"
}

// Ripples are longer and farther apart the nearer they are.
fn ripples() -> Text {
  var strokes = ""
  for i in 0..260 {
    nearness = scatter(i, 12).powi(2)
    (x, y) = (scatter(i, 13) * 2400.0 - 600.0, 4.0 + nearness * 620.0)
    strokes.add("M{x.to_fixed(0)} {y.to_fixed(0)}h{(14.0 + nearness * 60.0).to_fixed(0)}")
  }

  strokes
}
