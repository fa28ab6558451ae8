import page
import ../model/rig { Monitor, Outlet, Swing, Tip }
import ../model/wind { Quarter, Wind, max_knots }

// Each tip is shown end on, with its bore to scale.
pub view TipPicker(label: Str, chosen: Tip?, on.pick: Tip) {
  var group = page.uuid()

  <div class="tips" role="radiogroup" aria-label={label}>
    for tip in Tip.all {
      <label>
        <input
          type="radio"
          name="tips-{@group}"
          aria-label="{label}: {tip.bore} inch"
          checked={chosen == tip}
          on.change={on.pick(tip)}
        />
        <svg viewBox="-20 -20 40 40" aria-hidden="true"><circle r={tip.inches * 4.0 + 1.5}/></svg>
        {tip.label()}
      </label>
    }
  </div>
}

// Puts a name and a reading on either side of a range input.
pub view Slider(label: Str, reading: Str, children: view()) {
  <label class="slider"><span>{label}</span> children() <b>{reading}</b></label>
}

pub view MonitorControls(outlet: Outlet, edit monitor: Monitor, can_aim: Bool = false) {
  <div
    class="monitor"
    class.shut={not @monitor.is_open}
    role="group"
    aria-label="{outlet.label} monitor"
  >
    <label class="valve">
      <b>"{outlet.label} monitor"</b>
      if @monitor.is_open { "Open" } else { "Shut" }
      <input
        type="checkbox"
        role="switch"
        aria-label="{outlet.label} valve"
        checked={edit @monitor.is_open}
      />
    </label>
    <TipPicker label="{outlet.label} tip" chosen={@monitor.tip} on.pick={@monitor.tip = value}/>
    if can_aim { <AimSliders outlet={outlet} monitor={edit @monitor}/> }
  </div>
}

pub view AimSliders(outlet: Outlet, edit monitor: Monitor) {
  <Slider label="Swing" reading={bearing(outlet, @monitor.swing)}>
    <input
      type="range"
      aria-label="{outlet.label} swing"
      aria-valuetext={bearing(outlet, @monitor.swing)}
      min={-rig.max_swing}
      max={rig.max_swing}
      value={edit @monitor.swing}
    />
  </Slider>
  <Slider label="Tilt" reading="{@monitor.tilt}° up">
    <input
      type="range"
      aria-label="{outlet.label} tilt"
      min={rig.min_tilt}
      max={rig.max_tilt}
      value={edit @monitor.tilt}
    />
  </Slider>
}

pub view WindControls(edit wind: Wind) {
  var group = page.uuid()

  <div class="monitor" role="group" aria-label="Wind">
    <Slider label="Wind" reading={@wind.knots.with_noun("knot", "knots")}>
      <input
        type="range"
        aria-label="Wind speed"
        aria-valuetext={@wind.knots.with_noun("knot", "knots")}
        min="0"
        max={max_knots}
        value={edit @wind.knots}
      />
    </Slider>
    <div class="tips quarters" role="radiogroup" aria-label="Wind from">
      <span aria-hidden="true">"From"</span>
      for quarter in Quarter.all {
        <label>
          <input
            type="radio"
            name="quarters-{@group}"
            aria-label="Wind from {quarter.name}"
            checked={@wind.from == quarter}
            on.change={@wind.from = quarter}
          />
          {quarter.label}
        </label>
      }
    </div>
  </div>
}

fn bearing(outlet: Outlet, swing: Swing) -> Text {
  if swing < 0 { return "{-swing}° port" }
  if swing > 0 { return "{swing}° starboard" }
  if outlet == :bow { "dead ahead" } else { "dead astern" }
}

expect bearing(:stern, -20) == "20° port" and bearing(:bow, 5) == "5° starboard"
