import page
import ../model/rig { Monitor, Outlet, Tip }

// Each tip is shown end on, with its bore to scale.
pub view TipPicker(label: Str, chosen: Tip?, on.pick: Tip) {
  var group = page.uuid()

  <div class="tips" role="radiogroup" aria-label={label}>
    for tip in Tip.all {
      <label>
        <input
          type="radio"
          name="tips-{@group}"
          aria-label="{label}: {tip.bore} inch"
          checked={chosen == tip}
          on.change={on.pick(tip)}
        />
        <svg viewBox="-20 -20 40 40" aria-hidden="true"><circle r={tip.inches * 4.0 + 1.5}/></svg>
        {tip.label()}
      </label>
    }
  </div>
}

// Puts a name and a reading on either side of a range input.
pub view Slider(label: Str, reading: Str, children: view()) {
  <label class="slider"><span>{label}</span> children() <b>{reading}</b></label>
}

pub view MonitorControls(outlet: Outlet, edit monitor: Monitor) {
  <div
    class="monitor"
    class.shut={not @monitor.is_open}
    role="group"
    aria-label="{outlet.label} monitor"
  >
    <label class="valve">
      <b>"{outlet.label} monitor"</b>
      if @monitor.is_open { "Open" } else { "Shut" }
      <input
        type="checkbox"
        role="switch"
        aria-label="{outlet.label} valve"
        checked={edit @monitor.is_open}
      />
    </label>
    <TipPicker label="{outlet.label} tip" chosen={@monitor.tip} on.pick={@monitor.tip = value}/>
  </div>
}
