import ../model/budget { Station }
import ../model/hydraulics { Gauges }

// The whole bar is 200 psi, whatever the throttle. A shut outlet has no gauges.
pub view PressureBar(label: Str, gauges: Gauges?, reached: Station = :tip) {
  <div class="pressure" role="group" aria-label={label}>
    if gauges is some(readings) {
      account = budget.so_far(readings, reached)
      <p>"{label} " <strong>"{account.left} psi"</strong></p>
      <ul aria-label="Losses, in psi">
        for loss in account.losses {
          if reached.has_passed(loss.station) {
            <li class="to-{loss.station.name}">
              "{loss.station.loss_label} " <b>"−{loss.psi}"</b>
            </li>
          }
        }
      </ul>
      <div class="track">
        <div class="left" style.width="{F64(account.left) / 2.0}%"></div>
        for loss in account.losses.reversed() {
          <div class="lost to-{loss.station.name}" style.width="{F64(loss.psi) / 2.0}%"></div>
        }
      </div>
    } else {
      <p>"{label} " <strong class="shut">"shut"</strong></p>
      <div class="track"></div>
    }
  </div>
}
