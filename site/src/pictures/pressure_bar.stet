import ../model/budget { Station }
import ../model/rig { Outlet, Rig }

// The whole bar is 200 psi, whatever the throttle.
pub view PressureBar(label: Str, rig: Rig, outlet: Outlet, reached: Station = :tip) {
  <div class="pressure" role="group" aria-label={label}>
    if budget.so_far(rig, outlet, reached) is some(account) {
      precision = account.precision
      <p>"{label} " <strong>"{precision.show(account.left)} psi"</strong></p>
      <ul aria-label="Losses, in psi">
        for loss in account.losses {
          if reached.has_passed(loss.station) {
            <li class="to-{loss.station.name}">
              "{loss.station.loss_label} " <b>"−{precision.show(loss.amount)}"</b>
            </li>
          }
        }
      </ul>
      <div class="track">
        <div class="left" style.width="{precision.in_psi(account.left) / 2.0}%"></div>
        for loss in account.losses.reversed() {
          <div
            class="lost to-{loss.station.name}"
            style.width="{precision.in_psi(loss.amount) / 2.0}%"
          ></div>
        }
      </div>
    } else {
      <p>"{label} " <strong class="shut">"shut"</strong></p>
      <div class="track"></div>
    }
  </div>
}
