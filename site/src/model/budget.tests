import ./rig { Monitor, Tip }

// The differences between an outlet's gauges, once each is rounded to so many parts of a psi.
fn plain_losses(rig: Rig, outlet: Outlet, parts: F64) -> List<Int> {
  found = hydraulics.gauges(rig, outlet) else return []
  rounded = [found.shutoff, found.pump, found.tee, found.riser, found.tip].map(
    pressure => (F64(pressure) * parts / 1e8).round().to_int_clamped()
  )
  List.filled_by(4, i => rounded[i] - rounded[i + 1])
}

test "both bars are the differences between rounded gauges, in tenths only if need be" (rig: Rig) {
  has_zero = Outlet.all.any(outlet => plain_losses(rig, outlet, 1.0).has(0))
  for outlet in Outlet.all {
    account = so_far(rig, outlet, :tip) else continue
    expect account.losses.map(loss => loss.amount)
      == plain_losses(rig, outlet, if has_zero { 10.0 } else { 1.0 })
  }
}

test "no loss is written as zero, for any tips or throttle that the page offers" {
  bow = Monitor { tip: Tip.all[each(0..7)] }
  rigs = List.filled_by(51, eased => Rig { throttle: 100 - eased, bow })
    + Tip.all.map(tip => Rig { bow, stern: Monitor { tip } })
    + [Rig { bow: Monitor { is_open: false }, stern: bow }]
  for rig in rigs {
    for account in Outlet.all.filter_map(outlet => so_far(rig, outlet, :tip)) {
      written = account.losses.map(loss => account.precision.show(loss.amount))
      expect not written.has("0") and not written.has("0.0")
    }
  }
}
