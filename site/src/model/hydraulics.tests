import ./rig { Monitor, Tip }

test "one outlet flows what the textbook's formulas give" {
  (tip, throttle) = (Tip.all[each(0..7)], each(50, 75, 100))
  driving_psi = 200.0 * (F64(throttle) / 100.0).powi(2) - 6.0
  psi_per_gpm_squared = 26e-6 + 1.0 / (29.7 * tip.inches * tip.inches).powi(2)
  expected = (driving_psi / psi_per_gpm_squared).sqrt()

  expect F64(flows(Rig { throttle, bow: Monitor { tip } }).bow).is_near(expected, 1.1)
}

test "what's left at each tip is the pressure that its flow calls for" (rig: Rig, outlet: Outlet) {
  readings = gauges(rig, outlet) else return
  expected = 29.7 * rig.monitor(outlet).tip.inches.powi(2) * exact_psi(readings.tip).sqrt()
  expect F64(flows(rig).through(outlet)).is_near(expected, expected / 100.0)
}

test "a second outlet takes water from the first, while the pump moves more in all" {
  bow = Monitor { tip: Tip.all[each(0..7)] }
  stern = Monitor { tip: Tip.all[each(0..7)] }
  (alone, shared) = (flows(Rig { bow }), flows(Rig { bow, stern }))
  expect shared.bow < alone.bow and shared.pump > alone.pump
}

test "nothing flows when both outlets are shut" {
  expect flows(Rig { bow: Monitor { is_open: false } }).pump == 0
}

test "the gauges on the way to a two-inch tip" {
  found = gauges(Rig {}, :bow) else panic("the bow is open")
  readings = [found.shutoff, found.pump, found.tee, found.riser, found.tip]
  expect readings.map(reading => whole_psi(reading)) == [200, 174, 160, 154, 142]
}
