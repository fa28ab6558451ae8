// Flies every stream that the page can put in a wind, over open water, and checks that none comes
// down upwind of where it would in still air. Run it by `stet run --release slow/downwind.stet`.
import parallel
import /site/src/model/drill { Drill }
import /site/src/model/rig { Monitor, Outlet, Rig, Tip }
import /site/src/model/stream { Range }
import /site/src/model/wind { Quarter, Wind }

data Trial { rig: Rig, outlet: Outlet, winds: List<Wind> }

// The chapter has the bow alone in any wind, and the drills have any tips and valves in theirs.
fn trials() -> List<Trial> {
  any_wind = Quarter.all.flat_map(from => List.filled_by(25, i => Wind { knots: i + 1, from }))
  drills = Drill.all.map(drill => drill.wind()).filter(blowing => not blowing.is_still())
  others = Tip.all.map(tip => Monitor { tip }) + [Monitor { is_open: false }]
  var all = List<Trial>()
  for tip in Tip.all {
    all.push(Trial { rig: Rig { bow: Monitor { tip } }, outlet: :bow, winds: any_wind })
    for other in others {
      all.push(Trial {
        rig: Rig { bow: Monitor { tip }, stern: other },
        outlet: :bow,
        winds: drills,
      })

      all.push(Trial {
        rig: Rig { bow: other, stern: Monitor { tip } },
        outlet: :stern,
        winds: drills,
      })
    }
  }

  all
}

// The least that any of a trial's streams is carried downwind, in thousandths of a foot.
fn least_carried(trial: Trial, swing: Int) -> Int {
  var least = Int.max_value(), setup = copy trial.rig
  setup.monitor(trial.outlet).swing = swing
  for tilt in 0..=75 {
    setup.monitor(trial.outlet).tilt = tilt
    still = stream.from_outlet(setup, trial.outlet)?.end() else panic("it's open")
    for blowing in trial.winds {
      blown = stream.from_outlet(setup, trial.outlet, Range { wind: blowing })?.end()
        else panic("it's open")
      least = min(least, match blowing.from {
        :ahead => still.ahead - blown.ahead
        :astern => blown.ahead - still.ahead
        :port => blown.starboard - still.starboard
        :starboard => still.starboard - blown.starboard
      })
    }
  }

  least
}

fn main() -> u8 {
  var least = Int.max_value()
  for trial in trials() {
    for carried in parallel.filled_by(271, i => least_carried(trial, i - 135)) {
      least = min(least, carried)
    }
  }

  Console.print("Every stream is carried at least {least} thousandths of a foot downwind.")
  if least >= 0 { 0 } else { 1 }
}
