// Each tip tried by itself on the bow, at full throttle and 30 degrees.
import ./budget
import ./hydraulics
import ./rig { Monitor, Rig, Tip }
import ./stream { Stream }

pub data Trial { key tip: Tip, gpm: Int, psi: Int, stream: Stream }

pub fn of(tip: Tip) -> Trial {
  alone = Rig { bow: Monitor { tip } }
  gauges = hydraulics.gauges(alone, :bow) else panic("the bow is open")
  Trial {
    tip,
    gpm: hydraulics.flows(alone).bow,
    psi: budget.reading(gauges, :tip),
    stream: stream.all(alone)[0],
  }
}

pub fn farthest() -> Trial {
  of(Tip.all.max_by(tip => of(tip).stream.reach()) else panic("there are tips"))
}

expect farthest().tip == :two

test "each wider tip gives more water at less pressure" {
  index = each(1..7)
  (narrower, wider) = (of(Tip.all[index - 1]), of(Tip.all[index]))
  expect wider.gpm > narrower.gpm and wider.psi < narrower.psi
}

test "the bar shrinks by a whole psi or more at every loss, whichever tip is on" {
  alone = Rig { bow: Monitor { tip: Tip.all[each(0..7)] } }
  gauges = hydraulics.gauges(alone, :bow) else panic("the bow is open")
  account = budget.so_far(alone, :bow, :tip) else panic("the bow is open")
  expect account.precision == :whole and account.losses.all(loss => loss.amount > 0)

  // The page says that the climb doesn't care about flow.
  expect budget.reading(gauges, :tee) - budget.reading(gauges, :riser) == 6
}
