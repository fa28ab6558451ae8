// The fireboat's equipment, and everything that the crew can set.

// A tip's resistance comes from the fire service's formula for a smooth bore, which is
// gpm = 29.7 × inches² × √psi. Its unit is explained in hydraulics.stet.
pub table Tip      | bore: Str | inches: F64 | resistance: Int {
  one              | "1"       | 1.0         | 113_367
  one_and_a_half   | "1½"      | 1.5         | 22_394
  two              | "2"       | 2.0         | 7_085
  two_and_a_half   | "2½"      | 2.5         | 2_902
  three            | "3"       | 3.0         | 1_400
  three_and_a_half | "3½"      | 3.5         | 755
  four             | "4"       | 4.0         | 443
}

// The bore, followed by the mark for inches.
pub fn Tip.label(self) -> Text { "{@bore}\u{2033}" }

// Both outlets are on the centerline. Each is so many feet ahead of the boat's middle, and so many
// above the pump, which is at the waterline. The resistance is that of its own pipe and bends.
pub table Outlet | label: Str | feet_ahead: Int | feet_up: Int | resistance: Int {
  bow            | "Bow"      | 24              | 14           | 600
  stern          | "Stern"    | -24             | 10           | 900
}

pub fn Outlet.other(self) -> Outlet {
  if self == :bow { :stern } else { :bow }
}

// The pump's speed, as a percentage of its fastest.
pub type Throttle = Int where 50 <= it <= 100

// A swing of zero points off the outlet's own end of the boat, and a positive one is toward
// starboard. The limit keeps a stream off the wheelhouse. All of these are in degrees.
pub const max_swing = 135
pub const min_tilt = 0
pub const max_tilt = 75

pub type Swing = Int where -max_swing <= it <= max_swing
pub type Tilt = Int where min_tilt <= it <= max_tilt

// A monitor is the swiveling water cannon on an outlet.
pub data Monitor { is_open: Bool = true, tip: Tip = :two, swing: Swing = 0, tilt: Tilt = 30 }

pub data Rig {
  throttle: Throttle = 100,
  bow: Monitor = Monitor {},
  stern: Monitor = Monitor { is_open: false },
}

// Where one outlet's monitor points.
pub data Aim { outlet: Outlet, swing: Swing, tilt: Tilt }

pub fn Rig.aimed(take self, aim: Aim) -> Rig {
  @monitor(aim.outlet).swing = aim.swing
  @monitor(aim.outlet).tilt = aim.tilt
  self
}

pub fn Rig.with_shut(take self, outlet: Outlet) -> Rig {
  @monitor(outlet).is_open = false
  self
}

// The same tips and valves, whichever way the monitors point.
pub fn Rig.unaimed(self) -> Rig {
  Rig {
    ..self,
    bow: Monitor { is_open: @bow.is_open, tip: @bow.tip },
    stern: Monitor { is_open: @stern.is_open, tip: @stern.tip },
  }
}

pub fn Rig.monitor(self, outlet: Outlet) -> edit Monitor {
  match outlet {
    :bow => @bow
    :stern => @stern
  }
}
