// The wind is steady, level, and the same at every height.

pub const max_knots = 25
pub type Knots = Int where 0 <= it <= max_knots

const feet_per_second_per_knot = 1.688

// Where a wind comes from, and the way that it carries things.
pub table Quarter | label: Str  | to_ahead: F64 | to_starboard: F64 {
  ahead           | "Ahead"     | -1.0          | 0.0
  astern          | "Astern"    | 1.0           | 0.0
  port            | "Port"      | 0.0           | 1.0
  starboard       | "Starboard" | 0.0           | -1.0
}

pub data Wind { knots: Knots = 0, from: Quarter = :ahead }

pub fn Wind.is_still(self) -> Bool { @knots == 0 }

pub fn Wind.feet_per_second(self) -> F64 { F64(@knots) * feet_per_second_per_knot }

pub fn Wind.label(self) -> Text {
  if @is_still() { "No wind" } else { "{@knots.with_noun("knot", "knots")} from {@from.name}" }
}

expect Wind { knots: 1, from: :astern }.label() == "1 knot from astern"
