// Sines and cosines of whole degrees. They're whole numbers, from a table that the build works out,
// because a proof can read a table and can't follow `sin`.

pub const one = 1_000_000_000

// In billionths.
pub type Ratio = Int where -one <= it <= one
pub type Degrees = Int where -180 <= it <= 180

const sines: List<Int> = List.filled_by(
  91,
  degrees => (F64(degrees).to_radians().sin() * F64(one)).round().to_int_clamped(),
)

// A little less than the sine of one degree.
const least = one / 58

pub fn sine(degrees: Degrees) -> Ratio {
  claim if 0 < degrees < 180 { result >= least }
  claim if -180 < degrees < 0 { result <= -least }
  claim if degrees == 0 { result == 0 }
  claim if 15 <= degrees <= 90 { result >= one / 4 }

  degrees.sign() * sines[min(degrees.abs(), 180 - degrees.abs())]
}

pub fn cosine(degrees: Degrees) -> Ratio { sine(90 - degrees.abs()) }

test "the table gives every degree's sine and cosine" {
  for degrees in -180..=180 {
    radians = F64(degrees).to_radians()
    expect (F64(sine(degrees)) / 1e9).is_near(radians.sin(), 1e-9)
    expect (F64(cosine(degrees)) / 1e9).is_near(radians.cos(), 1e-9)
  }
}
