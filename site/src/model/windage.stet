// What a wind does to the bow's stream, over open water.
import ./rig { Monitor, Rig, Tip }
import ./stream { Range, Stream }
import ./wind { Wind }

pub fn stream_in(blowing: Wind, bow: Monitor) -> Stream {
  stream.all(Rig { bow: Monitor { ..bow, is_open: true } }, Range { wind: blowing })[0]
}

// How many feet apart two streams come down.
pub fn blown(bent: Stream, still: Stream) -> Int {
  still.end().level_feet_to(bent.end()).round().to_int_clamped()
}

// In whole feet, as it's shown.
pub fn reach_with(tip: Tip, blowing: Wind, bow: Monitor) -> Int {
  stream_in(blowing, Monitor { ..bow, tip }).reach()
}

// The tip that throws the farthest at a monitor's aim.
pub fn farthest(blowing: Wind, bow: Monitor) -> Tip {
  // No tip has more reach, and no wider one has as much.
  claim every tip in Tip.all {
    reach_with(tip, blowing, bow) <= reach_with(result, blowing, bow)
      and (Int(tip) <= Int(result)
        or reach_with(tip, blowing, bow) < reach_with(result, blowing, bow))
  }

  Tip.all.max_by(tip => (reach_with(tip, blowing, bow), Int(tip))) else panic("there are tips")
}

test "of two tips that show the same reach, the wider is named" {
  (lighter, tying) = (Wind { knots: 7, from: :ahead }, Wind { knots: 8, from: :ahead })
  expect farthest(lighter, Monitor {}) == :two
  expect reach_with(:two, tying, Monitor {}) == reach_with(:two_and_a_half, tying, Monitor {})
  expect farthest(tying, Monitor {}) == :two_and_a_half
}
