// The plain way to find an always-on face: try each pressure, and count every minute's real frame.
// It shares the judgment of whether a hand is hidden, which has tests of its own.
import /src/hiding
import /src/design { Face, Time }
import ./burn_in
import ./dial { Dial }
import ./table { Simplified, last_pressure }

pub type Outcome = fits(Fit) | needs(Int)
pub data Fit { simplified: Simplified, peak_lit_pixels: Int, drift: Int }

pub fn outcome(face: Face, budget: Int, brightness: Int, asked: Int, resting: Bool) -> Outcome {
  drift = burn_in.drift_used(face, asked)
  var previous: Face? = none
  for pressure in 0..=last_pressure {
    simplified = table.simplified(face, pressure, brightness)
    plainer = simplified.face
    if previous == plainer { continue }

    peak_lit_pixels = peak_up_to(plainer, drift, resting, budget)
    if peak_lit_pixels <= budget and not hiding.hides_a_hand(face, pressure, brightness) {
      return :fits(Fit { simplified, peak_lit_pixels, drift })
    }

    previous = plainer
  }

  bare = table.simplified(face, last_pressure, brightness).face
  :needs(peak_up_to(bare, drift, resting, Int.max_value()))
}

// Stops at the first minute that's over the limit.
fn peak_up_to(face: Face, drift: Int, resting: Bool, limit: Int) -> Int {
  dial = Dial(face)
  var peak = 0
  for minute in 0..24 * 60 {
    picture = dial.frame(Time { hour: minute / 60, minute: minute % 60 })
    peak = max(peak, burn_in.protected(picture, minute, drift, resting).lit_pixels())
    if peak > limit { break }
  }

  peak
}
