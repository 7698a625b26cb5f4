// Compares the package with the untuned code in tests/reference.
import dials { AlwaysOn, Dial, Face, Time }
import ../reference/dial as reference
import ../reference/search { Fit, Outcome }
import ../reference/table { Simplified }

pub fn draws_the_same(face: Face, times: [Time]) -> Bool {
  (tuned, untuned) = (Dial(face), reference.Dial(face))
  times.all(time => tuned.frame(time) == untuned.frame(time))
}

pub fn derives_the_same(
  face: Face,
  budget: Int,
  brightness: Int = 50,
  drift: Int = 0,
  resting: Bool = false,
) -> Bool {
  outcome(face, budget, brightness, drift, resting)
    == search.outcome(face, budget, brightness, drift, resting)
}

fn outcome(face: Face, budget: Int, brightness: Int, drift: Int, resting: Bool) -> Outcome {
  found = AlwaysOn(face, budget, brightness, drift, resting) catch refusal {
    return :needs(refusal.needed)
  }

  simplified = Simplified { face: found.face, list: found.simplified }
  :fits(Fit { simplified, peak_lit_pixels: found.peak_lit_pixels, drift: found.drift })
}
