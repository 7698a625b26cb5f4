// Compares the package with the untuned code in reference/.
import dials { AlwaysOn, Dial, Face, Time }
import ./reference/dial as reference
import ./reference/search { Fit, Outcome }
import ./reference/table { Simplified }

pub fn draws_the_same(face: Face, times: [Time]) -> Bool {
  (tuned, untuned) = (Dial(face), reference.Dial(face))
  times.all(time => tuned.frame(time) == untuned.frame(time))
}

pub fn derives_the_same(face: Face, budget: Int, brightness: Int = 50) -> Bool {
  outcome(face, budget, brightness) == search.outcome(face, budget, brightness)
}

fn outcome(face: Face, budget: Int, brightness: Int) -> Outcome {
  found = AlwaysOn(face, budget, brightness) catch refusal { return :needs(refusal.needed) }
  simplified = Simplified { face: found.face, list: found.simplified }
  :fits(Fit { simplified, peak_lit_pixels: found.peak_lit_pixels })
}
