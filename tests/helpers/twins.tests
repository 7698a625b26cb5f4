// Compares two faces that should look the same, however far they're simplified.
import dials { AlwaysOn, Face, ImpossibleBudget }
import random { Rng }
import ./random_faces

// Expects the same frames, peaks and refusal at each budget down to the least. Returns each pair of
// always-on faces, with the plain one first, since what their lists have in common varies.
pub fn expect_same_at_each_budget(
  edit rng: Rng,
  plain: Face,
  twin: Face,
) -> List<(AlwaysOn, AlwaysOn)> {
  brightness = 1 + rng.below(100)
  var budget = plain.width * plain.height, pairs = List<(AlwaysOn, AlwaysOn)>()
  loop {
    expected = AlwaysOn(plain, budget, brightness) catch refusal {
      needed = refusal.needed
      expect AlwaysOn(twin, budget, brightness) fails ImpossibleBudget { budget, needed }
      return pairs
    }

    (found, time) = (AlwaysOn(twin, budget, brightness), random_faces.time(edit rng))
    expect found.frame(time) == expected.frame(time)
    expect found.peak_lit_pixels == expected.peak_lit_pixels
    budget = expected.peak_lit_pixels - 1
    pairs.push((expected, found))
  }
}
