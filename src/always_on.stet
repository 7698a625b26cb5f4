// Finds the richest version of a face that stays within a budget of lit pixels all day.
import ./counting { Minute, minutes_per_turn }
import ./design { Face, Time }
import ./dial { Dial }
import ./frames { Frame }
import ./painting
import ./scene { Scene, Series }
import ./simplify { Brightness, Pressure, Simplification, max_pressure }

const default_brightness = 50

pub type AlwaysOn {
  pub readonly face: Face,  // What's left of the designer's face, dimmed.
  pub readonly simplified: List<Simplification>,
  pub readonly peak_lit_pixels: Int,  // The most that any of its frames lights.
  dial: Dial,
}
  claim identical(@dial, Dial(@face))

// `needed` is what the bare hour and minute hands light in their busiest minute.
pub data ImpossibleBudget { budget: Int, needed: Int }

ImpossibleBudget is Shown {
  fn text(self) -> Text {
    "a budget of {@budget} lit pixels is impossible, since the bare hands need {@needed}"
  }
}

// Simplifies a face until none of its frames lights more than `budget` pixels.
pub fn AlwaysOn.new(
  face: Face,
  budget: Int,
  brightness: Brightness = default_brightness,
) -> AlwaysOn fails ImpossibleBudget {
  claim if succeeds { result.peak_lit_pixels <= budget }
  tested claim if succeeds { result.peak_lit_pixels == most_lit(result.dial) }
  claim if succeeds { simplify.keeps_hands(face, result.face) }

  // Hands and ticks are left in dark colors only in a face that fits with no pressure.
  claim if succeeds {
    simplify.is_legible(result.face, brightness)
      or identical(result.face, simplify.simplified(face, 0, brightness))
  }

  // A budget is refused only if it's less than the bare hands need, and the failure says how much.
  claim if fails refusal { refusal.budget == budget and budget < refusal.needed }
  tested claim if fails refusal { refusal.needed == bare_budget(face, brightness) }

  // More pressure doesn't always mean fewer pixels, since a black shape may have been hiding
  // others. So this can't be a binary search.
  var suspect: Minute = 0, series = Series(face), previous: Face? = none
  for pressure in 0..max_pressure {
    if not simplify.is_turning_point(face, pressure) { continue }

    plainer = simplify.simplified(face, pressure, brightness)
    if previous == plainer { continue }

    // The minute that stopped the last attempt will probably stop this one, so it goes first.
    previous = plainer
    scene = series.next(plainer)
    if counting.exceeds(scene, suspect, budget) { continue }

    peak = counting.peak(painting.baked(Scene(plainer)), budget)
    if peak.lit <= budget { return finished(face, pressure, plainer, peak.lit) }
    suspect = peak.minute
  }

  bare = simplify.simplified(face, max_pressure, brightness)
  needed = counting.peak(painting.baked(Scene(bare)), Int.max_value()).lit
  if needed > budget { fail ImpossibleBudget { budget, needed } }
  finished(face, max_pressure, bare, needed)
}

fn finished(face: Face, pressure: Pressure, take plainer: Face, peak_lit_pixels: Int) -> AlwaysOn {
  simplified = simplify.simplifications(face, pressure)
  dial = Dial(plainer)
  AlwaysOn { face: plainer, simplified, peak_lit_pixels, dial }
}

// Returns the frame for a time of day. It changes once a minute.
pub fn AlwaysOn.frame(self, time: Time) -> Frame {
  tested claim result.lit_pixels() <= @peak_lit_pixels
  claim identical(result, Dial(@face).frame(Time { hour: time.hour % 12, minute: time.minute }))

  @dial.frame(Time { hour: time.hour % 12, minute: time.minute })
}

// What a face's bare hour and minute hands light in their busiest minute.
fn bare_budget(face: Face, brightness: Brightness) -> Int {
  most_lit(Dial(simplify.simplified(face, max_pressure, brightness)))
}

// This counts the very frames that would be shown. Only the claims use it.
fn most_lit(dial: Dial) -> Int {
  var most = 0
  for minute in 0..minutes_per_turn {
    most = max(most, dial.frame(Time { hour: minute / 60, minute: minute % 60 }).lit_pixels())
  }

  most
}
