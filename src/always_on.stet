// Finds the richest version of a face that stays within a budget of lit pixels all day.
import ./design { Face, Time }
import ./dial { Dial }
import ./frames { Frame }
import ./simplify { Brightness, Pressure, Simplification, max_pressure }

const default_brightness = 50

// The hands come round twice a day, so there are this many different frames.
const minutes_per_turn = 12 * 60
type Minute = Int where 0 <= it < minutes_per_turn

pub type AlwaysOn {
  pub readonly face: Face,  // What's left of the designer's face, dimmed.
  pub readonly simplified: List<Simplification>,
  pub readonly peak_lit_pixels: Int,  // The most that any of its frames lights.
  dial: Dial,
}
  claim identical(@dial, Dial(@face))
  claim every minute in 0..minutes_per_turn { lit_at(@dial, minute) <= @peak_lit_pixels }

// `needed` is what the bare hour and minute hands light in their busiest minute.
pub data ImpossibleBudget { budget: Int, needed: Int }

ImpossibleBudget is Shown {
  fn text(self) -> Text {
    "a budget of {@budget} lit pixels is impossible, since the bare hands need {@needed}"
  }
}

// Simplifies a face until none of its frames lights more than `budget` pixels.
pub fn AlwaysOn.new(
  face: Face,
  budget: Int,
  brightness: Brightness = default_brightness,
) -> AlwaysOn fails ImpossibleBudget {
  claim if succeeds { result.peak_lit_pixels <= budget }
  claim if succeeds { simplify.keeps_hands(face, result.face) }

  // Hands and ticks are left in dark colors only in a face that fits with no pressure.
  claim if succeeds {
    simplify.is_legible(result.face, brightness)
      or identical(result.face, simplify.simplified(face, 0, brightness))
  }

  // A budget is refused only if it's less than the bare hands need, and the failure says how much.
  claim if fails refusal { refusal.budget == budget and budget < refusal.needed }
  claim if fails refusal { refusal.needed == bare_budget(face, brightness) }

  // More pressure doesn't always mean fewer pixels, since a black shape may have been hiding
  // others. So this can't be a binary search.
  var suspect: Minute = 0
  for pressure in 0..max_pressure {
    if not simplify.is_turning_point(face, pressure) { continue }

    match attempt(face, pressure, brightness, budget, suspect) {
      :fits(found) => return found
      :over(minute) => suspect = minute
    }
  }

  :fits(bare) = attempt(face, max_pressure, brightness, budget, suspect)
    else fail ImpossibleBudget { budget, needed: bare_budget(face, brightness) }

  bare
}

// Returns the frame for a time of day. It changes once a minute.
pub fn AlwaysOn.frame(self, time: Time) -> Frame {
  claim result.lit_pixels() <= @peak_lit_pixels
  claim identical(result, Dial(@face).frame(Time { hour: time.hour % 12, minute: time.minute }))

  frame_at(@dial, time.hour % 12 * 60 + time.minute)
}

// Returns what a face's bare hour and minute hands light in their busiest minute.
fn bare_budget(face: Face, brightness: Brightness) -> Int {
  spec bare = Dial(simplify.simplified(face, max_pressure, brightness))

  claim every minute in 0..minutes_per_turn { lit_at(bare, minute) <= result }
  claim any minute in 0..minutes_per_turn { lit_at(bare, minute) == result }

  dial = Dial(simplify.simplified(face, max_pressure, brightness))
  var peak = lit_at(dial, 0)
  for minute in 1..minutes_per_turn { peak = max(peak, lit_at(dial, minute)) }
  peak
}

type Attempt = fits(AlwaysOn) | over(Minute)

// Counts the lit pixels of the very frames that would be shown, and stops at the first that's over
// budget. The minute that stopped the last attempt will probably stop this one, so it goes first.
fn attempt(
  face: Face,
  pressure: Pressure,
  brightness: Brightness,
  budget: Int,
  suspect: Minute,
) -> Attempt {
  claim match result {
    :fits(found) => found.peak_lit_pixels <= budget and simplify.keeps_hands(face, found.face)
    :over(minute) => lit_at(Dial(simplify.simplified(face, pressure, brightness)), minute) > budget
  }

  plainer = simplify.simplified(face, pressure, brightness)
  dial = Dial(plainer)
  var peak = lit_at(dial, suspect)
  if peak > budget { return :over(suspect) }

  for minute in 0..minutes_per_turn {
    lit = lit_at(dial, minute)
    if lit > budget { return :over(minute) }
    peak = max(peak, lit)
  }

  simplified = simplify.simplifications(face, pressure)
  :fits(AlwaysOn { face: plainer, simplified, peak_lit_pixels: peak, dial })
}

fn frame_at(dial: Dial, minute: Minute) -> Frame {
  dial.frame(Time { hour: minute / 60, minute: minute % 60 })
}

fn lit_at(dial: Dial, minute: Minute) -> Int { frame_at(dial, minute).lit_pixels() }
