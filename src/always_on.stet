// Finds the richest version of a face that stays within a budget of lit pixels all day.
import ./contrast
import ./counting { Minute, Peak, minutes_per_turn }
import ./design { Face, Time }
import ./dial { Dial }
import ./frames { Frame }
import ./promises
import ./protection { Protection }
import ./scene { Series, too_many_grounds }
import ./simplify { Brightness, Pressure, Simplification, max_pressure }

const default_brightness = 50

pub type AlwaysOn {
  pub readonly face: Face,  // What's left of the designer's face, dimmed.
  pub readonly simplified: List<Simplification>,
  pub readonly peak_lit_pixels: Int,  // The most that any of its frames lights.
  dial: Dial,
}
  claim identical(@dial, Dial(@face))
  claim every minute in 0..minutes_per_turn {
    if lit_at(@dial, minute) returns lit { lit <= @peak_lit_pixels }
  }

// `needed` is what the bare hour and minute hands light in their busiest minute.
pub data ImpossibleBudget { budget: Int, needed: Int }

ImpossibleBudget is Shown {
  fn text(self) -> Text {
    "a budget of {@budget} lit pixels is impossible, since the bare hands need {@needed}"
  }
}

// Simplifies a face until none of its frames lights more than `budget` pixels.
pub fn AlwaysOn.new(
  face: Face,
  budget: Int,
  brightness: Brightness = default_brightness,
) -> AlwaysOn fails ImpossibleBudget {
  spec bare_dial = Dial(simplify.simplified(face, max_pressure, brightness))

  claim never panics except [too_many_grounds]
  claim terminates

  // No frame, at any time of day, lights more pixels than the budget.
  claim if succeeds { result.peak_lit_pixels <= budget }
  claim if succeeds {
    every time: Time { result.frame(time).lit_pixels() <= budget }
  }

  claim if succeeds {
    any minute in 0..minutes_per_turn {
      if lit_at(result.dial, minute) returns lit { lit == result.peak_lit_pixels }
    }
  }

  claim if succeeds { promises.keeps_hands(face, result.face) }

  // Lesser shapes give way first. The face and the list are both those of one pressure.
  claim if succeeds { promises.drops_lesser_shapes_first(face, result.face) }
  claim if succeeds {
    any pressure in 0..=max_pressure {
      promises.follows_table(face, result.face, pressure)
        and identical(result.face, simplify.simplified(face, pressure, brightness))
        and result.simplified == simplify.simplifications(face, pressure)
    }
  }

  // Hands and ticks are left in dark colors only in a face that fits with no pressure.
  claim if succeeds {
    promises.is_legible(face, result.face, brightness)
      or identical(result.face, simplify.simplified(face, 0, brightness))
  }

  // A budget is refused only if it's less than the bare hands need, and the failure says how much.
  claim if fails refusal { refusal.budget == budget and budget < refusal.needed }
  claim if fails refusal {
    every minute in 0..minutes_per_turn {
      if lit_at(bare_dial, minute) returns lit { lit <= refusal.needed }
    }
  }

  claim if fails refusal {
    any minute in 0..minutes_per_turn {
      if lit_at(bare_dial, minute) returns lit { lit == refusal.needed }
    }
  }

  // More pressure doesn't always mean fewer pixels, since a black shape may have been hiding
  // others. So this can't be a binary search.
  var suspect: Minute = 0, series = Series(face), previous: Face? = none
  for pressure in 0..max_pressure {
    if not simplify.is_turning_point(face, pressure) { continue }

    plainer = simplify.simplified(face, pressure, brightness)
    if previous == plainer { continue }

    // The minute that stopped the last attempt will probably stop this one, so it goes first.
    previous = plainer
    if counting.exceeds(series.next(plainer), Protection {}, suspect, budget) { continue }

    // Being read matters more than keeping a dial. At the last pressure, the hands are on black.
    if contrast.hides_a_hand(face, pressure, brightness) { continue }

    dial = Dial(plainer)
    peak = busiest(dial, budget)
    if peak.lit <= budget { return finished(face, pressure, plainer, dial, peak.lit) }
    suspect = peak.minute
  }

  bare = simplify.simplified(face, max_pressure, brightness)
  dial = Dial(bare)
  peak = busiest(dial, Int.max_value())
  if peak.lit > budget { fail ImpossibleBudget { budget, needed: peak.lit } }
  finished(face, max_pressure, bare, dial, peak.lit)
}

// Finds the minute whose frame lights the most pixels, or else one that lights more than `limit`.
fn busiest(dial: Dial, limit: Int) -> Peak {
  claim never panics
  claim if lit_at(dial, result.minute) returns lit { lit == result.lit }
  claim result.lit > limit or every minute in 0..minutes_per_turn {
    if lit_at(dial, minute) returns lit { lit <= result.lit }
  }

  peak = counting.peak(dial.scene, Protection {}, limit)

  // Each frame is the picture that was counted.
  proof if peak.lit <= limit {
    prove every minute in 0..minutes_per_turn {
      if lit_at(dial, minute) returns lit { lit <= peak.lit }
    } by {
      prove counting.lit_in_minute(dial.scene, Protection {}, minute) <= peak.lit
    }
  }

  peak
}

inline fn finished(
  face: Face,
  pressure: Pressure,
  take plainer: Face,
  take dial: Dial,
  peak_lit_pixels: Int,
) -> AlwaysOn {
  proved require identical(dial, Dial(plainer))
  proved require every minute in 0..minutes_per_turn {
    if lit_at(dial, minute) returns lit { lit <= peak_lit_pixels }
  }

  simplified = simplify.simplifications(face, pressure)
  AlwaysOn { face: plainer, simplified, peak_lit_pixels, dial }
}

// Returns the frame for a time of day. It changes once a minute.
pub fn AlwaysOn.frame(self, time: Time) -> Frame {
  claim never panics
  claim terminates
  claim result.lit_pixels() <= @peak_lit_pixels
  claim identical(result, Dial(@face).frame(Time { hour: time.hour % 12, minute: time.minute }))

  frame_at(@dial, time.hour % 12 * 60 + time.minute)
}

fn frame_at(dial: Dial, minute: Minute) -> Frame { dial.frame(counting.time_of(minute)) }

// This counts the very frame that would be shown. Only the claims use it.
fn lit_at(dial: Dial, minute: Minute) -> Int {
  claim never panics
  claim terminates
  claim result == counting.lit_in_minute(dial.scene, Protection {}, minute)

  frame_at(dial, minute).lit_pixels()
}
