// Finds the richest version of a face that stays within a budget of lit pixels all day.
part wear, proofs/always_on

import ./counting { Peak }
import ./day { Minute, cycle_length, in_first_cycle, minute_of, minutes_per_day, time_of }
import ./design { Face, Time }
import ./dial { Dial }
import ./frames { Frame }
import ./hiding
import ./picture
import ./poses { Pose }
import ./promises
import ./protection { Drift, Protection }
import ./scene { Series, too_many_grounds }
import ./simplify { Brightness, Pressure, Simplification, max_pressure }

const default_brightness = 50

pub type AlwaysOn {
  pub readonly face: Face,  // What's left of the designer's face, dimmed.
  pub readonly simplified: List<Simplification>,
  pub readonly peak_lit_pixels: Int,  // The most that any of its frames lights.
  pub readonly drift: Drift,  // It's less than was asked for, if the hands have no room for that.
  pub readonly resting: Bool,
  dial: Dial,
}
  claim identical(@dial, Dial(@face))
  claim @dial.scene.screen.width == @face.width and @dial.scene.screen.height == @face.height
  claim every minute in 0..minutes_per_day {
    if lit_in_frame(@dial, @protection(), minute) returns lit { lit <= @peak_lit_pixels }
  }

fn AlwaysOn.protection(self) -> Protection { Protection { drift: @drift, resting: @resting } }

// `needed` is what the bare hour, 24-hour and minute hands light in their busiest minute.
pub data ImpossibleBudget { budget: Int, needed: Int }

ImpossibleBudget is Shown {
  fn text(self) -> Text {
    "a budget of {@budget} lit pixels is impossible, since the bare hands need {@needed}"
  }
}

// Simplifies a face until none of its frames lights more than `budget` pixels. Against burn-in,
// the frames can move by `drift` pixels each minute, and with `resting`, a quarter of their pixels
// are black in turn.
pub fn AlwaysOn.new(
  face: Face,
  budget: Int,
  brightness: Brightness = default_brightness,
  drift: Drift = 0,
  resting: Bool = false,
) -> AlwaysOn fails ImpossibleBudget {
  spec bare_dial = Dial(simplify.simplified(face, max_pressure, brightness))
  spec used = Protection.of(face, drift, resting)

  claim never panics except [too_many_grounds]
  claim terminates

  // No frame, at any time of day, lights more pixels than the budget.
  claim if succeeds { result.peak_lit_pixels <= budget }
  claim if succeeds {
    every time: Time { result.frame(time).lit_pixels() <= budget }
  }

  claim if succeeds {
    any minute in 0..minutes_per_day {
      if lit_in_frame(result.dial, used, minute) returns lit { lit == result.peak_lit_pixels }
    }
  }

  claim if succeeds { promises.keeps_hands(face, result.face) }

  // The drift is all that was asked for, or as much as leaves each hand's tip on the screen.
  claim if succeeds { promises.is_drift_used(face, drift, result.drift) }
  claim if succeeds { result.drift == used.drift and result.resting == resting }

  // Lesser shapes give way first. The face and the list are both those of one pressure.
  claim if succeeds { promises.drops_lesser_shapes_first(face, result.face) }
  claim if succeeds {
    any pressure in 0..=max_pressure {
      promises.follows_table(face, result.face, pressure)
        and identical(result.face, simplify.simplified(face, pressure, brightness))
        and result.simplified == simplify.simplifications(face, pressure)
    }
  }

  // Hands and ticks are left in dark colors only in a face that fits with no pressure.
  claim if succeeds {
    promises.is_legible(face, result.face, brightness)
      or identical(result.face, simplify.simplified(face, 0, brightness))
  }

  // A budget is refused only if it's less than the bare hands need, and the failure says how much.
  claim if fails refusal { refusal.budget == budget and budget < refusal.needed }
  claim if fails refusal {
    every minute in 0..minutes_per_day {
      if lit_in_frame(bare_dial, used, minute) returns lit { lit <= refusal.needed }
    }
  }

  claim if fails refusal {
    any minute in 0..minutes_per_day {
      if lit_in_frame(bare_dial, used, minute) returns lit { lit == refusal.needed }
    }
  }

  protection = Protection.of(face, drift, resting)

  // More pressure doesn't always mean fewer pixels, since a black shape may have been hiding
  // others. So this can't be a binary search.
  var suspect: Minute = 0, series = Series(face), previous: Face? = none
  for pressure in 0..max_pressure {
    if not simplify.is_turning_point(face, pressure) { continue }

    plainer = simplify.simplified(face, pressure, brightness)
    if previous == plainer { continue }

    // The minute that stopped the last attempt will probably stop this one, so it goes first.
    previous = plainer
    if counting.exceeds(series.next(plainer), protection, suspect, budget) { continue }

    // Being read matters more than keeping a dial. At the last pressure, the hands are on black.
    if hiding.hides_a_hand(face, pressure, brightness) { continue }

    dial = Dial(plainer)
    peak = busiest(dial, protection, budget)
    if peak.lit <= budget {
      return finished(face, pressure, plainer, dial, protection, peak.lit)
    }

    suspect = peak.minute
  }

  bare = simplify.simplified(face, max_pressure, brightness)
  dial = Dial(bare)
  peak = busiest(dial, protection, Int.max_value())
  if peak.lit > budget { fail ImpossibleBudget { budget, needed: peak.lit } }
  finished(face, max_pressure, bare, dial, protection, peak.lit)
}

// Finds the minute whose frame lights the most pixels, or else one that lights more than `limit`.
fn busiest(dial: Dial, protection: Protection, limit: Int) -> Peak {
  claim never panics
  claim if lit_in_frame(dial, protection, result.minute) returns lit { lit == result.lit }
  claim result.lit > limit or every minute in 0..minutes_per_day {
    if lit_in_frame(dial, protection, minute) returns lit { lit <= result.lit }
  }

  peak = counting.peak(dial.scene, protection, limit)

  // Each frame is the picture that was counted.
  proof if peak.lit <= limit {
    prove every minute in 0..minutes_per_day {
      if lit_in_frame(dial, protection, minute) returns lit { lit <= peak.lit }
    } by {
      prove counting.lit_in_minute(dial.scene, protection, in_first_cycle(dial.scene, minute))
        <= peak.lit
    }
  }

  peak
}

inline fn finished(
  face: Face,
  pressure: Pressure,
  take plainer: Face,
  take dial: Dial,
  protection: Protection,
  peak_lit_pixels: Int,
) -> AlwaysOn {
  proved require identical(dial, Dial(plainer))
  proved require dial.scene.screen.width == plainer.width
    and dial.scene.screen.height == plainer.height
  proved require every minute in 0..minutes_per_day {
    if lit_in_frame(dial, protection, minute) returns lit { lit <= peak_lit_pixels }
  }

  simplified = simplify.simplifications(face, pressure)
  Protection { drift, resting } = protection
  AlwaysOn { face: plainer, simplified, peak_lit_pixels, drift, resting, dial }
}

// Returns the frame for a time of day. It changes once a minute.
pub fn AlwaysOn.frame(self, time: Time) -> Frame {
  spec whole_minute = Time { hour: time.hour, minute: time.minute }
  spec minute_of_day = 60 * time.hour + time.minute  // A slip in `minute_of` can't change this.

  claim never panics
  claim terminates
  claim result.width == @face.width and result.height == @face.height
  claim result.lit_pixels() <= @peak_lit_pixels
  claim if Dial(@face) returns dial and dial.frame(whole_minute) returns unprotected {
    promises.is_protected(result, unprotected, minute_of_day, @drift, @resting)
      and if @drift == 0 and not @resting { identical(result, unprotected) }
  }

  claim every at, pixel in result.pixels { (pixel != 0) == @is_lit(at, minute_of_day) }

  minute = minute_of(time)
  proof frames_come_round(@dial, minute)
  frame_at(@dial, @protection(), in_first_cycle(@dial.scene, minute))
}

// With resting, no pixel is lit for four minutes in a row, wherever in the day they start.
pub proof fn every_pixel_rests(always_on: AlwaysOn, start: Size, x: Size, y: Size) {
  spec at = y * always_on.face.width + x

  require always_on.resting, x < always_on.face.width, y < always_on.face.height

  claim always_on.frame(time_after(start)).pixels.get(at) == 0
    or always_on.frame(time_after(start + 1)).pixels.get(at) == 0
    or always_on.frame(time_after(start + 2)).pixels.get(at) == 0
    or always_on.frame(time_after(start + 3)).pixels.get(at) == 0

  resting_pixel_is_black(always_on, start, x, y)
  resting_pixel_is_black(always_on, start + 1, x, y)
  resting_pixel_is_black(always_on, start + 2, x, y)
  resting_pixel_is_black(always_on, start + 3, x, y)
}

// The time of day when some minutes have passed since a midnight.
spec fn time_after(minutes: Int) -> Time {
  Time { hour: minutes.floor_mod(24 * 60) / 60, minute: minutes.floor_mod(60) }
}

fn frame_at(dial: Dial, protection: Protection, minute: Minute) -> Frame {
  spec pose = Pose.at(dial.scene, time_of(minute))

  claim never panics
  claim terminates
  claim result.lit_pixels() == counting.lit_in_minute(dial.scene, protection, minute) by {
    picture.frame_is_counted(result, dial.scene, pose, protection.view(minute))
  }

  claim promises.is_protected(
    result,
    dial.frame(time_of(minute)),
    minute,
    protection.drift,
    protection.resting,
  )

  var frame = dial.frame(time_of(minute))
  protection.view(minute).apply(edit frame)
  frame
}

// This counts the very frame that would be shown. Only the claims use it.
fn lit_in_frame(dial: Dial, protection: Protection, minute: Minute) -> Int {
  claim never panics
  claim terminates
  claim result == counting.lit_in_minute(dial.scene, protection, in_first_cycle(dial.scene, minute))

  frame_at(dial, protection, in_first_cycle(dial.scene, minute)).lit_pixels()
}
