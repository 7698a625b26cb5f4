// Finds how long an always-on face keeps its pixels lit, from the very frames that it shows.
part of always_on

// `longest_run` is the most minutes in a row for which any one pixel is lit, and may go on through
// midnight. It's 1,440 if there are pixels that never go dark, and `never_dark` counts those.
pub data Wear { longest_run: Int, never_dark: Int }

// Each call draws at least twelve hours of frames, or a day of them if there's a 24-hour hand.
pub fn AlwaysOn.wear(self) -> Wear {
  spec size = @face.width * @face.height

  claim never panics
  claim terminates
  claim result.never_dark == range_list(0, size).count(pixel => @stays_lit(pixel, 0, 1440))
  claim if result.never_dark > 0 {
    result.longest_run == 1440
  } else {
    0 <= result.longest_run < 1440
  }

  // Some pixel is lit for that long, and unless it's all day, none is lit for a minute more.
  claim @has_run(result.longest_run)
  claim result.never_dark > 0 or not @has_run(result.longest_run + 1)

  cycle = cycle_length(@dial.scene)
  var runs = List.filled(@face.width * @face.height, u16(0))
  in_one_cycle = @watch(0, cycle, edit runs)
  never_dark = runs.count(run => run == cycle)
  proof never_dark_is_counted(self, runs)
  if never_dark > 0 { return Wear { longest_run: minutes_per_day, never_dark } }

  // A run that's still going carries on into the one that its pixel began the cycle with, and that
  // was no longer than the longest so far.
  across_cycles = @watch(cycle, cycle + in_one_cycle, edit runs)
  proof no_run_is_missed(self, in_one_cycle, max(in_one_cycle, across_cycles))
  Wear { longest_run: max(in_one_cycle, across_cycles), never_dark }
}

// Follows each pixel's run through some minutes after a midnight, and returns the longest that it
// sees.
fn AlwaysOn.watch(self, from: Int, to: Int, edit runs: [u16]) -> Int {
  proved require 0 <= from <= to <= 2 * cycle_length(@dial.scene) and @has_runs(runs, from)
  claim never panics
  claim terminates
  claim @has_runs(runs, to) and @is_longest(result, from, to)

  var longest = 0
  for minute in from..to {
    invariant @has_runs(runs, minute) and @is_longest(longest, from, minute)

    frame = @frame(time_of(minute % minutes_per_day))
    latest = extend_runs(edit runs, frame.pixels)
    proof one_more_is_watched(self, runs, longest, latest, from, minute)
    longest = max(longest, latest)
  }

  longest
}

// Adds a minute to the run of each pixel that's lit, and ends the others. Returns the longest.
simd fn extend_runs(edit runs: [u16], pixels: [u32]) -> Int {
  require runs.size == pixels.size
  proved require every run in runs { run <= 2 * minutes_per_day }
  claim never panics
  claim every at in 0..runs.size {
    runs[at] == if pixels[at] != 0 { (old runs)[at] + 1 } else { 0 }
  }

  claim every run in runs { run <= result }
  claim result == 0 or any run in runs { run == result }

  var longest: u16 = 0
  for at in 0..runs.size {
    runs[at] = if pixels[at] != 0 { runs[at] + 1 } else { 0 }
    longest = max(longest, runs[at])
  }

  longest
}

// Says that a pixel is lit in the frame that's shown some minutes after a midnight. A claim of
// `AlwaysOn.frame` holds it to that, at every time of day.
spec fn AlwaysOn.is_lit(self, pixel: Int, minute: Int) -> Bool {
  opaque

  shown = in_first_cycle(@dial.scene, minute.floor_mod(minutes_per_day))
  if frame_at(@dial, @protection(), shown) returns frame { (frame.pixels.get(pixel) else 0) != 0 }
}

spec fn AlwaysOn.stays_lit(self, pixel: Int, from: Int, to: Int) -> Bool {
  every minute in from..to { @is_lit(pixel, minute) }
}

// Says that some pixel is lit for this many minutes in a row, starting at any minute of the day.
spec fn AlwaysOn.has_run(self, minutes: Int) -> Bool {
  any pixel in 0..@face.width * @face.height {
    any start in 0..1440 { @stays_lit(pixel, start, start + minutes) }
  }
}
