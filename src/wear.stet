// Finds how long an always-on face keeps its pixels lit, from the very frames that it shows.
part of always_on

const minutes_per_day = 2 * minutes_per_turn

// `longest_run` is the most minutes in a row for which any one pixel is lit, and may go on through
// midnight. It's 1,440 if there are pixels that never go dark, and `never_dark` counts those.
pub data Wear { longest_run: Int, never_dark: Int }

// This draws twelve hours of frames or more each time that it's called.
pub fn AlwaysOn.wear(self) -> Wear {
  claim never panics
  claim terminates

  var runs = List.filled(@face.width * @face.height, u16(0)), longest = 0
  for minute in 0..minutes_per_turn {
    longest = max(longest, extend_runs(edit runs, @frame(counting.time_of(minute)).pixels))
  }

  never_dark = runs.count(run => run == minutes_per_turn)
  if never_dark > 0 { return Wear { longest_run: minutes_per_day, never_dark } }

  // A run that's still going carries on into the one that began its pixel's turn, and that one was
  // no longer than the longest so far.
  overlap = longest
  for minute in 0..overlap {
    longest = max(longest, extend_runs(edit runs, @frame(counting.time_of(minute)).pixels))
  }

  Wear { longest_run: longest, never_dark }
}

// Adds a minute to the run of each pixel that's lit, and ends the others. Returns the longest.
simd fn extend_runs(edit runs: [u16], pixels: [u32]) -> Int {
  require runs.size == pixels.size

  var longest: u16 = 0
  for at in 0..runs.size {
    runs[at] = if pixels[at] != 0 { runs[at] + 1 } else { 0 }
    longest = max(longest, runs[at])
  }

  longest
}
