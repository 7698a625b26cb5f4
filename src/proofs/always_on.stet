part of always_on

// Nothing is lost by keeping to the day's first cycle, since the second has the same pictures.
proof fn frames_come_round(dial: Dial, minute: Minute) {
  spec time = time_of(minute)
  spec earlier = time_of(in_first_cycle(dial.scene, minute))

  claim identical(dial.frame(time), dial.frame(earlier))

  counting.poses_come_round(dial.scene, minute)
  if dial.frame(time) returns frame and dial.frame(earlier) returns first {
    pose = Pose.at(dial.scene, time)
    picture.frame_is_unique(frame, first, dial.scene, pose)
  }
}

proof fn resting_pixel_is_black(always_on: AlwaysOn, minute: Int, x: Size, y: Size) {
  require always_on.resting, minute >= 0, x < always_on.face.width, y < always_on.face.height
  claim if promises.rests(x, y, minute) {
    always_on.frame(time_after(minute)).pixels.get(y * always_on.face.width + x) == 0
  }

  time = time_after(minute)
  prove (60 * time.hour + time.minute) % 4 == minute % 4
}

// For how many minutes in a row a pixel has been lit, once this many have been shown.
spec fn AlwaysOn.run(self, pixel: Int, minutes: Int) -> Int {
  decreases max(minutes, 0)
  claim 0 <= result <= max(minutes, 0)

  if minutes > 0 and @is_lit(pixel, minutes - 1) { @run(pixel, minutes - 1) + 1 } else { 0 }
}

spec fn AlwaysOn.has_runs(self, runs: [u16], minutes: Int) -> Bool {
  runs.size == @face.width * @face.height
    and every pixel in 0..runs.size { runs[pixel] == @run(pixel, minutes) }
}

// Says that there's a run this long, and that none reaches a greater length between two times.
spec fn AlwaysOn.is_longest(self, longest: Int, from: Int, to: Int) -> Bool {
  0 <= longest <= to and @has_run(longest) and every pixel in 0..@face.width * @face.height {
    every minutes in from + 1..to + 1 { @run(pixel, minutes) <= longest }
  }
}

proof fn run_stays_lit(always_on: AlwaysOn, pixel: Int, from: Int, to: Int) {
  require 0 <= from <= to
  decreases to - from
  claim always_on.stays_lit(pixel, from, to) == (always_on.run(pixel, to) >= to - from)

  if from < to { run_stays_lit(always_on, pixel, from, to - 1) }
}

proof fn runs_come_round(always_on: AlwaysOn, pixel: Int, from: Int, to: Int) {
  spec cycle = cycle_length(always_on.dial.scene)

  decreases max(to - from, 0)

  claim always_on.stays_lit(pixel, from + cycle, to + cycle) == always_on.stays_lit(pixel, from, to)

  if from < to {
    runs_come_round(always_on, pixel, from, to - 1)
    prove always_on.is_lit(pixel, to - 1 + cycle) == always_on.is_lit(pixel, to - 1)
  }
}

proof fn one_more_is_watched(
  always_on: AlwaysOn,
  runs: [u16],
  longest: Int,
  latest: Int,
  from: Int,
  minute: Int,
) {
  require 0 <= from <= minute < 2 * cycle_length(always_on.dial.scene)
  require always_on.is_longest(longest, from, minute), always_on.has_runs(runs, minute + 1)
  require every run in runs { run <= latest }
  require latest == 0 or any run in runs { run == latest }
  claim always_on.is_longest(max(longest, latest), from, minute + 1)

  if latest > longest and runs.find_where(run => run == latest) is some(pixel) {
    start = minute + 1 - latest
    run_stays_lit(always_on, pixel, start, minute + 1)

    // A run that starts in the second cycle is also one of the first.
    cycle = cycle_length(always_on.dial.scene)
    runs_come_round(always_on, pixel, start - cycle, minute + 1 - cycle)
  }
}

// A pixel that's lit all through one cycle is lit all day.
proof fn never_dark_is_counted(always_on: AlwaysOn, runs: [u16]) {
  spec cycle = cycle_length(always_on.dial.scene)
  spec count = runs.count(run => run == cycle)

  require always_on.has_runs(runs, cycle)

  claim count == range_list(0, runs.size).count(pixel => always_on.stays_lit(pixel, 0, 1440))
  claim if count > 0 { always_on.has_run(1440) }
  claim if count == 0 {
    every pixel in 0..runs.size { always_on.run(pixel, cycle) < cycle }
  }

  prove every pixel in 0..runs.size {
    (runs[pixel] == cycle) == always_on.stays_lit(pixel, 0, 1440)
  } by {
    run_stays_lit(always_on, pixel, 0, cycle)
    runs_come_round(always_on, pixel, 0, cycle)
  }
}

// A run that was still going after the overlap would have begun the cycle with a longer one.
proof fn no_run_is_missed(always_on: AlwaysOn, overlap: Int, longest: Int) {
  spec size = always_on.face.width * always_on.face.height
  spec cycle = cycle_length(always_on.dial.scene)

  require 0 <= overlap <= longest, overlap <= cycle
  require every pixel in 0..size {
    always_on.run(pixel, cycle) < cycle and always_on.run(pixel, min(overlap + 1, cycle)) <= overlap
  }

  require every pixel in 0..size {
    every minutes in 1..cycle + overlap + 1 { always_on.run(pixel, minutes) <= longest }
  }

  claim not always_on.has_run(longest + 1)
  claim not always_on.has_run(1440)

  prove every pixel in 0..size {
    every start in 0..1440 {
      not always_on.stays_lit(pixel, start, start + longest + 1)
        and not always_on.stays_lit(pixel, start, start + 1440)
    }
  } by {
    // A run in the day's second cycle, if it has one, is also in its first.
    first = start % cycle
    runs_come_round(always_on, pixel, first, first + longest + 1)
    runs_come_round(always_on, pixel, first, first + 1440)
    run_stays_lit(always_on, pixel, first, first + longest + 1)
    run_stays_lit(always_on, pixel, 0, min(overlap + 1, cycle))
  }
}
