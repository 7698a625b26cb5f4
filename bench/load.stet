// Times a designer's whole catalog: each face is previewed for a minute, given its always-on
// versions, and played through a day. The answers go to standard output, and the times to standard
// error. With --every-pixel, the checksums cover whole frames, for comparing two builds.
import dials { AlwaysOn, Dial, Face, Frame, Time }
import ./catalog

type Run {
  reads_every_pixel: Bool,
  checksum: u64 = 0,
  previewing: Duration = 0s,
  deriving: Duration = 0s,
  playing: Duration = 0s,
}

fn main() {
  var run = Run { reads_every_pixel: Env.args().any(arg => arg == "--every-pixel") }
  for at, face in catalog.faces() {
    run.preview(face, Time { hour: (10 + 7 * at) % 24, minute: (9 + 23 * at) % 60 })
    for budget in [25_000, 12_000, 4_000, 300] {
      always_on = run.derive(face, budget) catch refusal {
        Console.print("face {at}: {refusal}")
        continue
      }

      changes = always_on.simplified.size
      Console.print("face {at}: {always_on.peak_lit_pixels} of {budget}, by {changes} changes")
      if budget == 12_000 { run.play(always_on) }
    }

    Console.print("face {at}: checksum {run.checksum}")
  }

  Log.line(
    "previews {run.previewing.ms()} ms, deriving {run.deriving.ms()} ms, days {run.playing.ms()} ms"
  )
}

fn Run.preview(edit self, face: Face, from: Time) {
  start = Clock.monotonic()
  dial = Dial(face)
  for at in 0..60 * 60 {
    @show(dial.frame(Time { ..from, second: at / 60, millisecond: at % 60 * 1000 / 60 }))
  }

  @previewing += Clock.monotonic() - start
}

fn Run.derive(edit self, face: Face, budget: Int) -> AlwaysOn {
  start = Clock.monotonic()
  always_on = AlwaysOn(face, budget) catch refusal {
    @deriving += Clock.monotonic() - start
    fail refusal
  }

  @deriving += Clock.monotonic() - start
  always_on
}

fn Run.play(edit self, always_on: AlwaysOn) {
  start = Clock.monotonic()
  for minute in 0..24 * 60 {
    @show(always_on.frame(Time { hour: minute / 60, minute: minute % 60 }))
  }

  @playing += Clock.monotonic() - start
}

// Stands in for a display.
fn Run.show(edit self, frame: Frame) {
  step = if @reads_every_pixel { 1 } else { 10_007 }
  for at in 0..frame.pixels.size by step { @checksum = @checksum *% 31 +% u64(frame.pixels[at]) }
}
