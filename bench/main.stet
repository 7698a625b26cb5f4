// Times the package on the sample faces.
import dials { AlwaysOn, Dial, Time }
import extra/timing
import ../demo/faces

fn main() {
  times = timing.inputs(List.filled_by(60, at => {
    Time { hour: at * 5 % 24, minute: at * 7 % 60, second: at }
  }))

  budgets = timing.inputs([30_000, 12_000, 4_000])
  for (name, face) in faces.all() {
    dial = Dial(face)
    always_on = AlwaysOn(face, 12_000)
    protected = AlwaysOn(face, 12_000, drift: 4, resting: true)
    (unprotected_face, protected_face) = (timing.inputs([always_on]), timing.inputs([protected]))
    report = timing.run((edit bench) => {
      bench.time("{name}: prepare and draw", times, time => Dial(face).frame(time).pixels[0])
      bench.time("{name}: frame", times, time => dial.frame(time).pixels[0])
      bench.time("{name}: always-on frame", times, time => always_on.frame(time).pixels[0])
      bench.time(
        "{name}: derive always-on",
        budgets,
        budget => AlwaysOn(face, budget).peak_lit_pixels,
      )
      bench.time("{name}: protected frame", times, time => protected.frame(time).pixels[0])
      bench.time(
        "{name}: derive protected",
        budgets,
        budget => AlwaysOn(face, budget, drift: 4, resting: true).peak_lit_pixels,
      )
      bench.time("{name}: wear", unprotected_face, shown => shown.wear().longest_run)
      bench.time("{name}: protected wear", protected_face, shown => shown.wear().longest_run)
    })

    Console.print(report.text())
    start = Clock.monotonic()
    lit = dials.plain_frame(face, Time { hour: 10, minute: 9 }).lit_pixels()
    Console.print("{name}: the plain renderer lit {lit} pixels in {Clock.monotonic() - start}\n")
  }
}
