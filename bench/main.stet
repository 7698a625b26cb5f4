// Times the package on the sample faces.
import dials { Dial, Time }
import extra/timing
import ../demo/faces

fn main() {
  times = timing.inputs(List.filled_by(60, at => {
    Time { hour: at * 5 % 24, minute: at * 7 % 60, second: at }
  }))

  for (name, face) in faces.all() {
    dial = Dial(face)
    report = timing.run((edit bench) => {
      bench.time("{name}: prepare and draw", times, time => Dial(face).frame(time).pixels[0])
      bench.time("{name}: frame", times, time => dial.frame(time).pixels[0])
    })

    Console.print(report.text())
    start = Clock.monotonic()
    lit = dials.plain_frame(face, Time { hour: 10, minute: 9 }).lit_pixels()
    Console.print("{name}: the plain renderer lit {lit} pixels in {Clock.monotonic() - start}\n")
  }
}
