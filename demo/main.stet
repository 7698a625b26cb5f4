// Saves a picture of each sample face, beside its always-on versions for smaller and smaller
// budgets, and prints what was simplified. A second picture shows it protected from burn-in.
import dials { AlwaysOn, Dial, Face, Frame, Time }
import io
import ./faces
import ./picture

const time = Time { hour: 10, minute: 9, second: 36 }
const budgets = [30_000, 12_000, 4_000, 300]
const protected_budget = 12_000

fn main() -> u8 {
  [folder] = Env.args() else {
    Log.line("usage: demo FOLDER")
    return 2
  }

  io.make_folders("{folder}")
  for (name, face) in faces.all() {
    io.save("{folder}/{name}.png", picture.png(picture.side_by_side(versions(name, face))))
    minutes = picture.side_by_side(protected_minutes(name, face))
    io.save("{folder}/{name}-protected.png", picture.png(minutes))
  }

  0
}

fn versions(name: Str, face: Face) -> List<Frame> {
  var frames: List<Frame> = [Dial(face).frame(time)]
  for budget in budgets {
    always_on = AlwaysOn(face, budget) catch refusal {
      Console.print("{name}: {refusal}")
      continue
    }

    Console.print("{name}: at most {always_on.peak_lit_pixels} pixels are lit, of {budget}")
    for simplification in always_on.simplified { Console.print("  {simplification}") }
    frames.push(always_on.frame(time))
  }

  frames
}

// In four minutes in a row, each pixel rests once.
fn protected_minutes(name: Str, face: Face) -> List<Frame> {
  protected = AlwaysOn(face, protected_budget, drift: 6, resting: true)
  Console.print("{name}: with resting and a drift of {protected.drift}, {wear_of(protected)}")
  Console.print("{name}: with neither, {wear_of(AlwaysOn(face, protected_budget))}")
  List.filled_by(4, later => protected.frame(Time { ..time, minute: time.minute + later }))
}

fn wear_of(always_on: AlwaysOn) -> Text {
  wear = always_on.wear()
  "the longest run is {wear.longest_run} minutes, and {wear.never_dark} pixels never go dark"
}
