// Saves a picture of each sample face, beside its always-on versions for smaller and smaller
// budgets, and prints what was simplified.
import dials { AlwaysOn, Dial, Face, Frame, Time }
import io
import ./faces
import ./picture

const time = Time { hour: 10, minute: 9, second: 36 }
const budgets = [30_000, 12_000, 4_000, 300]

fn main() -> u8 {
  [folder] = Env.args() else {
    Log.line("usage: demo FOLDER")
    return 2
  }

  io.make_folders("{folder}")
  for (name, face) in faces.all() {
    io.save("{folder}/{name}.png", picture.png(picture.side_by_side(versions(name, face))))
  }

  0
}

fn versions(name: Str, face: Face) -> List<Frame> {
  var frames: List<Frame> = [Dial(face).frame(time)]
  for budget in budgets {
    always_on = AlwaysOn(face, budget) catch refusal {
      Console.print("{name}: {refusal}")
      continue
    }

    Console.print("{name}: at most {always_on.peak_lit_pixels} pixels are lit, of {budget}")
    for simplification in always_on.simplified { Console.print("  {simplification}") }
    frames.push(always_on.frame(time))
  }

  frames
}
