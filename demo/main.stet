// Draws the sample faces, and saves them as PNG files in the folder that it's given.
import dials { Dial, Time }
import io
import ./faces
import ./picture

fn main() -> u8 {
  [argument] = Env.args() else {
    Log.line("usage: demo FOLDER")
    return 2
  }

  folder: Path = "{argument}"
  io.make_folders(folder)
  time = Time { hour: 10, minute: 9, second: 36 }
  for (name, face) in faces.all() {
    io.save("{folder}/{name}.png", picture.png(Dial(face).frame(time)))
  }

  0
}
