// The plain way to protect a frame, written from README.md's words: a pixel at a time, by the
// minute of the day.
import /src/always_on { AlwaysOn, Wear }
import /src/design { Face, Time }
import /src/frames { Frame }

pub const steps_right = [0, 1, 1, 0, -1, -1, -1, 0, 1]
pub const steps_down = [0, 0, 1, 1, 1, 0, -1, -1, -1]
const resting_corners = [(0, 0), (1, 0), (1, 1), (0, 1)]

pub fn drift_used(face: Face, asked: Int) -> Int {
  var least = F64(asked)
  for shape in face.shapes {
    :hand(hand) = shape.form else continue
    if hand.unit is :second { continue }

    (x, y) = (shape.center.x, shape.center.y)
    (half_width, half_height) = (F64(face.width) / 2.0, F64(face.height) / 2.0)
    for edge in [half_width + x, half_width - x, half_height + y, half_height - y] {
      least = min(least, (edge - hand.length).floor())
    }
  }

  max(least, 0.0).to_int() else panic("a drift isn't a number")
}

pub fn protected(picture: Frame, minute: Int, drift: Int, resting: Bool) -> Frame {
  if drift == 0 and not resting { return picture }

  Frame { width, height, .. } = picture
  (right, down) = (drift * steps_right[minute % 9], drift * steps_down[minute % 9])
  var shown = Frame.black(width, height)
  for y in 0..height {
    for x in 0..width {
      if resting and (x % 2, y % 2) == resting_corners[minute % 4] { continue }

      if 0 <= x - right < width and 0 <= y - down < height {
        shown.pixels[y * width + x] = picture.pixels[(y - down) * width + x - right]
      }
    }
  }

  shown
}

// Watches each pixel through two whole days.
pub fn wear(always_on: AlwaysOn) -> Wear {
  day = List.filled_by(1440, minute => always_on.frame(Time {
    hour: minute / 60,
    minute: minute % 60,
  }))

  var longest_run = 0, never_dark = 0
  for at in 0..day[0].pixels.size {
    var run = 0
    for minute in 0..2 * 1440 {
      run = if day[minute % 1440].pixels[at] == 0 { 0 } else { run + 1 }
      longest_run = max(longest_run, min(run, 1440))
    }

    if run == 2 * 1440 { never_dark += 1 }
  }

  Wear { longest_run, never_dark }
}
