// The plain way to protect a frame, written from README.md's words: a pixel at a time, by the
// minute of the day.
import /src/design { Face }
import /src/frames { Frame }

pub const steps_right = [0, 1, 1, 0, -1, -1, -1, 0, 1]
pub const steps_down = [0, 0, 1, 1, 1, 0, -1, -1, -1]
const resting_corners = [(0, 0), (1, 0), (1, 1), (0, 1)]

pub fn drift_used(face: Face, asked: Int) -> Int {
  var least = F64(asked)
  for shape in face.shapes {
    :hand(hand) = shape.form else continue
    if hand.unit is :second { continue }

    (x, y) = (shape.center.x, shape.center.y)
    (half_width, half_height) = (F64(face.width) / 2.0, F64(face.height) / 2.0)
    for edge in [half_width + x, half_width - x, half_height + y, half_height - y] {
      least = min(least, (edge - hand.length).floor())
    }
  }

  max(least, 0.0).to_int() else panic("a drift isn't a number")
}

pub fn protected(picture: Frame, minute: Int, drift: Int, resting: Bool) -> Frame {
  if drift == 0 and not resting { return picture }

  Frame { width, height, .. } = picture
  (right, down) = (drift * steps_right[minute % 9], drift * steps_down[minute % 9])
  var shown = Frame.black(width, height)
  for y in 0..height {
    for x in 0..width {
      if resting and (x % 2, y % 2) == resting_corners[minute % 4] { continue }

      if 0 <= x - right < width and 0 <= y - down < height {
        shown.pixels[y * width + x] = picture.pixels[(y - down) * width + x - right]
      }
    }
  }

  shown
}
