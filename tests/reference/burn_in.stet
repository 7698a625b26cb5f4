// The plain way to protect a frame, written from README.md's words: a pixel at a time, by the
// minute of the day.
import /src/frames { Frame }

const steps_right = [0, 1, 1, 0, -1, -1, -1, 0, 1]
const steps_down = [0, 0, 1, 1, 1, 0, -1, -1, -1]
const resting_corners = [(0, 0), (1, 0), (1, 1), (0, 1)]

pub fn protected(picture: Frame, minute: Int, drift: Int, resting: Bool) -> Frame {
  if drift == 0 and not resting { return picture }

  Frame { width, height, .. } = picture
  (right, down) = (drift * steps_right[minute % 9], drift * steps_down[minute % 9])
  var shown = Frame.black(width, height)
  for y in 0..height {
    for x in 0..width {
      if resting and (x % 2, y % 2) == resting_corners[minute % 4] { continue }

      if 0 <= x - right < width and 0 <= y - down < height {
        shown.pixels[y * width + x] = picture.pixels[(y - down) * width + x - right]
      }
    }
  }

  shown
}
