import random
import ../tests/reference/burn_in

// No two pixels have the same color, and none is black.
fn numbered(width: Int, height: Int) -> Frame {
  Frame { width, height, pixels: List.filled_by(width * height, at => u32(at + 1)) }
}

fn shown(take picture: Frame, protection: Protection, minute: Int) -> Frame {
  var frame = picture
  protection.view(minute).apply(edit frame)
  frame
}

test "the picture drifts, and then the screen's pixels rest" {
  picture = numbered(3, 3)
  expect shown(picture, Protection {}, 2) == picture
  expect shown(picture, Protection { drift: 1 }, 2).pixels == [0, 0, 0, 0, 1, 2, 0, 4, 5]
  expect shown(picture, Protection { resting: true }, 4).pixels == [0, 2, 0, 4, 5, 6, 0, 8, 0]
  expect shown(picture, Protection { drift: 1, resting: true }, 5).pixels
    == [2, 0, 0, 5, 6, 0, 8, 0, 0]
}

test "any frame is protected as it is in the plain way, however narrow" (
  protection: Protection,
  seed: u64,
) {
  var rng = random.new(seed)
  picture = numbered(1 + rng.below(1 + rng.below(50)), 1 + rng.below(1 + rng.below(50)))
  first = rng.below(1440 - 36)
  for minute in first..first + 36 {
    expect shown(picture, protection, minute)
      == burn_in.protected(picture, minute, protection.drift, protection.resting)
  }
}
