// A dial gives way before a hand is lost against it, or against a disc that it uncovers.
import dials { AlwaysOn, Color, Face, Outline, Point, Shape, Time }
import random { Rng }
import ../helpers/checks { listed }
import ../helpers/random_faces
import ../helpers/samples { black, disc, hand, ring, three_o_clock, watch }
import ../helpers/sight {
  edged_in_black, expect_hands_to_stay_in_sight, glowing, minute_length, seen_length,
  unpainted_hands,
}
import ../helpers/small_watches { layered_watch, watch_of_like_colors }

// Losing its glow is enough to bring this dial within the budget.
fn lasting_dial(rgb: u32) -> Shape { glowing(disc("dial", 20, 420.0, Color.hex(rgb)), 0x2ee6ff) }

test "white hands aren't stripped of their black edge while they're on a white dial" {
  face = watch([lasting_dial(0xffffff)] + unpainted_hands(12.0, 8.0).map(edged_in_black))
  expect seen_length(AlwaysOn(face, 145_000)) == minute_length
}

test "black hands aren't turned gray while they're on a gray dial" {
  (width, importance) = each((3.0, 90), (12.0, 9))
  painted = unpainted_hands(width, width).map(hand => Shape { ..hand, importance, fill: black })
  face = watch([lasting_dial(each(0xa0a0a0, 0xb0b0b8))] + painted)
  expect seen_length(AlwaysOn(face, 145_000)) == minute_length
}

const clock_budget = 25_000

// The small dial lies on a larger disc, which shows as a rim and is the more important.
fn cased_clock(case: u32, dial: u32) -> Face {
  shapes: List<Shape> = [
    ring("track", 1, 210.0, 16.0, Color.hex(0x3070c0)),
    disc("case", 8, 170.0, Color.hex(case)),
    disc("dial", 2, 156.0, Color.hex(dial)),
    hand(:hour, 10, 42.0, 8.0, 5.0),
    hand(:minute, 10, 66.0, 6.0, 4.0),
  ]

  Face { width: 454, height: 454, shapes }
}

test "white hands aren't left on the pale disc beneath their dial" {
  always_on = AlwaysOn(cased_clock(each(0xf0f0f0, 0xffffff), 0x102040), clock_budget)
  expect listed(always_on) == "track: dropped, case: hollowed out, dial: dropped"

  frame = always_on.frame(three_o_clock)
  expect frame.color_at(226, 190) == Color.hex(0x808080)
  expect frame.color_at(222, 190) == black
  expect frame != always_on.frame(Time { hour: 7, minute: 40 })
}

test "a disc that the hands still show on is kept" {
  always_on = AlwaysOn(cased_clock(0x404040, 0x102040), clock_budget)
  expect listed(always_on) == "track: dropped, dial: hollowed out"
  expect always_on.frame(three_o_clock).color_at(222, 190) == Color.hex(0x202020)
}

test "a pale disc is kept beneath a dial that hid the hands already" {
  always_on = AlwaysOn(cased_clock(0xf0f0f0, 0xffffff), clock_budget)
  expect listed(always_on) == "track: dropped, dial: hollowed out"
}

test "a pale disc is kept beneath a dial that was painted over the hands" {
  var face = cased_clock(0xf0f0f0, 0x102040)
  dial = face.shapes.remove(2)
  face.shapes.push(dial)
  expect listed(AlwaysOn(face, clock_budget)) == "track: dropped, dial: hollowed out"
}

// Only their black edges show the hands, and the dial outlasts those.
fn white_clock() -> List<Shape> {
  outline = Outline { color: black, width: 2.0 }
  [
    disc("dial", 10, 170.0, Color.hex(0xffffff)),
    ring("rim", 5, 90.0, 6.0, Color.hex(0x808080)),
    Shape { ..hand(:hour, 2, 42.0, 8.0, 8.0), outline },
    Shape { ..hand(:minute, 2, 66.0, 8.0, 8.0), outline },
  ]
}

// The hands turn about the top left corner of the pixel at (x, y). Once they're thinned, each
// covers half of the pixels on either side of it.
fn expect_dial_to_give_way(face: Face, x: Int, y: Int) {
  always_on = AlwaysOn(face, clock_budget)
  frame = always_on.frame(three_o_clock)
  half_lit = Color.hex(0x404040)
  expect frame.color_at(x, y - 60) == half_lit and frame.color_at(x + 3, y - 60) == black
  expect frame.color_at(x + 36, y) == half_lit and frame.color_at(x + 36, y + 3) == black
  expect listed(always_on) == "dial: hollowed out, rim: dropped, hour: thinned, minute: thinned"
}

test "hands aren't lost on a dial that's away from the middle of the screen" {
  shapes = white_clock().map(shape => Shape { ..shape, center: Point { x: 120.0, y: 120.0 } })
  expect_dial_to_give_way(Face { width: 454, height: 454, shapes }, 347, 347)
}

test "hands aren't lost on a dial when the screen isn't square" {
  (width, height) = each((192, 490), (490, 192))
  expect_dial_to_give_way(Face { width, height, shapes: white_clock() }, width / 2, height / 2)
}

test "a hand that stands out from its dial still does at each budget, in any colors" (seed: u64) {
  set_time_limit(120s)
  var rng = random.new(seed)
  face = watch_of_like_colors(edit rng)
  expect_hands_to_stay_in_sight(edit rng, face)
}

test "a hand that stands out stays in sight, whatever lies beneath its dial" (seed: u64) {
  set_time_limit(120s)
  var rng = random.new(seed)
  face = layered_watch(edit rng)
  expect_hands_to_stay_in_sight(edit rng, face)
}

test "a 24-hour hand that takes the hour hand's place stays in sight on its dial" (seed: u64) {
  set_time_limit(120s)
  var rng = random.new(seed)
  face = if rng.chance(0.5) { watch_of_like_colors(edit rng) } else { layered_watch(edit rng) }
  expect_hands_to_stay_in_sight(edit rng, random_faces.with_24_hour_hands(face))
}

// Puts a square face anywhere on a screen that's much wider than it's high, or the other way round.
fn moved(edit rng: Rng, face: Face) -> Face {
  (long, short) = (80 + rng.below(80), rng.below(30))
  (across, down) = if rng.chance(0.5) { (long, short) } else { (short, long) }
  center = Point { x: F64(across) * (rng.float() - 0.5), y: F64(down) * (rng.float() - 0.5) }
  shapes = face.shapes.map(shape => Shape { ..shape, center })
  Face { width: face.width + across, height: face.height + down, shapes }
}

test "a hand stays in sight wherever its pivot is, on a screen of any shape" (seed: u64) {
  set_time_limit(120s)
  var rng = random.new(seed)
  for face in [watch_of_like_colors(edit rng), layered_watch(edit rng)] {
    placed = moved(edit rng, face)
    expect_hands_to_stay_in_sight(edit rng, placed)
  }
}
