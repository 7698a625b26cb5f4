// Decides whether a pressure hides a hand, by NOTES.md's rule and in its words. A hand's new color
// is chosen to show on black, so it may be the very color of a dial that's still there. A dial that
// gives way may uncover a disc of the hand's color, and a thinned hand may fit under a cover, or on
// a line that's beneath it.
import ./contrast { one_level }
import ./design { Face, Point }
import ./formulas { Heading, Place }
import ./scene { too_many_grounds }
import ./simplify { Brightness, Pressure }
import ./spots { PaintedHand, Spot, Surroundings }

// A hand is looked at in this many directions, and at this many spots along its length.
const directions = 60
const spots_per_hand = 12

// A hairline that's read by its end has to show for this many pixels.
const min_stub = 3.0

// Says whether a pressure makes a hand that tells the time too faint to see against the rest of the
// face. It doesn't count where the hand was designed that faint, or would be that faint on black.
pub fn hides_a_hand(face: Face, pressure: Pressure, brightness: Brightness) -> Bool {
  claim never panics except [too_many_grounds]
  claim terminates

  if pressure == 0 { return false }

  var hands = List<Versions>()
  for at, shape in face.shapes {
    if PaintedHand.of(shape, 0, brightness) is some(designed)
        and PaintedHand.of(shape, pressure, brightness) is some(pressed) {
      hands.push(Versions { designed, pressed })
    }

    // Hands that follow one another have the same surroundings, so they're judged together.
    if hands.is_empty() or face.shapes.get(at + 1)?.form is some(:hand(_)) { continue }

    var judge = Judge {
      face,
      at,
      brightness,
      pressed: Surroundings(face, at, pressure, brightness),
    }

    for hand in hands {
      if judge.finds_hidden(hand) { return true }
    }

    hands.clear()
  }

  false
}

// A hand with no pressure, and under one. It's dimmed either way. The two may be the same, since a
// hand can be hidden by a change to what's around it.
data Versions { designed: PaintedHand, pressed: PaintedHand }

// Judges hands that are painted at one position in a face.
type Judge {
  face: read Face,
  at: Size,
  brightness: Brightness,
  pressed: Surroundings,
  designed: Surroundings? = none,  // Only `designed_contrast` uses this, and it fills it in.
} where at <= face.shapes.size

// A spot that's faint under the pressure, and the contrast that it has left.
data Faint { spot: Spot, left: F64 }

// A hand's last spot, when it's faint both on the pixels beneath it and against what's beside it.
type FaintTip = [Faint; 2]

fn Judge.finds_hidden(edit self, hand: Versions) -> Bool {
  Point { x, y } = hand.pressed.shape.center
  var tips = List<FaintTip>()
  for direction in 0..directions {
    pivot = Place { x, y, heading: Heading(360.0 * F64(direction) / F64(directions)) }
    faint = @faint_spots(hand, pivot)
    if @loses_a_third(hand, faint) or @loses_round_end(hand, pivot, faint) { return true }
    if @faint_tip(hand, faint) is some(tip) { tips.push(tip) }
  }

  @loses_tip(hand, tips)
}

// Says that a third of a hand's spots are lost, in one direction.
fn Judge.loses_a_third(edit self, hand: Versions, faint: [Faint?]) -> Bool {
  is_a_third(faint.count(each => each is not none))
    and is_a_third(faint.count(each => each is some(spot) and @is_lost(hand, spot)))
}

fn is_a_third(count: Int) -> Bool { count >= spots_per_hand / 3 }

// Says that a tip is lost in most directions. One that only passes over an hour mark can be read.
fn Judge.loses_tip(edit self, hand: Versions, tips: [FaintTip]) -> Bool {
  is_most(tips.size) and is_most(tips.count(tip => tip.all(spot => @is_lost(hand, spot))))
}

fn is_most(count: Int) -> Bool { count > directions / 2 }

// Says that all of a hand is faint in one direction, though its round end stood out on the screen.
fn Judge.loses_round_end(edit self, hand: Versions, pivot: Place, faint: [Faint?]) -> Bool {
  length = hand.pressed.form.length
  stub = Spot { pivot, along: max(length - min_stub, 0.0) }
  end = Spot { pivot, along: length, part: :round_end }
  faint.all(each => each is not none)
    and @pressed.is_on_screen(end)
    and [stub, end].all(spot => @as_faint(hand, spot) is not none)
    and [stub, end].any(spot => @designed_contrast(hand, spot) >= @pressed.limit)
}

// Has an entry for each spot from the pivot to the tip, which is none if that spot isn't faint.
fn Judge.faint_spots(self, hand: Versions, pivot: Place) -> List<Faint?> {
  List.filled_by(spots_per_hand, at => {
    along = hand.pressed.form.length * (F64(at) + 0.5) / F64(spots_per_hand)
    @as_faint(hand, Spot { pivot, along })
  })
}

fn Judge.faint_tip(self, hand: Versions, faint: [Faint?]) -> FaintTip? {
  last = try (try faint.last())
  [last, try @as_faint(hand, Spot { ..last.spot, part: :tip })]
}

// A spot is faint if its contrast is under the limit, and less than it would be on black.
fn Judge.as_faint(self, hand: Versions, spot: Spot) -> Faint? {
  left = @pressed.contrast_at(hand.pressed, spot)
  is_faint = left < @pressed.limit and left < hand.pressed.contrast_on_black(spot)
  if is_faint { Faint { spot, left } } else { none }
}

// A faint spot is lost if it had more contrast as designed, and that was more than one level.
fn Judge.is_lost(edit self, hand: Versions, faint: Faint) -> Bool {
  max(faint.left, one_level * @pressed.limit) < @designed_contrast(hand, faint.spot)
}

// The first call draws the design, which takes a whole frame. Few hands come near to being hidden,
// so each rule above sees that enough is faint before it asks what's lost.
fn Judge.designed_contrast(edit self, hand: Versions, spot: Spot) -> F64 {
  around = @designed.take() else Surroundings(@face, @at, 0, @brightness)
  found = around.contrast_at(hand.designed, spot)
  @designed = around
  found
}
