# dials
A Stet package that draws smooth watch faces from distance formulas, and derives a dim, always-on version that stays within a budget of lit pixels at every minute of the day. Any pixel that isn't pure black is *lit*, however faint.

Add it to a project with `stet add PATH/TO/THIS/FOLDER watch/dials`, and then:

```stet
import watch/dials { AlwaysOn, Color, Dial, Face, Glow, Hand, Ring, Shape, Ticks, Time }

fn main() {
  (white, blue) = (Color.hex(0xffffff), Color.hex(0x2ee6ff))
  glow = Glow { color: blue, radius: 12.0 }
  bezel = Ring { radius: 210.0, width: 10.0 }
  marks = Ticks { count: 12, inner: 170.0, outer: 195.0, width: 8.0 }
  hour = Hand { unit: :hour, length: 100.0, width: 16.0, tip_width: 10.0 }
  minute = Hand { unit: :minute, length: 160.0, width: 12.0, tip_width: 6.0 }
  shapes: List<Shape> = [
    Shape { name: "bezel", importance: 2, form: :ring(bezel), fill: blue, glow },
    Shape { name: "marks", importance: 4, form: :ticks(marks), fill: white },
    Shape { name: "hour hand", importance: 9, form: :hand(hour), fill: white },
    Shape { name: "minute hand", importance: 9, form: :hand(minute), fill: white },
  ]

  face = Face { width: 454, height: 454, shapes }
  time = Time { hour: 10, minute: 9 }
  awake = Dial(face).frame(time)  // Keep the Dial if you'll draw more than one frame.

  always_on = AlwaysOn(face, 5000)  // This fails with ImpossibleBudget if the hands can't fit.
  asleep = always_on.frame(time)
  Console.print("{awake.lit_pixels()} pixels are lit awake, and {asleep.lit_pixels()} asleep")
  for simplification in always_on.simplified { Console.print("{simplification}") }
}
```
```
48931 pixels are lit awake, and 4727 asleep
bezel: dropped
marks: hollowed out
```

A frame's `pixels` are `0x00RRGGBB` numbers, row by row, and `rgb_bytes()` gives them as bytes. [src/design.stet](src/design.stet) describes hands, rings, arcs, ticks, outlines and glows, and the range of each number. A number out of range panics, so check one that comes from outside with `Length.of(x)` or the like. Ticks that meet end to end leave a faint seam, so draw a bar through the middle as one tick that's off center.

A hand's `unit` is `:hour`, `:minute`, `:second` or `:hour24`. The last is a *24-hour hand*, which goes round once a day: it points up at midnight, right at 6:00, down at noon and left at 18:00. A face may have several, with or without an hour hand. The demo's neon face has one.

To see three faces beside their always-on versions, and four minutes of each with protection from burn-in, as PNG files in tmp/pictures:

    stet build demo/main.stet -o tmp/demo && tmp/demo tmp/pictures

## The always-on face
Its colors are dimmed to 50%, or to the percentage that you pass as `brightness`. It changes once a minute, so it has no second hand. A 24-hour hand is treated just as an hour hand is. If it's still over budget, the package raises a *pressure* from 0, and stops at the first that fits all day. Each shape has an importance from 1 to 100:

| When the pressure reaches | The shape |
|-|-|
| its importance | loses its glow |
| twice that | is hollowed out, to an outline 1.5 pixels wide |
| three times | is thinned, to a line 1 pixel wide |
| four times | is dropped, unless it's an hour, 24-hour or minute hand |

Under any pressure above 0, dark hands and ticks get a gray edge, since the pale dial behind them may be gone, and hollowing or thinning never leaves one in a dark color. A shape that glows and is thinner than a pixel is widened to one when it loses its glow, or under any pressure if it's a hand or a tick. `simplified` lists all these changes, apart from the dimming, and `face` is the result. If even the thinned hands don't fit, the failure's `needed` is a budget that would work.

An outline of width 0 and a glow of strength 0 count for nothing. They're left out of `face` without being listed, and the frames, the list, the peak and `needed` are those that you'd get without them. A glow of radius 0 isn't switched off, so like any shape that's only a glow, one that has nothing else leaves a hairline outline when that glow is removed.

A shape has *no paint* if it has no fill, and any outline or glow is switched off in that way. It stays unseen at every pressure, and is never brightened, widened, hollowed out or thinned. It's still listed as dropped when its turn comes. An hour, 24-hour or minute hand with no paint is never dropped, and limits the drift like any other. Black is paint, so black hands and ticks get the gray edge.

A hand's new color can be the very color of a dial that's still there, as when a white hand loses its black outline on a white dial. And a dial that gives way can uncover a disc of the hand's color, or a thinned hand can fit under a bar that's painted over it, or on a line of its own color that's beneath it. If a hand's round end is all that sticks out from a cover, thinning takes that away. So the package passes over a pressure that would hide a hand, whether it changed the hand, what's around it or both, and goes on until that shape gives way too.

A hand whose `tail` is longer than its `length` is kept in sight as it would be if it were turned end for end. So for a dial with noon at the top, draw the 24-hour hand as a tail. Any other hand is read by its front, and losing its counterweight hides nothing. Nor does losing paint that couldn't be seen, such as a black shadow on a black screen.

Keeping hands in sight has its limits:
- The dial gives way, and not the hand, however important the dial is. So much of the budget may go unused. To keep a dial, make it no more important than the hands, and don't put thin, dark hands on a mid-gray one.
- A hand is too faint if it has less contrast than two grays that are 48 levels apart before dimming, and less than it had in your design. That limit is fixed.
- A hand is hidden if a third of its length is lost at some time, or its tip is for most of the day, or its round end is and nothing else of it shows. So one that your design mostly covers can lose all the rest, if its end is covered too.
- A fine ring of a hand's color at just the radius of its tip counts as hiding that tip, and so can strip the face. A hand that's a few pixels longer or shorter avoids that.
- Hands are judged in 60 directions. An hour or 24-hour hand can hide between them, as under a diagonal bar.
- A line that's painted over a hand and is less than a pixel thick isn't taken to hide it, though it may. Nor is a glow.
- Each hand is judged without the others, so one can hide under another.
- Hands that differ only in width may look alike once they're thinned, even an hour and a 24-hour hand, so give them different lengths or colors.
- Only hands are kept in sight. Ticks can vanish into a gray dial though they're listed as brightened, and a black ring can vanish though only its glow is listed as removed.
- A hand that your own design hides, puts off the screen, or gives neither width nor glow is left to you, and a budget that it meets isn't refused. Under a black disc, the hands meet a budget of 0 with a black screen.

A color is *dark* if 3·red² + 6·green² + blue² is less than 92,160, in your own levels before dimming. So gray 5f5f5f and pure blue are dark, and gray 606060 and pure red aren't. One formula can't suit every screen, and this one is fixed. A color that's just above the limit may still be hard to see on yours, especially at a low `brightness`, so look at the face on the real display.

## Protection from burn-in
Pixels that never go dark burn the dial into the screen. So you can ask for drift, for resting, or for both, and for a report of the wear. With the face above:

```stet
  drifting = AlwaysOn(face, 5000, drift: 4)
  protected = AlwaysOn(face, 5000, drift: 4, resting: true)
  for each in [always_on, drifting, protected] {
    wear = each.wear()
    Console.print("drift {each.drift}: a run of {wear.longest_run}, {wear.never_dark} never dark")
  }
```
```
drift 0: a run of 1440, 1864 never dark
drift 4: a run of 1440, 24 never dark
drift 4: a run of 3, 0 never dark
```

Both are off unless you ask, and awake frames never change. Below, m is the minute of the day, from 0 to 1,439.

**Drift** moves the whole picture each minute, by a whole number of pixels d from 0 to 16. Any other panics, so check one from outside with `Drift.of(d)`. What moves off the screen is cut off, and the strip that's left behind is black.

| m % 9 | 0 | 1 | 2 | 3 | 4 | 5 | 6 | 7 | 8 |
|-|-|-|-|-|-|-|-|-|-|
| To the right | 0 | d | d | 0 | -d | -d | -d | 0 | d |
| Down | 0 | 0 | d | d | d | 0 | -d | -d | -d |

It never pushes a hand's tip off the screen. An hour, 24-hour or minute hand's *room* is the distance from its center to the nearest edge, less its length, rounded down. The result's `drift` is the one that's used: the least of what you asked for and each such hand's room, but never below 0. Room goes by the length alone, so drift can cut off some of a cap, a glow or a long tail, even on a hand that's read by its tail. And it's measured to the edges of the rectangle, so on a round screen a tip can still drift out of sight.

**Resting** divides the screen into blocks of 2 by 2 pixels, from its top left corner, and turns one pixel of each black. As m % 4 goes from 0 to 3, that's the top left, the top right, the bottom right and the bottom left. The picture drifts first, and then pixels rest.

The budget, `peak_lit_pixels` and `needed` all count the frames that you're shown, so protection may leave room for a richer face. Whether a hand is hidden is judged before drifting and resting. Protection isn't listed in `simplified`, and the shapes of `face` aren't moved.

**`wear()`** works on any always-on face. Its `longest_run` is the most minutes in a row for which any one pixel is lit, even through midnight. That's 1,440 if some pixel never goes dark, and 0 if nothing is ever lit. `never_dark` is how many pixels never go dark. It's worked out each time that you ask, and only then.

## Speed
Vector loops measure and paint 8 by 8 pixels at a time, and skip the shapes that can't reach them. A `Dial` keeps its still picture packed, and keeps what lies under the hands ready to paint on. So a frame unpacks the picture and paints little more than the hands. Making an `AlwaysOn` counts each minute's lit pixels without drawing its frame. It all runs on one core.

These times are for the demo's faces without a 24-hour hand, at 454 by 454 pixels, on an EPYC server with AVX-512. [bench/main.stet](bench/main.stet) measures them.

| To | Takes |
|-|-|
| Make a `Dial` and draw its first frame | 0.15 ms |
| Draw a frame | 20 to 25 µs |
| Draw an always-on frame | 11 to 14 µs |
| Make an `AlwaysOn` | 3.5 to 4.5 ms |
| Draw a frame with the plain renderer, `plain_frame` | 150 to 550 ms |

Protection was timed on a slower Xeon server, so this table has that machine's times without it too. The wear report draws twelve hours of frames, and more if it has to follow runs through midnight.

| To | Unprotected | With drift and resting |
|-|-|-|
| Draw an always-on frame | 21 to 23 µs | 43 to 46 µs |
| Make an `AlwaysOn` | 6 to 7 ms | 6.5 to 8 ms |
| Report the wear | 48 ms | 65 ms |

A face with a 24-hour hand has a whole day of different frames, where others have twelve hours. So making its `AlwaysOn` and reporting its wear take two to three times as long: about 1 s and a minute on the largest screen. Faces that have none don't pay for that.

[bench/load.stet](bench/load.stet) previews a catalog of 24 faces for a minute each, derives four always-on versions of each and plays one through a day. That takes about 1.8 s and 2.5 MB, and nearly twice as long with only AVX2. [bench/unusual.stet](bench/unusual.stet) times tiny, huge and crowded faces, and [bench/large_hands.stet](bench/large_hands.stet) a face 908 pixels a side with broad, shadowed hands. On the largest screen, 4096 by 4096, making an `AlwaysOn` for its simple face takes about 0.2 s. On the Xeon it takes 0.3 s with protection or without, a protected frame takes 15 ms, and the wear report about 20 s.

## What's proved
These hold for every face, budget and brightness, with any drift, and with resting or without.

**The budget**
- No frame that `AlwaysOn.frame` returns, at any time of day, lights more pixels than the budget. `peak_lit_pixels` is exactly the most that one lights.
- A budget is refused only if it's less than `needed`. That's exactly what the thinned hour, 24-hour and minute hands light by themselves, in their busiest minute, with the same protection.

**The frames**
- An always-on frame is the one that a `Dial` draws of the simplified `face`, at the hour and minute that you ask for, morning or afternoon. Drift and resting only move its pixels or turn them black, just as described above.
- The drift that's used is the least of what you asked for and each hour, 24-hour and minute hand's room, but never below 0. The room is worked out in 64-bit floats.
- With resting, no pixel is lit for four minutes in a row, even through midnight.
- Both numbers of the wear report are exactly those of the frames that `AlwaysOn.frame` returns through a day.

**The shapes**
- Each hour, 24-hour and minute hand is in the always-on face, with its pivot, length and tail unchanged. Each end is at least a pixel wide, unless you made it thinner, and then it's no thinner than that.
- All shapes follow the table above, at one pressure. Each keeps its glow, its fill and its form until their turn, apart from being widened. Then it takes the step, unless it has no paint or is already too thin: a shape that's 4 pixels thick or less isn't hollowed out. So no ring, arc or tick is dropped while one that's no more important is left.
- Under any pressure above 0, each hand and tick that has any paint has a fill or an outline that isn't dark. The limit for dark colors is scaled down to your `brightness`. That color makes up a pixel of the shape's thickness, or half of it, at both ends of a hand. Ticks, like hands, are never made thinner than a pixel.
- A shape that loses its glow is left at least a pixel thick, with a fill or an outline. So is a glowing hand or tick under any pressure above 0. On a ring or an arc, that paint may be black, or too fine to see.
- A shape with no paint is never given any, keeps its form, and has nothing listed for it until it's dropped. Every other shape that's kept still has some paint.
- At each pressure, what's left of a shape and what's listed for it are the same with switched-off paint as without.

**Panics**
- Drawing a frame, with a `Dial`, an `AlwaysOn` or `plain_frame`, never panics. Nor does `wear`, or making a `Dial` or an `AlwaysOn`, apart from one check at run time, that it keeps no more than 2³² tiles. Those would fill terabytes. Running out of memory isn't covered, and a number that's out of range still panics where you build the shape.

**Where the proofs stop.** These are only tested:
- That the picture looks right, and that the hands point the right way.
- That a hand can be seen against the rest of the face. Within the limits above it's tested on real frames, and [REVIEWS.md](REVIEWS.md) has faces that run into them.
- Which pressure is chosen: that it's the lowest that fits and hides no hand, and that switched-off paint doesn't change it.
- The dimming, and the exact colors, outlines and lines that are left.

The budget's proofs rest on [src/picture.stet](src/picture.stet), which says what each tile of a picture is. Drawing and counting are each proved to give that picture, and to leave out the same pixels for drift and resting, so they agree. The words that the claims about shapes, drift and resting use are in [src/promises.stet](src/promises.stet).

## What's only tested
- Each pixel's red, green and blue are within one level of the plain renderer's. The tests use random faces, degenerate shapes, deep piles of shapes, the largest screen, and the largest shapes that are still painted in 32-bit floats. The plain renderer is itself tested against areas and pixels that were worked out by hand.
- Every pixel, always-on face, list and count is exactly that of the untuned code in [tests/reference](tests/reference), on the catalog and on random faces.
- The pressure is the lowest that fits and hides no hand. The tests try every pressure with their own simplifier, which was written from the rules here and in NOTES.md, and count every minute's real frame. They use the package's own judgment of what's hidden. With protection, they drift and rest those frames in their own plain way.
- The list of what was simplified matches what changed, including the gray edge. It's only proved to be the list for the same pressure as the face.
- Both hands show against the rest of a whole face, and point at the time, at each budget down to the least. A hand that stands out from its dial still does, even if they share a color, whatever lies beneath the dial, wherever its pivot is, on a screen of any shape, and when it's drawn as a tail. So does all but a few pixels of one that has spokes painted over it, or lies along a line of any width. One whose round end is all that stands out still shows somewhere. Those tests read real frames, and don't ask the package what's hidden.
- A black shadow on a black screen changes no frame, whatever is painted over its hand. And nothing gives way for a glow or an outline of the dial's color, on a hand that's under a hub.
- A 24-hour hand points at the time, awake and always on. It's simplified and judged to be hidden just as an hour hand of the same looks is, and it stays in sight against a dial when it takes that hand's place.
- A thinned minute hand still shows at its tip when it rests, and when it drifts to the very edge of the screen. That's tried on one hand, in every direction.
- Whole faces have the same frames, lists, peaks and refusals with switched-off paint as without, at each budget down to the least.
- Shapes with no paint change no pixel, awake or always on, and no peak or refusal.
- Dark hands and ticks are brightened just when black ones are, and the others just when white ones are.
