# dials
This Stet package is for people who design watch faces. You describe a face as hands, rings, arcs and tick marks, and it draws smooth frames of that face for any time of day.

It also makes the face's *always-on* version, for a display that stays on while the watch sleeps. Such a display spends power on every *lit* pixel, which is any that isn't pure black, however faint. You give a budget of lit pixels, and the package dims the face and simplifies its less important shapes until every minute of the day fits. It never drops the hour and minute hands, and it tells you what it changed.

## A first face
Make a project, unless you have one, and add the package to it:

    stet new my_watch tool empty && cd my_watch
    stet add PATH/TO/THIS/FOLDER watch/dials

Then save this program as src/main.stet, and run it with `stet run src/main.stet`.

```stet
import watch/dials { AlwaysOn, Color, Dial, Face, Glow, Hand, Ring, Shape, Ticks, Time }

fn main() {
  (white, blue) = (Color.hex(0xffffff), Color.hex(0x2ee6ff))
  glow = Glow { color: blue, radius: 12.0 }
  bezel = Ring { radius: 210.0, width: 10.0 }
  marks = Ticks { count: 12, inner: 170.0, outer: 195.0, width: 8.0 }
  hour = Hand { unit: :hour, length: 100.0, width: 16.0, tip_width: 10.0 }
  minute = Hand { unit: :minute, length: 160.0, width: 12.0, tip_width: 6.0 }
  shapes: List<Shape> = [
    Shape { name: "bezel", importance: 2, form: :ring(bezel), fill: blue, glow },
    Shape { name: "marks", importance: 4, form: :ticks(marks), fill: white },
    Shape { name: "hour hand", importance: 9, form: :hand(hour), fill: white },
    Shape { name: "minute hand", importance: 9, form: :hand(minute), fill: white },
  ]

  face = Face { width: 454, height: 454, shapes }
  time = Time { hour: 10, minute: 9 }
  awake = Dial(face).frame(time)  // Keep the Dial if you'll draw more than one frame.

  always_on = AlwaysOn(face, 5000)  // This fails with ImpossibleBudget if the hands can't fit.
  asleep = always_on.frame(time)
  Console.print("{awake.lit_pixels()} pixels are lit awake, and {asleep.lit_pixels()} asleep")
  for simplification in always_on.simplified { Console.print("{simplification}") }
}
```

It prints this:

```
48931 pixels are lit awake, and 4727 asleep
bezel: dropped
marks: hollowed out
```

A `Face` is a list of shapes, which are painted in order over black. Each shape has a form, and may have a fill, an outline and a glow. Its importance, from 1 to 100, says how long it keeps its looks when the budget is tight. Lengths are in pixels. [src/design.stet](src/design.stet) describes each form, and the range of each number. A number out of range panics, so check one that comes from outside with `Length.of(x)` or the like.

A hand's `unit` is `:hour`, `:minute`, `:second` or `:hour24`. The last is a *24-hour hand*, which goes round once a day: it points up at midnight, right at 6:00, down at noon and left at 18:00. A face may have several, with or without an hour hand.

A `Dial` draws the face awake, and an `AlwaysOn` draws it asleep. Both return a `Frame`, whose `pixels` are `0x00RRGGBB` numbers, row by row. Its `rgb_bytes()` gives them as bytes.

The demo draws three faces beside their always-on versions, and four minutes of each with protection from burn-in. Run this in the package's folder, and look at the PNG files in tmp/pictures:

    stet build demo/main.stet -o tmp/demo && tmp/demo tmp/pictures

## The always-on face
The always-on face is dimmed to 50%, or to the percentage that you pass as `brightness`. It changes once a minute, so it has no second hand. If it's still over budget, the package raises a *pressure* from 0, and stops at the first that fits all day. Each shape gives way in steps:

| When the pressure reaches | The shape |
|-|-|
| its importance | loses its glow |
| twice that | is hollowed out, to an outline 1.5 pixels wide |
| three times | is thinned, to a line 1 pixel wide |
| four times | is dropped, unless it's an hour, 24-hour or minute hand |

The package also keeps the hands in sight, within [some limits](#keeping-hands-in-sight). It gives dark hands a gray edge, and it passes over a pressure that would hide a hand. A 24-hour hand is treated just as an hour hand is.

The result's `face` is what's left of yours, and `simplified` lists each change apart from the dimming. Its `peak_lit_pixels` is the most that any of its frames lights. If even the thinned hands don't fit, `AlwaysOn` fails with `ImpossibleBudget`, whose `needed` is a budget that would work.

## Protection from burn-in
Pixels that never go dark burn the dial into the screen. So you can ask for drift, for resting, or for both, and for a report of the wear. Add these lines to the end of the first example's `main`:

```stet
  drifting = AlwaysOn(face, 5000, drift: 4)
  protected = AlwaysOn(face, 5000, drift: 4, resting: true)
  for each in [always_on, drifting, protected] {
    wear = each.wear()
    Console.print("drift {each.drift}: a run of {wear.longest_run}, {wear.never_dark} never dark")
  }
```

They print this:

```
drift 0: a run of 1440, 1864 never dark
drift 4: a run of 1440, 24 never dark
drift 4: a run of 3, 0 never dark
```

Drift and resting are off unless you ask, and awake frames never change. Below, m is the minute of the day, from 0 to 1,439.

**Drift** moves the whole picture each minute, by a whole number of pixels d from 0 to 16. Any other panics, so check one from outside with `Drift.of(d)`. What moves off the screen is cut off, and the strip that's left behind is black.

| m % 9 | 0 | 1 | 2 | 3 | 4 | 5 | 6 | 7 | 8 |
|-|-|-|-|-|-|-|-|-|-|
| To the right | 0 | d | d | 0 | -d | -d | -d | 0 | d |
| Down | 0 | 0 | d | d | d | 0 | -d | -d | -d |

It never pushes a hand's tip off the screen. An hour, 24-hour or minute hand's *room* is the distance from its center to the nearest edge, less its length, rounded down. The result's `drift` is the one that's used: the least of what you asked for and each such hand's room, but never below 0. Room goes by the length alone, so drift can cut off some of a cap, a glow or a long tail, even on a hand that's read by its tail. And it's measured to the edges of the rectangle, so on a round screen a tip can still drift out of sight.

**Resting** divides the screen into blocks of 2 by 2 pixels, from its top left corner, and turns one pixel of each black. As m % 4 goes from 0 to 3, that's the top left, the top right, the bottom right and the bottom left. The picture drifts first, and then pixels rest.

The budget, `peak_lit_pixels` and `needed` all count the frames that you're shown, so protection may leave room for a richer face. Whether a hand is hidden is judged before drifting and resting. Protection isn't listed in `simplified`, and the shapes of `face` aren't moved.

**`wear()`** works on any always-on face. Its `longest_run` is the most minutes in a row for which any one pixel is lit, even through midnight. That's 1,440 if some pixel never goes dark, and 0 if nothing is ever lit. `never_dark` is how many pixels never go dark. It's worked out each time that you ask, and only then.

## What's proved
The compiler proves that these rules hold for every face, budget and brightness, with any drift, and with resting or without. [The fine print](#the-fine-print) defines dark colors, switched-off paint and a shape with no paint.

**The budget**
- No frame that `AlwaysOn.frame` returns, at any time of day, lights more pixels than the budget. `peak_lit_pixels` is exactly the most that one lights.
- A budget is refused only if it's less than `needed`. That's exactly what the thinned hour, 24-hour and minute hands light by themselves, in their busiest minute, with the same protection.

**The frames**
- An always-on frame is the one that a `Dial` draws of the simplified `face`, at the hour and minute that you ask for, morning or afternoon. Drift and resting only move its pixels or turn them black, just as described above.
- The drift that's used is the least of what you asked for and each hour, 24-hour and minute hand's room, but never below 0. The room is worked out in 64-bit floats.
- With resting, no pixel is lit for four minutes in a row, even through midnight.
- Both numbers of the wear report are exactly those of the frames that `AlwaysOn.frame` returns through a day.

**The shapes**
- Each hour, 24-hour and minute hand is in the always-on face, with its pivot, length and tail unchanged. Each end is at least a pixel wide, unless you made it thinner, and then it's no thinner than that.
- All shapes follow [the table of steps](#the-always-on-face), at one pressure. Each keeps its glow, its fill and its form until their turn, apart from being widened. Then it takes the step, unless it has no paint or is already too thin: a shape that's 4 pixels thick or less isn't hollowed out. So no ring, arc or tick is dropped while one that's no more important is left.
- Under any pressure above 0, each hand and tick that has any paint has a fill or an outline that isn't dark. The limit for dark colors is scaled down to your `brightness`. That color makes up a pixel of the shape's thickness, or half of it, at both ends of a hand. Ticks, like hands, are never made thinner than a pixel.
- A shape that loses its glow is left at least a pixel thick, with a fill or an outline. So is a glowing hand or tick under any pressure above 0. On a ring or an arc, that paint may be black, or too fine to see.
- A shape with no paint is never given any, keeps its form, and has nothing listed for it until it's dropped. Every other shape that's kept still has some paint.
- At each pressure, what's left of a shape and what's listed for it are the same with switched-off paint as without.

**Panics**
- Drawing a frame, with a `Dial`, an `AlwaysOn` or `plain_frame`, never panics. Nor does `wear`, or making a `Dial` or an `AlwaysOn`, apart from one check at run time, that it keeps no more than 2³² tiles. Those would fill terabytes. Running out of memory isn't covered, and a number that's out of range still panics where you build the shape.

The budget's proofs rest on [src/picture.stet](src/picture.stet), which says what each tile of a picture is. Drawing and counting are each proved to give that picture, and to leave out the same pixels for drift and resting, so they agree. The words that the claims about shapes, drift and resting use are in [src/promises.stet](src/promises.stet).

## What's only tested
**The picture**
- The picture looks right, and the hands point the right way, awake and always on. That includes a 24-hour hand.
- Each pixel's red, green and blue are within one level of the plain renderer's. The tests use random faces, degenerate shapes, deep piles of shapes, the largest screen, and the largest shapes that are still painted in 32-bit floats. The plain renderer is itself tested against areas and pixels that were worked out by hand.
- Every pixel, always-on face, list and count is exactly that of the untuned code in [tests/reference](tests/reference), on the catalog and on random faces.

**The simplifying**
- The pressure is the lowest that fits and hides no hand. The tests try every pressure with their own simplifier, which was written from the rules here and in NOTES.md, and count every minute's real frame. They use the package's own judgment of what's hidden. With protection, they drift and rest those frames in their own plain way.
- The dimming is right, and so are the exact colors, outlines and lines that are left.
- The list of what was simplified matches what changed, including the gray edge. It's only proved to be the list for the same pressure as the face.
- Dark hands and ticks are brightened just when black ones are, and the others just when white ones are.
- Switched-off paint doesn't change which pressure is chosen. Whole faces have the same frames, lists, peaks and refusals with it as without, at each budget down to the least.
- Shapes with no paint change no pixel, awake or always on, and no peak or refusal.

**Keeping hands in sight,** within the limits below
- Both hands show against the rest of a whole face, and point at the time, at each budget down to the least. A hand that stands out from its dial still does, even if they share a color, whatever lies beneath the dial, wherever its pivot is, on a screen of any shape, and when it's drawn as a tail. So does all but a few pixels of one that has spokes painted over it, or lies along a line of any width. One whose round end is all that stands out still shows somewhere. Those tests read real frames, and don't ask the package what's hidden.
- A 24-hour hand is simplified and judged to be hidden just as an hour hand of the same looks is, and it stays in sight against a dial when it takes that hand's place.
- A thinned minute hand still shows at its tip when it rests, and when it drifts to the very edge of the screen. That's tried on one hand, in every direction.
- A black shadow on a black screen changes no frame, whatever is painted over its hand. And nothing gives way for a glow or an outline of the dial's color, on a hand that's under a hub.

## Speed
Vector loops measure and paint 8 by 8 pixels at a time, and skip the shapes that can't reach them. A `Dial` paints its still shapes once, so a frame paints little more than the hands. Making an `AlwaysOn` counts each minute's lit pixels without drawing its frame. It all runs on one core.

[bench/main.stet](bench/main.stet) measured these times on an AMD EPYC server with AVX-512, for the demo's faces at 454 by 454 pixels. A 24-hour hand gives a face a whole day of different frames to count, where others have twelve hours.

| To | Diver and station | Neon, which has a 24-hour hand |
|-|-|-|
| Make a `Dial` and draw its first frame | 0.15 ms | 0.2 ms |
| Draw a frame | 25 µs | 35 µs |
| Draw an always-on frame | 14 µs | 15 µs |
| Draw one with drift and resting | 28 µs | 30 µs |
| Make an `AlwaysOn` | 4 to 5 ms | 8 ms |
| Report the wear, unprotected or protected | 30 to 50 ms | 75 to 100 ms |
| Draw a frame with the plain renderer, `plain_frame` | 250 to 600 ms | 400 ms |

Larger screens take much longer. At 4096 by 4096, making an `AlwaysOn` for a simple face takes 0.15 s, and its wear report with protection takes 8 s. A 24-hour hand makes each two to three times as long. The other programs in [bench](bench) time such faces, tiny and crowded ones, and a whole catalog, which takes nearly twice as long with only AVX2.

## The fine print
### Paint
Under any pressure above 0, dark hands and ticks get a gray edge, since the pale dial behind them may be gone, and hollowing or thinning never leaves one in a dark color. They're listed as brightened.

A color is *dark* if 3·red² + 6·green² + blue² is less than 92,160, in your own levels before dimming. So gray 5f5f5f and pure blue are dark, and gray 606060 and pure red aren't. One formula can't suit every screen, and this one is fixed. A color that's just above the limit may still be hard to see on yours, especially at a low `brightness`, so look at the face on the real display.

A shape that glows and is thinner than a pixel is widened to one when it loses its glow, or under any pressure if it's a hand or a tick. A shape that's only a glow leaves a hairline outline when that glow is removed.

An outline of width 0 and a glow of strength 0 are *switched off*, and count for nothing. They're left out of `face` without being listed, and the frames, the list, the peak and `needed` are those that you'd get without them. A glow of radius 0 isn't switched off, so it too can leave an outline.

A shape has *no paint* if it has no fill, and any outline or glow is switched off. It stays unseen at every pressure, and is never brightened, widened, hollowed out or thinned. It's still listed as dropped when its turn comes. An hour, 24-hour or minute hand with no paint is never dropped, and limits the drift like any other. Black is paint, so black hands and ticks get the gray edge.

Ticks that meet end to end leave a faint seam, so draw a bar through the middle as one tick that's off center.

### Keeping hands in sight
A *cover* is a still shape that's painted over a hand, and is at least a pixel thick. Simplifying could hide a hand in several ways. A hand's new color can be the very color of a dial that's still there, as when a white hand loses its black outline on a white dial. A dial that gives way can uncover a disc of the hand's color. A thinned hand can fit under a cover, or on a line of its own color that's beneath it. And if a hand's round end is all that sticks out from a cover, thinning takes that away. So the package passes over a pressure that would hide a hand, whether it changed the hand, what's around it or both, and goes on until that shape gives way too.

A hand whose `tail` is longer than its `length` is kept in sight as it would be if it were turned end for end. So for a dial with noon at the top, draw the 24-hour hand as a tail. Any other hand is read by its front, and losing its counterweight hides nothing. Nor does losing paint that couldn't be seen, such as a black shadow on a black screen.

Keeping hands in sight has its limits:
- The dial gives way, and not the hand, however important the dial is. So much of the budget may go unused. To keep a dial, make it no more important than the hands, and don't put thin, dark hands on a mid-gray one.
- A hand is too faint if it has less contrast than two grays that are 48 levels apart before dimming, and less than it had in your design. That limit is fixed.
- A hand is hidden if a third of its length is lost at some time, or its tip is for most of the day, or its round end is and nothing else of it shows. So one that your design mostly covers can lose all the rest, if its end is covered too.
- A fine ring of a hand's color at just the radius of its tip counts as hiding that tip, and so can strip the face. A hand that's a few pixels longer or shorter avoids that.
- Hands are judged in 60 directions. An hour or 24-hour hand can hide between them, as under a diagonal bar.
- A line that's painted over a hand and is less than a pixel thick isn't taken to hide it, though it may. Nor is a glow.
- Each hand is judged without the others, so one can hide under another.
- Hands that differ only in width may look alike once they're thinned, even an hour and a 24-hour hand, so give them different lengths or colors.
- Only hands are kept in sight. Ticks can vanish into a gray dial though they're listed as brightened, and a black ring can vanish though only its glow is listed as removed.
- A hand may not be seen if your own design hides it, puts it off the screen, or gives it neither width nor glow. That's left to you, and a budget that such hands meet isn't refused. Under a black disc, the hands meet a budget of 0 with a black screen.
