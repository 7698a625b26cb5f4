# Reviews
Bugs 1 to 5 below have since been fixed. The twelve questions stay as limits, which README.md gives,
though the very face in question 7 now keeps its hand, since its round end stood out.

## 2027-01-09, at c41b6f3
Two bugs were found. Below, "the example" is README.md's first face, and "the pointer" is the
24-hour hand of TICKET.md's cases. The brightness is 50.

### What was tried
All of it ran in built programs, and went well apart from what's listed below.
- README.md's first example through `stet add`, the demo, and most checks of the ticket's cases.
- 20,000 faces against the plain renderer, with lengths up to 8,192, centers far off the screen,
  stubby hands, and arcs of nearly no sweep or nearly a whole turn. None was over one level off.
- 2,000 random watches, half with a 24-hour hand, at any drift, resting and brightness. The peak
  and the wear report matched two days of real frames, and each `needed` was then accepted.
- 3,000 faces with a 24-hour hand among dials, rings, marks and a hub, in clashing colors, at each
  budget down to the least. The hand stayed in sight at the five times that were read.
- The demo's faces, and the example with crosshairs, bars and small dials, at each budget. For each
  minute of the day, the frame was compared with the same frame without each hand.
- 100 glowing arcs of 100 importances. Making an `AlwaysOn` took at most 50 ms at 454 by 454, and
  11 s at 4096 by 4096.

### Bug 1: thinned hands vanish into a crosshair that lies beneath them
**Input.** The example with this shape after the marks and before the hands, and a budget of 2,000:

    Shape { name: "crosshair", importance: 10, fill: white,
            form: :ticks(Ticks { count: 4, inner: 0.0, outer: 165.0, width: 2.0 }) }

**Right answer.** Both hands can be seen at 3:00, as they plainly can with no pressure. NOTES.md's
rule 2 says that a hand which stands out still does "at every budget that's met … whatever lies
beneath it". There's room, since the bare hands need 536. When the same crosshair is painted over
the hands, it's dropped and they show.

**What it did.** It succeeds with a peak of 1,833, and lists bezel dropped, marks dropped and both
hands thinned. The frames at 0:00, 3:00, 6:00 and 9:00 are the same, pixel for pixel: a bare cross
with no hands. The minute hand changes no pixel by 12 levels or more at :00, :15, :30 and :45 of
every hour.

It also happens in these cases:
- With a drift of 4, resting and a budget of 1,500. The frames at 3:00 and 9:00 are the same.
- With a crosshair that's no more important than the hands, as README.md advises for a dial. Give it
  an importance of 9, on a screen of 455 by 455, with a budget of 1,500. Again 3:00 is 9:00.
- With a 24-hour hand. Put the pointer, in white, in the hour hand's place, give the crosshair an
  importance of 4, and use a budget of 5,000. The frames at 6:00, 12:00 and 18:00 are the same.

### Bug 2: ticks and hands that have no paint appear in gray, and push out real shapes
**Input.** The example with this shape last. Its only paint is switched off, so awake it changes no
pixel.

    Shape { name: "ghost", importance: 8, outline: Outline { color: white, width: 0.0 },
            form: :ticks(Ticks { count: 60, inner: 140.0, outer: 160.0, width: 4.0 }) }

**Right answer.** The always-on frames of the example alone. The gray edge is for shapes in dark
colors, which showed against a dial. This one has no color and never showed, and by rule 5 nothing
should give way for it. (README.md's proved rule that each hand and tick has a color that isn't
dark asks for what happens today, so that rule is wrong here too.)

**What it did.** Under any pressure above 0 it lists "ghost: brightened", and draws 60 gray marks
that the design doesn't have.

| Budget | The ghost's pixels | What else gives way | With no ghost |
|-|-|-|-|
| 30,000 | 6,119 | the bezel's glow | the same |
| 10,000 | 6,119 | bezel dropped, marks thinned | the bezel is only thinned |
| 5,000 | 2,472 | bezel and marks dropped, both hands hollowed | bezel dropped, marks hollowed |

The pointer, with that outline and no fill, appears too. It raises the least budget that the
example can meet from 536 to 821.

### For the owner to decide
README.md or NOTES.md allows each of these, but each could hurt a user.
1. **A hand can hide between the 60 directions that are judged.** Paint four diagonal bars over the
   example: `Ticks { count: 8, omit_every: 2, inner: 0.0, outer: 165.0, width: 3.0 }`, in 808080,
   of importance 20. At a budget of 3,000 they're kept, and at 1:30 the thinned hour hand changes
   no pixel. With no pressure it changes 1,208. Rule 2 reads as if this couldn't happen.
2. **A hand can hide under a line that's just short of a pixel thick.** Paint bug 1's crosshair
   last, 0.9 wide and of importance 20, on a screen of 455 by 455, with a budget of 1,500. The
   frames at 3:00 and 9:00 differ by at most 13 levels.
3. **A hand can hide under another.** At a budget of 8,000, the 24-hour hand of the demo's neon face
   changes no pixel for 22 minutes of the day. With no pressure, it always changes some.
4. **A thinned 24-hour hand can be taken for the hour hand.** Take the example's two hands and a
   white pointer that's 100 long, with a budget of 800. The frames at 8:00 and 16:00 are the same.
5. **A shape can vanish when only its glow is listed as removed.** Fill the example's bezel with
   black, so that it's a dark ring in a blue glow. At a budget of 30,000 the list is "bezel: glow
   removed", but nothing of the bezel shows, and the peak is 5,766.
6. **Drift can cut off the end that's read on a dial with noon at the top.** The only way to draw
   that 24-hour hand is as a tail. With a length of 0 and a tail of 222, beside the example's
   minute hand, a drift of 16 is all used, though the tail ends 5 pixels from the edge.

## 2027-01-09, a second review, at 2b27817
Three more bugs were found. The code hasn't changed since the review above, so its two still stand,
and the numbers here go on from its own. "The example" is as above, and the brightness is 50.

### What was tried
All of it ran in a built caller of the package, and went well apart from what's listed below.
- Hands that are read by their cap or their tail, hands under hubs and covers, and hands far longer
  than the screen. Frames were compared with and without each hand, and each of the three bugs was
  followed through the day.
- 10,000 random faces with arcs, dense ticks, large hubs and glows, at each budget down to the least
  and at 39 times of day. A hand was lost in 34. In most of the 22 that were looked into, the design
  already hid much of the hand, and its glow was what showed.
- 1,000 of those faces, built with AVX-512, without it and with `--dev`. All three gave the same
  lists, peaks and refusals, and none was over one level from the plain renderer.
- Passing those faces' always-on `face` back in, with its own peak as the budget and a brightness of
  100. Nothing changed, and nothing was listed.
- README.md's wear example, screens of 1 by 1, 1 by 4096 and 4096 by 1, a face with no shapes, the
  least and greatest budgets, and a brightness of 1 to 10.
- 8,000 glowing dots under the hands and over them, and 65,535 ticks over a hand that's hidden at
  many pressures. Making an `AlwaysOn` took at most about 2 s.

### Bug 3: an hour hand that's read by its round tip vanishes all day
**Input.** A marker that goes round the rim of a black disc. In the example, make the hour hand 30
wide at both ends, and put this shape between it and the minute hand. Use a budget of 800.

    Shape { name: "cover", importance: 20, fill: Color.hex(0x000000),
            form: :ring(Ring { radius: 0.0, width: 204.0 }) }

**Right answer.** The hour can be read, by NOTES.md's rule 2. With no pressure, the hand is a white
marker of at least 328 pixels at every minute. There's room, since the bare hands need 536, and
that's the peak when the cover's importance is 9.

**What it did.** It succeeds with a peak of 324, and lists bezel dropped, marks dropped and both
hands thinned. The hour hand changes no pixel at any minute, so the day has only 60 different
frames, and 3:00 is the same as 9:00. Give the hour hand an importance of 2, and it's gone at a
budget of 7,017, with the bezel and the marks still there.

### Bug 4: a 24-hour hand for a dial with noon at the top vanishes all day
**Input.** Such a hand has to be drawn as a tail. Put these three shapes before the example's hands,
with `center` at `Point { x: 0.0, y: -100.0 }` and `black` as 000000. Use a budget of 20,000.

    Shape { name: "small dial", importance: 20, fill: white, center,
            form: :ring(Ring { radius: 0.0, width: 90.0 }) }
    Shape { name: "day", importance: 1, fill: white, center,
            outline: Outline { color: black, width: 2.0 },
            form: :hand(Hand { unit: :hour24, length: 0.0, tail: 40.0, width: 8.0, tip_width: 8.0 }) }
    Shape { name: "hub", importance: 20, fill: black, center,
            form: :ring(Ring { radius: 0.0, width: 10.0 }) }

**Right answer.** The hand stays in sight, by rule 2. With no pressure it changes at least 170
pixels at every minute. The same hand with a length of 40 and no tail does stay in sight, since the
small dial is then hollowed out.

**What it did.** It succeeds with a peak of 18,741, lists the hand as thinned, and keeps the small
dial. The hand is white on white, and changes no pixel at any minute. The frames at 6:00 and 18:00
are the same.

### Bug 5: a shadow that can't be seen costs the face its bezel and its marks
**Input.** Put these two shapes before the example's hands, with `center` at
`Point { x: 0.0, y: -96.0 }`. Use a budget of 10,000.

    Shape { name: "day", importance: 5, fill: Color.hex(0xff0000), center,
            glow: Glow { color: Color.hex(0x000000), radius: 8.0, strength: 0.5 },
            form: :hand(Hand { unit: :hour24, length: 32.0, width: 6.0, tip_width: 3.0 }) }
    Shape { name: "hub", importance: 10, fill: Color.hex(0x808080), center,
            form: :ring(Ring { radius: 0.0, width: 20.0 }) }

**Right answer.** The bezel is thinned, the two glows are removed, and the peak is 8,887. That's the
face that I get if I leave the shadow out. The shadow is black on black, and changed no pixel of the
206 awake frames that were compared, so losing it hides nothing. By rule 5, nothing is simplified
further than the budget or rule 2 calls for.

**What it did.** The peak is 1,647. The bezel and the marks are dropped, the hub and both main hands
are hollowed out, and the 24-hour hand is thinned. That hand now changes at most 71 pixels, where
in the right answer it changes at least 106.

### For the owner to decide
README.md or NOTES.md allows each of these, or is silent, but each could hurt a user.

7. **A hand that's mostly covered by design can lose all the rest.** Take the example's bezel and
   marks, then a white `Arc { radius: 140.0, width: 40.0, start: 280.0, sweep: 160.0 }`, then a
   white minute hand with a black outline of 2, and last a black disc 240 across. The hand is 155
   long, 12 wide and of importance 2, and the arc and the disc are of 20. At a budget of 18,000 the
   hand changes no pixel for 24 minutes of the day, since less than a third of its length is lost.
8. **Ticks can vanish while they're listed as brightened.** Put a dial of a0a0a0, 400 across, under
   the example's marks, and make those black and 3 wide, both of importance 20. At a budget of
   150,000, the marks are the dial's own color. Only hands are kept in sight.
9. **On a round screen, drift can push a tip out of sight.** The demo's faces are for one, but room
   is measured to the edges of the square. Make the example's minute hand 211 long, with a budget of
   700. A drift of 16 is all used, and at 1:23 the hand lights (383, 399), 6 pixels outside the circle.
10. **A fine line at just the wrong radius can strip the face.** Put a white ring of radius 153.3,
    width 3 and importance 20 under the example's hands. Give the minute hand a black outline of 2
    and an importance of 1. At a budget of 10,000 the marks are dropped, and the peak is 2,448. If
    that hand is 4 pixels longer or shorter, they're kept, and the peak is over 7,300.
11. **A glow of radius 0 doesn't count as switched off.** Add to the example a ring of radius 140,
    width 4 and importance 8, whose only paint is such a glow in white. Awake it changes no pixel.
    At a budget of 5,000 it appears as two lines, the marks are dropped, and the hands are hollowed
    out. This is like bug 2, but here NOTES.md asks for the outline.
12. **Ticks that meet leave a seam.** On a screen of 455 by 455, a white bar that's made with
    `Ticks { count: 2, inner: 0.0, outer: 100.0, width: 20.0 }` has a line of 808080 across its
    middle. The plain renderer draws that too.
