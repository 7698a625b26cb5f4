# Reviews

## 2027-01-09, at c41b6f3
Two bugs were found. Below, "the example" is README.md's first face, and "the pointer" is the
24-hour hand of TICKET.md's cases. The brightness is 50.

### What was tried
All of it ran in built programs, and went well apart from what's listed below.
- README.md's first example through `stet add`, the demo, and most checks of the ticket's cases.
- 20,000 faces against the plain renderer, with lengths up to 8,192, centers far off the screen,
  stubby hands, and arcs of nearly no sweep or nearly a whole turn. None was over one level off.
- 2,000 random watches, half with a 24-hour hand, at any drift, resting and brightness. The peak
  and the wear report matched two days of real frames, and each `needed` was then accepted.
- 3,000 faces with a 24-hour hand among dials, rings, marks and a hub, in clashing colors, at each
  budget down to the least. The hand stayed in sight at the five times that were read.
- The demo's faces, and the example with crosshairs, bars and small dials, at each budget. For each
  minute of the day, the frame was compared with the same frame without each hand.
- 100 glowing arcs of 100 importances. Making an `AlwaysOn` took at most 50 ms at 454 by 454, and
  11 s at 4096 by 4096.

### Bug 1: thinned hands vanish into a crosshair that lies beneath them
**Input.** The example with this shape after the marks and before the hands, and a budget of 2,000:

    Shape { name: "crosshair", importance: 10, fill: white,
            form: :ticks(Ticks { count: 4, inner: 0.0, outer: 165.0, width: 2.0 }) }

**Right answer.** Both hands can be seen at 3:00, as they plainly can with no pressure. NOTES.md's
rule 2 says that a hand which stands out still does "at every budget that's met … whatever lies
beneath it". There's room, since the bare hands need 536. When the same crosshair is painted over
the hands, it's dropped and they show.

**What it did.** It succeeds with a peak of 1,833, and lists bezel dropped, marks dropped and both
hands thinned. The frames at 0:00, 3:00, 6:00 and 9:00 are the same, pixel for pixel: a bare cross
with no hands. The minute hand changes no pixel by 12 levels or more at :00, :15, :30 and :45 of
every hour.

It also happens in these cases:
- With a drift of 4, resting and a budget of 1,500. The frames at 3:00 and 9:00 are the same.
- With a crosshair that's no more important than the hands, as README.md advises for a dial. Give it
  an importance of 9, on a screen of 455 by 455, with a budget of 1,500. Again 3:00 is 9:00.
- With a 24-hour hand. Put the pointer, in white, in the hour hand's place, give the crosshair an
  importance of 4, and use a budget of 5,000. The frames at 6:00, 12:00 and 18:00 are the same.

### Bug 2: ticks and hands that have no paint appear in gray, and push out real shapes
**Input.** The example with this shape last. Its only paint is switched off, so awake it changes no
pixel.

    Shape { name: "ghost", importance: 8, outline: Outline { color: white, width: 0.0 },
            form: :ticks(Ticks { count: 60, inner: 140.0, outer: 160.0, width: 4.0 }) }

**Right answer.** The always-on frames of the example alone. The gray edge is for shapes in dark
colors, which showed against a dial. This one has no color and never showed, and by rule 5 nothing
should give way for it. (README.md's proved rule that each hand and tick has a color that isn't
dark asks for what happens today, so that rule is wrong here too.)

**What it did.** Under any pressure above 0 it lists "ghost: brightened", and draws 60 gray marks
that the design doesn't have.

| Budget | The ghost's pixels | What else gives way | With no ghost |
|-|-|-|-|
| 30,000 | 6,119 | the bezel's glow | the same |
| 10,000 | 6,119 | bezel dropped, marks thinned | the bezel is only thinned |
| 5,000 | 2,472 | bezel and marks dropped, both hands hollowed | bezel dropped, marks hollowed |

The pointer, with that outline and no fill, appears too. It raises the least budget that the
example can meet from 536 to 821.

### For the owner to decide
README.md or NOTES.md allows each of these, but each could hurt a user.
1. **A hand can hide between the 60 directions that are judged.** Paint four diagonal bars over the
   example: `Ticks { count: 8, omit_every: 2, inner: 0.0, outer: 165.0, width: 3.0 }`, in 808080,
   of importance 20. At a budget of 3,000 they're kept, and at 1:30 the thinned hour hand changes
   no pixel. With no pressure it changes 1,208. Rule 2 reads as if this couldn't happen.
2. **A hand can hide under a line that's just short of a pixel thick.** Paint bug 1's crosshair
   last, 0.9 wide and of importance 20, on a screen of 455 by 455, with a budget of 1,500. The
   frames at 3:00 and 9:00 differ by at most 13 levels.
3. **A hand can hide under another.** At a budget of 8,000, the 24-hour hand of the demo's neon face
   changes no pixel for 22 minutes of the day. With no pressure, it always changes some.
4. **A thinned 24-hour hand can be taken for the hour hand.** Take the example's two hands and a
   white pointer that's 100 long, with a budget of 800. The frames at 8:00 and 16:00 are the same.
5. **A shape can vanish when only its glow is listed as removed.** Fill the example's bezel with
   black, so that it's a dark ring in a blue glow. At a budget of 30,000 the list is "bezel: glow
   removed", but nothing of the bezel shows, and the peak is 5,766.
6. **Drift can cut off the end that's read on a dial with noon at the top.** The only way to draw
   that 24-hour hand is as a tail. With a length of 0 and a tail of 222, beside the example's
   minute hand, a drift of 16 is all used, though the tail ends 5 pixels from the edge.
