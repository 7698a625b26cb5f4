# Notes

## Open questions
None.

## Rules that must always hold
1. My always-on face never lights more pixels than my budget, at any minute of the day. The
   budget, the peak and the budget that's needed count the frames that I'm shown, after drifting
   and resting, and the last two are exact.
2. I can always read the time: the hour, 24-hour and minute hands are never dropped, and point at
   the time. Within README.md's limits, a hand that stands out in my design still does, at every
   budget that's met: wherever its pivot is, however thin the shape beneath it, whichever end I
   read, and even if its round end is all that shows. That's judged before drifting and resting.
   Drift never pushes a hand's tip off the screen.
3. If my budget is impossible I'm told so, with a budget that would work. A budget that has room
   for the bare hands is never refused.
4. No color of any pixel is more than one level from what the plain renderer draws. Drift only
   moves pixels, and resting only turns them black. Neither touches an awake frame.
5. Lesser shapes give way first, and nothing is simplified further than the budget or rule 2 calls
   for. Losing paint that couldn't be seen hides nothing.
6. The list of what was simplified is true: it has every change to a shape but its dimming and the
   loss of paint that's switched off, and no others. Drift and resting change no shape.
7. Once my face is under any pressure, no hour, 24-hour or minute hand is left in dark colors alone.
   Hollowing or thinning never leaves a hand or a tick in a dark color.
8. Paint that's switched off, which is an outline of width 0 or a glow of strength 0, never changes
   an always-on frame, the list, the peak or the budget that's needed. A shape with no paint never
   lights or changes a pixel, awake or always on, except that an hour, 24-hour or minute hand with
   no paint still limits the drift.
9. With resting on, no pixel is ever lit for more than three minutes in a row.
10. The wear report is true of the frames that I'm shown.

## Other rules

### Drawing
- A screen's side is at most 4096 pixels, and a length at most 8192.
- Hands sweep. An hour or 24-hour hand moves on with each minute, and awake, every hand moves with
  each millisecond.
- Colors are blended as their 0 to 255 levels, with no gamma correction.
- A shape that's thinner than a pixel is drawn fainter, and one with no width shows only its glow.

### The budget
- A face needn't have hour, 24-hour or minute hands.
- A negative budget is impossible. Any other that's below `needed` can be met, if a black shape
  hides part of the hands, they're black, or they taper to less than the pixel that thinning would
  give them.
- Dimming rounds up, so it never turns a color black, and saves little of the budget.

### Simplifying
- Shapes keep their painting order. Those of equal importance give way together, even if that
  leaves much of a budget unused.
- A hairline isn't thinned. A thinned disc keeps its edge, and a thinned tick its length.
- A hollowed or thinned shape takes whichever of its fill and outline colors has the highest red,
  green or blue, and its outline's in a tie. But if just one of a hand's or a tick's is dark, it
  takes the other. A gray edge counts as its outline.
- A tick that's widened and is shorter than a pixel grows to that length too, from one whole
  radius to the next.
- A hand or a tick gets the gray edge if its colors are dark, or if the one that isn't is only a
  sliver: less than a pixel of its thickness, and less than half of it. A hand that isn't hollowed
  out or thinned is measured at both ends, so a pointed one with a dark outline gets the edge. It's
  listed as brightened, even if it's then hollowed out or thinned to a fill that's brighter than
  the gray.

### A hidden hand
A hand is judged at twelve *spots* along it, in each of README.md's 60 directions. A spot's contrast
is that of the boldest of its fill, outline and glow with the pixels beneath, on its better side.
Paint that's under a cover has none, and where a cover lies over the hand's middle, the glow beside
it counts only if it reaches README.md's limit. A spot is *faint* if its contrast is under that
limit, and less than it would be on black. It's *lost* if that's also less than it had as designed,
which is with the whole face dimmed and under no pressure. A spot that had less than one level of
contrast can't be lost. A pressure hides a hand in any of three ways:
- A third of its spots are lost in one direction.
- Its tip is lost in most directions. A tip that lies along a fine mark of its own color isn't lost
  by that alone, so minute marks don't give way to it.
- Its round end stood out in some direction, and all of the hand is then faint. The glow around the
  end counts as part of it, and an end whose middle is off the screen doesn't count. A thinned hand
  has to stick out by more than 3 pixels to be read by its end.

### Drift
- A hand that can't be seen still limits the drift. One whose center is off the screen has no room,
  so its face doesn't drift, even if the hand is too short to reach the screen.
- Drift moves only what was on the screen. A shape that runs off the edge doesn't drift into view.
