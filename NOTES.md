# Notes

## Open questions about the spec
None.

## Rules that must always hold
1. A slightly wobbly tap still opens the photograph, unless it may be someone's lost finger or shove.
2. A drag never ends by opening a photograph. That includes a shove that ends it, within README.md's limits.
3. When a second finger turns a drag into a pinch, the picture doesn't jump, unless the second is taken
   for the first, as README.md's limits say that it can be.
4. Every gesture that begins gets exactly one ending, so nothing is left stuck for the next visitor.
5. My finger stays with my photograph, even when someone else's passes close by, unless a contact shows
   within its reach just as it's missed.
6. A leaning sleeve doesn't open or move a photograph, and the rest of the table goes on working.
   That includes every part of it that's joined to the rest from the start, except a thread that shows
   just as a nearby finger lifts or is missed.
7. My drag carries on when it passes the thin end of someone's sleeve, if my finger is 250 ms old by then,
   and no thread shows just as it's missed.
8. A press that sets off as a flick, within README.md's limits, doesn't open its photograph.
9. A neighbor's touch on another photograph doesn't cost me my tap, if it lands beyond my finger's
   reach and stays put and in view.
10. Holding a step back never loses it or applies it twice.
11. A throw never carries a photograph's middle off the table, or further off, beyond rounding. Fingers can,
    and the caller has to prevent that.
12. Catching a photograph never opens it.
13. If the sensor misses my dragging finger for a moment, the picture ends up under it all the same,
    unless another finger catches the picture meanwhile. Then mine only catches up from that frame.
    Nor does it if another contact, such as a thread, is taken for my finger.
14. No pinch stretches a photograph past the greatest size, or squeezes it past the least, beyond rounding.
15. A photograph that has reached a limit still slides and turns with my fingers.
16. I can pull a photograph after my own cuff, if that stays over 100 mm from my finger, within
    README.md's limits.
17. Trembling never adds up to a turn, or pulls a photograph back to a size limit. README.md says what
    a single tremble can still do, and a finger that's taken for its neighbor.

## Other rules
- A step that's held back is made up before its drag is canceled, whether by an outage, by `cancel_all`
  or by the loss of its photograph.
- A step is held back even if another finger lands in the same frame. Each step is judged by itself, so
  a finger that zigzags stays one frame ahead of its picture.
- A stray contact that proves to be a new finger lands where and when that's found, a frame after it
  first showed. If both contacts are on the old course by then, it's the one nearer to where it was.
- A finger that lands on the bare table never takes hold of a photograph.
- A second finger on a photograph cancels its tap, and a finger resting on one keeps it from being tapped.
- A photograph can't be tapped for 250 ms after a drag, a pinch, a rotation or a glide of it has ended.
  If an outage or `cancel_all` ended the glide, that's counted from the first frame after it.
- A contact can't tap if it lands within 50 mm of the course of a finger that dragged or rested, and
  that was seen in the last 400 ms. It passes that on to the next contact on the same course, for up to
  a second. One that holds nothing, and that both landed and vanished beside a sleeve or its thin
  end, was a thread, and its course is just the spot where it vanished.
- For the rule on shoves, a finger is moving its photograph if a drag, a pinch or a rotation of that is
  under way as the frame comes, even if the finger itself stays put. A contact that only loses its tap
  by that rule passes no doubt on, so a second try opens.
- A drag, a pinch or a rotation doesn't begin while a finger on the photograph is under 48 ms old.
- The finger that's left after a pinch or a rotation has to slide 6 mm to begin a drag.
- Fingers that are under 15 mm apart don't scale or turn the picture, and don't turn it again until
  they've parted to 21 mm. Keeping a picture on the table while fingers move it is the caller's job,
  and so is smoothing out jitter.
- A hand that changes shape as it turns may turn the picture a little more or less than its steps, taken
  one at a time, would. What it turned while some fingers were missed is made up once all are seen.
- Fingers that seem to make over a quarter turn in one frame don't turn the picture in that frame.
- A contact continues a finger if it's within 20 mm of that finger's course, plus 0.5 mm for each
  millisecond since the last frame. A finger that was missing catches up when it's seen again, but
  not from before a frame in which its photograph had only newly landed fingers in view.
- Contacts within 40 mm of a sleeve's marks are ignored, for as long as README.md says that those last.
  Within 60 mm no finger takes hold or taps, one that's under 250 ms old loses its photograph, and a
  gesture whose finger vanishes is canceled.
- A gesture is canceled if a sleeve's thin end leaves it too few fingers. Being joined changes nothing
  else: an older finger can still tap, and its drag finishes when it lifts.
- Leaving a photograph out of a frame cancels its gestures. Outlines with the same id are one photograph.
- A gap of over 250 ms between frames, or a clock that goes backward, does what `cancel_all` does. If
  any finger was down, no tap begins for the next 250 ms, though a finger can begin a new drag.
- A frame with the same time as the last counts as 1 ms later.
- A canceled gesture's movement isn't undone.
- A thrown step is measured against the edges from where any step that's made up in that frame has left
  the picture. One that's cut to nothing sends no event.
- Nothing is thrown if any finger that the photograph still has was last seen within 60 mm of a sleeve.
  For a step that was held back, both its own course and the one that it left have to stay that clear,
  each from where the finger was last seen.
  A sleeve that only comes after the throw may cancel the drag, but the steps go on until it does.
- An outage, `cancel_all` or leaving the photograph out stops a throw with no further step, even before
  its glide has begun. So do outlines with no corners, since they have no middle.
- A finger that catches a photograph before the glide has begun takes over the drag. If it may be the lost
  finger, it borrows that one's course. So for a throw it counts as still until it has strayed 6 mm, or
  a brief catch would send the picture on.
- A photograph that's already past a size limit isn't pulled back, since that would be a jump. A pinch
  can bring it toward the limits, but not take it further out, even to where it just was.
- What a pinch remembers past a limit is a change in the span of its whole hand, with any finger that's
  missed. It's kept as fingers land and lift. A span under 15 mm counts as 15, as it does for the scale.
- A pinch's step is still sent when a limit cuts all of its scale, even if it then moves nothing.
- A finger that's missed while others pinch the picture against a limit catches up from where the picture
  really went. So its return doesn't take back a stretch or a squeeze that was cut.
- Outlines with no corners, or with all of them in one spot, have a size of 0.
