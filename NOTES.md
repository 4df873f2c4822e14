# Notes

## Open questions about the spec
None.

## Rules that must always hold
These have no exceptions:

1. Every gesture that begins gets exactly one ending, so nothing is left stuck for the next visitor.
2. Holding a step back never loses it or applies it twice.
3. A throw never carries a photograph's middle off the table, or further off, beyond rounding.
4. Catching a photograph never opens it.
5. No pinch takes a photograph past a size limit, beyond rounding, and one that has reached a limit still
   slides and turns with my fingers.

These hold within the limits that README.md gives beside its rules:

6. A slightly wobbly tap opens the photograph. A neighbor's touch on another photograph doesn't cost me
   my tap, if it lands beyond my finger's reach and stays put and in view.
7. A drag never opens a photograph, even if it sets off as a flick or ends in a shove.
8. When a second finger turns a drag into a pinch, the picture doesn't jump.
9. My finger keeps its photograph when someone else's passes close by, when it passes a sleeve's thin end
   once it's 250 ms old, and when it follows my own cuff from over 100 mm away. If the sensor misses it
   for a moment, the picture ends up under it all the same.
10. A leaning sleeve doesn't open or move a photograph, and nor does any part that's joined to it from the
    start. The rest of the table goes on working.
11. Trembling never adds up to a turn, or pulls a photograph back to a size limit.

## Other rules
Frames and photographs:
- A frame with the same time as the last counts as 1 ms later.
- If a finger was down at an outage or `cancel_all`, no tap begins for the next 250 ms, though a drag can.
  If one of those ended a glide, the 250 ms in which it can't be tapped count from the next frame.
- Leaving a photograph out of a frame cancels its gestures. Outlines with the same id are one photograph.
- Outlines with no corners, or with all of them in one spot, have a size of 0.
- A canceled gesture's movement isn't undone.

Fingers:
- A finger that lands on the bare table never takes hold of a photograph.
- A drag, a pinch or a rotation doesn't begin while a finger on the photograph is under 48 ms old.
- The finger that's left after a pinch or a rotation has to slide 6 mm to begin a drag.
- Fingers that are under 15 mm apart are bunched. They don't scale or turn the picture, and don't turn it
  again until they've parted to 21 mm. Smoothing out jitter is the caller's job.
- Fingers that seem to make over a quarter turn in one frame don't turn the picture in that frame.
- A hand that changes shape as it turns may turn the picture a little more or less than its steps, taken
  one at a time, would. What it turned while some fingers were missed is made up once all are seen.
- A missed finger doesn't catch up from before a frame in which its photograph had only newly landed
  fingers in view.
- A step is held back even if another finger lands in the same frame. Each step is judged by itself, so
  a finger that zigzags stays one frame ahead of its picture.
- A stray contact that proves to be a new finger lands where and when that's found, a frame after it
  first showed. If both contacts are on the old course by then, it's the one nearer to where it was.

Taps and sleeves:
- For the rule on shoves, a finger is moving its photograph if a drag, a pinch or a rotation of that is
  under way as the frame comes, even if the finger itself stays put. A contact that only loses its tap
  by that rule can do anything else, and passes no doubt on, so a second try opens.
- A contact that holds nothing, and that both landed and vanished beside a sleeve or its thin end, was a
  thread. For the rule on lost fingers, its course is just the spot where it vanished.
- A gesture is canceled if a sleeve's thin end leaves it too few fingers. Being joined changes nothing
  else: an older finger can still tap, and its drag finishes when it lifts.

Size limits:
- A pinch can't take a photograph that's past a limit further out, even to where it just was.
- What a pinch remembers past a limit is a change in the span of its whole hand, with any finger that's
  missed. It's kept as fingers land and lift. A span under 15 mm counts as 15, as it does for the scale.
- A pinch's step is still sent when a limit cuts all of its scale, even if it then moves nothing.
- A finger that's missed while others pinch the picture against a limit catches up from where the picture
  really went. So its return doesn't take back a stretch or a squeeze that was cut.

Throws:
- A thrown step is measured against the edges from where any step that's made up in that frame has left
  the picture. One that's cut to nothing sends no event.
- After a step that was held back, both its own course and the one that it left have to stay over 60 mm
  from any sleeve for there to be a throw, each from where the finger was last seen.
- A sleeve that only comes after the throw may cancel the drag, but the steps go on until it does.
- An outage, `cancel_all` or leaving the photograph out stops a throw with no further step, even before
  its glide has begun. So do outlines with no corners, since they have no middle.
- A finger that catches a photograph before the glide has begun takes over the drag. If it may be the lost
  finger, it borrows that one's course. So for a throw it counts as still until it has strayed 6 mm, or
  a brief catch would send the picture on.
