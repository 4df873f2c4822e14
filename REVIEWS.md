# Reviews

The findings of both reviews of 2027-01-07 are settled. Each has been mended, or is a limit in README.md.

## 2027-01-07, after size limits

Positions and sizes are in millimeters. Frames are 10 ms apart, the limits are 100 and 400, each
photograph starts centered on (0, 0), and the caller moves it as the events say.

### Bugs

**1. Jitter pulls a photograph that's past a size limit all the way back to it, even against the fingers.**

- Input: a photograph of 640 by 480, a size of 800. Six frames with (-40, 0) and (40, 0), and 5 steps
  in which each finger moves 2 outward, which begin a pinch. The fingers then rest, and the sensor
  trembles: frames alternate between ±49.5 and ±50.
- Right answer: the size stays at about 800. README.md says that one that's already past a limit "isn't
  pulled back", and that jitter doesn't move a picture. Without limits, the same trembling changes nothing.
- What it did: the size was 484 after one second, and 400 after 1.4.
- With random jitter of up to 1 mm, as in the simulated sensor, resting fingers take it to 400 within two
  seconds, and at 250 frames a second within one. Even 0.2 mm takes it to 478 in five seconds.
- With that 1 mm, a child who slowly **spreads** two fingers from ±40 to ±70 over three seconds **halves** it.
- The same happens below the least size. Squeeze a photograph of 40 by 30 from ±18 to ±10, and alternate
  between ±10.5 and ±10. It grows from 50 to 100 in 0.3 seconds.
- It also happens if the caller lowers the greatest size from 800 to 400 while fingers rest in a pinch.

NOTES.md says that a pinch can't take such a photograph further out, "even to where it just was", and the
ticket says that whatever is cut is forgotten. Each step obeys those, so a cure may need the owner's word.

### For the owner to decide

1. **After a tug at the limit, a child can drag a photograph right off the table.** It stops growing, so
   the fingers end up outside it, and they still hold it. Give edges of ±600 by ±400, and spread two fingers
   from ±20 to ±250 on a photograph of 200 by 150. Lift the right one, slide the left to x = 550, stop and
   lift. The photograph lies from x = 632 to 952, where nobody can touch it. Without limits it stays under
   the finger. NOTES.md leaves this to the caller, but README.md only says that edges "don't limit fingers",
   and the demo does nothing about it.
2. **"A little short of the limit" can be a fifth.** Squeeze a photograph of 200 by 150 from ±90 to ±10, and
   rest for half a second with 1 mm of jitter. In 100 tries it ended at 109 on average, and at up to 120,
   where the least is 100. The replays' 4% is for fingers that stay about 100 mm apart or more.

### What I tried, and found right

All through the C library, with a caller that isn't committed.

- The ticket's first three cases, and limits that are replaced in a pinch.
- Sizes of 4,000 outlines with ties, repeated corners and corners in a line, against every pair of corners.
- 1,500 pinches of two to four fingers into a limit, with and without missed fingers. They ended alike.
- 3,000 curved drags of one to three fingers at four frame rates, with edges and with misses of up to 48 ms.
  Each was one drag, and the picture ended under the fingers.
- A throw's distance at four frame rates, and throws into edges and a corner.
- Extreme positions and limits, outlines with no corners, and clocks that stick, wrap or go backward.
  Nothing panicked, and every motion was finite.
- Up to 1,600 contacts in grids, heaps and ties (at worst 0.4 s a frame, and 12 ms for 400), and an outline
  of 100,000 corners (5 ms).
- Three limits that the owner has accepted, which are as described: thin cloth drags a picture, a second
  finger within 10 mm of a missed one makes it jump, and so does a third in a pinch (by 37% of its size,
  when it landed 22 mm from the missed one).

## 2027-01-07, again: taps, sleeves, handovers and long rests

The code is the same as in the review above, so its findings still stand. Positions are in millimeters,
frames are 10 ms apart, and there are no size limits. Photographs are 300 by 240, and the caller moves
them as the events say. A starts centered on (0, 0). Bugs 1 to 3 each take a fault of the sensor at a bad
moment, but none beyond the 48 ms that the simulated sensor allows.

### Bugs

**1. A drag that ends with a quick shove opens the photograph next to it, if frames are dropped.**

- Input: B is centered on (350, 0). Six frames with (120, 0), then 20 steps of 2 toward greater x, which
  drag A, and 10 frames at (160, 0). The finger then slides 55 further while four frames are dropped. So
  the next frame comes 50 ms later, with (215, 0). There are 10 of those, and then empty frames.
- Right answer: nothing opens. SPEC.md says that "a drag never ends by opening one", and names dropped
  frames. With the four frames delivered, nothing opens and A follows the finger.
- What it did: A stayed behind, and **B opened**.
- With the simulated sensor, a drag that ends in a smooth shove of 80 mm in 100 ms opened B in 150 of 2,000
  tries at 30 frames a second, 42 at 60, 9 at 125 and none at 250. One that took 150 ms never did.

README.md's limits on flicks are about a press, and NOTES.md only accepts this of a drag that's lost for
400 ms or keeps flickering. A neighbor's tap could give the same points, so a cure may need the owner's word.

**2. A sleeve's thin end takes a photograph from a finger that's only missed, and then drags it away.**

- Input: every frame has a cuff of six contacts, at an x of -170 and -180 by a y of -10, 0 and 10, and a
  thin end at (-140, 0), (-110, 0), (-80, 0) and (-50, 0). A finger rests on (0, 0) for 100 frames. In the
  next frame the sensor misses it, and one more thread shows at (-20, 0). From then on both are always
  seen. After 20 frames the whole sleeve slides toward lesser x, by 2 a frame, and the finger stays still.
- Right answer: A doesn't move, by rule 6 in NOTES.md, since that thread is joined from the start. Without
  the one miss, it doesn't.
- What it did: **the sleeve dragged A 108 mm**.
- It happens to a drag too, against rule 7. Beside that sleeve, hold (0, -100) for 6 frames, and make 100
  steps of 2 toward greater y. The thread shows from the 50th step on, and the finger is missed in the 50th
  and 51st. A should end on (0, 192). It stopped on (-20, 92), and never followed the finger again.
- It's rare: about 1 in 500 simulated passes of a thin end whose threads flicker, or fewer.

The owner has accepted a thread that lands where a finger *lifts*. This finger is back within 20 ms, on its
course, and stays. For a miss, README.md only warns of a jump.

**3. The picture jumps to a second finger that lands ahead of a drag as it stops, if frames are dropped.**

- Input: six frames with (0, 0), and 20 steps of 6 toward greater x. The finger then slows evenly to a stop
  while four frames are dropped, and a second one lands. So the next frame comes 50 ms later, with (135, 0)
  and (162, 0). After 13 of those, the second finger moves on by 2 a frame, which begins a pinch.
- Right answer: A moves by the first finger's 15 mm, as it does without the second. SPEC.md says that "when
  a second finger turns a drag into a pinch, the picture doesn't jump".
- What it did: A moved 42 mm at once, a frame late. That's **a jump of 27 mm**, and it wasn't taken back.

README.md's limits don't cover it. The first finger is on its course in every frame, neither is ever missed,
and the second lands 12 mm from that course, where the limit is 10.

**4. Jitter adds up to a turn under three or more fingers that rest close together.**

- Input: three fingers turn A, and then rest on (0, 0), (20, 0) and (10, 17) for 20 seconds, with random
  jitter of up to 1 mm on each axis. No finger is missed, and the first and last of those frames are exact.
- Right answer: A ends as it lay, as it does with two fingers. README.md says that "jitter doesn't add up to
  a gesture or move a picture".
- What it did: in 100 tries at 250 frames a second, A had turned by 4° on average, and by up to 11°. At 60
  frames a second, that was 2° and 8°. With fingers 36 mm apart it's about a quarter as much.
- Three such contacts that never move at all, like the feet of a toy, began a rotation within ten minutes in
  13 of 20 tries with the simulated sensor at 250 frames a second. They turned A by up to 43°.

### For the owner to decide

1. **A child whose own cuff is on the table can push a photograph away, but can't pull it back.** Keep the
   cuff's six contacts 140 mm behind the finger, rest for 30 frames, and pull 300 mm toward the cuff at 3 a
   frame. The drag is canceled after 90 mm, though the finger is never within 140 mm of any cloth. At 6 a
   frame, so is one with the cuff 200 mm behind, after 144 mm. The finger runs into the place where the cuff
   just was, which NOTES.md keeps dead for 250 ms. It doesn't say that this follows, and it's a natural move.
2. **A throw costs taps far across the table.** Throw A at 2 mm a millisecond, letting go at (-10, 0). A tap
   on another photograph at (600, 40), 300 ms later, opens nothing, since it's near the thrower's course.
   One at (140, 20), 70 ms later, is taken for the thrower's finger, and stops A. README.md only speaks of
   a finger that lands "beside" another.
3. **A drag that runs under a sleeve can be thrown with the finger still down.** With edges, slide a finger
   by 10 a frame from (10, 0) to (370, 0), toward a cuff at an x of 395 and 405, and keep it there. The drag
   is canceled. But if the frames at 340 and 350 are dropped, A glides on for 230 mm more. README.md says that
   a finger which "vanishes within 60 mm of a sleeve" throws nothing, while NOTES.md goes by where it was last seen.

### What I tried, and found right

All through the C library, with callers that aren't committed. Most used the simulated sensor at four rates.

- 200,000 taps on piles of random outlines, with concave and crossed ones and taps on edges and corners,
  against a count of windings. Every tap opened the right one. Memory stayed flat over 800,000 different ids.
- Two to five fingers that rest for 20 seconds, before and during a pinch or a rotation. The size and the
  position never drifted, and no gesture began.
- Whole turns with two to five fingers, and 20,000 drags that stop before they lift, of which none threw.
- Catches with one to four fingers. None opened the photograph, and only at 30 frames a second did a few
  move it by over 3 mm.
- Fingers that pass 15 to 25 mm apart, with one resting, overtaken or coming the other way. They only
  swapped when one peaked at nearly 2 mm a millisecond: at worst 33 in 2,000, at 30 frames a second.
- A thin end that flickers by itself, and drags into a flickering sleeve. Neither opened anything.
- The small caller, which prints what it should.
