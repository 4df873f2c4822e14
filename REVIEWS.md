# Reviews

## 2027-01-07, after size limits

Positions and sizes are in millimeters. Frames are 10 ms apart, the limits are 100 and 400, each
photograph starts centered on (0, 0), and the caller moves it as the events say.

### Bugs

**1. Jitter pulls a photograph that's past a size limit all the way back to it, even against the fingers.**

- Input: a photograph of 640 by 480, a size of 800. Six frames with (-40, 0) and (40, 0), and 5 steps
  in which each finger moves 2 outward, which begin a pinch. The fingers then rest, and the sensor
  trembles: frames alternate between ±49.5 and ±50.
- Right answer: the size stays at about 800. README.md says that one that's already past a limit "isn't
  pulled back", and that jitter doesn't move a picture. Without limits, the same trembling changes nothing.
- What it did: the size was 484 after one second, and 400 after 1.4.
- With random jitter of up to 1 mm, as in the simulated sensor, resting fingers take it to 400 within two
  seconds, and at 250 frames a second within one. Even 0.2 mm takes it to 478 in five seconds.
- With that 1 mm, a child who slowly **spreads** two fingers from ±40 to ±70 over three seconds **halves** it.
- The same happens below the least size. Squeeze a photograph of 40 by 30 from ±18 to ±10, and alternate
  between ±10.5 and ±10. It grows from 50 to 100 in 0.3 seconds.
- It also happens if the caller lowers the greatest size from 800 to 400 while fingers rest in a pinch.

NOTES.md says that a pinch can't take such a photograph further out, "even to where it just was", and the
ticket says that whatever is cut is forgotten. Each step obeys those, so a cure may need the owner's word.

### For the owner to decide

1. **After a tug at the limit, a child can drag a photograph right off the table.** It stops growing, so
   the fingers end up outside it, and they still hold it. Give edges of ±600 by ±400, and spread two fingers
   from ±20 to ±250 on a photograph of 200 by 150. Lift the right one, slide the left to x = 550, stop and
   lift. The photograph lies from x = 632 to 952, where nobody can touch it. Without limits it stays under
   the finger. NOTES.md leaves this to the caller, but README.md only says that edges "don't limit fingers",
   and the demo does nothing about it.
2. **"A little short of the limit" can be a fifth.** Squeeze a photograph of 200 by 150 from ±90 to ±10, and
   rest for half a second with 1 mm of jitter. In 100 tries it ended at 109 on average, and at up to 120,
   where the least is 100. The replays' 4% is for fingers that stay about 100 mm apart or more.

### What I tried, and found right

All through the C library, with a caller that isn't committed.

- The ticket's first three cases, and limits that are replaced in a pinch.
- Sizes of 4,000 outlines with ties, repeated corners and corners in a line, against every pair of corners.
- 1,500 pinches of two to four fingers into a limit, with and without missed fingers. They ended alike.
- 3,000 curved drags of one to three fingers at four frame rates, with edges and with misses of up to 48 ms.
  Each was one drag, and the picture ended under the fingers.
- A throw's distance at four frame rates, and throws into edges and a corner.
- Extreme positions and limits, outlines with no corners, and clocks that stick, wrap or go backward.
  Nothing panicked, and every motion was finite.
- Up to 1,600 contacts in grids, heaps and ties (at worst 0.4 s a frame, and 12 ms for 400), and an outline
  of 100,000 corners (5 ms).
- Three limits that the owner has accepted, which are as described: thin cloth drags a picture, a second
  finger within 10 mm of a missed one makes it jump, and so does a third in a pinch (by 37% of its size,
  when it landed 22 mm from the missed one).
