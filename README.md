# Museum table gestures

This is a library for the C firmware of a touch table, where children slide, turn, stretch and throw
photographs all at once. You pass it each frame's unlabeled contacts and the photographs' outlines. It
follows the fingers, ignores leaning sleeves, and calls you back as taps, drags, pinches, rotations and
glides begin, move, finish or are canceled. Sensing and drawing stay in your code.

It's proved that every gesture gets exactly one ending, and that a photograph which has moved since it
was pressed isn't opened by that press. Telling which contact is which finger is only tested, and only
with a simulated sensor. [What's proved](#whats-proved) says more.

## An example

This program drags a photograph and then taps it. Save it as example.c in the project's folder.

```c
#include <math.h>
#include <stdio.h>
#include "gestures.h"

enum { MM = gestures_units_per_mm };

static gestures_Table table;
static uint32_t now_ms;
static gestures_Vec2F64 corners[4] = {{0, 0}, {200 * MM, 0}, {200 * MM, 150 * MM}, {0, 150 * MM}};

static void on_event(void *context, const gestures_Event *event) {
  (void)context;
  if (event->phase == gestures_Phase_moved)
    for (int i = 0; i < 4; i++) corners[i] = gestures_Motion_apply(&event->motion, &corners[i]);
  if (event->phase == gestures_Phase_finished && event->kind == gestures_Kind_drag)
    printf("Photograph %u was dragged %.0f mm.\n", (unsigned)event->photo, corners[0].x / MM);
  if (event->phase == gestures_Phase_finished && event->kind == gestures_Kind_tap)
    printf("Open photograph %u.\n", (unsigned)event->photo);
}

static void frame(const gestures_Point *contacts, size_t count) {
  gestures_Point outline[4];  // This is a copy, so on_event is free to move the corners.
  for (int i = 0; i < 4; i++) outline[i] = (gestures_Point){lround(corners[i].x), lround(corners[i].y)};
  gestures_Photo photo = {.id = 7, .outline = {outline, 4}};
  gestures_Table_frame(&table, now_ms += 16, (gestures_PointSlice){contacts, count},
                       (gestures_PhotoSlice){&photo, 1}, on_event, NULL);
}

int main(void) {
  gestures_Table_new(&table);
  for (int x = 50; x <= 150; x += 2) frame(&(gestures_Point){x * MM, 75 * MM}, 1);
  while (!gestures_Table_is_idle(&table)) frame(NULL, 0);
  for (int i = 0; i < 6; i++) frame(&(gestures_Point){200 * MM, 75 * MM}, 1);
  while (!gestures_Table_is_idle(&table)) frame(NULL, 0);
  gestures_Table_cancel_all(&table, on_event, NULL);
  gestures_drop_Table(&table);
}
```

Build the library, and then build and run the program:

```sh
stet build --lib c gestures.stet -o dist/c
cc -O2 -iquote dist/c example.c dist/c/gestures_rt.c dist/c/libgestures.a -pthread -lm -o dist/example
dist/example
```

It prints this. The finger slid 100 mm, and it took the first 8 to recognize the drag.

```text
Photograph 7 was dragged 92 mm.
Open photograph 7.
```

[hosts/c/demo.c](hosts/c/demo.c) is built in the same way, and also pinches, rotates and throws.

## Calling it safely

The header is dist/c/gestures.h. Positions and sizes in calls are in tenths of a millimeter.

| Call | When to make it |
|-|-|
| `gestures_Table_new` | Call it once. |
| `gestures_Table_set_edges` | To allow throws, give it the table's least and greatest x and y. Each least has to be below its greatest. |
| `gestures_Table_set_size_limits` | To limit pinches, give it a least and a greatest size for all photographs. The least has to be above 0 and below the greatest. |
| `gestures_Table_frame` | Call it for every frame, even one with no contacts. It takes a millisecond counter that may wrap, the contacts in any order, the photographs from the bottom of the stack up, and your callback. |
| `gestures_Motion_apply` | Call it in the callback, to move a photograph's corners by a `moved` event. Each motion is a step from the one before. |
| `gestures_Table_is_idle` | Once this is true, you may stop sending empty frames. |
| `gestures_Table_cancel_all` | Call it when the sensor stops, since the library has no clock, and before `gestures_drop_Table`. |

Edges and size limits count from the next frame until they're replaced. Given bad values, those two calls
return false and change nothing.

- **Open a photograph when its tap is finished,** and not when it begins or is canceled.
- **Don't use the table in the callback,** or change the arrays that the call was given.
- **Keep the outlines up to date with the events.** The edges and the size limits are measured against
  the outlines that you pass, so stale ones can let a photograph through.
- **Keep pictures on the table yourself while fingers move them,** since edges only limit throws. After a
  tug at the greatest size the fingers can be outside their picture, and can drag all of it out of reach.
- **Leave room on the heap.** The library allocates, by malloc or by the functions that you give
  `gestures_use_allocator`, and aborts if that fails. It sets no limit on contacts, photographs or corners.

With 200 photographs, 80 fingers and a sleeve, a frame took 0.2 ms and about 100 KiB on an x86-64 server.
Time and memory grow with about the square of the number of contacts. With size limits, pinching a
photograph of 1,000 corners took 0.02 ms a frame, and one of 100,000 took 3 ms.

That's all you need to call it. The rest of this page is for when you want to know why it did something.

## How it decides

Each rule here is followed by its limits, and [NOTES.md](NOTES.md) has the finer rules. A finger's
*course* is the line from where it was last seen to where its speed would have taken it. An *outage* is
a gap of over 250 ms between frames, or a clock that goes backward, and it does what `cancel_all` does.

A finger belongs to the photograph that was on top where it landed, and each photograph's fingers make
their own gestures. A gesture starts from the picture as it lies, since catching up would be a jump.

| Gesture | It begins when | It finishes when |
|-|-|-|
| Tap | A lone finger lands. | It lifts after 15 to 800 ms, never having strayed over 6 mm. Otherwise it's canceled. |
| Drag | The fingers have slid over 6 mm. | They all lift, or a pinch or a rotation takes over. |
| Pinch | Their span has changed by over 8 mm. | Fewer than two are left. |
| Rotate | They've turned over 12°, along an arc of over 10 mm. | Fewer than two are left. |
| Glide | A drag that threw its photograph finishes with speed left. | No speed is left. It's canceled by a catch, an outage, `cancel_all` or leaving the photograph out. |

A pinch and a rotation begin separately and then run together. Their events also carry the slide.

### Following fingers

**Contacts are matched to fingers all at once,** for the least total error from where their speeds
predict them. A finger's *reach* is 20 mm from its course, plus 0.5 mm for each millisecond since the
last frame. It has lifted once it has been unseen for 80 ms, and for at least two frames. If it's seen
again before that, its picture catches up with it.
- A finger that lands, lifts or comes back from being missed can be taken for its neighbor, if the
  sensor misses that one just then. The picture then jumps by the gap between them, unless the next rule
  saves it. Under three resting fingers about 19 mm apart, that left a picture turned by 57°.
- At 30 frames a second, a quick slide with three or more fingers side by side can pinch or turn the picture.

**A lone drag's step is held back for a frame** if it ends over 10 mm from the finger's course, since it
may be a second finger that landed as the sensor missed the first. If the next frame still shows that
contact, and a new one within 10 mm of the old course, the new one is the finger and the stray one is a
new finger. Otherwise the step is made up then, as a `moved` event of its own, even if the finger is gone.
- The picture still jumps to a second finger that lands within 10 mm of the course. It jumps a frame late
  if the next frame misses either finger, or shows the first over 10 mm from its old course.
- It can also jump to one that lands ahead of a drag that's slowing down, even if neither is missed.
  That was 27 mm across a gap of 50 ms between frames.
- The rule doesn't cover a pinch, a rotation, a drag that hasn't begun, or one with several fingers. A
  finger that has vanished counts as one of those until it has lifted.
- A real swerve reaches the picture a frame late. If a second finger or a thread lands on the old course
  just then, it's taken for the first, and the picture doesn't get that step.
- But if the stray contact was clear of any sleeve, one that's within 60 mm of a sleeve or joined to it
  never takes its place. If that was the finger after all, the picture jumps.

**Three or more fingers have their turn measured against a shape that they had earlier.** So trembling
begins no rotation, and in a frame that shows them all back where they were, the picture lies as it did.
A hand that keeps its shape turns the picture by just its own angle.
- A hand that has changed a lot is given a new shape. If a tremble is what tips it over, the picture
  keeps part of that one tremble, which was up to 5° under fingers 20 mm apart.
- It also keeps part of the tremble in which the fingers first come under 15 mm apart, or one of them
  lands or lifts.

### Taps

**A tap needs its photograph to itself.** A second finger cancels it, and none begins while a finger
rests there, or for 250 ms after another gesture of that photograph has ended.
- Even a speck that's seen once cancels a tap. So does a touch in the 80 ms after the tapping finger
  vanishes, and then neither opens.
- At 30 frames a second, a tap of under 100 ms may be seen only once, and is then taken for noise.

**A contact that may be a lost finger can't tap.** That's one that lands within 50 mm of the course of a
finger that dragged or rested, and was seen in the last 400 ms. It passes that doubt on to the next
contact on the same course, for up to a second.
- A dragging finger that's lost for 400 ms, and then reappears briefly without moving, is a new tap. So
  is one that keeps flickering for over a second after it has stopped.
- A thrower's course is long, so a tap on it can be refused even 600 mm away.
- A sleeve's thin end may cost a few in 100 taps nearby, since its threads can look like a lost drag.

**A flick cancels a tap.** A press can set off too quickly to be followed, so that its finger seems to
lift. A new contact is its flick if it landed no further from the finger's last sighting than 2 mm for
each millisecond since, and by the frame in which the tap would finish, it has strayed over 6 mm or isn't
seen. One that's taken for cloth before it has strayed doesn't count.
- A flick still opens its photograph if it's quicker than that, if it stops dead where it's first seen,
  or if the sensor only finds it in the frame where the tap finishes, or later. It also does if its
  contact is taken for cloth or for someone else's finger. Of 2,000 simulated flicks of 300 mm in 300 ms
  none opened, but 2 to 5 in 100 did with 100 ms more of frames dropped.
- The photograph doesn't follow a flick, and isn't thrown by it.
- A neighbor or a speck can cost you your tap, by landing just after you lift and then sliding or being
  missed. That reaches about 160 mm, or further across dropped frames.

**The end of a shove can't tap.** A gesture can also end too quickly to be followed. So while a finger
that's moving a photograph is unseen, through the frame in which it has lifted, a new contact can't tap
if it lands no further from that finger's last sighting than 2 mm for each millisecond since.
- A shove can still open a photograph if it's quicker than that, or if the sensor only finds it after
  its finger has lifted. It also can if its finger is taken for another contact, or if its gesture hasn't
  begun or has already ended.
- The photograph doesn't follow a shove.
- A neighbor loses a tap that lands just as a moving finger lifts or is missed, as far away as for a flick.

### Size limits

**A pinch stops scaling at a size limit,** but carries on, and the picture still slides and turns. A
photograph's size is the greatest distance between any two corners of its outlines. Whatever is cut at
the limit is forgotten, so the picture turns back as soon as the fingers do.
- Jitter that's cut is forgotten too, so a picture comes to rest short of the limit. That's up to 4% with
  fingers 100 mm apart, and a fifth under close ones.

**A photograph that's already past a limit isn't pulled back,** and a pinch can only bring it toward the
limits. While it's over 1 mm past, its pinch remembers up to 8 mm of the change of span that was cut. The
fingers have to take that back first, and it then scales by the rest of their step. That's forgotten when
the pinch ends, or the photograph is no longer that far past.
- Fingers with nothing to take back bring the picture toward the limit by their furthest tremble. That
  happens once, but it can be a fifth under close fingers, and so reach a limit that's near.
- Jitter that changes the span by over 8 mm does add up.

### Throws

**On a table with edges, a dragged photograph is thrown** in the first frame that shows none of its
fingers, at the mean velocity of those seen in the frame before. For a step that was held back, that's
the course that it left. Under 0.3 mm a millisecond nothing is thrown, and over 2 counts as 2.
The picture slides straight on, and loses 0.002 mm a millisecond in every millisecond. An edge stops its
*middle*, which is the center of the upright box around its outlines, and it slides on along that edge.
Edges never pull a picture back.
- A flick that's over before its drag begins throws nothing.
- A pinch or a rotation that takes over just after the fingers vanish ends the throw, with no glide.

**Nothing is thrown if a finger may be under a sleeve,** and the drag ends as it would without edges.
That's when the course of any of those fingers comes within 60 mm of a sleeve, between its last sighting
and that frame, or when any finger that the photograph still has was last seen that near.
- A finger that slides under a sleeve can still throw, if it speeds up or turns there unseen, or if the
  sensor first misses it while its course is still over 60 mm away.
- A real throw toward a sleeve is lost if its course gets that near, which reaches further across
  dropped frames.

**A finger stops a throw.** Until the drag ends, the throw's steps are the drag's moves, and a finger that
was only missed puts the picture back under it. A new finger that takes hold of the photograph *catches*
it, and can do anything but open it.
- A finger that's missed until it has lifted, or that comes back out of reach, is a new finger. It
  catches the picture where that has got to, if it lands on it.
- For the first 80 ms, a touch on the thrower's course, however distant, can be taken for the thrower's
  finger and stop the picture.
- If another finger catches the picture while yours is missed, yours only catches up from that frame.

### Sleeves

**A sleeve is known by its marks.** A contact is *dense* if six are within 30 mm of it, counting itself,
and it leaves a *mark* within 5 mm of where it is. Contacts within 40 mm of a mark are ignored. Within
60 mm no finger takes hold or taps, one that's under 250 ms old loses its photograph, and a gesture whose
finger vanishes is canceled. A mark lasts until no contact has been within 40 mm of it for 250 ms.
- The sensor gives only points. Cloth that's nowhere dense looks like fingers, and can open, move, throw
  or catch a photograph. Six fingertips that are bunched together look like cloth.
- A sleeve that settles thinly can nudge a photograph, or join in a gesture, before it's recognized.
- Any contact keeps a mark, even a tapping finger. So a child who starts within 250 ms of the sleeve
  lifting, and never pauses that long, never gets in.

**A mark ends at once if its sleeve moves on,** so a finger can follow its own cuff. That's in a frame
that has no contact within 40 mm of the mark, but has a dense one within 100 mm.
- A mark stays if the cuff lifts, or gets over 100 mm from it in one frame, and while the cuff isn't dense.
- A mark can be up to 40 mm behind the cuff, so a finger that's 100 mm from the cuff or less can still be
  refused. One that's a little further can run into a mark by a step of over 20 mm, as when frames are dropped.
- A sleeve that shifts by over 40 mm no longer guards its old place, so a thread that then shows there
  can look like a finger.

**A sleeve's thin end holds nothing.** That's whatever is *joined* to the ignored contacts, by a chain of
the frame's contacts with steps of 40 mm or less. A contact that's joined while it's under 250 ms old has
no photograph until it lifts. An older finger carries on, so a drag can pass by.
- Cloth beyond a gap of over 40 mm isn't joined, and looks like fingers.
- A thread that shows within reach of an older finger, just as that lifts or is missed, is taken for it
  even if it's joined. It can keep that finger's photograph when the finger is back.
- A thread that's 250 ms old before the cuff lands keeps its hold until it lifts.
- Any contact is a link. So a hand beside a thin end lengthens it, and can cost someone else's new finger
  its photograph.

## What's proved

These hold whatever the frames contain, and are about the events that reach your callback. They all rest
on two jobs that are only tested: which contact continues which finger, and which photograph is on top
at a point. The claims on a frame are on `Table.advance` in [gestures.stet](gestures.stet), and those on
whole visits are in [proofs/visits.stet](proofs/visits.stet).

**Endings**
- Each gesture has one beginning, its moves, and then at most one ending, in that order. Every gesture
  has had its ending once the table is idle, or after `cancel_all`.
- From any state, two or more empty frames that cover 80 ms end every gesture but a glide, 1,000 ms of
  them end that too, and 1,500 ms make the table idle. If nothing glides, 750 ms do, and nothing glides
  without edges. A frame counts as 1 to 250 ms, whatever the clock says.

**Taps**
- A lone touch on an idle table opens its photograph exactly when it stayed within 6 mm, for 15 to
  800 ms, even if the sensor misses it or drops frames. It opens nothing else. That assumes that each
  contact is matched to it, that there's no outage, and that the photograph stays on the table.
- A new finger has no chance to tap if it may be the end of a shove. Otherwise it has one if there has
  been no recent outage or `cancel_all`, and the fingers that left recently only tapped. It keeps that
  chance for 800 ms, while it's within 6 mm of where it landed and over 60 mm from a sleeve.
- A lone finger with that chance begins a tap, if the photograph had no finger on it and no gesture has
  been moving it for 250 ms. The photograph opens exactly when that finger lifts, after at least 15 ms,
  still alone and with that chance, and with no flick.
- Only a finger that has just landed begins a tap, and nothing else happens to that photograph until the
  tap ends. A finger that catches a photograph begins none.

**Moving the picture**
- While fingers are moving a photograph, each frame's events add up to the motion that's measured from
  them: the slide, with the scale in a pinch, and the angle in a rotation unless the fingers are bunched.
  That includes the frame of a handover, and nothing else moves it. The three exceptions are a step
  that's held back, a throw's step, and a scale that a size limit cuts short.
- A lone drag's step is held back exactly when the rule says. The next frame, or `cancel_all`, makes it up
  once, before any other event. It's dropped only if the finger is then within 10 mm of its old course,
  and if the finger is still alone, its next step starts where the dropped one did.
- A finger that lands or lifts adds nothing to the slide or the scale, or to the angle that's measured
  from a frame's steps. Nor does one that's missing, unless two or more others are seen and their span
  is under 15 mm. So when a second finger lands on a drag whose finger is seen too, that frame only gives
  the picture the first finger's own steps.
- One finger slides the picture by its own step, and two slide it as the point midway between them does,
  to within rounding. That assumes positions within 10,000 km.
- A drag carries on while its photograph has a finger, unless a pinch or a rotation takes over, or
  there's an outage.

**Sizes**
- No step takes a photograph past a size limit, or further past, beyond rounding. A frame scales each
  photograph at most once, and `cancel_all` never does.
- A step asks for its fingers' own scale, unless the photograph is over 1 mm past a limit. There, up to
  8 mm of span that its pinch remembers comes off first. Nothing is remembered outside a pinch.
- That scale is only cut if it would pass a limit, or go further past. It then goes as far as the limit,
  or doesn't scale at all if the photograph is already past. Limits never cut a slide or a turn.

**Throws**
- A throw only moves a photograph that was being dragged or was gliding, on a table with edges, in a
  frame that shows no finger of its own and follows no outage. `cancel_all` makes no such step.
- Each step is one slide, which doesn't take the photograph's middle off the table, or further off,
  beyond rounding. That assumes a middle within 10,000 km.
- A photograph is gliding exactly when its throw has speed left and it has no finger down, and it was
  gliding already or one has just lifted.

**Fingers and sleeves**
- A finger takes the photograph that's on top where it lands, and never changes to another. It goes
  without exactly if that leaves the table or if, while it's under 250 ms old, it's within 60 mm of a
  mark or is seen joined to a sleeve.
- Marks begin and end, and contacts are ignored or joined, exactly as the rules for sleeves say.

**Crashes**
- No index or sum in this package's code can fail. Checks at run time remain for absurd sizes, such as
  billions of contacts, and on the answers of the assignment solver, which is Stet's.

## What's only tested

The thresholds have only met a simulated sensor, with up to 1 mm of jitter and up to 48 ms of dropped
frames, at about 30, 60, 125 and 250 frames a second. `sh test/hosts.sh` replays invented visits through
it from C, and `stet test` runs the other tests. These jobs are tested, and not proved:

- Matching contacts to fingers, in whatever order they come, and finding the photograph under a finger.
- Working out a course, and dropping a step just when the next frame shows both contacts.
- Refusing the tap of a lost finger, without refusing other taps.
- Letting a drag follow its own cuff.
- Deciding when a drag, a pinch or a rotation begins, keeping a pinch or a rotation going, and deciding
  whether any gesture but a tap finishes or is canceled.
- Measuring a scale or an angle and applying it to a corner, measuring the slide of three or more
  fingers and their turn from an earlier shape, and deciding when fingers are bunched.
- Keeping jitter from adding up to a gesture, moving a picture or pulling it back to a size limit.
- Measuring a photograph's size and its middle, and working out how much a pinch remembers.
- Deciding which drags throw, how fast and which way, and how the picture slows and slides along an edge.
- Putting a picture back under a finger that was missed, even after a throw or at a size limit.
