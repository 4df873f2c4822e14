# Museum table gestures

This is a library for the C firmware of a touch table, where children slide, turn, stretch and throw
photographs all at once. You pass it each frame's unlabeled contacts and the photographs' outlines. It
follows the fingers, ignores leaning sleeves, and calls you back as taps, drags, pinches, rotations and
glides begin, move, finish or are canceled. Sensing and drawing stay in your code.

It's proved that every gesture gets exactly one ending, and that a photograph which has moved since it
was pressed isn't opened by that press. Telling which contact is which finger is only tested, and only
with a simulated sensor. [What's proved](#whats-proved) says more.

## An example

This program drags a photograph and then taps it. Save it as example.c in the project's folder.

```c
#include <math.h>
#include <stdio.h>
#include "gestures.h"

enum { MM = gestures_units_per_mm };

static gestures_Table table;
static uint32_t now_ms;
static gestures_Vec2F64 corners[4] = {{0, 0}, {200 * MM, 0}, {200 * MM, 150 * MM}, {0, 150 * MM}};

static void on_event(void *context, const gestures_Event *event) {
  (void)context;
  if (event->phase == gestures_Phase_moved)
    for (int i = 0; i < 4; i++) corners[i] = gestures_Motion_apply(&event->motion, &corners[i]);
  if (event->phase == gestures_Phase_finished && event->kind == gestures_Kind_drag)
    printf("Photograph %u was dragged %.0f mm.\n", (unsigned)event->photo, corners[0].x / MM);
  if (event->phase == gestures_Phase_finished && event->kind == gestures_Kind_tap)
    printf("Open photograph %u.\n", (unsigned)event->photo);
}

static void frame(const gestures_Point *contacts, size_t count) {
  gestures_Point outline[4];  // This is a copy, so on_event is free to move the corners.
  for (int i = 0; i < 4; i++) outline[i] = (gestures_Point){lround(corners[i].x), lround(corners[i].y)};
  gestures_Photo photo = {.id = 7, .outline = {outline, 4}};
  gestures_Table_frame(&table, now_ms += 16, (gestures_PointSlice){contacts, count},
                       (gestures_PhotoSlice){&photo, 1}, on_event, NULL);
}

int main(void) {
  gestures_Table_new(&table);
  for (int x = 50; x <= 150; x += 2) frame(&(gestures_Point){x * MM, 75 * MM}, 1);
  while (!gestures_Table_is_idle(&table)) frame(NULL, 0);
  for (int i = 0; i < 6; i++) frame(&(gestures_Point){200 * MM, 75 * MM}, 1);
  while (!gestures_Table_is_idle(&table)) frame(NULL, 0);
  gestures_Table_cancel_all(&table, on_event, NULL);
  gestures_drop_Table(&table);
}
```

Build the library, and then build and run the program:

```sh
stet build --lib c gestures.stet -o dist/c
cc -O2 -iquote dist/c example.c dist/c/gestures_rt.c dist/c/libgestures.a -pthread -lm -o dist/example
dist/example
```

It prints this. The finger slid 100 mm, and it took the first 8 to recognize the drag.

```text
Photograph 7 was dragged 92 mm.
Open photograph 7.
```

[hosts/c/demo.c](hosts/c/demo.c) is built in the same way, and also pinches, rotates and throws.

## Calling it safely

The header is dist/c/gestures.h. Positions and sizes in calls are in tenths of a millimeter.

| Call | When to make it |
|-|-|
| `gestures_Table_new` | Call it once. |
| `gestures_Table_set_edges` | To allow throws, give it the table's least and greatest x and y. Each least has to be below its greatest. |
| `gestures_Table_set_size_limits` | To limit pinches, give it a least and a greatest size for all photographs. The least has to be above 0 and below the greatest. |
| `gestures_Table_frame` | Call it for every frame, even one with no contacts. It takes a millisecond counter that may wrap, the contacts in any order, the photographs from the bottom of the stack up, and your callback. |
| `gestures_Motion_apply` | Call it in the callback, to move a photograph's corners by a `moved` event. Each motion is a step from the one before. |
| `gestures_Table_is_idle` | Once this is true, you may stop sending empty frames. |
| `gestures_Table_cancel_all` | Call it when the sensor stops, since the library has no clock, and before `gestures_drop_Table`. |

Edges and size limits count from the next frame until they're replaced. Given bad values, those two calls
return false and change nothing.

- **Open a photograph when its tap is finished,** and not when it begins or is canceled.
- **Don't use the table in the callback,** or change the arrays that the call was given.
- **Keep the outlines up to date with the events.** The edges and the size limits are measured against
  the outlines that you pass, so stale ones can let a photograph through.
- **Keep pictures on the table yourself while fingers move them,** since edges only limit throws. After a
  tug at the greatest size the fingers can be outside their picture, and can drag all of it out of reach.
- **Leave room on the heap.** The library allocates, by malloc or by the functions that you give
  `gestures_use_allocator`, and aborts if that fails. It sets no limit on contacts, photographs or corners.

With 200 photographs, 80 fingers and a sleeve, a frame took 0.2 ms and about 100 KiB on an x86-64 server.
Time and memory grow with about the square of the number of contacts. With size limits, pinching a
photograph of 1,000 corners took 0.02 ms a frame, and one of 100,000 took 3 ms.

That's all you need to call it. The rest of this page is for when you want to know why it did something.

## How it decides

A finger belongs to the photograph that was on top where it landed, and each photograph's fingers
make their own gestures.

| Gesture | Begins when | Finishes when |
|-|-|-|
| Tap | A lone finger lands. | It lifts after 15 to 800 ms, never having strayed over 6 mm, and not as a flick. Otherwise it's canceled. |
| Drag | The fingers have slid over 6 mm. | They all lift, or a pinch or a rotation takes over. |
| Pinch | Their span has changed by over 8 mm. | Fewer than two are left. |
| Rotate | They've turned over 12°, along an arc of over 10 mm. | Fewer than two are left. |
| Glide | A drag that threw its photograph finishes with speed left. | No speed is left. It's canceled by a catch, an outage, `cancel_all` or leaving the photograph out. |

- **Pinch and rotate** begin separately and then run together. Their events also carry the slide, so
  the picture stays under the fingers.
- **Three or more fingers** have their turn measured against a shape that they had earlier. So trembling
  begins no rotation, and when they're back where they were, the picture lies as it did. A hand that
  keeps its shape turns it by just its own angle.
- **A pinch stops scaling at a size limit,** but carries on, and the picture still slides and turns.
  Whatever is cut at the limit is forgotten, so the picture turns back as soon as the fingers do.
  - A photograph's size is the greatest distance between any two corners of its outlines.
  - One that's already past a limit isn't pulled back. A pinch can only bring it toward the limits.
  - While it's over 1 mm past, its pinch remembers up to 8 mm of the change of span that was cut. The
    fingers have to take that back first, and it then scales by the rest of their step. That's forgotten
    when the pinch ends, or the photograph is no longer that far past.
- **A gesture starts from the picture as it lies.** It doesn't catch up with what the fingers did
  before it was recognized, as that would be a jump.
- **Fingers that pass close together** are matched all at once, for the least total error from where
  their speeds predict them.
- **A finger has lifted** once it has been unseen for 80 ms, and for at least two frames.
- **A flick** can set off too quickly to be followed, so that its finger seems to lift. A tap is
  canceled if, since its finger was last seen, a new contact did both of these:
  - It landed no further from that sighting than 2 mm for each millisecond since.
  - By the frame in which the tap would finish, it has strayed over 6 mm, or isn't seen in that frame.

  A contact that a sleeve keeps from taking hold doesn't count.
- **A shove** can end a gesture too quickly to be followed. So while a finger that's moving a photograph
  is unseen, through the frame in which it has lifted, a new contact can't tap if it lands no further
  from that finger's last sighting than 2 mm for each millisecond since. It can do anything else.
- **A lone drag's step waits a frame** if it ends over 10 mm from the finger's course, since it may be
  a second finger that landed as the sensor missed the first. If the next frame still shows that
  contact, and a new one within 10 mm of the old course, the new one is the finger and the stray one
  is a new finger. Otherwise the step is made up then, as a `moved` event of its own, even if the
  finger is gone.
- **A dragged photograph is thrown** in the first frame that shows none of its fingers, at the mean of
  the courses of those seen in the frame before. For a step that was held back, that's the course that
  it left. Under 0.3 mm a millisecond nothing is thrown, and over 2 counts as 2. Nor is anything thrown
  without edges, or if any of those courses comes within 60 mm of a sleeve, between its finger's last
  sighting and that frame. The drag then ends as it would without edges.
  - It slides straight on, and loses 0.002 mm a millisecond in every millisecond. Until the drag ends,
    those steps are the drag's moves, and a finger that's seen again puts the picture back under it.
  - An edge stops the photograph's middle, which is the center of the upright box around its outlines,
    and the picture slides on along it. Edges never pull a picture back, and don't limit fingers.
  - A new finger that takes hold of the photograph catches it, and can do anything but open it.
- **A sleeve** is six or more contacts within 30 mm of one of them, and is ignored. Such a contact is
  *dense*, and leaves a *mark* that lasts until no contact has been within 40 mm of it for 250 ms. A mark
  ends at once in a frame that has none that near, but has a dense one within 100 mm. So a finger can
  follow its own cuff.
- **Its thin end** is whatever is joined to those ignored contacts, by a chain of the frame's contacts
  with steps of 40 mm or less. A contact that's joined when it lands, or while it's under 250 ms old,
  has no photograph until it lifts. An older finger carries on, so a drag can pass by.

Cloth that's nowhere dense, or that lies beyond a gap of over 40 mm, still looks like fingers. It can
open a photograph, or move one any distance. So can a thread that lands just where an older finger
lifts, since it's taken for that finger. A thread that shows just as a nearby finger is missed is taken
for it too, and can keep that finger's photograph even when the finger is back.

Following a cuff has these limits:
- A mark stays if the cuff lifts, or gets over 100 mm from it in one frame, and for as long as the cuff
  isn't dense.
- Any contact within 40 mm keeps a mark, even a thread or the finger itself. So a finger that's just
  over 100 mm behind its cuff can be caught by a step of over 20 mm, as when frames are dropped.
- A mark can be up to 40 mm behind the cuff, so a finger that's 100 mm from it or less can still be refused.
- A sleeve that shifts by over 40 mm no longer guards its old place. A thread that then shows there, over
  60 mm from it and not joined to it, looks like a finger.

The rule for flicks has these:
- A flick still opens its photograph if it's quicker than 2 mm a millisecond, if it stops dead where
  it's first seen, or if the sensor only finds it in the frame where the tap finishes, or later. So
  does one whose contact is taken for cloth, or for someone else's finger. With the simulated sensor,
  none of 2,000 flicks of 300 mm in 300 ms opened, but 2 to 5 in 100 did with 100 ms more of frames dropped.
- The flicked photograph doesn't follow the finger.
- A neighbor or a speck can cost you your tap, by landing just after you lift and then sliding or being
  missed. That reaches about 160 mm, or further across dropped frames.

So has the rule for shoves:
- A shove can still open a photograph if it's quicker than 2 mm a millisecond, or if the sensor only
  finds it after its finger has lifted. So can one whose finger is taken for another contact, or whose
  gesture hasn't begun or has already ended.
- The shoved photograph doesn't follow the finger.
- A neighbor loses a tap that lands just as a moving finger lifts or is missed. That reaches about
  160 mm, or further across dropped frames.

So has the rule for a drag's step:
- The picture still jumps to a second finger that lands within 10 mm of the course. It jumps a frame late
  if the next frame misses either finger, or shows the first over 10 mm from its old course.
- It can also jump to a second finger that lands ahead of a drag that's slowing down, above all across
  dropped frames, even if neither finger is missed. That was 27 mm across a gap of 50 ms.
- It doesn't cover a pinch, a rotation, a drag that hasn't begun, or one with several fingers. A finger
  that has lifted counts as one of those until it has been unseen for 80 ms.
- A real swerve reaches the picture a frame late. If a second finger lands on the old course just then,
  the two are taken for each other, and the picture doesn't get that step.
- If the stray contact was clear of any sleeve, one that's within 60 mm of a sleeve or joined to it
  doesn't take its place, since it may be a thread. If it was the finger after all, the picture jumps.

So have resting fingers:
- A hand that has changed a lot is given a new shape. If a tremble is what tips it over, the picture
  keeps part of that one tremble. That happens once, and was up to 5° under fingers 20 mm apart.
- It also keeps part of the tremble in which the fingers first come under 15 mm apart, or one of them
  lands or lifts. A finger that's missed for 80 ms has lifted.
- It only lies exactly as it did in a frame that shows all of them.

So have sizes:
- Jitter that's cut at a limit is forgotten too, so a picture comes to rest short of it. That's up to 4%
  with fingers 100 mm apart, and a fifth under close ones.
- Past a limit, fingers with nothing to take back bring the picture toward it by their furthest tremble.
  That happens once, and doesn't add up, but it can be a fifth under close fingers, and so reach a limit
  that's near. Jitter that changes the span by over 8 mm does add up.

And so have throws:
- A flick that's too quick to follow throws nothing, and nor does one that's over before its drag begins.
- A finger that slides under a sleeve can still throw, if it speeds up or turns there unseen, or if the
  sensor first misses it while its course is still over 60 mm away. And a real throw toward a sleeve is
  lost if its course gets that near, which reaches further across dropped frames.
- Cloth that looks like fingers can throw a photograph, or catch one.
- A finger that's missed until it counts as lifted, or that comes back too far from its course, is a new
  finger. It catches the picture where that has got to, if it lands on it.
- A touch on a thrower's course, however distant, may be the thrower's finger. So for 400 ms it can lose
  its tap, even 600 mm away, and for the first 80 ms it can stop the picture.
- If another finger catches the picture while yours is missed, yours only catches up from that frame.
- A pinch or a rotation that takes over just after the fingers vanish ends the throw, with no glide.

[NOTES.md](NOTES.md) has the finer rules, and what can't be told apart.

## What's proved

These hold whatever the frames contain, and are about the events that reach your callback. They all
stop at two jobs that are only tested: which contact continues which finger, and which photograph
is on top at a point.

An *outage* is a gap of over 250 ms between frames, or a clock that goes backward. A finger's *course*
is the line from where it was last seen to where its speed would have taken it.

**Endings**
- Each gesture's events come in order: one beginning, its moves, and then at most one ending. Every
  gesture has had its ending once the table is idle, or after `cancel_all`.
- From any state, two or more empty frames that cover 80 ms end every gesture but a glide, 1,000 ms
  of them end that too, and 1,500 ms make the table idle. If nothing glides, 750 ms do, and nothing
  glides without edges. A frame counts as 1 to 250 ms, whatever the clock says.

**Taps**
- One finger lands on a photograph of an idle table, and the sensor may then miss it or drop frames.
  If each contact is matched to it, there's no outage and the photograph stays on the table, it opens
  that photograph as it lifts exactly when it stayed within 6 mm, for 15 to 800 ms. It opens nothing else.
- A new finger has no chance to tap if it meets the rule for shoves in "How it decides". Otherwise it has
  one if there has been no recent outage or `cancel_all`, and the fingers that left recently only tapped.
  It keeps that chance for 800 ms, while it's within 6 mm of where it landed and over 60 mm from a
  sleeve. Once the chance is lost, it never comes back.
- A lone finger with that chance begins a tap, if the photograph had no finger on it, and no gesture
  has been moving it for 250 ms.
- On a busy table, a photograph opens exactly when a tap is under way and its only finger lifts, after
  at least 15 ms, still with that chance, and not as a flick.
- It lifts as a flick exactly when another finger, which is down or has just lifted, meets the rule for
  flicks in "How it decides".
- Only a finger that has just landed begins a tap, and no drag, pinch, rotation or glide is under way
  on that photograph until the tap ends. So a photograph that has moved since it was pressed isn't
  opened by that press.

**Moving the picture**
- While a gesture is moving a photograph, each frame's events add up to the motion that's measured
  from its own fingers: the slide, with the scale in a pinch, and the angle in a rotation unless the
  fingers are bunched. That includes the frame of a handover. At other times nothing moves it, and no
  beginning or ending does. The three exceptions are a step that's held back, a throw's step, and a
  scale that a size limit cuts short.
- A step is held back exactly when one finger is dragging the photograph, and it ends over 10 mm from
  that finger's course. The next frame, or `cancel_all`, makes it up once, before any other event. It's
  dropped only if the finger is then within 10 mm of its old course. If the finger is still alone, its
  next step then starts where the dropped one did. Working out a course, and the distance from it, is
  only tested.
- A finger that lands or lifts adds nothing to the motion that's measured from a frame's steps. Nor does
  one that's missing, unless two or more others are seen and their span is under 15 mm. The picture goes
  by that motion, except for its angle when there are three or more fingers, and all are followed.
- So when a second finger lands on a drag whose finger is seen too, that frame slides the picture by the
  first finger's own step, unless that's held back, and by any that it makes up.
- With one finger that motion is its step, and with two it slides as the point midway between them
  does, to within rounding. These assume positions within 10,000 km.
- A drag carries on while its photograph has a finger, unless a pinch or a rotation takes over, or
  there's an outage.

**Sizes**
- No step takes a photograph past a size limit, or further past, beyond rounding. That goes by the
  outlines that you gave for that frame, so stale ones can let it through. Measuring its size from them
  is only tested.
- A frame scales each photograph at most once, and `cancel_all` never does.
- A step asks for its fingers' own scale, unless the photograph is over 1 mm past a limit. There, up to
  8 mm of span that its pinch remembers comes off first. Nothing is remembered outside a pinch.
- That scale is only cut if it would pass a limit, or go further past. It then goes as far as the
  limit, or doesn't scale at all if the photograph is already past.
- Nothing is cut without limits, and they never cut a step's slide or turn.

These are about one step at a time. How much a pinch remembers is only tested, and so is that resting
fingers don't pull a photograph back to a limit.

**Throws**
- A throw only moves a photograph that was being dragged or was gliding, on a table with edges, in a
  frame that shows no finger of its own and follows no outage. `cancel_all` makes no such step.
- Each of its steps is one slide, which doesn't take the photograph's middle off the table, or further
  off, by over a tenth of a micrometer. That assumes a middle within 10,000 km. Finding the middle, from
  the outlines and any step that's made up, is only tested.
- A photograph is gliding exactly when its throw has speed left and it has no finger down, and it was
  gliding already or one has just lifted.
- A finger that catches a photograph begins no tap, so it never opens it.

**Fingers and sleeves**
- A finger takes the photograph that's on top where it lands, and never changes to another. It goes
  without exactly if that leaves the table or if, while it's under 250 ms old, it's within 60 mm of a
  sleeve or is seen joined to one. It's joined exactly when a chain leads to it, however long.
- A sleeve is known by marks. Each is where a contact had six within 30 mm, counting itself, and every
  such contact has one within 5 mm. A mark lasts until no contact has been within 40 mm of it for
  250 ms, or until a frame has none that near and a dense one within 100 mm. Exactly the contacts within
  40 mm of a mark are ignored, and the 60 mm is from a mark too.

**Crashes**
- No index or sum in this package's code can fail. Checks at run time remain for absurd sizes, such
  as billions of contacts, and on the answers of the assignment solver, which is Stet's.

The claims on a frame are on `Table.advance` in [gestures.stet](gestures.stet), and those on whole
visits are in [proofs/visits.stet](proofs/visits.stet).

## What's only tested

- Matching contacts to fingers, and so that fingers which pass each other keep their photographs.
- That a step is dropped just when the next frame shows both the stray contact and a new one on course.
- Finding the photograph under a finger.
- That the rule for marks lets a drag follow its own cuff.
- That a drag which the sensor loses and finds again isn't taken for a new tap, and that such doubts
  don't refuse taps elsewhere, as beside a sleeve.
- When drags, pinches and rotations begin, that a pinch or a rotation carries on, and whether those
  three finish or are canceled.
- The scale and angle that are measured from the fingers, and applying them to a corner. So is the
  slide of three or more fingers, their turn from an earlier shape, and how a missed finger catches up.
- Measuring a photograph's size, and how a finger that was missed catches up at a size limit.
- Which drags throw, how fast and which way, how far the picture goes, and how it slides along an edge.
  So is whether a glide finishes or is canceled.
- That a thrown picture comes back under a finger that was only missed.
- When fingers count as bunched, and that jitter doesn't add up to a gesture or move a picture, beyond
  the limits above.
- That the order of a frame's contacts makes no difference to the events.

The thresholds have only met a simulated sensor, with up to 1 mm of jitter and up to 48 ms of dropped
frames, at about 30, 60, 125 and 250 frames a second. Even there, matching can go wrong:

- A finger that lands, lifts or comes back from being missed can be taken for its neighbor, if the
  sensor misses that one just then. Beyond the rule for a drag's step, the picture then jumps by the gap
  between them. Under three resting fingers about 19 mm apart, that left a picture turned by 57°.
- At 30 frames a second, a quick slide with three or more fingers side by side can pinch or turn the
  picture. A tap of under 100 ms may also be seen only once at that rate, and is then taken for noise.
