# Museum table gestures

A library for a C touch controller that follows many fingers at once, and decides which are tapping,
dragging, pinching or rotating. The firmware passes it each frame's contacts and the photographs'
outlines, and it calls back as gestures begin, move, finish or are canceled.

Build it, and run the small caller in [hosts/c/demo.c](hosts/c/demo.c):

    stet build --lib c gestures.stet -o dist/c
    cc -O2 -iquote dist/c hosts/c/demo.c dist/c/gestures_rt.c dist/c/libgestures.a -pthread -lm -o dist/demo
    dist/demo

`sh test/hosts.sh` replays invented visits from C, with jitter, dropped frames and leaning sleeves.

## Calling it

The header is dist/c/gestures.h. Positions are in tenths of a millimeter.

| Call | When |
|-|-|
| `gestures_Table_new` | Once. |
| `gestures_Table_frame` | For every frame, even one with no contacts. It takes a millisecond counter that may wrap, the contacts in any order, the photographs from the bottom of the stack up, and your callback. |
| `gestures_Motion_apply` | In the callback, to move a photograph's corners by a `moved` event. Each motion is a step from the one before. |
| `gestures_Table_is_idle` | If you'd like to stop sending empty frames. You may once it's true. |
| `gestures_Table_cancel_all` | When the sensor stops, since the library has no clock of its own, and before `gestures_drop_Table`. |

Open a photograph when its **tap** is **finished**. The callback mustn't use the table, or change the
arrays that the call was given, so pass a copy of the outlines, as the demo does.

The library allocates, by malloc or by the functions that you give `gestures_use_allocator`, and
aborts if that fails. With 200 photographs, 80 fingers and a sleeve, it took 0.2 ms a frame and under
100 KiB on an x86-64 server. Time and memory grow with about the square of the number of contacts.

## How it decides

A finger belongs to the photograph that was on top where it landed, and each photograph's fingers
make their own gestures.

| Gesture | Begins when | Finishes when |
|-|-|-|
| Tap | A lone finger lands. | It lifts after 15 to 800 ms, never having strayed over 6 mm. Otherwise it's canceled. |
| Drag | The fingers have slid over 6 mm. | They all lift, or a pinch or a rotation takes over. |
| Pinch | Their span has changed by over 8 mm. | Fewer than two are left. |
| Rotate | They've turned over 12°, along an arc of over 10 mm. | Fewer than two are left. |

- **Pinch and rotate** begin separately and then run together. Their events also carry the slide, so
  the picture stays under the fingers.
- **A gesture starts from the picture as it lies.** It doesn't catch up with what the fingers did
  before it was recognized, as that would be a jump.
- **Fingers that pass close together** are matched all at once, for the least total error from where
  their speeds predict them.
- **A finger has lifted** once it has been unseen for 80 ms, and for at least two frames.
- **A sleeve** is six or more contacts within 30 mm of one of them, and is ignored.
- **Its thin end** is whatever is joined to those ignored contacts, by a chain of the frame's contacts
  with steps of 40 mm or less. A contact that's joined when it lands, or while it's under 250 ms old,
  has no photograph until it lifts. An older finger carries on, so a drag can pass by.

Cloth that's nowhere dense, or that lies beyond a gap of over 40 mm, still looks like fingers. It can
open a photograph, or move one any distance. So can a thread that lands just where an older finger
lifts, since it's taken for that finger.

[NOTES.md](NOTES.md) has the finer rules, and what can't be told apart.

## What's proved

- Whatever the frames hold, each gesture's events come in order: one beginning, its moves, and then
  at most one ending. Every gesture has had its ending once the table is idle, or after `cancel_all`.
- Between a tap's beginning and its ending, no drag, pinch or rotation is under way on that
  photograph. So a photograph that has moved since it was pressed isn't opened by that press.
- A finger keeps its chance to tap while it's seen within 6 mm of where it landed, for 800 ms, unless
  it meets a sleeve. Once it has lost that chance, it never gets it back. It never changes photographs.
- A finger that's seen on a chain from an ignored contact while it's under 250 ms old has no
  photograph from then on, however long the chain is. Which contacts are ignored is only tested.
- Given a photograph's fingers, a lone one with that chance begins a tap if the photograph is at rest.
  The photograph opens exactly when that finger lifts, alone and still with its chance, having been
  down for at least 15 ms. No gesture outlasts its fingers.
- A beginning or an ending carries no motion, and a finger that lands, lifts or goes missing adds
  nothing to a frame's movement. If no finger that's being followed has moved, the picture doesn't.
- No index or sum in this package's code can fail. Checks at run time remain for absurd sizes, such
  as billions of contacts, and on the answers of the assignment solver, which is Stet's.

## What's only tested

- Matching contacts to fingers, finding the photograph under one, and recognizing sleeves.
- That a thin end takes no photograph from an older finger, or from one that isn't joined to it.
- That the order of a frame's contacts makes no difference to the events.
- That a drag which the sensor loses and finds again isn't taken for a new tap.
- When drags, pinches and rotations begin, and the arithmetic that keeps the picture under the fingers.
- That the table goes idle soon after the last touch, and the loop that hands each event to the callback.

The thresholds have only met a simulated sensor, with up to 1 mm of jitter at about 60 frames a second.
