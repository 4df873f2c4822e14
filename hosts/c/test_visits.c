// Replays invented visits through the noisy sensor, and checks that each child gets what they meant.
#include <math.h>
#include <stdio.h>
#include "rig.h"

enum { VISIT_MS = 2240, THREADS = 24 };

typedef enum { TAP, DRAG, THERE_AND_BACK, DRAG_INTO_PINCH, TURN, LEAN, ACTS } Act;

typedef struct {
  Act act;
  Picture *picture;
  int first_frame, frames;
  Place start, heading;
  double distance;
  Place threads[THREADS];  // Where a sleeve touches.
  Place spot;              // What the first finger landed on, relative to the picture.
} Child;

static Child invent_child(const Rig *rig, Picture *picture) {
  Child child = {.act = (Act)uniform(0, ACTS), .picture = picture, .heading = direction()};
  child.first_frame = rig_frames_in(rig, uniform(0, 640));
  child.frames = rig_frames_in(rig, child.act == TAP ? uniform(160, 720) : uniform(800, 1600));
  child.distance = uniform(60, 150);
  child.spot = uniform(0, 30) * direction();
  child.start = picture->center + child.spot;
  for (int i = 0; i < THREADS; i++) {
    double along = (i / 3 - 4) * 13 + uniform(-4, 4), across = (i % 3 - 1) * 13 + uniform(-4, 4);
    child.threads[i] = child.start + child.heading * (along + I * across);
  }
  return child;
}

static void play(Rig *rig, const Child *child, int frame) {
  if (frame < 0 || frame >= child->frames) return;
  double t = (double)frame / child->frames;
  Place path = child->distance * child->heading;

  switch (child->act) {
    case TAP: rig_touch(rig, child->start + 3 * t * child->heading); break;
    case DRAG: rig_touch(rig, child->start + ease(t * 1.2) * path); break;
    case THERE_AND_BACK: rig_touch(rig, child->start + ease(1 - fabs(2 * t - 1)) * path); break;
    case DRAG_INTO_PINCH: {
      // The second finger lands 60 mm from the first while that's moving, and pulls away to 120 mm.
      Place first = child->start + ease(t * 1.2) * path;
      rig_touch(rig, first);
      if (t > 0.4) rig_touch(rig, first + I * child->heading * 60 * (1 + ease((t - 0.5) * 3)));
      break;
    }
    case TURN: {
      Place arm = 50 * child->heading * cexp(I * M_PI / 2 * ease((t - 0.1) * 1.3));
      rig_touch(rig, child->start + arm);
      rig_touch(rig, child->start - arm);
      break;
    }
    case LEAN: {
      // It settles over 80 ms, flickers and creeps, and leaves as gradually as it came.
      double pressure = 0.75 * fmin(1, fmin(frame + 1, child->frames - frame) * rig->frame_ms / 80);
      for (int i = 0; i < THREADS; i++)
        if (chance(pressure)) rig_touch(rig, child->threads[i] + t * path / 3);
      break;
    }
    case ACTS: break;
  }
}

static Place spot_now(const Child *child) {
  return child->picture->center + child->picture->pose * child->spot;
}

static int finished(const Child *child, gestures_Kind kind) {
  return child->picture->counts[kind][gestures_Phase_finished];
}

// A picture trails its fingers by what they did before the gesture was recognized.
static void check_outcome(const Child *child) {
  Place pose = child->picture->pose, moved = spot_now(child) - child->start;
  Place path = child->distance * child->heading;
  CHECK(times_opened(child->picture) == (child->act == TAP));
  CHECK(finished(child, gestures_Kind_pinch) == (child->act == DRAG_INTO_PINCH));
  CHECK(finished(child, gestures_Kind_rotate) == (child->act == TURN));

  switch (child->act) {
    case TAP: CHECK(cabs(moved) < 1e-9 && pose == 1); break;
    case DRAG: CHECK(finished(child, gestures_Kind_drag) == 1 && cabs(moved - path) < 25); break;
    case THERE_AND_BACK: CHECK(finished(child, gestures_Kind_drag) == 1 && cabs(moved) < 40); break;
    case DRAG_INTO_PINCH: CHECK(1.3 < cabs(pose) && cabs(pose) < 1.9 && carg(pose) == 0); break;
    case TURN: CHECK(fabs(cabs(pose) - 1) < 1e-9 && 1.0 < carg(pose) && carg(pose) < 1.45); break;
    case LEAN: CHECK(cabs(moved) < 1e-9 && pose == 1); break;
    case ACTS: break;
  }
}

// Eight children are each busy with a photograph at the same time.
static void crowd(unsigned seed, int frame_ms) {
  Rig rig;
  rig_start(&rig, seed, frame_ms);
  Child children[MAX_PICTURES];
  for (int i = 0; i < MAX_PICTURES; i++)
    children[i] = invent_child(&rig, rig_add_picture(&rig, i % 4 * 600 + I * (i / 4) * 600));

  for (int frame = 0; frame < rig_frames_in(&rig, VISIT_MS); frame++) {
    Place before[MAX_PICTURES];
    for (int i = 0; i < MAX_PICTURES; i++) {
      before[i] = spot_now(&children[i]);
      play(&rig, &children[i], frame - children[i].first_frame);
    }
    rig_frame(&rig);

    // The first finger covers under 5.5 mm in 16 ms, and the sensor loses up to 48 ms. A
    // picture that leapt to the middle of the two fingers would move by 30 mm to the side.
    for (int i = 0; i < MAX_PICTURES; i++) {
      if (children[i].act != DRAG_INTO_PINCH) continue;
      Place step = (spot_now(&children[i]) - before[i]) / children[i].heading;
      CHECK(fabs(creal(step)) < 25 && fabs(cimag(step)) < 12);
    }
  }

  rig_finish(&rig);
  for (int i = 0; i < MAX_PICTURES; i++) check_outcome(&children[i]);
}

// Two children drag their photographs through each other, and their fingers pass 10 to 20 mm apart.
static void crossing(unsigned seed, int frame_ms) {
  Rig rig;
  rig_start(&rig, seed, frame_ms);
  Place heading = direction(), other_heading = heading * cexp(I * uniform(0.5, 1.5) * M_PI);
  Place gap = uniform(10, 20) * I * (heading - other_heading) / cabs(heading - other_heading);
  Picture *one = rig_add_picture(&rig, -250 * heading);
  Picture *other = rig_add_picture(&rig, gap - 250 * other_heading);

  int frames = rig_frames_in(&rig, uniform(800, 2400));
  for (int frame = 0; frame < frames; frame++) {
    double along = 500 * ease(1.1 * frame / frames) - 250;
    rig_touch(&rig, along * heading);
    rig_touch(&rig, gap + along * other_heading);
    rig_frame(&rig);
  }

  rig_finish(&rig);
  CHECK(cabs(one->center - 250 * heading) < 40);
  CHECK(cabs(other->center - gap - 250 * other_heading) < 40);
  CHECK(times_opened(one) + times_opened(other) == 0);
}

// The sensor keeps losing a drag, for up to a quarter of a second, as it passes under others.
static void broken_drag(unsigned seed, int frame_ms) {
  Rig rig;
  rig_start(&rig, seed, frame_ms);
  Place heading = direction();
  for (int i = 0; i < 4; i++) rig_add_picture(&rig, 250 * i * heading);

  int frames = rig_frames_in(&rig, uniform(960, 3200)), frames_lost = 0;
  for (int frame = 0; frame < frames; frame++) {
    bool may_be_lost = frame * frame_ms > 320 && -frames_lost * frame_ms > 96;
    if (may_be_lost && chance(frame_ms / 160.0)) frames_lost = rig_frames_in(&rig, uniform(16, 256));
    if (frames_lost-- <= 0) rig_touch(&rig, 700 * ease(1.1 * frame / frames) * heading);
    rig_frame(&rig);
  }

  rig_finish(&rig);
  for (int i = 0; i < 4; i++) CHECK(times_opened(&rig.pictures[i]) == 0);
}

// A sleeve creeps with its thin end on a photograph, and in half of the visits a child drags that
// photograph past the tip. The threads are 17 mm apart, so they stay joined if the sensor misses one.
static void thin_end(unsigned seed, int frame_ms) {
  Rig rig;
  rig_start(&rig, seed, frame_ms);
  Picture *picture = rig_add_picture(&rig, 0);
  Place heading = direction(), creep = uniform(0, 10) * direction();
  double gap = uniform(25, 40);
  int threads = (int)uniform(6, 20), frames = rig_frames_in(&rig, uniform(1440, 2400));
  bool is_dragged = chance(0.5);

  for (int frame = 0; frame < frames; frame++) {
    double t = (double)frame / frames;
    Place tip = t * creep - gap * heading, cuff = tip - 17 * threads * heading;
    for (int i = 0; i < threads; i++) rig_touch(&rig, tip - 17 * i * heading);
    rig_touch_cuff(&rig, cuff, -heading);
    if (is_dragged) rig_touch(&rig, (200 * ease(t * 1.1) - 100) * I * heading);
    rig_frame(&rig);
  }

  rig_finish(&rig);
  CHECK(times_opened(picture) == 0 && picture->pose == 1);
  CHECK(picture->counts[gestures_Kind_drag][gestures_Phase_finished] == is_dragged);
  CHECK(is_dragged ? cabs(picture->center - 200 * I * heading) < 25 : picture->center == 0);
}

static void visit(unsigned seed, int frame_ms) {
  crowd(seed, frame_ms);
  crossing(seed, frame_ms);
  broken_drag(seed, frame_ms);
  thin_end(seed, frame_ms);
}

int main(void) {
  replay_at_each_rate(visit);
  puts("visits: passed");
}
