// Replays throws and catches through the noisy sensor, on a table with edges.
#include <math.h>
#include <stdio.h>
#include "rig.h"

static int glides(const Picture *picture, gestures_Phase phase) {
  return picture->counts[gestures_Kind_glide][phase];
}

// Drags a new picture for 400 ms. The velocity is in millimeters a millisecond.
static Picture *sweep(Rig *rig, Place velocity) {
  Picture *picture = rig_add_picture(rig, 0);
  Place finger = 0;
  int frames = rig_frames_in(rig, 400);
  for (int frame = 0; frame <= frames; frame++) {
    finger += velocity * rig->frame_ms * fmin(1, 1.5 * frame / frames);
    rig_touch(rig, finger);
    if (frame < frames - 1) rig_frame(rig);
    else rig_exact_frame(rig);
  }
  return picture;
}

static void free_throw(unsigned seed, int frame_ms) {
  Rig rig;
  rig_start(&rig, seed, frame_ms);
  rig_set_edges(&rig, 2000 + 2000 * I);
  Place heading = direction();
  Picture *picture = sweep(&rig, heading);
  Place released_at = picture->center;

  // Jitter of 1.4 mm changes a course by under 0.09 mm a millisecond.
  rig_finish(&rig);
  CHECK(cabs(picture->center - released_at - 250 * heading) < 48);
  CHECK(glides(picture, gestures_Phase_finished) == 1 && times_opened(picture) == 0 && picture->pose == 1);
}

static void throw_at_edge(unsigned seed, int frame_ms) {
  Rig rig;
  rig_start(&rig, seed, frame_ms);
  rig_set_edges(&rig, uniform(100, 400) * (1.5 + I));
  Place heading = direction();
  Picture *picture = sweep(&rig, uniform(0.3, 1.2) * heading);
  Place released_at = picture->center;

  rig_finish(&rig);
  CHECK(!leaves_table(&rig, released_at, picture->center));
}

static void catch(unsigned seed, int frame_ms) {
  Rig rig;
  rig_start(&rig, seed, frame_ms);
  rig_set_edges(&rig, 2000 + 2000 * I);
  Place heading = direction();
  Picture *picture = sweep(&rig, heading);
  for (int left = rig_frames_in(&rig, uniform(0, 380)); left > 0; left--) rig_frame(&rig);

  // The picture slides on until the sensor first shows the finger.
  Place caught_at = picture->center;
  rig_touch(&rig, caught_at + 100 * I * heading);
  rig_exact_frame(&rig);
  for (int left = rig_frames_in(&rig, uniform(160, 720)); left > 0; left--) {
    rig_touch(&rig, caught_at + 100 * I * heading);
    rig_frame(&rig);
  }

  // A finger that takes over the drag passes its jitter on.
  rig_finish(&rig);
  CHECK(cabs(picture->center - caught_at) < 3);
  CHECK(glides(picture, gestures_Phase_finished) == 0 && times_opened(picture) == 0);
}

// Each frame in which the sensor misses this circling finger throws its picture.
static void missed_finger(unsigned seed, int frame_ms) {
  Rig rig;
  rig_start(&rig, seed, frame_ms);
  rig_set_edges(&rig, uniform(100, 400) * (1.5 + I));
  Picture *picture = rig_add_picture(&rig, 0);

  Place finger = 0, offset = 0;
  int first_noisy = rig_frames_in(&rig, 200), frames = rig_frames_in(&rig, 1500);
  for (int frame = 0; frame < frames; frame++) {
    finger = 300 * (cexp(I * 0.5 * frame * frame_ms / 300) - 1);
    rig_touch(&rig, finger);
    if (first_noisy <= frame && frame < frames - 2) rig_frame(&rig);
    else rig_exact_frame(&rig);
    if (frame < first_noisy) offset = picture->center - finger;
  }

  CHECK(cabs(picture->center - finger - offset) < 0.2);
  rig_finish(&rig);
}

static void visit(unsigned seed, int frame_ms) {
  free_throw(seed, frame_ms);
  throw_at_edge(seed, frame_ms);
  catch(seed, frame_ms);
  missed_finger(seed, frame_ms);
}

int main(void) {
  replay_at_each_rate(visit);
  puts("throws: passed");
}
