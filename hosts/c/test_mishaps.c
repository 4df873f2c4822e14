// Replays the moments at which the noisy sensor is likeliest to mislead: a pull after one's own cuff,
// a shove, a long rest, and a slide under a sleeve.
#include <math.h>
#include <stdio.h>
#include "rig.h"

static void pull_after_cuff(unsigned seed, int frame_ms) {
  Rig rig;
  rig_start(&rig, seed, frame_ms);
  Picture *picture = rig_add_picture(&rig, 0);
  Place heading = direction();
  double gap = uniform(105, 220);
  for (int ms = 0; ms < 1900; ms += frame_ms) {
    Place finger = 300 * ease((ms - 300) / 1500.0) * heading;
    rig_touch(&rig, finger);
    rig_touch_cuff(&rig, finger + gap * heading, heading);
    rig_frame(&rig);
  }

  rig_finish(&rig);
  CHECK(picture->counts[gestures_Kind_drag][gestures_Phase_finished] == 1);
  CHECK(cabs(picture->center - 300 * heading) < 25);
}

// The drag pauses, and ends with a shove of 80 mm in 100 ms, which takes it over the other picture.
static void shove(unsigned seed, int frame_ms) {
  Rig rig;
  rig_start(&rig, seed, frame_ms);
  Picture *picture = rig_add_picture(&rig, 0), *neighbor = rig_add_picture(&rig, 350);
  double shove_ms = uniform(700, 800);
  for (int ms = 0; ms < 1100; ms += frame_ms) {
    rig_touch(&rig, 120 + 40 * ease(ms / 500.0) + 80 * ease((ms - shove_ms) / 100));
    rig_frame(&rig);
  }

  rig_finish(&rig);
  CHECK(times_opened(picture) + times_opened(neighbor) == 0);
}

// A small hand spreads and turns on a picture that's already too large, and then rests.
static void long_rest(unsigned seed, int frame_ms) {
  Rig rig;
  rig_start(&rig, seed, frame_ms);
  rig_set_size_limits(&rig, 100, 200);
  Picture *picture = rig_add_picture(&rig, 0);
  Hand hand = {.fingers = (int)uniform(2, 6)};
  Place first_arm = 10 * direction();
  for (int ms = 0; ms < 600; ms += frame_ms) {
    hand.arm = first_arm * (1 + 1.2 * ease(ms / 500.0)) * cexp(I * ease(ms / 500.0));
    rig_touch_hand(&rig, hand);
    rig_exact_frame(&rig);
  }

  CHECK(picture->is_under_way[gestures_Kind_pinch] && picture->is_under_way[gestures_Kind_rotate]);
  Picture before = *picture;
  for (int ms = 0; ms < 5000; ms += frame_ms) {
    rig_touch_hand(&rig, hand);
    rig_frame(&rig);
  }
  rig_touch_hand(&rig, hand);
  rig_exact_frame(&rig);

  CHECK(cabs(picture->pose - before.pose) < 1e-6 && cabs(picture->center - before.center) < 1e-3);
  rig_finish(&rig);
}

// The sensor only drops frames here, since a finger that it misses in the open does throw.
static void slide_under_sleeve(unsigned seed, int frame_ms) {
  Rig rig;
  rig_start(&rig, seed, frame_ms);
  rig_set_edges(&rig, 2000 + 2000 * I);
  Picture *picture = rig_add_picture(&rig, 0);
  Place heading = direction();
  double speed = uniform(0.4, 1);
  for (int ms = 0; ms < 1400; ms += frame_ms) {
    int dropped_ms = ms > 100 && chance(0.3) ? frame_ms * (int)uniform(1, rig_frames_in(&rig, 48) + 1) : 0;
    ms += dropped_ms;
    rig.now_ms += dropped_ms;
    rig_touch(&rig, fmin(speed * ms, 390) * heading);
    rig_touch_cuff(&rig, 400 * heading, heading);
    rig_exact_frame(&rig);
  }

  rig_finish(&rig);
  CHECK(picture->counts[gestures_Kind_glide][gestures_Phase_began] == 0 && cabs(picture->center) < 360);
}

static void visit(unsigned seed, int frame_ms) {
  pull_after_cuff(seed, frame_ms);
  shove(seed, frame_ms);
  long_rest(seed, frame_ms);
  slide_under_sleeve(seed, frame_ms);
}

int main(void) {
  replay_at_each_rate(visit);
  puts("mishaps: passed");
}
