// Replays tugs and squeezes through the noisy sensor, on a table with size limits. The rig checks
// each step against those.
#include <math.h>
#include <stdio.h>
#include "rig.h"

enum { LEAST = 250, GREATEST = 500 };

// Slides, scales and turns the hand gently, and lets it rest. The last frame is exact.
static void move_hand(Rig *rig, Hand *hand, Place path, double scale, double angle) {
  Hand start = *hand;
  for (int ms = 0; ms < 900; ms += rig->frame_ms) {
    double t = ease(ms / 800.0);
    hand->center = start.center + t * path;
    hand->arm = start.arm * pow(scale, t) * cexp(I * t * angle);
    rig_touch_hand(rig, *hand);
    rig_frame(rig);
  }
  rig_touch_hand(rig, *hand);
  rig_exact_frame(rig);
}

static void push_at_limit(unsigned seed, int frame_ms) {
  Rig rig;
  rig_start(&rig, seed, frame_ms);
  rig_set_size_limits(&rig, LEAST, GREATEST);
  Picture *picture = rig_add_picture(&rig, 0);
  bool is_tug = chance(0.5);
  double limit = is_tug ? GREATEST : LEAST;
  Hand hand = {.fingers = (int)uniform(2, 4), .arm = (is_tug ? 50 : 115) * direction()};

  // What jitter adds at the limit is cut, so the picture rests a little short of it.
  move_hand(&rig, &hand, 0, is_tug ? 2 : 0.5, 0.6);
  CHECK(picture->is_under_way[gestures_Kind_pinch] && picture->is_under_way[gestures_Kind_rotate]);
  CHECK(fabs(size_of(picture) / limit - 1) < 0.04);

  // It slides and turns with fingers that push on.
  Place pose = picture->pose, spot = (hand.center - picture->center) / pose;
  double angle = uniform(-1, 1);
  move_hand(&rig, &hand, uniform(0, 100) * direction(), is_tug ? 1.3 : 0.9, angle);
  CHECK(fabs(size_of(picture) / limit - 1) < 0.04);
  CHECK(fabs(carg(picture->pose / pose) - angle) < 0.01);
  CHECK(cabs(picture->center + picture->pose * spot - hand.center) < 3);

  // And it turns back as they do.
  double size = size_of(picture), back = is_tug ? 0.75 : 1.5;
  move_hand(&rig, &hand, 0, back, 0);
  CHECK(fabs(size_of(picture) / (back * size) - 1) < 0.04);

  rig_finish(&rig);
  CHECK(picture->counts[gestures_Kind_pinch][gestures_Phase_finished] == 1 && times_opened(picture) == 0);
}

int main(void) {
  replay_at_each_rate(push_at_limit);
  puts("sizes: passed");
}
