// Replays visits in which children are close together, on photographs that overlap or are shared.
#include <math.h>
#include <stdio.h>
#include "rig.h"

static Place spot_under(const Picture *picture, Place place) { return (place - picture->center) / picture->pose; }
static Place place_of(const Picture *picture, Place spot) { return picture->center + picture->pose * spot; }
static bool is_untouched(const Picture *picture, Place home) { return picture->center == home && picture->pose == 1; }

// The photographs are fanned out, so that only 100 mm of each shows. A child taps or drags each of
// those strips, or leaves it alone. Once they've all landed, the firmware keeps restacking the pile.
static void fan(unsigned seed, int frame_ms) {
  Rig rig;
  rig_start(&rig, seed, frame_ms);
  struct {
    Picture *picture;
    Place start, path;
    double first_ms, ms;
    enum { WATCH, TAP, DRAG } act;
  } children[MAX_PICTURES];
  for (int i = 0; i < MAX_PICTURES; i++) {
    children[i].picture = rig_add_picture(&rig, 100 * i);
    children[i].act = (int)uniform(0, 3);
    children[i].start = 100 * i + uniform(-115, -85);
    children[i].path = I * (children[i].act == DRAG ? uniform(60, 150) : 3) * (i % 2 ? 1 : -1);
    children[i].first_ms = uniform(0, 300);
    children[i].ms = children[i].act == DRAG ? uniform(800, 1600) : uniform(160, 720);
  }

  for (int ms = 0; ms < 2000; ms += frame_ms) {
    for (int i = 0; i < MAX_PICTURES; i++) {
      double t = (ms - children[i].first_ms) / children[i].ms;
      if (children[i].act != WATCH && 0 <= t && t < 1)
        rig_touch(&rig, children[i].start + ease(1.2 * t) * children[i].path);
    }
    if (ms > 450) rig_raise(&rig, (int)uniform(0, MAX_PICTURES));
    rig_frame(&rig);
  }

  rig_finish(&rig);
  for (int i = 0; i < MAX_PICTURES; i++) {
    const Picture *picture = children[i].picture;
    CHECK(times_opened(picture) == (children[i].act == TAP));
    CHECK(picture->counts[gestures_Kind_drag][gestures_Phase_finished] == (children[i].act == DRAG));
    if (children[i].act == DRAG) CHECK(cabs(picture->center - 100 * i - children[i].path) < 25 && picture->pose == 1);
    else CHECK(is_untouched(picture, 100 * i));
  }
}

// Two fingers that are on one photograph. The second may be off the table.
typedef struct {
  Place first, second;
  bool has_second;
} Hands;

// Moves the fingers gently, and lets them rest. No spot between them may outrun them in any frame.
static void move_hands(Rig *rig, const Picture *picture, Hands *hands, Place first_path, Place second_path) {
  // Easing peaks at 1.5 times the average speed. The rest is for what the sensor drops, and jitter.
  double max_step = 1.5 * fmax(cabs(first_path), cabs(second_path)) / 800 * (48 + 2 * rig->frame_ms) + 6;
  for (int ms = 0; ms < 1000; ms += rig->frame_ms) {
    Place first = hands->first + ease(ms / 800.0) * first_path;
    Place second = hands->second + ease(ms / 800.0) * second_path;
    rig_touch(rig, first);
    if (hands->has_second) rig_touch(rig, second);

    Place watched = hands->has_second ? first + uniform(0, 1) * (second - first) : first;
    Place spot = spot_under(picture, watched);
    rig_frame(rig);
    CHECK(cabs(place_of(picture, spot) - watched) < max_step);
  }
  hands->first += first_path;
  hands->second += second_path;
  rig_touch(rig, hands->first);
  if (hands->has_second) rig_touch(rig, hands->second);
  rig_exact_frame(rig);
}

// One child drags the top photograph of a pile. Another grabs it, they pull it about, and one lets go.
static void tug(unsigned seed, int frame_ms) {
  Rig rig;
  rig_start(&rig, seed, frame_ms);
  Picture *lower = rig_add_picture(&rig, 0), *picture = rig_add_picture(&rig, 0);
  Hands hands = {.first = uniform(0, 20) * direction()};
  move_hands(&rig, picture, &hands, uniform(40, 100) * direction(), 0);

  Place arm = uniform(50, 70) * direction();
  hands.second = hands.first + arm;
  hands.has_second = true;
  move_hands(&rig, picture, &hands, 0, arm * (1.5 * cexp(I * 0.6) - 1));
  CHECK(picture->is_under_way[gestures_Kind_pinch] && picture->is_under_way[gestures_Kind_rotate]);

  // Each child now keeps hold of the same spot, to within the rounding of the sensor's units.
  Place first_spot = spot_under(picture, hands.first), second_spot = spot_under(picture, hands.second);
  Place slide = uniform(0, 100) * direction();
  move_hands(&rig, picture, &hands, slide, slide + uniform(0, 35) * direction());
  CHECK(cabs(place_of(picture, first_spot) - hands.first) < 0.2);
  CHECK(cabs(place_of(picture, second_spot) - hands.second) < 0.2);

  if (chance(0.5)) hands.first = hands.second;
  hands.has_second = false;
  move_hands(&rig, picture, &hands, 0, 0);
  Place pose = picture->pose, spot = spot_under(picture, hands.first);
  move_hands(&rig, picture, &hands, 80 * direction(), 0);
  CHECK(picture->pose == pose && cabs(place_of(picture, spot) - hands.first) < 25);

  rig_finish(&rig);
  CHECK(picture->counts[gestures_Kind_drag][gestures_Phase_finished] == 2);
  CHECK(times_opened(picture) + times_opened(lower) == 0 && is_untouched(lower, 0));
}

// A child prods a photograph that someone else is dragging, or the one that shows beside it.
static void prod(unsigned seed, int frame_ms) {
  Rig rig;
  rig_start(&rig, seed, frame_ms);
  Picture *lower = rig_add_picture(&rig, 100 * I), *upper = rig_add_picture(&rig, 0);
  bool is_on_lower = chance(0.5);
  Place target = uniform(-40, 40) + I * (is_on_lower ? uniform(130, 210) : uniform(60, 110));
  double path = uniform(60, 100), first_ms = uniform(0, 1400), ms_down = uniform(160, 400);

  for (int ms = 0; ms < 2000; ms += frame_ms) {
    if (ms < 1500) rig_touch(&rig, path * ease(ms / 1200.0));
    if (first_ms <= ms && ms < first_ms + ms_down) rig_touch(&rig, target);
    rig_frame(&rig);
  }

  rig_finish(&rig);
  CHECK(times_opened(upper) == 0 && times_opened(lower) == is_on_lower && is_untouched(lower, 100 * I));
}

// A child taps or drags a photograph, from 65 mm beyond a sleeve that settles on it, flickers and leaves.
static void beside_a_sleeve(unsigned seed, int frame_ms) {
  Rig rig;
  rig_start(&rig, seed, frame_ms);
  Picture *picture = rig_add_picture(&rig, 0);
  Place heading = direction(), threads[24];
  double gap = uniform(65, 110), first_ms = uniform(200, 1400);
  for (int i = 0; i < 24; i++) {
    double along = gap + 13 * (i / 3) + uniform(0, 8), across = 13 * (i % 3 - 1) + uniform(-4, 4);
    threads[i] = -heading * (along + I * across);
  }
  bool is_dragged = chance(0.5);
  double ms_down = is_dragged ? 800 : uniform(160, 720);

  for (int ms = 0; ms < 2400; ms += frame_ms) {
    double pressure = 0.75 * fmin(1, fmin(ms + frame_ms, 1200 - ms) / 80), t = (ms - first_ms) / ms_down;
    for (int i = 0; i < 24; i++)
      if (chance(pressure)) rig_touch(&rig, threads[i]);
    if (0 <= t && t < 1) rig_touch(&rig, is_dragged * 100 * ease(1.2 * t) * heading);
    rig_frame(&rig);
  }

  rig_finish(&rig);
  CHECK(times_opened(picture) == !is_dragged && picture->pose == 1);
  CHECK(is_dragged ? cabs(picture->center - 100 * heading) < 25 : picture->center == 0);
}

static void visit(unsigned seed, int frame_ms) {
  fan(seed, frame_ms);
  tug(seed, frame_ms);
  prod(seed, frame_ms);
  beside_a_sleeve(seed, frame_ms);
}

int main(void) {
  replay_at_each_rate(visit);
  puts("sharing: passed");
}
