// Replays visits that make no sense, and checks that every gesture still gets exactly one ending.
#include <stdio.h>
#include "rig.h"

enum { VISITS = 1000, VISITS_AT_ODD_RATES = 400, VISITS_WITH_EDGES = 800, VISITS_WITH_LIMITS = 600 };
enum { FRAMES = 300, FINGERS = 24 };

typedef struct {
  Place place, velocity;
  bool is_down;
} Finger;

static void wander(Finger *finger, double restlessness) {
  if (chance(finger->is_down ? 0.05 : restlessness)) {
    finger->is_down = !finger->is_down;
    finger->velocity = 0;
    if (chance(0.5)) finger->place = uniform(0, 400) * direction();
  }
  if (chance(0.05)) finger->velocity = uniform(0, 15) * direction();
  finger->place += finger->velocity;
}

static void upset(Rig *rig) {
  if (chance(0.01)) rig->pictures[(int)uniform(0, rig->picture_count)].is_hidden ^= true;
  if (chance(0.01)) rig->now_ms += (uint32_t)uniform(0, 400);
  if (chance(0.01)) rig->now_ms -= rig->frame_ms * (int)uniform(1, 3);
  if (chance(0.02)) rig_raise(rig, (int)uniform(0, rig->picture_count));
  if (chance(0.003)) rig_cancel_all(rig);
  if (chance(0.01)) {
    Place center = uniform(0, 400) * direction();
    for (int i = 0; i < 40; i++) rig_touch(rig, center + uniform(0, 60) * direction());
  }
}

int main(void) {
  long totals[KINDS][PHASES] = {{0}};
  unsigned first_with_limits = VISITS + VISITS_AT_ODD_RATES + VISITS_WITH_EDGES;
  for (unsigned seed = 0; seed < first_with_limits + VISITS_WITH_LIMITS; seed++) {
    Rig rig;
    rig_start(&rig, seed, seed < VISITS ? 16 : 1 + seed % 40);
    if (seed >= VISITS + VISITS_AT_ODD_RATES) rig_set_edges(&rig, uniform(100, 600) * (1.5 + I));
    for (int id = 0; id < MAX_PICTURES; id++) rig_add_picture(&rig, uniform(0, 300) * direction());

    Finger fingers[FINGERS] = {{0}};
    double restlessness = uniform(0, 0.05);
    for (int frame = 0; frame < FRAMES; frame++) {
      for (int i = 0; i < FINGERS; i++) {
        wander(&fingers[i], restlessness);
        if (fingers[i].is_down) rig_touch(&rig, fingers[i].place);
      }
      if (seed >= first_with_limits && frame % 100 == 0) {
        int least = (int)uniform(200, 450);
        rig_set_size_limits(&rig, least, least + (int)uniform(1, 200));
      }
      upset(&rig);
      rig_frame(&rig);
    }
    rig_finish(&rig);

    for (int id = 0; id < MAX_PICTURES; id++)
      for (int kind = 0; kind < KINDS; kind++)
        for (int phase = 0; phase < PHASES; phase++) totals[kind][phase] += rig.pictures[id].counts[kind][phase];
  }

  // Each kind of gesture has met both kinds of ending.
  for (int kind = 0; kind < KINDS; kind++)
    CHECK(totals[kind][gestures_Phase_finished] > 100 && totals[kind][gestures_Phase_canceled] > 100);
  puts("chaos: passed");
}
