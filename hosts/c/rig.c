#include "rig.h"

#include <math.h>
#include <stdio.h>
#include <stdlib.h>

enum { MM = gestures_units_per_mm };

static unsigned current_seed;
static int current_frame_ms;
static uint64_t random_state;

void fail(const char *file, int line, const char *condition) {
  fprintf(stderr, "%s:%d: with seed %u at %d ms a frame, this is false: %s\n", file, line, current_seed,
          current_frame_ms, condition);
  exit(1);
}

// This is SplitMix64, which gives the same numbers with any C library.
double uniform(double low, double high) {
  uint64_t bits = random_state += 0x9e3779b97f4a7c15;
  bits = (bits ^ bits >> 30) * 0xbf58476d1ce4e5b9;
  bits = (bits ^ bits >> 27) * 0x94d049bb133111eb;
  return low + (high - low) * ((bits ^ bits >> 31) >> 11) * 0x1p-53;
}

bool chance(double probability) { return uniform(0, 1) < probability; }
Place direction(void) { return cexp(I * uniform(0, 2 * M_PI)); }
double ease(double t) { return t <= 0 ? 0 : t >= 1 ? 1 : t * t * (3 - 2 * t); }

void replay_at_each_rate(void (*visit)(unsigned seed, int frame_ms)) {
  static const struct { int frame_ms; unsigned visits; } rates[] = {{33, 2000}, {16, 2000}, {8, 1000}, {4, 500}};
  for (size_t i = 0; i < sizeof rates / sizeof *rates; i++)
    for (unsigned seed = 0; seed < rates[i].visits; seed++) visit(seed, rates[i].frame_ms);
}

void rig_start(Rig *rig, unsigned seed, int frame_ms) {
  random_state = current_seed = seed;
  current_frame_ms = frame_ms;
  *rig = (Rig){.frame_ms = frame_ms};
  rig->now_ms = UINT32_MAX - (uint32_t)uniform(0, 3000);  // The clock soon wraps around.
  gestures_Table_new(&rig->table);
}

int rig_frames_in(const Rig *rig, double ms) { return (int)(ms / rig->frame_ms); }

Picture *rig_add_picture(Rig *rig, Place center) {
  CHECK(rig->picture_count < MAX_PICTURES);
  rig->stack[rig->picture_count] = rig->picture_count;
  Picture *picture = &rig->pictures[rig->picture_count++];
  *picture = (Picture){.center = center, .pose = 1};
  return picture;
}

void rig_raise(Rig *rig, int id) {
  int kept = 0;
  for (int level = 0; level < rig->picture_count; level++)
    if (rig->stack[level] != id) rig->stack[kept++] = rig->stack[level];
  rig->stack[kept] = id;
}

void rig_touch(Rig *rig, Place place) {
  CHECK(rig->touch_count < MAX_TOUCHES);
  rig->touches[rig->touch_count++] = place;
}

void rig_touch_hand(Rig *rig, Hand hand) {
  for (int i = 0; i < hand.fingers; i++) rig_touch(rig, hand.center + hand.arm * cexp(2 * M_PI * I * i / hand.fingers));
}

void rig_touch_cuff(Rig *rig, Place nearest, Place heading) {
  for (int i = 0; i < 9; i++) rig_touch(rig, nearest + (i / 3 + I * (i % 3 - 1)) * 10 * heading);
}

int times_opened(const Picture *picture) {
  return picture->counts[gestures_Kind_tap][gestures_Phase_finished];
}

double size_of(const Picture *picture) { return hypot(300, 240) * cabs(picture->pose); }

bool leaves_table(const Rig *rig, Place from, Place to) {
  return fabs(creal(to)) > fmax(creal(rig->corner), fabs(creal(from))) + 0.1 ||
         fabs(cimag(to)) > fmax(cimag(rig->corner), fabs(cimag(from))) + 0.1;
}

static void on_event(void *context, const gestures_Event *event) {
  Rig *rig = context;
  CHECK(event->photo < (uint32_t)rig->picture_count);
  Picture *picture = &rig->pictures[event->photo];
  picture->counts[event->kind][event->phase]++;

  bool is_beginning = event->phase == gestures_Phase_began;
  bool is_move = event->phase == gestures_Phase_moved;
  CHECK(picture->is_under_way[event->kind] == !is_beginning);
  picture->is_under_way[event->kind] = is_beginning || is_move;

  if (is_move) picture->has_moved_in_tap = true;
  if (event->kind == gestures_Kind_tap) {
    if (is_beginning) picture->has_moved_in_tap = false;
    CHECK(!picture->has_moved_in_tap);
  }

  const gestures_Motion *motion = &event->motion;
  Place pivot = (motion->pivot.x + I * motion->pivot.y) / MM;
  Place shift = (motion->shift.x + I * motion->shift.y) / MM;
  Place change = motion->scale * cexp(I * motion->angle);
  CHECK(isfinite(cabs(pivot) + cabs(shift) + cabs(change)) && motion->scale > 0);
  if (!is_move) {
    CHECK(shift == 0 && change == 1);
    return;
  }
  if (event->kind == gestures_Kind_glide)
    CHECK(change == 1 && !leaves_table(rig, picture->center, picture->center + shift));
  picture->center = pivot + shift + change * (picture->center - pivot);
  picture->pose *= change;

  // Rounding the outline can change its size by just under 0.15 mm.
  if (rig->greatest_size > 0 && motion->scale > 1) CHECK(size_of(picture) < rig->greatest_size + 0.15 * motion->scale);
  if (motion->scale < 1) CHECK(size_of(picture) > rig->least_size - 0.15);
}

static gestures_Point point_at(Place place) {
  return (gestures_Point){lround(creal(place) * MM), lround(cimag(place) * MM)};
}

void rig_set_edges(Rig *rig, Place corner) {
  gestures_Point least = point_at(-corner), greatest = point_at(corner);
  CHECK(gestures_Table_set_edges(&rig->table, &least, &greatest));
  rig->corner = corner;
}

void rig_set_size_limits(Rig *rig, int least_mm, int greatest_mm) {
  CHECK(gestures_Table_set_size_limits(&rig->table, least_mm * MM, greatest_mm * MM));
  rig->least_size = least_mm;
  rig->greatest_size = greatest_mm;
}

static void deliver(Rig *rig, Place *touches, int count, double jitter) {
  gestures_Point contacts[MAX_TOUCHES];
  for (int i = 0; i < count; i++) {
    double dx = uniform(-1, 1), dy = uniform(-1, 1);
    contacts[i] = point_at(touches[i] + jitter * (dx + I * dy));
  }

  static const Place corners[] = {-150 - 120 * I, 150 - 120 * I, 150 + 120 * I, -150 + 120 * I};
  gestures_Point outlines[MAX_PICTURES][4];
  gestures_Photo photos[MAX_PICTURES];
  size_t shown = 0;
  for (int level = 0; level < rig->picture_count; level++) {
    int id = rig->stack[level];
    const Picture *picture = &rig->pictures[id];
    if (picture->is_hidden) continue;
    for (int i = 0; i < 4; i++) outlines[id][i] = point_at(picture->center + picture->pose * corners[i]);
    photos[shown++] = (gestures_Photo){.id = id, .outline = {outlines[id], 4}};
  }

  gestures_Table_frame(&rig->table, rig->now_ms, (gestures_PointSlice){contacts, count},
                       (gestures_PhotoSlice){photos, shown}, on_event, rig);
}

void rig_frame(Rig *rig) {
  int count = rig->touch_count;
  rig->touch_count = 0;
  rig->now_ms += rig->frame_ms;

  for (int i = count - 1; i > 0; i--) {
    int other = (int)uniform(0, i + 1);
    Place swapped = rig->touches[i];
    rig->touches[i] = rig->touches[other];
    rig->touches[other] = swapped;
  }

  // There are at least two good frames between faults.
  if (++rig->frames_since_fault > 2 && chance(0.2)) {
    rig->frames_since_fault = 0;
    if (chance(0.5)) rig->frames_to_drop = (int)uniform(1, rig_frames_in(rig, 48) + 1);
    else if (count > 0) count--;
  }
  if (rig->frames_to_drop > 0) {
    rig->frames_to_drop--;
    rig->frames_since_fault = 0;
    return;
  }

  deliver(rig, rig->touches, count, 1);
}

void rig_exact_frame(Rig *rig) {
  rig->now_ms += rig->frame_ms;
  deliver(rig, rig->touches, rig->touch_count, 0);
  rig->touch_count = 0;
}

void rig_cancel_all(Rig *rig) { gestures_Table_cancel_all(&rig->table, on_event, rig); }

void rig_finish(Rig *rig) {
  for (int frame = 0; !gestures_Table_is_idle(&rig->table); frame++) {
    CHECK(frame * rig->frame_ms < (rig->corner == 0 ? 500 : 1500));
    rig_frame(rig);
  }
  for (int id = 0; id < rig->picture_count; id++)
    for (int kind = 0; kind < KINDS; kind++) CHECK(!rig->pictures[id].is_under_way[kind]);
  gestures_drop_Table(&rig->table);
}
