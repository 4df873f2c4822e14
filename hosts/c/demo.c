// A small caller. It keeps one photograph, and feeds the library a made-up visit in place of a
// sensor: a wobbly tap, a drag that a second finger turns into a pinch and a rotation, a throw,
// and a tug that stops at the greatest size.
#include <math.h>
#include <stdio.h>
#include "gestures.h"

enum { MM = gestures_units_per_mm, FRAME_MS = 16 };

// The corners are kept as doubles, so that rounding doesn't add up from frame to frame.
typedef struct {
  gestures_Vec2F64 corners[4];
} Picture;

static gestures_Table table;
static uint32_t now_ms;
static Picture harbor = {
    {{100 * MM, 100 * MM}, {300 * MM, 100 * MM}, {300 * MM, 250 * MM}, {100 * MM, 250 * MM}}};

static void on_event(void *context, const gestures_Event *event) {
  static const char *const kinds[] = {"tap", "drag", "pinch", "rotate", "glide"};
  static const char *const phases[] = {"began", "moved", "finished", "canceled"};
  Picture *picture = (Picture *)context + event->photo;

  if (event->phase == gestures_Phase_moved) {
    for (int i = 0; i < 4; i++)
      picture->corners[i] = gestures_Motion_apply(&event->motion, &picture->corners[i]);
    return;
  }

  printf("%4u ms  %s %s\n", (unsigned)now_ms, kinds[event->kind], phases[event->phase]);
  if (event->kind == gestures_Kind_tap && event->phase == gestures_Phase_finished)
    printf("         open photograph %u\n", (unsigned)event->photo);
}

static void frame(const gestures_Point *contacts, size_t count) {
  // The library is lent a copy of the outline, so on_event is free to move the picture.
  gestures_Point outline[4];
  for (int i = 0; i < 4; i++)
    outline[i] = (gestures_Point){lround(harbor.corners[i].x), lround(harbor.corners[i].y)};
  gestures_Photo photo = {.id = 0, .outline = {outline, 4}};

  now_ms += FRAME_MS;
  gestures_Table_frame(&table, now_ms, (gestures_PointSlice){contacts, count},
                       (gestures_PhotoSlice){&photo, 1}, on_event, &harbor);
}

static void lift_all(void) {
  while (!gestures_Table_is_idle(&table)) frame(NULL, 0);
}

int main(void) {
  gestures_Table_new(&table);
  if (!gestures_Table_set_edges(&table, &(gestures_Point){0, 0}, &(gestures_Point){1200 * MM, 700 * MM})) return 1;
  if (!gestures_Table_set_size_limits(&table, 100 * MM, 600 * MM)) return 1;

  for (int i = 0; i < 6; i++) frame(&(gestures_Point){(200 + i % 3) * MM, (170 - i % 2) * MM}, 1);
  lift_all();

  for (int i = 0; i <= 20; i++) frame(&(gestures_Point){(150 + 4 * i) * MM, 170 * MM}, 1);
  for (int i = 0; i <= 20; i++) {
    gestures_Point pair[] = {{230 * MM, 170 * MM}, {(310 + 3 * i) * MM, (170 + 4 * i) * MM}};
    frame(pair, 2);
  }
  lift_all();

  double dx = harbor.corners[1].x - harbor.corners[0].x;
  double dy = harbor.corners[1].y - harbor.corners[0].y;
  printf("The photograph is now %.0f mm wide, and turned by %.0f degrees.\n", hypot(dx, dy) / MM,
         atan2(dy, dx) * 180 / M_PI);

  for (int i = 0; i <= 20; i++) frame(&(gestures_Point){(300 + 16 * i) * MM, 200 * MM}, 1);
  double released_at = harbor.corners[0].x;
  lift_all();
  printf("It slid %.0f mm after the finger left.\n", (harbor.corners[0].x - released_at) / MM);

  int x = lround((harbor.corners[0].x + harbor.corners[2].x) / 2);
  int y = lround((harbor.corners[0].y + harbor.corners[2].y) / 2);
  for (int i = 0; i <= 40; i++) {
    gestures_Point pair[] = {{x - (20 + 4 * i) * MM, y}, {x + (20 + 4 * i) * MM, y}};
    frame(pair, 2);
  }
  lift_all();
  printf("A tug left it %.0f mm from corner to corner.\n",
         hypot(harbor.corners[2].x - harbor.corners[0].x, harbor.corners[2].y - harbor.corners[0].y) / MM);

  gestures_Table_cancel_all(&table, on_event, &harbor);
  gestures_drop_Table(&table);
}
