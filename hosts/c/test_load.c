// Times a busy table and a failing sensor, and checks that memory doesn't grow or leak.
#include <malloc.h>
#include <math.h>
#include <stdio.h>
#include <stdlib.h>
#include <time.h>
#include "rig.h"

enum { MM = gestures_units_per_mm, FRAME_MS = 16, PHOTOS = 200, MAX_CONTACTS = 4000 };

static size_t bytes_in_use, peak_bytes;

static void *counted(void *block) {
  bytes_in_use += malloc_usable_size(block);
  if (bytes_in_use > peak_bytes) peak_bytes = bytes_in_use;
  return block;
}

static void *allocate(size_t size) { return counted(malloc(size)); }
static void *allocate_zeros(size_t size) { return counted(calloc(1, size)); }

static void *resize(void *block, size_t size) {
  bytes_in_use -= malloc_usable_size(block);
  return counted(realloc(block, size));
}

static void release(void *block) {
  bytes_in_use -= malloc_usable_size(block);
  free(block);
}

static void count_under_way(void *context, const gestures_Event *event) {
  if (event->phase != gestures_Phase_moved)
    *(long *)context += event->phase == gestures_Phase_began ? 1 : -1;
}

static gestures_Point at(double x, double y) { return (gestures_Point){x * MM, y * MM}; }

// Fingers circle on a grid and lift now and then. The cloth flickers in a patch of its own, and its
// threads trail away from it in a line.
static size_t invent_contacts(gestures_Point *contacts, int frame, int fingers, int cloth, int threads) {
  size_t count = 0;
  int columns = ceil(sqrt(fingers));
  for (int i = 0; i < fingers; i++) {
    if ((frame + 7 * i) % 100 >= 90) continue;
    contacts[count++] = at(i % columns * 90 + 20 * cos(frame * 0.1 + i) + uniform(-1, 1),
                           i / columns * 90 + 20 * sin(frame * 0.1 + i) + uniform(-1, 1));
  }
  for (int i = 0; i < cloth; i++) {
    double along = uniform(0, 20 * sqrt(cloth)), across = uniform(0, 5 * sqrt(cloth));
    contacts[count++] = at(along, -200 - across);
  }
  for (int i = 0; i < threads; i++) contacts[count++] = at(20 - 30 * i, -210);
  return count;
}

// Returns the most memory that was in use. With edges the frames come quickly enough for each lift
// to be a throw.
static size_t run(const char *name, int frames, int fingers, int cloth, int threads, bool has_edges) {
  static gestures_Point outlines[PHOTOS][4], contacts[MAX_CONTACTS];
  gestures_Photo photos[PHOTOS];
  for (int id = 0; id < PHOTOS; id++) {
    double x = id % 20 * 100, y = id / 20 * 100;
    outlines[id][0] = at(x, y);
    outlines[id][1] = at(x + 200, y);
    outlines[id][2] = at(x + 200, y + 150);
    outlines[id][3] = at(x, y + 150);
    photos[id] = (gestures_Photo){.id = id, .outline = {outlines[id], 4}};
  }

  gestures_Table table;
  gestures_Table_new(&table);
  gestures_Point least = at(0, 0), greatest = at(3000, 3000);
  if (has_edges) CHECK(gestures_Table_set_edges(&table, &least, &greatest));
  int frame_ms = has_edges ? FRAME_MS / 4 : FRAME_MS;
  long under_way = 0;
  peak_bytes = 0;
  clock_t start = clock();
  for (int frame = 0; frame < frames; frame++) {
    gestures_PointSlice seen = {contacts, invent_contacts(contacts, frame, fingers, cloth, threads)};
    gestures_Table_frame(&table, frame * frame_ms, seen, (gestures_PhotoSlice){photos, PHOTOS},
                         count_under_way, &under_way);
  }
  double microseconds = 1e6 * (clock() - start) / CLOCKS_PER_SEC / frames;

  gestures_Table_cancel_all(&table, count_under_way, &under_way);
  gestures_drop_Table(&table);
  CHECK(under_way == 0 && bytes_in_use == 0);
  printf("%-32s %8.0f us a frame, %6zu KiB\n", name, microseconds, peak_bytes / 1024);
  return peak_bytes;
}

static void count_cut(void *context, const gestures_Event *event) {
  if (event->kind == gestures_Kind_pinch && event->phase == gestures_Phase_moved)
    *(int *)context += event->motion.scale == 1;
}

// Two fingers stretch a round photograph that's already too large, so each frame has to measure it.
static void pinch_traced_outline(const char *name, int frames, int corners) {
  gestures_Point *outline = malloc(corners * sizeof *outline);
  CHECK(outline != NULL);
  for (int i = 0; i < corners; i++) outline[i] = at(500 * cos(2 * M_PI * i / corners), 500 * sin(2 * M_PI * i / corners));
  gestures_Photo photo = {.id = 0, .outline = {outline, corners}};

  gestures_Table table;
  gestures_Table_new(&table);
  CHECK(gestures_Table_set_size_limits(&table, 100 * MM, 400 * MM));
  int cut_steps = 0;
  peak_bytes = 0;
  clock_t start = clock();
  for (int frame = 0; frame < frames; frame++) {
    gestures_Point pair[] = {at(-20 - 2 * frame, 0), at(20 + 2 * frame, 0)};
    gestures_Table_frame(&table, frame * FRAME_MS, (gestures_PointSlice){pair, 2}, (gestures_PhotoSlice){&photo, 1},
                         count_cut, &cut_steps);
  }
  double microseconds = 1e6 * (clock() - start) / CLOCKS_PER_SEC / frames;

  gestures_drop_Table(&table);
  free(outline);
  CHECK(cut_steps == frames - 4 && bytes_in_use == 0);
  printf("%-32s %8.0f us a frame, %6zu KiB\n", name, microseconds, peak_bytes / 1024);
}

int main(void) {
  static const gestures_Allocator allocator = {allocate, allocate_zeros, resize, release};
  gestures_use_allocator(&allocator);

  run("10 fingers", 10000, 10, 0, 0, false);
  size_t in_ten_minutes = run("80 fingers and a sleeve", 10 * 60 * 1000 / FRAME_MS, 80, 60, 0, false);
  CHECK(0 < in_ten_minutes && in_ten_minutes < 256 * 1024);
  run("a coat of 1,000 contacts", 100, 10, 1000, 0, false);
  run("a thin end of 1,000 contacts", 100, 10, 60, 1000, false);
  run("1,000 separate contacts", 100, 1000, 0, 0, false);
  CHECK(run("80 fingers that throw", 5000, 80, 0, 0, true) < 256 * 1024);
  pinch_traced_outline("a pinch of 1,000 corners", 200, 1000);
  pinch_traced_outline("a pinch of 100,000 corners", 50, 100000);
}
