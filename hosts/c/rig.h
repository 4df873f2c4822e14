// A simulated table for the tests: a noisy sensor, and photographs that do as the events say. It
// stops the program if any gesture's events are out of order, a glide leaves the table, or a pinch
// passes a size limit.
#ifndef RIG_H
#define RIG_H

#include <complex.h>
#include "gestures.h"

// A position in millimeters. Multiplying two of them scales and turns.
typedef double complex Place;

enum { MAX_PICTURES = 8, MAX_TOUCHES = 400, KINDS = 5, PHASES = 4 };

typedef struct {
  Place center;
  Place pose;  // It's 1 until the picture is scaled or turned.
  bool is_hidden;
  bool is_under_way[KINDS];
  bool has_moved_in_tap;
  int counts[KINDS][PHASES];
} Picture;

typedef struct {
  gestures_Table table;
  int frame_ms;
  uint32_t now_ms;
  Picture pictures[MAX_PICTURES];  // Each is 300 by 240 mm.
  int stack[MAX_PICTURES];         // Their ids, from the bottom up.
  int picture_count;
  Place touches[MAX_TOUCHES];  // What's really on the table in the coming frame.
  int touch_count;
  Place corner;  // The table reaches from minus this to this. It's 0 if there are no edges.
  double least_size, greatest_size;  // Both are 0 if there are no limits.
  int frames_to_drop;
  int frames_since_fault;
} Rig;

#define CHECK(condition) ((condition) ? (void)0 : fail(__FILE__, __LINE__, #condition))
void fail(const char *file, int line, const char *condition);

// The same seed and frame time always give the same visit.
void rig_start(Rig *rig, unsigned seed, int frame_ms);
int rig_frames_in(const Rig *rig, double ms);
double uniform(double low, double high);
bool chance(double probability);
Place direction(void);

// Goes from 0 to 1, gently at both ends.
double ease(double t);

// Runs a visit with many seeds, at 30, 60, 125 and 250 frames a second.
void replay_at_each_rate(void (*visit)(unsigned seed, int frame_ms));

// Both of these put the picture on top.
Picture *rig_add_picture(Rig *rig, Place center);
void rig_raise(Rig *rig, int id);

void rig_set_edges(Rig *rig, Place corner);
void rig_set_size_limits(Rig *rig, int least_mm, int greatest_mm);

// Whether a step takes a picture's middle off the table or further off, by more than rounding.
bool leaves_table(const Rig *rig, Place from, Place to);

// Fingers that are spaced evenly around a center. The arm reaches from there to the first.
typedef struct {
  int fingers;
  Place center, arm;
} Hand;

// These put things on the table for the coming frame. A cuff is nine contacts, which reach 20 mm
// along the heading from the nearest row.
void rig_touch(Rig *rig, Place place);
void rig_touch_hand(Rig *rig, Hand hand);
void rig_touch_cuff(Rig *rig, Place nearest, Place heading);

// Lets a frame's time pass. The sensor adds up to 1 mm of jitter on each axis and shuffles the
// contacts. Now and then it misses one of them, or drops up to 48 ms of frames in a row.
void rig_frame(Rig *rig);
void rig_exact_frame(Rig *rig);  // The sensor makes no mistakes in this one.
void rig_cancel_all(Rig *rig);

// Sends empty frames until the table is idle, checks that nothing is left under way, and frees it.
void rig_finish(Rig *rig);

int times_opened(const Picture *picture);
double size_of(const Picture *picture);

#endif
