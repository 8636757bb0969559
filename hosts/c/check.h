// What the tests in C share.
#include <stdio.h>
#include <stdlib.h>
#include "railyard.h"

#define CHECK(condition) \
  ((condition) ? (void)0 : (fprintf(stderr, "%s:%d: FAILED: %s\n", __FILE__, __LINE__, #condition), exit(1)))

static inline railyard_TrackEnd west(int64_t track) { return (railyard_TrackEnd){track, railyard_End_west}; }
static inline railyard_TrackEnd east(int64_t track) { return (railyard_TrackEnd){track, railyard_End_east}; }

static inline int64_t add_track(railyard_Yard *yard, int64_t length, railyard_OpenEnds open_ends) {
  railyard_IntOrRefusal track = railyard_Yard_add_track(yard, length, open_ends);
  CHECK(track.kind == railyard_IntOrRefusal_ok);
  return track.ok;
}

static inline void connect_ends(railyard_Yard *yard, railyard_TrackEnd a, railyard_TrackEnd b) {
  CHECK(railyard_Yard_connect(yard, &a, &b).kind == railyard_NothingOrRefusal_ok);
}

static inline void add_car(railyard_Yard *yard, railyard_TrackEnd at, int64_t id, int64_t length) {
  railyard_Car car = {.id = id, .length = length, .is_under_repair = false};
  CHECK(railyard_Yard_add_car(yard, &at, &car).kind == railyard_NothingOrRefusal_ok);
}

static inline void make_moves(railyard_Yard *yard, railyard_MoveList moves) {
  CHECK(railyard_Yard_make_moves(yard, (railyard_MoveSlice){moves.data, moves.size}).kind == railyard_NothingOrBadMove_ok);
}

static inline bool stands_at(const railyard_Yard *yard, int64_t car, int64_t track, int64_t index) {
  railyard_PositionOrRefusal at = railyard_Yard_locate(yard, car);
  return at.kind == railyard_PositionOrRefusal_ok && at.ok.track == track && at.ok.index == index;
}
