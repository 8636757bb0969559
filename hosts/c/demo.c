// A small yard office. It keeps the diagram and the radio log, and asks the library for the rest.
//
//     demo [CAR]    digs out CAR (102 unless given), and sets it on the departure track
//     demo train    makes up the outbound train there, in block order
#include <inttypes.h>
#include <stdio.h>
#include <stdlib.h>
#include <string.h>
#include "railyard.h"

// The library numbers tracks in the order that they're added. Lengths here are in feet.
enum { LEAD, ONE, TWO, REPAIR, DEPARTURE, TRACK_COUNT };

static const struct {
  const char *name;
  int64_t length;
  railyard_OpenEnds open_ends;
} tracks[TRACK_COUNT] = {
  [LEAD] = {"lead", 180, railyard_OpenEnds_west},
  [ONE] = {"track 1", 400, railyard_OpenEnds_east},
  [TWO] = {"track 2", 300, railyard_OpenEnds_east},
  [REPAIR] = {"repair", 120, railyard_OpenEnds_east},
  [DEPARTURE] = {"departure", 300, railyard_OpenEnds_both},
};

// Each track's cars are listed from west to east.
static const struct {
  int64_t track;
  railyard_Car car;
} arrivals[] = {
  {ONE, {101, 50, false}}, {ONE, {102, 60, false}}, {ONE, {103, 50, false}}, {ONE, {104, 55, false}},
  {ONE, {105, 60, false}}, {ONE, {106, 50, false}}, {TWO, {201, 89, false}},
  {REPAIR, {301, 50, false}}, {REPAIR, {302, 50, true}},
};

// Each car's id and block. The lowest block stands nearest to the end where the train is wanted.
static const railyard_TrainCar outbound[] = {{104, 1}, {105, 1}, {201, 2}, {102, 3}};

static void insist(bool is_ok, const char *what) {
  if (is_ok) return;
  fprintf(stderr, "The library refused %s.\n", what);
  exit(2);
}

static void build(railyard_Yard *yard) {
  railyard_Yard_new(yard);
  for (int track = 0; track < TRACK_COUNT; track++) {
    railyard_IntOrRefusal added = railyard_Yard_add_track(yard, tracks[track].length, tracks[track].open_ends);
    insist(added.kind == railyard_IntOrRefusal_ok, "a track");
    if (track == LEAD) continue;

    railyard_TrackEnd east = {track, railyard_End_east}, lead = {LEAD, railyard_End_west};
    insist(railyard_Yard_connect(yard, &east, &lead).kind == railyard_NothingOrRefusal_ok, "a connection");
  }

  for (size_t i = 0; i < sizeof arrivals / sizeof *arrivals; i++) {
    railyard_TrackEnd at = {arrivals[i].track, railyard_End_east};
    insist(railyard_Yard_add_car(yard, &at, &arrivals[i].car).kind == railyard_NothingOrRefusal_ok, "a car");
  }
}

static void draw(const railyard_Yard *yard) {
  for (int track = 0; track < TRACK_COUNT; track++) {
    railyard_CarSliceOrRefusal cars = railyard_Yard_cars_on(yard, track);
    insist(cars.kind == railyard_CarSliceOrRefusal_ok, "to list a track");
    printf("  %-10s", tracks[track].name);
    for (size_t i = 0; i < cars.ok.size; i++) {
      printf("[%" PRId64 "%s]", cars.ok.data[i].id, cars.ok.data[i].is_under_repair ? " in repair" : "");
    }
    puts(cars.ok.size ? "" : "-");
  }
}

static void carry_out(railyard_Yard *yard, const char *title, railyard_MoveList moves) {
  railyard_NothingOrBadMove made = railyard_Yard_make_moves(yard, (railyard_MoveSlice){moves.data, moves.size});
  insist(made.kind == railyard_NothingOrBadMove_ok, "a move");

  printf("%s:\n", title);
  for (size_t i = 0; i < moves.size; i++) {
    railyard_Move move = moves.data[i];
    printf("  %zu. Take %" PRId64 " from %s to %s.\n", i + 1, move.count, tracks[move.from.track].name,
           tracks[move.to.track].name);
  }
}

static const char *why(railyard_NoPlan problem) {
  switch (problem.kind) {
    case railyard_NoPlan_no_route: return "it has no way to get there";
    case railyard_NoPlan_no_room: return "there's no room for the cars in its way";
    case railyard_NoPlan_gave_up: return "no plan was found in time";
  }
  switch (problem.refused.kind) {
    case railyard_Refusal_no_such_car: return "it isn't in the yard";
    case railyard_Refusal_car_under_repair: return "it's under repair";
    default: return "the destination isn't an open end";
  }
}

static const char *why_no_train(railyard_NoPlan problem) {
  switch (problem.kind) {
    case railyard_NoPlan_no_route: return "one of its cars has no way to get there";
    case railyard_NoPlan_no_room: return "there's no room to put its cars in order";
    case railyard_NoPlan_gave_up: return "no plan was found in time";
  }
  switch (problem.refused.kind) {
    case railyard_Refusal_bad_count: return "it has no cars";
    case railyard_Refusal_no_such_car: return "one of its cars isn't in the yard";
    case railyard_Refusal_duplicate_car: return "one of its cars is listed twice";
    case railyard_Refusal_car_under_repair: return "one of its cars is under repair";
    case railyard_Refusal_overfills: return "it's longer than the destination";
    case railyard_Refusal_no_such_track: return "there's no such track";
    default: return "the destination isn't an open end";
  }
}

// Carries out a plan's moves and its put-back moves, if it has any.
static void follow(railyard_Yard *yard, const char *title, railyard_MoveList moves, railyard_ParkedList parked,
                   const railyard_MoveList *put_back) {
  carry_out(yard, title, moves);
  for (size_t i = 0; i < parked.size; i++) {
    printf("  Car %" PRId64 " waits on %s.\n", parked.data[i].car, tracks[parked.data[i].track].name);
  }
  if (put_back && put_back->size > 0) carry_out(yard, "Putting back", *put_back);

  puts("After:");
  draw(yard);
}

static bool dig_out(railyard_Yard *yard, int64_t car) {
  railyard_TrackEnd to = {DEPARTURE, railyard_End_east};
  railyard_PlanOrNoPlan plan = railyard_plan_dig(yard, car, &to, railyard_usual_max_positions);
  if (plan.kind == railyard_PlanOrNoPlan_failed) {
    printf("Car %" PRId64 " can't be dug out: %s.\n", car, why(plan.failed));
    return false;
  }

  follow(yard, "Digging out", plan.ok.moves, plan.ok.parked, plan.ok.put_back.is_some ? &plan.ok.put_back.value : NULL);
  railyard_drop_Plan(&plan.ok);
  return true;
}

static bool make_up(railyard_Yard *yard) {
  railyard_TrackEnd to = {DEPARTURE, railyard_End_east};
  railyard_TrainCarSlice cars = {outbound, sizeof outbound / sizeof *outbound};
  railyard_IntSlice left_alone = {(int64_t[]){REPAIR}, 1};
  railyard_TrainPlanOrNoPlan plan = railyard_plan_train(yard, cars, &to, left_alone, railyard_usual_max_positions);
  if (plan.kind == railyard_TrainPlanOrNoPlan_failed) {
    printf("The train can't be made up: %s.\n", why_no_train(plan.failed));
    return false;
  }

  follow(yard, "Making up", plan.ok.moves, plan.ok.parked, plan.ok.put_back.is_some ? &plan.ok.put_back.value : NULL);
  printf("The train, from the east end:");
  for (size_t i = 0; i < plan.ok.cars.size; i++) printf(" %" PRId64, plan.ok.cars.data[i]);
  puts("");
  railyard_drop_TrainPlan(&plan.ok);
  return true;
}

int main(int argc, char **argv) {
  char *rest = "";
  bool is_train = argc > 1 && strcmp(argv[1], "train") == 0;
  int64_t car = argc > 1 && !is_train ? strtoll(argv[1], &rest, 10) : 102;
  if (argc > 2 || *rest) {
    fputs("usage: demo [CAR | train]\n", stderr);
    return 2;
  }

  railyard_Yard yard;
  build(&yard);
  puts("Before:");
  draw(&yard);
  bool is_done = is_train ? make_up(&yard) : dig_out(&yard, car);
  railyard_drop_Yard(&yard);
  return is_done ? 0 : 1;
}
