// Plans in yards that are larger than any real one, and prints how long that took.
#include <time.h>
#include "check.h"

enum { LEAD, CAR_LENGTH = 50, LEAD_CARS = 10 };

// Builds a ladder of tracks that each hold `cars` cars, and have room for `spare` more. The cars of
// track 1 are numbered from 0, starting with the deepest.
static void build(railyard_Yard *yard, int tracks, int cars, int spare) {
  railyard_Yard_new(yard);
  add_track(yard, LEAD_CARS * CAR_LENGTH, railyard_OpenEnds_west);
  for (int64_t id = 0, track = 1; track <= tracks; track++) {
    add_track(yard, (cars + spare) * CAR_LENGTH, railyard_OpenEnds_east);
    connect_ends(yard, east(track), west(LEAD));
    // No two neighbors are the same length, so a search has many positions to tell apart.
    for (int i = 0; i < cars; i++, id++) add_car(yard, east(track), id, CAR_LENGTH + (i % 2 ? 1 : -1));
  }
}

static double seconds_since(clock_t start) { return (double)(clock() - start) / CLOCKS_PER_SEC; }

static void dig_out_deepest(int tracks, int cars, int spare) {
  clock_t start = clock();
  railyard_Yard yard;
  build(&yard, tracks, cars, spare);

  railyard_TrackEnd to = east(2);
  railyard_PlanOrNoPlan plan = railyard_plan_dig(&yard, 0, &to, 0);
  CHECK(plan.kind == railyard_PlanOrNoPlan_ok && plan.ok.put_back.is_some);
  make_moves(&yard, plan.ok.moves);
  make_moves(&yard, plan.ok.put_back.value);

  CHECK(stands_at(&yard, 0, 2, cars) && stands_at(&yard, cars - 1, 1, cars - 2));
  printf("%d tracks of %d cars: %zu moves in %.2f s\n", tracks, cars, plan.ok.moves.size, seconds_since(start));
  railyard_drop_Plan(&plan.ok);
  railyard_drop_Yard(&yard);
}

// The only room lies beyond a row of full running tracks.
static void clear_row(int running_tracks, int cars) {
  clock_t start = clock();
  railyard_Yard yard;
  build(&yard, 1, cars, 0);

  int64_t joint = LEAD, id = cars;
  for (int i = 0; i < running_tracks; i++) {
    int64_t track = add_track(&yard, cars * CAR_LENGTH, railyard_OpenEnds_both);
    connect_ends(&yard, east(track), west(joint));
    for (int j = 0; j < cars; j++) add_car(&yard, east(track), id++, CAR_LENGTH);
    joint = track;
  }
  connect_ends(&yard, east(add_track(&yard, 2 * id * CAR_LENGTH, railyard_OpenEnds_east)), west(joint));

  railyard_TrackEnd to = east(1);
  railyard_PlanOrNoPlan plan = railyard_plan_dig(&yard, 0, &to, 0);
  CHECK(plan.kind == railyard_PlanOrNoPlan_ok);
  make_moves(&yard, plan.ok.moves);

  CHECK(railyard_Yard_cars_on(&yard, 1).ok.size == 1 && stands_at(&yard, 0, 1, 0));
  printf("%d running tracks of %d cars: %zu moves in %.2f s\n", running_tracks, cars, plan.ok.moves.size,
         seconds_since(start));
  railyard_drop_Plan(&plan.ok);
  railyard_drop_Yard(&yard);
}

// Only the lead has room, and not enough, so the search runs to its limit.
static void give_up(int tracks, int cars) {
  clock_t start = clock();
  railyard_Yard yard;
  build(&yard, tracks, cars, 0);

  railyard_TrackEnd to = east(2);
  railyard_PlanOrNoPlan plan = railyard_plan_dig(&yard, 0, &to, railyard_usual_max_positions);
  CHECK(plan.kind == railyard_PlanOrNoPlan_failed && plan.failed.kind == railyard_NoPlan_gave_up);
  printf("%d full tracks of %d cars: gave up in %.2f s\n", tracks, cars, seconds_since(start));
  railyard_drop_Yard(&yard);
}

// Draws a train in exact order from all over the yard. The caller frees it.
static railyard_TrainCar *scattered_train(int64_t cars_in_yard, int size) {
  railyard_TrainCar *train = malloc(size * sizeof *train);
  CHECK(train);
  for (int i = 0; i < size; i++) train[i] = (railyard_TrainCar){.id = (i + 1) * 104729LL % cars_in_yard, .block = i};
  return train;
}

// The destination is one more track, at the end of the ladder.
static void make_up(int tracks, int cars, int spare, int size, int64_t max_positions, bool has_plan) {
  clock_t start = clock();
  railyard_Yard yard;
  build(&yard, tracks, cars, spare);
  railyard_TrackEnd to = east(add_track(&yard, size * (CAR_LENGTH + 1), railyard_OpenEnds_east));
  connect_ends(&yard, to, west(LEAD));

  railyard_TrainCar *train = scattered_train((int64_t)tracks * cars, size);
  railyard_TrainPlanOrNoPlan plan =
      railyard_plan_train(&yard, (railyard_TrainCarSlice){train, size}, &to, (railyard_IntSlice){NULL, 0}, max_positions);
  printf("A train of %d from %d tracks of %d cars: ", size, tracks, cars);
  if (has_plan) {
    CHECK(plan.kind == railyard_TrainPlanOrNoPlan_ok && plan.ok.put_back.is_some);
    make_moves(&yard, plan.ok.moves);
    make_moves(&yard, plan.ok.put_back.value);
    railyard_CarSlice made_up = railyard_Yard_cars_on(&yard, to.track).ok;
    CHECK(made_up.size == (size_t)size);
    for (int i = 0; i < size; i++) CHECK(made_up.data[size - 1 - i].id == train[i].id);
    printf("%zu moves in %.2f s\n", plan.ok.moves.size, seconds_since(start));
    railyard_drop_TrainPlan(&plan.ok);
  } else {
    CHECK(plan.kind == railyard_TrainPlanOrNoPlan_failed && plan.failed.kind == railyard_NoPlan_gave_up);
    printf("gave up in %.2f s\n", seconds_since(start));
  }

  free(train);
  railyard_drop_Yard(&yard);
}

// The train is the deepest car of each track, and exactly fills the lead. Only the last track, which
// is empty, would hold it too. Every other car is too long to pass the train's last gap.
static void fill_lead(int tracks, int cars) {
  clock_t start = clock();
  railyard_Yard yard;
  railyard_Yard_new(&yard);
  add_track(&yard, tracks * CAR_LENGTH, railyard_OpenEnds_west);
  railyard_TrainCar *train = malloc(tracks * sizeof *train);
  CHECK(train);
  for (int64_t id = 0, track = 1; track <= tracks; track++) {
    connect_ends(&yard, east(add_track(&yard, 2 * cars * (CAR_LENGTH + 10), railyard_OpenEnds_east)), west(LEAD));
    train[track - 1] = (railyard_TrainCar){.id = id, .block = 1};
    for (int i = 0; i < cars; i++, id++) add_car(&yard, east(track), id, CAR_LENGTH + (i ? 10 : 0));
  }
  connect_ends(&yard, east(add_track(&yard, tracks * CAR_LENGTH, railyard_OpenEnds_east)), west(LEAD));

  railyard_TrackEnd to = west(LEAD);
  railyard_TrainPlanOrNoPlan plan =
      railyard_plan_train(&yard, (railyard_TrainCarSlice){train, tracks}, &to, (railyard_IntSlice){NULL, 0}, 0);
  CHECK(plan.kind == railyard_TrainPlanOrNoPlan_ok);
  make_moves(&yard, plan.ok.moves);
  CHECK(railyard_Yard_room_on(&yard, LEAD).ok == 0);
  printf("A train that fills the lead, from %d tracks of %d cars: %zu moves in %.2f s\n", tracks, cars,
         plan.ok.moves.size, seconds_since(start));
  railyard_drop_TrainPlan(&plan.ok);
  free(train);
  railyard_drop_Yard(&yard);
}

// Makes every full track longer, and then its first car by as much. Only that is timed.
static void correct(int tracks, int cars) {
  railyard_Yard yard;
  build(&yard, tracks, cars, 0);

  clock_t start = clock();
  for (int64_t track = 1; track <= tracks; track++) {
    CHECK(railyard_Yard_correct_track_length(&yard, track, cars * CAR_LENGTH + 10).kind == railyard_NothingOrRefusal_ok);
    CHECK(railyard_Yard_correct_car_length(&yard, track * cars - 1, CAR_LENGTH + 11).kind == railyard_NothingOrRefusal_ok);
    CHECK(railyard_Yard_room_on(&yard, track).ok == 0);
  }

  printf("%d tracks of %d cars: %d corrections in %.2f s\n", tracks, cars, 2 * tracks, seconds_since(start));
  railyard_drop_Yard(&yard);
}

int main(void) {
  dig_out_deepest(100, 60, 4);
  dig_out_deepest(2000, 500, 2);
  dig_out_deepest(3, 20000, 20000);
  clear_row(1000, 20);
  clear_row(50, 20000);
  give_up(100, 60);
  make_up(100, 60, 60, 150, 0, true);
  make_up(100, 60, 60, 3000, 0, true);
  make_up(2000, 500, 500, 30, 0, true);
  make_up(12, 30, 0, 15, railyard_usual_max_positions, false);
  fill_lead(100, 30);
  fill_lead(500, 200);
  correct(2000, 500);
}
