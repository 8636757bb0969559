// Calls each export from C, and checks what comes back.
#include "check.h"

enum { LEAD, FULL, EMPTY };

// A lead for two cars, a track with the cars 1, 2 and 3, and an empty track.
static void build(railyard_Yard *yard) {
  railyard_Yard_new(yard);
  CHECK(add_track(yard, 100, railyard_OpenEnds_west) == LEAD);
  for (int track = FULL; track <= EMPTY; track++) {
    CHECK(add_track(yard, 150, railyard_OpenEnds_east) == track);
    connect_ends(yard, east(track), west(LEAD));
  }
  for (int id = 1; id <= 3; id++) add_car(yard, east(FULL), id, 50);
}

static void test_cars(railyard_Yard *yard) {
  CHECK(railyard_Yard_track_count(yard) == 3);

  railyard_CarListOrRefusal pulls = railyard_Yard_cars_to_pull(yard, 1, railyard_End_east);
  CHECK(pulls.kind == railyard_CarListOrRefusal_ok && pulls.ok.size == 2 && pulls.ok.data[0].id == 3);
  railyard_drop_CarList(&pulls.ok);

  railyard_TrackEnd way_out = east(FULL);
  railyard_CarOrRefusal gone = railyard_Yard_remove_car(yard, &way_out);
  CHECK(gone.kind == railyard_CarOrRefusal_ok && gone.ok.id == 3);
  CHECK(railyard_Yard_room_on(yard, FULL).ok == 50);

  CHECK(railyard_Yard_set_under_repair(yard, 2, true).kind == railyard_NothingOrRefusal_ok);
  railyard_CarSlice cars = railyard_Yard_cars_on(yard, FULL).ok;
  CHECK(cars.size == 2 && !cars.data[0].is_under_repair && cars.data[1].is_under_repair);
}

static void test_moves(railyard_Yard *yard) {
  railyard_Move pull = {.from = east(FULL), .to = west(LEAD), .count = 3};
  railyard_NothingOrRefusal made = railyard_Yard_make_move(yard, &pull);
  CHECK(made.kind == railyard_NothingOrRefusal_failed);
  CHECK(made.failed.kind == railyard_Refusal_overfills && made.failed.overfills == LEAD);

  pull.count = 2;
  CHECK(railyard_Yard_check_move(yard, &pull).kind == railyard_NothingOrRefusal_ok);
  CHECK(railyard_Yard_make_move(yard, &pull).kind == railyard_NothingOrRefusal_ok);
  CHECK(stands_at(yard, 2, LEAD, 0) && stands_at(yard, 3, LEAD, 1));
}

static void test_repairs(railyard_Yard *yard) {
  CHECK(railyard_Yard_set_under_repair(yard, 1, true).kind == railyard_NothingOrRefusal_ok);
  railyard_Move pull = {east(FULL), west(LEAD), 1}, shove = {west(LEAD), east(FULL), 1};
  CHECK(railyard_Yard_make_move(yard, &pull).kind == railyard_NothingOrRefusal_ok);

  railyard_NothingOrRefusal made = railyard_Yard_make_move(yard, &shove);
  CHECK(made.kind == railyard_NothingOrRefusal_failed);
  CHECK(made.failed.kind == railyard_Refusal_car_under_repair && made.failed.car_under_repair == 1);

  railyard_PlanOrNoPlan plan = railyard_plan_dig(yard, 3, &shove.to, railyard_usual_max_positions);
  CHECK(plan.kind == railyard_PlanOrNoPlan_failed && plan.failed.kind == railyard_NoPlan_no_route);
}

static void test_drafts(railyard_Yard *yard) {
  railyard_Move moves[] = {{east(FULL), west(LEAD), 2}, {west(LEAD), east(EMPTY), 1}, {east(EMPTY), east(FULL), 1}};

  railyard_YardOrBadMove draft = railyard_Yard_try_moves(yard, (railyard_MoveSlice){moves, 2});
  CHECK(draft.kind == railyard_YardOrBadMove_ok && stands_at(&draft.ok, 2, EMPTY, 0));
  railyard_drop_Yard(&draft.ok);

  railyard_NothingOrBadMove made = railyard_Yard_make_moves(yard, (railyard_MoveSlice){moves, 3});
  CHECK(made.kind == railyard_NothingOrBadMove_failed);
  CHECK(made.failed.index == 2 && made.failed.reason.kind == railyard_Refusal_not_connected);
  CHECK(stands_at(yard, 2, FULL, 1));
}

static void test_corrections(railyard_Yard *yard) {
  railyard_YardOrBadMove draft = railyard_Yard_try_moves(yard, (railyard_MoveSlice){NULL, 0});
  CHECK(draft.kind == railyard_YardOrBadMove_ok);

  railyard_NothingOrRefusal made = railyard_Yard_correct_car_length(yard, 2, 60);
  CHECK(made.kind == railyard_NothingOrRefusal_failed);
  CHECK(made.failed.kind == railyard_Refusal_overfills && made.failed.overfills == FULL);

  CHECK(railyard_Yard_correct_track_length(yard, FULL, 175).kind == railyard_NothingOrRefusal_ok);
  CHECK(railyard_Yard_correct_car_length(yard, 2, 60).kind == railyard_NothingOrRefusal_ok);
  CHECK(railyard_Yard_cars_on(yard, FULL).ok.data[1].length == 60 && railyard_Yard_room_on(yard, FULL).ok == 15);

  CHECK(railyard_Yard_cars_on(&draft.ok, FULL).ok.data[1].length == 50);
  CHECK(railyard_Yard_room_on(&draft.ok, FULL).ok == 0);
  railyard_drop_Yard(&draft.ok);
}

static void test_plans(railyard_Yard *yard) {
  railyard_TrackEnd to = west(LEAD);
  railyard_PlanOrNoPlan plan = railyard_plan_dig(yard, 1, &to, railyard_usual_max_positions);
  CHECK(plan.kind == railyard_PlanOrNoPlan_ok && plan.ok.parked.size == 2);
  CHECK(plan.ok.parked.data[0].home == FULL && plan.ok.parked.data[0].track == EMPTY);

  make_moves(yard, plan.ok.moves);
  CHECK(stands_at(yard, 1, LEAD, 0));
  railyard_drop_Plan(&plan.ok);

  plan = railyard_plan_dig(yard, 9, &to, railyard_usual_max_positions);
  CHECK(plan.kind == railyard_PlanOrNoPlan_failed && plan.failed.kind == railyard_NoPlan_refused);
  CHECK(plan.failed.refused.kind == railyard_Refusal_no_such_car && plan.failed.refused.no_such_car == 9);
}

static void test_trains(railyard_Yard *yard) {
  railyard_TrackEnd to = east(EMPTY);
  railyard_TrainCarSlice cars = {(railyard_TrainCar[]){{1, 7}, {2, -7}}, 2};
  railyard_TrainPlanOrNoPlan plan = railyard_plan_train(yard, cars, &to, (railyard_IntSlice){(int64_t[]){LEAD}, 1}, 0);
  CHECK(plan.kind == railyard_TrainPlanOrNoPlan_failed && plan.failed.kind == railyard_NoPlan_no_route);

  railyard_IntSlice no_tracks = {NULL, 0};
  plan = railyard_plan_train(yard, (railyard_TrainCarSlice){NULL, 0}, &to, no_tracks, 0);
  CHECK(plan.kind == railyard_TrainPlanOrNoPlan_failed && plan.failed.kind == railyard_NoPlan_refused);
  CHECK(plan.failed.refused.kind == railyard_Refusal_bad_count);

  add_track(yard, 150, railyard_OpenEnds_east);
  connect_ends(yard, east(EMPTY + 1), west(LEAD));
  plan = railyard_plan_train(yard, cars, &to, no_tracks, 0);
  CHECK(plan.kind == railyard_TrainPlanOrNoPlan_ok && plan.ok.put_back.is_some);
  CHECK(plan.ok.cars.size == 2 && plan.ok.cars.data[0] == 2 && plan.ok.cars.data[1] == 1);
  CHECK(plan.ok.parked.size == 1 && plan.ok.parked.data[0].car == 3);

  make_moves(yard, plan.ok.moves);
  make_moves(yard, plan.ok.put_back.value);
  CHECK(stands_at(yard, 1, EMPTY, 0) && stands_at(yard, 2, EMPTY, 1) && stands_at(yard, 3, FULL, 0));
  railyard_drop_TrainPlan(&plan.ok);
}

static void test_bad_enum(railyard_Yard *yard) {
  CHECK(railyard_TRY(NULL, railyard_Yard_add_track(yard, 100, 7)) != railyard_RETURNED);
}

int main(void) {
  void (*tests[])(railyard_Yard *) = {test_cars, test_moves, test_repairs, test_drafts,
                                      test_corrections, test_plans, test_trains, test_bad_enum};
  for (size_t i = 0; i < sizeof tests / sizeof *tests; i++) {
    railyard_Yard yard;
    build(&yard);
    tests[i](&yard);
    railyard_drop_Yard(&yard);
  }
}
