// Tests the library as a C++ program sees it.
#include <cstdio>
#include <cstdlib>

#include "traffic.hpp"

using namespace twinyard;

#define EXPECT(condition)                                              \
  do {                                                                 \
    if (!(condition)) {                                                \
      std::printf("FAILED at line %d: %s\n", __LINE__, #condition);    \
      std::exit(1);                                                    \
    }                                                                  \
  } while (false)

template <typename Call>
static std::optional<Problem> refusal(Call call) {
  try {
    call();
  } catch (const Refused &refused) {
    return refused.problem;
  }
  return std::nullopt;
}

static const Layout small = {.bays = 10, .rows = 1, .tiers = 3, .safety_gap = 2, .handover_bays = 2};

static void stock_reads_back() {
  Director director(small, {{{.id = 7, .due = 70}, {3, 0}}, {{.id = 8, .due = 80}, {3, 0}}});
  auto stack = director.stack({3, 0});
  EXPECT(stack.size() == 2 && stack[0].id == 7 && stack[1].due == 80);
  EXPECT(director.stack({4, 0}).empty());
}

static void bad_numbers_are_refused() {
  Layout huge = small;
  huge.bays = INT64_MAX;
  EXPECT(refusal([&] { Director{huge}; }) == twinyard_Problem_bad_layout);

  Director director(small);
  EXPECT(refusal([&] { director.stack({INT64_MIN, 0}); }) == twinyard_Problem_no_such_stack);
  EXPECT(Refused(twinyard_Problem_stack_full).what() == std::string("the stack is at its height limit"));
}

static void a_refused_report_leaves_the_director_usable() {
  Director director(small);
  director.arrived(sea, {.id = INT64_MIN, .due = INT64_MAX});
  EXPECT(refusal([&] { director.arrived(land, {INT64_MIN, 0}); }) == twinyard_Problem_duplicate_container);
  EXPECT(refusal([&] { director.requested(land, 5); }) == twinyard_Problem_unknown_container);
  EXPECT(refusal([&] { director.finished(sea); }) == twinyard_Problem_no_order);

  EXPECT(director.next_order());
  EXPECT(refusal([&] { director.broke_off(sea, INT64_MAX); }) == twinyard_Problem_outside_range);
  director.finished(sea);
  EXPECT(director.stack({0, 0}).at(0).id == INT64_MIN);
}

static void a_container_crosses_by_a_handover() {
  Director director(small, {{{.id = 7, .due = 70}, {1, 0}}});
  director.requested(land, 7);

  Order order = director.next_order().value();
  EXPECT(order.crane == sea && order.range.low == -2 && order.range.high == 4);
  EXPECT(order.task.kind == twinyard_Task_lift && order.task.lift.purpose == twinyard_Purpose_hand_over);
  EXPECT(order.task.lift.container_id == 7 && director.position(order.task.lift.to) == 4);

  order = director.next_order().value();
  EXPECT(order.crane == land && order.task.kind == twinyard_Task_approach && order.task.approach == 6);
  director.finished(land);
  EXPECT(!director.next_order());
  director.finished(sea);

  order = director.next_order().value();
  EXPECT(order.crane == sea && order.task.kind == twinyard_Task_give_way && order.task.give_way == 2);
  director.finished(sea);

  order = director.next_order().value();
  EXPECT(order.crane == land && order.task.lift.to.kind == twinyard_Place_transfer);
  director.finished(land);
  EXPECT(!director.next_order() && director.granted(land).low == 11);
}

static void tidying_is_recalled() {
  Director director(small, {{{.id = 1, .due = 10}, {3, 0}}, {{.id = 2, .due = 20}, {3, 0}}});
  EXPECT(director.next_order().value().task.lift.purpose == twinyard_Purpose_tidy);
  director.arrived(sea, {.id = 3, .due = 30});
  EXPECT(director.is_recalled(sea));
  director.broke_off(sea, 0);
  EXPECT(director.next_order().value().task.lift.purpose == twinyard_Purpose_store);
}

static void a_plan_sets_due_times_or_says_what_is_wrong() {
  Director director(small, {{{.id = 1, .due = 10}, {0, 0}}, {{.id = 2, .due = 10}, {1, 0}}});
  director.planned(7, {{.id = 1, .due = 100}, {.id = 2, .due = 200}});
  EXPECT(director.stack({1, 0}).at(0).due == 200);
  EXPECT(refusal([&] { director.planned(8, {{.id = 2, .due = 5}}); }) == twinyard_Problem_in_another_plan);
  EXPECT(refusal([&] { director.requested(sea, 2); }) == twinyard_Problem_requested_too_soon);

  director.planned(7, {});
  EXPECT(!refusal([&] { director.requested(land, 2); }));
}

static void a_cancellation_says_what_is_wrong() {
  Director director(small, {{{.id = 1, .due = 10}, {0, 0}}, {{.id = 2, .due = 10}, {1, 0}}});
  director.planned(7, {{.id = 1, .due = 100}, {.id = 2, .due = 200}});
  director.requested(sea, 1);
  director.requested(sea, 2);
  EXPECT(refusal([&] { director.canceled(1); }) == twinyard_Problem_later_requested);

  director.canceled(2);
  EXPECT(refusal([&] { director.canceled(2); }) == twinyard_Problem_not_requested);
  EXPECT(director.next_order());
  EXPECT(refusal([&] { director.canceled(1); }) == twinyard_Problem_being_delivered);
}

// The container has to be dug out and handed over. Each run cancels it a tick later than the last,
// until that's too late.
static void a_truck_is_turned_away_at_any_moment(bool reports_progress) {
  for (int ticks = 0;; ticks++) {
    Simulator simulator(small, reports_progress);
    const auto &lifts = simulator.totals().lifts;
    auto run = [&] { while (!simulator.is_idle()) simulator.tick(); };
    simulator.arrive(sea, {.id = 1, .due = 20});
    simulator.arrive(sea, {.id = 2, .due = 10});
    run();

    simulator.request(land, 1);
    for (int i = 0; i < ticks; i++) simulator.tick();
    if (!simulator.cancel(1)) {
      EXPECT(lifts[twinyard_Purpose_dig] == 1 && lifts[twinyard_Purpose_hand_over] == 1);
      run();
      EXPECT(lifts[twinyard_Purpose_deliver] == 1);
      return;
    }

    run();
    EXPECT(lifts[twinyard_Purpose_deliver] == 0);
    simulator.request(land, 1);
    run();
    EXPECT(lifts[twinyard_Purpose_deliver] == 1);
  }
}

// The simulator throws if there's an accident, so this only has to check that the work got done.
static void traffic_is_served(const Layout &layout, int per_ship) {
  for (unsigned seed = 0; seed < 6; seed++) {
    auto events = make_traffic(7, per_ship, seed);
    for (const auto &traffic : {events, with_plans(events)}) {
      Totals totals = play(layout, traffic, /*reports_progress=*/seed % 2 == 0);
      EXPECT(totals.lifts[twinyard_Purpose_store] == std::ssize(events) / 2);
      EXPECT(totals.lifts[twinyard_Purpose_deliver] == std::ssize(events) / 2);
    }
  }
}

int main() {
  stock_reads_back();
  bad_numbers_are_refused();
  a_refused_report_leaves_the_director_usable();
  a_container_crosses_by_a_handover();
  tidying_is_recalled();
  a_plan_sets_due_times_or_says_what_is_wrong();
  a_cancellation_says_what_is_wrong();
  for (bool reports_progress : {false, true}) a_truck_is_turned_away_at_any_moment(reports_progress);
  traffic_is_served({.bays = 30, .rows = 7, .tiers = 5, .safety_gap = 2, .handover_bays = 2}, 50);
  traffic_is_served({.bays = 12, .rows = 3, .tiers = 6, .safety_gap = 5, .handover_bays = 1}, 10);
  traffic_is_served({.bays = 1, .rows = 10, .tiers = 10, .safety_gap = 1, .handover_bays = 1}, 4);
  std::puts("The C++ tests passed.");
}
