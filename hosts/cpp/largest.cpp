// Fills the largest block that a layout allows. It has a container dug out and sent across the
// block, and then reports a plan that lists every container, and cancels a request in it.
#include <cstdio>

#include "director.hpp"

using namespace twinyard;

constexpr Layout layout = {.bays = 1000, .rows = 100, .tiers = 100, .safety_gap = 1000, .handover_bays = 2};
constexpr int64_t capacity = layout.bays * layout.rows * layout.tiers - (layout.tiers - 1);

// Everything is due at once, so there's nothing to tidy.
static std::vector<Stock> full_stock() {
  std::vector<Stock> stock;
  for (int64_t id = 0; id < capacity; id++) {
    int64_t stack = id / layout.tiers;
    stock.push_back({{.id = id, .due = 0}, {.bay = stack / layout.rows, .row = stack % layout.rows}});
  }
  return stock;
}

// Finishes each order as soon as it's given, and counts the lifts by purpose.
static void run(Director &director, int (&lifts)[6]) {
  while (auto order = director.next_order()) {
    if (order->task.kind == twinyard_Task_lift) lifts[order->task.lift.purpose]++;
    director.finished(order->crane);
  }
}

static bool digs_out_and_delivers() {
  Director director(layout, full_stock());
  director.requested(land, 0);
  director.requested(land, capacity - 1);

  int lifts[6] = {};
  run(director, lifts);
  int digs = lifts[twinyard_Purpose_dig], deliveries = lifts[twinyard_Purpose_deliver];

  // The only room is above the second request, so the 99 that cover the first are moved twice.
  bool is_right = digs == 2 * 99 && deliveries == 2;
  std::printf("%s: %d digs and %d deliveries\n", is_right ? "Passed" : "FAILED", digs, deliveries);
  return is_right;
}

// The first container in the plan tops a stack at the sea end, and the second is alone at the land
// end. The rest follow stack by stack from the sea, and from the top down, so there's nothing to tidy.
static bool stages_for_the_longest_plan() {
  const int64_t first = layout.tiers - 1, second = capacity - 1;
  std::vector<Container> list = {{.id = first, .due = 0}, {.id = second, .due = 1}};
  for (int64_t ground = 0; ground < second; ground += layout.tiers) {
    for (int64_t id = ground + layout.tiers - 1; id >= ground; id--) {
      if (id != first) list.push_back({.id = id, .due = std::ssize(list)});
    }
  }

  Director director(layout, full_stock());
  director.planned(7, list);
  for (int64_t id : {first, second}) director.requested(sea, id);
  for (int64_t id : {second, first}) director.canceled(id);

  int lifts[6] = {};
  for (int64_t id : {first, second}) {
    director.requested(sea, id);
    run(director, lifts);
  }
  director.planned(7, {});
  int stagings = lifts[twinyard_Purpose_stage], deliveries = lifts[twinyard_Purpose_deliver];

  // The first delivery makes room on the first stack, and only the second is due sooner than that.
  bool is_right = stagings == 1 && deliveries == 2;
  std::printf("%s: %d staged and %d deliveries\n", is_right ? "Passed" : "FAILED", stagings, deliveries);
  return is_right;
}

int main() { return digs_out_and_delivers() && stages_for_the_longest_plan() ? 0 : 1; }
