// Fills the largest block that a layout allows, and has a container dug out and sent across it.
#include <cstdio>

#include "director.hpp"

using namespace twinyard;

int main() {
  const Layout layout = {.bays = 1000, .rows = 100, .tiers = 100, .safety_gap = 1000, .handover_bays = 2};
  const int64_t capacity = layout.bays * layout.rows * layout.tiers - (layout.tiers - 1);

  // Everything is due at once, so there's nothing to tidy.
  std::vector<Stock> stock;
  for (int64_t id = 0; id < capacity; id++) {
    int64_t stack = id / layout.tiers;
    stock.push_back({{.id = id, .due = 0}, {.bay = stack / layout.rows, .row = stack % layout.rows}});
  }

  Director director(layout, stock);
  director.requested(land, 0);
  director.requested(land, capacity - 1);

  int64_t digs = 0, deliveries = 0;
  while (auto order = director.next_order()) {
    if (order->task.kind == twinyard_Task_lift) {
      digs += order->task.lift.purpose == twinyard_Purpose_dig;
      deliveries += order->task.lift.purpose == twinyard_Purpose_deliver;
    }
    director.finished(order->crane);
  }

  // The only room is above the second request, so the 99 that cover the first are moved twice.
  bool is_right = digs == 2 * 99 && deliveries == 2;
  std::printf("%s: %d digs and %d deliveries\n", is_right ? "Passed" : "FAILED", int(digs), int(deliveries));
  return is_right ? 0 : 1;
}
