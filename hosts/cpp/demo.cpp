// Runs two weeks of traffic through a block of a usual size, without ships' plans and then with
// them, and prints how the cranes did.
#include <cinttypes>
#include <cstdio>

#include "traffic.hpp"

using namespace twinyard;

static void print_count(const char *label, int64_t count) {
  std::printf("%-24s%6" PRId64 "\n", label, count);
}

static void print_waits(const char *label, std::vector<int64_t> seconds) {
  std::ranges::sort(seconds);
  std::printf("%-24s%6" PRId64 " s as a rule, and %" PRId64 " s at worst\n", label,
              seconds[seconds.size() / 2], seconds.back());
}

static void print_totals(const Totals &totals) {
  print_count("Containers stacked", totals.lifts[twinyard_Purpose_store]);
  print_count("Containers delivered", totals.lifts[twinyard_Purpose_deliver]);
  print_count("Handovers", totals.lifts[twinyard_Purpose_hand_over]);
  print_count("Lifts to dig", totals.lifts[twinyard_Purpose_dig]);
  print_count("Lifts to tidy", totals.lifts[twinyard_Purpose_tidy]);
  print_count("Lifts to stage", totals.lifts[twinyard_Purpose_stage]);
  print_count("Orders broken off", totals.recalls);
  print_count("Times a crane gave way", totals.give_ways);
  print_count("Closest approach, bays", totals.closest_approach);
  print_waits("Ships waited", totals.pickup_seconds[sea]);
  print_waits("Trucks waited", totals.pickup_seconds[land]);
}

int main() {
  Layout layout = {.bays = 30, .rows = 7, .tiers = 5, .safety_gap = 2, .handover_bays = 2};
  std::vector<Event> events = make_traffic(14, 50, 1);

  std::puts("Without plans");
  print_totals(play(layout, events));
  std::puts("\nWith each ship's plan reported eight hours before loading");
  print_totals(play(layout, with_plans(events)));
}
