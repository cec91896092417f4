// Made-up traffic for the simulator. A ship calls every eight hours, and trucks come at any time.
// What arrives at one end leaves by the other, one to four days later.
#pragma once

#include <random>

#include "simulator.hpp"

namespace twinyard {

inline constexpr int64_t minute = 60, hour = 60 * minute, day = 24 * hour;
inline constexpr int64_t ship_interval = 8 * hour, unloading_time = 3 * hour, loading_time = 3 * hour;

struct Event {
  int64_t time;
  enum { arrival, request, plan } kind;
  Side side;
  Container container{};          // For an arrival or a request.
  int64_t ship = 0;               // For a plan.
  std::vector<Container> list{};  // For a plan.
};

// Each ship unloads `per_ship` containers, and as many come by truck for later ships.
inline std::vector<Event> make_traffic(int days, int per_ship, unsigned seed) {
  std::mt19937 random(seed);
  auto below = [&](int64_t limit) { return static_cast<int64_t>(random() % limit); };

  std::vector<Event> events;
  int64_t next_id = 1;
  auto add = [&](Side from, int64_t arrives, Side to, int64_t due, int64_t lateness) {
    Container container = {.id = next_id++, .due = due};
    events.push_back({arrives, Event::arrival, from, container});
    events.push_back({due + lateness, Event::request, to, container});
  };

  for (int64_t ship = 0; ship < days * day; ship += ship_interval) {
    for (int i = 0; i < per_ship; i++) {
      int64_t truck_due = ship + day + below(3 * day);
      add(sea, ship + i * unloading_time / per_ship, land, truck_due, below(2 * hour));

      int64_t truck_arrives = ship + below(ship_interval);
      int64_t later_ship = ship + day + below(9) * ship_interval;
      add(land, truck_arrives, sea, later_ship + unloading_time + below(loading_time), 0);
    }
  }

  std::ranges::stable_sort(events, {}, &Event::time);
  return events;
}

// Adds each ship's plan, eight hours before its loading starts. It lists the containers in the
// order that the ship will request them.
inline std::vector<Event> with_plans(std::vector<Event> events) {
  std::map<int64_t, std::vector<Container>> lists;
  for (const Event &event : events) {
    if (event.kind != Event::request || event.side != sea) continue;
    auto &list = lists[event.time / ship_interval];

    // Two can be due in the same second, but a plan's due times have to rise.
    Container container = event.container;
    if (!list.empty()) container.due = std::max(container.due, list.back().due + 1);
    list.push_back(container);
  }

  for (const auto &[ship, list] : lists) {
    int64_t loading_starts = ship * ship_interval + unloading_time;
    events.push_back({.time = loading_starts - 8 * hour, .kind = Event::plan, .side = sea, .ship = ship, .list = list});
  }

  std::ranges::stable_sort(events, {}, &Event::time);
  return events;
}

// Plays the events, and goes on until the cranes have stopped.
inline Totals play(const Layout &layout, const std::vector<Event> &events, bool reports_progress = true) {
  Simulator simulator(layout, reports_progress);
  for (const Event &event : events) {
    while (simulator.now() < event.time) simulator.tick();
    switch (event.kind) {
      case Event::arrival: simulator.arrive(event.side, event.container); break;
      case Event::request: simulator.request(event.side, event.container.id); break;
      case Event::plan: simulator.plan(event.ship, event.list); break;
    }
  }

  while (!simulator.is_idle()) simulator.tick();
  return simulator.totals();
}

}  // namespace twinyard
