// A small stand-in for the automation team's simulator. It moves the cranes, reports to the
// director, and throws if an order would cause an accident.
#pragma once

#include <algorithm>
#include <array>
#include <deque>
#include <map>

#include "director.hpp"

namespace twinyard {

inline constexpr int64_t seconds_per_tick = 2;  // A crane travels one bay in a tick.
inline constexpr int ticks_per_hoist = 10;      // To pick a container up, or to set it down.

struct Totals {
  std::array<int64_t, 6> lifts{};  // Indexed by purpose.
  int64_t give_ways = 0;
  int64_t recalls = 0;
  int64_t closest_approach = INT64_MAX;
  std::array<std::vector<int64_t>, 2> pickup_seconds;  // From request to delivery, at each end.
};

class Simulator {
 public:
  Simulator(const Layout &layout, bool reports_progress)
      : layout_(layout),
        reports_progress_(reports_progress),
        director_(layout),
        stacks_(layout.bays * layout.rows) {
    for (Side side : {sea, land}) cranes_[side].position = director_.granted(side).low;
  }

  void arrive(Side side, Container container) {
    director_.arrived(side, container);
    queues_[side].push_front(container.id);
    has_news_ = true;
  }

  void request(Side side, int64_t id) {
    director_.requested(side, id);
    requests_[id] = {side, now_};
    has_news_ = true;
  }

  // Returns false if it's too late, because the container is on its way out.
  bool cancel(int64_t id) {
    try {
      director_.canceled(id);
    } catch (const Refused &refused) {
      bool has_left = refused.problem == twinyard_Problem_unknown_container;
      if (has_left || refused.problem == twinyard_Problem_being_delivered) return false;
      throw;
    }
    requests_.erase(id);
    has_news_ = true;
    return true;
  }

  // This simulator reports just one plan for each ship.
  void plan(int64_t ship, const std::vector<Container> &containers) {
    director_.planned(ship, containers);
    for (size_t i = 1; i < containers.size(); i++) loaded_after_[containers[i].id] = containers[i - 1].id;
    has_news_ = true;
  }

  void tick() {
    if (has_news_) take_orders();
    now_ += seconds_per_tick;
    for (Side side : {sea, land}) {
      if (cranes_[side].order) advance(side);
    }

    int64_t distance = cranes_[land].position - cranes_[sea].position;
    demand(distance >= layout_.safety_gap, "the cranes came too close");
    totals_.closest_approach = std::min(totals_.closest_approach, distance);
  }

  int64_t now() const { return now_; }
  bool is_idle() const { return !has_news_ && !cranes_[sea].order && !cranes_[land].order; }
  const Totals &totals() const { return totals_; }

 private:
  struct Crane {
    int64_t position = 0;
    std::optional<Order> order;
    bool is_loaded = false;
    int hoist_ticks = 0;
  };

  struct Request {
    Side side;
    int64_t made_at;
  };

  static void demand(bool is_true, const char *accident) {
    if (!is_true) throw std::logic_error(accident);
  }

  void take_orders() {
    for (Side side : {sea, land}) {
      Crane &crane = cranes_[side];
      if (crane.is_loaded || !director_.is_recalled(side)) continue;
      director_.broke_off(side, crane.position);
      crane.order.reset();
      crane.hoist_ticks = 0;
      totals_.recalls++;
    }

    while (auto order = director_.next_order()) cranes_[order->crane].order = order;
    has_news_ = false;
  }

  void advance(Side side) {
    const twinyard_Task &task = cranes_[side].order->task;
    if (task.kind == twinyard_Task_lift) return advance_lift(side, task.lift);

    bool is_giving_way = task.kind == twinyard_Task_give_way;
    if (!travel(side, is_giving_way ? task.give_way : task.approach)) return;
    if (is_giving_way) totals_.give_ways++;
    finish(side);
  }

  void advance_lift(Side side, const Lift &lift) {
    Crane &crane = cranes_[side];
    if (!travel(side, director_.position(crane.is_loaded ? lift.to : lift.from))) {
      if (crane.is_loaded) report_progress(side);
      return;
    }
    if (++crane.hoist_ticks < ticks_per_hoist) return;

    crane.hoist_ticks = 0;
    crane.is_loaded = !crane.is_loaded;
    if (crane.is_loaded) return pick_up(lift);

    set_down(lift);
    totals_.lifts[lift.purpose]++;
    finish(side);
  }

  // Moves a crane one bay toward `goal`, or returns true if it's already there.
  bool travel(Side side, int64_t goal) {
    Crane &crane = cranes_[side];
    if (crane.position == goal) return true;
    crane.position += goal > crane.position ? 1 : -1;
    Range range = director_.granted(side);
    demand(range.low <= crane.position && crane.position <= range.high, "a crane left its range");
    return false;
  }

  // The last container of a stack or a queue is the one that a crane can reach.
  std::deque<int64_t> &pile(Place place) {
    if (place.kind == twinyard_Place_transfer) return queues_[place.transfer];
    return stacks_.at(place.stack.bay * layout_.rows + place.stack.row);
  }

  void pick_up(const Lift &lift) {
    auto &from = pile(lift.from);
    demand(!from.empty() && from.back() == lift.container_id, "the container isn't on top");
    from.pop_back();
  }

  void set_down(const Lift &lift) {
    if (lift.to.kind == twinyard_Place_stack) {
      demand(std::ssize(pile(lift.to)) < layout_.tiers, "a stack is too high");
      return pile(lift.to).push_back(lift.container_id);
    }

    auto request = requests_.extract(lift.container_id);
    demand(request && request.mapped().side == lift.to.transfer, "nobody there wants the container");
    auto earlier = loaded_after_.extract(lift.container_id);
    demand(!earlier || !requests_.contains(earlier.mapped()), "a ship was loaded out of order");
    totals_.pickup_seconds[lift.to.transfer].push_back(now_ - request.mapped().made_at);
  }

  void report_progress(Side side) {
    if (!reports_progress_) return;
    director_.carrying(side, cranes_[side].position);
    has_news_ = true;
  }

  void finish(Side side) {
    director_.finished(side);
    cranes_[side].order.reset();
    has_news_ = true;
  }

  Layout layout_;
  bool reports_progress_;  // Whether it makes the optional `carrying` reports.
  Director director_;
  std::vector<std::deque<int64_t>> stacks_;
  std::array<std::deque<int64_t>, 2> queues_;
  std::array<Crane, 2> cranes_;
  std::map<int64_t, Request> requests_;
  std::map<int64_t, int64_t> loaded_after_;  // For a planned container, the one just before it.
  Totals totals_;
  int64_t now_ = 0;
  bool has_news_ = false;
};

}  // namespace twinyard
