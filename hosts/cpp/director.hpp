// A C++ face for the library's C header. It owns the handle, and throws when a call is refused.
#pragma once

#include <cstdint>
#include <optional>
#include <stdexcept>
#include <string>
#include <vector>

// Without this, g++ warns about each class that has one of the library's types as a member.
#define STET_HIDES_NOTHING
#include "twinyard.h"

namespace twinyard {

using Container = twinyard_Container;
using Layout = twinyard_Layout;
using Lift = twinyard_Lift;
using Order = twinyard_Order;
using Place = twinyard_Place;
using Problem = twinyard_Problem;
using Range = twinyard_Range;
using Side = twinyard_Side;
using Slot = twinyard_Slot;
using Stock = twinyard_Stock;

inline constexpr Side sea = twinyard_Side_sea;
inline constexpr Side land = twinyard_Side_land;

// A refused call has changed nothing, so the director can still be used.
struct Refused : std::runtime_error {
  explicit Refused(Problem why) : std::runtime_error(words(why)), problem(why) {}

  Problem problem;

 private:
  static std::string words(Problem problem) {
    twinyard_Str text = twinyard_describe(problem);
    return {text.data, text.size};
  }
};

// Use a director from one thread at a time. twinyard.h documents each call.
class Director {
 public:
  explicit Director(const Layout &layout, const std::vector<Stock> &stock = {}) {
    auto made = twinyard_Director_new(&layout, {stock.data(), stock.size()});
    if (made.kind == twinyard_DirectorOrProblem_failed) throw Refused(made.failed);
    handle_ = made.ok;
  }

  ~Director() { twinyard_drop_Director(&handle_); }
  Director(const Director &) = delete;
  Director &operator=(const Director &) = delete;

  void arrived(Side side, Container container) {
    check(twinyard_Director_arrived(&handle_, side, &container));
  }

  void requested(Side side, int64_t container_id) {
    check(twinyard_Director_requested(&handle_, side, container_id));
  }

  void canceled(int64_t container_id) { check(twinyard_Director_canceled(&handle_, container_id)); }

  void planned(int64_t ship, const std::vector<Container> &containers) {
    check(twinyard_Director_planned(&handle_, ship, {containers.data(), containers.size()}));
  }

  void carrying(Side crane, int64_t position) {
    check(twinyard_Director_carrying(&handle_, crane, position));
  }

  void finished(Side crane) { check(twinyard_Director_finished(&handle_, crane)); }

  void broke_off(Side crane, int64_t position) {
    check(twinyard_Director_broke_off(&handle_, crane, position));
  }

  std::optional<Order> next_order() {
    auto order = twinyard_Director_next_order(&handle_);
    if (!order.is_some) return std::nullopt;
    return order.value;
  }

  bool is_recalled(Side crane) const { return twinyard_Director_is_recalled(&handle_, crane); }

  Range granted(Side crane) const { return twinyard_Director_granted(&handle_, crane); }

  int64_t position(Place place) const { return twinyard_Director_position(&handle_, &place); }

  std::vector<Container> stack(Slot slot) const {
    auto found = twinyard_Director_stack(&handle_, &slot);
    if (found.kind == twinyard_ContainerListOrProblem_failed) throw Refused(found.failed);
    std::vector<Container> containers(found.ok.data, found.ok.data + found.ok.size);
    twinyard_drop_ContainerList(&found.ok);
    return containers;
  }

 private:
  static void check(twinyard_NothingOrProblem outcome) {
    if (outcome.kind == twinyard_NothingOrProblem_failed) throw Refused(outcome.failed);
  }

  twinyard_Director handle_;
};

}  // namespace twinyard
