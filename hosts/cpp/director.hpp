// A C++ face for the library's C header. It owns the handle, and throws when a call is refused.
#pragma once

#include <cstdint>
#include <optional>
#include <stdexcept>
#include <string>
#include <vector>

// Without this, g++ warns about each class that has one of the library's types as a member.
#define STET_HIDES_NOTHING
#include "twinyard.h"

namespace twinyard {

using Container = twinyard_Container;
using Layout = twinyard_Layout;
using Problem = twinyard_Problem;
using Slot = twinyard_Slot;
using Stock = twinyard_Stock;

// A refused call has changed nothing, so the director can still be used.
struct Refused : std::runtime_error {
  explicit Refused(Problem why) : std::runtime_error(words(why)), problem(why) {}

  Problem problem;

 private:
  static std::string words(Problem problem) {
    twinyard_Str text = twinyard_describe(problem);
    return {text.data, text.size};
  }
};

// Use a director from one thread at a time. twinyard.h documents each call.
class Director {
 public:
  explicit Director(const Layout &layout, const std::vector<Stock> &stock = {}) {
    auto made = twinyard_Director_new(&layout, {stock.data(), stock.size()});
    if (made.kind == twinyard_DirectorOrProblem_failed) throw Refused(made.failed);
    handle_ = made.ok;
  }

  ~Director() { twinyard_drop_Director(&handle_); }
  Director(const Director &) = delete;
  Director &operator=(const Director &) = delete;

  std::vector<Container> stack(Slot slot) const {
    auto found = twinyard_Director_stack(&handle_, &slot);
    if (found.kind == twinyard_ContainerListOrProblem_failed) throw Refused(found.failed);
    std::vector<Container> containers(found.ok.data, found.ok.data + found.ok.size);
    twinyard_drop_ContainerList(&found.ok);
    return containers;
  }

 private:
  twinyard_Director handle_;
};

}  // namespace twinyard
