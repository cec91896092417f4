// Tests the library as a C++ program sees it.
#include <cstdio>
#include <cstdlib>

#include "director.hpp"

using namespace twinyard;

#define EXPECT(condition)                                              \
  do {                                                                 \
    if (!(condition)) {                                                \
      std::printf("FAILED at line %d: %s\n", __LINE__, #condition);    \
      std::exit(1);                                                    \
    }                                                                  \
  } while (false)

template <typename Call>
static std::optional<Problem> refusal(Call call) {
  try {
    call();
  } catch (const Refused &refused) {
    return refused.problem;
  }
  return std::nullopt;
}

static const Layout small = {.bays = 10, .rows = 1, .tiers = 3, .safety_gap = 2, .handover_bays = 2};

static void stock_reads_back() {
  Director director(small, {{{.id = 7, .due = 70}, {3, 0}}, {{.id = 8, .due = 80}, {3, 0}}});
  auto stack = director.stack({3, 0});
  EXPECT(stack.size() == 2 && stack[0].id == 7 && stack[1].due == 80);
  EXPECT(director.stack({4, 0}).empty());
}

static void bad_numbers_are_refused() {
  Layout huge = small;
  huge.bays = INT64_MAX;
  EXPECT(refusal([&] { Director{huge}; }) == twinyard_Problem_bad_layout);

  Director director(small);
  EXPECT(refusal([&] { director.stack({INT64_MIN, 0}); }) == twinyard_Problem_no_such_stack);
  EXPECT(Refused(twinyard_Problem_stack_full).what() == std::string("the stack is at its height limit"));
}

int main() {
  stock_reads_back();
  bad_numbers_are_refused();
  std::puts("The C++ tests passed.");
}
