// Bays 0 to 3 are the sea half, 4 and 5 are for handovers, and 6 to 9 are the land half.
const usual = Layout { bays: 10, rows: 1, tiers: 3, safety_gap: 2, handover_bays: 2 }
const tiny = Layout { bays: 2, rows: 1, tiers: 2, safety_gap: 1, handover_bays: 1 }

// In these tests, a container's id is also its due time.
fn box(id: Int) -> Container { Container { id, due: id } }

// Takes a bay and its containers, from the ground up, for each stack that has any.
fn stocked(layout: Layout, stacks: [(Int, List<Int>)]) -> Director {
  var stock = List<Stock>()
  for (bay, ids) in stacks {
    for id in ids {
      stock.push(Stock { container: box(id), slot: Slot { bay, row: 0 } })
    }
  }

  Director.new(layout, stock)
}

fn Director.ids(self, bay: Int) -> List<Int> {
  @stack(Slot { bay, row: 0 }).map(container => container.id)
}

test "stock is stacked from the ground up" {
  director = stocked(usual, [(3, [7, 8]), (9, [1])])
  expect director.ids(3) == [7, 8] and director.ids(9) == [1] and director.ids(0).is_empty()
  expect director.ids(each(-1, 10)) fails :no_such_stack
}

test "a bad layout or impossible stock is refused" {
  expect stocked(Layout { ..usual, safety_gap: 0 }, []) fails :bad_layout
  expect stocked(usual, [(10, [1])]) fails :no_such_stack
  expect stocked(usual, [(0, [1, 2, 3, 4])]) fails :stack_full
  expect stocked(usual, [(0, [1]), (5, [1])]) fails :duplicate_container
  expect stocked(tiny, [(0, [1, 2]), (1, [3, 4])]) fails :block_full
}
