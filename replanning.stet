// Checks a ship's plan against the yard, and applies it.

part of yard

// Replaces the unrequested part of a ship's plan, and gives the listed containers their due times.
pub fn Yard.replan(edit self, ship: Int, containers: [Container]) fails Problem {
  claim succeeds == is_possible_plan(old self, ship, containers)
  claim if succeeds { has_replanned(old self, self, ship, containers) }
  claim if succeeds { has_rescheduled(old self, self, containers) }
  claim if fails { identical(self, old self) }
  claim every lift: Lift {
    if is_legal(old self, lift) { is_legal(self, lift) }
  }

  proof bookings_match_requests(self)
  dues = @check_plan(ship, containers)
  @stowage.replan(ship, containers)
  @reschedule(dues)
}

// Returns a plan's due times by id, unless there's something wrong with it.
fn Yard.check_plan(self, ship: Int, containers: [Container]) -> Map<Int, Int> fails Problem {
  claim succeeds == is_possible_plan(self, ship, containers)
  claim if succeeds { lists_dues(containers, result) }

  dues = dues_by_id(containers)
  entries = @find_all(dues)
  for index, container in containers {
    invariant every i in 0..index {
      is_unrequested(self, containers[i].id) and is_free_for(@stowage, ship, containers[i].id)
    }

    entry = entries.get(container.id) else fail :unknown_container
    if entry.pickup is not none { fail :already_requested }
    if @stowage.bookings.get(container.id) is some(booking) and booking.ship != ship {
      fail :in_another_plan
    }
  }

  dues
}

// The map has each listed container's due time, and no others.
spec fn lists_dues(list: [Container], dues: Map<Int, Int>) -> Bool {
  every item in list { dues.get(item.id) == item.due } and every id, _ in dues {
    any item in list { item.id == id }
  }
}

// Makes the checks that only need the list.
fn dues_by_id(containers: [Container]) -> Map<Int, Int> fails Problem {
  claim succeeds == is_well_ordered(containers)
  claim if succeeds { lists_dues(containers, result) }

  var dues = Map<Int, Int>()
  for index, container in containers {
    invariant every id, _ in dues {
      any i in 0..index { containers[i].id == id }
    }

    if dues.has(container.id) { fail :listed_twice }
    if index > 0 and container.due <= containers[index - 1].due { fail :due_out_of_order }
    dues[container.id] = container.due
  }

  dues
}

// Returns the containers whose ids are keys of `dues`, by id. It reads the block just once, however
// long a plan is.
fn Yard.find_all(self, dues: Map<Int, Int>) -> Map<Int, Entry> {
  claim every id, entry in result {
    entry.container.id == id and any place: Place { contents(self, place).has(entry) }
  }

  claim every place: Place {
    every entry in contents(self, place) {
      if dues.has(entry.container.id) { result.has(entry.container.id) }
    }
  }

  var found = Map<Int, Entry>()
  for slot, stack in @stacks {
    invariant every id, entry in found {
      entry.container.id == id and any place: Place { contents(self, place).has(entry) }
    }

    invariant every slot, stack in @stacks {
      _rest.has(slot) or every entry in stack.entries {
        if dues.has(entry.container.id) { found.has(entry.container.id) }
      }
    }

    prove contents(self, :stack(slot)) == stack.entries
    collect(edit found, stack.entries, dues)
  }

  prove every place: Place {
    every entry in contents(self, place) {
      if place is :stack(_) and dues.has(entry.container.id) { found.has(entry.container.id) }
    }
  }

  prove contents(self, :transfer(:sea)) == @sea_queue.map(arrival => arrival.entry)
  prove contents(self, :transfer(:land)) == @land_queue.map(arrival => arrival.entry)
  collect(edit found, @sea_queue.map(arrival => arrival.entry), dues)
  collect(edit found, @land_queue.map(arrival => arrival.entry), dues)
  found
}

// Adds those of the entries whose ids are keys of `dues`.
fn collect(edit found: Map<Int, Entry>, entries: [Entry], dues: Map<Int, Int>) {
  claim every id, entry in found {
    (old found).get(id) == entry or (entry.container.id == id and entries.has(entry))
  }

  claim every id, _ in old found { found.has(id) }
  claim every entry in entries {
    if dues.has(entry.container.id) { found.has(entry.container.id) }
  }

  for entry in entries {
    if dues.has(entry.container.id) { found[entry.container.id] = entry }
  }
}

// Gives each container whose id is a key of `dues` that due time.
fn Yard.reschedule(edit self, dues: Map<Int, Int>) {
  claim @tickets_issued == old @tickets_issued
  claim identical(@stowage, old @stowage)
  claim every end: Side { arrival_tickets(self, end) == arrival_tickets(old self, end) }
  claim every place: Place {
    was = contents(old self, place)
    now = contents(self, place)
    now.size == was.size and every i, entry in was { now[i] == entry.rescheduled(dues) }
  }

  reschedule_stacks(edit @stacks, dues)
  reschedule_queue(edit @sea_queue, dues)
  reschedule_queue(edit @land_queue, dues)
  prove every place: Place {
    was = contents(old self, place)
    now = contents(self, place)
    now.size == was.size and every i, entry in was { now[i] == entry.rescheduled(dues) }
  }

  prove keeps_ids(old self, self)
  prove every id: Int {
    if holds_id(old self, id) { holds_id(self, id) }
  }
}

fn reschedule_stacks(edit stacks: Map<Slot, Stack>, dues: Map<Int, Int>) {
  claim stacks.size == (old stacks).size and stacked(stacks) == stacked(old stacks)
  claim every slot: Slot { stacks.has(slot) == (old stacks).has(slot) }
  claim every slot, stack in stacks {
    (old stacks).get(slot) is some(was)
      and stack.entries.size == was.entries.size
      and every i, entry in was.entries { stack.entries[i] == entry.rescheduled(dues) }
  }

  for _, edit stack in stacks { stack.reschedule(dues) }
}

fn Stack.reschedule(edit self, dues: Map<Int, Int>) {
  claim @entries.size == (old @entries).size
  claim every i, entry in old @entries { @entries[i] == entry.rescheduled(dues) }

  for edit entry in @entries { entry = entry.rescheduled(dues) }
}

fn reschedule_queue(edit queue: List<Arrival>, dues: Map<Int, Int>) {
  claim queue.size == (old queue).size
  claim every i, was in old queue {
    queue[i].ticket == was.ticket and queue[i].entry == was.entry.rescheduled(dues)
  }

  for edit arrival in queue { arrival.entry = arrival.entry.rescheduled(dues) }
}

fn Entry.rescheduled(self, dues: Map<Int, Int>) -> Entry {
  Entry {
    ..self,
    container: Container { id: @container.id, due: dues.get(@container.id) else @container.due },
  }
}
