# Twin Yard Crane Director
This library directs two cranes that share one track over a block of container stacks. One crane serves ships and the other serves trucks, and they can't pass each other. Your C++ simulator keeps the motion and the clock, and reports what happens. The library answers with orders, which say where to stack each container, what to move to get at a wanted one, and which crane gives way.

It's proved to keep the cranes a safety gap apart, to lift only top containers and respect the height limit, and never to order a requested container buried needlessly. [What's proved](#whats-proved) gives the exact promises.

## Run an example
You need `stet` and a C++20 compiler. Save this as example.cpp, in the project's top folder. A container comes off a ship, and a truck asks for it.

```cpp
#include <iostream>

#include "director.hpp"

using namespace twinyard;

int main() {
  Director director({.bays = 10, .rows = 4, .tiers = 5, .safety_gap = 2, .handover_bays = 2});
  director.arrived(sea, {.id = 7, .due = 3600});
  director.requested(land, 7);

  while (auto order = director.next_order()) {
    std::cout << (order->crane == sea ? "sea" : "land") << " crane, track " << order->range.low
              << " to " << order->range.high << "\n";
    director.finished(order->crane);  // A simulator reports this later, once the crane has moved.
  }
}
```

Build the library, and then build and run the example.

    stet release twinyard.stet --lib c -o dist/c
    c++ -std=c++20 -Idist/c -Ihosts/cpp example.cpp dist/c/libtwinyard.a -pthread -o dist/example
    dist/example

The sea crane stacks the container, takes it to the middle and gives way, and the land crane delivers it.

    sea crane, track -2 to 0
    sea crane, track 0 to 4
    sea crane, track 2 to 4
    land crane, track 4 to 11

For a fuller caller, see hosts/cpp/simulator.hpp, which moves the cranes and makes every kind of report. The demo runs two weeks of traffic through it twice, and the second time reports each ship's plan eight hours before loading. That cuts a ship's usual wait for a container from 208 to 108 seconds, and a truck's from 170 to 164.

    c++ -std=c++20 -O2 -Idist/c hosts/cpp/demo.cpp dist/c/libtwinyard.a -pthread -o dist/demo
    dist/demo

## How the yard works
A *bay* is a line of stacks across the track, and positions are counted in bays from the sea end. The *handover bays* divide the block into a *sea half* and a *land half*. Containers come and go at two *transfer points*, one at each end. They're a safety gap beyond the block, so either crane can reach every bay, and each crane starts at its own. This is the example's block.

    sea transfer    sea half    handover bays    land half    land transfer
         -2        0  1  2  3       4  5        6  7  8  9         11

*Work* is a container that's waiting to be stacked, or a request for one. The *oldest work* is whichever was reported first, and it goes first. A requested container may have to be *dug* out, by moving those on top of it. If it's in the other crane's half, that crane *hands it over* by taking it to a handover bay. To *bury* a request is to put another container on its stack. A stack is a *harmless place* if it has room and holds no requested container.

A *quiet spell* is a time when no work is waiting at either end. The cranes then *tidy*, by uncovering the containers that are due out soonest. If you've reported a ship's *plan*, which lists its containers in loading order, the land crane also *stages* those by bringing them to the sea half.

An *order* is a lift, a trip to give way, or a trip to approach the next lift. It comes with a *range* of track, which the crane has to stay in. An order is *recalled* if later reports make it better to break it off, as when work arrives during tidying. [NOTES.md](NOTES.md) has the rules for recalls, and for how each lift is chosen.

## The calls
hosts/cpp/director.hpp wraps the generated header, dist/c/twinyard.h, which documents each call and type. After each report, call `next_order` until it gives none.

| Call | What it does |
|-|-|
| `Director(layout, stock)` | Starts on a block. The stock is optional, and lists what's already in each stack from the ground up. |
| `arrived(side, container)` | Reports that a container is waiting at one end to be stacked. |
| `requested(side, id)` | Reports that a ship or a truck wants a container. |
| `canceled(id)` | Reports that a request has been taken back. |
| `planned(ship, containers)` | Reports a ship's plan. This is optional. |
| `next_order()` | Gives an order to a crane that has none, if there's anything for it to do. |
| `finished(crane)` | Reports that a crane has carried out its order. |
| `carrying(crane, position)` | Reports where a loaded crane has got to, which frees the track behind it. This is optional, but handovers are slower without it. |
| `is_recalled(crane)` | Says whether a crane should break off its order. Asking is optional, and a recalled crane may just finish. |
| `broke_off(crane, position)` | Reports that a crane has given up its order, before picking anything up. |
| `granted(crane)` | Returns a crane's range as it is now. At rest, that's just where the crane stands. |
| `position(place)` | Returns where on the track a stack or a transfer point is. |
| `stack(slot)` | Returns a stack's containers, from the ground up. |

### Plans
A plan lists a ship's unrequested containers in loading order, each with a new due time that applies at once. They may be stacked or still waiting, and several ships can have plans. The ship then requests them in that order.

A new plan replaces the unrequested part of that ship's old one, and an empty list withdraws that part. Requested containers keep their turns ahead of the new list, whatever its due times are. Dropped containers become ordinary, and keep their latest due times.

### Cancellations
A request can be canceled until a crane has the order to deliver its container. A ship's planned requests are canceled from the last one back, since a later one could otherwise never come out in order. The container stays where it has got to, and keeps its due time, its turn to be stacked and any place in a plan. Requesting it again makes new work, which goes behind all that's already waiting.

**To load a ship without a held container,** cancel back to it from the ship's last request, report a plan that leaves it out, and request the rest again. Say that ship 7's plan is 1, 2 and 3, all three are requested, and customs holds 2.

```cpp
director.canceled(3);  // Canceling 2 first would be refused.
director.canceled(2);
director.planned(7, {{.id = 3, .due = 300}});  // 1 is still requested, and keeps its turn.
director.requested(sea, 3);
```

The ship gets 1 and then 3, and 2 stays in the yard.

### Refusals
A refused call throws `Refused`, and changes nothing.

| This | Is refused if |
|-|-|
| A layout | One of its numbers is outside the limits that twinyard.h gives. |
| Stock | It repeats an id, is outside the block, makes a stack too high or is more than the block takes. |
| An arrival | Its id is in the yard, or the block takes no more. |
| A request | Its container is unknown or already requested. A planned one is also refused at the land end, and while an earlier one in its plan is unrequested. |
| A plan | Its due times don't strictly rise, or it lists a container that's unknown, already requested, in another ship's plan or listed twice. |
| A cancellation | Its container is unknown or unrequested, a crane has the order to deliver it, or a later one in its plan is requested. |
| A crane's report | It doesn't suit that crane's order or range. |
| A call of `stack` | The slot is outside the block. |

### Limits
- A block takes `bays × rows × tiers − (tiers − 1)` containers, counting those that wait at its ends, so that any of them can be dug out.
- Staging doesn't keep room in the sea half for the next ship. If the plans list more than that half can hold, a later ship's containers can fill it, which may slow loading.
- Nothing clears canceled containers out of the handover bays. Once those are full, there are no handovers, and a crane fetches from the far half itself.
- Choosing an order or canceling a request reads the whole block, and so can an arrival, a request or a plan. The demo's two weeks, on 1,050 places, take a fraction of a second. On the largest block, of ten million places, each order or cancellation takes 0.1 to 0.3 seconds, and a plan that lists every container takes a few seconds.
- Use a director from one thread at a time. Passing a number that's no case of its type, such as a third `Side`, aborts the process, and so does running out of memory.

## What's proved
The library's three main promises hold for any layout, after any sequence of calls.

1. **The cranes keep the safety gap.** Their ranges are always at least that far apart, and an order's range includes where the crane stands and everywhere that the order sends it.
2. **Only a top container is lifted, and no stack goes over its height limit.** At a transfer point, that means the first in line. Both stay true whatever is reported while the lift is under way.
3. **No lift is ordered to bury a request while there's a harmless place.** If later reports make a lift break that rule, it's recalled, unless it has been reported as carried.

These are proved too.

- **No container is lost or duplicated.** Each call changes only the containers, requests and plans that it should, and `stack` returns what's there. A container leaves only at the end where it was requested, so a canceled one stays until it's requested again.
- **The cranes are where they were reported to be.** A crane's order and range are only changed by an order to that crane, or a report about it. Recalls follow their rule in NOTES.md exactly, and no order is recalled as soon as it's given.
- **The oldest work goes first.** With both cranes at rest, a lift is for the oldest work, or for whatever covers it. Otherwise older work is only passed over if its crane is busy, or if it's waiting for a harmless place or for its turn in a plan. Only the oldest work may bury a request. Each lift for work has the crane and the purpose that NOTES.md gives it, and newer work waits for the oldest as NOTES.md says, including after a cancellation.
- **The cranes don't wait for each other.** While work is waiting and both are at rest, the next order is a lift, or else one crane gives way. If nothing is then reported but the end of that trip, the order after it is a lift.
- **A ship is loaded in its plan's order.** A planned container leaves only at the sea end, and after all those before it, whatever is reported meanwhile. The oldest work never has to wait for its turn, and a plan ends no quiet spell and recalls no order.
- **Tidying and staging are only ordered in a quiet spell.** Staging takes the container that's due latest, among those that can be staged, and comes before the land crane's tidying. Tidying is never ordered to take a planned container out of the sea half, and only sends a container to a stack where everything is due later than one that it now covers. No crane is sent to approach in a quiet spell.
- **A call is refused in just the cases above,** and then changes nothing. No index or sum can go out of range, apart from the count of arrivals and requests, which is checked at run time and stops at 2^56.

The claims are on the calls in twinyard.stet, and in director.stet and laws.stet. A released twinyard.h lists each call's claims as proved. `stet build` proves nothing, so its header lists them all as not proved.

### Where the proofs stop
- They're about the yard as it was reported. The library can't see the cranes, so everything relies on true reports, and on cranes that stay in their ranges.
- Which lift is chosen, and where it goes, is judged when it's ordered. A later report doesn't change the order, and a recall only means that `is_recalled` is true. So a crane may still bury a container that has since been requested, dig one aside, or tidy by due times that a plan has since changed.
- They're about one or two orders at a time, so they don't say that the work ever ends. Nor can it, if the simulator keeps breaking orders off, even if each of them was recalled.
- They suppose that memory doesn't run out, and don't cover the C++ code.

## What's only tested
These are tested by examples, by random runs that hold each order to a plain model, and by C++ programs. `stet test --scripts` runs them all.

- All work gets done in the end, and no run of arrivals, requests and cancellations can starve the oldest work, if the cranes finish their orders. On two tiny blocks, with up to three pieces of work waiting, every sequence of those and the cranes' reports is searched. On larger ones, random rounds of reports are repeated.
- The two cranes work at the same time, and a cancellation that leaves the oldest work with its crane holds neither up. The proofs would let one stand idle whenever the other is busy.
- The right containers are tidied, by the right crane, and staging and tidying stop once they have no more moves.
- The best of the allowed places is chosen, and when a request has to be buried, it's the one that will be served last.
- The right crane gives way, and no further than it has to. A crane goes to meet its next lift, and an order's range is no wider than it needs.
- A refusal gives the right reason, and a layout's numbers have the right limits.
- The C++ wrapper works, and simulated cranes that follow the orders have no accidents.
