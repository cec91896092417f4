# Twin Yard Crane Director
A library that directs two cranes on one track over a block of container stacks. One crane serves ships and the other serves trucks, and they can't pass each other. Your C++ simulator keeps the motion and the clock, and reports what happens. The library chooses stacking places, digs out wanted containers, arranges handovers in the middle of the block and decides which crane gives way. In quiet spells it uncovers the containers that are due soonest. If you report a ship's plan, it brings that ship's containers to the sea half beforehand, and loads them in order.

## Build it, and run the demo
    stet release twinyard.stet --lib c -o dist/c
    c++ -std=c++20 -O2 -Idist/c hosts/cpp/demo.cpp dist/c/libtwinyard.a -pthread -o dist/demo
    dist/demo

The demo runs two weeks of traffic through a small simulator, hosts/cpp/simulator.hpp, which also shows how to use every report. It runs the same traffic twice, and the second time reports each ship's plan eight hours before loading. That cuts a ship's usual wait for a container from 208 to 108 seconds, and a truck's from 170 to 164. test/hosts.sh builds and runs the C++ tests.

## Call it
hosts/cpp/director.hpp wraps the generated header, dist/c/twinyard.h, which documents each call and type. Save this as example.cpp.

```cpp
#include <iostream>

#include "director.hpp"

using namespace twinyard;

int main() {
  Director director({.bays = 10, .rows = 4, .tiers = 5, .safety_gap = 2, .handover_bays = 2});
  director.arrived(sea, {.id = 7, .due = 3600});
  director.requested(land, 7);

  while (auto order = director.next_order()) {
    std::cout << (order->crane == sea ? "sea" : "land") << " crane, track " << order->range.low
              << " to " << order->range.high << "\n";
    director.finished(order->crane);  // A simulator reports this later, once the crane has moved.
  }
}
```

    c++ -std=c++20 -Idist/c -Ihosts/cpp example.cpp dist/c/libtwinyard.a -pthread -o dist/example
    dist/example

The sea crane stacks the container, takes it to the middle and gives way, and the land crane delivers it:

    sea crane, track -2 to 0
    sea crane, track 0 to 4
    sea crane, track 2 to 4
    land crane, track 4 to 11

Positions are counted in bays, from 0 at the sea end. Each transfer point is one safety gap beyond the block, and each crane starts at its own. To start with containers in the block, pass them to the constructor too.

| Call | When |
|-|-|
| `arrived(side, container)` | A container is waiting at one end to be stacked. |
| `requested(side, id)` | A ship or a truck wants a container. A planned one has to be requested at the sea end, and in its plan's order. |
| `canceled(id)` | A request has been taken back. The container stays where it has got to, and orders that have been given stand. It's too late once a crane has the order to deliver it. A ship's planned requests have to be canceled from the last one back. If it passes the oldest work to the other crane, newer work waits until that has had its next lift ordered. |
| `planned(ship, containers)` | Optional. A ship's plan is known or has changed. List its unrequested containers in loading order, with rising due times, or none to withdraw them. NOTES.md has the rules. |
| `finished(crane)` | A crane has carried out its order. |
| `next_order()` | After any report, until it gives none. An order is a lift, or a trip to give way or to approach the next lift. The crane has to stay in the order's range. |
| `is_recalled(crane)` | Optional, after any report. It's true if a crane is tidying or staging, or giving way for either, and real work has arrived. It's also true if a crane's lift would now bury a request, and either there's a harmless place, or it's a dig that would uncover no request. |
| `broke_off(crane, position)` | Optional. A crane has given up its order before picking anything up. A recalled crane may also just finish. |
| `carrying(crane, position)` | Optional, as a loaded crane moves. It frees the track behind that crane, and from then on `granted(crane)` is its range. Without it, a lift holds its whole range to the end, and handovers are slower. |

A report that's impossible, or an arrival that the block has no room for, throws `Refused`. Passing a number that's no case of its type, such as a third `Side`, aborts the process, and so does running out of memory. Use a director from one thread at a time.

Choosing an order or canceling a request reads the whole block, and so can an arrival, a request or a plan. The demo's two weeks, on 1,050 places, take a fraction of a second. On the largest block, of ten million places, each order or cancellation takes 0.1 to 0.3 seconds, and a plan that lists every container takes a few seconds.

### Load a ship without a held container
A canceled container keeps its place in its plan. So cancel back to it, report a plan that leaves it out, and request the rest again. Say that ship 7's plan is 1, 2 and 3, all three are requested, and customs holds 2.

```cpp
director.canceled(3);  // Canceling 2 first would be refused.
director.canceled(2);
director.planned(7, {{.id = 3, .due = 300}});  // 1 is still requested, and keeps its turn.
director.requested(sea, 3);
```

The ship gets 1 and then 3, and 2 stays in the yard. The renewed requests count as new work, so they go behind all that's already waiting.

### Limits
- Staging doesn't keep room in the sea half for the next ship. If the plans list more than that half can hold, a later ship's containers can fill it, which may slow loading.
- Nothing clears canceled containers out of the handover bays. Once those are full, there are no handovers, and a crane fetches from the far half itself.

## What's proved
These hold for any layout, after any sequence of calls. The claims are in twinyard.stet, and their terms are in terms/. A released twinyard.h lists each call's claims as proved. `stet build` proves nothing, so its header lists them all as not proved.

*Work* is an arrival or a request that's waiting, and a *quiet spell* is a time with none. A stack is *harmless* if it has room and holds no requested container. The handover bays divide the block into a *sea half* and a *land half*. In a quiet spell, *tidying* uncovers containers that are due soon, and *staging* brings planned ones to the sea half.

The cranes:
- The two cranes' ranges always keep the safety gap. An order's range includes where the crane stands and everywhere that the order sends it.
- A crane starts at its own transfer point. After `finished` it stands where its order ended, and after `broke_off` where it was reported. After `carrying`, its range is just the track from there to where it sets the container down.
- A crane's order and range are only changed by an order to that crane, or a report about it.

The containers:
- A lift only takes a stack's top container, or the first in line at a transfer point. No stack goes over its height limit. Both stay true whatever is reported while the lift is under way.
- No lift is ordered onto a stack that holds a requested container while any stack is harmless. If a lift comes to break that rule after it was ordered, it's recalled, unless it has been reported as carried.
- A dig is also recalled while its destination holds a requested container and nothing under its own container is requested, unless it has been reported as carried. No order is recalled as soon as it's given.
- No container is lost or duplicated, no two in the yard have the same id, and `stack` returns what's there.
- The block starts with just the stock that was listed. An arrival adds one container, a request marks one, a cancellation unmarks one, and a plan only changes the due times that it lists. A lift moves its one container, as soon as it's reported as carried or finished.
- A container only leaves at the end where it was requested.

The order of work:
- Apart from tidying and staging, each lift goes to the crane that NOTES.md gives it to.
- A lift that's ordered for a requested container on top of a stack is a handover exactly when it's in the other crane's half and a handover bay has a harmless stack.
- With both cranes at rest, a lift is for the oldest work. Otherwise older work is only passed over if its crane is busy, or if it's waiting for a harmless stack or for its turn in a plan. A stack counts as being as old as its oldest request, so a newer request on top of that one goes with it.
- Only a lift for the oldest work is ordered onto a stack that holds a requested container.
- A crane starts no newer lift while the oldest work needs that crane next, or is in its half.
- Tidying and staging are only ordered in a quiet spell. While work is waiting, every order that was given in a quiet spell is recalled, unless it has been reported as carried.
- While work is waiting, `next_order` never leaves both cranes idle. With both at rest it orders a lift, or has one crane give way. If nothing is then reported but the end of that trip, the next order is a lift.

Ships' plans:
- A planned container only leaves at the sea end, and only in its turn, which is when all those before it in its plan have left. That stays true whatever is reported while the lift is under way.
- A new plan keeps the requested part of that ship's old one, and puts its list after that. Nothing else changes a plan, except that a container leaves it on leaving the yard.
- A plan ends no quiet spell, and changes or recalls no order.
- A requested container is only ordered to be dug aside if its turn hasn't come and it covers an older request. The oldest work never has to wait for its turn.

Staging and tidying:
- A planned container can be staged if it tops a stack outside the sea half, and a stack in that half has room and holds nothing due sooner. Only the land crane stages, and it takes the one that's due latest to such a stack.
- While one can be staged, the land crane starts no tidying. With both cranes at rest in a quiet spell, the next order is then to stage, or for the sea crane to give way.
- Tidying is never ordered to take a planned container out of the sea half.
- Tidying only sends a container to a stack where everything is due later than some container that it now covers.

Cancellations:
- A canceled container stays in the yard, unrequested, until it's requested again. That request is then the newest work.
- A cancellation moves nothing, and changes no due time, plan or order. Every other request keeps its end and its age, and every arrival its turn.
- If a cancellation passes the oldest work to the other crane, then no lift is ordered for anything else while that's still the oldest, until it has had one. That holds whatever is reported meanwhile.
- In a quiet spell, no crane is sent to meet a handover.

Each of these is refused exactly in the cases given:
- Stock, if it repeats an id, is outside the block, makes a stack too high or is more than the block takes. A block keeps `tiers − 1` places free for digging.
- An arrival, if its id is in the yard or the block takes no more. Containers that wait at the ends count too.
- A request, if its container is unknown or already requested. For a planned container, also if it's at the land end or an earlier one in the plan is unrequested.
- A plan, if its due times don't strictly rise, or it lists a container that's unknown, already requested, in another ship's plan or listed twice.
- A cancellation, if its container is unknown or unrequested, a crane has the order to deliver it, or a later one in its plan is requested.
- A crane's report, if it doesn't suit that crane's order or range.

A refused report changes nothing. No index or sum in the library can go out of range, apart from its count of arrivals and requests, which is checked at run time and stops at 2^56.

## Where the proofs stop
- They're about the yard as it was reported. The library can't see the cranes, so everything relies on true reports, and on cranes that stay in their ranges.
- Which lift is chosen, and where it goes, is judged when it's ordered. A later report doesn't change the order, and a recall only means that `is_recalled` is true. So a crane may still bury a container that has since been requested, dig one aside, or tidy by due times that a plan has since changed.
- They're about one or two orders at a time, so they don't say that the work ever ends. Nor can it, if the simulator keeps breaking orders off, even if each of them was recalled, by cancellations or otherwise.
- They suppose that memory doesn't run out, and don't cover the C++ code.

## What's only tested
tests/model.tests holds each order to a plain model, under random stock and reports. twinyard.tests has examples, and hosts/cpp has the C++ tests.
- That all work gets done in the end, with or without plans and cancellations, and that no run of arrivals, requests and cancellations can starve the oldest work, if the cranes finish their orders. On two tiny blocks, with up to three pieces of work waiting, every sequence of those and the cranes' reports is searched. On larger ones, random rounds of reports are repeated.
- That the two cranes work at the same time, and that other cancellations hold neither up. The proofs would let one stand idle whenever the other is busy.
- Which containers are tidied and by which crane, and that staging and tidying stop once NOTES.md allows them no more moves.
- Which of the allowed places is chosen, and which request is buried when one has to be.
- Which crane gives way and how far, when a crane goes to meet its next lift, and that an order's range is no wider than it needs.
- Which reason a refusal gives, and the limits on a layout's numbers.
- The C++ wrapper, and that simulated cranes which follow the orders have no accidents.
